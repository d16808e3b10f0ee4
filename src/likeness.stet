// Decides whether two stacks are the same puzzle, or just look the same.
//
// A function whose name ends in `_spec` is what the one without that ending is proved to equal.
// It's for claims and never runs. It's written another way on purpose, so that one slip can't be in
// both.
import ./stack { Piece, Stack }

// What has to match for two stacks to be alike. A shape is the pieces' kinds, sizes and places.
pub type Likeness = shape | shape_and_weights

// Returns whether the stacks match, directly or as left-to-right mirror images. The order in which
// they list their pieces doesn't matter.
pub fn is_like(a: Stack, b: Stack, likeness: Likeness) -> Bool {
  claim result == is_like_spec(a, b, likeness)

  // Each has just one piece on the ground, so a mirror could only be halfway between those.
  span = a.pieces[0].center + b.pieces[0].center
  prove every other: Int {
    if is_mirrored_in_spec(a, b, other, likeness) { other == span }
  } by {
    only_the_first_is_on_the_ground(b)
  }

  (is_copied_in(a, b, likeness) and is_copied_in(b, a, likeness))
    or (is_mirrored_in(a, b, span, likeness) and is_mirrored_in(b, a, span, likeness))
}

// Returns whether each piece of `a` has a twin in the same place in `b`.
fn is_copied_in(a: Stack, b: Stack, likeness: Likeness) -> Bool {
  claim result == is_copied_in_spec(a, b, likeness)

  a.pieces.all(piece => has_twin(b, piece, piece.center, likeness))
}

// Returns whether each piece of `a` has a twin in `b`, across a mirror that stands at half of
// `span`.
fn is_mirrored_in(a: Stack, b: Stack, span: Int, likeness: Likeness) -> Bool {
  claim result == is_mirrored_in_spec(a, b, span, likeness)

  a.pieces.all(piece => has_twin(b, piece, span - piece.center, likeness))
}

// Returns whether the stack has a piece like this one, on the same row, with the given center.
fn has_twin(stack: Stack, piece: Piece, center: Int, likeness: Likeness) -> Bool {
  stack.pieces.any(twin => {
    twin.center == center
      and twin.bottom == piece.bottom
      and twin.kind == piece.kind
      and twin.half_width == piece.half_width
      and (likeness == :shape or twin.weight == piece.weight)
  })
}

// The specs compare the pieces' edges where the code compares centers, and allow a mirror anywhere.

pub spec fn is_like_spec(a: Stack, b: Stack, likeness: Likeness) -> Bool {
  (is_copied_in_spec(a, b, likeness) and is_copied_in_spec(b, a, likeness)) or any span: Int {
    is_mirrored_in_spec(a, b, span, likeness) and is_mirrored_in_spec(b, a, span, likeness)
  }
}

spec fn is_copied_in_spec(a: Stack, b: Stack, likeness: Likeness) -> Bool {
  every piece in a.pieces {
    any twin in b.pieces {
      are_twins(piece, twin, likeness)
        and twin.left() == piece.left()
        and twin.right() == piece.right()
    }
  }
}

spec fn is_mirrored_in_spec(a: Stack, b: Stack, span: Int, likeness: Likeness) -> Bool {
  every piece in a.pieces {
    any twin in b.pieces {
      are_twins(piece, twin, likeness)
        and twin.left() == span - piece.right()
        and twin.right() == span - piece.left()
    }
  }
}

spec fn are_twins(a: Piece, b: Piece, likeness: Likeness) -> Bool {
  a.kind == b.kind and a.bottom == b.bottom and (likeness == :shape or a.weight == b.weight)
}

proof fn only_the_first_is_on_the_ground(stack: Stack) {
  claim every at in 1..stack.pieces.size { stack.pieces[at].bottom > 0 }
}
