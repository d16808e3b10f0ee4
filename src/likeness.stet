// Decides whether two stacks are the same puzzle, or just look the same.
import ./stack { Piece, Stack }

// What has to match for two stacks to be alike. A shape is the pieces' kinds, sizes and places.
pub type Likeness = shape | shape_and_weights

// Returns whether the stacks match, directly or as left-to-right mirror images. The order in which
// they list their pieces doesn't matter.
pub fn is_like(a: Stack, b: Stack, likeness: Likeness) -> Bool {
  claim result == are_alike(a, b, likeness)

  // Each has just one piece on the ground, so a mirror could only be halfway between those.
  span = a.pieces[0].center + b.pieces[0].center
  prove every other: Int {
    if is_mirrored_in(a, b, other, likeness) { other == span }
  } by {
    only_the_first_is_on_the_ground(b)
  }

  (has_copy(b, a, likeness) and has_copy(a, b, likeness))
    or (has_mirror_image(b, a, span, likeness) and has_mirror_image(a, b, span, likeness))
}

fn has_copy(stack: Stack, original: Stack, likeness: Likeness) -> Bool {
  claim result == is_copied_in(original, stack, likeness)

  original.pieces.all(piece => has_twin(stack, piece, piece.center, likeness))
}

fn has_mirror_image(stack: Stack, original: Stack, span: Int, likeness: Likeness) -> Bool {
  claim result == is_mirrored_in(original, stack, span, likeness)

  original.pieces.all(piece => has_twin(stack, piece, span - piece.center, likeness))
}

// Returns whether the stack has a piece like this one, on the same row, with the given center.
fn has_twin(stack: Stack, piece: Piece, center: Int, likeness: Likeness) -> Bool {
  stack.pieces.any(twin => {
    twin.center == center
      and twin.bottom == piece.bottom
      and twin.kind == piece.kind
      and twin.half_width == piece.half_width
      and (likeness == :shape or twin.weight == piece.weight)
  })
}

pub spec fn are_alike(a: Stack, b: Stack, likeness: Likeness) -> Bool {
  (is_copied_in(a, b, likeness) and is_copied_in(b, a, likeness)) or any span: Int {
    is_mirrored_in(a, b, span, likeness) and is_mirrored_in(b, a, span, likeness)
  }
}

spec fn is_copied_in(a: Stack, b: Stack, likeness: Likeness) -> Bool {
  every piece in a.pieces {
    any twin in b.pieces {
      are_twins(piece, twin, likeness)
        and twin.left() == piece.left()
        and twin.right() == piece.right()
    }
  }
}

// The mirror stands at half of `span`.
spec fn is_mirrored_in(a: Stack, b: Stack, span: Int, likeness: Likeness) -> Bool {
  every piece in a.pieces {
    any twin in b.pieces {
      are_twins(piece, twin, likeness)
        and twin.left() == span - piece.right()
        and twin.right() == span - piece.left()
    }
  }
}

spec fn are_twins(a: Piece, b: Piece, likeness: Likeness) -> Bool {
  a.kind == b.kind and a.bottom == b.bottom and (likeness == :shape or a.weight == b.weight)
}

proof fn only_the_first_is_on_the_ground(stack: Stack) {
  claim every at in 1..stack.pieces.size { stack.pieces[at].bottom > 0 }
}
