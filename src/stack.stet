// The shape of a stack: its pieces, where they are on the grid, and what each one rests on.

// These ranges are far wider than any sheet. They keep the arithmetic on one piece from
// overflowing.
pub type Position = Int where -1000 <= it <= 1000
pub type HalfWidth = Int where 1 <= it <= 1000
pub type Kilograms = Int where 1 <= it <= 1000

pub table Kind | rows: Int {
  box          | 3
  plank        | 1
}

// A piece reaches equally far to each side of its center, so that its edges and the point where its
// weight acts are all on grid lines.
pub data Piece {
  kind: Kind,
  center: Position,
  half_width: HalfWidth,
  bottom: Position,  // The ground is row 0.
  weight: Kilograms,
  support: Size?,  // The index of the piece that it rests on, or none for the ground.
}

pub fn Piece.left(self) -> Int { @center - @half_width }
pub fn Piece.right(self) -> Int { @center + @half_width }
pub fn Piece.top(self) -> Int { @bottom + @kind.rows }

// Meeting at a side or a corner counts, since a student could take that for a second support.
fn Piece.touches(self, other: Piece) -> Bool {
  claim result == any x: Int {
    any y: Int { has_point(self, x, y) and has_point(other, x, y) }
  }

  spec corner_x = max(@left(), other.left())
  spec corner_y = max(@bottom, other.bottom)
  prove if @left() <= other.right()
      and other.left() <= @right()
      and @bottom <= other.top()
      and other.bottom <= @top() {
    has_point(self, corner_x, corner_y) and has_point(other, corner_x, corner_y)
  }

  @left() <= other.right()
    and other.left() <= @right()
    and @bottom <= other.top()
    and other.bottom <= @top()
}

fn Piece.lies_on(self, lower: Piece) -> Bool {
  // The two have at least one whole step in common.
  claim result
    == (@bottom == lower.bottom + lower.kind.rows
      and (@center - lower.center).abs() + 1 <= @half_width + lower.half_width)

  @bottom == lower.top() and @left() < lower.right() and lower.left() < @right()
}

spec fn has_point(piece: Piece, x: Int, y: Int) -> Bool {
  (x - piece.center).abs() <= piece.half_width and 0 <= y - piece.bottom <= piece.kind.rows
}

// The first piece is on the ground. Each other piece lies on its support, which comes earlier in
// the list, and touches no other earlier piece.
pub spec fn is_well_built(pieces: [Piece]) -> Bool {
  pieces.size > 0 and every at in 0..pieces.size { has_one_support(pieces, at) }
}

spec fn has_one_support(pieces: [Piece], at: Int) -> Bool {
  piece = pieces.get(at) else return false
  support = piece.support else return at == 0 and piece.bottom == 0
  support < at
    and piece.lies_on(pieces[support])
    and every other in 0..at { other == support or not piece.touches(pieces[other]) }
}

pub type Stack { pub readonly pieces: List<Piece> }
  claim is_well_built(@pieces)

// Returns none unless every piece rests on just one support.
pub fn Stack.of(take pieces: List<Piece>) -> Stack? {
  claim (result is not none) == is_well_built(old pieces)
  claim if result is some(stack) { stack.pieces == old pieces }

  if pieces.is_empty() { return none }
  for at in 0..pieces.size {
    if not is_well_placed(pieces, at) { return none }
  }

  Stack { pieces }
}

fn is_well_placed(pieces: [Piece], at: Size) -> Bool {
  require at < pieces.size
  claim result == has_one_support(pieces, at)

  piece = pieces[at]
  support = piece.support else return at == 0 and piece.bottom == 0
  if support >= at or not piece.lies_on(pieces[support]) { return false }
  for other in 0..at {
    if other != support and piece.touches(pieces[other]) { return false }
  }

  true
}

pub spec fn is_uncovered_box(pieces: [Piece], at: Int) -> Bool {
  0 <= at < pieces.size
    and pieces[at].kind == :box
    and every piece in pieces { not (piece.support is some(support) and support == at) }
}

// Returns the boxes that nothing rests on, from left to right. These are a puzzle's choices.
pub fn Stack.uncovered_boxes(self) -> List<Size> {
  claim every at in result { is_uncovered_box(@pieces, at) }
  claim every at in 0..@pieces.size {
    if is_uncovered_box(@pieces, at) { result.has(at) }
  }

  claim every at in result { result.count(box => box == at) == 1 }
  claim every later in 0..result.size {
    every earlier in 0..later {
      @pieces[result[earlier]].center <= @pieces[result[later]].center
    }
  }

  var boxes = List<Size>()
  for at, piece in @pieces {
    invariant every box in boxes { box < at and boxes.count(other => other == box) == 1 }

    if piece.kind == :box and not @pieces.any(upper => upper.support == at) { boxes.push(at) }
  }

  boxes.sort_by(at => @pieces[at].center)
  boxes
}

// No higher piece is over an uncovered box, or even in line with its side, so a bear can lift it
// straight up.
pub spec fn is_under_open_sky(pieces: [Piece]) -> Bool {
  every at in 0..pieces.size {
    if is_uncovered_box(pieces, at) {
      every other in pieces {
        other.bottom <= pieces[at].bottom
          or (other.center - pieces[at].center).abs() > other.half_width + pieces[at].half_width
      }
    }
  }
}

// So under open sky, there's no doubt which box a letter is over, or which is further left.
pub proof fn choices_share_no_column(stack: Stack, a: Size, b: Size) {
  require is_under_open_sky(stack.pieces)
  require is_uncovered_box(stack.pieces, a), is_uncovered_box(stack.pieces, b), a != b
  claim stack.pieces[a].right() < stack.pieces[b].left()
    or stack.pieces[b].right() < stack.pieces[a].left()
}

pub fn Stack.has_open_sky(self) -> Bool {
  claim result == is_under_open_sky(@pieces)

  @uncovered_boxes().all(box => not @pieces.any(piece => piece.hangs_over(@pieces[box])))
}

fn Piece.hangs_over(self, lower: Piece) -> Bool {
  @bottom > lower.bottom and @left() <= lower.right() and lower.left() <= @right()
}
