// Decides exactly whether a stack stands, with or without one of its boxes.
//
// A piece's load is the piece itself and all that it carries, however high up. The load has to
// balance over the stretch where the piece meets its support. `taken` is the index of the box that
// the bear has taken, or none for the starting stack.
import ./stack { Piece, Stack }

pub type Side = left | right
pub type Verdict = holds | on_edge | tips(Side)

// One piece's load. Its balance point is moment / weight, and it's supported from left to right.
pub data Load { piece: Size, weight: Int, moment: Int, left: Int, right: Int }

// Multiplies where the textbook would divide, so that nothing is rounded.
pub fn Load.verdict(self) -> Verdict {
  if @moment < @left * @weight { return :tips(:left) }
  if @moment > @right * @weight { return :tips(:right) }
  if @moment == @left * @weight or @moment == @right * @weight { :on_edge } else { :holds }
}

pub fn load_on(stack: Stack, at: Size, taken: Size?) -> Load {
  require at < stack.pieces.size, taken != at
  claim result.piece == at
  claim result.left == left_edge(stack.pieces, at) and result.right == right_edge(stack.pieces, at)
  claim result.weight == load_weight(stack.pieces, at, taken) and result.weight > 0
  claim result.moment == torque(stack.pieces, at, taken, 0)
  claim (result.verdict() == :holds) == is_held(stack.pieces, at, taken)
  claim (result.verdict() == :on_edge) == is_on_edge(stack.pieces, at, taken)
  claim (result.verdict() == :tips(:left)) == tips_left(stack.pieces, at, taken)
  claim (result.verdict() == :tips(:right)) == tips_right(stack.pieces, at, taken)

  piece = stack.pieces[at]
  base = stack.pieces[piece.support else at]  // The ground supports a piece's whole width.
  left = max(piece.left(), base.left())
  right = min(piece.right(), base.right())

  var weight = 0, moment = 0
  for index, upper in stack.pieces {
    invariant weight >= 0 and (index <= at or weight > 0)

    if taken != index and carries(stack, at, index) {
      weight += upper.weight
      moment += upper.weight * upper.center
    }
  }

  Load { piece: at, weight, moment, left, right }
}

// Returns whether `upper` is `lower` itself, or rests on it through any number of pieces.
pub fn carries(stack: Stack, lower: Size, upper: Size) -> Bool {
  require upper < stack.pieces.size
  claim result == is_carried(stack.pieces, lower, upper)

  var at = upper
  while at > lower {
    invariant is_carried(stack.pieces, lower, at) == is_carried(stack.pieces, lower, upper)

    at = stack.pieces[at].support else return false
  }

  at == lower
}

// The physics that the claims are stated in. It's in terms of the torque about each edge, and
// doesn't use the code's balance point.

pub spec fn is_carried(pieces: [Piece], lower: Int, upper: Int) -> Bool {
  decreases max(upper, 0)
  claim if result { lower <= upper }

  if upper == lower { return true }
  piece = pieces.get(upper) else return false
  piece.support is some(support) and support < upper and is_carried(pieces, lower, support)
}

// How much of piece `upper`'s weight is in piece `at`'s load: all of it, or none.
spec fn share(pieces: [Piece], at: Int, taken: Size?, upper: Int) -> Int {
  piece = pieces.get(upper) else return 0
  if taken is some(gone) and gone == upper { return 0 }
  if is_carried(pieces, at, upper) { piece.weight } else { 0 }
}

spec fn center(pieces: [Piece], at: Int) -> Int { pieces.get(at)?.center else 0 }

pub spec fn load_weight(pieces: [Piece], at: Int, taken: Size?) -> Int {
  range_list(0, pieces.size).sum(upper => share(pieces, at, taken, upper))
}

// How hard piece `at`'s load turns clockwise about `pivot`.
pub spec fn torque(pieces: [Piece], at: Int, taken: Size?, pivot: Int) -> Int {
  range_list(0, pieces.size)
    .sum(upper => share(pieces, at, taken, upper) * (center(pieces, upper) - pivot))
}

pub spec fn left_edge(pieces: [Piece], at: Int) -> Int {
  piece = pieces.get(at) else return 0
  base = pieces.get(piece.support else at) else piece
  max(piece.center - piece.half_width, base.center - base.half_width)
}

pub spec fn right_edge(pieces: [Piece], at: Int) -> Int {
  piece = pieces.get(at) else return 0
  base = pieces.get(piece.support else at) else piece
  min(piece.center + piece.half_width, base.center + base.half_width)
}

pub spec fn tips_left(pieces: [Piece], at: Int, taken: Size?) -> Bool {
  torque(pieces, at, taken, left_edge(pieces, at)) < 0
}

pub spec fn tips_right(pieces: [Piece], at: Int, taken: Size?) -> Bool {
  torque(pieces, at, taken, right_edge(pieces, at)) > 0
}

pub spec fn is_on_edge(pieces: [Piece], at: Int, taken: Size?) -> Bool {
  torque(pieces, at, taken, left_edge(pieces, at)) == 0
    or torque(pieces, at, taken, right_edge(pieces, at)) == 0
}

// About either edge, gravity turns the load back onto its support.
pub spec fn is_held(pieces: [Piece], at: Int, taken: Size?) -> Bool {
  torque(pieces, at, taken, left_edge(pieces, at)) > 0
    and torque(pieces, at, taken, right_edge(pieces, at)) < 0
}

pub proof fn only_its_carriers_feel_a_removal(pieces: [Piece], at: Int, box: Size) {
  claim is_carried(pieces, at, box) or every pivot: Int {
    torque(pieces, at, box, pivot) == torque(pieces, at, none, pivot)
  }
}

pub proof fn carriers_form_a_chain(pieces: [Piece], lower: Int, middle: Int, upper: Int) {
  require lower <= middle, is_carried(pieces, lower, upper), is_carried(pieces, middle, upper)
  claim is_carried(pieces, lower, middle)
}

pub proof fn a_carrier_is_lower(stack: Stack, lower: Size, upper: Size) {
  require lower < upper < stack.pieces.size, is_carried(stack.pieces, lower, upper)
  claim stack.pieces[lower].bottom < stack.pieces[upper].bottom
}
