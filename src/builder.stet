// Builds branching stacks at random. It aims for ones that stand, but promises nothing about
// balance: the puzzle module judges each one.
import random { Rng }
import ./stack { Piece, Stack }

const heaviest_box = 9
const heaviest_plank = 4

// A tower is a list of pieces whose first is a box at its foot, on row 0.
type Tower = List<Piece> where it.size > 0

// Boxes weigh 1 to 9 kg and are 2 steps wide, and planks weigh 1 to 4 kg.
pub spec fn are_standard(pieces: [Piece]) -> Bool {
  every piece in pieces {
    match piece.kind {
      :box => 1 <= piece.weight <= 9 and piece.half_width == 1
      :plank => 1 <= piece.weight <= 4
    }
  }
}

// Returns a stack with this many uncovered boxes, each under open sky. Its left end is at 1.
pub fn random_stack(edit rng: Rng, choices: Int) -> Stack {
  require choices >= 1
  claim are_standard(result.pieces)
  claim every piece in result.pieces { piece.left() >= 1 }

  tower = random_tower(edit rng, choices)
  Stack.of(moved(tower, 1 - left_end(tower))) else panic("a tower's branches never touch")
}

fn random_tower(edit rng: Rng, choices: Int) -> Tower {
  claim are_standard(result)

  if choices == 1 {
    top = [random_box(edit rng, 0)]
    return if rng.below(5) == 0 { on_box(edit rng, top, 0) } else { top }
  }

  deck = random_deck(edit rng, choices)
  tower = on_box_that_holds(edit rng, deck)
  if rng.below(4) == 0 { on_box_that_holds(edit rng, tower) } else { tower }
}

// Returns a plank, followed by the two or three towers that stand side by side on it.
fn random_deck(edit rng: Rng, choices: Int) -> List<Piece> {
  claim are_standard(result)

  var branches = List<Tower>(), next_left = 0
  for share in random_shares(edit rng, choices) {
    invariant every branch in branches { are_standard(branch) }

    tower = random_tower(edit rng, share)
    branch = moved(tower, next_left - left_end(tower))
    next_left = right_end(branch) + rng.between(1, 3)
    branches.push(branch)
  }

  var left = branches[0][0].left() - rng.below(2), right = branches[branches.size - 1][0].right()
  if (right - left) % 2 == 1 { right += 1 }  // Its center has to be on a grid line.
  half_width = (right - left) / 2
  weight = rng.between(1, heaviest_plank)

  var deck: List<Piece> = [
    Piece { kind: :plank, center: left + half_width, half_width, bottom: 0, weight, support: none },
  ]
  for branch in branches { add_on_first(edit deck, branch) }

  deck
}

// Splits the choices among two or three branches, so that each has at least one.
fn random_shares(edit rng: Rng, choices: Int) -> List<Int> {
  var shares = List.filled(rng.between(2, min(choices, 3)), 1)
  for _ in shares.size..choices {
    lucky = rng.below(shares.size)
    shares[lucky] += 1
  }

  shares
}

// Centers a box on one of the two grid lines around the load's balance point.
fn on_box_that_holds(edit rng: Rng, load: [Piece]) -> Tower {
  weight = load.sum(piece => Int(piece.weight))
  moment = load.sum(piece => piece.weight * piece.center)
  on_box(edit rng, load, rng.between(moment.floor_div(weight), moment.ceil_div(weight)))
}

fn on_box(edit rng: Rng, load: [Piece], center: Int) -> Tower {
  claim if are_standard(load) { are_standard(result) }

  var tower: List<Piece> = [random_box(edit rng, center)]
  add_on_first(edit tower, load)
  tower
}

fn random_box(edit rng: Rng, center: Int) -> Piece {
  weight = rng.between(1, heaviest_box)
  Piece { kind: :box, center, half_width: 1, bottom: 0, weight, support: none }
}

// Lifts `load` off the ground, and rests it on the first of `pieces`.
fn add_on_first(edit pieces: List<Piece>, load: [Piece]) {
  claim if are_standard(old pieces) and are_standard(load) { are_standard(pieces) }

  lift = pieces[0].top()
  first_index = pieces.size
  for piece in load {
    support = if piece.support is some(index) { first_index + index } else { 0 }
    pieces.push(Piece { ..piece, bottom: piece.bottom + lift, support })
  }
}

fn moved(tower: Tower, by_columns: Int) -> Tower {
  tower.map(piece => Piece { ..piece, center: piece.center + by_columns })
}

fn left_end(tower: Tower) -> Int { tower.map(piece => piece.left()).min() else never }
fn right_end(tower: Tower) -> Int { tower.map(piece => piece.right()).max() else never }
