// The levels of difficulty, and the search for a puzzle that suits one.
import random
import ./balance { left_edge, load_on, load_weight, right_edge, torque }
import ./builder
import ./puzzle { Puzzle, outcome }
import ./stack { Stack, is_uncovered_box, is_under_open_sky }

pub table Level | choices: Int | planks: Int | has_traps: Bool {
  easy          | 3            | 1           | false
  medium        | 4            | 2           | true
  hard          | 5            | 3           | true
}

// A larger stack would print too small to read, or its key wouldn't fit on a page.
const last_column = 25
const top_row = 18
const most_supports = 9

// A balance point stays a tenth of a step from an edge, so that the key can show which side it's
// on.
const clearance_divisor = 10

// A batch or a class set needs a puzzle whose number is larger than any Int.
pub type OutOfNumbers {}

pub fn number_after(number: Int, steps: Int = 1) -> Int {
  number.checked_add(steps) else fail OutOfNumbers {}
}

// The same level and number always give the same puzzle.
pub fn make_puzzle(level: Level, number: Int) -> Puzzle uses nothing {
  claim result.stack.uncovered_boxes().size == level.choices
  claim is_shaped_for(level, result.stack)
  claim builder.are_standard(result.stack.pieces)
  claim every piece in result.stack.pieces { piece.left() >= 1 }
  claim keeps_its_distance(result.stack)
  claim is_under_open_sky(result.stack.pieces)

  var rng = random.stream(number, Int(level))

  // Left to chance, the answer would usually be in the middle, so its place is drawn first.
  answer_place = rng.below(level.choices)
  loop {
    stack = builder.random_stack(edit rng, level.choices)
    if not has_shape_for(level, stack) { continue }
    puzzle = Puzzle.of(stack) else continue
    choices = stack.uncovered_boxes()
    if choices.size != level.choices or choices[answer_place] != puzzle.answer { continue }
    if level.has_traps and not (has_light_trap(puzzle) and has_deep_trap(puzzle)) { continue }
    if is_clear_of_edges(stack) and stack.has_open_sky() { return puzzle }
  }
}

fn has_shape_for(level: Level, stack: Stack) -> Bool {
  claim result == is_shaped_for(level, stack)

  stack.pieces.count(piece => piece.kind == :plank) == level.planks
    and stack.pieces.size - level.choices <= most_supports
    and stack.pieces.all(piece => piece.right() <= last_column and piece.top() <= top_row)
}

// Some wrong box is no heavier than the answer, so picking the lightest doesn't settle it.
fn has_light_trap(puzzle: Puzzle) -> Bool {
  pieces = puzzle.stack.pieces
  puzzle.stack.uncovered_boxes()
    .any(box => box != puzzle.answer and pieces[box].weight <= pieces[puzzle.answer].weight)
}

// Some wrong box leaves the plank beneath it level, so a student has to check further down.
fn has_deep_trap(puzzle: Puzzle) -> Bool {
  puzzle.stack.uncovered_boxes().any(box => {
    :topples(tip) = outcome(puzzle.stack, box) else return false
    tip.load.piece < plank_beneath(puzzle.stack, box)
  })
}

fn plank_beneath(stack: Stack, box: Size) -> Size {
  var at = box
  while stack.pieces[at].kind != :plank {
    at = stack.pieces[at].support else panic("the builder puts every choice above a plank")
  }

  at
}

fn is_clear_of_edges(stack: Stack) -> Bool {
  claim result == keeps_its_distance(stack)

  is_clear_without(stack, none) and stack.uncovered_boxes().all(box => is_clear_without(stack, box))
}

fn is_clear_without(stack: Stack, taken: Size?) -> Bool {
  claim result == keeps_its_distance_without(stack, taken)

  for at in 0..stack.pieces.size {
    if taken == at { continue }
    load = load_on(stack, at, taken)
    for edge in [load.left, load.right] {
      if (load.moment - edge * load.weight).abs() * clearance_divisor < load.weight { return false }
    }
  }

  true
}

// The rules that the claims are stated in. They spell out their own numbers, so that a change to
// one of the constants above can't pass unnoticed.

// It has the level's planks and fits the page. A box is three rows high.
spec fn is_shaped_for(level: Level, stack: Stack) -> Bool {
  stack.pieces.count(piece => piece.kind == :plank) == level.planks
    and stack.pieces.size <= level.choices + 9
    and every piece in stack.pieces {
      piece.center + piece.half_width <= 25 and piece.bottom + piece.kind.rows <= 6 * 3
    }
}

spec fn keeps_its_distance(stack: Stack) -> Bool {
  keeps_its_distance_without(stack, none) and every box in 0..stack.pieces.size {
    if is_uncovered_box(stack.pieces, box) { keeps_its_distance_without(stack, box) }
  }
}

spec fn keeps_its_distance_without(stack: Stack, taken: Size?) -> Bool {
  every at in 0..stack.pieces.size {
    taken == at
      or (is_a_tenth_from(stack, at, taken, left_edge(stack.pieces, at))
        and is_a_tenth_from(stack, at, taken, right_edge(stack.pieces, at)))
  }
}

// A load's torque about an edge is its weight times the distance to its balance point.
spec fn is_a_tenth_from(stack: Stack, at: Int, taken: Size?, edge: Int) -> Bool {
  10 * torque(stack.pieces, at, taken, edge).abs() >= load_weight(stack.pieces, at, taken)
}
