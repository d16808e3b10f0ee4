import ./samples { seesaw, two_planks }

fn puzzle_of(stack: Stack) -> Puzzle { Puzzle.of(stack) else panic("the sample isn't a puzzle") }

test "every level finds puzzles of its own shape" {
  level = each(Level.all)
  for number in 1..=20 {
    stack = make_puzzle(level, number).stack
    expect stack.uncovered_boxes().size == level.choices
    expect stack.pieces.count(piece => piece.kind == :plank) == level.planks
  }
}

test "a number always gives the same puzzle, and the next gives another" {
  level = each(Level.all)
  expect make_puzzle(level, 7).stack.pieces == make_puzzle(level, 7).stack.pieces
  expect make_puzzle(level, 7).stack.pieces != make_puzzle(level, 8).stack.pieces
}

test "the answer is about as often in each place" {
  var counts = [0; 3]
  for number in 1..=150 {
    puzzle = make_puzzle(:easy, number)
    counts[puzzle.stack.uncovered_boxes().find(puzzle.answer) else never] += 1
  }

  expect counts.all(count => 35 <= count <= 65)
}

test "a light trap is a wrong box that's no heavier than the answer" {
  expect not has_light_trap(puzzle_of(seesaw(2, 1, 3)))
  expect has_light_trap(puzzle_of(two_planks(13, 6, 11)))
}

test "a deep trap is a wrong box that only tips something below its own plank" {
  expect not has_deep_trap(puzzle_of(seesaw(2, 1, 3)))
  expect not has_deep_trap(puzzle_of(two_planks(13, 6, 11)))
  expect has_deep_trap(puzzle_of(two_planks(12, 4, 1)))
}

test "a balance point that's within a tenth of a step of an edge is too close" {
  expect is_clear_of_edges(seesaw(2, 1, 3))

  // Without the middle box, the plank's load balances at 54/11, and its edge is at 5.
  expect not is_clear_of_edges(seesaw(6, 9, 3))
}

fn positions_and_weights(level: Level) -> Text {
  make_puzzle(level, 1).stack.pieces.map(piece => "{piece.weight}@{piece.center}").join(" ")
}

// A teacher may print a key long after its sheet. If this fails, those no longer match.
test "the numbered puzzles don't change from one version to the next" {
  expect positions_and_weights(:easy) == "1@6 2@7 9@3 8@7 1@11"
  expect positions_and_weights(:medium) == "8@8 3@7 1@9 4@3 4@4 6@2 6@5 5@10 8@15"
  expect positions_and_weights(:hard) == "1@12 1@13 7@4 4@4 6@2 3@5 7@15 2@14 7@12 8@16 5@22 8@22"
}
