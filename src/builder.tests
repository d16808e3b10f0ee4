type Choices = Int where 1 <= it <= 6

test "a stack has as many choices as were asked for, and starts at 1" (
  seed: u32,
  choices: Choices,
) {
  var rng = random.new(seed)
  stack = random_stack(edit rng, choices)
  expect stack.uncovered_boxes().size == choices
  expect stack.pieces.map(piece => piece.left()).min() == 1
}

test "nothing hangs over a box that the bear may take" (seed: u32, choices: Choices) {
  var rng = random.new(seed)
  stack = random_stack(edit rng, choices)
  for at in stack.uncovered_boxes() {
    box = stack.pieces[at]
    for piece in stack.pieces {
      expect piece.bottom <= box.bottom or piece.right() < box.left() or box.right() < piece.left()
    }
  }
}
