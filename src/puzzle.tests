import ./samples { box, built, seesaw, two_planks }

fn answer_to(stack: Stack) -> Size? { Puzzle.of(stack)?.answer }

fn tipping(stack: Stack, taken: Size?) -> (Size, Side)? {
  :topples(tip) = outcome(stack, taken) else return none
  (tip.load.piece, tip.side)
}

test "a stack with one safe box is a puzzle" {
  stack = seesaw(2, 1, 3)
  expect answer_to(stack) == 3
  expect tipping(stack, 2) == (1, :right)
  expect tipping(stack, 4) == (1, :left)
}

test "a box can leave its own plank level, and still tip the one beneath" {
  stack = two_planks(12, 4, 1)
  expect answer_to(stack) == 5
  expect load_on(stack, 3, 4).verdict() == :holds
  expect tipping(stack, 4) == (1, :left)
}

test "where several levels are off balance, the highest is named" {
  stack = two_planks(12, 4, 10)
  expect load_on(stack, 2, 4).verdict() == :on_edge
  expect outcome(stack, 4) == :toss_up

  expect load_on(two_planks(13, 6, 11), 2, 4).verdict() == :tips(:right)
  expect tipping(two_planks(13, 6, 11), 4) == (3, :right)
}

test "a stack that doesn't stand is rejected, even if one removal would right it" {
  stack = seesaw(1, 1, 3)
  expect tipping(stack, none) == (1, :right)
  expect outcome(stack, 4) == :stands
  expect answer_to(stack) is none
}

test "a stack with two safe boxes, or with none, is rejected" {
  expect outcome(seesaw(1, 1, 1), each(none, 3, 4)) == :stands
  expect answer_to(seesaw(1, 1, 1)) is none
  expect outcome(seesaw(3, 2, 1), none) == :stands
  expect answer_to(seesaw(3, 2, 1)) is none
}

test "a balance point on an edge rejects the stack, before or after any removal" {
  expect outcome(built([box(5, 0, 9, on: none), box(6, 3, 1, on: 0)]), none) == :toss_up

  // Each of these has just one safe box. In the first, a wrong choice leaves the plank on an edge.
  // In the second, the plank tips, and it's the box beneath whose load is on an edge.
  stack = each(seesaw(2, 2, 1), seesaw(3, 1, 2))
  expect outcome(stack, each(none, 3)) == :stands
  expect outcome(stack, 4) == :toss_up
  expect answer_to(stack) is none
}
