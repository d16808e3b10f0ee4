import ./samples { box, built, plank, seesaw }

test "a load is a piece and all that it carries" {
  stack = seesaw(3, 1, 4)
  expect load_on(stack, 2, none) == Load { piece: 2, weight: 3, moment: 6, left: 1, right: 3 }
  expect load_on(stack, 1, none) == Load { piece: 1, weight: 10, moment: 65, left: 5, right: 7 }
  expect load_on(stack, 0, none) == Load { piece: 0, weight: 15, moment: 95, left: 5, right: 7 }
}

test "a plank tips away from the counterweight that was taken" {
  stack = seesaw(3, 1, 4)
  expect load_on(stack, 1, none).verdict() == :holds
  expect load_on(stack, 1, 2).verdict() == :tips(:right)
  expect load_on(stack, 1, 3).verdict() == :holds
  expect load_on(stack, 1, 4).verdict() == :tips(:left)
}

test "a piece is supported only where it overlaps its support" {
  foot = box(5, 0, 9, on: none)
  expect load_on(built([foot, box(each(4, 6), 3, 1, on: 0)]), 1, none).verdict() == :on_edge

  // The plank's balance point is over the foot, but it's past the box that's set off to the right.
  stack = built([foot, box(6, 3, 1, on: 0), plank(2, 8, 6, 1, on: 1), box(4, 7, 1, on: 2)])
  expect load_on(stack, 2, none) == Load { piece: 2, weight: 2, moment: 9, left: 5, right: 7 }
  expect load_on(stack, 2, none).verdict() == :tips(:left)
  expect load_on(stack, 1, none) == Load { piece: 1, weight: 3, moment: 15, left: 5, right: 6 }
  expect load_on(stack, 1, none).verdict() == :on_edge
}

table verdict_for_moment(moment: Int) -> Verdict {
  4999         => :tips(:left)
  5000 or 7000 => :on_edge
  7001         => :tips(:right)
  else         => :holds
}

test "a thousandth of a step decides" {
  moment = each(4999, 5000, 5001, 6999, 7000, 7001)
  load = Load { piece: 0, weight: 1000, moment, left: 5, right: 7 }
  expect load.verdict() == verdict_for_moment(moment)
}
