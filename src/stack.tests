import ./samples { box, built, plank, seesaw }

fn is_accepted(pieces: List<Piece>) -> Bool { Stack.of(pieces) is not none }

test "a stack starts with one piece on the ground" {
  expect is_accepted([box(1, 0, 1, on: none)])
  expect not is_accepted([])
  expect not is_accepted([box(1, 1, 1, on: none)])
  expect not is_accepted([box(1, 0, 1, on: none), box(5, 0, 1, on: none)])
  expect not is_accepted([box(1, 0, 1, on: 0)])
}

test "a piece can't float, sink or hang on a corner" {
  foot = box(5, 0, 1, on: none)
  expect is_accepted([foot, box(each(4, 5, 6), 3, 1, on: 0)])
  expect not is_accepted([foot, box(5, each(2, 4), 1, on: 0)])
  expect not is_accepted([foot, box(each(3, 7), 3, 1, on: 0)])
}

test "a piece can't bridge two supports or lean on a neighbor" {
  base = [box(6, 0, 1, on: none), plank(1, 11, 3, 1, on: 0), box(2, 4, 1, on: 1)]
  expect is_accepted(base[..] + [box(5, 4, 1, on: 1), plank(1, 3, 7, 1, on: 2)])
  expect not is_accepted(base[..] + [box(5, 4, 1, on: 1), plank(1, 5, 7, 1, on: 2)])
  expect not is_accepted(base[..] + [box(4, 4, 1, on: 1)])
}

test "the choices are the boxes with nothing on them, from left to right" {
  expect seesaw(1, 1, 1).uncovered_boxes() == [2, 3, 4]

  stack = built([
    box(6, 0, 1, on: none),
    plank(1, 11, 3, 1, on: 0),
    box(10, 4, 1, on: 1),
    box(2, 4, 1, on: 1),
    box(2, 7, 1, on: 3),
    plank(5, 7, 4, 1, on: 1),
  ])
  expect stack.uncovered_boxes() == [4, 2]
}

test "a piece that's over an uncovered box, or in line with its side, shuts out the sky" {
  base = [
    box(6, 0, 1, on: none),
    plank(1, 11, 3, 1, on: 0),
    box(2, 4, 1, on: 1),
    box(7, 4, 1, on: 1),
    box(7, 7, 1, on: 3),
  ]
  expect built(base[..] + [plank(4, 10, 10, 1, on: 4)]).has_open_sky()
  expect not built(base[..] + [plank(each(1, 3), 9, 10, 1, on: 4)]).has_open_sky()
}
