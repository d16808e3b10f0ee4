import ./samples { box, built, plank, seesaw }

// The mirror image of `seesaw(right, middle, left)`.
fn turned_seesaw(left: Int, middle: Int, right: Int) -> Stack {
  built([
    box(6, 0, 5, on: none),
    plank(1, 11, 3, 2, on: 0),
    box(2, 4, left, on: 1),
    box(5, 4, middle, on: 1),
    box(10, 4, right, on: 1),
  ])
}

test "a stack repeats itself, however its pieces are listed" {
  stack = seesaw(2, 1, 3)
  expect is_like(stack, stack, :shape_and_weights)
  expect is_like(stack, built([0, 1, 4, 2, 3].map(at => stack.pieces[at])), :shape_and_weights)
}

test "a mirror image is a repeat only if the weights are mirrored too" {
  expect is_like(seesaw(2, 1, 3), turned_seesaw(3, 1, 2), :shape_and_weights)
  expect not is_like(seesaw(2, 1, 3), turned_seesaw(2, 1, 3), :shape_and_weights)
  expect not is_like(seesaw(2, 1, 3), seesaw(3, 1, 2), :shape_and_weights)
}

test "a shape is the same whatever it weighs, directly or as a mirror image" {
  expect is_like(seesaw(2, 1, 3), seesaw(3, 1, 2), :shape)
  expect is_like(seesaw(2, 1, 3), turned_seesaw(2, 1, 3), :shape)
}

test "one other weight, place, width or piece makes a new stack, and all but a weight a new shape" {
  stack = seesaw(2, 1, 3)
  var pieces = copy stack.pieces
  change = each(0..4)
  match change {
    0 => pieces[0].weight += 1
    1 => pieces[3].center -= 1
    2 => pieces[1].half_width += 1
    else => pieces.push(box(2, 7, 1, on: 2))
  }

  expect not is_like(stack, built(pieces), :shape_and_weights)
  expect not is_like(built(pieces), stack, :shape_and_weights)
  expect is_like(stack, built(pieces), :shape) == (change == 0)
  expect is_like(built(pieces), stack, :shape) == (change == 0)
}
