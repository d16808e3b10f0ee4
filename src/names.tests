import ./key { key_to }
import ./samples { two_planks }

test "the supports are named from the ground up, whatever choices come between them" {
  stack = two_planks(12, 4, 1)
  expect List.filled_by(7, at => piece_name(stack, at)).join(" ") == "p q r s B C A"
  expect key_to(stack).contains("Take B: plank q tips left")
}
