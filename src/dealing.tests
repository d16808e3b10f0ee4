fn dealt(levels: [Level], students: Size, first: Int) -> Text {
  deal(levels, students, first)
    .map(handout => "{handout.student}: {handout.level.name} {handout.number}")
    .join(", ")
}

test "each student gets every level in turn, and each level counts up on its own" {
  expect dealt([:easy, :hard, :easy], 2, 11)
    == "1: easy 11, 1: hard 11, 1: easy 12, 2: easy 13, 2: hard 12, 2: easy 14"
}

test "a number is passed over if its stack or its mirror image is already in the set" {
  expect dealt([:easy], 3, 5252) == "1: easy 5252, 2: easy 5254, 3: easy 5255"
  expect dealt([:easy, :easy], 1, 42464) == "1: easy 42464, 1: easy 42466"
}

test "a repeat is passed over however long ago its twin was dealt, but only if that's in the set" {
  expect not deal([:easy], 75, 333).any(handout => handout.number == 403)
  expect deal([:easy], 75, 334).any(handout => handout.number == 403)
}

test "each level can use the largest number, but can't go past it" {
  last = Int.max_value()
  expect dealt([:medium, :easy], 1, last) == "1: medium {last}, 1: easy {last}"
  expect dealt([:easy], 2, last - 1) == "1: easy {last - 1}, 2: easy {last}"
  expect dealt([:easy], 3, last - 1) fails OutOfNumbers {}
}
