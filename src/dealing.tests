import ./levels { OutOfNumbers }

fn dealt(levels: [Level], students: Size, first: Int, example: Int? = none) -> Text {
  deal(levels, students, first, example)
    .map(handout => {
      whose: Text = if handout.role is :student(student) { "{student}" } else { "example" }
      "{whose}: {handout.level.name} {handout.number}"
    })
    .join(", ")
}

// The order of dealing

test "each student gets every level in turn, and each level counts up on its own" {
  expect dealt([:easy, :medium, :hard], 2, 1)
    == "1: easy 1, 1: medium 1, 1: hard 1, 2: easy 2, 2: medium 2, 2: hard 2"
  expect dealt([:easy, :hard, :easy], 2, 11)
    == "1: easy 11, 1: hard 11, 1: easy 12, 2: easy 13, 2: hard 12, 2: easy 14"
}

test "the example comes first, at the first level, and doesn't move the students' numbers" {
  example = each(1, 2, 10, 13, 900, Int.max_value())
  expect dealt([:hard, :easy], 2, 11, example)
    == "example: hard {example}, 1: hard 11, 1: easy 11, 2: hard 12, 2: easy 12"
  expect dealt([:easy, :hard], 2, 1, example: 900)
    == "example: easy 900, 1: easy 1, 1: hard 1, 2: easy 2, 2: hard 2"
}

// No repeats

test "a number is passed over if its stack or its mirror image is already in the set" {
  expect dealt([:easy], 3, 5252) == "1: easy 5252, 2: easy 5254, 3: easy 5255"
  expect dealt([:easy, :easy], 2, 42464)
    == "1: easy 42464, 1: easy 42466, 2: easy 42467, 2: easy 42468"
}

test "a class with an example still passes over repeats" {
  expect dealt([:easy], 3, 5252, example: 7)
    == "example: easy 7, 1: easy 5252, 2: easy 5254, 3: easy 5255"
}

test "a repeat is passed over however long ago its twin was dealt, but only if that's in the set" {
  expect not deal([:easy], 75, 333).any(handout => handout.number == 403)
  expect deal([:easy], 75, 334).any(handout => handout.number == 403)
}

// Nothing of the example's shape

test "no student gets the example's number at its level, but one may at another" {
  expect dealt([:easy], 2, 1, example: 1) == "example: easy 1, 1: easy 2, 2: easy 3"
  expect dealt([:easy, :hard], 2, 1, example: 2)
    == "example: easy 2, 1: easy 1, 1: hard 1, 2: easy 3, 2: hard 2"
}

test "no student gets the example's stack or its mirror image under another number" {
  (number, twin) = each((5252, 5253), (42464, 42465))
  expect dealt([:easy], 1, twin, example: number) == "example: easy {number}, 1: easy {twin + 1}"
  expect dealt([:easy], 1, number, example: twin) == "example: easy {twin}, 1: easy {twin + 1}"
}

test "no student gets the example's stack with other weights" {
  expect dealt([:easy], 3, 19, example: 860)
    == "example: easy 860, 1: easy 19, 2: easy 21, 3: easy 22"
  expect dealt([:medium, :easy], 2, 1, example: 499)
    == "example: medium 499, 1: medium 2, 1: easy 1, 2: medium 3, 2: easy 2"
}

test "no student gets the example's shape in a mirror image, or with another answer" {
  expect dealt([:easy], 2, 1, example: 582) == "example: easy 582, 1: easy 2, 2: easy 3"
  expect dealt([:hard], 2, 121, example: 92) == "example: hard 92, 1: hard 121, 2: hard 123"
  expect dealt([:easy, :easy], 1, 159, example: 860)
    == "example: easy 860, 1: easy 159, 1: easy 162"
}

test "students may share a shape that isn't the example's" {
  expect dealt([:easy], 2, 160, example: 900) == "example: easy 900, 1: easy 160, 2: easy 161"
}

// The largest number

test "each level can use the largest number, but can't go past it" {
  last = Int.max_value()
  expect dealt([:medium, :easy], 1, last) == "1: medium {last}, 1: easy {last}"
  expect dealt([:easy], 2, last - 1) == "1: easy {last - 1}, 2: easy {last}"
  expect dealt([:easy], 3, last - 1) fails OutOfNumbers {}
}

test "the example can have the largest number" {
  last = Int.max_value()
  expect dealt([:medium, :easy], 1, 1, example: last)
    == "example: medium {last}, 1: medium 1, 1: easy 1"
}

test "passing over the example can use up the numbers" {
  last = Int.max_value()
  expect dealt([:easy], 1, last - 1, example: last) == "example: easy {last}, 1: easy {last - 1}"
  expect dealt([:easy], 2, last - 1, example: last) fails OutOfNumbers {}
}
