// Stacks that are built by hand, for the tests of several modules.
import ./stack { Piece, Stack }

pub fn box(center: Int, bottom: Int, weight: Int, on: Size?) -> Piece {
  Piece { kind: :box, center, half_width: 1, bottom, weight, support: on }
}

pub fn plank(left: Int, right: Int, bottom: Int, weight: Int, on: Size?) -> Piece {
  half_width = (right - left) / 2
  Piece { kind: :plank, center: left + half_width, half_width, bottom, weight, support: on }
}

pub fn built(pieces: List<Piece>) -> Stack { Stack.of(pieces) else panic("a badly built sample") }

// A plank of 2 kg from 1 to 11, on a box of 5 kg from 5 to 7. Pieces 2, 3 and 4 are boxes on it, at
// 2, 7 and 10, which have the weights that are given.
pub fn seesaw(left: Int, middle: Int, right: Int) -> Stack {
  built([
    box(6, 0, 5, on: none),
    plank(1, 11, 3, 2, on: 0),
    box(2, 4, left, on: 1),
    box(7, 4, middle, on: 1),
    box(10, 4, right, on: 1),
  ])
}

// Pieces 4 and 5 share a short plank, piece 3, which is near the right end of a long one, piece 1.
// Piece 6 is the counterweight at its left end.
pub fn two_planks(counterweight: Int, left: Int, right: Int) -> Stack {
  built([
    box(8, 0, 4, on: none),
    plank(1, 13, 3, 2, on: 0),
    box(12, 4, 1, on: 1),
    plank(9, 15, 7, 9, on: 2),
    box(10, 8, left, on: 3),
    box(14, 8, right, on: 3),
    box(2, 4, counterweight, on: 1),
  ])
}
