// Deals a class its puzzles, so that no two are alike.
import ./levels { Level, make_puzzle }
import ./likeness { are_alike, is_repeat }
import ./puzzle { Puzzle }
import ./stack { Stack }

// One puzzle for one student. Its sheet, its key and its line in the marking list all come from
// this.
pub data Handout { student: Int, level: Level, number: Int, puzzle: Puzzle }

// The set needs a number that's larger than any Int.
pub type OutOfNumbers {}

// Gives each student in turn one puzzle for each of the levels.
pub fn deal(levels: [Level], students: Size, first: Int) -> List<Handout> uses nothing {
  claim if succeeds { result.size == students * levels.size }
  claim if succeeds {
    every at, handout in result {
      handout.student == at / levels.size + 1
        and handout.level == levels[at % levels.size]
        and handout.number >= first
        and handout.puzzle == make_puzzle(handout.level, handout.number)
    }
  }

  // No puzzle is like an earlier one.
  claim if succeeds {
    every at, handout in result { not is_dealt_before(result, at, handout.puzzle.stack) }
  }

  // Every lower number of its level is, so none was passed over for another reason.
  claim if succeeds {
    every at, handout in result {
      every lower in first..handout.number {
        is_dealt_before(result, at, make_puzzle(handout.level, lower).stack)
      }
    }
  }

  var set = List<Handout>()
  for at in 0..students * levels.size {
    invariant every place, handout in set {
      every lower in first..handout.number {
        is_dealt_before(set, place, make_puzzle(handout.level, lower).stack)
      }
    }

    set.push(next_handout(set, at / levels.size + 1, levels[at % levels.size], first))
  }

  set
}

fn next_handout(set: [Handout], student: Int, level: Level, first: Int) -> Handout {
  proved require every handout in set {
    handout.number >= first and every used in first..=handout.number {
      is_dealt_before(set, set.size, make_puzzle(handout.level, used).stack)
    }
  }

  claim if succeeds {
    result.student == student
      and result.level == level
      and result.number >= first
      and result.puzzle == make_puzzle(level, result.number)
      and not is_dealt_before(set, set.size, result.puzzle.stack)
  }

  // It only passes over repeats, and only fails if there's nothing else left.
  claim every lower: Int {
    if first <= lower and (fails or lower < result.number) {
      is_dealt_before(set, set.size, make_puzzle(level, lower).stack)
    }
  }

  latest = set.last_where(handout => handout.level == level)
  var number = if latest is some(handout) { number_after(handout.number) } else { first }
  loop {
    invariant every lower in first..number {
      is_dealt_before(set, set.size, make_puzzle(level, lower).stack)
    }

    puzzle = make_puzzle(level, number)
    if not set.any(earlier => is_repeat(earlier.puzzle.stack, puzzle.stack)) {
      return Handout { student, level, number, puzzle }
    }

    number = number_after(number)
  }
}

fn number_after(number: Int) -> Int { number.checked_add(1) else fail OutOfNumbers {} }

spec fn is_dealt_before(set: [Handout], at: Int, stack: Stack) -> Bool {
  any earlier, handout in set { earlier < at and are_alike(handout.puzzle.stack, stack) }
}
