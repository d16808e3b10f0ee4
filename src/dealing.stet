// Deals a class its puzzles, so that no two are the same, and none looks like the worked example.
import ./levels { Level, make_puzzle, number_after }
import ./likeness { is_like, is_like_spec }
import ./puzzle { Puzzle }
import ./stack { Stack }

// The worked example is for the whole class.
pub type Role = example | student(Int)

// One puzzle of a set. Its sheet, its key and its line in the marking list all come from this.
pub data Handout { role: Role, level: Level, number: Int, puzzle: Puzzle }

// Gives each student in turn one puzzle for each of the levels. Any worked example is dealt before
// those, so that no student gets a stack whose shape the class has seen solved.
pub fn deal(levels: [Level], students: Size, first: Int, example: Int? = none) -> List<Handout>
    uses nothing {
  require example is none or levels.size > 0
  spec examples = if example is none { 0 } else { 1 }
  claim if succeeds { result.size == examples + students * levels.size }
  claim if succeeds and example is some(number) {
    result[0].role == :example
      and result[0].level == levels[0]
      and result[0].number == number
      and result[0].puzzle == make_puzzle(levels[0], number)
  }

  claim if succeeds {
    every at, handout in result[examples..] {
      handout.role == :student(at / levels.size + 1)
        and handout.level == levels[at % levels.size]
        and handout.number >= first
        and handout.puzzle == make_puzzle(handout.level, handout.number)
    }
  }

  // No puzzle repeats an earlier one.
  claim if succeeds { has_no_repeats(result) }

  // The example's key gives no student a hint.
  claim if succeeds { has_no_give_away(result) }

  // No number was passed over for another reason.
  claim if succeeds { has_no_needless_skip(result, first) }

  var set = List<Handout>()
  if example is some(number) {
    level = levels[0]
    set.push(Handout { role: :example, level, number, puzzle: make_puzzle(level, number) })
  }

  for at in 0..students * levels.size {
    invariant has_no_needless_skip(set, first)

    spec before = set
    set.push(next_handout(set, at / levels.size + 1, levels[at % levels.size], first))
    prove has_no_needless_skip(set, first) by { one_more_adds_no_needless_skip(before, set, first) }
  }

  set
}

// Counts on from the last number that was dealt at this level, to the first that isn't ruled out.
fn next_handout(set: [Handout], student: Int, level: Level, first: Int) -> Handout {
  // That's safe because each number up to one that was dealt is ruled out by now.
  proved require every handout in set {
    if handout.role != :example {
      handout.number >= first
        and every used in first..=handout.number { is_ruled_out(set, handout.level, used) }
    }
  }

  claim if succeeds {
    result.role == :student(student)
      and result.level == level
      and result.number >= first
      and result.puzzle == make_puzzle(level, result.number)
      and not is_ruled_out(set, level, result.number)
  }

  // It only passes over what's ruled out, and only fails if there's nothing else left.
  claim every lower: Int {
    if first <= lower and (fails or lower < result.number) { is_ruled_out(set, level, lower) }
  }

  // The example's number can be anywhere, so the count doesn't go on from it.
  latest = set.last_where(handout => handout.level == level and handout.role != :example)
  var number = if latest is some(handout) { number_after(handout.number) } else { first }
  loop {
    invariant every lower in first..number { is_ruled_out(set, level, lower) }

    puzzle = make_puzzle(level, number)
    if not set.any(earlier => earlier.rules_out(puzzle.stack)) {
      return Handout { role: :student(student), level, number, puzzle }
    }

    number = number_after(number)
  }
}

// Stacks of one shape often share their answer, so the example's key would be a hint for them all.
fn Handout.rules_out(self, stack: Stack) -> Bool {
  claim result == rules_out_spec(self, stack)

  is_like(@puzzle.stack, stack, if @role == :example { :shape } else { :shape_and_weights })
}

// The rules that the claims are stated in.

pub spec fn has_no_repeats(set: [Handout]) -> Bool {
  every at, handout in set {
    every earlier in 0..at {
      not is_like_spec(set[earlier].puzzle.stack, handout.puzzle.stack, :shape_and_weights)
    }
  }
}

// No student's stack has the shape of an example's, whatever the two weigh.
pub spec fn has_no_give_away(set: [Handout]) -> Bool {
  every shown in set {
    shown.role != :example or every handout in set {
      handout.role == :example or not is_like_spec(shown.puzzle.stack, handout.puzzle.stack, :shape)
    }
  }
}

// Each number from `first` up to a student's own was ruled out when that puzzle was dealt.
spec fn has_no_needless_skip(set: [Handout], first: Int) -> Bool {
  every at, handout in set {
    handout.role == :example
      or every lower in first..handout.number { is_ruled_out(set[..at], handout.level, lower) }
  }
}

// One of the handouts rules out the puzzle with this level and number.
spec fn is_ruled_out(dealt: [Handout], level: Level, number: Int) -> Bool {
  any handout in dealt { rules_out_spec(handout, make_puzzle(level, number).stack) }
}

// The stack repeats the handout's, or the handout is an example and the stack has its shape.
spec fn rules_out_spec(handout: Handout, stack: Stack) -> Bool {
  is_like_spec(handout.puzzle.stack, stack, :shape_and_weights)
    or (handout.role == :example and is_like_spec(handout.puzzle.stack, stack, :shape))
}

// `deal` can be proved without this step, but only by a long search.
proof fn one_more_adds_no_needless_skip(before: [Handout], after: [Handout], first: Int) {
  require after.size == before.size + 1, after[..before.size] == before
  require has_no_needless_skip(before, first)
  require every lower in first..after[before.size].number {
    is_ruled_out(before, after[before.size].level, lower)
  }

  claim has_no_needless_skip(after, first)
}
