// The rules of the puzzle. A Puzzle can only be made here, from a stack that meets all of them.
import ./balance { Load, Side, is_carried, is_held, is_on_edge, load_on, tips_left, tips_right }
import ./stack { Stack, is_uncovered_box }

pub type Puzzle { pub readonly stack: Stack, pub readonly answer: Size }
  claim is_standing(@stack, none)
  claim is_only_safe_box(@stack, @answer)
  claim is_never_on_edge(@stack)

// Returns none if the stack has to be rejected.
pub fn Puzzle.of(stack: Stack) -> Puzzle? {
  claim if result is some(puzzle) { puzzle.stack == stack }
  claim if is_standing(stack, none) and is_never_on_edge(stack) {
    every at in 0..stack.pieces.size {
      if is_only_safe_box(stack, at) { result is not none }
    }
  }

  if outcome(stack, none) != :stands { return none }

  choices = stack.uncovered_boxes()
  var answer: Size? = none
  for box in 0..stack.pieces.size {
    invariant if answer is some(safe) {
      safe < box and is_uncovered_box(stack.pieces, safe) and is_standing(stack, safe)
    }

    invariant every earlier in 0..box {
      if is_uncovered_box(stack.pieces, earlier) {
        not has_load_on_edge(stack, earlier) and is_standing(stack, earlier) == (answer == earlier)
      }
    }

    if not choices.has(box) { continue }
    match outcome(stack, box) {
      :toss_up => return none
      :topples(_) => {}
      :stands if answer is none => answer = box
      :stands => return none
    }
  }

  Puzzle { stack, answer: try answer }
}

// The load that tips, and the side that it goes down on.
pub data Tip { load: Load, side: Side }

pub type Outcome = stands | toss_up | topples(Tip)

// Checks the balance at every level. If several loads tip, it names the last in the stack's list,
// which none of the others rests on. A balance point on an edge outranks any tipping.
pub fn outcome(stack: Stack, taken: Size?) -> Outcome {
  claim (result == :stands) == is_standing(stack, taken)
  claim (result == :toss_up) == has_load_on_edge(stack, taken)
  claim if result is :topples(tip) { is_true_tip(stack, taken, tip) }
  claim if result is :topples(tip) { has_true_figures(stack, taken, tip.load) }

  var highest: Tip? = none
  for at in 0..stack.pieces.size {
    if taken == at { continue }
    load = load_on(stack, at, taken)
    match load.verdict() {
      :holds => {}
      :on_edge => return :toss_up
      :tips(side) => highest = Tip { load, side }
    }
  }

  if highest is some(tip) { :topples(tip) } else { :stands }
}

// Returns every load that's off balance once `box` is taken, highest first.
pub fn Puzzle.tips_without(self, box: Size) -> List<Tip> {
  proved require is_uncovered_box(@stack.pieces, box)
  claim every tip in result { goes_over(@stack, box, tip.load.piece, tip.side) }
  claim every at in 0..@stack.pieces.size {
    at == box or is_held(@stack.pieces, at, box) or any tip in result { tip.load.piece == at }
  }

  claim every later in 1..result.size {
    @stack.pieces[result[later].load.piece].bottom
      < @stack.pieces[result[later - 1].load.piece].bottom
  }

  var tips = List<Tip>()
  for at in reverse 0..@stack.pieces.size {
    invariant every tip in tips {
      tip.load.piece >= at and goes_over(@stack, box, tip.load.piece, tip.side)
    }

    invariant every upper in at..@stack.pieces.size {
      upper == box
        or is_held(@stack.pieces, upper, box)
        or any tip in tips { tip.load.piece == upper }
    }

    if at == box { continue }
    load = load_on(@stack, at, box)
    :tips(side) = load.verdict() else continue
    prove every upper in tips {
      @stack.pieces[at].bottom < @stack.pieces[upper.load.piece].bottom
    } by {
      an_earlier_tip_is_lower(@stack, box, at, upper.load.piece)
    }

    tips.push(Tip { load, side })
  }

  tips
}

spec fn is_standing(stack: Stack, taken: Size?) -> Bool {
  every at in 0..stack.pieces.size { taken == at or is_held(stack.pieces, at, taken) }
}

spec fn has_load_on_edge(stack: Stack, taken: Size?) -> Bool {
  any at in 0..stack.pieces.size { taken != at and is_on_edge(stack.pieces, at, taken) }
}

spec fn is_never_on_edge(stack: Stack) -> Bool {
  not has_load_on_edge(stack, none) and every box in 0..stack.pieces.size {
    if is_uncovered_box(stack.pieces, box) { not has_load_on_edge(stack, box) }
  }
}

spec fn is_only_safe_box(stack: Stack, answer: Int) -> Bool {
  is_uncovered_box(stack.pieces, answer) and every box in 0..stack.pieces.size {
    if is_uncovered_box(stack.pieces, box) { is_standing(stack, box) == (box == answer) }
  }
}

spec fn goes_over(stack: Stack, taken: Size?, at: Size, side: Side) -> Bool {
  at < stack.pieces.size and taken != at and match side {
    :left => tips_left(stack.pieces, at, taken)
    :right => tips_right(stack.pieces, at, taken)
  }
}

// The load does go over on that side, and everything after it in the list is held.
spec fn is_true_tip(stack: Stack, taken: Size?, tip: Tip) -> Bool {
  at = tip.load.piece
  goes_over(stack, taken, at, tip.side) and every upper in at + 1..stack.pieces.size {
    taken == upper or is_held(stack.pieces, upper, taken)
  }
}

spec fn has_true_figures(stack: Stack, taken: Size?, load: Load) -> Bool {
  load.weight == balance.load_weight(stack.pieces, load.piece, taken)
    and load.moment == balance.torque(stack.pieces, load.piece, taken, 0)
    and load.left == balance.left_edge(stack.pieces, load.piece)
    and load.right == balance.right_edge(stack.pieces, load.piece)
}

// `outcome` picks a tip by its place in the list. After one box is taken from a stack that stood,
// that's also the highest in the picture, and every other load that's off balance carries it.
pub proof fn the_highest_load_tips(stack: Stack, box: Size, tip: Tip, other: Size) {
  require box < stack.pieces.size, other < stack.pieces.size
  require is_standing(stack, none), is_true_tip(stack, box, tip)
  require other != box, other != tip.load.piece, not is_held(stack.pieces, other, box)
  claim is_carried(stack.pieces, other, tip.load.piece)
  claim stack.pieces[other].bottom < stack.pieces[tip.load.piece].bottom

  balance.only_its_carriers_feel_a_removal(stack.pieces, other, box)

  // Both loads were held before, so both carried the box, and one of them carries the other.
  balance.only_its_carriers_feel_a_removal(stack.pieces, tip.load.piece, box)
  balance.carriers_form_a_chain(stack.pieces, other, tip.load.piece, box)
  balance.a_carrier_is_lower(stack, other, tip.load.piece)
}

// The same goes for any two loads that the removal puts off balance.
proof fn an_earlier_tip_is_lower(stack: Stack, box: Size, earlier: Size, later: Size) {
  require box < stack.pieces.size, earlier < later < stack.pieces.size, is_standing(stack, none)
  require not is_held(stack.pieces, earlier, box), not is_held(stack.pieces, later, box)
  claim stack.pieces[earlier].bottom < stack.pieces[later].bottom

  // Both carried the box, so the earlier carries the later.
  balance.only_its_carriers_feel_a_removal(stack.pieces, earlier, box)
  balance.only_its_carriers_feel_a_removal(stack.pieces, later, box)
  balance.carriers_form_a_chain(stack.pieces, earlier, later, box)
  balance.a_carrier_is_lower(stack, earlier, later)
}
