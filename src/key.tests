import ./levels { make_puzzle }
import ./samples { seesaw }
import ./stack { Stack }

pub fn key_to(stack: Stack) -> Text {
  draw(Puzzle.of(stack) else panic("the sample isn't a puzzle"), "1 (easy)").xml()
}

test "the key names the answer, and says where each wrong choice tips" {
  svg = key_to(seesaw(2, 1, 3))
  for line in [
    "B</tspan>",
    "At the start, the stack stands",
    "Take A: plank q tips right",
    "Its load balances at 8.17, right of the edge at 7.",
    "Take B: the rest stands",
    "Take C: plank q tips left",
    "Its load balances at 4.60, left of the edge at 5.",
  ] {
    expect svg.count(line) == 1
  }
}

test "a low stack has short panels, and its table has large type" {
  svg = draw(make_puzzle(:easy, 1), "1 (easy)").xml()
  expect svg.count(`width="354" height="226"`) == 4
  expect svg.contains(`class="working" font-size="22"`)
}
