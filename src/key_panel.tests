import ./key { key_to }
import ./levels { make_puzzle }
import ./samples { seesaw }

test "each panel marks the balance point of every support, and a wrong choice's edge" {
  svg = key_to(seesaw(2, 1, 3))
  expect svg.count(`class="panel"`) == 4
  expect svg.count(`class="balance"`) == 8
  expect svg.count(`class="pivot"`) == 2

  // Without C, the plank's load balances at 4.6 columns of 28 units, 3 rows of 18 above the ground.
  expect svg.contains(`d="M128.8 -54l`)
  expect svg.contains("rotate(-4 140 -54)")
}

test "each panel marks where the plank touches its box, and where that touches the ground" {
  svg = key_to(seesaw(2, 1, 3))
  expect svg.count(`class="stretch"`) == 8
  expect svg.count(`class="stretch" x="140" y="-54" width="56"`) == 4
  expect svg.count(`class="stretch" x="140" y="-5" width="56"`) == 4
}

// Returns the number between `before`, which ends with a quote, and the quote that matches it.
fn number_after(svg: Str, before: Str) -> Int {
  (_, some(rest)) = svg.cut_text(before) else panic("the key has no such attribute")
  rest.cut_text(before.last_bytes(1)).0.to_int() else panic("the attribute isn't a whole number")
}

test "the dot is clear of the name of a plank that tips about its own center" {
  panel =
    key.draw(make_puzzle(:easy, 1), "1 (easy)").xml().split_text(`class="panel"`).get(2) else never
  expect panel.contains("Take A: plank q tips right")

  // The dot reaches 6 units to each side, and so does the letter.
  name = panel.lines().first_where(line => line.ends_with(">q</text>")) else never
  expect (number_after(name, "<text x='") - number_after(panel, `"pivot" cx="`)).abs() > 12
}

test "a balance point that's just past an edge isn't hidden under the dot" {
  panel =
    key.draw(make_puzzle(:easy, 3), "3 (easy)").xml().split_text(`class="panel"`).get(2) else never
  expect panel.contains("Its load balances at 6.13, right of the edge at 6.")

  // The triangle's tip is 3.5 units from the dot's center, so it has to be painted later.
  (_, some(after_dot)) = panel.cut_text(`class="pivot" cx="168"`) else never
  expect after_dot.contains(`class="balance" d="M171.5 -54l`)
}
