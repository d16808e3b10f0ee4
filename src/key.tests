import ./levels { make_puzzle }
import ./samples { seesaw, two_planks }

fn key_to(stack: Stack) -> Text {
  draw(Puzzle.of(stack) else panic("the sample isn't a puzzle"), "1 (easy)").xml()
}

test "the key names the answer, and says where each wrong choice tips" {
  svg = key_to(seesaw(2, 1, 3))
  for line in [
    "B</tspan>",
    "At the start, the stack stands",
    "Take A: plank q tips right",
    "Its load balances at 8.17, right of the edge at 7.",
    "Take B: the rest stands",
    "Take C: plank q tips left",
    "Its load balances at 4.60, left of the edge at 5.",
  ] {
    expect svg.count(line) == 1
  }
}

test "each panel marks the balance point of every support, and a wrong choice's edge" {
  svg = key_to(seesaw(2, 1, 3))
  expect svg.count(`class="panel"`) == 4
  expect svg.count(`class="balance"`) == 8
  expect svg.count(`class="pivot"`) == 2

  // Without C, the plank's load balances at 4.6 columns of 28 units, 3 rows of 18 above the ground.
  expect svg.contains(`d="M128.8 -54l`)
  expect svg.contains("rotate(-4 140 -54)")
}

test "each panel marks where the plank touches its box, and where that touches the ground" {
  svg = key_to(seesaw(2, 1, 3))
  expect svg.count(`class="stretch"`) == 8
  expect svg.count(`class="stretch" x="140" y="-54" width="56"`) == 4
  expect svg.count(`class="stretch" x="140" y="-5" width="56"`) == 4
}

// Returns the number between `before`, which ends with a quote, and the quote that matches it.
fn number_after(svg: Str, before: Str) -> Int {
  (_, some(rest)) = svg.cut_text(before) else panic("the key has no such attribute")
  rest.cut_text(before.last_bytes(1)).0.to_int() else panic("the attribute isn't a whole number")
}

test "the dot is clear of the name of a plank that tips about its own center" {
  panel =
    draw(make_puzzle(:easy, 1), "1 (easy)").xml().split_text(`class="panel"`).get(2) else never
  expect panel.contains("Take A: plank q tips right")

  // The dot reaches 6 units to each side, and so does the letter.
  name = panel.lines().first_where(line => line.ends_with(">q</text>")) else never
  expect (number_after(name, "<text x='") - number_after(panel, `"pivot" cx="`)).abs() > 12
}

test "a balance point that's just past an edge isn't hidden under the dot" {
  panel =
    draw(make_puzzle(:easy, 3), "3 (easy)").xml().split_text(`class="panel"`).get(2) else never
  expect panel.contains("Its load balances at 6.13, right of the edge at 6.")

  // The triangle's tip is 3.5 units from the dot's center, so it has to be painted later.
  (_, some(after_dot)) = panel.cut_text(`class="pivot" cx="168"`) else never
  expect after_dot.contains(`class="balance" d="M171.5 -54l`)
}

test "the supports are named from the ground up, whatever choices come between them" {
  stack = two_planks(12, 4, 1)
  expect List.filled_by(7, at => piece_name(stack, at)).join(" ") == "p q r s B C A"
  expect key_to(stack).contains("Take B: plank q tips left")
}

fn shown(moment: Int, weight: Int) -> Text {
  balance_point(Load { piece: 0, weight, moment, left: 0, right: 1 })
}

test "a balance point is rounded to the nearest hundredth" {
  expect shown(12, 2) == "6.00" and shown(121, 20) == "6.05"
  expect shown(20, 3) == "6.67" and shown(19, 3) == "6.33" and shown(53, 8) == "6.63"
  expect shown(1999, 200) == "10.00" and shown(1, 20) == "0.05" and shown(-1, 2) == "-0.50"
}

// Takes out the tags that put a division's result on a second line.
fn on_one_line(svg: Str) -> Text {
  (before, some(rest)) = svg.cut_text("</text>\n<text class=\"quotient\"") else return svg
  on_one_line(before + " " + (rest.cut('>').1 else never))
}

test "the table works out every support's balance point, and stresses those that are off" {
  svg = on_one_line(key_to(seesaw(2, 1, 3)))
  expect svg.count(`class="division"`) == 8
  expect svg.count(">5 to 7<") == 2
  for cell in ["53 ÷ 8 ≈ 6.63", "83 ÷ 13 ≈ 6.38", "46 ÷ 7 ≈ 6.57", "53 ÷ 10 = 5.30"] {
    expect svg.contains("font-weight=\"normal\">{cell}<")
  }

  for cell in ["49 ÷ 6 ≈ 8.17", "79 ÷ 11 ≈ 7.18", "23 ÷ 5 = 4.60"] {
    expect svg.contains("font-weight=\"bold\">{cell}<")
  }
}

test "a low stack has short panels, and its table has large type" {
  svg = draw(make_puzzle(:easy, 1), "1 (easy)").xml()
  expect svg.count(`width="354" height="226"`) == 4
  expect svg.contains(`class="working" font-size="22"`)
}

// Eleven boxes and three planks weigh at most 111 kg, and none is past 25, so that's seven digits.
test "the largest table fits under the tallest panels" {
  height = table_bottom - (panels_top + most_panels_height + 17)
  expect largest_style(9, 6, 7, height) == TableStyle { size: 11, is_wrapped: false }
}
