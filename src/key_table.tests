import ./key { key_to }
import ./samples { seesaw }

// Takes out the tags that put a division's result on a second line.
fn on_one_line(svg: Str) -> Text {
  (before, some(rest)) = svg.cut_text("</text>\n<text class=\"quotient\"") else return svg
  on_one_line(before + " " + (rest.cut('>').1 else never))
}

test "the table works out every support's balance point, and stresses those that are off" {
  svg = on_one_line(key_to(seesaw(2, 1, 3)))
  expect svg.count(`class="division"`) == 8
  expect svg.count(">5 to 7<") == 2
  for cell in ["53 ÷ 8 ≈ 6.63", "83 ÷ 13 ≈ 6.38", "46 ÷ 7 ≈ 6.57", "53 ÷ 10 = 5.30"] {
    expect svg.contains("font-weight=\"normal\">{cell}<")
  }

  for cell in ["49 ÷ 6 ≈ 8.17", "79 ÷ 11 ≈ 7.18", "23 ÷ 5 = 4.60"] {
    expect svg.contains("font-weight=\"bold\">{cell}<")
  }
}

// Eleven boxes and three planks weigh at most 111 kg, and none is past 25, so that's seven digits.
test "the largest table fits under the tallest panels" {
  expect largest_style(9, 6, 7, lowest_top) == TableStyle { size: 11, is_wrapped: false }
}
