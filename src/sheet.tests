import ./levels { Level, make_puzzle }
import ./samples { built, seesaw, two_planks }

test "the sheet shows every weight and position, and a letter for each choice" {
  svg = draw(seesaw(8, 9, 3), "1 (easy)").xml()
  for figure in ["5 kg", "2 kg", "8 kg", "9 kg", "3 kg", "at 2", "at 7", "at 10"] {
    expect svg.count(">{figure}<") == 1
  }

  expect svg.count(">at 6<") == 2
  expect svg.count(`class="choice"`) == 3
  expect svg.count(`class="ruler"`) == 13
}

test "the sheet names each support once, and offers only the capitals as choices" {
  svg = draw(two_planks(12, 4, 1), "1 (easy)").xml()
  expect svg.count(`class="name"`) == 4
  for name in ["p", "q", "r", "s"] { expect svg.count("font-style=\"italic\">{name}<") == 1 }
  expect svg.contains("one of the hive boxes A to C off")
}

test "the table names its rows and columns, and is otherwise blank" {
  (_, some(working)) =
    draw(seesaw(8, 9, 3), "1 (easy)").xml().cut_text(`class="working"`) else never
  texts = working.lines().filter_map(line => (try line.strip_suffix("</text>")).cut('>').1)
  expect texts.join(", ") == "Edges, At the start, Take A, Take B, Take C, plank q, box p"
  expect working.count("<rect") == 3 * 6
}

fn with_weights_hidden(stack: Stack) -> Text {
  var svg = draw(stack, "1 (easy)").xml()
  for piece in stack.pieces { svg = svg.replace(">{piece.weight} kg<", ">? kg<") }
  svg
}

// The weights decide the answer, so a hint would be something else that changes with them.
test "other weights change nothing on the sheet but their own numbers" {
  stack = make_puzzle(each(Level.all), each(1..=5)).stack
  reweighed = built(stack.pieces.map(piece => Piece { ..piece, weight: 10 - piece.weight }))
  expect with_weights_hidden(reweighed) == with_weights_hidden(stack)
}
