// What the teacher gets for a class: a file of sheets, a file of keys, and the marking list.
import markup
import ./balance
import ./dealing { Handout, has_no_give_away, has_no_repeats }
import ./key
import ./likeness { is_like_spec }
import ./names { piece_name, puzzle_name }
import ./sheet

// The worked example's key follows its sheet here, where the class will see it.
pub fn sheets(set: [Handout]) -> Text {
  proved require has_no_repeats(set), has_no_give_away(set)

  // Only a key weighs a load, and the only key is the example's.
  claim never uses balance.load_on except [key.draw]
  claim before key.draw(shown, _, _) {
    any handout in set { handout.role == :example and handout.puzzle == shown }
  }

  // So no student is shown the key to a stack of the same shape as their own.
  claim before key.draw(shown, _, _) {
    every handout in set {
      handout.role == :example or not is_like_spec(shown.stack, handout.puzzle.stack, :shape)
    }
  }

  var pages = List<Html>()
  for handout in set {
    pages.push(sheet_page(handout))
    if handout.role == :example { pages.push(key_page(handout)) }
  }

  document("Sheets", pages)
}

pub fn keys(set: [Handout]) -> Text {
  var pages = List<Html>()
  for handout in set {
    if handout.role != :example { pages.push(key_page(handout)) }
  }

  document("Keys", pages)
}

fn sheet_page(handout: Handout) -> Html {
  sheet.draw(handout.puzzle.stack, puzzle_name(handout.level, handout.number), page_label(handout))
}

fn key_page(handout: Handout) -> Html {
  key.draw(handout.puzzle, puzzle_name(handout.level, handout.number), page_label(handout))
}

fn page_label(handout: Handout) -> Text {
  match handout.role {
    :example => "Worked example"
    :student(student) => "Student {student}"
  }
}

// A page is 190 by 253 mm, and these margins leave at least 194 by 259 on A4 or US Letter. The
// breaks are only between pages, so there's no blank one at either end.
fn document(title: Str, pages: [Html]) -> Text {
  html: Html = """
    <!doctype html>
    <html lang="en">
    <head>
    <meta charset="utf-8">
    <title>Which Box Can Go? {title}</title>
    <style>
    @page \{ margin: 10mm 8mm }
    body \{ margin: 0 }
    body > svg \{ display: block; margin: 0 auto; break-inside: avoid }
    body > svg + svg \{ break-before: page }
    </style>
    </head>
    <body>
    {Html.join(pages)}</body>
    </html>

    """
  html.into_text()
}

pub fn marking_list(set: [Handout]) -> Text { set.map(handout => marking_line(handout)).join("") }

fn marking_line(handout: Handout) -> Text {
  Handout { role, level, number, puzzle } = handout
  whose: Text = match role {
    :example => "example"
    :student(student) => "student {student}"
  }

  stack = puzzle.stack
  var line = "{whose}, {level.name} {number}: take {piece_name(stack, puzzle.answer)}"
  for box in stack.uncovered_boxes() {
    if box == puzzle.answer { continue }
    tips =
      puzzle.tips_without(box).map(tip => "{piece_name(stack, tip.load.piece)} {tip.side.name}")
    line.add("; {piece_name(stack, box)} tips {tips.join(", ")}")
  }

  line + "\n"
}
