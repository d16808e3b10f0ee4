// What a puzzle and its pieces are called, and the rows and columns of the table of working. Every
// page takes them from here, so that a student's work can be matched with the key.
import ./levels { Level }
import ./stack { Stack }

// Returns a name such as "7 (hard)", for a page's heading.
pub fn puzzle_name(level: Level, number: Int) -> Text { "{number} ({level.name})" }

// Returns the letter of the uncovered box that's this many places from the left.
pub fn choice_letter(place: Int) -> Text { "{Char(u8(Int('A') + place))}" }

// A choice has its capital letter. The other pieces are p, q, r and so on, from the ground.
pub fn piece_name(stack: Stack, at: Size) -> Text {
  choices = stack.uncovered_boxes()
  if choices.find(at) is some(place) { return choice_letter(place) }

  "{Char(u8(Int('p') + at - choices.count(choice => choice < at)))}"
}

pub fn full_name(stack: Stack, at: Size) -> Text {
  "{stack.pieces[at].kind.name} {piece_name(stack, at)}"
}

// The table has a row for each support, above the one that it rests on.
pub fn table_rows(stack: Stack) -> List<Size> {
  choices = stack.uncovered_boxes()
  var rows = List<Size>()
  for at in reverse 0..stack.pieces.size {
    if not choices.has(at) { rows.push(at) }
  }

  rows
}

// After the edges, it has a column for each case: the starting stack, and then each box taken.
pub fn table_cases(stack: Stack) -> List<Size?> {
  var cases: List<Size?> = [none]
  for box in stack.uncovered_boxes() { cases.push(box) }
  cases
}

pub fn case_name(stack: Stack, taken: Size?) -> Text {
  if taken is some(box) { "Take {piece_name(stack, box)}" } else { "At the start" }
}
