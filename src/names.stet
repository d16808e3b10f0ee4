// What the pieces are called. Every page takes its names from here, so that a student's work can be
// matched with the key.
import ./stack { Stack }

// Returns the letter of the uncovered box that's this many places from the left.
pub fn choice_letter(place: Int) -> Text { "{Char(u8(Int('A') + place))}" }

// A choice has its capital letter. The other pieces are p, q, r and so on, from the ground.
pub fn piece_name(stack: Stack, at: Size) -> Text {
  choices = stack.uncovered_boxes()
  if choices.find(at) is some(place) { return choice_letter(place) }

  "{Char(u8(Int('p') + at - choices.count(choice => choice < at)))}"
}

pub fn full_name(stack: Stack, at: Size) -> Text {
  "{stack.pieces[at].kind.name} {piece_name(stack, at)}"
}
