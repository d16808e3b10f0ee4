// What the teacher gets for a class: the marking list.
import ./dealing { Handout }
import ./names { piece_name }

pub fn marking_list(set: [Handout]) -> Text { set.map(handout => marking_line(handout)).join("") }

fn marking_line(handout: Handout) -> Text {
  Handout { student, level, number, puzzle } = handout
  stack = puzzle.stack
  var line = "student {student}, {level.name} {number}: take {piece_name(stack, puzzle.answer)}"
  for box in stack.uncovered_boxes() {
    if box == puzzle.answer { continue }
    tips =
      puzzle.tips_without(box).map(tip => "{piece_name(stack, tip.load.piece)} {tip.side.name}")
    line.add("; {piece_name(stack, box)} tips {tips.join(", ")}")
  }

  line + "\n"
}
