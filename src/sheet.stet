// The student's page. It's drawn from the stack alone, and isn't told the answer.
import markup
import ./balance
import ./names { case_name, choice_letter, full_name, piece_name, table_cases, table_rows }
import ./page { content_width, faint_ink, ink, margin }
import ./picture { Frame, x_of, y_of }
import ./stack { Piece, Stack }

const bear: Html = embed "bear.svg"

// `name` says which puzzle this is, as in "7 (hard)".
pub fn draw(stack: Stack, name: Str, page_label: Str? = none) -> Html {
  // Every verdict comes from `load_on`, so the sheet can't ask which box is safe. That it does no
  // sums of its own is only tested.
  claim never uses balance.load_on

  choices = stack.uncovered_boxes().size
  page.draw("Which Box Can Go? Puzzle {name}", page_label, [
    heading(name, choices),
    stack_picture(stack),
    answer_area(choices),
    blank_table(stack),
  ])
}

fn heading(name: Str, choices: Int) -> Html {
  """
    <text x="{margin}" y="50" font-size="30" font-weight="bold">Which Box Can Go?</text>
    <text x="{margin}" y="74" font-size="14" fill="{faint_ink}">Puzzle {name}</text>
    <text x="330" y="74" font-size="14" fill="{faint_ink}">Name</text>
    <line x1="378" y1="76" x2="596" y2="76" stroke="{faint_ink}"/>
    <g font-size="17">
    <text x="{margin}" y="114">A hungry bear wants to lift one of the hive boxes A to {choice_letter(choices - 1)} off this stack.</text>
    <text x="{margin}" y="138" font-weight="bold">Which one can it take without toppling the rest?</text>
    </g>
    <g font-size="13.5" fill="{faint_ink}">
    <text x="{margin}" y="166">Nothing is fixed down. Each box and plank shows its weight, and the position of its center.</text>
    <text x="{margin}" y="185">A piece stays put if the balance point of that piece and all that it carries lies between the</text>
    <text x="{margin}" y="204">edges of the stretch where it touches its support. Check every level, down to the ground.</text>
    </g>
    <g transform="translate(650 18) scale(0.7)">{bear}</g>

    """
}

fn stack_picture(stack: Stack) -> Html {
  choices = stack.uncovered_boxes()
  var parts = List<Html>()
  for at, piece in stack.pieces {
    parts.push(picture.body(piece, picture.paint_of(piece), has_hand_hold: choices.has(at)))
    parts.push(weight_and_position(piece))
    if not choices.has(at) { parts.push(support_name(piece, piece_name(stack, at))) }
  }

  for place, box in choices {
    parts.push(letter_tag(stack.pieces[box], choice_letter(place)))
  }

  picture.scene(stack, Frame { x: margin, y: 230, width: content_width, height: 440 }, parts)
}

fn weight_and_position(piece: Piece) -> Html {
  x = x_of(piece.center)
  y = y_of(piece.bottom)
  match piece.kind {
    :box => """
      <text class="weight" x="{x}" y="{y - 20}" font-size="17" font-weight="bold">{piece.weight} kg</text>
      <text class="position" x="{x}" y="{y - 5}" font-size="13">at {piece.center}</text>

      """
    :plank => """
      <text class="weight" x="{x - 3}" y="{y - 4}" font-size="14" font-weight="bold" text-anchor="end">{piece.weight} kg</text>
      <text class="position" x="{x + 3}" y="{y - 4}" font-size="13" text-anchor="start">at {piece.center}</text>

      """
  }
}

// It's in light italics, so that it can't be taken for a choice. A box's name takes the place of
// its hand hold, and a plank's is at its left end.
fn support_name(piece: Piece, name: Str) -> Html {
  (x, drop) = match piece.kind {
    :box => (x_of(piece.center), 14)
    :plank => (x_of(piece.left()) + 14, 13)
  }

  """
    <text class="name" x="{x}" y="{y_of(piece.top()) + drop}" font-size="15" font-style="italic">{name}</text>

    """
}

// A round tag that floats above an uncovered box.
fn letter_tag(box: Piece, letter: Str) -> Html {
  x = x_of(box.center)
  y = y_of(box.top()) - 20
  """
    <circle cx="{x}" cy="{y}" r="14" fill="{ink}"/>
    <text class="choice" x="{x}" y="{y + 6}" font-size="18" font-weight="bold" fill="white">{letter}</text>

    """
}

fn answer_area(choices: Int) -> Html {
  var parts = List<Html>()
  for place in 0..choices {
    x = 270 + 54 * place
    parts.push("""
      <circle cx="{x}" cy="694" r="17" fill="none" stroke="{ink}" stroke-width="1.5"/>
      <text x="{x}" y="700" font-size="18" text-anchor="middle">{choice_letter(place)}</text>

      """)
  }

  """
    <text x="{margin}" y="700" font-size="17" font-weight="bold">The bear can take box</text>
    <text x="{margin}" y="733" font-size="13.5" fill="{faint_ink}">Show your work. Balance point = (sum of weight × position) ÷ (sum of weights)</text>
    {parts}
    """
}

// The table has room for its headings and nine rows of 26 units. That's 6.5 mm, so a row is still 6
// mm high if a browser shrinks the page to fit wide margins. Fewer rows share the same room.
const table_top = 744
const headings_height = 26
const rows_height = 9 * 26
const tallest_row = 60

fn blank_table(stack: Stack) -> Html {
  cases = table_cases(stack)
  name_width = 60
  edges_width = 72
  case_width = (content_width - name_width - edges_width) / cases.size
  var columns: List<(Text, Int)> = [("", name_width), ("Edges", edges_width)]
  for taken in cases { columns.push((case_name(stack, taken), case_width)) }

  supports = table_rows(stack)
  row_height = min(rows_height / supports.size, tallest_row)
  var rows: List<(Text, Int)> = [("", headings_height)]
  for at in supports { rows.push((full_name(stack, at), row_height)) }

  var cells = List<Html>(), y = table_top
  for row, (row_name, height) in rows {
    var x = margin
    for column, (column_name, width) in columns {
      name = if row == 0 { column_name } else if column == 0 { row_name } else { "" }
      cells.push(cell(Frame { x, y, width, height }, name))
      x += width
    }

    y += height
  }

  """
    <g class="working" font-size="13" font-weight="bold" text-anchor="middle">
    {cells}</g>

    """
}

fn cell(frame: Frame, name: Str) -> Html {
  Frame { x, y, width, height } = frame
  border: Html = """
    <rect x="{x}" y="{y}" width="{width}" height="{height}" fill="none" stroke="#a9bccb"/>

    """
  if name.is_empty() { return border }

  "{border}<text x='{x + width / 2}' y='{y + height / 2 + 4}'>{name}</text>\n"
}
