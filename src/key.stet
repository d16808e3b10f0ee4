// The teacher's page: the starting stack, and what comes of each choice, with the balance points.
import markup
import ./balance { Load, Side, carries, load_on }
import ./names { case_name, full_name, piece_name, table_cases, table_rows }
import ./page { content_width, faint_ink, ink, margin }
import ./picture { Frame, column_width, x_of, y_of }
import ./puzzle { Puzzle, Tip, outcome }
import ./stack { Piece, Stack }

const safe_color = "#14713d"
const tip_color = "#c21f1f"
const stretch_color = "#1f6fe0"
const tipping_paint = "#f9c9c2"
const resting_paint = "#f6efe0"

const panel_width = 354
const panels_top = 84
const most_panels_height = 730
const panel_gap = 8
const scene_width = panel_width - 8
const captions_height = 46

// `name` says which puzzle this is, as in "7 (hard)".
pub fn draw(puzzle: Puzzle, name: Str, page_label: Str? = none) -> Html {
  stack = puzzle.stack
  cases = table_cases(stack)

  var parts: List<Html> = [heading(name, piece_name(stack, puzzle.answer))]
  panel_rows = cases.size.ceil_div(2)
  height = min(full_panel_height(stack) + panel_gap, most_panels_height / panel_rows)
  for index, taken in cases {
    x = margin + (index % 2) * (panel_width + 12)
    y = panels_top + (index / 2) * height
    parts.push(panel(stack, taken, Frame { x, y, width: panel_width, height: height - panel_gap }))
  }

  parts.push(working(stack, cases, panels_top + panel_rows * height))
  page.draw("Which Box Can Go? Key to puzzle {name}", page_label, parts)
}

// At this height a picture is as wide as its panel, so any more would be left empty.
fn full_panel_height(stack: Stack) -> Int {
  view = picture.view_of(stack)
  captions_height + (view.height * scene_width).ceil_div(view.width)
}

fn heading(name: Str, answer: Str) -> Html {
  """
    <text x="{margin}" y="44" font-size="24" font-weight="bold">The bear can take box <tspan class="answer" fill="{safe_color}">{answer}</tspan></text>
    <text x="{margin}" y="68" font-size="14" fill="{faint_ink}">Which Box Can Go? Key to puzzle {name}</text>
    <g font-size="11">
    <path d="M540 15l-5 10h10z" fill="{safe_color}"/><text x="554" y="25">a balance point that's supported</text>
    <path d="M540 31l-5 10h10z" fill="{tipping_paint}" stroke="{tip_color}" stroke-width="1.5"/><text x="554" y="41">one that's past an edge</text>
    <circle cx="540" cy="53" r="4" fill="{tip_color}"/><text x="554" y="57">the edge that the load tips over</text>
    <rect x="532" y="67" width="16" height="4" fill="{stretch_color}"/><text x="554" y="73">where a piece touches its support</text>
    </g>

    """
}

fn panel(stack: Stack, taken: Size?, frame: Frame) -> Html {
  tip: Tip? = match outcome(stack, taken) {
    :stands => none
    :topples(highest) => highest
    :toss_up => panic("a puzzle has no balance point on an edge")
  }

  color = if tip is none { safe_color } else { tip_color }
  border_width = if tip is none and taken is not none { 3 } else { 1 }
  inside = Frame {
    x: frame.x + 4,
    y: frame.y + 44,
    width: scene_width,
    height: frame.height - captions_height,
  }

  """
    <g class="panel">
    <rect x="{frame.x}" y="{frame.y}" width="{frame.width}" height="{frame.height}" rx="8" fill="none" stroke="{color}" stroke-width="{border_width}"/>
    <text class="verdict" x="{frame.x + 10}" y="{frame.y + 20}" font-size="14" font-weight="bold" fill="{color}">{verdict_line(stack, taken, tip)}</text>
    <text class="reason" x="{frame.x + 10}" y="{frame.y + 37}" font-size="12">{reason_line(tip)}</text>
    {picture.scene(stack, inside, marked_stack(stack, taken, tip))}</g>

    """
}

fn verdict_line(stack: Stack, taken: Size?, tip: Tip?) -> Text {
  box = taken else return "At the start, the stack stands"
  Tip { load, side } = tip else return "Take {piece_name(stack, box)}: the rest stands"
  "Take {piece_name(stack, box)}: {full_name(stack, load.piece)} tips {side.name}"
}

fn reason_line(tip: Tip?) -> Text {
  Tip { load, side } = tip else return "Every balance point is over its support."
  "Its load balances at {balance_point(load)}, {side.name} of the edge at {edge(load, side)}."
}

fn edge(load: Load, side: Side) -> Int {
  match side {
    :left => load.left
    :right => load.right
  }
}

type Hundredths = Decimal(2)

// Rounds to two places. That's only for show, since nothing is decided from it.
fn balance_point(load: Load) -> Text {
  require load.weight > 0
  claim Hundredths.read(result) is some(shown) and is_nearest(shown.units, load)
  claim Hundredths.read(result) is some(shown)
    and is_on_its_side(shown.units, load, load.left)
    and is_on_its_side(shown.units, load, load.right)

  Hundredths.units((200 * load.moment + load.weight).floor_div(2 * load.weight)).text()
}

// It's within half a hundredth of moment / weight, and a half rounds up.
spec fn is_nearest(hundredths: Int, load: Load) -> Bool {
  -load.weight < 2 * (hundredths * load.weight - 100 * load.moment) <= load.weight
}

// A point that's a tenth of a step from an edge isn't rounded onto that edge, or across it.
spec fn is_on_its_side(hundredths: Int, load: Load, edge_at: Int) -> Bool {
  torque = load.moment - edge_at * load.weight
  10 * torque.abs() < load.weight or (hundredths - 100 * edge_at).sign() == torque.sign()
}

// The load that tips is drawn as it starts to turn about its edge, with the marks that are inside
// it.
fn marked_stack(stack: Stack, taken: Size?, tip: Tip?) -> List<Html> {
  choices = stack.uncovered_boxes()
  var resting = List<Html>(), tipping = List<Html>()
  for at, piece in stack.pieces {
    is_tipping = tip is some(found) and carries(stack, found.load.piece, at)
    edit layer = if is_tipping { tipping } else { resting }
    paint = if is_tipping { tipping_paint } else { resting_paint }
    layer.push(if taken == at { gap_left_by(stack, at) } else { named_piece(stack, at, paint) })

    // A choice carries nothing, so it balances at its own center. The tipping load is marked below.
    if not choices.has(at) and tip?.load.piece != at {
      load = load_on(stack, at, taken)
      layer.push(stretch(piece, load))
      layer.push(pointer(piece, load))
    }
  }

  Tip { load, side } = tip else return resting
  piece = stack.pieces[load.piece]
  x = x_of(edge(load, side))
  y = y_of(piece.bottom)
  degrees = if side == :left { -4 } else { 4 }
  resting.push("""
    <g class="tipping" transform="rotate({degrees} {x} {y})">{tipping}</g>
    {stretch(piece, load)}<circle class="pivot" cx="{x}" cy="{y}" r="6" fill="{tip_color}"/>

    """)

  // This comes last, since the dot would hide a balance point that's only just past the edge.
  resting.push(pointer(piece, load))
  resting
}

// A box's name fits between the triangles at its top and its foot. A plank's is over the middle of
// its support, since the marks of a load that tips are at an edge or beyond it. A letter with a
// tail is raised, to keep it inside the plank.
fn named_piece(stack: Stack, at: Size, paint: Str) -> Html {
  piece = stack.pieces[at]
  name = piece_name(stack, at)
  Load { left, right, .. } = load_on(stack, at, none)
  (x, rise, size) = match piece.kind {
    :box => (x_of(piece.center), 21, 24)
    :plank => ((x_of(left) + x_of(right)) / 2, if name is "p" | "q" { 6 } else { 4 }, 17)
  }

  """
    {picture.body(piece, paint)}<text x='{x}' y='{y_of(piece.bottom) - rise}' font-size='{size}' font-weight='bold'>{name}</text>

    """
}

fn gap_left_by(stack: Stack, box: Size) -> Html {
  Frame { x, y, width, height } = picture.outline(stack.pieces[box])
  """
    <rect x="{x}" y="{y}" width="{width}" height="{height}" fill="none" stroke="{faint_ink}" stroke-width="1.5" stroke-dasharray="5 5"/>
    <text x="{x + width / 2}" y="{y + 33}" font-size="24" fill="{faint_ink}" opacity="0.6">{piece_name(stack, box)}</text>

    """
}

// A bar along the stretch where the piece touches its support. A plank's is under that line and a
// box's is over it, since there's no room for one inside a plank.
fn stretch(piece: Piece, load: Load) -> Html {
  thickness = 5
  y = y_of(piece.bottom) - if piece.kind == :plank { 0 } else { thickness }
  """
    <rect class="stretch" x="{x_of(load.left)}" y="{y}" width="{x_of(load.right) - x_of(load.left)}" height="{thickness}" fill="{stretch_color}"/>

    """
}

// A triangle whose tip is at the balance point, where the piece meets its support. A plank's points
// up and a box's points down, which keeps both clear of the planks' names.
fn pointer(piece: Piece, load: Load) -> Html {
  x = (F64(load.moment * column_width) / F64(load.weight)).to_fixed(1)
  length = if piece.kind == :plank { 14 } else { -14 }
  (fill, stroke) = if load.verdict() == :holds {
    (safe_color, "white")
  } else {
    (tipping_paint, tip_color)
  }

  """
    <path class="balance" d="M{x} {y_of(piece.bottom)}l-8 {length}h16z" fill="{fill}" stroke="{stroke}" stroke-width="2" stroke-linejoin="round"/>

    """
}

// The size of the table's type, and whether each division has its result on a second line.
data TableStyle { size: Int, is_wrapped: Bool }

const table_bottom = page.height - 6

// The table is measured in hundredths of its type's size, from the widths of Helvetica Bold.
fn TableStyle.length(self, hundredths: Int) -> Int { @size * hundredths / 100 }
fn TableStyle.headings_height(self) -> Int { @length(155) }

fn TableStyle.row_height(self) -> Int {
  @length(if @is_wrapped { 275 } else { 155 })
}

fn TableStyle.label_width(self) -> Int { @length(440) }  // This holds "plank w" or "10 to 12".

// `digits` counts those of a division's two sums. A wrapped one is narrower than "At the start".
fn TableStyle.case_width(self, digits: Int) -> Int {
  @length(if @is_wrapped { 600 } else { 548 + 56 * digits })
}

// Draws one line of a cell. The table has no room for a wider font, so the line is held to its
// width in Helvetica Bold.
fn TableStyle.line(
  self,
  class: Str,
  words: Str,
  x: Int,
  y: Int,
  is_bold: Bool,
  color: Str = ink,
) -> Html {
  thousandths = words.char_list().sum(char => helvetica_width(char))
  width = Hundredths.units((@size * thousandths).ceil_div(10))
  font_weight = if is_bold { "bold" } else { "normal" }
  """
    <text class="{class}" x="{x}" y="{y}" textLength="{width.text()}" lengthAdjust="spacingAndGlyphs" fill="{color}" font-weight="{font_weight}">{words}</text>

    """
}

// This is in thousandths of the type's size, and only covers what the table says.
fn helvetica_width(char: Char) -> Int {
  match char {
    ' ' | '.' | 'l' => 278
    't' => 333
    'r' => 389
    '0'..='9' | 'a' | 'e' | 'k' | 's' | 'v' | 'x' => 556
    '÷' | '=' | '≈' => 584
    'T' | 'b' | 'd' | 'g' | 'h' | 'n'..='q' | 'u' => 611
    'E' => 667
    'A'..='D' => 722
    'w' => 778
    else => panic("the table has a character whose width isn't listed")
  }
}

// Returns the largest type in which the table is no wider than the page, and no taller than
// `height`.
fn largest_style(rows: Int, cases: Int, digits: Int, height: Int) -> TableStyle {
  for size in reverse 11..=24 {
    for is_wrapped in [false, true] {
      style = TableStyle { size, is_wrapped }
      if 2 * style.label_width() + cases * style.case_width(digits) <= content_width
          and style.headings_height() + rows * style.row_height() <= height {
        return style
      }
    }
  }

  panic("the panels leave room for the largest table in the smallest type")
}

// A table with a column for each panel, and a row for each support. It has the page from `top`
// down.
fn working(stack: Stack, cases: [Size?], top: Int) -> Html {
  rows = table_rows(stack)
  table_top = top + 17
  whole = load_on(stack, 0, none)  // No load has larger sums.
  digits = "{whole.moment}{whole.weight}".size
  style = largest_style(rows.size, cases.size, digits, table_bottom - table_top)

  edges_x = margin + style.label_width()
  first_x = edges_x + style.label_width()
  case_width = (content_width - 2 * style.label_width()) / cases.size
  baseline = style.length(112)

  headings_y = table_top + baseline
  var cells: List<Html> = [style.line("heading", "Edges", edges_x, headings_y, is_bold: true)]
  for index, taken in cases {
    x = first_x + index * case_width
    cells.push(style.line("heading", case_name(stack, taken), x, headings_y, is_bold: true))
  }

  for row, at in rows {
    row_top = table_top + style.headings_height() + row * style.row_height()
    y = row_top + baseline
    Load { left, right, .. } = load_on(stack, at, none)
    cells.push("""
      <line x1="{margin}" y1="{row_top}" x2="{margin + content_width}" y2="{row_top}" stroke="#d8e2ea"/>

      """)
    cells.push(style.line("support", full_name(stack, at), margin, y, is_bold: true))
    cells.push(style.line("edges", "{left} to {right}", edges_x, y, is_bold: false))
    for index, taken in cases {
      cells.push(division(load_on(stack, at, taken), first_x + index * case_width, y, style))
    }
  }

  """
    <text x="{margin}" y="{top + 10}" font-size="12" fill="{faint_ink}">The balance point of each piece with all that it carries: (sum of weight × position) ÷ (sum of weights), to two places.</text>
    <g class="working" font-size="{style.size}">
    {cells}</g>

    """
}

fn division(load: Load, x: Int, y: Int, style: TableStyle) -> Html {
  sign = if load.moment * 100 % load.weight == 0 { "=" } else { "≈" }
  sums = "{load.moment} ÷ {load.weight}"
  quotient = "{sign} {balance_point(load)}"
  is_off = load.verdict() != :holds
  color = if is_off { tip_color } else { ink }
  if not style.is_wrapped {
    return style.line("division", "{sums} {quotient}", x, y, is_off, color)
  }

  Html.join([
    style.line("division", sums, x, y, is_off, color),
    style.line("quotient", quotient, x, y + style.length(120), is_off, color),
  ])
}
