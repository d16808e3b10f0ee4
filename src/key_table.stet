// The key's table of working, which is set in the largest type that fits under the panels.
import markup
import ./balance { Load, load_on }
import ./key_panel { tip_color }
import ./names { case_name, full_name, table_rows }
import ./page { content_width, faint_ink, ink, margin }
import ./rounding { balance_point }
import ./stack { Stack }

// From here down, there's still room for the largest table in the smallest type.
pub const lowest_top = 814

// A one-line note above the table says how its figures are worked out.
const note_height = 17
const note_baseline = 10

const table_bottom = page.height - 6

// The table's other lengths are in hundredths of its type's size.
const line_height = 155
const baseline_drop = 112       // from the top of a row to its first line's baseline
const second_line_height = 120  // what a wrapped division adds to its row

// A column holds its widest text in Helvetica Bold, and then a gap of about 70.
const label_column = 440     // "plank w" or "10 to 12"
const wrapped_column = 600   // "At the start", which is wider than a wrapped division
const division_column = 548  // " ÷ " and " ≈ 10.00", but not the digits of the two sums
const digit_width = 56

// A table with a column for each panel, and a row for each support. With the note above it, it
// has the page from `top` down.
pub fn draw(stack: Stack, cases: [Size?], top: Int) -> Html {
  rows = table_rows(stack)
  table_top = top + note_height
  whole = load_on(stack, 0, none)  // No load has larger sums.
  digits = "{whole.moment}{whole.weight}".size
  style = largest_style(rows.size, cases.size, digits, top)

  edges_x = margin + style.label_width()
  first_x = edges_x + style.label_width()
  case_width = (content_width - 2 * style.label_width()) / cases.size
  baseline = style.length(baseline_drop)

  headings_y = table_top + baseline
  var cells: List<Html> = [style.line("heading", "Edges", edges_x, headings_y, is_bold: true)]
  for index, taken in cases {
    x = first_x + index * case_width
    cells.push(style.line("heading", case_name(stack, taken), x, headings_y, is_bold: true))
  }

  for row, at in rows {
    row_top = table_top + style.headings_height() + row * style.row_height()
    y = row_top + baseline
    Load { left, right, .. } = load_on(stack, at, none)
    cells.push("""
      <line x1="{margin}" y1="{row_top}" x2="{margin + content_width}" y2="{row_top}" stroke="#d8e2ea"/>

      """)
    cells.push(style.line("support", full_name(stack, at), margin, y, is_bold: true))
    cells.push(style.line("edges", "{left} to {right}", edges_x, y, is_bold: false))
    for index, taken in cases {
      cells.push(division(load_on(stack, at, taken), first_x + index * case_width, y, style))
    }
  }

  """
    <text x="{margin}" y="{top + note_baseline}" font-size="12" fill="{faint_ink}">The balance point of each piece with all that it carries: (sum of weight × position) ÷ (sum of weights), to two places.</text>
    <g class="working" font-size="{style.size}">
    {cells}</g>

    """
}

fn division(load: Load, x: Int, y: Int, style: TableStyle) -> Html {
  sign = if load.moment * 100 % load.weight == 0 { "=" } else { "≈" }
  sums = "{load.moment} ÷ {load.weight}"
  quotient = "{sign} {balance_point(load)}"
  is_off = load.verdict() != :holds
  color = if is_off { tip_color } else { ink }
  if not style.is_wrapped {
    return style.line("division", "{sums} {quotient}", x, y, is_off, color)
  }

  Html.join([
    style.line("division", sums, x, y, is_off, color),
    style.line("quotient", quotient, x, y + style.length(second_line_height), is_off, color),
  ])
}

// The size of the table's type, and whether each division has its result on a second line.
data TableStyle { size: Int, is_wrapped: Bool }

// Returns the largest type in which the table fits on the page, from `top` down.
fn largest_style(rows: Int, cases: Int, digits: Int, top: Int) -> TableStyle {
  height = table_bottom - (top + note_height)
  for size in reverse 11..=24 {
    for is_wrapped in [false, true] {
      style = TableStyle { size, is_wrapped }
      if 2 * style.label_width() + cases * style.case_width(digits) <= content_width
          and style.headings_height() + rows * style.row_height() <= height {
        return style
      }
    }
  }

  panic("the panels leave room for the largest table in the smallest type")
}

fn TableStyle.length(self, hundredths: Int) -> Int { @size * hundredths / 100 }
fn TableStyle.headings_height(self) -> Int { @length(line_height) }
fn TableStyle.label_width(self) -> Int { @length(label_column) }

fn TableStyle.row_height(self) -> Int {
  @length(if @is_wrapped { line_height + second_line_height } else { line_height })
}

// `digits` counts those of a division's two sums.
fn TableStyle.case_width(self, digits: Int) -> Int {
  @length(if @is_wrapped { wrapped_column } else { division_column + digits * digit_width })
}

// A line's width in the page's units, as it's written in the SVG.
type TextLength = Decimal(2)

// Draws one line of a cell. The table has no room for a wider font, so the line is held to its
// width in Helvetica Bold.
fn TableStyle.line(
  self,
  class: Str,
  words: Str,
  x: Int,
  y: Int,
  is_bold: Bool,
  color: Str = ink,
) -> Html {
  thousandths = words.char_list().sum(char => helvetica_width(char))
  width = TextLength.units((@size * thousandths).ceil_div(10))
  font_weight = if is_bold { "bold" } else { "normal" }
  """
    <text class="{class}" x="{x}" y="{y}" textLength="{width.text()}" lengthAdjust="spacingAndGlyphs" fill="{color}" font-weight="{font_weight}">{words}</text>

    """
}

// This is in thousandths of the type's size, and only covers what the table says.
fn helvetica_width(char: Char) -> Int {
  match char {
    ' ' | '.' | 'l' => 278
    't' => 333
    'r' => 389
    '0'..='9' | 'a' | 'e' | 'k' | 's' | 'v' | 'x' => 556
    '÷' | '=' | '≈' => 584
    'T' | 'b' | 'd' | 'g' | 'h' | 'n'..='q' | 'u' => 611
    'E' => 667
    'A'..='D' => 722
    'w' => 778
    else => panic("the table has a character whose width isn't listed")
  }
}
