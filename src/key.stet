// The teacher's page. It has the answer and a legend, then a panel for the starting stack and for
// each choice, and then the table of working.
import markup
import ./key_panel { safe_color, stretch_color, tip_color, tipping_paint }
import ./key_table
import ./names { piece_name, table_cases }
import ./page { content_width, faint_ink, margin }
import ./picture { Frame }
import ./puzzle { Puzzle }

// The panels are in two columns, between the heading and the table.
const panels_top = 84
const most_panels_height = key_table.lowest_top - panels_top
const column_gap = 12
const row_gap = 8
const panel_width = (content_width - column_gap) / 2

// `name` says which puzzle this is, as in "7 (hard)".
pub fn draw(puzzle: Puzzle, name: Str, page_label: Str? = none) -> Html {
  stack = puzzle.stack
  cases = table_cases(stack)

  var parts: List<Html> = [heading(name, piece_name(stack, puzzle.answer))]
  rows = cases.size.ceil_div(2)
  row_height = min(key_panel.full_height(stack, panel_width) + row_gap, most_panels_height / rows)
  for index, taken in cases {
    x = margin + (index % 2) * (panel_width + column_gap)
    y = panels_top + (index / 2) * row_height
    frame = Frame { x, y, width: panel_width, height: row_height - row_gap }
    parts.push(key_panel.draw(stack, taken, frame))
  }

  parts.push(key_table.draw(stack, cases, top: panels_top + rows * row_height))
  page.draw("Which Box Can Go? Key to puzzle {name}", page_label, parts)
}

fn heading(name: Str, answer: Str) -> Html {
  """
    <text x="{margin}" y="44" font-size="24" font-weight="bold">The bear can take box <tspan class="answer" fill="{safe_color}">{answer}</tspan></text>
    <text x="{margin}" y="68" font-size="14" fill="{faint_ink}">Which Box Can Go? Key to puzzle {name}</text>
    <g font-size="11">
    <path d="M540 15l-5 10h10z" fill="{safe_color}"/><text x="554" y="25">a balance point that's supported</text>
    <path d="M540 31l-5 10h10z" fill="{tipping_paint}" stroke="{tip_color}" stroke-width="1.5"/><text x="554" y="41">one that's past an edge</text>
    <circle cx="540" cy="53" r="4" fill="{tip_color}"/><text x="554" y="57">the edge that the load tips over</text>
    <rect x="532" y="67" width="16" height="4" fill="{stretch_color}"/><text x="554" y="73">where a piece touches its support</text>
    </g>

    """
}
