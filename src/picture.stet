// Draws a stack on its grid. The sheet and the key each add their own text and marks.
import markup
import ./page { ink }
import ./stack { Piece, Stack }

// A picture has its own units, and is scaled to fit its frame. The ground is at y = 0.
pub const column_width = 28
pub const row_height = 18

// A rectangle, in the page's units or a picture's.
pub data Frame { x: Int, y: Int, width: Int, height: Int }

pub fn x_of(column: Int) -> Int { column * column_width }
pub fn y_of(row: Int) -> Int { -row * row_height }

// Returns the columns and rows of a grid that's just large enough for the stack.
fn grid_size(stack: Stack) -> (Int, Int) {
  columns = (stack.pieces.map(piece => piece.right()).max() else never) + 1
  rows = (stack.pieces.map(piece => piece.top()).max() else never) + 3
  (columns, rows)
}

// All that a scene shows, in the picture's own units.
pub fn view_of(stack: Stack) -> Frame {
  (columns, rows) = grid_size(stack)
  margin = 16
  ruler_height = 40
  Frame {
    x: -margin,
    y: y_of(rows),
    width: x_of(columns) + 2 * margin,
    height: ruler_height - y_of(rows),
  }
}

// Puts `content` on the stack's grid, and fits that in the frame.
pub fn scene(stack: Stack, frame: Frame, content: [Html]) -> Html {
  (columns, rows) = grid_size(stack)
  Frame { x, y, width, height } = view_of(stack)
  view = "{x} {y} {width} {height}"
  """
    <svg x="{frame.x}" y="{frame.y}" width="{frame.width}" height="{frame.height}" viewBox="{view}" preserveAspectRatio="xMidYMax meet" overflow="visible" text-anchor="middle">
    {grid(columns, rows)}{Html.join(content)}</svg>

    """
}

fn grid(columns: Int, rows: Int) -> Html {
  var lines = List<Html>()
  for column in 0..=columns {
    x = x_of(column)
    color = if column % 5 == 0 { "#a9bccb" } else { "#d8e2ea" }
    lines.push("""
      <line x1="{x}" y1="{y_of(rows)}" x2="{x}" y2="0" stroke="{color}"/>
      <line x1="{x}" y1="0" x2="{x}" y2="14" stroke="{ink}"/>
      <text class="ruler" x="{x}" y="31" font-size="16">{column}</text>

      """)
  }

  """
    <rect x="-12" y="0" width="{x_of(columns) + 24}" height="9" rx="3" fill="#9cc178"/>
    {lines}<line x1="-12" y1="0" x2="{x_of(columns) + 12}" y2="0" stroke="{ink}" stroke-width="1.5"/>

    """
}

const hive_paints: List<Text> = ["#fbd978", "#fdf1cf", "#c9e4d3", "#cfe2f3", "#f9e2a6"]

// The paint comes from where a piece is, so it says nothing about the answer.
pub fn paint_of(piece: Piece) -> Str {
  match piece.kind {
    :box => hive_paints[(piece.center + piece.bottom).floor_mod(hive_paints.size)]
    :plank => "#e2bd8d"
  }
}

pub fn outline(piece: Piece) -> Frame {
  Frame {
    x: x_of(piece.left()),
    y: y_of(piece.top()),
    width: x_of(piece.right()) - x_of(piece.left()),
    height: y_of(piece.bottom) - y_of(piece.top()),
  }
}

pub fn body(piece: Piece, paint: Str, has_hand_hold: Bool = true) -> Html {
  Frame { x, y, width, height } = outline(piece)
  shape: Html = """
    <rect class="{piece.kind.name}" x="{x}" y="{y}" width="{width}" height="{height}" fill="{paint}" stroke="{ink}" stroke-width="1.5"/>

    """
  match piece.kind {
    :plank => shape
    :box => "{shape}{hive_details(outline(piece), has_hand_hold)}"
  }
}

// A hand hold, and the joints at the corners.
fn hive_details(box: Frame, has_hand_hold: Bool) -> Html {
  var details = List<Html>()
  if has_hand_hold {
    x = box.x + box.width / 2 - 10
    details.push("<rect x='{x}' y='{box.y + 5}' width='20' height='5' rx='2.5'/>")
  }

  for y in box.y + 9..box.y + box.height by 18 {
    for x in [box.x, box.x + box.width - 4] {
      details.push("<rect x='{x}' y='{y}' width='4' height='9'/>")
    }
  }

  """
    <g fill="{ink}" opacity="0.3">{details}</g>

    """
}
