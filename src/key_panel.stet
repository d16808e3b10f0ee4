// One panel of the key: the stack at the start or with one box taken, with its balance points
// marked, under two captions that say what comes of it.
import markup
import ./balance { Load, Side, carries, load_on }
import ./names { full_name, piece_name }
import ./page { faint_ink }
import ./picture { Frame, column_width, x_of, y_of }
import ./puzzle { Tip, outcome }
import ./rounding { balance_point }
import ./stack { Piece, Stack }

pub const safe_color = "#14713d"
pub const tip_color = "#c21f1f"
pub const stretch_color = "#1f6fe0"
pub const tipping_paint = "#f9c9c2"
const resting_paint = "#f6efe0"

// The picture has all of the panel but the captions above it, and a little padding inside the
// border.
const captions_height = 44
const side_padding = 4
const bottom_padding = 2

// At this height a picture is as wide as its panel, so any more would be left empty.
pub fn full_height(stack: Stack, panel_width: Int) -> Int {
  view = picture.view_of(stack)
  picture_width = panel_width - 2 * side_padding
  captions_height + (view.height * picture_width).ceil_div(view.width) + bottom_padding
}

pub fn draw(stack: Stack, taken: Size?, frame: Frame) -> Html {
  tip: Tip? = match outcome(stack, taken) {
    :stands => none
    :topples(highest) => highest
    :toss_up => panic("a puzzle has no balance point on an edge")
  }

  color = if tip is none { safe_color } else { tip_color }
  border_width = if tip is none and taken is not none { 3 } else { 1 }
  inside = Frame {
    x: frame.x + side_padding,
    y: frame.y + captions_height,
    width: frame.width - 2 * side_padding,
    height: frame.height - captions_height - bottom_padding,
  }

  """
    <g class="panel">
    <rect x="{frame.x}" y="{frame.y}" width="{frame.width}" height="{frame.height}" rx="8" fill="none" stroke="{color}" stroke-width="{border_width}"/>
    <text class="verdict" x="{frame.x + 10}" y="{frame.y + 20}" font-size="14" font-weight="bold" fill="{color}">{verdict_line(stack, taken, tip)}</text>
    <text class="reason" x="{frame.x + 10}" y="{frame.y + 37}" font-size="12">{reason_line(tip)}</text>
    {picture.scene(stack, inside, marked_stack(stack, taken, tip))}</g>

    """
}

fn verdict_line(stack: Stack, taken: Size?, tip: Tip?) -> Text {
  box = taken else return "At the start, the stack stands"
  Tip { load, side } = tip else return "Take {piece_name(stack, box)}: the rest stands"
  "Take {piece_name(stack, box)}: {full_name(stack, load.piece)} tips {side.name}"
}

fn reason_line(tip: Tip?) -> Text {
  Tip { load, side } = tip else return "Every balance point is over its support."
  "Its load balances at {balance_point(load)}, {side.name} of the edge at {edge(load, side)}."
}

fn edge(load: Load, side: Side) -> Int {
  match side {
    :left => load.left
    :right => load.right
  }
}

// The load that tips is drawn as it starts to turn about its edge, with the marks that are inside
// it.
fn marked_stack(stack: Stack, taken: Size?, tip: Tip?) -> List<Html> {
  choices = stack.uncovered_boxes()
  var resting = List<Html>(), tipping = List<Html>()
  for at, piece in stack.pieces {
    is_tipping = tip is some(found) and carries(stack, found.load.piece, at)
    edit layer = if is_tipping { tipping } else { resting }
    paint = if is_tipping { tipping_paint } else { resting_paint }
    layer.push(if taken == at { gap_left_by(stack, at) } else { named_piece(stack, at, paint) })

    // A choice carries nothing, so it balances at its own center. The tipping load is marked below.
    if not choices.has(at) and tip?.load.piece != at {
      load = load_on(stack, at, taken)
      layer.push(stretch(piece, load))
      layer.push(pointer(piece, load))
    }
  }

  Tip { load, side } = tip else return resting
  piece = stack.pieces[load.piece]
  x = x_of(edge(load, side))
  y = y_of(piece.bottom)
  degrees = if side == :left { -4 } else { 4 }
  resting.push("""
    <g class="tipping" transform="rotate({degrees} {x} {y})">{tipping}</g>
    {stretch(piece, load)}<circle class="pivot" cx="{x}" cy="{y}" r="6" fill="{tip_color}"/>

    """)

  // This comes last, since the dot would hide a balance point that's only just past the edge.
  resting.push(pointer(piece, load))
  resting
}

// A box's name fits between the triangles at its top and its foot. A plank's is over the middle of
// its support, since the marks of a load that tips are at an edge or beyond it. A letter with a
// tail is raised, to keep it inside the plank.
fn named_piece(stack: Stack, at: Size, paint: Str) -> Html {
  piece = stack.pieces[at]
  name = piece_name(stack, at)
  Load { left, right, .. } = load_on(stack, at, none)
  (x, rise, size) = match piece.kind {
    :box => (x_of(piece.center), 21, 24)
    :plank => ((x_of(left) + x_of(right)) / 2, if name is "p" | "q" { 6 } else { 4 }, 17)
  }

  """
    {picture.body(piece, paint)}<text x='{x}' y='{y_of(piece.bottom) - rise}' font-size='{size}' font-weight='bold'>{name}</text>

    """
}

fn gap_left_by(stack: Stack, box: Size) -> Html {
  Frame { x, y, width, height } = picture.outline(stack.pieces[box])
  """
    <rect x="{x}" y="{y}" width="{width}" height="{height}" fill="none" stroke="{faint_ink}" stroke-width="1.5" stroke-dasharray="5 5"/>
    <text x="{x + width / 2}" y="{y + 33}" font-size="24" fill="{faint_ink}" opacity="0.6">{piece_name(stack, box)}</text>

    """
}

// A bar along the stretch where the piece touches its support. A plank's is under that line and a
// box's is over it, since there's no room for one inside a plank.
fn stretch(piece: Piece, load: Load) -> Html {
  thickness = 5
  y = y_of(piece.bottom) - if piece.kind == :plank { 0 } else { thickness }
  """
    <rect class="stretch" x="{x_of(load.left)}" y="{y}" width="{x_of(load.right) - x_of(load.left)}" height="{thickness}" fill="{stretch_color}"/>

    """
}

// A triangle whose tip is at the balance point, where the piece meets its support. A plank's points
// up and a box's points down, which keeps both clear of the planks' names.
fn pointer(piece: Piece, load: Load) -> Html {
  x = (F64(load.moment * column_width) / F64(load.weight)).to_fixed(1)
  length = if piece.kind == :plank { 14 } else { -14 }
  (fill, stroke) = if load.verdict() == :holds {
    (safe_color, "white")
  } else {
    (tipping_paint, tip_color)
  }

  """
    <path class="balance" d="M{x} {y_of(piece.bottom)}l-8 {length}h16z" fill="{fill}" stroke="{stroke}" stroke-width="2" stroke-linejoin="round"/>

    """
}
