// What the sheet and the key have in common: the page's size, margin, ink and label.
import markup

// A unit is a quarter of a millimeter.
pub const width = 760
pub const height = 1012

// The margin is kept clear at the left and at the right.
pub const margin = 20
pub const content_width = width - 2 * margin

pub const ink = "#33271c"
pub const faint_ink = "#75685a"

// Returns a whole SVG page, of a size that fits both A4 and US Letter paper. In a class set, a
// label to the right of the heading says who it's for. Where there's no Helvetica or Arial, the
// font may be as wide as DejaVu Sans, so all text has to have room for that.
pub fn draw(title: Str, label: Str?, content: [Html]) -> Html {
  label_text: Html = if label is some(words) {
    """
      <text class="student" x="518" y="44" font-size="16" font-weight="bold" text-anchor="end">{words}</text>

      """
  } else {
    ""
  }

  """
    <svg xmlns="http://www.w3.org/2000/svg" width="190mm" height="253mm" viewBox="0 0 {width} {height}" font-family="Helvetica, Arial, sans-serif" fill="{ink}">
    <title>{title}</title>
    <rect width="{width}" height="{height}" fill="white"/>
    {label_text}{Html.join(content)}</svg>

    """
}
