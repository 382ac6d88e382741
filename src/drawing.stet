// Draws coins in SVG. They're measured in coin widths, and then scaled to fit a place on a card.
import markup
import ./grid { Cell }

pub data Rect { x: F64, y: F64, width: F64, height: F64 }

pub table Metal | face: Str | rim: Str {
  silver        | "#dde2e7" | "#66727e"
  gold          | "#f6cd5e" | "#94691a"
}

pub fn number(value: F64) -> Text { value.to_fixed(3) }

fn center(cell: Cell) -> (F64, F64) {
  (F64(cell.q) + F64(cell.r) / 2.0, F64(cell.r) * F64(3).sqrt() / 2.0)
}

// The smallest rectangle that holds a coin on each cell.
pub fn bounds(cells: [Cell]) -> Rect {
  require cells.size > 0

  var low = center(cells[0]), high = center(cells[0])
  for cell in cells {
    (x, y) = center(cell)
    low = (min(low.0, x), min(low.1, y))
    high = (max(high.0, x), max(high.1, y))
  }

  Rect { x: low.0 - 0.5, y: low.1 - 0.5, width: high.0 - low.0 + 1.0, height: high.1 - low.1 + 1.0 }
}

pub fn Rect.scale_to_fit(self, place: Rect) -> F64 {
  min(place.width / @width, place.height / @height)
}

// Scales a picture that covers `extent`, and puts it in the middle of `place`.
pub fn centered(picture: Html, extent: Rect, place: Rect, scale: F64) -> Html {
  x = place.x + place.width / 2.0 - scale * (extent.x + extent.width / 2.0)
  y = place.y + place.height / 2.0 - scale * (extent.y + extent.height / 2.0)
  "<g class='table' transform='translate({number(x)} {number(y)}) scale({number(scale)})'>\n{picture}</g>\n"
}

pub fn coins(cells: [Cell], metal: Metal) -> Html { "{cells.map(cell => coin(cell, metal))}" }

// The rim's outer edge is at half a width, so coins that touch are drawn touching.
fn coin(cell: Cell, metal: Metal) -> Html {
  (x, y) = center(cell)
  """
    <g class='coin' transform='translate({number(x)} {number(y)})' fill='{metal.face}' stroke='{metal.rim}'>
      <circle r='0.48' stroke-width='0.04'/><circle r='0.36' stroke-width='0.02' stroke-opacity='0.45'/>
    </g>

    """
}
