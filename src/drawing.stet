// Draws coins in SVG. They're measured in coin widths, and then scaled to fit a place on a card.
import markup
import ./grid { Cell }
import ./moves { Move }

pub data Rect { x: F64, y: F64, width: F64, height: F64 }

pub table Metal | face: Str | rim: Str {
  silver        | "#dde2e7" | "#66727e"
  gold          | "#f6cd5e" | "#94691a"
  copper        | "#f7c3ac" | "#b5381c"
}

pub fn number(value: F64) -> Text { value.to_fixed(3) }

fn center(cell: Cell) -> (F64, F64) {
  (F64(cell.q) + F64(cell.r) / 2.0, F64(cell.r) * F64(3).sqrt() / 2.0)
}

// The smallest rectangle that holds a coin on each cell.
pub fn bounds(cells: [Cell]) -> Rect {
  require cells.size > 0

  var low = center(cells[0]), high = center(cells[0])
  for cell in cells {
    (x, y) = center(cell)
    low = (min(low.0, x), min(low.1, y))
    high = (max(high.0, x), max(high.1, y))
  }

  Rect { x: low.0 - 0.5, y: low.1 - 0.5, width: high.0 - low.0 + 1.0, height: high.1 - low.1 + 1.0 }
}

pub fn Rect.scale_to_fit(self, place: Rect) -> F64 {
  min(place.width / @width, place.height / @height)
}

// Scales a picture that covers `extent`, and puts it in the middle of `place`.
pub fn centered(picture: Html, extent: Rect, place: Rect, scale: F64) -> Html {
  x = place.x + place.width / 2.0 - scale * (extent.x + extent.width / 2.0)
  y = place.y + place.height / 2.0 - scale * (extent.y + extent.height / 2.0)
  "<g class='table' transform='translate({number(x)} {number(y)}) scale({number(scale)})'>\n{picture}</g>\n"
}

pub fn coins(cells: [Cell], metal: Metal) -> Html { "{cells.map(cell => coin(cell, metal))}" }

// The rim's outer edge is at half a width, so coins that touch are drawn touching.
fn coin(cell: Cell, metal: Metal) -> Html {
  (x, y) = center(cell)
  """
    <g class='coin' transform='translate({number(x)} {number(y)})' fill='{metal.face}' stroke='{metal.rim}'>
      <circle r='0.48' stroke-width='0.04'/><circle r='0.36' stroke-width='0.02' stroke-opacity='0.45'/>
    </g>

    """
}

fn point(cell: Cell) -> Text {
  (x, y) = center(cell)
  "{number(x)} {number(y)}"
}

// SVG path data for the line that the moving coin's center follows.
fn path_data(move: Move, others: [Cell]) -> Text {
  var commands = "M {point(move.from())}"
  for i in 1..move.path.size {
    (from, to) = (move.path[i - 1], move.path[i])
    track = moves.track(others, from, to) else panic("an answer's moves are legal")
    commands += match track {
      :straight => " L {point(to)}"
      :around(pivot) => {
        is_clockwise = from.minus(pivot).turned() == to.minus(pivot)
        " A 1 1 0 0 {if is_clockwise { 1 } else { 0 }} {point(to)}"
      }
    }
  }

  commands
}

// A file that has slides needs this once.
pub const arrowhead: Html = """
  <marker id='arrowhead' viewBox='0 0 4 4' refX='2.8' refY='2' markerWidth='4' markerHeight='4' orient='auto'>
    <path d='M 0 0.2 L 4 2 L 0 3.8 z' fill='#b5381c'/>
  </marker>
  """

// The coins before a move, with the moving coin's path and an outline where it stops.
pub fn slide(before: [Cell], move: Move) -> Html {
  others = move.others(before)
  """
    {coins(others, :silver)}{coin(move.from(), :copper)}
    <g fill='none' stroke='{Metal.copper.rim}' stroke-linecap='round' stroke-linejoin='round'>
      <circle transform='translate({point(move.to())})' r='0.48' stroke-width='0.04' stroke-dasharray='0.1 0.115'/>
      <path class='slide' d='{path_data(move, others)}' stroke-width='0.1' marker-end='url(#arrowhead)'/>
    </g>

    """
}
