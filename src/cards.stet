// Lays out pages of cards. Lengths are in millimeters, and a page fits both A4 and Letter paper.
import markup
import ./drawing { Rect, number }
import ./plane { points }
import ./puzzles { Puzzle }
import ./rules { can_make, needs_at_least }
import ./titles

const per_page = 4
const card_width = 95
const card_height = 127
const max_coin_width = 12.0

// A page of cards and its page of answers.
pub data Page { cards_svg: Text, answers_svg: Text }

// The words on a card's banner, and in the list of puzzles.
pub fn move_count(puzzle: Puzzle) -> Text {
  spec start = points(puzzle.start.coins)
  spec goal = points(puzzle.goal.coins)

  // The printed move count is the smallest possible.
  claim any moves: Int {
    result == "{moves} moves"
      and can_make(start, goal, moves)
      and needs_at_least(start, goal, moves)
  }

  "{puzzle.answer.size} moves"
}

// As many pages as the puzzles need, with their cards numbered straight through.
pub fn draw_pages(all: [Puzzle], seed: Int) -> List<Page> {
  var pages = List<Page>()
  for i, on_page in all.chunks(per_page) { pages.push(draw_page(on_page, seed, i * per_page + 1)) }
  pages
}

// The cards are numbered from `first`.
pub fn draw_page(all: [Puzzle], seed: Int, first: Int = 1) -> Page {
  Page {
    cards_svg: page_svg(all, seed, first, "Puzzle", challenge),
    answers_svg: page_svg(all, seed, first, "Answer", answer),
  }
}

// Two rows of two cards, each with a heading above its body. Places that are left over stay blank.
fn page_svg(all: [Puzzle], seed: Int, first: Int, kind: Str, body: fn(Puzzle) -> Html) -> Text {
  require all.size <= per_page

  var cards = List<Html>()
  for i, puzzle in all {
    cards.push("""
      <g class='card' transform='translate({i % 2 * card_width} {i / 2 * card_height})'>
      <rect x='1.5' y='1.5' width='{card_width - 3}' height='{card_height - 3}' rx='4' fill='none' stroke='#24404f' stroke-width='0.35'/>
      <text x='7' y='8.5' font-size='2.8' text-anchor='start'>{kind} {first + i}</text>
      <text x='88' y='8.5' font-size='2.8' text-anchor='end'>{puzzle.start.coins.size} coins, seed {seed}</text>
      <text x='47.5' y='16' font-size='5' font-weight='bold' font-family='Georgia, serif'>{titles.of(puzzle.names())}</text>
      {body(puzzle)}
      </g>

      """)
  }

  (width, height) = (2 * card_width, 2 * card_height)
  svg: Html = """
    <svg xmlns='http://www.w3.org/2000/svg' width='{width}mm' height='{height}mm' viewBox='0 0 {width} {height}'
      font-family='Helvetica, Arial, sans-serif' text-anchor='middle' fill='#24404f'>
    <title>Sliding Coin {kind}s</title>
    <rect width='{width}' height='{height}' fill='white'/>
    <defs>{drawing.arrowhead}</defs>
    {cards}</svg>

    """
  svg.xml()
}

fn challenge(puzzle: Puzzle) -> Html {
  (start, goal) = (drawing.bounds(puzzle.start.coins), drawing.bounds(puzzle.goal.coins))
  upper = Rect { x: 11.0, y: 21.0, width: 73.0, height: 34.0 }
  lower = Rect { ..upper, y: 70.0 }
  scale = min(max_coin_width, min(start.scale_to_fit(upper), goal.scale_to_fit(lower)))
  """
    <text transform='translate(8 38) rotate(-90)' font-size='3' letter-spacing='0.6'>START</text>
    {drawing.centered(drawing.coins(puzzle.start.coins, :silver), start, upper, scale)}
    <polygon points='34.5,57.5 60.5,57.5 60.5,64 47.5,67.5 34.5,64'/>
    <text x='47.5' y='63.2' font-size='4.4' font-weight='bold' fill='white'>{move_count(puzzle)}</text>
    <text transform='translate(8 87) rotate(-90)' font-size='3' letter-spacing='0.6'>GOAL</text>
    {drawing.centered(drawing.coins(puzzle.goal.coins, :gold), goal, lower, scale)}
    <text x='47.5' y='109.5' font-size='3' font-style='italic'>Only {puzzle.out_of_place().with_noun("coin is", "coins are")} out of place, but there's no shorter way.</text>
    <g font-size='2.7'>
    <text x='47.5' y='114.8'>Slide one coin at a time. Don't lift it or nudge the others.</text>
    <text x='47.5' y='118.3'>It must come to rest touching at least two coins.</text>
    <text x='47.5' y='121.8'>The goal may end up anywhere, turned any way.</text>
    </g>
    """
}

// A frame for each move, and one for the finished shape. They all show the same part of the table,
// so a coin that stays still is in the same place in each.
fn answer(puzzle: Puzzle) -> Html {
  extent = drawing.bounds(puzzle.start.coins + puzzle.answer.flat_map(move => move.path))
  count = puzzle.answer.size + 1
  columns = [2, 3].max_by(each => extent.scale_to_fit(picture_in(frame_at(0, count, each))))
    else panic("there are two layouts")

  var frames = List<Html>(), coins = copy puzzle.start.coins
  for i, move in puzzle.answer {
    frames.push(frame("{i + 1}", drawing.slide(coins, move), extent, frame_at(i, count, columns)))
    coins = move.after(coins)
  }

  last = frame_at(count - 1, count, columns)
  frames.push(frame(puzzle.goal.name, drawing.coins(coins, :gold), extent, last))
  "{frames}"
}

fn frame_at(index: Int, count: Int, columns: Int) -> Rect {
  area = Rect { x: 4.5, y: 20.0, width: 87.0, height: 103.5 }
  gap = 1.0
  (width, height) = (area.width / F64(columns), area.height / F64(count.ceil_div(columns)))
  Rect {
    x: area.x + F64(index % columns) * width,
    y: area.y + F64(index / columns) * height,
    width: width - gap,
    height: height - gap,
  }
}

// The part of a frame that's inside its margin and below its label.
fn picture_in(place: Rect) -> Rect {
  Rect { x: place.x + 0.8, y: place.y + 4.8, width: place.width - 1.6, height: place.height - 5.6 }
}

fn frame(label: Str, picture: Html, extent: Rect, place: Rect) -> Html {
  inner = picture_in(place)
  """
    <rect x='{number(place.x)}' y='{number(place.y)}' width='{number(place.width)}' height='{number(place.height)}'
      rx='2' fill='none' stroke='#c3ccd3' stroke-width='0.2'/>
    <text x='{number(place.x + 1.6)}' y='{number(place.y + 3.9)}' font-size='3' font-weight='bold' text-anchor='start'>{label}</text>
    {drawing.centered(picture, extent, inner, extent.scale_to_fit(inner))}
    """
}
