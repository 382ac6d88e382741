import cli
import io
import ./cards
import ./deck { DeckSize, MoveRange, Request }
import ./done
import ./file_names { DeckLabel }
import ./listing
import ./named { TypedTitles }
import ./offers
import ./pages
import ./shapes { CoinCount }
import ./sheet

// Makes four sliding coin puzzles, or a deck of them, and saves their cards and answers as SVG.
data Options {
  coins: CoinCount,   // how many coins to play with, from 4 to 10
  seed: Int,          // any whole number, which decides the puzzles
  out: cli.File?,     // the folder to save in, if not this one
  deck: DeckSize?,    // make a deck of N puzzles, where the default is 4
  moves: MoveRange?,  // make a deck whose puzzles take A to B moves, from 3 to 8
  // make a deck without the puzzles in FILE, which holds what earlier runs printed
  done: List<cli.File>,
  // make a deck that has the puzzle "START to GOAL", such as "Ring to Line"
  titles: List<cli.AnyText>,
}

Options is cli.Cli {
  coins as "COINS",
  seed as "SEED",
  out as "-o --out FOLDER",
  deck as "--deck N",
  moves as "--moves A-B",
  done as "--done FILE",
  titles as "--with TITLE"
}

type NoPuzzles {}

NoPuzzles is Shown {
  fn text(self) -> LogLine { "no puzzles fit" }
}

fn Options.asks_for_deck(self) -> Bool {
  @deck is not none or @moves is not none or not @done.is_empty() or not @titles.is_empty()
}

fn run(options: Options) {
  folder: Path = options.out?.path() else "."
  if options.asks_for_deck() { make_deck(options, folder) } else { make_sheet(options, folder) }
}

fn make_sheet(options: Options, folder: Path) {
  io.make_folders(folder)  // This comes before the search, so that a wrong folder fails at once.

  chosen = sheet.choose(options.coins, options.seed)
  names = file_names.of_sheet(options.coins, options.seed)
  pages.save_sheet(folder, names, cards.draw_page(chosen, options.seed))
  listing.print(chosen, sheet.size, [names])
}

// Keep all of a deck's run inside this function, so that the claim covers it.
fn make_deck(options: Options, folder: Path) {
  // A deck only adds files under names that are free, so it changes no page and no done file.
  claim never uses files except [files.read, io.make_folders, io.save_new, io.sync]

  (coins, seed) = (options.coins, options.seed)
  (request, typed) = read_request(options)
  offered = offers.find_all(coins, request.moves.most)
  chosen = deck.choose(offered, request, seed) catch e { fail named.refusal(e, request, typed) }
  if chosen.is_empty() { fail NoPuzzles {} }

  label = DeckLabel { coins, seed, size: chosen.size, moves: request.moves }
  saved = pages.save_deck(folder, label, cards.draw_pages(chosen, seed))
  listing.print(chosen, request.size, saved)
}

// The titles are read before the done files, so that a wrong command line is reported first.
fn read_request(options: Options) -> (Request, TypedTitles) {
  size = options.deck else deck.default_size
  typed = named.read_all(options.titles.map(title => title.text()), options.coins, size)
  request = Request {
    size,
    moves: options.moves else MoveRange {},
    done: done.read_all(options.done.map(file => file.path()), options.coins),
    named: Set.of(typed.keys()),
  }

  (request, typed)
}

fn main() -> u8 {
  options = cli.read<Options>("coins") catch e { return cli.report(e) }
  run(options) catch e {
    return match e {
      named.Refused(refused) => refused.report()
      else => io.report(1, "coins: {e}")
    }
  }

  0
}
