import cli
import io
import ./cards
import ./deck { DeckSize, MoveRange, Request }
import ./done
import ./file_names { DeckLabel }
import ./named
import ./pages
import ./puzzles { Puzzle }
import ./shapes { CoinCount }
import ./titles

// Makes four sliding coin puzzles, or a deck of them, and saves their cards and answers as SVG.
data Options {
  coins: CoinCount,   // how many coins to play with, from 4 to 10
  seed: Int,          // any whole number, which decides the puzzles
  out: cli.File?,     // the folder to save in, if not this one
  deck: DeckSize?,    // make a deck of N puzzles, where the default is 4
  moves: MoveRange?,  // make a deck whose puzzles take A to B moves, from 3 to 8
  // make a deck without the puzzles in FILE, which holds what earlier runs printed
  done: List<cli.File>,
  // make a deck that has the puzzle "START to GOAL", such as "Ring to Line"
  titles: List<cli.AnyText>,
}

Options is cli.Cli {
  coins as "COINS",
  seed as "SEED",
  out as "-o --out FOLDER",
  deck as "--deck N",
  moves as "--moves A-B",
  done as "--done FILE",
  titles as "--with TITLE"
}

type NoPuzzles {}

NoPuzzles is Shown {
  fn text(self) -> LogLine { "no puzzles fit" }
}

fn run(options: Options) {
  folder: Path = options.out?.path() else "."
  if options.deck is none
      and options.moves is none
      and options.done.is_empty()
      and options.titles.is_empty() {
    make_sheet(options, folder)
  } else {
    make_deck(options, folder)
  }
}

fn make_sheet(options: Options, folder: Path) {
  io.make_folders(folder)

  sheet = puzzles.make(options.coins, options.seed)
  names = file_names.of_sheet(options.coins, options.seed)
  pages.save_sheet(folder, names, cards.draw_page(sheet, options.seed))

  print_list(sheet)
  Console.print(names.saved_line())
}

fn make_deck(options: Options, folder: Path) {
  // A deck only adds files under names that are free, so it changes no page and no done file.
  claim never uses files except [files.read, io.make_folders, io.save_new, io.sync]

  size = options.deck else deck.default_size
  typed = named.read_all(options.titles.map(title => title.text()), options.coins, size)
  request = Request {
    size,
    moves: options.moves else MoveRange {},
    done: done.read_all(options.done.map(file => file.path()), options.coins),
    named: Set.of(typed.keys()),
  }

  offered = puzzles.on_offer(options.coins, request.moves.most)
  chosen = deck.choose(offered, request, options.seed) catch e {
    problem: named.Problem = if request.done.has(e.names) { :done } else { :not_offered }
    fail named.Refused { title: typed[e.names], problem }
  }

  if chosen.is_empty() { fail NoPuzzles {} }

  label = DeckLabel {
    coins: options.coins,
    seed: options.seed,
    size: chosen.size,
    moves: request.moves,
  }

  saved = pages.save_deck(folder, label, cards.draw_pages(chosen, options.seed))

  print_list(chosen)
  if chosen.size < request.size { Console.print("Found only {chosen.size} of {request.size}") }
  for names in saved { Console.print(names.saved_line()) }
}

fn print_list(all: [Puzzle]) {
  for i, puzzle in all {
    Console.print(titles.numbered_line(i + 1, puzzle.names(), cards.move_count(puzzle)))
  }
}

// `io.report` would escape a title's quotes and tabs, and it has to be shown as it was typed.
fn report_title(refused: named.Refused) -> u8 {
  io.print_error("coins: \"{refused.title}\" {refused.problem.message}")
  refused.problem.exit_code
}

fn main() -> u8 {
  options = cli.read<Options>("coins") catch e { return cli.report(e) }
  run(options) catch e {
    return match e {
      named.Refused(refused) => report_title(refused)
      else => io.report(1, "coins: {e}")
    }
  }

  0
}
