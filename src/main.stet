import cli
import io
import ./cards
import ./puzzles
import ./shapes { CoinCount }

// Makes four sliding coin puzzles, and saves their cards and answers as SVG.
data Options {
  coins: CoinCount,  // how many coins to play with, from 4 to 10
  seed: Int,         // any whole number, which decides the puzzles
  out: cli.File?,    // the folder to save in, if not this one
}

Options is cli.Cli { coins as "COINS", seed as "SEED", out as "-o --out FOLDER" }

fn run(options: Options) {
  folder: Path = options.out?.path() else "."
  io.make_folders(folder)

  sheet = puzzles.make(options.coins, options.seed)
  name = "coins-{options.coins}-seed-{options.seed}"
  io.save("{folder}/{name}-cards.svg", cards.puzzle_sheet(sheet, options.seed))
  io.save("{folder}/{name}-answers.svg", cards.answer_sheet(sheet, options.seed))

  for i, puzzle in sheet {
    Console.print("{i + 1}. {cards.title(puzzle)} in {cards.move_count(puzzle)}")
  }

  Console.print("Saved {name}-cards.svg and {name}-answers.svg")
}

fn main() -> u8 {
  options = cli.read<Options>("coins") catch e { return cli.report(e) }
  run(options) catch e { return io.report(1, "coins: {e}") }
  0
}
