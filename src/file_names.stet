// The names that pages are saved under, and the "Saved" line that reports them.
//
// Done files are read by their "Saved" lines, and may come from earlier versions. So `saved_coins`
// and `after_saved_line` have to read any new form of name, and still read the old one.
import ./deck { MoveRange }
import ./shapes { CoinCount }

// These two are all that's read back. Every name begins with the first and the coin count, and has
// the second only at its end.
const prefix = "coins-"
const extension = ".svg"

const saved = "Saved "

// The files of a page of cards and of its page of answers.
pub data FileNames { cards: Text, answers: Text }

// What a deck's files are named for. The size is what it really has, and not what was asked for.
pub data DeckLabel { coins: CoinCount, seed: Int, size: Int, moves: MoveRange }

pub fn of_sheet(coins: CoinCount, seed: Int) -> FileNames { with_ending(stem(coins, seed), "") }

// Sets and pages are both numbered from 1.
pub fn of_deck_page(label: DeckLabel, set: Int, page: Int) -> FileNames {
  name = "{stem(label.coins, label.seed)}-deck-{label.size}-moves-{label.moves}"
  with_ending(if set == 1 { name } else { "{name}-set-{set}" }, "-{page.zero_pad(2)}")
}

fn stem(coins: CoinCount, seed: Int) -> Text { "{prefix}{coins}-seed-{seed}" }

fn with_ending(name: Str, ending: Str) -> FileNames {
  FileNames {
    cards: "{name}-cards{ending}{extension}",
    answers: "{name}-answers{ending}{extension}",
  }
}

pub fn FileNames.saved_line(self) -> Text { "{saved}{@cards} and {@answers}" }

// Reads the coin count from a line such as "Saved coins-6-seed-1-cards.svg and …".
pub fn saved_coins(line: [u8]) -> Int? {
  names = try line.strip_prefix(saved)
  (digits, some(_)) = (try names.strip_prefix(prefix)).cut('-') else return none
  Int.of(try digits.parse_digits(10))
}

// What follows the second name of a "Saved" line.
pub fn after_saved_line(line: [u8]) -> [u8]? {
  after_cards = try line.cut_bytes(extension).1
  after_cards.cut_bytes(extension).1
}
