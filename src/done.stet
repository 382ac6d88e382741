// Reads which puzzles are done, from what earlier runs printed.
import ./puzzles { Names }
import ./shapes { CoinCount, Shape }

// It keeps only the names of real shapes, so a long file takes no more memory than a short one.
pub type DoneList {
  coins: CoinCount,
  gallery: List<Shape>,
  done: Set<Names> = Set(),
  waiting: Set<Names> = Set(),  // The next "Saved" line will say which coin count these belong to.
}

pub fn DoneList.new(coins: CoinCount) -> DoneList {
  DoneList { coins, gallery: shapes.with_coins(coins) }
}

pub fn DoneList.add_line(edit self, line: [u8]) {
  if listed_names(line.trim(), @gallery) is some(names) {
    @waiting.add(names)
  } else if saved_coins(line.trim()) is some(coins) {
    if coins == @coins { @done.add_all(@waiting) }
    @waiting.clear()
  }
}

// The lines that no "Saved" line follows belong to this run's coin count.
pub fn DoneList.names(self) -> Set<Names> { @done.union(@waiting) }

// Reads a line such as "2. Boot to Line in 3 moves". Only its names matter.
fn listed_names(line: [u8], gallery: [Shape]) -> Names? {
  (number, some(title)) = line.cut_bytes(". ") else return none
  if number.is_empty() or not number.all(byte => byte.is_digit()) { return none }

  for start in gallery {
    rest = title.strip_prefix("{start.name} to ") else continue
    for goal in gallery {
      if rest.strip_prefix(goal.name) is some(end) and (end.is_empty() or end.starts_with(" in ")) {
        return Names { start: start.name, goal: goal.name }
      }
    }
  }

  none
}

// Reads the coin count from a line such as "Saved coins-6-seed-1-cards.svg and …".
fn saved_coins(line: [u8]) -> Int? {
  (digits, some(_)) = (try line.strip_prefix("Saved coins-")).cut('-') else return none
  Int.of(try digits.parse_digits(10))
}
