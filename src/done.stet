// Reads which puzzles are done, from what earlier runs printed.
import io
import streams
import system
import ./file_names
import ./puzzles { Names }
import ./shapes { CoinCount, Shape }
import ./titles

type HasZeroByte { file: Text }

HasZeroByte is Shown {
  fn text(self) -> LogLine { "{@file} has a zero byte, so save it as UTF-8" }
}

// The puzzles of this coin count that any of the files lists. Each file is read by itself, so one's
// "Saved" line can't claim another's puzzles.
pub fn read_all(files: [Path], coins: CoinCount) -> Set<Names> {
  var names = Set<Names>()
  for file in files { names.add_all(read_file(file, coins)) }
  names
}

fn read_file(path: Path, coins: CoinCount) -> Set<Names> {
  var file = io.reader(path), lines = streams.LineReader.new(system.no_limit)
  var list = DoneList(coins)
  while lines.next(() => next_chunk(edit file)) { list.add_line(lines.line()) }
  list.names()
}

// Zero bytes are looked for as they're read, since a file of them may have no end to its first
// line.
fn next_chunk(edit file: io.Reader) -> List<u8>? {
  chunk = try file.next()
  if chunk.find(0) is not none { fail HasZeroByte { file: file.name } }
  chunk
}

// It keeps only the names of real shapes, so a long file takes no more memory than a short one.
type DoneList {
  coins: CoinCount,
  gallery: List<Shape>,
  done: Set<Names> = Set(),
  waiting: Set<Names> = Set(),  // The next "Saved" line will say which coin count these belong to.
}

fn DoneList.new(coins: CoinCount) -> DoneList {
  DoneList { coins, gallery: shapes.with_coins(coins) }
}

fn DoneList.add_line(edit self, line: [u8]) {
  var rest = trimmed(line)
  while file_names.saved_coins(rest) is some(coins) {
    if coins == @coins { @done.add_all(@waiting) }
    @waiting.clear()

    // If its newline was lost, the next line follows its file names.
    rest = trimmed(file_names.after_saved_line(rest) else return)
  }

  if titles.read_numbered_line(rest, @gallery) is some(names) { @waiting.add(names) }
}

// The lines that no "Saved" line follows belong to this run's coin count.
fn DoneList.names(self) -> Set<Names> { @done.union(@waiting) }

// Drops the ASCII blanks around a line, and any byte order mark from when it began a file.
fn trimmed(line: [u8]) -> [u8] { (line.trim().strip_prefix("\u{feff}") else line).trim() }
