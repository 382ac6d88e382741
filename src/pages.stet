// Saves a deck's pages beside those of other decks, without replacing any file.
import io
import ./cards { Page }
import ./file_names { DeckLabel, FileNames }

// Saves the pages as the first set that has room for them all, and returns their names.
//
// Runs that overlap need no lock, because they all add a set's files in the same order. Where two
// decks first differ, only one gets the name, and all that the other has saved belongs to both.
pub fn save(folder: Path, label: DeckLabel, pages: [Page]) -> List<FileNames> {
  io.make_folders(folder)
  var set = 1
  loop {
    names = List.filled_by(pages.size, i => file_names.of_deck_page(label, set, i + 1))
    if all_files(folder, names, pages, has_room) and all_files(folder, names, pages, add) {
      io.sync(folder)  // A run that was stopped may have left a page whose name isn't durable yet.
      return names
    }

    set += 1
  }
}

// Goes through a set's files in order, and stops at the first for which `f` is false.
fn all_files<E>(
  folder: Path,
  names: [FileNames],
  pages: [Page],
  f: fn(Path, Str) -> Bool fails E,
) -> Bool {
  for i, page in pages {
    if not f("{folder}/{names[i].cards}", page.cards_svg) { return false }
    if not f("{folder}/{names[i].answers}", page.answers_svg) { return false }
  }

  true
}

fn has_room(path: Path, svg: Str) -> Bool { not io.exists(path) or holds(path, svg) }

// Returns false if something else has taken the name.
fn add(path: Path, svg: Str) -> Bool {
  io.save_new(path, svg) catch io.Error { reason: :exists, .. } { return holds(path, svg) }
  true
}

// A folder, a pipe, a link that can't be followed or a file that we may not read isn't the page.
fn holds(path: Path, svg: Str) -> Bool {
  {
    io.stat(path) is some(stat)
      and stat.kind == :file
      and stat.size == svg.size
      and io.read(path) == svg.bytes
  } catch io.Error { reason: :denied | :invalid, .. } {
    false
  }
}
