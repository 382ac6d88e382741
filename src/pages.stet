// Saves pages. A sheet replaces files of the same name, but a deck never does.
import io
import ./cards { Page }
import ./file_names { DeckLabel, FileNames }

// A file that a deck wants to save.
type PageFile { path: Path, svg: Str }

type Written = whole_set | name_was_taken

// The folder has to be there already.
pub fn save_sheet(folder: Path, names: FileNames, page: Page) {
  io.save("{folder}/{names.cards}", page.cards_svg)
  io.save("{folder}/{names.answers}", page.answers_svg)
}

// Saves the pages as the first set that has room for them all, and returns their names.
pub fn save_deck(folder: Path, label: DeckLabel, pages: [Page]) -> List<FileNames> {
  io.make_folders(folder)
  var set = 1
  loop {
    names = List.filled_by(pages.size, i => file_names.of_deck_page(label, set, i + 1))
    files = in_saving_order(folder, names, pages)
    if files.all(file => file.has_room()) {
      match write_set(files) {
        :whole_set => {
          io.sync(folder)  // A stopped run may have left a page whose name isn't durable yet.
          return names
        }
        :name_was_taken => {}  // Another run got there after we looked, so try the next set.
      }
    }

    set += 1
  }
}

// Runs that overlap need no lock, because they all write a set's files in this order. Where two
// decks first differ, only one gets the name, and all that the other has saved belongs to both.
fn in_saving_order(folder: Path, names: [FileNames], pages: [Page]) -> List<PageFile> {
  var files = List<PageFile>()
  for i, page in pages {
    files.push(PageFile { path: "{folder}/{names[i].cards}", svg: page.cards_svg })
    files.push(PageFile { path: "{folder}/{names[i].answers}", svg: page.answers_svg })
  }

  files
}

// Writes the files that are missing, in order, and stops at a name that something else has.
fn write_set(files: [PageFile]) -> Written {
  for file in files {
    io.save_new(file.path, file.svg) catch io.Error { reason: :exists, .. } {
      if not file.is_saved() { return :name_was_taken }
    }
  }

  :whole_set
}

fn PageFile.has_room(self) -> Bool { not io.exists(@path) or @is_saved() }

// A folder, a pipe, a link that can't be followed or a file that we may not read isn't the page.
fn PageFile.is_saved(self) -> Bool {
  {
    io.stat(@path) is some(stat)
      and stat.kind == :file
      and stat.size == @svg.size
      and io.read(@path) == @svg.bytes
  } catch io.Error { reason: :denied | :invalid, .. } {
    false
  }
}
