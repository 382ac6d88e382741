// A puzzle's title, such as "Ring to Line": how it's written, and the two ways that it's read.
//
// Both readers ignore the capitals A to Z, and need the blanks inside a title to be exact. They're
// meant to differ in three ways:
//
//                            `read_typed`, for --with        `read_numbered_line`, for done files
//   Blanks around it         Any Unicode ones are trimmed    None, once done.stet has trimmed the
//                                                            ASCII ones around the whole line
//   After the goal's name    Nothing                         Nothing, or " in " and anything
//   If several puzzles fit   The first in shapes.txt wins    The longest title wins, and then the
//                                                            longest start
import unicode
import ./puzzles { Names }
import ./shapes { Shape }

const after_number = ". "
const between_names = " to "
const before_moves = " in "

pub fn of(names: Names) -> Text { "{names.start}{between_names}{names.goal}" }

// A line of a run's list, such as "2. Boot to Line in 3 moves".
pub fn numbered_line(number: Int, names: Names, move_count: Str) -> Text {
  "{number}{after_number}{of(names)}{before_moves}{move_count}"
}

pub fn read_typed(title: Str, gallery: [Shape]) -> Names? {
  readings(unicode.trim(title), gallery, rest => rest.is_empty()).first()
}

// Only the names matter, and not the number or the moves.
pub fn read_numbered_line(line: [u8], gallery: [Shape]) -> Names? {
  (number, some(text)) = line.cut_bytes(after_number) else return none
  if number.is_empty() or not number.all(byte => byte.is_digit()) { return none }

  // "Bowl to Line in sand" also fits a goal that's called "Line".
  fitting =
    readings(text, gallery, rest => rest.is_empty() or after(before_moves, rest) is not none)
  fitting.max_by(names => (names.start.size + names.goal.size, names.start.size))
}

// Each pair of shapes whose title begins the text and leaves a rest that `may_follow` accepts, in
// the gallery's order.
fn readings(text: [u8], gallery: [Shape], may_follow: fn([u8]) -> Bool) -> List<Names> {
  var found = List<Names>()
  for start in gallery {
    after_start = after(start.name, text) else continue
    from_goal = after(between_names, after_start) else continue
    for goal in gallery {
      if after(goal.name, from_goal) is some(rest) and may_follow(rest) {
        found.push(Names { start: start.name, goal: goal.name })
      }
    }
  }

  found
}

// What follows `words`, if the text begins with them in any capitals.
fn after(words: Str, text: [u8]) -> [u8]? {
  if text.starts_with_no_case_ascii(words) { text[words.size..] } else { none }
}
