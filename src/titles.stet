// Reads the titles that puzzles are asked for by, such as "Ring to Line".
import unicode
import ./deck { DeckSize }
import ./puzzles { Names }
import ./shapes { CoinCount, Shape }

pub table Problem | exit_code: u8 | message: Str {
  not_two_shapes  | 2             | `isn't two shapes of this coin count, joined by " to "`
  deck_is_full    | 2             | "is one more puzzle than the deck holds, so ask for a larger --deck"
  not_offered     | 1             | "isn't among the puzzles for this coin count and range of moves"
  done            | 1             | "is in the done file, so ask for it without --done"
}

pub data Refused { title: Text, problem: Problem }

// The puzzles that are named, each with its title as it was first typed.
pub fn read_all(typed: [Text], coins: CoinCount, size: DeckSize) -> Map<Names, Text> {
  claim if succeeds { result.size <= size }

  gallery = shapes.with_coins(coins)
  var named = Map<Names, Text>()
  for title in typed {
    names = names_in(title, gallery) else fail Refused { title, problem: :not_two_shapes }
    if named.has(names) { continue }
    if named.size == size { fail Refused { title, problem: :deck_is_full } }
    named[names] = title
  }

  named
}

fn names_in(title: Str, gallery: [Shape]) -> Names? {
  for start in gallery {
    for goal in gallery {
      if unicode.trim(title).equals_no_case_ascii("{start.name} to {goal.name}") {
        return Names { start: start.name, goal: goal.name }
      }
    }
  }

  none
}
