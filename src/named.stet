// The puzzles that --with names, and why one may be refused.
import io
import ./deck { DeckSize, Request, Unavailable }
import ./puzzles { Names }
import ./shapes { CoinCount }
import ./titles

pub table Problem | exit_code: u8 | message: Str {
  not_two_shapes  | 2             | `isn't two shapes of this coin count, joined by " to "`
  deck_is_full    | 2             | "is one more puzzle than the deck holds, so ask for a larger --deck"
  not_offered     | 1             | "isn't among the puzzles for this coin count and range of moves"
  done            | 1             | "is in the done file, so ask for it without --done"
}

pub data Refused { title: Text, problem: Problem }

// The puzzles that are named, each with its title as it was first typed.
pub type TypedTitles = Map<Names, Text>

pub fn read_all(typed: [Text], coins: CoinCount, size: DeckSize) -> TypedTitles {
  claim if succeeds { result.size <= size }

  gallery = shapes.with_coins(coins)
  var named = Map<Names, Text>()
  for title in typed {
    names = titles.read_typed(title, gallery) else fail Refused { title, problem: :not_two_shapes }
    if named.has(names) { continue }
    if named.size == size { fail Refused { title, problem: :deck_is_full } }
    named[names] = title
  }

  named
}

// Says why a deck can't have one of the puzzles that were named.
pub fn refusal(unavailable: Unavailable, request: Request, typed: TypedTitles) -> Refused {
  problem: Problem = if request.done.has(unavailable.names) { :done } else { :not_offered }
  Refused { title: typed[unavailable.names], problem }
}

// Prints the message and returns the exit code. `io.report` would escape a title's quotes and tabs,
// and it has to be shown as it was typed.
pub fn Refused.report(self) -> u8 {
  io.print_error("coins: \"{@title}\" {@problem.message}")
  @problem.exit_code
}
