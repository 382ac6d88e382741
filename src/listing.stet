// Prints what a run made. done.stet reads it back, when it's kept as a done file.
import ./cards
import ./file_names { FileNames }
import ./puzzles { Puzzle }
import ./titles

pub fn print(chosen: [Puzzle], asked_for: Int, saved: [FileNames]) {
  for i, puzzle in chosen {
    Console.print(titles.numbered_line(i + 1, puzzle.names(), cards.move_count(puzzle)))
  }

  if chosen.size < asked_for { Console.print("Found only {chosen.size} of {asked_for}") }
  for names in saved { Console.print(names.saved_line()) }
}
