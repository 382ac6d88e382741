fn gallery_of(names: [Text]) -> List<Shape> { names.map(name => Shape { name, coins: [] }) }

// With so few words, names often begin with one another, and have a title's own words in them.
table Word | spelling: Str {
  line     | "Line"
  sand     | "sand"
  inside   | "in"
  toward   | "to"
}

type Name = List<Word> where 1 <= it.size <= 4
type Gallery = List<Name> where it.size <= 8

test "any two shapes are read from their title, whatever its capitals and the blanks around it" {
  gallery = shapes.with_coins(each(4..=10))
  for start in gallery {
    for goal in gallery {
      title = "{start.name} to {goal.name}"
      for typed in [title, " \t{title.upper_ascii()}\u{a0}\r\n"] {
        expect read_typed(typed, gallery) == Names { start: start.name, goal: goal.name }
      }
    }
  }
}

test "every pair of shapes is read back from its numbered line" {
  gallery = shapes.with_coins(each(4..=10))
  for start in gallery {
    for goal in gallery {
      expect read_numbered_line("1. {start.name} to {goal.name} in 3 moves", gallery)
        == Names { start: start.name, goal: goal.name }
    }
  }
}

test "a goal whose name begins with another's is read whole" {
  gallery = gallery_of(["Line", "Bowl", "Line in sand"])
  for goal in gallery {
    expect read_numbered_line("1. Bowl to {goal.name} in 3 moves", gallery)
      == Names { start: "Bowl", goal: goal.name }
  }
}

// Of two puzzles that have the very same title, only one can be read back.
test "whatever the shapes are called, a title is read back as itself" (names: Gallery) {
  gallery = gallery_of(names.map(name => name.map(word => word.spelling).join(" ")))
  for start in gallery {
    for goal in gallery {
      title = "{start.name} to {goal.name}"
      for line in ["1. {title}", "1. {title} in 3 moves"] {
        found = read_numbered_line(line, gallery) else panic("it wasn't read")
        expect "{found.start} to {found.goal}" == title and found.start.size >= start.name.size
      }
    }
  }
}

test "where two puzzles share a title, --with takes the first and a done line the longer start" {
  gallery = gallery_of(["Line", "Line to sand", "sand to Bowl", "Bowl"])
  title = "Line to sand to Bowl"
  expect read_typed(title, gallery) == Names { start: "Line", goal: "sand to Bowl" }
  expect read_numbered_line("1. {title}", gallery) == Names { start: "Line to sand", goal: "Bowl" }
}

test "only a typed title may have blanks around it, and only a numbered one its moves" {
  gallery = shapes.with_coins(4)
  padded = each(" Boot to Line", "\u{a0}Boot to Line", "Boot to Line\u{a0}")
  expect read_typed(padded, gallery) is not none
  expect read_numbered_line("1. {padded}", gallery) is none

  expect read_typed("Boot to Line in 3 moves", gallery) is none
  expect read_numbered_line("1. Boot to Line in 3 moves", gallery) is not none
}
