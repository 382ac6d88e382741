import ./patterns { Pattern }

pub fn shape_called(count: CoinCount, name: Str) -> Shape {
  with_coins(count).first_where(shape => shape.name == name) else panic("no such shape")
}

expect all[1] == Shape { name: "Boot", coins: [Cell(2, 0), Cell(0, 1), Cell(1, 1), Cell(2, 1)] }

test "no two shapes of one size share a name or a pattern" {
  shapes = with_coins(each(4..=10))
  expect shapes.size >= 7
  expect Set.of(shapes.map(shape => shape.name.lower_ascii())).size == shapes.size
  expect Set.of(shapes.map(shape => Pattern.of(shape.coins))).size == shapes.size
}

test "each shape is in one piece, and has a size that can be asked for" {
  for shape in all {
    var joined = copy shape.coins[..1]
    for _ in shape.coins {
      joined = shape.coins.filter(coin => joined.any(other => coin == other or coin.touches(other)))
    }

    expect joined == shape.coins and 4 <= joined.size <= 10
  }
}

test "a blank line after the last drawing is ignored" { expect read_gallery("{gallery}\n") == all }

table Blank | line: Str {
  empty     | "\n"
  spaces    | "  \n"
  tab       | "\t\n"
  windows   | "\r\n"
}

type Blanks = List<Blank> where it.size > 0

test "any blank lines may come before, between and after the drawings" (
  before: List<Blank>,
  between: Blanks,
  after: List<Blank>,
) {
  [top, middle, bottom] = [before, between, after].map(gap => gap.map(blank => blank.line).join(""))
    else panic("there are three")
  expect read_gallery("{top}Dot | Pair\no   | o o\n{middle}Slope\no\n o\n{bottom}") == [
    Shape { name: "Dot", coins: [Cell(0, 0)] },
    Shape { name: "Pair", coins: [Cell(0, 0), Cell(1, 0)] },
    Shape { name: "Slope", coins: [Cell(0, 0), Cell(0, 1)] },
  ]
}
