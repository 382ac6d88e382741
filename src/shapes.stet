// The recognizable shapes. They're drawn in shapes.txt, side by side under their names.
import ./grid { Cell }
import ./patterns { max_coins }

pub const min_coins = 4

pub type CoinCount = Int where min_coins <= it <= max_coins

pub data Shape { name: Text, coins: List<Cell> }
  where every i in 0..coins.size {
    every j in 0..i { coins[i] != coins[j] }
  }

const gallery: Str = embed "shapes.txt"
const all: List<Shape> = read_gallery(gallery)

fn read_gallery(text: Str) -> List<Shape> {
  lines = text.lines()
  shelves = lines.split_where(line => line.is_blank()).filter(shelf => not shelf.is_empty())
  shelves.flat_map(shelf => read_shelf(shelf))
}

fn read_shelf(shelf: [Str]) -> List<Shape> {
  lines = shelf.map(line => line.split('|').list())
  List.filled_by(lines[0].size, column => Shape {
    name: lines[0][column].trim(),
    coins: grid.from_picture(lines[1..].map(line => line[column])),
  })
}

pub fn with_coins(count: CoinCount) -> List<Shape> {
  all.filter(shape => shape.coins.size == count)
}
