test "a path is straight in the open, and curves around a coin that's in the way" {
  path: List<Cell> = [Cell(-1, 0), Cell(0, 0), Cell(0, 1)]
  expect path_data(Move { path }, [Cell(1, 0)])
    == "M -1.000 0.000 L 0.000 0.000 A 1 1 0 0 0 0.500 0.866"
  expect path_data(Move { path: path.reversed() }, [Cell(1, 0)])
    == "M 0.500 0.866 A 1 1 0 0 1 0.000 0.000 L -1.000 0.000"
}

expect bounds([Cell(0, 0), Cell(2, 0)]) == Rect { x: -0.5, y: -0.5, width: 3.0, height: 1.0 }
