test "layers go on in a new row when one is full" {
  drawn = draw(grid.block(2, 1, 3), Paint { fill: "tan", edge: "brown" }, per_row: 2)
  expect drawn.svg.text().contains("translate({each("0 0", "46 0", "0 47")})")
  expect drawn.bounds == Bounds { left: 0, top: 0, right: 76, bottom: 78 }
}

expect [29, 30, 75, 76].map(width => per_row_within(grid.block(2, 1, 3), width)) == [1, 1, 1, 2]
expect [30, 31, 77, 78].map(height => rows_within(grid.block(2, 1, 3), height)) == [0, 1, 1, 2]

test "later layers start at the top left, and keep their names" {
  drawn = draw_some(grid.block(2, 1, 5), Paint { fill: "tan", edge: "brown" }, 2, from: 3, to: 4)
  expect drawn.svg.text().contains(each("translate(0 0)", ">+3<"))
  expect drawn.bounds == Bounds { left: 0, top: 0, right: 30, bottom: 31 }
}

test "layers take more rows only if that makes them larger" {
  size = Cube { x: 10, y: 2, z: 6 }
  expect [100, 284, 980].map(width => best_per_row(size, width, 88)) == [2, 3, 6]
  expect best_per_row(size, 2000, 2000) == 6
}
