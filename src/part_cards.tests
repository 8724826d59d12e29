import ./solid

// A piece's width, depth and height add up to at most two more than its number of cubes.
test "no piece sprawls so far that its plan has no size" {
  sides = solid.max_cubes + 2
  for x in 1..sides - 1 {
    for y in 1..sides - x {
      size = Cube { x, y, z: sides - x - y }
      per_row = layers.best_per_row(size, plan_width, plan_height)
      expect percent_for_plan(size, per_row) >= 1
    }
  }
}
