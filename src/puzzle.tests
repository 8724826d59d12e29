import ./samples { shape, shapes }

fn from_above(text: Str) -> List<Step> { shapes(text).map(cubes => Step { cubes, from: :up }) }

fn small_cube() -> Solid { solid.parse("2x2x2") }

test "a sound design is accepted" {
  steps = from_above("000 100 010 110 001, 101 011 111")
  expect Puzzle(small_cube(), steps).steps == steps
}

test "a gap, an overlap or a cube that sticks out is refused" {
  second = each("101 111", "101 011 111 001", "101 011 111 112", "101 111 112")
  expect Puzzle(small_cube(), from_above("000 100 010 110 001, {second}")) fails Flaw.bad_fill
}

test "a piece that can't be glued is refused" {
  expect Puzzle(small_cube(), from_above("000 100 010 110 001 111, 101 011")) fails Flaw.loose_cubes
}

test "a piece that's left in the air, comes from below or hits another is refused" {
  base = Step { cubes: shape("000 100 010 110 001"), from: :up }
  lid = Step { cubes: shape("101 011 111"), from: :up }
  steps =
    each([lid, base], [Step { ..base, from: :down }, lid], [base, Step { ..lid, from: :left }])
  expect Puzzle(small_cube(), steps) fails Flaw.cannot_assemble
}

test "pieces that fit in a second way are refused" {
  // The single cube can go at either end of the bar, or between the other two.
  steps = from_above("000, 100 200, 300 400 500")
  expect Puzzle(solid.parse("6x1x1"), steps) fails Flaw.several_ways
}

test "a mirror image of the answer is a second way" {
  // The solid is a corner with two long arms, and the short piece can be either of them.
  steps = from_above("001 000 010 020, 100 200")
  target = Solid(placed_by(steps))
  expect ways.count(target, pieces_of(steps), 99) == 2
  expect Puzzle(target, steps) fails Flaw.several_ways
}
