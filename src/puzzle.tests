import ./samples { shape, shapes }

fn from_above(text: Str) -> List<Step> { shapes(text).map(cubes => Step { cubes, from: :up }) }

fn small_cube() -> Solid { solid.parse("2x2x2") }

test "a sound design is accepted" {
  steps = from_above("000 100 010 110 001, 101 011 111")
  expect Puzzle(small_cube(), steps).steps == steps
}

test "a gap, an overlap or a cube that sticks out is refused" {
  second = each("101 111", "101 011 111 001", "101 011 111 112", "101 111 112")
  expect Puzzle(small_cube(), from_above("000 100 010 110 001, {second}")) fails Flaw.bad_fill
}

test "a piece that can't be glued is refused" {
  expect Puzzle(small_cube(), from_above("000 100 010 110 001 111, 101 011")) fails Flaw.not_joined
}

test "a piece that's left in the air, comes from below or hits another is refused" {
  base = Step { cubes: shape("000 100 010 110 001"), from: :up }
  lid = Step { cubes: shape("101 011 111"), from: :up }
  steps =
    each([lid, base], [Step { ..base, from: :down }, lid], [base, Step { ..lid, from: :left }])
  expect Puzzle(small_cube(), steps) fails Flaw.cannot_assemble
}

test "a piece that touches no earlier one is refused" {
  [left, middle, right] =
    from_above("000 010 100, 110 210 200 300, 310 410 400 500 510") else panic("there are three")
  expect Puzzle(solid.parse("6x2x1"), [left, right, middle]) fails Flaw.cannot_assemble
}

test "a single cube, a bar or a slab is refused, first or last" {
  cut = each(
    "000 100 010 110 001 101 011, 111",
    "000 100 010 110 001 101, 011 111",
    "000 100, 010 110 001 101 011 111",
    "000 100 010 110, 001 101 011 111",
  )
  expect Puzzle(small_cube(), from_above(cut)) fails Flaw.plain_piece
}

test "two pieces of one shape are refused, though they fit in just one way" {
  steps = from_above("000 100 010 001, 110 101 011 111")
  expect ways.count(small_cube(), pieces_of(steps), 2) == 1
  expect Puzzle(small_cube(), steps) fails Flaw.twin_pieces
}

test "two pieces may be mirror images" {
  steps = from_above("000 100 110 111, 200 210 310 311")
  expect turns.is_same_shape(samples.mirrored(steps[0].cubes), steps[1].cubes)
  expect Puzzle(Solid(placed_by(steps)), steps) succeeds
}

test "pieces that fit in a second way are refused" {
  // The first two make a slab, which can be turned end for end.
  steps = from_above("000 010 100, 110 200 210 300 310, 400 410 500 600, 510 610 700 710 800 810")
  expect Puzzle(solid.parse("9x2x1"), steps) fails Flaw.several_ways
}

type Stopped {}

test "a count that's stopped at any point gives no verdict, even between its first and second way" {
  target = solid.parse("9x2x1")
  steps = from_above("000 010 100, 110 200 210 300 310, 400 410 500 600, 510 610 700 710 800 810")
  var total = 0
  expect Puzzle(target, steps, () => { total += 1 }) fails Flaw.several_ways
  expect total > steps.size + 1

  for allowed in 0..total {
    var calls = 0
    expect Puzzle(target, steps, () => {
      calls += 1
      if calls > allowed { fail Stopped {} }
    }) fails Stopped {}

    expect calls == allowed + 1
  }
}

test "a mirror image of the answer is a second way" {
  // The solid is a corner with two hooked arms, and the short piece can be either of them.
  steps = from_above("001 000 010 020 021, 100 200 201")
  target = Solid(placed_by(steps))
  expect ways.count(target, pieces_of(steps), 99) == 2
  expect Puzzle(target, steps) fails Flaw.several_ways
}
