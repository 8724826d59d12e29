import ./samples { shape }

expect grid.extent(parse("4x3x2").cubes) == Cube { x: 4, y: 3, z: 2 }
expect parse("5x5x5").cubes.size == 125
expect Solid(shape("000 110")) fails Problem.not_joined

test "a size that's malformed, empty or too large is refused" {
  expect parse(each("", "3", "3x3", "3x3x3x3", "3xx3", "-3x3x3", "3x3x3 ")) fails Problem.unknown
  expect parse("3x0x3") fails Problem.empty
  expect parse(each("6x7x3", "126x1x1", "99999999999999999999x2x2")) fails Problem.too_large
}

test "only rotations count as symmetries" {
  expect parse("3x3x3").symmetries().size == 24
  expect parse("3x3x2").symmetries().size == 8
  expect parse("4x3x2").symmetries().size == 4
  expect Solid(shape("000 100 200 210")).symmetries() == [[0, 1, 2, 3]]
}

expect Named.all.map(named => parse(named.name).cubes.size) == [35, 30, 28, 32, 36]

test "a plan is read from the bottom up, with its last row at the front" {
  plan = each(".#\n##\n\n.#\n..", "\n.#  \r\n##\r\n\r\n\r\n.#\r\n.\r\n", "..#\n.##\n\n..#\n...")
  expect parse_plan(plan).cubes == shape("000 100 110 111")
}

test "a plan that's damaged, empty, split or too large is refused" {
  expect parse_plan(each("#x", "# #", " #")) fails Problem.bad_mark
  expect parse_plan("#\n#\n\n#") fails Problem.uneven_layers
  expect parse_plan(each("", "..\n..")) fails Problem.empty
  expect parse_plan(each("#.#", "#\n\n.\n\n#")) fails Problem.not_joined
  expect parse_plan("#".repeat(126)) fails Problem.too_large
}
