import random
import ./cutter
import ./samples { shapes }
import ./solid

test "a piece stands only if its center is inside its footing" {
  expect stands(shapes("000"))
  expect stands(shapes("000 001 101"))
  expect stands(shapes("000, 200, 001 101 201"))
  expect not stands(shapes("000 001 101 201"))
  expect not stands(shapes("000, 001 101"))          // Its center is exactly over the edge.
  expect not stands(shapes("000, 001 101 011 111"))  // This one's is over a corner.
  expect not stands(shapes("001"))
}

test "a load on an overhang tips the piece below, until it's propped" {
  expect not stands(shapes("000 001 101, 102 103"))
  expect stands(shapes("000 001 101, 102 103, 100"))
}

test "a counterweight holds down a piece that would tip" {
  expect not stands(shapes("000 001 101 201, 002"))
  expect stands(shapes("000 001 101 201, 002 003 004"))
}

test "a piece still tips after a steady one is put beside it" {
  expect not stands(shapes("000 001 101 201, 010"))
}

test "a bridge can tip its pier with just a share of its weight" {
  piers = "000 100 001 101 201 301 302, 600 601 602"
  expect stands(shapes(piers))
  expect not stands(shapes("{piers}, 303 403 503 603"))
}

// Rounding errors would show here, since the two answers come from quite different arithmetic.
test "a large pile stands or falls the same wherever it is on the table" (seed: u32) {
  set_time_limit(120s)
  var rng = random.new(seed)
  sizes = ["5x5x5", "4x4x4", "3x3x13", "11x1x11", "2x2x31", "31x2x2"]
  pieces = cutter.cut(solid.parse(sizes[rng.below(sizes.size)]), 12, edit rng) else return
  pile = pieces[rng.below(8)..]
  moved =
    pile.reversed().map(piece => piece.map(cube => Cube { ..cube, x: 60 - cube.y, y: cube.x }))
  expect stands(pile) == stands(moved)
}
