import ./samples { shape }

expect normalized(shape("532 432 433")) == shape("000 001 100")
expect extent(shape("532 432 434")) == Cube { x: 2, y: 1, z: 3 }

test "bars, slabs and blocks are blocks, and a bent shape isn't" {
  expect is_block(block(each(1..4), each(1..4), each(1..4)))
  expect not is_block(shape("000 100 110"))
}

test "cubes are joined by faces, and not by edges or corners" {
  expect is_joined(shape("111 000 110 100"))
  expect not is_joined(shape(each("000 110", "000 111", "000 100 300 400", "")))
}

expect is_joined(shape("000 000"))
