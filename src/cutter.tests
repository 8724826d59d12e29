type PieceCount = Int where 2 <= it <= 6

test "a cut shares out the solid among joined, irregular pieces that all differ" (
  seed: u32,
  piece_count: PieceCount,
) {
  target = solid.parse("4x3x3")
  var rng = random.new(seed)
  pieces = cut(target, piece_count, edit rng) else return
  expect pieces.size == piece_count
  expect pieces.flat_map(piece => copy piece).sorted() == target.cubes
  for index, piece in pieces {
    expect grid.is_joined(piece) and not grid.is_block(piece)
    expect not pieces[..index].any(other => turns.is_same_shape(piece, other))
  }
}

type LastSize = Int where 3 <= it <= 16

test "the first piece out has the size that's asked for, and the others share the rest" (
  seed: u32,
  piece_count: PieceCount,
  last_size: LastSize,
) {
  target = solid.parse("4x3x3")
  var rng = random.new(seed)
  pieces = cut(target, piece_count, edit rng, last_size) else return
  expect pieces.size == piece_count and pieces[0].size == last_size
  expect pieces.flat_map(piece => copy piece).sorted() == target.cubes

  even_share = (36 - last_size) / (piece_count - 1)
  expect pieces[1..].all(piece => piece.size >= even_share - 1)
}

test "most tries at a cube give a cut" {
  last_size: PieceSize? = each(none, 3, 4, 7)
  var rng = random.new(1), cuts = 0
  for _ in 0..100 {
    if cut(solid.parse("3x3x3"), 5, edit rng, last_size) is not none { cuts += 1 }
  }

  expect cuts > 50
}

test "a bar has no irregular pieces" (seed: u32) {
  var rng = random.new(seed)
  expect cut(solid.parse("9x1x1"), 2, edit rng) is none
}
