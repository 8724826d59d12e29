// Proposes cuts. Nothing here has to be right, since a cut is checked before it becomes a puzzle.
import random { Rng }
import ./grid { Cube, Direction }
import ./sliding
import ./solid { Solid }
import ./turns

// Anything smaller is a plain bar.
pub const min_piece_cubes = 3

pub type PieceSize = Int where it >= min_piece_cubes

const tries_per_piece = 20

// Anything larger leaves too few cubes for the other pieces.
pub fn max_piece_cubes(target: Solid, piece_count: Int) -> Int {
  target.cubes.size - (piece_count - 1) * min_piece_cubes
}

// Cuts the solid into irregular pieces of different shapes, or returns none at a dead end. Few
// random divisions can be taken apart, so this carves off one piece at a time, each of which could
// be pulled straight out of what's left. With a `last_size`, the first one out has that many cubes,
// since it's the likeliest to go in last.
pub fn cut(
  target: Solid,
  piece_count: Int,
  edit rng: Rng,
  last_size: PieceSize? = none,
) -> List<List<Cube>>? {
  require piece_count >= 1 and piece_count * min_piece_cubes <= target.cubes.size
  require if last_size is some(size) {
    piece_count >= 2 and size <= max_piece_cubes(target, piece_count)
  }

  var pieces = List<List<Cube>>(), rest = target.cubes
  for size in sizes_to_carve(target.cubes.size, piece_count, last_size, edit rng) {
    piece = try carve(rest, size, pieces, edit rng)
    rest = without(rest, piece)
    pieces.push(piece)
  }

  if not is_interesting(rest, pieces) { return none }
  pieces.push(rest)
  pieces
}

// One share is left out, for the piece that remains when the others have been carved off.
fn sizes_to_carve(cube_count: Int, piece_count: Int, last_size: Int?, edit rng: Rng) -> List<Int> {
  size = last_size else return sizes(cube_count, piece_count, edit rng)[1..]
  [size] + sizes(cube_count - size, piece_count - 1, edit rng)[1..]
}

// Shares out the cubes evenly, and then passes a few between pieces for variety.
fn sizes(cube_count: Int, piece_count: Int, edit rng: Rng) -> List<Int> {
  var shares = List.filled_by(piece_count, index => (cube_count + index) / piece_count)
  smallest = max(min_piece_cubes, cube_count / piece_count - 1)
  for _ in 0..rng.below(piece_count + 1) {
    giver = rng.below(piece_count)
    if shares[giver] <= smallest { continue }
    shares[giver] -= 1
    shares[rng.below(piece_count)] += 1
  }

  rng.shuffle(edit shares)
  shares
}

fn without(cubes: [Cube], piece: [Cube]) -> List<Cube> { cubes.filter(cube => not piece.has(cube)) }

fn is_interesting(piece: [Cube], others: [List<Cube>]) -> Bool {
  not grid.is_block(piece) and not others.any(other => turns.is_same_shape(piece, other))
}

fn carve(stock: [Cube], size: Int, carved: [List<Cube>], edit rng: Rng) -> List<Cube>? {
  exits = Direction.all.filter(side => side != :down)
  for _ in 0..tries_per_piece {
    exit = exits[rng.below(exits.size)]
    piece = grow(stock, size, exit, edit rng) else continue
    if grid.is_joined(without(stock, piece)) and is_interesting(piece, carved) { return piece }
  }

  none
}

// Grows a piece a cube at a time, keeping its path toward `exit` clear.
fn grow(stock: [Cube], size: Int, exit: Direction, edit rng: Rng) -> List<Cube>? {
  var piece = List<Cube>(), rest = copy stock
  while piece.size < size {
    pick = try rng.weighted(rest.map(cube => appeal(cube, piece, rest, exit)))
    piece.push(rest.swap_remove(pick))
  }

  piece
}

// How likely a cube is to be the next one in the piece.
fn appeal(cube: Cube, piece: [Cube], rest: [Cube], exit: Direction) -> F64 {
  joints = neighbor_count(cube, piece)
  if joints == 0 and not piece.is_empty() { return 0.0 }
  if rest.any(other => other != cube and sliding.is_in_way(cube, exit, other)) { return 0.0 }

  // Starting at a corner or a spur leaves a compact remainder, which can be carved in its turn.
  if piece.is_empty() { return 0.25.powi(neighbor_count(cube, rest)) }

  // Arms and hooks are more fun than lumps, and reaching inward keeps a piece from being flat.
  branching = if joints == 1 { 1.0 } else { 0.2 }
  if piece.has(cube.moved(exit)) { branching * 2.0 } else { branching }
}

fn neighbor_count(cube: Cube, cubes: [Cube]) -> Int {
  Direction.all.count(side => cubes.has(cube.moved(side)))
}
