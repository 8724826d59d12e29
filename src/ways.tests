import random
import ./samples { mirrored, screw, shape, shapes }

fn count_all(size: Str, pieces: [List<Cube>]) -> Int { count(solid.parse(size), pieces, 100_000) }

fn soma() -> List<List<Cube>> {
  flat = shapes("000 100 010, 000 100 200 010, 000 100 200 110, 000 100 110 210")
  flat + [shape("000 100 010 001"), screw(), mirrored(screw())]
}

// The published counts treat a way and its mirror image as one, so ours are twice as large.
test "the Soma cube has 240 ways, and their mirror images" {
  expect count_all("3x3x3", soma()) == 480
}

test "the diabolical cube has 13 ways, and their mirror images" {
  small = shapes("000 100, 000 100 010, 000 100 010 110, 000 100 200 010 210")
  large = shapes("000 100 200 010 110 020, 000 100 200 010 110 020 120")
  expect count_all("3x3x3", small + large) == 26
}

// These two have no separate mirror images, since a rotation gives the same result.
test "the Slothouber-Graatsma puzzle has one way, though its pieces can be swapped" {
  expect count_all("3x3x3", List.filled(6, grid.block(2, 2, 1)) + shapes("000, 000, 000")) == 1
}

test "the twelve pentominoes fill a 3 by 20 tray in two ways" {
  pentominoes = shapes(
    "010 110 120 220 100, 000 100 200 300 400, 000 100 200 300 010, 000 100 200 210 310"
  )
    + shapes("000 100 010 110 020, 000 100 200 110 120, 000 100 200 010 210, 000 100 200 010 020")
    + shapes("000 100 110 210 220, 100 010 110 210 120, 000 100 200 300 110, 000 100 110 120 220")
  expect count_all("20x3x1", pentominoes) == 2
}

test "a piece is never mirrored to make it fit" {
  expect count(Solid(screw()), [screw()], 2) == 1
  expect count(Solid(screw()), [mirrored(screw())], 2) == 0
  expect count_all("2x2x2", [screw(), screw()]) == 1
  expect count_all("2x2x2", [screw(), mirrored(screw())]) == 0
}

test "pieces with too few or too many cubes have no way" {
  expect count_all("2x2x2", [screw()]) == 0
  expect count_all("2x2x2", [screw(), screw(), shape("000")]) == 0
}

expect count(solid.parse("3x3x3"), soma(), 2) == 2

test "any of three bars can be the middle of a longer one" {
  expect count_all("6x1x1", shapes("000, 100 200, 300 400 500")) == 3
}

test "a short bar can be either long arm of a corner" {
  pieces = shapes("001 000 010 020, 100 200")
  expect count(Solid(pieces[0] + pieces[1]), pieces, 99) == 2
}

test "a solid of more than 64 cubes is counted too" {
  // The thin slab is either in the middle or on the outside.
  slabs = [grid.block(5, 5, 2), grid.block(5, 5, 1), grid.block(5, 5, 2)]
  expect count_all("5x5x5", slabs) == 2
}

// The rest is a plain model, which has its own rotations and takes no shortcuts.
type Division = List<List<Cube>>

// Shifts a division to the origin, and sorts it.
fn model_tidy(parts: Division) -> Division {
  low = grid.low_corner(parts.flat_map(part => copy part))
  parts.map(part => part.map(cube => cube.minus(low)).sorted()).sorted()
}

// Returns everything that repeated quarter turns about two axes can reach.
fn model_rotations(parts: Division) -> List<Division> {
  var reached: List<Division> = [model_tidy(parts)], next = 0
  while next < reached.size {
    spun = reached[next].map(part => part.map(c => Cube { x: -c.y, y: c.x, z: c.z }))
    rolled = reached[next].map(part => part.map(c => Cube { x: c.x, y: -c.z, z: c.y }))
    reached.push_unique(model_tidy(spun))
    reached.push_unique(model_tidy(rolled))
    next += 1
  }

  reached
}

fn model_fill(empty: [Cube], poses: [List<Division>], placed: Division, edit found: Set<Division>) {
  if poses.is_empty() {
    found.add(model_rotations(placed).min() else panic("there's at least one"))
    return
  }

  for pose in poses[0] {
    for anchor in empty {
      cubes = pose[0].map(cube => cube.minus(pose[0][0]).plus(anchor))
      if cubes.all(cube => empty.has(cube)) {
        model_fill(
          empty.filter(cube => not cubes.has(cube)),
          poses[1..],
          placed + [cubes],
          edit found,
        )
      }
    }
  }
}

// Grows pieces of any size from random cubes, so that twins, bars and single cubes all turn up.
fn random_division(cubes: [Cube], piece_count: Int, edit rng: random.Rng) -> Division {
  var parts: Division = rng.sample(cubes, piece_count).map(cube => [cube])
  var loose = cubes.filter(cube => not parts.any(part => part.has(cube)))
  while not loose.is_empty() {
    at = rng.below(loose.size)
    edit part = parts[rng.below(parts.size)]
    if grid.is_joined(part + [loose[at]]) { part.push(loose.swap_remove(at)) }
  }

  parts
}

type PieceCount = Int where 1 <= it <= 4

test "the count matches a plain model's" (seed: u32, piece_count: PieceCount, has_notch: Bool) {
  set_time_limit(120s)
  var rng = random.new(seed)
  var cubes = grid.block(rng.between(2, 3), 2, 2)
  if has_notch { _ = cubes.remove(rng.below(cubes.size)) }
  var pieces = random_division(cubes, piece_count, edit rng)
  if rng.chance(0.25) { pieces[0] = mirrored(pieces[0]) }

  var found = Set<Division>()
  model_fill(cubes, pieces.map(piece => model_rotations([piece])), [], edit found)
  expect count(Solid(cubes), pieces, 100_000) == found.size
}

// A large cut seldom has a second way, so this makes a pocket of small pieces that often has one.
fn cut_with_pocket(cubes: [Cube], corner: Cube, edit rng: random.Rng) -> Division {
  pocket = grid.block(2, 2, 3).map(cube => cube.plus(corner))
  rest = cubes.filter(cube => not pocket.has(cube))
  random_division(rest, rng.between(1, 3), edit rng) + random_division(pocket, 3, edit rng)
}

// Returns the number of ways, after checking that the model agrees whichever piece comes first.
fn checked_count(cubes: [Cube], pieces: Division, edit rng: random.Rng) -> Int {
  // The model is only quick enough if it starts with the largest piece.
  poses = pieces.sorted_by(piece => -piece.size).map(piece => model_rotations([piece]))
  var found = Set<Division>(), shuffled = copy pieces
  model_fill(cubes, poses, [], edit found)

  rng.shuffle(edit shuffled)
  expect count(Solid(cubes), shuffled, 100_000) == found.size
  expect count(Solid(cubes), shuffled, 2) == min(found.size, 2)
  found.size
}

test "the count matches the model's on solids of 64 to 125 cubes" (seed: u32) {
  set_time_limit(120s)
  var rng = random.new(seed)
  (width, depth, height) = (rng.between(4, 5), rng.between(4, 5), rng.between(4, 5))
  cubes = grid.block(width, depth, height)
  corner = Cube { x: rng.below(width - 1), y: rng.below(depth - 1), z: rng.below(height - 2) }
  pieces = cut_with_pocket(cubes, corner, edit rng)
  expect checked_count(cubes, pieces, edit rng) >= 1
}

test "a second way is found in either word of a mask, or across both" {
  cubes = grid.block(5, 5, 5)
  var rng = random.new(1)
  pieces = cut_with_pocket(cubes, Cube { x: each(0..=3), y: 2, z: 2 }, edit rng)
  expect checked_count(cubes, pieces, edit rng) >= 2
}

test "Soma's pieces fill a hollow in the far corner of a large cube in all 11,520 positions" {
  // The shell can be turned in three ways about the cube's diagonal.
  shell = grid.block(5, 5, 5).filter(cube => min(cube.x, min(cube.y, cube.z)) < 2)
  expect count_all("5x5x5", soma() + [shell]) == 11_520 / 3
}
