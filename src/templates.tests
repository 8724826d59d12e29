import ./samples { screw, shape }

// Spells each template as its corner, its size and its number of cubes.
fn outline(pose: [Cube], columns: Int, rows: Int) -> Text {
  words = of(pose, columns, rows).map(template => {
    Frame { corner, columns: across, rows: deep } = template.frame
    "{corner.x}{corner.y}{corner.z} {across}x{deep} {template.cubes.size}"
  })

  words.join(", ")
}

test "each layer shows the whole piece's rows and columns, if they fit" {
  expect outline(screw(), 2, 2) == "000 2x2 3, 001 2x2 1"
}

test "a layer that fits isn't split, though its piece is too big" {
  expect outline(shape("000 100 101 201"), 2, 1) == "000 2x1 2, 101 2x1 2"
}

test "a layer that's too big is split from the front left, and a part with no cube is left out" {
  expect outline(shape("000 010 020 120 220"), 2, 2) == "000 1x2 2, 020 2x1 2, 220 1x1 1"
  expect outline(screw(), 1, 1) == "000 1x1 1, 100 1x1 1, 110 1x1 1, 111 1x1 1"
}

test "only a cube that's on top of another has a dot" {
  pose = shape("000 001 101 102")
  expect pose.filter(cube => has_dot(pose, cube)) == shape("001 102")
}

test "a cube is loose until a layer joins it to the base, even if it sits on another" {
  hook = shape("000 001 002 003 103 203 202 201 211")
  expect of(hook, 9, 9).map(template => template.loose_cubes(hook).size) == [0, 2, 1, 0]
}

test "a cube that's glued at its side isn't loose, and nor is any of the base" {
  arch = shape("000 200 001 201 002 102 202 302")
  expect of(arch, each(1, 9), 9).all(template => template.loose_cubes(arch).is_empty())
}

type Coordinate = Int where 0 <= it <= 3

test "the joints are the pairs of cubes that are one apart" (
  spots: Set<(Coordinate, Coordinate, Coordinate)>,
) {
  pose = spots.keys().map(((x, y, z)) => Cube { x, y, z })
  pairs =
    pose.sum(a => pose.count(b => (a.x - b.x).abs() + (a.y - b.y).abs() + (a.z - b.z).abs() == 1))
  expect joint_count(pose) * 2 == pairs
}

expect joint_count(grid.block(3, 3, 3)) == 54
