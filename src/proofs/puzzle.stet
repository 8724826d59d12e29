part of puzzle

proof fn no_cube_is_placed_twice(steps: [Step]) {
  spec cubes = steps.flat_map(step => step.cubes)

  require every cube in cubes { cubes.count(other => other == cube) <= 1 }

  claim every step in steps { grid.has_no_repeats(step.cubes) }

  if steps.last() is some(last) {
    earlier = steps[..steps.size - 1]
    prove cubes == earlier.flat_map(step => step.cubes) + last.cubes
    no_cube_is_placed_twice(earlier)
    counted_once(last.cubes)
  }
}

proof fn counted_once(cubes: [Cube]) {
  require every cube in cubes { cubes.count(other => other == cube) <= 1 }
  claim grid.has_no_repeats(cubes)
}
