import ./samples { shape, shapes }

test "a stack is built from the table up" {
  steps = find(shapes("002, 000, 001")) else panic("there's an order")
  expect steps == shapes("000, 001, 002").map(cubes => Step { cubes, from: :up })
}

test "two links of a chain have no order" {
  flat = shape("011 111 211 021 221 031 131 231")
  upright = shape("100 110 120 101 121 102 112 122")
  expect find([flat, upright]) is none
}

test "a cube that's sealed in a shell has no order" {
  core = shape("111")
  expect find([grid.block(3, 3, 3).filter(cube => not core.has(cube)), core]) is none
}

test "a piece slides in from the side when it has to" {
  clamp = shape("000 100 001 002 102")
  steps = find([shape("101"), clamp]) else panic("there's an order")
  expect steps == [Step { cubes: clamp, from: :up }, Step { cubes: shape("101"), from: :front }]
}

test "a prop goes in before the piece that would tip without it" {
  pieces = shapes("000 001 101 201, 200")
  steps = find(each(pieces, pieces.reversed())) else panic("there's an order")
  expect steps[0].cubes == shape("200")
}

test "the order ends with a piece of the size that's asked for, even if another is easier" {
  pieces = shapes("000 001 101 201, 200")
  steps = find(each(pieces, pieces.reversed()), last_size: 1) else panic("there's an order")
  expect sliding.pieces_of(steps) == pieces
}

test "there's no order if no piece of that size can go in last" {
  stack = shapes("000, 001 002")
  expect find(stack, last_size: 2) is not none
  expect find(stack, last_size: each(1, 3)) is none
}

test "of two pieces of that size, the one that makes the order easier goes last" {
  pieces = shapes("000 001 101 201, 200, 010")
  steps = find(each(pieces, pieces.reversed()), last_size: 1) else panic("there's an order")
  expect sliding.pieces_of(steps) == shapes("200, 000 001 101 201, 010")
}

type Stopped {}

test "the search for an order can be stopped" {
  expect find(shapes("002, 000, 001"), checkpoint: () => fail Stopped {}) fails Stopped {}
}

// Tries every order and every direction.
fn model_has_order(pieces: [List<Cube>], placed: [Cube]) -> Bool {
  pieces.is_empty() or pieces.any(piece => {
    Direction.all.any(from => sliding.can_place(piece, from, placed))
      and model_has_order(pieces.filter(other => other != piece), placed + piece)
  })
}

type Owner = Int where 0 <= it <= 3

fn divided(owners: [Owner; 12]) -> List<List<Cube>> {
  var parts = List.filled(4, List<Cube>())
  for index, cube in grid.block(3, 2, 2) { parts[owners[index]].push(cube) }
  parts.filter(part => not part.is_empty())
}

test "an order is found whenever there is one" (owners: [Owner; 12]) {
  pieces = divided(owners)
  found = find(pieces)
  expect (found is not none) == model_has_order(pieces, [])
  if found is some(steps) {
    expect steps.map(step => step.cubes).sorted() == pieces.sorted()
    for index, step in steps {
      expect sliding.can_place(step.cubes, step.from, sliding.placed_by(steps[..index]))
    }
  }
}

// Counts the steps after which something could tip, and then the moves that are hard to see.
fn model_faults(steps: [Step]) -> (Int, Int) {
  var tips = 0
  for count in 1..=steps.size {
    if not balance.stands(sliding.pieces_of(steps[..count])) { tips += 1 }
  }

  (tips, steps.count(step => step.from is :left | :back))
}

// Tries every way to go on from these steps.
fn model_fewest_faults(pieces: [List<Cube>], steps: [Step], last_size: Int? = none) -> (Int, Int)? {
  if pieces.is_empty() {
    if last_size is some(size) and steps[steps.size - 1].cubes.size != size { return none }
    return model_faults(steps)
  }

  var outcomes = List<(Int, Int)>()
  for cubes in pieces {
    for from in Direction.all {
      if not sliding.can_place(cubes, from, sliding.placed_by(steps)) { continue }
      others = pieces.filter(other => other != cubes)
      outcomes.push(
        model_fewest_faults(others, steps + [Step { cubes, from }], last_size) else continue
      )
    }
  }

  outcomes.min()
}

test "the order has the fewest steps that could tip, and then the fewest hidden moves" (
  owners: [Owner; 12],
) {
  set_time_limit(120s)
  pieces = divided(owners)
  expect find(pieces).map(steps => model_faults(steps)) == model_fewest_faults(pieces, [])
}

test "of the orders that end with a piece of some size, it takes the easiest" (
  owners: [Owner; 12],
) {
  set_time_limit(120s)
  pieces = divided(owners)
  for size in Set.of(pieces.map(piece => piece.size)) {
    found = find(pieces, size)
    expect found.map(steps => model_faults(steps)) == model_fewest_faults(pieces, [], size)
    if found is some(steps) { expect steps[steps.size - 1].cubes.size == size }
  }
}
