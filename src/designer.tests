import codec
import sha256 { sha256 }
import ./grid { Cube }
import ./samples { shape }
import ./sliding

fn design_block(size: Str, piece_count: PieceCount, seed: u64) -> Design {
  design(solid.parse(size), piece_count, seed, rejected => rejected.total() < 200)
}

table Order | size: Str | piece_count: PieceCount {
  tiny      | "2x2x2"   | 2
  tray      | "5x4x1"   | 4
  brick     | "4x3x2"   | 4
  cube      | "3x3x3"   | 5
}

test "a design can be built by moving each piece a cube at a time" (wanted: Order, seed: u64) {
  set_time_limit(120s)
  steps = design_block(wanted.size, wanted.piece_count, seed).puzzle.steps
  expect steps.size == wanted.piece_count

  var built = Set<Cube>()
  for step in steps {
    for distance in reverse 0..8 {
      for cube in step.cubes {
        at = cube.moved(step.from, distance)
        expect at.z >= 0 and not built.has(at)
      }
    }

    expect built.is_empty() or sliding.touches(step.cubes, built.keys())
    built.extend(step.cubes)
  }

  expect built.keys().sorted() == solid.parse(wanted.size).cubes
}

test "a seed always gives the same design, and another seed gives another" {
  steps = design_block("3x3x3", 5, 1).puzzle.steps
  expect design_block("3x3x3", 5, 1).puzzle.steps == steps
  expect design_block("3x3x3", 5, 2).puzzle.steps != steps
}

// The command on a printed sheet has to go on making that sheet's puzzle.
test "seeds keep the puzzles and the orders that they've always had" {
  var record = ""
  for name in ["2x2x2", "3x3x3", "4x3x2", "6x5x1", "pyramid", "stairs", "chair", "arch", "well"] {
    target = solid.parse(name)
    for seed in 0..5 {
      made = design(target, usual_piece_count(target), u64(seed), _ => true)
      record.add("{made.puzzle.steps} {made.rejected.total()}\n")
    }
  }

  expect codec.hex(sha256(record))
    == "739cfda2048046c14d94818d88c1b1b36660cead2e2049c743fc0054553a501a"
}

test "it recuts when a cut has several ways" {
  expect design_block("3x3x3", 6, 0).rejected.several_ways > 0
}

test "it gives up when no cut has just one way" {
  // The only seven different irregular pieces with 27 cubes between them are Soma's.
  _ = design_block("3x3x3", 7, 1) catch :gave_up(rejected) {
    expect rejected.total() == 200
    return
  }

  panic("it found a design")
}

fn design_chair(seed: u64, allow_tipping: Bool) -> Design {
  design(solid.parse("chair"), 5, seed, allow_tipping, _ => true)
}

test "a seed is recut only if its finished puzzle would tip" {
  seed = u64(each(0..40))
  first = design_chair(seed, allow_tipping: true)
  steady = design_chair(seed, allow_tipping: false)
  expect steady.puzzle.stands() and first.rejected.would_tip == 0
  if first.puzzle.stands() {
    expect steady == first
  } else {
    expect steady.rejected.would_tip > 0 and steady.rejected.total() > first.rejected.total()
  }
}

test "wherever it's stopped, it gives up at once, and counts just the cuts that it finished" {
  // This seed has cuts that fail for different reasons.
  target = solid.parse("chair")
  var tallies = List<Rejected>()
  whole = design(target, 5, 0, rejected => {
    tallies.push(rejected)
    true
  })

  expect whole.rejected == Rejected { several_ways: 1, would_tip: 1 }
  for finished in 0..=2 {
    expect tallies.count(tally => tally.total() == finished) > 10
  }

  for allowed, tally in tallies {
    var asked = 0
    _ = design(target, 5, 0, _ => {
      asked += 1
      asked != allowed + 1
    }) catch :gave_up(rejected) {
      expect rejected == tally and asked == allowed + 1
      continue
    }

    panic("it went on after it was stopped")
  }
}

test "a solid whose center is over or past the edge of its base is refused before any cut" {
  target = Solid(shape(each("000 001 002 101 102 201", "000 001 011 021 031 032")))
  expect design(target, 2, 1, _ => panic("it began to cut")) fails Failure.top_heavy
}

expect design_block("2x2x2", 3, 1) fails Failure.too_few_cubes
expect ["1x1x1", "3x3x3", "4x4x4"].map(size => usual_piece_count(solid.parse(size))) == [2, 5, 8]

test "the usual number of pieces suits a very small solid" {
  target = solid.parse(each("2x2x2", "3x3x1", "3x2x2"))
  made = design(target, usual_piece_count(target), 1, rejected => rejected.total() < 200)
  expect made.puzzle.target == target
}

fn design_ending_with(size: PieceSize, name: Str, piece_count: PieceCount, seed: u64) -> Design {
  design(solid.parse(name), piece_count, seed, last_size: size, rejected => rejected.total() < 500)
}

test "the final step puts in a piece of the size that's asked for" {
  name = each("3x3x3", "6x5x1", "pyramid", "stairs", "chair", "arch", "well")
  size = each(3, 4, 6, 9)
  steps = design_ending_with(size, name, 5, u64(each(0..3))).puzzle.steps
  expect steps.size == 5 and steps[4].cubes.size == size
}

test "the last piece may leave just three cubes for each other piece, and no fewer" {
  expect design_ending_with(5, "2x2x2", 2, 1).puzzle.steps.map(step => step.cubes.size) == [3, 5]
  expect design_ending_with(each(6, Int.max_value()), "2x2x2", 2, 1) fails Failure.last_too_large
  expect design_ending_with(15, "3x3x3", 5, 1) fails Failure.gave_up(_)
  expect design_ending_with(16, "3x3x3", 5, 1) fails Failure.last_too_large
}

test "a cut whose orders all end with a piece of another size has no order" {
  target = solid.parse("chair")
  var seen = 0
  for seed in 0..40 {
    var rng = random.new(u64(seed))
    pieces = cutter.cut(target, 5, edit rng, last_size: 9) else continue
    if order.find(pieces) is none or order.find(pieces, last_size: 9) is not none { continue }
    seen += 1
    expect design(
      target,
      5,
      u64(seed),
      last_size: 9,
      rejected => rejected.total() < 1,
    ) fails Failure.gave_up(Rejected { no_order: 1, .. })
  }

  expect seen > 0
}
