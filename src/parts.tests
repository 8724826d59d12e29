import codec
import sha256 { sha256 }
import ./designer
import ./samples { screw }
import ./solid
import ./turns

test "each piece gets its own letter, and is posed without being mirrored" (seed: u32) {
  design = designer.design(solid.parse("3x3x3"), 5, seed, _ => true).puzzle
  pieces = of(design)
  expect pieces.map(part => part.label.letter).join("") == "ABCDE"
  expect pieces.map(part => part.step).sorted() == [0, 1, 2, 3, 4]
  for part in pieces {
    expect turns.is_same_shape(part.pose, design.steps[part.step].cubes)
  }
}

// Someone may have glued their pieces from an earlier printout.
test "a seed keeps its letters and poses" {
  var record = ""
  for name in ["3x3x3", "4x4x3", "pyramid", "chair", "well"] {
    for seed in 0..4 {
      design = designer.design(solid.parse(name), 4, u64(seed), _ => true).puzzle
      record.add("{of(design)}\n")
    }
  }

  expect codec.hex(sha256(record))
    == "65c3bcc84e0bca3d303c87c7724f34952e58048f363c2fffdcfab490aeaa68b9"
}

test "there's a label for each piece of the largest puzzle" {
  expect designer.PieceCount.of(Label.all.size + 1) is none
}

test "a plan fills a square for each cube, with the front row at the bottom" {
  plan = Part { label: :a, pose: screw(), step: 0 }.plan(per_row: 2).svg.text()
  (base, some(upper)) = plan.cut_text(">base<") else panic("the base is drawn first")
  filled = "width='15' height='15' fill='{Label.a.color}'"
  expect base.count(filled) == 3 and base.contains("x='0' y='15' {filled}")
  expect upper.count(filled) == 1 and upper.contains("x='15' y='0' {filled}")
}
