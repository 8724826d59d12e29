// The drawings that a woodworker glues the pieces from.
import markup
import ./grid { Cube }
import ./layers
import ./motions { are_congruent }
import ./picture { Paint, Picture }
import ./poses { best_pose }
import ./puzzle { Puzzle }
import ./view

// `pale` is for a piece that's already in place. There's a row for each piece that a puzzle can
// have.
pub table Label | letter: Str | color: Str | pale: Str {
  a             | "A"         | "#e2583e"  | "#f3d3cb"
  b             | "B"         | "#3d8fd6"  | "#cfe0ef"
  c             | "C"         | "#f2bd2c"  | "#f7ebc6"
  d             | "D"         | "#4fae5c"  | "#d3e8d2"
  e             | "E"         | "#9b6fd0"  | "#e2d8ee"
  f             | "F"         | "#f28e2b"  | "#f8e0c6"
  g             | "G"         | "#35c4bd"  | "#cdedea"
  h             | "H"         | "#f08cb8"  | "#f7dfe8"
  i             | "I"         | "#a0714b"  | "#e3d8cd"
  j             | "J"         | "#b4cf3e"  | "#e8efca"
  k             | "K"         | "#8693a3"  | "#dde0e3"
  l             | "L"         | "#b83b78"  | "#e9ccd9"
}

pub const ink = "#2e2620"

pub fn Label.paint(self) -> Paint { Paint { fill: @color, edge: ink } }

// Draws the letter in a circle, along the top of a card.
pub fn Label.badge(self, x: Int) -> Html {
  """
    <circle cx='{x}' cy='27' r='13' fill='{@pale}' stroke='{@color}' stroke-width='3'/>
    <text class='badge' x='{x}' y='32'>{@letter}</text>
    """
}

// A piece as it's drawn for gluing, and the index of the step that puts it in.
pub data Part { label: Label, pose: List<Cube>, step: Int }

spec fn is_pose_of(design: Puzzle, step: Int, pose: [Cube]) -> Bool {
  0 <= step < design.steps.size and are_congruent(design.steps[step].cubes, pose)
}

// Labels the pieces by size and shape, so that the letters don't give away the order.
pub fn of(design: Puzzle) -> List<Part> {
  // Each card shows the piece of its own step, and never a mirror image of it.
  claim result.size == design.steps.size
  claim every part in result { is_pose_of(design, part.step, part.pose) }

  // No piece is on two cards, so each has one.
  claim result.all_distinct(part => part.step)

  var poses = List<(Int, List<Cube>, Int)>()
  for index, step in design.steps {
    invariant every entry in poses { is_pose_of(design, entry.2, entry.1) }
    invariant every at, entry in poses { entry.2 == at }

    poses.push((step.cubes.size, best_pose(step.cubes), index))
  }

  var parts = List<Part>()
  for rank, (_, pose, step) in poses.sorted() {
    parts.push(Part { label: Label.all[rank], pose, step })
  }

  parts
}

pub fn Part.front(self) -> Picture {
  claim before picture.painted(shape, _) { shape == @pose }

  picture.cubes(picture.painted(@pose, @label.paint()))
}

pub fn Part.back(self) -> Picture {
  claim before picture.painted(shape, _) { are_congruent(@pose, shape) }

  picture.cubes(picture.painted(view.about_face.shape(@pose), @label.paint()))
}

pub fn Part.plan(self, per_row: Int) -> Picture { layers.draw(@pose, @label.paint(), per_row) }
