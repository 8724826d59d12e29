// The pages of full-size templates, which the pieces are glued on.
import markup
import ./booklet { Booklet, Job, Page }
import ./cube_size { CubeSize }
import ./grid { Cube }
import ./layout { Area, Block, Mm, number }
import ./parts { Part, ink }
import ./puzzle { Puzzle }
import ./sections { Section }
import ./templates { Frame, Template }

// What surrounds a template's squares: labels above, row numbers to the left and column numbers
// below.
const label_height: Mm = 9
const row_number_width: Mm = 5.5
const column_number_height: Mm = 4.5

// This is more than the average in a label, whatever the font.
const label_char_width: Mm = 2

pub fn summary(design: Puzzle, size: CubeSize) -> Text {
  joints = design.steps.sum(step => templates.joint_count(step.cubes))
  Cube { x, y, z } = grid.extent(design.target.cubes)
  cubes = "{design.target.cubes.size} cubes of {size.times(1)} {size.symbol()}"
  finished = "{size.times(x)} x {size.times(y)} x {size.times(z)} {size.symbol()}"
  "{cubes}, {joints} glue joints, finished {finished}"
}

// These mustn't spoil the puzzle, so this isn't handed the steps.
pub fn pages(pieces: [Part], size: CubeSize, totals: Str, job: Job) -> List<Page> {
  var set = Booklet(:bench, job, legend())
  set.add_section(Section { svg: sections.heading("The templates", totals), height: 54 })
  set.add_command()

  edge = size.mm()
  columns = (set.room().width - row_number_width).units / edge.units
  rows = (set.room().height - label_height - column_number_height).units / edge.units
  for part in pieces {
    all = templates.of(part.pose, columns, rows)
    for index, template in all {
      set.add(draw(part, template, details(part, all, index), edge))
    }
  }

  set.pages()
}

// Every page has this at its foot.
fn legend() -> Block {
  svg: Html = """
    <text class='legend' y='6'>Each layer is seen from above, with its front toward you. Put a cube on each colored square.</text>
    <text class='legend' y='10'>Dots get glue: that cube sits on one in the layer beneath. Cubes that are side by side get glue too.</text>
    <path class='ruler' d='M0 14H100' stroke='{ink}' stroke-width='0.3'/>
    <path d='M0 12.5V15.5M100 12.5V15.5' stroke='{ink}' stroke-width='0.15'/>
    <text class='legend' x='103' y='15'>100 mm. If it isn't, print at actual size.</text>
    """
  Block { svg, size: Area { width: 180, height: 16 } }
}

// Returns the second line of a template's label, which may be empty.
fn details(part: Part, all: [Template], index: Int) -> Text {
  z = all[index].frame.corner.z
  part_count = all.count(other => other.frame.corner.z == z)
  earlier = all[..index].count(other => other.frame.corner.z == z)
  var phrases = List<Text>()
  if part_count > 1 { phrases.push("part {earlier + 1} of {part_count}") }
  if index == 0 {
    phrases.push("{templates.joint_count(part.pose)} glue joints in this piece")
  }

  loose = all[index].loose_cubes(part.pose).size
  if loose == 1 { phrases.push("1 loose cube: prop it up") }
  if loose > 1 { phrases.push("{loose} loose cubes: prop them up") }
  phrases.join(", ")
}

fn draw(part: Part, template: Template, detail: Str, edge: Mm) -> Block {
  frame = template.frame
  z = frame.corner.z
  label = "Piece {part.label.letter}, layer {z + 1} ({if z == 0 { "base" } else { "+{z}" }})"
  svg: Html = """
    <g class='template'><text class='label' y='3'>{label}</text>
    <text class='legend' y='7'>{detail}</text>
    <g transform='translate({number(row_number_width)} {number(label_height)})'>
    {squares(part, template, edge)}{numbers(frame, edge)}</g></g>
    """
  label_width = label_char_width * max(label.size, detail.size)
  size = Area {
    width: max(row_number_width + edge * frame.columns, label_width),
    height: label_height + edge * frame.rows + column_number_height,
  }

  Block { svg, size }
}

fn left_of(frame: Frame, x: Int, edge: Mm) -> Mm { edge * (x - frame.corner.x) }

// The front of the piece is toward the bottom of the page.
fn top_of(frame: Frame, y: Int, edge: Mm) -> Mm { edge * (frame.corner.y + frame.rows - 1 - y) }

fn half(edge: Mm) -> Mm { edge.div(2, :half_even) }

fn squares(part: Part, template: Template, edge: Mm) -> List<Html> {
  frame = template.frame
  var drawn = List<Html>()
  for offset in grid.block(frame.columns, frame.rows, 1) {
    spot = frame.corner.plus(offset)
    if not template.cubes.has(spot) { drawn.push(square(frame, spot, edge, "none", "#ddd5c9")) }
  }

  for cube in template.cubes {
    drawn.push(square(frame, cube, edge, part.label.pale, ink))
    if templates.has_dot(part.pose, cube) {
      x = number(left_of(frame, cube.x, edge) + half(edge))
      y = number(top_of(frame, cube.y, edge) + half(edge))
      drawn.push("<circle cx='{x}' cy='{y}' r='{number(edge.div(8, :down))}' fill='{ink}'/>\n")
    }
  }

  drawn
}

fn square(frame: Frame, spot: Cube, edge: Mm, fill: Str, stroke: Str) -> Html {
  x = number(left_of(frame, spot.x, edge))
  y = number(top_of(frame, spot.y, edge))
  side = number(edge)
  "<rect x='{x}' y='{y}' width='{side}' height='{side}' fill='{fill}' stroke='{stroke}' stroke-width='0.25'/>\n"
}

// A pose's front left corner is at the origin.
fn numbers(frame: Frame, edge: Mm) -> List<Html> {
  var drawn = List<Html>()
  below = number(edge * frame.rows + 3.2)
  for x in frame.corner.x..frame.corner.x + frame.columns {
    middle = number(left_of(frame, x, edge) + half(edge))
    drawn.push("<text class='number' x='{middle}' y='{below}'>{x + 1}</text>\n")
  }

  for y in frame.corner.y..frame.corner.y + frame.rows {
    baseline = number(top_of(frame, y, edge) + half(edge) + 0.9)
    drawn.push("<text class='number' x='-3' y='{baseline}'>{y + 1}</text>\n")
  }

  drawn
}
