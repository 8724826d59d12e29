// Lays out the puzzle as sets of pages to print.
import ./bench
import ./booklet { Booklet, Job, Page }
import ./cube_size { CubeSize }
import ./grid { Cube }
import ./layers
import ./parts { Part }
import ./picture
import ./puzzle { Puzzle }
import ./sections
import ./sheet
import ./title

// There are bench pages only if the cubes have a size.
pub fn draw(design: Puzzle, job: Job, cube: CubeSize? = none) -> List<Page> {
  pieces = parts.of(design)
  var drawn = puzzle_pages(design.target.cubes, pieces, job)
  if cube is some(size) {
    drawn += bench.pages(pieces, size, bench.summary(design, size), job)
  }

  drawn + answer_pages(design, pieces, job)
}

// These are given away, so this isn't handed the steps.
fn puzzle_pages(target: [Cube], pieces: [Part], job: Job) -> List<Page> {
  var set = Booklet(:puzzle, job)
  set.add_section(title.section(target, pieces.size))
  set.add_command()
  if not grid.is_block(target) { add_solid(edit set, target) }
  for row in sheet.part_cards(pieces).rows() { set.add_section(row) }
  set.pages()
}

// Gives each page one card, with as many rows of layers as fit.
fn add_solid(edit set: Booklet, target: [Cube]) {
  surround = sections.heading_height + sheet.solid_padding
  base = layers.draw_some(target, picture.wood, 1, from: 0, to: 1)
  percent = picture.percent_to_fit([base], sheet.solid_room, set.page_height() - surround)
  per_row = layers.per_row_within(target, sheet.solid_room * 100 / percent)
  layer_count = grid.extent(target).z
  var from = 0
  while from < layer_count {
    rows =
      set.rows_that_fit(height => layers.rows_within(target, (height - surround) * 100 / percent))
    to = min(from + rows * per_row, layer_count)
    plan = layers.draw_some(target, picture.wood, per_row, from, to)
    for row in sheet.solid_card(plan, percent).rows() { set.add_section(row) }
    from = to
  }
}

fn answer_pages(design: Puzzle, pieces: [Part], job: Job) -> List<Page> {
  var set = Booklet(:answer, job)
  set.add_command()
  for row in sheet.step_cards(design, pieces).rows() { set.add_section(row) }
  set.pages()
}
