// Lays out the puzzle as sets of pages to print.
import ./bench
import ./booklet { Booklet, Job, Page }
import ./cube_size { CubeSize }
import ./grid { Cube }
import ./part_cards
import ./parts { Part }
import ./puzzle { Puzzle }
import ./solid_card
import ./step_cards
import ./title

// There are bench pages only if the cubes have a size.
pub fn draw(design: Puzzle, job: Job, cube: CubeSize? = none) -> List<Page> {
  pieces = parts.of(design)
  var drawn = puzzle_pages(design.target.cubes, pieces, job)
  if cube is some(size) {
    drawn += bench.pages(pieces, size, bench.summary(design, size), job)
  }

  drawn + answer_pages(design, pieces, job)
}

// These are given away, so this isn't handed the steps.
fn puzzle_pages(target: [Cube], pieces: [Part], job: Job) -> List<Page> {
  var set = Booklet(:puzzle, job)
  set.add_section(title.section(target, pieces.size))
  set.add_command()
  if solid_card.is_needed(target) { add_solid(edit set, target) }
  set.add_deck(part_cards.deck(pieces))
  set.pages()
}

// Gives each page one card, with as many layers as fit.
fn add_solid(edit set: Booklet, target: [Cube]) {
  layers = solid_card.ScaledLayers(target, max_height: set.page_height())
  var from = 0
  while from < layers.count() {
    to = min(from + set.how_many_fit(height => layers.count_within(height)), layers.count())
    set.add_deck(layers.deck(from, to))
    from = to
  }
}

fn answer_pages(design: Puzzle, pieces: [Part], job: Job) -> List<Page> {
  var set = Booklet(:answer, job)
  set.add_command()
  set.add_deck(step_cards.deck(design, pieces))
  set.pages()
}
