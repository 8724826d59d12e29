// Lays out the whole puzzle as one SVG document. The printed pages use the same sections and cards.
import markup
import ./part_cards
import ./parts
import ./picture
import ./puzzle { Puzzle }
import ./sections { Section }
import ./solid_card
import ./step_cards
import ./title

const margin = 40
const page_width = sections.full_width + 2 * margin

// `command` makes this puzzle again.
pub fn draw(design: Puzzle, command: Str) -> Text {
  pieces = parts.of(design)
  target = design.target.cubes
  var strips: List<Section> = [title.section(target, pieces.size, command)]
  if solid_card.is_needed(target) { strips.push(solid_card.deck(target).grid()) }
  strips += [part_cards.deck(pieces).grid(), step_cards.deck(design, pieces).grid()]

  var body = List<Html>(), height = 0
  for section in strips {
    body.push("<g transform='translate({margin} {height})'>\n{section.svg}</g>\n")
    height += section.height
  }

  height += margin
  document: Html = """
    <svg xmlns='http://www.w3.org/2000/svg' width='{page_width}' height='{height}' viewBox='0 0 {page_width} {height}'>
    <title>A block puzzle in {pieces.size} pieces</title>
    {sections.style}
    {picture.definitions()}<rect width='100%' height='100%' fill='#faf6ef'/>
    {body}</svg>

    """
  document.xml()
}
