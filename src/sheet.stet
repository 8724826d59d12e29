// Lays out the whole puzzle as one SVG document. The printed pages use the same sections and cards.
import markup
import ./answer
import ./grid
import ./part_cards
import ./parts { Part }
import ./picture
import ./puzzle { Puzzle }
import ./sections { Deck, Section, card_width }
import ./solid_card
import ./title
import ./turns { Turn }
import ./view

const margin = 40
const page_width = sections.full_width + 2 * margin
const step_columns = 2

// `command` makes this puzzle again.
pub fn draw(design: Puzzle, command: Str) -> Text {
  pieces = parts.of(design)
  target = design.target.cubes
  var strips: List<Section> = [title.section(target, pieces.size, command)]
  if solid_card.is_needed(target) { strips.push(solid_card.deck(target).grid()) }
  strips += [part_cards.deck(pieces).grid(), step_cards(design, pieces).grid()]

  var body = List<Html>(), height = 0
  for section in strips {
    body.push("<g transform='translate({margin} {height})'>\n{section.svg}</g>\n")
    height += section.height
  }

  height += margin
  document: Html = """
    <svg xmlns='http://www.w3.org/2000/svg' width='{page_width}' height='{height}' viewBox='0 0 {page_width} {height}'>
    <title>A block puzzle in {pieces.size} pieces</title>
    {sections.style}
    {picture.definitions()}<rect width='100%' height='100%' fill='#faf6ef'/>
    {body}</svg>

    """
  document.xml()
}

pub fn step_cards(design: Puzzle, pieces: [Part]) -> Deck {
  frames = answer.frames(design, pieces)

  // A taller solid needs more room above it for the piece that's being lowered.
  card_height = 210 + 30 * grid.extent(design.target.cubes).z.clamp(1, 7)
  height = card_height - 66
  middle = 52 + height / 2
  seated_percent = picture.percent_to_fit(frames.map(frame => frame.seated), 146, height)
  var cards = List<Html>()
  for index, frame in frames {
    moving_percent = picture.percent_to_fit([frame.moving], 276, height)

    // A view from behind may be taller, and then it shrinks by itself.
    seated = frame.hidden?.picture else frame.seated
    percent = min(seated_percent, picture.percent_to_fit([seated], 146, height))

    // Captions line up with the Finished card's, but move down rather than shrink a picture.
    tallest = max(frame.moving.bounds.height() * moving_percent, seated.bounds.height() * percent)
    caption_y = max(card_height - 22, middle + tallest / 200 + 10)
    cards.push("""
      <g class='step'><text class='heading' x='16' y='35'>{index + 1}</text>{frame.label.badge(64)}
      <text x='86' y='32'>{frame.instruction}</text>
      {frame.moving.centered(152, middle, moving_percent)}
      <path d='M302 60V{card_height - 20}' stroke='#eee8dd'/>
      {seated.centered(388, middle, percent)}{captions(frame, caption_y)}</g>
      """)
  }

  cards.push(finished_card(design, pieces, card_height))
  note = "Turn each piece as it's drawn, and move it along the arrow. The squares on the table mark the solid's base."
  Deck { heading: "The answer", note, cards, columns: step_columns, card_height }
}

fn captions(frame: answer.Frame, y: Int) -> Html {
  hidden = frame.hidden else return ""
  """
    <text class='hint' x='152' y='{y}'>goes in out of sight</text>
    <text class='hint' x='388' y='{y}'>{hidden.caption}</text>
    """
}

fn finished_card(design: Puzzle, pieces: [Part], height: Int) -> Html {
  width = card_width(step_columns)
  front = answer.finished(design, pieces, Turn { top: :up, spin: :zero })
  back = answer.finished(design, pieces, view.about_face)
  percent = picture.percent_to_fit([front, back], width / 2 - 30, height - 100)
  """
    <g class='finished'><text class='heading' x='16' y='35'>Finished</text>
    {front.centered(width / 4 + 6, height / 2 + 6, percent)}
    <text class='hint' x='{width / 4 + 6}' y='{height - 22}'>from the front</text>
    {back.centered(width * 3 / 4 - 6, height / 2 + 6, percent)}
    <text class='hint' x='{width * 3 / 4 - 6}' y='{height - 22}'>from behind</text></g>
    """
}
