// The cards of the answer: one for each step, and then one for the finished puzzle.
import markup
import ./answer { StepDrawing, Viewpoint }
import ./grid
import ./parts { Part }
import ./picture { Picture }
import ./puzzle { Puzzle }
import ./sections { Deck, hint }
import ./turns { Turn }
import ./view

const columns = 2
const card_width = sections.card_width(columns)

// A step's card has two panes, for the piece on its way in and then in place.
data Pane { middle: Int, width: Int }

const moving_pane = Pane { middle: 152, width: 276 }
const seated_pane = Pane { middle: 388, width: 146 }
const divider_x = 302
const pane_top = 52

fn pane_height(card_height: Int) -> Int { card_height - pane_top - 14 }

fn caption_y(card_height: Int) -> Int { card_height - 22 }

fn Pane.percent_to_fit(self, shown: Picture, card_height: Int) -> Int {
  shown.bounds.percent_to_fit(@width, pane_height(card_height))
}

pub fn deck(design: Puzzle, pieces: [Part]) -> Deck {
  // A taller solid needs more room above it for the piece that's being lowered.
  card_height = 210 + 30 * grid.extent(design.target.cubes).z.clamp(1, 7)
  front = answer.finished(design, pieces, Turn { top: :up, spin: :zero })
  back = answer.finished(design, pieces, view.about_face)

  // The seated pictures share a scale, at which even the whole solid fits when seen from the front.
  shared_percent = seated_pane.percent_to_fit(front, card_height)
  var cards = List<Html>()
  for index, step in answer.draw_steps(design, pieces) {
    cards.push(step_card(index + 1, step, shared_percent, card_height))
  }

  cards.push(finished_card(front, back, card_height))
  note = "Turn each piece as it's drawn, and move it along the arrow. The squares on the table mark the solid's base."
  Deck { heading: "The answer", note, cards, columns, card_height }
}

fn step_card(number: Int, step: StepDrawing, shared_percent: Int, card_height: Int) -> Html {
  middle = pane_top + pane_height(card_height) / 2
  moving_percent = moving_pane.percent_to_fit(step.moving, card_height)

  // A view from behind may be taller, and then it shrinks by itself.
  seated_percent = min(shared_percent, seated_pane.percent_to_fit(step.seated, card_height))

  // Captions line up with the Finished card's, but move down rather than shrink a picture.
  tallest =
    max(step.moving.bounds.height() * moving_percent, step.seated.bounds.height() * seated_percent)
  baseline = max(caption_y(card_height), middle + tallest / 200 + 10)
  """
    <g class='step'><text class='heading' x='16' y='35'>{number}</text>{step.label.badge(64)}
    <text x='86' y='32'>{step.instruction}</text>
    {step.moving.centered(moving_pane.middle, middle, moving_percent)}
    <path d='M{divider_x} 60V{card_height - 20}' stroke='#eee8dd'/>
    {step.seated.centered(seated_pane.middle, middle, seated_percent)}{captions(step.seen, baseline)}</g>
    """
}

fn captions(seen: Viewpoint, y: Int) -> Html {
  caption = match seen {
    :from_front => return ""
    :from_behind => "from behind"
    :through_others => "hidden inside"
  }

  "{hint(moving_pane.middle, y, "goes in out of sight")}\n{hint(seated_pane.middle, y, caption)}"
}

fn finished_card(front: Picture, back: Picture, card_height: Int) -> Html {
  percent = picture.percent_to_fit([front, back], card_width / 2 - 30, card_height - 100)
  front_x = card_width / 4 + 6
  back_x = card_width * 3 / 4 - 6
  middle = card_height / 2 + 6
  """
    <g class='finished'><text class='heading' x='16' y='35'>Finished</text>
    {front.centered(front_x, middle, percent)}
    {hint(front_x, caption_y(card_height), "from the front")}
    {back.centered(back_x, middle, percent)}
    {hint(back_x, caption_y(card_height), "from behind")}</g>
    """
}
