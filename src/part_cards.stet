// The cards that show each piece, from two sides and layer by layer.
import markup
import ./grid { Cube }
import ./layers
import ./parts { Part }
import ./picture { Percent, Picture }
import ./sections { Deck, hint }

const columns = 3
const card_width = sections.card_width(columns)
const card_height = 310
const front_x = card_width / 4 + 2
const back_x = card_width * 3 / 4 - 2
const plan_width = card_width - 28
const plan_height = 88
const min_shared_percent = 50

pub fn deck(pieces: [Part]) -> Deck {
  // All of the pieces are drawn to one scale.
  views = pieces.map(part => part.front()) + pieces.map(part => part.back())
  view_percent = picture.percent_to_fit(views, card_width / 2 - 16, 130)

  var cards = List<Html>()
  for index, (plan, plan_percent) in scaled_plans(pieces) {
    part = pieces[index]
    cards.push("""
      <g class='part'>{part.label.badge(28)}<text x='50' y='32'>{part.pose.size} cubes</text>
      {part.front().centered(front_x, 115, view_percent)}
      {hint(front_x, 196, "from the front")}
      {part.back().centered(back_x, 115, view_percent)}
      {hint(back_x, 196, "from behind")}
      {plan.centered(card_width / 2, 256, plan_percent)}</g>
      """)
  }

  note = "Each piece is shown from two sides, and then layer by layer from above, with its front toward you."
  Deck { heading: "The pieces", note, cards, columns, card_height }
}

fn percent_for_plan(size: Cube, per_row: Int) -> Int {
  layers.bounds(size, per_row).percent_to_fit(plan_width, plan_height)
}

// Plans have one row each and share a scale, unless that's too small. Then each is as large as it
// can be, in as many rows as that takes.
fn scaled_plans(pieces: [Part]) -> List<(Picture, Percent)> {
  var shared_percent = 100
  for part in pieces {
    size = grid.extent(part.pose)
    shared_percent = min(shared_percent, percent_for_plan(size, per_row: size.z))
  }

  pieces.map(part => {
    size = grid.extent(part.pose)
    if shared_percent >= min_shared_percent { return (part.plan(per_row: size.z), shared_percent) }

    per_row = layers.best_per_row(size, plan_width, plan_height)
    (part.plan(per_row), percent_for_plan(size, per_row))
  })
}
