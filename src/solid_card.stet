// The card that shows the solid layer by layer. The title's one view would hide a hollow, or a
// notch at the back.
import markup
import ./grid { Cube }
import ./layers
import ./picture { Percent }
import ./sections { Deck }

const card_width = sections.card_width(1)
const plan_width = card_width - 28
const padding = 40

// What the card's section adds to the height of the layers.
const surround = sections.heading_height + padding

pub fn is_needed(target: [Cube]) -> Bool { not grid.is_block(target) }

// The solid's layers, which keep one scale however many cards they take.
pub type ScaledLayers { target: List<Cube>, percent: Percent, per_row: Int }

// They shrink only if a single layer is too wide for a card, or too tall for a section of
// `max_height`.
pub fn ScaledLayers.new(target: [Cube], max_height: Int? = none) -> ScaledLayers {
  layer = layers.bounds(Cube { ..grid.extent(target), z: 1 }, per_row: 1)
  plan_height = if max_height is some(height) { height - surround } else { layer.height() }
  percent = layer.percent_to_fit(plan_width, plan_height)
  per_row = layers.per_row_within(target, plan_width * 100 / percent)
  ScaledLayers { target: copy target, percent, per_row }
}

pub fn ScaledLayers.count(self) -> Int { grid.extent(@target).z }

// Returns how many layers fit in a section of this height, in whole rows.
pub fn ScaledLayers.count_within(self, height: Int) -> Int {
  layers.rows_within(@target, (height - surround) * 100 / @percent) * @per_row
}

// Puts the layers whose z is in from..to on one card, which is as tall as they need.
pub fn ScaledLayers.deck(self, from: Int, to: Int) -> Deck {
  plan = layers.draw_some(@target, picture.wood, @per_row, from, to)
  height = plan.bounds.height() * @percent / 100 + padding
  card: Html = "<g class='solid'>{plan.centered(card_width / 2, height / 2, @percent)}</g>"
  note = "It's shown layer by layer from above, with its front toward you. A blank square is a gap."
  Deck { heading: "The solid", note, cards: [card], columns: 1, card_height: height }
}

// Puts all of the layers on one card.
pub fn deck(target: [Cube]) -> Deck {
  scaled = ScaledLayers(target)
  scaled.deck(from: 0, to: scaled.count())
}
