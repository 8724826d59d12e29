// The strips that the sheet and the printed pages are both made of, in the sheet's units.
import markup

pub const full_width = 960
const gutter = 12
pub const heading_height = 64

pub const style: Html = """
  <style>
  text \{ font-family: Helvetica, Arial, sans-serif; font-size: 15px; fill: #2e2620 }
  .title \{ font-family: Georgia, serif; font-size: 38px }
  .heading \{ font-family: Georgia, serif; font-size: 24px }
  .note \{ fill: #6f6458 }
  .recipe \{ font-family: monospace; font-size: 13px; fill: #6f6458 }
  .hint \{ font-size: 11px; fill: #6f6458; text-anchor: middle }
  .badge \{ font-weight: bold; text-anchor: middle }
  .card \{ fill: #fff; stroke: #e2dacd }
  </style>
  """

// A strip across the page.
pub data Section { svg: Html, height: Int }

// Cards of one size, and the words that go above them.
pub data Deck { heading: Text, note: Text, cards: List<Html>, columns: Int, card_height: Int }

pub fn card_width(columns: Int) -> Int { (full_width + gutter) / columns - gutter }

// Sets out the cards in rows, under their heading.
pub fn Deck.grid(self) -> Section {
  Section {
    svg: @headed(@cards),
    height: heading_height + @cards.size.ceil_div(@columns) * (@card_height + gutter) + 20,
  }
}

// Gives each row a section, so that a page can end between any two. The first has the heading.
pub fn Deck.rows(self) -> List<Section> {
  var rows = List<Section>()
  for cards in @cards.chunks(@columns) {
    rows.push(
      if rows.is_empty() {
        Section { svg: @headed(cards), height: heading_height + @card_height }
      } else {
        Section { svg: "{@framed(cards, 0)}", height: @card_height }
      }
    )
  }

  rows
}

pub fn heading(name: Str, note: Str) -> Html {
  "<text class='heading' y='26'>{name}</text>\n<text class='note' y='49'>{note}</text>\n"
}

// Draws a small caption, centered on x.
pub fn hint(x: Int, y: Int, words: Str) -> Html {
  "<text class='hint' x='{x}' y='{y}'>{words}</text>"
}

fn Deck.headed(self, cards: [Html]) -> Html {
  "{heading(@heading, @note)}{@framed(cards, heading_height)}"
}

fn Deck.framed(self, cards: [Html], top: Int) -> List<Html> {
  width = card_width(@columns)
  var placed = List<Html>()
  for index, card in cards {
    x = index % @columns * (width + gutter)
    y = top + index / @columns * (@card_height + gutter)
    placed.push("""
      <g transform='translate({x} {y})'><rect class='card' width='{width}' height='{@card_height}' rx='10'/>
      {card}</g>

      """)
  }

  placed
}
