// One set of printed pages, each an SVG file whose unit is a millimeter.
import markup
import ./command_text
import ./layout { Area, Block, Layout, Mm, number }
import ./picture
import ./sections { Deck, Section }

pub table Paper | width: Mm | height: Mm {
  a4            | 210       | 297
  letter        | 215.9     | 279.4
}

pub table Kind | title: Str {
  puzzle       | "Puzzle"
  bench        | "Bench"
  answer       | "Answer"
}

// What all the sets of one run have in common.
pub data Job {
  paper: Paper,
  command: Text,
  is_command_a_spoiler: Bool,  // whether just reading it tells something about the answer
  seed: u64,
}

pub data Page { name: Text, svg: Text }

// The extra half keeps the thickness of a line out of the 10 mm.
const margin: Mm = 10.5
const footer_height: Mm = 6

// At this size the sheet's cards fit across A4, and its smallest text is still over 2 mm.
const sheet_unit: Mm = 0.195

const style: Html = """
  <style>
  .footer \{ font-size: 3px; fill: #6f6458 }
  .legend \{ font-size: 2.8px }
  .label \{ font-size: 3.2px; font-weight: bold }
  .number \{ font-size: 2.4px; text-anchor: middle }
  </style>
  """

// Without this, a browser adds margins of its own, and shrinks the page to fit inside them. The
// sizes are written out, since a value can't be put into a style.
table print_style(paper: Paper) -> Html {
  :a4     => "<style>@page \{ size: 210mm 297mm; margin: 0 }</style>"
  :letter => "<style>@page \{ size: 215.9mm 279.4mm; margin: 0 }</style>"
}

pub type Booklet { kind: Kind, job: Job, legend: Block?, layout: Layout }

// A legend goes at the foot of every page.
pub fn Booklet.new(kind: Kind, take job: Job, take legend: Block? = none) -> Booklet {
  room = Area {
    width: job.paper.width - margin * 2,
    height: job.paper.height - margin * 2 - footer_height - (legend?.size.height else 0),
  }

  Booklet { kind, job, legend, layout: Layout(room) }
}

pub fn Booklet.room(self) -> Area { @layout.room }

pub fn Booklet.add(edit self, take block: Block) { @layout.add(block) }

// Adds a strip of the sheet, across the page.
pub fn Booklet.add_section(edit self, section: Section) {
  @layout.add(Block {
    svg: "<g transform='scale({number(sheet_unit)})'>\n{section.svg}</g>",
    size: Area { width: @layout.room.width, height: sheet_unit * section.height },
  })
}

pub fn Booklet.add_deck(edit self, deck: Deck) {
  for row in deck.rows() { @add_section(row) }
}

fn in_sheet_units(length: Mm) -> Int { length.units.floor_div(sheet_unit.units) }

// Returns the height of the tallest section that a page can have.
pub fn Booklet.page_height(self) -> Int { in_sheet_units(@layout.room.height) }

// `count_within` says how many of something fit in a section of some height. Returns how many fit
// on the rest of this page, or if none does, on a new one.
pub fn Booklet.how_many_fit(self, count_within: fn(Int) -> Int) -> Int {
  here = count_within(in_sheet_units(@layout.height_left()))
  if here >= 1 { here } else { count_within(@page_height()) }
}

// A plan's name can make the command longer than a page.
pub fn Booklet.add_command(edit self) {
  if @job.is_command_a_spoiler and @kind != :answer { return }

  lines = command_text.wrap(@job.command)
  var done = 0
  while done < lines.size {
    shown = lines[done..].first_items(@how_many_fit(command_text.lines_within))
    @add_section(command_text.section(shown))
    done += shown.size
  }
}

pub fn Booklet.pages(self) -> List<Page> {
  List.filled_by(@layout.page_count(), index => {
    Page { name: "{@kind.name}-{(index + 1).zero_pad(3)}.svg", svg: @draw_page(index) }
  })
}

fn Booklet.draw_page(self, index: Int) -> Text {
  width = number(@job.paper.width)
  height = number(@job.paper.height)
  baseline = number(@job.paper.height - margin * 2 - 1)
  footer = "{@kind.title}, seed {@job.seed}, page {index + 1} of {@layout.page_count()}"
  legend: Html = if @legend is some(block) {
    "<g transform='translate(0 {number(@layout.room.height)})'>{block.svg}</g>\n"
  } else {
    ""
  }

  document: Html = """
    <svg xmlns='http://www.w3.org/2000/svg' width='{width}mm' height='{height}mm' viewBox='0 0 {width} {height}'>
    <title>{footer}</title>
    {sections.style}
    {style}
    {print_style(@job.paper)}
    {picture.definitions()}<g transform='translate({number(margin)} {number(margin)})'>
    {@layout.draw_page(index)}{legend}<text class='footer' y='{baseline}'>{footer}</text>
    </g>
    </svg>

    """
  document.xml()
}
