// Sets out blocks on pages, in reading order, and never splits or shrinks one.
import markup

// Five places are enough for any number of inches that has four.
pub type Mm = Decimal(5)

pub const gap: Mm = 3

pub data Area { width: Mm, height: Mm } where width > 0, height > 0

pub fn Area.holds(self, other: Area) -> Bool { other.width <= @width and other.height <= @height }

// A drawing in millimeters, with its top left corner at the origin.
pub data Block { svg: Html, size: Area }

// Pages count from 0, and x and y are from the top left of the page's room.
pub data Placed { block: Block, page: Int, x: Mm, y: Mm }

spec fn is_inside(item: Placed, room: Area) -> Bool {
  item.x >= 0
    and item.y >= 0
    and item.x + item.block.size.width <= room.width
    and item.y + item.block.size.height <= room.height
}

// Whether `later` is on a later page, or is clear below `item`, or is clear to its right.
spec fn is_clear_of(item: Placed, later: Placed) -> Bool {
  item.page < later.page
    or (item.page == later.page and item.y + item.block.size.height < later.y)
    or (item.page == later.page and item.x + item.block.size.width < later.x)
}

// The row that's being filled. The next block in it would start at x and y.
data Row { page: Int, x: Mm, y: Mm, next_y: Mm }

pub type Layout { pub readonly room: Area, pub readonly placed: List<Placed>, row: Row }
  // Each block is wholly on one of the pages, and no two overlap.
  claim every item in @placed { 0 <= item.page <= @row.page and is_inside(item, @room) }
  claim every index, item in @placed {
    every earlier in 0..index { is_clear_of(@placed[earlier], item) }
  }
  // The rest of the row is free, and so is all that's below it.
  claim @row.page >= 0 and @row.x >= 0 and 0 <= @row.y <= @row.next_y
  claim every item in @placed {
    if item.page == @row.page {
      item.y + item.block.size.height < @row.next_y
        and (item.y + item.block.size.height < @row.y or item.x + item.block.size.width < @row.x)
    }
  }

pub fn Layout.new(room: Area) -> Layout {
  Layout { room, placed: [], row: Row { page: 0, x: 0, y: 0, next_y: 0 } }
}

pub fn Layout.page_count(self) -> Int { @row.page + 1 }

// Returns the height of the tallest block that could start a new row on this page.
pub fn Layout.height_left(self) -> Mm { @room.height - @row.next_y }

// Puts the block beside the last one if it fits, or else in a new row, or else on a new page.
pub fn Layout.add(edit self, take block: Block) {
  require @room.holds(block.size)
  claim @placed.size == (old @placed).size + 1
  claim identical(@placed[..@placed.size - 1], old @placed)
  claim identical(@placed[@placed.size - 1].block, old block)

  Area { width, height } = block.size
  var row = @row
  if row.x + width > @room.width { row = Row { ..row, x: 0, y: row.next_y } }
  if row.y + height > @room.height { row = Row { page: row.page + 1, x: 0, y: 0, next_y: 0 } }

  @placed.push(Placed { block, page: row.page, x: row.x, y: row.y })
  @row = Row { ..row, x: row.x + width + gap, next_y: max(row.next_y, row.y + height + gap) }
}

pub fn Layout.draw_page(self, page: Int) -> List<Html> {
  var drawn = List<Html>()
  for item in @placed {
    if item.page != page { continue }
    drawn.push(
      "<g class='block' transform='translate({number(item.x)} {number(item.y)})'>{item.block.svg}</g>\n"
    )
  }

  drawn
}

pub fn number(length: Mm) -> Text { length.text().without_trailing_zeros() }
