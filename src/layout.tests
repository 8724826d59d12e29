// Returns each block's page, x and y, in a room that's 100 mm square.
fn spots(sizes: [(Int, Int)]) -> Text {
  var layout = Layout(Area { width: 100, height: 100 })
  for (width, height) in sizes {
    layout.add(Block { svg: "", size: Area { width: Mm(width), height: Mm(height) } })
  }

  layout.placed.map(item => "{item.page}:{number(item.x)},{number(item.y)}").join(" ")
}

test "a block shares a row if it fits, and otherwise goes below the row's tallest" {
  expect spots([(40, 10), (57, 30)]) == "0:0,0 0:43,0"
  expect spots([(40, 30), (20, 10), (35, 10)]) == "0:0,0 0:43,0 0:0,33"
}

test "a block shares a page if it fits, and otherwise starts the next" {
  expect spots([(100, 40), (100, 57)]) == "0:0,0 0:0,43"
  expect spots([(100, 40), (100, 58)]) == "0:0,0 1:0,0"
  expect spots([(100, 40), (10, 10), (10, 58), (10, 10)]) == "0:0,0 0:0,43 1:0,0 1:13,0"
  expect spots([(100, 100), (100, 100)]) == "0:0,0 1:0,0"
}

test "a page draws just its own blocks" {
  var layout = Layout(Area { width: 10, height: 10 })
  layout.add(Block { svg: "<a/>", size: Area { width: 10, height: 10 } })
  layout.add(Block { svg: "<b/>", size: Area { width: 1.25, height: 2 } })
  layout.add(Block { svg: "<c/>", size: Area { width: 1, height: 1 } })
  expect layout.page_count() == 2 and layout.height_left() == 5
  expect layout.draw_page(1).map(block => block.text()) == [
    "<g class='block' transform='translate(0 0)'><b/></g>\n",
    "<g class='block' transform='translate(4.25 0)'><c/></g>\n",
  ]
}
