test "the layers shrink only if one is too wide, or too tall for its section" {
  expect [62, 63].map(width => ScaledLayers(grid.block(width, 1, 2)).percent) == [100, 98]
  expect [1020, 1019].map(height => ScaledLayers(grid.block(1, 60, 2), height).percent) == [100, 99]
}

test "as many layers as are said to fit a section do fit it" {
  corners = [Cube { x: 0, y: 0, z: 0 }, Cube { x: each(0, 19, 69), y: each(0, 29, 89), z: 99 }]
  scaled = ScaledLayers(corners, max_height: 1300)
  count = min(scaled.count_within(1300), 100)
  expect count >= 1 and scaled.deck(0, count).rows()[0].height <= 1300
}
