type Index = Int where 0 <= it < 128

fn visited(indexes: [Index]) -> List<Int> {
  var mask = Mask {}, found = List<Int>()
  for index in indexes { mask = mask.plus(index) }
  mask.each_index(index => found.push(index))
  found
}

expect visited([127, 64, 63, 0]) == [0, 63, 64, 127]

test "each index is visited once, in order" (indexes: List<Index>) {
  expect visited(indexes) == Set.of(indexes.map(index => Int(index))).keys().sorted()
}
