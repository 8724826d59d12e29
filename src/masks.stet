// Sets of a solid's cubes, with a bit for each index in `Solid.cubes`.
import ./grid { Cube }

pub const capacity = 128

pub data Mask { low: u64 = 0, high: u64 = 0 }

pub Mask is Ordered

pub spec fn Mask.holds(self, index: Int) -> Bool {
  opaque

  claim if result { 0 <= index < capacity and self != Mask {} }

  has_bit(@low, index) or has_bit(@high, index - 64)
}

pub spec fn Mask.is_within(self, size: Int) -> Bool {
  every index in 0..capacity {
    if @holds(index) { index < size }
  }
}

// The cubes that the mask stands for.
pub spec fn Mask.cubes(self, whole: [Cube]) -> [Cube] {
  opaque

  claim every cube in result {
    any index in 0..whole.size { @holds(index) and whole[index] == cube }
  }

  claim every index in 0..whole.size {
    if @holds(index) { result.has(whole[index]) }
  }

  whole.filter(cube => any index in 0..whole.size { @holds(index) and whole[index] == cube })
}

pub fn Mask.plus(self, index: Int) -> Mask {
  require 0 <= index < capacity
  claim every other in 0..capacity { result.holds(other) == (@holds(other) or other == index) }

  if index < 64 {
    Mask { ..self, low: @low | (u64(1) << index) }
  } else {
    Mask { ..self, high: @high | (u64(1) << (index - 64)) }
  }
}

pub fn Mask.without(self, other: Mask) -> Mask {
  claim every index in 0..capacity {
    result.holds(index) == (@holds(index) and not other.holds(index))
  }

  Mask { low: @low & ~other.low, high: @high & ~other.high }
}

pub fn Mask.has(self, index: Int) -> Bool {
  claim result == @holds(index)

  ((if index < 64 { @low >> index } else { @high >> (index - 64) }) & 1) == 1
}

pub fn Mask.overlaps(self, other: Mask) -> Bool {
  claim result == any index in 0..capacity { @holds(index) and other.holds(index) }

  ((@low & other.low) | (@high & other.high)) != 0
}

// The steps tell a caller's proof that each index is in the mask. That none is skipped is tested.
pub inline fn Mask.each_index(self, visit: fn(Int)) {
  var low = @low, high = @high
  while low != 0 {
    invariant (low & ~@low) == 0

    prove @holds(low.trailing_zeros())
    visit(low.trailing_zeros())
    low &= low - 1
  }

  while high != 0 {
    invariant (high & ~@high) == 0

    prove @holds(64 + high.trailing_zeros())
    visit(64 + high.trailing_zeros())
    high &= high - 1
  }
}

// Moves each index i to `symmetry[i]`.
pub fn Mask.rotated(self, symmetry: [Int]) -> Mask {
  claim @maps_to(symmetry, result)

  var image = Mask {}
  for from, to in symmetry {
    if @has(from) { image = image.plus(to) }
  }

  image
}

pub spec fn Mask.maps_to(self, symmetry: [Int], image: Mask) -> Bool {
  opaque
  every index in 0..capacity {
    image.holds(index) == any from in 0..symmetry.size { @holds(from) and symmetry[from] == index }
  }
}

pub proof fn same_cubes_are_equal(whole: [Cube], a: Mask, b: Mask) {
  require grid.has_no_repeats(whole), a.is_within(whole.size), b.is_within(whole.size)
  require every cube in whole { a.cubes(whole).has(cube) == b.cubes(whole).has(cube) }
  claim a == b

  prove every index in 0..capacity { a.holds(index) == b.holds(index) }
}

// The mask of those of the solid's cubes that are in the part.
pub spec fn of_cubes(whole: [Cube], part: [Cube]) -> Mask {
  opaque

  claim every index in 0..capacity {
    result.holds(index) == (index < whole.size and part.has(whole[index]))
  }

  last = whole.last() else return Mask {}
  earlier = of_cubes(whole[..whole.size - 1], part)
  if whole.size <= capacity and part.has(last) { earlier.plus(whole.size - 1) } else { earlier }
}
