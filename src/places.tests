import ./samples { mirrored, screw }

test "a piece has a place for each orientation and shift, up to the largest solid's last cube" {
  side = each(2..=5)
  found = of(solid.parse("{side}x{side}x{side}"), screw())
  expect found.size == 12 * (side - 1).pow(3) and Set.of(found).size == found.size
}

expect of(Solid(screw()), mirrored(screw())).is_empty()
