// Why a count of one is right. Any way can be rotated until its first piece is in a place that the
// search tries. Its masks are then an exact cover, so the search records a rotation of it. If only
// one division is recorded, every way is a rotation of that one.
part of ways

spec fn has_lesser_image(mask: Mask, symmetries: [List<Int>]) -> Bool {
  opaque
  any symmetry in symmetries {
    any image: Mask { mask.maps_to(symmetry, image) and image < mask }
  }
}

spec fn is_accounted_for(
  symmetries: [List<Int>],
  candidates: [Placement],
  piece: Int,
  mask: Mask,
) -> Bool {
  offers(candidates, piece, mask) or (piece == 0 and has_lesser_image(mask, symmetries))
}

spec fn has_enough_places(
  whole: [Cube],
  pieces: [List<Cube>],
  symmetries: [List<Int>],
  candidates: [Placement],
) -> Bool {
  every piece, shape in pieces {
    every mask: Mask {
      if is_place(whole, shape, mask) { is_accounted_for(symmetries, candidates, piece, mask) }
    }
  }
}

spec fn is_set_up(
  target: Solid,
  pieces: [List<Cube>],
  symmetries: [List<Int>],
  candidates: [Placement],
) -> Bool {
  has_enough_places(target.cubes, pieces, symmetries, candidates)
    and every symmetry in symmetries { target.has_symmetry(symmetry) }
}

spec fn way_of(whole: [Cube], division: [Mask]) -> Way {
  Way { parts: division.map(mask => mask.cubes(whole)) }
}

spec fn Way.cover(self, whole: [Cube]) -> Cover {
  Cover { masks: @parts.map(part => masks.of_cubes(whole, part)) }
}

spec fn Way.moved(self, motion: Motion, whole: [Cube]) -> Way {
  Way { parts: @parts.map(part => motion.image_within(whole, part)) }
}

proof fn image_is_carried(target: Solid, symmetry: [Int], motion: Motion, mask: Mask, image: Mask) {
  require target.is_permuted_by(motion, symmetry), mask.maps_to(symmetry, image)
  claim image.is_within(target.cubes.size)
  claim motion.carries(mask.cubes(target.cubes), image.cubes(target.cubes))

  unfold mask.maps_to(symmetry, image)
}

// Whether the motion is a symmetry that puts the first piece in a place that the search tries.
spec fn leads_to_candidate(
  whole: [Cube],
  candidates: [Placement],
  part: [Cube],
  motion: Motion,
) -> Bool {
  motion.carries(whole, whole) and any kept: Mask {
    offers(candidates, 0, kept)
      and kept.is_within(whole.size)
      and motion.carries(part, kept.cubes(whole))
  }
}

// A place that was left out has a lesser image, and that can't go on forever.
proof fn reaches_a_candidate(
  target: Solid,
  pieces: [List<Cube>],
  symmetries: [List<Int>],
  candidates: [Placement],
  part: [Cube],
  so_far: Motion,
  mask: Mask,
) {
  spec whole = target.cubes

  require is_set_up(target, pieces, symmetries, candidates),
    pieces.size > 0,
    are_congruent(pieces[0], part)
  require so_far.carries(whole, whole),
    so_far.carries(part, mask.cubes(whole)),
    mask.is_within(whole.size)
  decreases (mask.low, mask.high)

  spec is_reached = any motion: Motion { leads_to_candidate(whole, candidates, part, motion) }
  claim is_reached

  if offers(candidates, 0, mask) { return }

  unfold has_lesser_image(mask, symmetries)
  prove every symmetry in symmetries {
    every next: Motion {
      every image: Mask {
        if target.is_permuted_by(next, symmetry)
            and mask.maps_to(symmetry, image)
            and image < mask {
          is_reached
        }
      }
    }
  } by {
    image_is_carried(target, symmetry, next, mask, image)
    solid.symmetry_carries_the_whole(target, next, symmetry)
    motions.carries_chain(so_far, next, whole, whole, whole)
    reaches_a_candidate(target, pieces, symmetries, candidates, part, so_far.then(next), image)
  }
}

proof fn moved_way_still_solves(way: Way, whole: [Cube], pieces: [List<Cube>], motion: Motion) {
  require way.solves(whole, pieces), motion.carries(whole, whole)

  spec moved = way.moved(motion, whole)
  claim moved.solves(whole, pieces) and way.is_carried(motion, moved)
  claim every index, part in way.parts { motion.carries(part, moved.parts[index]) }

  prove every index, part in way.parts { motion.carries(part, moved.parts[index]) } by {
    motions.carries_a_part(motion, whole, part)
  }

  prove moved.is_made_of(pieces) by {
    prove every index, part in moved.parts { are_congruent(pieces[index], part) } by {
      motions.congruence_chains(pieces[index], way.parts[index], part)
    }
  }

  prove moved.has_just(whole) by {
    prove every cube in whole {
      any part in moved.parts { part.has(cube) }
    } by {
      // Each cube came from one in the solid, which some part had.
      source = motion.source(whole, whole, cube)
      if way.parts.find_where(each => each.has(source)) is some(index) {
        prove motion.image(way.parts[index], moved.parts[index], source) == cube
      }
    }
  }

  // A cube in two moved parts would have come from one cube in both of the originals.
  prove moved.has_no_overlap() by {
    prove every a in 0..moved.parts.size {
      every b in 0..moved.parts.size {
        every cube in moved.parts[a] {
          if moved.parts[b].has(cube) { a == b }
        }
      }
    } by {
      prove motion.source(way.parts[a], moved.parts[a], cube)
        == motion.source(way.parts[b], moved.parts[b], cube)
    }
  }
}

proof fn way_is_an_exact_cover(
  way: Way,
  target: Solid,
  pieces: [List<Cube>],
  symmetries: [List<Int>],
  candidates: [Placement],
  full: Mask,
) {
  spec whole = target.cubes
  spec cover = way.cover(whole)

  require is_set_up(target, pieces, symmetries, candidates), full.is_within(whole.size)
  require way.solves(whole, pieces), way.parts.size > 0, offers(candidates, 0, cover.masks[0])

  claim cover.masks.size == pieces.size and cover.is_exact(full, candidates)

  prove cover.is_disjoint()

  prove every piece, mask in cover.masks { offers(candidates, piece, mask) } by {
    mask_is_the_part(target, way.parts[piece])
    motions.congruence_chains(pieces[piece], way.parts[piece], mask.cubes(whole))
  }

  prove every index in 0..capacity {
    if full.holds(index) {
      any mask in cover.masks { mask.holds(index) }
    }
  }
}

proof fn mask_is_the_part(target: Solid, part: [Cube]) {
  require every cube in part { target.cubes.has(cube) }

  spec same = masks.of_cubes(target.cubes, part).cubes(target.cubes)
  claim motions.staying().carries(part, same)
  claim (every cube in part { same.has(cube) }), every cube in same { part.has(cube) }

  motions.stays_in_place(part, same)
}

// Whether `other` is a rotation of the way whose masks the search is sure to come upon.
spec fn leads_to_cover(
  way: Way,
  whole: [Cube],
  pieces: [List<Cube>],
  candidates: [Placement],
  full: Mask,
  other: Way,
) -> Bool {
  way.is_rotation_of(other)
    and other.has_just(whole)
    and other.parts.size == pieces.size
    and other.cover(whole).is_exact(full, candidates)
}

proof fn some_rotation_is_an_exact_cover(
  way: Way,
  target: Solid,
  pieces: [List<Cube>],
  symmetries: [List<Int>],
  candidates: [Placement],
  full: Mask,
) {
  spec whole = target.cubes

  require is_set_up(target, pieces, symmetries, candidates),
    full.is_within(whole.size),
    way.solves(whole, pieces)

  spec is_reached = any other: Way { leads_to_cover(way, whole, pieces, candidates, full, other) }
  claim is_reached

  first = way.parts[0]
  mask_is_the_part(target, first)
  motions.stays_in_place(whole, whole)
  reaches_a_candidate(
    target,
    pieces,
    symmetries,
    candidates,
    first,
    motions.staying(),
    masks.of_cubes(whole, first),
  )
  prove every motion: Motion {
    every kept: Mask {
      if motion.carries(whole, whole)
          and offers(candidates, 0, kept)
          and kept.is_within(whole.size)
          and motion.carries(first, kept.cubes(whole)) {
        is_reached
      }
    }
  } by {
    moved = way.moved(motion, whole)
    moved_way_still_solves(way, whole, pieces, motion)
    motions.carries_to_one_place(motion, first, moved.parts[0], kept.cubes(whole))
    masks.same_cubes_are_equal(whole, kept, masks.of_cubes(whole, moved.parts[0]))
    way_is_an_exact_cover(moved, target, pieces, symmetries, candidates, full)
  }
}

proof fn recorded_way_is_a_rotation(way: Way, target: Solid, symmetry: [Int], division: [Mask]) {
  spec whole = target.cubes

  require way.has_just(whole),
    target.has_symmetry(symmetry),
    way.cover(whole).maps_to(symmetry, division)

  claim way.is_rotation_of(way_of(whole, division))

  cover = way.cover(whole)
  same = way_of(whole, cover.masks)
  recorded = way_of(whole, division)
  prove way.is_carried(motions.staying(), same) by {
    prove every index, part in way.parts { motions.staying().carries(part, same.parts[index]) } by {
      mask_is_the_part(target, part)
    }
  }

  prove every motion: Motion {
    if target.is_permuted_by(motion, symmetry) { same.is_carried(motion, recorded) }
  } by {
    prove every from, mask in cover.masks {
      every to, image in division {
        if mask.maps_to(symmetry, image) { motion.carries(same.parts[from], recorded.parts[to]) }
      }
    } by {
      image_is_carried(target, symmetry, motion, mask, image)
    }
  }

  rotations_chain(way, same, recorded)
}

proof fn rotations_chain(a: Way, b: Way, c: Way) {
  require a.is_rotation_of(b), b.is_rotation_of(c)
  claim a.is_rotation_of(c)

  prove every first: Motion {
    every second: Motion {
      if a.is_carried(first, b) and b.is_carried(second, c) { a.is_carried(first.then(second), c) }
    }
  } by {
    prove every p in a.parts {
      every q in b.parts {
        every r in c.parts {
          if first.carries(p, q) and second.carries(q, r) { first.then(second).carries(p, r) }
        }
      }
    } by {
      motions.carries_chain(first, second, p, q, r)
    }
  }
}

proof fn rotations_reverse(a: Way, b: Way) {
  require a.is_rotation_of(b)
  claim b.is_rotation_of(a)

  prove every motion: Motion {
    if a.is_carried(motion, b) { b.is_carried(motion.inverse(), a) }
  } by {
    prove every p in a.parts {
      every q in b.parts {
        if motion.carries(p, q) { motion.inverse().carries(q, p) }
      }
    } by {
      motions.carries_undo(motion, p, q)
    }
  }
}

proof fn one_division_is_one_way(
  target: Solid,
  pieces: [List<Cube>],
  symmetries: [List<Int>],
  candidates: [Placement],
  full: Mask,
  found: Set<List<Mask>>,
) {
  require is_set_up(target, pieces, symmetries, candidates),
    full.is_within(target.cubes.size),
    found.size == 1
  require every cover: Cover {
    if cover.masks.size == pieces.size and cover.is_exact(full, candidates) {
      cover.is_among(found, symmetries)
    }
  }

  claim has_no_second_way(target.cubes, pieces)

  whole = target.cubes
  only = found.keys()[0]
  recorded = way_of(whole, only)
  prove every division: List<Mask> {
    if found.has(division) { division == only }
  }

  prove every way: Way {
    if way.solves(whole, pieces) { way.is_rotation_of(recorded) }
  } by {
    some_rotation_is_an_exact_cover(way, target, pieces, symmetries, candidates, full)
    prove every other: Way {
      if leads_to_cover(way, whole, pieces, candidates, full, other) {
        way.is_rotation_of(recorded)
      }
    } by {
      if symmetries.first_where(each => other.cover(whole).maps_to(each, only)) is some(symmetry) {
        recorded_way_is_a_rotation(other, target, symmetry, only)
        rotations_chain(way, other, recorded)
      }
    }
  }

  prove every first: Way {
    every second: Way {
      if first.solves(whole, pieces) and second.solves(whole, pieces) {
        first.is_rotation_of(second)
      }
    }
  } by {
    rotations_reverse(second, recorded)
  }
}
