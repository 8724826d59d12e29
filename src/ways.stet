// Counts the ways that a set of pieces can fill a solid, by an exact-cover search.
import ./checkpoints
import ./grid { Cube }
import ./masks { Mask, capacity }
import ./motions { Motion, are_congruent }
import ./places { is_place }
import ./search { Cover, Placement, offers }
import ./solid { Solid }

part proofs/ways

// Where each piece lies, in the order of the pieces.
pub spec data Way { parts: List<List<Cube>> }

// Whether it fills the solid exactly with these pieces, each turned and shifted but not mirrored.
pub spec fn Way.solves(self, whole: [Cube], pieces: [List<Cube>]) -> Bool {
  @is_made_of(pieces) and @has_just(whole) and @has_no_overlap()
}

pub spec fn Way.is_made_of(self, pieces: [List<Cube>]) -> Bool {
  opaque
  @parts.size == pieces.size and every index, part in @parts { are_congruent(pieces[index], part) }
}

pub spec fn Way.has_just(self, whole: [Cube]) -> Bool {
  opaque
  (every cube in whole {
    any part in @parts { part.has(cube) }
  })
    and every part in @parts {
      every cube in part { whole.has(cube) }
    }
}

pub spec fn Way.has_no_overlap(self) -> Bool {
  opaque
  every a in 0..@parts.size {
    every b in 0..@parts.size {
      a == b or every cube in @parts[a] { not @parts[b].has(cube) }
    }
  }
}

// Whether one motion of the whole assembly puts its parts just where the other's are.
pub spec fn Way.is_rotation_of(self, other: Way) -> Bool {
  any motion: Motion { @is_carried(motion, other) }
}

spec fn Way.is_carried(self, motion: Motion, other: Way) -> Bool {
  opaque
  (every part in @parts {
    any image in other.parts { motion.carries(part, image) }
  })
    and every image in other.parts {
      any part in @parts { motion.carries(part, image) }
    }
}

pub spec fn has_no_second_way(whole: [Cube], pieces: [List<Cube>]) -> Bool {
  every first: Way {
    every second: Way {
      if first.solves(whole, pieces) and second.solves(whole, pieces) {
        first.is_rotation_of(second)
      }
    }
  }
}

// Counts the ways to fill the solid with all of the pieces, and stops once it has found `enough`.
// Pieces may be turned but not mirrored. Ways that differ by a rotation of the solid count as one.
pub fn count<E>(
  target: Solid,
  pieces: [List<Cube>],
  enough: Int,
  checkpoint: fn() fails E = checkpoints.never_stop,
) -> Int {
  require enough >= 1

  // A count of one misses no way. That any other count is right is only tested.
  claim if succeeds and result == 1 and enough > 1 { has_no_second_way(target.cubes, pieces) }

  if pieces.sum(piece => piece.size) != target.cubes.size { return 0 }
  symmetries = target.symmetries()
  candidates = placements(target, pieces, symmetries)

  var full = Mask {}
  for index in 0..target.cubes.size { full = full.plus(index) }

  found = search.divisions(full, candidates, pieces.size, symmetries, enough, checkpoint)
  proof if found.size == 1 and enough > 1 {
    one_division_is_one_way(target, pieces, symmetries, candidates, full, found)
  }

  found.size
}

// Returns the places that the search has to try for each piece.
fn placements(target: Solid, pieces: [List<Cube>], symmetries: [List<Int>]) -> List<Placement> {
  claim every candidate in result {
    0 <= candidate.piece < pieces.size
      and is_place(target.cubes, pieces[candidate.piece], candidate.mask)
  }

  claim has_enough_places(target.cubes, pieces, symmetries, result)

  var candidates = List<Placement>()
  for piece, shape in pieces {
    fits = places.of(target, shape)
    spec before = candidates
    for at, mask in fits {
      invariant every candidate in candidates {
        before.has(candidate) or (candidate.piece == piece and fits.has(candidate.mask))
      }

      invariant every earlier in 0..at {
        is_accounted_for(symmetries, candidates, piece, fits[earlier])
      }

      // Any way can be rotated to put the first piece in the least of its equivalent places.
      if piece == 0 and not is_least(mask, symmetries) { continue }
      candidates.push(Placement { piece, mask })
    }
  }

  candidates
}

fn is_least(mask: Mask, symmetries: [List<Int>]) -> Bool {
  claim result or has_lesser_image(mask, symmetries)

  not symmetries.any(symmetry => mask.rotated(symmetry) < mask)
}
