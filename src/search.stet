// An exact-cover search, which chooses one placement for each piece.
import ./masks { Mask, capacity }

part proofs/search

// A place for one of the pieces.
pub data Placement { piece: Int, mask: Mask }

// A mask for each piece, in order.
pub spec data Cover { masks: List<Mask> }

pub spec fn Cover.is_disjoint(self) -> Bool {
  opaque
  every a in 0..@masks.size {
    every b in 0..@masks.size {
      every index in 0..capacity {
        if @masks[a].holds(index) and @masks[b].holds(index) { a == b }
      }
    }
  }
}

// Whether it's made of the candidates, and has each index of `whole` exactly once.
pub spec fn Cover.is_exact(self, whole: Mask, candidates: [Placement]) -> Bool {
  @is_disjoint()
    and (every piece, mask in @masks { offers(candidates, piece, mask) })
    and every index in 0..capacity {
      if whole.holds(index) {
        any mask in @masks { mask.holds(index) }
      }
    }
}

pub spec fn offers(candidates: [Placement], piece: Int, mask: Mask) -> Bool {
  any candidate in candidates { candidate.piece == piece and candidate.mask == mask }
}

// Whether the symmetry turns its masks into the division's, in any order.
pub spec fn Cover.maps_to(self, symmetry: [Int], division: [Mask]) -> Bool {
  opaque
  (every mask in @masks {
    any image in division { mask.maps_to(symmetry, image) }
  })
    and every image in division {
      any mask in @masks { mask.maps_to(symmetry, image) }
    }
}

pub spec fn Cover.is_among(self, found: Set<List<Mask>>, symmetries: [List<Int>]) -> Bool {
  opaque
  any division: List<Mask> {
    found.has(division) and any symmetry in symmetries { @maps_to(symmetry, division) }
  }
}

// Returns the divisions of `whole` that take one candidate for each piece, apart from the
// symmetries. It stops once it has `enough`.
pub fn divisions<E>(
  whole: Mask,
  candidates: [Placement],
  piece_count: Size,
  symmetries: [List<Int>],
  enough: Int,
  checkpoint: fn() fails E,
) -> Set<List<Mask>> {
  proved require every candidate in candidates { 0 <= candidate.piece < piece_count }

  // Unless it stopped early, it has found them all.
  claim fails or result.size >= enough or every cover: Cover {
    if cover.masks.size == piece_count and cover.is_exact(whole, candidates) {
      cover.is_among(result, symmetries)
    }
  }

  var search = Search { symmetries, piece_count, enough }
  search.fill(whole, candidates, checkpoint)
  search.found
}

// Every way covers each cube and uses each piece, so a search can branch on any one of these.
type Need = cover(Int) | use(Int)

fn Placement.meets(self, need: Need) -> Bool {
  claim result == @would_meet(need)

  match need {
    :cover(index) => @mask.has(index)
    :use(piece) => @piece == piece
  }
}

type Search {
  symmetries: List<List<Int>>,
  piece_count: Size,
  enough: Int,
  chosen: List<Placement> = [],
  // A way is a division of the solid, so swapping two pieces of one shape doesn't make a new one.
  // Each is stored as the least of its rotations.
  found: Set<List<Mask>> = Set(),
}
  claim every part in @chosen { 0 <= part.piece < @piece_count }
  claim @chosen.all_distinct(part => part.piece)

fn Search.record(edit self) {
  claim @has_kept(old self)
  claim every cover: Cover {
    if cover.has_just(@chosen) { cover.is_among(@found, @symmetries) }
  }

  images = @symmetries.map(symmetry => rotated(@chosen, symmetry))
  least =
    images.find_min_by(image => image[..]) else panic("not turning is a symmetry of every solid")
  @found.add(images[least])
}

fn rotated(chosen: [Placement], symmetry: [Int]) -> List<Mask> {
  claim every cover: Cover {
    if cover.has_just(chosen) { cover.maps_to(symmetry, result) }
  }

  chosen.map(part => part.mask.rotated(symmetry)).sorted()
}

// Finds each way to fill the `empty` cubes. The candidates are all the placements of unused pieces
// that lie wholly in them.
fn Search.fill<E>(edit self, empty: Mask, candidates: [Placement], checkpoint: fn() fails E) {
  proved require are_unused(candidates, @chosen, @piece_count)
  claim fails or @has_kept(old self)
  claim fails or @found.size >= @enough or every cover: Cover {
    if cover.completes(@chosen, @piece_count, empty, candidates) {
      cover.is_among(@found, @symmetries)
    }
  }

  checkpoint()
  proof count_the_chosen(@chosen, @piece_count)
  if @chosen.size == @piece_count { return @record() }

  need = @hardest_need(empty, candidates)
  spec chosen = @chosen
  var remaining = List<Placement>()
  for at, choice in candidates {
    invariant @has_kept(old self)
    invariant every cover: Cover {
      every earlier in 0..at {
        if cover.completes(chosen, @piece_count, empty, candidates)
            and cover.takes(candidates[earlier])
            and candidates[earlier].would_meet(need) {
          cover.is_among(@found, @symmetries)
        }
      }
    }

    if not choice.meets(need) { continue }
    keep_compatible(candidates, choice, edit remaining)
    rest = empty.without(choice.mask)
    prove every cover: Cover {
      if cover.completes(chosen, @piece_count, empty, candidates) and cover.takes(choice) {
        cover.completes(chosen + [choice], @piece_count, rest, remaining)
      }
    } by {
      still_completes(cover, chosen, empty, candidates, choice, rest, remaining)
    }

    @chosen.push(choice)
    @fill(rest, remaining, checkpoint)
    _ = @chosen.pop()
    if @found.size >= @enough { return }
  }
}

// Sets `remaining` to the candidates that can go with the choice.
fn keep_compatible(candidates: [Placement], choice: Placement, edit remaining: List<Placement>) {
  claim are_left_by(choice, candidates, remaining)

  remaining.clear()
  for other in candidates {
    if other.piece != choice.piece and not other.mask.overlaps(choice.mask) {
      remaining.push(other)
    }
  }
}

// Returns the open need that the fewest candidates meet. If none meets it, the search backs up.
fn Search.hardest_need(self, empty: Mask, candidates: [Placement]) -> Need {
  proved require any piece in 0..@piece_count { not is_used(@chosen, piece) }
  claim result.is_open(@chosen, @piece_count, empty)

  var by_cube = [0; capacity], by_piece = List.filled(@piece_count, 0)
  for at, candidate in candidates {
    invariant by_piece.size == @piece_count and every count in by_piece { count <= at }

    by_piece[candidate.piece] += 1
    candidate.mask.each_index(index => { by_cube[index] += 1 })
  }

  // A piece that has been used is no longer a need.
  for at, part in @chosen {
    invariant every piece in 0..@piece_count {
      is_used(@chosen, piece) or by_piece[piece] <= candidates.size
    }

    invariant every earlier in 0..at { by_piece[@chosen[earlier].piece] == Int.max_value() }

    by_piece[part.piece] = Int.max_value()
  }

  piece = by_piece.find_min_by(count => count) else panic("there's a piece left")
  var hardest = Need.use(piece), fewest = by_piece[piece]
  empty.each_index(index => {
    if by_cube[index] < fewest {
      hardest = :cover(index)
      fewest = by_cube[index]
    }
  })

  hardest
}
