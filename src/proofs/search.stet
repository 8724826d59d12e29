// Why no cover is missed: whichever need the search branches on, a cover meets it with one of the
// candidates, and after that choice the rest of the cover is among those that remain.
part of search

spec fn is_used(chosen: [Placement], piece: Int) -> Bool {
  any part in chosen { part.piece == piece }
}

spec fn are_unused(candidates: [Placement], chosen: [Placement], piece_count: Int) -> Bool {
  every candidate in candidates {
    0 <= candidate.piece < piece_count and not is_used(chosen, candidate.piece)
  }
}

spec fn Need.is_open(self, chosen: [Placement], piece_count: Int, empty: Mask) -> Bool {
  match self {
    :cover(index) => empty.holds(index)
    :use(piece) => 0 <= piece < piece_count and not is_used(chosen, piece)
  }
}

spec fn Placement.would_meet(self, need: Need) -> Bool {
  match need {
    :cover(index) => @mask.holds(index)
    :use(piece) => @piece == piece
  }
}

spec fn Placement.goes_with(self, other: Placement) -> Bool {
  @piece != other.piece
    and not any index in 0..capacity { @mask.holds(index) and other.mask.holds(index) }
}

spec fn are_left_by(choice: Placement, candidates: [Placement], remaining: [Placement]) -> Bool {
  opaque
  (every kept in remaining { candidates.has(kept) and kept.goes_with(choice) })
    and every other in candidates {
      if other.goes_with(choice) { remaining.has(other) }
    }
}

spec fn Cover.takes(self, placement: Placement) -> Bool {
  0 <= placement.piece < @masks.size and @masks[placement.piece] == placement.mask
}

spec fn Cover.has_just(self, chosen: [Placement]) -> Bool {
  opaque
  (every part in chosen { @takes(part) })
    and every piece in 0..@masks.size { is_used(chosen, piece) }
}

// Whether the cover has the chosen placements, and fills `empty` with some of the candidates.
spec fn Cover.completes(
  self,
  chosen: [Placement],
  piece_count: Int,
  empty: Mask,
  candidates: [Placement],
) -> Bool {
  opaque

  claim if result { @masks.size == piece_count }

  @masks.size == piece_count
    and @is_disjoint()
    and (every part in chosen { @takes(part) })
    and (every piece, mask in @masks { is_used(chosen, piece) or offers(candidates, piece, mask) })
    and every index in 0..capacity {
      if empty.holds(index) {
        any piece, mask in @masks { mask.holds(index) and not is_used(chosen, piece) }
      }
    }
}

// Whether the search is back where it was, and has lost nothing that it had found.
spec fn Search.has_kept(self, was: Search) -> Bool {
  @symmetries == was.symmetries
    and @piece_count == was.piece_count
    and @enough == was.enough
    and @chosen == was.chosen
    and every cover: Cover {
      if cover.is_among(was.found, was.symmetries) { cover.is_among(@found, @symmetries) }
    }
}

proof fn count_the_chosen(chosen: [Placement], piece_count: Size) {
  require every part in chosen { 0 <= part.piece < piece_count }
  require chosen.all_distinct(part => part.piece)

  spec are_all_used = every piece in 0..piece_count { is_used(chosen, piece) }
  claim (chosen.size == piece_count) == are_all_used

  pigeonhole_in_range(chosen, part => part.piece, 0, piece_count)
  if are_all_used {
    pigeonhole(range_list(0, piece_count), piece => piece, chosen.map(part => part.piece))
  }
}

proof fn still_completes(
  cover: Cover,
  chosen: [Placement],
  empty: Mask,
  candidates: [Placement],
  choice: Placement,
  rest: Mask,
  remaining: [Placement],
) {
  require cover.completes(chosen, cover.masks.size, empty, candidates)
  require cover.takes(choice), are_left_by(choice, candidates, remaining)
  require every index in 0..capacity {
    rest.holds(index) == (empty.holds(index) and not choice.mask.holds(index))
  }

  claim cover.completes(chosen + [choice], cover.masks.size, rest, remaining)
}
