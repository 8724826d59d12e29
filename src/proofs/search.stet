// Why no cover is missed: whichever need the search branches on, a cover meets it with one of the
// candidates, and after that choice the rest of the cover is among those that remain.
part of search

spec fn is_used(chosen: [Placement], piece: Int) -> Bool {
  any part in chosen { part.piece == piece }
}

spec fn are_unused(candidates: [Placement], chosen: [Placement], piece_count: Int) -> Bool {
  every candidate in candidates {
    0 <= candidate.piece < piece_count and not is_used(chosen, candidate.piece)
  }
}

spec fn Need.is_open(self, chosen: [Placement], piece_count: Int, empty: Mask) -> Bool {
  match self {
    :cover(index) => empty.holds(index)
    :use(piece) => 0 <= piece < piece_count and not is_used(chosen, piece)
  }
}

spec fn Placement.would_meet(self, need: Need) -> Bool {
  match need {
    :cover(index) => @mask.holds(index)
    :use(piece) => @piece == piece
  }
}

spec fn Placement.goes_with(self, other: Placement) -> Bool {
  @piece != other.piece
    and not any index in 0..capacity { @mask.holds(index) and other.mask.holds(index) }
}

spec fn are_left_by(choice: Placement, candidates: [Placement], remaining: [Placement]) -> Bool {
  opaque
  (every kept in remaining { candidates.has(kept) and kept.goes_with(choice) })
    and every other in candidates {
      if other.goes_with(choice) { remaining.has(other) }
    }
}

spec fn Cover.takes(self, placement: Placement) -> Bool {
  0 <= placement.piece < @masks.size and @masks[placement.piece] == placement.mask
}

spec fn Cover.has_just(self, chosen: [Placement]) -> Bool {
  opaque
  (every part in chosen { @takes(part) })
    and every piece in 0..@masks.size { is_used(chosen, piece) }
}

// Whether the cover has the chosen placements, and fills `empty` with some of the candidates.
spec fn Cover.completes(
  self,
  chosen: [Placement],
  piece_count: Int,
  empty: Mask,
  candidates: [Placement],
) -> Bool {
  opaque

  claim if result { @masks.size == piece_count }

  @masks.size == piece_count
    and @is_disjoint()
    and (every part in chosen { @takes(part) })
    and (every piece, mask in @masks { is_used(chosen, piece) or offers(candidates, piece, mask) })
    and every index in 0..capacity {
      if empty.holds(index) {
        any piece, mask in @masks { mask.holds(index) and not is_used(chosen, piece) }
      }
    }
}

// Whether the search is back where it was, and has lost nothing that it had found.
spec fn Search.has_kept(self, was: Search) -> Bool {
  @symmetries == was.symmetries
    and @piece_count == was.piece_count
    and @enough == was.enough
    and @chosen == was.chosen
    and every cover: Cover {
      if cover.is_among(was.found, was.symmetries) { cover.is_among(@found, @symmetries) }
    }
}

proof fn count_the_chosen(chosen: [Placement], piece_count: Size) {
  require every part in chosen { 0 <= part.piece < piece_count }
  require chosen.all_distinct(part => part.piece)

  spec are_all_used = every piece in 0..piece_count { is_used(chosen, piece) }
  claim (chosen.size == piece_count) == are_all_used

  pigeonhole_in_range(chosen, part => part.piece, 0, piece_count)
  if are_all_used {
    pigeonhole(range_list(0, piece_count), piece => piece, chosen.map(part => part.piece))
  }
}

proof fn nothing_is_left(
  cover: Cover,
  chosen: [Placement],
  piece_count: Int,
  empty: Mask,
  candidates: [Placement],
) {
  require cover.completes(chosen, piece_count, empty, candidates)
  require every piece in 0..piece_count { is_used(chosen, piece) }
  claim cover.has_just(chosen)
}

proof fn maps_in_any_order(
  cover: Cover,
  chosen: [Placement],
  symmetry: [Int],
  images: [Mask],
  division: [Mask],
) {
  require cover.has_just(chosen), images.size == chosen.size
  require every at, part in chosen { part.mask.maps_to(symmetry, images[at]) }
  require (every image in images { division.has(image) }),
    every image in division { images.has(image) }
  claim cover.maps_to(symmetry, division)

  unfold cover.has_just(chosen)
  unfold cover.maps_to(symmetry, division)
}

proof fn meets_every_need(
  cover: Cover,
  chosen: [Placement],
  empty: Mask,
  candidates: [Placement],
  need: Need,
) {
  require cover.completes(chosen, cover.masks.size, empty, candidates)
  require need.is_open(chosen, cover.masks.size, empty)
  claim any choice in candidates { cover.takes(choice) and choice.would_meet(need) }

  unfold cover.completes(chosen, cover.masks.size, empty, candidates)
}

proof fn still_unused(
  chosen: [Placement],
  piece_count: Int,
  candidates: [Placement],
  choice: Placement,
  remaining: [Placement],
) {
  require are_unused(candidates, chosen, piece_count), are_left_by(choice, candidates, remaining)
  claim are_unused(remaining, chosen + [choice], piece_count)

  unfold are_left_by(choice, candidates, remaining)
}

proof fn still_completes(
  cover: Cover,
  chosen: [Placement],
  empty: Mask,
  candidates: [Placement],
  choice: Placement,
  rest: Mask,
  remaining: [Placement],
) {
  require cover.completes(chosen, cover.masks.size, empty, candidates)
  require cover.takes(choice), are_left_by(choice, candidates, remaining)
  require every index in 0..capacity {
    rest.holds(index) == (empty.holds(index) and not choice.mask.holds(index))
  }

  claim cover.completes(chosen + [choice], cover.masks.size, rest, remaining)

  unfold cover.completes(chosen, cover.masks.size, empty, candidates)
  unfold cover.completes(chosen + [choice], cover.masks.size, rest, remaining)
  unfold cover.is_disjoint()
  unfold are_left_by(choice, candidates, remaining)
  prove every piece in 0..cover.masks.size {
    is_used(chosen + [choice], piece) == (is_used(chosen, piece) or piece == choice.piece)
  }
}
