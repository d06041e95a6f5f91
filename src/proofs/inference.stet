// Lemmas for what a tally says of the best arrangement's rivals.

part of inference

// Whether the tally is of the best one's rivals.
spec fn has_rivals(
  search: Search,
  tiles: Tiles,
  clues: Clues,
  best: Arrangement,
  limit: Int,
  tally: Tally,
) -> Bool {
  search.is_for(tiles, clues)
    and search.is_tallied(tally, limit)
    and clues.allow(best)
    and 100 * limit
      <= (100 + clues.tolerance_percent) * mismatch_of(tiles, best)
      < 100 * (limit + 1)
}

proof fn counts_rival(
  search: Search,
  tiles: Tiles,
  clues: Clues,
  best: Arrangement,
  limit: Int,
  tally: Tally,
  other: Arrangement,
) {
  require has_rivals(search, tiles, clues, best, limit, tally)
  claim tally.has(choices_of(other)) == clues.is_rival(tiles, best, other)
  claim tally.has(choices_of(best))

  agrees(search, tiles, clues, best)
  agrees(search, tiles, clues, other)
}

proof fn has_no_rival(
  search: Search,
  tiles: Tiles,
  clues: Clues,
  best: Arrangement,
  limit: Int,
  tally: Tally,
) {
  require has_rivals(search, tiles, clues, best, limit, tally), tally.count == 1
  claim every other: Arrangement {
    if clues.is_rival(tiles, best, other) { other == best }
  }

  unfold tally.is_valid()
  prove every other: Arrangement {
    if clues.is_rival(tiles, best, other) { other == best }
  } by {
    counts_rival(search, tiles, clues, best, limit, tally, other)
    choices_put(best)
    choices_put(other)
  }
}

proof fn has_a_rival(
  search: Search,
  tiles: Tiles,
  clues: Clues,
  best: Arrangement,
  limit: Int,
  tally: Tally,
) {
  require has_rivals(search, tiles, clues, best, limit, tally), tally.count != 1
  claim tally.count > 1
  claim any other: Arrangement { clues.is_rival(tiles, best, other) and other != best }

  counts_rival(search, tiles, clues, best, limit, tally, best)
  choices = if tally.added[0] == choices_of(best) { tally.added[1] } else { tally.added[0] }
  rival = arranged(choices)
  counts_rival(search, tiles, clues, best, limit, tally, rival)
}

proof fn sees_rivals(
  search: Search,
  tiles: Tiles,
  clues: Clues,
  best: Arrangement,
  limit: Int,
  tally: Tally,
) {
  require has_rivals(search, tiles, clues, best, limit, tally)
  claim every tile in 0..6 {
    every placement: Placement {
      tally.has_seen(tile, placement) == any other: Arrangement {
        clues.is_rival(tiles, best, other) and other.placements[tile] == placement
      }
    }
  } by {
    sees_placement(search, tiles, clues, best, limit, tally, tile, placement)
  }
}

proof fn sees_placement(
  search: Search,
  tiles: Tiles,
  clues: Clues,
  best: Arrangement,
  limit: Int,
  tally: Tally,
  tile: Int,
  placement: Placement,
) {
  require has_rivals(search, tiles, clues, best, limit, tally), 0 <= tile < 6
  claim tally.has_seen(tile, placement) == any other: Arrangement {
    clues.is_rival(tiles, best, other) and other.placements[tile] == placement
  }

  unfold tally.is_valid()
  if tally.added.first_where(each => puts(each, tile, placement)) is some(choices) {
    rival = arranged(choices)
    counts_rival(search, tiles, clues, best, limit, tally, rival)
  } else {
    prove every other: Arrangement {
      if clues.is_rival(tiles, best, other) { other.placements[tile] != placement }
    } by {
      counts_rival(search, tiles, clues, best, limit, tally, other)
      choices_put(other)
    }
  }
}
