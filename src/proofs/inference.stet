// The lemma that ties inference's answer to its search.

part of inference

proof fn counts_rivals(search: Search, tiles: Tiles, clues: Clues, rivals: Tally) {
  require search.is_for(tiles, clues), rivals.is_valid()
  require every whole: Choices {
    rivals.has(whole) == (search.options.allow(whole) and search.fits(whole))
  }

  best = search.best
  claim rivals.count >= 1
  claim (rivals.count > 1)
    == any other: Arrangement { clues.is_rival(tiles, best, other) and other != best }
  claim every tile in 0..6 {
    every placement: Placement {
      rivals.has_seen(tile, placement) == any other: Arrangement {
        clues.is_rival(tiles, best, other) and other.placements[tile] == placement
      }
    }
  }

  prove every other: Arrangement { rivals.counts(other) == clues.is_rival(tiles, best, other) } by {
    agrees(search, tiles, clues, other)
  }

  describes_what_it_counts(rivals, best)
}
