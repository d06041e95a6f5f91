// Words and lemmas for the search. It deals in a choice for each face, and callers in arrangements.

part of inference

spec fn Search.is_for(self, tiles: Tiles, clues: Clues) -> Bool {
  @mismatches.are_of(tiles) and @options.are_for(clues)
}

spec fn Search.total(self, choices: Choices) -> Int { @mismatches.among(choices, 6) }

spec fn Search.is_solution(self, solution: Solution) -> Bool {
  @options.is_start(solution.choices, 6) and solution.mismatch == @total(solution.choices)
}

spec fn Search.is_under_way(self, choices: Choices, placed: Int, used: Int, mismatch: Int) -> Bool {
  @options.is_under_way(choices, placed, used) and mismatch == @mismatches.among(choices, placed)
}

// What placing the next face does to the mismatch.
proof fn adds_mismatch(mismatches: Mismatches, start: Choices, choices: Choices, placed: Int) {
  require 0 <= placed < 6, continues(choices, start, placed)

  total = mismatches.among(choices, placed + 1)
  claim mismatches.among(choices, placed) == mismatches.among(start, placed)
  claim every other: Choices {
    if continues(other, choices, placed + 1) { total <= mismatches.among(other, 6) }
  } by {
    only_grows(mismatches, choices, other, placed + 1)
  }

  only_grows(mismatches, start, choices, placed)
}

spec fn Search.is_tallied(self, tally: Tally, limit: Int) -> Bool {
  tally.is_valid() and every other: Choices {
    tally.has(other) == (@options.is_start(other, 6) and @total(other) <= limit)
  }
}

// The search and the claims agree on what's allowed, and on how well it fits.
proof fn agrees(search: Search, tiles: Tiles, clues: Clues, arrangement: Arrangement) {
  require search.is_for(tiles, clues)

  choices = choices_of(arrangement)
  claim search.options.is_start(choices, 6) == clues.allow(arrangement)
  claim search.total(choices) == mismatch_of(tiles, arrangement)

  measures_arrangement(search.mismatches, tiles, arrangement)
  allows_alike(search.options, clues, arrangement)
}

proof fn finds_the_best(
  search: Search,
  tiles: Tiles,
  clues: Clues,
  solution: Solution,
  best: Arrangement,
) {
  require search.is_for(tiles, clues),
    search.is_solution(solution),
    choices_of(best) == solution.choices
  require every other: Choices {
    if search.options.is_start(other, 6) { solution.mismatch <= search.total(other) }
  }

  claim clues.is_best(tiles, best) and solution.mismatch == mismatch_of(tiles, best)

  agrees(search, tiles, clues, best)
  prove every other: Arrangement {
    if clues.allow(other) { mismatch_of(tiles, best) <= mismatch_of(tiles, other) }
  } by {
    agrees(search, tiles, clues, other)
  }
}

// Whether the tally is of the best one's rivals.
spec fn has_rivals(
  search: Search,
  tiles: Tiles,
  clues: Clues,
  best: Arrangement,
  limit: Int,
  tally: Tally,
) -> Bool {
  search.is_for(tiles, clues)
    and search.is_tallied(tally, limit)
    and clues.allow(best)
    and 100 * limit
      <= (100 + clues.tolerance_percent) * mismatch_of(tiles, best)
      < 100 * (limit + 1)
}

proof fn counts_rival(
  search: Search,
  tiles: Tiles,
  clues: Clues,
  best: Arrangement,
  limit: Int,
  tally: Tally,
  other: Arrangement,
) {
  require has_rivals(search, tiles, clues, best, limit, tally)
  claim tally.has(choices_of(other)) == clues.is_rival(tiles, best, other)
  claim tally.has(choices_of(best))

  agrees(search, tiles, clues, best)
  agrees(search, tiles, clues, other)
}

proof fn has_no_rival(
  search: Search,
  tiles: Tiles,
  clues: Clues,
  best: Arrangement,
  limit: Int,
  tally: Tally,
) {
  require has_rivals(search, tiles, clues, best, limit, tally), tally.count == 1
  claim every other: Arrangement {
    if clues.is_rival(tiles, best, other) { other == best }
  }

  unfold tally.is_valid()
  prove every other: Arrangement {
    if clues.is_rival(tiles, best, other) { other == best }
  } by {
    counts_rival(search, tiles, clues, best, limit, tally, other)
    choices_put(best)
    choices_put(other)
  }
}

proof fn has_a_rival(
  search: Search,
  tiles: Tiles,
  clues: Clues,
  best: Arrangement,
  limit: Int,
  tally: Tally,
) {
  require has_rivals(search, tiles, clues, best, limit, tally), tally.count != 1
  claim tally.count > 1
  claim any other: Arrangement { clues.is_rival(tiles, best, other) and other != best }

  counts_rival(search, tiles, clues, best, limit, tally, best)
  choices = if tally.added[0] == choices_of(best) { tally.added[1] } else { tally.added[0] }
  rival = arranged(choices)
  counts_rival(search, tiles, clues, best, limit, tally, rival)
}

proof fn sees_rivals(
  search: Search,
  tiles: Tiles,
  clues: Clues,
  best: Arrangement,
  limit: Int,
  tally: Tally,
) {
  require has_rivals(search, tiles, clues, best, limit, tally)
  claim every tile in 0..6 {
    every placement: Placement {
      tally.has_seen(tile, placement) == any other: Arrangement {
        clues.is_rival(tiles, best, other) and other.placements[tile] == placement
      }
    }
  } by {
    sees_placement(search, tiles, clues, best, limit, tally, tile, placement)
  }
}

proof fn sees_placement(
  search: Search,
  tiles: Tiles,
  clues: Clues,
  best: Arrangement,
  limit: Int,
  tally: Tally,
  tile: Int,
  placement: Placement,
) {
  require has_rivals(search, tiles, clues, best, limit, tally), 0 <= tile < 6
  claim tally.has_seen(tile, placement) == any other: Arrangement {
    clues.is_rival(tiles, best, other) and other.placements[tile] == placement
  }

  unfold tally.is_valid()
  if tally.added.first_where(each => puts(each, tile, placement)) is some(choices) {
    rival = arranged(choices)
    counts_rival(search, tiles, clues, best, limit, tally, rival)
  } else {
    prove every other: Arrangement {
      if clues.is_rival(tiles, best, other) { other.placements[tile] != placement }
    } by {
      counts_rival(search, tiles, clues, best, limit, tally, other)
      choices_put(other)
    }
  }
}
