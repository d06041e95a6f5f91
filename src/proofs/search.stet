// Words and lemmas for the search. It deals in choices, and its callers in arrangements.

part of search

pub spec fn Search.is_for(self, tiles: Tiles, clues: Clues) -> Bool {
  @mismatches.are_of(tiles) and @options.are_for(clues)
}

pub spec fn Search.total(self, choices: Choices) -> Int { @mismatches.among(choices, 6) }

pub spec fn Search.is_solution(self, solution: Solution) -> Bool {
  @options.is_start(solution.choices, 6) and solution.mismatch == @total(solution.choices)
}

pub spec fn Search.is_under_way(
  self,
  choices: Choices,
  placed: Int,
  used: Int,
  mismatch: Int,
) -> Bool {
  @options.is_under_way(choices, placed, used) and mismatch == @mismatches.among(choices, placed)
}

pub spec fn Search.is_tallied(self, tally: Tally, limit: Int) -> Bool {
  tally.is_valid() and every other: Choices {
    tally.has(other) == (@options.is_start(other, 6) and @total(other) <= limit)
  }
}

// What placing the next face does to the mismatch.
pub proof fn adds_mismatch(mismatches: Mismatches, start: Choices, choices: Choices, placed: Int) {
  require 0 <= placed < 6, continues(choices, start, placed)

  total = mismatches.among(choices, placed + 1)
  claim mismatches.among(choices, placed) == mismatches.among(start, placed)
  claim every other: Choices {
    if continues(other, choices, placed + 1) { total <= mismatches.among(other, 6) }
  } by {
    only_grows(mismatches, choices, other, placed + 1)
  }

  only_grows(mismatches, start, choices, placed)
}

// The search and the claims agree on what's allowed, and on how well it fits.
pub proof fn agrees(search: Search, tiles: Tiles, clues: Clues, arrangement: Arrangement) {
  require search.is_for(tiles, clues)

  choices = choices_of(arrangement)
  claim search.options.is_start(choices, 6) == clues.allow(arrangement)
  claim search.total(choices) == mismatch_of(tiles, arrangement)

  measures_arrangement(search.mismatches, tiles, arrangement)
  allows_alike(search.options, clues, arrangement)
}

pub proof fn finds_the_best(
  search: Search,
  tiles: Tiles,
  clues: Clues,
  solution: Solution,
  best: Arrangement,
) {
  require search.is_for(tiles, clues),
    search.is_solution(solution),
    choices_of(best) == solution.choices
  require every other: Choices {
    if search.options.is_start(other, 6) { solution.mismatch <= search.total(other) }
  }

  claim clues.is_best(tiles, best) and solution.mismatch == mismatch_of(tiles, best)

  agrees(search, tiles, clues, best)
  prove every other: Arrangement {
    if clues.allow(other) { mismatch_of(tiles, best) <= mismatch_of(tiles, other) }
  } by {
    agrees(search, tiles, clues, other)
  }
}
