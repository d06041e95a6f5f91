// Words and lemmas for the search. It deals in choices, and its callers in arrangements.

part of search

pub spec fn Search.is_for(self, tiles: Tiles, clues: Clues) -> Bool {
  @mismatches.are_of(tiles) and @options.are_for(clues)
}

pub spec fn Search.total(self, choices: Choices) -> Int { @mismatches.among(choices, 6) }

pub spec fn Search.is_solution(self, solution: Solution) -> Bool {
  @options.allow(solution.choices) and solution.mismatch == @total(solution.choices)
}

pub spec fn Search.is_tallied(self, tally: Tally, limit: Int) -> Bool {
  tally.is_valid() and every other: Choices {
    tally.has(other) == (@options.allow(other) and @total(other) <= limit)
  }
}

// Whether this is the mismatch among an arrangement's first faces, which the rest can only add to.
pub spec fn is_mismatch(
  mismatch: Int,
  mismatches: Mismatches,
  whole: Choices,
  placed: Int,
) -> Bool {
  mismatch == mismatches.among(whole, placed) and mismatch <= mismatches.among(whole, 6)
}

proof fn adds_mismatch(mismatches: Mismatches, choices: Choices, face: Int) {
  require 0 <= face < 6

  mismatch = mismatches.among(choices, face + 1)
  claim every whole: Choices {
    if continues(whole, choices, face + 1) { is_mismatch(mismatch, mismatches, whole, face + 1) }
  } by {
    only_grows(mismatches, choices, whole, face + 1)
  }
}

// The search and the claims agree on what's allowed, and on how well it fits.
pub proof fn agrees(search: Search, tiles: Tiles, clues: Clues, arrangement: Arrangement) {
  require search.is_for(tiles, clues)

  choices = choices_of(arrangement)
  claim search.options.allow(choices) == clues.allow(arrangement)
  claim search.total(choices) == mismatch_of(tiles, arrangement)

  measures_arrangement(search.mismatches, tiles, arrangement)
  allows_alike(search.options, clues, arrangement)
}

pub proof fn finds_the_best(
  search: Search,
  tiles: Tiles,
  clues: Clues,
  solution: Solution,
  best: Arrangement,
) {
  require search.is_for(tiles, clues),
    search.is_solution(solution),
    choices_of(best) == solution.choices
  require every other: Choices {
    if search.options.allow(other) { solution.mismatch <= search.total(other) }
  }

  claim clues.is_best(tiles, best) and solution.mismatch == mismatch_of(tiles, best)

  agrees(search, tiles, clues, best)
  prove every other: Arrangement {
    if clues.allow(other) { mismatch_of(tiles, best) <= mismatch_of(tiles, other) }
  } by {
    agrees(search, tiles, clues, other)
  }
}
