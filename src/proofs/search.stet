// Words and lemmas for the search. It deals in choices, and its callers in arrangements.

part of search

// Whether it's the search of this panorama, and the limit lets in just the best one's rivals.
pub spec fn Search.is_for(self, tiles: Tiles, clues: Clues) -> Bool {
  @mismatches.are_of(tiles)
    and @options.are_for(clues)
    and clues.is_best(tiles, @best)
    and @lowest == mismatch_of(tiles, @best)
    and 100 * @limit <= (100 + clues.tolerance_percent) * @lowest < 100 * (@limit + 1)
}

pub spec fn Search.fits(self, whole: Choices) -> Bool { @mismatches.among(whole, 6) <= @limit }

// Whether this is the mismatch among an arrangement's first faces, which the rest can only add to.
pub spec fn is_mismatch(
  mismatch: Int,
  mismatches: Mismatches,
  whole: Choices,
  placed: Int,
) -> Bool {
  mismatch == mismatches.among(whole, placed) and mismatch <= mismatches.among(whole, 6)
}

proof fn adds_mismatch(mismatches: Mismatches, choices: Choices, face: Int) {
  require 0 <= face < 6

  mismatch = mismatches.among(choices, face + 1)
  claim every whole: Choices {
    if continues(whole, choices, face + 1) { is_mismatch(mismatch, mismatches, whole, face + 1) }
  } by {
    // The later faces can only add to it, which is what lets a search drop a start.
    only_grows(mismatches, choices, whole, face + 1)
  }
}

// The search and the claims agree on what's allowed, and on how well it fits.
pub proof fn agrees(search: Search, tiles: Tiles, clues: Clues, other: Arrangement) {
  require search.is_for(tiles, clues)

  choices = choices_of(other)
  claim search.options.allow(choices) == clues.allow(other)
  claim search.mismatches.among(choices, 6) == mismatch_of(tiles, other)
  claim (clues.allow(other) and search.fits(choices)) == clues.is_rival(tiles, search.best, other)

  measures_arrangement(search.mismatches, tiles, other)
  allows_alike(search.options, clues, other)
}

proof fn finds_the_best(
  mismatches: Mismatches,
  options: Options,
  tiles: Tiles,
  clues: Clues,
  best: Arrangement,
) {
  lowest = mismatches.among(choices_of(best), 6)

  require mismatches.are_of(tiles), options.are_for(clues), options.allow(choices_of(best))
  require every other: Choices {
    if options.allow(other) { lowest <= mismatches.among(other, 6) }
  }

  claim clues.is_best(tiles, best) and lowest == mismatch_of(tiles, best)

  measures_arrangement(mismatches, tiles, best)
  allows_alike(options, clues, best)
}
