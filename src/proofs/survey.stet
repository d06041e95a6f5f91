// Words and lemmas for surveys. Their searches deal in ballots, and their claims in pictures.

part of inference

spec fn Ballot.backs(self, choices: [Choice; 6]) -> Bool { @mismatches.among(choices, 6) <= @limit }

spec fn Ballot.is_lowest(self, choices: [Choice; 6]) -> Bool {
  @mismatches.among(choices, 6) <= @lowest
}

// Whether a ballot says of an arrangement what its panorama's pixels do.
spec fn Ballot.is_true_of(self, clues: Clues, arrangement: Arrangement) -> Bool {
  @backs(choices_of(arrangement)) == clues.backs(@tiles, arrangement)
    and @is_lowest(choices_of(arrangement)) == clues.is_best(@tiles, arrangement)
}

spec fn Ballot.is_for(self, clues: Clues) -> Bool {
  opaque

  (any best: Arrangement { clues.allow(best) and @backs(choices_of(best)) })
    and every other: Arrangement {
      if clues.allow(other) { @is_true_of(clues, other) }
    }
}

proof fn votes_truly(ballot: Ballot, clues: Clues, best: Arrangement) {
  require ballot.mismatches.are_of(ballot.tiles), clues.is_best(ballot.tiles, best)
  require ballot.lowest == mismatch_of(ballot.tiles, best)
  require 100 * ballot.limit
    <= (100 + clues.tolerance_percent) * ballot.lowest
    < 100 * (ballot.limit + 1)
  claim ballot.is_for(clues)

  measures_arrangement(ballot.mismatches, ballot.tiles, best)
  prove every other: Arrangement {
    if clues.allow(other) { ballot.is_true_of(clues, other) }
  } by {
    measures_arrangement(ballot.mismatches, ballot.tiles, other)
    backs_rivals(clues, ballot.tiles, best, other)
  }
}

// A panorama backs just what inference finds for it, or counts as equally good.
pub proof fn backs_rivals(clues: Clues, tiles: Tiles, best: Arrangement, other: Arrangement) {
  require clues.is_best(tiles, best)
  claim clues.backs(tiles, other) == clues.is_rival(tiles, best, other)
}
