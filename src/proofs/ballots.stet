// Words and lemmas for ballots, and for the support that they give.

part of ballots

pub spec fn Ballot.backs(self, choices: Choices) -> Bool { @mismatches.among(choices, 6) <= @limit }

pub spec fn Ballot.is_lowest(self, choices: Choices) -> Bool {
  @mismatches.among(choices, 6) <= @lowest
}

// Whether a ballot says of an arrangement what its panorama's pixels do.
pub spec fn Ballot.is_true_of(self, clues: Clues, arrangement: Arrangement) -> Bool {
  @backs(choices_of(arrangement)) == clues.backs(@tiles, arrangement)
    and @is_lowest(choices_of(arrangement)) == clues.is_best(@tiles, arrangement)
}

pub spec fn Ballot.is_for(self, clues: Clues) -> Bool {
  opaque

  (any best: Arrangement { clues.allow(best) and @backs(choices_of(best)) })
    and @abstains == clues.abstains(@tiles)
    and every other: Arrangement {
      if clues.allow(other) { @is_true_of(clues, other) }
    }
}

proof fn votes_truly(ballot: Ballot, options: Options, clues: Clues, best: Arrangement) {
  require ballot.mismatches.are_of(ballot.tiles), clues.is_best(ballot.tiles, best)
  require ballot.lowest == mismatch_of(ballot.tiles, best)
  require 100 * ballot.limit
    <= (100 + clues.tolerance_percent) * ballot.lowest
    < 100 * (ballot.limit + 1)
  require options.are_for(clues),
    ballot.abstains == every other: Choices {
      if options.is_start(other, 6) { ballot.backs(other) }
    }

  claim ballot.is_for(clues)

  // The table has the pixels' mismatches, and the limit lets in just the best one's rivals.
  measures_arrangement(ballot.mismatches, ballot.tiles, best)
  prove every other: Arrangement {
    if clues.allow(other) { ballot.is_true_of(clues, other) }
  } by {
    measures_arrangement(ballot.mismatches, ballot.tiles, other)
    backs_rivals(clues, ballot.tiles, best, other)
  }

  if ballot.abstains {
    prove every other: Arrangement {
      if clues.allow(other) { clues.backs(ballot.tiles, other) }
    } by {
      allows_alike(options, clues, other)
    }
  } else {
    prove every choices: Choices {
      if options.is_start(choices, 6) and not ballot.backs(choices) {
        not clues.abstains(ballot.tiles)
      }
    } by {
      allows_alike(options, clues, arranged(choices))
    }
  }
}

// How many of these panoramas back a whole arrangement's choices.
pub spec fn backing(backers: [Backer], whole: Choices) -> Int {
  backers.count(each => each.ballot.backs(whole))
}

// In how many of them those choices have the lowest mismatch.
pub spec fn favoring(backers: [Backer], whole: Choices) -> Int {
  backers.count(each => each.ballot.is_lowest(whole))
}

spec fn vote_alike(a: [Backer], b: [Backer], whole: Choices) -> Bool {
  backing(a, whole) == backing(b, whole) and favoring(a, whole) == favoring(b, whole)
}

pub spec fn are_measured(backers: [Backer], choices: Choices, placed: Int) -> Bool {
  every each in backers {
    each.mismatch == each.ballot.mismatches.among(choices, placed)
  }
}

proof fn stay_measured(backers: [Backer], start: Choices, choices: Choices, placed: Int) {
  require 0 <= placed <= 6, are_measured(backers, start, placed), continues(choices, start, placed)
  claim every each in backers {
    each.mismatch == each.ballot.mismatches.among(choices, placed)
  }
}

// Those that are left are the most that a start can end up with, and all that a whole has.
proof fn bound_support(left: [Backer], choices: Choices, placed: Int) {
  require 0 <= placed <= 6, are_measured(left, choices, placed)
  require every each in left { each.mismatch <= each.ballot.limit }

  hopeful = left.count(each => each.mismatch <= each.ballot.lowest)
  claim if placed == 6 {
    backing(left, choices) == left.size and favoring(left, choices) == hopeful
  }

  claim every whole: Choices {
    if continues(whole, choices, placed) {
      backing(left, whole) <= left.size and favoring(left, whole) <= hopeful
    }
  } by {
    prove every each in left { each.mismatch <= each.ballot.mismatches.among(whole, 6) } by {
      only_grows(each.ballot.mismatches, choices, whole, placed)
    }
  }
}

// Until something with a backer is found, there's no real leader, and so no tie to settle.
pub spec fn Leader.wins_a_tie(self, other: Choices) -> Bool {
  @support.0 == 0 or other == @choices or rank(@choices) < rank(other)
}

// Whether some other choices fail to beat the leader.
pub spec fn Leader.holds_off(self, backers: [Backer], other: Choices) -> Bool {
  if backing(backers, other) != @support.0 { return backing(backers, other) < @support.0 }
  if favoring(backers, other) != @support.1 { return favoring(backers, other) < @support.1 }
  @wins_a_tie(other)
}

// Whether the leader completes a start, and really has more support than an earlier one.
pub spec fn Leader.replaces(
  self,
  earlier: Leader,
  options: Options,
  start: Choices,
  placed: Int,
  backers: [Backer],
) -> Bool {
  options.completes(@choices, start, placed)
    and @support.0 == backing(backers, @choices)
    and @support.1 == favoring(backers, @choices)
    and @support > earlier.support
}

pub spec fn Leader.leads(self, options: Options, everyone: [Backer]) -> Bool {
  every other: Choices {
    if options.is_start(other, 6) { @holds_off(everyone, other) }
  }
}
