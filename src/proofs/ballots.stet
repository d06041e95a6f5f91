// Words and lemmas for ballots, and for the support that they give.

part of ballots

pub spec fn Ballot.backs(self, choices: Choices) -> Bool { @mismatches.among(choices, 6) <= @limit }

pub spec fn Ballot.is_lowest(self, choices: Choices) -> Bool {
  @mismatches.among(choices, 6) <= @lowest
}

// Whether a ballot says of an arrangement what its panorama's pixels do.
pub spec fn Ballot.is_true_of(self, clues: Clues, arrangement: Arrangement) -> Bool {
  @backs(choices_of(arrangement)) == clues.backs(@tiles, arrangement)
    and @is_lowest(choices_of(arrangement)) == clues.is_best(@tiles, arrangement)
}

pub spec fn Ballot.is_for(self, clues: Clues) -> Bool {
  opaque

  (any best: Arrangement { clues.allow(best) and @backs(choices_of(best)) })
    and @abstains == clues.abstains(@tiles)
    and every other: Arrangement {
      if clues.allow(other) { @is_true_of(clues, other) }
    }
}

proof fn votes_truly(ballot: Ballot, search: Search, clues: Clues) {
  require search.is_for(ballot.tiles, clues), identical(ballot.mismatches, search.mismatches)
  require ballot.lowest == search.lowest, ballot.limit == search.limit
  require ballot.abstains == every whole: Choices {
    if search.options.allow(whole) { search.fits(whole) }
  }

  claim ballot.is_for(clues)

  // The table has the pixels' mismatches, and the limit lets in just the best one's rivals.
  agrees(search, ballot.tiles, clues, search.best)
  prove every other: Arrangement {
    if clues.allow(other) { ballot.is_true_of(clues, other) }
  } by {
    agrees(search, ballot.tiles, clues, other)
  }

  if ballot.abstains {
    prove every other: Arrangement {
      if clues.allow(other) { clues.backs(ballot.tiles, other) }
    }
  } else {
    prove every choices: Choices {
      if search.options.allow(choices) and not ballot.backs(choices) {
        not clues.abstains(ballot.tiles)
      }
    } by {
      agrees(search, ballot.tiles, clues, arranged(choices))
    }
  }
}

// How many of these panoramas back a whole arrangement's choices.
pub spec fn backing(backers: [Backer], whole: Choices) -> Int {
  backers.count(each => each.ballot.backs(whole))
}

// In how many of them those choices have the lowest mismatch.
pub spec fn lowest_in(backers: [Backer], whole: Choices) -> Int {
  backers.count(each => each.ballot.is_lowest(whole))
}

spec fn vote_alike(a: [Backer], b: [Backer], whole: Choices) -> Bool {
  backing(a, whole) == backing(b, whole) and lowest_in(a, whole) == lowest_in(b, whole)
}

pub spec fn Backer.is_new(self) -> Bool { @mismatch == 0 }

// Whether each has the mismatch of an arrangement's first faces, and that's within its limit.
spec fn are_measured(backers: [Backer], whole: Choices, placed: Int) -> Bool {
  every each in backers {
    is_mismatch(each.mismatch, each.ballot.mismatches, whole, placed)
      and each.mismatch <= each.ballot.limit
  }
}

// Whether those that have dropped out by then make no difference to an arrangement's support.
spec fn are_left(backers: [Backer], everyone: [Backer], whole: Choices, placed: Int) -> Bool {
  are_measured(backers, whole, placed) and vote_alike(backers, everyone, whole)
}

// Until something with a backer is found, there's no real leader, and so no tie to settle.
pub spec fn Leader.wins_a_tie(self, other: Choices) -> Bool {
  @support.backers == 0 or other == @choices or rank(@choices) < rank(other)
}

// Whether some other choices fail to beat the leader.
pub spec fn Leader.holds_off(self, backers: [Backer], other: Choices) -> Bool {
  if backing(backers, other) != @support.backers {
    return backing(backers, other) < @support.backers
  }

  if lowest_in(backers, other) != @support.lowest_in {
    return lowest_in(backers, other) < @support.lowest_in
  }

  @wins_a_tie(other)
}

// Whether the leader has the support that it's said to, unless nothing has been found yet.
pub spec fn Leader.is_real(self, options: Options, everyone: [Backer]) -> Bool {
  @support == Support {}
    or (options.allow(@choices)
      and @support.backers == backing(everyone, @choices)
      and @support.lowest_in == lowest_in(everyone, @choices))
}

pub spec fn Leader.leads(self, options: Options, everyone: [Backer]) -> Bool {
  every other: Choices {
    if options.allow(other) { @holds_off(everyone, other) }
  }
}
