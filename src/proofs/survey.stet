// Words and lemmas for surveys. Their searches deal in ballots, and their claims in pictures.

part of survey

proof fn counts_abstainers(survey: Survey) {
  claim survey.ballots.count(ballot => ballot.abstains) == survey.abstainers()

  prove every ballot in survey.ballots { ballot.abstains == survey.clues.abstains(ballot.tiles) }
}

// Whether a search begins with the survey's clues and all of its panoramas.
spec fn Survey.starts(self, options: Options, everyone: [Backer]) -> Bool {
  options.are_for(@clues)
    and everyone.size == @ballots.size
    and every i in 0..everyone.size { identical(everyone[i].ballot, @ballots[i]) }
}

// The searches and the claims agree on what's allowed, and on who backs it.
proof fn votes_agree(survey: Survey, options: Options, everyone: [Backer], other: Arrangement) {
  require survey.starts(options, everyone)

  choices = choices_of(other)
  claim options.allow(choices) == survey.clues.allow(other)
  claim if survey.clues.allow(other) {
    backing(everyone, choices) == survey.backers(other)
      and lowest_in(everyone, choices) == survey.lowest_in(other)
  }

  allows_alike(options, survey.clues, other)
  if survey.clues.allow(other) {
    prove every ballot in survey.ballots { ballot.is_true_of(survey.clues, other) }
  }
}

// The first panorama backs something, so the search can't end with no leader.
proof fn has_a_leader(survey: Survey, options: Options, everyone: [Backer], leader: Leader) {
  require survey.starts(options, everyone), everyone.size > 0, leader.leads(options, everyone)
  claim leader.support.backers > 0

  first = survey.ballots[0]
  prove every other: Arrangement {
    if survey.clues.allow(other) and first.backs(choices_of(other)) { leader.support.backers > 0 }
  } by {
    allows_alike(options, survey.clues, other)
  }
}

proof fn guesses_best(
  survey: Survey,
  options: Options,
  everyone: [Backer],
  leader: Leader,
  best: Arrangement,
) {
  require survey.starts(options, everyone), leader.leads(options, everyone)
  require choices_of(best) == leader.choices,
    options.allow(leader.choices),
    leader.support.backers > 0
  require leader.support.backers == backing(everyone, leader.choices),
    leader.support.lowest_in == lowest_in(everyone, leader.choices)
  claim survey.is_best_guess(best) and leader.support.backers == survey.backers(best)

  votes_agree(survey, options, everyone, best)
  prove every other: Arrangement {
    if survey.clues.allow(other) and other != best { survey.prefers(best, other) }
  } by {
    votes_agree(survey, options, everyone, other)
    choices_put(best)
    choices_put(other)
  }
}

proof fn counts_contenders(
  survey: Survey,
  options: Options,
  everyone: [Backer],
  best: Arrangement,
  lead: Int,
  tally: Tally,
) {
  require survey.starts(options, everyone), survey.clues.allow(best), lead >= 1, tally.is_valid()
  require every whole: Choices {
    tally.has(whole)
      == (options.allow(whole) and survey.backers(best) - backing(everyone, whole) < lead)
  }

  claim tally.count >= 1
  claim (tally.count > 1)
    == any other: Arrangement { survey.is_contender(best, lead, other) and other != best }
  claim every tile in 0..6 {
    every placement: Placement {
      tally.has_seen(tile, placement) == any other: Arrangement {
        survey.is_contender(best, lead, other) and other.placements[tile] == placement
      }
    }
  }

  prove every other: Arrangement {
    tally.counts(other) == survey.is_contender(best, lead, other)
  } by {
    votes_agree(survey, options, everyone, other)
  }

  describes_what_it_counts(tally, best)
}

// Findings that have the same contenders say the same of them.
pub proof fn have_like_contenders(
  a: Survey,
  first: Findings,
  b: Survey,
  second: Findings,
  lead: Int,
) {
  require first.have_contenders(a, lead), second.have_contenders(b, lead)
  require a.is_contender(first.best, lead, first.best),
    b.is_contender(second.best, lead, second.best)
  require every other: Arrangement {
    a.is_contender(first.best, lead, other) == b.is_contender(second.best, lead, other)
  }

  claim (first.count == 1) == (second.count == 1)
  claim every tile in 0..6 {
    every placement: Placement {
      first.candidates[tile].has(placement) == second.candidates[tile].has(placement)
    }
  }
}

// Each panorama says of an arrangement's mirror image what it says of the arrangement.
pub proof fn supports_mirror_image(survey: Survey, one: Arrangement) {
  require survey.clues.leave_mirroring_open()

  (clues, image) = (survey.clues, one.mirror_image())
  claim survey.backers(image) == survey.backers(one)
    and survey.lowest_in(image) == survey.lowest_in(one)

  allows_mirror_image(clues, one)
  prove every tiles in survey.panoramas() {
    clues.backs(tiles, image) == clues.backs(tiles, one)
      and clues.is_best(tiles, image) == clues.is_best(tiles, one)
  } by {
    mirror_image_fits_alike(tiles, one)
  }
}

pub proof fn tries_unmirrored_front_first(clues: Clues, one: Arrangement) {
  require clues.allow(one)

  (own, image) = (choices_of(one), choices_of(one.mirror_image()))
  claim if one.placements[clues.front].orientation.is_mirrored { rank(image) < rank(own) }

  choices_put(one)
  choices_put(one.mirror_image())
  if one.placements[clues.front].orientation.is_mirrored {
    ranks_by_first_difference(image, own, 0)
  }
}
