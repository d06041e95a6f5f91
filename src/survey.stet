// Settles one arrangement for a batch of panoramas, by counting those that back each.

part of inference

// Panoramas that were all stored the same way. It doesn't borrow or copy their pictures.
pub type Survey { pub readonly clues: Clues, ballots: List<Ballot> }
  claim @clues.front != @clues.top
  claim every ballot in @ballots { ballot.is_for(@clues) }

// All that's kept of a panorama. It backs each arrangement whose mismatch is within `limit`. There
// may be millions of those, so they aren't listed.
data Ballot {
  mismatches: Mismatches,
  lowest: Int,
  limit: Int,
  abstains: Bool,
  tiles: ProofOnly<Tiles>,
} where lowest <= limit

// The panoramas that have been added, in order. Only claims can see them.
pub spec fn Survey.panoramas(self) -> [Tiles] { @ballots.map(ballot => ballot.tiles) }

// A majority is more than half of the panoramas that don't abstain.
pub type Verdict =
  | found      // A majority backs the best guess, and it's the only contender.
  | ambiguous  // A majority backs the best guess, or all abstain, but there are other contenders.
  | split      // Some don't abstain, and nothing has a majority, as when two drones are mixed.

pub data Findings {
  verdict: Verdict,
  best: Arrangement,                  // The best guess, which has the most backers.
  backers: Int,                       // How many panoramas back it.
  panoramas: Int,                     // How many there are in all.
  dissenters: List<Int>,              // The numbers of those that don't back it, in rising order.
  abstainers: Int,                    // How many back everything. They're among its backers.
  count: Int,                         // How many contenders there are.
  candidates: List<List<Placement>>,  // For each tile, the placements that it has in any of them.
}

// Returns the tiles whose face or orientation is in doubt.
pub fn Findings.uncertain_tiles(self) -> List<Int> {
  claim every tile: Int {
    result.has(tile) == (0 <= tile < @candidates.size and @candidates[tile].size > 1)
  }

  tiles_in_doubt(@candidates)
}

// How many panoramas back an arrangement.
pub spec fn Survey.backers(self, arrangement: Arrangement) -> Int {
  @panoramas().count(tiles => @clues.backs(tiles, arrangement))
}

// How many panoramas abstain.
pub spec fn Survey.abstainers(self) -> Int { @panoramas().count(tiles => @clues.abstains(tiles)) }

// In how many panoramas an arrangement has the lowest mismatch, or shares it.
pub spec fn Survey.lowest_in(self, arrangement: Arrangement) -> Int {
  @panoramas().count(tiles => @clues.is_best(tiles, arrangement))
}

// Whether it beats each other arrangement: by its backers, or else by having the lowest mismatch in
// more panoramas, or else by coming first in a fixed order.
pub spec fn Survey.is_best_guess(self, best: Arrangement) -> Bool {
  @clues.allow(best) and every other: Arrangement {
    if @clues.allow(other) and other != best { @prefers(best, other) }
  }
}

pub spec fn Survey.prefers(self, a: Arrangement, b: Arrangement) -> Bool {
  if @backers(a) != @backers(b) { return @backers(a) > @backers(b) }
  if @lowest_in(a) != @lowest_in(b) { return @lowest_in(a) > @lowest_in(b) }
  rank(choices_of(a)) < rank(choices_of(b))
}

pub spec fn Survey.is_contender(self, best: Arrangement, lead: Int, other: Arrangement) -> Bool {
  @clues.allow(other) and @backers(best) - @backers(other) < lead
}

// Whether the findings have the best guess, and say truly which panoramas back it.
pub spec fn Findings.have_best_guess(self, survey: Survey) -> Bool {
  panoramas = survey.panoramas()
  survey.is_best_guess(@best)
    and 1 <= @backers == survey.backers(@best)
    and @panoramas == panoramas.size
    and @dissenters
      == range_list(0, panoramas.size).filter(i => not survey.clues.backs(panoramas[i], @best))
}

// Whether the count is 1 just when the best guess is the only contender, and each tile's candidates
// are exactly the placements that the contenders give it, each listed once.
pub spec fn Findings.have_contenders(self, survey: Survey, lead: Int) -> Bool {
  @count >= 1
    and (@count > 1)
      == (any other: Arrangement { survey.is_contender(@best, lead, other) and other != @best })
    and @candidates.size == 6
    and (every placements in @candidates { are_distinct(placements) })
    and every tile in 0..6 {
      every placement: Placement {
        @candidates[tile].has(placement) == any other: Arrangement {
          survey.is_contender(@best, lead, other) and other.placements[tile] == placement
        }
      }
    }
}

// The clues apply to every panorama that's added.
pub fn Survey.new(clues: Clues) -> Survey fails Problem {
  claim succeeds == (clues.front != clues.top)
  claim if succeeds { result.clues == clues and result.panoramas().size == 0 }

  if clues.front == clues.top { fail Problem.front_is_top }
  Survey { clues, ballots: [] }
}

// Panoramas are numbered from 0, in the order that they're added.
pub fn Survey.add(edit self, tiles: Tiles) {
  claim @clues == old @clues and identical(@panoramas(), (old self).panoramas() + [tiles])
  claim terminates

  @ballots.push(Ballot.of(tiles, @clues))
}

fn Ballot.of(tiles: Tiles, clues: Clues) -> Ballot {
  proved require clues.front != clues.top
  claim result.is_for(clues) and identical(result.tiles, tiles)

  search = Search { mismatches: Mismatches.of(tiles), options: Options.of(clues) }
  proof has_a_solution(search.options, clues)
  solution = search.best(seams.size * tiles.side)
  spec best = arranged(solution.choices)
  proof finds_the_best(search, tiles, clues, solution, best)
  limit = highest_as_good(solution.mismatch, clues.tolerance_percent)
  abstains = search.all_fit(limit)
  spec options = search.options
  ballot = Ballot {
    mismatches: search.mismatches,
    lowest: solution.mismatch,
    limit,
    abstains,
    tiles: proof_only(tiles),
  }

  // This is why the pixels are no longer needed.
  proof votes_truly(ballot, options, clues, best)
  ballot
}

// A contender is an arrangement that the clues allow, and that trails the most backers by less than
// `lead`. With a lead of 1, the grain in a single flat sky can decide. Each call searches all the
// panoramas again.
pub fn Survey.ask(self, lead: Int = 2) -> Findings fails Problem {
  claim succeeds == (@panoramas().size > 0 and lead >= 1)
  claim if fails problem {
    problem == if @panoramas().size == 0 { :empty_survey } else { :lead_below_one(lead) }
  }

  claim if succeeds {
    result.have_best_guess(self) and result.have_contenders(self, lead)
  }

  claim if succeeds {
    voters = result.panoramas - result.abstainers
    is_split = voters > 0 and 2 * (result.backers - result.abstainers) <= voters
    result.abstainers == @abstainers()
      and (result.verdict is :split) == is_split
      and (result.verdict is :found) == (not is_split and result.count == 1)
  }

  claim terminates

  if @ballots.is_empty() { fail Problem.empty_survey }
  if lead < 1 { fail Problem.lead_below_one(lead) }

  options = Options.of(@clues)
  everyone = @ballots.map(ballot => Backer { ballot, mismatch: 0 })
  var choices = unchosen
  var leader = Leader { choices, support: (0, 0) }, contenders = Tally {}
  find_leader(options, edit choices, 0, 0, everyone, edit leader)
  proof has_a_leader(self, options, everyone, leader)
  (best, most) = (arranged(leader.choices), leader.support.0)
  proof guesses_best(self, options, everyone, leader, best)
  count_backed(options, edit choices, 0, 0, everyone, most - lead + 1, edit contenders)
  proof counts_contenders(self, options, everyone, best, lead, contenders)
  proof sees_contenders(self, options, everyone, best, lead, contenders)
  abstainers = @ballots.count(ballot => ballot.abstains)
  proof counts_abstainers(self)
  Findings {
    verdict: verdict_for(most - abstainers, @ballots.size - abstainers, contenders.count),
    best,
    backers: most,
    panoramas: @ballots.size,
    dissenters: @dissenters(best),
    abstainers,
    count: contenders.count,
    candidates: contenders.candidates(),
  }
}

// The voters are the panoramas that don't abstain, and `votes` of them back the best guess.
fn verdict_for(votes: Int, voters: Size, contenders: Int) -> Verdict {
  if voters > 0 and votes <= voters / 2 { return :split }
  if contenders == 1 { :found } else { :ambiguous }
}

fn Survey.dissenters(self, best: Arrangement) -> List<Int> {
  proved require @clues.allow(best)
  spec panoramas = @panoramas()
  claim result == range_list(0, panoramas.size).filter(i => not @clues.backs(panoramas[i], best))

  choices = choices_of(best)
  var numbers = List<Int>()
  for number, ballot in @ballots {
    invariant numbers == range_list(0, number).filter(i => not @clues.backs(panoramas[i], best))

    prove ballot.is_true_of(@clues, best)
    if ballot.mismatches.total(choices) > ballot.limit { numbers.push(number) }
  }

  numbers
}

// A panorama that may still back the arrangement that's being tried. `mismatch` is that of the
// seams between the faces that have been placed.
data Backer { ballot: read Ballot, mismatch: Int }

// Returns those that are left once `face` has been placed too.
fn still_backing(backers: [Backer], face: Size, choices: Choices) -> List<Backer> {
  proved require face < 6, are_measured(backers, choices, face)
  claim are_measured(result, choices, face + 1)
    and every each in result { each.mismatch <= each.ballot.limit }
  claim every whole: Choices {
    if continues(whole, choices, face + 1) { vote_alike(result, backers, whole) }
  }

  var left = List<Backer>()
  for backer in backers {
    proof adds_mismatch(backer.ballot.mismatches, choices, choices, face)
    mismatch = backer.mismatch + backer.ballot.mismatches.added_by(face, choices)
    if mismatch <= backer.ballot.limit { left.push(Backer { ballot: backer.ballot, mismatch }) }
  }

  left
}

// `support` is how many panoramas back the choices, and then in how many they have the lowest
// mismatch.
data Leader { choices: Choices, support: (Size, Size) }

// Goes through the options as `Search.improve` does, but for all the panoramas at once. Each drops
// out where its own search would, so this is no more work than searching them one by one. Support
// only falls as faces are placed, so a start that can't beat the leader is dropped. A tie goes to
// the one that's tried first, which depends only on the clues.
fn find_leader(
  options: Options,
  edit choices: Choices,
  placed: Size,
  used: Int,
  backers: [Backer],
  edit leader: Leader,
) {
  require placed < 6
  proved require options.is_under_way(choices, placed, used), are_measured(backers, choices, placed)
  proved require options.are_in_order(),
    every other: Choices {
      if options.completes(other, choices, placed) { leader.wins_a_tie(other) }
    }

  decreases 6 - placed
  spec start = old choices
  claim continues(choices, start, placed)
  claim leader == old leader or leader.replaces(old leader, options, start, placed, backers)
  claim every other: Choices {
    if options.completes(other, start, placed) { leader.holds_off(backers, other) }
  }

  for i, option in options.by_face[placed] {
    // Nothing that's been tried or dropped beats the leader, which is real if it has changed.
    invariant leader == old leader or leader.replaces(old leader, options, start, placed, backers)
    invariant continues(choices, start, placed)
    invariant every other: Choices {
      if options.is_tried(other, start, placed, i) { leader.holds_off(backers, other) }
    }

    // It comes before all that's still to be tried.
    invariant every other: Choices {
      if options.completes(other, start, placed) and not options.is_tried(other, start, placed, i) {
        leader.wins_a_tie(other)
      }
    }

    choices[placed] = option
    proof takes_option(options, start, choices, placed, used, i)
    proof goes_in_order(options, start, choices, placed, i)
    proof stay_measured(backers, start, choices, placed)
    bit = 1 << option.tile
    if used & bit != 0 { continue }
    left = still_backing(backers, placed, choices)
    support: (Size, Size) = (left.size, left.count(each => each.mismatch <= each.ballot.lowest))
    proof bound_support(left, choices, placed + 1)
    if support <= leader.support { continue }
    if placed == 5 {
      leader = Leader { choices, support }
    } else {
      find_leader(options, edit choices, placed + 1, used | bit, left, edit leader)
    }
  }
}

// Goes through the options as `find_leader` does, and counts each arrangement that has at least
// `fewest` backers. If that's 0 or less, it goes on where no panorama is left.
fn count_backed(
  options: Options,
  edit choices: Choices,
  placed: Size,
  used: Int,
  backers: [Backer],
  fewest: Int,
  edit tally: Tally,
) {
  require placed < 6
  proved require options.is_under_way(choices, placed, used), are_measured(backers, choices, placed)
  proved require tally.is_valid(),
    every other: Choices {
      if tally.has(other) { not options.completes(other, choices, placed) }
    }

  decreases 6 - placed
  spec start = old choices
  claim continues(choices, start, placed) and tally.is_valid()
  claim every other: Choices {
    tally.has(other)
      == ((old tally).has(other)
        or (options.completes(other, start, placed) and backing(backers, other) >= fewest))
  }

  for i, option in options.by_face[placed] {
    invariant every other: Choices {
      tally.has(other)
        == ((old tally).has(other)
          or (options.is_tried(other, start, placed, i) and backing(backers, other) >= fewest))
    }

    choices[placed] = option
    proof takes_option(options, start, choices, placed, used, i)
    proof stay_measured(backers, start, choices, placed)
    bit = 1 << option.tile
    if used & bit != 0 { continue }
    left = still_backing(backers, placed, choices)
    proof bound_support(left, choices, placed + 1)
    if left.size < fewest { continue }
    if placed == 5 {
      tally.add(choices)
    } else {
      count_backed(options, edit choices, placed + 1, used | bit, left, fewest, edit tally)
    }
  }
}
