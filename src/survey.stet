// Settles one arrangement for a batch of panoramas, by counting those that back each.

part of inference

// Panoramas that were all stored the same way. It doesn't borrow or copy their pictures.
pub type Survey { pub readonly clues: Clues, ballots: List<Ballot> }
  claim @clues.front != @clues.top
  claim every ballot in @ballots { ballot.is_for(@clues) }

// All that's kept of a panorama. It backs each arrangement whose mismatch is within `limit`. There
// may be millions of those, so they aren't listed.
data Ballot { mismatches: Mismatches, lowest: Int, limit: Int, tiles: ProofOnly<Tiles> }
  where lowest <= limit

// The panoramas that have been added, in order. Only claims can see them.
pub spec fn Survey.panoramas(self) -> [Tiles] { @ballots.map(ballot => ballot.tiles) }

// Whether a panorama backs an arrangement: the clues allow it, and nothing that they allow fits
// better by more than the tolerance.
pub spec fn Clues.backs(self, tiles: Tiles, arrangement: Arrangement) -> Bool {
  @allow(arrangement) and every other: Arrangement {
    if @allow(other) { @is_rival(tiles, other, arrangement) }
  }
}

pub type Verdict =
  | found      // More than half back the best guess, and it's the only contender.
  | ambiguous  // More than half back the best guess, but there are other contenders.
  | split      // Nothing is backed by more than half, as when two drones are mixed.

pub data Findings {
  verdict: Verdict,
  best: Arrangement,                  // The best guess, which has the most backers.
  backers: Int,                       // How many panoramas back it.
  panoramas: Int,                     // How many there are in all.
  dissenters: List<Int>,              // The numbers of those that don't back it, in rising order.
  count: Int,                         // How many contenders there are.
  candidates: List<List<Placement>>,  // For each tile, the placements that it has in any of them.
}

// Returns the tiles whose face or orientation is in doubt.
pub fn Findings.uncertain_tiles(self) -> List<Int> { tiles_in_doubt(@candidates) }

// The clues apply to every panorama that's added.
pub fn Survey.new(clues: Clues) -> Survey fails Problem {
  claim succeeds == (clues.front != clues.top)
  claim if succeeds { result.clues == clues and result.panoramas().size == 0 }

  if clues.front == clues.top { fail Problem.front_is_top }
  Survey { clues, ballots: [] }
}

// Panoramas are numbered from 0, in the order that they're added.
pub fn Survey.add(edit self, tiles: Tiles) {
  claim @clues == old @clues and identical(@panoramas(), (old self).panoramas() + [tiles])
  claim terminates

  @ballots.push(Ballot.of(tiles, @clues))
}

fn Ballot.of(tiles: Tiles, clues: Clues) -> Ballot {
  proved require clues.front != clues.top
  claim result.is_for(clues) and identical(result.tiles, tiles)

  search = Search { mismatches: Mismatches.of(tiles), options: Options.of(clues) }
  proof has_a_solution(search.options, clues)
  solution = search.best(seams.size * tiles.side)
  spec best = arranged(solution.choices)
  proof finds_the_best(search, tiles, clues, solution, best)
  ballot = Ballot {
    mismatches: search.mismatches,
    lowest: solution.mismatch,
    limit: highest_as_good(solution.mismatch, clues.tolerance_percent),
    tiles: proof_only(tiles),
  }

  proof votes_truly(ballot, clues, best)
  ballot
}

// A contender is an arrangement that the clues allow, and that trails the most backers by less than
// `lead`. Each call searches all the panoramas again.
pub fn Survey.ask(self, lead: Int = 1) -> Findings fails Problem {
  if @ballots.is_empty() { fail Problem.empty_survey }
  if lead < 1 { fail Problem.lead_below_one(lead) }

  options = Options.of(@clues)
  everyone = @ballots.map(ballot => Backer { ballot, mismatch: 0 })
  var choices = [Choice { tile: 0, orientation: :upright }; 6]
  var leader = Leader { choices, support: (0, 0) }, contenders = Tally {}
  find_leader(options, edit choices, 0, 0, everyone, edit leader)
  most = leader.support.0
  count_backed(options, edit choices, 0, 0, everyone, most - lead + 1, edit contenders)
  Findings {
    verdict: verdict_for(most, @ballots.size, contenders.count),
    best: arranged(leader.choices),
    backers: most,
    panoramas: @ballots.size,
    dissenters: @dissenters(leader.choices),
    count: contenders.count,
    candidates: contenders.candidates(),
  }
}

fn verdict_for(backers: Int, panoramas: Int, contenders: Int) -> Verdict {
  if 2 * backers <= panoramas { :split } else if contenders == 1 { :found } else { :ambiguous }
}

fn Survey.dissenters(self, choices: [Choice; 6]) -> List<Int> {
  var numbers = List<Int>()
  for number, ballot in @ballots {
    if ballot.mismatches.total(choices) > ballot.limit { numbers.push(number) }
  }

  numbers
}

// A panorama that may still back the arrangement that's being tried. `mismatch` is that of the
// seams between the faces that have been placed.
data Backer { ballot: read Ballot, mismatch: Int }

// Returns those that are left once `face` has been placed too.
fn still_backing(backers: [Backer], face: Size, choices: [Choice; 6]) -> List<Backer> {
  var left = List<Backer>()
  for backer in backers {
    mismatch = backer.mismatch + backer.ballot.mismatches.added_by(face, choices)
    if mismatch <= backer.ballot.limit { left.push(Backer { ballot: backer.ballot, mismatch }) }
  }

  left
}

// `support` is how many panoramas back the choices, and then in how many they have the lowest
// mismatch.
data Leader { choices: [Choice; 6], support: (Int, Int) }

// Goes through the options as `Search.improve` does, but for all the panoramas at once. Each drops
// out where its own search would, so this is no more work than searching them one by one. Support
// only falls as faces are placed, so a start that can't beat the leader is dropped. A tie goes to
// the one that's tried first, which depends only on the clues.
fn find_leader(
  options: Options,
  edit choices: [Choice; 6],
  placed: Size,
  used: Int,
  backers: [Backer],
  edit leader: Leader,
) {
  require placed < 6
  decreases 6 - placed

  for option in options.by_face[placed] {
    choices[placed] = option
    bit = 1 << option.tile
    if used & bit != 0 { continue }
    left = still_backing(backers, placed, choices)
    support: (Int, Int) = (left.size, left.count(each => each.mismatch <= each.ballot.lowest))
    if support <= leader.support { continue }
    if placed == 5 {
      leader = Leader { choices, support }
    } else {
      find_leader(options, edit choices, placed + 1, used | bit, left, edit leader)
    }
  }
}

// Goes through the options as `find_leader` does, and counts each arrangement that has at least
// `fewest` backers. If that's 0 or less, it goes on where no panorama is left.
fn count_backed(
  options: Options,
  edit choices: [Choice; 6],
  placed: Size,
  used: Int,
  backers: [Backer],
  fewest: Int,
  edit tally: Tally,
) {
  require placed < 6
  decreases 6 - placed

  for option in options.by_face[placed] {
    choices[placed] = option
    bit = 1 << option.tile
    if used & bit != 0 { continue }
    left = still_backing(backers, placed, choices)
    if left.size < fewest { continue }
    if placed == 5 {
      tally.add(choices)
    } else {
      count_backed(options, edit choices, placed + 1, used | bit, left, fewest, edit tally)
    }
  }
}
