// Settles one arrangement for a batch of panoramas, by counting those that back each.

part proofs/survey

import ./arrangement { Arrangement, Placement }
import ./ballots { Backer, Ballot, Leader, backing, count_backed, find_leader, lowest_in }
import ./candidates { are_in_doubt, tiles_in_doubt }
import ./choices { Choices, arranged, choices_of, choices_put, rank, ranks_by_first_difference }
import ./clues { Clues, allows_mirror_image }
import ./distinct { are_distinct }
import ./options { Options, allows_alike }
import ./problem { Problem }
import ./seams { mirror_image_fits_alike }
import ./tally { Tally, describes_what_it_counts }
import ./tiles { Tiles }

// Panoramas that were all stored the same way. It doesn't borrow or copy their pictures.
pub type Survey { pub readonly clues: Clues, ballots: List<Ballot> }
  claim @clues.front != @clues.top
  claim every ballot in @ballots { ballot.is_for(@clues) }

// The panoramas that have been added, in order. Only claims can see them.
pub spec fn Survey.panoramas(self) -> [Tiles] { @ballots.map(ballot => ballot.tiles) }

// A majority is more than half of the panoramas that don't abstain.
pub type Verdict =
  | found      // A majority backs the best guess, and it's the only contender.
  | ambiguous  // A majority backs the best guess, or all abstain, but there are other contenders.
  | split      // Some don't abstain, and nothing has a majority, as when two drones are mixed.

pub data Findings {
  verdict: Verdict,
  best: Arrangement,                  // The best guess, which has the most backers.
  backers: Int,                       // How many panoramas back it.
  panoramas: Int,                     // How many there are in all.
  dissenters: List<Int>,              // The numbers of those that don't back it, in rising order.
  abstainers: Int,                    // How many back everything. They're among its backers.
  count: Int,                         // How many contenders there are.
  candidates: List<List<Placement>>,  // For each tile, the placements that it has in any of them.
}

// Returns the tiles whose face or orientation is in doubt.
pub fn Findings.uncertain_tiles(self) -> List<Int> {
  claim are_in_doubt(result, @candidates)

  tiles_in_doubt(@candidates)
}

// How many panoramas back an arrangement.
pub spec fn Survey.backers(self, arrangement: Arrangement) -> Int {
  @panoramas().count(tiles => @clues.backs(tiles, arrangement))
}

// How many panoramas abstain.
pub spec fn Survey.abstainers(self) -> Int { @panoramas().count(tiles => @clues.abstains(tiles)) }

// In how many panoramas an arrangement has the lowest mismatch, or shares it.
pub spec fn Survey.lowest_in(self, arrangement: Arrangement) -> Int {
  @panoramas().count(tiles => @clues.is_best(tiles, arrangement))
}

// Whether it beats each other arrangement: by its backers, or else by having the lowest mismatch in
// more panoramas, or else by coming first in a fixed order.
pub spec fn Survey.is_best_guess(self, best: Arrangement) -> Bool {
  @clues.allow(best) and every other: Arrangement {
    if @clues.allow(other) and other != best { @prefers(best, other) }
  }
}

pub spec fn Survey.prefers(self, a: Arrangement, b: Arrangement) -> Bool {
  if @backers(a) != @backers(b) { return @backers(a) > @backers(b) }
  if @lowest_in(a) != @lowest_in(b) { return @lowest_in(a) > @lowest_in(b) }
  rank(choices_of(a)) < rank(choices_of(b))
}

pub spec fn Survey.is_contender(self, best: Arrangement, lead: Int, other: Arrangement) -> Bool {
  @clues.allow(other) and @backers(best) - @backers(other) < lead
}

// Whether the findings have the best guess, and say truly which panoramas back it.
pub spec fn Findings.have_best_guess(self, survey: Survey) -> Bool {
  panoramas = survey.panoramas()
  survey.is_best_guess(@best)
    and 1 <= @backers == survey.backers(@best)
    and @panoramas == panoramas.size
    and @dissenters
      == range_list(0, panoramas.size).filter(i => not survey.clues.backs(panoramas[i], @best))
}

// Whether the count is 1 just when the best guess is the only contender, and each tile's candidates
// are exactly the placements that the contenders give it, each listed once.
pub spec fn Findings.have_contenders(self, survey: Survey, lead: Int) -> Bool {
  @count >= 1
    and (@count > 1)
      == (any other: Arrangement { survey.is_contender(@best, lead, other) and other != @best })
    and @candidates.size == 6
    and (every placements in @candidates { are_distinct(placements) })
    and every tile in 0..6 {
      every placement: Placement {
        @candidates[tile].has(placement) == any other: Arrangement {
          survey.is_contender(@best, lead, other) and other.placements[tile] == placement
        }
      }
    }
}

// The clues apply to every panorama that's added.
pub fn Survey.new(clues: Clues) -> Survey fails Problem {
  claim succeeds == (clues.front != clues.top)
  claim if succeeds { result.clues == clues and result.panoramas().size == 0 }

  if clues.front == clues.top { fail Problem.front_is_top }
  Survey { clues, ballots: [] }
}

// Panoramas are numbered from 0, in the order that they're added.
pub fn Survey.add(edit self, tiles: Tiles) {
  claim @clues == old @clues and identical(@panoramas(), (old self).panoramas() + [tiles])
  claim terminates

  @ballots.push(Ballot.of(tiles, @clues))
}

// A contender is an arrangement that the clues allow, and that trails the most backers by less than
// `lead`. With a lead of 1, the grain in a single flat sky can decide. Each call searches all the
// panoramas again.
pub fn Survey.ask(self, lead: Int = 2) -> Findings fails Problem {
  claim succeeds == (@panoramas().size > 0 and lead >= 1)
  claim if fails problem {
    problem == if @panoramas().size == 0 { :empty_survey } else { :lead_below_one(lead) }
  }

  claim if succeeds {
    result.have_best_guess(self) and result.have_contenders(self, lead)
  }

  claim if succeeds {
    voters = result.panoramas - result.abstainers
    is_split = voters > 0 and 2 * (result.backers - result.abstainers) <= voters
    result.abstainers == @abstainers()
      and (result.verdict is :split) == is_split
      and (result.verdict is :found) == (not is_split and result.count == 1)
  }

  claim terminates

  if @ballots.is_empty() { fail Problem.empty_survey }
  if lead < 1 { fail Problem.lead_below_one(lead) }

  options = Options.of(@clues)
  everyone = @ballots.map(ballot => Backer { ballot, mismatch: 0 })
  leader = find_leader(options, everyone)
  proof has_a_leader(self, options, everyone, leader)
  (best, most) = (arranged(leader.choices), leader.support.backers)
  proof guesses_best(self, options, everyone, leader, best)
  contenders = count_backed(options, everyone, most - lead + 1)
  proof counts_contenders(self, options, everyone, best, lead, contenders)
  abstainers = @ballots.count(ballot => ballot.abstains)
  proof counts_abstainers(self)
  Findings {
    verdict: verdict_for(most - abstainers, @ballots.size - abstainers, contenders.count),
    best,
    backers: most,
    panoramas: @ballots.size,
    dissenters: @dissenters(best),
    abstainers,
    count: contenders.count,
    candidates: contenders.candidates(),
  }
}

// The voters are the panoramas that don't abstain, and `votes` of them back the best guess.
fn verdict_for(votes: Int, voters: Size, contenders: Int) -> Verdict {
  if voters > 0 and votes <= voters / 2 { return :split }
  if contenders == 1 { :found } else { :ambiguous }
}

fn Survey.dissenters(self, best: Arrangement) -> List<Int> {
  proved require @clues.allow(best)
  spec panoramas = @panoramas()
  claim result == range_list(0, panoramas.size).filter(i => not @clues.backs(panoramas[i], best))

  choices = choices_of(best)
  var numbers = List<Int>()
  for number, ballot in @ballots {
    invariant numbers == range_list(0, number).filter(i => not @clues.backs(panoramas[i], best))

    prove ballot.is_true_of(@clues, best)
    if ballot.mismatches.total(choices) > ballot.limit { numbers.push(number) }
  }

  numbers
}
