// What a survey keeps of each panorama, and the searches of all of them at once.

part proofs/ballots

import ./arrangement { Arrangement }
import ./choices { Choices, arranged, choices_of, continues, rank, unchosen }
import ./clues { Clues }
import ./options { Options }
import ./search { Search, agrees, is_mismatch, mismatch_after }
import ./seams { Mismatches }
import ./tally { Tally }
import ./tiles { Tiles }
import ./walk { Goal, walk }

// All that's kept of a panorama. It backs each arrangement whose mismatch is within `limit`. There
// may be millions of those, so they aren't listed.
pub data Ballot {
  mismatches: Mismatches,
  lowest: Int,
  limit: Int,
  abstains: Bool,
  tiles: ProofOnly<Tiles>,
} where 0 <= lowest <= limit

pub fn Ballot.of(tiles: Tiles, clues: Clues) -> Ballot {
  proved require clues.front != clues.top
  claim result.is_for(clues) and identical(result.tiles, tiles)

  search = Search.of(tiles, clues)
  spec before = search
  abstains = search.all_fit()
  ballot = Ballot {
    mismatches: search.mismatches,
    lowest: search.lowest,
    limit: search.limit,
    abstains,
    tiles: proof_only(tiles),
  }

  // This is why the pixels are no longer needed.
  proof votes_truly(ballot, before, clues)
  ballot
}

// How many panoramas back an arrangement, and in how many it has the lowest mismatch.
pub data Support { backers: Size = 0, lowest_in: Size = 0 }

fn Support.beats(self, other: Support) -> Bool {
  if @backers != other.backers { @backers > other.backers } else { @lowest_in > other.lowest_in }
}

// The arrangement with the most support so far. With no backers, it stands for none.
pub data Leader { choices: Choices = unchosen, support: Support = Support {} }

// Returns the arrangement with the most support. A tie goes to the one that's tried first.
pub fn find_leader(options: Options, everyone: List<Backer>) -> Leader {
  proved require every backer in everyone { backer.is_new() }
  claim result.is_real(options, everyone) and result.leads(options, everyone)

  var leader = Leader {}
  walk(options, MostSupport { everyone }, everyone, edit leader)
  leader
}

// Counts each arrangement that has at least `fewest` backers. If that's 0 or less, it goes on where
// no panorama is left.
pub fn count_backed(options: Options, everyone: List<Backer>, fewest: Int) -> Tally {
  proved require every backer in everyone { backer.is_new() }
  claim result.is_valid() and every whole: Choices {
    result.has(whole) == (options.allow(whole) and backing(everyone, whole) >= fewest)
  }

  var tally = Tally {}
  walk(options, EnoughBackers { everyone, fewest }, everyone, edit tally)
  tally
}

// A panorama that may still back the arrangement that's being tried. `mismatch` is that of the
// seams between the faces that have been placed.
pub data Backer { ballot: read Ballot, mismatch: Int }

// Returns those that are left once `face` has been placed too, which is the score in the goals
// below. Each drops out where its own search would, so this is no more work than searching them one
// by one.
fn still_backing(backers: [Backer], face: Size, choices: Choices) -> List<Backer> {
  proved require face < 6, are_measured(backers, choices, face)
  claim every whole: Choices {
    if continues(whole, choices, face + 1) {
      are_measured(result, whole, face + 1) and vote_alike(result, backers, whole)
    }
  }

  var left = List<Backer>()
  for backer in backers {
    mismatch = mismatch_after(backer.ballot.mismatches, backer.mismatch, face, choices)
    if mismatch <= backer.ballot.limit { left.push(Backer { ballot: backer.ballot, mismatch }) }
  }

  left
}

// Support only falls as faces are placed, so this is the most that a start can end up with.
fn support_of(backers: [Backer]) -> Support {
  claim every whole: Choices {
    every placed in 0..=6 {
      if are_measured(backers, whole, placed) {
        backing(backers, whole) <= result.backers and lowest_in(backers, whole) <= result.lowest_in
      }
    }
  }

  claim every whole: Choices {
    if are_measured(backers, whole, 6) {
      backing(backers, whole) == result.backers and lowest_in(backers, whole) == result.lowest_in
    }
  }

  claim result.lowest_in <= result.backers

  Support {
    backers: backers.size,
    lowest_in: backers.count(each => each.mismatch <= each.ballot.lowest),
  }
}

// Finds the first arrangement with the most support.
data MostSupport { everyone: [Backer] }

MostSupport is Goal {
  fn score(self, backers: List<Backer>, face: Size, choices: Choices) -> List<Backer> {
    still_backing(backers, face, choices)
  }

  fn wants(self, backers: List<Backer>, leader: Leader) -> Bool {
    support_of(backers).beats(leader.support)
  }

  fn keep(self, choices: Choices, backers: List<Backer>, edit leader: Leader) {
    leader = Leader { choices, support: support_of(backers) }
  }

  spec fn is_score(self, backers: List<Backer>, whole: Choices, placed: Int) -> Bool {
    are_left(backers, @everyone, whole, placed)
  }

  spec fn is_sound(self, leader: Leader, options: Options) -> Bool {
    leader.is_real(options, @everyone)
  }

  spec fn settles(self, leader: Leader, whole: Choices) -> Bool {
    leader.holds_off(@everyone, whole)
  }

  spec fn awaits(self, leader: Leader, whole: Choices) -> Bool { leader.wins_a_tie(whole) }
}

// Counts the arrangements that enough panoramas back.
data EnoughBackers { everyone: [Backer], fewest: Int }

EnoughBackers is Goal {
  fn score(self, backers: List<Backer>, face: Size, choices: Choices) -> List<Backer> {
    // A large lead lets in millions of starts that have no backers, so those are spared the call.
    if backers.is_empty() { [] } else { still_backing(backers, face, choices) }
  }

  fn wants(self, backers: List<Backer>, _tally: Tally) -> Bool { backers.size >= @fewest }

  fn keep(self, choices: Choices, _backers: List<Backer>, edit tally: Tally) { tally.add(choices) }

  spec fn is_score(self, backers: List<Backer>, whole: Choices, placed: Int) -> Bool {
    are_left(backers, @everyone, whole, placed)
  }

  spec fn is_sound(self, tally: Tally, options: Options) -> Bool {
    tally.is_valid() and every whole: Choices {
      if tally.has(whole) {
        options.allow(whole) and backing(@everyone, whole) >= @fewest
      }
    }
  }

  spec fn settles(self, tally: Tally, whole: Choices) -> Bool {
    tally.has(whole) or backing(@everyone, whole) < @fewest
  }

  spec fn awaits(self, tally: Tally, whole: Choices) -> Bool { not tally.has(whole) }
}
