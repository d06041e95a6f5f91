// What a survey keeps of each panorama, and the searches of all of them at once.

part proofs/ballots

import ./arrangement { Arrangement }
import ./choices { Choices, arranged, choices_of, continues, rank }
import ./clues { Clues, backs_rivals }
import ./options { Options, allows_alike, goes_in_order, has_a_solution, takes_option }
import ./search { Search, adds_mismatch, finds_the_best, highest_as_good }
import ./seams { Mismatches, measures_arrangement, mismatch_of, only_grows, seams }
import ./tally { Tally }
import ./tiles { Tiles }

// All that's kept of a panorama. It backs each arrangement whose mismatch is within `limit`. There
// may be millions of those, so they aren't listed.
pub data Ballot {
  mismatches: Mismatches,
  lowest: Int,
  limit: Int,
  abstains: Bool,
  tiles: ProofOnly<Tiles>,
} where lowest <= limit

pub fn Ballot.of(tiles: Tiles, clues: Clues) -> Ballot {
  proved require clues.front != clues.top
  claim result.is_for(clues) and identical(result.tiles, tiles)

  search = Search { mismatches: Mismatches.of(tiles), options: Options.of(clues) }
  proof has_a_solution(search.options, clues)
  solution = search.best(seams.size * tiles.side)
  spec best = arranged(solution.choices)
  proof finds_the_best(search, tiles, clues, solution, best)
  limit = highest_as_good(solution.mismatch, clues.tolerance_percent)
  abstains = search.all_fit(limit)
  spec options = search.options
  ballot = Ballot {
    mismatches: search.mismatches,
    lowest: solution.mismatch,
    limit,
    abstains,
    tiles: proof_only(tiles),
  }

  // This is why the pixels are no longer needed.
  proof votes_truly(ballot, options, clues, best)
  ballot
}

// A panorama that may still back the arrangement that's being tried. `mismatch` is that of the
// seams between the faces that have been placed.
pub data Backer { ballot: read Ballot, mismatch: Int }

// Returns those that are left once `face` has been placed too.
fn still_backing(backers: [Backer], face: Size, choices: Choices) -> List<Backer> {
  proved require face < 6, are_measured(backers, choices, face)
  claim are_measured(result, choices, face + 1)
    and every each in result { each.mismatch <= each.ballot.limit }
  claim every whole: Choices {
    if continues(whole, choices, face + 1) { vote_alike(result, backers, whole) }
  }

  var left = List<Backer>()
  for backer in backers {
    proof adds_mismatch(backer.ballot.mismatches, choices, choices, face)
    mismatch = backer.mismatch + backer.ballot.mismatches.added_by(face, choices)
    if mismatch <= backer.ballot.limit { left.push(Backer { ballot: backer.ballot, mismatch }) }
  }

  left
}

// `support` is how many panoramas back the choices, and then in how many they have the lowest
// mismatch.
pub data Leader { choices: Choices, support: (Size, Size) }

// Goes through the options as `Search.improve` does, but for all the panoramas at once. Each drops
// out where its own search would, so this is no more work than searching them one by one. Support
// only falls as faces are placed, so a start that can't beat the leader is dropped. A tie goes to
// the one that's tried first, which depends only on the clues.
pub fn find_leader(
  options: Options,
  edit choices: Choices,
  placed: Size,
  used: Int,
  backers: [Backer],
  edit leader: Leader,
) {
  require placed < 6
  proved require options.is_under_way(choices, placed, used), are_measured(backers, choices, placed)
  proved require options.are_in_order(),
    every other: Choices {
      if options.completes(other, choices, placed) { leader.wins_a_tie(other) }
    }

  decreases 6 - placed
  spec start = old choices
  claim continues(choices, start, placed)
  claim leader == old leader or leader.replaces(old leader, options, start, placed, backers)
  claim every other: Choices {
    if options.completes(other, start, placed) { leader.holds_off(backers, other) }
  }

  for i, option in options.by_face[placed] {
    // Nothing that's been tried or dropped beats the leader, which is real if it has changed.
    invariant leader == old leader or leader.replaces(old leader, options, start, placed, backers)
    invariant continues(choices, start, placed)
    invariant every other: Choices {
      if options.is_tried(other, start, placed, i) { leader.holds_off(backers, other) }
    }

    // It comes before all that's still to be tried.
    invariant every other: Choices {
      if options.completes(other, start, placed) and not options.is_tried(other, start, placed, i) {
        leader.wins_a_tie(other)
      }
    }

    choices[placed] = option
    proof takes_option(options, start, choices, placed, used, i)
    proof goes_in_order(options, start, choices, placed, i)
    proof stay_measured(backers, start, choices, placed)
    bit = 1 << option.tile
    if used & bit != 0 { continue }
    left = still_backing(backers, placed, choices)
    support: (Size, Size) = (left.size, left.count(each => each.mismatch <= each.ballot.lowest))
    proof bound_support(left, choices, placed + 1)
    if support <= leader.support { continue }
    if placed == 5 {
      leader = Leader { choices, support }
    } else {
      find_leader(options, edit choices, placed + 1, used | bit, left, edit leader)
    }
  }
}

// Goes through the options as `find_leader` does, and counts each arrangement that has at least
// `fewest` backers. If that's 0 or less, it goes on where no panorama is left.
pub fn count_backed(
  options: Options,
  edit choices: Choices,
  placed: Size,
  used: Int,
  backers: [Backer],
  fewest: Int,
  edit tally: Tally,
) {
  require placed < 6
  proved require options.is_under_way(choices, placed, used), are_measured(backers, choices, placed)
  proved require tally.is_valid(),
    every other: Choices {
      if tally.has(other) { not options.completes(other, choices, placed) }
    }

  decreases 6 - placed
  spec start = old choices
  claim continues(choices, start, placed) and tally.is_valid()
  claim every other: Choices {
    tally.has(other)
      == ((old tally).has(other)
        or (options.completes(other, start, placed) and backing(backers, other) >= fewest))
  }

  for i, option in options.by_face[placed] {
    invariant every other: Choices {
      tally.has(other)
        == ((old tally).has(other)
          or (options.is_tried(other, start, placed, i) and backing(backers, other) >= fewest))
    }

    choices[placed] = option
    proof takes_option(options, start, choices, placed, used, i)
    proof stay_measured(backers, start, choices, placed)
    bit = 1 << option.tile
    if used & bit != 0 { continue }
    left = still_backing(backers, placed, choices)
    proof bound_support(left, choices, placed + 1)
    if left.size < fewest { continue }
    if placed == 5 {
      tally.add(choices)
    } else {
      count_backed(options, edit choices, placed + 1, used | bit, left, fewest, edit tally)
    }
  }
}
