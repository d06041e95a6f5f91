// Searches the arrangements of one panorama for those whose seams match best.

part proofs/search

import ./arrangement { Arrangement }
import ./choices { Choices, arranged, choices_of, continues, unchosen }
import ./clues { Clues }
import ./options { Options, allows_alike, has_a_solution }
import ./seams { Mismatches, max_mismatch, measures_arrangement, mismatch_of, only_grows, seams }
import ./tally { Tally }
import ./tiles { Tiles }
import ./walk { Goal, walk }

// A panorama whose best arrangement is known. That one's mismatch is `lowest`, and any other is as
// good if its own is within `limit`.
pub data Search {
  mismatches: Mismatches,
  options: Options,
  best: Arrangement,
  lowest: Int,
  limit: Int,
} where 0 <= lowest <= limit

pub fn Search.of(tiles: Tiles, clues: Clues) -> Search {
  proved require clues.front != clues.top
  claim result.is_for(tiles, clues)

  mismatches = Mismatches.of(tiles)
  options = Options.of(clues)
  proof has_a_solution(options, clues)
  solution = best_solution(mismatches, options, seams.size * tiles.side)
  best = arranged(solution.choices)
  proof finds_the_best(mismatches, options, tiles, clues, best)
  limit = highest_as_good(solution.mismatch, clues.tolerance_percent)
  Search { mismatches, options, best, lowest: solution.mismatch, limit }
}

// Counts the arrangements that are as good as the best, which is one of them.
pub fn Search.rivals(self) -> Tally {
  claim result.is_valid() and every whole: Choices {
    result.has(whole) == (@options.allow(whole) and @fits(whole))
  }

  var tally = Tally {}
  walk(@options, EveryFit { mismatches: @mismatches, limit: @limit }, 0, edit tally)
  tally
}

// Whether every arrangement is as good as the best.
pub fn Search.all_fit(self) -> Bool {
  claim result == every whole: Choices {
    if @options.allow(whole) { @fits(whole) }
  }

  // This spares a blank picture from trying them all. A landscape has a misfit almost at once.
  if @mismatches.ceiling() <= @limit { return true }
  var misfit: Choices? = none
  walk(@options, FirstMisfit { mismatches: @mismatches, limit: @limit }, 0, edit misfit)
  misfit is none
}

pub data Solution { choices: Choices, mismatch: Int }

// No arrangement has a higher mismatch.
const max_total = 12 * max_mismatch

// Returns the first solution with the lowest mismatch. A low limit drops nearly every start at
// once, so it begins with a hopeful one, and doubles that until something fits.
fn best_solution(mismatches: Mismatches, options: Options, hoped_for: Int) -> Solution {
  proved require 0 < hoped_for <= max_total, any whole: Choices { options.allow(whole) }
  claim options.allow(result.choices) and result.mismatch == mismatches.among(result.choices, 6)
  claim every other: Choices {
    if options.allow(other) { result.mismatch <= mismatches.among(other, 6) }
  }

  var limit = hoped_for
  for doublings in 0..63 {
    invariant 1 << doublings <= limit <= 2 * max_total

    var best = Solution { choices: unchosen, mismatch: limit + 1 }
    walk(options, BestFit { mismatches, limit }, 0, edit best)
    if best.mismatch <= limit { return best }
    limit *= 2
  }

  never  // A limit of `max_total` lets in every arrangement.
}

// Returns the highest mismatch that's as good as the best.
fn highest_as_good(best: Int, tolerance_percent: u16) -> Int {
  proved require 0 <= best <= max_total
  claim 100 * result <= (100 + tolerance_percent) * best < 100 * (result + 1)

  Int(i128(best) * (100 + Int(tolerance_percent)) / 100)
}

// Returns the mismatch of the seams between the faces up to `face`, which is the score in the goals
// below. It only grows, so a start that's already too poor can be dropped.
pub fn mismatch_after(mismatches: Mismatches, earlier: Int, face: Size, choices: Choices) -> Int {
  proved require face < 6, is_mismatch(earlier, mismatches, choices, face)
  claim every whole: Choices {
    if continues(whole, choices, face + 1) { is_mismatch(result, mismatches, whole, face + 1) }
  }

  proof adds_mismatch(mismatches, choices, face)
  earlier + mismatches.added_by(face, choices)
}

// Finds the first arrangement with the lowest mismatch, if that's within the limit.
data BestFit { mismatches: read Mismatches, limit: Int }

BestFit is Goal {
  fn score(self, earlier: Int, face: Size, choices: Choices) -> Int {
    mismatch_after(@mismatches, earlier, face, choices)
  }

  fn wants(self, mismatch: Int, best: Solution) -> Bool { mismatch < best.mismatch }

  fn keep(self, choices: Choices, mismatch: Int, edit best: Solution) {
    best = Solution { choices, mismatch }
  }

  spec fn is_score(self, mismatch: Int, whole: Choices, placed: Int) -> Bool {
    is_mismatch(mismatch, @mismatches, whole, placed)
  }

  spec fn is_sound(self, best: Solution, options: Options) -> Bool {
    best.mismatch > @limit
      or (options.allow(best.choices) and best.mismatch == @mismatches.among(best.choices, 6))
  }

  spec fn settles(self, best: Solution, whole: Choices) -> Bool {
    best.mismatch <= @mismatches.among(whole, 6)
  }

  spec fn awaits(self, _best: Solution, _whole: Choices) -> Bool { true }
}

// Counts the arrangements that are within the limit.
data EveryFit { mismatches: read Mismatches, limit: Int }

EveryFit is Goal {
  fn score(self, earlier: Int, face: Size, choices: Choices) -> Int {
    mismatch_after(@mismatches, earlier, face, choices)
  }

  fn wants(self, mismatch: Int, _tally: Tally) -> Bool { mismatch <= @limit }

  fn keep(self, choices: Choices, _mismatch: Int, edit tally: Tally) { tally.add(choices) }

  spec fn is_score(self, mismatch: Int, whole: Choices, placed: Int) -> Bool {
    is_mismatch(mismatch, @mismatches, whole, placed)
  }

  spec fn is_sound(self, tally: Tally, options: Options) -> Bool {
    tally.is_valid() and every whole: Choices {
      if tally.has(whole) {
        options.allow(whole) and @mismatches.among(whole, 6) <= @limit
      }
    }
  }

  spec fn settles(self, tally: Tally, whole: Choices) -> Bool {
    tally.has(whole) or @mismatches.among(whole, 6) > @limit
  }

  spec fn awaits(self, tally: Tally, whole: Choices) -> Bool { not tally.has(whole) }
}

// Stops at the first arrangement that's over the limit.
data FirstMisfit { mismatches: read Mismatches, limit: Int }

FirstMisfit is Goal {
  fn score(self, earlier: Int, face: Size, choices: Choices) -> Int {
    mismatch_after(@mismatches, earlier, face, choices)
  }

  fn wants(self, _mismatch: Int, misfit: Choices?) -> Bool { misfit is none }

  fn keep(self, choices: Choices, mismatch: Int, edit misfit: Choices?) {
    if mismatch > @limit { misfit = choices }
  }

  spec fn is_score(self, mismatch: Int, whole: Choices, placed: Int) -> Bool {
    is_mismatch(mismatch, @mismatches, whole, placed)
  }

  spec fn is_sound(self, misfit: Choices?, options: Options) -> Bool {
    if misfit is some(whole) {
      options.allow(whole) and @mismatches.among(whole, 6) > @limit
    }
  }

  spec fn settles(self, misfit: Choices?, whole: Choices) -> Bool {
    misfit is not none or @mismatches.among(whole, 6) <= @limit
  }

  spec fn awaits(self, _misfit: Choices?, _whole: Choices) -> Bool { true }
}
