// Searches the arrangements of one panorama for those whose seams match best.

part proofs/search

import ./arrangement { Arrangement }
import ./choices { Choices, choices_of, continues, unchosen }
import ./clues { Clues }
import ./options { Options, allows_alike, takes_option }
import ./seams { Mismatches, max_mismatch, measures_arrangement, mismatch_of, only_grows }
import ./tally { Tally }
import ./tiles { Tiles }

pub data Search { mismatches: Mismatches, options: Options }

pub data Solution { choices: Choices, mismatch: Int }

// No arrangement has a higher mismatch.
const max_total = 12 * max_mismatch

// Returns the highest mismatch that's as good as the best.
pub fn highest_as_good(best: Int, tolerance_percent: u16) -> Int {
  proved require 0 <= best <= max_total
  claim 100 * result <= (100 + tolerance_percent) * best < 100 * (result + 1)

  Int(i128(best) * (100 + Int(tolerance_percent)) / 100)
}

// Returns the first solution with the lowest mismatch. A low limit drops nearly every start at
// once, so it begins with a hopeful one, and doubles that until something fits.
pub fn Search.best(self, hoped_for: Int) -> Solution {
  proved require @options.are_valid(), 0 < hoped_for <= max_total
  proved require any choices: Choices { @options.is_start(choices, 6) }
  claim @is_solution(result)
  claim every other: Choices {
    if @options.is_start(other, 6) { result.mismatch <= @total(other) }
  }

  var choices = unchosen, limit = hoped_for
  for doublings in 0..63 {
    invariant 1 << doublings <= limit <= 2 * max_total

    var best = Solution { choices, mismatch: limit + 1 }
    @improve(edit choices, 0, 0, 0, edit best)
    if best.mismatch <= limit { return best }
    limit *= 2
  }

  never  // A limit of `max_total` lets in every arrangement.
}

// Tries each option for the next face, and keeps any solution that beats `best`. The first `placed`
// choices are made, `used` has a bit for each of their tiles, and `mismatch` is that of the seams
// between them. It only grows, so a start that's already too poor is dropped.
fn Search.improve(
  self,
  edit choices: Choices,
  placed: Size,
  used: Int,
  mismatch: Int,
  edit best: Solution,
) {
  require placed < 6
  proved require @is_under_way(choices, placed, used, mismatch)
  decreases 6 - placed
  spec start = old choices
  claim continues(choices, start, placed)
  claim best == old best or (@is_solution(best) and best.mismatch < old best.mismatch)
  claim every other: Choices {
    if @options.completes(other, start, placed) { best.mismatch <= @total(other) }
  }

  for i, option in @options.by_face[placed] {
    // Nothing that's been tried or dropped beats the best, which is real if it has changed.
    invariant best == old best or (@is_solution(best) and best.mismatch < old best.mismatch)
    invariant every other: Choices {
      if @options.is_tried(other, start, placed, i) { best.mismatch <= @total(other) }
    }

    choices[placed] = option
    proof takes_option(@options, start, choices, placed, used, i)
    proof adds_mismatch(@mismatches, start, choices, placed)
    bit = 1 << option.tile
    if used & bit != 0 { continue }
    total = mismatch + @mismatches.added_by(placed, choices)
    if total >= best.mismatch { continue }
    if placed == 5 {
      best = Solution { choices, mismatch: total }
    } else {
      @improve(edit choices, placed + 1, used | bit, total, edit best)
    }
  }
}

// Counts each arrangement whose mismatch is within the limit.
pub fn Search.tally(self, limit: Int) -> Tally {
  proved require @options.are_valid()
  claim @is_tallied(result, limit)

  var choices = unchosen, tally = Tally {}
  @count(edit choices, 0, 0, 0, limit, edit tally)
  tally
}

// Goes through the options as `improve` does, but with a limit that stays the same.
fn Search.count(
  self,
  edit choices: Choices,
  placed: Size,
  used: Int,
  mismatch: Int,
  limit: Int,
  edit tally: Tally,
) {
  require placed < 6
  proved require @is_under_way(choices, placed, used, mismatch), tally.is_valid()
  proved require every other: Choices {
    if tally.has(other) { not @options.completes(other, choices, placed) }
  }

  decreases 6 - placed
  spec start = old choices
  claim continues(choices, start, placed) and tally.is_valid()
  claim every other: Choices {
    tally.has(other)
      == ((old tally).has(other)
        or (@options.completes(other, start, placed) and @total(other) <= limit))
  }

  for i, option in @options.by_face[placed] {
    invariant every other: Choices {
      tally.has(other)
        == ((old tally).has(other)
          or (@options.is_tried(other, start, placed, i) and @total(other) <= limit))
    }

    choices[placed] = option
    proof takes_option(@options, start, choices, placed, used, i)
    proof adds_mismatch(@mismatches, start, choices, placed)
    bit = 1 << option.tile
    if used & bit != 0 { continue }
    total = mismatch + @mismatches.added_by(placed, choices)
    if total > limit { continue }
    if placed == 5 {
      tally.add(choices)
    } else {
      @count(edit choices, placed + 1, used | bit, total, limit, edit tally)
    }
  }
}

// Whether every arrangement's mismatch is within the limit.
pub fn Search.all_fit(self, limit: Int) -> Bool {
  proved require @options.are_valid()
  claim result == every other: Choices {
    if @options.is_start(other, 6) { @total(other) <= limit }
  }

  // This spares a blank picture from trying them all. A landscape has a misfit almost at once.
  if @mismatches.ceiling() <= limit { return true }
  var choices = unchosen
  @find_misfit(edit choices, 0, 0, 0, limit) is none
}

// Goes through the options as `count` does, up to the first arrangement that's over the limit.
fn Search.find_misfit(
  self,
  edit choices: Choices,
  placed: Size,
  used: Int,
  mismatch: Int,
  limit: Int,
) -> Choices? {
  require placed < 6
  proved require @is_under_way(choices, placed, used, mismatch)
  decreases 6 - placed
  spec start = old choices
  claim continues(choices, start, placed)
  claim if result is some(misfit) { @options.is_start(misfit, 6) and @total(misfit) > limit }
  claim result is not none or every other: Choices {
    if @options.completes(other, start, placed) { @total(other) <= limit }
  }

  for i, option in @options.by_face[placed] {
    invariant every other: Choices {
      if @options.is_tried(other, start, placed, i) { @total(other) <= limit }
    }

    choices[placed] = option
    proof takes_option(@options, start, choices, placed, used, i)
    proof adds_mismatch(@mismatches, start, choices, placed)
    bit = 1 << option.tile
    if used & bit != 0 { continue }
    total = mismatch + @mismatches.added_by(placed, choices)
    if placed == 5 {
      if total > limit { return choices }
    } else if @find_misfit(edit choices, placed + 1, used | bit, total, limit) is some(misfit) {
      return misfit
    }
  }

  none
}
