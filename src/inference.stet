// Works out an unknown arrangement, by finding the one whose seams match best.

part survey, proofs/inference, proofs/survey

import ./arrangement { Arrangement, Placement }
import ./choices {
  Choices, arranged, choices_of, choices_put, continues, puts, rank, ranks_by_first_difference,
  unchosen,
}
import ./clues { Clues, allows_mirror_image, backs_rivals }
import ./distinct { are_distinct }
import ./options { Options, allows_alike, goes_in_order, has_a_solution, takes_option }
import ./problem { Problem }
import ./seams {
  Mismatches, max_mismatch, measures_arrangement, mirror_image_fits_alike, mismatch_of, only_grows,
  seams,
}
import ./tally { Tally, tiles_in_doubt }
import ./tiles { Tiles }

pub type Inference = found(Arrangement) | ambiguous(Ambiguity)

pub data Ambiguity {
  count: Int,                         // How many arrangements are equally good.
  best: Arrangement,                  // One with the lowest mismatch, which may well be wrong.
  candidates: List<List<Placement>>,  // For each tile, the placements that it has in any of them.
}

// Returns the tiles whose face or orientation is in doubt.
pub fn Ambiguity.uncertain_tiles(self) -> List<Int> {
  claim every tile: Int {
    result.has(tile) == (0 <= tile < @candidates.size and @candidates[tile].size > 1)
  }

  tiles_in_doubt(@candidates)
}

// An arrangement is only found if it has no rival. Otherwise there really is one, and each tile's
// candidates are exactly the placements that the rivals give it, each listed once.
pub spec fn Inference.is_right(self, tiles: Tiles, clues: Clues) -> Bool {
  match self {
    :found(best) => clues.is_best(tiles, best) and every other: Arrangement {
      if clues.is_rival(tiles, best, other) { other == best }
    }
    :ambiguous(doubt) => clues.is_best(tiles, doubt.best)
      and doubt.count > 1
      and (any other: Arrangement {
        clues.is_rival(tiles, doubt.best, other) and other != doubt.best
      })
      and doubt.candidates.size == 6
      and (every placements in doubt.candidates { are_distinct(placements) })
      and every tile in 0..6 {
        every placement: Placement {
          doubt.candidates[tile].has(placement) == any other: Arrangement {
            clues.is_rival(tiles, doubt.best, other) and other.placements[tile] == placement
          }
        }
      }
  }
}

pub fn infer(tiles: Tiles, clues: Clues) -> Inference fails Problem {
  claim succeeds == (clues.front != clues.top)
  claim if succeeds { result.is_right(tiles, clues) }

  if clues.front == clues.top { fail Problem.front_is_top }
  search = Search { mismatches: Mismatches.of(tiles), options: Options.of(clues) }

  // Rivals can only be counted once the best is known, so the first passes just find that.
  prove search.is_for(tiles, clues)
  proof has_a_solution(search.options, clues)
  solution = search.best(seams.size * tiles.side)
  limit = highest_as_good(solution.mismatch, clues.tolerance_percent)
  tally = search.tally(limit)
  best = arranged(solution.choices)
  proof finds_the_best(search, tiles, clues, solution, best)
  if tally.count == 1 {
    proof has_no_rival(search, tiles, clues, best, limit, tally)
    return :found(best)
  }

  candidates = tally.candidates()
  proof has_a_rival(search, tiles, clues, best, limit, tally)
  proof sees_rivals(search, tiles, clues, best, limit, tally)
  :ambiguous(Ambiguity { count: tally.count, best, candidates })
}

// Returns the highest mismatch that's as good as the best.
fn highest_as_good(best: Int, tolerance_percent: u16) -> Int {
  proved require 0 <= best <= max_total
  claim 100 * result <= (100 + tolerance_percent) * best < 100 * (result + 1)

  Int(i128(best) * (100 + Int(tolerance_percent)) / 100)
}

data Search { mismatches: Mismatches, options: Options }

data Solution { choices: Choices, mismatch: Int }

// No arrangement has a higher mismatch.
const max_total = 12 * max_mismatch

// Returns the first solution with the lowest mismatch. A low limit drops nearly every start at
// once, so it begins with a hopeful one, and doubles that until something fits.
fn Search.best(self, hoped_for: Int) -> Solution {
  proved require @options.are_valid(), 0 < hoped_for <= max_total
  proved require any choices: Choices { @options.is_start(choices, 6) }
  claim @is_solution(result)
  claim every other: Choices {
    if @options.is_start(other, 6) { result.mismatch <= @total(other) }
  }

  var choices = unchosen, limit = hoped_for
  for doublings in 0..63 {
    invariant 1 << doublings <= limit <= 2 * max_total

    var best = Solution { choices, mismatch: limit + 1 }
    @improve(edit choices, 0, 0, 0, edit best)
    if best.mismatch <= limit { return best }
    limit *= 2
  }

  never  // A limit of `max_total` lets in every arrangement.
}

// Tries each option for the next face, and keeps any solution that beats `best`. The first `placed`
// choices are made, `used` has a bit for each of their tiles, and `mismatch` is that of the seams
// between them. It only grows, so a start that's already too poor is dropped.
fn Search.improve(
  self,
  edit choices: Choices,
  placed: Size,
  used: Int,
  mismatch: Int,
  edit best: Solution,
) {
  require placed < 6
  proved require @is_under_way(choices, placed, used, mismatch)
  decreases 6 - placed
  spec start = old choices
  claim continues(choices, start, placed)
  claim best == old best or (@is_solution(best) and best.mismatch < old best.mismatch)
  claim every other: Choices {
    if @options.completes(other, start, placed) { best.mismatch <= @total(other) }
  }

  for i, option in @options.by_face[placed] {
    // Nothing that's been tried or dropped beats the best, which is real if it has changed.
    invariant best == old best or (@is_solution(best) and best.mismatch < old best.mismatch)
    invariant every other: Choices {
      if @options.is_tried(other, start, placed, i) { best.mismatch <= @total(other) }
    }

    choices[placed] = option
    proof takes_option(@options, start, choices, placed, used, i)
    proof adds_mismatch(@mismatches, start, choices, placed)
    bit = 1 << option.tile
    if used & bit != 0 { continue }
    total = mismatch + @mismatches.added_by(placed, choices)
    if total >= best.mismatch { continue }
    if placed == 5 {
      best = Solution { choices, mismatch: total }
    } else {
      @improve(edit choices, placed + 1, used | bit, total, edit best)
    }
  }
}

// Counts each arrangement whose mismatch is within the limit.
fn Search.tally(self, limit: Int) -> Tally {
  proved require @options.are_valid()
  claim @is_tallied(result, limit)

  var choices = unchosen, tally = Tally {}
  @count(edit choices, 0, 0, 0, limit, edit tally)
  tally
}

// Goes through the options as `improve` does, but with a limit that stays the same.
fn Search.count(
  self,
  edit choices: Choices,
  placed: Size,
  used: Int,
  mismatch: Int,
  limit: Int,
  edit tally: Tally,
) {
  require placed < 6
  proved require @is_under_way(choices, placed, used, mismatch), tally.is_valid()
  proved require every other: Choices {
    if tally.has(other) { not @options.completes(other, choices, placed) }
  }

  decreases 6 - placed
  spec start = old choices
  claim continues(choices, start, placed) and tally.is_valid()
  claim every other: Choices {
    tally.has(other)
      == ((old tally).has(other)
        or (@options.completes(other, start, placed) and @total(other) <= limit))
  }

  for i, option in @options.by_face[placed] {
    invariant every other: Choices {
      tally.has(other)
        == ((old tally).has(other)
          or (@options.is_tried(other, start, placed, i) and @total(other) <= limit))
    }

    choices[placed] = option
    proof takes_option(@options, start, choices, placed, used, i)
    proof adds_mismatch(@mismatches, start, choices, placed)
    bit = 1 << option.tile
    if used & bit != 0 { continue }
    total = mismatch + @mismatches.added_by(placed, choices)
    if total > limit { continue }
    if placed == 5 {
      tally.add(choices)
    } else {
      @count(edit choices, placed + 1, used | bit, total, limit, edit tally)
    }
  }
}

// Whether every arrangement's mismatch is within the limit.
fn Search.all_fit(self, limit: Int) -> Bool {
  proved require @options.are_valid()
  claim result == every other: Choices {
    if @options.is_start(other, 6) { @total(other) <= limit }
  }

  // This spares a blank picture from trying them all. A landscape has a misfit almost at once.
  if @mismatches.ceiling() <= limit { return true }
  var choices = unchosen
  @find_misfit(edit choices, 0, 0, 0, limit) is none
}

// Goes through the options as `count` does, up to the first arrangement that's over the limit.
fn Search.find_misfit(
  self,
  edit choices: Choices,
  placed: Size,
  used: Int,
  mismatch: Int,
  limit: Int,
) -> Choices? {
  require placed < 6
  proved require @is_under_way(choices, placed, used, mismatch)
  decreases 6 - placed
  spec start = old choices
  claim continues(choices, start, placed)
  claim if result is some(misfit) { @options.is_start(misfit, 6) and @total(misfit) > limit }
  claim result is not none or every other: Choices {
    if @options.completes(other, start, placed) { @total(other) <= limit }
  }

  for i, option in @options.by_face[placed] {
    invariant every other: Choices {
      if @options.is_tried(other, start, placed, i) { @total(other) <= limit }
    }

    choices[placed] = option
    proof takes_option(@options, start, choices, placed, used, i)
    proof adds_mismatch(@mismatches, start, choices, placed)
    bit = 1 << option.tile
    if used & bit != 0 { continue }
    total = mismatch + @mismatches.added_by(placed, choices)
    if placed == 5 {
      if total > limit { return choices }
    } else if @find_misfit(edit choices, placed + 1, used | bit, total, limit) is some(misfit) {
      return misfit
    }
  }

  none
}
