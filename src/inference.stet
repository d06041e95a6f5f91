// Works out an unknown arrangement, by finding the one whose seams match best.

import ./arrangement { Arrangement, Placement, Tile }
import ./faces { Face }
import ./orientation { Orientation }
import ./problem { Problem }
import ./seams { Choice, Mismatches, seams, seams_of }
import ./tiles { Tiles }

// What's known of an arrangement. Edges can't tell which way the whole cube points, so the front
// and the top have to be given.
pub data Clues {
  front: Tile,
  top: Tile,
  front_orientation: Orientation? = none,
  top_orientation: Orientation? = none,

  // Whether some faces may be mirrored and others not. Otherwise they're all mirrored if a given
  // orientation is, and else none are.
  may_mix_mirrors: Bool = false,

  // An arrangement is as good as the best if its mismatch is at most this much higher. With 0, only
  // exact ties count, so noise in a blank sky will pick a winner.
  tolerance_percent: u16 = 10,
}

pub type Inference = found(Arrangement) | ambiguous(Ambiguity)

pub data Ambiguity {
  count: Int,                         // How many arrangements are equally good.
  best: Arrangement,                  // One with the lowest mismatch, which may well be wrong.
  candidates: List<List<Placement>>,  // For each tile, the placements that it has in any of them.
}

// Returns the tiles whose face or orientation is in doubt.
pub fn Ambiguity.uncertain_tiles(self) -> List<Int> {
  var uncertain = List<Int>()
  for tile, placements in @candidates {
    if placements.size > 1 { uncertain.push(tile) }
  }

  uncertain
}

pub fn infer(tiles: Tiles, clues: Clues) -> Inference fails Problem {
  if clues.front == clues.top { fail Problem.front_is_top }
  search = Search {
    mismatches: Mismatches.of(tiles),
    options: Face.all.map(face => clues.options(face)),
  }

  // Rivals can only be counted once the best is known, so the first passes just find that.
  best = search.best(seams.size * tiles.side)
  limit = highest_as_good(best.mismatch, clues.tolerance_percent)
  var tally = Tally {}
  search.run(limit, (choices, _) => {
    tally.add(choices)
    limit
  })

  if tally.count == 1 { return :found(arranged(best.choices)) }
  :ambiguous(Ambiguity {
    count: tally.count,
    best: arranged(best.choices),
    candidates: tally.candidates(),
  })
}

// Returns the highest mismatch that's as good as the best.
fn highest_as_good(best: Int, tolerance_percent: u16) -> Int {
  Int(i128(best) * (100 + Int(tolerance_percent)) / 100)
}

// Returns every way of storing a face that the clues allow.
fn Clues.options(self, face: Face) -> List<Choice> {
  tiles: List<Tile> = match face {
    :front => [@front]
    :top => [@top]
    :right | :back | :left | :bottom =>
      List<Tile>.filled_by(6, tile => tile).filter(tile => tile != @front and tile != @top)
  }

  orientations = @orientations(face)
  tiles.flat_map(tile => orientations.map(orientation => Choice { tile, orientation }))
}

fn Clues.orientations(self, face: Face) -> List<Orientation> {
  if face is :front and @front_orientation is some(given) { return [given] }
  if face is :top and @top_orientation is some(given) { return [given] }

  // A panorama's mirror image has the same seams, so one face has to settle which is meant.
  given = [@front_orientation, @top_orientation].filter_map(each => each)
  if given.is_empty() and (face is :front or not @may_mix_mirrors) {
    return Orientation.all.filter(each => not each.is_mirrored)
  }

  Orientation.all.filter(
    each => @may_mix_mirrors or given.any(known => known.is_mirrored == each.is_mirrored)
  )
}

// `options` has a list for each face, in the order of `Face.all`.
data Search { mismatches: Mismatches, options: List<List<Choice>> }

data Solution { choices: [Choice; 6], mismatch: Int }

// Returns the first solution with the lowest mismatch. A low limit drops nearly every start at
// once, so it begins with a hopeful one, and doubles that until something fits.
fn Search.best(self, hoped_for: Int) -> Solution {
  require hoped_for > 0

  var best: Solution? = none
  for doublings in 0..63 {
    @run(hoped_for << doublings, (choices, mismatch) => {
      best = Solution { choices, mismatch }
      mismatch - 1
    })

    if best is some(found) { return found }
  }

  panic("the clues always allow an arrangement")
}

// Calls `visit` with each arrangement whose mismatch is within the limit, and with that mismatch.
// It returns the limit for the rest of the search.
fn Search.run(self, limit: Int, visit: fn([Choice; 6], Int) -> Int) {
  var choices = [Choice { tile: 0, orientation: :upright }; 6]
  _ = @extend(edit choices, 0, 0, 0, limit, visit)
}

// Tries each option for the next face, and returns the new limit. The first `placed` choices are
// made, `used` has a bit for each of their tiles, and `mismatch` is that of the seams between them.
// It only grows, so a start that's already too poor is dropped.
fn Search.extend(
  self,
  edit choices: [Choice; 6],
  placed: Size,
  used: Int,
  mismatch: Int,
  first_limit: Int,
  visit: fn([Choice; 6], Int) -> Int,
) -> Int {
  require placed < 6
  decreases 6 - placed

  var limit = first_limit
  for option in @options[placed] {
    bit = 1 << option.tile
    if used & bit != 0 { continue }
    choices[placed] = option
    var total = mismatch
    for seam in seams_of[placed] { total += @mismatches.along(seam, choices) }
    if total > limit { continue }
    limit = if placed == 5 {
      visit(choices, total)
    } else {
      @extend(edit choices, placed + 1, used | bit, total, limit, visit)
    }
  }

  limit
}

// The arrangements that are as good as the best. `seen` is by tile, face and orientation.
data Tally { count: Int = 0, seen: [[[Bool; 8]; 6]; 6] = [[[false; 8]; 6]; 6] }

fn Tally.add(edit self, choices: [Choice; 6]) {
  @count += 1
  for face, choice in choices { @seen[choice.tile][face][Int(choice.orientation)] = true }
}

fn Tally.candidates(self) -> List<List<Placement>> {
  all = Face.all.flat_map(face => Orientation.all.map(orientation => Placement {
    face,
    orientation,
  }))

  @seen.map(seen => all.filter(each => seen[Int(each.face)][Int(each.orientation)]))
}

fn arranged(choices: [Choice; 6]) -> Arrangement {
  var placements = [Placement { face: :front }; 6]
  for face, choice in choices {
    placements[choice.tile] = Placement { face: Face.all[face], orientation: choice.orientation }
  }

  Arrangement(placements) catch _ { panic("a solution uses each tile once") }
}
