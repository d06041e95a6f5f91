// Works out an unknown arrangement, by finding the one whose seams match best.

import ./arrangement { Arrangement, Placement, Tile }
import ./faces { Face }
import ./orientation { Orientation }
import ./problem { Problem }
import ./seams { Choice, Mismatches, seams }
import ./tiles { Tiles }

// What's known of an arrangement. Edges can't tell which way the whole cube points, so the front
// and the top have to be given.
pub data Clues {
  front: Tile,
  top: Tile,
  front_orientation: Orientation? = none,
  top_orientation: Orientation? = none,

  // Whether some faces may be mirrored and others not. Otherwise they're all mirrored if a given
  // orientation is, and else none are.
  may_mix_mirrors: Bool = false,

  // An arrangement is as good as the best if its mismatch is at most this much higher. With 0, only
  // exact ties count, so noise in a blank sky will pick a winner.
  tolerance_percent: u16 = 10,
}

pub type Inference = found(Arrangement) | ambiguous(Ambiguity)

pub data Ambiguity {
  count: Int,                         // How many arrangements are equally good.
  best: Arrangement,                  // One with the lowest mismatch, which may well be wrong.
  candidates: List<List<Placement>>,  // For each tile, the placements that it has in any of them.
}

// Returns the tiles whose face or orientation is in doubt.
pub fn Ambiguity.uncertain_tiles(self) -> List<Int> {
  var uncertain = List<Int>()
  for tile, placements in @candidates {
    if placements.size > 1 { uncertain.push(tile) }
  }

  uncertain
}

pub fn infer(tiles: Tiles, clues: Clues) -> Inference fails Problem {
  if clues.front == clues.top { fail Problem.front_is_top }
  search = Search {
    mismatches: Mismatches.of(tiles),
    options: Face.all.map(face => clues.options(face)),
    tolerance_percent: clues.tolerance_percent,
  }

  // Rivals can only be counted once the best is known, so the first pass just finds that.
  tally = search.run(search.run(none).best)
  best = arranged((tally.best else panic("the clues always allow an arrangement")).choices)
  if tally.count == 1 { return :found(best) }
  :ambiguous(Ambiguity { count: tally.count, best, candidates: tally.candidates() })
}

// Returns every way of storing a face that the clues allow.
fn Clues.options(self, face: Face) -> List<Choice> {
  tiles: List<Tile> = match face {
    :front => [@front]
    :top => [@top]
    :right | :back | :left | :bottom =>
      List<Tile>.filled_by(6, tile => tile).filter(tile => tile != @front and tile != @top)
  }

  orientations = @orientations(face)
  tiles.flat_map(tile => orientations.map(orientation => Choice { tile, orientation }))
}

fn Clues.orientations(self, face: Face) -> List<Orientation> {
  if face is :front and @front_orientation is some(given) { return [given] }
  if face is :top and @top_orientation is some(given) { return [given] }

  // A panorama's mirror image has the same seams, so one face has to settle which is meant.
  given = [@front_orientation, @top_orientation].filter_map(each => each)
  if given.is_empty() and (face is :front or not @may_mix_mirrors) {
    return Orientation.all.filter(each => not each.is_mirrored)
  }

  Orientation.all.filter(
    each => @may_mix_mirrors or given.any(known => known.is_mirrored == each.is_mirrored)
  )
}

// `options` has a list for each face, in the order of `Face.all`.
data Search { mismatches: Mismatches, options: List<List<Choice>>, tolerance_percent: u16 }

data Solution { choices: [Choice; 6], mismatch: Int }

// The solutions that were as good as the best so far. `seen` is by tile, face and orientation.
data Tally { best: Solution?, count: Int = 0, seen: [[[Bool; 8]; 6]; 6] = [[[false; 8]; 6]; 6] }

fn Search.run(self, best: Solution?) -> Tally {
  var tally = Tally { best }, choices = [Choice { tile: 0, orientation: :upright }; 6]
  @extend(edit choices, 0, 0, edit tally)
  tally
}

// Tries each option for the next face. The first `placed` choices are made, and `mismatch` is that
// of the seams between them. It only grows, so a start that's already too poor is dropped.
fn Search.extend(self, edit choices: [Choice; 6], placed: Size, mismatch: Int, edit tally: Tally) {
  decreases 6 - placed

  if tally.best is some(best) and not is_as_good(mismatch, best.mismatch, @tolerance_percent) {
    return
  }

  if placed >= 6 { return tally.add(Solution { choices, mismatch }) }
  for option in @options[placed] {
    if choices[..placed].any(earlier => earlier.tile == option.tile) { continue }
    choices[placed] = option
    var total = mismatch
    for seam in seams {
      if Int(seam.face) == placed { total += @mismatches.along(seam, choices) }
    }

    @extend(edit choices, placed + 1, total, edit tally)
  }
}

fn is_as_good(mismatch: Int, best: Int, tolerance_percent: u16) -> Bool {
  i128(mismatch) * 100 <= i128(best) * (100 + Int(tolerance_percent))
}

fn Tally.add(edit self, solution: Solution) {
  if @best is not some(best) or solution.mismatch < best.mismatch { @best = solution }
  @count += 1
  for face, choice in solution.choices { @seen[choice.tile][face][Int(choice.orientation)] = true }
}

fn Tally.candidates(self) -> List<List<Placement>> {
  all = Face.all.flat_map(face => Orientation.all.map(orientation => Placement {
    face,
    orientation,
  }))

  @seen.map(seen => all.filter(each => seen[Int(each.face)][Int(each.orientation)]))
}

fn arranged(choices: [Choice; 6]) -> Arrangement {
  var placements = [Placement { face: :front }; 6]
  for face, choice in choices {
    placements[choice.tile] = Placement { face: Face.all[face], orientation: choice.orientation }
  }

  Arrangement(placements) catch _ { panic("a solution uses each tile once") }
}
