// What a caller knows of an arrangement, and what that makes the best one for a panorama.

part proofs/clues

import ./arrangement { Arrangement, Tile }
import ./choices { Choice, arranged, choices_of, choices_put }
import ./faces { Face }
import ./orientation { Orientation }
import ./seams { mismatch_of }
import ./tiles { Tiles }

// What's known of an arrangement. Edges can't tell which way the whole cube points, so the front
// and the top have to be given.
pub data Clues {
  front: Tile,
  top: Tile,
  front_orientation: Orientation? = none,
  top_orientation: Orientation? = none,

  // Whether some faces may be mirrored and others not. A given orientation that's mirrored allows
  // that too. Otherwise none are. It then takes an orientation to tell a panorama from its mirror
  // image, so nothing is found without one.
  may_mix_mirrors: Bool = false,

  // An arrangement is as good as the best if its mismatch is at most this much higher. With 0, only
  // exact ties count, so noise in a blank sky will pick a winner.
  tolerance_percent: u16 = 10,
}

// Whether an arrangement agrees with the clues.
pub spec fn Clues.allow(self, arrangement: Arrangement) -> Bool {
  every tile, placement in arrangement.placements {
    @allow_choice(placement.face, tile, placement.orientation)
  }
}

internal spec fn Clues.allow_choice(self, face: Face, tile: Int, orientation: Orientation) -> Bool {
  (tile == @front) == (face is :front)
    and (tile == @top) == (face is :top)
    and @allow_orientation(face, orientation)
}

internal spec fn Clues.allow_orientation(self, face: Face, orientation: Orientation) -> Bool {
  if face is :front and @front_orientation is some(given) { return orientation == given }
  if face is :top and @top_orientation is some(given) { return orientation == given }
  if not orientation.is_mirrored { return true }

  @may_mix_mirrors
    or (@front_orientation is some(front) and front.is_mirrored)
    or (@top_orientation is some(top) and top.is_mirrored)
}

// Whether mirrors may be mixed, and no orientation tells a panorama from its mirror image.
pub spec fn Clues.leave_mirroring_open(self) -> Bool {
  @may_mix_mirrors and @front_orientation is none and @top_orientation is none
}

// Whether no arrangement that the clues allow fits better than this one.
pub spec fn Clues.is_best(self, tiles: Tiles, best: Arrangement) -> Bool {
  @allow(best) and every other: Arrangement {
    if @allow(other) { mismatch_of(tiles, best) <= mismatch_of(tiles, other) }
  }
}

// Whether the clues allow an arrangement, and it's as good as the best. The best is one of these.
pub spec fn Clues.is_rival(self, tiles: Tiles, best: Arrangement, other: Arrangement) -> Bool {
  @allow(other)
    and 100 * mismatch_of(tiles, other) <= (100 + @tolerance_percent) * mismatch_of(tiles, best)
}

// Whether a panorama backs an arrangement: the clues allow it, and nothing that they allow fits
// better by more than the tolerance.
pub spec fn Clues.backs(self, tiles: Tiles, arrangement: Arrangement) -> Bool {
  @allow(arrangement) and every other: Arrangement {
    if @allow(other) { @is_rival(tiles, other, arrangement) }
  }
}

// Whether a panorama backs every arrangement that the clues allow, as a black frame does.
pub spec fn Clues.abstains(self, tiles: Tiles) -> Bool {
  every arrangement: Arrangement {
    if @allow(arrangement) { @backs(tiles, arrangement) }
  }
}
