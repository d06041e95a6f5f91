// The laws of the cube's geometry. This file is only here for its proofs.

import ./geometry { Spot }
import ./orientation { Orientation }
import ./seams { seams }
import ./window { Window }

// Undoing an orientation gives back the very same pixels, in the same order.
pub proof fn inverse_restores(window: Window, orientation: Orientation) {
  claim identical(window.oriented(orientation).oriented(orientation.inverse()), window)
}

// Each pixel of an oriented window is the one that the orientation names.
pub proof fn orients_each_pixel(window: Window, orientation: Orientation, x: Int, y: Int) {
  from = orientation.source(x, y, window.width, window.height)
  claim window.oriented(orientation).offset(x, y) == window.offset(from.0, from.1)
}

// The pixels that are compared along a seam touch in space. Their centers are on different faces,
// and half a pixel apart in each of two directions.
pub proof fn seams_touch(index: Size, side: Size, along: Size) {
  require index < seams.size, along < side

  seam = seams[index]
  a = seam.turn.source(along, 0, side, side)
  b = seam.earlier_turn.source(along, 0, side, side)
  p = Spot { face: seam.face, x: a.0, y: a.1 }.center(side)
  q = Spot { face: seam.earlier, x: b.0, y: b.1 }.center(side)
  claim seam.face != seam.earlier
  claim (p.x - q.x).abs() + (p.y - q.y).abs() + (p.z - q.z).abs() == 2
}
