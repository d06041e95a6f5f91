// The cube in space, which says what belongs in a face's border. It's only for claims, and knows
// nothing of the tables that the code uses.

import ./faces { Face }

// A place in space, in half pixels from the cube's center.
pub spec data Point { x: Int, y: Int, z: Int }

// A pixel of an upright face.
pub spec data Spot { face: Face, x: Int, y: Int }

pub spec fn Spot.is_within(self, side: Int) -> Bool { 0 <= @x < side and 0 <= @y < side }

// The point that's `s` to the right of an upright face's center and `t` below it, by OpenGL's table
// for cube maps. `depth` is how far it is from the cube's center, along the line through the
// face's.
pub spec fn in_space(face: Face, s: Int, t: Int, depth: Int) -> Point {
  match face {
    :right => Point { x: depth, y: -t, z: -s }
    :left => Point { x: -depth, y: -t, z: s }
    :top => Point { x: s, y: depth, z: t }
    :bottom => Point { x: s, y: -depth, z: -t }
    :front => Point { x: s, y: -t, z: depth }
    :back => Point { x: -s, y: -t, z: -depth }
  }
}

pub spec fn Spot.center(self, side: Int) -> Point {
  in_space(@face, 2 * @x + 1 - side, 2 * @y + 1 - side, side)
}

// Where a pixel that's past one edge of a face lands, when it's folded around that edge.
pub spec fn Spot.folded(self, side: Int) -> Point {
  (s, t) = (2 * @x + 1 - side, 2 * @y + 1 - side)
  overhang = max(s.abs(), t.abs()) - side
  in_space(@face, max(-side, min(s, side)), max(-side, min(t, side)), side - overhang)
}

// The center of the pixel of the top or the bottom that's nearest to one that's past two edges.
pub spec fn Spot.cornered(self, side: Int) -> Point {
  Point { x, y, z } = @center(side)
  Point { x: toward(x, side - 1), y: toward(y, side), z: toward(z, side - 1) }
}

spec fn toward(sign: Int, distance: Int) -> Int {
  if sign < 0 { -distance } else { distance }
}

// The pixel whose center is at a point on the cube.
pub spec fn spot_at(point: Point, side: Int) -> Spot {
  Point { x, y, z } = point
  (face, s, t): (Face, Int, Int) = if x == side {
    (:right, -z, -y)
  } else if x == -side {
    (:left, z, -y)
  } else if y == side {
    (:top, x, z)
  } else if y == -side {
    (:bottom, x, -z)
  } else if z == side {
    (:front, x, -y)
  } else {
    (:back, -x, -y)
  }

  Spot { face, x: (side - 1 + s) / 2, y: (side - 1 + t) / 2 }
}

// The pixel that a face shows here, which may be out in its border.
pub spec fn Spot.shown(self, side: Int) -> Spot {
  opaque

  if @is_within(side) { return self }
  is_on_edge = 0 <= @x < side or 0 <= @y < side
  spot_at(if is_on_edge { @folded(side) } else { @cornered(side) }, side)
}

// Along an edge, that's the pixel of another face that lies there when the border is folded onto
// the cube. In a corner, it's the top's or the bottom's pixel at that corner of the cube.
pub proof fn borders_adjoin(spot: Spot, side: Int) {
  require -side <= spot.x < 2 * side, -side <= spot.y < 2 * side

  shown = spot.shown(side)
  claim shown.is_within(side)
  claim if spot.is_within(side) {
    shown == spot
  } else if 0 <= spot.x < side or 0 <= spot.y < side {
    shown.face != spot.face and shown.center(side) == spot.folded(side)
  } else {
    shown.face is :top | :bottom and shown.center(side) == spot.cornered(side)
  }
}
