// The cube in three dimensions, by OpenGL's table for cube maps. It knows nothing of which edges
// meet. Distances are in half pixels, so a cube of n pixels a side reaches from -n to n.

import cubefaces { Face }

pub type Point = [Int; 3]

// Returns the center of a pixel of an upright face, which may be outside the face.
pub fn center(face: Face, side: Int, x: Int, y: Int) -> Point {
  (s, t) = (2 * x + 1 - side, 2 * y + 1 - side)
  match face {
    :right => [side, -t, -s]
    :left => [-side, -t, s]
    :top => [s, side, t]
    :bottom => [s, -side, -t]
    :front => [s, -t, side]
    :back => [-s, -t, -side]
  }
}

// Bends a point that's past one edge of its face around that edge, onto the cube.
pub fn folded(point: Point, side: Int) -> Point {
  overhang = max(point[0].abs(), max(point[1].abs(), point[2].abs())) - side
  var bent = point
  for edit along in bent {
    if along.abs() > side {
      along = along.sign() * side
    } else if along.abs() == side {
      along -= along.sign() * overhang
    }
  }

  bent
}
