// The cube in three dimensions, by OpenGL's table for cube maps. It knows nothing of which edges
// meet. Distances are in half pixels, so a cube of n pixels a side reaches from -n to n.

import cubefaces { Face, Format }

pub type Point = [Int; 3]

// Returns the center of a pixel of an upright face, which may be outside the face.
pub fn center(face: Face, side: Int, x: Int, y: Int) -> Point {
  (s, t) = (2 * x + 1 - side, 2 * y + 1 - side)
  match face {
    :right => [side, -t, -s]
    :left => [-side, -t, s]
    :top => [s, side, t]
    :bottom => [s, -side, -t]
    :front => [s, -t, side]
    :back => [-s, -t, -side]
  }
}

// Bends a point that's past one edge of its face around that edge, onto the cube.
pub fn folded(point: Point, side: Int) -> Point {
  overhang = max(point[0].abs(), max(point[1].abs(), point[2].abs())) - side
  var bent = point
  for edit along in bent {
    if along.abs() > side {
      along = along.sign() * side
    } else if along.abs() == side {
      along -= along.sign() * overhang
    }
  }

  bent
}

// Two pixels of upright faces that touch across a seam, each as its face, column and row.
pub data Contact { a: (Face, Int, Int), b: (Face, Int, Int) }

// Finds them by their centers, which are half a pixel apart in each of two directions.
pub fn contacts(side: Int) -> List<Contact> {
  var rim = List<(Face, Int, Int)>(), found = List<Contact>()
  for face in Face.all {
    for y in 0..side {
      for x in 0..side {
        if min(x, y) == 0 or max(x, y) == side - 1 { rim.push((face, x, y)) }
      }
    }
  }

  for i, a in rim {
    for b in rim[..i] {
      (p, q) = (center(a.0, side, a.1, a.2), center(b.0, side, b.1, b.2))
      if [0, 1, 2].sum(axis => (p[axis] - q[axis]).pow(2)) == 2 { found.push(Contact { a, b }) }
    }
  }

  found
}

// Returns the sum of the differences between two pixels' channels.
pub fn difference(format: Format, a: [u8], b: [u8]) -> Int {
  is_wide = format is :gray16 | :rgb16 | :rgba16
  var sum = 0
  for i in 0..a.size by (if is_wide { 2 } else { 1 }) {
    high = if is_wide { 256 * (Int(a[i + 1]) - b[i + 1]) } else { 0 }
    sum += (high + a[i] - b[i]).abs()
  }

  sum
}
