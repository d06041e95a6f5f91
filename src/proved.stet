// The laws of the cube's geometry. This file is only here for its proofs.

import ./borders { Upright }
import ./faces { Edge, Face, neighbor }
import ./orientation { Orientation }
import ./seams { seams }
import ./window { Window }

// Undoing an orientation gives back the very same pixels, in the same order.
pub proof fn inverse_restores(window: Window, orientation: Orientation) {
  claim identical(window.oriented(orientation).oriented(orientation.inverse()), window)
}

// Each pixel of an oriented window is the one that the orientation names.
pub proof fn orients_each_pixel(window: Window, orientation: Orientation, x: Int, y: Int) {
  from = orientation.source(x, y, window.width, window.height)
  claim window.oriented(orientation).offset(x, y) == window.offset(from.0, from.1)
}

// A place in space, in half pixels from the cube's center.
spec data Point { x: Int, y: Int, z: Int }

// The center of a pixel of an upright face, by OpenGL's table for cube maps. `depth` is how far
// the pixel is from the cube's center, along the line through the face's.
spec fn center(face: Face, side: Int, column: Int, row: Int, depth: Int) -> Point {
  (s, t) = (2 * column + 1 - side, 2 * row + 1 - side)
  match face {
    :right => Point { x: depth, y: -t, z: -s }
    :left => Point { x: -depth, y: -t, z: s }
    :top => Point { x: s, y: depth, z: t }
    :bottom => Point { x: s, y: -depth, z: -t }
    :front => Point { x: s, y: -t, z: depth }
    :back => Point { x: -s, y: -t, z: -depth }
  }
}

spec fn on_cube(face: Face, side: Int, column: Int, row: Int) -> Point {
  center(face, side, column, row, side)
}

// Where a pixel that's past one edge of a face lands, when it's folded around that edge.
spec fn folded(face: Face, side: Int, column: Int, row: Int) -> Point {
  overhang = max((2 * column + 1 - side).abs(), (2 * row + 1 - side).abs()) - side
  flat = center(face, side, column, row, side - overhang)
  Point { x: within(flat.x, side), y: within(flat.y, side), z: within(flat.z, side) }
}

spec fn within(along: Int, side: Int) -> Int { max(-side, min(along, side)) }

// Where a piece of a bordered face starts, counting from the face's own first pixel.
spec fn start(piece: Int, side: Int, border: Int) -> Int {
  if piece == 0 { -border } else if piece == 1 { 0 } else { side }
}

// The face, column and row at a point on the cube. `borders_adjoin` also proves that it's right.
spec fn pixel_at(point: Point, side: Int) -> (Face, Int, Int) {
  Point { x, y, z } = point
  if x == side { return (:right, (side - 1 - z) / 2, (side - 1 - y) / 2) }
  if x == -side { return (:left, (side - 1 + z) / 2, (side - 1 - y) / 2) }
  if y == side { return (:top, (side - 1 + x) / 2, (side - 1 + z) / 2) }
  if y == -side { return (:bottom, (side - 1 + x) / 2, (side - 1 - z) / 2) }
  if z == side { return (:front, (side - 1 + x) / 2, (side - 1 - y) / 2) }
  (:back, (side - 1 - x) / 2, (side - 1 - y) / 2)
}

// Folded onto the cube, each pixel along an edge lands on a pixel of another face, and that's the
// one that it's read from.
pub fn borders_adjoin(
  cube: Upright,
  face: Face,
  column: Size,
  row: Size,
  border: Size,
  x: Size,
  y: Size,
) -> Window {
  spec side = cube.side
  proved require every i in 0..6 { cube.faces[i].width == side and cube.faces[i].height == side }
  proved require column < 3 and row < 3 and (column == 1) != (row == 1) and border <= side
  proved require x < (if column == 1 { side } else { border })
  proved require y < (if row == 1 { side } else { border })

  spec point = folded(face, side, start(column, side, border) + x, start(row, side, border) + y)
  spec other = pixel_at(point, side).0
  spec u = pixel_at(point, side).1
  spec v = pixel_at(point, side).2
  claim other != face and 0 <= u < side and 0 <= v < side and on_cube(other, side, u, v) == point
  claim x < result.width and y < result.height
  claim result.bytes == cube.faces[Int(other)].bytes
  claim place(result, x, y) == place(cube.faces[Int(other)], u, v)

  // Name the pixel by where it is in the unfolded neighbor, which takes no division.
  edge: Edge = if row == 0 {
    :upper
  } else if row == 2 {
    :lower
  } else if column == 0 {
    :left
  } else {
    :right
  }

  (adjoining, turn) = neighbor(face, edge)
  (left, top) = (
    if column == 0 { cube.side - border } else { 0 },
    if row == 0 { cube.side - border } else { 0 },
  )
  from = turn.source(left + x, top + y, cube.side, cube.side)
  prove other == adjoining and u == from.0 and v == from.1

  piece = cube.piece(face, column, row, border)
  unfolded = cube.faces[Int(adjoining)].oriented(turn)
  prove place(piece, x, y) == place(unfolded, left + x, top + y)
  prove place(unfolded, left + x, top + y) == place(cube.faces[Int(adjoining)], from.0, from.1)

  piece
}

spec fn place(window: Window, x: Int, y: Int) -> Int {
  window.origin + x * window.across + y * window.down
}

// The pixels that are compared along a seam touch in space. Their centers are on different faces,
// and half a pixel apart in each of two directions.
pub proof fn seams_touch(index: Size, side: Size, along: Size) {
  require index < seams.size, along < side

  seam = seams[index]
  a = seam.turn.source(along, 0, side, side)
  b = seam.earlier_turn.source(along, 0, side, side)
  p = on_cube(seam.face, side, a.0, a.1)
  q = on_cube(seam.earlier, side, b.0, b.1)
  claim seam.face != seam.earlier
  claim (p.x - q.x).abs() + (p.y - q.y).abs() + (p.z - q.z).abs() == 2
}
