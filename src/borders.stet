// Finds the pixels that surround a face. Everything here is upright.

import ./faces { Edge, Face, neighbor }
import ./geometry { Spot }
import ./window { Window }

// Six square faces of one size, in the order of `Face.all`.
pub data Upright { side: Size, faces: [Window; 6] }

pub spec fn Upright.is_valid(self) -> Bool {
  @side > 0 and every face in @faces {
    face.width == @side and face.height == @side and face.pixel_size == @faces[0].pixel_size
  }
}

pub spec fn Upright.color(self, spot: Spot) -> [u8] { @faces[Int(spot.face)].pixel(spot.x, spot.y) }

// Where a column or a row of pieces starts, counting from the face's own first pixel.
pub spec fn piece_start(piece: Int, side: Int, border: Int) -> Int {
  if piece == 0 { -border } else if piece == 1 { 0 } else { side }
}

pub spec fn piece_length(piece: Int, side: Int, border: Int) -> Int {
  if piece == 1 { side } else { border }
}

// A bordered face is a grid of 3 by 3 pieces, with the face itself at (1, 1).
pub fn Upright.piece(self, face: Face, column: Int, row: Int, border: Size) -> Window {
  require 0 <= column < 3, 0 <= row < 3, border <= @side
  proved require @is_valid()
  claim result.pixel_size == @faces[0].pixel_size
  claim result.width == piece_length(column, @side, border)
  claim result.height == piece_length(row, @side, border)
  claim @shows(result, face, piece_start(column, @side, border), piece_start(row, @side, border))

  match (column, row) {
    (1, 1) => @faces[Int(face)]
    (1, 0) => @unfolded(face, :upper).cropped(0, @side - border, @side, border)
    (2, 1) => @unfolded(face, :right).cropped(0, 0, border, @side)
    (1, 2) => @unfolded(face, :lower).cropped(0, 0, @side, border)
    (0, 1) => @unfolded(face, :left).cropped(@side - border, 0, border, @side)
    else => @corner(face, column == 0, row == 0, border)
  }
}

// Whether a window has what a face shows from (left, top) on.
pub spec fn Upright.shows(self, window: Window, face: Face, left: Int, top: Int) -> Bool {
  every y in 0..window.height {
    every x in 0..window.width {
      window.pixel(x, y) == @color(Spot { face, x: left + x, y: top + y }.shown(@side))
    }
  }
}

// Returns the face across an edge, as if it were folded out flat beside this one.
fn Upright.unfolded(self, face: Face, edge: Edge) -> Window {
  proved require @is_valid()
  claim result.pixel_size == @faces[0].pixel_size
    and result.width == @side
    and result.height == @side
  claim @shows(result, face, beyond(edge, @side).0, beyond(edge, @side).1)

  (other, orientation) = neighbor(face, edge)
  window = @faces[Int(other)].oriented(orientation)
  prove every y in 0..@side {
    every x in 0..@side {
      window.pixel(x, y) == @color(
        Spot { face, x: beyond(edge, @side).0 + x, y: beyond(edge, @side).1 + y }.shown(@side)
      )
    }
  } by {
    neighbor_adjoins(face, edge, @side, x, y)
  }

  window
}

// Where the face across an edge starts, once it's folded out.
spec fn beyond(edge: Edge, side: Int) -> (Int, Int) {
  match edge {
    :upper => (0, -side)
    :right => (side, 0)
    :lower => (0, side)
    :left => (-side, 0)
  }
}

// The table of neighbors agrees with the cube in space.
proof fn neighbor_adjoins(face: Face, edge: Edge, side: Int, x: Int, y: Int) {
  require 0 <= x < side, 0 <= y < side

  spot = Spot { face, x: beyond(edge, side).0 + x, y: beyond(edge, side).1 + y }
  from = neighbor(face, edge).1.came_from(x, y, side, side)
  claim spot.shown(side) == Spot { face: neighbor(face, edge).0, x: from.0, y: from.1 }
}

// No face lies diagonally across a corner. Smoothing only hides the three seams there if their
// faces all use the same color, so they take the pixel of the one that's the top or the bottom.
fn Upright.corner(self, face: Face, is_left: Bool, is_upper: Bool, border: Size) -> Window {
  proved require @is_valid()
  claim result.pixel_size == @faces[0].pixel_size
    and result.width == border
    and result.height == border
  spec left = if is_left { -border } else { @side }
  spec top = if is_upper { -border } else { @side }
  claim @shows(result, face, left, top)

  prove every row in 0..border {
    every column in 0..border {
      Spot { face, x: left + column, y: top + row }.shown(@side)
        == beside_corner(face, is_left, is_upper, @side).shown(@side)
    }
  }

  last = @side - 1
  x = if is_left { 0 } else { last }
  if face is :top | :bottom {
    @faces[Int(face)].repeated(x, if is_upper { 0 } else { last }, border)
  } else if is_upper {
    @unfolded(face, :upper).repeated(x, last, border)
  } else {
    @unfolded(face, :lower).repeated(x, 0, border)
  }
}

// A place beside one of a face's corners, that shows the same pixel as all of that corner does.
spec fn beside_corner(face: Face, is_left: Bool, is_upper: Bool, side: Int) -> Spot {
  outward = if face is :top | :bottom { 0 } else { 1 }
  Spot {
    face,
    x: if is_left { 0 } else { side - 1 },
    y: if is_upper { -outward } else { side - 1 + outward },
  }
}
