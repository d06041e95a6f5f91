// Finds the pixels that surround a face. Everything here is upright.

import ./faces { Edge, Face, neighbor }
import ./window { Window }

// Six square faces of one size, in the order of `Face.all`.
pub data Upright { side: Size, faces: [Window; 6] }

// A bordered face is a grid of 3 by 3 pieces, with the face itself at (1, 1).
pub fn Upright.piece(self, face: Face, column: Int, row: Int, border: Size) -> Window {
  require 0 <= column < 3, 0 <= row < 3, border <= @side

  match (column, row) {
    (1, 1) => @faces[Int(face)]
    (1, 0) => @unfolded(face, :upper).cropped(0, @side - border, @side, border)
    (2, 1) => @unfolded(face, :right).cropped(0, 0, border, @side)
    (1, 2) => @unfolded(face, :lower).cropped(0, 0, @side, border)
    (0, 1) => @unfolded(face, :left).cropped(@side - border, 0, border, @side)
    else => @corner(face, column == 0, row == 0, border)
  }
}

// Returns the face across an edge, as if it were folded out flat beside this one.
fn Upright.unfolded(self, face: Face, edge: Edge) -> Window {
  (other, orientation) = neighbor(face, edge)
  @faces[Int(other)].oriented(orientation)
}

// No face lies diagonally across a corner. Smoothing only hides the three seams there if their
// faces all use the same color, so they take the pixel of the one that's the top or the bottom.
fn Upright.corner(self, face: Face, is_left: Bool, is_upper: Bool, border: Size) -> Window {
  last = @side - 1
  x = if is_left { 0 } else { last }
  if face is :top | :bottom {
    @faces[Int(face)].repeated(x, if is_upper { 0 } else { last }, border)
  } else if is_upper {
    @unfolded(face, :upper).repeated(x, last, border)
  } else {
    @unfolded(face, :lower).repeated(x, 0, border)
  }
}
