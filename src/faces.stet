// The cube's faces, and which of them adjoin.
//
// They're seen from inside the cube. Upright, they join like this:
//
//           top
//     left  front  right  back
//           bottom

import ./orientation { Orientation }

pub type Face = front | right | back | left | top | bottom

// Where a face is in the whole panorama's mirror image.
pub spec fn Face.mirror_image(self) -> Face {
  match self {
    :right => :left
    :left => :right
    :front | :back | :top | :bottom => self
  }
}

pub type Edge = upper | right | lower | left

// The face across an edge, and how to turn it from upright so that it continues the picture there.
pub table neighbor(face: Face, edge: Edge) -> (Face, Orientation) {
  :front  | :upper => (:top, :upright)
  :front  | :right => (:right, :upright)
  :front  | :lower => (:bottom, :upright)
  :front  | :left  => (:left, :upright)
  :right  | :upper => (:top, :turned_90)
  :right  | :right => (:back, :upright)
  :right  | :lower => (:bottom, :turned_270)
  :right  | :left  => (:front, :upright)
  :back   | :upper => (:top, :turned_180)
  :back   | :right => (:left, :upright)
  :back   | :lower => (:bottom, :turned_180)
  :back   | :left  => (:right, :upright)
  :left   | :upper => (:top, :turned_270)
  :left   | :right => (:front, :upright)
  :left   | :lower => (:bottom, :turned_90)
  :left   | :left  => (:back, :upright)
  :top    | :upper => (:back, :turned_180)
  :top    | :right => (:right, :turned_270)
  :top    | :lower => (:front, :upright)
  :top    | :left  => (:left, :turned_90)
  :bottom | :upper => (:front, :upright)
  :bottom | :right => (:right, :turned_90)
  :bottom | :lower => (:back, :turned_180)
  :bottom | :left  => (:left, :turned_270)
}
