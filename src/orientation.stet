// The eight ways that a square picture can be stored.

// What was done to an upright face to store it. It's first mirrored left to right, if at all, and
// then turned clockwise.
pub table Orientation | is_mirrored: Bool | quarter_turns: Int {
  upright             | false             | 0
  turned_90           | false             | 1
  turned_180          | false             | 2
  turned_270          | false             | 3
  mirrored            | true              | 0
  mirrored_90         | true              | 1
  mirrored_180        | true              | 2
  mirrored_270        | true              | 3
}

// Returns the orientation that undoes this one.
pub fn Orientation.inverse(self) -> Orientation {
  match self {
    :turned_90 => :turned_270
    :turned_270 => :turned_90
    :upright | :turned_180 | :mirrored | :mirrored_90 | :mirrored_180 | :mirrored_270 => self
  }
}

// Returns the orientation that does this one and then `next`.
pub fn Orientation.then(self, next: Orientation) -> Orientation {
  // Mirroring a picture reverses the turns that it has had.
  turns = next.quarter_turns + if next.is_mirrored { 4 - @quarter_turns } else { @quarter_turns }
  Orientation.all[turns % 4 + if @is_mirrored == next.is_mirrored { 0 } else { 4 }]
}

// A coordinate that's further from zero could make `source` overflow.
const reach = 1 << 62

// Returns the column and row that the pixel at (x, y) came from, where the picture had this width
// and height before it was oriented.
pub fn Orientation.source(self, x: Int, y: Int, width: Size, height: Size) -> (Int, Int) {
  require -reach <= x <= reach, -reach <= y <= reach
  claim result == @came_from(x, y, width, height)

  (column, row) = match @quarter_turns {
    0 => (x, y)
    1 => (y, height - 1 - x)
    2 => (width - 1 - x, height - 1 - y)
    else => (width - 1 - y, x)
  }

  (if @is_mirrored { width - 1 - column } else { column }, row)
}

// What each orientation means, written out for claims. The pixel at (x, y) came from this column
// and row, of a picture that had this width and height before it was oriented.
pub spec fn Orientation.came_from(self, x: Int, y: Int, width: Int, height: Int) -> (Int, Int) {
  (right, bottom) = (width - 1, height - 1)
  match self {
    :upright => (x, y)
    :turned_90 => (y, bottom - x)
    :turned_180 => (right - x, bottom - y)
    :turned_270 => (right - y, x)
    :mirrored => (right - x, y)
    :mirrored_90 => (right - y, bottom - x)
    :mirrored_180 => (x, bottom - y)
    :mirrored_270 => (y, x)
  }
}

// Whether it swaps a picture's width and height.
pub spec fn Orientation.is_sideways(self) -> Bool {
  self is :turned_90 | :turned_270 | :mirrored_90 | :mirrored_270
}
