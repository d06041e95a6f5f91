// A window is a rectangle of someone else's pixels, read in any direction. Turning, mirroring or
// cropping one only changes its numbers, so a pixel moves just once, when the window is copied.

import ./orientation { Orientation }

// `origin` is where the top left pixel starts in `bytes`. `across` and `down` are the distances in
// bytes from a pixel to the next one in its row and its column, and may be negative.
pub data Window { bytes: [u8], origin: Int, across: Int, down: Int, width: Size, height: Size }

// Returns where the pixel at (x, y) starts in `bytes`.
pub fn Window.offset(self, x: Int, y: Int) -> Int { @origin + x * @across + y * @down }

pub fn Window.cropped(self, left: Size, top: Size, width: Size, height: Size) -> Window {
  require left + width <= @width, top + height <= @height

  Window { ..self, origin: @offset(left, top), width, height }
}

// Returns a square that has the pixel at (x, y) all over.
pub fn Window.repeated(self, x: Size, y: Size, side: Size) -> Window {
  require x < @width, y < @height

  Window { ..self, origin: @offset(x, y), across: 0, down: 0, width: side, height: side }
}

pub fn Window.oriented(self, orientation: Orientation) -> Window {
  start = if orientation.is_mirrored { @mirrored() } else { self }
  match orientation.quarter_turns {
    0 => start
    1 => start.transposed().mirrored()
    2 => start.mirrored().flipped()
    else => start.transposed().flipped()
  }
}

fn Window.mirrored(self) -> Window {
  Window { ..self, origin: @offset(@width - 1, 0), across: -@across }
}

fn Window.flipped(self) -> Window {
  Window { ..self, origin: @offset(0, @height - 1), down: -@down }
}

fn Window.transposed(self) -> Window {
  Window { ..self, across: @down, down: @across, width: @height, height: @width }
}
