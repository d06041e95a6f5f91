// A window is a rectangle of someone else's pixels, read in any direction. Turning, mirroring or
// cropping one only changes its numbers, so a pixel moves just once, when the window is copied.

import ./orientation { Orientation }

pub type PixelSize = Int where it is 1 | 2 | 3 | 4 | 6 | 8

// `origin` is where the top left pixel starts in `bytes`. `across` and `down` are the distances in
// bytes from a pixel to the next one in its row and its column, and may be negative.
pub type Window {
  pub readonly bytes: [u8],
  pub readonly pixel_size: PixelSize,
  pub readonly origin: Int,
  pub readonly across: Int,
  pub readonly down: Int,
  pub readonly width: Size,
  pub readonly height: Size,
}
  claim fits(@bytes.size - @pixel_size, @origin, @across, @down, @width, @height)

// Whether every pixel starts between 0 and `last`. An empty window's origin may be a step outside
// it, so the places there mustn't overflow.
spec fn fits(last: Int, origin: Int, across: Int, down: Int, width: Int, height: Int) -> Bool {
  opaque

  every y in -1..height + 1 {
    every x in -1..width + 1 {
      start = place(origin, across, down, x, y)
      start.abs() <= 1 << 61 and if 0 <= x < width and 0 <= y < height { 0 <= start <= last }
    }
  }
}

spec fn place(origin: Int, across: Int, down: Int, x: Int, y: Int) -> Int {
  origin + x * across + y * down
}

pub spec fn Window.start(self, x: Int, y: Int) -> Int { place(@origin, @across, @down, x, y) }

// The bytes of the pixel at (x, y).
pub spec fn Window.pixel(self, x: Int, y: Int) -> [u8] {
  opaque

  start = @start(x, y)
  if 0 <= start <= @bytes.size - @pixel_size { @bytes[start..start + @pixel_size] } else { [] }
}

// The byte that's `at` bytes along row y, if the window has one there.
pub spec fn Window.byte(self, at: Int, y: Int) -> u8? {
  if 0 <= at < @width * @pixel_size and 0 <= y < @height {
    @pixel(at / @pixel_size, y).get(at % @pixel_size)
  } else {
    none
  }
}

pub proof fn is_inside(window: Window, x: Int, y: Int) {
  require -1 <= x <= window.width, -1 <= y <= window.height

  start = window.start(x, y)
  claim start.abs() <= 1 << 61
  claim if 0 <= x < window.width and 0 <= y < window.height {
    0 <= start <= window.bytes.size - window.pixel_size
      and window.pixel(x, y) == window.bytes[start..start + window.pixel_size]
  }
}

pub fn Window.new(
  bytes: [u8],
  pixel_size: PixelSize,
  origin: Size,
  across: Size,
  down: Int,
  width: Size,
  height: Size,
) -> Window {
  proved require 0 <= down <= 1 << 59, width * across <= 1 << 59, height * down <= 1 << 59
  proved require if width > 0 and height > 0 {
    origin + (width - 1) * across + (height - 1) * down + pixel_size <= bytes.size
  }

  Window { bytes, pixel_size, origin, across, down, width, height }
}

// Returns where the pixel at (x, y) starts in `bytes`.
pub fn Window.offset(self, x: Int, y: Int) -> Int {
  proved require -1 <= x <= @width, -1 <= y <= @height
  claim result == @start(x, y)

  @origin + x * @across + y * @down
}

pub fn Window.cropped(self, left: Size, top: Size, width: Size, height: Size) -> Window {
  require left + width <= @width, top + height <= @height
  claim result.is_part_of(self, left, top, width, height)

  proof part_fits(self, left, top, 1, 1, width, height)
  Window { ..self, origin: @offset(left, top), width, height }
}

pub spec fn Window.is_part_of(
  self,
  whole: Window,
  left: Int,
  top: Int,
  width: Int,
  height: Int,
) -> Bool {
  @pixel_size == whole.pixel_size
    and @width == width
    and @height == height
    and every y in 0..height {
      every x in 0..width { @pixel(x, y) == whole.pixel(left + x, top + y) }
    }
}

// Returns a square that has the pixel at (x, y) all over.
pub fn Window.repeated(self, x: Size, y: Size, side: Size) -> Window {
  require x < @width, y < @height
  claim result.pixel_size == @pixel_size and result.width == side and result.height == side
  claim every row in 0..side {
    every column in 0..side { result.pixel(column, row) == @pixel(x, y) }
  }

  Window { ..self, origin: @offset(x, y), across: 0, down: 0, width: side, height: side }
}

pub fn Window.oriented(self, orientation: Orientation) -> Window {
  claim result.pixel_size == @pixel_size
  claim (result.width, result.height)
    == if orientation.is_sideways() { (@height, @width) } else { (@width, @height) }
  claim every y in 0..result.height {
    every x in 0..result.width {
      (column, row) = orientation.came_from(x, y, @width, @height)
      result.pixel(x, y) == @pixel(column, row)
    }
  }

  start = if orientation.is_mirrored { @mirrored() } else { self }
  match orientation.quarter_turns {
    0 => start
    1 => start.transposed().mirrored()
    2 => start.mirrored().flipped()
    else => start.transposed().flipped()
  }
}

fn Window.mirrored(self) -> Window {
  claim every y in 0..@height {
    every x in 0..@width { result.pixel(x, y) == @pixel(@width - 1 - x, y) }
  }

  proof part_fits(self, @width - 1, 0, -1, 1, @width, @height)
  Window { ..self, origin: @offset(@width - 1, 0), across: -@across }
}

pub fn Window.flipped(self) -> Window {
  claim every y in 0..@height {
    every x in 0..@width { result.pixel(x, y) == @pixel(x, @height - 1 - y) }
  }

  proof part_fits(self, 0, @height - 1, 1, -1, @width, @height)
  Window { ..self, origin: @offset(0, @height - 1), down: -@down }
}

fn Window.transposed(self) -> Window {
  claim every y in 0..@width {
    every x in 0..@height { result.pixel(x, y) == @pixel(y, x) }
  }

  Window { ..self, across: @down, down: @across, width: @height, height: @width }
}

// A rectangle of a window fits, if it starts at (left, top) and runs in the directions of two
// signs.
proof fn part_fits(
  window: Window,
  left: Int,
  top: Int,
  right: Int,
  down: Int,
  width: Int,
  height: Int,
) {
  require (right == 1 and 0 <= left <= window.width - width)
    or (right == -1 and width - 1 <= left < window.width)
  require (down == 1 and 0 <= top <= window.height - height)
    or (down == -1 and height - 1 <= top < window.height)

  last = window.bytes.size - window.pixel_size
  origin = window.start(left, top)
  claim fits(last, origin, right * window.across, down * window.down, width, height)

  prove every y in -1..height + 1 {
    every x in -1..width + 1 {
      start = place(origin, right * window.across, down * window.down, x, y)
      start.abs() <= 1 << 61 and if 0 <= x < width and 0 <= y < height { 0 <= start <= last }
    }
  } by {
    is_inside(window, left + right * x, top + down * y)
  }
}
