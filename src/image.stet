// Pictures in memory.

part proofs/image

import ./blit { blit, has_room, painted }
import ./orientation { Orientation }
import ./problem { Problem }
import ./window { PixelSize, Window, is_inside }

// How a pixel is stored. The order of its channels doesn't matter, so BGRA is `rgba8` too. A
// 16-bit channel has its low byte first, which only matters when edges are compared.
pub table Format | pixel_size: Size | channel_size: Size {
  gray8          | 1                | 1
  gray16         | 2                | 2
  rgb8           | 3                | 1
  rgba8          | 4                | 1
  rgb16          | 6                | 2
  rgba16         | 8                | 2
}

// The rows run from top to bottom, with no padding between them.
pub type Image {
  pub readonly format: Format,
  pub readonly width: Size,
  pub readonly height: Size,
  pub readonly bytes: List<u8>,
} where holds(bytes.size, format, width, height)

// Whether `count` bytes are exactly that many pixels.
fn holds(count: Size, format: Format, width: Size, height: Size) -> Bool {
  i128(count) == i128(width) * height * format.pixel_size
}

// Makes an image of these bytes, without copying them.
pub fn Image.new(format: Format, width: Size, height: Size, take bytes: List<u8>) -> Image
    fails Problem {
  claim succeeds == (bytes.size == width * height * format.pixel_size)
  claim if succeeds {
    result.has_shape(format, width, height) and result.bytes == bytes
  }

  if not holds(bytes.size, format, width, height) {
    fail Problem.wrong_byte_count(width, height, bytes.size)
  }

  Image { format, width, height, bytes }
}

// Makes an image whose bytes are all zero.
pub fn Image.blank(format: Format, width: Size, height: Size) -> Image {
  claim result.has_shape(format, width, height)
  claim every y in 0..height {
    every x in 0..width { result.color(x, y) == repeated_byte(0, format.pixel_size) }
  }

  Image.filled(format, width, height, 0)
}

// Makes an image whose bytes are all `byte`.
internal fn Image.filled(format: Format, width: Size, height: Size, byte: u8) -> Image {
  claim result.has_shape(format, width, height)
  claim every y in 0..height {
    every x in 0..width { result.color(x, y) == repeated_byte(byte, format.pixel_size) }
  }

  count = Size.of(i128(width) * height * format.pixel_size)
    else panic("{width} by {height} pixels don't fit in memory")
  image = Image { format, width, height, bytes: List.filled(count, byte) }

  image
}

pub fn Image.into_bytes(take self) -> List<u8> { take @bytes }

// Returns the bytes of the pixel in column x and row y.
pub fn Image.pixel(self, x: Int, y: Int) -> [u8] {
  require 0 <= x < @width, 0 <= y < @height
  claim result == @color(x, y)

  at = (y * @width + x) * @format.pixel_size
  @bytes[at..at + @format.pixel_size]
}

// The same, for claims.
pub spec fn Image.color(self, x: Int, y: Int) -> [u8] {
  opaque

  at = (y * @width + x) * @format.pixel_size
  if 0 <= at <= @bytes.size - @format.pixel_size { @bytes[at..at + @format.pixel_size] } else { [] }
}

pub spec fn Image.has_shape(self, format: Format, width: Int, height: Int) -> Bool {
  @format == format and @width == width and @height == height
}

// Whether every pixel of a square has this color. It stops at the first row where one doesn't.
internal fn Image.is_filled(self, left: Size, top: Size, side: Size, color: [u8]) -> Bool {
  proved require left + side <= @width, top + side <= @height
  claim result == every y in top..top + side {
    every x in left..left + side { @color(x, y) == color }
  }

  // Only the first row is read a pixel at a time, since comparing whole rows is much faster.
  for x in left..left + side {
    if @pixel(x, top) != color { return false }
  }

  for y in top + 1..top + side {
    if not @rows_match(left, side, top, y) { return false }
  }

  true
}

// Whether two rows have the same `count` pixels, from column `left` on.
fn Image.rows_match(self, left: Size, count: Size, y: Size, other_y: Size) -> Bool {
  proved require left + count <= @width, y < @height, other_y < @height
  claim result == every x in left..left + count { @color(x, y) == @color(x, other_y) }

  size = @format.pixel_size
  (at, other_at) = ((y * @width + left) * size, (other_y * @width + left) * size)
  proof runs_match(self, left, count, y, other_y)
  @bytes[at..at + count * size] == @bytes[other_at..other_at + count * size]
}

// Returns a copy that's turned or mirrored.
pub fn Image.oriented(self, orientation: Orientation) -> Image {
  claim if orientation.is_sideways() {
    result.has_shape(@format, @height, @width)
  } else {
    result.has_shape(@format, @width, @height)
  }

  claim every y in 0..result.height {
    every x in 0..result.width {
      (column, row) = orientation.came_from(x, y, @width, @height)
      result.color(x, y) == @color(column, row)
    }
  }

  source = @window().oriented(orientation)
  var image = Image.blank(@format, source.width, source.height)
  image.draw([Patch { source, left: 0, top: 0 }])
  image
}

// Pixels to draw, with the first at column `left` and row `top`.
pub data Patch { source: Window, left: Size, top: Size }

pub spec fn Patch.covers(self, x: Int, y: Int) -> Bool {
  @left <= x < @left + @source.width and @top <= y < @top + @source.height
}

pub spec fn Patch.color(self, x: Int, y: Int) -> [u8] { @source.pixel(x - @left, y - @top) }

pub spec fn Patch.fits(self, pixel_size: Int, width: Int, height: Int) -> Bool {
  @source.pixel_size == pixel_size
    and @left + @source.width <= width
    and @top + @source.height <= height
}

// Threads share out a picture in bands of this many rows.
const band_height = 128

// Copies in patches.
internal fn Image.draw(edit self, patches: [Patch]) {
  proved require every patch in patches { patch.fits(@format.pixel_size, @width, @height) }
  claim @has_shape(old @format, old @width, old @height)

  // A pixel comes from a patch that covers it. If there's none, it's left alone.
  claim every y in 0..@height {
    every x in 0..@width {
      is_drawn(@color(x, y), (old self).color(x, y), patches, x, y)
    }
  }

  if @bytes.is_empty() { return }
  spec before = self
  proof has_pixel(self, @width - 1, 0)
  (pixel_size, stride) = (@format.pixel_size, @stride())
  @bytes.parallel_chunks(band_height * stride, (start, edit band) => {
    invariant every at in 0..@bytes.size {
      @bytes[at]
        == if at < start {
          drawn_byte(patches, at % stride, at / stride, before.bytes[at])
        } else {
          before.bytes[at]
        }
    }

    proof is_a_band(start, band.size, stride, before.height)
    draw_band(edit band, start / stride, pixel_size, stride, patches)
  })

  prove every y in 0..@height {
    every x in 0..@width { is_drawn(@color(x, y), before.color(x, y), patches, x, y) }
  } by {
    draws_pixel(before, self, patches, x, y)
  }
}

pub spec fn is_drawn(color: [u8], under: [u8], patches: [Patch], x: Int, y: Int) -> Bool {
  if any patch in patches { patch.covers(x, y) } {
    any patch in patches { patch.covers(x, y) and color == patch.color(x, y) }
  } else {
    color == under
  }
}

// Draws what the patches have in the rows from `band_top` on.
inline fn draw_band(
  edit band: [u8],
  band_top: Size,
  pixel_size: Size,
  stride: Size,
  patches: [Patch],
) {
  proved require stride > 0
  proved require every patch in patches {
    fits_band(patch, pixel_size, band.size, band_top, stride)
  }

  claim every at in 0..band.size {
    band[at] == drawn_byte(patches, at % stride, band_top + at / stride, (old band)[at])
  }

  for patch in patches { draw_patch(edit band, band_top, pixel_size, stride, patch) }
}

inline fn draw_patch(
  edit band: [u8],
  band_top: Size,
  pixel_size: Size,
  stride: Size,
  patch: Patch,
) {
  proved require stride > 0, fits_band(patch, pixel_size, band.size, band_top, stride)
  claim every at in 0..band.size {
    band[at] == (patch.byte(at % stride, band_top + at / stride) else (old band)[at])
  }

  first = max(patch.top, band_top)
  end = min(patch.top + patch.source.height, band_top + band_height)
  if first >= end or patch.source.width == 0 { return }

  rows = patch.source.cropped(0, first - patch.top, patch.source.width, end - first)
  proof lands_in_band(patch, rows, pixel_size, band.size, band_top, stride)
  start = (first - band_top) * stride + patch.left * pixel_size
  blit(rows, edit band[start..], stride)
}

internal fn Image.window(self) -> Window {
  claim result.pixel_size == @format.pixel_size
    and result.width == @width
    and result.height == @height
  claim every y in 0..@height {
    every x in 0..@width { result.pixel(x, y) == @color(x, y) }
  }

  size = @format.pixel_size
  Window(@bytes, size, 0, size, @stride(), @width, @height)
}

fn Image.stride(self) -> Int { @width * @format.pixel_size }

pub Image is Equal
