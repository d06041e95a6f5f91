// Pictures in memory.

import ./blit { blit }
import ./orientation { Orientation }
import ./problem { Problem }
import ./window { Window }

// How a pixel is stored. The order of its channels doesn't matter, so BGRA is `rgba8` too. A
// 16-bit channel has its low byte first, which only matters when edges are compared.
pub table Format | pixel_size: Size | channel_size: Size {
  gray8          | 1                | 1
  gray16         | 2                | 2
  rgb8           | 3                | 1
  rgba8          | 4                | 1
  rgb16          | 6                | 2
  rgba16         | 8                | 2
}

// The rows run from top to bottom, with no padding between them.
pub type Image {
  pub readonly format: Format,
  pub readonly width: Size,
  pub readonly height: Size,
  pub readonly bytes: List<u8>,
} where holds(bytes.size, format, width, height)

// Whether `count` bytes are exactly that many pixels.
fn holds(count: Size, format: Format, width: Size, height: Size) -> Bool {
  i128(count) == i128(width) * height * format.pixel_size
}

// Makes an image of these bytes, without copying them.
pub fn Image.new(format: Format, width: Size, height: Size, take bytes: List<u8>) -> Image
    fails Problem {
  claim succeeds == (bytes.size == width * height * format.pixel_size)

  if not holds(bytes.size, format, width, height) {
    fail Problem.wrong_byte_count(width, height, bytes.size)
  }

  Image { format, width, height, bytes }
}

// Makes an image whose bytes are all zero.
pub fn Image.blank(format: Format, width: Size, height: Size) -> Image {
  Image { format, width, height, bytes: List.filled(width * height * format.pixel_size, 0) }
}

pub fn Image.into_bytes(take self) -> List<u8> { take @bytes }

// Returns the bytes of the pixel in column x and row y.
pub fn Image.pixel(self, x: Int, y: Int) -> [u8] {
  require 0 <= x < @width, 0 <= y < @height

  at = (y * @width + x) * @format.pixel_size
  @bytes[at..at + @format.pixel_size]
}

// Returns a copy that's turned or mirrored.
pub fn Image.oriented(self, orientation: Orientation) -> Image {
  source = @window().oriented(orientation)
  var image = Image.blank(@format, source.width, source.height)
  image.draw([Patch { source, left: 0, top: 0 }])
  image
}

// Pixels to draw, with the first at column `left` and row `top`.
pub data Patch { source: Window, left: Size, top: Size }

// Threads share out a picture in bands of this many rows.
const band_height = 128

// Copies in patches, whose pixels have this image's format.
internal fn Image.draw(edit self, patches: [Patch]) {
  require patches.all(patch => patch.left + patch.source.width <= @width)
  require patches.all(patch => patch.top + patch.source.height <= @height)

  if @bytes.is_empty() { return }
  (pixel_size, stride) = (@format.pixel_size, @stride())
  @bytes.parallel_chunks(band_height * stride, (start, edit band) => {
    band_top = start / stride
    for patch in patches {
      first = max(patch.top, band_top)
      end = min(patch.top + patch.source.height, band_top + band_height)
      if first >= end or patch.source.width == 0 { continue }
      rows = patch.source.cropped(0, first - patch.top, patch.source.width, end - first)
      blit(rows, edit band[(first - band_top) * stride + patch.left * pixel_size..], stride)
    }
  })
}

internal fn Image.window(self) -> Window {
  size = @format.pixel_size
  Window(@bytes, size, 0, size, @stride(), @width, @height)
}

fn Image.stride(self) -> Int { @width * @format.pixel_size }

pub Image is Equal
