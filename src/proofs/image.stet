// Lemmas for drawing. Bands and kernels deal in bytes, so these go from pixels to bytes and back.

part of image

proof fn has_pixel(image: Image, x: Int, y: Int) {
  require 0 <= x < image.width, 0 <= y < image.height

  size = image.format.pixel_size
  at = (y * image.width + x) * size
  claim 0 <= y * image.width <= at <= image.bytes.size - size
  claim image.color(x, y) == image.bytes[at..at + size]
}

// The byte that a patch puts `along` bytes into row y, if any.
spec fn Patch.byte(self, along: Int, y: Int) -> u8? {
  @source.byte(along - @left * @source.pixel_size, y - @top)
}

// What that byte is once all of the patches are drawn, if it was `under` before.
spec fn drawn_byte(patches: [Patch], along: Int, y: Int, under: u8) -> u8 {
  last = patches.last() else return under
  last.byte(along, y) else drawn_byte(patches[..patches.size - 1], along, y, under)
}

// Whether a band of `size` bytes has all of the patch's rows that belong in it.
spec fn fits_band(patch: Patch, pixel_size: Int, size: Int, band_top: Int, stride: Int) -> Bool {
  patch.source.pixel_size == pixel_size
    and (patch.left + patch.source.width) * pixel_size <= stride
    and min(patch.top + patch.source.height - band_top, band_height) * stride <= size
    and size <= band_height * stride
}

proof fn is_a_band(start: Int, size: Int, stride: Int, height: Int) {
  require stride > 0, start >= 0, start % (band_height * stride) == 0
  require size == min(band_height * stride, height * stride - start)
  claim every at in start..start + size {
    at % stride == (at - start) % stride and at / stride == start / stride + (at - start) / stride
  }

  claim every end in 0..height + 1 { min(end - start / stride, band_height) * stride <= size }
}

// Drawing a patch's rows at their place in a band puts its bytes where they belong.
proof fn lands_in_band(
  patch: Patch,
  rows: Window,
  pixel_size: Int,
  size: Int,
  band_top: Int,
  stride: Int,
) {
  first = max(patch.top, band_top)
  end = min(patch.top + patch.source.height, band_top + band_height)

  require stride > 0, fits_band(patch, pixel_size, size, band_top, stride), first < end
  require rows.pixel_size == pixel_size,
    rows.width == patch.source.width > 0,
    rows.height == end - first
  require every y in 0..rows.height {
    every x in 0..rows.width {
      rows.pixel(x, y) == patch.source.pixel(0 + x, first - patch.top + y)
    }
  }

  (left, top) = (patch.left * pixel_size, first - band_top)
  start = top * stride + left
  claim 0 <= top * stride <= start <= size and has_room(size - start, rows, stride)
  claim every at in 0..size {
    patch.byte(at % stride, band_top + at / stride)
      == if at < start { none } else { rows.byte((at - start) % stride, (at - start) / stride) }
  }

  prove every at in 0..size {
    patch.byte(at % stride, band_top + at / stride)
      == if at < start { none } else { rows.byte((at - start) % stride, (at - start) / stride) }
  } by {
    (along, y) = (at % stride, at / stride)
    if at >= start and along >= left {
      division_is_unique(at - start, stride, y - top, along - left)
    } else if at >= start {
      division_is_unique(at - start, stride, y - top - 1, stride + along - left)
    }
  }
}

proof fn drawn_bytes(color: [u8], under: [u8], patches: [Patch], size: Int, x: Int, y: Int) {
  require every patch in patches { patch.source.pixel_size == size }
  require size > 0, color.size == size, under.size == size
  require every k in 0..size { color[k] == drawn_byte(patches, x * size + k, y, under[k]) }
  decreases patches.size
  claim is_drawn(color, under, patches, x, y)

  if patches.last() is some(last) {
    rest = patches[..patches.size - 1]
    if not last.covers(x, y) { drawn_bytes(color, under, rest, size, x, y) }
  }
}

proof fn draws_pixel(before: Image, after: Image, patches: [Patch], x: Int, y: Int) {
  size = before.format.pixel_size
  stride = before.width * size

  require after.has_shape(before.format, before.width, before.height)
  require 0 <= x < before.width, 0 <= y < before.height, after.bytes.size == before.bytes.size
  require every patch in patches { patch.source.pixel_size == size }
  require every at in 0..after.bytes.size {
    after.bytes[at] == drawn_byte(patches, at % stride, at / stride, before.bytes[at])
  }

  claim is_drawn(after.color(x, y), before.color(x, y), patches, x, y)

  prove every k in 0..size {
    after.color(x, y)[k] == drawn_byte(patches, x * size + k, y, before.color(x, y)[k])
  } by {
    division_is_unique((y * before.width + x) * size + k, stride, y, x * size + k)
  }

  drawn_bytes(after.color(x, y), before.color(x, y), patches, size, x, y)
}

// Two runs of pixels have the same bytes exactly when they have the same colors.
proof fn runs_match(image: Image, left: Int, count: Int, y: Int, other_y: Int) {
  require 0 <= left, 0 <= count, left + count <= image.width
  require 0 <= y < image.height, 0 <= other_y < image.height

  size = image.format.pixel_size
  (at, other_at) = ((y * image.width + left) * size, (other_y * image.width + left) * size)
  claim 0 <= at <= image.bytes.size - count * size
    and 0 <= other_at <= image.bytes.size - count * size
  claim (image.bytes[at..at + count * size] == image.bytes[other_at..other_at + count * size])
    == every x in left..left + count { image.color(x, y) == image.color(x, other_y) }

  decreases count

  if count > 0 { runs_match(image, left, count - 1, y, other_y) }
}
