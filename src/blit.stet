// Copies a window's pixels into rows of bytes, with vector code.
//
// The kernels are generic in three numbers. A pixel has `size` bytes, and takes up `lane` bytes in
// a vector, which is its size rounded up to a power of two. A vector holds `count` pixels.

import ./window { Window }

// A transpose finishes this many rows of the target at a time, so that they stay in the cache. It's
// a multiple of every kernel's count.
const band_height = 32

// Writes the window's top left pixel at the start of `target`, whose rows are `stride` bytes apart.
pub fn blit(source: Window, pixel_size: Size, edit target: [u8], stride: Size) {
  if source.across == pixel_size { return copy_rows(source, pixel_size, edit target, stride) }

  match pixel_size {
    1 => rearrange<1, 1, 16>(source, edit target, stride)
    2 => rearrange<2, 2, 8>(source, edit target, stride)
    3 => rearrange<3, 4, 8>(source, edit target, stride)
    4 => rearrange<4, 4, 8>(source, edit target, stride)
    6 => rearrange<6, 8, 4>(source, edit target, stride)
    8 => rearrange<8, 8, 4>(source, edit target, stride)
    else => panic("no format has pixels of {pixel_size} bytes")
  }
}

fn copy_rows(source: Window, pixel_size: Size, edit target: [u8], stride: Size) {
  row_size = source.width * pixel_size
  for y in 0..source.height {
    from = source.offset(0, y)
    target[y * stride..y * stride + row_size].copy_from(source.bytes[from..from + row_size])
  }
}

fn rearrange<size, lane, count>(source: Window, edit target: [u8], stride: Size) {
  if source.across == -size and source.width >= count {
    reverse_rows<size, lane, count>(source, edit target, stride)
  } else if source.down.abs() == size and min(source.width, source.height) >= count {
    transpose<size, lane, count>(source, edit target, stride)
  } else {
    copy_pixels<size>(source, edit target, stride)
  }
}

fn copy_pixels<size>(source: Window, edit target: [u8], stride: Size) {
  for y in 0..source.height {
    for x in 0..source.width {
      from = source.offset(x, y)
      to = y * stride + x * size
      target[to..to + size].copy_from(source.bytes[from..from + size])
    }
  }
}

simd fn reverse_rows<size, lane, count>(source: Window, edit target: [u8], stride: Size) {
  require source.width >= count

  row_size: Size = source.width * size
  for y in 0..source.height {
    start = source.offset(source.width - 1, y)
    from = source.bytes[start..start + row_size]
    edit to = target[y * stride..y * stride + row_size]
    for next in 0..row_size by size * count {
      // The last vector overlaps the one before it, so that no pixels are left over.
      at = min(next, row_size - size * count)
      pixels = load<size, lane, count>(from, row_size - size * count - at)
      var reversed = [u8(0); lane * count]
      for k in 0..lane * count {
        reversed[k] = pixels[(count - 1 - k / lane) * lane + k % lane]
      }

      store<size, lane, count>(reversed, edit to, at)
    }
  }
}

// Copies a window whose columns run along memory, forward or backward, a square block at a time.
simd fn transpose<size, lane, count>(source: Window, edit target: [u8], stride: Size) {
  require source.width >= count, source.height >= count

  // A block's columns are always read forward. If that's upward, its rows are written upward too.
  is_upward = source.down < 0
  step = if is_upward { -stride } else { stride }

  // Each column is in another page, so the processor can't tell which are needed next.
  ahead = 2 * count * source.across
  for band in 0..source.height by band_height {
    for next_x in 0..source.width by count {
      // The last block overlaps the one before it, in both directions.
      x = min(next_x, source.width - count)
      for next_y in band..min(band + band_height, source.height) by count {
        y = min(next_y, source.height - count) + if is_upward { count - 1 } else { 0 }
        var from = source.offset(x, y), to = y * stride + x * size
        var columns = [[u8(0); lane * count]; count]
        for i in 0..count {
          columns[i] = load<size, lane, count>(source.bytes, from)
          source.bytes.prefetch(from + ahead)
          from += source.across
        }

        var rows = [[u8(0); lane * count]; count]
        for i in 0..count {
          for k in 0..lane * count { rows[i][k] = columns[k / lane][i * lane + k % lane] }
        }

        for i in 0..count {
          store<size, lane, count>(rows[i], edit target, to)
          to += step
        }
      }
    }
  }
}

// Reads `count` pixels, and not a byte past them, into a lane each.
inline fn load<size, lane, count>(bytes: [u8], at: Int) -> [u8; lane * count] {
  packed = bytes[at..at + size * count]
  var pixels = [u8(0); lane * count]
  for k in 0..lane * count {
    pixels[k] = packed[k / lane * size + min(k % lane, size - 1)]
  }

  pixels
}

inline fn store<size, lane, count>(pixels: [u8; lane * count], edit bytes: [u8], at: Int) {
  edit packed = bytes[at..at + size * count]
  for k in 0..size * count { packed[k] = pixels[k / size * lane + k % size] }
}
