// Copies a window's pixels into rows of bytes, with vector code.
//
// The kernels are generic in three numbers. A pixel has `size` bytes, and takes up `lane` bytes in
// a vector, which is its size rounded up to a power of two. A vector holds `count` pixels.
//
// They spend most of their time waiting for memory. The processor can't tell where the next row of
// a window is, so each kernel prefetches the rows that it will need.

import ./window { Window }

// The bytes in a line of the cache.
const line_size = 64

// A transpose works on squares of up to this many pixels a side.
const stage_side = 128

// A picture of up to this many bytes stays in a core's cache, however it's read.
const cached_size = 1 << 20

// Writes the window's top left pixel at the start of `target`, whose rows are `stride` bytes apart.
pub fn blit(source: Window, edit target: [u8], stride: Size) {
  match source.pixel_size {
    1 => blit_sized<1, 1, 16>(source, edit target, stride)
    2 => blit_sized<2, 2, 8>(source, edit target, stride)
    3 => blit_sized<3, 4, 8>(source, edit target, stride)
    4 => blit_sized<4, 4, 8>(source, edit target, stride)
    6 => blit_sized<6, 8, 4>(source, edit target, stride)
    8 => blit_sized<8, 8, 4>(source, edit target, stride)
    else => never
  }
}

fn blit_sized<size, lane, count>(source: Window, edit target: [u8], stride: Size) {
  if source.across == size and source.width >= count {
    copy_rows(source, size, edit target, stride)
  } else if source.across == -size and source.width >= count {
    reverse_rows<size, lane, count>(source, edit target, stride)
  } else if source.down.abs() == size and min(source.width, source.height) >= count {
    is_scattered = source.across.abs() > pitch<size>() and source.bytes.size > cached_size
    transpose<size, lane, count>(source, edit target, stride, is_scattered)
  } else {
    copy_pixels<size>(source, edit target, stride)
  }
}

fn copy_pixels<size>(source: Window, edit target: [u8], stride: Size) {
  for y in 0..source.height {
    for x in 0..source.width {
      from = source.offset(x, y)
      to = y * stride + x * size
      target[to..to + size].copy_from(source.bytes[from..from + size])
    }
  }
}

simd fn copy_rows(source: Window, pixel_size: Size, edit target: [u8], stride: Size) {
  row_size: Size = source.width * pixel_size
  for y in 0..source.height {
    (from, to) = (source.offset(0, y), y * stride)
    (next_from, next_to) = next_row(source, y, from, to, stride)
    if row_size < line_size {
      target[to..to + row_size].copy_from(source.bytes[from..from + row_size])
      continue
    }

    for next in 0..row_size by line_size {
      source.bytes.prefetch(next_from + next)
      target.prefetch(next_to + next)

      // The last line overlaps the one before it, so that no bytes are left over.
      at = min(next, row_size - line_size)
      copy_line(source.bytes, from + at, edit target, to + at)
    }
  }
}

// Returns where to prefetch from. It's slow to ask for memory that isn't there, so the last row
// only asks for itself.
inline fn next_row(source: Window, y: Int, from: Int, to: Int, stride: Size) -> (Int, Int) {
  if y + 1 < source.height { (from + source.down, to + stride) } else { (from, to) }
}

inline fn copy_line(source: [u8], from: Int, edit target: [u8], to: Int) {
  bytes = source[from..from + line_size]
  var line = [u8(0); line_size]
  for k in 0..line_size { line[k] = bytes[k] }
  edit place = target[to..to + line_size]
  for k in 0..line_size { place[k] = line[k] }
}

simd fn reverse_rows<size, lane, count>(source: Window, edit target: [u8], stride: Size) {
  require source.width >= count

  row_size: Size = source.width * size
  for y in 0..source.height {
    (from, to) = (source.offset(source.width - 1, y), y * stride)
    (next_from, next_to) = next_row(source, y, from, to, stride)
    row = source.bytes[from..from + row_size]
    for next in 0..row_size by size * count {
      source.bytes.prefetch(next_from + next)
      target.prefetch(next_to + next)

      // The last vector overlaps the one before it, so that no pixels are left over.
      at = min(next, row_size - size * count)
      pixels = load<size, lane, count>(row, row_size - size * count - at)
      var reversed = [u8(0); lane * count]
      for k in 0..lane * count {
        reversed[k] = pixels[(count - 1 - k / lane) * lane + k % lane]
      }

      store<size, lane, count>(reversed, edit target, to + at)
    }
  }
}

// Copies a window whose columns run along memory, forward or backward, a square at a time.
//
// In a large picture each column is in another page, and they're often a multiple of 4 KB apart, so
// they'd push each other out of the cache. If `is_staged`, a square's columns are first copied side
// by side into a stage. That way both the source and the target are visited in long runs.
simd fn transpose<size, lane, count>(
  source: Window,
  edit target: [u8],
  stride: Size,
  is_staged: Bool,
) {
  require source.width >= count, source.height >= count

  stage_width = if is_staged { min(source.width, stage_side) } else { 0 }
  var stage = List.filled(stage_width * pitch<size>(), u8(0))
  for next_top in 0..source.height by stage_side {
    // The last square is never too small for a block, since it overlaps the one before it.
    top = min(next_top, source.height - count)
    height = min(stage_side, source.height - top)

    // Columns are always read forward. If that's upward, the rows are written upward too.
    (first_row, step) = if source.down < 0 { (top + height - 1, -stride) } else { (top, stride) }
    for next_left in 0..source.width by stage_side {
      left = min(next_left, source.width - count)
      width = min(stage_side, source.width - left)
      part = source.cropped(left, top, width, height)
      square = if source.down < 0 { part.flipped() } else { part }
      first = first_row * stride + left * size
      if is_staged {
        for x in 0..width {
          stage_column(square, x, edit stage.chunk(x, pitch<size>())[..height * size])
        }

        staged = Window(stage, size, 0, pitch<size>(), size, width, height)
        transpose_square<size, lane, count>(staged, edit target, first, step)
      } else {
        transpose_square<size, lane, count>(square, edit target, first, step)
      }
    }
  }
}

// The bytes from one column of the stage to the next. The extra line spreads them over the cache.
inline fn pitch<size>() -> Size { stage_side * size + line_size }

// Fills `column` with a column of a square that runs forward.
inline fn stage_column(square: Window, x: Int, edit column: [u8]) {
  (bytes, from) = (square.bytes, square.offset(x, 0))
  if column.size < line_size { return column.copy_from(bytes[from..from + column.size]) }

  // Touching a column's start early gives the processor time to look up its page.
  (soon, later) = (from + 8 * square.across, from + 16 * square.across)
  bytes.prefetch(later)
  bytes.prefetch(later + line_size)
  bytes.prefetch(soon + column.size - 1)
  for next in 0..column.size by line_size {
    bytes.prefetch(soon + next)
    at = min(next, column.size - line_size)
    copy_line(bytes, from + at, edit column, at)
  }
}

// Copies a square whose columns run forward, a block of vectors at a time. Its first row goes at
// `first` in the target, and the others are `step` bytes apart.
inline fn transpose_square<size, lane, count>(
  square: Window,
  edit target: [u8],
  first: Size,
  step: Int,
) {
  require count <= square.width <= stage_side, count <= square.height <= stage_side

  for next_y in 0..square.height by count {
    // The last block overlaps the one before it, in both directions.
    y = min(next_y, square.height - count)
    start = first + y * step
    for block in 0..square.width.ceil_div(count) {
      x = min(block * count, square.width - count)
      var from = square.origin + x * square.across + y * size, to = start + x * size
      var columns = [[u8(0); lane * count]; count]
      for i in 0..count {
        columns[i] = load<size, lane, count>(square.bytes, from)
        from += square.across
      }

      var rows = [[u8(0); lane * count]; count]
      for i in 0..count {
        for k in 0..lane * count { rows[i][k] = columns[k / lane][i * lane + k % lane] }
      }

      // Each block prefetches its own size from one of the next rows, which the blocks take in
      // turn.
      block_size = count * count * size
      ahead = start + (count + block % count) * step + block / count * block_size
      for k in 0..block_size by line_size { target.prefetch(ahead + k + line_size - 1) }

      for i in 0..count {
        store<size, lane, count>(rows[i], edit target, to)
        to += step
      }
    }
  }
}

// Reads `count` pixels, and not a byte past them, into a lane each.
inline fn load<size, lane, count>(bytes: [u8], at: Int) -> [u8; lane * count] {
  packed = bytes[at..at + size * count]
  var pixels = [u8(0); lane * count]
  for k in 0..lane * count {
    pixels[k] = packed[k / lane * size + min(k % lane, size - 1)]
  }

  pixels
}

inline fn store<size, lane, count>(pixels: [u8; lane * count], edit bytes: [u8], at: Int) {
  edit packed = bytes[at..at + size * count]
  for k in 0..size * count { packed[k] = pixels[k / size * lane + k % size] }
}
