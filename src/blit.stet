// Copies a window's pixels into rows of bytes, with vector code.
//
// The kernels are generic in three numbers. A pixel has `size` bytes, and takes up `lane` bytes in
// a vector, which is its size rounded up to a power of two. A vector holds `count` pixels.
//
// They spend most of their time waiting for memory. The processor can't tell where the next row of
// a window is, so each kernel prefetches the rows that it will need.
//
// Each loop's invariant says which area of the target is done so far. `stet prove --prune` would
// drop those and the steps around them, but the proofs then take long searches. `stet add` doesn't
// copy the saved ones, so every user would have to repeat them.

part proofs/blit

import ./window { Window, is_inside }

// The bytes in a line of the cache.
const line_size = 64

// A transpose works on squares of up to this many pixels a side.
const stage_side = 128

// A picture of up to this many bytes stays in a core's cache, however it's read.
const cached_size = 1 << 20

// Writes the window's top left pixel at the start of `target`, whose rows are `stride` bytes apart.
pub fn blit(source: Window, edit target: [u8], stride: Size) {
  proved require has_room(target.size, source, stride)

  // Each of the window's bytes lands in its place, and no other byte changes.
  claim target == painted(old target, source, stride)

  spec before = target
  proof painted_shows(before, source, stride)
  goal: Goal = proof_only(painted(before, source, stride))
  match source.pixel_size {
    1 => blit_sized<1, 1, 16>(source, edit target, stride, goal)
    2 => blit_sized<2, 2, 8>(source, edit target, stride, goal)
    3 => blit_sized<3, 4, 8>(source, edit target, stride, goal)
    4 => blit_sized<4, 4, 8>(source, edit target, stride, goal)
    6 => blit_sized<6, 8, 4>(source, edit target, stride, goal)
    8 => blit_sized<8, 8, 4>(source, edit target, stride, goal)
    else => never
  }

  proof painted_is_reached(before, target, source, stride)
}

// A target with a window drawn at its start, in rows that are `stride` bytes apart.
pub spec fn painted(target: [u8], source: Window, stride: Int) -> [u8] {
  opaque

  require stride > 0
  claim result.size == target.size
  claim every at in 0..target.size {
    result[at] == (source.byte(at % stride, at / stride) else target[at])
  }

  range_list(0, target.size).map(at => source.byte(at % stride, at / stride) else target[at])
}

// Whether a window's rows fit side by side in a target of this many bytes.
pub spec fn has_room(size: Int, source: Window, stride: Int) -> Bool {
  row_size = source.width * source.pixel_size
  0 < row_size <= stride and source.height > 0 and (source.height - 1) * stride + row_size <= size
}

// What the target will hold in the end. It's never worked out.
type Goal = ProofOnly<List<u8>>

fn blit_sized<size, lane, count>(source: Window, edit target: [u8], stride: Size, goal: Goal) {
  proved require is_ready(source, size, target, stride, goal)
  claim paints(old target, target, goal, rows(source, size, stride, source.height))

  if source.across == size and source.width >= count {
    copy_rows(source, size, edit target, stride, goal)
  } else if source.across == -size and source.width >= count {
    reverse_rows<size, lane, count>(source, edit target, stride, goal)
  } else if source.down.abs() == size and min(source.width, source.height) >= count {
    is_scattered = source.across.abs() > pitch<size>() and source.bytes.size > cached_size
    transpose<size, lane, count>(source, edit target, stride, is_scattered, goal)
  } else {
    copy_pixels<size>(source, edit target, stride, goal)
  }
}

fn copy_pixels<size>(source: Window, edit target: [u8], stride: Size, goal: Goal) {
  proved require is_ready(source, size, target, stride, goal)
  claim paints(old target, target, goal, rows(source, size, stride, source.height))

  proof paints_nothing(target, goal, rows(source, size, stride, 0))
  for y in 0..source.height {
    invariant paints(old target, target, goal, rows(source, size, stride, y))

    spec before = target
    for x in 0..source.width {
      invariant writes(before, target, goal, y * stride, x * size)

      proof shows_pixel(goal, 0, stride, source, size, x, y)
      from = source.offset(x, y)
      to = y * stride + x * size
      target[to..to + size].copy_from(source.bytes[from..from + size])
    }

    proof adds_row(old target, before, target, goal, rows(source, size, stride, y))
  }
}

simd fn copy_rows(source: Window, pixel_size: Size, edit target: [u8], stride: Size, goal: Goal) {
  proved require is_ready(source, pixel_size, target, stride, goal), source.across == pixel_size
  claim paints(old target, target, goal, rows(source, pixel_size, stride, source.height))

  proof paints_nothing(target, goal, rows(source, pixel_size, stride, 0))
  proof shows_run(goal, stride, source, pixel_size, 0)
  row_size: Size = source.width * pixel_size
  for y in 0..source.height {
    invariant paints(old target, target, goal, rows(source, pixel_size, stride, y))

    spec before = target
    proof shows_run(goal, stride, source, pixel_size, y)
    (from, to) = (source.offset(0, y), y * stride)
    (next_from, next_to) = next_row(source, y, from, to, stride)
    if row_size < line_size {
      target[to..to + row_size].copy_from(source.bytes[from..from + row_size])
    } else {
      for next in 0..row_size by line_size {
        invariant writes(before, target, goal, to, next)

        source.bytes.prefetch(next_from + next)
        target.prefetch(next_to + next)

        // The last line overlaps the one before it, so that no bytes are left over.
        at = min(next, row_size - line_size)
        copy_line(source.bytes, from + at, edit target, to + at)
      }
    }

    proof adds_row(old target, before, target, goal, rows(source, pixel_size, stride, y))
  }
}

// Returns where to prefetch from. It's slow to ask for memory that isn't there, so the last row
// only asks for itself.
inline fn next_row(source: Window, y: Int, from: Int, to: Size, stride: Size) -> (Int, Int) {
  proved require 0 <= y < source.height, 0 <= from <= source.bytes.size
  claim result.0.abs() <= (1 << 62) + source.bytes.size and 0 <= result.1 <= to + stride

  if y + 1 < source.height { (from + source.down, to + stride) } else { (from, to) }
}

inline fn copy_line(source: [u8], from: Int, edit target: [u8], to: Int) {
  proved require 0 <= from <= source.size - line_size, 0 <= to <= target.size - line_size
  claim every at in 0..target.size {
    target[at] == if to <= at < to + line_size { source[from + at - to] } else { (old target)[at] }
  }

  bytes = source[from..from + line_size]
  var line = [u8(0); line_size]
  for k in 0..line_size { line[k] = bytes[k] }
  edit place = target[to..to + line_size]
  for k in 0..line_size { place[k] = line[k] }
}

simd fn reverse_rows<size, lane, count>(
  source: Window,
  edit target: [u8],
  stride: Size,
  goal: Goal,
) {
  require source.width >= count
  proved require is_ready(source, size, target, stride, goal), source.across == -size
  claim paints(old target, target, goal, rows(source, size, stride, source.height))

  proof paints_nothing(target, goal, rows(source, size, stride, 0))
  proof shows_backward<size>(goal, stride, source, 0)
  row_size: Size = source.width * size
  for y in 0..source.height {
    invariant paints(old target, target, goal, rows(source, size, stride, y))

    spec before = target
    proof shows_backward<size>(goal, stride, source, y)
    (from, to) = (source.offset(source.width - 1, y), y * stride)
    (next_from, next_to) = next_row(source, y, from, to, stride)
    row = source.bytes[from..from + row_size]
    for next in 0..row_size by size * count {
      invariant writes(before, target, goal, to, next)

      source.bytes.prefetch(next_from + next)
      target.prefetch(next_to + next)

      // The last vector overlaps the one before it, so that no pixels are left over.
      at = min(next, row_size - size * count)
      spec x = min(next / (size * count) * count, source.width - count)
      prove at == x * size
      proof reverses_part<size>(goal, to, row, source.width, x, count)
      reverse_vector<size, lane, count>(
        row,
        row_size - size * count - at,
        edit target,
        to + at,
        goal,
      )
    }

    proof adds_row(old target, before, target, goal, rows(source, size, stride, y))
  }
}

inline fn reverse_vector<size, lane, count>(
  source: [u8],
  from: Int,
  edit target: [u8],
  to: Int,
  goal: Goal,
) {
  proved require target.size == goal.size, is_reversed<size>(goal, to, source, from, count)
  claim writes(old target, target, goal, to, size * count)

  proof unfold is_reversed<size>(goal, to, source, from, count)
  pixels = load<size, lane, count>(source, from)
  var reversed = [u8(0); lane * count]
  for k in 0..lane * count {
    reversed[k] = pixels[(count - 1 - k / lane) * lane + k % lane]
  }

  store<size, lane, count>(reversed, edit target, to)
}

// Copies a window whose columns run along memory, forward or backward, a square at a time.
//
// In a large picture each column is in another page, and they're often a multiple of 4 KB apart, so
// they'd push each other out of the cache. If `is_staged`, a square's columns are first copied side
// by side into a stage. That way both the source and the target are visited in long runs.
simd fn transpose<size, lane, count>(
  source: Window,
  edit target: [u8],
  stride: Size,
  is_staged: Bool,
  goal: Goal,
) {
  require source.width >= count, source.height >= count
  proved require is_ready(source, size, target, stride, goal), source.down.abs() == size
  claim paints(old target, target, goal, rows(source, size, stride, source.height))

  proof paints_nothing(target, goal, rows(source, size, stride, 0))
  stage_width = if is_staged { min(source.width, stage_side) } else { 0 }
  var stage = List.filled(stage_width * pitch<size>(), u8(0))
  for next_top in 0..source.height by stage_side {
    invariant paints(old target, target, goal, rows(source, size, stride, next_top))
    invariant stage.size == stage_width * pitch<size>()

    // The last square is never too small for a block, since it overlaps the one before it.
    top = min(next_top, source.height - count)
    height = min(stage_side, source.height - top)

    // Columns are always read forward. If that's upward, the rows are written upward too.
    (first_row, step) = if source.down < 0 { (top + height - 1, -stride) } else { (top, stride) }
    spec above = target
    spec band = Area { first: first_row * stride, step, size: 0, height }
    proof {
      keeps_size(old target, target, goal, rows(source, size, stride, next_top))
      paints_nothing(target, goal, band)
    }

    for next_left in 0..source.width by stage_side {
      invariant paints(above, target, goal, Area { ..band, size: next_left * size })
      invariant stage.size == stage_width * pitch<size>()

      left = min(next_left, source.width - count)
      width = min(stage_side, source.width - left)
      part = source.cropped(left, top, width, height)
      square = if source.down < 0 { part.flipped() } else { part }

      spec before = target
      proof keeps_size(above, target, goal, Area { ..band, size: next_left * size })
      proof shows_pixel(goal, 0, stride, source, size, left, first_row)
      first = first_row * stride + left * size
      prove shows(goal, first, step, square) by {
        if source.down < 0 {
          shows_part(goal, 0, stride, source, square, left, first_row, -1)
        } else {
          shows_part(goal, 0, stride, source, square, left, first_row, 1)
        }
      }

      if is_staged {
        fill_stage<size>(square, edit stage)
        staged = Window(stage, size, 0, pitch<size>(), size, width, height)
        proof shows_staged<size>(goal, first, step, square, staged)
        transpose_square<size, lane, count>(staged, edit target, first, step, goal)
      } else {
        transpose_square<size, lane, count>(square, edit target, first, step, goal)
      }

      proof adds_beside(
        above,
        before,
        target,
        goal,
        Area { ..band, size: next_left * size },
        left * size,
        width * size,
      )
    }

    proof {
      if source.down < 0 {
        paints_upward(above, target, goal, Area {
          first: top * stride,
          step: stride,
          size: source.width * size,
          height,
        })
      }

      adds_below(old target, above, target, goal, rows(source, size, stride, next_top), top, height)
    }
  }
}

// The bytes from one column of the stage to the next. The extra line spreads them over the cache.
inline fn pitch<size>() -> Size { stage_side * size + line_size }

inline fn fill_stage<size>(square: Window, edit stage: [u8]) {
  proved require square.pixel_size == size, square.down == size, 0 < square.height <= stage_side
  proved require square.width > 1, square.width * pitch<size>() <= stage.size
  claim has_columns<size>(stage, square, square.width)

  for x in 0..square.width {
    invariant has_columns<size>(stage, square, x)

    proof {
      is_inside(square, x, 0)
      is_inside(square, x, square.height - 1)
      is_inside(square, 0, 0)
      is_inside(square, 1, 0)
    }

    column = x * pitch<size>()
    stage_column(
      square.bytes,
      square.offset(x, 0),
      square.across,
      edit stage[column..column + square.height * size],
    )
  }
}

// Fills `column` with the bytes at `from`. The next columns will be `across` bytes apart.
inline fn stage_column(bytes: [u8], from: Int, across: Int, edit column: [u8]) {
  proved require 0 <= from <= bytes.size - column.size, across.abs() <= bytes.size
  claim every at in 0..column.size { column[at] == bytes[from + at] }

  if column.size < line_size { return column.copy_from(bytes[from..from + column.size]) }

  // Touching a column's start early gives the processor time to look up its page.
  (soon, later) = (from + 8 * across, from + 16 * across)
  bytes.prefetch(later)
  bytes.prefetch(later + line_size)
  bytes.prefetch(soon + column.size - 1)
  for next in 0..column.size by line_size {
    invariant every at in 0..next { column[at] == bytes[from + at] }

    bytes.prefetch(soon + next)
    at = min(next, column.size - line_size)
    copy_line(bytes, from + at, edit column, at)
  }
}

// Copies a square whose columns run forward, a block of vectors at a time. Its first row goes at
// `first` in the target, and the others are `step` bytes apart.
inline fn transpose_square<size, lane, count>(
  square: Window,
  edit target: [u8],
  first: Size,
  step: Int,
  goal: Goal,
) {
  require count <= square.width <= stage_side, count <= square.height <= stage_side
  proved require square.pixel_size == size, square.down == size, step.abs() <= 1 << 56
  proved require target.size == goal.size, shows(goal, first, step, square)
  spec whole = Area { first, step, size: square.width * size, height: square.height }
  claim paints(old target, target, goal, whole)

  proof paints_nothing(target, goal, Area { ..whole, height: 0 })
  for next_y in 0..square.height by count {
    invariant paints(old target, target, goal, Area { ..whole, height: next_y })

    // The last block overlaps the one before it, in both directions.
    y = min(next_y, square.height - count)
    proof shows_pixel(goal, first, step, square, size, 0, y)
    start = first + y * step
    spec above = target
    spec band = Area { first: start, step, size: 0, height: count }
    proof {
      keeps_size(old target, target, goal, Area { ..whole, height: next_y })
      paints_nothing(target, goal, band)
    }

    for block in 0..square.width.ceil_div(count) {
      spec done = Area { ..band, size: min(block * count, square.width) * size }

      invariant paints(above, target, goal, done)

      spec before = target
      x = min(block * count, square.width - count)
      columns = load_columns<size, lane, count>(square, x, y)
      lines = transposed<lane, count>(columns)

      // Each block prefetches its own size from one of the next rows, which the blocks take in
      // turn.
      block_size = count * count * size
      ahead = start + (count + block % count) * step + block / count * block_size
      for k in 0..block_size by line_size { target.prefetch(ahead + k + line_size - 1) }

      proof keeps_size(above, target, goal, done)
      proof block_is_shown<size, lane, count>(goal, first, step, square, x, y, columns, lines)
      store_rows<size, lane, count>(lines, edit target, start + x * size, step, goal)
      proof adds_beside(above, before, target, goal, done, x * size, count * size)
    }

    proof adds_below(old target, above, target, goal, Area { ..whole, height: next_y }, y, count)
  }
}

inline fn load_columns<size, lane, count>(
  square: Window,
  x: Int,
  y: Int,
) -> [[u8; lane * count]; count] {
  proved require square.pixel_size == size, square.down == size
  proved require 0 <= x <= square.width - count, 0 <= y <= square.height - count
  claim every i in 0..count {
    has_pixels<size, lane, count>(result[i], square.bytes, square.start(x + i, y))
  }

  proof {
    is_inside(square, 0, 0)
    is_inside(square, x, 0)
    is_inside(square, x, y)
  }

  var from = square.origin + x * square.across + y * size
  var columns = [[u8(0); lane * count]; count]
  for i in 0..count {
    invariant from == square.start(x + i, y)
    invariant every j in 0..i {
      has_pixels<size, lane, count>(columns[j], square.bytes, square.start(x + j, y))
    }

    proof {
      is_inside(square, x + i, y)
      is_inside(square, x + i, y + count - 1)
      is_inside(square, x + i + 1, y)
    }

    columns[i] = load<size, lane, count>(square.bytes, from)
    from += square.across
  }

  columns
}

inline fn transposed<lane, count>(
  columns: [[u8; lane * count]; count],
) -> [[u8; lane * count]; count] {
  claim is_transpose<lane, count>(result, columns)

  var lines = [[u8(0); lane * count]; count]
  for i in 0..count {
    for k in 0..lane * count { lines[i][k] = columns[k / lane][i * lane + k % lane] }
  }

  lines
}

inline fn store_rows<size, lane, count>(
  lines: [[u8; lane * count]; count],
  edit target: [u8],
  first: Int,
  step: Int,
  goal: Goal,
) {
  proved require target.size == goal.size, step.abs() <= 1 << 56
  proved require every i in 0..count {
    has_pixels<size, lane, count>(lines[i], goal, first + i * step)
  }

  spec block = Area { first, step, size: size * count, height: count }
  claim paints(old target, target, goal, block)

  proof paints_nothing(target, goal, Area { ..block, height: 0 })
  var to = first
  for i in 0..count {
    invariant to == first + i * step
    invariant paints(old target, target, goal, Area { ..block, height: i })

    spec before = target
    prove has_pixels<size, lane, count>(lines[i], goal, to)
    store<size, lane, count>(lines[i], edit target, to)
    proof adds_row(old target, before, target, goal, Area { ..block, height: i })
    to += step
  }
}

// Reads `count` pixels, and not a byte past them, into a lane each.
inline fn load<size, lane, count>(bytes: [u8], at: Int) -> [u8; lane * count] {
  proved require 0 <= at <= bytes.size - size * count
  claim every k in 0..lane * count {
    result[k] == bytes[at + k / lane * size + min(k % lane, size - 1)]
  }

  packed = bytes[at..at + size * count]
  var pixels = [u8(0); lane * count]
  for k in 0..lane * count {
    pixels[k] = packed[k / lane * size + min(k % lane, size - 1)]
  }

  pixels
}

inline fn store<size, lane, count>(pixels: [u8; lane * count], edit bytes: [u8], at: Int) {
  proved require 0 <= at <= bytes.size - size * count
  claim every i in 0..bytes.size {
    bytes[i]
      == if at <= i < at + size * count {
        pixels[(i - at) / size * lane + (i - at) % size]
      } else {
        (old bytes)[i]
      }
  }

  edit packed = bytes[at..at + size * count]
  for k in 0..size * count { packed[k] = pixels[k / size * lane + k % size] }
}
