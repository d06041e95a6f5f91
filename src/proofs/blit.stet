// Words and lemmas for proving a copy, a piece at a time. Nothing here is compiled.
//
// The `goal` is what the target will hold once the whole window is copied. Each write is shown to
// agree with it, so it doesn't matter if writes overlap, or in what order they come.

part of blit

// Rows of `size` bytes, of which the first starts at `first`. `step` may be negative.
spec data Area { first: Int, step: Int, size: Int, height: Int }

spec fn Area.row(self, y: Int) -> Int { @first + y * @step }

spec fn Area.has(self, at: Int) -> Bool {
  opaque

  any y in 0..@height { @row(y) <= at < @row(y) + @size }
}

// Whether the area's bytes became the goal's, and no others changed.
spec fn paints(before: [u8], after: [u8], goal: [u8], area: Area) -> Bool {
  opaque

  before.size == goal.size and after.size == goal.size and every at in 0..goal.size {
    after[at] == if area.has(at) { goal[at] } else { before[at] }
  }
}

// The same, for one run of bytes.
spec fn writes(before: [u8], after: [u8], goal: [u8], to: Int, size: Int) -> Bool {
  before.size == goal.size and after.size == goal.size and every at in 0..goal.size {
    after[at] == if to <= at < to + size { goal[at] } else { before[at] }
  }
}

proof fn paints_nothing(target: [u8], goal: [u8], area: Area) {
  require target.size == goal.size, area.size == 0 or area.height == 0
  claim paints(target, target, goal, area)
}

proof fn keeps_size(before: [u8], after: [u8], goal: [u8], area: Area) {
  require paints(before, after, goal, area)
  claim before.size == goal.size and after.size == goal.size
}

// Writing the row below an area makes it one row taller.
proof fn adds_row(start: [u8], before: [u8], after: [u8], goal: [u8], done: Area) {
  require done.height >= 0, paints(start, before, goal, done)
  require writes(before, after, goal, done.row(done.height), done.size)

  taller = Area { ..done, height: done.height + 1 }
  claim paints(start, after, goal, taller)

  prove every at in 0..goal.size {
    taller.has(at)
      == (done.has(at) or done.row(done.height) <= at < done.row(done.height) + done.size)
  }
}

// Painting rows from `y` on, which touch or overlap an area, makes it taller.
proof fn adds_below(
  start: [u8],
  before: [u8],
  after: [u8],
  goal: [u8],
  done: Area,
  y: Int,
  height: Int,
) {
  more = Area { ..done, first: done.row(y), height }

  require 0 <= y <= done.height <= y + height
  require paints(start, before, goal, done), paints(before, after, goal, more)

  taller = Area { ..done, height: y + height }
  claim paints(start, after, goal, taller)

  prove every row in 0..height { more.row(row) == taller.row(y + row) }
  prove every row in y..y + height { taller.row(row) == more.row(row - y) }
  prove every at in 0..goal.size { taller.has(at) == (done.has(at) or more.has(at)) }
}

// Painting each row's bytes from `left` on makes an area wider in the same way.
proof fn adds_beside(
  start: [u8],
  before: [u8],
  after: [u8],
  goal: [u8],
  done: Area,
  left: Int,
  size: Int,
) {
  more = Area { ..done, first: done.first + left, size }

  require 0 <= left <= done.size <= left + size
  require paints(start, before, goal, done), paints(before, after, goal, more)

  wider = Area { ..done, size: left + size }
  claim paints(start, after, goal, wider)

  prove every at in 0..goal.size { wider.has(at) == (done.has(at) or more.has(at)) }
}

// It's the same area if its rows are counted from the other end.
proof fn paints_upward(before: [u8], after: [u8], goal: [u8], area: Area) {
  upward = Area { ..area, first: area.row(area.height - 1), step: -area.step }

  require paints(before, after, goal, upward)

  claim paints(before, after, goal, area)

  prove every y in 0..area.height { area.row(y) == upward.row(area.height - 1 - y) }
  prove every y in 0..area.height { upward.row(y) == area.row(area.height - 1 - y) }
  prove every at in 0..goal.size { area.has(at) == upward.has(at) }
}

// Whether the goal has the window's pixels, in rows that start at `first` and are `step` apart.
spec fn shows(goal: [u8], first: Int, step: Int, source: Window) -> Bool {
  opaque

  every y in 0..source.height {
    every x in 0..source.width {
      has_pixel(goal, first + y * step + x * source.pixel_size, source, x, y)
    }
  }
}

spec fn has_pixel(goal: [u8], to: Int, source: Window, x: Int, y: Int) -> Bool {
  0 <= to <= goal.size - source.pixel_size
    and goal[to..to + source.pixel_size] == source.pixel(x, y)
}

// Where one pixel is read from and written to.
proof fn shows_pixel(goal: [u8], first: Int, step: Int, source: Window, size: Int, x: Int, y: Int) {
  require shows(goal, first, step, source), size == source.pixel_size
  require 0 <= x < source.width, 0 <= y < source.height

  (from, to) = (source.start(x, y), first + y * step + x * size)
  claim 0 <= from <= source.bytes.size - size and 0 <= to <= goal.size - size
  claim every at in to..to + size { goal[at] == source.bytes[from + at - to] }

  is_inside(source, x, y)
  prove has_pixel(goal, to, source, x, y)
  prove every at in to..to + size { goal[at] == goal[to..to + size][at - to] }
}

// Where the byte at `at` in a row comes from.
spec fn byte_source(source: Window, size: Int, y: Int, at: Int) -> Int {
  require size > 0

  source.start(at / size, y) + at % size
}

// The same, for a whole row.
proof fn shows_row(goal: [u8], first: Int, step: Int, source: Window, size: Int, y: Int) {
  require shows(goal, first, step, source), size == source.pixel_size
  require source.width > 0, 0 <= y < source.height

  to = first + y * step
  claim 0 <= to <= goal.size - source.width * size
  claim every at in to..to + source.width * size {
    from = byte_source(source, size, y, at - to)
    0 <= from < source.bytes.size and goal[at] == source.bytes[from]
  }

  shows_pixel(goal, first, step, source, size, 0, y)
  shows_pixel(goal, first, step, source, size, source.width - 1, y)
  prove every at in to..to + source.width * size {
    from = byte_source(source, size, y, at - to)
    0 <= from < source.bytes.size and goal[at] == source.bytes[from]
  } by {
    quotient_bound(at - to, size, source.width)
    shows_pixel(goal, first, step, source, size, (at - to) / size, y)
  }
}

// If a row runs forward, it's one run of bytes.
proof fn shows_run(goal: [u8], step: Int, source: Window, size: Int, y: Int) {
  require shows(goal, 0, step, source), size == source.pixel_size, size == source.across
  require source.width > 0, 0 <= y < source.height

  (from, to, row_size) = (source.start(0, y), y * step, source.width * size)
  claim 0 <= from <= source.bytes.size - row_size and 0 <= to <= goal.size - row_size
  claim every at in to..to + row_size { goal[at] == source.bytes[from + at - to] }

  is_inside(source, 0, y)
  is_inside(source, source.width - 1, y)
  shows_row(goal, 0, step, source, size, y)
}

// Whether the goal has `count` pixels at `to` that are those at `from`, in the opposite order.
spec fn is_reversed<size>(goal: [u8], to: Int, source: [u8], from: Int, count: Int) -> Bool {
  opaque

  0 <= from <= source.size - size * count
    and 0 <= to <= goal.size - size * count
    and every at in to..to + size * count {
      goal[at] == source[from + (count - 1 - (at - to) / size) * size + (at - to) % size]
    }
}

// If a row runs backward, it's one run of pixels that's reversed.
proof fn shows_backward<size>(goal: [u8], step: Int, source: Window, y: Int) {
  require shows(goal, 0, step, source), size == source.pixel_size, source.across == -size
  require source.width > 0, 0 <= y < source.height

  (from, to, row_size) = (source.start(source.width - 1, y), y * step, source.width * size)
  claim 0 <= from <= source.bytes.size - row_size and 0 <= to <= goal.size - row_size
  claim is_reversed<size>(goal, to, source.bytes[from..from + row_size], 0, source.width)

  is_inside(source, 0, y)
  is_inside(source, source.width - 1, y)
  shows_row(goal, 0, step, source, size, y)
  unfold is_reversed<size>(goal, to, source.bytes[from..from + row_size], 0, source.width)
}

// The pixels from x on are those as far from the row's other end.
proof fn reverses_part<size>(goal: [u8], to: Int, row: [u8], width: Int, x: Int, count: Int) {
  require row.size == width * size,
    is_reversed<size>(goal, to, row, 0, width),
    0 <= x <= x + count <= width

  (start, from) = (to + x * size, row.size - size * count - x * size)
  claim is_reversed<size>(goal, start, row, from, count)

  unfold is_reversed<size>(goal, to, row, 0, width)
  prove every at in start..start + size * count {
    goal[at] == row[from + (count - 1 - (at - start) / size) * size + (at - start) % size]
  } by {
    division_is_unique(at - to, size, x + (at - start) / size, (at - start) % size)
  }

  unfold is_reversed<size>(goal, start, row, from, count)
}

// A part of a window is shown where that part lies. Its rows start at `top`, and go the way of
// the sign `down`.
proof fn shows_part(
  goal: [u8],
  first: Int,
  step: Int,
  source: Window,
  part: Window,
  left: Int,
  top: Int,
  down: Int,
) {
  require shows(goal, first, step, source), part.pixel_size == source.pixel_size
  require 0 <= left <= source.width - part.width
  require (down == 1 and 0 <= top <= source.height - part.height)
    or (down == -1 and part.height - 1 <= top < source.height)
  require every y in 0..part.height {
    every x in 0..part.width { part.pixel(x, y) == source.pixel(left + x, top + down * y) }
  }

  start = first + top * step + left * source.pixel_size
  claim shows(goal, start, down * step, part)

  prove every y in 0..part.height {
    every x in 0..part.width {
      has_pixel(goal, start + y * (down * step) + x * part.pixel_size, part, x, y)
    }
  } by {
    cases down == 1
    prove has_pixel(
      goal,
      first + (top + down * y) * step + (left + x) * source.pixel_size,
      source,
      left + x,
      top + down * y,
    )
  }
}

proof fn painted_shows(target: [u8], source: Window, stride: Int) {
  require has_room(target.size, source, stride)

  goal = painted(target, source, stride)
  claim shows(goal, 0, stride, source)

  prove every y in 0..source.height {
    every x in 0..source.width {
      has_pixel(goal, 0 + y * stride + x * source.pixel_size, source, x, y)
    }
  } by {
    painted_pixel(target, source, stride, x, y)
  }
}

proof fn painted_pixel(target: [u8], source: Window, stride: Int, x: Int, y: Int) {
  require has_room(target.size, source, stride), 0 <= x < source.width, 0 <= y < source.height

  (goal, size) = (painted(target, source, stride), source.pixel_size)
  to = y * stride + x * size
  claim has_pixel(goal, to, source, x, y)

  is_inside(source, x, y)
  mul_monotonic(y, source.height - 1, stride)
  mul_monotonic(x + 1, source.width, size)
  prove 0 <= to <= goal.size - size
  prove every k in 0..size { goal[to + k] == source.pixel(x, y)[k] } by {
    index_splits(y, x * size + k, stride)
    index_splits(x, k, size)
  }
}

// Painting the window's area reaches the goal.
proof fn painted_is_reached(before: [u8], after: [u8], source: Window, stride: Int) {
  require has_room(before.size, source, stride)

  goal = painted(before, source, stride)
  area = Area {
    first: 0,
    step: stride,
    size: source.width * source.pixel_size,
    height: source.height,
  }

  require paints(before, after, goal, area)

  claim after == goal

  prove every at in 0..goal.size { after[at] == goal[at] } by {
    prove area.row(at / stride) + at % stride == at
  }
}

// What each kernel needs.
spec fn is_ready(source: Window, size: Int, target: [u8], stride: Int, goal: [u8]) -> Bool {
  source.pixel_size == size
    and source.width > 0
    and source.height > 0
    and target.size == goal.size
    and shows(goal, 0, stride, source)
}

// The place of a window's first rows in the target.
spec fn rows(source: Window, size: Int, stride: Int, height: Int) -> Area {
  Area { first: 0, step: stride, size: source.width * size, height }
}

// Whether the stage has a square's first columns.
spec fn has_columns<size>(stage: [u8], square: Window, width: Int) -> Bool {
  width * pitch<size>() <= stage.size and every at in 0..width * pitch<size>() {
    (x, along) = (at / pitch<size>(), at % pitch<size>())
    if along < square.height * size { square.bytes.get(square.start(x, 0) + along) == stage[at] }
  }
}

proof fn shows_staged<size>(goal: [u8], first: Int, step: Int, square: Window, staged: Window) {
  require shows(goal, first, step, square), has_columns<size>(staged.bytes, square, square.width)
  require square.pixel_size == size, square.down == size, square.height <= stage_side
  require staged.pixel_size == size,
    staged.origin == 0,
    staged.across == pitch<size>(),
    staged.down == size
  require staged.width == square.width, staged.height == square.height
  claim shows(goal, first, step, staged)

  prove every y in 0..square.height {
    every x in 0..square.width { staged.pixel(x, y) == square.pixel(x, y) }
  } by {
    is_inside(square, x, y)
    is_inside(staged, x, y)
    prove every k in 0..size {
      staged.bytes[staged.start(x, y) + k] == square.bytes[square.start(x, y) + k]
    }
  }

  shows_part(goal, first, step, square, staged, 0, 0, 1)
}

// Whether a vector has the pixels that start at `at`, in a lane each.
spec fn has_pixels<size, lane, count>(vector: [u8; lane * count], bytes: [u8], at: Int) -> Bool {
  0 <= at <= bytes.size - size * count and every k in 0..lane * count {
    vector[k] == bytes[at + k / lane * size + min(k % lane, size - 1)]
  }
}

spec fn is_transpose<lane, count>(
  lines: [[u8; lane * count]; count],
  columns: [[u8; lane * count]; count],
) -> Bool {
  every i in 0..count {
    every k in 0..lane * count { lines[i][k] == columns[k / lane][i * lane + k % lane] }
  }
}

proof fn block_is_shown<size, lane, count>(
  goal: [u8],
  first: Int,
  step: Int,
  square: Window,
  x: Int,
  y: Int,
  columns: [[u8; lane * count]; count],
  lines: [[u8; lane * count]; count],
) {
  require shows(goal, first, step, square), square.pixel_size == size, square.down == size
  require 0 <= x <= square.width - count, 0 <= y <= square.height - count
  require every i in 0..count {
    has_pixels<size, lane, count>(columns[i], square.bytes, square.start(x + i, y))
  }

  require is_transpose<lane, count>(lines, columns)

  to = first + y * step + x * size
  claim every i in 0..count { has_pixels<size, lane, count>(lines[i], goal, to + i * step) }

  prove every i in 0..count { has_pixels<size, lane, count>(lines[i], goal, to + i * step) } by {
    shows_pixel(goal, first, step, square, size, x, y + i)
    shows_pixel(goal, first, step, square, size, x + count - 1, y + i)
    prove every k in 0..lane * count {
      lines[i][k] == goal[to + i * step + k / lane * size + min(k % lane, size - 1)]
    } by {
      shows_pixel(goal, first, step, square, size, x + k / lane, y + i)
      prove lines[i][k]
        == square.bytes[square.start(x + k / lane, y) + i * size + min(k % lane, size - 1)]
    }
  }
}
