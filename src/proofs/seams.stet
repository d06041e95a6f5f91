// Lemmas for the seams: that they're the cube's, that the table of rims has their mismatches, and
// that a mirror image has the same ones.

part of seams

// The pixels that are compared along a seam touch in space. Their centers are on different faces,
// and half a pixel apart in each of two directions.
pub proof fn seams_touch(index: Size, side: Size, along: Size) {
  require index < seams.size, along < side

  seam = seams[index]
  a = seam.turn.came_from(along, 0, side, side)
  b = seam.earlier_turn.came_from(along, 0, side, side)
  p = Spot { face: seam.face, x: a.0, y: a.1 }.center(side)
  q = Spot { face: seam.earlier, x: b.0, y: b.1 }.center(side)
  claim seam.face != seam.earlier
  claim (p.x - q.x).abs() + (p.y - q.y).abs() + (p.z - q.z).abs() == 2
}

// There's one seam for each pair of faces that aren't opposite each other.
pub proof fn seams_are_complete(a: Face, b: Face) {
  require Int(b) < Int(a)

  are_opposite = in_space(a, 0, 0, 1) == in_space(b, 0, 0, -1)
  claim seams.size == 12
  claim seams.count(seam => seam.face == a and seam.earlier == b)
    == if are_opposite { 0 } else { 1 }
}

// The mismatch among the first faces doesn't depend on the others, which can only add to it.
pub proof fn only_grows(mismatches: Mismatches, start: Choices, whole: Choices, count: Int) {
  require 0 <= count <= 6, every face in 0..count { whole[face] == start[face] }
  claim mismatches.among(start, count)
    == mismatches.among(whole, count)
    <= mismatches.among(whole, 6)
}

proof fn adds_face(mismatches: Mismatches, choices: Choices, face: Int) {
  require 0 <= face < 6
  claim seams_of[face].size <= 4
  claim mismatches.among(choices, face + 1)
    == mismatches.among(choices, face) + seams_of[face].sum(each => mismatches.at(each, choices))

  unfold mismatches.among(choices, face)
  unfold mismatches.among(choices, face + 1)
}

// The table has the mismatch of the pixels themselves.
pub proof fn measures_arrangement(mismatches: Mismatches, tiles: Tiles, arrangement: Arrangement) {
  require mismatches.are_of(tiles)

  choices = choices_of(arrangement)
  claim mismatches.among(choices, 6) == mismatch_of(tiles, arrangement)

  prove every seam in seams {
    mismatches.at(seam, choices) == seam.mismatch(
      tiles,
      Choice.of(arrangement, seam.face),
      Choice.of(arrangement, seam.earlier),
    )
  } by {
    measures_pixels(
      mismatches,
      tiles,
      seam,
      Choice.of(arrangement, seam.face),
      Choice.of(arrangement, seam.earlier),
    )
  }
}

proof fn measures_pixels(
  mismatches: Mismatches,
  tiles: Tiles,
  seam: Seam,
  choice: Choice,
  earlier_choice: Choice,
) {
  require mismatches.are_of(tiles), choice.tile != earlier_choice.tile
  claim mismatches.between(seam, choice, earlier_choice)
    == seam.mismatch(tiles, choice, earlier_choice)

  (a, b) = (rim_of(choice, seam.turn), rim_of(earlier_choice, seam.earlier_turn))
  restores(tiles, choice, seam.turn)
  restores(tiles, earlier_choice, seam.earlier_turn)
  prove mismatches.between(seam, choice, earlier_choice) == gap(tiles, a, b)
}

pub proof fn is_not_negative(tiles: Tiles, arrangement: Arrangement) {
  claim mismatch_of(tiles, arrangement) >= 0

  measures_arrangement(Mismatches.of(tiles), tiles, arrangement)
}

spec fn rim_pixel(tiles: Tiles, rim: Int, along: Int) -> [u8] {
  (x, y) = Orientation.all[rim.floor_mod(8)].came_from(along, 0, tiles.side, tiles.side)
  tiles.color(rim / 8, x, y)
}

// What the table has for two rims.
spec fn gap(tiles: Tiles, a: Int, b: Int) -> Int {
  opaque

  gap_between(tiles, a, b, 0, tiles.side)
}

spec fn gap_between(tiles: Tiles, a: Int, b: Int, from: Int, to: Int) -> Int {
  range_list(from, to).sum(along => gap_at(tiles, a, b, along))
}

spec fn gap_at(tiles: Tiles, a: Int, b: Int, along: Int) -> Int {
  difference(tiles.format, rim_pixel(tiles, a, along), rim_pixel(tiles, b, along))
}

spec fn pixel_in(row: [u8], size: Int, x: Int) -> [u8] {
  if 0 <= x * size <= x * size + size <= row.size { row[x * size..x * size + size] } else { [] }
}

spec fn is_rim(row: [u8], tiles: Tiles, rim: Int) -> Bool {
  opaque

  size = tiles.format.pixel_size
  row.size == tiles.side * size
    and every x in 0..tiles.side { pixel_in(row, size, x) == rim_pixel(tiles, rim, x) }
}

// A choice's rim has the upright face's pixels.
proof fn restores(tiles: Tiles, choice: Choice, turn: Orientation) {
  rim = rim_of(choice, turn)
  claim rim / 8 == choice.tile
  claim every along in 0..tiles.side {
    (x, y) = turn.came_from(along, 0, tiles.side, tiles.side)
    rim_pixel(tiles, rim, along) == choice.color(tiles, x, y)
  }
}

proof fn goes_backward(tiles: Tiles, rim: Rim) {
  claim backward[rim] == opposite(rim)
  claim every along in 0..tiles.side {
    rim_pixel(tiles, opposite(rim), tiles.side - 1 - along) == rim_pixel(tiles, rim, along)
  }
}

// What `backward` holds.
spec fn opposite(rim: Int) -> Int {
  turn = rim % 8
  rim - turn + if turn == 0 { 4 } else if turn == 4 { 0 } else { 8 - turn }
}

// Adding up two rims' channels is the same as adding up their pixels.
proof fn measures_rims(tiles: Tiles, first: [u8], a: Int, second: [u8], b: Int) {
  require is_rim(first, tiles, a), is_rim(second, tiles, b)

  size = tiles.format.channel_size
  claim first.size == second.size <= 8 * max_side and (size == 1 or size == 2)
  claim gap(tiles, a, b)
    == channel_differences(size, first, second, if size == 2 { first.size / 2 } else { first.size })
  claim 0 <= gap(tiles, a, b) <= max_mismatch

  count = tiles.side * (tiles.format.pixel_size / size)
  adds_pixels(tiles, first, a, second, b, tiles.side)
  prove count == (if size == 2 { first.size / 2 } else { first.size }) and count <= 4 * max_side

  sum_bounds(
    range_list(0, count),
    i => (channel(size, first, i) - channel(size, second, i)).abs(),
    0,
    65_535,
  )
}

proof fn adds_pixels(tiles: Tiles, first: [u8], a: Int, second: [u8], b: Int, count: Int) {
  require is_rim(first, tiles, a), is_rim(second, tiles, b), 0 <= count <= tiles.side
  decreases count

  format = tiles.format
  claim gap_between(tiles, a, b, 0, count) == channel_differences(
    format.channel_size,
    first,
    second,
    count * (format.pixel_size / format.channel_size),
  )

  if count > 0 {
    adds_pixels(tiles, first, a, second, b, count - 1)
    adds_pixel(format, first, second, count - 1)
  }
}

proof fn adds_pixel(format: Format, first: [u8], second: [u8], x: Int) {
  require 0 <= x, (x + 1) * format.pixel_size <= min(first.size, second.size)

  (size, channels) = (format.channel_size, format.pixel_size / format.channel_size)
  (a, b) = (pixel_in(first, format.pixel_size, x), pixel_in(second, format.pixel_size, x))
  claim channel_differences(size, first, second, (x + 1) * channels)
    == channel_differences(size, first, second, x * channels) + difference(format, a, b)

  adds_channels(size, first, second, x * channels, a, b, channels)
}

proof fn adds_channels(
  size: Int,
  first: [u8],
  second: [u8],
  from: Int,
  a: [u8],
  b: [u8],
  count: Int,
) {
  require from >= 0, count >= 0
  require every i in 0..count {
    channel(size, a, i) == channel(size, first, from + i)
      and channel(size, b, i) == channel(size, second, from + i)
  }

  decreases count
  claim channel_differences(size, first, second, from + count)
    == channel_differences(size, first, second, from) + channel_differences(size, a, b, count)

  if count > 0 { adds_channels(size, first, second, from, a, b, count - 1) }
}

// Two rims can be swapped, or both read backward.
proof fn is_symmetric(tiles: Tiles, a: Rim, b: Rim) {
  (c, d) = (opposite(a), opposite(b))
  claim backward[a] == c and backward[b] == d
  claim gap(tiles, b, a) == gap(tiles, a, b)
    and gap(tiles, c, d) == gap(tiles, a, b)
    and gap(tiles, d, c) == gap(tiles, a, b)

  swaps(tiles, c, d)

  reverses(tiles, a, b, c, d, tiles.side)
}

proof fn swaps(tiles: Tiles, a: Int, b: Int) {
  claim gap(tiles, b, a) == gap(tiles, a, b)

  prove every along in 0..tiles.side {
    gap_at(tiles, b, a, along) == gap_at(tiles, a, b, along)
  } by {
    swaps_pixels(tiles.format, rim_pixel(tiles, a, along), rim_pixel(tiles, b, along))
  }
}

proof fn swaps_pixels(format: Format, a: [u8], b: [u8]) {
  claim difference(format, b, a) == difference(format, a, b)
}

proof fn reverses(tiles: Tiles, a: Int, b: Int, c: Int, d: Int, count: Int) {
  require 0 <= count <= tiles.side
  require every along in 0..tiles.side {
    gap_at(tiles, c, d, tiles.side - 1 - along) == gap_at(tiles, a, b, along)
  }

  decreases count
  claim gap_between(tiles, a, b, 0, count)
    == gap_between(tiles, c, d, 0, tiles.side) - gap_between(tiles, c, d, 0, tiles.side - count)

  if count > 0 { reverses(tiles, a, b, c, d, count - 1) }
}

spec fn is_measured(a: Int, b: Int) -> Bool { a % 8 < 4 and b < a / 8 * 8 }

spec fn is_measured_row(row: [Mismatch; rim_count], tiles: Tiles, a: Int) -> Bool {
  opaque

  every b in 0..rim_count {
    if is_measured(a, b) { row[b] == gap(tiles, a, b) }
  }
}

// The pair that's measured in place of two rims of different tiles.
spec fn stand_in(a: Int, b: Int) -> (Int, Int) {
  opaque

  require 0 <= a < rim_count, 0 <= b < rim_count
  claim a / 8 == b / 8
    or (is_measured(result.0, result.1) and 8 <= result.0 < rim_count and result.1 >= 0)

  (later, earlier) = (max(a, b), min(a, b))
  if later % 8 < 4 { (later, earlier) } else { (opposite(later), opposite(earlier)) }
}

proof fn stands_for(a: Rim, b: Rim) {
  (c, d) = (opposite(a), opposite(b))
  claim every i in 0..rim_count {
    every j in 0..rim_count {
      if stand_in(i, j) == (a, b) {
        (i, j) == (a, b) or (i, j) == (b, a) or (i, j) == (c, d) or (i, j) == (d, c)
      }
    }
  }
}

// Whether the table is right for what's measured, and wherever that's been copied, up to (a, b).
spec fn is_filled(sums: [[Mismatch; rim_count]], tiles: Tiles, a: Int, b: Int) -> Bool {
  sums.size == rim_count and every i in 0..rim_count {
    every j in 0..rim_count {
      (c, d) = stand_in(i, j)
      if i / 8 != j / 8 and (is_measured(i, j) or c < a or (c == a and d < b)) {
        sums[i][j] == gap(tiles, i, j)
      }
    }
  }
}

spec fn Seam.mismatch_in(self, tiles: Tiles, arrangement: Arrangement) -> Int {
  @mismatch(tiles, Choice.of(arrangement, @face), Choice.of(arrangement, @earlier))
}

// For each seam, the one that it becomes in the whole panorama's mirror image.
const twins: [Int; 12] = [2, 3, 0, 1, 4, 7, 6, 5, 8, 11, 10, 9]

proof fn mirrors_choice(arrangement: Arrangement, face: Face) {
  image = arrangement.mirror_image()
  claim Choice.of(image, face.mirror_image()) == Choice.of(arrangement, face).mirror_image()

  has_each_face_once(image, arrangement.tile_of(face))
}

proof fn is_a_gap(tiles: Tiles, seam: Seam, choice: Choice, earlier_choice: Choice) {
  claim seam.mismatch(tiles, choice, earlier_choice)
    == gap(tiles, rim_of(choice, seam.turn), rim_of(earlier_choice, seam.earlier_turn))

  restores(tiles, choice, seam.turn)
  restores(tiles, earlier_choice, seam.earlier_turn)
}

// A seam's twin compares the same two rims, though they may be swapped, or both read backward.
proof fn twin_has_same_rims(index: Int, choice: Choice, earlier_choice: Choice) {
  require 0 <= index < 12

  (seam, twin) = (seams[index], seams[twins[index]])
  (a, b) = (rim_of(choice, seam.turn), rim_of(earlier_choice, seam.earlier_turn))
  (first, second) = (choice.mirror_image(), earlier_choice.mirror_image())
  is_swapped = twin.face != seam.face.mirror_image()
  c = rim_of(first, if is_swapped { twin.earlier_turn } else { twin.turn })
  d = rim_of(second, if is_swapped { twin.turn } else { twin.earlier_turn })
  claim (seam.face.mirror_image(), seam.earlier.mirror_image())
    == if is_swapped { (twin.earlier, twin.face) } else { (twin.face, twin.earlier) }
  claim (c, d) == (a, b) or (c, d) == (opposite(a), opposite(b))
}

proof fn twin_fits_alike(tiles: Tiles, arrangement: Arrangement, index: Int) {
  require 0 <= index < 12

  (seam, twin, image) = (seams[index], seams[twins[index]], arrangement.mirror_image())
  claim twin.mismatch_in(tiles, image) == seam.mismatch_in(tiles, arrangement)

  (choice, earlier) = (Choice.of(arrangement, seam.face), Choice.of(arrangement, seam.earlier))
  mirrors_choice(arrangement, seam.face)
  mirrors_choice(arrangement, seam.earlier)
  twin_has_same_rims(index, choice, earlier)
  is_a_gap(tiles, seam, choice, earlier)
  is_symmetric(tiles, rim_of(choice, seam.turn), rim_of(earlier, seam.earlier_turn))
}

// Edges can't tell a panorama from its mirror image.
pub proof fn mirror_image_fits_alike(tiles: Tiles, arrangement: Arrangement) {
  image = arrangement.mirror_image()
  claim mismatch_of(tiles, image) == mismatch_of(tiles, arrangement)

  prove every index in 0..12 {
    seams[twins[index]].mismatch_in(tiles, image) == seams[index].mismatch_in(tiles, arrangement)
  } by {
    twin_fits_alike(tiles, arrangement, index)
  }

  unfold mismatch_of(tiles, image)
  unfold mismatch_of(tiles, arrangement)
}
