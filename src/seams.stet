// Measures how badly tiles fit together along the cube's twelve seams.

part proofs/seams

import ./arrangement { Arrangement, Tile, has_each_face_once }
import ./blit { blit }
import ./choices { Choice, Choices, choices_of }
import ./faces { Edge, Face, neighbor }
import ./geometry { Spot, in_space }
import ./image { Format }
import ./orientation { Orientation }
import ./tiles { Tiles, max_side }
import ./window { Window, is_inside }

// Two faces that meet. Once each is oriented from upright as given here, their top rows touch,
// pixel for pixel.
pub data Seam { face: Face, turn: Orientation, earlier: Face, earlier_turn: Orientation }

// Each seam is listed once, under the later of its faces in `Face.all`.
pub const seams: List<Seam> = Face.all.flat_map(face => {
  Edge.all.map(edge => seam_at(face, edge)).filter(seam => Int(seam.earlier) < Int(face))
})

// For each face, its seams with the faces before it.
pub const seams_of: List<List<Seam>> = Face.all.map(face => seams.filter(seam => seam.face == face))

fn seam_at(face: Face, edge: Edge) -> Seam {
  turn: Orientation = match edge {
    :upper => :upright
    :right => :turned_270
    :lower => :turned_180
    :left => :turned_90
  }

  // After that turn the neighbor lies above the face, so it's flipped to bring its last row first.
  (earlier, unfolding) = neighbor(face, edge)
  Seam { face, turn, earlier, earlier_turn: unfolding.then(turn).then(:mirrored_180) }
}

// How badly an arrangement fits. It's the sum of its seams' mismatches.
pub spec fn mismatch_of(tiles: Tiles, arrangement: Arrangement) -> Int {
  opaque

  seams.sum(
    seam => seam.mismatch(
      tiles,
      Choice.of(arrangement, seam.face),
      Choice.of(arrangement, seam.earlier),
    )
  )
}

// The sum of the differences between the pixels that touch along a seam, if its faces are stored as
// these choices say.
pub spec fn Seam.mismatch(self, tiles: Tiles, choice: Choice, earlier_choice: Choice) -> Int {
  opaque

  range_list(0, tiles.side).sum(along => {
    (x, y) = @turn.came_from(along, 0, tiles.side, tiles.side)
    (u, v) = @earlier_turn.came_from(along, 0, tiles.side, tiles.side)
    difference(tiles.format, choice.color(tiles, x, y), earlier_choice.color(tiles, u, v))
  })
}

// The sum of the differences between two pixels' channels.
pub spec fn difference(format: Format, a: [u8], b: [u8]) -> Int {
  opaque

  channel_differences(format.channel_size, a, b, format.pixel_size / format.channel_size)
}

spec fn channel_differences(size: Int, a: [u8], b: [u8], count: Int) -> Int {
  range_list(0, count).sum(i => (channel(size, a, i) - channel(size, b, i)).abs())
}

spec fn channel(size: Int, bytes: [u8], i: Int) -> Int {
  if size == 2 {
    Int(bytes.get(2 * i) else 0) + 256 * Int(bytes.get(2 * i + 1) else 0)
  } else {
    bytes.get(i) else 0
  }
}

// A rim is one of a tile's four edges, read in one of two directions. It's named by the orientation
// that makes it the top row.
const rim_count = 6 * 8

type Rim = Int where 0 <= it < rim_count

// For each rim, the same edge read the other way.
const backward =
  List<Rim>.filled_by(rim_count, rim => rim / 8 * 8 + Int(Orientation.all[rim % 8].then(:mirrored)))

// For a face that's stored in each orientation, what brings it to each turn from upright.
const restoring: List<Orientation> =
  Orientation.all.flat_map(stored => Orientation.all.map(turn => stored.inverse().then(turn)))

fn rim_of(choice: Choice, turn: Orientation) -> Rim {
  choice.tile * 8 + Int(restoring[Int(choice.orientation) * 8 + Int(turn)])
}

// The highest mismatch that a seam can have, with four channels of 16 bits.
pub const max_mismatch = max_side << 18

pub type Mismatch = Int where 0 <= it <= max_mismatch

// For each pair of rims of different tiles, the sum of the differences between their channels.
pub type Mismatches { sums: List<[Mismatch; rim_count]> } where sums.size == rim_count

// Rims that have fewer bytes than this are measured sooner than a thread would wake.
const min_threaded_rim = 4096

pub fn Mismatches.of(tiles: Tiles) -> Mismatches {
  claim result.are_of(tiles)

  is_threaded = tiles.side * tiles.format.pixel_size >= min_threaded_rim
  rims_per_thread = if is_threaded { 8 } else { rim_count }
  var rims = List.filled(rim_count, List<u8>())
  rims.parallel_chunks(rims_per_thread, (start, edit part) => {
    // Each thread gets whole tiles, so it has a mirrored rim's forward one too.
    prove start % 8 == 0 by { cases is_threaded }
    copy_rims(tiles, start, edit part)
  })

  // Reading both rims backward gives the same sum, so only half of the pairs are measured.
  var sums = List.filled(rim_count, [Mismatch(0); rim_count])
  sums.parallel_chunks(rims_per_thread, (start, edit part) => {
    measure_rows(tiles, rims, start, edit part)
  })

  fill_in(proof_only(tiles), edit sums)
  Mismatches { sums }
}

pub spec fn Mismatches.are_of(self, tiles: Tiles) -> Bool {
  opaque

  every a in 0..rim_count {
    every b in 0..rim_count { a / 8 == b / 8 or @sums[a][b] == gap(tiles, a, b) }
  }
}

pub fn Mismatches.along(self, seam: Seam, choices: Choices) -> Mismatch {
  claim result == @between(seam, choices[Int(seam.face)], choices[Int(seam.earlier)])

  rim = rim_of(choices[Int(seam.face)], seam.turn)
  earlier_rim = rim_of(choices[Int(seam.earlier)], seam.earlier_turn)
  @sums[rim][earlier_rim]
}

pub spec fn Mismatches.between(self, seam: Seam, choice: Choice, earlier_choice: Choice) -> Int {
  opaque

  claim 0 <= result <= max_mismatch

  @sums[rim_of(choice, seam.turn)][rim_of(earlier_choice, seam.earlier_turn)]
}

// Returns the sum for all twelve seams.
pub fn Mismatches.total(self, choices: Choices) -> Int {
  claim result == @among(choices, 6)

  var total = 0
  for face in 0..6 { total += @added_by(face, choices) }

  total
}

// Returns a total that no choices exceed, which is as if each seam joined the worst pair of rims.
pub fn Mismatches.ceiling(self) -> Int {
  claim every choices: Choices { @among(choices, 6) <= result }

  var worst: Mismatch = 0
  for i, row in @sums {
    invariant every a in 0..i {
      every b in 0..rim_count { @sums[a][b] <= worst }
    }

    worst = max(worst, row.max() else never)
  }

  seams.size * worst
}

// Returns the sum for a face's seams with the faces before it.
pub fn Mismatches.added_by(self, face: Size, choices: Choices) -> Int {
  require face < 6
  claim result == @among(choices, face + 1) - @among(choices, face)

  proof adds_face(self, choices, face)
  var sum = 0
  for i, seam in seams_of[face] {
    invariant 0 <= sum <= i * max_mismatch
      and sum == seams_of[face][..i].sum(each => @at(each, choices))

    sum += @along(seam, choices)
  }

  sum
}

// The sum for the seams among the first `count` faces.
pub spec fn Mismatches.among(self, choices: Choices, count: Int) -> Int {
  opaque

  claim 0 <= result <= 12 * max_mismatch
  claim if count == 0 { result == 0 }

  seams.sum(seam => if Int(seam.face) < count { @at(seam, choices) } else { 0 })
}

spec fn Mismatches.at(self, seam: Seam, choices: Choices) -> Int {
  @between(seam, choices[Int(seam.face)], choices[Int(seam.earlier)])
}

// Copies the rims of whole tiles, from `start` on.
fn copy_rims(tiles: Tiles, start: Size, edit rims: [List<u8>]) {
  proved require start % 8 == 0, start + rims.size <= rim_count
  claim every i in 0..rims.size { is_rim(rims[i], tiles, start + i) }

  pixel_size = tiles.format.pixel_size
  for i in 0..rims.size {
    invariant every j in 0..i { is_rim(rims[j], tiles, start + j) }

    rim = start + i
    orientation = Orientation.all[rim % 8]
    proof goes_backward(tiles, rim)
    rims[i] = if orientation.is_mirrored {
      // A column costs a cache miss for each pixel, so it's read from the tile only once.
      forward = rims[backward[rim] - start]
      prove is_rim(forward, tiles, backward[rim])
      copied = Window(forward, pixel_size, 0, pixel_size, forward.size, tiles.side, 1)
      prove every x in 0..tiles.side {
        copied.pixel(x, 0) == rim_pixel(tiles, backward[rim], x)
      } by {
        is_inside(copied, x, 0)
      }

      top_row(copied.oriented(:mirrored))
    } else {
      top_row(tiles.window(rim / 8).oriented(orientation))
    }
  }
}

// Returns a window's top row.
fn top_row(window: Window) -> List<u8> {
  proved require 0 < window.width <= max_side, window.height > 0
  spec size = window.pixel_size
  claim result.size == window.width * size
  claim every x in 0..window.width { pixel_in(result, size, x) == window.pixel(x, 0) }

  row_size = window.width * window.pixel_size
  edge = window.cropped(0, 0, window.width, 1)
  var row = List.filled(row_size, u8(0))
  blit(edge, edit row, row_size)
  prove every x in 0..window.width { pixel_in(row, size, x) == window.pixel(x, 0) } by {
    is_inside(edge, x, 0)
  }

  row
}

// Measures the unmirrored rims from `start` on, against those of each earlier tile.
fn measure_rows(tiles: Tiles, rims: [List<u8>], start: Size, edit sums: [[Mismatch; rim_count]]) {
  proved require start + sums.size <= rim_count, rims.size == rim_count
  proved require every rim in 0..rim_count { is_rim(rims[rim], tiles, rim) }
  claim every i in 0..sums.size { is_measured_row(sums[i], tiles, start + i) }

  for i in 0..sums.size {
    a = start + i
    if Orientation.all[a % 8].is_mirrored { continue }
    edit row = sums[i]
    for b in 0..a / 8 * 8 {
      invariant every c in 0..b { row[c] == gap(tiles, a, c) }

      proof measures_rims(tiles, rims[a], a, rims[b], b)
      row[b] = if tiles.format.channel_size == 2 {
        distance16(rims[a], rims[b])
      } else {
        distance8(rims[a], rims[b])
      }
    }
  }
}

// Copies each sum that was measured to the three other pairs that have it.
fn fill_in(tiles: ProofOnly<Tiles>, edit sums: [[Mismatch; rim_count]]) {
  proved require sums.size == rim_count,
    every a in 0..rim_count { is_measured_row(sums[a], tiles, a) }
  claim is_filled(sums, tiles, rim_count, 0)

  for a in 8..rim_count {
    invariant is_filled(sums, tiles, a, 0)

    if Orientation.all[a % 8].is_mirrored { continue }
    for b in 0..a / 8 * 8 {
      invariant is_filled(sums, tiles, a, b)

      proof {
        is_symmetric(tiles, a, b)
        stands_for(a, b)
      }

      sum = sums[a][b]
      sums[b][a] = sum
      sums[backward[a]][backward[b]] = sum
      sums[backward[b]][backward[a]] = sum
    }
  }
}

simd fn distance8(a: [u8], b: [u8]) -> Int {
  require a.size == b.size
  proved require a.size <= 8 * max_side
  claim result == channel_differences(1, a, b, a.size)

  var sum = 0
  for i in 0..a.size { sum += (Int(a[i]) - Int(b[i])).abs() }

  sum
}

simd fn distance16(a: [u8], b: [u8]) -> Int {
  require a.size == b.size
  proved require a.size <= 8 * max_side
  claim result == channel_differences(2, a, b, a.size / 2)

  var sum = 0
  for i in 0..a.size / 2 {
    invariant 0 <= sum <= 65_535 * i and sum == channel_differences(2, a, b, i)

    sum += (Int(a.load_le16(2 * i)) - Int(b.load_le16(2 * i))).abs()
  }

  sum
}
