// Measures how badly tiles fit together along the cube's twelve seams.

import ./arrangement { Tile }
import ./blit { blit }
import ./faces { Edge, Face, neighbor }
import ./geometry { Spot }
import ./orientation { Orientation }
import ./tiles { Tiles }
import ./window { Window }

// Two faces that meet. Once each is oriented from upright as given here, their top rows touch,
// pixel for pixel.
pub data Seam { face: Face, turn: Orientation, earlier: Face, earlier_turn: Orientation }

// Each seam is listed once, under the later of its faces in `Face.all`.
pub const seams: List<Seam> = Face.all.flat_map(face => {
  Edge.all.map(edge => seam_at(face, edge)).filter(seam => Int(seam.earlier) < Int(face))
})

// For each face, its seams with the faces before it.
pub const seams_of: List<List<Seam>> = Face.all.map(face => seams.filter(seam => seam.face == face))

fn seam_at(face: Face, edge: Edge) -> Seam {
  turn: Orientation = match edge {
    :upper => :upright
    :right => :turned_270
    :lower => :turned_180
    :left => :turned_90
  }

  // After that turn the neighbor lies above the face, so it's flipped to bring its last row first.
  (earlier, unfolding) = neighbor(face, edge)
  Seam { face, turn, earlier, earlier_turn: unfolding.then(turn).then(:mirrored_180) }
}

// A guess at where a face is stored, and how.
pub data Choice { tile: Tile, orientation: Orientation }

// A rim is one of a tile's four edges, read in one of two directions. It's named by the orientation
// that makes it the top row.
const rim_count = 6 * 8

type Rim = Int where 0 <= it < rim_count

// For each rim, the same edge read the other way.
const backward =
  List<Rim>.filled_by(rim_count, rim => rim / 8 * 8 + Int(Orientation.all[rim % 8].then(:mirrored)))

// For a face that's stored in each orientation, what brings it to each turn from upright.
const restoring: List<Orientation> =
  Orientation.all.flat_map(stored => Orientation.all.map(turn => stored.inverse().then(turn)))

fn Choice.rim(self, turn: Orientation) -> Rim {
  @tile * 8 + Int(restoring[Int(@orientation) * 8 + Int(turn)])
}

// For each pair of rims of different tiles, the sum of the differences between their channels.
pub type Mismatches { sums: List<Int> } where sums.size == rim_count * rim_count

// Rims that have fewer bytes than this are measured sooner than a thread would wake.
const min_threaded_rim = 4096

pub fn Mismatches.of(tiles: Tiles) -> Mismatches {
  rim_size = tiles.side * tiles.format.pixel_size
  tiles_per_thread = if rim_size < min_threaded_rim { 6 } else { 1 }
  var rims = List.filled(rim_count * rim_size, u8(0))
  rims.parallel_chunks(tiles_per_thread * 8 * rim_size, (start, edit part) => {
    for i in 0..tiles_per_thread {
      copy_rims(tiles, start / (8 * rim_size) + i, edit part.chunk(i, 8 * rim_size))
    }
  })

  // Reading both rims backward gives the same sum, so only half of the pairs are measured.
  var sums = List.filled(rim_count * rim_count, 0)
  sums.parallel_chunks(tiles_per_thread * 8 * rim_count, (start, edit part) => {
    for i in 0..tiles_per_thread * 8 {
      a = start / rim_count + i
      if Orientation.all[a % 8].is_mirrored { continue }
      for b in 0..a / 8 * 8 {
        (first, second) = (rims.chunk(a, rim_size), rims.chunk(b, rim_size))
        part[i * rim_count + b] = if tiles.format.channel_size == 2 {
          distance16(first, second)
        } else {
          distance8(first, second)
        }
      }
    }
  })

  for a in 8..rim_count {
    if Orientation.all[a % 8].is_mirrored { continue }
    for b in 0..a / 8 * 8 {
      sum = sums[a * rim_count + b]
      sums[b * rim_count + a] = sum
      sums[backward[a] * rim_count + backward[b]] = sum
      sums[backward[b] * rim_count + backward[a]] = sum
    }
  }

  Mismatches { sums }
}

// `choices` has a choice for each face, in the order of `Face.all`.
pub fn Mismatches.along(self, seam: Seam, choices: [Choice]) -> Int {
  rim = choices[Int(seam.face)].rim(seam.turn)
  earlier_rim = choices[Int(seam.earlier)].rim(seam.earlier_turn)
  @sums[rim * rim_count + earlier_rim]
}

// Copies a tile's eight rims, one after another.
fn copy_rims(tiles: Tiles, tile: Tile, edit rims: [u8]) {
  pixel_size = tiles.format.pixel_size
  size = tiles.side * pixel_size
  rims.edit_split(4 * size, (edit unmirrored, edit mirrored) => {
    for turns in 0..4 {
      edge = tiles.window(tile).oriented(Orientation.all[turns]).cropped(0, 0, tiles.side, 1)
      blit(edge, edit unmirrored.chunk(turns, size), size)

      // A column costs a cache miss for each pixel, so it's read from the tile only once.
      copied = Window(unmirrored.chunk(turns, size), pixel_size, 0, pixel_size, size, tiles.side, 1)
      edit reversed = mirrored.chunk(backward[turns] - 4, size)
      blit(copied.oriented(:mirrored), edit reversed, size)
    }
  })
}

simd fn distance8(a: [u8], b: [u8]) -> Int {
  require a.size == b.size

  var sum = 0
  for i in 0..a.size { sum += (Int(a[i]) - Int(b[i])).abs() }
  sum
}

simd fn distance16(a: [u8], b: [u8]) -> Int {
  require a.size == b.size

  var sum = 0
  for i in 0..a.size / 2 {
    sum += (Int(a.load_le16(2 * i)) - Int(b.load_le16(2 * i))).abs()
  }

  sum
}

// The pixels that are compared along a seam touch in space. Their centers are on different faces,
// and half a pixel apart in each of two directions.
pub proof fn seams_touch(index: Size, side: Size, along: Size) {
  require index < seams.size, along < side

  seam = seams[index]
  a = seam.turn.came_from(along, 0, side, side)
  b = seam.earlier_turn.came_from(along, 0, side, side)
  p = Spot { face: seam.face, x: a.0, y: a.1 }.center(side)
  q = Spot { face: seam.earlier, x: b.0, y: b.1 }.center(side)
  claim seam.face != seam.earlier
  claim (p.x - q.x).abs() + (p.y - q.y).abs() + (p.z - q.z).abs() == 2
}
