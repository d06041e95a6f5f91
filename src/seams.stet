// Measures how badly tiles fit together along the cube's twelve seams.

import ./arrangement { Tile }
import ./faces { Edge, Face, neighbor }
import ./orientation { Orientation }
import ./tiles { Tiles }

// Two faces that meet. Once each is oriented from upright as given here, their top rows touch,
// pixel for pixel.
pub data Seam { face: Face, turn: Orientation, earlier: Face, earlier_turn: Orientation }

// Each seam is listed once, under the later of its faces in `Face.all`.
pub const seams: List<Seam> = Face.all.flat_map(face => {
  Edge.all.map(edge => seam_at(face, edge)).filter(seam => Int(seam.earlier) < Int(face))
})

fn seam_at(face: Face, edge: Edge) -> Seam {
  turn: Orientation = match edge {
    :upper => :upright
    :right => :turned_270
    :lower => :turned_180
    :left => :turned_90
  }

  // After that turn the neighbor lies above the face, so it's flipped to bring its last row first.
  (earlier, unfolding) = neighbor(face, edge)
  Seam { face, turn, earlier, earlier_turn: unfolding.then(turn).then(:mirrored_180) }
}

// A guess at where a face is stored, and how.
pub data Choice { tile: Tile, orientation: Orientation }

// A rim is one of a tile's four edges, read in one of two directions. It's named by the orientation
// that makes it the top row.
const rim_count = 6 * 8

type Rim = Int where 0 <= it < rim_count

fn Choice.rim(self, turn: Orientation) -> Rim { @tile * 8 + Int(@orientation.inverse().then(turn)) }

// For each pair of rims of different tiles, the sum of the differences between their channels.
pub type Mismatches { sums: List<Int> } where sums.size == rim_count * rim_count

pub fn Mismatches.of(tiles: Tiles) -> Mismatches {
  rims = List.filled_by(rim_count, rim => top_row(tiles, rim / 8, Orientation.all[rim % 8]))
  var sums = List.filled(rim_count * rim_count, 0)
  for a in 0..rim_count {
    for b in 0..a / 8 * 8 {
      sum = distance(rims[a], rims[b])
      sums[a * rim_count + b] = sum
      sums[b * rim_count + a] = sum
    }
  }

  Mismatches { sums }
}

// `choices` has a choice for each face, in the order of `Face.all`.
pub fn Mismatches.along(self, seam: Seam, choices: [Choice]) -> Int {
  rim = choices[Int(seam.face)].rim(seam.turn)
  earlier_rim = choices[Int(seam.earlier)].rim(seam.earlier_turn)
  @sums[rim * rim_count + earlier_rim]
}

// Returns the channels of the pixels in a tile's top row, once it's oriented.
fn top_row(tiles: Tiles, tile: Tile, orientation: Orientation) -> List<u16> {
  window = tiles.window(tile).oriented(orientation)
  format = tiles.format
  var channels = List<u16>()
  for x in 0..window.width {
    start = window.offset(x, 0)
    for at in start..start + format.pixel_size by format.channel_size {
      channels.push(
        if format.channel_size == 2 { window.bytes.load_le16(at) } else { window.bytes[at] }
      )
    }
  }

  channels
}

simd fn distance(a: [u16], b: [u16]) -> Int {
  require a.size == b.size

  var sum = 0
  for i in 0..a.size { sum += max(a[i], b[i]) - min(a[i], b[i]) }
  sum
}
