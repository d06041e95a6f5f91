import random
import ./image { Format, Image }

// Returns the channels of the pixels in a tile's top row, once it's oriented.
fn plain_rim(tiles: Tiles, tile: Tile, orientation: Orientation) -> List<Int> {
  window = tiles.window(tile).oriented(orientation)
  format = tiles.format
  var channels = List<Int>()
  for x in 0..window.width {
    start = window.offset(x, 0)
    for at in start..start + format.pixel_size by format.channel_size {
      channels.push(
        if format.channel_size == 2 { window.bytes.load_le16(at) } else { window.bytes[at] }
      )
    }
  }

  channels
}

fn plain_sums(tiles: Tiles) -> List<Int> {
  rims = List.filled_by(48, rim => plain_rim(tiles, rim / 8, Orientation.all[rim % 8]))
  var sums = List.filled(48 * 48, 0)
  for a in 0..48 {
    for b in 0..48 {
      if a / 8 == b / 8 { continue }
      for i, level in rims[a] { sums[a * 48 + b] += (level - rims[b][i]).abs() }
    }
  }

  sums
}

// Only the edges have noise, so that large tiles are quick to make.
fn matches_plain(format: Format, side: Size, seed: u64) -> Bool {
  var rng = random.new(seed)
  size = format.pixel_size
  images = List.filled_by(6, _ => {
    var bytes = List.filled(side * side * size, u8(0))
    for i in 0..side {
      for pixel in [i, i * side, i * side + side - 1, (side - 1) * side + i] {
        for edit byte in bytes.chunk(pixel, size) { byte = u8(rng.below(256)) }
      }
    }

    Image(format, side, side, bytes)
  })

  tiles = Tiles.from_images(images)
  Mismatches.of(tiles).sums.flat_map(row => row.map(sum => Int(sum))) == plain_sums(tiles)
}

type Side = Int where 1 <= it <= 40

test "every pair of rims is measured as it would be by hand" (
  format: Format,
  side: Side,
  seed: u64,
) {
  expect matches_plain(format, side, seed)
}

test "rims that are long enough to share among threads are measured as they would be by hand" {
  expect matches_plain(:rgba16, min_threaded_rim / 8 + 1, 1)
}
