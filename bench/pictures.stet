// Paints large pictures quickly, for the benchmarks and for tests/large.stet.

import cubefaces { Clues, Cube, Format, Image, Layout }

pub fn noise(format: Format, width: Size, height: Size) -> Image {
  bytes = List.filled_by(width * height * format.pixel_size, i => {
    mixed = u64(i) *% 0x9e37_79b9_7f4a_7c15
    u8(((mixed ^ (mixed >> 29)) *% 0xbf58_476d_1ce4_e5b9) >> 56)
  })

  Image(format, width, height, bytes)
}

pub type Sky = cloudy | blank

// How a drone might store its strips, and what its owner would know of that.
pub const drone_layout: Layout = Layout.parse(
  "back:turned_180 bottom:turned_90 front left:turned_270 top:turned_90 right"
) catch e {
  panic("{e}")
}

pub const drone_clues = Clues { front: 2, top: 4 }

// Returns a landscape as a drone would store it.
pub fn from_drone(format: Format, side: Size, sky: Sky, layout: Layout = drone_layout) -> Image {
  Cube.from_sheet(landscape(format, side, sky), cubefaces.horizontal_strip).to_sheet(layout)
}

// Returns a grainy landscape's upright faces, laid out as `horizontal_strip`.
pub fn landscape(format: Format, side: Size, sky: Sky) -> Image {
  stride = 6 * side * format.pixel_size
  var bytes = List.filled(side * stride, u8(0))
  bytes.parallel_chunks(stride, (start, edit row) => {
    t = F64(2 * (start / stride) + 1 - side) / F64(side)
    var at = 0, grain = u64(start)
    for tile in 0..6 {
      for column in 0..side {
        s = F64(2 * column + 1 - side) / F64(side)
        (east, up, north) = match tile {
          0 => (1.0, -t, -s)
          1 => (-1.0, -t, s)
          2 => (s, 1.0, t)
          3 => (s, -1.0, -t)
          4 => (s, -t, 1.0)
          else => (-s, -t, -1.0)
        }

        for channel in 0..format.pixel_size / format.channel_size {
          phase = 0.33 * east + 0.21 * up + 0.11 * north + 0.16 * F64(channel) + 0.06
          wave = 2.0 * (phase - phase.round()).abs()
          level = if sky is :blank and up > 0.3 { 200.0 } else { 25.0 + 200.0 * wave }
          grain = grain *% 6_364_136_223_846_793_005 +% 1_442_695_040_888_963_407
          if format.channel_size == 2 { row[at] = u8.wrap(grain >> 40) }
          at += format.channel_size
          row[at - 1] = u8(level.to_int_clamped(0, 240) + Int(grain >> 61))
        }
      }
    }
  })

  Image(format, 6 * side, side, bytes)
}
