// Stands in for a drone's camera, by painting the view from above some fields.

import cubefaces { Face, Image }

pub type Weather = cloudy | overcast

type Color = [F64; 3]

const haze: Color = [214.0, 224.0, 232.0]

const crops: [Color; 5] = [
  [88.0, 138.0, 62.0],
  [204.0, 178.0, 92.0],
  [58.0, 104.0, 56.0],
  [142.0, 104.0, 70.0],
  [140.0, 168.0, 78.0],
]

// Returns an upright face.
pub fn photograph(face: Face, side: Size, weather: Weather) -> Image {
  var bytes = List<u8>()
  for row in 0..side {
    for column in 0..side {
      (s, t) = (F64(2 * column + 1 - side) / F64(side), F64(2 * row + 1 - side) / F64(side))
      (east, up, north) = match face {
        :front => (s, -t, 1.0)
        :right => (1.0, -t, -s)
        :back => (-s, -t, -1.0)
        :left => (-1.0, -t, s)
        :top => (s, 1.0, t)
        :bottom => (s, -1.0, -t)
      }

      for level in view(east, up, north, weather) { bytes.push(u8(level.to_int_clamped(0, 255))) }
    }
  }

  Image(:rgb8, side, side, bytes)
}

fn view(east: F64, up: F64, north: F64, weather: Weather) -> Color {
  if up == 0.0 or (up > 0.0 and weather is :overcast) { return haze }

  // Where the line of sight meets the ground or the clouds.
  (x, y) = (east / up.abs(), north / up.abs())
  near = if up < 0.0 { ground(x, y) } else { sky(x, y) }
  mix(haze, near, (-0.09 * (x * x + y * y).sqrt()).exp())
}

fn ground(x: F64, y: F64) -> Color {
  if (y - 0.6 * x - 0.5 * (1.3 * x).sin() - 0.4).abs() < 0.14 { return [62.0, 118.0, 168.0] }

  i = (1.4 * x + 0.5 * y).floor().to_int() else panic("the ground is finite")
  j = (1.1 * y - 0.4 * x).floor().to_int() else panic("the ground is finite")
  crops[(i * 7 + j * 3 + i * j).floor_mod(crops.size)]
}

fn sky(x: F64, y: F64) -> Color {
  cloud = (2.3 * x + (1.7 * y).sin() + 1.0).sin() * (1.9 * y + 0.6 * (3.1 * x).sin()).cos()
  mix([78.0, 138.0, 214.0], [250.0, 250.0, 252.0], (1.6 * cloud - 0.2).clamp(0.0, 1.0))
}

fn mix(from: Color, to: Color, part: F64) -> Color {
  var mixed = from
  for i in 0..3 { mixed[i] += (to[i] - from[i]) * part }
  mixed
}
