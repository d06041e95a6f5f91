// Pictures for tests, and plain ways to turn them that share no code with the package's.

import cubefaces { Format, Image, Orientation }
import random

pub fn painted(
  format: Format,
  width: Size,
  height: Size,
  color: fn(Int, Int) -> List<u8>,
) -> Image {
  var bytes = List<u8>()
  for y in 0..height {
    for x in 0..width { bytes.append(color(x, y)) }
  }

  Image.new(format, width, height, bytes) catch e { panic("{e}") }
}

pub fn noise(format: Format, width: Size, height: Size, seed: u64) -> Image {
  var rng = random.new(seed)
  painted(
    format,
    width,
    height,
    (_, _) => List.filled_by(format.pixel_size, _ => u8(rng.below(256))),
  )
}

pub fn plainly_oriented(image: Image, orientation: Orientation) -> Image {
  var turned = if orientation.is_mirrored { mirror(image) } else { copy image }
  for _ in 0..orientation.quarter_turns { turned = turn_clockwise(turned) }
  turned
}

fn mirror(image: Image) -> Image {
  painted(
    image.format,
    image.width,
    image.height,
    (x, y) => copy image.pixel(image.width - 1 - x, y),
  )
}

fn turn_clockwise(image: Image) -> Image {
  painted(
    image.format,
    image.height,
    image.width,
    (x, y) => copy image.pixel(y, image.height - 1 - x),
  )
}
