// Converts large panoramas in a built program, on real threads and vector instructions.

import cubefaces { Cube, Format, Image, Layout }

fn pattern(format: Format, width: Size, height: Size) -> Image {
  count = width * height * format.pixel_size
  Image(
    format,
    width,
    height,
    List.filled_by(count, i => u8((u64(i) *% 0x9e37_79b9_7f4a_7c15) >> 56)),
  )
}

fn check(format: Format, side: Size) {
  from = cubefaces.horizontal_strip
  to = Layout.parse(
    "right:turned_90 left:mirrored top:mirrored_90 / bottom:turned_270 front back:turned_180"
  )
  strip = pattern(format, 6 * side, side)
  sheet = Cube.from_sheet(strip, from).to_sheet(to, border: 2)
  if Cube.from_sheet(sheet, to, border: 2).to_sheet(from) != strip {
    panic("a {format.name} strip of side {side} didn't come back")
  }

  // A round trip could hide two mistakes that cancel. So check the right face, which is turned and
  // comes first in both layouts, and the row above it, which is from the front.
  for y in -1..side {
    for x in 0..side {
      expected = strip.pixel(if y < 0 { 5 * side - 1 } else { y }, side - 1 - x)
      if sheet.pixel(x + 2, y + 2) != expected { panic("{format.name} is wrong at ({x}, {y})") }
    }
  }
}

fn main() {
  for format in Format.all { check(format, 1001) }
  check(:rgb8, 4096)
}
