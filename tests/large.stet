// The built program's test of conversions, empty cells, logos, inference and surveys. It runs large
// panoramas on real threads and vector instructions, and panics at a wrong answer. test/large.sh
// builds it.

import cubefaces { Clues, Cube, Format, Image, Layout, Logo, Survey, Tiles }
import /bench/pictures { drone_clues, drone_layout, from_drone, noise }

fn check_conversion(format: Format, side: Size) {
  from = cubefaces.horizontal_strip
  to = Layout.parse(
    "right:turned_90 left:mirrored top:mirrored_90 / bottom:turned_270 front back:turned_180"
  )
  strip = noise(format, 6 * side, side)
  sheet = Cube.from_sheet(strip, from).to_sheet(to, border: 2)
  if Cube.from_sheet(sheet, to, border: 2).to_sheet(from) != strip {
    panic("a {format.name} strip of side {side} didn't come back")
  }

  faces = Cube.from_sheet(strip, from).to_images(to.arrangement, border: 2)
  if Cube.from_images(faces, to.arrangement, border: 2).to_sheet(to, border: 2) != sheet {
    panic("{format.name} faces of side {side} differ from the sheet's")
  }

  // A round trip could hide two mistakes that cancel. So check the right face, which is turned and
  // comes first in both layouts, and the row above it, which is from the front.
  for y in -1..side {
    for x in 0..side {
      expected = strip.pixel(if y < 0 { 5 * side - 1 } else { y }, side - 1 - x)
      if sheet.pixel(x + 2, y + 2) != expected { panic("{format.name} is wrong at ({x}, {y})") }
    }
  }
}

// Black faces make the check of empty cells read the most. One byte of the last cell's middle
// decides.
fn check_empty_cells(format: Format, side: Size) {
  cross = cubefaces.horizontal_cross
  black = Image.blank(format, 4 * side, 3 * side)
  _ = Cube.from_sheet(black, cross)

  var bytes = black.into_bytes()
  (x, y) = (4 * side - side / 4 - 1, 3 * side - side / 4 - 1)
  bytes[(y * 4 * side + x + 1) * format.pixel_size - 1] = 1
  marked = Image(format, 4 * side, 3 * side, bytes)
  _ = Cube.from_sheet(marked, cross) catch :picture_in_empty_cell(0, 3, 2) { return }
  panic("a mark in an empty {format.name} cell was missed")
}

// The logo nearly fills its cell. Black faces make the sheet need a background that isn't zeros.
fn check_logo(format: Format, side: Size, is_black: Bool) {
  (from, cross) = (cubefaces.horizontal_strip, cubefaces.horizontal_cross)
  strip = if is_black { Image.blank(format, 6 * side, side) } else { noise(format, 6 * side, side) }

  span = side + 4
  picture = noise(format, span - 3, span - 5)
  sheet = Cube.from_sheet(strip, from).to_sheet(cross, 2, Logo { picture, column: 3, row: 2 })
  if Cube.from_sheet(sheet, cross, border: 2).to_sheet(from) != strip {
    panic("a {format.name} strip of side {side} didn't come back from beside a logo")
  }

  background = List.filled(format.pixel_size, u8(if is_black { 1 } else { 0 }))
  for y in -2..span - 2 {
    for x in -1..span - 1 {
      is_logo = 0 <= x < picture.width and 0 <= y < picture.height
      expected = if is_logo { picture.pixel(x, y) } else { background[..] }
      if sheet.pixel(3 * span + 1 + x, 2 * span + 2 + y) != expected {
        panic("a {format.name} logo is wrong at ({x}, {y})")
      }
    }
  }
}

// Rims this long are measured on several threads.
fn check_inference(format: Format, side: Size) {
  strip = from_drone(format, side, :cloudy)
  if cubefaces.infer(tiles_of(strip), drone_clues) != :found(drone_layout.arrangement) {
    panic("a {format.name} strip wasn't put right")
  }
}

fn tiles_of(strip: Image) -> Tiles { Tiles.from_sheet(strip, drone_layout.grid) }

// Only the cloudy one can settle the top's turn, and the last is from another drone. If mirrors
// may be mixed, nothing settles the whole panorama's mirror image.
fn check_survey(may_mix_mirrors: Bool) {
  other = Layout.parse("right left front back top bottom")
  var survey = Survey(Clues { ..drone_clues, may_mix_mirrors })
  survey.add(tiles_of(from_drone(:rgb8, 4096, :blank)))
  uncertain: List<Int> = if may_mix_mirrors { [0, 1, 2, 3, 4, 5] } else { [4] }
  if survey.ask(lead: 1).uncertain_tiles() != uncertain {
    panic("a blank sky didn't leave the top in doubt")
  }

  survey.add(tiles_of(from_drone(:rgb16, 700, :cloudy)))
  survey.add(tiles_of(from_drone(:gray8, 1001, :cloudy, other)))
  findings = survey.ask(lead: 1)
  if findings.verdict != (if may_mix_mirrors { :ambiguous } else { :found })
      or findings.count != (if may_mix_mirrors { 2 } else { 1 })
      or findings.best != drone_layout.arrangement
      or findings.dissenters != [2] {
    panic("a survey didn't find its drone")
  }

  allowed = 24 * (if may_mix_mirrors { 8 } else { 4 }).pow(6)
  if survey.ask(lead: 3).count != allowed { panic("a large lead left out some arrangements") }
}

fn main() {
  for format in Format.all { check_conversion(format, 1001) }
  check_conversion(:rgb8, 4096)
  for format in Format.all { check_empty_cells(format, 1001) }
  check_empty_cells(:rgb8, 4096)
  for is_black in [false, true] {
    for format in Format.all { check_logo(format, 1001, is_black) }
    check_logo(:rgb8, 4096, is_black)
  }

  check_inference(:rgb8, 1400)
  check_inference(:rgb16, 700)
  for may_mix_mirrors in [false, true] { check_survey(may_mix_mirrors) }
}
