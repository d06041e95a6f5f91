import cubefaces { Cell, Cube, Format, Image, Layout, Logo, Problem }
import random
import ./pictures { any_layout, gray, noise, painted }

type Side = Int where 1 <= it <= 8

const cross = cubefaces.horizontal_cross

fn square() -> Image { gray("101 102 / 103 104") }

fn numbered_strip() -> Image {
  gray("1 2 3 4 5 6 7 8 9 10 11 12 / 13 14 15 16 17 18 19 20 21 22 23 24")
}

fn written(layout: Layout, picture: Image, column: Int, row: Int, border: Size = 0) -> Image {
  Cube.from_sheet(numbered_strip(), cubefaces.horizontal_strip)
    .to_sheet(layout, border, Logo { picture, column, row })
}

fn part(image: Image, left: Size, top: Size, width: Size, height: Size) -> Image {
  painted(image.format, width, height, (x, y) => copy image.pixel(left + x, top + y))
}

test "a logo may fill its cell" {
  expect written(cross, square(), 3, 2) == gray("""
     0  0  5  6  0  0   0   0 /
     0  0 17 18  0  0   0   0 /
     3  4  9 10  1  2  11  12 /
    15 16 21 22 13 14  23  24 /
     0  0  7  8  0  0 101 102 /
     0  0 19 20  0  0 103 104
    """)
}

test "an odd pixel of room goes to a logo's right, or below it" {
  (picture, cell) = each(("101 / 102", "101 0 / 102 0"), ("101 102", "101 102 / 0 0"))
  plain = Cube.from_sheet(numbered_strip(), cubefaces.horizontal_strip).to_sheet(cross)
  sheet = written(cross, gray(picture), 0, 0)
  expect part(sheet, 0, 0, 2, 2) == gray(cell)
  expect part(sheet, 2, 0, 6, 2) == part(plain, 2, 0, 6, 2)
  expect part(sheet, 0, 2, 8, 4) == part(plain, 0, 2, 8, 4)
}

test "a logo's cell includes the border" {
  sheet = written(cross, gray("101 102 103 / 104 105 106"), 2, 0, border: 1)
  expect (sheet.width, sheet.height) == (16, 12)
  expect part(sheet, 8, 0, 4, 4) == gray("0 0 0 0 / 101 102 103 0 / 104 105 106 0 / 0 0 0 0")
  expect part(sheet, 4, 0, 4, 4) == gray("5 12 11 6 / 3 5 6 2 / 4 17 18 1 / 17 9 10 18")
}

test "a logo beside a turned face isn't turned" {
  sheet = written(cubefaces.vertical_cross, square(), 2, 3)
  expect (sheet.width, sheet.height) == (6, 8)
  expect part(sheet, 0, 6, 6, 2) == gray("0 0 24 23 101 102 / 0 0 12 11 103 104")
}

test "a logo's alpha is copied, and not blended" {
  strip = painted(:rgba16, 12, 2, (x, y) => List.filled(4, u16(1 + 12 * y + x)).flat_map(low_first))
  picture = Image(:rgba16, 1, 1, [u16(1000), 2000, 3000, 0].flat_map(low_first))
  sheet = Cube.from_sheet(strip, cubefaces.horizontal_strip)
    .to_sheet(cross, logo: Logo { picture, column: 3, row: 2 })
  expect part(sheet, 6, 4, 2, 2) == Image(:rgba16, 2, 2, picture.bytes + List.filled(3 * 8, 0))
}

fn low_first(channel: u16) -> List<u8> { channel.le_bytes().list() }

test "a logo's cell has to be an empty one of the layout" {
  expect written(cross, square(), 1, 1) fails :logo_on_face(1, 1)
  expect written(cubefaces.horizontal_strip, square(), 0, 0) fails :logo_on_face(0, 0)

  (column, row) = each((4, 0), (0, 3), (-1, 0), (0, -1), (Int.max_value(), Int.min_value()))
  expect written(cross, square(), column, row) fails Problem.logo_outside_layout(column, row)
}

test "a logo needs some pixels, and has to fit in its cell" {
  (width, height) = each((3, 1), (1, 3), (0, 0), (0, 1), (1, 0))
  picture = Image.blank(:gray8, width, height)
  expect written(cross, picture, 0, 0) fails Problem.wrong_logo_size(width, height, 2)
  expect (written(cross, picture, 0, 0, border: 1) succeeds) == (width * height > 0)
}

test "a logo needs the panorama's format" {
  expect written(cross, Image.blank(:rgb8, 1, 1), 0, 0) fails :wrong_logo_format
}

test "a logo is refused for the border, then the cell, then its format, and then its size" {
  picture = Image.blank(:rgb8, 9, 9)
  expect written(cross, picture, 1, 1, border: 3) fails :border_too_wide(3, 2)
  expect written(cross, picture, 1, 1) fails :logo_on_face(1, 1)
  expect written(cross, picture, 4, 0) fails :logo_outside_layout(4, 0)
  expect written(cross, picture, 0, 0) fails :wrong_logo_format
}

// Returns six faces of 2 by 2, each in one shade of gray.
fn flat_faces(shades: [u8]) -> List<Image> {
  shades.map(shade => Image(:gray8, 2, 2, List.filled(4, shade)))
}

test "a sheet with a logo and black faces reads back, on a background that no face has" {
  (shades, background) = each(([9, 9, 0, 9, 9, 9], 1), ([0; 6], 1), ([5, 3, 0, 1, 4, 2], 6))
  faces = flat_faces(shades.map(shade => u8(shade)))
  picture = gray("101 / 102")
  sheet = Cube.from_images(faces, cubefaces.opengl_order)
    .to_sheet(cross, logo: Logo { picture, column: 3, row: 2 })
  expect Cube.from_sheet(sheet, cross).to_images(cubefaces.opengl_order) == faces
  expect part(sheet, 4, 4, 4, 2) == gray("b b 101 b / b b 102 b".replace("b", "{background}"))
}

test "in 16 bits, a background has the same number in both of its bytes" {
  (bottom, background) = each((u16(257), u16(514)), (1, 257))
  levels = [u16(9), 9, 0, bottom, 9, 9]
  strip = painted(:gray16, 12, 2, (x, _) => low_first(levels[x / 2]))
  picture = Image(:gray16, 1, 1, low_first(1000))
  sheet = Cube.from_sheet(strip, cubefaces.horizontal_strip)
    .to_sheet(cross, logo: Logo { picture, column: 3, row: 2 })
  for (column, row) in [(0, 0), (2, 0), (3, 0), (0, 2), (2, 2), (3, 2)] {
    first = if (column, row) == (3, 2) { 1000 } else { background }
    expect part(sheet, 2 * column, 2 * row, 2, 2).bytes
      == [first, background, background, background].flat_map(low_first)
  }
}

test "the background stays zero beside a black face, if the sheet reads back that way" {
  cube = Cube.from_images(flat_faces([9, 9, 0, 9, 9, 9]), cubefaces.opengl_order)
  (flat, dot) = (gray("7 7 / 7 7"), gray("7"))
  sheet = cube.to_sheet(cross, logo: Logo { picture: flat, column: 3, row: 2 })
  expect part(sheet, 4, 4, 4, 2) == gray("0 0 7 7 / 0 0 7 7")

  // No other empty cell shows the background here.
  one_gap = Layout.parse("right left top bottom front back .")
  strip = cube.to_sheet(one_gap, logo: Logo { picture: dot, column: 6, row: 0 })
  expect part(strip, 12, 0, 2, 2) == gray("7 0 / 0 0")
}

// Pastes a logo by hand into a sheet that was written without one, and fills the other empty space.
fn pasted(plain: Image, layout: Layout, logo: Logo, background: u8) -> Image {
  span = plain.width / layout.grid.columns
  var left = 0, top = 0
  while left + 2 <= span - logo.picture.width - left { left += 1 }
  while top + 2 <= span - logo.picture.height - top { top += 1 }
  painted(plain.format, plain.width, plain.height, (x, y) => {
    (u, v) = (x - logo.column * span - left, y - logo.row * span - top)
    if layout.grid.cells.has(Cell { column: x / span, row: y / span }) {
      copy plain.pixel(x, y)
    } else if 0 <= u < logo.picture.width and 0 <= v < logo.picture.height {
      copy logo.picture.pixel(u, v)
    } else {
      List.filled(plain.format.pixel_size, background)
    }
  })
}

// Returns noise, or one of the darkest shades, which are the ones that a background could match.
fn any_picture(edit rng: random.Rng, format: Format, width: Size, height: Size) -> Image {
  shade = u8(rng.below(4))
  if shade == 3 { return noise(format, width, height, u64(rng.below(1000))) }
  painted(format, width, height, (_, _) => List.filled(format.pixel_size, shade))
}

test "one logo is pasted into each empty cell as it would be by hand, and the sheet reads back" (
  format: Format,
  side: Side,
  seed: u64,
) {
  var rng = random.new(seed), faces = List<Image>()
  for _ in 0..6 { faces.push(any_picture(edit rng, format, side, side)) }
  (layout, border) = (any_layout(seed), rng.below(min(side, 2) + 1))
  (width, height) = (1 + rng.below(side + 2 * border), 1 + rng.below(side + 2 * border))
  picture = any_picture(edit rng, format, width, height)
  cube = Cube.from_images(faces, cubefaces.opengl_order)
  plain = cube.to_sheet(layout, border)
  for i in 0..layout.grid.columns * layout.grid.rows {
    (column, row) = (i % layout.grid.columns, i / layout.grid.columns)
    logo = Logo { picture, column, row }
    if layout.grid.cells.has(Cell { column, row }) {
      expect cube.to_sheet(layout, border, logo) fails Problem.logo_on_face(column, row)
      continue
    }

    sheet = cube.to_sheet(layout, border, logo)
    expect Cube.from_sheet(sheet, layout, border).to_images(cubefaces.opengl_order) == faces

    // The background is zero, unless that sheet would be refused.
    on_zeros = pasted(plain, layout, logo, 0)
    if Cube.from_sheet(on_zeros, layout, border) succeeds {
      expect sheet == on_zeros
    } else {
      expect [u8(1), 2, 3].any(background => sheet == pasted(plain, layout, logo, background))
    }
  }
}
