import cubefaces { Cell, Cube, Format, Grid, Image, Layout, Placement, Problem, Tiles }
import random
import ./pictures { any_arrangement, any_layout, noisy_faces, painted }

type Side = Int where 4 <= it <= 9
type Border = Int where 0 <= it <= 4

const shifted_cross = ". . top . / back left front right / . . bottom ."

// Their places in OpenGL's order.
const top = 2
const bottom = 3

// Returns faces of 2 by 2 in OpenGL's order, whose pixels count from 1 to 24.
fn numbered_faces() -> List<Image> {
  List.filled_by(6, i => painted(:gray8, 2, 2, (x, y) => [u8(1 + 4 * i + 2 * y + x)]))
}

fn written(faces: [Image], layout: Layout, border: Size = 0) -> Image {
  Cube.from_images(faces, cubefaces.opengl_order).to_sheet(layout, border)
}

fn cross_with_logo(faces: [Image], x: Int, y: Int) -> Image {
  cross = written(faces, cubefaces.horizontal_cross)
  painted(:gray8, cross.width, cross.height, (u, v) => if (u, v) == (x, y) {
    [99]
  } else {
    copy cross.pixel(u, v)
  })
}

fn faces_of(cross: Image, border: Size = 0, check_empty_cells: Bool = true) -> List<Image> {
  Cube.from_sheet(cross, cubefaces.horizontal_cross, border, check_empty_cells)
    .to_images(cubefaces.opengl_order)
}

test "a cross with its top over another column isn't read as the horizontal cross" {
  (layout, cross) = (Layout.parse(shifted_cross), cubefaces.horizontal_cross)
  background: u8 = each(0, 255)
  plain = written(numbered_faces(), layout)
  sheet = Image(:gray8, 8, 6, plain.bytes.map(byte => if byte == 0 { background } else { byte }))
  expect Cube.from_sheet(sheet, layout).to_images(cubefaces.opengl_order) == numbered_faces()
  expect Cube.from_sheet(sheet, cross) fails :picture_in_empty_cell(0, 2, 0)
  expect Tiles.from_sheet(sheet, cross.grid) fails :picture_in_empty_cell(0, 2, 0)
}

test "with the check off, the wrong layout is taken at its word" {
  (sheet, cross) =
    (written(numbered_faces(), Layout.parse(shifted_cross)), cubefaces.horizontal_cross)
  cube = Cube.from_sheet(sheet, cross, check_empty_cells: false)
  expect cube.to_image(Placement { face: :top }).bytes == [0, 0, 0, 0]
  expect cube.to_image(Placement { face: :bottom }).bytes == [0, 0, 0, 0]
  expect cube.to_image(Placement { face: :front }).bytes == [5, 6, 7, 8]
  expect cube.to_image(Placement { face: :right }).bytes == [17, 18, 19, 20]
  expect Tiles.from_sheet(sheet, cross.grid, check_empty_cells: false) succeeds
}

test "a logo in an empty cell is accepted, unless a face has the background's color" {
  var faces = numbered_faces()
  if each(false, true) { faces[top] = Image(:gray8, 2, 2, [200, 200, 200, 200]) }
  expect faces_of(cross_with_logo(faces, 0, 0)) == faces

  faces[top] = Image.blank(:gray8, 2, 2)
  sheet = cross_with_logo(faces, 0, 0)
  expect faces_of(sheet) fails :picture_in_empty_cell(0, 0, 0)
  expect faces_of(sheet, check_empty_cells: false) == faces
}

test "a cross with a black top and bottom reads back, with any border" {
  border = each(0, 1, 2)
  var faces = numbered_faces()
  for tile in [top, bottom] { faces[tile] = Image.blank(:gray8, 2, 2) }
  expect faces_of(written(faces, cubefaces.horizontal_cross, border), border) == faces
}

test "only the middle of a cell is looked at" {
  var faces = noisy_faces(:gray8, 8, 1)
  faces[top] = Image.blank(:gray8, 8, 8)
  for at in [1, 6] { expect faces_of(cross_with_logo(faces, at, at)) == faces }
  for at in [2, 5] {
    expect faces_of(cross_with_logo(faces, at, at)) fails :picture_in_empty_cell(0, 0, 0)
  }
}

test "a sheet's shape and its border are refused before its empty cells" {
  sheet = written(numbered_faces(), Layout.parse(shifted_cross))
  expect faces_of(sheet, border: 1) fails :border_too_wide(1, 0)
  taller = Image(:gray8, 8, 7, sheet.bytes + List.filled(8, 0))
  expect faces_of(taller) fails :wrong_sheet_shape(8, 7, 4, 3)
}

// This tests the harm, and doesn't use the rule for empty cells. One cell is empty in both layouts,
// since that's what shows the background.
test "reading by the wrong layout never loses a face in silence" (
  format: Format,
  side: Side,
  border: Border,
  seed: u64,
) {
  var rng = random.new(seed), words = any_arrangement(seed).placements.map(each => "{each}")
  columns = 1 + rng.below(5)
  words.grow_to(columns * (7.ceil_div(columns) + rng.below(2)) - 1, ".")
  empty_in_both = rng.below(words.size + 1)
  var layouts = List<Layout>()
  for _ in 0..2 {
    rng.shuffle(edit words)
    cells = words[..empty_in_both] + ["."] + words[empty_in_both..]
    layouts.push(Layout.parse(cells.chunks(columns).map(row => row.join(" ")).join(" / ")))
  }

  sheet = written(noisy_faces(format, side, seed), layouts[0], border)
  has_every_face = layouts[0].grid.cells.all(cell => layouts[1].grid.cells.has(cell))
  expect (Cube.from_sheet(sheet, layouts[1], border) succeeds) == has_every_face
  expect (Tiles.from_sheet(sheet, layouts[1].grid, border) succeeds) == has_every_face
}

// Returns the color of a cell's middle, if it has only one.
fn blank_color(sheet: Image, span: Size, cell: Cell) -> List<u8>? {
  var colors = List<List<u8>>()
  for y in 0..span {
    for x in 0..span {
      if min(min(x, span - 1 - x), min(y, span - 1 - y)) >= span / 4 {
        colors.push_unique(copy sheet.pixel(cell.column * span + x, cell.row * span + y))
      }
    }
  }

  if colors.size == 1 { colors[0] } else { none }
}

// The rule for empty cells as README.md states it, with none of the package's code.
fn plain_refusal(sheet: Image, grid: Grid) -> Problem? {
  span = sheet.width / grid.columns
  all = List.filled_by(grid.columns * grid.rows, i => Cell {
    column: i % grid.columns,
    row: i / grid.columns,
  })

  empty = all.filter(cell => not grid.cells.has(cell))
  backgrounds = empty.filter_map(cell => blank_color(sheet, span, cell))
  tile = try grid.cells.find_where(
    cell => blank_color(sheet, span, cell) is some(color) and backgrounds.has(color)
  )
  stray = try empty.first_where(cell => blank_color(sheet, span, cell) is none)
  :picture_in_empty_cell(tile, stray.column, stray.row)
}

type Span = Int where 1 <= it <= 9

test "a sheet is refused for its empty cells just as the plain rule says" (
  format: Format,
  span: Span,
  seed: u64,
) {
  var rng = random.new(seed)
  layout = any_layout(seed)
  (columns, rows, border) = (layout.grid.columns, layout.grid.rows, rng.below(span.ceil_div(2)))

  // Each cell has one of three colors that differ in one channel, and then a few bytes are changed.
  channel = rng.below(format.pixel_size)
  shades = List.filled_by(columns * rows, _ => u8(rng.below(3)))
  var bytes = painted(format, columns * span, rows * span, (x, y) => {
    List.filled_by(format.pixel_size, k => if k == channel {
      shades[y / span * columns + x / span]
    } else {
      7
    })
  }).into_bytes()

  for _ in 0..rng.below(2 * columns * rows) { bytes[rng.below(bytes.size)] = u8(rng.below(3)) }
  sheet = Image(format, columns * span, rows * span, bytes)
  if plain_refusal(sheet, layout.grid) is some(problem) {
    expect Cube.from_sheet(sheet, layout, border) fails problem
    expect Tiles.from_sheet(sheet, layout.grid, border) fails problem
  } else {
    expect Cube.from_sheet(sheet, layout, border) succeeds
    expect Tiles.from_sheet(sheet, layout.grid, border) succeeds
  }

  expect Cube.from_sheet(sheet, layout, border, check_empty_cells: false) succeeds
}
