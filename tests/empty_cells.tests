import cubefaces { Cube, Format, Image, Layout, Tiles }
import random
import ./pictures { any_arrangement, noisy_faces, painted }

type Side = Int where 4 <= it <= 9
type Border = Int where 0 <= it <= 4

const shifted_cross = ". . top . / back left front right / . . bottom ."

// Returns faces of 2 by 2 in OpenGL's order, whose pixels count from 1 to 24.
fn numbered_faces() -> List<Image> {
  List.filled_by(6, i => painted(:gray8, 2, 2, (x, y) => [u8(1 + 4 * i + 2 * y + x)]))
}

fn written(faces: [Image], layout: Layout, border: Size = 0) -> Image {
  Cube.from_images(faces, cubefaces.opengl_order).to_sheet(layout, border)
}

test "a cross with its top over another column isn't read as the horizontal cross" {
  (layout, cross) = (Layout.parse(shifted_cross), cubefaces.horizontal_cross)
  fill: u8 = each(0, 255)
  plain = written(numbered_faces(), layout)
  sheet = Image(:gray8, 8, 6, plain.bytes.map(byte => if byte == 0 { fill } else { byte }))
  expect Cube.from_sheet(sheet, layout).to_images(cubefaces.opengl_order) == numbered_faces()
  expect Cube.from_sheet(sheet, cross) fails
  expect Tiles.from_sheet(sheet, cross.grid) fails
}

// This doesn't use the rule. One cell is empty in both layouts, since that's what shows the fill.
test "reading by the wrong layout never loses a face in silence" (
  format: Format,
  side: Side,
  border: Border,
  seed: u64,
) {
  var rng = random.new(seed), words = any_arrangement(seed).placements.map(each => "{each}")
  columns = 1 + rng.below(5)
  words.grow_to(columns * (7.ceil_div(columns) + rng.below(2)) - 1, ".")
  empty_in_both = rng.below(words.size + 1)
  var layouts = List<Layout>()
  for _ in 0..2 {
    rng.shuffle(edit words)
    cells = words[..empty_in_both] + ["."] + words[empty_in_both..]
    layouts.push(Layout.parse(cells.chunks(columns).map(row => row.join(" ")).join(" / ")))
  }

  sheet = written(noisy_faces(format, side, seed), layouts[0], border)
  has_every_face = layouts[0].grid.cells.all(cell => layouts[1].grid.cells.has(cell))
  expect (Cube.from_sheet(sheet, layouts[1], border) succeeds) == has_every_face
  expect (Tiles.from_sheet(sheet, layouts[1].grid, border) succeeds) == has_every_face
}
