import cubefaces { Cube, Image, Layout, Tiles }
import ./pictures { painted }

const shifted_cross = ". . top . / back left front right / . . bottom ."

// Returns faces of 2 by 2 in OpenGL's order, whose pixels count from 1 to 24.
fn numbered_faces() -> List<Image> {
  List.filled_by(6, i => painted(:gray8, 2, 2, (x, y) => [u8(1 + 4 * i + 2 * y + x)]))
}

fn written(faces: [Image], layout: Layout, border: Size = 0) -> Image {
  Cube.from_images(faces, cubefaces.opengl_order).to_sheet(layout, border)
}

test "a cross with its top over another column isn't read as the horizontal cross" {
  (layout, cross) = (Layout.parse(shifted_cross), cubefaces.horizontal_cross)
  fill: u8 = each(0, 255)
  plain = written(numbered_faces(), layout)
  sheet = Image(:gray8, 8, 6, plain.bytes.map(byte => if byte == 0 { fill } else { byte }))
  expect Cube.from_sheet(sheet, layout).to_images(cubefaces.opengl_order) == numbered_faces()
  expect Cube.from_sheet(sheet, cross) fails
  expect Tiles.from_sheet(sheet, cross.grid) fails
}
