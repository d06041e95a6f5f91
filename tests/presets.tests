import cubefaces { Cube }
import ./pictures { noisy_faces }

test "the strips and the block hold upright faces in OpenGL's order" {
  (layout, columns, rows) = each(
    (cubefaces.horizontal_strip, 6, 1),
    (cubefaces.vertical_strip, 1, 6),
    (cubefaces.three_by_two, 3, 2),
  )

  expect (layout.grid.columns, layout.grid.rows) == (columns, rows)
  expect layout.arrangement == cubefaces.opengl_order
  expect "{layout.arrangement}" == "right left top bottom front back"
}

test "the crosses fold up, so the border between two tiles repeats the next one" {
  layout = each(cubefaces.horizontal_cross, cubefaces.vertical_cross)
  faces = noisy_faces(:rgb8, 4, 1)
  sheet = Cube.from_images(faces, cubefaces.opengl_order).to_sheet(layout, border: 1)
  var folds = 0
  for cell in layout.grid.cells {
    (x, y) = (6 * cell.column, 6 * cell.row)
    if layout.grid.cells.any(next => next.column == cell.column + 1 and next.row == cell.row) {
      folds += 1
      for i in 1..5 {
        expect sheet.pixel(x + 5, y + i) == sheet.pixel(x + 7, y + i)
      }
    }

    if layout.grid.cells.any(next => next.column == cell.column and next.row == cell.row + 1) {
      folds += 1
      for i in 1..5 {
        expect sheet.pixel(x + i, y + 5) == sheet.pixel(x + i, y + 7)
      }
    }
  }

  expect folds == 5
}
