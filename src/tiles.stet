// Finds the six squares in a panorama's pictures.

import arrays
import ./image { Format, Image }
import ./layout { Grid }
import ./problem { Problem }
import ./window { Window }

// Six squares of the same size, whose faces needn't be known yet. They borrow the pictures' pixels.
pub type Tiles { pub readonly format: Format, pub readonly side: Size, windows: [Window; 6] }
  claim @side >= 1
  claim every window in @windows { window.width == @side and window.height == @side }

pub fn Tiles.from_sheet(sheet: Image, grid: Grid) -> Tiles fails Problem {
  side = sheet.width / grid.columns
  if side == 0 or sheet.width != side * grid.columns or sheet.height != side * grid.rows {
    fail Problem.wrong_sheet_shape(sheet.width, sheet.height, grid.columns, grid.rows)
  }

  whole = sheet.window()
  windows =
    arrays.map(grid.cells, cell => whole.cropped(cell.column * side, cell.row * side, side, side))
  Tiles { format: sheet.format, side, windows }
}

pub fn Tiles.from_images(images: [Image]) -> Tiles fails Problem {
  [a, b, c, d, e, f] = images else fail Problem.wrong_face_count(images.size)
  side = a.width
  for tile, image in images {
    if image.width == 0 or image.width != image.height { fail Problem.not_square(tile) }
    if image.width != side or image.format != a.format { fail Problem.unlike_first(tile) }
  }

  windows = [a.window(), b.window(), c.window(), d.window(), e.window(), f.window()]
  Tiles { format: a.format, side, windows }
}

internal fn Tiles.window(self, tile: Int) -> Window { @windows[tile] }
