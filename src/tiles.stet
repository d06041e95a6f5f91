// Finds the six squares in a panorama's pictures.

import ./image { Format, Image }
import ./layout { Grid }
import ./problem { Problem }
import ./window { Window }

// Six squares of the same size, whose faces needn't be known yet. They borrow the pictures' pixels.
pub type Tiles { pub readonly format: Format, pub readonly side: Size, windows: [Window; 6] }
  claim @side >= 1
  claim every window in @windows { window.width == @side and window.height == @side }

// `border` is the width of a border that each tile already has, which is left out.
pub fn Tiles.from_sheet(sheet: Image, grid: Grid, border: Size = 0) -> Tiles fails Problem {
  // Exactly the sheets that divide into the grid's squares are read, if the border leaves a face.
  claim succeeds
    == (sheet.width % grid.columns == 0
      and sheet.height == sheet.width / grid.columns * grid.rows
      and sheet.width / grid.columns > 2 * border)
  claim if succeeds { (result.side + 2 * border) * grid.columns == sheet.width }

  span = sheet.width / grid.columns
  if span == 0 or sheet.width != span * grid.columns or sheet.height != i128(span) * grid.rows {
    fail Problem.wrong_sheet_shape(sheet.width, sheet.height, grid.columns, grid.rows)
  }

  whole = sheet.window()
  var windows = [whole; 6]
  for tile, cell in grid.cells {
    windows[tile] = whole.cropped(cell.column * span, cell.row * span, span, span)
  }

  trimmed(sheet.format, span, windows, border)
}

pub fn Tiles.from_images(images: [Image], border: Size = 0) -> Tiles fails Problem {
  claim succeeds
    == (images.size == 6 and every image in images {
      image.width == image.height == images[0].width
        and image.width > 2 * border
        and image.format == images[0].format
    })

  claim if succeeds { result.side + 2 * border == images[0].width }

  [a, b, c, d, e, f] = images else fail Problem.wrong_face_count(images.size)
  for tile, image in images {
    if image.width == 0 or image.width != image.height { fail Problem.not_square(tile) }
    if image.width != a.width or image.format != a.format { fail Problem.unlike_first(tile) }
  }

  windows = [a.window(), b.window(), c.window(), d.window(), e.window(), f.window()]
  trimmed(a.format, a.width, windows, border)
}

// Takes the border off squares that are `span` pixels wide.
fn trimmed(format: Format, span: Size, windows: [Window; 6], border: Size) -> Tiles {
  side = span - 2 * border
  if side < 1 { fail Problem.border_too_wide(border, (span - 1) / 2) }

  var inner = windows
  for tile in 0..6 {
    inner[tile] = windows[tile].cropped(border, border, side, side)
  }

  Tiles { format, side, windows: inner }
}

internal fn Tiles.window(self, tile: Int) -> Window { @windows[tile] }
