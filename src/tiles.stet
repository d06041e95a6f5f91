// Finds the six squares in a panorama's pictures.

import ./arrangement { Tile }
import ./empty_cells { may_lose_a_face, names_the_first }
import ./image { Format, Image }
import ./layout { Grid }
import ./problem { Problem }
import ./window { Window }

// Six squares of the same size, whose faces needn't be known yet. They borrow the pictures' pixels.
pub type Tiles { pub readonly format: Format, pub readonly side: Size, windows: [Window; 6] }
  claim 1 <= @side <= max_side
  claim every window in @windows {
    window.width == @side and window.height == @side and window.pixel_size == @format.pixel_size
  }

// A larger square would have more pixels than a Size can count.
pub const max_side = 1 << 28

// The bytes of a tile's pixel, as it's stored.
pub spec fn Tiles.color(self, tile: Int, x: Int, y: Int) -> [u8] {
  if 0 <= tile < 6 { @windows[tile].pixel(x, y) } else { [] }
}

// `border` is the width of a border that each tile already has, which is left out. A sheet that
// seems to have a face in an empty cell is refused, unless `check_empty_cells` is false.
pub fn Tiles.from_sheet(
  sheet: Image,
  grid: Grid,
  border: Size = 0,
  check_empty_cells: Bool = true,
) -> Tiles fails Problem {
  spec width = sheet.width / grid.columns
  spec fits =
    sheet.width % grid.columns == 0 and sheet.height == width * grid.rows and width > 2 * border

  // Exactly the sheets that divide into the grid's squares are read, if the border leaves a face
  // and no face seems to lie in an empty cell.
  claim succeeds == (fits and not (check_empty_cells and may_lose_a_face(sheet, grid, width)))

  // If the empty cells are the only reason, the refusal says which tile and cell are in doubt.
  claim if fails problem and fits { names_the_first(problem, sheet, grid, width) }

  claim if succeeds { (result.side + 2 * border) * grid.columns == sheet.width }

  // Each tile is its cell's pixels, inside the border.
  claim if succeeds {
    span = result.side + 2 * border
    result.format == sheet.format and every tile, cell in grid.cells {
      every y in 0..result.side {
        every x in 0..result.side {
          result.color(tile, x, y)
            == sheet.color(cell.column * span + border + x, cell.row * span + border + y)
        }
      }
    }
  }

  span = sheet.width / grid.columns
  if span == 0 or sheet.width != span * grid.columns or sheet.height != i128(span) * grid.rows {
    fail Problem.wrong_sheet_shape(sheet.width, sheet.height, grid.columns, grid.rows)
  }

  whole = sheet.window()
  var windows = [whole; 6]
  prove span * span <= sheet.width * sheet.height
  for tile, cell in grid.cells {
    invariant every i in 0..tile {
      windows[i].is_part_of(
        whole,
        grid.cells[i].column * span,
        grid.cells[i].row * span,
        span,
        span,
      )
    }

    windows[tile] = whole.cropped(cell.column * span, cell.row * span, span, span)
  }

  tiles = trimmed(sheet.format, span, windows, border)
  if check_empty_cells { empty_cells.check(sheet, grid, span) }
  tiles
}

pub fn Tiles.from_images(images: [Image], border: Size = 0) -> Tiles fails Problem {
  claim succeeds
    == (images.size == 6 and every image in images {
      image.width == image.height == images[0].width
        and image.width > 2 * border
        and image.format == images[0].format
    })

  claim if succeeds { result.side + 2 * border == images[0].width }

  // Each tile is its picture's pixels, inside the border.
  claim if succeeds {
    result.format == images[0].format and every tile, image in images {
      every y in 0..result.side {
        every x in 0..result.side {
          result.color(tile, x, y) == image.color(border + x, border + y)
        }
      }
    }
  }

  [a, b, c, d, e, f] = images else fail Problem.wrong_face_count(images.size)
  for tile, image in images {
    if image.width == 0 or image.width != image.height { fail Problem.not_square(tile) }
    if image.width != a.width or image.format != a.format { fail Problem.unlike_first(tile) }
  }

  windows = [a.window(), b.window(), c.window(), d.window(), e.window(), f.window()]
  trimmed(a.format, a.width, windows, border)
}

// Takes the border off squares that are `span` pixels wide.
fn trimmed(format: Format, span: Size, windows: [Window; 6], border: Size) -> Tiles {
  proved require span <= max_side
  proved require every window in windows {
    window.width == span and window.height == span and window.pixel_size == format.pixel_size
  }

  claim succeeds == (span > 2 * border)
  claim if succeeds {
    result.format == format and result.side == span - 2 * border and every tile in 0..6 {
      result.windows[tile].is_part_of(windows[tile], border, border, result.side, result.side)
    }
  }

  side = span - 2 * border
  if side < 1 { fail Problem.border_too_wide(border, (span - 1) / 2) }

  var inner = windows
  for tile in 0..6 {
    inner[tile] = windows[tile].cropped(border, border, side, side)
  }

  Tiles { format, side, windows: inner }
}

internal fn Tiles.window(self, tile: Tile) -> Window {
  claim result.width == @side and result.height == @side and result.pixel_size == @format.pixel_size
  claim every y in 0..@side {
    every x in 0..@side { result.pixel(x, y) == @color(tile, x, y) }
  }

  @windows[tile]
}
