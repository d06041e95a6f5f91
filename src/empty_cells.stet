// Notices when a face seems to lie in a cell that a sheet's layout leaves empty. Throughout, `span`
// is the width of a cell, including any border.

import ./image { Image }
import ./layout { Grid }

// Whether a tile is blank in the same color as a blank empty cell, and another empty cell isn't.
pub spec fn may_lose_a_face(sheet: Image, grid: Grid, span: Int) -> Bool {
  (any cell in grid.cells { looks_empty(sheet, grid, span, cell.column, cell.row) })
    and any row in 0..grid.rows {
      any column in 0..grid.columns { has_stray_picture(sheet, grid, span, column, row) }
    }
}

// Whether the cell at (column, row) is blank, in the same color as a blank empty cell.
pub spec fn looks_empty(sheet: Image, grid: Grid, span: Int, column: Int, row: Int) -> Bool {
  is_blank(sheet, span, column, row) and any y in 0..grid.rows {
    any x in 0..grid.columns {
      is_empty(grid, x, y)
        and is_blank(sheet, span, x, y)
        and middle_color(sheet, span, x, y) == middle_color(sheet, span, column, row)
    }
  }
}

pub spec fn has_stray_picture(sheet: Image, grid: Grid, span: Int, column: Int, row: Int) -> Bool {
  is_empty(grid, column, row) and not is_blank(sheet, span, column, row)
}

spec fn is_empty(grid: Grid, column: Int, row: Int) -> Bool {
  not any cell in grid.cells { cell.column == column and cell.row == row }
}

// Whether a cell's middle has one color. That leaves out a quarter of its width on every side.
spec fn is_blank(sheet: Image, span: Int, column: Int, row: Int) -> Bool {
  every y in span / 4..span - span / 4 {
    every x in span / 4..span - span / 4 {
      sheet.color(column * span + x, row * span + y) == middle_color(sheet, span, column, row)
    }
  }
}

// The first pixel of a cell's middle.
spec fn middle_color(sheet: Image, span: Int, column: Int, row: Int) -> [u8] {
  sheet.color(column * span + span / 4, row * span + span / 4)
}
