// Lemmas for finding a sheet's cells.

part of empty_cells

pub spec fn divides_into(sheet: Image, grid: Grid, span: Int) -> Bool {
  span > 0 and sheet.width == grid.columns * span and sheet.height == grid.rows * span
}

proof fn is_inside(sheet: Image, grid: Grid, span: Int, cell: Cell) {
  require divides_into(sheet, grid, span), grid.has(cell)
  claim cell.column * span + span <= sheet.width and cell.row * span + span <= sheet.height
}

// A sheet that has one color outside its tiles passes the check, whatever is in them.
pub proof fn one_fill_loses_nothing(sheet: Image, grid: Grid, span: Int, fill: [u8]) {
  require divides_into(sheet, grid, span)
  require every y in 0..sheet.height {
    every x in 0..sheet.width { is_in_a_tile(grid, span, x, y) or sheet.color(x, y) == fill }
  }

  claim not may_lose_a_face(sheet, grid, span)

  prove every row in 0..grid.rows {
    every column in 0..grid.columns {
      if grid.is_empty_at(Cell { column, row }) { is_blank(sheet, span, Cell { column, row }) }
    }
  } by {
    is_inside(sheet, grid, span, Cell { column, row })
    prove every y in 0..span {
      every x in 0..span { sheet.color(column * span + x, row * span + y) == fill }
    }
  }
}
