// Lemmas for finding a sheet's cells.

part of empty_cells

pub spec fn divides_into(sheet: Image, grid: Grid, span: Int) -> Bool {
  span > 0 and sheet.width == grid.columns * span and sheet.height == grid.rows * span
}

proof fn is_inside(sheet: Image, grid: Grid, span: Int, cell: Cell) {
  require divides_into(sheet, grid, span), grid.has(cell)
  claim cell.column * span + span <= sheet.width and cell.row * span + span <= sheet.height
}

// A sheet that has one color outside its tiles passes the check, whatever is in them.
pub proof fn plain_background_loses_nothing(sheet: Image, grid: Grid, span: Int, color: [u8]) {
  require divides_into(sheet, grid, span)
  require every y in 0..sheet.height {
    every x in 0..sheet.width { is_in_a_tile(grid, span, x, y) or sheet.color(x, y) == color }
  }

  claim not may_lose_a_face(sheet, grid, span)

  prove every row in 0..grid.rows {
    every column in 0..grid.columns {
      if grid.is_empty_at(Cell { column, row }) { is_blank(sheet, span, Cell { column, row }) }
    }
  } by {
    is_inside(sheet, grid, span, Cell { column, row })
    prove every y in 0..span {
      every x in 0..span { sheet.color(column * span + x, row * span + y) == color }
    }
  }
}

// So does one with anything in one more cell, if no tile is blank in the background's color. Only
// that cell can fail to be blank, and if it does, the blank empty cells all have that color.
pub proof fn unused_background_loses_nothing(
  sheet: Image,
  grid: Grid,
  span: Int,
  color: [u8],
  odd: Cell,
) {
  require divides_into(sheet, grid, span), not has_blank_tile(sheet, grid, span, color)
  require every y in 0..sheet.height {
    every x in 0..sheet.width {
      is_in_a_tile(grid, span, x, y)
        or (0 <= x - odd.column * span < span and 0 <= y - odd.row * span < span)
        or sheet.color(x, y) == color
    }
  }

  claim not may_lose_a_face(sheet, grid, span)

  prove every row in 0..grid.rows {
    every column in 0..grid.columns {
      cell = Cell { column, row }
      if grid.is_empty_at(cell) and cell != odd {
        is_blank(sheet, span, cell) and middle_color(sheet, span, cell) == color
      }
    }
  } by {
    is_inside(sheet, grid, span, Cell { column, row })
    prove every y in 0..span {
      every x in 0..span { sheet.color(column * span + x, row * span + y) == color }
    }
  }
}

// Sheets with the same tiles have the same blank ones.
pub proof fn tiles_stay_blank(a: Image, b: Image, grid: Grid, span: Int, color: [u8]) {
  require span > 0, have_same_tiles(a, b, grid, span)
  claim has_blank_tile(a, grid, span, color) == has_blank_tile(b, grid, span, color)

  prove every tile in grid.cells {
    middle_color(a, span, tile) == middle_color(b, span, tile)
      and is_blank(a, span, tile) == is_blank(b, span, tile)
  }
}

pub spec fn have_same_tiles(a: Image, b: Image, grid: Grid, span: Int) -> Bool {
  every tile in grid.cells {
    every y in 0..span {
      every x in 0..span {
        a.color(tile.column * span + x, tile.row * span + y)
          == b.color(tile.column * span + x, tile.row * span + y)
      }
    }
  }
}

// Six tiles can't be blank in seven backgrounds.
proof fn six_backgrounds_take_every_tile(sheet: Image, grid: Grid, span: Int, size: Int) {
  require size > 0
  require every background in 0..6 {
    has_blank_tile(sheet, grid, span, repeated_byte(u8(background), size))
  }

  claim not has_blank_tile(sheet, grid, span, repeated_byte(6, size))

  firsts = grid.cells.map(tile => Int(middle_color(sheet, span, tile).get(0) else 0))
  prove every background in 0..7 {
    if has_blank_tile(sheet, grid, span, repeated_byte(u8(background), size)) {
      firsts.has(background)
    }
  }

  prove not (every background in 0..7 { firsts.has(background) }) by {
    if every background in 0..7 { firsts.has(background) } {
      pigeonhole(range_list(0, 7), background => background, firsts)
    }
  }
}
