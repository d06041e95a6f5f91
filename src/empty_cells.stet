// Notices when a face seems to lie in a cell that a sheet's layout leaves empty. Throughout, `span`
// is the width of a cell, including any border.

part proofs/empty_cells

import ./image { Image }
import ./layout { Cell, Grid, is_in_a_tile }
import ./problem { Problem }

// Whether a tile is blank in the same color as a blank empty cell, and another empty cell isn't.
pub spec fn may_lose_a_face(sheet: Image, grid: Grid, span: Int) -> Bool {
  (any tile in grid.cells { looks_empty(sheet, grid, span, tile) }) and any row in 0..grid.rows {
    any column in 0..grid.columns { is_stray(sheet, grid, span, Cell { column, row }) }
  }
}

// Whether a refusal names the first such tile, and the first such empty cell in reading order.
pub spec fn names_the_first(problem: Problem, sheet: Image, grid: Grid, span: Int) -> Bool {
  :picture_in_empty_cell(tile, column, row) = problem else return false
  0 <= tile < 6
    and looks_empty(sheet, grid, span, grid.cells[tile])
    and (every earlier in 0..tile { not looks_empty(sheet, grid, span, grid.cells[earlier]) })
    and is_stray(sheet, grid, span, Cell { column, row })
    and no_stray_before(sheet, grid, span, Cell { column, row })
}

// Whether a tile is blank, in the same color as a blank empty cell.
spec fn looks_empty(sheet: Image, grid: Grid, span: Int, tile: Cell) -> Bool {
  opaque

  is_blank(sheet, span, tile) and any row in 0..grid.rows {
    any column in 0..grid.columns {
      cell = Cell { column, row }
      grid.is_empty_at(cell)
        and is_blank(sheet, span, cell)
        and middle_color(sheet, span, cell) == middle_color(sheet, span, tile)
    }
  }
}

spec fn is_stray(sheet: Image, grid: Grid, span: Int, cell: Cell) -> Bool {
  grid.is_empty_at(cell) and not is_blank(sheet, span, cell)
}

spec fn no_stray_before(sheet: Image, grid: Grid, span: Int, end: Cell) -> Bool {
  every row in 0..grid.rows {
    every column in 0..grid.columns {
      cell = Cell { column, row }
      if cell.is_before(end) { not is_stray(sheet, grid, span, cell) }
    }
  }
}

// Whether a cell's middle has one color. That leaves out a quarter of its width on every side.
spec fn is_blank(sheet: Image, span: Int, cell: Cell) -> Bool {
  opaque

  every y in span / 4..span - span / 4 {
    every x in span / 4..span - span / 4 {
      sheet.color(cell.column * span + x, cell.row * span + y) == middle_color(sheet, span, cell)
    }
  }
}

// Whether a tile is blank in this color.
pub spec fn has_blank_tile(sheet: Image, grid: Grid, span: Int, color: [u8]) -> Bool {
  any tile in grid.cells {
    is_blank(sheet, span, tile) and middle_color(sheet, span, tile) == color
  }
}

// The first pixel of a cell's middle.
spec fn middle_color(sheet: Image, span: Int, cell: Cell) -> [u8] {
  opaque

  sheet.color(cell.column * span + span / 4, cell.row * span + span / 4)
}

// Refuses a sheet that may lose a face.
pub fn check(sheet: Image, grid: Grid, span: Size) fails Problem {
  proved require divides_into(sheet, grid, span)
  claim fails == may_lose_a_face(sheet, grid, span)
  claim if fails problem { names_the_first(problem, sheet, grid, span) }

  if refusal(sheet, grid, span) is some(problem) { fail problem }
}

// Returns what `check` would refuse a sheet for.
pub fn refusal(sheet: Image, grid: Grid, span: Size) -> Problem? {
  proved require divides_into(sheet, grid, span)
  claim (result is not none) == may_lose_a_face(sheet, grid, span)
  claim if result is some(problem) { names_the_first(problem, sheet, grid, span) }

  // There are no more cells than bytes, so they fit in a list.
  prove grid.columns <= sheet.width
    and grid.rows <= sheet.height
    and grid.columns * grid.rows <= sheet.bytes.size
  empty = grid.empty_cells()

  // The tiles come first, since a photograph's are settled within a few pixels.
  tile = try grid.cells.find_where(cell => matches_an_empty_cell(sheet, grid, span, empty, cell))
  stray = try first_stray(sheet, grid, span, empty)
  Problem.picture_in_empty_cell(tile, stray.column, stray.row)
}

// Returns the darkest background that no tile is blank in, as the value of each of its bytes.
pub fn unused_background(sheet: Image, grid: Grid, span: Size) -> u8 {
  proved require divides_into(sheet, grid, span)
  spec size = sheet.format.pixel_size
  claim result <= 6 and not has_blank_tile(sheet, grid, span, repeated_byte(result, size))

  for background in 0..6 {
    // Each darker background has taken a tile, so the tiles run out before a seventh.
    invariant every darker in 0..background {
      has_blank_tile(sheet, grid, span, repeated_byte(u8(darker), size))
    }

    color = List.filled(sheet.format.pixel_size, u8(background))
    if not grid.cells.any(tile => is_filled(sheet, grid, span, tile, color)) {
      return u8(background)
    }
  }

  proof six_backgrounds_take_every_tile(sheet, grid, span, size)
  6
}

fn matches_an_empty_cell(sheet: Image, grid: Grid, span: Size, empty: [Cell], tile: Cell) -> Bool {
  proved require divides_into(sheet, grid, span), grid.has_empty_cells(empty), grid.has(tile)
  claim result == looks_empty(sheet, grid, span, tile)

  // The first test only saves time. It settles a white sky without reading all of it.
  color = first_pixel(sheet, grid, span, tile)
  empty.any(cell => first_pixel(sheet, grid, span, cell) == color)
    and is_filled(sheet, grid, span, tile, color)
    and empty.any(cell => is_filled(sheet, grid, span, cell, color))
}

// Returns the first empty cell that isn't blank.
fn first_stray(sheet: Image, grid: Grid, span: Size, empty: [Cell]) -> Cell? {
  proved require divides_into(sheet, grid, span), grid.has_empty_cells(empty)
  claim if result is some(cell) { is_stray(sheet, grid, span, cell) }
  claim no_stray_before(sheet, grid, span, result else Cell { column: 0, row: grid.rows })

  empty.first_where(
    cell => not is_filled(sheet, grid, span, cell, first_pixel(sheet, grid, span, cell))
  )
}

// Returns the first pixel of a cell's middle.
fn first_pixel(sheet: Image, grid: Grid, span: Size, cell: Cell) -> [u8] {
  proved require divides_into(sheet, grid, span), grid.has(cell)
  claim result == middle_color(sheet, span, cell)

  sheet.pixel(cell.column * span + span / 4, cell.row * span + span / 4)
}

// Whether a cell is blank in this color.
fn is_filled(sheet: Image, grid: Grid, span: Size, cell: Cell, color: [u8]) -> Bool {
  proved require divides_into(sheet, grid, span), grid.has(cell)
  claim result == (is_blank(sheet, span, cell) and middle_color(sheet, span, cell) == color)

  margin = span / 4
  sheet.is_filled(cell.column * span + margin, cell.row * span + margin, span - 2 * margin, color)
}
