// A picture to put in an empty cell of a sheet. Throughout, `span` is the width of a cell,
// including any border.

import ./image { Format, Image, Patch }
import ./layout { Cell, Grid }
import ./problem { Problem }

// The picture is borrowed, so one logo serves a whole batch. Columns and rows count from 0.
pub data Logo { picture: read Image, column: Int, row: Int }

// Whether its cell is an empty one, it has the panorama's format, and it has pixels and fits.
pub spec fn Logo.suits(self, grid: Grid, format: Format, span: Int) -> Bool {
  @is_inside(grid) and not @is_on_a_face(grid) and @picture.format == format and @fits(span)
}

// Whether a refusal gives the first reason that applies.
pub spec fn Logo.is_refused_for(
  self,
  problem: Problem,
  grid: Grid,
  format: Format,
  span: Int,
) -> Bool {
  if not @is_inside(grid) { return problem == :logo_outside_layout(@column, @row) }
  if @is_on_a_face(grid) { return problem == :logo_on_face(@column, @row) }
  if @picture.format != format { return problem == :wrong_logo_format }
  :wrong_logo_size(width, height, widest) = problem else return false
  not @fits(span) and width == @picture.width and height == @picture.height and widest == span
}

spec fn Logo.is_inside(self, grid: Grid) -> Bool {
  0 <= @column < grid.columns and 0 <= @row < grid.rows
}

spec fn Logo.is_on_a_face(self, grid: Grid) -> Bool {
  any cell in grid.cells { cell.column == @column and cell.row == @row }
}

spec fn Logo.fits(self, span: Int) -> Bool {
  0 < @picture.width <= span and 0 < @picture.height <= span
}

// Where its first pixel goes in the sheet.
pub spec fn Logo.left(self, span: Int) -> Int { @column * span + (span - @picture.width) / 2 }
pub spec fn Logo.top(self, span: Int) -> Int { @row * span + (span - @picture.height) / 2 }

pub spec fn Logo.covers(self, span: Int, x: Int, y: Int) -> Bool {
  0 <= x - @left(span) < @picture.width and 0 <= y - @top(span) < @picture.height
}

// Whether a sheet has all of its pixels, with the first at (left, top).
pub spec fn Logo.is_at(self, sheet: Image, left: Int, top: Int) -> Bool {
  every y in 0..@picture.height {
    every x in 0..@picture.width { sheet.color(left + x, top + y) == @picture.color(x, y) }
  }
}

// Refuses a logo that can't be used, with the first reason that applies.
internal fn Logo.check(self, grid: Grid, format: Format, span: Size) fails Problem {
  claim succeeds == @suits(grid, format, span)
  claim if fails problem { @is_refused_for(problem, grid, format, span) }

  if not (0 <= @column < grid.columns and 0 <= @row < grid.rows) {
    fail Problem.logo_outside_layout(@column, @row)
  }

  if grid.cells.has(Cell { column: @column, row: @row }) {
    fail Problem.logo_on_face(@column, @row)
  }

  if @picture.format != format { fail Problem.wrong_logo_format }
  if not (1 <= @picture.width <= span and 1 <= @picture.height <= span) {
    fail Problem.wrong_logo_size(@picture.width, @picture.height, span)
  }
}

// Centers it in its cell. An odd pixel of room goes to its right, or below it.
internal fn Logo.patch(self, span: Size) -> Patch {
  proved require @fits(span), 0 <= @column, 0 <= @row, (max(@column, @row) + 1) * span <= 1 << 56
  claim @is_patch(result, span)

  Patch {
    source: @picture.window(),
    left: @column * span + (span - @picture.width) / 2,
    top: @row * span + (span - @picture.height) / 2,
  }
}

internal spec fn Logo.is_patch(self, patch: Patch, span: Int) -> Bool {
  patch.left == @left(span)
    and patch.top == @top(span)
    and patch.source.pixel_size == @picture.format.pixel_size
    and patch.source.width == @picture.width
    and patch.source.height == @picture.height
    and every y in 0..@picture.height {
      every x in 0..@picture.width { patch.source.pixel(x, y) == @picture.color(x, y) }
    }
}
