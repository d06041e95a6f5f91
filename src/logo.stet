// A picture to put in an empty cell of a sheet. Throughout, `span` is the width of a cell,
// including any border.

import ./image { Format, Image, Patch }
import ./layout { Cell, Grid }
import ./problem { Problem }

// The picture is borrowed, so one logo serves a whole batch. Columns and rows count from 0.
pub data Logo { picture: read Image, column: Int, row: Int }

// Refuses a logo that can't be used, with the first reason that applies.
internal fn Logo.check(self, grid: Grid, format: Format, span: Size) fails Problem {
  if not (0 <= @column < grid.columns and 0 <= @row < grid.rows) {
    fail Problem.logo_outside_layout(@column, @row)
  }

  if grid.cells.has(Cell { column: @column, row: @row }) {
    fail Problem.logo_on_face(@column, @row)
  }

  if @picture.format != format { fail Problem.wrong_logo_format }
  if not (1 <= @picture.width <= span and 1 <= @picture.height <= span) {
    fail Problem.wrong_logo_size(@picture.width, @picture.height, span)
  }
}

// Centers it in its cell. An odd pixel of room goes to its right, or below it.
internal fn Logo.patch(self, span: Size) -> Patch {
  Patch {
    source: @picture.window(),
    left: @column * span + (span - @picture.width) / 2,
    top: @row * span + (span - @picture.height) / 2,
  }
}
