// Lemmas for adding a logo to a sheet, and for choosing its background.

part of cube

// A logo that can be used lies inside the sheet, and outside every tile.
proof fn logo_is_apart(logo: Logo, layout: Layout, format: Format, span: Int) {
  grid = layout.grid

  require logo.suits(grid, format, span)

  claim 0 <= logo.column * span and logo.column * span + span <= grid.columns * span
  claim 0 <= logo.row * span and logo.row * span + span <= grid.rows * span
  claim every cell in grid.cells {
    (cell.column * span - logo.column * span).abs() >= span
      or (cell.row * span - logo.row * span).abs() >= span
  }
}

proof fn draws_logo(
  cube: Cube,
  layout: Layout,
  border: Int,
  logo: Logo,
  patch: Patch,
  background: u8,
  plain: Image,
  sheet: Image,
) {
  (grid, span) = (layout.grid, cube.tiles.side + 2 * border)

  require logo.suits(grid, cube.tiles.format, span), logo.is_patch(patch, span)
  require cube.is_sheet(plain, layout, border, none, background)
  require sheet.has_shape(plain.format, plain.width, plain.height)
  require every y in 0..sheet.height {
    every x in 0..sheet.width {
      is_drawn(sheet.color(x, y), plain.color(x, y), [patch], x, y)
    }
  }

  claim cube.is_sheet(sheet, layout, border, logo, background)

  logo_is_apart(logo, layout, cube.tiles.format, span)
  prove every y in 0..sheet.height {
    every x in 0..sheet.width {
      sheet.color(x, y)
        == if logo.covers(span, x, y) { patch.color(x, y) } else { plain.color(x, y) }
    }
  }

  prove logo.is_at(sheet, logo.left(span), logo.top(span))
  prove every tile, cell in grid.cells {
    cube.has_face(
      sheet,
      cell.column * span,
      cell.row * span,
      layout.arrangement.placements[tile],
      border,
    )
  } by {
    mul_monotonic(cell.column + 1, grid.columns, span)
    mul_monotonic(cell.row + 1, grid.rows, span)
  }
}

// Any two sheets of one panorama have the same tiles, if they have the same layout and border.
pub proof fn tiles_agree(cube: Cube, layout: Layout, border: Int, a: Image, b: Image) {
  require cube.has_tiles(a, layout, border), cube.has_tiles(b, layout, border)
  claim have_same_tiles(a, b, layout.grid, cube.tiles.side + 2 * border)
}

// A sheet passes the check of empty cells if no face is blank in its background.
proof fn background_loses_nothing(
  cube: Cube,
  layout: Layout,
  border: Int,
  logo: Logo?,
  background: u8,
  on_zeros: Image,
  sheet: Image,
) {
  (grid, span) = (layout.grid, cube.tiles.side + 2 * border)
  color = repeated_byte(background, cube.tiles.format.pixel_size)

  require border >= 0, logo is not none, cube.has_place_for(logo, layout, border)
  require cube.has_tiles(on_zeros, layout, border), not has_blank_tile(on_zeros, grid, span, color)
  require cube.is_sheet(sheet, layout, border, logo, background)

  claim not may_lose_a_face(sheet, grid, span)

  tiles_agree(cube, layout, border, on_zeros, sheet)
  empty_cells.tiles_stay_blank(on_zeros, sheet, grid, span, color)
  if logo is some(given) {
    cell = Cell { column: given.column, row: given.row }
    empty_cells.unused_background_loses_nothing(sheet, grid, span, color, cell)
  }
}

// A sheet on zeros passes that check too, unless it has both a logo and a face that's all zeros.
proof fn zeros_lose_only_a_black_face(
  cube: Cube,
  layout: Layout,
  border: Int,
  logo: Logo?,
  on_zeros: Image,
) {
  (grid, span) = (layout.grid, cube.tiles.side + 2 * border)
  zeros = repeated_byte(0, cube.tiles.format.pixel_size)

  require border >= 0, cube.has_place_for(logo, layout, border)
  require cube.is_sheet(on_zeros, layout, border, logo, 0)

  claim if may_lose_a_face(on_zeros, grid, span) {
    logo is not none and has_blank_tile(on_zeros, grid, span, zeros)
  }

  if logo is none {
    empty_cells.plain_background_loses_nothing(on_zeros, grid, span, zeros)
  } else if not has_blank_tile(on_zeros, grid, span, zeros) {
    background_loses_nothing(cube, layout, border, logo, 0, on_zeros, on_zeros)
  }
}
