// Lemmas for turning the pieces of a bordered face, and placing them in a sheet.

part of cube

spec fn Cube.is_upright(self, window: Window, face: Face) -> Bool {
  window.width == @tiles.side
    and window.height == @tiles.side
    and window.pixel_size == @tiles.format.pixel_size
    and every y in 0..@tiles.side {
      every x in 0..@tiles.side { window.pixel(x, y) == @color(Spot { face, x, y }) }
    }
}

spec fn Cube.has_faces(self, upright: Upright) -> Bool {
  upright.side == @tiles.side
    and upright.is_valid()
    and every face: Face { @is_upright(upright.faces[Int(face)], face) }
}

// Whether a patch is a part of the placed face whose corner is at (left, top).
spec fn Cube.draws(
  self,
  patch: Patch,
  placement: Placement,
  border: Int,
  left: Int,
  top: Int,
) -> Bool {
  span = @tiles.side + 2 * border
  left <= patch.left
    and top <= patch.top
    and patch.fits(@tiles.format.pixel_size, left + span, top + span)
    and every y in patch.top..patch.top + patch.source.height {
      every x in patch.left..patch.left + patch.source.width {
        patch.color(x, y) == @placed(placement, border, x - left, y - top)
      }
    }
}

spec fn Cube.draws_tile(self, patch: Patch, layout: Layout, border: Int, tile: Int) -> Bool {
  opaque

  require 0 <= tile < 6

  (cell, span) = (layout.grid.cells[tile], @tiles.side + 2 * border)
  @draws(patch, layout.arrangement.placements[tile], border, cell.column * span, cell.row * span)
}

// Whether a patch has the place and the shape of one of those nine pieces.
spec fn is_piece(
  patch: Patch,
  column: Int,
  row: Int,
  side: Int,
  border: Int,
  left: Int,
  top: Int,
) -> Bool {
  patch.left == left + border + piece_start(column, side, border)
    and patch.top == top + border + piece_start(row, side, border)
    and patch.source.width == piece_length(column, side, border)
    and patch.source.height == piece_length(row, side, border)
}

// Turning each piece, and trading their places, turns the whole.
proof fn pieces_turn(
  turn: Orientation,
  side: Int,
  border: Int,
  column: Int,
  row: Int,
  x: Int,
  y: Int,
) {
  require 0 <= column < 3, 0 <= row < 3, border >= 0
  require 0 <= x < piece_length(column, side, border), 0 <= y < piece_length(row, side, border)

  from = turn.came_from(column, row, 3, 3)
  (width, height) = (piece_length(from.0, side, border), piece_length(from.1, side, border))
  in_piece = turn.came_from(x, y, width, height)
  span = side + 2 * border
  in_whole = turn.came_from(
    border + piece_start(column, side, border) + x,
    border + piece_start(row, side, border) + y,
    span,
    span,
  )
  claim 0 <= in_piece.0 < width and 0 <= in_piece.1 < height
  claim in_whole.0 == border + piece_start(from.0, side, border) + in_piece.0
  claim in_whole.1 == border + piece_start(from.1, side, border) + in_piece.1
}

spec fn is_covered(patches: [Patch], x: Int, y: Int) -> Bool {
  any patch in patches { patch.covers(x, y) }
}

spec fn covers_square(patches: [Patch], left: Int, top: Int, span: Int) -> Bool {
  opaque

  every y in top..top + span {
    every x in left..left + span { is_covered(patches, x, y) }
  }
}

proof fn pieces_cover(patches: [Patch], side: Int, border: Int, left: Int, top: Int) {
  require patches.size == 9,
    every i, patch in patches { is_piece(patch, i % 3, i / 3, side, border, left, top) }

  span = side + 2 * border
  claim covers_square(patches, left, top, span)

  prove every y in top..top + span {
    every x in left..left + span { is_covered(patches, x, y) }
  } by {
    column = if x - left < border { 0 } else if x - left < border + side { 1 } else { 2 }
    row = if y - top < border { 0 } else if y - top < border + side { 1 } else { 2 }
    prove patches[3 * row + column].covers(x, y)
  }
}

proof fn draws_sheet(
  cube: Cube,
  layout: Layout,
  border: Int,
  patches: [Patch],
  background: u8,
  blank: Image,
  sheet: Image,
) {
  (grid, span, format) = (layout.grid, cube.tiles.side + 2 * border, cube.tiles.format)

  require border >= 0, sheet.has_shape(format, grid.columns * span, grid.rows * span)
  require every patch in patches {
    any i in 0..6 { cube.draws_tile(patch, layout, border, i) }
  }

  require every i in 0..6 {
    covers_square(patches, grid.cells[i].column * span, grid.cells[i].row * span, span)
  }

  require every y in 0..sheet.height {
    every x in 0..sheet.width {
      blank.color(x, y) == repeated_byte(background, format.pixel_size)
        and is_drawn(sheet.color(x, y), blank.color(x, y), patches, x, y)
    }
  }

  claim cube.is_sheet(sheet, layout, border, none, background)

  prove every tile, cell in grid.cells {
    cube.has_face(
      sheet,
      cell.column * span,
      cell.row * span,
      layout.arrangement.placements[tile],
      border,
    )
  } by {
    (left, top) = (cell.column * span, cell.row * span)
    mul_monotonic(cell.column + 1, grid.columns, span)
    prove every y in 0..span {
      every x in 0..span {
        sheet.color(left + x, top + y)
          == cube.placed(layout.arrangement.placements[tile], border, x, y)
      }
    } by {
      prove is_covered(patches, left + x, top + y)
      prove is_drawn(
        sheet.color(left + x, top + y),
        blank.color(left + x, top + y),
        patches,
        left + x,
        top + y,
      )
      prove every patch in patches {
        if patch.covers(left + x, top + y) {
          patch.color(left + x, top + y)
            == cube.placed(layout.arrangement.placements[tile], border, x, y)
        }
      } by {
        patch_of_tile(cube, layout, border, patch, left + x, top + y)
      }
    }
  }

  prove every y in 0..sheet.height {
    every x in 0..sheet.width {
      is_in_a_tile(grid, span, x, y)
        or sheet.color(x, y) == repeated_byte(background, format.pixel_size)
    }
  } by {
    prove every patch in patches {
      if patch.covers(x, y) { is_in_a_tile(grid, span, x, y) }
    } by {
      patch_of_tile(cube, layout, border, patch, x, y)
    }
  }
}

// A patch only covers pixels of a tile, and gives them that tile's colors.
proof fn patch_of_tile(cube: Cube, layout: Layout, border: Int, patch: Patch, x: Int, y: Int) {
  (grid, span) = (layout.grid, cube.tiles.side + 2 * border)

  require patch.covers(x, y), any i in 0..6 { cube.draws_tile(patch, layout, border, i) }

  claim is_in_a_tile(grid, span, x, y)
  claim every tile, cell in grid.cells {
    (u, v) = (x - cell.column * span, y - cell.row * span)
    if 0 <= u < span and 0 <= v < span {
      patch.color(x, y) == cube.placed(layout.arrangement.placements[tile], border, u, v)
    }
  }

  if range_list(0, 6).first_where(i => 0 <= i < 6 and cube.draws_tile(patch, layout, border, i))
      is some(own) {
    unfold cube.draws_tile(patch, layout, border, own)
  }
}
