// The rules that are about several calls. Nothing here is compiled.

part of cubefaces

// Whether two cubes have the same upright faces, however they're stored.
pub spec fn have_same_faces(a: Cube, b: Cube) -> Bool {
  side = a.tiles.side
  b.tiles.side == side and b.tiles.format == a.tiles.format and every face: Face {
    every y in 0..side {
      every x in 0..side { a.color(Spot { face, x, y }) == b.color(Spot { face, x, y }) }
    }
  }
}

// Any sheet that's written can be read, and has every face exactly as it was.
pub proof fn a_sheet_keeps_faces(original: Cube, to: Layout, border: Size) {
  require border <= original.tiles.side
  claim if original.to_sheet(to, border) returns sheet {
    have_same_faces(Cube.from_sheet(sheet, to, border), original)
  }

  if original.to_sheet(to, border) returns sheet { reads_sheet(original, sheet, to, border) }
}

// So do separate faces.
pub proof fn images_keep_faces(original: Cube, to: Arrangement, border: Size) {
  require border <= original.tiles.side
  claim if original.to_images(to, border) returns images {
    have_same_faces(Cube.from_images(images, to, border), original)
  }

  if original.to_images(to, border) returns images { reads_images(original, images, to, border) }
}

// Converting a sheet to any layout and back, with any border, restores each pixel of each tile.
pub proof fn converting_back_restores(
  sheet: Image,
  from: Layout,
  to: Layout,
  border: Size,
  tile: Tile,
  x: Int,
  y: Int,
) {
  claim if Cube.from_sheet(sheet, from) returns original
      and original.to_sheet(to, border) returns converted
      and Cube.from_sheet(converted, to, border).to_sheet(from) returns back {
    (side, cell) = (original.tiles.side, from.grid.cells[tile])
    (column, row) = (cell.column * side + x, cell.row * side + y)
    back.has_shape(sheet.format, sheet.width, sheet.height)
      and if 0 <= x < side and 0 <= y < side { back.color(column, row) == sheet.color(column, row) }
  }

  if Cube.from_sheet(sheet, from) returns original
      and original.to_sheet(to, border) returns converted {
    reads_sheet(original, converted, to, border)
    (side, cell) = (original.tiles.side, from.grid.cells[tile])
    index_splits(side, 0, from.grid.columns)
    again = Cube.from_sheet(converted, to, border)
    if again.to_sheet(from) returns back {
      prove again.has_face(
        back,
        cell.column * side,
        cell.row * side,
        from.arrangement.placements[tile],
        0,
      )
      if 0 <= x < side and 0 <= y < side { restores_tile(original, again, tile, x, y) }
    }
  }
}

proof fn reads_sheet(original: Cube, sheet: Image, to: Layout, border: Size) {
  require original.is_sheet(sheet, to, border)
  claim have_same_faces(Cube.from_sheet(sheet, to, border), original)

  (side, span) = (original.tiles.side, original.tiles.side + 2 * border)
  index_splits(span, 0, to.grid.columns)
  back = Cube.from_sheet(sheet, to, border)
  prove back.tiles.side == side
  prove every tile in 0..6 { holds_face(back, original, tile, border) } by {
    cell = to.grid.cells[tile]
    prove original.has_face(
      sheet,
      cell.column * span,
      cell.row * span,
      to.arrangement.placements[tile],
      border,
    )
    prove every y in 0..side {
      every x in 0..side {
        back.tiles.color(tile, x, y)
          == original.placed(to.arrangement.placements[tile], border, border + x, border + y)
      }
    } by {
      prove back.tiles.color(tile, x, y)
        == sheet.color(cell.column * span + (border + x), cell.row * span + (border + y))
    }
  }

  reads_faces(back, original, border)
}

proof fn reads_images(original: Cube, images: [Image], to: Arrangement, border: Size) {
  require images.size == 6
  require every tile, picture in images { original.is_face(picture, to.placements[tile], border) }
  claim have_same_faces(Cube.from_images(images, to, border), original)

  back = Cube.from_images(images, to, border)
  prove every tile in 0..6 { holds_face(back, original, tile, border) } by {
    prove original.is_face(images[tile], to.placements[tile], border)
  }

  reads_faces(back, original, border)
}

// If a cube with the same faces is stored as the original was, it has the original's tiles.
proof fn restores_tile(original: Cube, converted: Cube, tile: Tile, x: Int, y: Int) {
  require have_same_faces(converted, original)
  require 0 <= x < original.tiles.side, 0 <= y < original.tiles.side

  placement = original.arrangement.placements[tile]
  claim converted.placed(placement, 0, x, y) == original.tiles.color(tile, x, y)

  arrangement.has_each_face_once(original.arrangement, tile)
  (column, row) = placement.orientation.came_from(x, y, original.tiles.side, original.tiles.side)
  inverse_restores(placement.orientation, x, y, original.tiles.side)
  places_inside(converted, placement, 0, x, y)
  prove converted.color(Spot { face: placement.face, x: column, y: row })
    == original.color(Spot { face: placement.face, x: column, y: row })
}

// Whether a tile of one cube is what's inside the border of the other's face, placed the same way.
spec fn holds_face(back: Cube, original: Cube, tile: Int, border: Int) -> Bool {
  require 0 <= tile < 6

  every y in 0..back.tiles.side {
    every x in 0..back.tiles.side {
      back.tiles.color(tile, x, y)
        == original.placed(back.arrangement.placements[tile], border, border + x, border + y)
    }
  }
}

proof fn reads_faces(back: Cube, original: Cube, border: Int) {
  side = original.tiles.side

  require back.tiles.side == side, back.tiles.format == original.tiles.format
  require every tile in 0..6 { holds_face(back, original, tile, border) }

  claim have_same_faces(back, original)

  prove every face: Face {
    every y in 0..side {
      every x in 0..side {
        back.color(Spot { face, x, y }) == original.color(Spot { face, x, y })
      }
    }
  } by {
    tile = back.arrangement.tile_of(face)
    placement = back.arrangement.placements[tile]
    (column, row) = placement.orientation.inverse().came_from(x, y, side, side)
    inverse_restores(placement.orientation.inverse(), x, y, side)
    prove holds_face(back, original, tile, border)
    places_inside(original, placement, border, column, row)
  }
}

// Inside its border, a placed face is just the face, turned.
proof fn places_inside(whole: Cube, placement: Placement, border: Int, x: Int, y: Int) {
  side = whole.tiles.side

  require 0 <= x < side, 0 <= y < side

  from = placement.orientation.came_from(x, y, side, side)
  claim whole.placed(placement, border, border + x, border + y)
    == whole.color(Spot { face: placement.face, x: from.0, y: from.1 })

  geometry.borders_adjoin(Spot { face: placement.face, x: from.0, y: from.1 }, side)
  unfold whole.placed(placement, border, border + x, border + y)
  cases placement.orientation
}

// Undoing an orientation puts each pixel of a square back.
proof fn inverse_restores(turn: Orientation, x: Int, y: Int, side: Int) {
  require 0 <= x < side, 0 <= y < side

  from = turn.came_from(x, y, side, side)
  claim 0 <= from.0 < side and 0 <= from.1 < side
  claim turn.inverse().came_from(from.0, from.1, side, side) == (x, y)
  claim turn.inverse().inverse() == turn
}

// Turning a picture and undoing that gives the same pixels, whatever its shape.
pub proof fn undoing_restores(picture: Image, turn: Orientation, x: Int, y: Int) {
  require 0 <= x < picture.width, 0 <= y < picture.height

  back = picture.oriented(turn).oriented(turn.inverse())
  claim back.has_shape(picture.format, picture.width, picture.height)
  claim back.color(x, y) == picture.color(x, y)

  cases turn
}
