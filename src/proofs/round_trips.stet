// Lemmas for reading back what was written.

part of cubefaces

proof fn reads_sheet(
  original: Cube,
  sheet: Image,
  to: Layout,
  border: Size,
  check_empty_cells: Bool,
) {
  require original.has_tiles(sheet, to, border)
  require not empty_cells.may_lose_a_face(sheet, to.grid, original.tiles.side + 2 * border)
  claim have_same_faces(Cube.from_sheet(sheet, to, border, check_empty_cells), original)

  (side, span) = (original.tiles.side, original.tiles.side + 2 * border)
  back = Cube.from_sheet(sheet, to, border, check_empty_cells)
  prove back.tiles.side == side
  prove every tile in 0..6 { holds_face(back, original, tile, border) } by {
    cell = to.grid.cells[tile]
    prove every y in 0..side {
      every x in 0..side {
        back.tiles.color(tile, x, y)
          == original.placed(to.arrangement.placements[tile], border, border + x, border + y)
      }
    } by {
      prove back.tiles.color(tile, x, y)
        == sheet.color(cell.column * span + (border + x), cell.row * span + (border + y))
    }
  }

  reads_faces(back, original, border)
}

proof fn reads_images(original: Cube, images: [Image], to: Arrangement, border: Size) {
  require images.size == 6
  require every tile, picture in images { original.is_face(picture, to.placements[tile], border) }
  claim have_same_faces(Cube.from_images(images, to, border), original)

  back = Cube.from_images(images, to, border)
  prove every tile in 0..6 { holds_face(back, original, tile, border) } by {
    prove original.is_face(images[tile], to.placements[tile], border)
  }

  reads_faces(back, original, border)
}

// A cube that's written, read and then written by its first layout has its first tiles.
proof fn converts_back(
  original: Cube,
  from: Layout,
  to: Layout,
  border: Size,
  tile: Tile,
  x: Int,
  y: Int,
) {
  require original.arrangement == from.arrangement

  (side, cell) = (original.tiles.side, from.grid.cells[tile])
  (column, row) = (cell.column * side + x, cell.row * side + y)
  claim if original.to_sheet(to, border) returns converted
      and Cube.from_sheet(converted, to, border).to_sheet(from) returns back {
    back.has_shape(original.tiles.format, from.grid.columns * side, from.grid.rows * side)
      and if 0 <= x < side and 0 <= y < side {
        back.color(column, row) == original.tiles.color(tile, x, y)
      }
  }

  if original.to_sheet(to, border) returns converted {
    reads_sheet(original, converted, to, border, true)
    again = Cube.from_sheet(converted, to, border)
    if again.to_sheet(from) returns back {
      placement = from.arrangement.placements[tile]
      prove again.has_face(back, cell.column * side, cell.row * side, placement, 0)
      if 0 <= x < side and 0 <= y < side { restores_tile(original, again, tile, x, y) }
    }
  }
}

// If a cube with the same faces is stored as the original was, it has the original's tiles.
proof fn restores_tile(original: Cube, converted: Cube, tile: Tile, x: Int, y: Int) {
  require have_same_faces(converted, original)
  require 0 <= x < original.tiles.side, 0 <= y < original.tiles.side

  placement = original.arrangement.placements[tile]
  claim converted.placed(placement, 0, x, y) == original.tiles.color(tile, x, y)

  arrangement.has_each_face_once(original.arrangement, tile)
  (column, row) = placement.orientation.came_from(x, y, original.tiles.side, original.tiles.side)
  places_inside(converted, placement, 0, x, y)
  prove converted.color(Spot { face: placement.face, x: column, y: row })
    == original.color(Spot { face: placement.face, x: column, y: row })
}

// Whether a tile of one cube is what's inside the border of the other's face, placed the same way.
spec fn holds_face(back: Cube, original: Cube, tile: Int, border: Int) -> Bool {
  require 0 <= tile < 6

  every y in 0..back.tiles.side {
    every x in 0..back.tiles.side {
      back.tiles.color(tile, x, y)
        == original.placed(back.arrangement.placements[tile], border, border + x, border + y)
    }
  }
}

proof fn reads_faces(back: Cube, original: Cube, border: Int) {
  side = original.tiles.side

  require back.tiles.side == side, back.tiles.format == original.tiles.format
  require every tile in 0..6 { holds_face(back, original, tile, border) }

  claim have_same_faces(back, original)

  prove every face: Face {
    every y in 0..side {
      every x in 0..side {
        back.color(Spot { face, x, y }) == original.color(Spot { face, x, y })
      }
    }
  } by {
    tile = back.arrangement.tile_of(face)
    placement = back.arrangement.placements[tile]
    (column, row) = placement.orientation.inverse().came_from(x, y, side, side)
    places_inside(original, placement, border, column, row)
  }
}

// Inside its border, a placed face is just the face, turned.
proof fn places_inside(whole: Cube, placement: Placement, border: Int, x: Int, y: Int) {
  side = whole.tiles.side

  require 0 <= x < side, 0 <= y < side

  from = placement.orientation.came_from(x, y, side, side)
  claim whole.placed(placement, border, border + x, border + y)
    == whole.color(Spot { face: placement.face, x: from.0, y: from.1 })
}
