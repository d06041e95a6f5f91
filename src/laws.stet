// The rules that are about several calls. Nothing here is compiled.

part of cubefaces

// Whether two cubes have the same upright faces, however they're stored.
pub spec fn have_same_faces(a: Cube, b: Cube) -> Bool {
  side = a.tiles.side
  b.tiles.side == side and b.tiles.format == a.tiles.format and every face: Face {
    every y in 0..side {
      every x in 0..side { a.color(Spot { face, x, y }) == b.color(Spot { face, x, y }) }
    }
  }
}

// Any sheet that's written can be read, with the check on or off, and has every face exactly as it
// was.
pub proof fn a_sheet_keeps_faces(
  original: Cube,
  to: Layout,
  border: Size,
  check_empty_cells: Bool,
) {
  require border <= original.tiles.side
  claim if original.to_sheet(to, border) returns sheet {
    have_same_faces(Cube.from_sheet(sheet, to, border, check_empty_cells), original)
  }

  if original.to_sheet(to, border) returns sheet {
    reads_sheet(original, sheet, to, border, check_empty_cells)
  }
}

// So do separate faces.
pub proof fn images_keep_faces(original: Cube, to: Arrangement, border: Size) {
  require border <= original.tiles.side
  claim if original.to_images(to, border) returns images {
    have_same_faces(Cube.from_images(images, to, border), original)
  }

  if original.to_images(to, border) returns images { reads_images(original, images, to, border) }
}

// Converting a sheet to any layout and back, with any border, restores each pixel of each tile.
// That holds whether or not the first sheet's empty cells are checked.
pub proof fn converting_back_restores(
  sheet: Image,
  from: Layout,
  check_empty_cells: Bool,
  to: Layout,
  border: Size,
  tile: Tile,
  x: Int,
  y: Int,
) {
  claim if Cube.from_sheet(sheet, from, 0, check_empty_cells) returns original
      and original.to_sheet(to, border) returns converted
      and Cube.from_sheet(converted, to, border).to_sheet(from) returns back {
    (side, cell) = (original.tiles.side, from.grid.cells[tile])
    (column, row) = (cell.column * side + x, cell.row * side + y)
    back.has_shape(sheet.format, sheet.width, sheet.height)
      and if 0 <= x < side and 0 <= y < side { back.color(column, row) == sheet.color(column, row) }
  }

  if Cube.from_sheet(sheet, from, 0, check_empty_cells) returns original
      and original.to_sheet(to, border) returns converted {
    reads_sheet(original, converted, to, border, true)
    (side, cell) = (original.tiles.side, from.grid.cells[tile])
    index_splits(side, 0, from.grid.columns)
    again = Cube.from_sheet(converted, to, border)
    if again.to_sheet(from) returns back {
      prove again.has_face(
        back,
        cell.column * side,
        cell.row * side,
        from.arrangement.placements[tile],
        0,
      )
      if 0 <= x < side and 0 <= y < side { restores_tile(original, again, tile, x, y) }
    }
  }
}

// Turning a picture and undoing that gives the same pixels, whatever its shape.
pub proof fn undoing_restores(picture: Image, turn: Orientation, x: Int, y: Int) {
  require 0 <= x < picture.width, 0 <= y < picture.height

  back = picture.oriented(turn).oriented(turn.inverse())
  claim back.has_shape(picture.format, picture.width, picture.height)
  claim back.color(x, y) == picture.color(x, y)

  cases turn
}

// Four times what bilinear smoothing gives for byte k, at a point of a bordered, upright face.
// The point is `s` half pixels to the right of the face's center and `t` below it, so it's at a
// pixel's center, or halfway between two or four. Anywhere else, smoothing blends these.
pub spec fn smoothed(picture: Image, s: Int, t: Int, k: Int) -> Int {
  (left, right) = (lower(s, picture.width), upper(s, picture.width))
  (top, bottom) = (lower(t, picture.height), upper(t, picture.height))
  level(picture.color(left, top), k)
    + level(picture.color(right, top), k)
    + level(picture.color(left, bottom), k)
    + level(picture.color(right, bottom), k)
}

// The pixels on each side of a point. They're the same one if it's at a center.
spec fn lower(s: Int, length: Int) -> Int { (s + length - 1).floor_div(2) }
spec fn upper(s: Int, length: Int) -> Int { (s + length).floor_div(2) }

spec fn level(color: [u8], k: Int) -> Int {
  opaque

  color.get(k) else 0
}

// Wherever two faces share a point of the cube, smoothing gives it the same color in both. That
// includes the cube's corners.
pub proof fn smoothing_hides_seams(
  panorama: Cube,
  border: Size,
  a: Face,
  s: Int,
  t: Int,
  b: Face,
  u: Int,
  v: Int,
  k: Int,
) {
  side = panorama.tiles.side

  require 1 <= border <= side
  require s.abs() <= side, t.abs() <= side, u.abs() <= side, v.abs() <= side
  require geometry.in_space(a, s, t, side) == geometry.in_space(b, u, v, side)

  claim if panorama.to_image(Placement { face: a }, border) returns first
      and panorama.to_image(Placement { face: b }, border) returns second {
    smoothed(first, s, t, k) == smoothed(second, u, v, k)
  }

  if panorama.to_image(Placement { face: a }, border) returns first
      and panorama.to_image(Placement { face: b }, border) returns second {
    smooths_shown(panorama, first, a, border, s, t, k)
    smooths_shown(panorama, second, b, border, u, v, k)
    shown_agree(panorama, a, s, t, b, u, v, k)
  }
}

// Whether the clues are true of an arrangement, and it has no mirrored face that they leave out.
pub spec fn tell_of(clues: Clues, truth: Arrangement) -> Bool {
  every tile, placement in truth.placements {
    told: Orientation? = match placement.face {
      :front => clues.front_orientation
      :top => clues.top_orientation
      else => none
    }

    (tile == clues.front) == (placement.face is :front)
      and (tile == clues.top) == (placement.face is :top)
      and if told is some(turn) {
        placement.orientation == turn
      } else {
        not placement.orientation.is_mirrored
      }
  }
}

// True clues never hide the truth. It's what's found, or it's among the candidates, unless another
// arrangement fits better by more than the tolerance. This doesn't rest on `Clues.allow`.
pub proof fn true_clues_keep_the_truth(squares: Tiles, clues: Clues, truth: Arrangement) {
  require tell_of(clues, truth)

  claim if infer(squares, clues) returns answer {
    (best, has_truth) = match answer {
      :found(only) => (only, only == truth)
      :ambiguous(doubt) =>
        (doubt.best, every tile in 0..6 { doubt.candidates[tile].has(truth.placements[tile]) })
    }

    has_truth
      or 100 * seams.mismatch_of(squares, truth)
        > (100 + clues.tolerance_percent) * seams.mismatch_of(squares, best)
  }

  prove clues.allow(truth)
}
