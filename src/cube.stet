// A panorama whose faces are known, which can be written in any layout.

part proofs/cube, proofs/logo

import parallel
import ./arrangement { Arrangement, Placement }
import ./borders { Upright, piece_length, piece_start }
import ./choices { Choice, choices_of }
import ./empty_cells { has_blank_tile, have_same_tiles, may_lose_a_face }
import ./faces { Face }
import ./geometry { Spot, borders_adjoin }
import ./image { Format, Image, Patch, is_drawn }
import ./layout { Cell, Layout, is_in_a_tile }
import ./logo { Logo }
import ./orientation { Orientation }
import ./problem { Problem }
import ./seams { Mismatches, measures_arrangement, mismatch_of, seams }
import ./tiles { Tiles }
import ./window { Window }

pub data Cube { tiles: Tiles, arrangement: Arrangement }

// The bytes of a pixel of an upright face.
pub spec fn Cube.color(self, spot: Spot) -> [u8] {
  tile = @arrangement.tile_of(spot.face)
  undo = @arrangement.placements[tile].orientation.inverse()
  (x, y) = undo.came_from(spot.x, spot.y, @tiles.side, @tiles.side)
  @tiles.color(tile, x, y)
}

// The pixel at (x, y) of a face that's given a border, and then turned as the placement says.
pub spec fn Cube.placed(self, placement: Placement, border: Int, x: Int, y: Int) -> [u8] {
  opaque

  span = @tiles.side + 2 * border
  (column, row) = placement.orientation.came_from(x, y, span, span)
  @color(Spot { face: placement.face, x: column - border, y: row - border }.shown(@tiles.side))
}

// Reads a strip, a cross or any other sheet, without copying its pixels. `border` is the width of
// a border that each face already has, which is left out. A sheet that seems to have a face in an
// empty cell is refused, unless `check_empty_cells` is false.
pub fn Cube.from_sheet(
  sheet: Image,
  layout: Layout,
  border: Size = 0,
  check_empty_cells: Bool = true,
) -> Cube fails Problem {
  claim succeeds == (Tiles.from_sheet(sheet, layout.grid, border, check_empty_cells) succeeds)
  claim if Tiles.from_sheet(sheet, layout.grid, border, check_empty_cells) fails problem {
    fails problem
  }

  claim if succeeds { result.arrangement == layout.arrangement }
  claim if succeeds {
    identical(result.tiles, Tiles.from_sheet(sheet, layout.grid, border, check_empty_cells))
  }

  tiles = Tiles.from_sheet(sheet, layout.grid, border, check_empty_cells)
  Cube { tiles, arrangement: layout.arrangement }
}

// Reads six separate faces in the same way.
pub fn Cube.from_images(images: [Image], arrangement: Arrangement, border: Size = 0) -> Cube
    fails Problem {
  claim succeeds == (Tiles.from_images(images, border) succeeds)
  claim if succeeds { result.arrangement == arrangement }
  claim if succeeds { identical(result.tiles, Tiles.from_images(images, border)) }

  Cube { tiles: Tiles.from_images(images, border), arrangement }
}

// Returns one picture with all of the faces. Each gets `border` more pixels on every side, which
// are copied from the faces around it. A `logo` is copied as it is into the middle of the empty
// cell that it names. The rest is the background. That's zeros, so black or transparent, unless
// zeros around a logo would keep the sheet from being read back. Then it's nearly black.
pub fn Cube.to_sheet(self, layout: Layout, border: Size = 0, logo: Logo? = none) -> Image
    fails Problem {
  spec span = @tiles.side + 2 * border
  claim succeeds == (border <= @tiles.side and @has_place_for(logo, layout, border))

  // A refusal gives the first reason that applies.
  claim if fails problem {
    if border > @tiles.side {
      problem == :border_too_wide(border, @tiles.side)
    } else {
      logo is some(given) and given.is_refused_for(problem, layout.grid, @tiles.format, span)
    }
  }

  claim if succeeds and logo is none { @is_sheet(result, layout, border, none, 0) }

  // The background is zero, unless the same sheet on zeros couldn't be read back.
  claim if succeeds {
    @is_sheet(result, layout, border, logo, 0)
      or ((any background: u8 {
        background <= 6 and @is_sheet(result, layout, border, logo, background)
      })
        and any on_zeros: Image {
          @is_sheet(on_zeros, layout, border, logo, 0)
            and may_lose_a_face(on_zeros, layout.grid, span)
        })
  }

  // The check of empty cells accepts every sheet that's written.
  claim if succeeds { not may_lose_a_face(result, layout.grid, span) }

  @check_border(border)
  if logo is some(given) { given.check(layout.grid, @tiles.format, @span(border)) }

  var sheet = @drawn_sheet(layout, border, logo, 0)
  spec on_zeros = sheet
  background = @background_for(sheet, layout, border, logo)
  if background != 0 {
    _ = take sheet  // So that two sheets aren't in memory at once.
    sheet = @drawn_sheet(layout, border, logo, background)
    proof background_loses_nothing(self, layout, border, logo, background, on_zeros, sheet)
  }

  sheet
}

// Returns the background that a sheet needs in order to be read back. To a reader, a black face on
// zeros may look like an empty cell, and the logo like the face that was lost. That can't happen
// without a logo, or on a background that no face is blank in.
fn Cube.background_for(self, on_zeros: Image, layout: Layout, border: Size, logo: Logo?) -> u8 {
  spec span = @tiles.side + 2 * border
  proved require border <= @tiles.side, @has_place_for(logo, layout, border)
  proved require @is_sheet(on_zeros, layout, border, logo, 0)
  claim result <= 6 and (result != 0) == may_lose_a_face(on_zeros, layout.grid, span)
  claim if result != 0 {
    logo is not none
      and not has_blank_tile(
        on_zeros,
        layout.grid,
        span,
        repeated_byte(result, @tiles.format.pixel_size),
      )
  }

  proof zeros_lose_only_a_black_face(self, layout, border, logo, on_zeros)
  if logo is none or empty_cells.refusal(on_zeros, layout.grid, @span(border)) is none { return 0 }
  empty_cells.unused_background(on_zeros, layout.grid, @span(border))
}

// Draws the faces and any logo, and gives every other byte the value `background`.
fn Cube.drawn_sheet(self, layout: Layout, border: Size, logo: Logo?, background: u8) -> Image {
  proved require border <= @tiles.side
  proved require @has_place_for(logo, layout, border)
  claim @is_sheet(result, layout, border, logo, background)

  span = @span(border)
  (width, height) = (length(layout.grid.columns, span), length(layout.grid.rows, span))
  var patches = List<Patch>()
  for tile, cell in layout.grid.cells {
    invariant every patch in patches { patch.fits(@tiles.format.pixel_size, width, height) }

    invariant every i in 0..tile {
      covers_square(
        patches,
        layout.grid.cells[i].column * span,
        layout.grid.cells[i].row * span,
        span,
      )
    }

    proof { mul_monotonic(cell.column + 1, layout.grid.columns, span) }

    placement = layout.arrangement.placements[tile]
    more = @patches(placement, border, cell.column * span, cell.row * span)

    patches.append(more)
  }

  var sheet = Image.filled(@tiles.format, width, height, background)
  spec blank = sheet
  sheet.draw(patches)
  proof draws_sheet(self, layout, border, patches, background, blank, sheet)
  if logo is some(given) {
    spec plain = sheet
    proof logo_is_apart(given, layout, @tiles.format, span)
    patch = given.patch(span)
    sheet.draw([patch])
    proof draws_logo(self, layout, border, given, patch, background, plain, sheet)
  }

  sheet
}

// Whether there's no logo, or one that can be used.
pub spec fn Cube.has_place_for(self, logo: Logo?, layout: Layout, border: Int) -> Bool {
  if logo is some(given) {
    given.suits(layout.grid, @tiles.format, @tiles.side + 2 * border)
  }
}

// Each tile is in its cell, any logo is in its place, and every other byte is the background. That
// one's label is `shade`, which callers' claims may use.
pub spec fn Cube.is_sheet(
  self,
  sheet: Image,
  layout: Layout,
  border: Int,
  logo: Logo?,
  shade: u8,
) -> Bool {
  span = @tiles.side + 2 * border
  @has_tiles(sheet, layout, border)
    and (if logo is some(given) { given.is_at(sheet, given.left(span), given.top(span)) })
    and every y in 0..sheet.height {
      every x in 0..sheet.width {
        is_in_a_tile(layout.grid, span, x, y)
          or (logo is some(given) and given.covers(span, x, y))
          or sheet.color(x, y) == repeated_byte(shade, @tiles.format.pixel_size)
      }
    }
}

// The sheet has the layout's shape, and each tile is in its cell.
pub spec fn Cube.has_tiles(self, sheet: Image, layout: Layout, border: Int) -> Bool {
  (grid, span) = (layout.grid, @tiles.side + 2 * border)
  sheet.has_shape(@tiles.format, grid.columns * span, grid.rows * span)
    and (every tile, cell in grid.cells {
      @has_face(
        sheet,
        cell.column * span,
        cell.row * span,
        layout.arrangement.placements[tile],
        border,
      )
    })
}

// Whether a picture has a placed face, with its first pixel at (left, top).
pub spec fn Cube.has_face(
  self,
  image: Image,
  left: Int,
  top: Int,
  placement: Placement,
  border: Int,
) -> Bool {
  span = @tiles.side + 2 * border
  every y in 0..span {
    every x in 0..span {
      image.color(left + x, top + y) == @placed(placement, border, x, y)
    }
  }
}

// Returns six pictures, in the arrangement's order.
pub fn Cube.to_images(self, arrangement: Arrangement, border: Size = 0) -> List<Image>
    fails Problem {
  claim succeeds == (border <= @tiles.side)
  claim if succeeds {
    result.size == 6
      and every tile, image in result { @is_face(image, arrangement.placements[tile], border) }
  }

  @check_border(border)
  parallel.map(arrangement.placements, placement => @drawn(placement, border))
}

// Returns one face.
pub fn Cube.to_image(self, placement: Placement, border: Size = 0) -> Image fails Problem {
  claim succeeds == (border <= @tiles.side)
  claim if succeeds { @is_face(result, placement, border) }

  @check_border(border)
  @drawn(placement, border)
}

fn Cube.drawn(self, placement: Placement, border: Size) -> Image {
  proved require border <= @tiles.side
  claim @is_face(result, placement, border)

  span = @span(border)
  patches = @patches(placement, border, 0, 0)
  var image = Image.blank(@tiles.format, span, span)
  image.draw(patches)
  prove every y in 0..span {
    every x in 0..span { image.color(x, y) == @placed(placement, border, x, y) }
  }

  image
}

pub spec fn Cube.is_face(self, image: Image, placement: Placement, border: Int) -> Bool {
  span = @tiles.side + 2 * border
  image.has_shape(@tiles.format, span, span) and @has_face(image, 0, 0, placement, border)
}

// Returns the mean difference between the channels of pixels that touch across a seam. If the
// arrangement is right, it's about the same as for neighboring pixels inside a face.
pub fn Cube.mismatch(self) -> F64 {
  spec channels = @tiles.format.pixel_size / @tiles.format.channel_size
  claim identical(result, F64(mismatch_of(@tiles, @arrangement)) / F64(12 * @tiles.side * channels))

  mismatches = Mismatches.of(@tiles)
  proof measures_arrangement(mismatches, @tiles, @arrangement)
  pixel_channels = @tiles.format.pixel_size / @tiles.format.channel_size
  F64(mismatches.total(choices_of(@arrangement))) / F64(seams.size * @tiles.side * pixel_channels)
}

// A wider border would run off the far side of the adjoining face.
fn Cube.check_border(self, border: Size) fails Problem {
  if border > @tiles.side { fail Problem.border_too_wide(border, @tiles.side) }
}

// Returns the width of a face with its borders.
fn Cube.span(self, border: Size) -> Size {
  require border <= @tiles.side

  @tiles.side + 2 * border
}

// Returns the length of a row of cells.
fn length(cells: Size, span: Size) -> Size {
  Size.of(i128(cells) * span) else panic("{cells} cells of {span} pixels don't fit in memory")
}

// Returns the nine pieces of a bordered face whose corner is at column `left` and row `top`.
fn Cube.patches(self, placement: Placement, border: Size, left: Size, top: Size) -> List<Patch> {
  spec span = @tiles.side + 2 * border
  proved require border <= @tiles.side, max(left, top) + span <= 1 << 56
  claim every patch in result { @draws(patch, placement, border, left, top) }
  claim covers_square(result, left, top, span)

  upright = @upright()
  var patches = List<Patch>()
  for row in 0..3 {
    for column in 0..3 {
      invariant patches.size == 3 * row + column
      invariant every patch in patches { @draws(patch, placement, border, left, top) }
      invariant every i, patch in patches {
        is_piece(patch, i % 3, i / 3, @tiles.side, border, left, top)
      }

      patches.push(@patch(upright, placement, border, left, top, column, row))
    }
  }

  proof pieces_cover(patches, @tiles.side, border, left, top)
  patches
}

fn Cube.patch(
  self,
  upright: Upright,
  placement: Placement,
  border: Size,
  left: Size,
  top: Size,
  column: Int,
  row: Int,
) -> Patch {
  require 0 <= column < 3, 0 <= row < 3
  proved require @has_faces(upright),
    border <= @tiles.side,
    max(left, top) + @tiles.side + 2 * border <= 1 << 56
  claim @draws(result, placement, border, left, top)
  claim is_piece(result, column, row, @tiles.side, border, left, top)

  // The pieces trade places as the pixels of a 3 by 3 picture would.
  (from_column, from_row) = placement.orientation.source(column, row, 3, 3)
  piece = upright.piece(placement.face, from_column, from_row, border)
  source = piece.oriented(placement.orientation)
  starts = [0, border, border + @tiles.side]
  patch = Patch { source, left: left + starts[column], top: top + starts[row] }
  prove is_piece(patch, column, row, @tiles.side, border, left, top)

  prove every y in patch.top..patch.top + source.height {
    every x in patch.left..patch.left + source.width {
      patch.color(x, y) == @placed(placement, border, x - left, y - top)
    }
  } by {
    (u, v) =
      placement.orientation.came_from(x - patch.left, y - patch.top, piece.width, piece.height)
    spot = Spot {
      face: placement.face,
      x: piece_start(from_column, @tiles.side, border) + u,
      y: piece_start(from_row, @tiles.side, border) + v,
    }

    pieces_turn(
      placement.orientation,
      @tiles.side,
      border,
      column,
      row,
      x - patch.left,
      y - patch.top,
    )
    prove patch.color(x, y) == piece.pixel(u, v)
    prove piece.pixel(u, v) == upright.color(spot.shown(@tiles.side))
    borders_adjoin(spot, @tiles.side)
    prove upright.color(spot.shown(@tiles.side)) == @color(spot.shown(@tiles.side))
    unfold @placed(placement, border, x - left, y - top)
  }

  patch
}

fn Cube.upright(self) -> Upright {
  claim @has_faces(result)

  var faces = [@tiles.window(0); 6]
  for i, face in Face.all {
    invariant every j in 0..i { @is_upright(faces[j], Face.all[j]) }

    faces[i] = @upright_face(face)
  }

  Upright { side: @tiles.side, faces }
}

fn Cube.upright_face(self, face: Face) -> Window {
  claim @is_upright(result, face)

  Choice { tile, orientation } = Choice.of(@arrangement, face)
  @tiles.window(tile).oriented(orientation.inverse())
}
