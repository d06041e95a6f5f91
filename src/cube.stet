// A panorama whose faces are known, which can be written in any layout.

import parallel
import ./arrangement { Arrangement, Placement }
import ./borders { Upright }
import ./faces { Face }
import ./image { Image, Patch }
import ./layout { Layout }
import ./problem { Problem }
import ./seams { Choice, Mismatches, seams }
import ./tiles { Tiles }

pub data Cube { tiles: Tiles, arrangement: Arrangement }

// Reads a strip, a cross or any other sheet, without copying its pixels. `border` is the width of
// a border that each face already has, which is left out.
pub fn Cube.from_sheet(sheet: Image, layout: Layout, border: Size = 0) -> Cube fails Problem {
  Cube { tiles: Tiles.from_sheet(sheet, layout.grid, border), arrangement: layout.arrangement }
}

// Reads six separate faces in the same way.
pub fn Cube.from_images(images: [Image], arrangement: Arrangement, border: Size = 0) -> Cube
    fails Problem {
  Cube { tiles: Tiles.from_images(images, border), arrangement }
}

// Returns one picture with all of the faces. Its empty cells are zero, so black or transparent.
// Each face gets `border` more pixels on every side, which are copied from the faces around it.
pub fn Cube.to_sheet(self, layout: Layout, border: Size = 0) -> Image fails Problem {
  span = @span(border)
  var patches = List<Patch>()
  for tile, cell in layout.grid.cells {
    placement = layout.arrangement.placements[tile]
    patches.append(@patches(placement, border, cell.column * span, cell.row * span))
  }

  var sheet = Image.blank(@tiles.format, layout.grid.columns * span, layout.grid.rows * span)
  sheet.draw(patches)
  sheet
}

// Returns six pictures, in the arrangement's order.
pub fn Cube.to_images(self, arrangement: Arrangement, border: Size = 0) -> List<Image>
    fails Problem {
  parallel.map(arrangement.placements, placement => @to_image(placement, border))
}

// Returns one face.
pub fn Cube.to_image(self, placement: Placement, border: Size = 0) -> Image fails Problem {
  span = @span(border)
  var image = Image.blank(@tiles.format, span, span)
  image.draw(@patches(placement, border, 0, 0))
  image
}

// Returns the mean difference between the channels of pixels that touch across a seam. If the
// arrangement is right, it's about the same as for neighboring pixels inside a face.
pub fn Cube.mismatch(self) -> F64 {
  mismatches = Mismatches.of(@tiles)
  choices = @choices()
  channels = @tiles.format.pixel_size / @tiles.format.channel_size
  F64(seams.sum(seam => mismatches.along(seam, choices))) / F64(seams.size * @tiles.side * channels)
}

// Returns the width of a face with its borders.
fn Cube.span(self, border: Size) -> Size {
  // A wider border would run off the far side of the adjoining face.
  if border > @tiles.side { fail Problem.border_too_wide(border, @tiles.side) }
  @tiles.side + 2 * border
}

// Returns the nine pieces of a bordered face whose corner is at column `left` and row `top`.
fn Cube.patches(self, placement: Placement, border: Size, left: Size, top: Size) -> List<Patch> {
  upright = @upright()
  starts = [0, border, border + @tiles.side]
  var patches = List<Patch>()
  for row in 0..3 {
    for column in 0..3 {
      // The pieces trade places as the pixels of a 3 by 3 picture would.
      (from_column, from_row) = placement.orientation.source(column, row, 3, 3)
      piece = upright.piece(placement.face, from_column, from_row, border)
      source = piece.oriented(placement.orientation)
      patches.push(Patch { source, left: left + starts[column], top: top + starts[row] })
    }
  }

  patches
}

fn Cube.upright(self) -> Upright {
  var faces = [@tiles.window(0); 6]
  for face, choice in @choices() {
    faces[face] = @tiles.window(choice.tile).oriented(choice.orientation.inverse())
  }

  Upright { side: @tiles.side, faces }
}

// Returns where each face is stored, in the order of `Face.all`.
fn Cube.choices(self) -> List<Choice> {
  Face.all.map(face => {
    tile = @arrangement.tile_of(face)
    Choice { tile, orientation: @arrangement.placements[tile].orientation }
  })
}
