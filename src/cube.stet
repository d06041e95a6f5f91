// A panorama whose faces are known, which can be written in any layout.

import ./arrangement { Arrangement, Placement }
import ./faces { Face }
import ./image { Image }
import ./layout { Layout }
import ./problem { Problem }
import ./tiles { Tiles }
import ./window { Window }

pub data Cube { tiles: Tiles, arrangement: Arrangement }

// Reads a strip, a cross or any other sheet, without copying its pixels.
pub fn Cube.from_sheet(sheet: Image, layout: Layout) -> Cube fails Problem {
  Cube { tiles: Tiles.from_sheet(sheet, layout.grid), arrangement: layout.arrangement }
}

// Reads six separate faces, without copying their pixels.
pub fn Cube.from_images(images: [Image], arrangement: Arrangement) -> Cube fails Problem {
  Cube { tiles: Tiles.from_images(images), arrangement }
}

// Returns one picture with all of the faces. Its empty cells are zero, so black or transparent.
pub fn Cube.to_sheet(self, layout: Layout) -> Image {
  side = @tiles.side
  var sheet = Image.blank(@tiles.format, layout.grid.columns * side, layout.grid.rows * side)
  for tile, cell in layout.grid.cells {
    sheet.draw(@placed(layout.arrangement.placements[tile]), cell.column * side, cell.row * side)
  }

  sheet
}

// Returns six pictures, in the arrangement's order.
pub fn Cube.to_images(self, arrangement: Arrangement) -> List<Image> {
  arrangement.placements.map(placement => @to_image(placement))
}

// Returns one face.
pub fn Cube.to_image(self, placement: Placement) -> Image {
  var image = Image.blank(@tiles.format, @tiles.side, @tiles.side)
  image.draw(@placed(placement), 0, 0)
  image
}

fn Cube.placed(self, placement: Placement) -> Window {
  @upright(placement.face).oriented(placement.orientation)
}

fn Cube.upright(self, face: Face) -> Window {
  tile = @arrangement.tile_of(face)
  @tiles.window(tile).oriented(@arrangement.placements[tile].orientation.inverse())
}
