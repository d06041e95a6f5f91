// Says which face each of six tiles holds, and how it's turned.

import ./faces { Face }
import ./orientation { Orientation }
import ./problem { Problem }

// A tile is one stored square. They're numbered in a sheet's reading order, or in a list's order.
pub type Tile = Int where 0 <= it < 6

pub data Placement { face: Face, orientation: Orientation = :upright }

pub type Arrangement { pub readonly placements: [Placement; 6] }
  claim every face: Face {
    any tile in 0..6 { @placements[tile].face == face }
  }

// Takes a placement for each tile, in order.
pub fn Arrangement.new(placements: [Placement]) -> Arrangement fails Problem {
  claim succeeds
    == (placements.size == 6 and every face: Face { placements.any(each => each.face == face) })
  claim if succeeds { result.placements == placements }

  [a, b, c, d, e, f] = placements else fail Problem.wrong_face_count(placements.size)
  for face in Face.all {
    if not placements.any(each => each.face == face) { fail Problem.missing_face(face) }
  }

  Arrangement { placements: [a, b, c, d, e, f] }
}

// Reads six words, as in "right left top:turned_90 bottom front back:mirrored".
pub fn Arrangement.parse(text: Str) -> Arrangement fails Problem {
  Arrangement(text.words().map(word => parse_placement(word)))
}

pub fn parse_placement(word: Str) -> Placement fails Problem {
  (face, orientation) = word.cut(':')
  Placement {
    face: Face.from_name(face) else fail Problem.unknown_word(word),
    orientation: Orientation.from_name(orientation else "upright")
      else fail Problem.unknown_word(word),
  }
}

// Returns the tile that holds a face.
pub fn Arrangement.tile_of(self, face: Face) -> Tile {
  claim @placements[result].face == face

  @placements.find_where(each => each.face == face) else never
}

// No face is in two tiles.
pub proof fn has_each_face_once(arrangement: Arrangement, tile: Tile) {
  claim arrangement.tile_of(arrangement.placements[tile].face) == tile

  faces = arrangement.placements.map(each => each.face)
  prove faces.has(:front) and faces.has(:right) and faces.has(:back)
  prove faces.has(:left) and faces.has(:top) and faces.has(:bottom)
}

// The arrangement that reads the same tiles as the whole panorama's mirror image. The front and the
// top keep their tiles, the left and the right change places, and each face is mirrored.
pub spec fn Arrangement.mirror_image(self) -> Arrangement {
  opaque

  claim every tile in 0..6 { result.placements[tile] == @placements[tile].mirror_image() }

  images = @placements.map(placement => placement.mirror_image())
  Arrangement { placements: [images[0], images[1], images[2], images[3], images[4], images[5]] }
}

pub spec fn Placement.mirror_image(self) -> Placement {
  Placement { face: @face.mirror_image(), orientation: Orientation.mirrored.then(@orientation) }
}

pub Arrangement is Equal

pub Arrangement is Shown {
  fn text(self) -> Text { @placements.map(each => "{each}").join(" ") }
}

pub Placement is Shown {
  fn text(self) -> Text {
    if @orientation is :upright { @face.name } else { "{@face.name}:{@orientation.name}" }
  }
}
