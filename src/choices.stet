// Says where each face is stored, which is how the searches build up an arrangement.

part proofs/choices

import ./arrangement { Arrangement, Placement, Tile, has_each_face_once }
import ./faces { Face }
import ./orientation { Orientation }
import ./tiles { Tiles }

// A guess at where a face is stored, and how.
pub data Choice { tile: Tile, orientation: Orientation }

// A choice for each face, in the order of `Face.all`. It's an arrangement by face, and not by tile.
pub type Choices = [Choice; 6]

// What `Choices` hold before any is made. Its values mean nothing.
pub const unchosen: Choices = [Choice { tile: 0, orientation: :upright }; 6]

pub fn Choice.of(arrangement: Arrangement, face: Face) -> Choice {
  tile = arrangement.tile_of(face)
  Choice { tile, orientation: arrangement.placements[tile].orientation }
}

// Returns where each face is stored, in the order of `Face.all`.
pub fn choices_of(arrangement: Arrangement) -> Choices {
  claim every face: Face { result[Int(face)] == Choice.of(arrangement, face) }

  var choices = unchosen
  for i, face in Face.all { choices[i] = Choice.of(arrangement, face) }
  choices
}

// Undoes `choices_of`.
pub fn arranged(choices: Choices) -> Arrangement {
  proved require has_distinct_tiles(choices, 6)
  claim choices_of(result) == choices

  var placements = [Placement { face: :front }; 6]
  for face, choice in choices {
    placements[choice.tile] = Placement { face: Face.all[face], orientation: choice.orientation }
  }

  arrangement = Arrangement(placements) catch _ { never }
  proof has_choices(arrangement, choices)
  arrangement
}

// The bytes of a pixel of the upright face, if the guess is right.
pub spec fn Choice.color(self, tiles: Tiles, x: Int, y: Int) -> [u8] {
  (column, row) = @orientation.inverse().came_from(x, y, tiles.side, tiles.side)
  tiles.color(@tile, column, row)
}

pub spec fn Choice.mirror_image(self) -> Choice {
  Choice { tile: @tile, orientation: Orientation.mirrored.then(@orientation) }
}
