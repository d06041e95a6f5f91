// Lists the ways of storing each face that the clues allow.

part proofs/options

import ./arrangement { Arrangement, Tile }
import ./choices { Choice, Choices, choices_of, choices_put, has_distinct_tiles, number_of }
import ./clues { Clues }
import ./faces { Face }
import ./orientation { Orientation }

// What the clues allow. There's a list for each face, in the order of `Face.all`.
pub type Options { pub readonly by_face: List<List<Choice>> } where by_face.size == 6
  claim every options in @by_face { are_rising(options) }

pub fn Options.of(clues: Clues) -> Options {
  proved require clues.front != clues.top
  claim result.are_for(clues)

  Options { by_face: Face.all.map(face => options_for(clues, face)) }
}

// Returns every way of storing a face that the clues allow.
fn options_for(clues: Clues, face: Face) -> List<Choice> {
  proved require clues.front != clues.top
  claim are_options(clues, face, result) and are_rising(result)

  tiles: List<Tile> = match face {
    :front => [clues.front]
    :top => [clues.top]
    :right | :back | :left | :bottom => List<Tile>
      .filled_by(6, tile => tile)
      .filter(tile => tile != clues.front and tile != clues.top)
  }

  orientations = orientations_for(clues, face)
  var options = List<Choice>()
  prove every i in 0..tiles.size {
    every j in 0..i { tiles[j] < tiles[i] }
  }

  for i, tile in tiles {
    invariant are_rising(options)
    invariant every choice: Choice {
      options.has(choice) == (tiles[..i].has(choice.tile) and orientations.has(choice.orientation))
    }

    for j, orientation in orientations {
      invariant are_rising(options)
      invariant every choice: Choice {
        options.has(choice)
          == ((tiles[..i].has(choice.tile) and orientations.has(choice.orientation))
            or (choice.tile == tile and orientations[..j].has(choice.orientation)))
      }

      options.push(Choice { tile, orientation })
    }
  }

  options
}

fn orientations_for(clues: Clues, face: Face) -> List<Orientation> {
  claim every orientation: Orientation {
    result.has(orientation) == clues.allow_orientation(face, orientation)
  }

  claim every i in 0..result.size {
    every j in 0..i { Int(result[j]) < Int(result[i]) }
  }

  if face is :front and clues.front_orientation is some(given) { return [given] }
  if face is :top and clues.top_orientation is some(given) { return [given] }

  given = [clues.front_orientation, clues.top_orientation].filter_map(each => each)

  // A panorama's mirror image has the same seams. A tie goes to what's tried first, so it matters
  // that the mirrored orientations come last.
  if clues.may_mix_mirrors or given.any(known => known.is_mirrored) {
    return Orientation.all.list()
  }

  Orientation.all.filter(each => not each.is_mirrored)
}
