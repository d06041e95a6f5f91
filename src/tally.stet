// Counts arrangements, and notes which placements they give each tile.

part proofs/tally

import ./arrangement { Arrangement, Placement }
import ./choices { Choice, Choices, arranged, choices_of, choices_put, has_distinct_tiles, puts }
import ./distinct { are_distinct, filter_is_distinct }
import ./faces { Face }
import ./orientation { Orientation }

// The arrangements that have been counted. `seen` is by tile, face and orientation.
pub data Tally {
  count: Int = 0,
  seen: [[[Bool; 8]; 6]; 6] = [[[false; 8]; 6]; 6],
  added: ProofOnly<List<Choices>> = proof_only([]),
}

pub fn Tally.add(edit self, choices: Choices) {
  claim @added == old @added + [choices]
  claim if (old self).is_valid() and not (old self).has(choices) { @is_valid() }
  claim every other: Choices { @has(other) == ((old self).has(other) or other == choices) }

  @count += 1
  @added = proof_only(@added + [choices])
  for face, choice in choices {
    invariant every tile in 0..6 {
      every other in 0..6 {
        every orientation: Orientation {
          @seen[tile][other][Int(orientation)]
            == (old @seen[tile][other][Int(orientation)]
              or (other < face and choices[other] == Choice { tile, orientation }))
        }
      }
    }

    @seen[choice.tile][face][Int(choice.orientation)] = true
  }
}

pub fn Tally.candidates(self) -> List<List<Placement>> {
  claim result.size == 6 and every tile in 0..6 {
    every placement: Placement { result[tile].has(placement) == @has_seen(tile, placement) }
  }

  claim every placements in result { are_distinct(placements) }

  prove every placement: Placement { every_placement.has(placement) }
  prove every seen in @seen {
    are_distinct(every_placement.filter(each => seen[Int(each.face)][Int(each.orientation)]))
  } by {
    filter_is_distinct(every_placement, each => seen[Int(each.face)][Int(each.orientation)])
  }

  @seen.map(seen => every_placement.filter(each => seen[Int(each.face)][Int(each.orientation)]))
}

const every_placement: List<Placement> =
  Face.all.flat_map(face => Orientation.all.map(orientation => Placement { face, orientation }))
