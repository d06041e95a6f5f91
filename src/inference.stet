// Works out an unknown arrangement, by finding the one whose seams match best.

part proofs/inference

import ./arrangement { Arrangement, Placement }
import ./candidates { are_in_doubt, tiles_in_doubt }
import ./choices { Choices }
import ./clues { Clues }
import ./distinct { are_distinct }
import ./problem { Problem }
import ./search { Search, agrees }
import ./tally { Tally, describes_what_it_counts }
import ./tiles { Tiles }

pub type Inference = found(Arrangement) | ambiguous(Ambiguity)

pub data Ambiguity {
  count: Int,                         // How many arrangements are equally good.
  best: Arrangement,                  // One with the lowest mismatch, which may well be wrong.
  candidates: List<List<Placement>>,  // For each tile, the placements that it has in any of them.
}

// Returns the tiles whose face or orientation is in doubt.
pub fn Ambiguity.uncertain_tiles(self) -> List<Int> {
  claim are_in_doubt(result, @candidates)

  tiles_in_doubt(@candidates)
}

// An arrangement is only found if it has no rival. Otherwise there really is one, and each tile's
// candidates are exactly the placements that the rivals give it, each listed once.
pub spec fn Inference.is_right(self, tiles: Tiles, clues: Clues) -> Bool {
  match self {
    :found(best) => clues.is_best(tiles, best) and every other: Arrangement {
      if clues.is_rival(tiles, best, other) { other == best }
    }
    :ambiguous(doubt) => clues.is_best(tiles, doubt.best)
      and doubt.count > 1
      and (any other: Arrangement {
        clues.is_rival(tiles, doubt.best, other) and other != doubt.best
      })
      and doubt.candidates.size == 6
      and (every placements in doubt.candidates { are_distinct(placements) })
      and every tile in 0..6 {
        every placement: Placement {
          doubt.candidates[tile].has(placement) == any other: Arrangement {
            clues.is_rival(tiles, doubt.best, other) and other.placements[tile] == placement
          }
        }
      }
  }
}

pub fn infer(tiles: Tiles, clues: Clues) -> Inference fails Problem {
  claim succeeds == (clues.front != clues.top)
  claim if succeeds { result.is_right(tiles, clues) }

  if clues.front == clues.top { fail Problem.front_is_top }
  search = Search.of(tiles, clues)
  rivals = search.rivals()
  proof counts_rivals(search, tiles, clues, rivals)
  if rivals.count == 1 { return :found(search.best) }
  :ambiguous(Ambiguity { count: rivals.count, best: search.best, candidates: rivals.candidates() })
}
