// A tile's candidates are the placements that it has in any of the arrangements that are left.

import ./arrangement { Placement }

// Whether these are exactly the tiles that have more than one candidate.
pub spec fn are_in_doubt(tiles: [Int], candidates: [List<Placement>]) -> Bool {
  every tile: Int {
    tiles.has(tile) == (0 <= tile < candidates.size and candidates[tile].size > 1)
  }
}

pub fn tiles_in_doubt(candidates: [List<Placement>]) -> List<Int> {
  claim are_in_doubt(result, candidates)

  var uncertain = List<Int>()
  for tile, placements in candidates {
    if placements.size > 1 { uncertain.push(tile) }
  }

  uncertain
}
