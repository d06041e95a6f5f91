// Words and lemmas for what a tally has counted.

part of tally

pub spec fn Tally.has(self, choices: Choices) -> Bool { @added.has(choices) }

pub spec fn Tally.has_seen(self, tile: Int, placement: Placement) -> Bool {
  0 <= tile < 6 and @seen[tile][Int(placement.face)][Int(placement.orientation)]
}

// Nothing was counted twice, and `seen` has just what was counted.
pub spec fn Tally.is_valid(self) -> Bool {
  opaque

  @count == @added.size and are_distinct(@added) and every tile in 0..6 {
    every placement: Placement {
      @has_seen(tile, placement) == any choices in @added { puts(choices, tile, placement) }
    }
  }
}
