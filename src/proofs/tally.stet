// Words and lemmas for what a tally has counted.

part of tally

pub spec fn Tally.has(self, choices: Choices) -> Bool { @added.has(choices) }

pub spec fn Tally.counts(self, arrangement: Arrangement) -> Bool { @has(choices_of(arrangement)) }

pub spec fn Tally.has_seen(self, tile: Int, placement: Placement) -> Bool {
  0 <= tile < 6 and @seen[tile][Int(placement.face)][Int(placement.orientation)]
}

// Nothing was counted twice, and `seen` has just what was counted.
pub spec fn Tally.is_valid(self) -> Bool {
  opaque

  @count == @added.size and are_distinct(@added) and every tile in 0..6 {
    every placement: Placement {
      @has_seen(tile, placement) == any choices in @added { puts(choices, tile, placement) }
    }
  }
}

// The count is 1 just when nothing else was counted, and the placements that were seen are exactly
// those of what was counted. Inference and surveys both rest on this.
pub proof fn describes_what_it_counts(tally: Tally, best: Arrangement) {
  require tally.is_valid(), tally.counts(best)
  require every whole: Choices {
    if tally.has(whole) { has_distinct_tiles(whole, 6) }
  }

  claim tally.count >= 1
  claim (tally.count > 1) == any other: Arrangement { tally.counts(other) and other != best }
  claim every tile in 0..6 {
    every placement: Placement {
      tally.has_seen(tile, placement)
        == any other: Arrangement { tally.counts(other) and other.placements[tile] == placement }
    }
  } by {
    sees_placement(tally, tile, placement)
  }

  unfold tally.is_valid()
  if tally.count > 1 {
    choices = if tally.added[0] == choices_of(best) { tally.added[1] } else { tally.added[0] }
    prove tally.has(choices)
    other = arranged(choices)
    prove tally.counts(other) and other != best
  } else {
    prove every other: Arrangement {
      if tally.counts(other) { other == best }
    } by {
      choices_put(best)
      choices_put(other)
    }
  }
}

proof fn sees_placement(tally: Tally, tile: Int, placement: Placement) {
  require tally.is_valid(), 0 <= tile < 6
  require every whole: Choices {
    if tally.has(whole) { has_distinct_tiles(whole, 6) }
  }

  claim tally.has_seen(tile, placement)
    == any other: Arrangement { tally.counts(other) and other.placements[tile] == placement }

  unfold tally.is_valid()
  if tally.added.first_where(each => puts(each, tile, placement)) is some(choices) {
    prove tally.has(choices)
    other = arranged(choices)
    choices_put(other)
    prove tally.counts(other) and other.placements[tile] == placement
  } else {
    prove every other: Arrangement {
      if tally.counts(other) { other.placements[tile] != placement }
    } by {
      choices_put(other)
    }
  }
}
