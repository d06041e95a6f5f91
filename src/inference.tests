// Compares the search with a plain one, down to which of several ties is called the best.

import random
import /tests/batches { any_clues }
import ./choices { Choice, arranged, unchosen }
import ./image { Image }
import ./options { Options }
import ./orientation { Orientation }
import ./search { Solution }
import ./seams { Mismatches, seams }

data PlainSearch {
  mismatches: Mismatches,
  clues: Clues,
  best: Solution? = none,
  tally: Tally = Tally {},
}

fn PlainSearch.extend(
  edit self,
  options: [List<Choice>],
  edit choices: Choices,
  placed: Size,
  mismatch: Int,
) {
  if @best is some(best)
      and mismatch * 100 > best.mismatch * (100 + Int(@clues.tolerance_percent)) {
    return
  }

  if placed == 6 {
    if @best is not some(best) or mismatch < best.mismatch {
      @best = Solution { choices, mismatch }
    }

    return @tally.add(choices)
  }

  for option in options[placed] {
    if choices[..placed].any(earlier => earlier.tile == option.tile) { continue }
    choices[placed] = option
    var total = mismatch
    for seam in seams {
      if Int(seam.face) == placed { total += @mismatches.along(seam, choices) }
    }

    @extend(options, edit choices, placed + 1, total)
  }
}

fn plain_infer(tiles: Tiles, clues: Clues) -> Inference {
  options = Options.of(clues).by_face
  var search = PlainSearch { mismatches: Mismatches.of(tiles), clues }
  var choices = unchosen
  for _ in 0..2 {
    search.tally = Tally {}
    search.extend(options, edit choices, 0, 0)
  }

  best = arranged((search.best else panic("the clues always allow an arrangement")).choices)
  if search.tally.count == 1 { return :found(best) }
  :ambiguous(Ambiguity { count: search.tally.count, best, candidates: search.tally.candidates() })
}

test "inference gives the answer of a plain search" (
  seed: u64,
  front_orientation: Orientation?,
  top_orientation: Orientation?,
) {
  set_time_limit(120s)
  var rng = random.new(seed)
  (side, levels) = (1 + rng.below(3), [2, 5, 256][rng.below(3)])
  images = List.filled_by(
    6,
    _ => Image(:gray8, side, side, List.filled_by(side * side, _ => u8(rng.below(levels)))),
  )
  clues = Clues {
    ..any_clues(edit rng, front_orientation, top_orientation),
    may_mix_mirrors: front_orientation is not none
      and top_orientation is not none
      and rng.below(2) == 0,
    tolerance_percent: [u16(0), 10, 40, 65_535][rng.below(4)],
  }

  tiles = Tiles.from_images(images)
  expect infer(tiles, clues) == plain_infer(tiles, clues)
}
