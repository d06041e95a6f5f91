// Tries the rules that compare one survey with another, or with inference, on random batches.

import cubefaces { Clues, Findings, Image, Orientation, Tiles, infer }
import random
import ./batches { any_batch, any_clues, surveyed }

test "the order of adding changes only the dissenters' numbers" (
  seed: u64,
  front: Orientation?,
  top: Orientation?,
) {
  set_time_limit(120s)
  var rng = random.new(seed)
  clues = any_clues(edit rng, front, top)
  (count, lead) = (2 + rng.below(4), 1 + rng.below(2))
  batch = any_batch(edit rng, count)
  var order = List.filled_by(count, number => number)
  rng.shuffle(edit order)

  shuffled = surveyed(order.map(number => batch[number]), clues).ask(lead)
  dissenters = shuffled.dissenters.map(number => order[number]).sorted()
  expect surveyed(batch, clues).ask(lead) == Findings { ..shuffled, dissenters }
}

test "flat frames change neither the verdict nor the contenders, wherever they're added" (
  seed: u64,
  level: u8,
) {
  set_time_limit(120s)
  var rng = random.new(seed)
  (front, top) = (Orientation.all[rng.below(4)], Orientation.all[rng.below(4)])
  clues = Clues { ..any_clues(edit rng, front, top), may_mix_mirrors: false }
  (count, lead) = (1 + rng.below(5), 1 + rng.below(2))
  var batch = any_batch(edit rng, count)
  before = surveyed(batch, clues).ask(lead)
  for added in 1..=4 {
    batch.insert(rng.below(batch.size + 1), List.filled(6, Image(:gray8, 1, 1, [level])))
    after = surveyed(batch, clues).ask(lead)
    expect after.verdict == before.verdict and after.abstainers == before.abstainers + added
    expect after.count == before.count and after.candidates == before.candidates
  }
}

test "with a lead of 1, a survey of one panorama says what inference does" (
  seed: u64,
  front: Orientation?,
  top: Orientation?,
) {
  set_time_limit(120s)
  var rng = random.new(seed)
  clues = any_clues(edit rng, front, top)
  batch = any_batch(edit rng, 1)
  findings = surveyed(batch, clues).ask(lead: 1)
  match infer(Tiles.from_images(batch[0]), clues) {
    :found(only) => {
      expect findings.verdict == :found and findings.best == only and findings.count == 1
      for tile, placement in only.placements { expect findings.candidates[tile] == [placement] }
    }
    :ambiguous(doubt) => {
      expect findings.verdict == :ambiguous and findings.count == doubt.count
      expect findings.candidates == doubt.candidates
    }
  }
}
