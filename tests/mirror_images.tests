// Edges can't tell a panorama from its mirror image, so only a given orientation can.

import cubefaces { Arrangement, Clues, Cube, Orientation, Placement, Tiles, infer }
import random
import ./batches { any_batch, any_clues }
import ./scenes { Scene, clues, plain, surveyed, tiles_of }

const mixed = Clues { ..clues, may_mix_mirrors: true }

fn front_mirrored() -> Arrangement {
  Arrangement.parse("right left top bottom front:mirrored back")
}

// The mirror image of `front_mirrored()`.
fn rest_mirrored() -> Arrangement {
  Arrangement.parse("left:mirrored right:mirrored top:mirrored bottom:mirrored front back:mirrored")
}

// Whether each tile's candidates are just its placements in two arrangements.
fn are_either(candidates: [List<Placement>], a: Arrangement, b: Arrangement) -> Bool {
  candidates.map(each => Set.of(each))
    == List.filled_by(6, tile => Set.of([a.placements[tile], b.placements[tile]]))
}

test "with mirrors mixed, a mirrored front is as good as the whole panorama's mirror image" {
  (truth, image) = (front_mirrored(), rest_mirrored())
  answer = infer(tiles_of(Scene.front_mirrored.strip()), mixed)
  :ambiguous(doubt) = answer else panic("a mirror image was guessed")
  expect doubt.count == 2 and doubt.best == image and are_either(doubt.candidates, truth, image)
  expect doubt.uncertain_tiles() == [0, 1, 2, 3, 4, 5]
}

test "with mirrors mixed, a survey can't tell a mirrored front from its mirror image" {
  (truth, image) = (front_mirrored(), rest_mirrored())
  findings = surveyed(List.filled(3, Scene.front_mirrored), mixed).ask()
  expect findings.verdict == :ambiguous and findings.count == 2
  expect findings.best == image and are_either(findings.candidates, truth, image)
  expect findings.backers == 3 and findings.panoramas == 3
}

test "either orientation tells a panorama from its mirror image" {
  told = each(
    Clues { ..mixed, top_orientation: :upright },
    Clues { ..mixed, front_orientation: :mirrored },
  )
  expect infer(tiles_of(Scene.front_mirrored.strip()), told) == :found(front_mirrored())
}

test "with mirrors mixed, even a panorama that has none may be its mirror image" {
  image = Arrangement.parse(
    "left:mirrored right:mirrored top:mirrored bottom:mirrored front:mirrored back:mirrored"
  )

  strip = Scene.clear.strip()
  :ambiguous(doubt) = infer(tiles_of(strip), mixed) else panic("a mirror image was ruled out")
  expect doubt.count == 2 and doubt.best == plain() and are_either(doubt.candidates, plain(), image)
  expect infer(tiles_of(strip), clues) == :found(plain())
}

test "with mirrors mixed, it takes both orientations to settle a blank sky" {
  strip = Scene.blank_sky.strip()
  tiles = tiles_of(strip)
  expect infer(tiles, mixed) is :ambiguous(neither) and neither.count == 16

  front_given = Clues { ..mixed, front_orientation: :upright }
  expect infer(tiles, front_given) is :ambiguous(by_front)
    and by_front.count == 8
    and by_front.uncertain_tiles() == [2]
  expect infer(tiles, Clues { ..mixed, top_orientation: :upright }) is :ambiguous(by_top)
    and by_top.count == 2
    and by_top.uncertain_tiles() == [0, 1, 3, 4, 5]
  expect infer(tiles, Clues { ..front_given, top_orientation: :upright }) == :found(plain())
}

test "with mirrors mixed, a black frame's count includes the mirror images" {
  set_time_limit(120s)
  expect infer(tiles_of(Scene.black.strip()), mixed) is :ambiguous(doubt)
    and doubt.count == 6_291_456
}

// There are too many arrangements to try them all, so this tries each orientation of the front.
test "with mirrors mixed and no orientation, the ties are those of every front" (seed: u64) {
  set_time_limit(120s)
  var rng = random.new(seed)
  open = Clues { ..any_clues(edit rng, none, none), may_mix_mirrors: true, tolerance_percent: 0 }
  batch = any_batch(edit rng, 1)
  tiles = Tiles.from_images(batch[0])
  answers = Orientation.all.map(front_orientation => {
    (arrangement, count) = match infer(tiles, Clues { ..open, front_orientation }) {
      :found(only) => (only, 1)
      :ambiguous(doubt) => (doubt.best, doubt.count)
    }

    (Cube { tiles, arrangement }.mismatch(), count)
  })

  lowest = answers.map(answer => answer.0).min() else panic("no answers")
  :ambiguous(doubt) = infer(tiles, open) else panic("a mirror image was ruled out")
  expect doubt.count == answers.filter(answer => answer.0 == lowest).sum(answer => answer.1)
  expect Cube { tiles, arrangement: doubt.best }.mismatch() == lowest
  expect not doubt.best.placements[open.front].orientation.is_mirrored
}
