// Random clues and batches of tiny panoramas, in which ties are common.

import cubefaces { Clues, Image, Orientation, Survey, Tiles }
import random

// Returns clues with these orientations. Their tiles and their tolerance are random, and so is
// whether they mix mirrors.
pub fn any_clues(edit rng: random.Rng, front: Orientation?, top: Orientation?) -> Clues {
  tile = rng.below(6)
  Clues {
    front: tile,
    top: (tile + 1 + rng.below(5)) % 6,
    front_orientation: front,
    top_orientation: top,
    may_mix_mirrors: rng.below(4) == 0,
    tolerance_percent: [u16(0), 0, 10, 40][rng.below(4)],
  }
}

// Returns panoramas that are mostly touched-up copies of one, so that they partly agree.
pub fn any_batch(edit rng: random.Rng, count: Size) -> List<List<Image>> {
  levels = [2, 5, 256][rng.below(3)]
  usual = List.filled_by(24, _ => u8(rng.below(levels)))
  List.filled_by(count, _ => {
    var pixels = copy usual
    for _ in 0..[0, 2, 4, 24][rng.below(4)] { pixels[rng.below(24)] = u8(rng.below(levels)) }
    pixels.chunks(4).map(tile => Image(:gray8, 2, 2, tile))
  })
}

pub fn surveyed(batch: [List<Image>], clues: Clues) -> Survey {
  var survey = Survey(clues)
  for images in batch { survey.add(Tiles.from_images(images)) }
  survey
}
