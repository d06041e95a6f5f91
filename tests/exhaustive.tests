// Compares inference with trying every arrangement, on tiny tiles where ties are common.

import cubefaces { Arrangement, Clues, Face, Image, Orientation, Placement, Tiles, infer }
import random
import ./pictures { painted, plainly_oriented }
import ./space { contacts }

// For each face, in the order of `Face.all`, its tile and orientation.
data Trial { picks: List<(Int, Orientation)>, mismatch: Int }

fn every_trial(images: [Image], clues: Clues, allowed: [Orientation]) -> List<Trial> {
  var lists: List<List<(Int, Orientation)>> = [[]]
  for face in Face.all {
    given = match face {
      :front => clues.front_orientation
      :top => clues.top_orientation
      else => none
    }

    var longer = List<List<(Int, Orientation)>>()
    for picks in lists {
      for tile in 0..6 {
        if (tile == clues.front) != (face == :front) or (tile == clues.top) != (face == :top) {
          continue
        }

        if picks.any(pick => pick.0 == tile) { continue }
        for orientation in allowed {
          if given is none or given == orientation { longer.push(picks + [(tile, orientation)]) }
        }
      }
    }

    lists = longer
  }

  restored =
    images.map(image => Orientation.all.map(each => plainly_oriented(image, each.inverse())))
  touching = contacts(2)
  lists.map(picks => Trial {
    picks,
    mismatch: touching.sum(contact => {
      (a, b) = (picks[Int(contact.a.0)], picks[Int(contact.b.0)])
      level = restored[a.0][Int(a.1)].bytes[contact.a.2 * 2 + contact.a.1]
      (Int(level) - restored[b.0][Int(b.1)].bytes[contact.b.2 * 2 + contact.b.1]).abs()
    }),
  })
}

fn arrangement_of(trial: Trial) -> Arrangement {
  var placements = List.filled(6, Placement { face: :front })
  for i, (tile, orientation) in trial.picks {
    placements[tile] = Placement { face: Face.all[i], orientation }
  }

  Arrangement(placements)
}

fn check(seed: u64, levels: Int, clues: Clues, allowed: [Orientation]) {
  var rng = random.new(seed)
  images = List.filled_by(6, _ => painted(:gray8, 2, 2, (_, _) => [u8(rng.below(levels))]))
  trials = every_trial(images, clues, allowed)
  lowest = trials.map(trial => trial.mismatch).min() else panic("no trials")
  good = trials.filter(trial => trial.mismatch - lowest <= lowest * clues.tolerance_percent / 100)
  arrangements = good.map(trial => arrangement_of(trial))
  match infer(Tiles.from_images(images), clues) {
    :found(only) => expect arrangements == [only]
    :ambiguous(doubt) => {
      expect doubt.count == good.size and good.size > 1
      expect good.any(trial => trial.mismatch == lowest and arrangement_of(trial) == doubt.best)
      for tile, candidates in doubt.candidates {
        expect Set.of(candidates) == Set.of(arrangements.map(each => each.placements[tile]))
      }
    }
  }
}

test "with both orientations given, the result is that of trying everything" (seed: u64) {
  set_time_limit(120s)
  var rng = random.new(seed)
  given = Orientation.all.chunk(rng.below(2), 4)
  front = rng.below(6)
  clues = Clues {
    front,
    top: (front + 1 + rng.below(5)) % 6,
    front_orientation: given[rng.below(4)],
    top_orientation: given[rng.below(4)],
    tolerance_percent: [u16(0), 0, 10, 40][rng.below(4)],
  }

  allowed = Orientation.all.first_items(if given[0].is_mirrored { 8 } else { 4 })
  check(seed, [2, 5, 256][rng.below(3)], clues, allowed)
}

test "with no orientation given, the result is that of trying everything" {
  set_time_limit(120s)
  check(1, each(3, 256), Clues { front: 5, top: 1 }, Orientation.all[..4])
}

test "with mirrors mixed, the result is that of trying everything" {
  set_time_limit(120s)
  top_orientation: Orientation = each(:turned_90, :mirrored_270)

  // If just one of the given orientations is mirrored, there's no need to say that they're mixed.
  clues = Clues {
    front: 2,
    top: 0,
    front_orientation: :turned_180,
    top_orientation,
    may_mix_mirrors: not top_orientation.is_mirrored,
  }

  check(2, 256, clues, Orientation.all)
}
