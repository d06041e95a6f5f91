// Compares inference and surveys with trying everything, on tiny tiles where ties are common.

import cubefaces { Arrangement, Clues, Face, Image, Orientation, Placement, Tiles, infer }
import random
import ./batches { any_batch, any_clues, surveyed }
import ./pictures { painted, plainly_oriented }
import ./space { contacts }

// For each face, in the order of `Face.all`, its tile and orientation.
data Trial { picks: List<(Int, Orientation)>, mismatch: Int }

fn every_trial(images: [Image], clues: Clues, allowed: [Orientation]) -> List<Trial> {
  var lists: List<List<(Int, Orientation)>> = [[]]
  for face in Face.all {
    given = match face {
      :front => clues.front_orientation
      :top => clues.top_orientation
      else => none
    }

    var longer = List<List<(Int, Orientation)>>()
    for picks in lists {
      for tile in 0..6 {
        if (tile == clues.front) != (face == :front) or (tile == clues.top) != (face == :top) {
          continue
        }

        if picks.any(pick => pick.0 == tile) { continue }
        for orientation in allowed {
          if given is none or given == orientation { longer.push(picks + [(tile, orientation)]) }
        }
      }
    }

    lists = longer
  }

  restored =
    images.map(image => Orientation.all.map(each => plainly_oriented(image, each.inverse())))
  touching = contacts(2)
  lists.map(picks => Trial {
    picks,
    mismatch: touching.sum(contact => {
      (a, b) = (picks[Int(contact.a.0)], picks[Int(contact.b.0)])
      level = restored[a.0][Int(a.1)].bytes[contact.a.2 * 2 + contact.a.1]
      (Int(level) - restored[b.0][Int(b.1)].bytes[contact.b.2 * 2 + contact.b.1]).abs()
    }),
  })
}

fn arrangement_of(trial: Trial) -> Arrangement {
  var placements = List.filled(6, Placement { face: :front })
  for i, (tile, orientation) in trial.picks {
    placements[tile] = Placement { face: Face.all[i], orientation }
  }

  Arrangement(placements)
}

fn check(seed: u64, levels: Int, clues: Clues, allowed: [Orientation]) {
  var rng = random.new(seed)
  images = List.filled_by(6, _ => painted(:gray8, 2, 2, (_, _) => [u8(rng.below(levels))]))
  trials = every_trial(images, clues, allowed)
  lowest = trials.map(trial => trial.mismatch).min() else panic("no trials")
  good = trials.filter(trial => trial.mismatch - lowest <= lowest * clues.tolerance_percent / 100)
  arrangements = good.map(trial => arrangement_of(trial))
  match infer(Tiles.from_images(images), clues) {
    :found(only) => expect arrangements == [only]
    :ambiguous(doubt) => {
      expect doubt.count == good.size and good.size > 1
      expect good.any(trial => trial.mismatch == lowest and arrangement_of(trial) == doubt.best)
      for tile, candidates in doubt.candidates {
        expect Set.of(candidates) == Set.of(arrangements.map(each => each.placements[tile]))
      }
    }
  }
}

test "with both orientations given, inference's answer is that of trying everything" (seed: u64) {
  set_time_limit(120s)
  var rng = random.new(seed)
  given = Orientation.all.chunk(rng.below(2), 4)
  (front, top) = (given[rng.below(4)], given[rng.below(4)])
  clues = Clues { ..any_clues(edit rng, front, top), may_mix_mirrors: false }
  allowed = Orientation.all.first_items(if given[0].is_mirrored { 8 } else { 4 })
  check(seed, [2, 5, 256][rng.below(3)], clues, allowed)
}

test "with no orientation given, inference's answer is that of trying everything" {
  set_time_limit(120s)
  check(1, each(3, 256), Clues { front: 5, top: 1 }, Orientation.all[..4])
}

test "with mirrors mixed, inference's answer is that of trying everything" {
  set_time_limit(120s)
  top_orientation: Orientation = each(:turned_90, :mirrored_270)

  // If just one of the given orientations is mirrored, there's no need to say that they're mixed.
  clues = Clues {
    front: 2,
    top: 0,
    front_orientation: :turned_180,
    top_orientation,
    may_mix_mirrors: not top_orientation.is_mirrored,
  }

  check(2, 256, clues, Orientation.all)
}

// Which panoramas back an arrangement, and in how many it has the lowest mismatch.
data Votes { backers: List<Int> = [], lowest_in: Int = 0 }

fn check_survey(batch: [List<Image>], clues: Clues, allowed: [Orientation], leads: [Int]) {
  trials = batch.map(images => every_trial(images, clues, allowed))
  var votes = List.filled(trials[0].size, Votes {})
  for number, own in trials {
    lowest = own.map(trial => trial.mismatch).min() else panic("no trials")
    for i, trial in own {
      excess = trial.mismatch - lowest
      if excess <= lowest * clues.tolerance_percent / 100 { votes[i].backers.push(number) }
      if excess == 0 { votes[i].lowest_in += 1 }
    }
  }

  arrangements = trials[0].map(trial => arrangement_of(trial))
  most = votes.map(each => each.backers.size).max() else panic("no trials")
  voters = List
    .filled_by(batch.size, number => number)
    .filter(number => votes.any(each => not each.backers.has(number)))
  has_majority =
    votes.any(each => 2 * voters.count(number => each.backers.has(number)) > voters.size)
  survey = surveyed(batch, clues)
  for lead in leads {
    findings = survey.ask(lead)
    guess = votes[arrangements.find(findings.best) else panic("the clues rule out the best guess")]
    expect guess.backers.size == most and findings.backers == most
    expect votes.all(each => each.backers.size < most or each.lowest_in <= guess.lowest_in)
    expect findings.panoramas == batch.size
    expect findings.dissenters
      == List.filled_by(batch.size, number => number).filter(each => not guess.backers.has(each))

    var contenders = List<Arrangement>()
    for i, arrangement in arrangements {
      if most - votes[i].backers.size < lead { contenders.push(arrangement) }
    }

    expect findings.count == contenders.size
    for tile in 0..6 {
      placements = Set.of(contenders.map(each => each.placements[tile]))
      expect Set.of(findings.candidates[tile]) == placements
      expect findings.candidates[tile].size == placements.size
      expect findings.uncertain_tiles().has(tile) == (placements.size > 1)
    }

    expect findings.abstainers == batch.size - voters.size
    expect (findings.verdict == :split) == (voters.size > 0 and not has_majority)
    expect (findings.verdict == :found) == (has_majority and contenders == [findings.best])
  }
}

test "a survey's findings are those of trying everything" (seed: u64) {
  set_time_limit(120s)
  var rng = random.new(seed)
  (front, top) = (Orientation.all[rng.below(4)], Orientation.all[rng.below(4)])
  clues = Clues { ..any_clues(edit rng, front, top), may_mix_mirrors: false }
  count = 1 + rng.below(5)
  check_survey(any_batch(edit rng, count), clues, Orientation.all[..4], [1, 2, 3, 6])
}

// Faint pictures and a wide tolerance make panoramas that only just abstain, or only just don't.
test "the panoramas that abstain are those found by trying everything" (seed: u64) {
  set_time_limit(120s)
  var rng = random.new(seed)
  clues = Clues {
    front: 4,
    top: 2,
    front_orientation: :upright,
    top_orientation: :upright,
    tolerance_percent: [u16(0), 100, 200, 400][rng.below(4)],
  }

  batch = List.filled_by(3, _ => {
    var pixels = List.filled(24, u8(0))
    for _ in 0..rng.below(12) { pixels[rng.below(24)] = 1 }
    pixels.chunks(4).map(tile => Image(:gray8, 2, 2, tile))
  })

  check_survey(batch, clues, Orientation.all[..4], [1, 2])
}

test "with mirrors mixed, a survey's findings are those of trying everything" {
  set_time_limit(120s)
  var rng = random.new(3)
  clues = Clues { front: 2, top: 0, front_orientation: :turned_180, top_orientation: :mirrored_270 }
  check_survey(any_batch(edit rng, 3), clues, Orientation.all, [1, 2, 4])
}
