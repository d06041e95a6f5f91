import cubefaces {
  Arrangement, Clues, Cube, Face, Format, Image, Orientation, Placement, Tiles, infer,
}
import random
import ./pictures { any_arrangement, in_order, noisy_faces, painted, plainly_arranged }
import ./space { center }

const turns: [Orientation; 4] = [:upright, :turned_90, :turned_180, :turned_270]
const mirrors: [Orientation; 4] = [:mirrored, :mirrored_90, :mirrored_180, :mirrored_270]

// Paints smooth waves around the viewer, with flat gray above `skyline`, where the top is at 1.
// Then it adds up to `grain` levels of noise.
fn landscape(format: Format, skyline: F64, grain: Int, seed: u64) -> List<Image> {
  side = 32
  var rng = random.new(seed)
  Face.all.map(face => painted(format, side, side, (column, row) => {
    point = center(face, side, column, row).map(each => F64(each) / F64(side))
    List
      .filled_by(format.pixel_size / format.channel_size, channel => {
        wave = (2.1 * point[0] + 1.3 * point[1] + 0.7 * point[2] + F64(channel) + 0.4).sin()
        level = if point[1] > skyline { 200 } else { (125.0 + 100.0 * wave).to_int_clamped(0, 255) }
        u8(level + rng.below(grain + 1))
      })
      .flat_map(level => if format.channel_size == 2 {
        [u8(rng.below(256)), level]
      } else {
        [level]
      })
  }))
}

fn clues_for(arrangement: Arrangement) -> Clues {
  Clues { front: arrangement.tile_of(:front), top: arrangement.tile_of(:top) }
}

fn orientation_of(arrangement: Arrangement, face: Face) -> Orientation {
  arrangement.placements[arrangement.tile_of(face)].orientation
}

test "shuffled and turned faces are put right, through noise" (format: Format, seed: u64) {
  truth = any_arrangement(seed, turns)
  stored = plainly_arranged(landscape(format, 2.0, 4, seed), truth)
  expect infer(Tiles.from_images(stored), clues_for(truth)) == :found(truth)
}

test "a bordered cross is put right" (seed: u64) {
  faces = landscape(:rgb8, 2.0, 4, seed)
  layout = cubefaces.Layout {
    ..cubefaces.vertical_cross,
    arrangement: any_arrangement(seed, turns),
  }

  cube = Cube.from_images(faces, in_order())
  sheet = cube.to_sheet(layout, border: 3)
  tiles = Tiles.from_sheet(sheet, layout.grid, border: 3)
  expect infer(tiles, clues_for(layout.arrangement)) == :found(layout.arrangement)
}

test "faces that are all mirrored are put right, if the clues tell of one" (seed: u64) {
  truth = any_arrangement(seed, mirrors)
  stored = plainly_arranged(landscape(:rgb8, 2.0, 4, seed), truth)
  clues = Clues { ..clues_for(truth), top_orientation: orientation_of(truth, :top) }
  expect infer(Tiles.from_images(stored), clues) == :found(truth)
}

test "saying that the top is mirrored doesn't mirror the whole panorama" {
  truth = Arrangement.parse("left front right bottom:turned_90 back top:mirrored")
  clues = Clues { ..clues_for(truth), top_orientation: :mirrored }

  // A blank top can't say whether the other five are mirrored too, but the front can.
  blank = plainly_arranged(landscape(:rgb8, 0.3, 0, 1), truth)
  tiles = Tiles.from_images(blank)
  :ambiguous(doubt) = infer(tiles, clues) else panic("a mirror image was guessed")
  expect doubt.count == 2
  expect infer(tiles, Clues { ..clues, front_orientation: :upright }) == :found(truth)

  cloudy = plainly_arranged(landscape(:rgb8, 2.0, 4, 1), truth)
  expect infer(Tiles.from_images(cloudy), clues) == :found(truth)
}

test "true clues never rule out the truth, if they tell of any mirroring" (
  seed: u64,
  has_mirrors: Bool,
  knows_front: Bool,
  knows_top: Bool,
  has_blank_sky: Bool,
) {
  truth = if has_mirrors { any_arrangement(seed) } else { any_arrangement(seed, turns) }
  (front, top) = (orientation_of(truth, :front), orientation_of(truth, :top))
  is_told = (knows_front and front.is_mirrored) or (knows_top and top.is_mirrored)
  clues = Clues {
    ..clues_for(truth),
    front_orientation: if knows_front { front } else { none },
    top_orientation: if knows_top { top } else { none },
    may_mix_mirrors: has_mirrors and not is_told,
  }

  stored = plainly_arranged(landscape(:rgb8, if has_blank_sky { 0.3 } else { 2.0 }, 4, seed), truth)
  match infer(Tiles.from_images(stored), clues) {
    :found(arrangement) => expect arrangement == truth
    :ambiguous(doubt) => {
      expect has_blank_sky
        or (has_mirrors and not knows_front and not knows_top and doubt.count == 2)
      for tile, placement in truth.placements { expect doubt.candidates[tile].has(placement) }
    }
  }
}

test "a mix of mirrored faces is put right if the clues allow one, and give an orientation" (
  seed: u64,
) {
  truth = any_arrangement(seed)
  stored = plainly_arranged(landscape(:rgb8, 2.0, 4, seed), truth)
  tiles = Tiles.from_images(stored)
  clues = Clues { ..clues_for(truth), may_mix_mirrors: true }
  (front, top) = (orientation_of(truth, :front), orientation_of(truth, :top))
  expect infer(tiles, Clues { ..clues, front_orientation: front }) == :found(truth)
  expect infer(tiles, Clues { ..clues, top_orientation: top }) == :found(truth)

  :ambiguous(doubt) = infer(tiles, clues) else panic("a mirror image was ruled out")
  expect doubt.count == 2 and (doubt.best == truth) == not front.is_mirrored
}

test "a blank sky leaves just the top's turn in doubt, even with noise" (
  seed: u64,
  is_noisy: Bool,
) {
  truth = any_arrangement(seed, turns)
  stored = plainly_arranged(landscape(:rgb8, 0.3, if is_noisy { 6 } else { 0 }, seed), truth)
  tiles = Tiles.from_images(stored)
  :ambiguous(doubt) = infer(tiles, clues_for(truth)) else panic("a turn was guessed")
  top = truth.tile_of(:top)
  expect doubt.count == 4
  expect doubt.uncertain_tiles() == [top]
  expect doubt.candidates[top] == turns.map(orientation => Placement { face: :top, orientation })
  for tile, placement in truth.placements { expect doubt.candidates[tile].has(placement) }

  told = Clues { ..clues_for(truth), top_orientation: orientation_of(truth, :top) }
  expect infer(tiles, told) == :found(truth)
}

test "in fog, every arrangement is as good as any other" {
  stored = List.filled(6, Image.blank(:rgb8, 2, 2))
  result = infer(Tiles.from_images(stored), Clues { front: 4, top: 2 })
  :ambiguous(doubt) = result else panic("an arrangement was guessed")
  expect doubt.count == 24 * 4.pow(6)
  expect doubt.candidates.map(each => each.size) == [16, 16, 4, 16, 4, 16]
}

test "unrelated pictures aren't passed off as a panorama" (seed: u64) {
  stored = noisy_faces(:rgb8, 32, seed)
  clues = Clues { front: 0, top: 1, front_orientation: :upright, top_orientation: :upright }
  expect infer(Tiles.from_images(stored), clues) is :ambiguous(_)
}

test "the front and the top have to be different tiles" {
  stored = noisy_faces(:gray8, 2, 1)
  expect infer(Tiles.from_images(stored), Clues { front: 3, top: 3 }) fails :front_is_top
}
