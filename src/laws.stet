// The package's promises about several calls. Nothing here is compiled.
//
// Each `pub proof fn` is a law: its `claim` holds for all arguments that meet its `require` lines.
// The lines after the claim only cite lemmas in src/proofs/, and a reader can skip them. Each group
// begins with the terms that its laws use.
//
// 1. Round trips
// 2. Logos
// 3. Smoothing
// 4. True clues
// 5. Mirror images
// 6. A survey's verdict
// 7. Surveys that agree

part of cubefaces

// ---- 1. Round trips -----------------------------------------------------------------------------

// Whether two cubes have the same upright faces, however they're stored.
pub spec fn have_same_faces(a: Cube, b: Cube) -> Bool {
  side = a.tiles.side
  b.tiles.side == side and b.tiles.format == a.tiles.format and every face: Face {
    every y in 0..side {
      every x in 0..side { a.color(Spot { face, x, y }) == b.color(Spot { face, x, y }) }
    }
  }
}

// Any sheet that's written, with or without a logo, can be read with the check on or off, and has
// every face exactly as it was.
pub proof fn a_sheet_keeps_faces(
  original: Cube,
  to: Layout,
  border: Size,
  logo: Logo?,
  check_empty_cells: Bool,
) {
  require border <= original.tiles.side
  claim if original.to_sheet(to, border, logo) returns sheet {
    have_same_faces(Cube.from_sheet(sheet, to, border, check_empty_cells), original)
  }

  if original.to_sheet(to, border, logo) returns sheet {
    reads_sheet(original, sheet, to, border, check_empty_cells)
  }
}

// Separate faces that are written can be read, and have every face exactly as it was.
pub proof fn images_keep_faces(original: Cube, to: Arrangement, border: Size) {
  require border <= original.tiles.side
  claim if original.to_images(to, border) returns images {
    have_same_faces(Cube.from_images(images, to, border), original)
  }

  if original.to_images(to, border) returns images { reads_images(original, images, to, border) }
}

// Converting a sheet to any layout and back, with any border, restores each pixel of each tile.
// That holds whether or not the first sheet's empty cells are checked.
pub proof fn converting_back_restores(
  sheet: Image,
  from: Layout,
  check_empty_cells: Bool,
  to: Layout,
  border: Size,
  tile: Tile,
  x: Int,
  y: Int,
) {
  claim if Cube.from_sheet(sheet, from, 0, check_empty_cells) returns original
      and original.to_sheet(to, border) returns converted
      and Cube.from_sheet(converted, to, border).to_sheet(from) returns back {
    (side, cell) = (original.tiles.side, from.grid.cells[tile])
    (column, row) = (cell.column * side + x, cell.row * side + y)
    back.has_shape(sheet.format, sheet.width, sheet.height)
      and if 0 <= x < side and 0 <= y < side { back.color(column, row) == sheet.color(column, row) }
  }

  if Cube.from_sheet(sheet, from, 0, check_empty_cells) returns original {
    index_splits(original.tiles.side, 0, from.grid.columns)
    converts_back(original, from, to, border, tile, x, y)
  }
}

// Turning a picture and undoing that gives the same pixels, whatever its shape.
pub proof fn undoing_restores(picture: Image, turn: Orientation, x: Int, y: Int) {
  require 0 <= x < picture.width, 0 <= y < picture.height

  back = picture.oriented(turn).oriented(turn.inverse())
  claim back.has_shape(picture.format, picture.width, picture.height)
  claim back.color(x, y) == picture.color(x, y)

  cases turn
}

// ---- 2. Logos -----------------------------------------------------------------------------------

// A logo changes neither the sheet's size nor any pixel of a face or its border.
pub proof fn a_logo_spares_faces(panorama: Cube, to: Layout, border: Size, logo: Logo) {
  span = panorama.tiles.side + 2 * border
  claim if panorama.to_sheet(to, border) returns plain
      and panorama.to_sheet(to, border, logo) returns marked {
    marked.has_shape(plain.format, plain.width, plain.height)
      and empty_cells.have_same_tiles(marked, plain, to.grid, span)
  }

  if panorama.to_sheet(to, border) returns plain
      and panorama.to_sheet(to, border, logo) returns marked {
    cube.tiles_agree(panorama, to, border, marked, plain)
  }
}

// All of a logo is inside the cell that it names, exactly as it was given. Its margins are equal,
// or one pixel more at the right or below. This doesn't rest on `Logo.suits`, `left` or `top`.
pub proof fn a_logo_is_whole(panorama: Cube, to: Layout, border: Size, logo: Logo) {
  span = panorama.tiles.side + 2 * border
  claim if panorama.to_sheet(to, border, logo) returns sheet {
    0 <= logo.column * span < sheet.width
      and 0 <= logo.row * span < sheet.height
      and any left in 0..span {
        any top in 0..span {
          (right, below) = (span - left - logo.picture.width, span - top - logo.picture.height)
          left <= right <= left + 1
            and top <= below <= top + 1
            and logo.is_at(sheet, logo.column * span + left, logo.row * span + top)
        }
      }
  }
}

// ---- 3. Smoothing -------------------------------------------------------------------------------

// Four times what bilinear smoothing gives for byte k, at a point of a bordered, upright face.
// The point is `s` half pixels to the right of the face's center and `t` below it, so it's at a
// pixel's center, or halfway between two or four. Anywhere else, smoothing blends these.
pub spec fn smoothed(picture: Image, s: Int, t: Int, k: Int) -> Int {
  (left, right) = (lower(s, picture.width), upper(s, picture.width))
  (top, bottom) = (lower(t, picture.height), upper(t, picture.height))
  level(picture.color(left, top), k)
    + level(picture.color(right, top), k)
    + level(picture.color(left, bottom), k)
    + level(picture.color(right, bottom), k)
}

// The pixels on each side of a point. They're the same one if it's at a center.
spec fn lower(s: Int, length: Int) -> Int { (s + length - 1).floor_div(2) }
spec fn upper(s: Int, length: Int) -> Int { (s + length).floor_div(2) }

spec fn level(color: [u8], k: Int) -> Int {
  opaque

  color.get(k) else 0
}

// Wherever two faces share a point of the cube, smoothing gives it the same color in both. That
// includes the cube's corners.
pub proof fn smoothing_hides_seams(
  panorama: Cube,
  border: Size,
  a: Face,
  s: Int,
  t: Int,
  b: Face,
  u: Int,
  v: Int,
  k: Int,
) {
  side = panorama.tiles.side

  require 1 <= border <= side
  require s.abs() <= side, t.abs() <= side, u.abs() <= side, v.abs() <= side
  require geometry.in_space(a, s, t, side) == geometry.in_space(b, u, v, side)

  claim if panorama.to_image(Placement { face: a }, border) returns first
      and panorama.to_image(Placement { face: b }, border) returns second {
    smoothed(first, s, t, k) == smoothed(second, u, v, k)
  }

  if panorama.to_image(Placement { face: a }, border) returns first
      and panorama.to_image(Placement { face: b }, border) returns second {
    smooths_shown(panorama, first, a, border, s, t, k)
    smooths_shown(panorama, second, b, border, u, v, k)
    shown_agree(panorama, a, s, t, b, u, v, k)
  }
}

// ---- 4. True clues ------------------------------------------------------------------------------

// Whether the clues are true of an arrangement, and it has no mirrored face that they leave out.
pub spec fn tell_of(clues: Clues, truth: Arrangement) -> Bool {
  every tile, placement in truth.placements {
    told: Orientation? = match placement.face {
      :front => clues.front_orientation
      :top => clues.top_orientation
      else => none
    }

    (tile == clues.front) == (placement.face is :front)
      and (tile == clues.top) == (placement.face is :top)
      and if told is some(turn) {
        placement.orientation == turn
      } else {
        clues.may_mix_mirrors or not placement.orientation.is_mirrored
      }
  }
}

// True clues never hide the truth. It's what's found, or it's among the candidates, unless another
// arrangement fits better by more than the tolerance. This doesn't rest on `Clues.allow`.
pub proof fn true_clues_keep_the_truth(squares: Tiles, clues: Clues, truth: Arrangement) {
  require tell_of(clues, truth)

  claim if infer(squares, clues) returns answer {
    (best, has_truth) = match answer {
      :found(only) => (only, only == truth)
      :ambiguous(doubt) =>
        (doubt.best, every tile in 0..6 { doubt.candidates[tile].has(truth.placements[tile]) })
    }

    has_truth
      or 100 * seams.mismatch_of(squares, truth)
        > (100 + clues.tolerance_percent) * seams.mismatch_of(squares, best)
  }

  prove clues.allow(truth)
}

// A survey never outvotes a truth that's within the tolerance in every panorama. Nothing else is
// found, no panorama is blamed, and the truth is among the candidates. This doesn't rest on
// `Clues.allow` or `Clues.backs`.
pub proof fn a_survey_keeps_the_truth(survey: Survey, lead: Int, truth: Arrangement) {
  require tell_of(survey.clues, truth)
  require every squares in survey.panoramas() {
    every other: Arrangement {
      100 * seams.mismatch_of(squares, truth)
        <= (100 + survey.clues.tolerance_percent) * seams.mismatch_of(squares, other)
    }
  }

  claim if survey.ask(lead) returns findings {
    findings.verdict is not :split
      and (findings.verdict is not :found or findings.best == truth)
      and findings.dissenters.size == 0
      and every tile in 0..6 { findings.candidates[tile].has(truth.placements[tile]) }
  }

  if survey.ask(lead) returns findings { all_back_the_best(survey, findings.best, truth) }
}

// ---- 5. Mirror images ---------------------------------------------------------------------------

// Whether each candidate's mirror image is a candidate for the same tile.
pub spec fn have_mirror_images(candidates: [List<Placement>]) -> Bool {
  candidates.size == 6 and every tile in 0..6 {
    every placement: Placement {
      if candidates[tile].has(placement) { candidates[tile].has(placement.mirror_image()) }
    }
  }
}

// With mirrors mixed and no orientation given, inference never finds an arrangement, and each
// candidate's mirror image is a candidate too.
pub proof fn inference_keeps_mirror_images(squares: Tiles, clues: Clues) {
  require clues.leave_mirroring_open()

  claim if infer(squares, clues) returns answer {
    answer is :ambiguous(doubt) and have_mirror_images(doubt.candidates)
  }

  if infer(squares, clues) returns answer { rivals_have_mirror_images(squares, clues, answer) }
}

// With those clues, a survey never finds one either, whatever its lead, and its candidates have
// their mirror images too. Its best guess is one whose front isn't mirrored.
pub proof fn a_survey_keeps_mirror_images(survey: Survey, lead: Int) {
  require survey.clues.leave_mirroring_open()

  claim if survey.ask(lead) returns findings {
    findings.verdict is not :found
      and have_mirror_images(findings.candidates)
      and not findings.best.placements[survey.clues.front].orientation.is_mirrored
  }

  if survey.ask(lead) returns findings { contenders_have_mirror_images(survey, lead, findings) }
}

// ---- 6. A survey's verdict ----------------------------------------------------------------------

// Whether more than half of the panoramas that don't abstain back an arrangement.
pub spec fn has_majority(survey: Survey, arrangement: Arrangement) -> Bool {
  (clues, panoramas) = (survey.clues, survey.panoramas())
  2 * panoramas.count(each => not clues.abstains(each) and clues.backs(each, arrangement))
    > panoramas.count(each => not clues.abstains(each))
}

// A survey says found exactly when one arrangement has a majority, and every other that the clues
// allow trails it by at least the lead. That one is then the best guess.
pub proof fn found_takes_a_clear_lead(survey: Survey, lead: Int, winner: Arrangement) {
  claim if survey.ask(lead) returns findings {
    (findings.verdict is :found and findings.best == winner)
      == (has_majority(survey, winner) and every other: Arrangement {
        if survey.clues.allow(other) and other != winner {
          survey.backers(winner) - survey.backers(other) >= lead
        }
      })
  }

  leaves_out_abstainers(survey, winner)
  abstainers_back_another(survey, winner)
}

// A survey says split exactly when some panorama doesn't abstain, and no arrangement has a
// majority.
pub proof fn split_means_no_majority(survey: Survey, lead: Int) {
  claim if survey.ask(lead) returns findings {
    (findings.verdict is :split)
      == ((any each in survey.panoramas() { not survey.clues.abstains(each) })
        and every other: Arrangement { not has_majority(survey, other) })
  }

  if survey.ask(lead) returns findings {
    leaves_out_abstainers(survey, findings.best)
    majority_goes_to_best(survey, findings.best)
  }
}

// By default, no one panorama decides. Whatever else the clues allow, at least two panoramas rule
// it out and back what's found. So one alone is never found.
pub proof fn no_panorama_decides_alone(survey: Survey) {
  (clues, panoramas) = (survey.clues, survey.panoramas())
  claim if survey.ask() returns findings and findings.verdict is :found {
    panoramas.size >= 2 and every other: Arrangement {
      if clues.allow(other) and other != findings.best {
        panoramas.count(each => clues.backs(each, findings.best) and not clues.backs(each, other))
          >= 2
      }
    }
  }

  if survey.ask() returns findings { leads_by_ruling_out(survey, findings.best) }
}

// ---- 7. Surveys that agree ----------------------------------------------------------------------

// Whether each tile has the same candidates in both.
pub spec fn are_alike(a: [List<Placement>], b: [List<Placement>]) -> Bool {
  a.size == 6 and b.size == 6 and every tile in 0..6 {
    every placement: Placement { a[tile].has(placement) == b[tile].has(placement) }
  }
}

// The order of adding changes neither the verdict, the best guess, its backers nor the candidates.
pub proof fn order_is_ignored(a: Survey, b: Survey, lead: Int) {
  require a.clues == b.clues, is_permutation(a.panoramas(), b.panoramas())

  claim if a.ask(lead) returns first and b.ask(lead) returns second {
    first.verdict == second.verdict
      and first.best == second.best
      and first.backers == second.backers
      and first.panoramas == second.panoramas
      and first.abstainers == second.abstainers
      and are_alike(first.candidates, second.candidates)
  }

  if a.ask(lead) returns first and b.ask(lead) returns second {
    order_keeps_best(a, first.best, b, second.best)
    have_like_contenders(a, first, b, second, lead)
  }
}

// Adding a panorama that abstains changes neither the verdict nor the contenders.
pub proof fn abstaining_changes_nothing(a: Survey, b: Survey, squares: Tiles, lead: Int) {
  require a.clues == b.clues, identical(b.panoramas(), a.panoramas() + [squares])
  require a.clues.abstains(squares)

  claim if a.ask(lead) returns first and b.ask(lead) returns second {
    first.verdict == second.verdict
      and are_alike(first.candidates, second.candidates)
      and every other: Arrangement {
        a.is_contender(first.best, lead, other) == b.is_contender(second.best, lead, other)
      }
  }

  if a.ask(lead) returns first and b.ask(lead) returns second {
    abstainer_adds_one(a, first.best, b, second.best, squares)
    have_like_contenders(a, first, b, second, lead)
  }
}

// With a lead of 1, a survey of one panorama has the verdict and placements that inference gives.
pub proof fn one_panorama_is_inferred(survey: Survey, squares: Tiles) {
  require identical(survey.panoramas(), [squares])

  claim if survey.ask(lead: 1) returns findings and infer(squares, survey.clues) returns answer {
    match answer {
      :found(only) => findings.verdict is :found and findings.best == only
      :ambiguous(doubt) =>
        findings.verdict is :ambiguous and are_alike(findings.candidates, doubt.candidates)
    }
  }

  if survey.ask(lead: 1) returns findings and infer(squares, survey.clues) returns answer {
    contenders_are_rivals(survey, findings.best, squares, best_of(answer))
  }
}
