// Lemmas for what the clues allow, and what a panorama backs.

part of clues

// The clues never allow just one arrangement, since they say nothing of the bottom's turn.
pub proof fn allows_another(clues: Clues, one: Arrangement) {
  require clues.allow(one)
  claim any other: Arrangement { clues.allow(other) and other != one }

  choices_put(one)
  [front, right, back, left, top, bottom] = choices_of(one)
  orientation: Orientation = if bottom.orientation is :upright { :turned_90 } else { :upright }
  other = arranged([front, right, back, left, top, Choice { ..bottom, orientation }])
  choices_put(other)
  prove clues.allow(other) and other != one
}

pub proof fn allows_mirror_image(clues: Clues, one: Arrangement) {
  require clues.leave_mirroring_open()

  image = one.mirror_image()
  claim image != one and clues.allow(image) == clues.allow(one)
}

// A panorama backs just what inference finds for it, or counts as equally good.
pub proof fn backs_rivals(clues: Clues, tiles: Tiles, best: Arrangement, other: Arrangement) {
  require clues.is_best(tiles, best)
  claim clues.backs(tiles, other) == clues.is_rival(tiles, best, other)
}
