// Words and lemmas for the search. It deals in a choice for each face, and callers in arrangements.

part of inference

spec fn Clues.are_options(self, face: Face, options: [Choice]) -> Bool {
  are_distinct(options) and every choice: Choice {
    options.has(choice) == @allow_choice(face, choice.tile, choice.orientation)
  }
}

spec fn Options.are_valid(self) -> Bool {
  @by_face.size == 6 and every options in @by_face { are_distinct(options) }
}

spec fn are_rising(options: [Choice]) -> Bool {
  every i in 0..options.size {
    every j in 0..i { number_of(options[j]) < number_of(options[i]) }
  }
}

spec fn Options.are_in_order(self) -> Bool {
  every options in @by_face { are_rising(options) }
}

spec fn Options.are_for(self, clues: Clues) -> Bool {
  @are_valid() and every face in 0..6 { clues.are_options(Face.all[face], @by_face[face]) }
}

spec fn Search.is_for(self, tiles: Tiles, clues: Clues) -> Bool {
  @mismatches.are_of(tiles) and @options.are_for(clues)
}

spec fn Search.total(self, choices: Choices) -> Int { @mismatches.among(choices, 6) }

// Whether the first `placed` choices are allowed, and are of different tiles.
spec fn Options.is_start(self, choices: Choices, placed: Int) -> Bool {
  @by_face.size == 6
    and has_distinct_tiles(choices, placed)
    and every face in 0..placed { @by_face[face].has(choices[face]) }
}

spec fn Search.is_solution(self, solution: Solution) -> Bool {
  @options.is_start(solution.choices, 6) and solution.mismatch == @total(solution.choices)
}

spec fn Options.completes(self, whole: Choices, start: Choices, placed: Int) -> Bool {
  @is_start(whole, 6) and continues(whole, start, placed)
}

// Whether it completes a start by way of one of the first `count` options for the next face.
spec fn Options.is_tried(self, whole: Choices, start: Choices, placed: Int, count: Int) -> Bool {
  0 <= placed < 6
    and @completes(whole, start, placed)
    and any i in 0..min(count, @by_face[placed].size) { @by_face[placed][i] == whole[placed] }
}

spec fn has_bits(used: Int, choices: Choices, placed: Int) -> Bool {
  0 <= used < 64 and placed <= 6 and every tile in 0..6 {
    (used & (1 << tile) != 0) == any face in 0..placed { choices[face].tile == tile }
  }
}

spec fn Options.is_under_way(self, choices: Choices, placed: Int, used: Int) -> Bool {
  @are_valid() and @is_start(choices, placed) and has_bits(used, choices, placed)
}

spec fn Search.is_under_way(self, choices: Choices, placed: Int, used: Int, mismatch: Int) -> Bool {
  @options.is_under_way(choices, placed, used) and mismatch == @mismatches.among(choices, placed)
}

// What follows from giving the next face its option i.
proof fn takes_option(
  options: Options,
  start: Choices,
  choices: Choices,
  placed: Int,
  used: Int,
  i: Int,
) {
  require 0 <= placed < 6,
    options.is_under_way(start, placed, used),
    continues(choices, start, placed)
  require 0 <= i < options.by_face[placed].size, choices[placed] == options.by_face[placed][i]

  bit = 1 << choices[placed].tile
  claim if used & bit == 0 { options.is_under_way(choices, placed + 1, used | bit) }
  claim every other: Choices {
    options.is_tried(other, start, placed, i + 1)
      == (options.is_tried(other, start, placed, i)
        or options.completes(other, choices, placed + 1))
  }

  claim every other: Choices {
    if options.completes(other, choices, placed + 1) {
      used & bit == 0
        and options.completes(other, start, placed)
        and not options.is_tried(other, start, placed, i)
        and (placed < 5 or other == choices)
    }
  }
}

// What placing the next face does to the mismatch.
proof fn adds_mismatch(mismatches: Mismatches, start: Choices, choices: Choices, placed: Int) {
  require 0 <= placed < 6, continues(choices, start, placed)

  total = mismatches.among(choices, placed + 1)
  claim mismatches.among(choices, placed) == mismatches.among(start, placed)
  claim every other: Choices {
    if continues(other, choices, placed + 1) { total <= mismatches.among(other, 6) }
  } by {
    only_grows(mismatches, choices, other, placed + 1)
  }

  only_grows(mismatches, start, choices, placed)
}

spec fn Tally.has(self, choices: Choices) -> Bool { @added.has(choices) }

spec fn Tally.has_seen(self, tile: Int, placement: Placement) -> Bool {
  0 <= tile < 6 and @seen[tile][Int(placement.face)][Int(placement.orientation)]
}

// Nothing was counted twice, and `seen` has just what was counted.
spec fn Tally.is_valid(self) -> Bool {
  opaque

  @count == @added.size and are_distinct(@added) and every tile in 0..6 {
    every placement: Placement {
      @has_seen(tile, placement) == any choices in @added { puts(choices, tile, placement) }
    }
  }
}

spec fn Search.is_tallied(self, tally: Tally, limit: Int) -> Bool {
  tally.is_valid() and every other: Choices {
    tally.has(other) == (@options.is_start(other, 6) and @total(other) <= limit)
  }
}

// The options and the claims agree on what's allowed.
proof fn allows_alike(options: Options, clues: Clues, arrangement: Arrangement) {
  require options.are_for(clues)

  choices = choices_of(arrangement)
  claim options.is_start(choices, 6) == clues.allow(arrangement)

  choices_put(arrangement)
  prove every face in 0..6 {
    options.by_face[face].has(choices[face])
      == clues.allow_choice(Face.all[face], choices[face].tile, choices[face].orientation)
  }

  if options.is_start(choices, 6) {
    prove every tile, placement in arrangement.placements {
      clues.allow_choice(placement.face, tile, placement.orientation)
    }
  }
}

// The search and the claims agree on what's allowed, and on how well it fits.
proof fn agrees(search: Search, tiles: Tiles, clues: Clues, arrangement: Arrangement) {
  require search.is_for(tiles, clues)

  choices = choices_of(arrangement)
  claim search.options.is_start(choices, 6) == clues.allow(arrangement)
  claim search.total(choices) == mismatch_of(tiles, arrangement)

  measures_arrangement(search.mismatches, tiles, arrangement)
  allows_alike(search.options, clues, arrangement)
}

// The clues always allow something, such as the other faces in the order of the tiles that are
// left.
proof fn has_a_solution(options: Options, clues: Clues) {
  require options.are_for(clues), clues.front != clues.top
  claim any choices: Choices { options.is_start(choices, 6) }

  usual = clues.front_orientation else clues.top_orientation else Orientation.upright
  choices: Choices = [
    Choice { tile: clues.front, orientation: usual },
    Choice { tile: spare_tile(clues, 0), orientation: usual },
    Choice { tile: spare_tile(clues, 1), orientation: usual },
    Choice { tile: spare_tile(clues, 2), orientation: usual },
    Choice { tile: clues.top, orientation: clues.top_orientation else usual },
    Choice { tile: spare_tile(clues, 3), orientation: usual },
  ]

  prove every face in 0..6 {
    clues.allow_choice(Face.all[face], choices[face].tile, choices[face].orientation)
  }
}

// The clues never allow just one arrangement, since they say nothing of the bottom's turn.
pub proof fn allows_another(clues: Clues, one: Arrangement) {
  require clues.allow(one)
  claim any other: Arrangement { clues.allow(other) and other != one }

  choices_put(one)
  [front, right, back, left, top, bottom] = choices_of(one)
  orientation: Orientation = if bottom.orientation is :upright { :turned_90 } else { :upright }
  other = arranged([front, right, back, left, top, Choice { ..bottom, orientation }])
  choices_put(other)
  prove clues.allow(other) and other != one
}

pub proof fn allows_mirror_image(clues: Clues, one: Arrangement) {
  require clues.leave_mirroring_open()

  image = one.mirror_image()
  claim image != one and clues.allow(image) == clues.allow(one)
}

spec fn spare_tile(clues: Clues, index: Int) -> Tile {
  require 0 <= index < 4

  if index < min(clues.front, clues.top) {
    index
  } else if index + 1 < max(clues.front, clues.top) {
    index + 1
  } else {
    index + 2
  }
}

proof fn finds_the_best(
  search: Search,
  tiles: Tiles,
  clues: Clues,
  solution: Solution,
  best: Arrangement,
) {
  require search.is_for(tiles, clues),
    search.is_solution(solution),
    choices_of(best) == solution.choices
  require every other: Choices {
    if search.options.is_start(other, 6) { solution.mismatch <= search.total(other) }
  }

  claim clues.is_best(tiles, best) and solution.mismatch == mismatch_of(tiles, best)

  agrees(search, tiles, clues, best)
  prove every other: Arrangement {
    if clues.allow(other) { mismatch_of(tiles, best) <= mismatch_of(tiles, other) }
  } by {
    agrees(search, tiles, clues, other)
  }
}

// Whether the tally is of the best one's rivals.
spec fn has_rivals(
  search: Search,
  tiles: Tiles,
  clues: Clues,
  best: Arrangement,
  limit: Int,
  tally: Tally,
) -> Bool {
  search.is_for(tiles, clues)
    and search.is_tallied(tally, limit)
    and clues.allow(best)
    and 100 * limit
      <= (100 + clues.tolerance_percent) * mismatch_of(tiles, best)
      < 100 * (limit + 1)
}

proof fn counts_rival(
  search: Search,
  tiles: Tiles,
  clues: Clues,
  best: Arrangement,
  limit: Int,
  tally: Tally,
  other: Arrangement,
) {
  require has_rivals(search, tiles, clues, best, limit, tally)
  claim tally.has(choices_of(other)) == clues.is_rival(tiles, best, other)
  claim tally.has(choices_of(best))

  agrees(search, tiles, clues, best)
  agrees(search, tiles, clues, other)
}

proof fn has_no_rival(
  search: Search,
  tiles: Tiles,
  clues: Clues,
  best: Arrangement,
  limit: Int,
  tally: Tally,
) {
  require has_rivals(search, tiles, clues, best, limit, tally), tally.count == 1
  claim every other: Arrangement {
    if clues.is_rival(tiles, best, other) { other == best }
  }

  unfold tally.is_valid()
  prove every other: Arrangement {
    if clues.is_rival(tiles, best, other) { other == best }
  } by {
    counts_rival(search, tiles, clues, best, limit, tally, other)
    choices_put(best)
    choices_put(other)
  }
}

proof fn has_a_rival(
  search: Search,
  tiles: Tiles,
  clues: Clues,
  best: Arrangement,
  limit: Int,
  tally: Tally,
) {
  require has_rivals(search, tiles, clues, best, limit, tally), tally.count != 1
  claim tally.count > 1
  claim any other: Arrangement { clues.is_rival(tiles, best, other) and other != best }

  counts_rival(search, tiles, clues, best, limit, tally, best)
  choices = if tally.added[0] == choices_of(best) { tally.added[1] } else { tally.added[0] }
  rival = arranged(choices)
  counts_rival(search, tiles, clues, best, limit, tally, rival)
}

proof fn sees_rivals(
  search: Search,
  tiles: Tiles,
  clues: Clues,
  best: Arrangement,
  limit: Int,
  tally: Tally,
) {
  require has_rivals(search, tiles, clues, best, limit, tally)
  claim every tile in 0..6 {
    every placement: Placement {
      tally.has_seen(tile, placement) == any other: Arrangement {
        clues.is_rival(tiles, best, other) and other.placements[tile] == placement
      }
    }
  } by {
    sees_placement(search, tiles, clues, best, limit, tally, tile, placement)
  }
}

proof fn sees_placement(
  search: Search,
  tiles: Tiles,
  clues: Clues,
  best: Arrangement,
  limit: Int,
  tally: Tally,
  tile: Int,
  placement: Placement,
) {
  require has_rivals(search, tiles, clues, best, limit, tally), 0 <= tile < 6
  claim tally.has_seen(tile, placement) == any other: Arrangement {
    clues.is_rival(tiles, best, other) and other.placements[tile] == placement
  }

  unfold tally.is_valid()
  if tally.added.first_where(each => puts(each, tile, placement)) is some(choices) {
    rival = arranged(choices)
    counts_rival(search, tiles, clues, best, limit, tally, rival)
  } else {
    prove every other: Arrangement {
      if clues.is_rival(tiles, best, other) { other.placements[tile] != placement }
    } by {
      counts_rival(search, tiles, clues, best, limit, tally, other)
      choices_put(other)
    }
  }
}
