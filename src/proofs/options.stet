// Words and lemmas for the options. They deal in choices, and the clues in arrangements.

part of options

spec fn are_options(clues: Clues, face: Face, options: [Choice]) -> Bool {
  are_distinct(options) and every choice: Choice {
    options.has(choice) == clues.allow_choice(face, choice.tile, choice.orientation)
  }
}

spec fn are_rising(options: [Choice]) -> Bool {
  every i in 0..options.size {
    every j in 0..i { number_of(options[j]) < number_of(options[i]) }
  }
}

pub spec fn Options.are_valid(self) -> Bool {
  @by_face.size == 6 and every options in @by_face { are_distinct(options) }
}

pub spec fn Options.are_in_order(self) -> Bool {
  every options in @by_face { are_rising(options) }
}

pub spec fn Options.are_for(self, clues: Clues) -> Bool {
  @are_valid() and every face in 0..6 { are_options(clues, Face.all[face], @by_face[face]) }
}

// Whether the first `placed` choices are allowed, and are of different tiles.
pub spec fn Options.is_start(self, choices: Choices, placed: Int) -> Bool {
  @by_face.size == 6
    and has_distinct_tiles(choices, placed)
    and every face in 0..placed { @by_face[face].has(choices[face]) }
}

pub spec fn Options.completes(self, whole: Choices, start: Choices, placed: Int) -> Bool {
  @is_start(whole, 6) and continues(whole, start, placed)
}

// Whether it completes a start by way of one of the first `count` options for the next face.
pub spec fn Options.is_tried(
  self,
  whole: Choices,
  start: Choices,
  placed: Int,
  count: Int,
) -> Bool {
  0 <= placed < 6
    and @completes(whole, start, placed)
    and any i in 0..min(count, @by_face[placed].size) { @by_face[placed][i] == whole[placed] }
}

spec fn has_bits(used: Int, choices: Choices, placed: Int) -> Bool {
  0 <= used < 64 and placed <= 6 and every tile in 0..6 {
    (used & (1 << tile) != 0) == any face in 0..placed { choices[face].tile == tile }
  }
}

pub spec fn Options.is_under_way(self, choices: Choices, placed: Int, used: Int) -> Bool {
  @are_valid() and @is_start(choices, placed) and has_bits(used, choices, placed)
}

// What follows from giving the next face its option i.
pub proof fn takes_option(
  options: Options,
  start: Choices,
  choices: Choices,
  placed: Int,
  used: Int,
  i: Int,
) {
  require 0 <= placed < 6,
    options.is_under_way(start, placed, used),
    continues(choices, start, placed)
  require 0 <= i < options.by_face[placed].size, choices[placed] == options.by_face[placed][i]

  bit = 1 << choices[placed].tile
  claim if used & bit == 0 { options.is_under_way(choices, placed + 1, used | bit) }
  claim every other: Choices {
    options.is_tried(other, start, placed, i + 1)
      == (options.is_tried(other, start, placed, i)
        or options.completes(other, choices, placed + 1))
  }

  claim every other: Choices {
    if options.completes(other, choices, placed + 1) {
      used & bit == 0
        and options.completes(other, start, placed)
        and not options.is_tried(other, start, placed, i)
        and (placed < 5 or other == choices)
    }
  }
}

// All that goes by way of option i comes before all that's tried after it.
pub proof fn goes_in_order(
  options: Options,
  start: Choices,
  choices: Choices,
  placed: Int,
  i: Int,
) {
  require 0 <= placed < 6,
    options.are_valid(),
    options.are_in_order(),
    continues(choices, start, placed)
  require 0 <= i < options.by_face[placed].size, choices[placed] == options.by_face[placed][i]
  claim every whole: Choices {
    every later: Choices {
      if continues(whole, choices, placed + 1)
          and options.completes(later, start, placed)
          and not options.is_tried(later, start, placed, i + 1) {
        rank(whole) < rank(later)
      }
    }
  } by {
    ranks_by_first_difference(whole, later, placed)
  }
}

// The options and the claims agree on what's allowed.
pub proof fn allows_alike(options: Options, clues: Clues, arrangement: Arrangement) {
  require options.are_for(clues)

  choices = choices_of(arrangement)
  claim options.is_start(choices, 6) == clues.allow(arrangement)

  choices_put(arrangement)
  prove every face in 0..6 {
    options.by_face[face].has(choices[face])
      == clues.allow_choice(Face.all[face], choices[face].tile, choices[face].orientation)
  }

  if options.is_start(choices, 6) {
    prove every tile, placement in arrangement.placements {
      clues.allow_choice(placement.face, tile, placement.orientation)
    }
  }
}

// The clues always allow something, such as the other faces in the order of the tiles that are
// left.
pub proof fn has_a_solution(options: Options, clues: Clues) {
  require options.are_for(clues), clues.front != clues.top
  claim any choices: Choices { options.is_start(choices, 6) }

  usual = clues.front_orientation else clues.top_orientation else Orientation.upright
  choices: Choices = [
    Choice { tile: clues.front, orientation: usual },
    Choice { tile: spare_tile(clues, 0), orientation: usual },
    Choice { tile: spare_tile(clues, 1), orientation: usual },
    Choice { tile: spare_tile(clues, 2), orientation: usual },
    Choice { tile: clues.top, orientation: clues.top_orientation else usual },
    Choice { tile: spare_tile(clues, 3), orientation: usual },
  ]

  prove every face in 0..6 {
    clues.allow_choice(Face.all[face], choices[face].tile, choices[face].orientation)
  }
}

spec fn spare_tile(clues: Clues, index: Int) -> Tile {
  require 0 <= index < 4

  if index < min(clues.front, clues.top) {
    index
  } else if index + 1 < max(clues.front, clues.top) {
    index + 1
  } else {
    index + 2
  }
}
