// Words and lemmas for the options. They deal in choices, and the clues in arrangements.

part of options

spec fn are_options(clues: Clues, face: Face, options: [Choice]) -> Bool {
  every choice: Choice {
    options.has(choice) == clues.allow_choice(face, choice.tile, choice.orientation)
  }
}

spec fn are_rising(options: [Choice]) -> Bool {
  every i in 0..options.size {
    every j in 0..i { number_of(options[j]) < number_of(options[i]) }
  }
}

pub spec fn Options.are_for(self, clues: Clues) -> Bool {
  every face in 0..6 { are_options(clues, Face.all[face], @by_face[face]) }
}

// Whether the first `placed` choices are allowed, and are of different tiles.
pub spec fn Options.is_start(self, choices: Choices, placed: Int) -> Bool {
  has_distinct_tiles(choices, placed)
    and every face in 0..placed { @by_face[face].has(choices[face]) }
}

pub spec fn Options.allow(self, whole: Choices) -> Bool { @is_start(whole, 6) }

// The options and the claims agree on what's allowed.
pub proof fn allows_alike(options: Options, clues: Clues, arrangement: Arrangement) {
  require options.are_for(clues)

  choices = choices_of(arrangement)
  claim options.allow(choices) == clues.allow(arrangement)

  choices_put(arrangement)
  if options.allow(choices) {
    prove every tile, placement in arrangement.placements {
      clues.allow_choice(placement.face, tile, placement.orientation)
    }
  }
}

// The clues always allow something, such as the other faces in the order of the tiles that are
// left.
pub proof fn has_a_solution(options: Options, clues: Clues) {
  require options.are_for(clues), clues.front != clues.top
  claim any choices: Choices { options.allow(choices) }

  usual = clues.front_orientation else clues.top_orientation else Orientation.upright
  choices: Choices = [
    Choice { tile: clues.front, orientation: usual },
    Choice { tile: spare_tile(clues, 0), orientation: usual },
    Choice { tile: spare_tile(clues, 1), orientation: usual },
    Choice { tile: spare_tile(clues, 2), orientation: usual },
    Choice { tile: clues.top, orientation: clues.top_orientation else usual },
    Choice { tile: spare_tile(clues, 3), orientation: usual },
  ]

  prove every face in 0..6 {
    clues.allow_choice(Face.all[face], choices[face].tile, choices[face].orientation)
  }
}

spec fn spare_tile(clues: Clues, index: Int) -> Tile {
  require 0 <= index < 4

  if index < min(clues.front, clues.top) {
    index
  } else if index + 1 < max(clues.front, clues.top) {
    index + 1
  } else {
    index + 2
  }
}
