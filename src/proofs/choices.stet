// Words and lemmas for choices, and for the order that they're tried in.

part of choices

pub spec fn has_distinct_tiles(choices: Choices, placed: Int) -> Bool {
  placed <= 6 and every face in 0..placed {
    every earlier in 0..face { choices[earlier].tile != choices[face].tile }
  }
}

pub spec fn continues(whole: Choices, start: Choices, placed: Int) -> Bool {
  placed <= 6 and every face in 0..placed { whole[face] == start[face] }
}

pub spec fn puts(choices: Choices, tile: Int, placement: Placement) -> Bool {
  choice = choices[Int(placement.face)]
  choice.tile == tile and choice.orientation == placement.orientation
}

spec fn is_placed(placements: [Placement; 6], choices: Choices, face: Int) -> Bool {
  0 <= face < 6
    and placements[choices[face].tile]
      == Placement { face: Face.all[face], orientation: choices[face].orientation }
}

proof fn has_choices(arrangement: Arrangement, choices: Choices) {
  require every face in 0..6 { is_placed(arrangement.placements, choices, face) }
  claim choices_of(arrangement) == choices

  prove every face in 0..6 { choices_of(arrangement)[face] == choices[face] } by {
    has_each_face_once(arrangement, choices[face].tile)
  }
}

// An arrangement's choices say what's in each of its tiles.
pub proof fn choices_put(arrangement: Arrangement) {
  choices = choices_of(arrangement)
  claim has_distinct_tiles(choices, 6)
  claim every face in 0..6 { is_placed(arrangement.placements, choices, face) }
  claim every tile in 0..6 {
    every placement: Placement {
      puts(choices, tile, placement) == (arrangement.placements[tile] == placement)
    }
  }

  prove every face in 0..6 { is_placed(arrangement.placements, choices, face) }

  prove every tile in 0..6 { puts(choices, tile, arrangement.placements[tile]) } by {
    has_each_face_once(arrangement, tile)
  }
}

pub spec fn number_of(choice: Choice) -> Int { 8 * choice.tile + Int(choice.orientation) }

// Where some choices come in the order that the searches try them.
pub spec fn rank(choices: Choices) -> Int {
  opaque

  range_list(0, 6).sum(face => number_of(choices[face]) * 48.power(5 - face))
}

pub proof fn ranks_by_first_difference(a: Choices, b: Choices, placed: Int) {
  require 0 <= placed < 6, continues(a, b, placed), number_of(a[placed]) < number_of(b[placed])
  claim rank(a) < rank(b) by { cases placed }
}
