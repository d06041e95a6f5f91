// Small panoramas whose answers can be worked out by hand.

import cubefaces { Arrangement, Clues, Image, Survey, Tiles }
import ./pictures { gray }

// Each is a horizontal strip of 12 by 2 pixels. The clear one is stored as `plain()` says.
pub table Scene  | pixels: Str {
  clear          | "60 70 80 50 80 70 10 20 50 60 70 80 / 20 30 40 10 50 60 40 30 10 20 30 40"
  top_turned     | "60 70 80 50 50 80 10 20 50 60 70 80 / 20 30 40 10 60 70 40 30 10 20 30 40"
  top_half_turn  | "60 70 80 50 60 50 10 20 50 60 70 80 / 20 30 40 10 70 80 40 30 10 20 30 40"
  front_mirrored | "60 70 80 50 80 70 10 20 60 50 70 80 / 20 30 40 10 50 60 40 30 20 10 30 40"
  blank_sky      | "90 90 90 90 90 90 10 20 90 90 90 90 / 20 30 40 10 90 90 40 30 10 20 30 40"
  blank_ground   | "60 70 80 50 80 70 10 10 50 60 70 80 / 10 10 10 10 50 60 10 10 10 10 10 10"
  faint_sky      | "90 90 91 90 91 90 16 26 90 90 90 91 / 20 30 40 10 90 90 46 36 10 20 30 40"
  grainy_sky     | "90 90 90 90 90 90 10 20 90 91 90 90 / 20 30 40 10 91 91 40 30 10 20 30 40"
  other_grain    | "90 90 90 90 91 90 10 20 90 91 90 90 / 20 30 40 10 91 90 40 30 10 20 30 40"
  bright_front   | "0 0 0 0 1 0 0 0 250 250 0 0 / 0 0 0 0 1 0 0 0 250 250 0 0"
  black          | "0 0 0 0 0 0 0 0 0 0 0 0 / 0 0 0 0 0 0 0 0 0 0 0 0"
  nearly_black   | "1 1 1 1 1 1 1 1 1 1 1 1 / 1 1 1 1 1 1 1 1 1 1 1 0"
}

pub const clues = Clues { front: 4, top: 2 }

pub fn plain() -> Arrangement { Arrangement.parse("right left top bottom front back") }

pub fn turned() -> Arrangement {
  Arrangement.parse("right left top:turned_90 bottom front back")
}

pub fn Scene.strip(self) -> Image { gray(@pixels) }

pub fn tiles_of(strip: Image) -> Tiles { Tiles.from_sheet(strip, cubefaces.horizontal_strip.grid) }

pub fn add_strip(edit survey: Survey, strip: Image) { survey.add(tiles_of(strip)) }

// Each picture is freed before the next is made, so this only compiles if the survey borrows none.
pub fn surveyed(scenes: [Scene], given: Clues = clues) -> Survey {
  var survey = Survey(given)
  for scene in scenes { add_strip(edit survey, scene.strip()) }
  survey
}
