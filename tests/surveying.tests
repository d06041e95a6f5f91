// Surveys small panoramas whose answers were worked out by hand.

import cubefaces { Arrangement, Clues, Image, Survey, Tiles }
import ./pictures { painted }

// Each is a horizontal strip of 12 by 2 pixels.
table Scene    | pixels: Str {
  clear        | "60 70 80 50 80 70 10 20 50 60 70 80 / 20 30 40 10 50 60 40 30 10 20 30 40"
  top_turned   | "60 70 80 50 50 80 10 20 50 60 70 80 / 20 30 40 10 60 70 40 30 10 20 30 40"
  blank_sky    | "90 90 90 90 90 90 10 20 90 90 90 90 / 20 30 40 10 90 90 40 30 10 20 30 40"
  blank_ground | "60 70 80 50 80 70 10 10 50 60 70 80 / 10 10 10 10 50 60 10 10 10 10 10 10"
  faint_sky    | "90 90 91 90 91 90 16 26 90 90 90 91 / 20 30 40 10 90 90 46 36 10 20 30 40"
  black        | "0 0 0 0 0 0 0 0 0 0 0 0 / 0 0 0 0 0 0 0 0 0 0 0 0"
}

const clues = Clues { front: 4, top: 2 }

fn plain() -> Arrangement { Arrangement.parse("right left top bottom front back") }

fn turned() -> Arrangement {
  Arrangement.parse("right left top:turned_90 bottom front back")
}

fn Scene.strip(self) -> Image {
  Image(:gray8, 12, 2, @pixels.words().filter_map(word => u8.of(try word.to_int())))
}

fn add_strip(edit survey: Survey, strip: Image) {
  survey.add(Tiles.from_sheet(strip, cubefaces.horizontal_strip.grid))
}

// Each picture is freed before the next is made, so this only compiles if the survey borrows none.
fn surveyed(scenes: [Scene]) -> Survey {
  var survey = Survey(clues)
  for scene in scenes { add_strip(edit survey, scene.strip()) }
  survey
}

test "a dissenter is outvoted, and named" {
  findings = surveyed([:clear, :top_turned, :clear]).ask()
  expect findings.best == plain() and findings.backers == 2 and findings.panoramas == 3
  expect findings.dissenters == [1]

  reordered = surveyed([:top_turned, :clear, :clear]).ask()
  expect reordered == cubefaces.Findings { ..findings, dissenters: [0] }
}

test "a large, deep picture has no more say than a small one" {
  small = Scene.top_turned.strip()
  large = painted(:gray16, 12 * 64, 2 * 64, (x, y) => [0, small.pixel(x / 64, y / 64)[0]])
  var survey = surveyed([:clear])
  add_strip(edit survey, large)
  add_strip(edit survey, Scene.clear.strip())
  expect survey.ask() == surveyed([:clear, :top_turned, :clear]).ask()
}

test "two drones tie, and the order of adding doesn't choose between them" {
  findings = surveyed([:clear, :clear, :top_turned, :top_turned]).ask()
  expect findings.backers == 2 and findings.panoramas == 4
  expect [(plain(), [2, 3]), (turned(), [0, 1])].any(
    ((best, dissenters)) => findings.best == best and findings.dissenters == dissenters
  )

  expect surveyed([:top_turned, :top_turned, :clear, :clear]).ask().best == findings.best
}

test "among equals, the best guess has the lowest mismatch most often" {
  scenes: [Scene; 2] = each([:blank_sky, :faint_sky], [:faint_sky, :blank_sky])
  findings = surveyed(scenes).ask()
  expect findings.best == plain() and findings.backers == 2 and findings.panoramas == 2
  expect findings.dissenters.is_empty()
}

test "a front that's the top is refused, and so is asking an empty survey" {
  expect Survey(Clues { front: 2, top: 2 }) fails :front_is_top
  expect Survey(clues).ask() fails :empty_survey
}
