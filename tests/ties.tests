// Which of several arrangements that tie is called the best.

import cubefaces { Arrangement, infer }
import ./scenes { Scene, clues, plain, surveyed, tiles_of, turned }

test "a tie between two panoramas has the same best guess in either order" {
  findings = surveyed([:clear, :top_turned]).ask(lead: 1)
  expect findings.verdict == :split and findings.best == plain() and findings.dissenters == [1]

  swapped = surveyed([:top_turned, :clear]).ask(lead: 1)
  expect swapped.verdict == :split and swapped.best == plain() and swapped.dissenters == [0]
}

test "inference and a survey call the same arrangement the best for a black frame" {
  first = Arrangement.parse("right back top left front bottom")
  expect infer(tiles_of(Scene.black.strip()), clues) is :ambiguous(doubt) and doubt.best == first
  expect surveyed([:black]).ask().best == first
}

test "a panorama that abstains can break a tie, by its lowest mismatch" {
  findings = surveyed([:clear, :top_turned, :bright_front]).ask(lead: 1)
  expect findings.verdict == :split and findings.count == 2 and findings.abstainers == 1
  expect findings.best == turned() and findings.dissenters == [0]
  expect findings.backers == 2 and findings.panoramas == 3
}

test "a black frame doesn't break a tie" {
  findings = surveyed([:clear, :top_turned, :black]).ask(lead: 1)
  expect findings.best == plain() and findings.dissenters == [1]
}
