// Times a survey of a day's 370 panoramas, against inferring each. They're painted beforehand.

import cubefaces { Clues, Image, Survey, Tiles }
import ./pictures { drone_clues, from_drone }

const batch_size = 370

fn compare(name: Str, strips: [Image], may_mix_mirrors: Bool, lead: Int) {
  clues = Clues { ..drone_clues, may_mix_mirrors }
  tiles = strips.map(strip => Tiles.from_sheet(strip, cubefaces.horizontal_strip.grid))
  start = Clock.monotonic()
  var ambiguous = 0
  for number in 0..batch_size {
    if cubefaces.infer(tiles[number % tiles.size], clues) is :ambiguous(_) { ambiguous += 1 }
  }

  inferred = Clock.monotonic()
  var survey = Survey(clues)
  for number in 0..batch_size { survey.add(tiles[number % tiles.size]) }
  added = Clock.monotonic()
  findings = survey.ask(lead)
  asked = Clock.monotonic()
  Console.print(
    "{name}, {if may_mix_mirrors { "mirrors" } else { "no mirrors" }}, lead {lead}: "
      + "infer {(inferred - start).ms()} ms ({ambiguous} ambiguous), "
      + "add {(added - inferred).ms()} ms, ask {(asked - added).ms()} ms "
      + "({findings.verdict.name}, {findings.count})"
  )
}

fn main() {
  for side in [32, 512, 4096] {
    strips = [from_drone(:rgb8, side, :cloudy), from_drone(:rgb8, side, :blank)]
    for may_mix_mirrors in [false, true] {
      for lead in [2, 1000] { compare("side {side}", strips, may_mix_mirrors, lead) }
    }
  }

  // Nothing can be ruled out in fog.
  for may_mix_mirrors in [false, true] {
    compare("fog", [Image.blank(:rgb8, 6 * 32, 32)], may_mix_mirrors, 2)
  }
}
