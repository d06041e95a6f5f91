// Times tiny and unusual inputs, which a change that suits large panoramas may slow down.

import cubefaces { Clues, Cube, Format, Layout, Tiles }
import ./pictures { noise }

// Prints the mean time of as many calls as fit in a fifth of a second.
fn time<E>(name: Str, work: fn() -> Int fails E) fails E {
  start = Clock.monotonic()
  var calls = 0, answer = 0
  while Clock.monotonic() - start < 200ms {
    answer = work()
    calls += 1
  }

  micros = (Clock.monotonic() - start).float_seconds() * 1e6 / F64(calls)
  Console.print("{name.pad_end(36)}{micros.to_fixed(1).pad_start(10)} us  ({answer})")
}

fn fits(tiles: Tiles, may_mix_mirrors: Bool) -> Int {
  match cubefaces.infer(tiles, Clues { front: 0, top: 1, may_mix_mirrors }) {
    :found(_) => 1
    :ambiguous(doubt) => doubt.count
  }
}

fn main() {
  turned =
    Layout.parse("left:turned_90 front:turned_180 right / bottom:turned_270 back top:mirrored")
  for side in [1, 8, 64, 200] {
    strip = noise(:rgb8, 6 * side, side)
    cube = Cube.from_sheet(strip, cubefaces.horizontal_strip)
    time("side {side}: sheet", () => cube.to_sheet(turned, border: 1).width)
    time("side {side}: faces", () => cube.to_images(turned.arrangement, border: 1)[0].width)
    time("side {side}: widest border", () => cube.to_sheet(turned, border: side).width)
    time("side {side}: infer from noise", () => fits(cube.tiles, false))
  }

  strip = noise(:gray16, 6 * 100, 100)
  tiles = Tiles.from_sheet(strip, cubefaces.horizontal_strip.grid)
  time("infer from noise, mirrors mixed", () => fits(tiles, true))
  for format in [Format.gray8, Format.rgb8] {
    for (width, height) in [(1, 1_000_000), (1_000_000, 1), (16, 100_000), (100_000, 16)] {
      image = noise(format, width, height)
      time("{format.name} {width} by {height}: turn", () => image.oriented(:turned_90).width)
      time("{format.name} {width} by {height}: flip", () => image.oriented(:mirrored_180).width)
    }
  }
}
