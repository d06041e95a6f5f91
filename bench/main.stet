// Times the package on faces of 4,096 pixels a side.

import cubefaces { Clues, Cube, Format, Image, Layout, Logo, Tiles }
import ./pictures { noise }

const side = 4096

// Prints the best time of five, and the speed at which that wrote its result.
fn time<E>(name: Str, work: fn() -> Size fails E) fails E {
  var best = 1h, byte_count = 0
  for _ in 0..5 {
    start = Clock.monotonic()
    byte_count = work()
    best = min(best, Clock.monotonic() - start)
  }

  speed = F64(byte_count) / best.float_seconds() / 1e9
  Console.print("{name.pad_end(28)}{"{best.ms()}".pad_start(5)} ms  {speed.to_fixed(1)} GB/s")
}

// A black face makes a sheet with a logo be drawn twice, the second time on another background.
fn time_logos() {
  (from, cross) = (cubefaces.horizontal_strip, cubefaces.horizontal_cross)
  picture = noise(:rgb8, side, side)
  logo = Logo { picture, column: 0, row: 0 }
  (strip, black) = (noise(:rgb8, 6 * side, side), Image.blank(:rgb8, 6 * side, side))
  (cube, dark) = (Cube.from_sheet(strip, from), Cube.from_sheet(black, from))
  time("rgb8 cross", () => cube.to_sheet(cross).bytes.size)
  time("rgb8 cross, logo", () => cube.to_sheet(cross, logo: logo).bytes.size)
  time("rgb8 black cross, logo", () => dark.to_sheet(cross, logo: logo).bytes.size)
}

fn main() {
  from = cubefaces.horizontal_strip
  for format in Format.all {
    strip = noise(format, 6 * side, side)
    cube = Cube.from_sheet(strip, from)
    for turn in ["upright", "mirrored", "turned_90"] {
      to = Layout.parse(
        "left:{turn} front:{turn} right:{turn} / bottom:{turn} back:{turn} top:{turn}"
      )
      time("{format.name} {turn}", () => cube.to_sheet(to, border: 2).bytes.size)
    }
  }

  time_logos()

  // The search is slowest on blank tiles, where it can't rule anything out.
  blank = Image.blank(:rgb8, 6 * side, side)
  for may_mix_mirrors in [false, true] {
    start = Clock.monotonic()
    clues = Clues { front: 4, top: 2, may_mix_mirrors }
    if cubefaces.infer(Tiles.from_sheet(blank, from.grid), clues) is :ambiguous(doubt) {
      Console.print("found {doubt.count} ties in {(Clock.monotonic() - start).ms()} ms")
    }
  }
}
