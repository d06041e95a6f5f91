// Times the package on faces of 4,096 pixels a side.

import cubefaces { Format, Image, Orientation }

const side = 4096

fn pattern(format: Format, width: Size, height: Size) -> Image {
  bytes = List.filled_by(width * height * format.pixel_size, i => u8.wrap(i + (i >> 12)))
  Image.new(format, width, height, bytes)
}

// Prints the best time of five, and the speed at which that wrote its result.
fn time<E>(name: Str, work: fn() -> Size fails E) fails E {
  var best = 1h, byte_count = 0
  for _ in 0..5 {
    start = Clock.monotonic()
    byte_count = work()
    best = min(best, Clock.monotonic() - start)
  }

  speed = F64(byte_count) / best.float_seconds() / 1e9
  Console.print("{name.pad_end(28)}{"{best.ms()}".pad_start(5)} ms  {speed.to_fixed(1)} GB/s")
}

fn main() {
  for format in Format.all {
    face = pattern(format, side, side)
    for orientation in [Orientation.upright, :mirrored, :turned_90] {
      time("{format.name} {orientation.name}", () => face.oriented(orientation).bytes.size)
    }
  }
}
