// Times a day's batch of drone panoramas, handled one after another as a caller would. Painting
// and shuffling the strips stands in for decoding them, and isn't timed.
//
// An argument says how many times to repeat the batch.

import cubefaces { Arrangement, Clues, Cube, Face, Format, Image, Layout, Placement, Tiles }
import random
import ./pictures { Sky, landscape }

data Kind { count: Size, format: Format, side: Size }

const kinds = [
  Kind { count: 30, format: :rgb8, side: 4096 },
  Kind { count: 30, format: :rgba8, side: 2048 },
  Kind { count: 10, format: :rgb16, side: 3000 },
  Kind { count: 300, format: :rgb8, side: 512 },
]

data Totals {
  inferring: Duration = 0s,
  cross: Duration = 0s,
  faces: Duration = 0s,
  back: Duration = 0s,
  ambiguous: Int = 0,
  digest: u64 = 0,
}

fn Totals.time(self) -> Duration { @inferring + @cross + @faces + @back }

// Stands in for saving a picture, by sampling it.
fn Totals.keep(edit self, image: Image) {
  for at in 0..image.bytes.size by image.bytes.size / 61 + 1 {
    @digest = @digest *% 1_000_003 +% u64(image.bytes[at])
  }
}

// Returns the time since the last lap.
fn lap(edit start: MonotonicTime) -> Duration {
  now = Clock.monotonic()
  now - replace(edit start, now)
}

fn handle(strip: Image, clues: Clues, edit totals: Totals) {
  var start = Clock.monotonic()
  tiles = Tiles.from_sheet(strip, cubefaces.horizontal_strip.grid)
  arrangement = match cubefaces.infer(tiles, clues) {
    :found(only) => only
    :ambiguous(doubt) => {
      totals.ambiguous += 1
      doubt.best
    }
  }

  cube = Cube { tiles, arrangement }
  totals.inferring += lap(edit start)

  cross = cube.to_sheet(cubefaces.horizontal_cross, border: 2)
  totals.keep(cross)
  totals.cross += lap(edit start)

  for face in cube.to_images(cubefaces.opengl_order, border: 1) { totals.keep(face) }
  totals.faces += lap(edit start)

  drone_layout = Layout { ..cubefaces.horizontal_strip, arrangement }
  totals.keep(Cube.from_sheet(cross, cubefaces.horizontal_cross, border: 2).to_sheet(drone_layout))
  totals.back += lap(edit start)
}

fn shuffled_layout(edit rng: random.Rng) -> Layout {
  var faces = Face.all.list()
  rng.shuffle(edit faces)
  placements =
    faces.map(face => Placement { face, orientation: cubefaces.Orientation.all[rng.below(4)] })

  Layout { ..cubefaces.horizontal_strip, arrangement: Arrangement(placements) }
}

// Handles one landscape `count` times, shuffled another way each time.
fn handle_all(kind: Kind, sky: Sky, count: Size, edit rng: random.Rng, edit totals: Totals) {
  var layout = cubefaces.horizontal_strip, strip = landscape(kind.format, kind.side, sky)
  for _ in 0..count {
    next = shuffled_layout(edit rng)
    strip = Cube.from_sheet(strip, layout).to_sheet(next)
    layout = next
    clues = Clues { front: next.arrangement.tile_of(:front), top: next.arrangement.tile_of(:top) }
    handle(strip, clues, edit totals)
  }
}

fn main() {
  repeats = Env.args().first()?.to_int() else 1
  var rng = random.new(1), whole = 0s
  for kind in kinds {
    var totals = Totals {}
    count = kind.count * repeats
    handle_all(kind, :cloudy, count - count / 4, edit rng, edit totals)
    handle_all(kind, :blank, count / 4, edit rng, edit totals)
    name = "{count} {kind.format.name} of {kind.side}"
    Console.print("{name}: {totals.ambiguous} ambiguous, digest {totals.digest}")
    Totals { inferring, cross, faces, back, .. } = totals
    Log.line(
      "  infer {inferring.ms()}, cross {cross.ms()}, faces {faces.ms()}, back {back.ms()} ms"
    )
    whole += totals.time()
  }

  Log.line("{whole.ms()} ms in all")
}
