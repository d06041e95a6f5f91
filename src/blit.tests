import random
import ./orientation { Orientation }

fn plain_blit(source: Window, pixel_size: Size, edit target: [u8], stride: Size) {
  for y in 0..source.height {
    for x in 0..source.width {
      for k in 0..pixel_size {
        from = source.origin + x * source.across + y * source.down
        target[y * stride + x * pixel_size + k] = source.bytes[from + k]
      }
    }
  }
}

// Both buffers end at their last pixel, so reading or writing past a row's end would panic. The
// gaps between the target's rows have to be left alone.
// `lead` is the number of bytes before the source's first pixel.
fn matches_plain(
  size: Size,
  width: Size,
  height: Size,
  gap: Size,
  turn: Orientation,
  lead: Size = 0,
) -> Bool {
  var rng = random.new(1)
  down = width * size + gap
  var bytes = List.filled(lead, u8(0))
  bytes.append(List.filled_by(height * down - gap, _ => u8(rng.below(256))))
  source = Window(bytes, size, lead, size, down, width, height).oriented(turn)
  stride = source.width * size + gap
  var fast = List.filled(source.height * stride - gap, u8(7)), plain = copy fast
  blit(source, edit fast, stride)
  plain_blit(source, size, edit plain, stride)
  fast == plain
}

const pixel_sizes = [1, 2, 3, 4, 6, 8]

test "every kernel matches the plain copy, at sizes around its vector's" {
  size = pixel_sizes[each(0..pixel_sizes.size)]
  turn = each(Orientation.all)
  for width in [1, 3, 4, 5, 7, 8, 9, 15, 16, 17, 33] {
    for height in [1, 4, 7, 8, 16, 19] { expect matches_plain(size, width, height, 5, turn) }
  }
}

type Kernel = Int where 0 <= it < 6
type Length = Int where 1 <= it <= 150

test "any window is copied as the plain copy does it" (
  kernel: Kernel,
  width: Length,
  height: Length,
  gap: u8,
  turn: Orientation,
) {
  expect matches_plain(pixel_sizes[kernel], width, height, gap, turn)
}

// A window is staged if its picture is too large for the cache, and its rows are far apart.
fn staged_matches_plain(size: Size, width: Size, height: Size, turn: Orientation) -> Bool {
  gap = max(0, (stage_side - width) * size) + line_size + 1
  matches_plain(size, width, height, gap, turn, lead: cached_size)
}

const sideways: [Orientation; 4] = [:turned_90, :turned_270, :mirrored_90, :mirrored_270]

test "staged transposes match the plain copy, at sizes around the stage's" {
  size = pixel_sizes[each(0..pixel_sizes.size)]
  turn = sideways[each(0..sideways.size)]
  for length in [16, 63, 64, stage_side - 1, stage_side, stage_side + 1, 2 * stage_side + 19] {
    expect staged_matches_plain(size, length, 17, turn)
    expect staged_matches_plain(size, 17, length, turn)
  }
}

test "any window of a large picture is copied as the plain copy does it" (
  kernel: Kernel,
  width: Length,
  height: Length,
  turn: Orientation,
) {
  expect staged_matches_plain(pixel_sizes[kernel], width, height, turn)
}
