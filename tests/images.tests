import cubefaces { Format, Image, Orientation }
import ./pictures { noise, plainly_oriented }

// Orients the picture whose rows are "abc" and "def".
fn letters(orientation: Orientation) -> Text {
  image = Image.new(:gray8, 3, 2, copy "abcdef".bytes).oriented(orientation)
  image.bytes.chunks(image.width).map(row => row.utf8_lossy()).join("/")
}

test letters {
  :upright      => "abc/def"
  :turned_90    => "da/eb/fc"
  :turned_180   => "fed/cba"
  :turned_270   => "cf/be/ad"
  :mirrored     => "cba/fed"
  :mirrored_90  => "fc/eb/da"
  :mirrored_180 => "def/abc"
  :mirrored_270 => "ad/be/cf"
}

type Length = Int where 0 <= it <= 40

test "an image is oriented as it would be by hand, and its inverse restores it" (
  format: Format,
  width: Length,
  height: Length,
  orientation: Orientation,
) {
  image = noise(format, width, height, 1)
  stored = image.oriented(orientation)
  expect stored == plainly_oriented(image, orientation)
  expect stored.oriented(orientation.inverse()) == image
}

test "an image needs exactly its pixels' bytes" {
  expect Image.new(:rgb8, 2, 1, [1, 2, 3, 4, 5, 6]).pixel(1, 0) == [4, 5, 6]
  expect Image.new(:gray16, 1, 1, [1, 2]).into_bytes() == [1, 2]
  expect Image.new(:rgb8, 2, 1, [1, 2, 3, 4, 5]) fails :wrong_byte_count(2, 1, 5)
  expect Image.new(:gray8, 2, 1, [1, 2, 3]) fails :wrong_byte_count(2, 1, 3)

  // In 64 bits, this many pixels would wrap around to none.
  expect Image.new(:rgba8, 1 << 32, 1 << 32, []) fails :wrong_byte_count(_, _, 0)
}

test "two orientations combine into one" {
  (first, next) = (each(Orientation.all), each(Orientation.all))
  image = noise(:gray8, 3, 2, 1)
  expect image.oriented(first.then(next)) == image.oriented(first).oriented(next)
}
