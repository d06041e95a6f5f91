import cubefaces { Cube, Format, Image }
import ./pictures { any_arrangement, noisy_faces, plainly_arranged }
import ./space { contacts, difference }

type Side = Int where 1 <= it <= 9

test "the mismatch is the mean difference of the pixels that touch in space" (
  format: Format,
  side: Side,
  seed: u64,
) {
  faces = noisy_faces(format, side, seed)
  touching = contacts(side)
  expect touching.size == 12 * side

  total = touching.sum(contact => {
    (a, b) = (contact.a, contact.b)
    difference(format, faces[Int(a.0)].pixel(a.1, a.2), faces[Int(b.0)].pixel(b.1, b.2))
  })

  channels = match format {
    :gray8 | :gray16 => 1
    :rgb8 | :rgb16 => 3
    :rgba8 | :rgba16 => 4
  }

  arrangement = any_arrangement(seed)
  stored = plainly_arranged(faces, arrangement)
  expect Cube.from_images(stored, arrangement).mismatch() == F64(total) / F64(12 * side * channels)
}

test "a white face among black ones spoils a third of the seams" {
  var images = List.filled(6, Image.blank(:gray8, 2, 2))
  images[3] = Image(:gray8, 2, 2, [255, 255, 255, 255])
  expect Cube.from_images(images, cubefaces.opengl_order).mismatch() == 85.0
}
