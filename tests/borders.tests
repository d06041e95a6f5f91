import cubefaces { Cube, Face, Format, Image }
import ./pictures {
  any_arrangement, any_layout, in_order, noisy_faces, plain_sheet, plainly_arranged,
}
import ./space { Point, center, folded }

type Side = Int where 1 <= it <= 20

// Returns the color of each pixel, by where it is in space.
fn colors(faces: [Image]) -> Map<Point, List<u8>> {
  var found = Map<Point, List<u8>>()
  for i, image in faces {
    for y in 0..image.height {
      for x in 0..image.width {
        found[center(Face.all[i], image.width, x, y)] = copy image.pixel(x, y)
      }
    }
  }

  found
}

test "each border pixel is the one that lies there when the border is folded onto the cube" (
  format: Format,
  side: Side,
  wanted: Side,
  seed: u64,
) {
  border = min(wanted, side)
  faces = noisy_faces(format, side, seed)
  surface = colors(faces)
  for i, image in Cube.from_images(faces, in_order()).to_images(in_order(), border) {
    expect (image.width, image.height) == (side + 2 * border, side + 2 * border)
    for y in -border..side + border {
      for x in -border..side + border {
        point = if 0 <= x < side or 0 <= y < side {
          folded(center(Face.all[i], side, x, y), side)
        } else {
          // A corner has the nearest pixel of the top or the bottom.
          [a, b, c] = center(Face.all[i], side, x, y)
          [a.sign() * (side - 1), b.sign() * side, c.sign() * (side - 1)]
        }

        expect image.pixel(x + border, y + border)
          == (surface.get(point) else panic("off the cube"))
      }
    }
  }
}

test "smoothing gives one color at each point of a seam, from whichever face it's seen" (
  side: Side,
  seed: u64,
) {
  faces = noisy_faces(:gray8, side, seed)
  var smoothed = Map<Point, Int>()
  for i, image in Cube.from_images(faces, in_order()).to_images(in_order(), border: 1) {
    // Bilinear smoothing at a pixel's corner takes equal parts of the four pixels around it.
    for y in 0..=side {
      for x in 0..=side {
        around = [(x, y), (x + 1, y), (x, y + 1), (x + 1, y + 1)]
        total = around.sum(((column, row)) => Int(image.pixel(column, row)[0]))
        (a, b) = (center(Face.all[i], side, x - 1, y - 1), center(Face.all[i], side, x, y))
        expect smoothed.get_or_insert([a[0] + b[0], a[1] + b[1], a[2] + b[2]], total) == total
      }
    }
  }

  // Each point on a seam was shared, and not counted once for each face.
  expect smoothed.size == 6 * side * side + 2
}

test "borders turn with their faces, and come off again" (
  format: Format,
  side: Side,
  wanted: Side,
  seed: u64,
) {
  border = min(wanted, side)
  (arrangement, layout) = (any_arrangement(seed), any_layout(seed +% 1))
  faces = noisy_faces(format, side, seed)
  bordered = Cube.from_images(faces, in_order()).to_images(in_order(), border)

  stored = plainly_arranged(faces, arrangement)
  sheet = Cube.from_images(stored, arrangement).to_sheet(layout, border)
  expect sheet == plain_sheet(bordered, layout)
  expect Cube.from_sheet(sheet, layout, border).to_images(arrangement) == stored
  expect Cube.from_images(bordered, in_order(), border).to_images(arrangement) == stored
}

test "a border can't be wider than a face, or leave nothing of one" {
  faces = noisy_faces(:rgb8, 4, 1)
  cube = Cube.from_images(faces, in_order())
  expect cube.to_sheet(cubefaces.horizontal_cross, border: 5) fails :border_too_wide(5, 4)
  expect cube.to_images(in_order(), border: 1 << 56) fails :border_too_wide(_, 4)
  expect Cube.from_images(faces, in_order(), border: 1).tiles.side == 2
  expect Cube.from_images(faces, in_order(), border: 2) fails :border_too_wide(2, 1)
  expect Cube.from_images(faces, in_order(), border: 1 << 56) fails :border_too_wide(_, 1)
}
