import cubefaces { Arrangement, Cube, Face, Format, Image, Layout, Placement }
import ./pictures { any_arrangement, any_layout, noisy_faces, plain_sheet, plainly_arranged }

type Side = Int where 1 <= it <= 36

test "a strip becomes a cross" {
  rows = ["RRLLTTBBFF12", "rrllttbbff34"]
  strip = Image(:gray8, 12, 2, copy rows.join("").bytes)
  cross = Cube.from_sheet(strip, cubefaces.horizontal_strip).to_sheet(cubefaces.vertical_cross)
  expect cross.bytes
      .map(byte => if byte == 0 { '.' } else { byte })
      .chunks(6)
      .map(row => row.utf8_lossy())
    == [
      "..TT..",
      "..tt..",
      "LLFFRR",
      "llffrr",
      "..BB..",
      "..bb..",
      "..43..",
      "..21..",
    ]
}

test "a sheet is converted as it would be by hand, and converting back restores it" (
  format: Format,
  side: Side,
  from_seed: u64,
  to_seed: u64,
) {
  (from, to) = (any_layout(from_seed), any_layout(to_seed))
  faces = noisy_faces(format, side, from_seed)
  original = plain_sheet(faces, from)
  converted = Cube.from_sheet(original, from).to_sheet(to)
  expect converted == plain_sheet(faces, to)
  expect Cube.from_sheet(converted, to).to_sheet(from) == original
}

test "separate faces become a sheet, and come back" (format: Format, side: Side, seed: u64) {
  (arrangement, layout) = (any_arrangement(seed), any_layout(seed +% 1))
  faces = noisy_faces(format, side, seed)
  images = plainly_arranged(faces, arrangement)
  sheet = Cube.from_images(images, arrangement).to_sheet(layout)
  expect sheet == plain_sheet(faces, layout)

  cube = Cube.from_sheet(sheet, layout)
  expect cube.to_images(arrangement) == images
  expect cube.to_image(Placement { face: :front }) == faces[0]
}

test "a sheet has to divide into its layout's squares" {
  (width, height) = each((8, 5), (9, 6), (6, 8), (12, 2), (3, 0), (0, 0), (0, 1 << 50))
  sheet = Image.blank(:rgb8, width, height)
  expect Cube.from_sheet(sheet, cubefaces.horizontal_cross) fails :wrong_sheet_shape(_, _, 4, 3)
}

fn read_with_last(take last: Image) {
  var images = noisy_faces(:rgb8, 4, 1)
  images[5] = last
  _ = Cube.from_images(images, cubefaces.opengl_order)
}

test "separate faces have to be six like squares" {
  expect read_with_last(Image.blank(:rgb8, 4, 4)) succeeds
  expect read_with_last(Image.blank(:rgb8, 4, 5)) fails :not_square(5)
  expect read_with_last(Image.blank(:rgb8, 5, 5)) fails :unlike_first(5)
  expect read_with_last(Image.blank(:rgba8, 4, 4)) fails :unlike_first(5)
  expect Cube.from_images(noisy_faces(:rgb8, 0, 1), cubefaces.opengl_order) fails :not_square(0)
  expect Cube.from_images([], cubefaces.opengl_order) fails :wrong_face_count(0)
}

test "faces that span several threads' bands are converted exactly" {
  // A band has 128 rows, so these end on one's edge, just past it, and in its middle.
  side = each(128, 129, 150)
  arrangement = any_arrangement(u64(side))
  to = Layout.parse(
    "top:turned_90 left / back:mirrored front:mirrored_90 / right:turned_270 bottom:turned_180"
  )
  faces = noisy_faces(:rgb8, side, 1)
  cube = Cube.from_images(faces, arrangement)
  upright = Face.all.map(face => cube.to_image(Placement { face }))
  expect plainly_arranged(upright, arrangement) == faces
  expect cube.to_sheet(to) == plain_sheet(upright, to)

  bordered = Face.all.map(face => cube.to_image(Placement { face }, border: 3))
  expect cube.to_sheet(to, border: 3) == plain_sheet(bordered, to)
}

test "an empty picture with a huge width is refused, and doesn't overflow" {
  empty = Image(:rgba16, 1 << 56, 0, [])
  tall = Layout.parse("right / left / top / bottom / front / back" + " / .".repeat(200))
  expect Cube.from_sheet(empty, tall) fails :wrong_sheet_shape(_, 0, 1, 206)
  expect empty.oriented(:turned_90).height == 1 << 56
}
