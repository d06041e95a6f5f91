// Pictures for tests, and plain ways to turn them that share no code with the package's.

import cubefaces { Arrangement, Face, Format, Image, Layout, Orientation, Placement }
import random

pub fn painted(
  format: Format,
  width: Size,
  height: Size,
  color: fn(Int, Int) -> List<u8>,
) -> Image {
  var bytes = List<u8>()
  for y in 0..height {
    for x in 0..width { bytes.append(color(x, y)) }
  }

  Image.new(format, width, height, bytes) catch e { panic("{e}") }
}

// Reads rows of gray pixels, with a slash between them.
pub fn gray(text: Str) -> Image {
  rows = text.split('/').map(row => row.words().map(word => u8(word.to_int() else panic("{word}"))))
  painted(:gray8, rows[0].size, rows.size, (x, y) => [rows[y][x]])
}

pub fn noise(format: Format, width: Size, height: Size, seed: u64) -> Image {
  var rng = random.new(seed)
  painted(
    format,
    width,
    height,
    (_, _) => List.filled_by(format.pixel_size, _ => u8(rng.below(256))),
  )
}

pub fn plainly_oriented(image: Image, orientation: Orientation) -> Image {
  var turned = if orientation.is_mirrored { mirror(image) } else { copy image }
  for _ in 0..orientation.quarter_turns { turned = turn_clockwise(turned) }
  turned
}

fn mirror(image: Image) -> Image {
  painted(
    image.format,
    image.width,
    image.height,
    (x, y) => copy image.pixel(image.width - 1 - x, y),
  )
}

fn turn_clockwise(image: Image) -> Image {
  painted(
    image.format,
    image.height,
    image.width,
    (x, y) => copy image.pixel(y, image.height - 1 - x),
  )
}

// Returns six different faces, in the order of `Face.all`.
pub fn noisy_faces(format: Format, side: Size, seed: u64) -> List<Image> {
  List.filled_by(6, i => noise(format, side, side, seed +% u64(i)))
}

// Upright faces, in the order of `Face.all`.
pub fn in_order() -> Arrangement { Arrangement(Face.all.map(face => Placement { face })) }

// Stores upright faces, which are in the order of `Face.all`, as the arrangement says.
pub fn plainly_arranged(faces: [Image], arrangement: Arrangement) -> List<Image> {
  arrangement.placements.map(each => plainly_oriented(faces[Int(each.face)], each.orientation))
}

pub fn plain_sheet(faces: [Image], layout: Layout) -> Image {
  tiles = plainly_arranged(faces, layout.arrangement)
  (format, side) = (faces[0].format, faces[0].width)
  painted(format, layout.grid.columns * side, layout.grid.rows * side, (x, y) => {
    match layout.grid.cells.find_where(cell => cell.column == x / side and cell.row == y / side) {
      some(tile) => copy tiles[tile].pixel(x % side, y % side)
      none => List.filled(format.pixel_size, 0)
    }
  })
}

pub fn any_arrangement(seed: u64, orientations: [Orientation] = Orientation.all) -> Arrangement {
  var rng = random.new(seed), faces = Face.all.list()
  rng.shuffle(edit faces)
  Arrangement(faces.map(face => Placement {
    face,
    orientation: orientations[rng.below(orientations.size)],
  }))
}

// Scatters the faces over a grid of any small shape.
pub fn any_layout(seed: u64) -> Layout {
  var rng = random.new(seed), words = any_arrangement(seed).placements.map(each => "{each}")
  columns = 1 + rng.below(6)
  words.grow_to(columns * (6.ceil_div(columns) + rng.below(2)), ".")
  rng.shuffle(edit words)
  Layout.parse(words.chunks(columns).map(row => row.join(" ")).join("/"))
}
