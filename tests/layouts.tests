import cubefaces { Arrangement, Cell, Layout, Placement }
import random
import ./pictures { any_arrangement, any_layout }

test "a layout's tiles are numbered in reading order" {
  Layout { grid, arrangement } = cubefaces.vertical_cross
  expect (grid.columns, grid.rows) == (3, 4)
  expect grid.cells[0] == Cell { column: 1, row: 0 }
  expect grid.cells[3] == Cell { column: 2, row: 1 }
  expect arrangement.tile_of(:right) == 3
  expect arrangement.placements[5] == Placement { face: :back, orientation: :turned_180 }
}

// The proofs start from a Layout, so this is what ties one to the words that asked for it.
test "each word's face and orientation go in the cell where it's written" (seed: u64) {
  var rng = random.new(seed), wanted = any_arrangement(seed).placements.map(each => some(each))
  columns = 1 + rng.below(7)
  rows = 6.ceil_div(columns) + rng.below(3)
  wanted.grow_to(columns * rows, none)
  rng.shuffle(edit wanted)
  words = wanted.map(each => match each {
    some(placement) => "{placement.face.name}:{placement.orientation.name}"
    none => "."
  })

  layout = Layout.parse(words.chunks(columns).map(row => row.join(" ")).join(" / "))
  expect (layout.grid.columns, layout.grid.rows) == (columns, rows)
  expect layout.arrangement.placements.list() == wanted.filter_map(each => each)
  for tile, cell in layout.grid.cells {
    expect wanted[cell.row * columns + cell.column] == layout.arrangement.placements[tile]
  }

  expect Layout.parse("{layout}") == layout
  expect Arrangement.parse(words.filter(word => word != ".").join(" ")) == layout.arrangement
}

test "a cross on three lines is the horizontal cross" {
  layout = Layout.parse(". top . .\nleft front right back\n. bottom . .")
  expect (layout.grid.columns, layout.grid.rows) == (4, 3)
  expect layout == cubefaces.horizontal_cross
  expect "{layout}" == ". top . . / left front right back / . bottom . ."
}

test "lines without words are ignored, and a slash beside a line break ends just one row" {
  text = each(
    "\nright left top\r\n\r\nbottom front back\r\n",
    "right left top /\nbottom front back",
    "right left top\n/ bottom front back",
    "right left top\n/\nbottom front back",
    "right left top\rbottom front back",
  )

  expect Layout.parse(text) == cubefaces.three_by_two
}

test "an arrangement has no rows, so a line break there is a space" {
  expect Arrangement.parse("right left top\nbottom front back") == cubefaces.opengl_order
}

test "uneven lines are refused, and so is a slash with no row on one side" {
  text = each(
    "top\nleft front right back\nbottom",
    "right left\ntop / bottom front back",
    "right left top bottom front back /",
    "\n/ right left top bottom front back",
    "right left top /\n/ bottom front back",
  )

  expect Layout.parse(text) fails :uneven_rows
}

test "a no-break space is a word, whatever divides the rows" {
  text = ["right", "\u{a0}", "left", "top", "bottom", "front", "back"].join(each("/", "\n"))
  expect Layout.parse(text) fails :unknown_word("\u{a0}")
}

test "a layout without words has no faces" {
  expect Layout.parse(each(" ", "/", "\r\n", "\n/\n")) fails :wrong_face_count(0)
}

// Returns white space, which may be empty, and may have line breaks and lines without words.
fn any_gap(edit rng: random.Rng) -> Text {
  pieces = [" ", "\t", "\u{c}", "\n", "\r", "\r\n"]
  List.filled_by(rng.below(4), _ => pieces[rng.below(pieces.size)]).join("")
}

// Writes rows with a slash, line breaks or both between them, and any gap at each end. A row
// without words can only be written with slashes.
fn divided_any_way(rows: [Str], edit rng: random.Rng) -> Text {
  var text = any_gap(edit rng)
  for i, row in rows {
    if i > 0 {
      needs_slash = row.is_empty() or rows[i - 1].is_empty()
      text.add(if needs_slash { "/" } else { ["/", "\n", "\r"][rng.below(3)] })
    }

    text.add(any_gap(edit rng) + row + any_gap(edit rng))
  }

  text
}

test "rows mean the same whether slashes, line breaks or both divide them" (seed: u64) {
  var rng = random.new(seed)
  layout = any_layout(seed)
  printed = "{layout}".replace(" ", [" ", "\t", " \u{c} "][rng.below(3)])
  rows = printed.split('/').map(row => row.trim())
  expect Layout.parse(divided_any_way(rows, edit rng)) == layout

  // One more row is refused wherever it goes, if it's too wide or has no cells at all.
  for width in [0, layout.grid.columns + 1] {
    extra = ". ".repeat(width)
    at = rng.below(rows.size + 1)
    uneven = rows[..at] + [extra[..]] + rows[at..]
    expect Layout.parse(divided_any_way(uneven, edit rng)) fails :uneven_rows
  }
}

test "a layout prints as it's written" {
  text = each(
    "back left:mirrored top:turned_270 / bottom front:mirrored_90 right",
    ". . top . / back left front right / . . bottom . / . . . .",
  )

  expect "{Layout.parse(text)}" == text
}

test "an arrangement prints as it's written, apart from spaces and the default orientation" {
  parsed = Arrangement.parse(" top:upright  left\tfront right back:turned_90 bottom\n")
  expect "{parsed}" == "top left front right back:turned_90 bottom"
}

test "a layout needs each face once, in even rows" {
  expect Layout.parse("") fails :wrong_face_count(0)
  expect Layout.parse("right left top bottom front") fails :wrong_face_count(5)
  expect Layout.parse("right left top bottom front back back") fails :wrong_face_count(7)
  expect Layout.parse("right left top top front back") fails :missing_face(:bottom)
  expect Layout.parse("top / left front right back / bottom") fails :uneven_rows
  expect Layout.parse("right left up bottom front back") fails :unknown_word("up")
  expect Layout.parse("right left top:45 bottom front back") fails :unknown_word("top:45")
  expect Arrangement.parse("right left") fails :wrong_face_count(2)
}

test "a layout with two things wrong is refused for the first" {
  expect Layout.parse("right left up / bottom") fails :unknown_word("up")
  expect Layout.parse("right left top / bottom up") fails :uneven_rows
  expect Layout.parse("right ".repeat(5)) fails :wrong_face_count(5)
  expect Layout.parse("right ".repeat(6)) fails :missing_face(:front)
  expect Layout.parse("right left top: bottom front back") fails :unknown_word("top:")
}
