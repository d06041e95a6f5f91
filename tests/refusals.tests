// What a refusal says.

import cubefaces { Cube, Image, Layout, Problem }
import ./scenes { surveyed }

fn refusal<T>(call: fn() -> T fails Problem) -> Text {
  _ = call() catch problem { return "{problem}" }
  panic("the call wasn't refused")
}

test "a sheet of the wrong shape is refused with its size and the layout's" {
  strip = Image.blank(:gray8, 6, 1)
  expect refusal(() => Cube.from_sheet(strip, cubefaces.horizontal_cross).tiles.side)
    == "6 by 1 pixels don't divide into 4 by 3 squares"
}

test "a layout's refusal names the unknown word, or the missing face" {
  expect refusal(() => Layout.parse("right left up bottom front back"))
    == "up isn't a face, such as top or top:turned_90"
  expect refusal(() => Layout.parse("right ".repeat(6))) == "no tile holds the front face"
}

test "a lead below 1 is refused with the lowest that's allowed" {
  expect refusal(() => surveyed([:clear]).ask(lead: 0)) == "a lead has to be at least 1, not 0"
}
