// Sorts out a drone's strip of faces, and saves it and the result in the working folder.

import cubefaces { Arrangement, Clues, Cube, Face, Image, Layout, Placement, Tiles }
import io
import ./scene { Weather, photograph }

fn main() {
  strip = from_drone(:cloudy)
  io.save("strip.ppm", to_ppm(strip))
  if sort_out(strip) is some(cross) { io.save("cross.ppm", to_ppm(cross)) }

  Console.print("Under a blank sky:")
  _ = sort_out(from_drone(:overcast))
}

// Returns a cross with borders. All that's known of the strip is where its front and top are.
fn sort_out(strip: Image) -> Image? {
  tiles = Tiles.from_sheet(strip, cubefaces.horizontal_strip.grid)
  match cubefaces.infer(tiles, Clues { front: 2, top: 4 }) {
    :found(arrangement) => {
      Console.print("The strip is {arrangement}")
      Cube { tiles, arrangement }.to_sheet(cubefaces.horizontal_cross, border: 2)
    }
    :ambiguous(doubt) => {
      Console.print("{doubt.count} arrangements fit equally well")
      for tile in doubt.uncertain_tiles() {
        Console.print(
          "Tile {tile} may be {doubt.candidates[tile].map(each => "{each}").join(" or ")}"
        )
      }

      none
    }
  }
}

fn from_drone(weather: Weather) -> Image {
  faces = Face.all.map(face => photograph(face, 256, weather))
  cube = Cube.from_images(faces, Arrangement(Face.all.map(face => Placement { face })))
  cube.to_sheet(
    Layout.parse("back:turned_180 bottom:turned_90 front left:turned_270 top:turned_90 right")
  )
}

fn to_ppm(image: Image) -> List<u8> {
  concat(["P6 {image.width} {image.height} 255\n", image.bytes])
}
