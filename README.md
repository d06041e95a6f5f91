# cubefaces
A Stet package that converts panoramas among the layouts of a cube's six faces. It reads strips,
crosses and separate faces, works out an unknown arrangement from the faces' edges, and adds borders
so that smoothing shows no seams. It works on pixels in memory, so decoding files is up to you.

Add it with `stet add PATH/TO/THIS/FOLDER drone/cubefaces`.

## Converting
```stet
import drone/cubefaces { Cube, Image, Layout }

fn main() {
  strip = Image(:rgb8, 6 * 512, 512, List.filled(6 * 512 * 512 * 3, 0))  // Your decoded pixels.
  cube = Cube.from_sheet(strip, cubefaces.horizontal_strip)

  cross = cube.to_sheet(cubefaces.horizontal_cross)
  faces = cube.to_images(cubefaces.opengl_order, border: 1)
  custom = cube.to_sheet(Layout.parse("left front right / bottom:turned_90 back top:mirrored"))
  Console.print("{cross.width} {faces[0].width} {custom.width}")  // 2048 514 1536
}
```
A *sheet* is one picture with all six faces, and a *tile* is one stored square. Tiles are numbered
from 0, in reading order. `Cube.from_images` reads six separate faces. A Cube borrows its pictures,
so reading one copies nothing. The formats are `gray8`, `rgb8`, `rgba8`, and `gray16`, `rgb16`
and `rgba16`, whose low bytes come first. Input that doesn't fit fails with a `Problem`.

| Preset | Its text |
|-|-|
| `horizontal_strip` | `right left top bottom front back` |
| `vertical_strip` | `right / left / top / bottom / front / back` |
| `three_by_two` | `right left top / bottom front back` |
| `horizontal_cross` | `. top . . / left front right back / . bottom . .` |
| `vertical_cross` | `. top . / left front right / . bottom . / . back:turned_180 .` |
| `opengl_order`, for separate faces | `right left top bottom front back`, for `Arrangement.parse` |

Faces are seen from inside the cube, and are upright as in the horizontal cross. One may be stored
`turned_90`, `turned_180` or `turned_270` clockwise, `mirrored` left to right, or mirrored and then
turned, as in `mirrored_90`. A dot is an empty cell, whose bytes are written as zeros.

**Borders.** When you write, `border: n` adds n pixels on each side of every face, up to a face's
width. When you read, it takes them off. Three faces meet at a corner of the cube, and all three fill
their border's corner with the top or bottom face's pixel there.

## Inferring an arrangement
```stet
import drone/cubefaces { Clues, Cube, Image, Tiles }

fn main() {
  strip = Image.blank(:rgb8, 6 * 512, 512)  // Yours will have more to go on.
  tiles = Tiles.from_sheet(strip, cubefaces.horizontal_strip.grid)
  match cubefaces.infer(tiles, Clues { front: 2, top: 4 }) {
    :found(arrangement) => {
      cross = Cube { tiles, arrangement }.to_sheet(cubefaces.horizontal_cross)
      Console.print("{arrangement} makes a cross {cross.width} pixels wide")
    }
    :ambiguous(doubt) => Console.print("{doubt.count} fit; tiles {doubt.uncertain_tiles()} are unsure")
  }
}
```
Say which tiles are the front and the top, and `infer` finds the arrangement whose seams differ
least. If any other comes within 10% of it, you get `:ambiguous`, with each tile's `candidates`.
`Clues` can change that `tolerance_percent`, and give a `front_orientation` or a `top_orientation`,
which settles a blank sky. Mirrored faces are only tried if one of those is mirrored, or with
`may_mix_mirrors: true`. `:found` means the best of what the clues allow, so if you doubt the clues,
look at `cube.mismatch()`, the mean difference across the seams.

## The demo, and speed
`stet build demo/main.stet -o tmp/demo && tmp/demo` paints a drone's shuffled strip, sorts it out,
and saves strip.ppm and cross.ppm. Then it tries a blank sky.

`stet build bench/main.stet -o tmp/bench && tmp/bench` times six faces of 4,096 pixels a side. In
`rgb8` (300 MB) on a four-core Xeon, copying or mirroring them takes about 20 ms, and turning them
about 30 ms. One core takes three to four times as long. About 11 ms of either is the system clearing
the new picture's memory. Inference takes under a millisecond on a landscape. It's slowest on blank
faces or pure noise, at about 3 ms, or 40 to 100 ms with mirrors mixed.

bench/batch.stet times a day's 370 panoramas, of up to that size. Each is inferred, written as a
cross and as separate faces, and converted back, in about 5 s in all. The peak of 1.3 GB is just the
pictures: the largest strip, its cross and one more result. A cross takes twice a strip's memory,
since its empty cells count. bench/odd.stet times tiny and unusual inputs.

## What's proved
These hold for calls that return, at every size.
- An arrangement has every face, and a layout's tiles are in different cells of its grid.
- `Tiles` accepts pictures exactly when they make six like squares in the grid's shape, and the
  border leaves a face.
- Undoing an orientation picks out the same pixels, in the same order.
- Given the upright faces, the pixel that's picked for each place along a border's edge is the one
  that lies there when the border is folded onto the cube, by OpenGL's coordinates.
- In the table of seams that inference uses, the rows that are paired touch, pixel for pixel.

## What's only tested
- Copying the pixels that were picked, with vector code and threads, against a plain copy.
- Whole conversions and round trips, against turning each face by hand, and with faces of 4,096
  pixels a side in an optimized build. That includes finding the upright faces, and turning and
  placing the borders.
- The borders' corners, and that bilinear smoothing agrees on both sides of every seam.
- Measuring seams, inference and its reports of ambiguity, against plain versions, against trying
  every arrangement, and on painted landscapes with noise. No real drone photographs were at hand.

Indexes and arithmetic that the compiler can't prove safe are checked at run time.
