# cubefaces
A drone stores a panorama as the six faces of a cube, in an order and with turns that a viewer may
not expect. This Stet package works out how they're stored, by comparing their edges, and converts
them to the layout that you want. It can add a border to each face, so that smoothing shows no
seams. It works on pixels in memory, so decoding and saving files is up to you.

Converting is proved to keep every pixel of every face. Inference is proved to find the arrangement
whose edges match best, of those that your clues allow, or to say that several match about as well.
That the best match is the true arrangement is only tested, on painted landscapes. The details are
under [What's proved](#whats-proved) and [What's only tested](#whats-only-tested).

## From a drone's strips to a bordered cross
Add the package to your project with `stet add PATH/TO/THIS/FOLDER drone/cubefaces`. That takes two
to seven minutes on four cores, since it runs some of the package's proofs again. `stet prove deps`
runs them all.

Look at one of your drone's strips, and see which of its six squares is the front and which is the
top, counting from 0. Then survey a batch, and convert with the arrangement that's found. To try it,
save this program as src/main.stet, and run `stet run src/main.stet`.
```stet
import drone/cubefaces { Clues, Cube, Image, Survey, Tiles }

// These stand in for your decoded photographs. Each is a strip of six gray faces of 2 by 2 pixels.
// The second has a blank sky, and the third has blank ground.
const photos: List<List<u8>> = [
  [40, 30, 40, 10, 50, 60, 50, 10, 50, 80, 60, 70, 80, 70, 30, 20, 10, 20, 80, 40, 60, 70, 20, 30],
  [40, 30, 40, 10, 90, 90, 90, 10, 90, 90, 90, 90, 90, 90, 30, 20, 10, 20, 90, 40, 90, 90, 20, 30],
  [10, 10, 10, 10, 50, 60, 50, 10, 50, 80, 60, 70, 80, 70, 10, 10, 10, 10, 80, 10, 60, 70, 10, 10],
]

fn decode(number: Int) -> Image { Image(:gray8, 12, 2, photos[number]) }

fn main() {
  // Work out how the drone stores its panoramas.
  grid = cubefaces.horizontal_strip.grid
  var survey = Survey(Clues { front: 2, top: 4 })
  for number in 0..photos.size {
    strip = decode(number)  // It's freed before the next is decoded.
    survey.add(Tiles.from_sheet(strip, grid))
  }

  findings = survey.ask()
  match findings.verdict {
    :found => Console.print("{findings.backers} of {findings.panoramas} back this arrangement:")
    :ambiguous => return Console.print("Tiles {findings.uncertain_tiles()} are unsure")
    :split => return Console.print("These may be from two drones")
  }

  Console.print("{findings.best}")

  // Convert each to a cross, with a border of one pixel around every face.
  for number in 0..photos.size {
    if findings.dissenters.has(number) { Console.print("Check photo {number}, which disagrees") }
    strip = decode(number)
    cube = Cube { tiles: Tiles.from_sheet(strip, grid), arrangement: findings.best }
    cross = cube.to_sheet(cubefaces.horizontal_cross, border: 1)
    Console.print("Photo {number} makes a cross of {cross.width} by {cross.height} pixels")
    if number == 0 { show(cross) }  // You'd save each cross here.
  }
}

fn show(picture: Image) {
  for row in picture.bytes.chunks(picture.width) {
    Console.print(row.map(level => "{level}".pad_start(3)).join(""))
  }
}
```
It prints this. Each face is upright in a cell of 4 by 4 pixels, and the zeros are the empty cells.
```text
3 of 3 back this arrangement:
back:turned_180 bottom:turned_90 front left:turned_270 top:turned_90 right
Photo 0 makes a cross of 16 by 12 pixels
  0  0  0  0 80 80 70 70  0  0  0  0  0  0  0  0
  0  0  0  0 80 80 70 70  0  0  0  0  0  0  0  0
  0  0  0  0 50 50 60 60  0  0  0  0  0  0  0  0
  0  0  0  0 50 50 60 60  0  0  0  0  0  0  0  0
 80 80 50 50 50 50 60 60 60 60 70 70 70 70 80 80
 80 80 50 50 50 50 60 60 60 60 70 70 70 70 80 80
 40 40 10 10 10 10 20 20 20 20 30 30 30 30 40 40
 40 40 10 10 10 10 20 20 20 20 30 30 30 30 40 40
  0  0  0  0 10 10 20 20  0  0  0  0  0  0  0  0
  0  0  0  0 10 10 20 20  0  0  0  0  0  0  0  0
  0  0  0  0 40 40 30 30  0  0  0  0  0  0  0  0
  0  0  0  0 40 40 30 30  0  0  0  0  0  0  0  0
Photo 1 makes a cross of 16 by 12 pixels
Photo 2 makes a cross of 16 by 12 pixels
```
`:found` doesn't rule out a wrong answer, so read the warnings under
[Inferring an arrangement](#inferring-an-arrangement) and [Surveying a batch](#surveying-a-batch).

## Converting
If you already know how a panorama is stored, read it as a `Cube`, and write that in any layout.
```stet
import drone/cubefaces { Cube, Image, Layout }

fn main() {
  strip = Image(:rgb8, 6 * 512, 512, List.filled(6 * 512 * 512 * 3, 0))  // Your decoded pixels.
  cube = Cube.from_sheet(strip, cubefaces.horizontal_strip)

  cross = cube.to_sheet(cubefaces.horizontal_cross)
  faces = cube.to_images(cubefaces.opengl_order, border: 1)
  custom = cube.to_sheet(Layout.parse("left front right / bottom:turned_90 back top:mirrored"))
  Console.print("{cross.width} {faces[0].width} {custom.width}")
}
```
```text
2048 514 1536
```
A *sheet* is one picture with all six faces, and a *tile* is one stored square. Tiles are numbered
from 0, in reading order. `Cube.from_images` reads six separate faces. A Cube borrows its pictures,
so reading one copies nothing. The formats are `gray8`, `rgb8`, `rgba8`, and `gray16`, `rgb16`
and `rgba16`, whose low bytes come first. Input that doesn't fit fails with a `Problem`.

| Preset | Its text |
|-|-|
| `horizontal_strip` | `right left top bottom front back` |
| `vertical_strip` | `right / left / top / bottom / front / back` |
| `three_by_two` | `right left top / bottom front back` |
| `horizontal_cross` | `. top . . / left front right back / . bottom . .` |
| `vertical_cross` | `. top . / left front right / . bottom . / . back:turned_180 .` |
| `opengl_order`, for separate faces | `right left top bottom front back`, for `Arrangement.parse` |

Faces are seen from inside the cube, and are upright as in the horizontal cross. One may be stored
`turned_90`, `turned_180` or `turned_270` clockwise, `mirrored` left to right, or mirrored and then
turned, as in `mirrored_90`. A dot is an empty cell. It's written as zeros, unless you
[add a logo](#adding-a-logo), which may also need a nearly black background.

**Rows.** A slash ends a row, and so does a line break (a line feed, a carriage return or both).
Lines without words are ignored, and a slash with line breaks beside it ends just one row. Uneven
rows are refused, and so is a slash with no row on one side. A layout prints with slashes. An
arrangement of separate faces has no rows, so a line break there is a space.

**Empty cells.** A sheet that's read by the wrong layout could lose faces in that layout's empty
cells. So `Cube.from_sheet` and `Tiles.from_sheet` check them, by this rule:
- A cell's *middle* leaves out a quarter of its width, rounded down, on all four sides. The width
  includes any border.
- A cell is *blank* if all the pixels of its middle are the same, in every channel.
- A sheet is refused when a tile is blank in the same color as a blank empty cell, and some other
  empty cell isn't blank.

The Problem is `:picture_in_empty_cell(tile, column, row)`. It names the first such tile, and the
first empty cell that isn't blank, in reading order and from 0. A wrong shape or border is refused
before it. Pass `check_empty_cells: false` to turn the check off for one read.

Pixels can't always tell a lost face from a logo. A noisy background, as lossy compression may
leave, can hide a lost face. So can a wrong layout whose empty cells all hold faces, since no
background shows in them, or one that takes a logo for a face. A lost face that's blank itself isn't
noticed. A sheet that has a logo pasted in by other means, and a face in the background's color,
needs the check off.

**Borders.** When you write, `border: n` adds n pixels on each side of every face, up to a face's
width. When you read, it takes them off. Three faces meet at a corner of the cube, and all three
fill their border's corner with the top or bottom face's pixel there.

## Adding a logo
You can put a logo in one of the empty cells as you write a sheet.
```stet
import drone/cubefaces { Cube, Image, Logo }

fn main() {
  picture = Image(:rgb8, 300, 100, List.filled(300 * 100 * 3, 255))  // Your decoded logo.
  logo = Logo { picture, column: 3, row: 2 }  // The cross's bottom right cell.
  for side in [512, 1024] {
    strip = Image.blank(:rgb8, 6 * side, side)  // Your decoded panorama.
    cube = Cube.from_sheet(strip, cubefaces.horizontal_strip)
    cross = cube.to_sheet(cubefaces.horizontal_cross, logo: logo)
    Console.print("{cross.width} by {cross.height}")
  }
}
```
```text
2048 by 1536
4096 by 3072
```
A Logo borrows its picture, and names an empty cell by its column and row, from 0. It's centered in
that cell, whose width includes any border, and an odd pixel of room goes to its right or below it.
It's copied as it is, alpha included, and is never scaled, turned or blended. Reading ignores it.

A write is refused for the first of these that applies:
1. The border is wider than a face (`:border_too_wide`).
2. The cell is outside the layout (`:logo_outside_layout`), or holds a face (`:logo_on_face`).
3. The logo's pixel format isn't the panorama's (`:wrong_logo_format`).
4. The logo has no pixels, or is wider or taller than the cell (`:wrong_logo_size`).

**The background.** The rest of the empty space is zeros, with one exception. If a face is blank and
all zeros, as a night sky may be, the check of empty cells could take the logo for a lost face. Just
when it would, every byte of the background is 1 instead, or the next number up to 6 that no face
is blank in. That's nearly black, or nearly transparent with alpha, and the sheet reads back with
the check on.

## Inferring an arrangement
`infer` works out the arrangement of a single panorama. These are the first two photos from above.
```stet
import drone/cubefaces { Clues, Image, Tiles }

const photos: List<List<u8>> = [
  [40, 30, 40, 10, 50, 60, 50, 10, 50, 80, 60, 70, 80, 70, 30, 20, 10, 20, 80, 40, 60, 70, 20, 30],
  [40, 30, 40, 10, 90, 90, 90, 10, 90, 90, 90, 90, 90, 90, 30, 20, 10, 20, 90, 40, 90, 90, 20, 30],
]

fn main() {
  for pixels in photos {
    strip = Image(:gray8, 12, 2, pixels)
    tiles = Tiles.from_sheet(strip, cubefaces.horizontal_strip.grid)
    match cubefaces.infer(tiles, Clues { front: 2, top: 4 }) {
      :found(arrangement) => Console.print("Found {arrangement}")
      :ambiguous(doubt) => {
        Console.print("{doubt.count} fit equally well. Tiles in doubt: {doubt.uncertain_tiles()}")
      }
    }
  }
}
```
```text
Found back:turned_180 bottom:turned_90 front left:turned_270 top:turned_90 right
4 fit equally well. Tiles in doubt: [4]
```
Say which tiles are the front and the top, and `infer` finds the arrangement whose seams differ
least. If any other comes within 10% of it, you get `:ambiguous`, with each tile's `candidates`.
`Clues` can change that `tolerance_percent`, and give a `front_orientation` and a `top_orientation`.
The top's settles a blank sky. Broad blotches in such a sky can pick the top's turn, and so give a
wrong `:found`. Giving the top's orientation prevents that.

No face is taken to be mirrored, unless a given orientation is or you say `may_mix_mirrors: true`.
Then any may be, and the whole panorama's mirror image fits just as well as the truth. **Either
orientation, the front's or the top's, tells a panorama from its mirror image,** though under a
blank sky it takes both to settle one. With neither, nothing is ever found, by `infer` or a survey.
Counts and candidates then include the mirror images, and `best` is one whose front isn't mirrored.
A mirrored face that no clue allows for can give a wrong `:found`.

Inference doesn't correct for exposure. If faces are exposed unevenly, even by a tenth, it can give
a wrong `:found`, such as a wrong turn for the top. If yours may be,
[survey the batch](#surveying-a-batch), so that the other panoramas can outvote it.

`:found` means the best of what the clues allow, even if that fits badly. If you doubt the clues,
look at `cube.mismatch()`, the mean difference across the seams. It can't show that the whole
panorama is mirrored or upside down, since the seams are then the same.

## Surveying a batch
A drone stores every panorama the same way, so a batch can settle what one panorama can't. The
[first example](#from-a-drones-strips-to-a-bordered-cross) shows how to survey one.

The clues apply to every panorama. Panoramas are numbered from 0 as you add them, and may differ in
size and format. A survey keeps about 20 KB for each, whatever its size, and none of its pixels.

A panorama *backs* the arrangements that `infer` would find for it, or count as equally good. Each
has the same say. A *contender* is an arrangement that the clues allow, and that trails the most
backers by less than the `lead`, which is 2 by default. With a large enough lead, that includes
those that nothing backs. You can `ask` at any time, and go on adding.

A panorama *abstains* if it backs every arrangement that the clues allow, as a black frame does. A
*majority* is more than half of those that don't. A blank sky over visible ground doesn't abstain,
since its ground rules out most arrangements. So it counts toward the majority, even where drones
differ only in the top's turn.

| In the `Findings` | What it is |
|-|-|
| `verdict` | It's `:split` if some panorama doesn't abstain, and nothing is backed by a majority. Otherwise it's `:found` if there's one contender, and `:ambiguous` if there are more. |
| `best` | This is the best guess, which has the most backers. Among several, it has the lowest mismatch of all that the clues allow in the most panoramas. The order of adding never breaks a tie. |
| `backers`, `panoramas` | These say how many panoramas back the best guess, and how many there are. |
| `dissenters` | These are the numbers of the panoramas that don't back it, in rising order. |
| `abstainers` | This is how many abstain. They count among the `backers` and the `panoramas`, and keep their numbers. |
| `count`, `candidates`, `uncertain_tiles()` | These say how many contenders there are, which placements each tile has in any of them, and which tiles have more than one. |

The refusals are `:front_is_top` at the start, and `:empty_survey` or `:lead_below_one` on asking.

**Limits.** No lead rules out a wrong answer. Wrong clues can mislead a whole batch, since every
panorama is judged by the same ones. And blank skies back all four turns of the top, so a few with
grain or blotches can settle it, rightly or wrongly, with no dissenters. With `ask(lead: 1)`, a
single one can. By default it takes at least two, so one panorama alone is never found. A picture
that's added twice counts twice.

## The demo, and speed
`stet build demo/main.stet -o tmp/demo && tmp/demo` paints a drone's shuffled strip, sorts it out,
and saves strip.ppm and cross.ppm. Then it tries a blank sky.

`stet build bench/main.stet -o tmp/bench && tmp/bench` times six faces of 4,096 pixels a side. In
`rgb8` (300 MB) on a four-core Xeon, copying or mirroring them takes about 20 ms, and turning them
about 30 ms. One core takes three to four times as long. About 11 ms of either is the system
clearing the new picture's memory. Inference takes under a millisecond on a landscape. It's slowest
on blank faces or pure noise, at about 3 ms, or 80 to 200 ms with mirrors mixed.

Checking a cross's empty cells takes about a microsecond for a photograph. If a face has the
background's color, the check reads the cells' middles, which takes about 20 ms at that size.

A logo that fills its cell adds about a tenth to a cross's time. If the background can't be zeros,
the cross is drawn twice, and takes about four times as long in all.

bench/batch.stet times a day's 370 panoramas, of up to that size. Each is inferred, written as a
cross and as separate faces, and converted back, in about 5 s in all. The peak of 1.3 GB is just the
pictures: the largest strip, its cross and one more result. A cross takes twice a strip's memory,
since its empty cells count. bench/odd.stet times tiny and unusual inputs.

bench/survey.stet times a survey of 370 landscapes. Adding one takes about as long as inferring it,
and asking takes 1 to 4 ms, or about 50 ms if mirrors are mixed and the lead lets in everything.
Each `ask` searches all the panoramas again, so on blank faces or pure noise it takes about as long
as inferring them all. That's up to a second for 370, or 30 to 100 s with mirrors mixed. To
see whether a panorama abstains, `add` may try every arrangement once, if they all fit nearly alike.

## What's proved
These hold for every format and size, on the vector code and the threads' shares of the work.
- **Reading.** Pictures are accepted exactly when they make six like squares in the grid's shape,
  the border leaves a face, and the check of empty cells is off or its rule doesn't refuse them.
  Each tile is then just its cell's pixels, inside that border. A refusal for empty cells names the
  first such tile and the first such cell.
- **Writing.** `to_sheet`, `to_images` and `to_image` refuse only a border that's wider than a face,
  or a logo that can't be used. Each face lands in the cell that the Layout gives, turned as it
  says, pixel for pixel. Without a logo, empty cells are zero. `Image.oriented` puts each pixel
  where its orientation says, too.
- **Logos.** `to_sheet` refuses exactly for the four reasons above, and gives the first that
  applies. Otherwise every pixel of the logo is in its cell, centered and unchanged, and the sheet's
  size, faces and borders are as without it. The background is zeros, unless the check of empty
  cells would refuse that sheet. Then every byte of the background is the same number, at most 6.
- **Round trips.** Whatever `to_sheet` or `to_images` writes can be read back, with or without a
  logo and with the check on or off, and has every face exactly. Converting a sheet to any layout
  and back restores each pixel of each tile, with any border in between. Empty cells, logos and old
  borders aren't kept.
- **Borders.** Each pixel along an edge is the one that lies there when the border is folded onto
  the cube. Each corner has the top's or the bottom's pixel at that corner of the cube.
- **Smoothing.** On upright, bordered faces, bilinear smoothing gives one color from both sides of a
  seam, and from all three faces at a corner. That's proved at every half pixel along the seam, and
  the points between are blends of those. Nothing is claimed of wider filters.
- **Inference.** `infer` always ends, and only refuses a front that's also the top. `:found` gives
  the arrangement with the lowest mismatch of all that the clues allow, and no other is within the
  tolerance. `:ambiguous` means that another is within it. Then `best` has the lowest mismatch, and
  each tile's `candidates` are exactly the placements that it has in the equally good arrangements.
- **Surveys.** Adding and asking always end, and refuse only a front that's also the top, an empty
  survey or a lead below 1. Asking says which. A panorama backs exactly what `infer` finds or counts
  as equally good. The verdict, the best guess, its backers, the dissenters, how many abstain and
  each tile's `candidates` are as the table above says, and `count` is 1 exactly when there's one
  contender.
  - It's `:found` exactly when a majority backs one arrangement, and every other that the clues
    allow trails it by at least the lead.
  - By default, each of those others is ruled out by at least two panoramas that back what's found.
    So one panorama alone is never found.
  - Once it has a panorama, adding one that abstains changes neither the verdict nor which
    arrangements are contenders.
  - The order of adding doesn't change the verdict, the best guess, how many back it or abstain, or
    which placements are candidates.
  - With a lead of 1, a survey of one panorama has the verdict and placements that `infer` gives.
- **True clues keep the truth.** Say that your clues are true, and that no arrangement beats the true
  one by more than the tolerance in any panorama. Then `infer` and surveys either find the true
  one, or say that it's ambiguous and list its placements among the candidates. That's proved where
  you say that mirrors may be mixed, and where no face is mirrored apart from a front or a top whose
  orientation you give.
- **Mirror images.** An arrangement and its mirror image always have the same mismatch. With mixed
  mirrors and no orientation, neither `infer` nor a survey ever says `:found`, each candidate's
  mirror image is a candidate too, and a survey's best guess has a front that isn't mirrored.
- **The mismatch** that `infer`, surveys and `Cube.mismatch` use adds up the differences between the
  pixels that touch, along each of the twelve seams once.
- **No index is out of range, and no arithmetic overflows,** except for the count of ties or
  contenders, which is checked at run time.

The claims rest on a few definitions, which are worth reading: the cube in space, by OpenGL's
coordinates (src/geometry.stet), what each orientation means (`Orientation.came_from`), each
format's sizes (`Format`), the rule for empty cells (`may_lose_a_face`), what a mirror image is
(`Arrangement.mirror_image`), and what the clues allow and a panorama backs (src/clues.stet). The
laws for round trips, logos, smoothing, true clues, mirror images and surveys are listed by subject
in src/laws.stet, and the other claims are on the functions themselves. The proofs take it that a
parallel loop gives a plain loop's result, and they stop at the source code.

## What's only tested
- Tests check that a layout's text puts each word in its cell, whether slashes, line breaks or both
  divide its rows, and that the presets are what their names say. The proofs start from a Layout or
  an Arrangement, which is proved to have each face once, and no two tiles in one cell.
- Where the proofs don't say which `Problem` a refusal gives, tests check that, and that those come
  before the one for empty cells. The wording is tested for only four of them.
- The rule for empty cells is tested to catch a face that would be lost by reading with the wrong
  layout, if the two layouts have the same shape and an empty cell in common, no face is blank and
  there's no logo. A wrong layout that has all the same empty cells is never caught.
- `infer` is tested to keep the truth when other faces are mirrored, and only a mirrored orientation
  that you give allows for that.
- A background that isn't zeros is tested to have the lowest number that no face is blank in.
- An ambiguity's exact `count`, and which of several ties is called `best`, are tested against a
  plain search and against trying every arrangement. With mixed mirrors and no orientation, tests
  check that the front of that `best` isn't mirrored.
- A survey's exact `count`, when it's above 1, is tested against trying every arrangement, against
  `infer` and in shuffled orders. The last two also check the order of each tile's candidates.
- Tests check that flat frames abstain, and that a blank sky over visible ground doesn't.
- Painted landscapes show that the lowest mismatch is the true arrangement, and that 10% suits a
  noisy sky. No real drone photographs were at hand.
- The built program is tested on real threads and vector instructions, with faces of up to 4,096
  pixels a side. The examples on this page are run, and have to print what's shown.

The tests also check conversions, empty cells, logos, borders and seams against plain versions that
share none of the claims' definitions.

## What's checked at run time
These stop the program, and don't give a `Problem`: a picture that's too large for memory, a
negative size or border, a tile's number outside 0 to 5, `Image.pixel` outside its picture, and
`Orientation.source` with a coordinate beyond 2^62. Check such numbers if they come from outside.

## Working on the package
A change has to pass `stet prove --thorough`, and then `stet test --thorough --scripts`. NOTES.md
has the rules that must always hold.

- cubefaces.stet lists what callers can use, and src/laws.stet lists the package's promises. The
  lemmas that prove them are in src/proofs/.
- Reading starts in src/tiles.stet, and writing in src/cube.stet. src/blit.stet moves the pixels.
- src/seams.stet measures how well edges match, and src/walk.stet goes through the arrangements that
  the clues allow. src/search.stet does that for `infer`, and src/ballots.stet for a survey.
- The tests in tests/ use the package as a caller would, and those in src/ compare a module with a
  plain version of it. The scripts in test/ run tests/large.stet and this page's examples.
