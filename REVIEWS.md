# Reviews

## 2027-01-08, at fae1e6a
**No bug found.**

### What was tried
All of it ran in optimized builds, from callers that aren't committed.
- 20,618 random sheets, pixel for pixel against a separate model of the cube, and then read back.
  They had every format and orientation, faces of 1 to 2,049 pixels, borders up to a face's width,
  and logos from one pixel to a whole cell. 851 had a gray background, each the darkest that's free.
  `Cube.mismatch` agreed with the model too.
- 960 shuffled, turned and mirrored landscapes with a known answer. The 480 cloudy ones were found.
  The 480 with a blank sky were ambiguous, with the truth among the candidates.
- Surveys of 370, at several tolerances and leads, with and without mirrors. Adding and asking took
  at most about three times as long as inferring each. With faces of 2,048 pixels, the peak was 81 MB.
- Odd layout text, extreme cells and borders, empty pictures, and 200 parallel writes of one logo.
- In a new project: `stet add`, README.md's four examples, and a 4.4 GB cross there and back.
  `stet add` took six and a half minutes, but the benchmark was slower here than in README.md too.

### For the owner to decide
README.md or NOTES.md names each of these gaps, so none is counted as a bug. The worst is first.
Each was seen with a painted `rgb8` landscape, with faces of 64 pixels.

1. **`may_mix_mirrors` gives the whole panorama's mirror image if the front is mirrored.** Store it
   as `right left top bottom front:mirrored back`, and infer with front 4, top 2 and
   `may_mix_mirrors: true`. It's `:found`, as
   `left:mirrored right:mirrored top:mirrored bottom:mirrored front back:mirrored`, with just the
   truth's mismatch. A survey of ten finds the same, with a lead of 5. NOTES.md allows that, but
   README.md said that any face may then be mirrored. Giving the front's or the top's orientation
   finds the truth. Should mixing mirrors with neither be ambiguous, or refused?
2. **A face can still be lost without a word.** Each of these is accepted as the horizontal cross,
   and the real top is gone. Should a stricter check be on offer?
   - `. . top . / left front right back / . bottom . .`, with an all-white top, as an overcast sky
     may be. The top comes back black.
   - The same layout with any top, and a logo in column 1 of row 0. The logo's cell becomes the top.
   - `. . top . / back left front right / . . bottom .`, with one byte of 1 in the middle of each of
     the two empty cells in column 1.
3. **One blotch can turn a whole batch's sky.** Take a blank sky, and add 8 to the first 16 rows of
   the top and of the right face. It's `:found` with `top:turned_270`, though the top is upright.
   Added to 20 blank skies, it makes the survey `:found` with that turn, backed by 21 of 21. A lead
   of 2 makes it ambiguous. Is 1 the right default?
4. **A mirrored face that no clue allows for is found wrongly.** With `back:mirrored`, it's `:found`
   with `back:turned_90`, and a mismatch of 15.6 against the truth's 3.1. You've accepted this.
5. **A black face changes a logo's background.** With an all-zero top, every byte of it is 1, so one
   sheet of a batch can differ from the rest. That's the open question in NOTES.md.

## 2027-01-08, at c044c44
**No bug found.** This second review looked where the first didn't.

### What was tried
All of it ran from callers that aren't committed.
- 720 sets of separate faces, with borders taken off and put on, and 984 rectangles in all eight
  orientations, from empty to 3 by 400,001 pixels. All matched a separate model, in every format.
- The same in `--dev`, `--min`, `--no-avx512`, JavaScript and Wasm builds, with identical output.
  Node 22's own WASI host crashed partway, and finished with `--no-turbo-fast-api-calls`. ARM, Mac
  and Windows weren't tried, since their runtimes aren't installed.
- 12,800 painted scenes with a known answer, and 240 surveys of 370. They had clouds, clear and
  blank skies, sea, snow and night, with grain, and with faces that differ in exposure. With even
  exposure, `infer` never found a wrong arrangement.
- 500 conversions in a chain, with changing borders and a face as the logo. A layout of a million
  cells. The wording of refusals for separate faces and layouts. The demo, and `stet release`.
- Reading 300 MB of separate faces copied nothing. A survey of 100,003 kept 20 KB for each, and
  asking took 1.6 s. A copy of a survey went on apart from the original.
- 16-bit landscapes with the high byte first, as PNG has it, were ambiguous, and not found wrongly.

### For the owner to decide
Each of these follows a rule in README.md or NOTES.md, so none is counted as a bug. The worst is
first. All were seen in `rgb8`, with the default tolerance.

1. **A survey can find a wrong turn for a sky that's flat in every panorama.** README.md warns of a
   blotchy sky, but no blotch is needed. Take 370 views of a faintly rippled sea under a flat sky,
   with faces of 64 pixels, grain of up to 2 levels, and each face's brightness off by up to 2%.
   `infer` calls every one ambiguous. Yet 3 of 12 such surveys were `:found` with a wrong top, as in
   `top:turned_180`, backed by 369 of 370. With brightness off by up to 2%, 5% or 10%, and faces of
   64 or 256 pixels, 12 of 48 were. With a lead of 2, none was found wrongly. This adds to the
   first review's third question: is 1 the right default?
2. **Uneven exposure can make `infer` find a wrong top.** Take the demo's overcast scene, with faces
   of 256 pixels, and make its sky rise evenly from 170 on the left face to 190 on the right. Add 20
   to every byte of the left face, and take 20 from the right. It's `:found` with `top:turned_180`,
   and a mismatch of 11.8 against the truth's 13.4. Under a clear sky, with each face's brightness
   off by up to 10%, 104 of 1,123 `:found` answers were wrong, and none at 5%. Surveys of those were
   all right. README.md says that `:found` may fit badly, but doesn't mention exposure. Does your
   drone expose each face by itself, and if so, should inference allow for that?
3. **Blank frames can turn a split survey into a found one.** Four cloudy panoramas from one drone
   and three from each of two others are `:split`. Add three all-black frames, and it's `:found`,
   backed by 7 of 13, though 6 of the 10 that show anything dissent. They're still listed as
   dissenters. Should a panorama that backs everything count toward the majority?

## 2027-01-08, the owner's decisions
Every question above is settled.
- **Changed:** a survey's default lead is 2, mixed mirrors allow a mirrored front, and panoramas that
  back everything don't count toward the majority.
- **Kept:** inference doesn't correct for exposure, a logo with a black face has a nearly black
  background, the check of empty cells is no stricter, and mirrors that no clue allows for aren't
  tried.
