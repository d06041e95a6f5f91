# Notes

## Open questions about the spec
None.

## Rules that must always hold
1. Converting to another layout and back gives me every face exactly as it was. Every sheet that the
   package writes reads back that way with the check of empty cells on, even if faces are all black.
2. Each face lands in the cell that I asked for, turned the way that I asked.
3. Each pixel added along an edge comes from the face that truly adjoins it, in the right direction,
   and smoothing a bordered face gives the same color on both sides of every seam.
4. Each pixel of my logo is in the cell that I named, exactly as I gave it, or the write is refused.
   It changes neither the sheet's size nor any pixel of a face or its border.
5. Pictures that don't fit their layout are refused, and never cropped, stretched or half written.
6. With the check on, a sheet that has the right shape and border is refused exactly when a tile is
   blank in the same color as a blank empty cell, and some other empty cell isn't blank.
7. A layout's rows mean the same whether slashes, line breaks or both divide them.
8. I'm given one arrangement only if no other fits as well. Otherwise I'm told what's in doubt. If I
   allow mixed mirrors, its mirror image counts as another, unless an orientation that I gave rules
   that out.
9. A survey says found exactly when more than half of the panoramas that don't abstain back one
   arrangement, and every other that the clues allow trails it by at least the lead. Once it has a
   panorama, adding one that abstains changes neither its verdict nor its contenders.
10. The order in which I add panoramas to a survey changes nothing but the dissenters' numbers.
11. With a lead of 1, a survey of one panorama has the verdict, count and placements that inference
    gives it.
12. A survey doesn't hold on to my pictures, and what it keeps doesn't grow with their size.

## Other rules
- A border isn't projected onto its face's plane, since that would need blended pixels.
- Bicubic smoothing differs between the faces within two pixels of a corner of the cube.
- A logo's negative column or row is outside the layout, and is refused as that.
- A layout is refused for its first fault, row by row: a row's length comes before its words. The
  number of faces comes after all the rows, and a missing face comes last.
- Edges are compared by their outermost pixels, with every channel counting equally, even alpha.
- Arrangements that tie are reported even if they'd give the same pixels, as a flat blue top does.
- A panorama helps to break a tie for a survey's best guess only if its own lowest mismatch is among
  those that tie. That goes for one that abstains, too.
- Where nothing else breaks a tie, the best has the lowest tile and then the earliest orientation
  for the front, then for the right, the back, the left, the top and the bottom.
- Asking an empty survey with a lead below 1 is refused for being empty.
- Surveying 370 landscapes and asking once takes at most a few times as long as inferring each.
