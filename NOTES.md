# Notes

## Open questions about the spec
None.

## Rules that must always hold
1. Converting to another layout and back gives me every face exactly as it was.
2. Each face lands in the cell that I asked for, turned the way that I asked.
3. Each pixel added along an edge comes from the face that truly adjoins it, in the right direction.
4. Smoothing a bordered face gives the same color on both sides of every seam.
5. I'm given one arrangement only if no other fits as well. Otherwise I'm told what's in doubt.
6. Pictures that don't fit their layout are refused, and never cropped, stretched or half written.
7. With the check on, a sheet that has the right shape and border is refused exactly when a tile is
   blank in the same color as a blank empty cell, and some other empty cell isn't blank.
8. Every sheet that the package writes reads back with the check on, with every face exact, even if
   faces are all black.
9. A layout's rows mean the same whether slashes, line breaks or both divide them.
10. A survey says found exactly when more than half of the panoramas that don't abstain back one
    arrangement, and every other that the clues allow trails it by at least the lead.
11. The order in which I add panoramas to a survey changes nothing but the dissenters' numbers.
12. With a lead of 1, a survey of one panorama has the verdict, count and placements that inference
    gives it.
13. A survey doesn't hold on to my pictures, and what it keeps doesn't grow with their size.
14. A logo changes neither the sheet's size nor any pixel of a face or its border.
15. Each pixel of my logo is in the cell that I named, exactly as I gave it, or the write is refused.
16. If I allow mixed mirrors, I'm never given one arrangement when its mirror image fits as well,
    unless an orientation that I gave rules that out.
17. Once a survey has a panorama, adding one that abstains changes neither its verdict nor its
    contenders.

## Other rules
- A border is copied straight across the edge, as if the adjoining face were folded out flat. It isn't
  projected onto the face's plane, since that would need blended pixels.
- A border's corners have the top or bottom face's pixel at that corner of the cube. Only bilinear
  smoothing has to hide the seams. Bicubic differs between the faces within two pixels of a corner.
- The front and the top are given as tiles, and their orientations are optional.
- Arrangements are "equally good" if their mismatch is within 10% of the best, by default.
- Inference doesn't refuse a best fit for being bad, and tries mirrors only when the clues allow them.
  The owner has settled that a mirror which no clue allows for may be found wrongly.
- Inference doesn't correct for exposure. The owner has settled this.
- Edges are compared by their outermost pixels, with every channel counting equally, even alpha.
- Arrangements that tie are reported even if they'd give the same pixels, as a flat blue top does.
- A panorama backs exactly the arrangements that inference finds for it, or counts as equally good.
  Each has the same say, and counts again if it's added again.
- A survey's best guess goes by the lowest mismatch of all that the clues allow, and not the lowest
  among those that tie. So a panorama whose own best isn't among them doesn't help to break the tie.
  The owner has settled this.
- A survey's default lead is 2. That's the only guard against grain, which isn't told from detail.
- A survey with no majority is split even if there's one contender. If all abstain, it's ambiguous.
- A panorama that abstains still helps to break a tie for the best guess, by its lowest mismatch.
- Asking an empty survey with a lead below 1 is refused for being empty.
- Surveying 370 landscapes and asking once takes at most a few times as long as inferring each.
- A sheet with a logo and a black face gets a nearly black background where zeros would break rule 8,
  and isn't refused. The owner has settled this.
- The check of empty cells is just rule 7, though some lost faces get past it. The owner has settled
  this.
- A logo's negative column or row is outside the layout, and is refused as that.
