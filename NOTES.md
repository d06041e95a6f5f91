# Notes

## Open questions about the spec
- **Does "given the front and top" include how they're turned?** The caller says which two tiles
  they are, and may also say how either is turned. What isn't said is inferred.
- **How close is "equally good"?** A real sky has noise, so exact ties would almost never happen.
  An arrangement counts if its mismatch is within 10% of the best, and the caller can change that.
- **What goes in a border's corners?** No face lies there, since only three meet at a cube's corner.
  All three get the top or bottom face's pixel at that corner, so that they smooth to one color.

## Rules that must always hold
1. Converting to another layout and back gives me every face exactly as it was.
2. Each face lands in the cell that I asked for, turned the way that I asked.
3. Each pixel added along an edge comes from the face that truly adjoins it, in the right direction.
4. Smoothing a bordered face gives the same color on both sides of every seam.
5. I'm given one arrangement only if no other fits as well. Otherwise I'm told what's in doubt.
6. Pictures that don't fit their layout are refused, and never cropped, stretched or half written.

## Other rules
- A border is copied straight across the edge, as if the adjoining face were folded out flat. It isn't
  projected onto the face's plane, since that would need blended pixels.
- Edges can't tell a panorama from its mirror image. Unless an orientation is given, the front is
  taken not to be mirrored.
- Edges are compared by their outermost pixels, with every channel counting equally, even alpha.
- Arrangements that tie are reported even if they'd give the same pixels, as a flat blue top does.
