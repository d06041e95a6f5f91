// The cube's faces.
//
// They're seen from inside the cube. Upright, they join like this:
//
//           top
//     left  front  right  back
//           bottom

pub type Face = front | right | back | left | top | bottom
