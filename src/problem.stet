import ./faces { Face }

// Why a call was refused.
pub type Problem =
  | wrong_byte_count(width: Size, height: Size, found: Size)
  | wrong_face_count(found: Size)
  | missing_face(Face)
  | unknown_word(Text)
  | uneven_rows

pub Problem is Shown {
  fn text(self) -> Text {
    match self {
      :wrong_byte_count(width, height, found) => {
        "{found} bytes aren't {width} by {height} pixels of that format"
      }
      :wrong_face_count(found) => "a cube has 6 faces, not {found}"
      :missing_face(face) => "no tile holds the {face.name} face"
      :unknown_word(word) => "{word} isn't a face, such as top or top:turned_90"
      :uneven_rows => "a layout's rows need the same number of cells, with a dot for an empty one"
    }
  }
}
