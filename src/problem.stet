// Why a call was refused.
pub type Problem = | wrong_byte_count(width: Size, height: Size, found: Size)

Problem is Shown {
  fn text(self) -> Text {
    match self {
      :wrong_byte_count(width, height, found) => {
        "{found} bytes aren't {width} by {height} pixels of that format"
      }
    }
  }
}
