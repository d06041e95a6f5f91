import ./faces { Face }

// Why a call was refused.
pub type Problem =
  | wrong_byte_count(width: Size, height: Size, found: Size)
  | wrong_face_count(found: Size)
  | missing_face(Face)
  | unknown_word(Text)
  | uneven_rows
  | wrong_sheet_shape(width: Size, height: Size, columns: Size, rows: Size)
  | picture_in_empty_cell(blank_tile: Int, column: Size, row: Size)
  | not_square(tile: Int)
  | unlike_first(tile: Int)
  | border_too_wide(border: Size, widest: Size)
  | logo_outside_layout(column: Int, row: Int)
  | logo_on_face(column: Int, row: Int)
  | wrong_logo_format
  | wrong_logo_size(width: Size, height: Size, widest: Size)
  | front_is_top
  | empty_survey
  | lead_below_one(lead: Int)

pub Problem is Shown {
  fn text(self) -> Text {
    match self {
      :wrong_byte_count(width, height, found) => {
        "{found} bytes aren't {width} by {height} pixels of that format"
      }
      :wrong_face_count(found) => "a cube has 6 faces, not {found}"
      :missing_face(face) => "no tile holds the {face.name} face"
      :unknown_word(word) => "{word} isn't a face, such as top or top:turned_90"
      :uneven_rows => "a layout's rows need the same number of cells, with a dot for an empty one"
      :wrong_sheet_shape(width, height, columns, rows) => {
        "{width} by {height} pixels don't divide into {columns} by {rows} squares"
      }
      :picture_in_empty_cell(tile, column, row) => {
        "tile {tile} looks empty, and the empty cell in column {column} of row {row} doesn't, "
          + "so the sheet may have another layout"
      }
      :not_square(tile) => "tile {tile} isn't a square of pixels"
      :unlike_first(tile) => "tile {tile} differs from tile 0 in size or format"
      :border_too_wide(border, widest) => "a border here can be up to {widest} pixels, not {border}"
      :logo_outside_layout(column, row) => {
        "the logo's cell, in column {column} of row {row}, is outside the layout"
      }
      :logo_on_face(column, row) => "the logo's cell, in column {column} of row {row}, holds a face"
      :wrong_logo_format => "the logo's pixel format isn't the panorama's"
      :wrong_logo_size(width, height, widest) => {
        "a logo here can be 1 to {widest} pixels each way, not {width} by {height}"
      }
      :front_is_top => "the front and the top can't be the same tile"
      :empty_survey => "the survey has no panoramas yet"
      :lead_below_one(lead) => "a lead has to be at least 1, not {lead}"
    }
  }
}
