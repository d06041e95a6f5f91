// A sheet is one picture that holds all six faces, such as a strip or a cross.

import ./arrangement { Arrangement, Placement, parse_placement }
import ./problem { Problem }

pub data Cell { column: Size, row: Size }

// The square cells of a sheet, and which six of them are tiles.
pub type Grid { pub readonly columns: Size, pub readonly rows: Size, pub readonly cells: [Cell; 6] }
  claim every cell in @cells { cell.column < @columns and cell.row < @rows }
  claim are_distinct(@cells)

spec fn are_distinct(cells: [Cell]) -> Bool {
  every tile in 0..cells.size {
    every other in 0..tile { cells[other] != cells[tile] }
  }
}

pub Grid is Equal

pub data Layout { grid: Grid, arrangement: Arrangement }

// Reads a layout's rows, with a slash between them and a dot for each empty cell, as in
// ". top . / left front right / . bottom . / . back:turned_180 .".
pub fn Layout.parse(text: Str) -> Layout fails Problem {
  rows = text.split('/').map(row => row.words().list())
  columns = (rows.first() else never).size
  var cells = List<Cell>(), placements = List<Placement>()
  for row, words in rows {
    invariant are_distinct(cells)

    if words.size != columns { fail Problem.uneven_rows }
    for column, word in words {
      invariant every cell in cells {
        cell.column < columns and (cell.row < row or (cell.row == row and cell.column < column))
      }

      if word == "." { continue }
      cells.push(Cell { column, row })
      placements.push(parse_placement(word))
    }
  }

  [a, b, c, d, e, f] = cells else fail Problem.wrong_face_count(cells.size)
  Layout {
    grid: Grid { columns, rows: rows.size, cells: [a, b, c, d, e, f] },
    arrangement: Arrangement(placements),
  }
}

// Writes what `parse` reads.
pub Layout is Shown {
  fn text(self) -> Text {
    var rows = List.filled(@grid.rows, List<Text>.filled(@grid.columns, "."))
    for tile, cell in @grid.cells {
      rows[cell.row][cell.column] = "{@arrangement.placements[tile]}"
    }

    rows.map(words => words.join(" ")).join(" / ")
  }
}
