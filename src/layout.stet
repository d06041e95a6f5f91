// A sheet is one picture that holds all six faces, such as a strip or a cross.

import ./arrangement { Arrangement, Placement, parse_placement }
import ./distinct { are_distinct }
import ./problem { Problem }

pub data Cell { column: Size, row: Size }

pub spec fn Cell.is_before(self, other: Cell) -> Bool {
  @row < other.row or (@row == other.row and @column < other.column)
}

// The square cells of a sheet, and which six of them are tiles.
pub type Grid { pub readonly columns: Size, pub readonly rows: Size, pub readonly cells: [Cell; 6] }
  claim every cell in @cells { cell.column < @columns and cell.row < @rows }
  claim are_distinct(@cells)

// Whether the pixel at (x, y) is in a tile, if cells are `span` pixels wide.
pub spec fn is_in_a_tile(grid: Grid, span: Int, x: Int, y: Int) -> Bool {
  any cell in grid.cells {
    0 <= x - cell.column * span < span and 0 <= y - cell.row * span < span
  }
}

pub spec fn Grid.has(self, cell: Cell) -> Bool { cell.column < @columns and cell.row < @rows }

pub spec fn Grid.is_empty_at(self, cell: Cell) -> Bool { @has(cell) and not @cells.has(cell) }

// Returns the cells that aren't tiles, in reading order.
internal fn Grid.empty_cells(self) -> List<Cell> {
  proved require @columns * @rows <= 1 << 48  // So the list has room, and the call always returns.
  claim @has_empty_cells(result)

  var empty = List<Cell>()
  for row in 0..@rows {
    // The list stays within that limit.
    invariant empty.size <= row * @columns

    for column in 0..@columns {
      invariant @lists_empty_cells(empty, Cell { column, row })
      invariant empty.size <= row * @columns + column  // Each cell adds at most one.

      if not @cells.has(Cell { column, row }) { empty.push(Cell { column, row }) }
    }
  }

  empty
}

pub spec fn Grid.has_empty_cells(self, listed: [Cell]) -> Bool {
  @lists_empty_cells(listed, Cell { column: 0, row: @rows })
}

// Whether a list has just the empty cells that come before `end`, in reading order.
spec fn Grid.lists_empty_cells(self, listed: [Cell], end: Cell) -> Bool {
  (every i, cell in listed {
    @is_empty_at(cell) and cell.is_before(end) and every j in 0..i { listed[j].is_before(cell) }
  })
    and every row in 0..@rows {
      every column in 0..@columns {
        cell = Cell { column, row }
        if @is_empty_at(cell) and cell.is_before(end) { listed.has(cell) }
      }
    }
}

pub Grid is Equal

pub data Layout { grid: Grid, arrangement: Arrangement }

// Reads a layout's rows, with a slash or a line break between them and a dot for each empty cell,
// as in ". top . / left front right / . bottom . / . back:turned_180 .".
pub fn Layout.parse(text: Str) -> Layout fails Problem {
  rows = words_by_row(text)
  columns = (rows.first() else never).size
  var cells = List<Cell>(), placements = List<Placement>()
  for row, words in rows {
    invariant are_distinct(cells)

    if words.size != columns { fail Problem.uneven_rows }
    for column, word in words {
      invariant every cell in cells {
        cell.column < columns and (cell.row < row or (cell.row == row and cell.column < column))
      }

      if word == "." { continue }
      cells.push(Cell { column, row })
      placements.push(parse_placement(word))
    }
  }

  [a, b, c, d, e, f] = cells else fail Problem.wrong_face_count(cells.size)
  Layout {
    grid: Grid { columns, rows: rows.size, cells: [a, b, c, d, e, f] },
    arrangement: Arrangement(placements),
  }
}

const line_breaks = ascii_set("\n\r")

// Lines without words are left out. But if a slash has no words on one side, that's kept as a row
// without cells, so that it's refused.
fn words_by_row(text: Str) -> List<List<Str>> {
  claim result.size > 0

  text.split('/').list().flat_map(part => {
    lines = part.split_in(line_breaks).map(line => line.words().list())
    rows = lines.filter(words => not words.is_empty())
    if rows.is_empty() { [List<Str>()] } else { rows }
  })
}

// Writes what `parse` reads.
pub Layout is Shown {
  fn text(self) -> Text {
    var rows = List.filled(@grid.rows, List<Text>.filled(@grid.columns, "."))
    for tile, cell in @grid.cells {
      rows[cell.row][cell.column] = "{@arrangement.placements[tile]}"
    }

    rows.map(words => words.join(" ")).join(" / ")
  }
}
