// Places on the project's grid, and their names.
//
// The grid's cells are named as in a spreadsheet, so B3 is the second column of the third row. A
// square is a cell, or a quarter of another square, as in B3.nw and B3.nw.se.

pub type Position = Int where it >= 1

pub data Cell { column: Position, row: Position }

pub type Quarter = nw | ne | sw | se

// The quarters lead from the whole cell down to the square.
pub data SquareId { cell: Cell, quarters: List<Quarter> = [] }

// A rectangle of cells, which includes both of its corners.
pub data Block { first: Cell, last: Cell }
  where first.column <= last.column and first.row <= last.row

// The ground that a picture covers.
pub type Region = square(SquareId) | block(Block)

const alphabet = "ABCDEFGHIJKLMNOPQRSTUVWXYZ"

pub fn Block.has(self, cell: Cell) -> Bool {
  @first.column <= cell.column <= @last.column and @first.row <= cell.row <= @last.row
}

pub fn Block.width(self) -> Int { @last.column - @first.column + 1 }

pub fn Block.height(self) -> Int { @last.row - @first.row + 1 }

// It divides, since the count of a huge block's cells wouldn't fit in an Int.
pub fn Block.has_at_most(self, cells: Size) -> Bool { @width() <= cells / @height() }

// Lists the cells row by row.
pub fn Block.cells(self) -> List<Cell> {
  claim every cell: Cell { result.has(cell) == @has(cell) }

  var cells = List<Cell>()
  for above in @first.row - 1..@last.row {
    for left in @first.column - 1..@last.column {
      invariant every cell: Cell {
        cells.has(cell) == (@has(cell) and (cell.row, cell.column) <= (above + 1, left))
      }

      cells.push(Cell { column: left + 1, row: above + 1 })
    }
  }

  cells
}

// Counts the steps from someone's last cell, where a diagonal step is one. If they have none, every
// cell is as near as any other.
pub fn Cell.distance_from(self, last_cell: Cell?) -> Int {
  last = last_cell else return 0
  max((@column - last.column).abs(), (@row - last.row).abs())
}

// Reads a name such as B3, in either case.
pub fn Cell.read(name: Str) -> Cell? {
  digits_at = try name.bytes.find_where(byte => not byte.is_letter())
  var column = 0
  for letter in name.bytes[..digits_at] {
    place = Int(letter.lower_ascii()) - Int('a') + 1
    column = try (try column.checked_mul(alphabet.size)).checked_add(place)
  }

  row = try name.bytes[digits_at..].parse_digits(10)
  Cell { column: try Position.of(column), row: try Position.of(row) }
}

pub Cell is Shown {
  fn text(self) -> Text {
    var name = "{@row}", left: Int = @column
    while left > 0 {
      letter = (left - 1) % alphabet.size
      name.insert(0, alphabet[letter..letter + 1])
      left = (left - 1) / alphabet.size
    }

    name
  }
}

// Reads a name such as B3.nw.se, in either case.
pub fn SquareId.read(name: Str) -> SquareId? {
  (cell, rest) = name.cut('.')
  var id = SquareId { cell: try Cell.read(cell) }
  if rest is some(quarters) {
    for quarter in quarters.split('.') {
      id.quarters.push(try Quarter.from_name(quarter.lower_ascii()))
    }
  }

  id
}

pub SquareId is Shown {
  fn text(self) -> Text {
    var name = "{@cell}"
    for quarter in @quarters { name.add(".{quarter.name}") }
    name
  }
}

pub Block is Shown {
  fn text(self) -> Text { "{@first}:{@last}" }
}

pub Block is FromText {
  misfit = "must be a cell or a block, such as B3 or A1:C4"

  // Reads one cell, or any two opposite corners, as in A1:C4.
  fn read(name: Str) -> Block? {
    (before, after) = name.cut(':')
    one = try Cell.read(before)
    other = try Cell.read(after else before)
    Block {
      first: Cell { column: min(one.column, other.column), row: min(one.row, other.row) },
      last: Cell { column: max(one.column, other.column), row: max(one.row, other.row) },
    }
  }
}

// Reads the name of a square or of a block.
pub fn Region.read(name: Str) -> Region? {
  if name.has(':') { :block(try Block.read(name)) } else { :square(try SquareId.read(name)) }
}
