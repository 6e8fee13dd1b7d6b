test "columns are lettered as in a spreadsheet" {
  (name, column) = each(("A7", 1), ("Z7", 26), ("AA7", 27), ("ZZ7", 702), ("AAA7", 703))
  expect Cell.read(name) == Cell { column, row: 7 }
  expect "{Cell { column, row: 7 }}" == name
}

test "a square's name reads back, in either case" (id: SquareId) {
  expect SquareId.read("{id}") == id
  expect SquareId.read("{id}".lower_ascii()) == id
  expect SquareId.read("{id}".upper_ascii()) == id
}

test "a block's name reads back" (block: Block) { expect Region.read("{block}") == :block(block) }

test "what isn't a name is refused" {
  name = each("", "B", "3", "B0", "B-3", "B+3", "B3.", "B3.up", "B3..nw", "É3", "A1:", "A1:B2.nw")
  expect Region.read(name) is none
}

test "a column or a row that's too large is refused" {
  expect Cell.read(each("ZZZZZZZZZZZZZZ1", "A9223372036854775808")) is none
}

test "a block is the same from any two opposite corners" {
  block = Block.read(each("B1:C2", "C2:B1", "B2:C1")) else panic("it's a block")
  expect block.cells().map(cell => "{cell}") == ["B1", "C1", "B2", "C2"]
}
