import ./fixtures { person }

fn approved_square() -> Square {
  var square = Square.new()
  square.map(person("ann"), 0)
  square.approve(Approval { number: 1, reviewer: person("rex"), mapper: person("ann") })
  square
}

test "mapping an approved square sends it for review again, and keeps both mappers" {
  var square = approved_square()
  square.map(person("bob"), 0)
  expect square.status == :mapped(person("bob"))
  expect square.mappers.map(mapper => mapper.volunteer) == [person("ann"), person("bob")]
}

test "a rejection names the mapper, and not the reviewer who is overturned" {
  var square = approved_square()
  square.reject()
  expect square.status == :rejected(person("ann"))
}

test "only the given reviewer's approval is reopened" {
  var square = approved_square()
  square.reopen(person("sue"))
  expect square == approved_square()
  square.reopen(person("rex"))
  expect square.status == :mapped(person("ann"))
}

test "outdating the work keeps its mappers" {
  var square = approved_square()
  square.outdate()
  expect square.status == :outdated
    and square.mappers.map(mapper => mapper.volunteer) == [person("ann")]
}

test "a square that nobody has mapped has no work to outdate" {
  var square = Square.new()
  square.outdate()
  expect square == Square.new()
}
