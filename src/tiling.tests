import ./fixtures { day, person }

// The cell is split, and so is its north-west quarter.
fn split_twice() -> Tiling {
  var tiling = Tiling.new(day(1))
  tiling.split([])
  tiling.split([:nw])
  tiling
}

test "a split replaces a square with four like it" {
  var tiling = Tiling.new(day(1))
  _ = tiling.map([], person("ann"), 0)
  parent = tiling.squares.value_at(0)
  tiling.split([])
  expect tiling.squares.keys() == [[:nw], [:ne], [:sw], [:se]]
  expect tiling.squares.all((_, square) => square == parent)
}

test "a square that was split has existed, and a quarter that was never made hasn't" {
  tiling = split_twice()
  expect tiling.has_existed([]) and tiling.has_existed([:nw]) and tiling.has_existed([:nw, :se])
  expect not tiling.has_existed([:ne, :se])
}

test "mapping a square that was split maps its parts, and no others" {
  var tiling = split_twice()
  expect tiling.map([:nw], person("ann"), 0)
  for quarters, square in tiling.squares {
    expect square.has_mapper(person("ann")) == (quarters.size == 2)
  }
}

test "imagery outdates each square that it touches, even in part" {
  var tiling = split_twice()
  _ = tiling.map([], person("ann"), 0)
  tiling.add_imagery([:nw], day(2))
  tiling.add_imagery([:se, :se], day(2))
  for quarters, square in tiling.squares {
    expect (square.status is :outdated) == (quarters[0] is :nw | :se)
    expect tiling.imagery.date_of(quarters) == if quarters[0] is :nw { day(2) } else { day(1) }
  }
}
