import ./fixtures { day }

test "imagery that's no newer changes nothing" {
  var imagery = Imagery.new(day(5))
  imagery.add([Quarter.nw][..each(0, 1)], day(each(4, 5)))
  expect imagery == Imagery.new(day(5))
}

test "a picture of a part dates that part, and not the whole" {
  var imagery = Imagery.new(day(5))
  imagery.add([:nw], day(7))
  expect imagery.date_of([]) == day(5) and imagery.date_of([:nw, :se]) == day(7)
  imagery.add([], day(6))
  expect imagery.date_of([]) == day(6) and imagery.date_of([:nw]) == day(7)
}

test "pictures of all four quarters date the whole, by the oldest of them" {
  var imagery = Imagery.new(day(5))
  for ground in [Quarter.nw, :ne, :sw] { imagery.add([ground], day(7)) }
  for quarter in Quarter.all {
    expect imagery.date_of([]) == day(5)
    imagery.add([:se, quarter], day(9))
  }

  expect imagery.date_of([]) == day(7) and imagery.date_of([:se]) == day(9)
}
