import ./fixtures { approves, maps, project_of, splits, splits_to_a_speck }

fn trust(edit project: Project, squares: Str) {
  maps(edit project, "ann", squares)
  approves(edit project, "rex", squares)
}

test "coverage is weighed by area, and rounded down" {
  var project = project_of("A1:C1")
  splits(edit project, "A1")
  trust(edit project, "A1.nw")
  expect share(project, :trusted) == Share { squares: 1, hundredths_of_percent: 833 }
  expect share(project, :unmapped).percent() == "91.66%"
  expect share(project, :rejected).percent() == "0.00%"
}

test "the tiniest gap keeps coverage under 100%" {
  var project = project_of("A1")
  (gap, rest) = splits_to_a_speck(edit project, "A1")
  trust(edit project, rest)
  expect share(project, :trusted).percent() == "99.99%"
  trust(edit project, gap)
  expect share(project, :trusted) == Share { squares: 301, hundredths_of_percent: 10_000 }
}

test "coverage equals a count of the smallest squares" (steps: List<(u8, Bool)>) {
  var project = project_of("A1:C1")
  for (pick, is_split) in steps.first_items(20) {
    ids = project.squares().map(((id, _)) => "{id}")
    id = ids[Int(pick) % ids.size]
    if is_split { splits(edit project, id) } else { trust(edit project, id) }
  }

  specks = project.squares().sum(((id, square)) => {
    if square.status is :approved(_) { Int(4).pow(20 - id.quarters.size) } else { 0 }
  })

  expect share(project, :trusted).hundredths_of_percent == specks * 10_000 / (3 * Int(4).pow(20))
}
