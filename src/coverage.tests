import ./fixtures { block, day, person, square_id }
import ./grid { Quarter, SquareId }
import ./project { Setup }
import ./standing { Rules }

fn project_of(area: Str) -> Project {
  setup = Setup {
    area: [block(area)],
    imagery_taken: day(0),
    first_reviewers: [person("rex")],
    rules: Rules { approvals_to_promote: 1, overturns_to_demote: 1 },
  }

  Project.new(setup, day(99))
}

fn trust(edit project: Project, id: SquareId) {
  project.apply(:mapped(id, person("ann")))
  project.apply(:approved(id, person("rex")))
}

test "coverage is weighed by area, and rounded down" {
  var project = project_of("A1:C1")
  project.apply(:split(square_id("A1")))
  trust(edit project, square_id("A1.nw"))
  expect share(project, :trusted) == Share { squares: 1, hundredths_of_percent: 833 }
  expect share(project, :unmapped).percent() == "91.66%"
  expect share(project, :rejected).percent() == "0.00%"
}

test "the tiniest gap keeps coverage under 100%" {
  var project = project_of("A1"), gap = square_id("A1")
  for _ in 0..100 {
    project.apply(:split(gap))
    for quarter in [Quarter.ne, :sw, :se] {
      trust(edit project, SquareId { ..gap, quarters: gap.quarters + [quarter] })
    }

    gap.quarters.push(:nw)
  }

  expect share(project, :trusted).percent() == "99.99%"
  trust(edit project, gap)
  expect share(project, :trusted) == Share { squares: 301, hundredths_of_percent: 10_000 }
}

test "coverage equals a count of the smallest squares" (steps: List<(u8, Bool)>) {
  var project = project_of("A1:C1")
  for (pick, splits) in steps.first_items(20) {
    ids = project.squares().map(((id, _)) => id)
    id = ids[Int(pick) % ids.size]
    if splits { project.apply(:split(id)) } else { trust(edit project, id) }
  }

  specks = project.squares().sum(((id, square)) => {
    if square.status is :approved(_) { Int(4).pow(20 - id.quarters.size) } else { 0 }
  })

  expect share(project, :trusted).hundredths_of_percent == specks * 10_000 / (3 * Int(4).pow(20))
}
