import ./fixtures { block, day, person, square_id }
import ./grid { Quarter, SquareId }
import ./project { Setup }
import ./standing { Percent, Rules }

// Rex has approved A1 and B1, and nobody has touched C1.
fn two_approved(recheck_percent: Percent = 0) -> Project {
  setup = Setup {
    area: [block("A1:C1")],
    imagery_taken: day(0),
    first_reviewers: [person("rex"), person("sue")],
    rules: Rules { approvals_to_promote: 9, overturns_to_demote: 9, recheck_percent },
  }

  var project = Project.new(setup, day(99))
  for name in ["A1", "B1"] {
    project.apply(:mapped(square_id(name), person("ann")))
    project.apply(:approved(square_id(name), person("rex")))
  }

  project
}

// Sue confirms all of A1 but one square that's 100 splits deep, which this returns.
fn confirm_all_but_a_speck(edit project: Project) -> SquareId {
  var gap = square_id("A1")
  for _ in 0..100 {
    project.apply(:split(gap))
    for quarter in [Quarter.ne, :sw, :se] {
      id = SquareId { ..gap, quarters: gap.quarters + [quarter] }
      project.apply(:confirmed(id, person("sue")))
    }

    gap.quarters.push(:nw)
  }

  gap
}

test "only someone who approved trusted ground has a share" {
  var project = two_approved()
  expect Tally.new(project).confirmed_share(person("rex")) == 0
  project.apply(:confirmed(square_id("A1"), person("sue")))
  expect Tally.new(project).confirmed_share(person(each("sue", "ann", "newcomer"))) is none
  project.apply(:mapped(square_id("B1"), person("ann")))
  expect Tally.new(project).confirmed_share(person("rex")) == 10_000
}

test "the tiniest gap keeps a share under a half" {
  var project = two_approved()
  gap = confirm_all_but_a_speck(edit project)
  expect Tally.new(project).confirmed_share(person("rex")) == 4_999
  project.apply(:confirmed(gap, person("sue")))
  expect Tally.new(project).confirmed_share(person("rex")) == 5_000
}

fn is_rex_due(project: Project) -> Bool { Tally.new(project).is_due(project.roster, person("rex")) }

test "an approver is due until exactly the percent is confirmed" {
  percent = each(0, 1, 49, 50, 51, 100)
  var project = two_approved(percent)
  expect is_rex_due(project) == (percent > 0)
  gap = confirm_all_but_a_speck(edit project)
  expect is_rex_due(project) == (percent >= 50)
  project.apply(:confirmed(gap, person("sue")))
  expect is_rex_due(project) == (percent > 50)
}

test "an approver who has been overturned is due, unless the percent is 0" {
  percent = each(0, 1)
  challenger = each("sue", "rex")
  var project = two_approved(percent)
  project.apply(:confirmed(square_id("A1"), person("sue")))
  project.apply(:split(square_id("B1")))
  project.apply(:rejected(square_id("B1.nw"), person(challenger)))
  expect is_rex_due(project) == (percent > 0 and challenger == "sue")
}
