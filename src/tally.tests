import ./fixtures {
  approves, confirms, maps, person, project_of, rejects, slow_rules, splits, splits_to_a_speck,
}
import ./standing { Percent, Rules }

// Rex has approved A1 and B1, and nobody has touched C1.
fn two_approved(recheck_percent: Percent = 0) -> Project {
  var project = project_of("A1:C1", Rules { ..slow_rules, recheck_percent })
  maps(edit project, "ann", "A1 B1")
  approves(edit project, "rex", "A1 B1")
  project
}

// Sue confirms all of A1 but one square that's 100 splits deep, which this returns.
fn confirm_all_but_a_speck(edit project: Project) -> Text {
  (gap, rest) = splits_to_a_speck(edit project, "A1")
  confirms(edit project, "sue", rest)
  gap
}

test "only someone who approved trusted ground has a share" {
  var project = two_approved()
  expect Tally.new(project).confirmed_share(person("rex")) == 0
  confirms(edit project, "sue", "A1")
  expect Tally.new(project).confirmed_share(person(each("sue", "ann", "newcomer"))) is none
  maps(edit project, "ann", "B1")
  expect Tally.new(project).confirmed_share(person("rex")) == 10_000
}

test "the tiniest gap keeps a share under a half" {
  var project = two_approved()
  gap = confirm_all_but_a_speck(edit project)
  expect Tally.new(project).confirmed_share(person("rex")) == 4_999
  confirms(edit project, "sue", gap)
  expect Tally.new(project).confirmed_share(person("rex")) == 5_000
}

fn is_rex_due(project: Project) -> Bool { Tally.new(project).is_due(project.roster, person("rex")) }

test "an approver is due until exactly the percent is confirmed" {
  percent = each(0, 1, 49, 50, 51, 100)
  var project = two_approved(percent)
  expect is_rex_due(project) == (percent > 0)
  gap = confirm_all_but_a_speck(edit project)
  expect is_rex_due(project) == (percent >= 50)
  confirms(edit project, "sue", gap)
  expect is_rex_due(project) == (percent > 50)
}

test "an approver who has been overturned is due, unless the percent is 0" {
  percent = each(0, 1)
  challenger = each("sue", "rex")
  var project = two_approved(percent)
  confirms(edit project, "sue", "A1")
  splits(edit project, "B1")
  rejects(edit project, challenger, "B1.nw")
  expect is_rex_due(project) == (percent > 0 and challenger == "sue")
}
