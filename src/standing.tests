import ./fixtures { person }

const lenient = Rules { approvals_to_promote: 2, overturns_to_demote: 2 }

fn roster_with(rules: Rules) -> Roster { Roster.new(rules, [person("rex"), person("sue")]) }

// Rex's approval of Ann's work.
fn approval(number: Int) -> Approval {
  Approval { number, reviewer: person("rex"), mapper: person("ann") }
}

test "only the first reviewers are qualified at the start" {
  roster = roster_with(lenient)
  expect roster.is_qualified(person("rex")) and not roster.is_qualified(person("ann"))
}

test "standing comes with enough approvals, and goes when one is overturned" {
  var roster = roster_with(lenient)
  roster.add_approval(approval(1), 1)
  expect not roster.is_qualified(person("ann"))
  roster.add_approval(approval(2), 2)
  expect roster.is_qualified(person("ann"))
  expect not roster.overturn(approval(1), person("sue"))
  expect not roster.is_qualified(person("ann"))
}

test "a share of rejections that's just at the limit still qualifies" {
  var roster = roster_with(Rules { ..lenient, max_rejected_percent: 25 })
  for number in 1..=3 { roster.add_approval(approval(number), number) }
  roster.add_rejection(person("ann"))
  expect roster.is_qualified(person("ann"))
  roster.add_rejection(person("ann"))
  expect not roster.is_qualified(person("ann"))
}

test "a demotion clears the reviewer's record, and the credit that they gave" {
  var roster = roster_with(lenient)
  for number in 1..=4 { roster.add_approval(approval(number), number) }
  roster.add_approval(Approval { ..approval(5), reviewer: person("sue") }, 5)
  expect not roster.overturn(approval(1), person("sue"))
  expect roster.overturn(approval(2), person("sue"))
  expect roster.records[person("rex")] == Record { demotions: 1 }
  expect roster.records[person("ann")].credits.by_approval.keys() == [5]
}

test "a busy reviewer is demoted only above the allowed share" {
  var roster = roster_with(Rules { ..lenient, max_overturned_percent: 30 })
  for number in 1..=10 { roster.add_approval(approval(number), number) }
  for number in 1..=3 { expect not roster.overturn(approval(number), person("sue")) }
  expect roster.overturn(approval(4), person("sue"))
}

test "one approval is overturned once, and never by its own reviewer" {
  var roster = roster_with(lenient)
  for number in 1..=2 { roster.add_approval(approval(number), number) }
  for _ in 0..4 { expect not roster.overturn(approval(1), person("sue")) }
  expect not roster.overturn(approval(2), person("rex"))
  expect roster.records[person("ann")].credits.by_approval.is_empty()
}
