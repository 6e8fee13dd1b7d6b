import ./fixtures { block, day, person, square_id }
import ./project { Setup }
import ./standing { Rules }

// Ann has mapped A1 to D1, and they're trusted, waiting, rejected and outdated in that order.
// Nobody has touched E1 to G1. Only Rex and Sue may review.
fn under_way() -> Project {
  setup = Setup {
    area: [block("A1:G1")],
    imagery_taken: day(0),
    first_reviewers: [person("rex"), person("sue")],
    rules: Rules { approvals_to_promote: 9, overturns_to_demote: 9 },
  }

  var project = Project.new(setup, day(99))
  for name in ["A1", "B1", "C1", "D1"] { project.apply(:mapped(square_id(name), person("ann"))) }
  project.apply(:approved(square_id("A1"), person("rex")))
  project.apply(:rejected(square_id("C1"), person("rex")))
  project.apply(:imagery(:square(square_id("D1")), day(1)))
  project
}

fn deal(project: Project, names: Str, count: Size) -> List<Text> {
  suggest(project, names.words().map(name => person(name)), count).map(plan => {
    plan.tasks.map(task => "{task.job.name} {task.square}").join(", ")
  })
}

expect deal(under_way(), "rex", 4) == ["review B1, fix C1, update D1, map E1"]
expect deal(under_way(), "newcomer", 9) == ["map E1, map F1, map G1, update D1, fix C1"]

test "rejected work goes back to its mapper first, and isn't dealt to someone before them" {
  expect deal(under_way(), "rex ann", 2) == ["review B1, update D1", "fix C1, map E1"]
}

test "nobody is asked to review their own work, and near squares come first" {
  var project = under_way()
  project.apply(:mapped(square_id("G1"), person("sue")))
  expect deal(project, "sue", 9) == ["review B1, fix C1, update D1, map F1, map E1"]
}

test "a square is shared only when the work runs out" {
  expect deal(under_way(), "a b c", 2) == ["map E1, map F1", "map G1, update D1", "fix C1, map E1"]
}

test "a reset doesn't send a mapper to review their old square" {
  var project = under_way()
  project.apply(:mapped(square_id("G1"), person("sue")))
  project.apply(:reset(square_id("G1")))
  project.apply(:mapped(square_id("G1"), person("ann")))
  expect deal(project, "sue", 2) == ["review B1, fix C1"]
  expect deal(project, "rex", 2) == ["review B1, review G1"]
}
