import ./fixtures { approves, day, maps, person, project_of, rejects, resets, square_id }

// Ann has mapped A1 to D1, and they're trusted, waiting, rejected and outdated in that order.
// Nobody has touched E1 to G1. Only Rex and Sue may review.
fn under_way() -> Project {
  var project = project_of("A1:G1")
  maps(edit project, "ann", "A1 B1 C1 D1")
  approves(edit project, "rex", "A1")
  rejects(edit project, "rex", "C1")
  project.apply(:imagery(:square(square_id("D1")), day(6)))
  project
}

fn deal(project: Project, names: Str, count: Size) -> List<Text> {
  suggest(project, names.words().map(name => person(name)), count).map(plan => {
    plan.tasks.map(task => "{task.job.name} {task.square}").join(", ")
  })
}

expect deal(under_way(), "rex", 4) == ["review B1, fix C1, update D1, map E1"]
expect deal(under_way(), "newcomer", 9) == ["map E1, map F1, map G1, update D1, fix C1"]

test "rejected work goes back to its mapper first, and isn't dealt to someone before them" {
  expect deal(under_way(), "rex ann", 2) == ["review B1, update D1", "fix C1, map E1"]
}

test "nobody is asked to review their own work, and near squares come first" {
  var project = under_way()
  maps(edit project, "sue", "G1")
  expect deal(project, "sue", 9) == ["review B1, fix C1, update D1, map F1, map E1"]
}

test "a square is shared only when the work runs out" {
  expect deal(under_way(), "a b c", 2) == ["map E1, map F1", "map G1, update D1", "fix C1, map E1"]
}

test "a reset doesn't send a mapper to review their old square" {
  var project = under_way()
  maps(edit project, "sue", "G1")
  resets(edit project, "G1")
  maps(edit project, "ann", "G1")
  expect deal(project, "sue", 2) == ["review B1, fix C1"]
  expect deal(project, "rex", 2) == ["review B1, review G1"]
}
