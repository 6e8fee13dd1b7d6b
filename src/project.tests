import random
import time
import ./coverage
import ./formats
import ./fixtures {
  approves, block, confirms, day, maps, person, project_of, quick_rules, rejects, resets, setup_of,
  splits, square_id,
}

const five_cells = "A1:D1 A1:A2"

fn new_project() -> Project { project_of(five_cells, quick_rules) }

fn Project.trusted(self) -> Text {
  @squares()
    .filter_map(((id, square)) => if square.status is :approved(_) { "{id}" } else { none })
    .join(" ")
}

fn Project.confirmed(self) -> Text {
  @squares()
    .filter_map(((id, square)) => if square.confirmation is none { none } else { "{id}" })
    .join(" ")
}

test "overlapping blocks give each cell once, and squares are listed in order" {
  var project = new_project()
  splits(edit project, "B1 B1.ne")
  expect project.squares().map(((id, _)) => "{id}").join(" ")
    == "A1 B1.nw B1.ne.nw B1.ne.ne B1.ne.sw B1.ne.se B1.sw B1.se C1 D1 A2"
}

test "a mapper can't review any part of their square, whatever came between" {
  var project = new_project()
  maps(edit project, "rex", "A1")
  rejects(edit project, "sue", "A1")
  splits(edit project, "A1 A1.se")
  project.apply(:imagery(:block(block("A1")), day(6)))
  maps(edit project, "ann", "A1.se.nw")
  expect approves(edit project, "rex", "A1.se.nw") fails :own_work
  expect rejects(edit project, "rex", "A1.se.nw") fails :own_work
  approves(edit project, "sue", "A1.se.nw")
}

test "mapping one quarter doesn't bar its neighbor, but mapping the split parent does" {
  var project = new_project()
  splits(edit project, "A1")
  maps(edit project, "rex", "A1.nw A1.nw")
  maps(edit project, "ann", "A1.ne")
  approves(edit project, "rex", "A1.ne")
  maps(edit project, "sue", "A1")
  expect approves(edit project, "sue", "A1.sw") fails :own_work
  expect project.trusted() == ""
}

test "each refusal has its reason" {
  var project = new_project()
  splits(edit project, "B1")
  maps(edit project, "ann", "A1")
  expect maps(edit project, "ann", "B2") fails :outside_area
  expect project.apply(:imagery(:block(block("B2:Z9")), day(6))) fails :outside_area
  expect maps(edit project, "ann", "A1.nw") fails :no_such_square
  expect splits(edit project, "B1") fails :already_split
  expect approves(edit project, "rex", "B1") fails :already_split
  expect approves(edit project, "bob", "A1") fails :not_qualified
  expect rejects(edit project, "bob", "A1") fails :not_qualified
  expect approves(edit project, "rex", "C1") fails :nothing_to_judge
  approves(edit project, "rex", "A1")
  expect approves(edit project, "sue", "A1") fails :already_approved
}

test "a demotion reopens the reviewer's approvals, but not those of someone they promoted" {
  var project = new_project()
  maps(edit project, "bob", "A1 B1")
  maps(edit project, "ann", "C1 D1 A2")
  approves(edit project, "rex", "A1 B1 C1 D1")
  approves(edit project, "bob", "A2")
  splits(edit project, "A1")
  rejects(edit project, "sue", "C1")
  expect project.trusted() == "A1.nw A1.ne A1.sw A1.se B1 D1 A2"

  rejects(edit project, "sue", "D1")
  expect project.trusted() == "A2"
  expect approves(edit project, each("rex", "ann"), "B1") fails :not_qualified
  expect not project.roster.is_qualified(person("bob"))
  approves(edit project, "sue", "B1")
}

test "a demoted reviewer can earn their standing again" {
  var project = new_project()
  maps(edit project, "ann", "A1 B1 A2")
  approves(edit project, "rex", "A1 B1")
  rejects(edit project, "sue", "A1 B1")
  maps(edit project, "rex", "C1 D1")
  approves(edit project, "sue", "C1 D1")
  approves(edit project, "rex", "A2")
}

test "only a line that maps new ground makes a piece, even after a demotion" {
  var project = new_project()
  splits(edit project, "A1")
  maps(edit project, "rex", "A1.nw A1.ne A1.sw A1.se A1 A1.nw")
  maps(edit project, "ann", "B1 C1 A1")
  approves(edit project, "rex", "B1 C1")
  rejects(edit project, "sue", "B1 C1")
  splits(edit project, "A1.nw")
  maps(edit project, "rex", "A1.nw.nw A1.nw.ne")
  approves(edit project, "sue", "A1.nw.nw A1.nw.ne")
  expect project.pieces_of(person("rex")) == 4 and project.pieces_of(person("ann")) == 3
  expect project.roster.records[person("rex")].credits.approved_pieces() == 1
}

test "newer imagery ends an approval until the square is mapped again, and nobody is blamed" {
  var project = new_project()
  maps(edit project, "ann", "A1 B1 C1")
  approves(edit project, "rex", "A1 B1 C1")
  project.apply(:imagery(:block(block("B1:Z9")), day(7)))
  expect project.trusted() == "A1" and project.roster.is_qualified(person("ann"))
  expect approves(edit project, "rex", "B1") fails :nothing_to_judge

  maps(edit project, "ann", "B1")
  approves(edit project, "rex", "B1")

  // Older pictures arrive late.
  expect project.apply(:imagery(:square(square_id("B1")), day(6))) fails :old_imagery
  expect project.trusted() == "A1 B1"
}

test "a block outdates just its own cells, whether it's smaller than the area or vast" {
  var project = new_project()
  maps(edit project, "ann", "A1 B1 C1 A2")
  approves(edit project, "rex", "A1 B1 C1 A2")
  place = each("B1:C1", "B1:C2", "B1:ZZZZZZZZZZZZZ9223372036854775807")
  project.apply(:imagery(:block(block(place)), day(7)))
  expect project.trusted() == "A1 A2"
}

test "pictures of a quarter that are no newer than its own leave an approval alone" {
  var project = new_project()
  quarter = Region.square(square_id("A1.nw"))
  project.apply(:imagery(quarter, day(9)))
  splits(edit project, "A1")
  maps(edit project, "ann", "A1.nw")
  approves(edit project, "rex", "A1.nw")
  region = each(quarter, Region.block(block("A1:D1")))
  expect project.replay([:imagery(region, day(each(7, 9)))])
    == [if region == quarter { :old_imagery } else { none }]
  expect project.trusted() == "A1.nw"
}

test "pictures of all four quarters leave nothing for a picture of the whole to renew" {
  var project = new_project()
  whole = Region.read(each("A1", "A1:A1")) else panic("it's a place")
  for quarter in Quarter.all {
    expect project.refusal(:imagery(whole, day(7))) is none
    project.apply(:imagery(:square(square_id("A1.{quarter.name}")), day(7)))
  }

  expect project.apply(:imagery(whole, day(7))) fails :old_imagery
  project.apply(:imagery(whole, day(7) + 1ms))
}

test "imagery that's in the future or outside the area is refused for that, and not for its age" {
  var project = new_project()
  outside = Region.read(each("B2", "B2.nw", "B2:Z9")) else panic("it's a place")
  expect project.apply(:imagery(outside, day(4))) fails :outside_area

  project.set_present(day(3))
  expect project.apply(:imagery(:square(square_id("A1")), day(4))) fails :future_imagery
}

// A1 and its parts, down to those that are this many splits deep.
fn parts_of_a1(depth: Int) -> List<Text> {
  var names: List<Text> = ["A1"]
  for _ in 0..depth {
    names = ["A1"] + names.flat_map(name => Quarter.all.map(quarter => "{name}.{quarter.name}"))
  }

  names
}

// The model keeps a date for each of A1's 64 specks, and knows nothing of how A1 is split.
test "imagery ends an approval exactly if some spot of the square had only older pictures" {
  set_time_limit(120s)
  var rng = random.new(u64(each(0..40))), project = new_project()
  specks = parts_of_a1(3).filter(name => name.count(".") == 3)
  var dates = Map.of(specks, speck => (speck, day(5)))
  for number in 0..60 {
    places = parts_of_a1(rng.below(4))
    place = places[rng.below(places.size)]
    if rng.below(4) == 0 and place.count(".") < 3 { _ = project.replay([:split(square_id(place))]) }

    squares = project.squares().map(((id, _)) => "{id}").filter(name => name.starts_with("A1"))
    maps(edit project, "ann", "A1")
    approves(edit project, "rex", squares.join(" "))

    taken = day(u8(4 + number / 15 + rng.below(4)))
    renewed = specks.filter(speck => speck.starts_with(place) and dates[speck] < taken)
    for speck in renewed { dates[speck] = taken }
    outcomes = project.replay([:imagery(:square(square_id(place)), taken)])
    expect (outcomes == [none]) == not renewed.is_empty()

    expect project.trusted()
      == squares.filter(name => not renewed.any(speck => speck.starts_with(name))).join(" ")
    for name in squares {
      expect project.imagery_of(square_id(name))
        == specks.filter(speck => speck.starts_with(name)).map(speck => dates[speck]).min()
    }
  }
}

const example_setup: Str = embed "../example/setup.json"

test "a mistyped year is refused, so later pictures still end stale work" {
  present = time.parse("2023-03-02T09:00:00Z") else panic("it's a time")
  var project = Project.new(formats.read_setup(example_setup), present)
  lines = [
    "imagery A1 taken 2203-02-21T09:00:00Z",
    "mapped A1 by Ann",
    "approved A1 by Sue",
    "imagery A1 taken 2023-03-01T09:00:00Z",
  ]
  refusals = project.replay(lines.map(line => formats.read_event(line) else panic("it's an event")))
  expect coverage.share(project, :trusted).percent() == "0.00%"
  expect refusals == [:future_imagery, none, none, none]
}

test "imagery is accepted up to the time that was given last, and no later" {
  var project = Project.new(setup_of(five_cells), day(7))
  region = Region.read(each("A1", "A1.nw", "A1:Z9")) else panic("it's a place")
  for present in [day(7), day(9), day(8)] {
    project.set_present(present)
    for taken in [present + 1ms, present - 1ms, present] {
      var trial = copy project
      expect (trial.replay([:imagery(region, taken)]) == [none]) == (taken <= present)
    }
  }
}

test "a setup's imagery can be from the present time, and no later" {
  expect Project.new(setup_of(five_cells), day(5)).imagery_of(square_id("A1")) == day(5)
  expect Project.new(setup_of(five_cells), day(5) - 1ms) fails :future_imagery
}

test "a replay goes on past a refusal" {
  var project = new_project()
  split = Event.split(square_id("A1"))
  expect project.replay([split, split, :split(square_id("A1.nw"))]) == [none, :already_split, none]
}

// Ann has mapped all five cells. Rex has approved A1 to C1, and Uma may review too.
fn ready_to_confirm() -> Project {
  var project = project_of(five_cells, quick_rules, "rex sue uma")
  maps(edit project, "ann", "A1 B1 C1 D1 A2")
  approves(edit project, "rex", "A1 B1 C1")
  project
}

test "each refusal of a confirmation has its reason" {
  var project = ready_to_confirm()
  splits(edit project, "B1")
  rejects(edit project, "rex", "A2")
  confirms(edit project, "sue", "C1")
  expect confirms(edit project, "sue", "B2") fails :outside_area
  expect confirms(edit project, "sue", "A1.nw") fails :no_such_square
  expect confirms(edit project, "sue", "B1") fails :already_split
  expect confirms(edit project, "sue", "A2") fails :nothing_to_judge
  expect confirms(edit project, "sue", "D1") fails :not_approved
  expect confirms(edit project, "bob", "A1") fails :not_qualified
  expect confirms(edit project, "ann", "B1.nw") fails :own_work
  expect confirms(edit project, "rex", "B1.nw") fails :own_approval
  expect confirms(edit project, each("sue", "uma"), "C1") fails :already_confirmed
}

test "quarters inherit a confirmation, but confirming one confirms no other" {
  var project = ready_to_confirm()
  confirms(edit project, "sue", "A1")
  splits(edit project, "A1 B1")
  confirms(edit project, "sue", "B1.ne")
  expect project.confirmed() == "A1.nw A1.ne A1.sw A1.se B1.ne"
}

test "a confirmation ends with its approval, and the next approval doesn't bring it back" {
  var project = ready_to_confirm()
  confirms(edit project, "sue", "A1")
  match each("mapped", "rejected", "outdated", "reopened") {
    "mapped" => maps(edit project, "ann", "A1")
    "rejected" => rejects(edit project, "uma", "A1")
    "outdated" => project.apply(:imagery(:square(square_id("A1.se")), day(6)))
    else => rejects(edit project, "uma", "B1 C1")
  }

  expect project.confirmed() == ""
  if project.square(square_id("A1"))?.author() is none { maps(edit project, "ann", "A1") }
  approves(edit project, "uma", "A1")
  expect project.confirmed() == ""
}

test "a demotion ends the reviewer's confirmations, and those squares stay trusted" {
  var project = ready_to_confirm()
  confirms(edit project, "sue", "A1")
  confirms(edit project, "uma", "B1")
  approves(edit project, "sue", "D1 A2")
  rejects(edit project, "uma", "D1 A2")
  expect project.confirmed() == "B1" and project.trusted() == "A1 B1 C1"
  confirms(edit project, "uma", "A1")
}

test "a confirmation outlasts its reviewer's standing" {
  var project = ready_to_confirm()
  maps(edit project, "bob", "D1 A2")
  approves(edit project, "sue", "D1 A2")
  confirms(edit project, "bob", "A1")
  rejects(edit project, "sue", "D1")
  expect not project.roster.is_qualified(person("bob")) and project.confirmed() == "A1"
}

fn Project.overturned(self, name: Str) -> Int { @roster.records[person(name)].overturned.size }

test "a rejection overturns the approval and the confirmation, so one line may demote two" {
  var project = ready_to_confirm()
  confirms(edit project, "sue", "A1 B1")
  approves(edit project, "sue", "D1")
  rejects(edit project, "uma", "A1")
  expect project.overturned("rex") == 1 and project.overturned("sue") == 1
  expect project.roster.records[person("ann")].rejections == 1

  rejects(edit project, "uma", "B1")
  expect project.roster.records[person(each("rex", "sue"))] == Record { demotions: 1 }
  expect project.trusted() == ""
}

test "each of the two is overturned once, and never by the person who gave it" {
  var project = ready_to_confirm()
  confirms(edit project, "sue", "A1")
  splits(edit project, "A1")
  (challenger, of_rex, of_sue) = each(("uma", 1, 1), ("rex", 0, 1), ("sue", 1, 0))
  rejects(edit project, challenger, "A1.nw A1.ne A1.sw")
  expect project.overturned("rex") == of_rex and project.overturned("sue") == of_sue
  expect project.confirmed() == "A1.se"
}

test "a square can be reset in any state, and nothing else changes" {
  var project = ready_to_confirm()
  confirms(edit project, "sue", "A1")
  project.apply(:imagery(:square(square_id("C1")), day(6)))
  rejects(edit project, "sue", "A2")
  id = square_id(each("A1", "B1", "C1", "D1", "A2"))
  before = copy project
  project.apply(:reset(id))
  expect project.square(id)?.status == :unmapped and project.square(id)?.confirmation is none
  expect project.imagery_of(id) == before.imagery_of(id)
  expect project.roster == before.roster and project.last_worked == before.last_worked
  expect before.squares().all(((other, was)) => other == id or project.square(other) == was)
}

test "resetting an unmapped square changes nothing" {
  var project = new_project()
  maps(edit project, "ann", "A1")
  resets(edit project, "A1")
  before = copy project
  resets(edit project, "A1 B1")
  expect project == before
}

test "only a current square can be reset, and the other quarters are left alone" {
  var project = ready_to_confirm()
  splits(edit project, "A1")
  expect resets(edit project, "B2") fails :outside_area
  expect resets(edit project, "A1") fails :already_split
  expect resets(edit project, "B1.nw") fails :no_such_square
  resets(edit project, "A1.ne")
  expect project.trusted() == "A1.nw A1.sw A1.se B1 C1"
}

test "a reset square stays unmapped until it's mapped, and then needs a new approval" {
  var project = ready_to_confirm()
  confirms(edit project, "sue", "A1")
  resets(edit project, "A1")
  project.apply(:imagery(:square(square_id("A1")), day(6)))
  rejects(edit project, "uma", "B1 C1")  // This demotes Rex, whose approval it had.
  expect project.square(square_id("A1"))?.status == :unmapped
  expect approves(edit project, "sue", "A1") fails :nothing_to_judge

  maps(edit project, "ann", "A1")
  expect project.trusted() == ""
  approves(edit project, "uma", "A1")
  expect project.trusted() == "A1" and project.confirmed() == ""
}

test "a reset doesn't let a mapper approve or confirm any part of their square" {
  var project = new_project()
  maps(edit project, "rex", "A1")
  resets(edit project, "A1")
  splits(edit project, "A1")
  maps(edit project, each("ann", "rex"), "A1.nw")
  expect approves(edit project, "rex", "A1.nw") fails :own_work
  approves(edit project, "sue", "A1.nw")
  expect confirms(edit project, "rex", "A1.nw") fails :own_work
}

test "resetting one square and mapping it again promotes nobody" {
  var project = new_project()
  for _ in 0..3 {
    maps(edit project, "ann", "A1")
    approves(edit project, "rex", "A1")
    resets(edit project, "A1")
  }

  expect project.roster.records[person("ann")].credits.approved_pieces() == 1
  expect project.pieces_of(person("ann")) == 1 and not project.roster.is_qualified(person("ann"))
}

test "someone whose tracing was reset may reject the new tracing, unless they map it again" {
  var project = new_project()
  maps(edit project, "rex", "A1 B1")
  resets(edit project, "A1 B1")
  expect rejects(edit project, "rex", "A1") fails :nothing_to_judge
  maps(edit project, "rex", "B1")
  maps(edit project, "ann", "A1 B1")
  rejects(edit project, "rex", "A1")
  expect rejects(edit project, "rex", "B1") fails :own_work
}
