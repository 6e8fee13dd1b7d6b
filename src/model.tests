// Compares a Project with a slow model, which keeps every verdict and counts them again each time
// that it's asked. The model knows squares only by their names, and calls none of the library.
import json
import random
import ./fixtures { block, day, person, square_id }
import ./project { Event, Project, Setup }
import ./reports
import ./square { Square }
import ./standing { Rules }
import ./suggestions

const names: List<Text> = ["rex", "sue", "tom", "uma", "ann", "bob", "cat"]
const appointed: List<Text> = ["rex", "sue", "tom", "uma"]
const corners: List<Text> = ["nw", "ne", "sw", "se"]

type Action = map | split | reset | approve | confirm | reject | photograph | photograph_row
data Step { action: Action, place: Text, who: Text, taken: u8 }

data Plot { name: Text, state: Text = "unmapped", author: Text = "", approved_at: Int = 0 }

data Verdict {
  at: Int,
  place: Text,
  author: Text,
  reviewer: Text,
  action: Action,
  about: Int,  // For a confirmation, when the approval that it agrees with was given.
  undone_by: List<Text> = [],
}

data Model {
  rules: Rules,
  plots: List<Plot>,
  mappings: List<Step> = [],
  resets: List<(Text, Int)> = [],  // Each place, and how many mappings came before its reset.
  photos: List<(Text, u8)> = [],
  verdicts: List<Verdict> = [],
  demoted_at: Map<Text, Int> = Map(),
  demotions: List<(Text, Int)> = [],  // Who was demoted, and by which verdict.
  last_place: Map<Text, Text> = Map(),
  log: List<(Step, Bool)> = [],  // Each step, and whether it was accepted.
  has_limited_rechecks: Bool = false,
  tried_after_reset: Set<Action> = Set(),  // Verdicts by reviewers whose own tracing was reset.
}

fn is_inside(inner: Str, outer: Str) -> Bool { "{inner}.".starts_with("{outer}.") }

fn Model.is_since_demotion(self, verdict: Verdict, who: Str) -> Bool {
  verdict.at > (@demoted_at.get(who) else 0)
}

fn Model.has_mapped(self, who: Str, place: Str) -> Bool {
  @mappings.any(each => each.who == who and is_inside(place, each.place))
}

// Those who have mapped a current square since it, or a square that it came from, was last reset.
fn Model.tracers_of(self, place: Str) -> List<Text> {
  since = @resets.last_where(((ground, _)) => is_inside(place, ground))?.1 else 0
  Set.of(@mappings[since..].filter(each => is_inside(place, each.place)).map(each => each.who))
    .keys()
}

// A piece of work is known by the line in which its author first mapped that ground.
fn Model.piece_of(self, verdict: Verdict) -> Int {
  @mappings.find_where(each => each.who == verdict.author and is_inside(verdict.place, each.place))
    else panic("its author mapped it")
}

fn Model.is_credit(self, verdict: Verdict) -> Bool {
  verdict.action is :approve
    and verdict.undone_by.is_empty()
    and @is_since_demotion(verdict, verdict.author)
    and @is_since_demotion(verdict, verdict.reviewer)
}

// Counts someone's approved pieces of work, and the rejections of their mapping.
fn Model.received(self, who: Str) -> (Int, Int) {
  own = @verdicts.filter(each => each.author == who and @is_since_demotion(each, who))
  good = Set.of(own.filter(each => @is_credit(each)).map(each => @piece_of(each)))
  (good.size, own.count(each => each.action is :reject))
}

// Whether some piece has lost a credit, and still counts by another.
fn Model.has_shaken_piece(self) -> Bool {
  counted = @verdicts.filter(each => @is_credit(each)).map(each => @piece_of(each))
  @verdicts.any(each => {
    each.action is :approve and not each.undone_by.is_empty() and counted.has(@piece_of(each))
  })
}

fn Model.has_overturned_confirmation(self) -> Bool {
  @verdicts.any(each => each.action is :confirm and each.undone_by.any(who => who != each.reviewer))
}

fn Model.has_double_demotion(self) -> Bool {
  Set.of(@demotions.map(((_, at)) => at)).size < @demotions.size
}

// Counts the approvals and confirmations that someone gave, and how many others overturned.
fn Model.given(self, who: Str) -> (Int, Int) {
  given = @verdicts.filter(each => {
    each.action is not :reject and each.reviewer == who and @is_since_demotion(each, who)
  })

  (given.size, given.count(each => each.undone_by.any(name => name != who)))
}

fn Model.approver_of(self, plot: Plot) -> Text? {
  if plot.state == "approved" { @verdicts[plot.approved_at - 1].reviewer } else { none }
}

// The model never clears a confirmation. It looks for one that still stands.
fn Model.confirmation_of(self, plot: Plot) -> Verdict? {
  if plot.state != "approved" { return none }
  @verdicts.first_where(each => {
    each.action is :confirm
      and each.about == plot.approved_at
      and is_inside(plot.name, each.place)
      and @is_since_demotion(each, each.reviewer)
  })
}

fn Model.may_confirm(self, who: Str, plot: Plot) -> Bool {
  @approver_of(plot) is some(approver)
    and approver != who
    and @confirmation_of(plot) is none
    and not @has_mapped(who, plot.name)
    and @may_review(who)
}

fn Model.may_review(self, who: Str) -> Bool {
  if appointed.any(name => name == who) and not @demoted_at.has(who) { return true }
  (good, bad) = @received(who)
  good >= @rules.approvals_to_promote
    and (100 * bad).ceil_div(good + bad) <= @rules.max_rejected_percent
}

fn Model.keeps_being_overturned(self, who: Str) -> Bool {
  (given, overturned) = @given(who)
  overturned >= @rules.overturns_to_demote
    and (100 * overturned).ceil_div(given) > @rules.max_overturned_percent
}

// Returns whether the step was accepted.
fn Model.follow(edit self, step: Step) -> Bool {
  match step.action {
    :map => {
      if not @plots.any(plot => is_inside(plot.name, step.place)) { return false }
      for edit plot in @plots {
        if is_inside(plot.name, step.place) {
          plot = Plot { ..plot, state: "mapped", author: step.who }
        }
      }

      @mappings.push(step)
      @last_place[step.who] = step.place
      true
    }
    :split => {
      parent = @plots.remove(@plots.find_where(plot => plot.name == step.place) else return false)
      for corner in corners {
        @plots.push(Plot { ..parent, name: "{parent.name}.{corner}" })
      }

      true
    }
    :reset => {
      index = @plots.find_where(plot => plot.name == step.place) else return false
      @plots[index] = Plot { name: step.place }
      @resets.push((step.place, @mappings.size))
      true
    }
    :approve | :confirm | :reject => @judge(step)
    :photograph => @photograph(step.place, step.taken)
    :photograph_row => {
      var is_new = false
      for cell in ["A", "B", "C"] {
        if @photograph("{cell}{step.place[1..2]}", step.taken) { is_new = true }
      }

      is_new
    }
  }
}

// The day of the pictures on whichever spot of this place has the oldest.
fn Model.date_of(self, place: Str) -> u8 {
  if @photos.any(((shown, _)) => shown.starts_with("{place}.")) {
    return corners.map(corner => @date_of("{place}.{corner}")).min() else panic("there are four")
  }

  @photos.filter(((shown, _)) => is_inside(place, shown)).map(((_, taken)) => taken).max() else 0
}

// Returns whether the picture is newer on some spot of the area.
fn Model.photograph(edit self, place: Str, taken: u8) -> Bool {
  is_new = not place.starts_with("C") and taken > @date_of(place)
  for at in 0..@plots.size {
    plot = @plots[at]
    picture_is_newer = (is_inside(plot.name, place) and taken > @date_of(plot.name))
      or (is_inside(place, plot.name) and taken > @date_of(place))
    if picture_is_newer and plot.state != "unmapped" { @plots[at].state = "outdated" }
  }

  @photos.push((copy place, taken))
  is_new
}

fn Model.judge(edit self, step: Step) -> Bool {
  index = @plots.find_where(plot => plot.name == step.place) else return false
  was = @plots[index]
  is_approval = step.action is :approve
  if @tracers_of(step.place).has(step.who) or not @may_review(step.who) { return false }
  if was.state != "mapped" and (is_approval or was.state != "approved") { return false }
  if @has_mapped(step.who, step.place) {
    @tried_after_reset.add(step.action)
    if step.action is not :reject { return false }
  }

  if step.action is :confirm and not @may_confirm(step.who, was) { return false }

  @last_place[step.who] = step.place
  at = @verdicts.size + 1
  @verdicts.push(Verdict {
    at,
    place: step.place,
    author: was.author,
    reviewer: step.who,
    action: step.action,
    about: was.approved_at,
  })

  if step.action is :confirm { return true }

  @plots[index] = Plot {
    ..was,
    state: if is_approval { "approved" } else { "rejected" },
    approved_at: at,
  }

  if was.state != "approved" { return true }

  confirmation = @confirmation_of(was)
  @undo(was.approved_at, step.who)
  if confirmation is some(verdict) { @undo(verdict.at, step.who) }
  true
}

fn Model.undo(edit self, given_at: Int, challenger: Str) {
  @verdicts[given_at - 1].undone_by.push(challenger)
  approver = @verdicts[given_at - 1].reviewer
  if @keeps_being_overturned(approver) {
    @demoted_at[approver] = @verdicts.size
    @demotions.push((approver, @verdicts.size))
    for edit plot in @plots {
      if plot.state == "approved" and @verdicts[plot.approved_at - 1].reviewer == approver {
        plot.state = "mapped"
      }
    }
  }
}

// Sorts row by row, and within a cell by its corners.
fn reading_order(name: Str) -> Text {
  var key = "{name[1..2]}{name}"
  for at, corner in corners { key = key.replace(corner, "{at}") }
  key
}

fn steps_between(one: Str, other: Str) -> Int {
  max((Int(one[0]) - Int(other[0])).abs(), (Int(one[1]) - Int(other[1])).abs())
}

// The squares that have been dealt so far count as confirmed.
fn Model.is_due(self, who: Text, dealt: [Text]) -> Bool {
  (confirmed, trusted) = @areas_approved_by(who)
  promised = @plots.filter(plot => @approver_of(plot) == who and dealt.has(plot.name))
  looked_at = confirmed + promised.sum(plot => specks_in(plot))
  @rules.recheck_percent > 0
    and (100 * looked_at / trusted < @rules.recheck_percent or @given(who).1 > 0)
}

fn Model.needs_recheck(self, plot: Plot, dealt: [Text]) -> Bool {
  @approver_of(plot) is some(approver) and not dealt.has(plot.name) and @is_due(approver, dealt)
}

// Deals by the rules in NOTES.md, and returns each person's tasks, such as "fix A1.nw".
fn Model.deal(self, people: [Text], count: Size) -> List<List<Text>> {
  jobs = Map.of_pairs([
    ("unmapped", "map"),
    ("outdated", "update"),
    ("rejected", "fix"),
    ("mapped", "review"),
    ("approved", "recheck"),
  ])
  var dealt = @plots
    .filter(plot => plot.state == "rejected" and people.has(plot.author))
    .map(plot => plot.name)

  people.map(who => {
    wanted: List<Text> = if @may_review(who) {
      ["mapped", "approved", "rejected", "outdated", "unmapped"]
    } else {
      ["unmapped", "outdated", "rejected"]
    }

    ranked = @plots
      .filter(plot => wanted.has(plot.state))
      .filter(plot => plot.state != "mapped" or not @has_mapped(who, plot.name))
      .filter(plot => plot.state != "approved" or @may_confirm(who, plot))
      .sorted_by(plot => reading_order(plot.name))
      .sorted_by(plot => steps_between(plot.name, @last_place.get(who) else plot.name))
      .sorted_by(plot => wanted.find(plot.state) else panic("it's wanted"))
      .sorted_by(plot => dealt.count(name => name == plot.name))
      .sorted_by(plot => plot.state != "rejected" or plot.author != who)

    var tasks = List<Text>()
    for plot in ranked {
      if tasks.size < count and (plot.state != "approved" or @needs_recheck(plot, dealt)) {
        dealt.push(plot.name)
        tasks.push("{jobs[plot.state]} {plot.name}")
      }
    }

    tasks
  })
}

// Whether dealing one recheck would be enough to stop another from being offered.
fn Model.deal_reaches_percent(self) -> Bool {
  due = @plots.filter(plot => @confirmation_of(plot) is none and @needs_recheck(plot, []))
  due.any(one => due.any(other => other != one and not @needs_recheck(other, [one.name])))
}

const titles: Map<Text, Text> = Map.of_pairs([
  ("approved", "trusted"),
  ("confirmed", "confirmed"),
  ("mapped", "awaiting review"),
  ("rejected", "rejected"),
  ("outdated", "outdated"),
  ("unmapped", "unmapped"),
])

// The lines that `report` should print, with one space between columns.
fn Model.report(self) -> List<Text> {
  var lines: List<Text> = ["status area squares"]
  whole = @plots.sum(plot => specks_in(plot))
  for state, title in titles {
    plots = @plots.filter(plot => {
      if state == "confirmed" { @confirmation_of(plot) is not none } else { plot.state == state }
    })

    lines.push("{title} {percent(plots.sum(plot => specks_in(plot)), whole)} {plots.size}")
  }

  lines.append(["", "volunteer standing approved rejected overturned demoted confirmed next"])
  people =
    names.filter(who => appointed.has(who) or @mappings.any(each => each.who == who)).sorted()
  for at, tasks in @deal(people, 3) {
    who = people[at]
    standing = if @may_review(who) { "reviewer" } else { "mapper" }
    (good, bad) = @received(who)
    (given, overturned) = @given(who)
    demotions = @demotions.count(((name, _)) => name == who)
    next: Text = if tasks.is_empty() { "nothing to do" } else { tasks.join(", ") }
    (confirmed, trusted) = @areas_approved_by(who)
    share: Text = if trusted == 0 { "-" } else { percent(confirmed, trusted) }
    lines.push("{who} {standing} {good} {bad} {overturned} of {given} {demotions} {share} {next}")
  }

  lines
}

fn percent(part: Int, whole: Int) -> Text {
  share = part * 10_000 / whole
  "{share / 100}.{share / 10 % 10}{share % 10}%"
}

// The specks of trusted ground that someone approved: those that are confirmed, and all of them.
fn Model.areas_approved_by(self, who: Text) -> (Int, Int) {
  trusted = @plots.filter(plot => @approver_of(plot) == who)
  confirmed = trusted.filter(plot => @confirmation_of(plot) is not none)
  (confirmed.sum(plot => specks_in(plot)), trusted.sum(plot => specks_in(plot)))
}

// A speck is a cell that's been split 20 times, which is far deeper than these logs go.
fn specks_in(plot: Plot) -> Int { Int(4).pow(20 - plot.name.count(".")) }

// The lines that `squares` should print, with one space between columns.
fn Model.listing(self) -> List<Text> {
  var lines: List<Text> = ["square status imagery approved by confirmed by mapped by"]
  for plot in @plots.sorted_by(plot => reading_order(plot.name)) {
    reviewers = "{@approver_of(plot) else "-"} {@confirmation_of(plot)?.reviewer else "-"}"
    mappers = @tracers_of(plot.name)
    mapped_by: Text = if mappers.is_empty() { "-" } else { mappers.join(", ") }
    lines.push(
      "{plot.name} {titles[plot.state]} {day(@date_of(plot.name))} {reviewers} {mapped_by}"
    )
  }

  lines
}

fn Model.describe(self, plot: Plot) -> Text {
  match plot.state {
    "approved" => "approved {plot.author} {@verdicts[plot.approved_at - 1].reviewer}"
      + " {@confirmation_of(plot)?.reviewer else "-"}"
    "mapped" | "rejected" => "{plot.state} {plot.author}"
    else => plot.state
  }
}

fn describe(square: Square) -> Text {
  match square.status {
    :unmapped => "unmapped"
    :mapped(mapper) => "mapped {mapper}"
    :approved(approval) => "approved {approval.mapper} {approval.reviewer}"
      + " {square.confirmation?.reviewer.name else "-"}"
    :rejected(mapper) => "rejected {mapper}"
    :outdated => "outdated"
  }
}

fn to_event(step: Step) -> Event {
  id = square_id(step.place)
  match step.action {
    :map => :mapped(id, person(step.who))
    :split => :split(id)
    :reset => :reset(id)
    :approve => :approved(id, person(step.who))
    :confirm => :confirmed(id, person(step.who))
    :reject => :rejected(id, person(step.who))
    :photograph => :imagery(:square(id), day(step.taken))
    :photograph_row => :imagery(:block(block("A{id.cell.row}:C{id.cell.row}")), day(step.taken))
  }
}

// The name is spelled in one of several ways.
fn to_line(step: Step, number: Int) -> Text {
  spellings: List<Text> = [step.who, step.who.upper_ascii(), "{step.who}\u{200b} # ok"]
  who = spellings[number % spellings.size]
  row = step.place[1..2]
  match step.action {
    :map => "mapped {step.place} by {who}"
    :split => "split {step.place}"
    :reset => "reset {step.place}"
    :approve => "approved {step.place} by {who}"
    :confirm => "confirmed {step.place} by {who}"
    :reject => "rejected {step.place} by {who}"
    :photograph => "imagery {step.place} taken {day(step.taken)}"
    :photograph_row => "imagery A{row}:C{row} taken {day(step.taken)}"
  }
}

// Most steps name a current square. The others name its parent, a part of it, or ground outside.
fn random_step(edit rng: random.Rng, model: Model, number: Int) -> Step {
  name = model.plots[rng.below(model.plots.size)].name
  place: Text = match rng.below(20) {
    0 => name.cut_last('.').0
    1 => "{name}.{corners[rng.below(4)]}"
    2 => "C1"
    else => name
  }

  action: Action = match rng.below(137) {
    0..=24 => :map
    25..=27 => :split
    28..=76 => :approve
    77..=95 => :reject
    96..=98 => :photograph
    99 => :photograph_row
    100..=103 => :reset
    else => :confirm
  }

  step = Step {
    action,
    place,
    who: names[rng.below(names.size)],
    taken: u8(number / 50 + rng.below(3)),
  }

  // Few squares are trusted at any one time, so most confirmations are aimed at those.
  trusted = model.plots.filter(plot => plot.state == "approved")
  if action is :confirm and rng.below(4) > 0 and rng.choice(trusted) is some(plot) {
    return Step { ..step, place: plot.name }
  }

  // Fewer still are confirmed, so some rejections are aimed at those.
  confirmed = trusted.filter(plot => model.confirmation_of(plot) is not none)
  if action is :reject and rng.below(3) == 0 and rng.choice(confirmed) is some(plot) {
    return Step { ..step, place: plot.name }
  }

  step
}

// Each person is offered three different squares, or all the open ones that they could work on, and
// the model accepts each one. It accepts either verdict of a recheck.
fn check_suggestions(real: Project, model: Model) {
  for plan in suggestions.suggest(real, names.map(name => person(name)), 3) {
    who = plan.volunteer.name
    open = model.plots.filter(plot => {
      var trial = copy model
      plot.state is "unmapped" | "rejected" | "outdated"
        or trial.follow(Step { action: :approve, place: plot.name, who, taken: 0 })
    })

    rechecks = plan.tasks.filter(task => task.job is :recheck)
    for task in rechecks {
      for action in [Action.confirm, :reject] {
        var trial = copy model
        expect trial.follow(Step { action, place: "{task.square}", who, taken: 0 })
      }
    }

    expect Set.of(plan.tasks.map(task => task.square)).size == min(3, open.size + rechecks.size)
    for task in plan.tasks.filter(task => task.job is not :recheck) {
      expect open.any(
        plot => plot.name == "{task.square}" and (plot.state == "mapped") == (task.job is :review)
      )
    }
  }
}

// Some of the people, in any order, are dealt just what the model deals them.
fn check_dealing(edit rng: random.Rng, real: Project, model: Model) {
  var everyone = copy names
  rng.shuffle(edit everyone)
  people = everyone.first_items(1 + rng.below(names.size))
  count = rng.below(6)
  plans = suggestions.suggest(real, people.map(name => person(name)), count)
  expect plans.map(plan => plan.tasks.map(task => "{task.job.name} {task.square}"))
    == model.deal(people, count)
}

// However many squares are asked for, nobody who has work is told that they have none, unless it's
// rechecks that went to those before them.
fn check_idleness(real: Project, model: Model, count: Size) {
  for at, line in unaligned(reports.next_table(real, names.map(name => person(name)), count)) {
    if line.strip_suffix(" nothing to do") is some(who) {
      expect model.deal([copy who], 1)[0].all(task => task.starts_with("recheck"))
      expect count > 0 and model.deal(names, count)[at].is_empty()
    }
  }
}

pub fn unaligned(printed: Str) -> List<Text> {
  printed.lines().map(line => line.words().list().join(" "))
}

// Runs one log through both, under rules of its own, and returns the model at its end.
fn compare(seed: u64) -> Model {
  var rng = random.new(seed), dealer = random.new(seed)
  rules = Rules {
    approvals_to_promote: 1 + rng.below(3),
    max_rejected_percent: [100, 50, 25, 0][rng.below(4)],
    overturns_to_demote: 1 + rng.below(3),
    max_overturned_percent: [0, 20, 50, 100][rng.below(4)],
    recheck_percent: [0, 1, 25, 50, 100][rng.below(5)],
  }

  cells = ["A1", "B1", "A2", "B2", "A3", "B3"]
  var model = Model { rules, plots: cells.map(name => Plot { name }) }
  setup = Setup {
    area: [block("A1:B3")],
    imagery_taken: day(0),
    first_reviewers: appointed.map(name => person(name)),
    rules,
  }

  var real = Project.new(setup, day(99))

  for number in 0..400 {
    step = random_step(edit rng, model, number)
    is_accepted = model.follow(step)
    model.log.push((step, is_accepted))
    expect (real.replay([to_event(step)]) == [none]) == is_accepted
    expect real.squares().map(((id, square)) => "{id} {describe(square)}").sorted()
      == model.plots.map(plot => "{plot.name} {model.describe(plot)}").sorted()
    for name in names {
      expect real.roster.is_qualified(person(name)) == model.may_review(name)
    }

    check_dealing(edit dealer, real, model)
    if number % 10 == 0 {
      if model.deal_reaches_percent() { model.has_limited_rechecks = true }
      check_suggestions(real, model)
      check_idleness(real, model, dealer.below(6))
      expect unaligned(reports.overview(real, 3)) == model.report()
      expect unaligned(reports.square_table(real)) == model.listing()
    }
  }

  model
}

// The files of one random project, and what the model says that the command should print.
pub data Sample { setup: Text, log: Text, refused_lines: List<Int>, report: List<Text> }

pub fn sample(seed: u64) -> Sample {
  model = compare(seed)
  Sample {
    setup: """
      \{"area": ["A1:B3"], "imagery_taken": "{day(0)}",
       "first_reviewers": ["Rex", "Sue", "Tom", "Uma"], "rules": {json.encode(model.rules)}}
      """,
    log: List.filled_by(model.log.size, at => to_line(model.log[at].0, at)).join("\n"),
    refused_lines: List
      .filled_by(model.log.size, at => at + 1)
      .filter(line => not model.log[line - 1].1),
    report: model.report(),
  }
}

test "a project agrees with the model after every step of a long log" {
  set_time_limit(120s)
  models = List.filled_by(100, seed => compare(u64(seed)))

  // The logs have to reach the rules that matter, or agreeing would show little.
  expect models.count(model => not model.demoted_at.is_empty()) >= 20
  expect models.count(model => model.verdicts.any(each => not appointed.has(each.reviewer))) >= 20
  expect models.count(model => model.has_shaken_piece()) >= 20
  expect models.count(model => model.has_overturned_confirmation()) >= 20
  expect models.count(model => model.has_double_demotion()) >= 5
  expect models.count(model => model.has_limited_rechecks) >= 20
  for verdict in [Action.approve, :confirm, :reject] {
    expect models.count(model => model.tried_after_reset.has(verdict)) >= 20
  }
}

// With `stet test --for`, this one goes on to logs that have never been tried.
test "a project agrees with the model from any seed" (seed: u64) {
  set_time_limit(120s)
  _ = compare(seed)
}
