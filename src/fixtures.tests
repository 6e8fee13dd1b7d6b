// Short ways for tests to write names and dates, and to set up a project and work on it.
import ./grid { Block, SquareId }
import ./project { Project, Setup }
import ./standing { Rules }
import ./volunteer { Volunteer }

pub fn person(name: Str) -> Volunteer { Volunteer.read(name) else panic("not a name") }

pub fn square_id(name: Str) -> SquareId { SquareId.read(name) else panic("not a square") }

pub fn block(name: Str) -> Block { Block.read(name) else panic("not a block") }

pub fn day(number: u8) -> Moment { Moment.epoch() + 24h * Int(number) }

// Two approved pieces of work promote, and two overturns demote.
pub const quick_rules = Rules { approvals_to_promote: 2, overturns_to_demote: 2 }

// Under these, nobody's standing changes in a short test.
pub const slow_rules = Rules { approvals_to_promote: 9, overturns_to_demote: 9 }

// Here and below, a list of blocks, people or squares has spaces between its items.
pub fn setup_of(area: Str, rules: Rules = slow_rules, reviewers: Str = "rex sue") -> Setup {
  Setup {
    area: area.words().map(name => block(name)),
    imagery_taken: day(5),
    first_reviewers: reviewers.words().map(name => person(name)),
    rules,
  }
}

pub fn project_of(area: Str, rules: Rules = slow_rules, reviewers: Str = "rex sue") -> Project {
  Project.new(setup_of(area, rules, reviewers), day(99))
}

pub fn maps(edit project: Project, name: Str, squares: Str) {
  for square in squares.words() { project.apply(:mapped(square_id(square), person(name))) }
}

pub fn approves(edit project: Project, name: Str, squares: Str) {
  for square in squares.words() { project.apply(:approved(square_id(square), person(name))) }
}

pub fn confirms(edit project: Project, name: Str, squares: Str) {
  for square in squares.words() { project.apply(:confirmed(square_id(square), person(name))) }
}

pub fn rejects(edit project: Project, name: Str, squares: Str) {
  for square in squares.words() { project.apply(:rejected(square_id(square), person(name))) }
}

pub fn splits(edit project: Project, squares: Str) {
  for square in squares.words() { project.apply(:split(square_id(square))) }
}

pub fn resets(edit project: Project, squares: Str) {
  for square in squares.words() { project.apply(:reset(square_id(square))) }
}

// Splits a square's north-west corner 100 deep. Returns that speck, and all the other parts.
pub fn splits_to_a_speck(edit project: Project, square: Str) -> (Text, Text) {
  var speck = copy square, rest = ""
  for _ in 0..100 {
    splits(edit project, speck)
    rest.add("{speck}.ne {speck}.sw {speck}.se ")
    speck.add(".nw")
  }

  (speck, rest)
}
