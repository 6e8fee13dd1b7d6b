import ./fixtures { block, day, person, square_id }
import ./spelling { plain_spelling }
import ./standing { Rules }

expect read_event("mapped b3.NW by Ann  Lee") == :mapped(square_id("B3.nw"), person("ann lee"))
expect read_event("approved B3 by rex # looks good") == :approved(square_id("B3"), person("rex"))
expect read_event("confirmed B2 by Sue") == :confirmed(square_id("B2"), person("sue"))
expect read_event("\trejected B3 by rex#2") == :rejected(square_id("B3"), person("rex#2"))
expect read_event("split B3 #dense") == :split(square_id("B3"))
expect read_event("split B3") == :split(square_id("B3"))
expect read_event("reset b3.NW # reverted") == :reset(square_id("B3.nw"))

expect read_event("imagery A1:C4 taken 1970-01-03T02:00:00+02:00")
  == :imagery(:block(block("A1:C4")), day(2))

expect read_event("imagery A1.se taken 1970-01-03T00:00:00Z")
  == :imagery(:square(square_id("A1.se")), day(2))

expect read_event(each("", "  ", "# mapped B3 by ann")) is none

test "a comment isn't part of the name, whatever space comes before it" {
  space = each("\u{a0}", "\u{3000}", " \u{200b}")
  expect read_event("mapped B3 by rex{space}# done") == :mapped(square_id("B3"), person("rex"))
}

// A wrong guess either merges two people, or lets one of them approve their own work.
test "what follows a # is plainly a comment or plainly the name, or else the line is refused" {
  gaps = ["", "\u{200b}", "\u{200f}", " ", "\u{a0}", "\u{200b} \u{200b}"]
  (before, after) = (each(gaps), each(gaps))
  typed = "ann lee{before}{each("#", "##", "\u{ff03}", "\u{fe5f}")}{after}{each("2", "all done")}"
  line = "{each("mapped", "approved", "confirmed", "rejected")} B3 by {typed}"
  match (before.chars.any(char => char.is_space()), after.chars.any(char => char.is_space())) {
    (true, true) => expect who_worked(line) == person("ann lee")
    (false, false) => expect who_worked(line) == person(typed)
    else => expect who_worked(line) fails Mistake
  }
}

fn who_worked(line: Str) -> Volunteer? {
  match try read_event(line) {
    :mapped(_, who) | :approved(_, who) | :confirmed(_, who) | :rejected(_, who) => who
    :split(_) | :reset(_) | :imagery(_, _) => none
  }
}

const line_breaks: List<Text> = ["\r", "\n", "\u{b}", "\u{c}", "\u{85}", "\u{2028}", "\u{2029}"]

const lines: List<Text> = [
  "# Tuesday",
  "mapped B3 by ann",
  "approved B3 by rex # ok",
  "split B3 # dense",
  "reset B3",
  "imagery B3 taken 2023-02-21T09:00:00Z",
]

test "two lines are never read as one, whatever breaks them" {
  expect read_event(each(lines) + each(line_breaks) + each(lines)) fails Mistake
}

// Each kind of event has to be given a line here, or this won't compile.
fn line_of(event: Event) -> Text {
  match event {
    :mapped(id, who) => "mapped {id} by {who}"
    :split(id) => "split {id}"
    :reset(id) => "reset {id}"
    :approved(id, who) => "approved {id} by {who}"
    :confirmed(id, who) => "confirmed {id} by {who}"
    :rejected(id, who) => "rejected {id} by {who}"
    :imagery(:square(id), taken) => "imagery {id} taken {taken}"
    :imagery(:block(cells), taken) => "imagery {cells} taken {taken}"
  }
}

fn events_of_each_kind(id: SquareId, who: Volunteer) -> List<Event> {
  [
    :mapped(id, who),
    :split(id),
    :reset(id),
    :approved(id, who),
    :confirmed(id, who),
    :rejected(id, who),
    :imagery(:square(id), day(1)),
    :imagery(:block(block("A1:{id.cell}")), day(1)),
  ]
}

// One log may end in spaces, and the next may begin with a byte order mark.
test "two events are never read as one when the break between them is lost" (id: SquareId) {
  for name in ["bo", "ann split", "team b2", "team#2", "زوي"] {
    events = events_of_each_kind(id, person(name))
    for first in events {
      expect read_event(line_of(first)) == first
      for second in events {
        for gap in ["", " ", "\u{feff}"] {
          expect read_event(line_of(first) + gap + line_of(second)) fails Mistake
        }
      }
    }
  }
}

test "a name hides an event just if a word ends in an event's word, and the next is a place" {
  word = each("Boreset", "RESET", "Bo Split", "Bore\u{200b}set", "Bo\u{ff52}eset", "BOİMAGERY")
  expect read_event(
    "mapped B3 by {word} {each("A1", "b2.NW.se", "A1:C4", "A1 Lee", "A1 #lost")}"
  ) fails :two_events

  for name in ["{word}", "{word} Crew A1", "{word} A0", "{word}s A1", "{word}A1", "A1 {word}"] {
    expect who_worked("mapped B3 by {name} # reset A1") == person(name)
  }
}

test "a line break with nothing on one side of it does no harm" {
  (line, stray) = (each(lines), each(line_breaks))
  expect read_event(each("{stray}{line}", "{line}{stray} ")) == read_event(line)
}

test "a keyword is in lower case, and the message about any other word lists it" {
  keyword = each(Keyword.all).name
  expect read_event("{keyword.upper_ascii()} B3") fails :unknown_event
  expect Mistake.unknown_event.message.contains(keyword)
}

test "each mistake in a line is named" {
  expect read_event([0xff]) fails :not_utf8
  expect read_event("traced B3 by ann") fails :unknown_event
  expect read_event(
    each("mapped B3 ann", "approved B3 by", "confirmed B3", "rejected B3 by # who?")
  ) fails :bad_work
  expect read_event(each("split", "split B3 B4")) fails :bad_split
  expect read_event(each("reset", "reset B3 B4", "reset B3 by sue")) fails :bad_reset
  expect read_event("reset A1:B2") fails :bad_place
  expect read_event("imagery B3") fails :bad_imagery
  expect read_event(
    each("mapped A1:B2 by ann", "imagery 3B taken 2023-02-21T09:00:00Z")
  ) fails :bad_place
  expect read_event("mapped B3 by {each("\u{7}", "\u{200e}", "\u{202e}xer")}") fails :bad_name
  expect read_event("imagery B3 taken 2027-02-30T09:00:00Z") fails :bad_time
}

const setup = `
  {
    "area": ["A1:B2", "C1"],
    "imagery_taken": "1970-01-02T00:00:00Z",
    "first_reviewers": ["Rex"],
    "rules": {"approvals_to_promote": 3, "overturns_to_demote": 2, "max_rejected_percent": 25}
  }
  `

expect read_setup(setup) == Setup {
  area: [block("A1:B2"), block("C1")],
  imagery_taken: day(1),
  first_reviewers: [person("rex")],
  rules: Rules { approvals_to_promote: 3, overturns_to_demote: 2, max_rejected_percent: 25 },
}

test "a setup that makes no sense is refused" {
  (good, bad) = each(
    (`"A1:B2", "C1"`, ""),
    ("C1", "C0"),
    ("Rex", " "),
    (`promote": 3`, `promote": 0`),
    (`demote": 2`, `demote": 0`),
    ("25", "101"),
    ("max_rejected", "max_rejekted"),
  )
  expect read_setup(setup.replace(good, bad)) fails json.Error { .. }
}

test "damaged input is read or refused, and never panics" (position: u16, byte: u8) {
  line = each("mapped AB12.nw.se by zoë", "imagery A1:C4 taken 2023-02-21T09:00:00Z", setup)
  var damaged = copy line.bytes
  damaged[Int(position) % damaged.size] = byte
  _ = read_event(damaged) catch _ {}
  _ = read_setup(damaged) catch _ {}
}

// The command line and the library read a name by `Volunteer.read`.
fn check_name(typed: Str) {
  accepted = Volunteer.read(typed)
  appointed = read_setup(setup.replace(`"Rex"`, json.encode(typed))).first_reviewers
      .first() catch _ {
    none
  }

  expect appointed == accepted

  // A line break in a name is only spacing, so it's written as a space.
  written = unicode.words(typed).join(" ")
  logged = who_worked("approved B3 by {written}") catch _ { none }
  if accepted is some(who) {
    expect logged == who and who_worked("approved B3 by {who} # as it's printed") == who
  } else {
    // It wasn't refused for nothing: the log stops too, or takes a part of it for a comment.
    expect logged is none or plain_spelling(written).contains(" #")
  }
}

test "any name that's accepted can be written in the log, and is the same person there" (
  typed: Text,
) {
  check_name(typed)
}

const name_parts: List<Text> = [
  "Bo",
  "reset",
  " A1",
  " ",
  "\n",
  "#",
  "\u{ff03}",  // A wide #.
  "\u{b4}",    // This accent is made plain as a space and a mark.
  "\u{2800}",
  "\u{200e}",
]

test "the setup and the log agree on every short name that's made of troublesome parts" {
  var names: List<Text> = [""]
  for _ in 0..4 {
    names = names.flat_map(name => name_parts.map(part => name + part))
    for name in names { check_name(name) }
  }
}
