test "every spelling of a name is the same volunteer" {
  volunteer = Volunteer.read(each("Zoë Ann", " ZOË \t ann ", "zoe\u{308} ann"))
  expect volunteer == Volunteer { name: "zoë ann" }
}

expect Volunteer.read(each("", " ", "ann\u{1b}[2J")) is none

// A direction override is invisible too, but it can make one name look like another.
expect Volunteer.read(each("\u{200b}", " \u{feff} \u{2800}", "\u{202e}xer", "\u{202d}rex")) is none

const direction_marks =
  "\u{200e}\u{200f}\u{61c}\u{202a}\u{202b}\u{202c}\u{2066}\u{2067}\u{2068}\u{2069}"

fn check_marks_between(before: Str, after: Str) {
  unmarked = Volunteer.read("{before}{after}")
  for mark in direction_marks.chars { expect Volunteer.read("{before}{mark}{after}") == unmarked }
}

test "a direction mark never changes who a name is, or whether it's a name" (
  before: Text,
  after: Text,
) {
  check_marks_between(before, after)
}

test "a direction mark changes nothing at any place in a name, even before an accent" {
  typed = each("", " ", "Zoe\u{308} I\u{307}pek", "زوي", "שרה כהן")
  for (at, _) in unicode.char_indices("{typed}.") { check_marks_between(typed[..at], typed[at..]) }
}

test "a character that can't be seen makes no new volunteer, wherever it is" {
  unseen = each("\u{200b}", "\u{ad}", "\u{2060}", "\u{feff}", "\u{fe0f}", "\u{3164}", "\u{fff9}")
  typed = each("_zoë ann", "zoe_\u{308} ann", "zoë _ ann", "zoë ann_", "zoë ann _")
  expect Volunteer.read(typed.replace("_", unseen)) == Volunteer { name: "zoë ann" }
}

test "another keyboard makes no new volunteer" {
  (typed, name) = each(
    ("\u{ff32}\u{ff45}\u{ff58}", "rex"),
    ("Ann\u{a0}Lee\u{2800}", "ann lee"),
    ("O\u{2019}Neil\u{2011}Lee", "o'neil-lee"),
    ("IŞIK", "işik"),
    ("Işık", "işik"),
    ("İPEK", "ipek"),
  )
  expect Volunteer.read(typed) == Volunteer { name }
}

test "names that differ in a letter, an accent or a space are different volunteers" {
  names = ["zoe", "zoë", "zoė", "zo e", "zoe2", "зоя", "زوي", "佐伊"]
  expect Set.of(names.filter_map(name => Volunteer.read(name))).size == names.size
}

test "no character of Unicode gives a name a second spelling" {
  set_time_limit(120s)
  for code in 0..=0x10ffff {
    char = Char.of(u32(code)) else continue
    if unicode.category(char) is :unassigned | :private_use { continue }

    typed = "rex{char}"
    is_refused = char is '\u{202d}' | '\u{202e}' | '#' | '\u{fe5f}' | '\u{ff03}'
      or (unicode.category(char) is :control and not char.is_space())
    expect (Volunteer.read(typed) is none) == is_refused
    volunteer = Volunteer.read(typed) else continue

    // Only a mark or a letter that joins the one before it may take up no room.
    is_joined = unicode.category(char) is :nonspacing_mark | :spacing_mark | :enclosing_mark
      or unicode.is_letter(char)
    if char.is_space() or (unicode.char_width(char) == 0 and not is_joined) {
      expect volunteer.name == "rex"
    }

    for other in [volunteer.name, unicode.upper(typed), unicode.lower(typed), unicode.nfd(typed)] {
      if other != typed { expect Volunteer.read(other) == volunteer }
    }
  }
}
