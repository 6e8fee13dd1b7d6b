// Reads the coordinator's two files: the setup, which is JSON, and the lines of the log.
import json
import time
import unicode
import ./grid { Region, SquareId }
import ./project { Event, Setup }
import ./volunteer { Volunteer, plain_spelling }

pub table Mistake | message: Str {
  not_utf8        | "the line isn't UTF-8"
  stray_break     | "there's a line break that isn't LF or CR LF"
  unknown_event   | "expected mapped, split, reset, approved, confirmed, rejected or imagery"
  bad_work        | "expected a square and who worked on it, as in: mapped B3 by ann"
  bad_split       | "expected one square, as in: split B3"
  bad_reset       | "expected one square, as in: reset B3"
  bad_imagery     | "expected a square or a block and a time, as in: imagery A1:C4 taken 2023-02-21T09:00:00Z"
  bad_place       | "expected a place such as B3 or B3.nw.se"
  bad_name        | "the name is blank or has a control character"
  unclear_hash    | "a # needs a space on both sides to start a comment, or on neither to be in a name"
  two_events      | "that looks like two events with no line break between them"
  bad_time        | "expected a time such as 2023-02-21T09:00:00Z"
}

// An unknown field is refused, since a misspelled rule would silently take its default.
pub fn read_setup(source: [u8]) -> Setup { json.decode_strict<Setup>(source) }

// Returns none for a line that's blank or only a comment, and fails with a Mistake. A word that
// begins with # starts a comment, so that a remark after a name doesn't make a new volunteer.
pub fn read_event(line: [u8]) -> Event? {
  text = line.utf8() else fail Mistake.not_utf8

  // Taken for a space, it would hide the next event in a name or a comment.
  if unicode.trim(text).chars.any(char => is_line_break(char)) { fail Mistake.stray_break }

  var words = unicode.words(text)
  comment = words.split_off(words.find_where(word => starts_comment(word)) else words.size)

  match words[..] {
    [] => none
    ["mapped", place, "by", _, ..] => :mapped(read_square(place), read_name(words[3..], comment))
    ["approved", place, "by", _, ..] =>
      :approved(read_square(place), read_name(words[3..], comment))
    ["confirmed", place, "by", _, ..] =>
      :confirmed(read_square(place), read_name(words[3..], comment))
    ["rejected", place, "by", _, ..] =>
      :rejected(read_square(place), read_name(words[3..], comment))
    ["split", place] => :split(read_square(place))
    ["reset", place] => :reset(read_square(place))
    ["imagery", place, "taken", when] => :imagery(
      Region.read(place) else fail Mistake.bad_place,
      time.parse(when) else fail Mistake.bad_time,
    )
    ["mapped" | "approved" | "confirmed" | "rejected", ..] => fail Mistake.bad_work
    ["split", ..] => fail Mistake.bad_split
    ["reset", ..] => fail Mistake.bad_reset
    ["imagery", ..] => fail Mistake.bad_imagery
    else => fail Mistake.unknown_event
  }
}

fn is_line_break(char: Char) -> Bool { char is '\n'..='\r' | '\u{85}' | '\u{2028}' | '\u{2029}' }

fn starts_comment(word: Str) -> Bool { plain_spelling(word).starts_with("#") }

fn read_square(name: Str) -> SquareId { SquareId.read(name) else fail Mistake.bad_place }

// "rex #done" looks like "Team #2", so after a name, a comment's # has to stand alone.
fn read_name(words: [Str], comment: [Str]) -> Volunteer {
  who = Volunteer.parse(words.join(" ")) catch bad {
    fail match bad {
      :illegible => Mistake.bad_name
      :two_events => Mistake.two_events
      :unclear_hash => Mistake.unclear_hash
    }
  }

  is_clear = comment.first_items(1).all(mark => plain_spelling(mark).trim_chars("#").is_empty())
  if not is_clear { fail Mistake.unclear_hash }
  who
}
