// Reads the coordinator's two files: the setup, which is JSON, and the lines of the log.
// grammar.stet has the log's keywords and its rule for #, since names depend on those too.
import json
import time
import unicode
import ./grammar { Keyword }
import ./grid { Region, SquareId }
import ./project { Event, Setup }
import ./volunteer { Volunteer }

pub table Mistake | message: Str {
  not_utf8        | "the line isn't UTF-8"
  stray_break     | "there's a line break that isn't LF or CR LF"
  unknown_event   | "expected mapped, split, reset, approved, confirmed, rejected or imagery"
  bad_work        | "expected a square and who worked on it, as in: mapped B3 by ann"
  bad_split       | "expected one square, as in: split B3"
  bad_reset       | "expected one square, as in: reset B3"
  bad_imagery     | "expected a square or a block and a time, as in: imagery A1:C4 taken 2023-02-21T09:00:00Z"
  bad_place       | "expected a place such as B3 or B3.nw.se"
  bad_name        | "the name is blank or has a control character"
  unclear_hash    | "a # needs a space on both sides to start a comment, or on neither to be in a name"
  two_events      | "that looks like two events with no line break between them"
  bad_time        | "expected a time such as 2023-02-21T09:00:00Z"
}

// An unknown field is refused, since a misspelled rule would silently take its default.
pub fn read_setup(source: [u8]) -> Setup { json.decode_strict<Setup>(source) }

// Returns none for a line that's blank or only a comment, and fails with a Mistake.
pub fn read_event(line: [u8]) -> Event? {
  text = line.utf8() else fail Mistake.not_utf8

  // Taken for a space, it would hide the next event in a name or a comment.
  if unicode.trim(text).chars.any(char => is_line_break(char)) { fail Mistake.stray_break }

  all_words = unicode.words(text)
  (words, comment) = grammar.cut_at_comment(all_words)
  keyword = Keyword.from_name(try words.first()) else fail Mistake.unknown_event
  match keyword {
    :mapped => read_work(words, comment, Event.mapped)
    :approved => read_work(words, comment, Event.approved)
    :confirmed => read_work(words, comment, Event.confirmed)
    :rejected => read_work(words, comment, Event.rejected)
    :split => {
      [_, place] = words else fail Mistake.bad_split
      :split(read_square(place))
    }
    :reset => {
      [_, place] = words else fail Mistake.bad_reset
      :reset(read_square(place))
    }
    :imagery => {
      [_, place, "taken", when] = words else fail Mistake.bad_imagery
      region = Region.read(place) else fail Mistake.bad_place
      :imagery(region, time.parse(when) else fail Mistake.bad_time)
    }
  }
}

// Reads a line such as "mapped B3 by Ann Lee".
fn read_work(
  words: [Str],
  comment: [Str],
  to_event: fn(take SquareId, take Volunteer) -> Event,
) -> Event {
  [_, place, "by", _, ..] = words else fail Mistake.bad_work
  id = read_square(place)
  who = read_name(words[3..])
  if not grammar.can_follow_name(comment) { fail Mistake.unclear_hash }
  to_event(id, who)
}

fn is_line_break(char: Char) -> Bool { char is '\n'..='\r' | '\u{85}' | '\u{2028}' | '\u{2029}' }

fn read_square(name: Str) -> SquareId { SquareId.read(name) else fail Mistake.bad_place }

fn read_name(words: [Str]) -> Volunteer {
  Volunteer.parse(words.join(" ")) catch bad {
    fail match bad {
      :illegible => Mistake.bad_name
      :two_events => Mistake.two_events
      :unclear_hash => Mistake.unclear_hash
    }
  }
}
