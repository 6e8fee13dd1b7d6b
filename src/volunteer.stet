// Who a volunteer is. grammar.stet says which names a line of the log couldn't hold.
import unicode
import ./grammar
import ./spelling { plain_spelling }

// A name has one spelling here, or "Ann" could approve what "ann" had mapped.
pub type Volunteer { pub readonly name: Text }

pub Volunteer is Shown {
  fn text(self) -> Text { @name }
}

pub Volunteer is FromText {
  misfit = "must be a name"

  fn read(typed: Str) -> Volunteer? {
    Volunteer.parse(typed) catch _ { none }
  }
}

pub type BadName =
  | illegible  // It's blank, or can't be printed.
  | two_events
  | unclear_hash

// Reads a name, whatever its case and spacing, and leaves out what can't be seen. It fails with a
// BadName if the log couldn't hold it. Every Volunteer is made here, so anyone's work can be
// logged.
pub fn Volunteer.parse(typed: Str) -> Volunteer {
  if typed.chars.any(char => is_illegible(char)) { fail BadName.illegible }
  name = unicode.name_key(unicode.words(plain_spelling(typed)).join(" "))
  if name.is_empty() { fail BadName.illegible }
  if grammar.hides_event(name) { fail BadName.two_events }
  if grammar.has_unclear_hash(name) { fail BadName.unclear_hash }
  Volunteer { name }
}

fn is_illegible(char: Char) -> Bool {
  char.is_unsafe_to_print() and not char.is_space() and not is_direction_mark(char)
}

// Pasted Arabic and Hebrew names carry these. The overrides U+202D and U+202E aren't among them,
// since they can make one name look like another.
fn is_direction_mark(char: Char) -> Bool {
  char is '\u{200e}' | '\u{200f}' | '\u{61c}' | '\u{202a}'..='\u{202c}' | '\u{2066}'..='\u{2069}'
}
