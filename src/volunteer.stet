// Who a volunteer is.
import unicode
import ./grid { Region }

// A name has one spelling here, or "Ann" could approve what "ann" had mapped.
pub type Volunteer { pub readonly name: Text }

pub Volunteer is Shown {
  fn text(self) -> Text { @name }
}

pub Volunteer is FromText {
  misfit = "must be a name"

  fn read(typed: Str) -> Volunteer? {
    Volunteer.parse(typed) catch _ { none }
  }
}

pub type BadName =
  | illegible  // It's blank, or can't be printed.
  | two_events
  | unclear_hash

// Reads a name, whatever its case and spacing, and leaves out what can't be seen. It fails with a
// BadName if the log couldn't hold it. Every Volunteer is made here, so anyone's work can be
// logged.
pub fn Volunteer.parse(typed: Str) -> Volunteer {
  if typed.chars.any(char => is_illegible(char)) { fail BadName.illegible }
  name = unicode.name_key(unicode.words(plain_spelling(typed)).join(" "))
  if name.is_empty() { fail BadName.illegible }
  if hides_event(name) { fail BadName.two_events }
  if has_unclear_hash(name) { fail BadName.unclear_hash }
  Volunteer { name }
}

const event_words = ["mapped", "split", "reset", "approved", "confirmed", "rejected", "imagery"]

// If a log with no final newline is joined to another, a name runs on into the next event.
fn hides_event(name: Str) -> Bool {
  var previous: Str = ""
  for word in name.words() {
    if event_words.any(each => previous.ends_with(each)) and Region.read(word) is not none {
      return true
    }

    previous = word
  }

  false
}

// "Team #2" and "rex #done" look alike, as do "C# team" and "rex# done". A wrong guess would merge
// two people, or make a second volunteer whose work the first could approve.
fn has_unclear_hash(name: Str) -> Bool {
  name.words().any(word => word.starts_with("#") or word.ends_with("#"))
}

fn is_illegible(char: Char) -> Bool {
  char.is_unsafe_to_print() and not char.is_space() and not is_direction_mark(char)
}

// Pasted Arabic and Hebrew names carry these. The overrides U+202D and U+202E aren't among them,
// since they can make one name look like another.
fn is_direction_mark(char: Char) -> Bool {
  char is '\u{200e}' | '\u{200f}' | '\u{61c}' | '\u{202a}'..='\u{202c}' | '\u{2066}'..='\u{2069}'
}

// Pasted text often carries these, such as a zero-width space or a soft hyphen.
fn is_invisible(char: Char) -> Bool {
  unicode.is_default_ignorable(char) or unicode.category(char) is :format
}

// Removes the differences that `name_key` keeps, but that a keyboard or a paste can make in a name.
pub fn plain_spelling(typed: Str) -> Text {
  if typed.is_ascii() { return typed }

  visible = unicode.split_where(typed, char => is_invisible(char)).join("")
  var plain = ""
  for char in unicode.fold_full(unicode.nfkd(visible)).chars {
    match char {
      // In Turkish, I is the capital of the dotless i, and the capital of i has a dot above it.
      '\u{131}' => plain.push('i')
      '\u{307}' if plain.ends_with("i") => {}
      '\u{2bc}' | '\u{2018}' | '\u{2019}' => plain.push('\'')
      '\u{2010}' => plain.push('-')
      '\u{2800}' => plain.push(' ')  // This is a braille cell with no dots.
      else => plain.push_char(char)
    }
  }

  plain
}
