// Who a volunteer is.
import unicode

// A name has one spelling here, or "Ann" could approve what "ann" had mapped.
pub type Volunteer { pub readonly name: Text }

pub Volunteer is Shown {
  fn text(self) -> Text { @name }
}

pub Volunteer is FromText {
  misfit = "must be a name"

  // Reads a name, whatever its case and spacing, and leaves out what can't be seen. Returns none if
  // it's blank or can't be printed.
  fn read(typed: Str) -> Volunteer? {
    if typed.chars.any(char => is_barred(char)) { return none }
    name = unicode.name_key(unicode.words(plain_spelling(typed)).join(" "))
    if name.is_empty() { return none }
    Volunteer { name }
  }
}

fn is_barred(char: Char) -> Bool {
  char.is_unsafe_to_print() and not char.is_space() and not is_direction_mark(char)
}

// Pasted Arabic and Hebrew names carry these. The overrides U+202D and U+202E aren't among them,
// since they can make one name look like another.
fn is_direction_mark(char: Char) -> Bool {
  char is '\u{200e}' | '\u{200f}' | '\u{61c}' | '\u{202a}'..='\u{202c}' | '\u{2066}'..='\u{2069}'
}

// Pasted text often carries these, such as a zero-width space or a soft hyphen.
fn is_invisible(char: Char) -> Bool {
  unicode.is_default_ignorable(char) or unicode.category(char) is :format
}

// Removes the differences that `name_key` keeps, but that a keyboard or a paste can make in a name.
pub fn plain_spelling(typed: Str) -> Text {
  if typed.is_ascii() { return typed }

  visible = unicode.split_where(typed, char => is_invisible(char)).join("")
  var plain = ""
  for char in unicode.fold_full(unicode.nfkd(visible)).chars {
    match char {
      // In Turkish, I is the capital of the dotless i, and the capital of i has a dot above it.
      '\u{131}' => plain.push('i')
      '\u{307}' if plain.ends_with("i") => {}
      '\u{2bc}' | '\u{2018}' | '\u{2019}' => plain.push('\'')
      '\u{2010}' => plain.push('-')
      '\u{2800}' => plain.push(' ')  // This is a braille cell with no dots.
      else => plain.push_char(char)
    }
  }

  plain
}
