// Makes typed or pasted text plain, before it's read as a name or as the # of a comment.
import unicode

// Removes the differences that `name_key` keeps, but that a keyboard or a paste can make in a name.
pub fn plain_spelling(typed: Str) -> Text {
  if typed.is_ascii() { return typed }

  visible = unicode.split_where(typed, char => is_invisible(char)).join("")
  var plain = ""
  for char in unicode.fold_full(unicode.nfkd(visible)).chars {
    match char {
      // In Turkish, I is the capital of the dotless i, and the capital of i has a dot above it.
      '\u{131}' => plain.push('i')
      '\u{307}' if plain.ends_with("i") => {}
      '\u{2bc}' | '\u{2018}' | '\u{2019}' => plain.push('\'')
      '\u{2010}' => plain.push('-')
      '\u{2800}' => plain.push(' ')  // This is a braille cell with no dots.
      else => plain.push_char(char)
    }
  }

  plain
}

// Pasted text often carries these, such as a zero-width space or a soft hyphen.
fn is_invisible(char: Char) -> Bool {
  unicode.is_default_ignorable(char) or unicode.category(char) is :format
}
