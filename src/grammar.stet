// The words and the mark that mean something in a line of the log. formats.stet reads lines by
// them, and volunteer.stet refuses any name that they would cause to be misread.
import ./grid { Region }
import ./spelling { plain_spelling }

// The word that begins an event.
pub type Keyword = mapped | split | reset | approved | confirmed | rejected | imagery

// If a log with no final newline is joined to another, a name runs on into the next event. This
// takes a name that has been made plain, as `has_unclear_hash` does.
pub fn hides_event(name: Str) -> Bool {
  var previous: Str = ""
  for word in name.words() {
    if Keyword.all.any(each => previous.ends_with(each.name)) and Region.read(word) is not none {
      return true
    }

    previous = word
  }

  false
}

// The rest is the rule for #. A word that begins with one starts a comment. But "Team #2" and
// "rex #done" look alike, as do "C# team" and "rex# done". A wrong guess would merge two people, or
// make a second volunteer whose work the first could approve. So a name's # has to be inside a
// word, and after a name, a comment's # has to stand alone.

// Divides a line's words into those of its event and those of its comment.
pub fn cut_at_comment(words: [Str]) -> ([Str], [Str]) {
  at = words.find_where(word => plain_spelling(word).starts_with("#")) else words.size
  (words[..at], words[at..])
}

pub fn has_unclear_hash(name: Str) -> Bool {
  name.words().any(word => word.starts_with("#") or word.ends_with("#"))
}

pub fn can_follow_name(comment: [Str]) -> Bool {
  comment.first_items(1).all(mark => plain_spelling(mark).trim_chars("#").is_empty())
}
