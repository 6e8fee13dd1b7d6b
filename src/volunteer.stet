// Who a volunteer is.
import unicode

// A name has one spelling here, or "Ann" could approve what "ann" had mapped.
pub type Volunteer { pub readonly name: Text }

pub Volunteer is Shown {
  fn text(self) -> Text { @name }
}

pub Volunteer is FromText {
  misfit = "must be a name"

  // Reads a name, whatever its case and spacing. Returns none if it's blank or can't be printed.
  fn read(typed: Str) -> Volunteer? {
    name = unicode.name_key(typed.words().list().join(" "))
    if name.is_empty() or name.chars.any(char => char.is_unsafe_to_print()) { return none }
    Volunteer { name }
  }
}

test "every spelling of a name is the same volunteer" {
  volunteer = Volunteer.read(each("Zoë Ann", " ZOË \t ann ", "zoe\u{308} ann"))
  expect volunteer == Volunteer { name: "zoë ann" }
}

expect Volunteer.read(each("", " ", "ann\u{1b}[2J")) is none
