test "every spelling of a name is the same volunteer" {
  volunteer = Volunteer.read(each("Zoë Ann", " ZOË \t ann ", "zoe\u{308} ann"))
  expect volunteer == Volunteer { name: "zoë ann" }
}

expect Volunteer.read(each("", " ", "ann\u{1b}[2J")) is none

// A direction mark is invisible too, but it changes how the letters around it read.
expect Volunteer.read(each("\u{200b}", " \u{feff} \u{2800}", "\u{202e}xer")) is none

test "a character that can't be seen makes no new volunteer, wherever it is" {
  unseen = each("\u{200b}", "\u{ad}", "\u{2060}", "\u{feff}", "\u{fe0f}", "\u{3164}", "\u{fff9}")
  typed = each("_zoë ann", "zoe_\u{308} ann", "zoë _ ann", "zoë ann_", "zoë ann _")
  expect Volunteer.read(typed.replace("_", unseen)) == Volunteer { name: "zoë ann" }
}

test "another keyboard makes no new volunteer" {
  (typed, name) = each(
    ("\u{ff32}\u{ff45}\u{ff58}", "rex"),
    ("Ann\u{a0}Lee\u{2800}", "ann lee"),
    ("O\u{2019}Neil\u{2011}Lee", "o'neil-lee"),
    ("IŞIK", "işik"),
    ("Işık", "işik"),
    ("İPEK", "ipek"),
  )
  expect Volunteer.read(typed) == Volunteer { name }
}

test "names that differ in a letter, an accent or a space are different volunteers" {
  names = ["zoe", "zoë", "zoė", "zo e", "zoe2", "зоя", "زوي", "佐伊"]
  expect Set.of(names.filter_map(name => Volunteer.read(name))).size == names.size
}

test "no character of Unicode gives a name a second spelling" {
  set_time_limit(120s)
  for code in 0..=0x10ffff {
    char = Char.of(u32(code)) else continue
    if unicode.category(char) is :unassigned | :private_use { continue }

    typed = "rex{char}"
    volunteer = Volunteer.read(typed) else {
      expect char.is_unsafe_to_print()
      continue
    }

    // Only a mark or a letter that joins the one before it may take up no room.
    is_joined = unicode.category(char) is :nonspacing_mark | :spacing_mark | :enclosing_mark
      or unicode.is_letter(char)
    if char.is_space() or (unicode.char_width(char) == 0 and not is_joined) {
      expect volunteer.name == "rex"
    }

    for other in [volunteer.name, unicode.upper(typed), unicode.lower(typed), unicode.nfd(typed)] {
      if other != typed { expect Volunteer.read(other) == volunteer }
    }
  }
}
