// These tests run the real main on a simulated machine.
import json
import server/scenarios { CommandResult, run_command, write_file }
import ./model

const example_setup: Str = embed "../example/setup.json"
const example_log: Str = embed "../example/log.txt"

const example_refusals = """
  line 11 refused: they mapped that square, or one that it was split from
  line 23 refused: they aren't qualified to review

  """

const usual_rules =
  `"approvals_to_promote": 3, "max_rejected_percent": 40, "overturns_to_demote": 2`

// The machine has this text in the file `setup`, and the example's log in `log`.
fn with_setup(setup: Str, scene: fn()) {
  scenarios.run(main, autostart: false, files: [("setup", setup), ("log", example_log)], scene)
}

// Writes a setup from text, so that any part of it can be wrong or oddly spelled. The area's
// blocks have spaces between them, and the reviewers have commas.
fn with_project(
  area: Str = "A1:B2",
  rules: Str = usual_rules,
  reviewers: Str = "Rex, Sue",
  taken: Str = "2023-02-07T10:00:00Z",
  scene: fn(),
) {
  setup = """
    \{"area": {json.encode(area.words().list())}, "imagery_taken": "{taken}",
     "first_reviewers": {json.encode(reviewers.split(',').map(name => name.trim()))},
     "rules": \{{rules}}}
    """
  with_setup(setup, scene)
}

// --- Whole runs ---

test "the example's report" with scenarios {
  stdout = """
    status             area  squares
    trusted          12.50%        2
      confirmed       0.00%        0
    awaiting review  17.50%        4
    rejected         20.00%        2
    outdated         10.00%        1
    unmapped         40.00%        4

    volunteer  standing  approved  rejected  overturned  demoted  confirmed  next
    ann        reviewer         2         0      0 of 0        0          -  review C2, update A1, map D2
    bo         mapper           1         1      0 of 0        0          -  fix C1, map A2, map A3
    chen       mapper           0         1      0 of 0        0          -  fix D1, map B3, map D2
    rex        mapper           0         0      0 of 0        1          -  map B3, map A2, map A3
    sue        reviewer         0         0      0 of 3        0      0.00%  review B2.ne, review B2.sw, review B2.se

    """
  with_setup(example_setup, () => {
    expect run_command("report setup log") == CommandResult { stdout, stderr: example_refusals }
  })
}

test "the example's squares" with scenarios {
  stdout = """
    square  status           imagery                   approved by  confirmed by  mapped by
    A1      outdated         2023-02-21T09:00:00.000Z  -            -             ann
    B1      trusted          2023-02-07T10:00:00.000Z  sue          -             ann
    C1      rejected         2023-02-07T10:00:00.000Z  -            -             bo
    D1      rejected         2023-02-07T10:00:00.000Z  -            -             chen
    A2      unmapped         2023-02-21T09:00:00.000Z  -            -             -
    B2.nw   trusted          2023-02-07T10:00:00.000Z  sue          -             ann, bo
    B2.ne   awaiting review  2023-02-07T10:00:00.000Z  -            -             ann
    B2.sw   awaiting review  2023-02-07T10:00:00.000Z  -            -             ann
    B2.se   awaiting review  2023-02-07T10:00:00.000Z  -            -             ann
    C2      awaiting review  2023-02-07T10:00:00.000Z  -            -             chen
    D2      unmapped         2023-02-07T10:00:00.000Z  -            -             -
    A3      unmapped         2023-02-21T09:00:00.000Z  -            -             -
    B3      unmapped         2023-02-07T10:00:00.000Z  -            -             -

    """
  with_setup(example_setup, () => {
    expect run_command("squares setup log") == CommandResult { stdout, stderr: example_refusals }
  })
}

test "the report on a long random log is the model's" with scenarios {
  set_time_limit(120s)
  sample = model.sample(u64(each(0..10)))
  with_setup(sample.setup, () => {
    run = run_command("report setup -", input: sample.log)
    expect run.exit_code == 0
    expect model.unaligned(run.stdout) == sample.report
    expect run.stderr.lines().map(line => copy line.cut(':').0)
      == sample.refused_lines.map(number => "line {number} refused")
  })
}

test "the files may vary in case, spacing, line ends, time zones and corners" with scenarios {
  lines = [
    "# Tuesday",
    "",
    "mapped a1 by ANN   Lee",
    "approved A1 by Rex # fine",
    "mapped B1 by Bo",
    "imagery A1 taken 2023-02-07T13:00:00+03:00",
    "imagery b1.SE taken 2023-02-07T06:00:00-05:00",
  ]
  stdout = """
    square  status    imagery                   approved by  confirmed by  mapped by
    A1      trusted   2023-02-07T10:00:00.000Z  rex          -             ann lee
    B1      outdated  2023-02-07T10:00:00.000Z  -            -             bo

    """
  stderr = "line 6 refused: that imagery is no newer than what came before\n"
  with_project("B1:A1 B1", () => {
    write_file("log", lines.join("\r\n"))
    expect run_command("squares setup log") == CommandResult { stdout, stderr }
  })
}

// --- Bad setups ---

test "a mistake in the setup is explained" with scenarios {
  with_project(area: "", () => {
    expect run_command("report setup log")
      == CommandResult { exit_code: 1, stderr: "square-review: setup: the area can't be empty\n" }
  })
}

test "a misspelled rule is named" with scenarios {
  with_project(rules: usual_rules + `, "max_rejekted_percent": 40`, () => {
    run = run_command("report setup -")
    expect run.exit_code == 1 and run.stdout == "" and run.stderr.contains("max_rejekted_percent")
  })
}

test "a recheck_percent that isn't a whole number from 0 to 100 is a bad setup" with scenarios {
  value = each("101", "-1", "50.5", `"50"`, "true", "null")
  with_project(rules: usual_rules + `, "recheck_percent": ` + value, () => {
    run = run_command("report setup -")
    expect run.exit_code == 1 and run.stdout == "" and run.stderr.contains("recheck_percent")
  })
}

test "a setup whose imagery is from the future is refused" with scenarios {
  with_project(taken: "2203-02-07T10:00:00Z", () => {
    expect run_command("report setup log") == CommandResult {
      exit_code: 1,
      stderr: "square-review: setup: imagery_taken is in the future\n",
    }
  })
}

test "an area of more than a million cells is refused" with scenarios {
  stderr = "square-review: setup: the area's blocks add up to more than 1,000,000 cells\n"
  area = each("A1:A500000 A1:A500001", "A1:XFD1048576", "A1 A1:ZZZZZZZZZZZZZ9223372036854775807")
  with_project(area, () => {
    expect run_command("report setup -") == CommandResult { exit_code: 1, stderr }
  })
}

test "blocks that add up to just a million cells are accepted" with scenarios {
  set_time_limit(120s)
  with_project("A1:A500000 A1:A500000", () => {
    expect run_command("next setup - Ann -n 1") == CommandResult { stdout: "ann  map A1\n" }
  })
}

// --- Files and lines that can't be read ---

test "a file that's missing is named" with scenarios {
  with_setup(example_setup, () => {
    expect run_command(each("report x log", "report setup x"))
      == CommandResult { exit_code: 2, stderr: "square-review: \"x\": no such file or folder\n" }
  })
}

test "a line that can't be read stops the report" with scenarios {
  with_setup(example_setup, () => {
    expect run_command("report setup -", input: "split A1\r\n\r\nimagery A1 taken today\r\n")
      == CommandResult {
        exit_code: 1,
        stderr: "square-review: line 3: expected a time such as 2023-02-21T09:00:00Z\n",
      }
  })
}

test "a log whose lines end in a lone CR stops the report" with scenarios {
  with_setup(example_setup, () => {
    expect run_command("report setup -", input: example_log.replace("\n", "\r")) == CommandResult {
      exit_code: 1,
      stderr: "square-review: line 1: there's a line break that isn't LF or CR LF\n",
    }
  })
}

test "a reset with a name stops the report" with scenarios {
  stderr = "square-review: line 2: expected one square, as in: reset B3\n"
  input = "mapped A1 by Ann\nreset A1 by Sue\n"
  with_project(() => {
    expect run_command("report setup - -n 1", input) == CommandResult { exit_code: 1, stderr }
  })
}

// --- Names ---

test "a character that can't be seen doesn't let a reviewer approve their own work" with scenarios {
  unseen = each("\u{200b}", "\u{ad}", "\u{2060}", "\u{feff}")
  with_setup(example_setup, () => {
    expect run_command(
      "squares setup -",
      input: "mapped A1 by rex{unseen}\napproved A1 by rex",
    ).stderr == "line 2 refused: they mapped that square, or one that it was split from\n"
  })
}

test "direction marks are left out of the names in the setup and the log" with scenarios {
  input = """
    mapped A1 by Rex\u{200e}
    approved A1 by Rex
    mapped B1 by \u{2068}Ann\u{2069} \u{202a}Lee\u{202c}
    approved B1 by R\u{61c}ex
    """
  stdout = """
    status             area  squares
    trusted          50.00%        1
      confirmed       0.00%        0
    awaiting review  50.00%        1
    rejected          0.00%        0
    outdated          0.00%        0
    unmapped          0.00%        0

    volunteer  standing  approved  rejected  overturned  demoted  confirmed  next
    ann lee    mapper           1         0      0 of 0        0          -  nothing to do
    rex        reviewer         0         0      0 of 1        0      0.00%  nothing to do
    sue        reviewer         0         0      0 of 0        0          -  review A1

    """
  stderr = "line 2 refused: they mapped that square, or one that it was split from\n"
  rules = `"approvals_to_promote": 2, "overturns_to_demote": 2`
  with_project("A1:B1", rules, "\u{200f}Rex, Sue", () => {
    expect run_command("report setup - -n 1", input) == CommandResult { stdout, stderr }
    expect run_command("next setup - Sue\u{200e} sue -n 1", input)
      == CommandResult { stdout: "sue  review A1\n", stderr }
  })
}

test "a # that could be a name's or a comment's stops the report" with scenarios {
  // Read as comments, these would all be one volunteer, with the credit to review C1.
  numbered = """
    mapped A1 by Volunteer #1
    mapped B1 by Volunteer #2
    mapped C1 by ann
    approved A1 by rex
    approved B1 by rex
    approved C1 by Volunteer #3
    """

  // Read as a name, this would leave Rex free to approve his own square.
  remark = "mapped A1 by rex# done\napproved A1 by rex"
  stderr = "square-review: line 1: a # needs a space on both sides to start a comment, "
    + "or on neither to be in a name\n"
  with_setup(example_setup, () => {
    expect run_command("report setup -", input: each(numbered, remark))
      == CommandResult { exit_code: 1, stderr }
  })
}

test "an event that's joined onto a name stops the report" with scenarios {
  (input, line) = each(
    (
      "mapped A1 by Ann\napproved A1 by Rex\nmapped B1 by Boimagery A1:B1 taken 2023-02-21T09:00:00Z",
      3,
    ),
    ("mapped B1 by Rexreset A1\napproved B1 by Rex", 1),
  )
  stderr =
    "square-review: line {line}: that looks like two events with no line break between them\n"
  with_project(() => {
    expect run_command("report setup - -n 1", input) == CommandResult { exit_code: 1, stderr }
  })
}

test "a name may have an event's word or a square in it, and a comment may have both"
    with scenarios {
  input = """
    mapped A1 by Ann Split
    mapped B1 by Team B2
    mapped C1 by Preset Crew
    approved A1 by Team#2
    mapped D1 by Bo # I had to reset D1 twice
    """
  stdout = """
    square  status           imagery                   approved by  confirmed by  mapped by
    A1      trusted          2023-02-07T10:00:00.000Z  team#2       -             ann split
    B1      awaiting review  2023-02-07T10:00:00.000Z  -            -             team b2
    C1      awaiting review  2023-02-07T10:00:00.000Z  -            -             preset crew
    D1      awaiting review  2023-02-07T10:00:00.000Z  -            -             bo

    """
  rules = `"approvals_to_promote": 2, "overturns_to_demote": 2`
  with_project("A1:D1", rules, "Team#2", () => {
    expect run_command("squares setup -", input) == CommandResult { stdout }
  })
}

const unloggable_names = ["Team #2", "C# team", "Rexreset A1"]

test "a name that the log couldn't hold is refused in the setup" with scenarios {
  with_project(reviewers: "Rex, {each(unloggable_names)}", () => {
    expect run_command("report setup log") == CommandResult {
      exit_code: 1,
      stderr: "square-review: setup: \"first_reviewers[1]\": must be a name\n",
    }
  })
}

test "a name that the log couldn't hold is refused by next" with scenarios {
  name = each(unloggable_names)
  with_setup(example_setup, () => {
    dealt = run_command("next setup log Rex '{name}'")
    expect dealt.exit_code == 2 and dealt.stdout == "" and dealt.stderr.contains("must be a name")
  })
}

// --- Pieces of work and standing ---

test "a square that's split before its review is one piece of work" with scenarios {
  input = """
    mapped A1 by Ann
    split A1
    approved A1.nw by Sue
    approved A1.ne by Sue
    approved A1.sw by Sue
    rejected A1.se by Sue
    mapped B1 by Bo
    approved B1 by Ann
    """
  stdout = """
    status             area  squares
    trusted          18.75%        3
      confirmed       0.00%        0
    awaiting review  25.00%        1
    rejected          6.25%        1
    outdated          0.00%        0
    unmapped         50.00%        2

    volunteer  standing  approved  rejected  overturned  demoted  confirmed  next
    ann        mapper           1         1      0 of 0        0          -  fix A1.se
    bo         mapper           0         0      0 of 0        0          -  map A2
    rex        reviewer         0         0      0 of 0        0          -  review B1
    sue        reviewer         0         0      0 of 3        0      0.00%  map B2

    """
  stderr = "line 8 refused: they aren't qualified to review\n"
  with_project(() => {
    expect run_command("report setup - -n 1", input) == CommandResult { stdout, stderr }
  })
}

test "a square that's mapped again is still one piece for each mapper" with scenarios {
  input = """
    mapped A1 by Ann
    approved A1 by Sue
    mapped A1 by Ann
    approved A1 by Rex
    imagery A1 taken 2023-02-21T09:00:00Z
    mapped A1 by Ann
    approved A1 by Sue
    mapped A1 by Bo
    approved A1 by Sue
    """
  stdout = """
    status             area  squares
    trusted          25.00%        1
      confirmed       0.00%        0
    awaiting review   0.00%        0
    rejected          0.00%        0
    outdated          0.00%        0
    unmapped         75.00%        3

    volunteer  standing  approved  rejected  overturned  demoted  confirmed  next
    ann        mapper           1         0      0 of 0        0          -  map B1
    bo         mapper           1         0      0 of 0        0          -  map A2
    rex        reviewer         0         0      0 of 1        0          -  map B2
    sue        reviewer         0         0      0 of 3        0      0.00%  map B1

    """
  with_project(() => {
    expect run_command("report setup - -n 1", input) == CommandResult { stdout }
  })
}

test "each line that maps new ground makes one piece of it" with scenarios {
  input = """
    split A1
    mapped A1.nw by Ann
    mapped A1.ne by Ann
    approved A1.nw by Sue
    approved A1.ne by Sue
    mapped A1 by Ann
    approved A1.nw by Rex
    approved A1.sw by Rex
    approved A1.se by Rex
    mapped B1 by Bo
    approved B1 by Ann
    """
  stdout = """
    status             area  squares
    trusted          43.75%        4
      confirmed       0.00%        0
    awaiting review   6.25%        1
    rejected          0.00%        0
    outdated          0.00%        0
    unmapped         50.00%        2

    volunteer  standing  approved  rejected  overturned  demoted  confirmed  next
    ann        reviewer         3         0      0 of 1        0      0.00%  map A2
    bo         mapper           1         0      0 of 0        0          -  map B2
    rex        reviewer         0         0      0 of 3        0      0.00%  review A1.ne
    sue        reviewer         0         0      0 of 2        0          -  review A1.ne

    """
  with_project(() => {
    expect run_command("report setup - -n 1", input) == CommandResult { stdout }
  })
}

test "a piece counts until the last of its credits is taken back" with scenarios {
  input = """
    mapped A1 by Ann
    split A1
    approved A1.nw by Rex
    approved A1.ne by Sue
    approved A1.sw by Rex
    mapped B1 by Bo
    split B1
    approved B1.nw by Rex
    approved B1.ne by Rex
    rejected A1.nw by Sue
    rejected B1.nw by Sue
    """
  stdout = """
    status             area  squares
    trusted           6.25%        1
      confirmed       0.00%        0
    awaiting review  31.25%        5
    rejected         12.50%        2
    outdated          0.00%        0
    unmapped         50.00%        2

    volunteer  standing  approved  rejected  overturned  demoted  confirmed  next
    ann        mapper           1         1      0 of 0        0          -  fix A1.nw
    bo         mapper           0         1      0 of 0        0          -  fix B1.nw
    rex        mapper           0         0      0 of 0        1          -  map A2
    sue        reviewer         0         0      0 of 1        0      0.00%  review B1.ne

    """
  with_project(() => {
    expect run_command("report setup - -n 1", input) == CommandResult { stdout }
  })
}

test "shares that are just at their limits cost nobody their standing" with scenarios {
  input = """
    mapped A1 by Ann
    mapped B1 by Ann
    mapped C1 by Ann
    mapped D1 by Ann
    approved A1 by Rex
    approved B1 by Rex
    approved C1 by Rex
    approved D1 by Rex
    rejected A1 by Sue
    """
  stdout = """
    status             area  squares
    trusted          37.50%        3
      confirmed       0.00%        0
    awaiting review   0.00%        0
    rejected         12.50%        1
    outdated          0.00%        0
    unmapped         50.00%        4

    volunteer  standing  approved  rejected  overturned  demoted  confirmed  next
    ann        reviewer         3         1      0 of 0        0          -  -
    rex        reviewer         0         0      1 of 4        0      0.00%  -
    sue        reviewer         0         0      0 of 0        0          -  -

    """
  rules = `"approvals_to_promote": 2, "overturns_to_demote": 1, `
    + `"max_overturned_percent": 25, "max_rejected_percent": 25`

  with_project("A1:D2", rules, () => {
    expect run_command("report setup - -n 0", input) == CommandResult { stdout }
  })
}

test "a reviewer who goes over the limit is demoted, and can come back" with scenarios {
  input = """
    mapped A1 by Ann
    mapped B1 by Ann
    mapped C1 by Ann
    mapped D1 by Ann
    approved A1 by Rex
    approved B1 by Rex
    approved C1 by Rex
    approved D1 by Rex
    rejected A1 by Sue
    rejected B1 by Sue
    mapped A2 by Rex
    mapped B2 by Rex
    approved A2 by Sue
    approved B2 by Sue
    approved C1 by Rex
    """
  stdout = """
    status             area  squares
    trusted          37.50%        3
      confirmed       0.00%        0
    awaiting review  12.50%        1
    rejected         25.00%        2
    outdated          0.00%        0
    unmapped         25.00%        2

    volunteer  standing  approved  rejected  overturned  demoted  confirmed  next
    ann        mapper           1         2      0 of 0        0          -  fix B1
    rex        reviewer         2         0      0 of 1        1      0.00%  review D1
    sue        reviewer         0         0      0 of 2        0      0.00%  map C2

    """
  rules = `"approvals_to_promote": 2, "overturns_to_demote": 1, `
    + `"max_overturned_percent": 25, "max_rejected_percent": 25`

  with_project("A1:D2", rules, () => {
    expect run_command("report setup - -n 1", input) == CommandResult { stdout }
  })
}

// --- Verdicts and confirmations ---

test "a verdict that breaks several rules is refused for the first of them" with scenarios {
  input = """
    mapped A1 by Rex
    mapped A1 by Ann
    approved A1 by Ann
    reset A1
    approved A1 by Rex
    mapped A1 by Bo
    approved A1 by Ann
    approved A1 by Rex
    confirmed A1 by Rex
    approved A1 by Sue
    approved A1 by Rex
    confirmed A1 by Rex
    confirmed A1 by Uma
    confirmed A1 by Rex
    confirmed A1 by Sue
    rejected A1 by Rex
    """
  stdout = """
    square  status    imagery                   approved by  confirmed by  mapped by
    A1      rejected  2023-02-07T10:00:00.000Z  -            -             bo
    B1      unmapped  2023-02-07T10:00:00.000Z  -            -             -

    """
  stderr = """
    line 3 refused: they mapped that square, or one that it was split from
    line 5 refused: that square has to be mapped first
    line 7 refused: they aren't qualified to review
    line 8 refused: they mapped that square, or one that it was split from
    line 9 refused: that square has to be approved first
    line 11 refused: that square is already approved
    line 12 refused: they mapped that square, or one that it was split from
    line 14 refused: that square is already confirmed
    line 15 refused: they gave that square's approval

    """
  rules = `"approvals_to_promote": 2, "overturns_to_demote": 2`
  with_project("A1:B1", rules, "Rex, Sue, Uma", () => {
    expect run_command("squares setup -", input) == CommandResult { stdout, stderr }
  })
}

test "only a second, qualified reviewer can confirm, and the report shows it" with scenarios {
  input = """
    mapped A1 by Uma
    confirmed A1 by Sue
    mapped A1 by Ann
    approved A1 by Rex
    confirmed A1 by Rex
    confirmed A1 by Uma
    confirmed A1 by Bo
    confirmed A1 by Sue
    mapped B1 by Ann
    approved B1 by Rex
    confirmed B1 by Uma
    confirmed B1 by Sue
    mapped A2 by Ann
    approved A2 by Rex
    """
  stdout = """
    status             area  squares
    trusted          75.00%        3
      confirmed      50.00%        2
    awaiting review   0.00%        0
    rejected          0.00%        0
    outdated          0.00%        0
    unmapped         25.00%        1

    volunteer  standing  approved  rejected  overturned  demoted  confirmed  next
    ann        reviewer         3         0      0 of 0        0          -  map B2
    rex        reviewer         0         0      0 of 3        0     66.66%  map B2
    sue        reviewer         0         0      0 of 1        0          -  map B2
    uma        reviewer         0         0      0 of 1        0          -  map B2

    """
  stderr = """
    line 2 refused: that square has to be approved first
    line 5 refused: they gave that square's approval
    line 6 refused: they mapped that square, or one that it was split from
    line 7 refused: they aren't qualified to review
    line 12 refused: that square is already confirmed

    """
  rules = `"approvals_to_promote": 3, "overturns_to_demote": 2`
  with_project("A1:B2", rules, "Rex, Sue, Uma", () => {
    expect run_command("report setup - -n 1", input) == CommandResult { stdout, stderr }
  })
}

test "the squares say who confirmed them" with scenarios {
  input = """
    mapped A1 by Ann
    approved A1 by Rex
    mapped B1 by Ann
    approved B1 by Rex
    confirmed A1 by Sue
    split A1
    mapped A1.nw by Bo
    approved A1.nw by Rex
    imagery A1.ne taken 2023-02-21T09:00:00Z
    imagery A1.sw taken 2023-02-01T09:00:00Z
    split B1
    confirmed B1 by Uma
    confirmed B1.se by Uma
    """
  stdout = """
    square  status    imagery                   approved by  confirmed by  mapped by
    A1.nw   trusted   2023-02-07T10:00:00.000Z  rex          -             ann, bo
    A1.ne   outdated  2023-02-21T09:00:00.000Z  -            -             ann
    A1.sw   trusted   2023-02-07T10:00:00.000Z  rex          sue           ann
    A1.se   trusted   2023-02-07T10:00:00.000Z  rex          sue           ann
    B1.nw   trusted   2023-02-07T10:00:00.000Z  rex          -             ann
    B1.ne   trusted   2023-02-07T10:00:00.000Z  rex          -             ann
    B1.sw   trusted   2023-02-07T10:00:00.000Z  rex          -             ann
    B1.se   trusted   2023-02-07T10:00:00.000Z  rex          uma           ann

    """
  stderr = """
    line 10 refused: that imagery is no newer than what came before
    line 12 refused: that square has been split

    """
  rules = `"approvals_to_promote": 3, "overturns_to_demote": 2`
  with_project("A1:B1", rules, "Rex, Sue, Uma", () => {
    expect run_command("squares setup -", input) == CommandResult { stdout, stderr }
  })
}

// --- Imagery ---

test "imagery from the future stops the report" with scenarios {
  place = each("A1", "Z99")  // It stops even for ground that's outside the area.
  with_setup(example_setup, () => {
    input = """
      imagery {place} taken 2203-02-21T09:00:00Z
      mapped A1 by Ann
      approved A1 by Sue
      imagery A1 taken 2023-03-01T09:00:00Z
      """
    expect run_command("report setup -", input) == CommandResult {
      exit_code: 1,
      stderr: "square-review: line 1: that time is in the future\n",
    }
  })
}

test "imagery whose year is mistyped backward is refused, and the report goes on" with scenarios {
  input = """
    mapped A1 by Ann
    approved A1 by Rex
    imagery A1 taken 2026-01-05T09:00:00Z
    """
  stdout = """
    square  status    imagery                   approved by  confirmed by  mapped by
    A1      trusted   2026-12-28T00:00:00.000Z  rex          -             ann
    B1      unmapped  2026-12-28T00:00:00.000Z  -            -             -

    """
  stderr = "line 3 refused: that imagery is no newer than what came before\n"
  with_project("A1:B1", taken: "2026-12-28T00:00:00Z", () => {
    expect run_command("squares setup -", input) == CommandResult { stdout, stderr }
  })
}

test "imagery that's newer on one part is accepted, but not a second time" with scenarios {
  input = """
    split A1
    imagery A1.nw taken 2023-02-21T09:00:00Z
    imagery B1 taken 2023-02-21T09:00:00Z
    mapped A1 by Ann
    approved A1.nw by Rex
    approved A1.ne by Rex
    imagery A1:C1 taken 2023-02-21T09:00:00Z
    mapped B1 by Ann
    approved B1 by Sue
    imagery A1:C1 taken 2023-02-21T09:00:00Z
    """
  stdout = """
    square  status    imagery                   approved by  confirmed by  mapped by
    A1.nw   trusted   2023-02-21T09:00:00.000Z  rex          -             ann
    A1.ne   outdated  2023-02-21T09:00:00.000Z  -            -             ann
    A1.sw   outdated  2023-02-21T09:00:00.000Z  -            -             ann
    A1.se   outdated  2023-02-21T09:00:00.000Z  -            -             ann
    B1      trusted   2023-02-21T09:00:00.000Z  sue          -             ann

    """
  stderr = "line 10 refused: that imagery is no newer than what came before\n"
  rules = `"approvals_to_promote": 2, "overturns_to_demote": 2`
  with_project("A1:B1", rules, () => {
    expect run_command("squares setup -", input) == CommandResult { stdout, stderr }
  })
}

// --- Resets ---

test "a reset square is dealt as one to map, and needs no review" with scenarios {
  input = """
    mapped A1 by Ann
    reset A1
    mapped B2 by Ann
    """
  stdout = """
    status             area  squares
    trusted           0.00%        0
      confirmed       0.00%        0
    awaiting review  25.00%        1
    rejected          0.00%        0
    outdated          0.00%        0
    unmapped         75.00%        3

    volunteer  standing  approved  rejected  overturned  demoted  confirmed  next
    ann        mapper           0         0      0 of 0        0          -  map A1
    rex        reviewer         0         0      0 of 0        0          -  review B2
    sue        reviewer         0         0      0 of 0        0          -  map B1

    """
  rules = `"approvals_to_promote": 2, "overturns_to_demote": 1`
  with_project("A1:B2", rules, () => {
    expect run_command("report setup - -n 1", input) == CommandResult { stdout }
  })
}

test "a reset ends an approval and its confirmation, and costs nobody anything" with scenarios {
  input = """
    mapped A1 by Ann
    approved A1 by Rex
    confirmed A1 by Sue
    reset A1
    rejected A1 by Sue
    """
  stdout = """
    status              area  squares
    trusted            0.00%        0
      confirmed        0.00%        0
    awaiting review    0.00%        0
    rejected           0.00%        0
    outdated           0.00%        0
    unmapped         100.00%        4

    volunteer  standing  approved  rejected  overturned  demoted  confirmed  next
    ann        reviewer         1         0      0 of 0        0          -  map A1
    rex        reviewer         0         0      0 of 1        0          -  map B1
    sue        reviewer         0         0      0 of 1        0          -  map A2

    """
  stderr = "line 5 refused: that square has to be mapped first\n"
  rules = `"approvals_to_promote": 1, "overturns_to_demote": 1`
  with_project("A1:B2", rules, () => {
    expect run_command("report setup - -n 1", input) == CommandResult { stdout, stderr }
  })
}

test "a rejection outlasts a reset, but the square isn't held for its mapper" with scenarios {
  input = """
    mapped B2 by Bo
    rejected B2 by Sue
    mapped A1 by Ann
    mapped B1 by Bo
    reset B2
    """
  stdout = """
    status             area  squares
    trusted           0.00%        0
      confirmed       0.00%        0
    awaiting review  50.00%        2
    rejected          0.00%        0
    outdated          0.00%        0
    unmapped         50.00%        2

    volunteer  standing  approved  rejected  overturned  demoted  confirmed  next
    ann        mapper           0         0      0 of 0        0          -  map A2, map B2
    bo         mapper           0         1      0 of 0        0          -  map A2, map B2
    rex        reviewer         0         0      0 of 0        0          -  review A1, review B1
    sue        reviewer         0         0      0 of 0        0          -  review A1, review B1

    """
  rules = `"approvals_to_promote": 2, "overturns_to_demote": 1`
  with_project("A1:B2", rules, () => {
    expect run_command("report setup - -n 2", input) == CommandResult { stdout }
  })
}

test "one quarter is reset alone, and a square that isn't current is refused" with scenarios {
  input = """
    mapped A1 by Ann
    approved A1 by Rex
    confirmed A1 by Sue
    split A1
    reset A1.se
    reset A1
    reset B1.nw
    reset C9
    """
  stdout = """
    status             area  squares
    trusted          18.75%        3
      confirmed      18.75%        3
    awaiting review   0.00%        0
    rejected          0.00%        0
    outdated          0.00%        0
    unmapped         81.25%        4

    volunteer  standing  approved  rejected  overturned  demoted  confirmed  next
    ann        mapper           1         0      0 of 0        0          -  map A1.se
    rex        reviewer         0         0      0 of 1        0    100.00%  map B1
    sue        reviewer         0         0      0 of 1        0          -  map A2

    """
  stderr = """
    line 6 refused: that square has been split
    line 7 refused: no split has made that square
    line 8 refused: that's outside the project area

    """
  rules = `"approvals_to_promote": 2, "overturns_to_demote": 1`
  with_project("A1:B2", rules, () => {
    expect run_command("report setup - -n 1", input) == CommandResult { stdout, stderr }
  })
}

test "a reset square keeps the date of its imagery" with scenarios {
  input = """
    mapped A1 by Ann
    approved A1 by Rex
    imagery A1:B1 taken 2023-02-21T09:00:00Z
    reset A1
    reset B1
    mapped A1 by Ann
    approved A1 by Sue
    imagery A1 taken 2023-02-14T09:00:00Z
    """
  stdout = """
    square  status    imagery                   approved by  confirmed by  mapped by
    A1      trusted   2023-02-21T09:00:00.000Z  sue          -             ann
    B1      unmapped  2023-02-21T09:00:00.000Z  -            -             -
    A2      unmapped  2023-02-07T10:00:00.000Z  -            -             -
    B2      unmapped  2023-02-07T10:00:00.000Z  -            -             -

    """
  stderr = "line 8 refused: that imagery is no newer than what came before\n"
  rules = `"approvals_to_promote": 2, "overturns_to_demote": 1`
  with_project("A1:B2", rules, () => {
    expect run_command("squares setup -", input) == CommandResult { stdout, stderr }
  })
}

test "a reset square's approver may confirm the new tracing" with scenarios {
  input = """
    mapped A1 by Ann
    approved A1 by Rex
    reset A1
    mapped A1 by Bo
    approved A1 by Sue
    confirmed A1 by Rex
    """
  stdout = """
    status             area  squares
    trusted          25.00%        1
      confirmed      25.00%        1
    awaiting review   0.00%        0
    rejected          0.00%        0
    outdated          0.00%        0
    unmapped         75.00%        3

    volunteer  standing  approved  rejected  overturned  demoted  confirmed  next
    ann        mapper           1         0      0 of 0        0          -  map B1
    bo         mapper           1         0      0 of 0        0          -  map A2
    rex        reviewer         0         0      0 of 2        0          -  map B2
    sue        reviewer         0         0      0 of 1        0    100.00%  map B1

    """
  rules = `"approvals_to_promote": 2, "overturns_to_demote": 1`
  with_project("A1:B2", rules, () => {
    expect run_command("report setup - -n 1", input) == CommandResult { stdout }
  })
}

test "the squares list just those who mapped them since their last reset" with scenarios {
  input = """
    mapped A1 by Ann
    mapped A1 by Cy
    mapped B1 by Ann
    reset A1
    reset B1
    mapped A1 by Bo
    mapped A1 by Ann
    """
  stdout = """
    square  status           imagery                   approved by  confirmed by  mapped by
    A1      awaiting review  2023-02-07T10:00:00.000Z  -            -             bo, ann
    B1      unmapped         2023-02-07T10:00:00.000Z  -            -             -

    """
  rules = `"approvals_to_promote": 2, "overturns_to_demote": 1`
  with_project("A1:B1", rules, () => {
    expect run_command("squares setup -", input) == CommandResult { stdout }
  })
}

// --- Suggestions ---

test "next deals to each person once, including a newcomer" with scenarios {
  stdout = "sue  review B2.ne, review B2.sw\ndee  map A2, map D2\n"
  with_setup(example_setup, () => {
    expect run_command("next setup log Sue Dee sue -n 2")
      == CommandResult { stdout, stderr: example_refusals }
    expect run_command("next setup log").exit_code == 2
  })
}

test "a finished project has nothing to offer" with scenarios {
  with_project("A1", () => {
    expect run_command("next setup - ann", input: "mapped A1 by ann\napproved A1 by sue")
      == CommandResult { stdout: "ann  nothing to do\n" }
  })
}

test "asking for no squares doesn't say that the work is done" with scenarios {
  with_setup(example_setup, () => {
    expect run_command("next setup - ann -n 0") == CommandResult { stdout: "ann  -\n" }
  })
}

// --- Rechecks ---

test "a recheck goes only to someone who could confirm it" with scenarios {
  input = """
    mapped A1 by Ann
    approved A1 by Rex
    mapped B1 by Ann
    approved B1 by Rex
    confirmed A1 by Sue
    mapped C1 by Uma
    approved C1 by Sue
    mapped A2 by Bo
    approved A2 by Sue
    mapped B2 by Bo
    approved B2 by Sue
    confirmed A2 by Rex
    """
  stdout = """
    status             area  squares
    trusted          83.33%        5
      confirmed      33.33%        2
    awaiting review   0.00%        0
    rejected          0.00%        0
    outdated          0.00%        0
    unmapped         16.66%        1

    volunteer  standing  approved  rejected  overturned  demoted  confirmed  next
    ann        mapper           2         0      0 of 0        0          -  map C2
    bo         mapper           2         0      0 of 0        0          -  map C2
    rex        reviewer         0         0      0 of 3        0     50.00%  recheck B2, map C2
    sue        reviewer         0         0      0 of 4        0     33.33%  map C2
    uma        reviewer         1         0      0 of 0        0          -  map C2

    """
  rules = `"approvals_to_promote": 3, "overturns_to_demote": 2, "recheck_percent": 50`
  with_project("A1:C2", rules, "Rex, Sue, Uma", () => {
    expect run_command("report setup - -n 2", input) == CommandResult { stdout }
  })
}

test "rechecks come between reviews and fixes, and are weighed by area" with scenarios {
  input = """
    mapped A1 by Ann
    approved A1 by Rex
    mapped B1 by Ann
    approved B1 by Rex
    mapped C1 by Ann
    approved C1 by Rex
    confirmed C1 by Sue
    split C1
    split B1
    mapped D1 by Ann
    mapped A2 by Bo
    rejected A2 by Rex
    """
  stdout = """
    sue  review D1, recheck B1.nw, recheck B1.ne, fix A2, map B2

    """
  rules = `"approvals_to_promote": 3, "overturns_to_demote": 2, "recheck_percent": 50`
  with_project("A1:D2", rules, "Rex, Sue, Uma", () => {
    expect run_command("next setup - Sue -n 5", input) == CommandResult { stdout }
  })
}

test "rechecks come after one's own fix, and before a review that's shared" with scenarios {
  input = """
    mapped A1 by Ann
    approved A1 by Rex
    mapped B1 by Ann
    mapped E1 by Ann
    approved E1 by Rex
    mapped D1 by Sue
    rejected D1 by Uma
    mapped F1 by Ann
    imagery F1 taken 2023-02-21T09:00:00Z
    """
  stdout = """
    rex  review B1, update F1, map C1, fix D1
    sue  fix D1, recheck E1, recheck A1, review B1
    dee  map C1, update F1, fix D1

    """
  rules = `"approvals_to_promote": 9, "overturns_to_demote": 2, "recheck_percent": 100`
  with_project("A1:F1", rules, "Rex, Sue, Uma", () => {
    expect run_command("next setup - Rex Sue Dee SUE -n 4", input) == CommandResult { stdout }
  })
}

test "rechecks stop once the percent would be reached" with scenarios {
  input = """
    mapped A1 by Ann
    approved A1 by Rex
    mapped B1 by Ann
    approved B1 by Rex
    mapped C1 by Ann
    approved C1 by Rex
    mapped D1 by Ann
    approved D1 by Rex
    mapped E1 by Ann
    approved E1 by Rex
    mapped F1 by Ann
    approved F1 by Rex
    """
  stdout = """
    rex  nothing to do
    ann  nothing to do
    sue  recheck A1, recheck B1
    uma  recheck C1

    """
  rules = `"approvals_to_promote": 3, "overturns_to_demote": 2, "recheck_percent": 50`
  with_project("A1:F1", rules, "Rex, Sue, Uma", () => {
    expect run_command("next setup - Rex Ann Sue Uma -n 2", input) == CommandResult { stdout }
  })
}

test "the tiniest unconfirmed square shows in the shares, and is rechecked" with scenarios {
  var input = "mapped A1 by Ann\napproved A1 by Rex\n", gap = "A1"
  for _ in 0..40 {
    input.add("split {gap}\n")
    for quarter in ["ne", "sw", "se"] { input.add("confirmed {gap}.{quarter} by Sue\n") }
    gap.add(".nw")
  }

  stdout = """
    status              area  squares
    trusted          100.00%      121
      confirmed       99.99%      120
    awaiting review    0.00%        0
    rejected           0.00%        0
    outdated           0.00%        0
    unmapped           0.00%        0

    volunteer  standing  approved  rejected  overturned  demoted  confirmed  next
    ann        mapper           1         0      0 of 0        0          -  nothing to do
    rex        reviewer         0         0      0 of 1        0     99.99%  nothing to do
    sue        reviewer         0         0    0 of 120        0          -  recheck {gap}

    """
  rules = `"approvals_to_promote": 2, "overturns_to_demote": 2, "recheck_percent": 100`
  with_project("A1", rules, () => {
    expect run_command("report setup - -n 1", input) == CommandResult { stdout }
  })
}

test "an approver who has been overturned is due beyond the percent" with scenarios {
  input = """
    mapped A1 by Ann
    approved A1 by Rex
    mapped B1 by Ann
    approved B1 by Rex
    mapped C1 by Ann
    approved C1 by Rex
    mapped D1 by Ann
    approved D1 by Rex
    confirmed A1 by Sue
    confirmed B1 by Sue
    split A1
    rejected A1.nw by Uma
    rejected A1.ne by Uma
    rejected B1 by Sue
    """
  stdout = """
    status             area  squares
    trusted          62.50%        4
      confirmed      12.50%        2
    awaiting review   0.00%        0
    rejected         37.50%        3
    outdated          0.00%        0
    unmapped          0.00%        0

    volunteer  standing  approved  rejected  overturned  demoted  confirmed  next
    ann        mapper           2         3      0 of 0        0          -  fix B1
    rex        reviewer         0         0      2 of 4        0     20.00%  fix A1.nw
    sue        reviewer         0         0      1 of 2        0          -  recheck C1
    uma        reviewer         0         0      0 of 0        0          -  recheck D1

    """
  rules = `"approvals_to_promote": 3, "overturns_to_demote": 3, "recheck_percent": 10`
  with_project("A1:D1", rules, "Rex, Sue, Uma", () => {
    expect run_command("report setup - -n 1", input) == CommandResult { stdout }
  })
}

test "one rejection demotes two, and a square whose confirmation ended is due again"
    with scenarios {
  input = """
    mapped A1 by Ann
    approved A1 by Rex
    mapped B1 by Ann
    approved B1 by Rex
    mapped C1 by Bo
    approved C1 by Uma
    confirmed A1 by Sue
    confirmed B1 by Val
    confirmed C1 by Sue
    rejected A1 by Uma
    """
  stdout = """
    status             area  squares
    trusted          16.66%        1
      confirmed       0.00%        0
    awaiting review  16.66%        1
    rejected         16.66%        1
    outdated          0.00%        0
    unmapped         50.00%        3

    volunteer  standing  approved  rejected  overturned  demoted  confirmed  next
    ann        mapper           0         1      0 of 0        0          -  fix A1
    bo         mapper           1         0      0 of 0        0          -  map B2
    rex        mapper           0         0      0 of 0        1          -  map A2
    sue        mapper           0         0      0 of 0        1          -  map C2
    uma        reviewer         0         0      0 of 1        0      0.00%  review B1
    val        reviewer         0         0      0 of 1        0          -  recheck C1

    """
  rules = `"approvals_to_promote": 3, "overturns_to_demote": 1, "recheck_percent": 50`
  with_project("A1:C2", rules, "Rex, Sue, Uma, Val", () => {
    expect run_command("report setup - -n 1", input) == CommandResult { stdout }
  })
}

test "resetting a confirmed square can make its approver due" with scenarios {
  input = """
    mapped A1 by Ann
    approved A1 by Rex
    confirmed A1 by Sue
    mapped B1 by Bo
    approved B1 by Rex
    reset A1
    imagery A1 taken 2023-02-21T09:00:00Z
    """
  stdout = """
    sue  recheck B1
    bo   map A1

    """
  rules = `"approvals_to_promote": 2, "overturns_to_demote": 1, "recheck_percent": 50`
  with_project("A1:B2", rules, () => {
    expect run_command("next setup - Sue Bo -n 1", input) == CommandResult { stdout }
  })
}
