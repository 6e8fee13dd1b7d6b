# Disaster Map Square Review

After an earthquake, volunteers trace buildings from aerial pictures, one grid square at a time, and
review each other's work. This library reads a log of that work, and tells the coordinator how much
of the map can be trusted, who may review, and what each person should do next. A small command
drives it.

## Running it
The command takes two files: a setup, which describes the project, and the log.

    stet build
    tmp/main report example/setup.json example/log.txt

That prints this report:

    status             area  squares
    trusted          12.50%        2
      confirmed       0.00%        0
    awaiting review  17.50%        4
    rejected         20.00%        2
    outdated         10.00%        1
    unmapped         40.00%        4

    volunteer  standing  approved  rejected  overturned  demoted  confirmed  next
    ann        reviewer         2         0      0 of 0        0          -  review C2, update A1, map D2
    bo         mapper           1         1      0 of 0        0          -  fix C1, map A2, map A3
    chen       mapper           0         1      0 of 0        0          -  fix D1, map B3, map D2
    rex        mapper           0         0      0 of 0        1          -  map B3, map A2, map A3
    sue        reviewer         0         0      0 of 3        0      0.00%  review B2.ne, review B2.sw, review B2.se

Two lines of that log break a rule. They change nothing, and are listed on standard error:

    line 11 refused: they mapped that square, or one that it was split from
    line 23 refused: they aren't qualified to review

There are two more commands. `squares` lists every current square, with its status, the date of its
imagery and who worked on it. `next` deals work to just the people that you name, who may be new.

    tmp/main squares example/setup.json example/log.txt
    tmp/main next example/setup.json example/log.txt Sue Dee -n 2

## Writing the setup
The setup is JSON. This is [example/setup.json](example/setup.json):

```json
{
  "area": ["A1:D2", "A3:B3"],
  "imagery_taken": "2023-02-07T10:00:00Z",
  "first_reviewers": ["Rex", "Sue"],
  "rules": {
    "approvals_to_promote": 2,
    "max_rejected_percent": 40,
    "overturns_to_demote": 2,
    "max_overturned_percent": 25
  }
}
```

| Field | Meaning |
|-|-|
| `area` | Cells and blocks of cells, named as in a spreadsheet: `B3`, `A1:D2`. They may add up to 1,000,000 cells, counting a cell once for each block that has it |
| `imagery_taken` | When the first pictures were taken |
| `first_reviewers` | Who may review from the start |
| `rules.approvals_to_promote` | A volunteer may review while this many pieces of their work are approved, |
| `rules.max_rejected_percent` | and their rejections are at most this share of those pieces and the rejections together (100 by default) |
| `rules.overturns_to_demote` | A reviewer is demoted once this many of their approvals are overturned, |
| `rules.max_overturned_percent` | if that's more than this share of the approvals that they gave (0 by default) |
| `rules.recheck_percent` | An approver's squares are dealt for a recheck while less than this share of their trusted area is confirmed, or while they have any overturn. With 0, the default, none are |

A piece of work is the ground that a volunteer maps for the first time in one line of the log.
Splitting it, resetting it or mapping it again makes no more pieces.

## Writing the log
The log has one event on each line, oldest first, as in [example/log.txt](example/log.txt). A `#`
starts a comment, and lines end in LF or CR LF. Give `-` in its place to read standard input.

| Line | Meaning |
|-|-|
| `mapped B2 by Ann Lee` | Ann traced the square, and it now awaits review. |
| `split B2` | The square becomes its quarters, `B2.nw`, `B2.ne`, `B2.sw` and `B2.se`, which can be split too. |
| `approved B2.nw by Rex` | A reviewer accepts the tracing, and the square is trusted. |
| `confirmed B2.nw by Uma` | A second reviewer agrees with the approval. |
| `rejected B2.nw by Sue` | A reviewer sends the tracing back. Here that overturns Rex's approval and Uma's confirmation. |
| `reset B2.se` | The tracing isn't on the map after all. The square is unmapped again, and nobody is blamed or loses credit. |
| `imagery A1:C2 taken 2023-02-21T09:00:00Z` | There are new pictures of a square or of a block of any size, which outdate the work that used older ones. |

## Reading the report
The first table gives each status its share of the area, rounded down, and its count of squares.

| Status | Meaning | Job |
|-|-|-|
| trusted | It has an approval that still stands. | `recheck`: judge it again, and confirm or reject it. |
| confirmed | It's trusted, and a second reviewer agrees. This row is a part of the one above. | |
| awaiting review | It's mapped and has no verdict, or its approver was demoted. | `review`: approve or reject it. |
| rejected | A reviewer sent its tracing back. | `fix`: correct the tracing. |
| outdated | Newer pictures came after it was traced. | `update`: trace it from the new pictures. |
| unmapped | Nobody has traced it, or it was reset. | `map`: trace it. |

A finished `fix`, `update` or `map` is logged as `mapped`. The second table has a row for each
volunteer, whose `approved`, `rejected` and `overturned` start again when they're demoted.

| Column | Meaning |
|-|-|
| `standing` | A `reviewer` is qualified to approve, confirm and reject. A `mapper` can only map. |
| `approved` | This many pieces of their work hold the credit of an approval. |
| `rejected` | Their work was rejected this many times. |
| `overturned` | Sue's "0 of 3" says that she gave three approvals or confirmations, and that no other reviewer has rejected any of them. |
| `demoted` | They were demoted this many times. |
| `confirmed` | This share of the trusted area that they approved is confirmed. A dash says that they have no such area. |
| `next` | These are their suggested jobs, best first. There are up to three, or as many as `-n` asks for. |

## When something is wrong
A line that breaks a rule is refused, and the report goes on. That includes imagery that's newer on
no spot of the area, which may mean that its date or an earlier picture's was mistyped.

The exit code is 1, with no report, if the setup or a line makes no sense, or has a date in the
future. It's 2 for a wrong command line or a file that can't be read, and 3 if the report or a
refusal couldn't be written. The report is still printed if only refusals were lost.

Two kinds of name stop the report, since the line could be misread. The setup and `next` refuse them
too, as they do a blank one.
- One has a word that begins or ends with `#`, as `Team #2` does. After a name, a comment's `#`
  needs a space on both sides, and inside a name on neither, as in `Team#2`.
- The other reads as "two events", as `Rexreset A1` does. That's any name in which a word ends in
  one of the seven words that begin an event, in any case, and the next word is a square or a block.

## Limits that a coordinator should know
- **A stretch of log that's pasted twice counts twice.** That can demote a reviewer, or make a
  square trusted on pictures that nobody traced.
- **One person under two spellings can approve their own work.** Case, spacing and invisible
  characters make no difference, but `Rex`, `Rex.` and `Rex and Bo` are three volunteers, and a
  look-alike letter of another alphabet makes a fourth. Names aren't checked against a list.
- **An event that's joined onto a comment is lost,** with no warning. Before you join two logs, see
  that the first ends in a newline.
- **A date that's mistyped forward, but is already past, gets the real pictures refused** until that
  line is corrected. Meanwhile the squares that they should outdate stay trusted.
- **A refused mapping bars nobody.** If Rex logs `A1.nw` before `split A1`, he can later approve
  someone else's tracing of that quarter.
- **Approving or confirming quarters pads the share that demotion uses,** since each line counts as
  one approval, however small its square is.
- **An approval can't be overturned once its square is reset or mapped again.** Its mapper keeps the
  credit, and its reviewer's record stays clean.
- **Nothing reserves a square.** Two runs of `next` can send two people to the same job.
- **The report doesn't say when nobody can review a square.** If every reviewer has mapped it, it
  goes on awaiting review, even while everyone has "nothing to do".

## Using the library
This is [example/library.stet](example/library.stet):

```stet
import /src/coverage
import /src/formats
import /src/project { Project }
import /src/suggestions

const setup: [u8] = embed "setup.json"

fn main() {
  var state = Project.new(formats.read_setup(setup), Clock.now())
  for line in ["mapped A1 by Ann", "approved A1 by Ann", "approved A1 by Sue"] {
    event = formats.read_event(line) else continue
    state.apply(event) catch refusal { Console.print(refusal.message) }
  }

  Console.print(coverage.share(state, :trusted).percent())
  for plan in suggestions.suggest(state, state.roster.records.keys(), 1) {
    for task in plan.tasks {
      Console.print("{plan.volunteer}: {task.job.name} {task.square}")
    }
  }
}
```

`stet run example/library.stet` runs it, and prints:

    they mapped that square, or one that it was split from
    10.00%
    rex: map B1
    sue: map A2
    ann: map B2

- The library reads no clock. `Project.new` takes the present time, and a caller that keeps running
  gives it again by `state.set_present(Clock.now())`.
- `Project.new` fails with a `BadSetup` if the imagery is dated later than that, or the area is over
  the limit. `apply` fails with a `Refusal`, such as `:future_imagery` or `:old_imagery`.
- You can build an event yourself. `Volunteer.read` returns none for a name that's blank or that the
  log couldn't hold, and `Volunteer.parse` fails with the reason.
- The event `:confirmed(id, reviewer)` sets the square's `confirmation`, and `suggest` asks for one
  by the job `:recheck`. `coverage.share(state, :confirmed)` gives the confirmed part of `:trusted`.
  `tally.Tally.new(state)` has each approver's `confirmed_share`, and whether one `is_due`.
- After the event `:reset(id)`, the square keeps its `mappers`, and each one's `is_on_map` is false
  until they map it again.

## What's proved
The proofs hold for every setup and every sequence of events. They cover the library, from the
events that `apply` is given to the values that come back. They're about calls that return, so they
don't rule out a panic. A person in them is a name in the log.

These are the three rules of [SPEC.md](SPEC.md):
1. **Nobody approves a square that they mapped.** Once their mapping is accepted, they can never
   approve or confirm that square or any part of it, even after a reset.
2. **The current squares cover the area exactly once,** and the area never changes.
3. **An approval counts only if its reviewer was qualified at the time, and its imagery is still
   current.** Accepted imagery that's newer on any spot of a square ends its approval, and the
   square has to be mapped again. Mapping that's logged after new pictures is taken to have used
   them.

These are proved too, and [NOTES.md](NOTES.md) has the rules in detail:
- **Refusals.** A setup, a verdict, a reset or a picture is accepted exactly when its rules allow.
  A refused event changes nothing.
- **Trust.** An approval ends only if its square is mapped again, reset, rejected or outdated, or
  its reviewer is demoted. A confirmed square has the word of two different people, neither of whom
  mapped it, and a confirmation never outlasts its approval.
- **Resets.** A reset square isn't trusted until it's mapped and approved anew. A reset changes no
  other square, and nobody's standing or counts.
- **Standing.** People are promoted and demoted exactly by the coordinator's rules, and only by
  another qualified reviewer's verdict. A demotion ends all of that reviewer's approvals and
  confirmations. Nobody's `approved` is more than their pieces of work.
- **Coverage.** The trusted share, the confirmed share and each approver's confirmed share are
  exact, and then rounded down, at any depth of splitting. The trusted share is 100% just if every
  square is approved.
- **Suggestions.** Each job is one that its square needs, and that the project would accept from
  that person as it stands. Everyone gets as many different squares as were asked for, or else every
  job that they could do, apart from rechecks. One deal gives a recheck to just one person.

## What's only tested
- Reading the files, handing their events to `apply`, printing the tables and the exit codes are
  only tested. So is the reason that's given for a refusal.
- Telling that two spellings are one name is tested with each character that Unicode defines. Random
  names are given to the setup and the log, to see that both take them for the same person. Each
  kind of event is joined onto each other kind, to see that the line is never read as one event.
- A slow, separate model follows 100 fixed random logs, and more from generated seeds. It's compared
  on what's refused, the squares, who may review, the suggestions and the printed tables. A second
  model checks which pictures are accepted, and which approvals they end.
- Only those tests and plain examples check which squares the report's other four rows count, the
  order of suggestions, how they're shared out and held, and that rechecks are offered while they're
  needed and stop at the percent.
- The scripts in test/ try large projects. They check that a line of the log takes time just for the
  ground that it names, apart from a demotion, which searches every square.

## How long it takes
Suggestions take time in proportion to the volunteers times the squares that need a job. `-n 0`
skips them.

| A report for 900 volunteers on | Time | Memory |
|-|-|-|
| 100,000 squares, from 230,000 lines | under 2 seconds | 75 MB |
| 100,000 trusted squares, with rechecks to deal | about a second | 90 MB |
| A million cells, mostly unmapped | 15 to 26 seconds | 450 MB |
| A million cells that all await review, each mapped twice | 94 seconds, or about two minutes on a slower machine | 660 MB |
| That backlog with `-n 0` | under 5 seconds | 660 MB |
