# Disaster Map Square Review

After an earthquake, volunteers trace buildings from aerial pictures, one grid square at a time.
This library folds a log of their work into trusted coverage, tracks who may review, and suggests
what each person should do next. A small command drives it.

## Running it
    stet build
    tmp/main report example/setup.json example/log.txt          # coverage, standing and next squares
    tmp/main squares example/setup.json example/log.txt         # every current square
    tmp/main next example/setup.json example/log.txt Sue Dee -n 2   # work for those who are here

The first prints this, and lists the log's two refused lines on standard error:

    status             area  squares
    trusted          12.50%        2
      confirmed       0.00%        0
    awaiting review  17.50%        4
    rejected         20.00%        2
    outdated         10.00%        1
    unmapped         40.00%        4

    volunteer  standing  approved  rejected  overturned  demoted  confirmed  next
    ann        reviewer         2         0      0 of 0        0          -  review C2, update A1, map D2
    bo         mapper           1         1      0 of 0        0          -  fix C1, map A2, map A3
    chen       mapper           0         1      0 of 0        0          -  fix D1, map B3, map D2
    rex        mapper           0         0      0 of 0        1          -  map B3, map A2, map A3
    sue        reviewer         0         0      0 of 3        0      0.00%  review B2.ne, review B2.sw, review B2.se

Shares are of the area, and are rounded down. A line that breaks a rule is refused, and the report
goes on. The exit code is 1, with no report, if the setup or a line makes no sense, 2 for a wrong
command line or a file that can't be read, and 3 if the report or a refusal couldn't be written.
The report is still printed if only refusals were lost.

**The setup** is JSON, as in [example/setup.json](example/setup.json).

| Field | Meaning |
|-|-|
| `area` | Cells and blocks of cells, named as in a spreadsheet: `B3`, `A1:D2`. They may add up to 1,000,000 cells, counting a cell once for each block that has it |
| `imagery_taken` | When the first pictures were taken |
| `first_reviewers` | Who may review from the start |
| `rules.approvals_to_promote` | A volunteer may review while this many pieces of their work are approved, |
| `rules.max_rejected_percent` | and their rejections are at most this share of those pieces and the rejections together (100 by default) |
| `rules.overturns_to_demote` | A reviewer is demoted once this many of their approvals are overturned, |
| `rules.max_overturned_percent` | if that's more than this share of the approvals that they gave (0 by default) |
| `rules.recheck_percent` | An approver's squares are dealt for a recheck while less than this share of their trusted area is confirmed, or while they have any overturn. With 0, the default, none are |

A piece of work is the ground that a volunteer maps for the first time in one line. Splitting it,
resetting it or mapping it again makes no more pieces. The report's `approved` counts those that
hold an approval's credit.

A second reviewer who agrees with an approval confirms the square, and one who disagrees rejects it.
A confirmation counts as an approval that they gave, so it can be overturned too. The report's
`confirmed` row is a part of `trusted`, and its `confirmed` column is the confirmed share of the
trusted area that each volunteer approved. NOTES.md has the rules in full.

A square whose tracing isn't on the map can be reset. It's unmapped again, its `mapped by` is
cleared, and nobody is blamed or loses credit. Those who mapped it before still can't approve or
confirm it.

**The log** has one event on each line, oldest first, and `-` reads it from standard input. Lines
end in LF or CR LF. A square's quarters are nw, ne, sw and se. Imagery covers a square, or a block
of any size. It's refused if it's newer on no spot of the area, which may mean that its date or an
earlier picture's was mistyped. A `#` starts a comment. After a name it needs a space on both sides,
and inside a name on neither, as in `Team#2`.

    mapped B2 by Ann Lee
    split B2
    approved B2.nw by Rex
    confirmed B2.nw by Uma
    rejected B2.nw by Sue    # This overturns Rex's approval and Uma's confirmation.
    reset B2.se              # Ann's tracing there was lost.
    imagery A1:C2 taken 2023-02-21T09:00:00Z

Before you join two logs, see that the first ends in a newline. An event that's joined onto a name
stops the report as "two events". That's any name in which a word ends in `mapped`, `split`,
`reset`, `approved`, `confirmed`, `rejected` or `imagery`, in any case, and the next word is a
square or a block. Comments are free text, so **an event that's joined onto a comment is lost**,
with no warning.

The setup and `next` refuse a name that the log couldn't hold, as they do a blank one. That's one
that reads as two events, or has a word that begins or ends with `#`, as `Team #2` does.

## Using the library
From a file in src/:

```stet
import ./coverage
import ./formats
import ./project { Project }
import ./suggestions

const setup: [u8] = embed "../example/setup.json"

fn main() {
  var state = Project.new(formats.read_setup(setup), Clock.now())
  for line in ["mapped A1 by Ann", "approved A1 by Ann", "approved A1 by Sue"] {
    event = formats.read_event(line) else continue
    state.apply(event) catch refusal { Console.print(refusal.message) }
  }

  Console.print(coverage.share(state, :trusted).percent())  // 10.00%
  for plan in suggestions.suggest(state, state.roster.records.keys(), 1) {
    for task in plan.tasks { Console.print("{plan.volunteer}: {task.job.name} {task.square}") }
  }
}
```

The library reads no clock. `Project.new` takes the present time, and a caller that keeps running
gives it again by `state.set_present(Clock.now())`. Imagery that's dated later is refused, in the
setup by a `BadSetup`, and in an event by a `Refusal`. An area over the limit is a `BadSetup` too.
Imagery that's newer on no spot of the area fails with the `Refusal` `:old_imagery`.

`Volunteer.read` returns none for a name that's blank or that the log couldn't hold, and
`Volunteer.parse` fails with the reason.

A second look is the event `:confirmed(id, reviewer)`, which sets the square's `confirmation`, and
`suggest` deals the job `:recheck`. `coverage.share(state, :confirmed)` gives the confirmed part of
`:trusted`. `tally.Tally.new(state)` has each approver's `confirmed_share`, and whether one `is_due`.

A reset is the event `:reset(id)`. The square keeps its `mappers`, and clears each one's `is_on_map`
until they map it again.

## What's proved
These hold for every setup and every sequence of events. The proofs cover the library, from the
events that `apply` is given to the values that come back. Reading the files, handing each event to
`apply` (which the command does by `replay`) and printing the tables are only tested.

In these rules, a person is a name in the log. Telling that two spellings are the same name is only
tested, and someone who is logged under two different names can approve their own work.

**Squares**
- Once someone's mapping is accepted, they can never approve that square or any part of it, even
  after a reset.
- Mapping sends a square for review, even if it was approved, and makes nobody else its mapper.
- A square that's waiting for review can be approved by any qualified reviewer who never mapped it,
  and by nobody else. The only other way to an approval is to inherit it in a split.
- A waiting or trusted square can be rejected by any qualified reviewer who hasn't mapped it since
  it was last reset, and by nobody else.
- The current squares cover the area with no gap or overlap, and the area never changes. The list of
  squares has each of them once.
- Accepted imagery that's newer on any spot of a square ends its approval, and the square can't be
  approved until it's mapped again. Other imagery ends no approval. Mapping that's logged after new
  pictures is taken to have used them.
- Each spot keeps the date of its newest pictures, however its square is split. A square's date is
  that of its oldest spot.
- Imagery that's dated later than the present time that the library was last given is refused, in
  the setup and in an event.
- Other imagery is accepted exactly if it's newer on some spot of the area, so an accepted picture
  always brings some ground up to its date.
- A project is refused exactly if its imagery is dated later than that, or its blocks add up to more
  than 1,000,000 cells. That the refusal comes at once is only tested.
- An approval ends only if its square is mapped again, reset, rejected or outdated, or its reviewer
  is demoted. In a split, all four quarters keep it.
- A refused event changes nothing.

**Resets**
- Any current square can be reset, and no other. It's then unmapped, with no approval or
  confirmation, and keeps its imagery dates. Resetting an unmapped square changes nothing.
- It stays unmapped, as do its quarters if it's split, until it's mapped. It isn't trusted until it
  has then been approved anew.
- A reset changes no other square, and nobody's standing, counts, pieces of work or last square.
  That the square is no longer held for its mapper is only tested.

**Confirmations**
- A confirmed square is trusted, and its approver and confirmer are two different people, neither of
  whom mapped it.
- A trusted square that isn't confirmed yet can be confirmed by any qualified reviewer who never
  mapped it and didn't give its approval, and by nobody else. The only other way to a confirmation
  is to inherit it in a split, as all four quarters do.
- A confirmation never outlasts its approval or passes to another one, so it ends with new mapping,
  a reset or newer imagery. Otherwise it ends exactly when its own reviewer is demoted, and the
  square stays trusted.
- A confirmation counts as an approval that its reviewer gave, and changes nobody else's counts.
- Rejecting a confirmed square is one rejection for the mapper, and overturns both the approval and
  the confirmation. Each is overturned at most once, and never by the person who gave it.

**Standing**
- At the start, just the first reviewers are qualified. After that, someone is qualified exactly if
  they're a first reviewer who has never been demoted, or their counts meet the promotion rules.
- Only an approval, a confirmation or a rejection changes anyone's counts, and it changes them as
  NOTES.md says under Standing.
- An accepted line makes one piece of work if it maps ground that's new to its mapper, and nothing
  else makes one. That ground stays in that piece, however it's split, reset or mapped again.
- A volunteer's `approved` is the number of their pieces that hold a credit, and is never more than
  the number of their pieces.
- A reviewer is demoted exactly when an overturn takes them to the coordinator's limits. That leaves
  them with no standing, approvals or confirmations, and takes back the credit that they gave.
- Nobody gains standing unless another qualified reviewer approves their mapping, and nobody is
  demoted unless another qualified reviewer rejects a square that they approved or confirmed.

**Coverage**
- The trusted figure is the exact share of the area whose approvals stand, rounded down, at any
  depth of splitting. It's 100% if every square is approved, and less otherwise. Its count of
  squares is exact too.
- The confirmed figure is exact in the same way, and so is the confirmed share of the trusted area
  that each person approved.
- The other four rows add up their squares exactly. Which squares they count is only tested.

**Suggestions**
- Each suggested job is one that its square needs, and that the project would accept from that
  volunteer as it stands now. For a review or a recheck, it would accept either verdict.
- A recheck is suggested only if `recheck_percent` calls for more second looks at its approver's
  squares. That rechecks are offered while they're needed, and stop at the percent, is only tested.
- One set of suggestions gives each recheck to just one person. Another run may give it to someone
  else, since nothing is reserved.
- Everyone gets as many different squares as were asked for, or else every job that they could do,
  apart from rechecks. Which squares come first, and sharing them out, is only tested.
- With a count of 0, `suggest` doesn't list the squares or tally their areas. The time that this
  saves is only tested.

## What's checked at run time
The proofs are about calls that return, and don't rule out a panic.

## What's only tested
A slow, separate model follows 100 fixed random logs, and more from generated seeds. After every
step, it's compared on what was refused, each square's status and confirmer, who may review, and the
suggestions in their order. After every tenth, it's compared on the tables that `report` and
`squares` print. Ten of the logs also go through the whole command as text. A second model keeps a
date for each of a cell's 64 specks, and is compared on whether a picture is accepted and which
approvals it ends.

Each character that Unicode defines is tried at the end of a name, to see that a change of case or
of normal form makes no second volunteer. Invisible characters and direction marks are tried in
other places too. Letters of different alphabets that look alike are still different (see NOTES.md).
Each kind of event is joined onto each other kind, to see that the line is never read as one event.
Drawn names, and short ones made of troublesome parts, are given to the setup and the log, to see
that both take them for the same person. Reading the files, the reasons for refusals and the exit
codes have their own tests.

test/large.sh runs each command on 100,000 squares, 900 volunteers and 230,000 lines, where a report
takes under 2 seconds and about 75 MB. It also reports on the largest area that's allowed.
Suggestions take time in proportion to volunteers times open squares, so a report on a million cells
with those volunteers took 26 seconds and 430 MB. A backlog is slower. When 900 reviewers have
mapped a million cells in random order, and again after new pictures, a report takes 94 seconds and
660 MB, or about two minutes on a slower machine.
test/no_offers.sh checks that `report -n 0` takes about as long as `squares`, which on that backlog
is under 5 seconds.
test/rechecks.sh deals rechecks of 100,000 trusted squares to 900 reviewers, where a report takes
about a second and 90 MB. That time grows with reviewers times the squares that are due.
test/pace.sh checks that a line of the log takes time just for the ground that it names. The
exception is a demotion, which searches every square.
