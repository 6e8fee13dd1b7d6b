// How much of each approver's trusted ground has had a second look, and who is due for more.
import big { Integer }
import ./project { Project }
import ./standing { Roster }
import ./tiling { Tiling }
import ./volunteer { Volunteer }

// The trusted ground that one reviewer approved, and the part of it that's confirmed.
data Areas { trusted: Integer, confirmed: Integer }

// Areas are exact counts of specks, which are what's left of a cell after `depth` splits. A square
// can be split to any depth, so those counts may not fit in an Int.
pub type Tally { pub readonly depth: Size, by_approver: Map<Volunteer, Areas> = Map() }

pub fn Tally.empty() -> Tally { Tally { depth: 0 } }

pub fn Tally.new(project: Project) -> Tally {
  var tally = Tally { depth: deepest_split(project) }
  for _, tiling in project.cells { tally.add_cell(tiling) }
  tally
}

fn deepest_split(project: Project) -> Size {
  var deepest: Size = 0
  for _, tiling in project.cells {
    for quarters, _ in tiling.squares { deepest = max(deepest, quarters.size) }
  }

  deepest
}

fn Tally.add_cell(edit self, tiling: Tiling) {
  for quarters, square in tiling.squares {
    :approved(approval) = square.status else continue
    @add_trusted(approval.reviewer, quarters.size)
    if square.confirmation is not none { @add_confirmed(approval.reviewer, quarters.size) }
  }
}

fn Tally.add_trusted(edit self, approver: Volunteer, splits: Size) {
  specks = @specks(splits)
  edit areas = @areas(approver)
  areas.trusted = areas.trusted.add(specks)
}

pub fn Tally.add_confirmed(edit self, approver: Volunteer, splits: Size) {
  specks = @specks(splits)
  edit areas = @areas(approver)
  areas.confirmed = areas.confirmed.add(specks)
}

fn Tally.areas(edit self, approver: Volunteer) -> edit Areas {
  @by_approver.get_or_insert_by(approver, () => {
    Areas { trusted: Integer.from_int(0), confirmed: Integer.from_int(0) }
  })
}

fn Tally.specks(self, splits: Size) -> Integer { Integer.from_int(4).pow(@depth - splits) }

// The confirmed share of the trusted area that they approved, in hundredths of a percent and
// rounded down. Returns none if they have no such area.
pub fn Tally.confirmed_share(self, approver: Volunteer) -> Int? {
  areas = try @by_approver.get(approver)
  share = try areas.confirmed.mul_int(10_000).div_rem_floor(areas.trusted)
  share.quotient.to_int() else panic("a share is at most the whole")
}

// Whether this approver's unconfirmed squares need a second look, even if they can't review now.
pub fn Tally.is_due(self, roster: Roster, approver: Volunteer) -> Bool {
  percent = roster.rules.recheck_percent
  if percent == 0 { return false }
  if roster.records.get(approver) is some(record) and not record.overturned.is_empty() {
    return true
  }

  areas = @by_approver.get(approver) else return false
  areas.confirmed.mul_int(100).compare(areas.trusted.mul_int(percent)) < 0
}
