// How much of each approver's trusted ground is confirmed, and who is due for rechecks.
import big { Integer }
import ./coverage { Stage, is_at, is_split_at_most }
import ./project { Project }
import ./standing { Roster }
import ./tiling { Tiling, specks_in }
import ./volunteer { Volunteer }

// The trusted ground that one reviewer approved, and the part of it that's confirmed.
data Areas { trusted: Integer, confirmed: Integer }

// Areas are exact counts of specks, which are what's left of a cell after `depth` splits. A square
// can be split to any depth, so those counts may not fit in an Int. coverage.stet says why its
// own shares can do without big integers.
pub type Tally { pub readonly depth: Size, by_approver: Map<Volunteer, Areas> = Map() }

pub fn Tally.new(project: Project) -> Tally {
  claim is_split_at_most(project, result.depth)
  claim every approver: Volunteer {
    result.trusted(approver) == approved_area(project, approver, :trusted, result.depth)
      and result.confirmed(approver) == approved_area(project, approver, :confirmed, result.depth)
  }

  var tally = Tally { depth: deepest_split(project) }
  for _, tiling in project.cells { tally.add_cell(tiling) }
  tally
}

fn deepest_split(project: Project) -> Size {
  claim is_split_at_most(project, result)

  var deepest: Size = 0
  for _, tiling in project.cells {
    for quarters, _ in tiling.squares { deepest = max(deepest, quarters.size) }
  }

  deepest
}

fn Tally.add_cell(edit self, tiling: Tiling) {
  claim every approver: Volunteer {
    @trusted(approver)
        == (old self).trusted(approver) + cell_area(tiling, approver, :trusted, @depth)
      and @confirmed(approver)
        == (old self).confirmed(approver) + cell_area(tiling, approver, :confirmed, @depth)
  }

  for quarters, square in tiling.squares {
    :approved(approval) = square.status else continue
    @add_trusted(approval.reviewer, quarters.size)
    if square.confirmation is not none { @add_confirmed(approval.reviewer, quarters.size) }
  }
}

fn Tally.add_trusted(edit self, approver: Volunteer, splits: Size) {
  claim every each: Volunteer {
    added = if each == approver { specks_in(splits, @depth) } else { 0 }
    @trusted(each) == (old self).trusted(each) + added
      and @confirmed(each) == (old self).confirmed(each)
  }

  specks = @specks(splits)
  edit areas = @areas(approver)
  areas.trusted = areas.trusted.add(specks)
}

pub fn Tally.add_confirmed(edit self, approver: Volunteer, splits: Size) {
  claim every each: Volunteer {
    added = if each == approver { specks_in(splits, @depth) } else { 0 }
    @confirmed(each) == (old self).confirmed(each) + added
      and @trusted(each) == (old self).trusted(each)
  }

  specks = @specks(splits)
  edit areas = @areas(approver)
  areas.confirmed = areas.confirmed.add(specks)
}

fn Tally.areas(edit self, approver: Volunteer) -> edit Areas {
  @by_approver.get_or_insert_by(approver, () => {
    Areas { trusted: Integer.from_int(0), confirmed: Integer.from_int(0) }
  })
}

fn Tally.specks(self, splits: Size) -> Integer {
  claim result.value() == specks_in(splits, @depth)

  proof same_powers(@depth - splits)
  Integer.from_int(4).pow(@depth - splits)
}

// The confirmed share of the trusted area that they approved, in hundredths of a percent and
// rounded down. Returns none if they have no such area.
pub fn Tally.confirmed_share(self, approver: Volunteer) -> Int? {
  claim (result is none) == (@trusted(approver) == 0)
  claim if result is some(share) and @trusted(approver) > 0 {
    share * @trusted(approver) <= 10_000 * @confirmed(approver) < (share + 1) * @trusted(approver)
  }

  areas = try @by_approver.get(approver)
  share = try areas.confirmed.mul_int(10_000).div_rem_floor(areas.trusted)
  share.quotient.to_int() else panic("a share is at most the whole")
}

// Whether this approver's unconfirmed squares need a recheck, even if they can't review now.
pub fn Tally.is_due(self, roster: Roster, approver: Volunteer) -> Bool {
  claim result == needs_more(roster, approver, @confirmed(approver), @trusted(approver))

  percent = roster.rules.recheck_percent
  if percent == 0 { return false }
  if roster.records.get(approver) is some(record) and not record.overturned.is_empty() {
    return true
  }

  areas = @by_approver.get(approver) else return false
  areas.confirmed.mul_int(100).compare(areas.trusted.mul_int(percent)) < 0
}

// The rest are the terms that the claims use, and a lemma.

pub spec fn Tally.trusted(self, approver: Volunteer) -> Int {
  if @by_approver.get(approver) is some(areas) { areas.trusted.value() } else { 0 }
}

pub spec fn Tally.confirmed(self, approver: Volunteer) -> Int {
  if @by_approver.get(approver) is some(areas) { areas.confirmed.value() } else { 0 }
}

pub spec fn needs_more(roster: Roster, approver: Volunteer, confirmed: Int, trusted: Int) -> Bool {
  percent = roster.rules.recheck_percent
  percent > 0
    and (100 * confirmed < percent * trusted or roster.record_of(approver).overturned.size > 0)
}

// The specks of the squares at this stage that have this approver.
pub spec fn approved_area(project: Project, approver: Volunteer, stage: Stage, depth: Int) -> Int {
  project.cells.entry_list().sum(cell => cell_area(cell.value, approver, stage, depth))
}

spec fn cell_area(tiling: Tiling, approver: Volunteer, stage: Stage, depth: Int) -> Int {
  tiling.squares.entry_list().sum(square => {
    is_theirs = square.value.status is :approved(approval) and approval.reviewer == approver
    if is_theirs and is_at(square.value, stage) { specks_in(square.key.size, depth) } else { 0 }
  })
}

// `big` has its own term for a power.
proof fn same_powers(exponent: Int) {
  decreases exponent
  claim big.power(4, exponent) == Int(4).power(exponent)

  if exponent > 0 { same_powers(exponent - 1) }
}
