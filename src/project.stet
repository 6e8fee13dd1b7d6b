// The library's entry: a project, which folds a log of events into squares and standing.
import ./grid { Block, Cell, Region, SquareId }
import ./square { Approval, Square }
import ./standing { Roster, Rules }
import ./tiling { Tiling }
import ./volunteer { Volunteer }

// What the coordinator decides before any work is done.
pub data Setup {
  // The project area is every cell of these blocks, which may overlap.
  area: List<Block>,
  imagery_taken: Moment,
  first_reviewers: List<Volunteer>,
  rules: Rules,
} where not area.is_empty(), "the area can't be empty"

pub type Event =
  | mapped(SquareId, Volunteer)
  | split(SquareId)
  | approved(SquareId, Volunteer)
  | rejected(SquareId, Volunteer)
  | imagery(Region, Moment)

pub table Refusal  | message: Str {
  outside_area     | "that's outside the project area"
  no_such_square   | "no split has made that square"
  already_split    | "that square has been split"
  not_qualified    | "they aren't qualified to review"
  own_work         | "they mapped that square, or one that it was split from"
  nothing_to_judge | "that square has to be mapped first"
  already_approved | "that square is already approved"
}

pub type Project {
  pub readonly cells: Map<Cell, Tiling>,
  pub readonly roster: Roster,
  approvals_given: Size = 0,
}

pub fn Project.new(setup: Setup) -> Project {
  var cells = Map<Cell, Tiling>()
  for block in setup.area {
    for cell in block.cells() { cells[cell] = Tiling.new(setup.imagery_taken) }
  }

  Project { cells, roster: Roster.new(setup.rules, setup.first_reviewers) }
}

// Returns none unless it's a current square.
pub fn Project.square(self, id: SquareId) -> read Square? {
  (try @cells.get(id.cell)).squares.get(id.quarters)
}

// Says why `apply` would refuse this event, or returns none if it would accept it.
pub fn Project.refusal(self, event: Event) -> Refusal? {
  match event {
    :mapped(id, _) => if @why_not_current(id) is some(why) and why != :already_split {
      why
    } else {
      none
    }
    :split(id) => @why_not_current(id)
    :approved(id, reviewer) => @review_refusal(id, reviewer)
      else if @square(id)?.status is some(:approved(_)) { :already_approved } else { none }
    :rejected(id, reviewer) => @review_refusal(id, reviewer)
    :imagery(region, _) => if @touches(region) { none } else { :outside_area }
  }
}

fn Project.why_not_current(self, id: SquareId) -> Refusal? {
  tiling = @cells.get(id.cell) else return :outside_area
  if tiling.squares.has(id.quarters) { return none }
  if tiling.has_existed(id.quarters) { :already_split } else { :no_such_square }
}

// A mapper can't reject their own square either, since that could demote its reviewer.
fn Project.review_refusal(self, id: SquareId, reviewer: Volunteer) -> Refusal? {
  square = @square(id) else return @why_not_current(id)
  if square.mappers.has(reviewer) { return :own_work }
  if not @roster.is_qualified(reviewer) { return :not_qualified }
  if square.author() is none { :nothing_to_judge } else { none }
}

fn Project.touches(self, region: Region) -> Bool {
  match region {
    :square(id) => @cells.has(id.cell)
    :block(block) => @cells.any((cell, _) => block.has(cell))
  }
}

// Takes the next event of the log, or fails with a Refusal.
pub fn Project.apply(edit self, event: Event) {
  if @refusal(event) is some(refusal) { fail refusal }

  match event {
    :mapped(id, mapper) => {
      @cells[id.cell].map(id.quarters, mapper)
      @roster.enroll(mapper)
    }
    :split(id) => @cells[id.cell].split(id.quarters)
    :approved(id, reviewer) => @approve(id, reviewer)
    :rejected(id, reviewer) => @reject(id, reviewer)
    :imagery(:square(id), taken) => @cells[id.cell].add_imagery(id.quarters, taken)
    :imagery(:block(block), taken) => for cell, edit tiling in @cells {
      if block.has(cell) { tiling.add_imagery([], taken) }
    }
  }
}

fn Project.approve(edit self, id: SquareId, reviewer: Volunteer) {
  mapper = @square(id)?.author() else panic("a square that's under review has an author")
  @approvals_given += 1
  approval = Approval { number: @approvals_given, reviewer, mapper }
  @cells[id.cell].change(id.quarters, square => square.approve(approval))
  @roster.add_approval(approval)
}

fn Project.reject(edit self, id: SquareId, reviewer: Volunteer) {
  before = @square(id) else panic("a square that's under review is current")
  mapper = before.author() else panic("a square that's under review has an author")
  status = before.status
  @cells[id.cell].change(id.quarters, square => square.reject())
  @roster.add_rejection(mapper)

  if status is :approved(approval) and @roster.overturn(approval, reviewer) {
    for _, edit tiling in @cells { tiling.reopen(approval.reviewer) }
  }
}

// Applies each event in turn, and returns why each was refused, or none if it was accepted.
pub fn Project.replay(edit self, events: [Event]) -> List<Refusal?> {
  var refusals = List<Refusal?>()
  for event in events {
    var refusal: Refusal? = none
    @apply(event) catch why { refusal = why }
    refusals.push(refusal)
  }

  refusals
}

// Lists the current squares row by row, and within a cell in the order of their quarters.
pub fn Project.squares(self) -> List<(SquareId, read Square)> {
  var squares = List<(SquareId, read Square)>()
  for cell, tiling in @cells {
    for quarters, square in tiling.squares { squares.push((SquareId { cell, quarters }, square)) }
  }

  squares.sort_by(((id, _)) => (id.cell.row, id.cell.column, id.quarters.map(each => Int(each))))
  squares
}
