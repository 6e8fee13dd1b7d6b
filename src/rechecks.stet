// Which trusted squares still need a second look, in the course of one deal.
import ./grid { SquareId }
import ./project { Project }
import ./tally { Tally }
import ./volunteer { Volunteer }

pub type Rechecks {
  // In reading order, which settles ties. A square leaves a gap once it's dealt, or is found to be
  // no longer needed.
  waiting: List<SquareId?>,
  tally: Tally,  // This counts the squares that were dealt as confirmed.
}

pub fn Rechecks.new(project: Project) -> Rechecks {
  // Nobody is due, so there's no need to look at the squares.
  if project.roster.rules.recheck_percent == 0 {
    return Rechecks { waiting: [], tally: Tally.empty() }
  }

  tally = Tally.new(project)
  var waiting = List<SquareId?>()
  for (id, square) in project.squares() {
    :approved(approval) = square.status else continue
    if square.confirmation is none and tally.is_due(project.roster, approval.reviewer) {
      waiting.push(id)
    }
  }

  Rechecks { waiting, tally }
}

// Deals up to `count` squares that the volunteer could confirm, nearest first. Each one may be the
// last that its approver needs, so there's no telling beforehand how far down the order this goes.
pub fn Rechecks.deal_to(
  edit self,
  project: Project,
  volunteer: Volunteer,
  count: Size,
) -> List<SquareId> {
  if count == 0 or not project.roster.is_qualified(volunteer) { return [] }

  var dealt = List<SquareId>()
  var nearest = Heap.of(@distances(project, volunteer), (a, b) => a < b)
  while dealt.size < count and nearest.pop((a, b) => a < b) is some((_, position)) {
    id = @waiting[position] else panic("each position comes up once")
    some(:approved(approval)) = project.square(id)?.status else panic("a waiting square is trusted")
    if not @tally.is_due(project.roster, approval.reviewer) {
      @waiting[position] = none
    } else if project.refusal(:confirmed(id, volunteer)) is none {
      @waiting[position] = none
      @tally.add_confirmed(approval.reviewer, id.quarters.size)
      dealt.push(id)
    }
  }

  dealt
}

// Pairs each waiting square's distance from the volunteer's last one with its position.
fn Rechecks.distances(self, project: Project, volunteer: Volunteer) -> List<(Int, Size)> {
  last_cell = project.last_worked.get(volunteer)
  var found = List<(Int, Size)>()
  for position, entry in @waiting {
    id = entry else continue
    found.push((if last_cell is some(cell) { cell.distance(id.cell) } else { 0 }, position))
  }

  found
}
