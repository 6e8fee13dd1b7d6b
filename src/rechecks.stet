// Which trusted squares still need a recheck, in the course of one deal. A recheck is the job of
// judging an approved square again, and it ends in a confirmation or a rejection.
import ./coverage { is_split_at_most }
import ./grid { SquareId }
import ./project { Project, is_listed }
import ./tally { Tally, approved_area, needs_more }
import ./volunteer { Volunteer }

pub type Rechecks {
  // In reading order, which settles ties. A square leaves a gap once it's dealt, or is found to be
  // no longer needed.
  waiting: List<SquareId?>,

  // This counts the squares that were dealt as confirmed. It's none if the rules ask for no
  // rechecks.
  tally: Tally?,
}
  claim every later in 0..@waiting.size {
    every earlier in 0..later {
      @waiting[earlier] is none or @waiting[earlier] != @waiting[later]
    }
  }

pub fn Rechecks.new(project: Project) -> Rechecks {
  claim result.are_wanted(project)

  // Nobody is due, so there's no need to look at the squares.
  if project.roster.rules.recheck_percent == 0 { return Rechecks { waiting: [], tally: none } }

  tally = Tally.new(project)
  var waiting = List<SquareId?>()
  squares = project.squares()
  for at, (id, square) in squares {
    invariant every entry in waiting {
      if entry is some(listed) {
        is_listed(squares[..at], listed) and has_due_approver(project, listed)
      }
    }

    :approved(approval) = square.status else continue
    if square.confirmation is none and tally.is_due(project.roster, approval.reviewer) {
      waiting.push(id)
    }
  }

  Rechecks { waiting, tally }
}

// Deals up to `count` squares that the volunteer could confirm, nearest first. Each one may be the
// last that its approver needs, so there's no telling beforehand how far down the order this goes.
pub fn Rechecks.deal_to(
  edit self,
  project: Project,
  volunteer: Volunteer,
  count: Size,
) -> List<SquareId> {
  claim result.size <= count
  claim every id in result { project.refusal(:confirmed(id, volunteer)) is none }

  // Each square was waiting, and now never will be again.
  claim every id in result { (old self).has(id) and not @has(id) }
  claim every id: SquareId {
    if @has(id) { (old self).has(id) }
  }

  claim every later in 0..result.size {
    every earlier in 0..later { result[earlier] != result[later] }
  }

  if count == 0 or not project.roster.is_qualified(volunteer) { return [] }

  var dealt = List<SquareId>()
  var nearest = Heap.of(@distances(project, volunteer), (a, b) => a < b)
  edit tally = @tally else return []
  while dealt.size < count and nearest.pop((a, b) => a < b) is some((_, position)) {
    invariant every id: SquareId {
      if @has(id) { (old self).has(id) }
    }

    id = @waiting[position] else panic("each position comes up once")
    some(:approved(approval)) = project.square(id)?.status else panic("a waiting square is trusted")
    if not tally.is_due(project.roster, approval.reviewer) {
      @waiting[position] = none
    } else if project.refusal(:confirmed(id, volunteer)) is none {
      @waiting[position] = none
      tally.add_confirmed(approval.reviewer, id.quarters.size)
      dealt.push(id)
    }
  }

  dealt
}

// Pairs each waiting square's distance from the volunteer's last one with its position.
fn Rechecks.distances(self, project: Project, volunteer: Volunteer) -> List<(Int, Size)> {
  last_cell = project.last_worked.get(volunteer)
  var found = List<(Int, Size)>()
  for position, entry in @waiting {
    id = entry else continue
    found.push((id.cell.distance_from(last_cell), position))
  }

  found
}

// The rest are the terms that the claims use.

pub spec fn Rechecks.has(self, id: SquareId) -> Bool { @waiting.has(id) }

pub spec fn Rechecks.are_wanted(self, project: Project) -> Bool {
  every id: SquareId {
    if @has(id) { has_due_approver(project, id) }
  }
}

// This is before anything is dealt. Any specks that are small enough give the same answer.
pub spec fn has_due_approver(project: Project, id: SquareId) -> Bool {
  opaque
  some(:approved(approval)) = project.square(id)?.status else return false
  any depth: Size {
    confirmed = approved_area(project, approval.reviewer, :confirmed, depth)
    trusted = approved_area(project, approval.reviewer, :trusted, depth)
    is_split_at_most(project, depth)
      and needs_more(project.roster, approval.reviewer, confirmed, trusted)
  }
}
