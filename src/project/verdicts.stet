// Approving, confirming and rejecting: what each does to the squares, and to people's standing.
part of project

fn Project.approve(edit self, id: SquareId, reviewer: Volunteer) {
  proved require @refusal(:approved(id, reviewer)) is none
  claim scores_approval(old self, id, reviewer, self)
  claim @has_same_imagery(old self)
  claim @is_approved_by(id, reviewer) and @square(id)?.mappers == (old self).square(id)?.mappers
  claim @square(id) is some(now) and now.confirmation is none
  claim every other: SquareId { other == id or @square(other) == (old self).square(other) }

  before = @square(id) else panic("a square that's under review is current")
  mapper = before.author() else panic("a square that's under review has an author")
  piece = before.piece_of(mapper) else panic("its author mapped it")
  @last_approval_number += 1
  approval = Approval { number: @last_approval_number, reviewer, mapper }
  @cells[id.cell].change(id.quarters, square => square.approve(approval))
  @roster.add_approval(approval, piece)
  @last_worked[reviewer] = id.cell
}

fn Project.confirm(edit self, id: SquareId, reviewer: Volunteer) {
  proved require @refusal(:confirmed(id, reviewer)) is none
  claim scores_confirmation(old self, id, reviewer, self)
  claim @has_same_imagery(old self)
  claim @is_confirmed_by(id, reviewer)
  claim @square(id)?.status == (old self).square(id)?.status
  claim @square(id)?.mappers == (old self).square(id)?.mappers
  claim every other: SquareId { other == id or @square(other) == (old self).square(other) }

  mapper = @square(id)?.author() else panic("a trusted square has an author")
  @last_approval_number += 1
  confirmation = Approval { number: @last_approval_number, reviewer, mapper }
  @cells[id.cell].change(id.quarters, square => square.confirm(confirmation))
  @roster.add_confirmation(reviewer)
  @last_worked[reviewer] = id.cell
}

fn Project.reject(edit self, id: SquareId, reviewer: Volunteer) {
  // A rejection only ever takes trust away.
  claim every other: SquareId {
    if @square(other) is some(now) {
      (old self).square(other) is some(was)
        and now.mappers == was.mappers
        and (now.status == was.status
          or (is_traced(was) and now.status is :mapped(_) | :rejected(_)))
        and (now.confirmation is none or now == was)
    }
  }

  claim every other: SquareId {
    if other != id and (old self).square(other) is some(was) {
      @square(other) is some(now)
        and (now.status == was.status or is_reopened(old self, other, self))
        and keeps_confirmation(was, now, (old self).roster, @roster)
    }
  }

  claim carries_out_demotions(old self, self)
  claim scores_rejection(old self, id, reviewer, self)
  claim @has_same_imagery(old self)

  before = @square(id) else panic("a square that's under review is current")
  status = before.status
  confirmation = before.confirmation
  @send_back(id)
  @last_worked[reviewer] = id.cell

  if status is :approved(approval) { @overturn(approval, reviewer) }
  if confirmation is some(approval) { @overturn(approval, reviewer) }
}

fn Project.send_back(edit self, id: SquareId) {
  claim (old self).square(id) is some(was)
    and was.author() is some(author)
    and @square(id) is some(now)
    and now.status == :rejected(author)
    and now.mappers == was.mappers
    and @roster.follows_rejection((old self).roster, author)
  claim every other: SquareId { other == id or @square(other) == (old self).square(other) }
  claim every each: Volunteer { @roster.demotions(each) == (old self).roster.demotions(each) }
  claim @has_same_imagery(old self)

  mapper = @square(id)?.author() else panic("a square that's under review has an author")
  @cells[id.cell].change(id.quarters, square => square.reject())
  @roster.add_rejection(mapper)
}

fn Project.overturn(edit self, approval: Approval, challenger: Volunteer) {
  spec is_demotion = (old self).roster.would_demote(approval, challenger)
  claim @roster.follows_overturn((old self).roster, approval, challenger)
  claim @has_same_imagery(old self)
  claim carries_out_demotions(old self, self)
  claim every volunteer: Volunteer {
    if @roster.is_qualified(volunteer) { (old self).roster.is_qualified(volunteer) }
  }

  claim every id: SquareId {
    @square(id) == (old self).square(id)
      .map(was => if is_demotion { was.reopened(approval.reviewer) } else { was })
  }

  claim if is_demotion { not @roster.is_qualified(approval.reviewer) }
  claim every volunteer: Volunteer {
    @roster.demotions(volunteer)
      == (old self).roster.demotions(volunteer)
        + if is_demotion and volunteer == approval.reviewer { 1 } else { 0 }
  }

  if @roster.overturn(approval, challenger) { @reopen(approval.reviewer) }
}

fn Project.reopen(edit self, reviewer: Volunteer) {
  claim every id: SquareId {
    @square(id) == (old self).square(id).map(was => was.reopened(reviewer))
  }

  for _, edit tiling in @cells {
    invariant every id: SquareId {
      @square(id) == (old self).square(id)
        .map(was => if _rest.has(id.cell) { was } else { was.reopened(reviewer) })
    }

    tiling.reopen(reviewer)
  }
}

// The rest are the terms that the claims use.

spec fn Project.is_approved_by(self, id: SquareId, reviewer: Volunteer) -> Bool {
  @square(id) is some(square)
    and square.status is :approved(approval)
    and approval.reviewer == reviewer
}

spec fn Project.is_confirmed_by(self, id: SquareId, reviewer: Volunteer) -> Bool {
  @square(id) is some(square)
    and square.confirmation is some(confirmation)
    and confirmation.reviewer == reviewer
}

// Whether the square's reviewer was demoted, and it's waiting for another review of the same work.
spec fn is_reopened(before: Project, id: SquareId, after: Project) -> Bool {
  before.square(id)?.status is some(:approved(approval))
    and after.roster.demotions(approval.reviewer) > before.roster.demotions(approval.reviewer)
    and after.square(id)?.status == :mapped(approval.mapper)
}

// A confirmation lasts as long as its approval does, unless its own reviewer is demoted.
spec fn keeps_confirmation(was: Square, now: Square, before: Roster, after: Roster) -> Bool {
  confirmation = was.confirmation else return true
  now.confirmation == was.confirmation
    or now.status is not :approved(_)
    or after.demotions(confirmation.reviewer) > before.demotions(confirmation.reviewer)
}

// A demotion leaves the reviewer with no standing, no approvals and no confirmations.
spec fn carries_out_demotions(before: Project, after: Project) -> Bool {
  every reviewer: Volunteer {
    if after.roster.demotions(reviewer) != before.roster.demotions(reviewer) {
      not after.roster.is_qualified(reviewer)
        and every id: SquareId { not after.is_approved_by(id, reviewer) }
        and every id: SquareId { not after.is_confirmed_by(id, reviewer) }
    }
  }
}

// Standing changes only by a verdict, which counts for whoever mapped that square last.
spec fn keeps_score(before: Project, event: Event, after: Project) -> Bool {
  match event {
    :approved(id, reviewer) => scores_approval(before, id, reviewer, after)
    :confirmed(id, reviewer) => scores_confirmation(before, id, reviewer, after)
    :rejected(id, reviewer) => scores_rejection(before, id, reviewer, after)
    :mapped(_, _) | :split(_) | :reset(_) | :imagery(_, _) => {
      after.roster.has_same_records(before.roster)
        and after.last_approval_number == before.last_approval_number
    }
  }
}

spec fn scores_approval(
  before: Project,
  id: SquareId,
  reviewer: Volunteer,
  after: Project,
) -> Bool {
  opaque
  some(:mapped(mapper)) = before.square(id)?.status else return false
  piece = before.piece_at(id, mapper) else return false
  approval = Approval { number: after.last_approval_number, reviewer, mapper }
  after.last_approval_number == before.last_approval_number + 1
    and after.square(id)?.status == :approved(approval)
    and after.roster.follows_approval(before.roster, approval, piece)
    and before.roster.record_of(mapper).credit(approval.number) is none
}

// It has a number of its own, and counts as an approval for its reviewer alone.
spec fn scores_confirmation(
  before: Project,
  id: SquareId,
  reviewer: Volunteer,
  after: Project,
) -> Bool {
  opaque
  after.last_approval_number == before.last_approval_number + 1
    and after.square(id)?.confirmation?.number == after.last_approval_number
    and after.roster.follows_confirmation(before.roster, reviewer)
}

// Rejecting an approved square counts as a rejection, and then as an overturn. If it was
// confirmed, that's a second overturn.
spec fn scores_rejection(
  before: Project,
  id: SquareId,
  reviewer: Volunteer,
  after: Project,
) -> Bool {
  opaque
  some(:rejected(mapper)) = after.square(id)?.status else return false
  after.last_approval_number == before.last_approval_number and match before.square(id)?.status {
    some(:mapped(author)) =>
      author == mapper and after.roster.follows_rejection(before.roster, mapper)
    some(:approved(approval)) => approval.mapper == mapper and any between: Roster {
      between.follows_rejection(before.roster, mapper)
        and if before.square(id)?.confirmation is some(confirmation) {
          any later: Roster {
            later.follows_overturn(between, approval, reviewer)
              and after.roster.follows_overturn(later, confirmation, reviewer)
          }
        } else {
          after.roster.follows_overturn(between, approval, reviewer)
        }
    }
    else => false
  }
}
