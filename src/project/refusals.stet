// Why an event is refused. All of that is decided here, before anything changes.
part of project

pub table Refusal   | message: Str {
  outside_area      | "that's outside the project area"
  no_such_square    | "no split has made that square"
  already_split     | "that square has been split"
  not_qualified     | "they aren't qualified to review"
  own_work          | "they mapped that square, or one that it was split from"
  nothing_to_judge  | "that square has to be mapped first"
  already_approved  | "that square is already approved"
  not_approved      | "that square has to be approved first"
  own_approval      | "they gave that square's approval"
  already_confirmed | "that square is already confirmed"
  future_imagery    | "that time is in the future"
  old_imagery       | "that imagery is no newer than what came before"
}

// Says why `apply` would refuse this event, or returns none if it would accept it.
pub fn Project.refusal(self, event: Event) -> Refusal? {
  match event {
    :mapped(id, _) => if @why_not_current(id) is some(why) and why != :already_split {
      why
    } else {
      none
    }
    :split(id) | :reset(id) => @why_not_current(id)
    :approved(id, reviewer) => @verdict_refusal(:approve, id, reviewer)
    :confirmed(id, reviewer) => @verdict_refusal(:confirm, id, reviewer)
    :rejected(id, reviewer) => @verdict_refusal(:reject, id, reviewer)
    :imagery(_, taken) if @is_future(taken) => :future_imagery
    :imagery(region, _) if not @touches(region) => :outside_area
    :imagery(region, taken) => if @picture_is_newer_anywhere(region, taken) {
      none
    } else {
      :old_imagery
    }
  }
}

fn Project.why_not_current(self, id: SquareId) -> Refusal? {
  tiling = @cells.get(id.cell) else return :outside_area
  if tiling.squares.has(id.quarters) { return none }
  if tiling.has_existed(id.quarters) { :already_split } else { :no_such_square }
}

type Verdict = approve | confirm | reject

// If several reasons apply, the first is given: the place, then what bars this person from every
// verdict, then the square's state, and last what bars them just from approving or confirming.
fn Project.verdict_refusal(self, verdict: Verdict, id: SquareId, reviewer: Volunteer) -> Refusal? {
  square = @square(id) else return @why_not_current(id)

  // A mapper can't even reject their own square, since that could demote its reviewer.
  if square.has_tracing_by(reviewer) { return :own_work }
  if not @roster.is_qualified(reviewer) { return :not_qualified }
  if state_refusal(verdict, square, reviewer) is some(why) { return why }

  // Their tracing was reset, so they may reject. They still can't vouch, since it may come back.
  if verdict is not :reject and square.has_mapper(reviewer) { :own_work } else { none }
}

fn state_refusal(verdict: Verdict, square: Square, reviewer: Volunteer) -> Refusal? {
  match square.status {
    :unmapped | :rejected(_) | :outdated => :nothing_to_judge
    :mapped(_) => if verdict is :confirm { :not_approved } else { none }
    :approved(approval) => match verdict {
      :approve => :already_approved
      :confirm if approval.reviewer == reviewer => :own_approval
      :confirm if square.confirmation is not none => :already_confirmed
      :confirm | :reject => none
    }
  }
}
