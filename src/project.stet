// The library's entry: a project, which folds a log of events into squares and standing.
//
// This file has the state, and the claims of `apply`, which are the rules. Its parts in project/
// start a project, decide refusals, carry out each kind of event and list the squares.
import json { Json }
import ./credits { at_most_one_for_each_piece }
import ./grid { Block, Cell, Quarter, Region, SquareId }
import ./square { Approval, Piece, Square }
import ./standing { Record, Roster, Rules }
import ./tiling { Tiling, is_mapped_from }
import ./volunteer { Volunteer }

part project/setup, project/refusals, project/listing
part project/mapping, project/verdicts, project/pictures

pub type Event =
  | mapped(SquareId, Volunteer)
  | split(SquareId)
  | reset(SquareId)
  | approved(SquareId, Volunteer)
  | confirmed(SquareId, Volunteer)
  | rejected(SquareId, Volunteer)
  | imagery(Region, Moment)

pub type Project {
  pub readonly cells: Map<Cell, Tiling>,
  pub readonly roster: Roster,
  pub readonly present: Moment,  // The time that the caller gave last.
  pub readonly last_worked: Map<Volunteer, Cell> = Map(),
  pieces: Map<Volunteer, Size> = Map(),  // Unlike a record, these counts outlast a demotion.
  last_approval_number: Size = 0,        // Confirmations are numbered in the same series.
}
  claim not @cells.is_empty()

  // The area never changes, and Tiling's claims say that each of its cells is covered exactly once.
  claim every method {
    every cell: Cell { @cells.has(cell) == (old self).cells.has(cell) }
  }

  // The next approval's number is new, so it can't replace an earlier credit.
  claim every volunteer: Volunteer {
    every number: Int {
      if @roster.record_of(volunteer).credit(number) is not none { number <= @last_approval_number }
    }
  }

  // Each volunteer's ground and credits are in pieces that they've made, so the next number is new.
  claim every volunteer: Volunteer {
    every id: SquareId {
      if @piece_at(id, volunteer) is some(piece) { piece < (@pieces.get(volunteer) else 0) }
    }
  }

  claim every volunteer: Volunteer {
    every number: Int {
      if @roster.record_of(volunteer).credit(number) is some(credit) {
        credit.piece < @pieces_of(volunteer)
      }
    }
  }

// However their squares are split or mapped again, nobody has more approved than they have pieces.
pub proof fn approved_is_at_most_pieces(project: Project, volunteer: Volunteer) {
  spec credits = project.roster.record_of(volunteer).credits
  claim credits.approved_pieces() <= project.pieces_of(volunteer)

  at_most_one_for_each_piece(credits, project.pieces_of(volunteer))
}

// The library reads no clock, so a caller that keeps running gives the time again as it goes on.
// An earlier time is taken too, since it may correct a wrong one.
pub fn Project.set_present(edit self, present: Moment) {
  claim identical(self, Project { ..old self, present })

  @present = present
}

// Returns none unless it's a current square.
pub fn Project.square(self, id: SquareId) -> read Square? {
  (try @cells.get(id.cell)).squares.get(id.quarters)
}

// Counts the pieces of a volunteer's work, whether or not they've been approved.
pub fn Project.pieces_of(self, volunteer: Volunteer) -> Size { @pieces.get(volunteer) else 0 }

// Takes the next event of the log, or fails with a Refusal.
pub fn Project.apply(edit self, event: Event) {
  spec before = old self

  // --- Refusals ---

  claim fails == (before.refusal(event) is not none)
  claim if fails { identical(self, before) }

  // --- Mapping ---

  // A current square can always be mapped, which bars its mapper from that ground for good.
  claim if event is :mapped(id, _) and before.square(id) is not none { succeeds }
  claim if succeeds and event is :mapped(id, mapper) { @is_mapper_of_all(mapper, id) }
  claim every volunteer: Volunteer {
    every id: SquareId {
      if before.is_mapper_of_all(volunteer, id) { @is_mapper_of_all(volunteer, id) }
    }
  }

  // No approval covers tracing that came after it, and nobody is barred by someone else's work.
  claim every id: SquareId {
    if event is :mapped(ground, mapper) and is_within(id, ground) and @square(id) is some(now) {
      now.status == :mapped(mapper)
    }
  }

  claim every id: SquareId {
    every volunteer: Volunteer {
      if @square(id) is some(now) and now.has_mapper(volunteer) {
        (before.square_or_parent(id) is some(was) and was.has_mapper(volunteer))
          or (event is :mapped(ground, mapper) and mapper == volunteer and is_within(id, ground))
      }
    }
  }

  // Someone's tracing is on a square from when they map it until it's reset.
  claim every id: SquareId {
    every volunteer: Volunteer {
      if succeeds and @square(id) is some(now) and before.square_or_parent(id) is some(was) {
        now.has_tracing_by(volunteer)
          == ((was.has_tracing_by(volunteer) and event != :reset(id))
            or (event is :mapped(ground, mapper) and mapper == volunteer and is_within(id, ground)))
      }
    }
  }

  // --- Pieces of work ---

  // A line makes one piece if any of its ground is new to its mapper, and nothing else makes one.
  claim if succeeds and event is :mapped(ground, mapper) {
    counts_pieces(before, ground, mapper, self)
  } else {
    identical(@pieces, before.pieces)
  }

  // That piece is all the new ground. Other ground stays in its piece, whatever happens to it.
  claim every id: SquareId {
    every volunteer: Volunteer {
      if @piece_at(id, volunteer) is some(piece) {
        before.square_or_parent(id) is some(was)
          and piece == (was.piece_of(volunteer) else before.pieces_of(volunteer))
      }
    }
  }

  // --- Approvals and rejections ---

  // A square that's waiting is approved by any qualified reviewer who isn't barred, and nobody
  // else.
  claim if event is :approved(id, reviewer) {
    succeeds
      == (before.square(id) is some(square)
        and square.status is :mapped(_)
        and before.roster.is_qualified(reviewer)
        and not square.has_mapper(reviewer))
  }

  claim if succeeds and event is :approved(id, reviewer) { @is_approved_by(id, reviewer) }

  // The same people may reject it, even once it's approved. So may those whose tracing was reset.
  claim if event is :rejected(id, reviewer) {
    succeeds
      == (before.square(id) is some(square)
        and is_traced(square)
        and before.roster.is_qualified(reviewer)
        and not square.has_tracing_by(reviewer))
  }

  // There's no other way to an approval, apart from inheriting it in a split.
  claim every id: SquareId {
    if @square(id) is some(now) and now.status is :approved(approval) {
      (before.square_or_parent(id) is some(was) and was.status == now.status)
        or (succeeds and event == :approved(id, approval.reviewer))
    }
  }

  // No approval is lost without a reason.
  claim every id: SquareId {
    if before.square(id) is some(was) and was.status is :approved(_) {
      @square(id)?.status == was.status
        or ends_work(before, event, id)
        or is_reopened(before, id, self)
    }
  }

  // --- Confirmations ---

  // A trusted square is confirmed once, by any qualified reviewer who had no part in it so far.
  claim if event is :confirmed(id, reviewer) {
    succeeds
      == (before.square(id) is some(square)
        and square.status is :approved(approval)
        and square.confirmation is none
        and before.roster.is_qualified(reviewer)
        and not square.has_mapper(reviewer)
        and approval.reviewer != reviewer)
  }

  claim if succeeds and event is :confirmed(id, reviewer) { @is_confirmed_by(id, reviewer) }

  // There's no other way to a confirmation but a split, and it never passes to another approval.
  claim every id: SquareId {
    if @square(id) is some(now) and now.confirmation is some(confirmation) {
      before.square_or_parent(id) is some(was)
        and was.status == now.status
        and (was.confirmation == now.confirmation
          or (succeeds and event == :confirmed(id, confirmation.reviewer)))
    }
  }

  // No confirmation is lost without a reason.
  claim every id: SquareId {
    if before.square(id) is some(was) and @square(id) is some(now) {
      keeps_confirmation(was, now, before.roster, @roster)
    }
  }

  // --- Splits and resets ---

  // A current square can always be split, and each quarter starts out just like it.
  claim if event is :split(id) and before.square(id) is some(was) {
    @square(id) is none
      and every quarter: Quarter { @square_at(id.cell, id.quarters + [quarter]) == was }
  }

  // Just the current squares can be reset, and a reset touches nothing but its own square.
  claim if event is :reset(id) { succeeds == (before.square(id) is not none) }
  claim if succeeds and event is :reset(id) { follows_reset(before, id, self) }

  // An unmapped square, reset or new, stays so until it's mapped. By the claims above, it then
  // needs an approval of its own.
  claim every id: SquareId {
    if before.square_or_parent(id) is some(was)
        and was.status is :unmapped
        and @square(id) is some(now) {
      now.status is :unmapped or (event is :mapped(ground, _) and is_within(id, ground))
    }
  }

  // --- Imagery ---

  // Newer imagery ends the work on every square that it touches, and only mapping brings it back.
  claim every id: SquareId {
    if event is :imagery(region, taken)
        and taken <= before.present
        and before.square(id) is not none
        and before.picture_is_newer_on(region, taken, id) {
      @square(id) is some(now) and not is_traced(now)
    }
  }

  claim every id: SquareId {
    if @square(id) is some(now) and is_traced(now) {
      (before.square_or_parent(id) is some(was) and is_traced(was))
        or (event is :mapped(mapped, _) and is_within(id, mapped))
    }
  }

  // No picture is forgotten, so nothing old is taken for newer.
  claim every id: SquareId {
    every date: Moment {
      if before.has_imagery(id, date)
          or (event is :imagery(region, taken)
            and before.cells.has(id.cell)
            and covers(region, id)
            and date <= taken <= before.present) {
        @has_imagery(id, date)
      }
    }
  }

  // A date only comes from pictures of that ground, so nothing newer is taken for old. Ground
  // that's shown in part is as old as its oldest quarter, by Tiling's claims.
  claim every id: SquareId {
    every date: Moment {
      if @has_imagery(id, date) and not before.has_imagery(id, date) {
        event is :imagery(region, taken)
          and if covers(region, id) { date <= taken } else { shares_ground(region, id) }
      }
    }
  }

  // Imagery is accepted exactly if it's newer on some spot of the area, and isn't from the future.
  claim if event is :imagery(region, taken) {
    succeeds == (taken <= before.present and before.has_ground_older_than(region, taken))
  }

  // No picture is lost in silence: one that's accepted brings some ground up to its date.
  claim if succeeds and event is :imagery(_, taken) {
    any id: SquareId {
      @has_imagery(id, taken) and not before.has_imagery(id, taken)
    }
  }

  // No ground gets a date from the future, which would make real pictures look old.
  claim @present == before.present
  claim if before.has_no_future_imagery() { @has_no_future_imagery() }

  // --- Standing ---

  // A demotion takes full effect, and counts change just as the verdict calls for.
  claim carries_out_demotions(before, self)
  claim if succeeds { keeps_score(before, event, self) }

  // Nobody can promote themselves, or be promoted by someone who isn't qualified.
  claim every volunteer: Volunteer {
    if @roster.is_qualified(volunteer) and not before.roster.is_qualified(volunteer) {
      event is :approved(id, reviewer)
        and reviewer != volunteer
        and before.roster.is_qualified(reviewer)
        and before.square(id)?.status == :mapped(volunteer)
    }
  }

  // Nobody is demoted unless someone else who is qualified rejects a square that they approved or
  // confirmed.
  claim every volunteer: Volunteer {
    if @roster.demotions(volunteer) != before.roster.demotions(volunteer) {
      event is :rejected(id, challenger)
        and challenger != volunteer
        and before.roster.is_qualified(challenger)
        and (before.is_approved_by(id, volunteer) or before.is_confirmed_by(id, volunteer))
    }
  }

  // --- The code ---

  if @refusal(event) is some(refusal) { fail refusal }

  match event {
    :mapped(id, mapper) => @map(id, mapper)
    :split(id) => {
      @cells[id.cell].split(id.quarters)
      prove every other: SquareId {
        if @square(other) is some(now) { before.square(other) == now or before.square(id) == now }
      }
    }
    :reset(id) => @reset(id)
    :approved(id, reviewer) => @approve(id, reviewer)
    :confirmed(id, reviewer) => @confirm(id, reviewer)
    :rejected(id, reviewer) => @reject(id, reviewer)
    :imagery(:square(id), taken) => @cells[id.cell].add_imagery(id.quarters, taken)
    :imagery(:block(block), taken) => @cover_block(block, taken)
  }

  // Only mapping puts ground in a piece. Without this, the proof about pieces is slow.
  prove if event is :imagery(_, _) | :approved(_, _) | :confirmed(_, _) | :rejected(_, _) {
    every id: SquareId {
      if @square(id) is some(now) {
        before.square(id) is some(was) and was.mappers == now.mappers
      }
    }
  }
}

// Applies each event in turn, and returns why each was refused, or none if it was accepted.
pub fn Project.replay(edit self, events: [Event]) -> List<Refusal?> {
  claim result.size == events.size

  // Nobody approves ground that they mapped earlier in the log.
  claim every later in 0..events.size {
    every earlier in 0..later {
      if is_self_approval(events[earlier], events[later]) {
        result[earlier] is not none or result[later] is not none
      }
    }
  }

  var refusals = List<Refusal?>()
  for at, event in events {
    invariant refusals.size == at
    invariant every earlier in 0..at {
      if refusals[earlier] is none and events[earlier] is :mapped(id, mapper) {
        @is_mapper_of_all(mapper, id)
      }
    }

    var refusal: Refusal? = none
    @apply(event) catch why { refusal = why }
    refusals.push(refusal)
  }

  refusals
}

// The rest are terms that the claims use. Those about one kind of event are in its part.

spec fn is_within(inner: SquareId, outer: SquareId) -> Bool {
  inner.cell == outer.cell and outer.quarters.is_prefix_of(inner.quarters)
}

spec fn overlap(one: SquareId, other: SquareId) -> Bool {
  is_within(one, other) or is_within(other, one)
}

// Whether the square has work that's trusted, or that an approval could make trusted.
spec fn is_traced(square: Square) -> Bool { square.status is :mapped(_) | :approved(_) }

// Whether the event maps this square again, splits it, resets it, rejects it or outdates it.
spec fn ends_work(before: Project, event: Event, id: SquareId) -> Bool {
  match event {
    :mapped(ground, _) => is_within(id, ground)
    :split(named) | :reset(named) | :rejected(named, _) => named == id
    :approved(_, _) | :confirmed(_, _) => false
    :imagery(region, taken) => before.picture_is_newer_on(region, taken, id)
  }
}

spec fn is_self_approval(earlier: Event, later: Event) -> Bool {
  earlier is :mapped(mapped, mapper)
    and later is :approved(approved, reviewer)
    and mapper == reviewer
    and overlap(mapped, approved)
}

spec fn Project.square_at(self, cell: Cell, quarters: [Quarter]) -> Square? {
  (try @cells.get(cell)).squares.get(quarters)
}

spec fn Project.square_or_parent(self, id: SquareId) -> Square? {
  if @square(id) is some(square) { return square }
  if id.quarters.size == 0 { return none }
  @square(SquareId { cell: id.cell, quarters: id.quarters[..id.quarters.size - 1] })
}
