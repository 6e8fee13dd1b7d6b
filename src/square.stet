// The life of one square: mapped, reviewed, confirmed, reopened, reset, and outdated by imagery.
import ./volunteer { Volunteer }

// The ground that a volunteer maps for the first time in one line is one piece of their work. Each
// volunteer's pieces are numbered from 0.
pub type Piece = Int where it >= 0

pub data Mapper {
  volunteer: Volunteer,
  piece: Piece,
  is_on_map: Bool = true,  // A reset clears this, until they map the square again.
}

// The quarters of an approved square share its approval, and the number says that it's the same
// one.
pub data Approval { number: Int, reviewer: Volunteer, mapper: Volunteer }

pub type Status =
  | unmapped
  | mapped(Volunteer)  // It's waiting for a review of this volunteer's work.
  | approved(Approval)
  | rejected(Volunteer)  // This volunteer's work has to be done again.
  | outdated             // It was traced from imagery that has since been replaced.

pub type Square {
  pub readonly status: Status,

  // Everyone who has ever mapped it, or a square that it was split from, and which piece of
  // their work it's in. Nothing clears this, so they can never approve it or earn a second piece.
  pub readonly mappers: List<Mapper>,

  // A second reviewer's approval of the same work, which has a number of its own and earns no
  // credit. It's behind a pointer, so that the many squares without one stay small.
  pub readonly confirmation: Frozen<Approval>? = none,
}
  claim if @status is :approved(approval) { not @has_mapper(approval.reviewer) }
  claim if @status is :approved(approval) { @has_mapper(approval.mapper) }
  claim if @status is :mapped(mapper) { @has_mapper(mapper) }
  claim if @status is :unmapped { @mappers.all(mapper => not mapper.is_on_map) }

  // A confirmed square has the word of two different people, neither of whom mapped it.
  claim if @confirmation is some(second) {
    @status is :approved(first)
      and first.reviewer != second.reviewer
      and first.mapper == second.mapper
      and not @has_mapper(second.reviewer)
  }

pub fn Square.new() -> Square { Square { status: :unmapped, mappers: [] } }

pub fn Square.has_mapper(self, volunteer: Volunteer) -> Bool {
  claim result == (@piece_of(volunteer) is not none)

  @mappers.any(mapper => mapper.volunteer == volunteer)
}

// Whether they've mapped it since it was last reset.
pub fn Square.has_tracing_by(self, volunteer: Volunteer) -> Bool {
  @mappers.any(mapper => mapper.volunteer == volunteer and mapper.is_on_map)
}

// Returns none if they never mapped it.
pub fn Square.piece_of(self, volunteer: Volunteer) -> Piece? {
  @mappers.first_where(mapper => mapper.volunteer == volunteer)?.piece
}

// Mapping is a fact, so no status refuses it. If it did, the second of two people who traced a
// square at once would be free to approve it. An approval doesn't cover tracing that came after it.
pub fn Square.map(edit self, mapper: Volunteer, new_piece: Piece) {
  claim every each: Volunteer {
    @piece_of(each)
        == ((old self).piece_of(each) else if each == mapper { new_piece } else { none })
      and @has_tracing_by(each) == (each == mapper or (old self).has_tracing_by(each))
  }

  // Someone who comes back after a reset goes last, like a newcomer, but keeps their piece.
  if not @has_tracing_by(mapper) {
    piece = @piece_of(mapper) else new_piece
    @mappers.retain(each => each.volunteer != mapper)
    @mappers.push(Mapper { volunteer: mapper, piece })
  }

  @status = :mapped(mapper)
  @confirmation = none
}

pub fn Square.approve(edit self, approval: Approval) {
  proved require @status == :mapped(approval.mapper) and not @has_mapper(approval.reviewer)

  @status = :approved(approval)
}

pub fn Square.confirm(edit self, confirmation: Approval) {
  proved require @status is :approved(approval)
    and approval.reviewer != confirmation.reviewer
    and approval.mapper == confirmation.mapper
    and not @has_mapper(confirmation.reviewer)

  @confirmation = Frozen.of(confirmation)
}

// Returns whose work a reviewer would be judging, or none if there's nothing to judge.
pub fn Square.author(self) -> Volunteer? {
  match @status {
    :mapped(mapper) => mapper
    :approved(approval) => approval.mapper
    :unmapped | :rejected(_) | :outdated => none
  }
}

pub fn Square.reject(edit self) {
  mapper = @author() else panic("only work that's been mapped is rejected")
  @status = :rejected(mapper)
  @confirmation = none
}

// Sends the square back for review, if it's this reviewer who approved it. If they only confirmed
// it, it stays trusted.
pub fn Square.reopen(edit self, reviewer: Volunteer) {
  if @status is :approved(approval) and approval.reviewer == reviewer {
    @status = :mapped(approval.mapper)
    @confirmation = none
  } else if @confirmation is some(confirmation) and confirmation.reviewer == reviewer {
    @confirmation = none
  }
}

pub fn Square.outdate(edit self) {
  if @status is not :unmapped { @status = :outdated }
  @confirmation = none
}

// None of its tracing is on the map after all.
pub fn Square.reset(edit self) {
  claim @is_reset_from(old self)

  @status = :unmapped
  @confirmation = none
  for edit mapper in @mappers { mapper.is_on_map = false }
}

// What `reopen` and `outdate` leave, for claims about many squares at once.
pub spec fn Square.reopened(self, reviewer: Volunteer) -> Square {
  if @status is :approved(approval) and approval.reviewer == reviewer {
    Square { ..self, status: :mapped(approval.mapper), confirmation: none }
  } else if @confirmation?.reviewer == reviewer {
    Square { ..self, confirmation: none }
  } else {
    self
  }
}

pub spec fn Square.outdated(self) -> Square {
  if @status is :unmapped { self } else { Square { ..self, status: :outdated, confirmation: none } }
}

// Nobody's work is left on it, and its ground is still in each mapper's piece.
pub spec fn Square.is_reset_from(self, was: Square) -> Bool {
  @status is :unmapped
    and @confirmation is none
    and (was.status is not :unmapped or self == was)
    and every each: Volunteer {
      not @has_tracing_by(each) and @piece_of(each) == was.piece_of(each)
    }
}
