// Mapping and resetting: whose tracing is on a square, and which piece of their work it's in.
part of project

fn Project.map(edit self, ground: SquareId, mapper: Volunteer) {
  proved require @refusal(:mapped(ground, mapper)) is none
  claim counts_pieces(old self, ground, mapper, self)
  claim @has_same_imagery(old self)
  claim @roster.has_same_records((old self).roster)
  claim every id: SquareId {
    if (old self).square(id) is some(was) and is_within(id, ground) {
      @square(id) is some(now) and is_mapped_from(now, was, mapper, (old self).pieces_of(mapper))
    } else {
      @square(id) == (old self).square(id)
    }
  }

  new_piece = @pieces_of(mapper)
  prove every quarters, square in @cells[ground.cell].squares {
    @square(SquareId { cell: ground.cell, quarters }) == square
  }

  is_new = @cells[ground.cell].map(ground.quarters, mapper, new_piece)
  prove is_new == (old self).has_new_ground(mapper, ground)
  if is_new { @pieces[mapper] = new_piece + 1 }
  @roster.enroll(mapper)
  @last_worked[mapper] = ground.cell
}

fn Project.reset(edit self, id: SquareId) {
  proved require @refusal(:reset(id)) is none
  claim follows_reset(old self, id, self)

  @cells[id.cell].change(id.quarters, square => square.reset())
}

// The rest are the terms that the claims use.

// Whether every current square on this ground has the volunteer as one of its mappers.
spec fn Project.is_mapper_of_all(self, volunteer: Volunteer, ground: SquareId) -> Bool {
  every id: SquareId {
    if overlap(id, ground) and @square(id) is some(square) { square.has_mapper(volunteer) }
  }
}

spec fn counts_pieces(
  before: Project,
  ground: SquareId,
  mapper: Volunteer,
  after: Project,
) -> Bool {
  every volunteer: Volunteer {
    is_new = volunteer == mapper and before.has_new_ground(mapper, ground)
    after.pieces_of(volunteer) == before.pieces_of(volunteer) + if is_new { 1 } else { 0 }
  }
}

spec fn Project.has_new_ground(self, volunteer: Volunteer, ground: SquareId) -> Bool {
  opaque
  any id: SquareId {
    is_within(id, ground) and @square(id) is some(square) and not square.has_mapper(volunteer)
  }
}

spec fn Project.piece_at(self, id: SquareId, volunteer: Volunteer) -> Piece? {
  (try @square_at(id.cell, id.quarters)).piece_of(volunteer)
}

// The other squares, the imagery's dates, and everyone's record and last square are as they were.
spec fn follows_reset(before: Project, id: SquareId, after: Project) -> Bool {
  before.square(id) is some(was)
    and after.square(id) is some(now)
    and now.is_reset_from(was)
    and after.has_same_imagery(before)
    and identical(after, Project { ..before, cells: after.cells })
    and every other: SquareId { other == id or after.square(other) == before.square(other) }
}
