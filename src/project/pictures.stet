// New imagery: which ground a picture shows, and whether it's newer there.
part of project

// Every spot of this ground has pictures from this time or later. It needn't be a current square.
pub fn Project.imagery_of(self, id: SquareId) -> Moment? {
  claim every date: Moment {
    @has_imagery(id, date) == (result is some(taken) and date <= taken)
  }

  (try @cells.get(id.cell)).imagery.date_of(id.quarters)
}

// A mistyped year would make all the real imagery after it look old, and keep stale approvals.
pub fn Project.is_future(self, taken: Moment) -> Bool { taken > @present }

fn Project.touches(self, region: Region) -> Bool {
  match region {
    :square(id) => @cells.has(id.cell)
    :block(block) => not @cells_in(block).is_empty()
  }
}

fn Project.picture_is_newer_anywhere(self, region: Region, taken: Moment) -> Bool {
  claim result == @has_ground_older_than(region, taken)

  match region {
    :square(id) => @ground_is_older_than(id, taken)
    :block(block) => @cells_in(block).any(cell => @ground_is_older_than(SquareId { cell }, taken))
  }
}

// Ground is as old as its oldest spot, so one date answers for all of its parts.
fn Project.ground_is_older_than(self, id: SquareId, taken: Moment) -> Bool {
  claim result == (@cells.has(id.cell) and not @has_imagery(id, taken))

  @imagery_of(id) is some(date) and date < taken
}

// Either the block or the area may be far larger than the other, so this searches the smaller.
fn Project.cells_in(self, block: Block) -> List<Cell> {
  claim every cell: Cell { result.has(cell) == (@cells.has(cell) and block.has(cell)) }

  if block.has_at_most(@cells.size) {
    block.cells().filter(cell => @cells.has(cell))
  } else {
    @cells.keys().filter(cell => block.has(cell))
  }
}

fn Project.cover_block(edit self, block: Block, taken: Moment) {
  claim every id: SquareId { @follows_cover(old self, id, taken, block.has(id.cell)) }

  shown = @cells_in(block)
  for at, cell in shown {
    invariant every id: SquareId {
      @follows_cover(old self, id, taken, shown[..at].has(id.cell))
    }

    @cells[cell].add_imagery([], taken)
  }
}

// The rest are the terms that the claims use.

// Whether all of this ground has pictures from that date or later.
spec fn Project.has_imagery(self, id: SquareId, date: Moment) -> Bool {
  @cells.get(id.cell) is some(tiling) and tiling.imagery.covers(id.quarters, date)
}

spec fn Project.has_same_imagery(self, before: Project) -> Bool {
  every id: SquareId {
    every date: Moment { @has_imagery(id, date) == before.has_imagery(id, date) }
  }
}

spec fn Project.has_no_future_imagery(self) -> Bool {
  every id: SquareId {
    every date: Moment {
      if @has_imagery(id, date) { date <= @present }
    }
  }
}

// Whether a picture shows some of this square, and is newer there than the pictures so far.
spec fn Project.picture_is_newer_on(self, region: Region, taken: Moment, id: SquareId) -> Bool {
  (covers(region, id) and not @has_imagery(id, taken))
    or (region is :square(part) and is_within(part, id) and not @has_imagery(part, taken))
}

// Whether some ground of the area, however small, is in this region and has only older pictures.
spec fn Project.has_ground_older_than(self, region: Region, taken: Moment) -> Bool {
  opaque
  any id: SquareId {
    @cells.has(id.cell) and covers(region, id) and not @has_imagery(id, taken)
  }
}

// What a picture of whole cells leaves of this ground, which it may or may not show.
spec fn Project.follows_cover(
  self,
  before: Project,
  id: SquareId,
  taken: Moment,
  is_shown: Bool,
) -> Bool {
  is_outdated = is_shown and not before.has_imagery(id, taken)
  @square(id) == before.square(id).map(was => if is_outdated { was.outdated() } else { was })
    and every date: Moment {
      @has_imagery(id, date)
        == (before.has_imagery(id, date)
          or (is_shown and before.cells.has(id.cell) and date <= taken))
    }
}

spec fn covers(region: Region, id: SquareId) -> Bool {
  match region {
    :square(outer) => is_within(id, outer)
    :block(block) => block.has(id.cell)
  }
}

spec fn shares_ground(region: Region, id: SquareId) -> Bool {
  covers(region, id) or (region is :square(part) and is_within(part, id))
}
