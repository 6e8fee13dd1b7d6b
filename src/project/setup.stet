// How a project starts: the coordinator's setup, and the limit on its area.
part of project

// What the coordinator decides before any work is done.
pub data Setup {
  // The project area is every cell of these blocks, which may overlap.
  area: List<Block>,
  imagery_taken: Moment,
  first_reviewers: List<Volunteer>,
  rules: Rules,
} where not area.is_empty(), "the area can't be empty"

pub Setup is Json

const max_cells = 1_000_000  // The owner set this limit, and BadSetup's message repeats it.

pub table BadSetup | message: Str {
  future_imagery   | "imagery_taken is in the future"
  too_many_cells   | "the area's blocks add up to more than 1,000,000 cells"
}

// Takes the present time from its caller. It may fail with a BadSetup.
pub fn Project.new(setup: Setup, present: Moment) -> Project {
  claim fails == (setup.imagery_taken > present or cells_named(setup.area) > 1_000_000)
  claim if succeeds { result.present == present and result.has_no_future_imagery() }
  claim if succeeds {
    every cell: Cell {
      result.cells.has(cell) == setup.area.any(block => block.has(cell))
    }
  }

  claim every id: SquareId {
    if succeeds and result.square(id) is some(square) {
      square.status is :unmapped and square.mappers.is_empty()
    }
  }

  claim if succeeds {
    every id: SquareId {
      every date: Moment {
        result.has_imagery(id, date) == (result.cells.has(id.cell) and date <= setup.imagery_taken)
      }
    }
  }

  claim if succeeds { result.roster.rules == setup.rules }
  claim if succeeds {
    every volunteer: Volunteer {
      is_appointed = setup.first_reviewers.has(volunteer)
      result.roster.is_qualified(volunteer) == is_appointed
        and result.roster.record_of(volunteer) == Record { is_appointed }
        and result.pieces_of(volunteer) == 0
    }
  }

  if setup.imagery_taken > present { fail BadSetup.future_imagery }
  if not is_within_limit(setup.area) { fail BadSetup.too_many_cells }

  var cells = Map<Cell, Tiling>()
  fresh = Tiling.new(setup.imagery_taken)
  for at, block in setup.area {
    // Without this and the next, the proof of the area is slow, and a small edit can lose it.
    invariant every cell: Cell {
      cells.has(cell) == setup.area[..at].any(each => each.has(cell))
    }

    invariant every _, tiling in cells { identical(tiling, fresh) }

    spec earlier = cells
    added = block.cells()
    for done, cell in added {
      // It has the earlier blocks, and this one so far.
      invariant every other: Cell {
        cells.has(other) == (earlier.has(other) or added[..done].has(other))
      }

      invariant every _, tiling in cells { identical(tiling, fresh) }

      cells[cell] = fresh
    }
  }

  // No ground is in anyone's piece yet.
  prove every _, tiling in cells {
    every _, square in tiling.squares { square.mappers.is_empty() }
  }

  // This shows that there's at least one cell.
  prove setup.area[0].has(setup.area[0].first) and cells.has(setup.area[0].first)
  Project { cells, roster: Roster.new(setup.rules, setup.first_reviewers), present }
}

// It lists no cells, so even a vast block is refused at once.
fn is_within_limit(area: [Block]) -> Bool {
  claim result == (cells_named(area) <= max_cells)

  var room: Size = max_cells
  for block in area {
    if not block.has_at_most(room) { return false }
    room -= block.width() * block.height()
  }

  true
}

// The rest are the terms that the claims use.

// A cell counts once for each block that has it.
spec fn cells_named(blocks: [Block]) -> Int {
  blocks.sum(block => {
    (block.last.column - block.first.column + 1) * (block.last.row - block.first.row + 1)
  })
}
