// The list of a project's current squares.
part of project

// Lists the current squares row by row, and within a cell in the order of their quarters.
pub fn Project.squares(self) -> List<(SquareId, read Square)> {
  claim every entry in result { @square(entry.0) == entry.1 }
  claim every id: SquareId {
    if @square(id) is not none { is_listed(result, id) }
  }

  claim has_no_repeats(result)

  var squares = List<(SquareId, read Square)>()
  for cell, tiling in @cells {
    invariant every entry in squares { not _rest.has(entry.0.cell) }
    invariant every id: SquareId {
      if @square(id) is not none and not _rest.has(id.cell) { is_listed(squares, id) }
    }

    invariant has_no_repeats(squares)

    spec earlier = squares
    for quarters, square in tiling.squares {
      invariant every entry in squares {
        is_listed(earlier, entry.0) or (entry.0.cell == cell and not _rest.has(entry.0.quarters))
      }

      invariant every entry in earlier { is_listed(squares, entry.0) }
      invariant every id: SquareId {
        if @square(id) is not none and id.cell == cell and not _rest.has(id.quarters) {
          is_listed(squares, id)
        }
      }

      invariant has_no_repeats(squares)

      squares.push((SquareId { cell, quarters }, square))
    }
  }

  squares.sort_by(((id, _)) => (id.cell.row, id.cell.column, id.quarters.map(each => Int(each))))
  squares
}

// The rest are the terms that the claims use.

pub spec fn is_listed(squares: [(SquareId, read Square)], id: SquareId) -> Bool {
  any entry in squares { entry.0 == id }
}

pub spec fn has_no_repeats(squares: [(SquareId, read Square)]) -> Bool {
  every later in 0..squares.size {
    every earlier in 0..later { squares[earlier].0 != squares[later].0 }
  }
}
