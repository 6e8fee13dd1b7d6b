// The approvals that one volunteer holds credit for, and the pieces of their work that those count
// for.
import ./square { Piece }
import ./volunteer { Volunteer }

pub data Credit { reviewer: Volunteer, piece: Piece }

// Standing is looked up for every verdict, so each piece's credits are counted as they come and go.
pub type Credits { pub readonly by_approval: Map<Int, Credit>, per_piece: Map<Piece, Size> }
  claim every piece: Piece {
    (@per_piece.get(piece) else 0) == @by_approval.values().count(credit => credit.piece == piece)
  }

  claim every _, count in @per_piece { count > 0 }

pub fn Credits.new() -> Credits { Credits { by_approval: Map(), per_piece: Map() } }

// Counts the pieces that have at least one credit.
pub fn Credits.approved_pieces(self) -> Size {
  claim result == Set.of(@by_approval.values().map(credit => credit.piece)).size
  claim (result == 0) == @by_approval.is_empty()

  // Each list is without repeats, and has all of the other's pieces.
  spec credited = Set.of(@by_approval.values().map(credit => credit.piece)).keys()
  prove every piece: Piece {
    @per_piece.has(piece) == @by_approval.values().any(credit => credit.piece == piece)
  }

  proof pigeonhole(credited, piece => piece, @per_piece.keys())
  proof pigeonhole(@per_piece.keys(), piece => piece, credited)
  @per_piece.size
}

pub fn Credits.add(edit self, approval: Int, credit: Credit) {
  proved require not @by_approval.has(approval)

  @by_approval[approval] = credit
  @per_piece.get_or_insert(credit.piece, 0) += 1
}

// The credit may be gone already, as when a second quarter of an approved square is rejected.
pub fn Credits.take_back(edit self, approval: Int) {
  claim @approved_pieces() <= (old self).approved_pieces()
  claim every other: Int {
    @by_approval.get(other) == if other == approval { none } else { (old @by_approval).get(other) }
  }

  credit = @by_approval.swap_remove(approval) else return
  @per_piece[credit.piece] -= 1
  if @per_piece[credit.piece] == 0 { @per_piece.swap_remove(credit.piece) }
}

pub fn Credits.take_back_from(edit self, reviewer: Volunteer) {
  claim @approved_pieces() <= (old self).approved_pieces()
  claim every approval: Int {
    was = (old @by_approval).get(approval)
    @by_approval.get(approval) == if was?.reviewer == reviewer { none } else { was }
  }

  given = @by_approval.filter_map((approval, credit) => {
    if credit.reviewer == reviewer { approval } else { none }
  })

  for at, approval in given {
    invariant every other: Int {
      was = (old @by_approval).get(other)
      @by_approval.get(other) == if given[..at].has(other) { none } else { was }
    }

    @take_back(approval)
  }
}

pub proof fn at_most_one_for_each_piece(credits: Credits, pieces: Size) {
  require every _, credit in credits.by_approval { credit.piece < pieces }
  claim credits.approved_pieces() <= pieces

  pigeonhole_in_range(credits.per_piece.keys(), piece => piece, 0, pieces)
}
