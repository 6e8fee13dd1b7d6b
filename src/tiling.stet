// The current squares of one cell of the grid. Each is known by the quarters that lead to it.
import ./grid { Quarter }
import ./imagery { Imagery }
import ./square { Piece, Square }
import ./volunteer { Volunteer }

// Two squares share ground only if one is inside the other.
pub fn overlaps(one: [Quarter], other: [Quarter]) -> Bool {
  one.starts_with(other) or other.starts_with(one)
}

pub type Tiling { pub readonly squares: Map<List<Quarter>, Square>, pub readonly imagery: Imagery }
  // No ground is in two squares.
  claim every one, _ in @squares {
    every other, _ in @squares { one == other or not overlaps(one, other) }
  }

  // There's no gap, however small.
  claim every spot: List<Quarter> {
    any quarters, _ in @squares { overlaps(quarters, spot) }
  }

  // The squares' areas add up to the cell's.
  claim every depth: Size {
    if @is_split_at_most(depth) { area_of(@squares, depth) == specks_in(0, depth) }
  }

  claim @imagery.is_complete()

pub fn Tiling.new(taken: Moment) -> Tiling {
  Tiling { squares: Map.of_pairs([(List<Quarter>(), Square.new())]), imagery: Imagery.new(taken) }
}

// Whether this is a current square, or one that has been split.
pub fn Tiling.has_existed(self, quarters: [Quarter]) -> Bool {
  claim result == any current, _ in @squares { quarters.is_prefix_of(current) }

  @find_outer(quarters) is none
}

// If this is only a part of a current square, returns how many of its quarters lead to that square.
fn Tiling.find_outer(self, quarters: [Quarter]) -> Size? {
  claim if result is some(splits) { splits < quarters.size and @squares.has(quarters[..splits]) }
  claim if result is none {
    every current, _ in @squares {
      current.size >= quarters.size or not overlaps(current, quarters)
    }
  }

  for splits in 0..quarters.size {
    if @squares.has(quarters[..splits]) { return splits }
  }

  none
}

// Lists the current squares that share any of this ground, without looking at the others.
fn Tiling.squares_on(self, quarters: [Quarter]) -> List<List<Quarter>> {
  claim every current: List<Quarter> {
    result.has(current) == (@squares.has(current) and overlaps(current, quarters))
  }

  if @find_outer(quarters) is some(splits) { return [copy quarters[..splits]] }

  var found = List<List<Quarter>>(), pending: List<List<Quarter>> = [copy quarters]
  while pending.pop() is some(ground) {
    invariant every each in found { @squares.has(each) and quarters.is_prefix_of(each) }
    invariant every each in pending { quarters.is_prefix_of(each) }
    invariant every current, _ in @squares {
      if quarters.is_prefix_of(current) {
        found.has(current) or any each in pending { each.is_prefix_of(current) }
      }
    }

    if @squares.has(ground) {
      found.push(ground)
    } else {
      pending.append([ground + [:nw], ground + [:ne], ground + [:sw], ground + [:se]])
    }
  }

  found
}

// Changes a current square, and keeps it in its place.
pub fn Tiling.change(edit self, quarters: [Quarter], change: fn(edit Square)) {
  require @squares.has(quarters)

  change(edit @squares[quarters])
}

// Each quarter inherits the square's status, confirmation and mappers.
pub fn Tiling.split(edit self, quarters: List<Quarter>) {
  require @squares.has(quarters)
  claim every other: List<Quarter> {
    @squares.get(other)
      == if other == quarters {
        none
      } else if other.size == quarters.size + 1 and other.starts_with(quarters) {
        (old @squares).get(quarters)
      } else {
        (old @squares).get(other)
      }
  }

  // The steps follow the area: the parent's goes, and four quarters of it come back.
  spec before = @squares
  prove every quarter: Quarter { not @squares.has(quarters + [quarter]) }
  parent = @squares.swap_remove(quarters) else panic("it's a current square")
  prove every depth: Size {
    area_of(@squares, depth) == area_of(before, depth) - specks_in(quarters.size, depth)
  }

  spec rest = @squares
  @squares[quarters + [:nw]] = parent
  @squares[quarters + [:ne]] = parent
  prove every depth: Size {
    area_of(@squares, depth) == area_of(rest, depth) + 2 * specks_in(quarters.size + 1, depth)
  }

  @squares[quarters + [:sw]] = parent
  @squares[quarters + [:se]] = parent
  prove every depth: Size {
    area_of(@squares, depth) == area_of(rest, depth) + 4 * specks_in(quarters.size + 1, depth)
  }

  prove every depth: Size {
    if @is_split_at_most(depth) { quarters.size + 1 <= depth }
  }

  prove every depth: Size {
    if @is_split_at_most(depth) { (old self).is_split_at_most(depth) }
  }

  prove every depth: Size {
    if quarters.size < depth {
      specks_in(quarters.size, depth) == 4 * specks_in(quarters.size + 1, depth)
    }
  }
}

// If the square was split while it was being mapped, all of its parts have been mapped. Those that
// are new to the mapper make up `new_piece`, and it returns whether there were any.
pub fn Tiling.map(edit self, quarters: [Quarter], mapper: Volunteer, new_piece: Piece) -> Bool {
  proved require @has_existed(quarters)
  claim result == any current, was in old @squares {
    quarters.is_prefix_of(current) and not was.has_mapper(mapper)
  }

  claim every other: List<Quarter> { @squares.has(other) == (old @squares).has(other) }
  claim every current, now in @squares {
    was = (old @squares)[current]
    if current.starts_with(quarters) {
      is_mapped_from(now, was, mapper, new_piece)
    } else {
      now == was
    }
  }

  parts = @squares_on(quarters)
  is_new = parts.any(part => not @squares[part].has_mapper(mapper))
  for at, part in parts {
    invariant every current, now in @squares {
      was = (old @squares)[current]
      if parts[..at].has(current) {
        is_mapped_from(now, was, mapper, new_piece)
      } else {
        now == was
      }
    }

    @squares[part].map(mapper, new_piece)
  }

  is_new
}

// The imagery may cover several squares, or only a part of one. If it's newer on any spot of a
// square, it outdates all of that square.
pub fn Tiling.add_imagery(edit self, quarters: [Quarter], taken: Moment) {
  claim @imagery.follows_picture(old @imagery, quarters, taken)
  claim every current: List<Quarter> {
    @squares.get(current) == (old @squares).get(current).map(was => {
      if (old self).picture_is_newer_on(quarters, taken, current) { was.outdated() } else { was }
    })
  }

  touched = @squares_on(quarters)
  for at, current in touched {
    invariant every other: List<Quarter> {
      @squares.get(other) == (old @squares).get(other).map(was => {
        is_outdated =
          touched[..at].has(other) and (old self).picture_is_newer_on(quarters, taken, other)
        if is_outdated { was.outdated() } else { was }
      })
    }

    common = if current.size > quarters.size { current[..] } else { quarters }
    if taken > @imagery.date_of(common) { @squares[current].outdate() }
  }

  @imagery.add(quarters, taken)
}

pub fn Tiling.reopen(edit self, reviewer: Volunteer) {
  claim every current: List<Quarter> {
    @squares.get(current) == (old @squares).get(current).map(was => was.reopened(reviewer))
  }

  for _, edit square in @squares { square.reopen(reviewer) }
}

pub spec fn is_mapped_from(now: Square, was: Square, mapper: Volunteer, new_piece: Piece) -> Bool {
  now.status == :mapped(mapper) and now.confirmation is none and every each: Volunteer {
    is_new = each == mapper and not was.has_mapper(each)
    now.piece_of(each) == if is_new { new_piece } else { was.piece_of(each) }
      and now.has_tracing_by(each) == (each == mapper or was.has_tracing_by(each))
  }
}

// Whether a picture shows some of this ground, and is newer there than the pictures so far.
pub spec fn Tiling.picture_is_newer_on(
  self,
  shown: [Quarter],
  taken: Moment,
  ground: [Quarter],
) -> Bool {
  (shown.is_prefix_of(ground) and not @imagery.covers(ground, taken))
    or (ground.is_prefix_of(shown) and not @imagery.covers(shown, taken))
}

// Areas are measured in specks. A speck is what's left of a cell after `depth` splits, and this is
// how many are in a square that took `splits` of them.
pub spec fn specks_in(splits: Int, depth: Int) -> Int {
  claim result >= 1

  Int(4).power(max(depth - splits, 0))
}

// If so, every square is a whole number of those specks.
pub spec fn Tiling.is_split_at_most(self, depth: Int) -> Bool {
  every quarters, _ in @squares { quarters.size <= depth }
}

pub spec fn area_of(squares: Map<List<Quarter>, Square>, depth: Int) -> Int {
  squares.entry_list().sum(square => specks_in(square.key.size, depth))
}
