// How much of the project area is trusted, and what the rest is waiting for.
//
// The claims here and in tally.stet measure area in the same specks, but the code holds it in two
// ways. A share of the project divides by its count of cells, so carrying counts up from the
// smallest squares is exact in an Int, and one deep split slows no other square. Tally divides
// one area by another, so it needs every digit of both.
import ./project { Project }
import ./square { Square, Status }
import ./tiling { Tiling, area_of, specks_in }

// Each square is at one stage, apart from a confirmed one, which is trusted too.
pub table Stage   | title: Str {
  trusted         | "trusted"
  confirmed       | "confirmed"
  awaiting_review | "awaiting review"
  rejected        | "rejected"
  outdated        | "outdated"
  unmapped        | "unmapped"
}

pub table stage_of(status: Status) -> Stage {
  :approved(_) => :trusted
  :mapped(_)   => :awaiting_review
  :rejected(_) => :rejected
  :outdated    => :outdated
  :unmapped    => :unmapped
}

claim every status: Status { (stage_of(status) is :trusted) == (status is :approved(_)) }

pub fn is_at(square: Square, stage: Stage) -> Bool {
  claim if stage is :trusted { result == (square.status is :approved(_)) }
  claim if stage is :confirmed { result == (square.confirmation is not none) }

  stage_of(square.status) == stage or (stage is :confirmed and square.confirmation is not none)
}

// The percentage is of the area, and is rounded down, so 100.00 means that nothing is left.
pub data Share { squares: Int, hundredths_of_percent: Int }

pub fn Share.percent(self) -> Text { format_percent(@hundredths_of_percent) }

pub fn format_percent(hundredths: Int) -> Text {
  "{hundredths / 100}.{(hundredths % 100).zero_pad(2)}%"
}

pub fn share(project: Project, stage: Stage) -> Share {
  claim result.squares == project.cells.entry_list().sum(cell => squares_at(cell.value, stage))

  // It's the exact share of the area, counted in specks of any size that's small enough.
  claim every depth: Size {
    if is_split_at_most(project, depth) {
      result.hundredths_of_percent
        == 10_000 * area_at(project, stage, depth) / (project.cells.size * specks_in(0, depth))
    }
  }

  // However small a gap is, it's never reported as done.
  claim 0 <= result.hundredths_of_percent <= 10_000
  claim (result.hundredths_of_percent == 10_000) == is_all_at(project, stage)

  // No list of quarters is this long, so every square is a whole number of these specks.
  spec finest: Size = 1 << 56
  proof area_is_whole(project, stage, finest)

  squares_by_depth = count_by_depth(project, stage)
  hundredths = hundredths_of_cell(squares_by_depth)
  Share { squares: squares_by_depth.sum(), hundredths_of_percent: hundredths / project.cells.size }
}

// Counts the squares that have been split no times, once, twice and so on.
fn count_by_depth(project: Project, stage: Stage) -> List<Size> {
  claim result.sum() == project.cells.entry_list().sum(cell => squares_at(cell.value, stage))
  claim every depth: Size {
    area_from(result, 0, depth) == area_at(project, stage, depth)
  }

  claim every depth: Size {
    if is_split_at_most(project, depth) { result.size <= depth + 1 }
  }

  var counts = List<Size>()
  for _, tiling in project.cells { count_cell(edit counts, tiling, stage) }
  counts
}

fn count_cell(edit counts: List<Size>, tiling: Tiling, stage: Stage) {
  claim counts.sum() == (old counts).sum() + squares_at(tiling, stage)
  claim every depth: Size {
    area_from(counts, 0, depth)
      == area_from(old counts, 0, depth) + cell_area_at(tiling, stage, depth)
  }

  claim every depth: Size {
    if tiling.is_split_at_most(depth) and old counts.size <= depth + 1 { counts.size <= depth + 1 }
  }

  for quarters, square in tiling.squares {
    if is_at(square, stage) { count_square(edit counts, quarters.size) }
  }
}

fn count_square(edit counts: List<Size>, splits: Size) {
  claim counts.size == max(old counts.size, splits + 1) and counts.sum() == (old counts).sum() + 1
  claim every depth: Size {
    area_from(counts, 0, depth) == area_from(old counts, 0, depth) + specks_in(splits, depth)
  } by {
    one_more_square(old counts, counts, splits, 0, depth)
  }

  counts.grow_to(max(counts.size, splits + 1), 0)
  counts[splits] += 1
}

// Carrying up from the smallest squares rounds just as one exact division would, at any depth.
fn hundredths_of_cell(counts: [Size]) -> Int {
  claim result >= 0
  claim every depth: Size {
    if counts.size <= depth + 1 {
      result == 10_000 * area_from(counts, 0, depth) / specks_in(0, depth)
    }
  }

  var area = 0
  for splits, count in reverse counts {
    invariant area >= 0
    invariant every depth: Size {
      if counts.size <= depth + 1 {
        area == 10_000 * area_from(counts, splits, depth) / specks_in(splits, depth)
      }
    }

    area = area / 4 + count * 10_000
  }

  area
}

// The rest are the terms that the claims use, and their lemmas.

pub spec fn is_split_at_most(project: Project, depth: Int) -> Bool {
  every _, tiling in project.cells { tiling.is_split_at_most(depth) }
}

spec fn squares_at(tiling: Tiling, stage: Stage) -> Int {
  tiling.squares.entry_list().count(square => is_at(square.value, stage))
}

spec fn is_all_at(project: Project, stage: Stage) -> Bool {
  every _, tiling in project.cells { is_cell_at(tiling, stage) }
}

spec fn is_cell_at(tiling: Tiling, stage: Stage) -> Bool {
  every _, square in tiling.squares { is_at(square, stage) }
}

spec fn area_at(project: Project, stage: Stage, depth: Int) -> Int {
  project.cells.entry_list().sum(cell => cell_area_at(cell.value, stage, depth))
}

spec fn cell_area_at(tiling: Tiling, stage: Stage, depth: Int) -> Int {
  tiling.squares.entry_list().sum(square => {
    if is_at(square.value, stage) { specks_in(square.key.size, depth) } else { 0 }
  })
}

// The specks in the counted squares that have been split at least this many times.
spec fn area_from(counts: [Size], splits: Int, depth: Int) -> Int {
  decreases counts.size - splits
  claim result >= 0

  if not 0 <= splits < counts.size { return 0 }
  counts[splits] * specks_in(splits, depth) + area_from(counts, splits + 1, depth)
}

proof fn one_more_square(was: [Size], now: [Size], splits: Int, from: Int, depth: Int) {
  require from >= 0, splits >= 0, now.size == max(was.size, splits + 1)
  require every at in 0..now.size {
    now[at] == (was.get(at) else 0) + if at == splits { 1 } else { 0 }
  }

  decreases now.size - from
  claim area_from(now, from, depth)
    == area_from(was, from, depth) + if from <= splits { specks_in(splits, depth) } else { 0 }

  if from < now.size { one_more_square(was, now, splits, from + 1, depth) }
}

proof fn area_is_whole(project: Project, stage: Stage, depth: Size) {
  require is_split_at_most(project, depth)

  spec whole = project.cells.size * specks_in(0, depth)
  claim area_at(project, stage, depth) <= whole
  claim (area_at(project, stage, depth) == whole) == is_all_at(project, stage)

  prove every cell in project.cells.entry_list() {
    cell_area_at(cell.value, stage, depth) <= specks_in(0, depth)
      and (cell_area_at(cell.value, stage, depth) == specks_in(0, depth))
        == is_cell_at(cell.value, stage)
  } by {
    // What holds for each cell holds for their sum.
    cell_area_is_whole(cell.value, stage, depth)
  }
}

proof fn cell_area_is_whole(tiling: Tiling, stage: Stage, depth: Size) {
  claim cell_area_at(tiling, stage, depth) <= area_of(tiling.squares, depth)
  claim (cell_area_at(tiling, stage, depth) == area_of(tiling.squares, depth))
    == is_cell_at(tiling, stage)
}
