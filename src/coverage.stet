// How much of the project area is trusted, and what the rest is waiting for.
import ./project { Project }
import ./square { Status }

pub table Stage   | title: Str {
  trusted         | "trusted"
  awaiting_review | "awaiting review"
  rejected        | "rejected"
  outdated        | "outdated"
  unmapped        | "unmapped"
}

pub table stage_of(status: Status) -> Stage {
  :approved(_) => :trusted
  :mapped(_)   => :awaiting_review
  :rejected(_) => :rejected
  :outdated    => :outdated
  :unmapped    => :unmapped
}

// The percentage is of the area, and is rounded down, so 100.00 means that nothing is left.
pub data Share { squares: Int, hundredths_of_percent: Int }

pub fn Share.percent(self) -> Text {
  "{@hundredths_of_percent / 100}.{(@hundredths_of_percent % 100).zero_pad(2)}%"
}

pub fn share(project: Project, stage: Stage) -> Share {
  var squares_by_depth = List<Int>()
  for _, tiling in project.cells {
    for quarters, square in tiling.squares {
      if stage_of(square.status) != stage { continue }
      squares_by_depth.grow_to(max(squares_by_depth.size, quarters.size + 1), 0)
      squares_by_depth[quarters.size] += 1
    }
  }

  // Carrying up from the smallest squares rounds just as one exact division would, at any depth.
  var area = 0
  for count in reverse squares_by_depth { area = area / 4 + count * 10_000 }
  Share { squares: squares_by_depth.sum(), hundredths_of_percent: area / project.cells.size }
}
