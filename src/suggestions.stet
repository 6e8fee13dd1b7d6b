// Which squares each volunteer should take next.
import sorted
import ./grid { SquareId }
import ./project { Project }
import ./square { Square }
import ./volunteer { Volunteer }

// The lowest rank is offered first. Beginners start on empty squares, and reviewers are asked to
// untangle earlier work.
pub table Job | beginner_rank: Int | reviewer_rank: Int {
  review      | 0                  | 0
  fix         | 3                  | 1
  update      | 2                  | 2
  map         | 1                  | 3
}

pub data Task { job: Job, square: SquareId }
pub data Plan { volunteer: Volunteer, tasks: List<Task> }

// How well a square suits a volunteer. These are compared field by field, and less is better.
data Fit { is_not_own_fix: Bool, times_offered: Int, rank: Int, distance: Int, position: Int }

Fit is Ordered

fn job_for(square: Square, volunteer: Volunteer, is_qualified: Bool) -> Job? {
  match square.status {
    :unmapped => :map
    :outdated => :update
    :rejected(_) => :fix
    :mapped(_) => if is_qualified and not square.mappers.has(volunteer) { :review } else { none }
    :approved(_) => none
  }
}

// The project would accept the work that a job asks for, and either verdict of a review.
pub proof fn jobs_are_accepted(project: Project, id: SquareId, volunteer: Volunteer) {
  claim if project.square(id) is some(square)
      and job_for(square, volunteer, project.roster.is_qualified(volunteer)) is some(job) {
    if job is :review {
      project.refusal(:approved(id, volunteer)) is none
        and project.refusal(:rejected(id, volunteer)) is none
    } else {
      project.refusal(:mapped(id, volunteer)) is none
    }
  }
}

// Deals up to `count` squares to each of these volunteers in turn, best first. A square that's been
// dealt is offered again only to someone who has too little else to do.
pub fn suggest(project: Project, volunteers: [Volunteer], count: Size) -> List<Plan> {
  open = project.squares().filter(((_, square)) => square.status is not :approved(_))

  // Rejected work is held for its own mapper, even if their turn comes later.
  var times_offered = open.map(((_, square)) => {
    if square.status is :rejected(mapper) and volunteers.has(mapper) { 1 } else { 0 }
  })

  volunteers.map(volunteer => {
    var tasks = List<Task>()
    for (fit, job) in sorted.smallest(
      fits(project, volunteer, open, times_offered),
      count,
      (a, b) => a.0 < b.0,
    ) {
      times_offered[fit.position] += 1
      tasks.push(Task { job, square: open[fit.position].0 })
    }

    Plan { volunteer, tasks }
  })
}

// Weighs each of the open squares that the volunteer may work on.
fn fits(
  project: Project,
  volunteer: Volunteer,
  open: [(SquareId, read Square)],
  times_offered: [Int],
) -> List<(Fit, Job)> {
  is_qualified = project.roster.is_qualified(volunteer)
  last_cell = project.last_worked.get(volunteer)
  var found = List<(Fit, Job)>()
  for position, (id, square) in open {
    job = job_for(square, volunteer, is_qualified) else continue
    fit = Fit {
      is_not_own_fix: not (square.status is :rejected(mapper) and mapper == volunteer),
      times_offered: times_offered[position],
      rank: if is_qualified { job.reviewer_rank } else { job.beginner_rank },
      distance: if last_cell is some(cell) { cell.distance(id.cell) } else { 0 },
      position,
    }

    found.push((fit, job))
  }

  found
}
