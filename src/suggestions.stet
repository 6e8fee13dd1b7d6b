// Which squares each volunteer should take next.
import ./grid { SquareId }
import ./project { Project, has_no_repeats, is_listed }
import ./rechecks { Rechecks, has_due_approver }
import ./square { Square }
import ./tally { Tally }
import ./volunteer { Volunteer }

// Reviewers are offered the lowest rank first, so that they untangle earlier work. Beginners start
// from the other end, on empty squares, and stop short of rechecks and reviews.
pub table Job | rank: Int {
  review      | 0
  recheck     | 1
  fix         | 2
  update      | 3
  map         | 4
}

pub data Task { job: Job, square: SquareId }
pub data Plan { volunteer: Volunteer, tasks: List<Task> }

// How well a square suits a volunteer. These are compared field by field, and less is better.
data Fit { is_not_own_fix: Bool, times_offered: Int, rank: Int, distance: Int, position: Int }

Fit is Ordered

fn job_for(square: Square, volunteer: Volunteer, is_qualified: Bool) -> Job? {
  match square.status {
    :unmapped => :map
    :outdated => :update
    :rejected(_) => :fix
    :mapped(_) => if is_qualified and not square.has_mapper(volunteer) { :review } else { none }
    :approved(_) => none  // Whether it needs a recheck is for Rechecks to say.
  }
}

// Deals up to `count` squares to each of these volunteers in turn, best first. A square that's been
// dealt is offered again only to someone who has too little else to do, and never for a
// second recheck.
pub fn suggest(project: Project, volunteers: [Volunteer], count: Size) -> List<Plan> {
  claim result.size == volunteers.size
  claim every at, plan in result { plan.volunteer == volunteers[at] }
  claim every plan in result { is_good_offer(project, plan.volunteer, plan.tasks, count) }

  // No two people are sent to recheck the same square.
  claim every later in 0..result.size {
    every earlier in 0..later {
      every task in result[earlier].tasks {
        if task.job is :recheck { not result[later].tasks.has(task) }
      }
    }
  }

  // Asking for nothing doesn't list the squares, or add up their areas.
  claim if count == 0 { Project.squares never called and Tally.new never called }

  if count == 0 {
    return volunteers.map(volunteer => Plan { volunteer, tasks: [] })
  }

  open = open_squares(project)

  // Rejected work is held for its own mapper, even if their turn comes later.
  var times_offered = open.map(((_, square)) => {
    if square.status is :rejected(mapper) and volunteers.has(mapper) { 1 } else { 0 }
  })

  var rechecks = Rechecks.new(project)
  var plans = List<Plan>()
  for at, volunteer in volunteers {
    invariant plans.size == at and rechecks.are_wanted(project)
    invariant every plan in plans {
      every task in plan.tasks {
        if task.job is :recheck { not rechecks.has(task.square) }
      }
    }

    tasks = deal_to(project, volunteer, open, edit times_offered, edit rechecks, count)
    plans.push(Plan { volunteer, tasks })
  }

  plans
}

fn open_squares(project: Project) -> List<(SquareId, read Square)> {
  claim are_open_squares(project, result)

  project.squares().filter(((_, square)) => square.status is not :approved(_))
}

// A volunteer's list is their urgent jobs, then rechecks, then other jobs while there's room.
// Rechecks can't be weighed with the rest, since dealing one may end the need for others.
fn deal_to(
  project: Project,
  volunteer: Volunteer,
  open: [(SquareId, read Square)],
  edit times_offered: [Int],
  edit rechecks: Rechecks,
  count: Size,
) -> List<Task> {
  proved require are_open_squares(project, open) and rechecks.are_wanted(project)
  claim is_good_offer(project, volunteer, result, count)
  claim every id: SquareId {
    if rechecks.has(id) { (old rechecks).has(id) }
  }

  claim every task in result {
    if task.job is :recheck {
      (old rechecks).has(task.square) and not rechecks.has(task.square)
    }
  }

  found = fits(project, volunteer, open, times_offered)
  var chosen = best(found, count)
  urgent = chosen.count(((fit, job)) => is_urgent(fit, job))
  to_recheck = rechecks.deal_to(project, volunteer, count - urgent)
  room = count - to_recheck.size
  chosen.truncate(room)

  for (fit, _) in chosen { times_offered[fit.position] += 1 }
  tasks = chosen.map(((fit, job)) => Task { job, square: open[fit.position].0 })

  // If there's room to spare, no job was left out.
  prove if tasks.size < room {
    every each in found {
      tasks.has(Task { job: each.1, square: open[each.0.position].0 })
    }
  }

  prove every task: Task {
    if tasks.size < room and task.job is not :recheck and is_useful(project, volunteer, task) {
      tasks.has(task)
    }
  }

  tasks[..urgent] + to_recheck.map(square => Task { job: :recheck, square }) + tasks[urgent..]
}

// Whether it's their own work to fix, or a job that outranks rechecks and that nobody was dealt.
fn is_urgent(fit: Fit, job: Job) -> Bool {
  is_own_fix = not fit.is_not_own_fix
  is_own_fix or (fit.times_offered == 0 and job.rank < Job.recheck.rank)
}

// Picks the best few in one pass. `sorted.smallest` does that too, but a proof can't tell that its
// answers come from its input.
fn best(found: [(Fit, Job)], count: Size) -> List<(Fit, Job)> {
  proved require are_distinct(found)
  claim result.size == min(count, found.size) and are_distinct(result)
  claim every each in result { found.has(each) }
  claim if found.size <= count {
    every each in found { result.has(each) }
  }

  var kept = List<(Fit, Job)>(), cutoff: Fit? = none
  for at, candidate in found {
    invariant min(count, at) <= kept.size <= at and are_distinct(kept)
    invariant every each in kept { found[..at].has(each) }
    invariant if at <= count { cutoff is none and kept == found[..at] }

    if cutoff is some(worst) and worst < candidate.0 { continue }
    kept.push(candidate)
    if kept.size > 2 * count {
      keep_best(edit kept, count)
      cutoff = kept.last()?.0
    }
  }

  keep_best(edit kept, count)
  kept
}

fn keep_best(edit found: List<(Fit, Job)>, count: Size) {
  proved require are_distinct(found)
  claim found.size == min(count, old found.size) and are_distinct(found)
  claim every each in found { (old found).has(each) }
  claim if old found.size <= count {
    every each in old found { found.has(each) }
  }

  found.sort_with((a, b) => a.0 < b.0)
  found.truncate(count)
}

// Weighs each of the open squares that the volunteer may work on.
fn fits(
  project: Project,
  volunteer: Volunteer,
  open: [(SquareId, read Square)],
  times_offered: [Int],
) -> List<(Fit, Job)> {
  proved require every entry in open { project.square(entry.0) == entry.1 }
  claim are_distinct(result)
  claim every each in result {
    0 <= each.0.position < open.size
      and each.1 is not :recheck
      and is_useful(project, volunteer, Task { job: each.1, square: open[each.0.position].0 })
  }

  claim every position, entry in open {
    every job: Job {
      if job is not :recheck and is_useful(project, volunteer, Task { job, square: entry.0 }) {
        any each in result { each.0.position == position and each.1 == job }
      }
    }
  }

  is_qualified = project.roster.is_qualified(volunteer)
  last_cell = project.last_worked.get(volunteer)
  var found = List<(Fit, Job)>()
  for position, (id, square) in open {
    invariant are_distinct(found)
    invariant every each in found { each.0.position < position }

    job = job_for(square, volunteer, is_qualified) else continue
    fit = Fit {
      is_not_own_fix: not (square.status is :rejected(mapper) and mapper == volunteer),
      times_offered: times_offered[position],
      rank: if is_qualified { job.rank } else { -job.rank },
      distance: id.cell.distance_from(last_cell),
      position,
    }

    found.push((fit, job))
  }

  found
}

// The rest are the terms that the claims use.

// Every task is useful, none comes twice, and there are `count` of them unless that's all there is.
// Only rechecks may be left out, since a deal uses those up.
spec fn is_good_offer(project: Project, volunteer: Volunteer, tasks: [Task], count: Int) -> Bool {
  tasks.size <= count
    and every task in tasks { is_useful(project, volunteer, task) }
    and every later in 0..tasks.size {
      every earlier in 0..later { tasks[earlier].square != tasks[later].square }
    }
    and every task: Task {
      if tasks.size < count and task.job is not :recheck and is_useful(project, volunteer, task) {
        tasks.has(task)
      }
    }
}

// The square needs this job done, and the project would accept it from this volunteer. For a
// review or a recheck, it would accept either verdict.
spec fn is_useful(project: Project, volunteer: Volunteer, task: Task) -> Bool {
  square = project.square(task.square) else return false
  can_map = project.refusal(:mapped(task.square, volunteer)) is none
  match task.job {
    :map => can_map and square.status is :unmapped
    :update => can_map and square.status is :outdated
    :fix => can_map and square.status is :rejected(_)
    :review => project.refusal(:approved(task.square, volunteer)) is none
      and project.refusal(:rejected(task.square, volunteer)) is none
    :recheck => has_due_approver(project, task.square)
      and project.refusal(:confirmed(task.square, volunteer)) is none
      and project.refusal(:rejected(task.square, volunteer)) is none
  }
}

spec fn are_distinct(found: [(Fit, Job)]) -> Bool {
  every later in 0..found.size {
    every earlier in 0..later { found[earlier].0.position != found[later].0.position }
  }
}

spec fn are_open_squares(project: Project, open: [(SquareId, read Square)]) -> Bool {
  has_no_repeats(open)
    and every entry in open { project.square(entry.0) == entry.1 }
    and every id: SquareId {
      if project.square(id) is some(square) and square.status is not :approved(_) {
        is_listed(open, id)
      }
    }
}
