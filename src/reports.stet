// The tables that the command prints.
import unicode
import ./coverage { Stage }
import ./project { Project }
import ./suggestions { Plan }
import ./tally { Tally }
import ./volunteer { Volunteer }

// The coverage, and then each volunteer's standing and next squares.
pub fn overview(project: Project, count: Size) -> Text {
  coverage_table(project) + "\n" + volunteer_table(project, count)
}

fn coverage_table(project: Project) -> Text {
  var rows: List<List<Text>> = [["status", "area", "squares"]]
  for stage in Stage.all {
    share = coverage.share(project, stage)
    indent = if stage is :confirmed { "  " } else { "" }
    rows.push([indent + stage.title, share.percent(), "{share.squares}"])
  }

  unicode.format_table(rows, [:left, :right, :right])
}

fn volunteer_table(project: Project, count: Size) -> Text {
  roster = project.roster
  tally = Tally.new(project)
  volunteers = roster.records.keys().sorted_by(volunteer => volunteer.name[..])
  var rows: List<List<Text>> = [
    ["volunteer", "standing", "approved", "rejected", "overturned", "demoted", "confirmed", "next"],
  ]
  for plan in suggestions.suggest(project, volunteers, count) {
    record = roster.records[plan.volunteer]
    rows.push([
      plan.volunteer.name,
      if roster.is_qualified(plan.volunteer) { "reviewer" } else { "mapper" },
      "{record.credits.approved_pieces()}",
      "{record.rejections}",
      "{record.overturned.size} of {record.approvals_given}",
      "{record.demotions}",
      tally.confirmed_share(plan.volunteer).map(share => coverage.format_percent(share)) else "-",
      describe_tasks(plan, count),
    ])
  }

  unicode.format_table(rows, [:left, :left, :right, :right, :right, :right, :right])
}

pub fn square_table(project: Project) -> Text {
  var rows: List<List<Text>> = [
    ["square", "status", "imagery", "approved by", "confirmed by", "mapped by"],
  ]
  for (id, square) in project.squares() {
    mappers = square.mappers.filter_map(mapper => {
      if mapper.is_on_map { mapper.volunteer.name[..] } else { none }
    })

    rows.push([
      "{id}",
      coverage.stage_of(square.status).title,
      "{project.imagery_of(id) else panic("a current square is in the area")}",
      if square.status is :approved(approval) { approval.reviewer.name } else { "-" },
      if square.confirmation is some(confirmation) { confirmation.reviewer.name } else { "-" },
      if mappers.is_empty() { "-" } else { mappers.join(", ") },
    ])
  }

  unicode.format_table(rows, [])
}

// Deals the work among just these people, who needn't be in the log yet.
pub fn next_table(project: Project, volunteers: [Volunteer], count: Size) -> Text {
  plans = suggestions.suggest(project, Set.of(volunteers).keys(), count)
  unicode.format_table(plans.map(plan => [plan.volunteer.name, describe_tasks(plan, count)]), [])
}

fn describe_tasks(plan: Plan, count: Size) -> Text {
  if count == 0 { return "-" }
  if plan.tasks.is_empty() { return "nothing to do" }
  plan.tasks.map(task => "{task.job.name} {task.square}").join(", ")
}
