// README.md's example of the library. Run it by `stet run example/library.stet`.
import /src/coverage
import /src/formats
import /src/project { Project }
import /src/suggestions

const setup: [u8] = embed "setup.json"

fn main() {
  var state = Project.new(formats.read_setup(setup), Clock.now())
  for line in ["mapped A1 by Ann", "approved A1 by Ann", "approved A1 by Sue"] {
    event = formats.read_event(line) else continue
    state.apply(event) catch refusal { Console.print(refusal.message) }
  }

  Console.print(coverage.share(state, :trusted).percent())
  for plan in suggestions.suggest(state, state.roster.records.keys(), 1) {
    for task in plan.tasks {
      Console.print("{plan.volunteer}: {task.job.name} {task.square}")
    }
  }
}
