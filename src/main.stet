// The command, which replays a log through the library and prints what came of it.
import cli
import io
import json
import system
import unix { Stderr }
import ./formats
import ./project { Event, Project, Refusal }
import ./reports
import ./volunteer { Volunteer }

// Reports on a disaster mapping project. SETUP is a JSON file, and LOG has an event on each line. A
// LOG of - is standard input.
data Options { command: Command }

type Command =
  | report(setup: cli.File, log: cli.FileOrDash, Offers)  // print the coverage and the volunteers
  | squares(setup: cli.File, log: cli.FileOrDash)         // list the current squares
  // deal squares to these people
  | next(setup: cli.File, log: cli.FileOrDash, names: Names, Offers)

type Names = List<Volunteer> where not it.is_empty()

data Offers {
  count: Size = 3,  // suggest N squares for each volunteer
}

Options is cli.Cli { command as "COMMAND" }
Offers is cli.Cli { count as "-n --count" }

// An input that was read, but makes no sense.
type BadInput { message: Text }

// The project at the end of the log, and a line of text for each event that was refused.
data Replay { state: Project, refusals: Text }

// Nothing is reported from a log with an unreadable line or a date in the future, since that line
// may have ended an approval. Any other event that breaks a rule is refused, and the rest go on.
fn load(setup_file: cli.File, log_file: cli.FileOrDash) -> Replay {
  setup = formats.read_setup(io.read(setup_file.path())) catch json.Error(why) {
    fail BadInput { message: "{setup_file}: {why}" }
  }

  var state = Project.new(setup, Clock.now()) catch bad {
    fail BadInput { message: "{setup_file}: {bad.message}" }
  }

  var events = List<Event>(), line_numbers = List<Int>(), line_number = 0
  io.reader_or_stdin(log_file.path()).each_line(line => {
    line_number += 1
    found = formats.read_event(line) catch mistake {
      fail BadInput { message: "line {line_number}: {mistake.message}" }
    }

    if found is some(event) {
      if event is :imagery(_, taken) and state.is_future(taken) {
        fail BadInput { message: "line {line_number}: {Refusal.future_imagery.message}" }
      }

      events.push(event)
      line_numbers.push(line_number)
    }
  })

  var refusals = ""
  for at, outcome in state.replay(events) {
    if outcome is some(refusal) {
      refusals.add("line {line_numbers[at]} refused: {refusal.message}\n")
    }
  }

  Replay { state, refusals }
}

fn answer(command: Command, state: Project) -> Text {
  match command {
    :report(_, _, offers) => reports.overview(state, offers.count)
    :squares(_, _) => reports.square_table(state)
    :next(_, _, names, offers) => reports.next_table(state, names, offers.count)
  }
}

fn report_error(exit_code: u8, message: Str) -> u8 {
  io.report(exit_code, "square-review: {system.unquoted_line(message)}")
}

fn main() -> u8 {
  options = cli.read<Options>("square-review") catch e { return cli.report(e) }
  (setup, log) = match options.command {
    :report(setup, log, _) | :squares(setup, log) | :next(setup, log, _, _) => (setup, log)
  }

  replay = load(setup, log) catch e {
    return match e {
      BadInput(bad) => report_error(1, bad.message)
      io.Error(why) => report_error(2, "{why}")
    }
  }

  // `io.print_error` wouldn't say if they were lost.
  are_refusals_lost = not replay.refusals.is_empty() and Stderr.write(replay.refusals) is :failed(_)
  output = answer(options.command, replay.state)
  io.with_stdout(add => add(output)) catch e { return report_error(3, "output was lost: {e}") }
  if are_refusals_lost { 3 } else { 0 }
}
