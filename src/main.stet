// real-share EVENT
//
// Fetches a contest's results, and prints each robot's share of the points.
import cli
import io
import system
import ./report
import ./results { Event }
import ./servers { ResultsServer }
import ./shares

// Estimates each robot's share of its groups' scores. RESULTS_URL says where the results are.
data Options {
  event: Text,  // the event's code on the servers
}

Options is cli.Cli { event as "EVENT" }

table FailureKind | exit_code: u8 {
  unusable_data   | 1
  bad_setting     | 2
  not_fetched     | 3
  output_lost     | 4
}

type Failure { kind: FailureKind, message: Text }

fn failure(kind: FailureKind, take message: Text) -> Failure { Failure { kind, message } }

fn fetch(options: Options) -> results.Published {
  server = ResultsServer.from_settings() catch e { fail failure(:bad_setting, "{e}") }
  server.fetch(options.event) catch e {
    fail failure(:not_fetched, "can't get the results: {e.operator_message()}")
  }
}

fn run(options: Options) {
  event = Event.of(fetch(options)) catch results.Inconsistent(problem) {
    fail failure(:unusable_data, "the results can't be used: {problem.message}")
  }

  estimates = shares.estimate(event, []) catch _ {
    fail failure(:unusable_data, "an estimate is too large to show")
  }

  io.write_stdout(report.render(event, estimates)) catch e {
    fail failure(:output_lost, "the output is incomplete: {e}")
  }
}

fn main() -> u8 {
  options = cli.read<Options>("real-share") catch e { return cli.report(e) }
  run(options) catch e {
    return io.report(e.kind.exit_code, "real-share: {system.unquoted_line(e.message)}")
  }

  0
}
