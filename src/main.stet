// real-share EVENT --team NUMBER
//
// Fetches a contest's results and scouting notes, and prints a shortlist of partners.
import cli
import io
import system
import web
import ./analysis { Analysis }
import ./fraction
import ./moves { Move }
import ./notes
import ./picks { Picks, RobotList }
import ./report
import ./results { Event, Published, Robot }
import ./servers { ResultsServer, Scouting, ScoutingServer }

// Estimates each robot's share of its groups' scores, and shortlists partners for yours.
// RESULTS_URL and SCOUTING_URL say where the servers are, and RESULTS_TOKEN and SCOUTING_TOKEN are
// their tokens, if they need any. A LIST is robot numbers joined by commas, such as 254,118.
// FROM and TO are each a match's number and a robot's, as in --move 2:1687=2:1678.
data Options {
  event: EventCode,           // the event's code on the servers
  team: Robot,                // your own robot's number
  top: ListSize = 8,          // how many partners to list
  no_notes: Bool,             // use the official results alone
  partners: List<RobotList>,  // partners that you already have
  rival: List<RobotList>,     // one group that other teams have formed
  skip: List<RobotList>,      // robots that you can't or won't pick
  moves: List<ActualMove>,    // take the notes that name FROM to be about TO
}

type EventCode = Text where fits_in_a_path(it), "isn't a valid event code"
type ListSize = Int where it >= 1
type ActualMove = Move where it.from != it.to, "TO is the same as FROM"

Options is cli.Cli {
  event as "EVENT",
  team as "--team NUMBER",
  partners as "--with LIST",
  rival as "--rival LIST",
  skip as "--skip LIST",
  moves as "--move FROM=TO"
}

spec fn Options.names(self, robot: Robot) -> Bool {
  robot == @team
    or (any list in @partners { list.robots.has(robot) })
    or (any list in @rival { list.robots.has(robot) })
    or any list in @skip { list.robots.has(robot) }
}

fn Options.picks(self) -> Picks {
  claim every robot: Robot { result.is_free(robot) == not @names(robot) }

  Picks {
    our_group: [@team] + @partners.flat_map(list => list.robots),
    rivals: @rival.map(list => list.robots),
    skipped: @skip.flat_map(list => list.robots),
  }
}

// object_path checks a path as the client does. Url.is_valid lets through more, such as %2e%2e.
fn fits_in_a_path(code: Str) -> Bool { web.object_path("/events/{code}/", "results") is not none }

table FailureKind | exit_code: u8 {
  unusable_data   | 1
  bad_setting     | 2
  not_fetched     | 3
  output_lost     | 4
}

type Failure { kind: FailureKind, message: Text }

fn failure(kind: FailureKind, take message: Text) -> Failure { Failure { kind, message } }

fn connect(options: Options) -> (ResultsServer, ScoutingServer?) {
  official = ResultsServer.from_settings()
  (official, if options.no_notes { none } else { ScoutingServer.from_settings() })
}

fn fetch(options: Options) -> (Published, Scouting) {
  (official, scouts) = connect(options) catch e { fail failure(:bad_setting, "{e}") }
  published = official.fetch(options.event) catch e {
    fail failure(:not_fetched, "can't get the results: {e.message}")
  }

  // The notes come second, so that --no-notes is only suggested when it would help.
  server = scouts else return (published, Scouting {})
  scouting = server.fetch(options.event) catch e {
    fail failure(:not_fetched, "can't get the notes: {e.message}. To do without, pass --no-notes")
  }

  (published, scouting)
}

fn run(options: Options) {
  // A report is only made from the listings that stand, and the notes that the scouts sent, with
  // the moves that we asked for.
  claim before report.render(findings, _, _) {
    any ResultsServer.fetch(_, code) returned published {
      code == options.event
        and findings.event.tasks == published.tasks
        and results.are_latest(findings.event.matches, published.listings)
        and results.are_replaced(findings.event.replaced, published.listings)
    }
  }

  claim before report.render(findings, unreadable, _) {
    findings.picks.our_group == [options.team] + options.partners.flat_map(list => list.robots)
      and findings.picks.rivals == options.rival.map(list => list.robots)
      and findings.picks.skipped == options.skip.flat_map(list => list.robots)
      and if options.no_notes {
        analysis.follows_from(findings, [], options.top)
      } else {
        any ScoutingServer.fetch(_, code) returned scouting {
          code == options.event
            and analysis.follows_from(
              findings,
              moves.apply(options.moves, scouting.notes),
              options.top,
            )
            and unreadable == scouting.unreadable
        }
      }
  }

  // Whatever we move, no note is used that the official results don't bear out.
  claim before report.render(findings, _, _) {
    every note in findings.review.usable { notes.agrees_with_results(findings.event, note) }
  }

  // We're never told to pick our own robot, or one that we said is taken or unwanted.
  claim before report.render(findings, _, _) {
    every chosen in findings.shortlist.chosen { not options.names(chosen.robot) }
  }

  // That report is printed, and nothing else is.
  claim before io.write_stdout(printed) {
    any report.render returned text { printed == text.bytes }
  }

  claim if succeeds {
    io.write_stdout returned _ and io.write_stdout.calls.size == 1
  }

  claim never uses Stdout except [io.write_stdout]

  picked = options.picks()
  if picked.repeated() is some(robot) {
    fail failure(:bad_setting, "robot {robot} is in a group twice")
  }

  if moves.repeated(options.moves) is some(from) {
    fail failure(:bad_setting, "{from} is moved twice")
  }

  (published, scouting) = fetch(options)
  event = Event.of(published) catch e {
    fail failure(:unusable_data, "the results can't be used: {e.message}")
  }

  if picked.missing_from(event) is some(robot) {
    fail failure(:unusable_data, "robot {robot} isn't in any match of this event")
  }

  moved = if options.moves.is_empty() {
    none
  } else {
    moves.count_moved(options.moves, scouting.notes)
  }

  mended = moves.apply(options.moves, scouting.notes)
  findings = Analysis.of(event, mended, picked, options.top)
  text = report.render(findings, scouting.unreadable, moved) catch fraction.TooLargeForFloat(_) {
    fail failure(:unusable_data, "an estimate is too large to show")
  }

  io.write_stdout(text) catch e { fail failure(:output_lost, "the output is incomplete: {e}") }
}

fn main() -> u8 {
  options = cli.read<Options>("real-share") catch e { return cli.report(e) }
  run(options) catch e {
    return io.report(e.kind.exit_code, "real-share: {system.unquoted_line(e.message)}")
  }

  0
}
