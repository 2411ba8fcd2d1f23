// Runs the real main against fake servers, on a simulated network. The tests of each subject are
// in scenes/. Those here cover the run as a whole, or need main's private names.
import web
import server/scenarios {
  CommandResult, FakeResponse, PeerRequest, Peers, peer_address, run_command,
}
import ./scenes/helpers { usual_command }

with scenarios

// Match 1 was replayed, match 2 was corrected, and robots 7 and 8 have only played together.
pub const results_json: Str = embed "../test/spring-results.json"
pub const notes_json: Str = embed "../test/spring-notes.json"
pub const usual_report: Str = embed "../test/spring-report.txt"

const code_pieces: [Str] = [
  "",
  "a",
  "é",
  " ",
  "?",
  "#",
  ".",
  "/",
  `\`,
  ";",
  "%",
  "%2e",
  "%252E",
  "%2f",
  "%5c",
  "%00",
  "%c0",
]

// The servers answer 503 to their first `busy_calls` calls.
shared type Servers { busy_calls: Size }

Servers is Peers {
  fn respond(edit self, request: PeerRequest) -> FakeResponse {
    if @busy_calls > 0 {
      @busy_calls -= 1
      return FakeResponse { status: 503 }
    }

    match (request.peer, request.route) {
      ("results", ["GET", "events", "spring", "results"]) => FakeResponse { body: results_json }
      ("scouting", ["GET", "events", "spring", "notes"]) => FakeResponse { body: notes_json }
      else => FakeResponse { status: 404 }
    }
  }
}

pub fn with_servers(busy_calls: Size = 0, scene: fn()) {
  variables: [Str] = [
    "RESULTS_URL={peer_address("results")}",
    "SCOUTING_URL={peer_address("scouting")}",
  ]
  with Peers = Servers { busy_calls } {
    scenarios.run(main, autostart: false, settings: variables, scene)
  }
}

test "the whole report" {
  with_servers(() => {
    expect run_command(usual_command) == CommandResult { stdout: usual_report }
  })
}

test "whatever fails, the report is whole or the command says why it isn't" {
  with_servers(() => {
    result = simulate(() => run_command(usual_command))
    match result.exit_code {
      3 => expect result.stdout == "" and result.stderr.contains("real-share: can't get the")
      4 => {
        expect usual_report.starts_with(result.stdout)
        expect result.stderr.contains("real-share: the output is incomplete")
      }
      137 => expect usual_report.starts_with(result.stdout)  // The simulation killed it.
      else => expect result.exit_code == 0 and result.stdout == usual_report
    }
  })
}

test "a missing setting is named" {
  scenarios.run(main, autostart: false, () => {
    expect run_command(usual_command)
      == CommandResult { exit_code: 2, stderr: "real-share: RESULTS_URL isn't set\n" }
  })
}

test "an event code is accepted just when the HTTP client will send it" {
  code = "{each(code_pieces)}{each(code_pieces)}{each(code_pieces)}"
  api = web.Client { site: web.site("https://results.example") }
  var http = web.FakeHttp { replies: [web.reply(200)] }
  with Http = edit http { _ = api.send("/events/{code}/results", web.Request {}) }
  expect (EventCode.of(code) is not none) == (http.sent.size == 1)
}
