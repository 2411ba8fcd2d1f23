// These tests run the real main against fake servers, on a simulated network.
import json
import server/scenarios {
  Behavior, CommandResult, FakeResponse, PeerRequest, Peers, checkpoint, peer_address, run_command,
  set_peer, set_peer_behavior, start_command,
}
import ./results { Match }
import ./samples { first_play, scored }

with scenarios

// Match 1 was replayed, match 2 was corrected, and robots 7 and 8 have only played together.
const results_json: Str = embed "../test/spring-results.json"
const notes_json: Str = embed "../test/spring-notes.json"
const usual_report: Str = embed "../test/spring-report.txt"

shared type Servers {}

Servers is Peers {
  fn respond(edit self, request: PeerRequest) -> FakeResponse {
    match (request.peer, request.route) {
      ("results", ["GET", "events", "spring", "results"]) => FakeResponse { body: results_json }
      ("scouting", ["GET", "events", "spring", "notes"]) => FakeResponse { body: notes_json }
      else => FakeResponse { status: 404 }
    }
  }
}

with Peers = Servers {}

fn with_servers(scene: fn()) {
  variables: [Str] = [
    "RESULTS_URL={peer_address("results")}",
    "SCOUTING_URL={peer_address("scouting")}",
  ]
  scenarios.run(main, autostart: false, settings: variables, scene)
}

const usual_command = "spring --team 1"

test "the whole report" {
  with_servers(() => {
    expect run_command(usual_command) == CommandResult { stdout: usual_report }
  })
}

test "whatever fails, the report is whole or the command says why it isn't" {
  with_servers(() => {
    result = simulate(() => run_command(usual_command))
    match result.exit_code {
      3 => expect result.stdout == "" and result.stderr.contains("real-share: can't get the")
      4 => {
        expect usual_report.starts_with(result.stdout)
        expect result.stderr.contains("real-share: the output is incomplete")
      }
      137 => expect usual_report.starts_with(result.stdout)  // The simulation killed it.
      else => expect result.exit_code == 0 and result.stdout == usual_report
    }
  })
}

test "a server that keeps failing is tried three times" {
  with_servers(() => {
    set_peer("results", :status(503))
    since = checkpoint()
    result = run_command(usual_command)
    expect result.exit_code == 3 and result.stdout == ""
    expect result.stderr.contains("can't get the results")
    expect since.outgoing_calls("GET /events/spring/results").size == 3
  })
}

test "results that can't be read or used give no report" {
  with_servers(() => {
    set_peer_behavior("results", Behavior { body: results_json.replace("24", "-24") })
    expect run_command(usual_command) == CommandResult {
      exit_code: 3,
      stderr: "real-share: can't get the results: results[0].groups[0].score.tasks.*, line 3: "
        + "the response isn't the expected JSON: must be 0 to 4294967295\n",
    }

    set_peer_behavior("results", Behavior { body: results_json.replace("[7, 9]", "[7, 7]") })
    expect run_command(usual_command) == CommandResult {
      exit_code: 1,
      stderr: "real-share: the results can't be used: match 4 lists a robot twice\n",
    }
  })
}

test "a missing setting is named" {
  scenarios.run(main, autostart: false, () => {
    expect run_command(usual_command)
      == CommandResult { exit_code: 2, stderr: "real-share: RESULTS_URL isn't set\n" }
  })
}

test "a server's text can't control the terminal" {
  with_servers(() => {
    set_peer_behavior("results", Behavior { body: results_json.replace("cargo", `\u001b[2J`) })
    set_peer_behavior("scouting", Behavior { body: notes_json.replace("Bo", `\u001b[2J`) })
    result = run_command(usual_command)
    expect result.exit_code == 0 and not result.stdout.bytes.has(27)
  })
}

test "without the scouting server there's no report, unless the user asks to do without" {
  with_servers(() => {
    set_peer("scouting", :down)
    refused = run_command(usual_command)
    expect refused.exit_code == 3 and refused.stdout == "" and refused.stderr.contains("--no-notes")

    result = run_command("{usual_command} --no-notes")
    expect result.exit_code == 0 and result.stdout.contains("\n0 notes used")
  })
}

test "each token goes to its own server, and isn't printed" {
  with_servers(() => {
    since = checkpoint()
    result = run_command("RESULTS_TOKEN=first-key SCOUTING_TOKEN=second-key {usual_command}")
    expect result == CommandResult { stdout: usual_report }
    keys_sent = ["results", "notes"].map(path => {
      call = since.outgoing_calls("GET /events/spring/{path}")[0]
      (call.contains("Bearer first-key"), call.contains("Bearer second-key"))
    })

    expect keys_sent == [(true, false), (false, true)]
  })
}

test "a team that isn't at the event is refused" {
  with_servers(() => {
    expect run_command("spring --team 55") == CommandResult {
      exit_code: 1,
      stderr: "real-share: robot 55 isn't in any match of this event\n",
    }
  })
}

test "before any match is scored, nobody is ranked" {
  with_servers(() => {
    schedule = `{"tasks": ["cargo"], "results": [{"match": 1, "groups": [{"robots": [1, 2]}]}]}`
    set_peer_behavior("results", Behavior { body: schedule })
    result = run_command(usual_command)
    expect result.exit_code == 0
    expect result.stdout.contains("Partners for 1\n  No other robot's share is known yet.\n")
  })
}

test "a mistyped event is blamed on the results, even if the scouting server says so first" {
  with_servers(() => {
    set_peer("results", :slow(1s))
    expect run_command("sprung --team 1") == CommandResult {
      exit_code: 3,
      stderr: "real-share: can't get the results: the peer refused it: 404\n",
    }
  })
}

// Robots 7 and 8 have 10 climb and -10 cargo between them, so their whole fits add up to 0.
test "a fit that leaves out a task isn't shown as a lower bound" {
  with_servers(() => {
    matches: List<Match> = [
      first_play(1, [scored([1], 0, 0), scored([2], 20, 0)]),
      first_play(2, [scored([2, 7, 8], 10, 10)]),
    ]
    published = Published { tasks: ["cargo", "climb"], results: matches }
    set_peer_behavior("results", Behavior { body: json.encode(published) })
    set_peer_behavior("scouting", Behavior {
      body: `{"notes": [{"scout": "Ana", "match": 2, "robot": 7, "tasks": {"climb": 10}}]}`,
    })

    report = run_command(usual_command).stdout
    expect report.contains("  cargo: 7 and 8 (-10.0 between them)\n")
    expect not report.contains("at least")
  })
}

test "an event code that can't go in an address is a wrong option" {
  code = each(`""`, ".", "..", "a/../b")
  with_servers(() => {
    expect run_command("{code} --team 1") == CommandResult {
      exit_code: 2,
      stderr: "real-share: EVENT: isn't a valid event code (see --help)\n",
    }
  })
}

test "the shortlist is as long as was asked for" {
  with_servers(() => {
    report = run_command("{usual_command} --top 2").stdout
    expect report.lines()[5..8].map(line => line.words().list()[..2].join(" "))
      == ["1 3", "2 2", "Fit counts"]
  })
}

test "a note that can't be read is reported, and the ones around it are still used" {
  (damaged, reason) = each(
    ("null", "is null"),
    ("[]", "must be an object"),
    (`{"match": 2, "robot": 3, "tasks": {}}`, "scout is needed"),
    (`{"scout": "Bo", "match": 2, "robot": 3, "robot": 2, "tasks": {}}`, "robot appears twice"),
    (
      `{"scout": "Bo", "match": 2, "robot": 3, "tasks": {"climb": -1}}`,
      "tasks.climb must be 0 to 4294967295",
    ),
    (
      `{"scout": "Bo", "match": 2, "robot": 3, "tasks": {"climb": 2.5}}`,
      "tasks.climb must be a whole number",
    ),
  )
  with_servers(() => {
    good = `{"scout": "Ana", "match": 2, "robot": 3, "tasks": {"climb": 2}}`
    set_peer_behavior("scouting", Behavior { body: "\{\"notes\": [{good}, {damaged}, {good}]}" })
    result = run_command(usual_command)
    expect result.exit_code == 0
    expect result.stdout.contains("\n2 notes used, of 1 appearance. Not used: 1 to check,")
    expect result.stdout.contains("  Note 2 in the list can't be read: {reason}.\n")
  })
}

test "the scouting server is tried three times too" {
  with_servers(() => {
    set_peer("scouting", :status(each(429, 500, 502, 503, 504)))
    since = checkpoint()
    result = run_command(usual_command)
    expect result.exit_code == 3 and result.stdout == ""
    expect since.outgoing_calls("GET /events/spring/notes").size == 3
  })
}
