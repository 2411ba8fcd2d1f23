// These tests run the real main against fake servers, on a simulated network.
import json
import server/scenarios {
  Behavior, CommandResult, FakeResponse, PeerRequest, Peers, checkpoint, peer_address, run_command,
  set_peer, set_peer_behavior, start_command,
}
import web
import ./notes { Note }
import ./results { Group, Match, MatchNumber, Play, Points, Score }
import ./samples { first_play, note, scored }
import ./scenes/helpers {
  expect_wrong_option, from_the_shares_on, lines_under, report_with, robots_to_watch, send, serve,
  share_rows, usual_command, watch_lines,
}
import ./scenes/events {
  cargo_and_climb, cargo_only, cargo_pairs, climbing_pairs, demo_notes, demo_results, on_cargo,
  schedule, solo_robots, without_scores,
}

with scenarios

// Match 1 was replayed, match 2 was corrected, and robots 7 and 8 have only played together.
pub const results_json: Str = embed "../test/spring-results.json"
pub const notes_json: Str = embed "../test/spring-notes.json"
pub const usual_report: Str = embed "../test/spring-report.txt"

shared type Servers {}

Servers is Peers {
  fn respond(edit self, request: PeerRequest) -> FakeResponse {
    match (request.peer, request.route) {
      ("results", ["GET", "events", "spring", "results"]) => FakeResponse { body: results_json }
      ("scouting", ["GET", "events", "spring", "notes"]) => FakeResponse { body: notes_json }
      else => FakeResponse { status: 404 }
    }
  }
}

pub fn with_servers(scene: fn()) {
  variables: [Str] = [
    "RESULTS_URL={peer_address("results")}",
    "SCOUTING_URL={peer_address("scouting")}",
  ]
  with Peers = Servers {} {
    scenarios.run(main, autostart: false, settings: variables, scene)
  }
}

test "the whole report" {
  with_servers(() => {
    expect run_command(usual_command) == CommandResult { stdout: usual_report }
  })
}

test "whatever fails, the report is whole or the command says why it isn't" {
  with_servers(() => {
    result = simulate(() => run_command(usual_command))
    match result.exit_code {
      3 => expect result.stdout == "" and result.stderr.contains("real-share: can't get the")
      4 => {
        expect usual_report.starts_with(result.stdout)
        expect result.stderr.contains("real-share: the output is incomplete")
      }
      137 => expect usual_report.starts_with(result.stdout)  // The simulation killed it.
      else => expect result.exit_code == 0 and result.stdout == usual_report
    }
  })
}

test "a missing setting is named" {
  scenarios.run(main, autostart: false, () => {
    expect run_command(usual_command)
      == CommandResult { exit_code: 2, stderr: "real-share: RESULTS_URL isn't set\n" }
  })
}

const code_pieces: [Str] = [
  "",
  "a",
  "é",
  " ",
  "?",
  "#",
  ".",
  "/",
  `\`,
  ";",
  "%",
  "%2e",
  "%252E",
  "%2f",
  "%5c",
  "%00",
  "%c0",
]

test "an event code is accepted just when the HTTP client will send it" {
  code = "{each(code_pieces)}{each(code_pieces)}{each(code_pieces)}"
  api = web.Client { site: web.site("https://results.example") }
  var http = web.FakeHttp { replies: [web.reply(200)] }
  with Http = edit http { _ = api.send("/events/{code}/results", web.Request {}) }
  expect (EventCode.of(code) is not none) == (http.sent.size == 1)
}

test "the demo event's two slips are put right" {
  with_servers(() => {
    send("results", demo_results)
    send("scouting", demo_notes)
    printed =
      run_command("spring --team 254 --top 4 --move 2:1687=2:1678 --move 9:1678=8:1678").stdout
    expect printed.lines()[1..3] == [
      "39 notes used, of 27 appearances. "
        + "Not used: 0 to check, 1 on replaced plays, 0 awaiting a score.",
      "2 notes moved.",
    ]
    shortlisted = lines_under("Partners for 254", printed) else []
    expect shortlisted[1..5].map(line => line.words().list()[1..5].join(" "))
      == ["1678 25.7 ±1.2 fair", "971 25.3 ±1.0 fair", "2056 25.2 ±1.0 fair", "148 25.1 ±1.1 fair"]
    expect robots_to_watch(printed) == [7101, 7102]
    expect not printed.contains("Notes to check")
  })
}

fn with_third_line(line: Str, printed: Str) -> Text {
  printed.replace("awaiting a score.\n", "awaiting a score.\n{line}\n")
}

test "a moved note is used" {
  with_servers(() => {
    serve(cargo_pairs(), [note("Ana", 1, 21, 4)])
    printed = report_with("--move 1:21=1:1")
    expect printed.lines()[2] == "1 note moved."
    expect share_rows(printed)[..2] == ["1 2 1 4.0 ±2.2", "2 2 0 8.0 ±2.7"]
    expect not printed.contains("Notes to check")
  })
}

test "moves go by what the scout wrote, in any order" {
  with_servers(() => {
    serve(cargo_pairs(), [note("Ana", 1, 1, 7), note("Bo", 1, 2, 3)])
    swapped = report_with("--move 1:1=1:2 --move 1:2=1:1")
    expect swapped.lines()[2] == "2 notes moved."
    expect share_rows(swapped)[..2] == ["1 2 1 3.8 ±1.5", "2 2 1 7.8 ±1.5"]

    serve(cargo_pairs(), [note("Ana", 3, 1, 3), note("Bo", 1, 1, 7)])
    expect report_with("--move 3:1=1:1 --move 1:1=1:2") == swapped
    expect report_with("--move 1:1=1:2 --move 3:1=1:1") == swapped
  })
}

test "moved notes join an appearance, and can conflict there" {
  with_servers(() => {
    serve(cargo_pairs(), [note("Ana", 1, 1, 2), note("Bo", 1, 21, 9), note("Cy", 1, 21, 4)])
    printed = report_with("--move 1:21=1:1")
    expect printed.lines()[1].starts_with("3 notes used, of 1 appearance.")
    expect printed.lines()[2] == "2 notes moved."
    expect share_rows(printed)[0] == "1 2 1 4.0 ±2.2"
    expect lines_under("Notes to check, which were used", printed)
      == ["Match 1, robot 1: the notes on cargo range from 2 to 9."]
  })
}

test "a moved note keeps its place, so a scout's later figure is still their vote" {
  (first, last) = each((21, 1), (1, 21))
  with_servers(() => {
    serve(cargo_pairs(), [note("Ana", 1, first, 2), note("Ana", 1, last, 4)])
    expect share_rows(report_with("--move 1:21=1:1"))[0] == "1 2 1 4.0 ±2.2"
  })
}

test "a move that finds no note only adds its line" {
  with_servers(() => {
    serve(cargo_pairs(), [note("Ana", 1, 21, 4)])
    plain = report_with("")
    expect plain.contains("Match 1, robot 21, by Ana") and not plain.contains("moved")
    expect report_with("--move 2:21=2:1") == with_third_line("0 notes moved.", plain)
    expect report_with("--move 1:21=1:1 --no-notes")
      == with_third_line("0 notes moved.", report_with("--no-notes"))
  })
}

test "a note that can't be read isn't moved" {
  with_servers(() => {
    send("results", json.encode(climbing_pairs()))
    send(
      "scouting",
      `{"notes": [{"scout": "Ana", "match": 1, "robot": 21, "tasks": {"cargo": -4}}]}`,
    )
    expect report_with("--move 1:21=1:1") == with_third_line("0 notes moved.", report_with(""))
  })
}

test "a moved note with no points is listed like any other, and isn't taken for zero" {
  with_servers(() => {
    serve(cargo_pairs(), [note("Ana", 1, 21), note("Bo", 1, 2)])
    printed = report_with("--move 1:21=1:1")
    expect printed.lines()[1].starts_with("0 notes used, of 0 appearances. Not used: 2 to check,")
    expect share_rows(printed)[..2] == ["1 2 0 inseparable", "2 2 0 inseparable"]
    expect lines_under("Notes to check, which weren't used", printed) == [
      "Match 1, robot 1, by Ana: it has no points for any official task.",
      "Match 1, robot 2, by Bo: it has no points for any official task.",
    ]
  })
}

test "moving an empty note doesn't hide thin evidence" {
  matches =
    List.filled_by(3, i => first_play(i + 1, [on_cargo([1], 5), on_cargo([2], Points(9 + i))]))
  with_servers(() => {
    serve(cargo_only(matches), [note("Ana", 1, 2, 9), Note { ..note("Bo", 2, 22), tasks: Map() }])
    printed = report_with("--move 2:22=2:2")
    expect printed.lines()[1..3] == [
      "1 note used, of 1 appearance. "
        + "Not used: 1 to check, 0 on replaced plays, 0 awaiting a score.",
      "1 note moved.",
    ]
    expect (lines_under("Partners for 1", printed) else [])[1].contains(" thin ")
    expect watch_lines(printed).has("2 (no match scheduled): watched in only 1 match")
    expect lines_under("Notes to check, which weren't used", printed)
      == ["Match 2, robot 2, by Bo: it has no points for any official task."]
  })
}

// Match 4 was replayed, with robot 3 in place of 2, and match 5 has no score.
fn replay_and_schedule() -> List<Match> {
  [
    first_play(4, [on_cargo([1, 2], 12)]),
    Match { number: 4, play: 2, groups: [on_cargo([1, 3], 15)] },
    first_play(5, [Group { robots: [1, 7] }]),
  ]
}

test "a moved note that the results rule out changes no share, and we're told of it" {
  (to, play, line) = each<(Str, Play?, Text)>(
    ("9:1", none, "Match 9, robot 1, by Ana: there's no such match."),
    ("3:50", none, "Match 3, robot 50, by Ana: that robot isn't in that match. Was it robot 5?"),
    (
      "3:6",
      none,
      "Match 3, robot 6, by Ana: that's more cargo than its whole group scored. "
        + "Was it robot 5?",
    ),
    ("3:5", 2, "Match 3, robot 5, by Ana: there's no such play of that match."),
    (
      "4:3",
      1,
      "Match 4, robot 3, by Ana: that robot is only in another play of that match. "
        + "Was it match 2?",
    ),
    (
      "4:1",
      none,
      "Match 4, robot 1, by Ana: "
        + "the match was replayed, and the note doesn't say which play it saw.",
    ),
  )
  with_servers(() => {
    serve(cargo_pairs(replay_and_schedule()), [Note { ..note("Ana", 1, 21, 7), play }])
    printed = report_with("--move 1:21={to}")
    expect printed.lines()[1].starts_with("0 notes used, of 0 appearances. Not used: 1 to check,")
    expect printed.lines()[2] == "1 note moved."
    expect share_rows(printed) == share_rows(report_with("--no-notes"))
    expect lines_under("Notes to check, which weren't used", printed) == [line]
  })
}

test "a note that's moved to a replaced play or an unscored match is only counted" {
  (to, counts) = each(
    ("4:1", "1 on replaced plays, 0 awaiting a score."),
    ("5:7", "0 on replaced plays, 1 awaiting a score."),
  )
  with_servers(() => {
    serve(cargo_pairs(replay_and_schedule()), [Note { ..note("Ana", 1, 21, 7), play: 1 }])
    printed = report_with("--move 1:21={to}")
    expect printed.lines()[1..3]
      == ["0 notes used, of 0 appearances. Not used: 0 to check, {counts}", "1 note moved."]
    expect share_rows(printed) == share_rows(report_with("--no-notes"))
    expect not printed.contains("Notes to check")
  })
}

test "a note that names the replay can be moved to it" {
  with_servers(() => {
    serve(cargo_pairs(replay_and_schedule()), [Note { ..note("Ana", 1, 21, 7), play: 2 }])
    expect report_with("--move 1:21=4:3").lines()[1].starts_with("1 note used, of 1 appearance.")
  })
}
