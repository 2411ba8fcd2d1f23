// Calling the servers, and what's said when they or their settings are faulty.
import server/scenarios { CommandResult, checkpoint, run_command, set_peer }
import /src/main { notes_json, results_json, usual_report, with_servers }
import ./helpers { send, usual_command }

with scenarios

const try_without_notes = ". To do without, pass --no-notes"

fn expect_not_fetched(message: Str) {
  expect run_command(usual_command)
    == CommandResult { exit_code: 3, stderr: "real-share: can't get the {message}\n" }
}

test "each token goes to its own server, and isn't printed" {
  with_servers(() => {
    since = checkpoint()
    result = run_command("RESULTS_TOKEN=first-key SCOUTING_TOKEN=second-key {usual_command}")
    expect result == CommandResult { stdout: usual_report }
    keys_sent = ["results", "notes"].map(path => {
      call = since.outgoing_calls("GET /events/spring/{path}")[0]
      (call.contains("Bearer first-key"), call.contains("Bearer second-key"))
    })

    expect keys_sent == [(true, false), (false, true)]
  })
}

test "a token needs an https address, and isn't shown" {
  server = each("RESULTS", "SCOUTING")
  with_servers(() => {
    expect run_command("{server}_URL=http://far.invalid {server}_TOKEN=a-key {usual_command}")
      == CommandResult {
        exit_code: 2,
        stderr: "real-share: {server}_TOKEN needs an https address in {server}_URL, "
          + "unless the server is on this machine\n",
      }
  })
}

test "an odd event code that can be sent is sent as it is" {
  (code, sent) = each(("a%2fb", "a%252fb"), ("/a//b/", "%2Fa%2F%2Fb%2F"), ("~~a", "~~a"))
  with_servers(() => {
    since = checkpoint()
    _ = run_command("{code} --team 1")
    expect since.outgoing_calls("GET /events/{sent}/results").size == 1
  })
}

test "a server that recovers by the third try costs nothing" {
  with_servers(busy_calls: 2, () => {
    since = checkpoint()
    expect run_command(usual_command) == CommandResult { stdout: usual_report }
    expect since.outgoing_calls("GET /events/spring/results").size == 3
  })
}

test "a server that answers 404 isn't tried again" {
  with_servers(() => {
    set_peer("results", :status(404))
    since = checkpoint()
    expect_not_fetched("results: the peer refused it: 404")
    expect since.outgoing_calls("GET /events/spring/results").size == 1
  })
}

test "a server has 10 seconds to answer each try" {
  with_servers(() => {
    set_peer("results", :slow(9.5s))
    expect run_command(usual_command) == CommandResult { stdout: usual_report }

    set_peer("results", :slow(10.5s))
    since = checkpoint()
    expect_not_fetched("results: no response arrived in time")
    expect since.outgoing_calls("GET /events/spring/results").size == 3
  })
}

test "a server that keeps failing is tried three times" {
  with_servers(() => {
    set_peer("results", :status(503))
    since = checkpoint()
    result = run_command(usual_command)
    expect result.exit_code == 3 and result.stdout == ""
    expect result.stderr.contains("can't get the results")
    expect since.outgoing_calls("GET /events/spring/results").size == 3
  })
}

test "the scouting server is tried three times too" {
  with_servers(() => {
    set_peer("scouting", :status(each(429, 500, 502, 503, 504)))
    since = checkpoint()
    result = run_command(usual_command)
    expect result.exit_code == 3 and result.stdout == ""
    expect since.outgoing_calls("GET /events/spring/notes").size == 3
  })
}

test "without the scouting server there's no report, unless the user asks to do without" {
  with_servers(() => {
    set_peer("scouting", :down)
    refused = run_command(usual_command)
    expect refused.exit_code == 3 and refused.stdout == "" and refused.stderr.contains("--no-notes")

    result = run_command("{usual_command} --no-notes")
    expect result.exit_code == 0 and result.stdout.contains("\n0 notes used")
  })
}

test "a mistyped event is blamed on the results, even if the scouting server says so first" {
  with_servers(() => {
    set_peer("results", :slow(1s))
    expect run_command("sprung --team 1") == CommandResult {
      exit_code: 3,
      stderr: "real-share: can't get the results: the peer refused it: 404\n",
    }
  })
}

test "a refused connection or a timeout is reported once" {
  (response, message) = each<(scenarios.PeerResponse, Str)>(
    (:down, "the connection was refused. Check the address in RESULTS_URL"),
    (:stall, "no response arrived in time"),
  )
  with_servers(() => {
    set_peer("results", response)
    expect_not_fetched("results: {message}")
  })
}

test "a redirect isn't followed, and the setting with the address is named" {
  redirect = "the server answered 301, a redirect, which isn't followed. Check the address in"
  with_servers(() => {
    set_peer("scouting", :status(301))
    expect_not_fetched("notes: {redirect} SCOUTING_URL{try_without_notes}")
    set_peer("results", :status(301))
    expect_not_fetched("results: {redirect} RESULTS_URL")
  })
}

test "results that can't be read or used give no report" {
  with_servers(() => {
    send("results", results_json.replace("24", "-24"))
    expect run_command(usual_command) == CommandResult {
      exit_code: 3,
      stderr: "real-share: can't get the results: results[0].groups[0].score.tasks.*, line 3: "
        + "the response isn't the expected JSON: must be 0 to 4294967295\n",
    }

    send("results", results_json.replace("[7, 9]", "[7, 7]"))
    expect run_command(usual_command) == CommandResult {
      exit_code: 1,
      stderr: "real-share: the results can't be used: match 4 lists a robot twice\n",
    }
  })
}

test "a null in place of a list is named" {
  (peer, body, message) = each<(Str, Text, Text)>(
    ("scouting", `{"notes": null}`, "notes: notes is null{try_without_notes}"),
    ("results", `{"tasks": ["cargo"], "results": null}`, "results: results is null"),
    (
      "results",
      `{"tasks": ["cargo"], "results": [{"match": 1, "groups": null}]}`,
      "results: results[0].groups is null",
    ),
    (
      "results",
      `{"tasks": ["cargo"], "results": [{"match": 1, "groups": [{"robots": null}]}]}`,
      "results: results[0].groups[0].robots is null",
    ),
  )
  with_servers(() => {
    send(peer, body)
    expect_not_fetched(message)
  })
}

test "a server's text can't control the terminal" {
  with_servers(() => {
    send("results", results_json.replace("cargo", `\u001b[2J`))
    send("scouting", notes_json.replace("Bo", `\u001b[2J`))
    result = run_command(usual_command)
    expect result.exit_code == 0 and not result.stdout.bytes.has(27)
  })
}
