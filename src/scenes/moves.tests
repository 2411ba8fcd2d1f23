// Putting notes right with --move.
import json
import server/scenarios { run_command }
import /src/main { with_servers }
import /src/notes { Note }
import /src/results { Group, Listing, Play, Points }
import /src/samples { first_play, note }
import ./events { cargo_only, cargo_pairs, climbing_pairs, demo_notes, demo_results, on_cargo }
import ./helpers { lines_under, report_with, robots_to_watch, send, serve, share_rows, watch_lines }

with scenarios

fn with_third_line(line: Str, printed: Str) -> Text {
  printed.replace("awaiting a score.\n", "awaiting a score.\n{line}\n")
}

// Match 4 was replayed, with robot 3 in place of 2, and match 5 has no score.
fn replay_and_schedule() -> List<Listing> {
  [
    first_play(4, [on_cargo([1, 2], 12)]),
    Listing { number: 4, play: 2, groups: [on_cargo([1, 3], 15)] },
    first_play(5, [Group { robots: [1, 7] }]),
  ]
}

test "the demo event's two slips are put right" {
  with_servers(() => {
    send("results", demo_results)
    send("scouting", demo_notes)
    printed =
      run_command("spring --team 254 --top 4 --move 2:1687=2:1678 --move 9:1678=8:1678").stdout
    expect printed.lines()[1..3] == [
      "39 notes used, of 27 appearances. "
        + "Not used: 0 to check, 1 on replaced plays, 0 awaiting a score.",
      "2 notes moved.",
    ]
    shortlisted = lines_under("Partners for 254", printed) else []
    expect shortlisted[1..5].map(line => line.words().list()[1..5].join(" "))
      == ["1678 25.7 ±1.2 fair", "971 25.3 ±1.0 fair", "2056 25.2 ±1.0 fair", "148 25.1 ±1.1 fair"]
    expect robots_to_watch(printed) == [7101, 7102]
    expect not printed.contains("Notes to check")
  })
}

test "a moved note is used" {
  with_servers(() => {
    serve(cargo_pairs(), [note("Ana", 1, 21, 4)])
    printed = report_with("--move 1:21=1:1")
    expect printed.lines()[2] == "1 note moved."
    expect share_rows(printed)[..2] == ["1 2 1 4.0 ±2.2", "2 2 0 8.0 ±2.7"]
    expect not printed.contains("Notes to check")
  })
}

test "moves go by what the scout wrote, in any order" {
  with_servers(() => {
    serve(cargo_pairs(), [note("Ana", 1, 1, 7), note("Bo", 1, 2, 3)])
    swapped = report_with("--move 1:1=1:2 --move 1:2=1:1")
    expect swapped.lines()[2] == "2 notes moved."
    expect share_rows(swapped)[..2] == ["1 2 1 3.8 ±1.5", "2 2 1 7.8 ±1.5"]

    serve(cargo_pairs(), [note("Ana", 3, 1, 3), note("Bo", 1, 1, 7)])
    expect report_with("--move 3:1=1:1 --move 1:1=1:2") == swapped
    expect report_with("--move 1:1=1:2 --move 3:1=1:1") == swapped
  })
}

test "moved notes join an appearance, and can conflict there" {
  with_servers(() => {
    serve(cargo_pairs(), [note("Ana", 1, 1, 2), note("Bo", 1, 21, 9), note("Cy", 1, 21, 4)])
    printed = report_with("--move 1:21=1:1")
    expect printed.lines()[1].starts_with("3 notes used, of 1 appearance.")
    expect printed.lines()[2] == "2 notes moved."
    expect share_rows(printed)[0] == "1 2 1 4.0 ±2.2"
    expect lines_under("Notes to check, which were used", printed)
      == ["Match 1, robot 1: the notes on cargo range from 2 to 9."]
  })
}

test "a moved note keeps its place, so a scout's later figure is still their vote" {
  (first, last) = each((21, 1), (1, 21))
  with_servers(() => {
    serve(cargo_pairs(), [note("Ana", 1, first, 2), note("Ana", 1, last, 4)])
    expect share_rows(report_with("--move 1:21=1:1"))[0] == "1 2 1 4.0 ±2.2"
  })
}

test "a move that finds no note only adds its line" {
  with_servers(() => {
    serve(cargo_pairs(), [note("Ana", 1, 21, 4)])
    plain = report_with("")
    expect plain.contains("Match 1, robot 21, by Ana") and not plain.contains("moved")
    expect report_with("--move 2:21=2:1") == with_third_line("0 notes moved.", plain)
    expect report_with("--move 1:21=1:1 --no-notes")
      == with_third_line("0 notes moved.", report_with("--no-notes"))
  })
}

test "a note that can't be read isn't moved" {
  with_servers(() => {
    send("results", json.encode(climbing_pairs()))
    send(
      "scouting",
      `{"notes": [{"scout": "Ana", "match": 1, "robot": 21, "tasks": {"cargo": -4}}]}`,
    )
    expect report_with("--move 1:21=1:1") == with_third_line("0 notes moved.", report_with(""))
  })
}

test "a moved note with no points is listed like any other, and isn't taken for zero" {
  with_servers(() => {
    serve(cargo_pairs(), [note("Ana", 1, 21), note("Bo", 1, 2)])
    printed = report_with("--move 1:21=1:1")
    expect printed.lines()[1].starts_with("0 notes used, of 0 appearances. Not used: 2 to check,")
    expect share_rows(printed)[..2] == ["1 2 0 inseparable", "2 2 0 inseparable"]
    expect lines_under("Notes to check, which weren't used", printed) == [
      "Match 1, robot 1, by Ana: it has no points for any official task.",
      "Match 1, robot 2, by Bo: it has no points for any official task.",
    ]
  })
}

test "moving an empty note doesn't hide thin evidence" {
  matches =
    List.filled_by(3, i => first_play(i + 1, [on_cargo([1], 5), on_cargo([2], Points(9 + i))]))
  with_servers(() => {
    serve(cargo_only(matches), [note("Ana", 1, 2, 9), Note { ..note("Bo", 2, 22), tasks: Map() }])
    printed = report_with("--move 2:22=2:2")
    expect printed.lines()[1..3] == [
      "1 note used, of 1 appearance. "
        + "Not used: 1 to check, 0 on replaced plays, 0 awaiting a score.",
      "1 note moved.",
    ]
    expect (lines_under("Partners for 1", printed) else [])[1].contains(" thin ")
    expect watch_lines(printed).has("2 (no match scheduled): watched in only 1 match")
    expect lines_under("Notes to check, which weren't used", printed)
      == ["Match 2, robot 2, by Bo: it has no points for any official task."]
  })
}

test "a moved note that the results rule out changes no share, and we're told of it" {
  (to, play, line) = each<(Str, Play?, Text)>(
    ("9:1", none, "Match 9, robot 1, by Ana: there's no such match."),
    ("3:50", none, "Match 3, robot 50, by Ana: that robot isn't in that match. Was it robot 5?"),
    (
      "3:6",
      none,
      "Match 3, robot 6, by Ana: that's more cargo than its whole group scored. "
        + "Was it robot 5?",
    ),
    ("3:5", 2, "Match 3, robot 5, by Ana: there's no such play of that match."),
    (
      "4:3",
      1,
      "Match 4, robot 3, by Ana: that robot is only in another play of that match. "
        + "Was it match 2?",
    ),
    (
      "4:1",
      none,
      "Match 4, robot 1, by Ana: "
        + "the match was replayed, and the note doesn't say which play it saw.",
    ),
  )
  with_servers(() => {
    serve(cargo_pairs(replay_and_schedule()), [Note { ..note("Ana", 1, 21, 7), play }])
    printed = report_with("--move 1:21={to}")
    expect printed.lines()[1].starts_with("0 notes used, of 0 appearances. Not used: 1 to check,")
    expect printed.lines()[2] == "1 note moved."
    expect share_rows(printed) == share_rows(report_with("--no-notes"))
    expect lines_under("Notes to check, which weren't used", printed) == [line]
  })
}

test "a note that's moved to a replaced play or an unscored match is only counted" {
  (to, counts) = each(
    ("4:1", "1 on replaced plays, 0 awaiting a score."),
    ("5:7", "0 on replaced plays, 1 awaiting a score."),
  )
  with_servers(() => {
    serve(cargo_pairs(replay_and_schedule()), [Note { ..note("Ana", 1, 21, 7), play: 1 }])
    printed = report_with("--move 1:21={to}")
    expect printed.lines()[1..3]
      == ["0 notes used, of 0 appearances. Not used: 0 to check, {counts}", "1 note moved."]
    expect share_rows(printed) == share_rows(report_with("--no-notes"))
    expect not printed.contains("Notes to check")
  })
}

test "a note that names the replay can be moved to it" {
  with_servers(() => {
    serve(cargo_pairs(replay_and_schedule()), [Note { ..note("Ana", 1, 21, 7), play: 2 }])
    expect report_with("--move 1:21=4:3").lines()[1].starts_with("1 note used, of 1 appearance.")
  })
}
