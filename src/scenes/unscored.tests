// Matches that have no score yet.
import json
import server/scenarios { CommandResult, run_command }
import /src/main { with_servers }
import /src/results { Listing, Published }
import /src/samples { note }
import ./events { cargo_only, cargo_pairs, demo_notes, demo_results, schedule, without_scores }
import ./helpers { lines_under, matches_due, report_with, send, serve, usual_command, watch_lines }

with scenarios

test "before any match is scored, nobody is ranked" {
  with_servers(() => {
    send("results", json.encode(cargo_only([schedule(1, [[1, 2]])])))
    result = run_command(usual_command)
    expect result.exit_code == 0
    expect result.stdout.contains("Partners for 1\n  No other robot's share is known yet.\n")
  })
}

test "a final that isn't filled in yet leaves the report as it was" {
  final = each(schedule(4, [[], []]), schedule(4, []))
  with_servers(() => {
    serve(cargo_pairs())
    without = report_with("")
    serve(cargo_pairs([final]))
    expect report_with("") == without
  })
}

test "a final that's partly filled in is scheduled for the robots that it lists" {
  with_servers(() => {
    serve(cargo_pairs([schedule(4, [[3, 5], []])]), [note("Ana", 4, 5, 4), note("Bo", 4, 6, 4)])
    printed = report_with("")
    expect printed.lines()[1]
      == "0 notes used, of 0 appearances. "
        + "Not used: 1 to check, 0 on replaced plays, 1 awaiting a score."
    expect [3, 5].all(robot => printed.contains("\n  {robot} (next in match 4): "))
    expect lines_under("Notes to check, which weren't used", printed)
      == ["Match 4, robot 6, by Bo: that robot isn't in that match. Was it match 3?"]
  })
}

test "filling in a final that's still listed as open takes a higher revision" {
  (open, filled_in) = (schedule(4, [[], []]), schedule(4, [[3], [5]]))
  with_servers(() => {
    serve(cargo_pairs([open, filled_in]))
    expect run_command(usual_command) == CommandResult {
      exit_code: 1,
      stderr: "real-share: the results can't be used: "
        + "match 4 has two results with the same play and revision\n",
    }

    serve(cargo_pairs([open, Listing { ..filled_in, revision: 1 }]))
    expect matches_due([3, 5], report_with("")) == ["next in match 4", "next in match 4"]
  })
}

test "scouts are sent to the next match that isn't overdue, and told of the one that is" {
  with_servers(() => {
    send("results", json.encode(without_scores(json.decode<Published>(demo_results), [2])))
    send("scouting", demo_notes)
    lines = watch_lines(run_command("spring --team 254 --top 4").stdout)
    expect lines[0] == "1678 (next in match 14; match 2 has no score): no usable notes"
    for robot in [7101, 7102] {
      expect lines.any(line => line.starts_with("{robot} (next in match 17): "))
    }
  })
}

test "a match is only overdue once a higher one has a score" {
  with_servers(() => {
    serve(without_scores(cargo_pairs(), [1, 2]))
    expect watch_lines(report_with("")).sorted() == [
      "1 (match 1 has no score): hasn't played",
      "2 (match 1 has no score): hasn't played",
      "3 (match 1 has no score): hasn't played",
      "4 (match 1 has no score): hasn't played",
      "5 (no match scheduled): played only 1 match; no usable notes",
      "6 (no match scheduled): played only 1 match; no usable notes",
    ]

    serve(without_scores(cargo_pairs(), [1, 2, 3]))
    expect watch_lines(report_with("")) == [
      "1 (next in match 1): hasn't played",
      "2 (next in match 1): hasn't played",
      "3 (next in match 1): hasn't played",
      "4 (next in match 1): hasn't played",
      "5 (next in match 3): hasn't played",
      "6 (next in match 3): hasn't played",
    ]
  })
}

test "a match stops being overdue if the only higher score is replaced by an unscored replay" {
  replay = Listing { ..schedule(3, [[5], [6]]), play: 2 }
  with_servers(() => {
    serve(without_scores(cargo_pairs(), [2]))
    expect matches_due([1, 2, 3, 4], report_with("")).all(due => due == "match 2 has no score")

    serve(without_scores(cargo_pairs([replay]), [2]))
    printed = report_with("")
    expect matches_due([1, 2, 3, 4], printed).all(due => due == "next in match 2")
    expect matches_due([5, 6], printed).all(due => due == "next in match 3")
  })
}
