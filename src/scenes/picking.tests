// The shortlist, and how partners, rivals and skipped robots change it.
import server/scenarios { run_command }
import /src/main { with_servers }
import /src/samples { first_play, note, scored }
import ./events { cargo_and_climb, cargo_pairs, climbing_pairs, solo_robots, without_scores }
import ./helpers {
  from_the_shares_on, lines_under, report_with, robots_to_watch, serve, share_rows, usual_command,
}

with scenarios

test "the shortlist is as long as was asked for" {
  with_servers(() => {
    report = run_command("{usual_command} --top 2").stdout
    expect report.lines()[5..8].map(line => line.words().list()[..2].join(" "))
      == ["1 3", "2 2", "Fit counts"]
  })
}

// Robots 7 and 8 have 10 climb and -10 cargo between them, so their whole fits add up to 0.
test "a fit that leaves out a task isn't shown as a lower bound" {
  with_servers(() => {
    published = cargo_and_climb([
      first_play(1, [scored([1], 0, 0), scored([2], 20, 0)]),
      first_play(2, [scored([2, 7, 8], 10, 10)]),
    ])
    serve(published, [note("Ana", 2, 7, climb: 10)])
    report = run_command(usual_command).stdout
    expect report.contains("  cargo: 7 and 8 (-10.0 between them)\n")
    expect not report.contains("at least")
  })
}

test "skipped robots make room on the shortlist for the next best" {
  with_servers(() => {
    serve(solo_robots())
    printed = report_with("--top 2 --skip 2,5")
    expect lines_under("Partners for 1", printed) == [
      "Rank Robot Fit Evidence cargo climb",
      "1 3 10.0 ±? thin 0.0 ±? 10.0 ±?",
      "2 4 9.0 ±? thin 16.0 ±? 1.0 ±?",
      "Fit counts cargo at 50% and climb at 100%.",
    ]
    expect robots_to_watch(printed) == [3, 4, 6, 1]
    expect not printed.contains("Groups so far")
    expect report_with("--top 2 --skip 5 --skip 2,5,1") == printed
  })
}

test "if every other robot is skipped, the shortlist says that none is free" {
  with_servers(() => {
    serve(solo_robots())
    expect lines_under("Partners for 1", report_with("--skip 2,3,4,5,6"))
      == ["No free robot's share is known."]
  })
}

test "an empty shortlist speaks of free robots even if only our own is skipped" {
  with_servers(() => {
    serve(without_scores(cargo_pairs(), [3]))
    expect lines_under("Partners for 1", report_with(""))
      == ["No other robot's share is known yet."]
    expect lines_under("Partners for 1", report_with("--skip 1"))
      == ["No free robot's share is known."]
  })
}

test "rival groups are added up, and their robots aren't free" {
  with_servers(() => {
    serve(solo_robots())
    printed = report_with("--rival 2,3 --rival 4,5 --skip 6")
    expect printed.contains("""

      Partners for 1
        No free robot's share is known.

      Groups so far
        Group    Total    cargo    climb
            1  20.0 ±?  20.0 ±?   0.0 ±?
          2,3  34.0 ±?   4.0 ±?  30.0 ±?
          4,5  41.0 ±?  36.0 ±?   5.0 ±?

      Worth watching again
      """)
    expect robots_to_watch(printed) == [1]
  })
}

test "the weights complement our whole group" {
  with_servers(() => {
    serve(solo_robots())
    printed = report_with("--with 2")
    expect lines_under("Partners for 1 and 2", printed) == [
      "Rank Robot Fit Evidence cargo climb",
      "1 5 16.7 ±? thin 20.0 ±? 4.0 ±?",
      "2 4 11.9 ±? thin 16.0 ±? 1.0 ±?",
      "3 6 6.9 ±? thin 8.0 ±? 2.0 ±?",
      "4 3 6.7 ±? thin 0.0 ±? 10.0 ±?",
      "Fit counts cargo at 70% and climb at 67%.",
    ]
    expect lines_under("Groups so far", printed)
      == ["Group Total cargo climb", "1,2 44.0 ±? 24.0 ±? 20.0 ±?"]
  })
}

test "rivals and skipped robots change no fit, and a skipped partner is still watched" {
  with_servers(() => {
    serve(solo_robots())
    printed = report_with("--with 2 --rival 6,5 --skip 3,5,2")
    expect lines_under("Partners for 1 and 2", printed) == [
      "Rank Robot Fit Evidence cargo climb",
      "1 4 11.9 ±? thin 16.0 ±? 1.0 ±?",
      "Fit counts cargo at 70% and climb at 67%.",
    ]
    expect lines_under("Groups so far", printed)
      == ["Group Total cargo climb", "1,2 44.0 ±? 24.0 ±? 20.0 ±?", "6,5 34.0 ±? 28.0 ±? 6.0 ±?"]
    expect robots_to_watch(printed) == [4, 1, 2]
    expect from_the_shares_on(printed) == from_the_shares_on(report_with(""))
  })
}

test "our group is named with our robot first, and then as given" {
  with_servers(() => {
    serve(solo_robots())
    printed = run_command("spring --with 6,2 --team 4 --with 3").stdout
    expect printed.contains("\nPartners for 4, 6, 2 and 3\n")
    expect lines_under("Groups so far", printed)
      == ["Group Total cargo climb", "4,6,2,3 61.0 ±? 28.0 ±? 33.0 ±?"]
  })
}

test "a group's share is known though its robots are inseparable" {
  with_servers(() => {
    serve(climbing_pairs())
    printed = report_with("--with 2 --rival 3,4 --rival 7,8")
    expect lines_under("Partners for 1 and 2", printed) == [
      "Rank Robot Fit Evidence cargo climb",
      "1 5 6.9 ±1.4 thin 9.0 ±2.2 3.0 ±1.0",
      "2 6 4.1 ±1.4 thin 6.0 ±2.2 1.0 ±1.0",
      "Fit counts cargo at 60% and climb at 50%.",
    ]
    expect lines_under("Groups so far", printed) == [
      "Group Total cargo climb",
      "1,2 18.0 ±1.7 12.0 ±1.6 6.0 ±0.7",
      "3,4 24.0 ±1.7 21.0 ±1.6 3.0 ±0.7",
      "7,8 - - -",
    ]
    expect robots_to_watch(printed) == [5, 6, 1, 2]
    expect from_the_shares_on(printed).count("  inseparable  inseparable\n") == 4
    expect from_the_shares_on(printed) == from_the_shares_on(report_with(""))
  })
}

test "a group's margin allows for its robots having played together" {
  with_servers(() => {
    serve(climbing_pairs(), [note("Ana", 1, 1, cargo: 4)])
    printed = report_with("--with 2 --rival 3,5")
    expect lines_under("Partners for 1 and 2", printed) == [
      "Rank Robot Fit Evidence cargo climb",
      "1 6 4.4 ±1.5 thin 6.0 ±2.2 1.0 ±1.0",
      "Fit counts cargo at 65% and climb at 50%.",
    ]
    expect lines_under("Groups so far", printed) == [
      "Group Total cargo climb",
      "1,2 18.0 ±1.7 12.0 ±1.6 6.0 ±0.7",
      "3,5 - inseparable inseparable",
    ]
    expect share_rows(printed)[..2] == ["1 2 1 4.0 ±2.2 inseparable", "2 2 0 8.0 ±2.7 inseparable"]
  })
}

test "a task in which our group's share is unknown counts for 75%, and isn't in its total" {
  with_servers(() => {
    serve(climbing_pairs(), [note("Ana", 1, 1, cargo: 4)])
    printed = report_with("--with 5")
    expect lines_under("Partners for 1 and 5", printed) == [
      "Rank Robot Fit Evidence cargo climb",
      "1 2 partial 4.9 ±1.7 thin 8.0 ±2.7 inseparable",
      "2 6 4.5 ±1.6 thin 6.0 ±2.2 1.0 ±1.0",
      "Fit counts cargo at 62% and climb at 75% (ours is unknown).",
      "A partial fit leaves out the inseparable tasks, which could raise or lower it.",
    ]
    expect lines_under("Groups so far", printed)
      == ["Group Total cargo climb", "1,5 partial 13.0 ±3.2 13.0 ±3.2 inseparable"]
  })
}
