// Which of a match's listings stands, and which are refused.
import json
import server/scenarios { CommandResult, run_command }
import /src/main { with_servers }
import /src/notes { Note }
import /src/results { Group, Listing, Points, Published }
import /src/samples { first_play, note }
import ./events { cargo_only, cargo_pairs, on_cargo, schedule }
import ./helpers { send, serve, usual_command }

with scenarios

const four_to_six_report = """
  1 match scored (0 replayed, 0 corrected), with 0 penalty points credited to no robot.
  0 notes used, of 0 appearances. Not used: 0 to check, 0 on replaced plays, 0 awaiting a score.

  Partners for 1
    Rank  Robot     Fit  Evidence   cargo
       1      2  4.0 ±?      thin  6.0 ±?
    Fit counts cargo at 67%.

  Worth watching again
    2 (no match scheduled): played only 1 match; no usable notes
    1 (no match scheduled): played only 1 match; no usable notes

  Each robot's points per match (± one standard error)
    Robot  Played  Watched   cargo
        1       1        0  4.0 ±?
        2       1        0  6.0 ±?

  """

const twins_refusal = "real-share: the results can't be used: "
  + "match 1 has two results with the same play and revision\n"

// Robot 1 plays robot 2 in match 1.
fn duel(ours: Points, theirs: Points) -> Listing {
  first_play(1, [on_cargo([1], ours), on_cargo([2], theirs)])
}

// Has the test run once for each order of the listings.
fn in_any_order(listings: [Listing]) -> Published {
  var sent = List<Listing>()
  for listing in listings { sent.insert(each(0..=sent.size), listing) }
  cargo_only(sent)
}

test "a score takes over from the schedule, and isn't a correction" {
  with_servers(() => {
    serve(in_any_order([schedule(1, [[1], [each(2, 3)]]), duel(4, 6)]))
    expect run_command(usual_command) == CommandResult { stdout: four_to_six_report }
  })
}

test "a robot that was only on the schedule of a scored match isn't at the event" {
  with_servers(() => {
    serve(in_any_order([schedule(1, [[1], [3]]), duel(4, 6)]))
    expect run_command("spring --team 3") == CommandResult {
      exit_code: 1,
      stderr: "real-share: robot 3 isn't in any match of this event\n",
    }
  })
}

test "a note is checked against the robots that scored, and not those on the schedule" {
  with_servers(() => {
    serve(in_any_order([schedule(1, [[1], [3]]), duel(4, 6)]), [note("Ana", 1, 3, 5)])
    expect run_command(usual_command).stdout.lines().last()
      == "  Match 1, robot 3, by Ana: that robot isn't in that match. Was it robot 2?"
  })
}

test "a higher play or revision takes over even if it has no score" {
  later = each(
    Listing { ..schedule(1, [[1], [2]]), play: 2 },
    Listing { ..schedule(1, [[1], [2]]), revision: 1 },
  )
  with_servers(() => {
    serve(in_any_order([schedule(1, [[1], [2]]), duel(4, 6), later]))
    result = run_command(usual_command)
    expect result.exit_code == 0 and result.stdout.starts_with("0 matches scored")
    expect result.stdout.contains("Partners for 1\n  No other robot's share is known yet.\n")
    expect [1, 2].all(robot => result.stdout.contains("  {robot} (next in match 1)"))
  })
}

test "two different scores are refused, even beside a schedule" {
  with_servers(() => {
    serve(in_any_order([schedule(1, [[1], [2]]), duel(4, 6), duel(4, 7)]))
    expect run_command(usual_command) == CommandResult { exit_code: 1, stderr: twins_refusal }
  })
}

test "a listing with a score for only one group isn't ignored as a schedule" {
  half_scored = first_play(1, [on_cargo([1], 4), Group { robots: [2] }])
  with_servers(() => {
    serve(in_any_order([schedule(1, [[1], [2]]), duel(4, 6), half_scored]))
    result = run_command(usual_command)
    expect result.exit_code == 1 and result.stdout == ""
  })
}

test "two different schedules are refused while there's no score" {
  with_servers(() => {
    serve(in_any_order([schedule(1, [[1], [2]]), schedule(1, [[1], [3]])]))
    expect run_command(usual_command) == CommandResult { exit_code: 1, stderr: twins_refusal }
  })
}

test "once there's a score, its schedules needn't agree or make sense" {
  with_servers(() => {
    serve(in_any_order([
      schedule(1, [[1], [2]]),
      schedule(1, [[1], [3]]),
      duel(4, 6),
      first_play(1, []),
    ]))
    expect run_command(usual_command) == CommandResult { stdout: four_to_six_report }
  })
}

test "the score says who was in a play that was later replayed" {
  replay = Listing { ..duel(5, 7), play: 2 }
  scouted = [2, 3].map(robot => Note { ..note("Ana", 1, robot, 3), play: 1 })
  with_servers(() => {
    serve(in_any_order([schedule(1, [[1], [3]]), duel(4, 6), replay]), scouted)
    report = run_command(usual_command).stdout
    expect report.lines()[1]
      .ends_with("Not used: 1 to check, 1 on replaced plays, 0 awaiting a score.")
    expect report.ends_with(
      "which weren't used\n  Match 1, robot 3, by Ana: that robot isn't in that match.\n"
    )
  })
}

test "a score for an empty group is refused, and so is a schedule that has a robot twice" {
  (final, defect) = each(
    (first_play(4, [on_cargo([3, 5], 9), on_cargo([], 0)]), "has a group with no robots"),
    (schedule(4, [[3, 5], [3]]), "lists a robot twice"),
    (schedule(4, [[3, 3], []]), "lists a robot twice"),
  )
  with_servers(() => {
    serve(cargo_pairs([final]))
    expect run_command(usual_command) == CommandResult {
      exit_code: 1,
      stderr: "real-share: the results can't be used: match 4 {defect}\n",
    }
  })
}

test "a listing that can't be read stops the report, even once it's corrected" {
  correction = Listing { number: 3, revision: 1, groups: [on_cargo([5], 9), on_cargo([6], 6)] }
  (before, after) = json.encode(cargo_pairs([correction])).cut_text(`"cargo":9`)
  with_servers(() => {
    send("results", before + `"cargo":-10` + (after else panic("robot 5 scored 9")))
    result = run_command(usual_command)
    expect result.exit_code == 3 and result.stdout == ""
    expect result.stderr.contains("must be 0 to 4294967295")
  })
}
