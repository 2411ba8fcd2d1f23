// Reading the scouts' notes, and counting their votes.
import server/scenarios { run_command }
import /src/main { with_servers }
import /src/results { Points }
import /src/samples { note }
import ./events { cargo_pairs }
import ./helpers { lines_under, report_with, send, serve, share_rows, usual_command }

with scenarios

// Each note has a scout and their figure for robot 1 in match 1. Returns the cargo of robots 1
// and 2.
fn shares_after(figures: [(Str, Points)]) -> List<Text> {
  serve(cargo_pairs(), figures.map(((scout, points)) => note(scout, 1, 1, points)))
  share_rows(report_with(""))[..2].map(row => row.words().list()[3..].join(" "))
}

test "a note that can't be read is reported, and the ones around it are still used" {
  (damaged, reason) = each(
    ("null", "is null"),
    ("[]", "must be an object"),
    (`{"match": 2, "robot": 3, "tasks": {}}`, "scout is needed"),
    (`{"scout": "Ana", "match": 1, "robot": 1, "tasks": null}`, "tasks is null"),
    (`{"scout": "Bo", "match": 2, "robot": 3, "robot": 2, "tasks": {}}`, "robot appears twice"),
    (
      `{"scout": "Bo", "match": 2, "robot": 3, "tasks": {"climb": -1}}`,
      "tasks.climb must be 0 to 4294967295",
    ),
    (
      `{"scout": "Bo", "match": 2, "robot": 3, "tasks": {"climb": 2.5}}`,
      "tasks.climb must be a whole number",
    ),
  )
  with_servers(() => {
    good = `{"scout": "Ana", "match": 2, "robot": 3, "tasks": {"climb": 2}}`
    send("scouting", "\{\"notes\": [{good}, {damaged}, {good}]}")
    result = run_command(usual_command)
    expect result.exit_code == 0
    expect result.stdout.contains("\n2 notes used, of 1 appearance. Not used: 1 to check,")
    expect result.stdout.contains("  Note 2 in the list can't be read: {reason}.\n")
  })
}

test "a scout who types their name in another case still has one vote" {
  (first, second) = each(("İpek", "ipek"), ("Ali", "ALİ"), ("Işık", "IŞIK"), ("Groß", "GROSS"))
  with_servers(() => {
    expect shares_after([(first, 7), (second, 4)]) == ["4.0 ±2.2", "8.0 ±2.7"]
  })
}

test "an accent makes another scout" {
  with_servers(() => {
    expect shares_after([("Zoë", 7), ("Zoe", 4)]) == ["5.5 ±2.2", "6.5 ±2.7"]
  })
}

test "scouts who leave their names blank share one vote" {
  with_servers(() => {
    expect shares_after([("", 2), (" ", 2), ("", 5)]) == ["5.0 ±2.2", "7.0 ±2.7"]
    expect shares_after([("Ana", 2), ("Bo", 2), ("Cy", 5)]) == ["2.0 ±2.2", "10.0 ±2.7"]
  })
}

test "teammates' notes are added up by their medians, which may have half a point" {
  with_servers(() => {
    serve(cargo_pairs(), [note("Ana", 1, 1, 9), note("Bo", 1, 1, 10), note("Cy", 1, 2, 8)])
    expect lines_under("Notes to check, which were used", report_with(""))
      == ["Match 1, robots 1 and 2: the notes add up to 17.5 cargo, but the group scored 10."]
  })
}
