// Reading the scouts' notes, and counting their votes.
import server/scenarios { run_command }
import /src/main { with_servers }
import /src/notes { Note }
import /src/samples { note }
import ./events { cargo_pairs }
import ./helpers { report_with, send, serve, share_rows, usual_command }

with scenarios

fn shares_after_a_correction(first_name: Str, second_name: Str) -> List<Text> {
  serve(cargo_pairs(), [note(first_name, 1, 1, 7), note(second_name, 1, 1, 4)])
  share_rows(report_with(""))[..2].map(row => row.words().list()[3..].join(" "))
}

test "a note that can't be read is reported, and the ones around it are still used" {
  (damaged, reason) = each(
    ("null", "is null"),
    ("[]", "must be an object"),
    (`{"match": 2, "robot": 3, "tasks": {}}`, "scout is needed"),
    (`{"scout": "Ana", "match": 1, "robot": 1, "tasks": null}`, "tasks is null"),
    (`{"scout": "Bo", "match": 2, "robot": 3, "robot": 2, "tasks": {}}`, "robot appears twice"),
    (
      `{"scout": "Bo", "match": 2, "robot": 3, "tasks": {"climb": -1}}`,
      "tasks.climb must be 0 to 4294967295",
    ),
    (
      `{"scout": "Bo", "match": 2, "robot": 3, "tasks": {"climb": 2.5}}`,
      "tasks.climb must be a whole number",
    ),
  )
  with_servers(() => {
    good = `{"scout": "Ana", "match": 2, "robot": 3, "tasks": {"climb": 2}}`
    send("scouting", "\{\"notes\": [{good}, {damaged}, {good}]}")
    result = run_command(usual_command)
    expect result.exit_code == 0
    expect result.stdout.contains("\n2 notes used, of 1 appearance. Not used: 1 to check,")
    expect result.stdout.contains("  Note 2 in the list can't be read: {reason}.\n")
  })
}

test "a scout who types their name in another case still has one vote" {
  (first, second) = each(("İpek", "ipek"), ("Ali", "ALİ"), ("Işık", "IŞIK"), ("Groß", "GROSS"))
  with_servers(() => {
    expect shares_after_a_correction(first, second) == ["4.0 ±2.2", "8.0 ±2.7"]
  })
}

test "an accent makes another scout" {
  with_servers(() => {
    expect shares_after_a_correction("Zoë", "Zoe") == ["5.5 ±2.2", "6.5 ±2.7"]
  })
}
