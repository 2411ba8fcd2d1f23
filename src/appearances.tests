import ./samples { note }

fn cargo_seen(seen: [Note]) -> F64? { F64(try gather(seen)[0].half_points("cargo")) / 2.0 }

test "scouts of one performance make one appearance" {
  seen =
    gather([note("Ana", 1, 7, 4), note("Ana", 2, 7, 4), note("Bo", 1, 8, 4), note("Cy", 1, 7, 6)])
  expect seen.map(one => (one.match_number, one.robot, one.notes.size))
    == [(1, 7, 2), (2, 7, 1), (1, 8, 1)]
}

test "an appearance has the scouts' median" {
  expect cargo_seen([note("Ana", 1, 7, 4), note("Bo", 1, 7, 7)]) == 5.5
  expect cargo_seen([note("Ana", 1, 7, 4), note("Bo", 1, 7, 40), note("Cy", 1, 7, 5)]) == 5.0
}

test "a task that wasn't recorded isn't a zero" {
  expect cargo_seen([note("Ana", 1, 7, climb: 3)]) is none
  expect cargo_seen([note("Ana", 1, 7, climb: 3), note("Bo", 1, 7, 8)]) == 8.0
}

test "a scout who sends a note again has one vote, and a later blank doesn't erase it" {
  again = [note("Ana", 1, 7, 9), note("ana ", 1, 7, 2), note("Ana", 1, 7, climb: 1)]
  expect cargo_seen([note("Bo", 1, 7, 4)] + again) == 3.0
}
