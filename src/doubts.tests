import ./samples { event_of, first_play, note, scored }

fn conflicts(usable: [Note]) -> List<(List<Robot>, Conflict)> {
  event = event_of([first_play(1, [scored([1, 2], 30, 0), scored([3, 4], 30, 0)])])
  find(event, appearances.gather(usable)).map(doubt => (doubt.robots, doubt.conflict))
}

test "scouts may miscount a little" {
  expect conflicts([note("Ana", 1, 1, 0), note("Bo", 1, 1, 3)]) == []
  expect conflicts([note("Ana", 1, 1, 20), note("Bo", 1, 1, 30)]) == []
  expect conflicts([note("Ana", 1, 1, 20), note("Bo", 1, 2, 14)]) == []
}

test "notes on one performance that are far apart are doubted, even from one scout" {
  expect conflicts([note("Ana", 1, 1, 0), note("Bo", 1, 1, 4)]) == [([1], :notes_differ(0, 4))]
  expect conflicts([note("Ana", 1, 1, 19), note("Ana", 1, 1, 30)]) == [([1], :notes_differ(19, 30))]
}

test "teammates' notes have to come near their group's score" {
  expect conflicts([note("Ana", 1, 2, 28), note("Bo", 1, 1, 27)]) == [([1, 2], :wrong_sum(110, 30))]
  expect conflicts([note("Ana", 1, 1, 2), note("Bo", 1, 2, 3)]) == [([1, 2], :wrong_sum(10, 30))]
}

test "an unwatched teammate may have scored the rest, and opponents aren't added in" {
  expect conflicts([note("Ana", 1, 1, 2), note("Bo", 1, 2, climb: 0)]) == []
  expect conflicts([note("Ana", 1, 1, 28), note("Bo", 1, 3, 27)]) == []
}

test "doubts come in order, however the server lists a match's groups" {
  event = event_of([first_play(1, [scored([3, 4], 9, 0), scored([1, 2], 9, 0)])])
  seen = appearances.gather(List.filled_by(4, i => note("Ana", 1, i + 1, 9)))
  expect find(event, seen).map(doubt => doubt.robots) == [[1, 2], [3, 4]]
}

test "a blank in an unofficial task isn't reported as points" {
  event = event_of([first_play(1, [scored([1, 2], 30, 0)])])
  tasks = Map<Text, Points?>.of_pairs([("cargo", 5), ("defense", none), ("carg", 0)])
  expect unofficial_tasks(event, [Note { ..note("Ana", 1, 1), tasks }]) == ["carg"]
}
