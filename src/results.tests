import ./samples { event_of, first_play, scored }

fn version(play: Play, revision: u32, cargo: Points) -> Match {
  Match { number: 1, play, revision, groups: [scored([1, 2], cargo, 0)] }
}

test "a corrected replay stands, in any order, over any correction of the original" {
  var versions: List<Match> = [version(1, 0, 10), version(1, 5, 11), version(2, 0, 12)]
  versions.insert(each(0..=3), version(2, 1, 13))
  expect event_of(versions).matches.values() == [version(2, 1, 13)]
}

test "a replay that isn't scored yet voids the original, and may change its robots" {
  event =
    event_of([version(1, 0, 10), Match { number: 1, play: 2, groups: [Group { robots: [3, 1] }] }])
  expect not event.matches[1].is_scored()
  expect event.robots() == [1, 3]
}

test "a result that's sent twice counts once, however its robots are ordered" {
  event = event_of([version(1, 0, 10), first_play(1, [scored([2, 1], 10, 0)])])
  expect event.matches.size == 1
}

test "two different results for one version are refused, unless a later one settles it" {
  rivals: List<Match> = [version(1, 0, 10), version(1, 0, 11)]
  expect event_of(rivals) fails Inconsistent {
    message: "match 1 has two results with the same play and revision",
  }

  expect event_of(rivals + [version(1, 1, 12)]).matches[1] == version(1, 1, 12)
}

fn refusal(take tasks: List<Text>, take groups: List<Group>) -> Text {
  _ = Event.of(Published { tasks, results: [first_play(7, groups)] }) catch e { return e.message }
  "accepted"
}

test "results that make no sense are refused" {
  both: List<Text> = ["cargo", "climb"]
  group = scored([1, 2], 5, 5)
  expect refusal(both, [group]) == "accepted"
  expect refusal([], [group]) == "no tasks are listed"
  expect refusal(["cargo", "cargo"], [group]) == "a task is listed twice"
  expect refusal(both, []) == "accepted"
  expect refusal(both, [scored([], 1, 1)]) == "match 7 has a group with no robots"
  expect refusal(both, [group, scored([2, 3], 1, 1)]) == "match 7 lists a robot twice"
  expect refusal(both, [group, Group { robots: [3] }])
    == "match 7 has a score for only some of its groups"
  expect refusal(["cargo", "park"], [group]) == "match 7 has a score that lacks a task"
  expect refusal(["cargo"], [group]) == "match 7 has points for a task that isn't listed"
}

test "a correction mends a faulty result" {
  expect event_of([first_play(1, [scored([1, 1], 5, 0)]), version(1, 1, 5)]).robots() == [1, 2]
}
