import ./samples { event_of, first_play, scored }

fn listing(play: Play, revision: u32, cargo: Points) -> Listing {
  Listing { number: 1, play, revision, groups: [scored([1, 2], cargo, 0)] }
}

test "a corrected replay stands, in any order, over any correction of the original" {
  var listings: List<Listing> = [listing(1, 0, 10), listing(1, 5, 11), listing(2, 0, 12)]
  listings.insert(each(0..=3), listing(2, 1, 13))
  expect event_of(listings).matches.values() == [listing(2, 1, 13)]
}

test "a replay that isn't scored yet voids the original, and may change its robots" {
  event = event_of([
    listing(1, 0, 10),
    Listing { number: 1, play: 2, groups: [Group { robots: [3, 1] }] },
  ])
  expect not event.matches[1].is_scored()
  expect event.robots() == [1, 3]
}

test "a listing that's sent twice counts once, however its robots are ordered" {
  event = event_of([listing(1, 0, 10), first_play(1, [scored([2, 1], 10, 0)])])
  expect event.matches.size == 1
}

test "two different listings with one play and revision are refused, unless a later one settles it" {
  rivals: List<Listing> = [listing(1, 0, 10), listing(1, 0, 11)]
  expect event_of(rivals) fails Inconsistent {
    message: "match 1 has two results with the same play and revision",
  }

  expect event_of(rivals + [listing(1, 1, 12)]).matches[1] == listing(1, 1, 12)
}

fn refusal(take tasks: List<Text>, take groups: List<Group>) -> Text {
  _ = Event.of(Published { tasks, listings: [first_play(7, groups)] }) catch e { return e.message }
  "accepted"
}

test "results that make no sense are refused" {
  both: List<Text> = ["cargo", "climb"]
  group = scored([1, 2], 5, 5)
  expect refusal(both, [group]) == "accepted"
  expect refusal([], [group]) == "no tasks are listed"
  expect refusal(["cargo", "cargo"], [group]) == "a task is listed twice"
  expect refusal(both, []) == "accepted"
  expect refusal(both, [scored([], 1, 1)]) == "match 7 has a group with no robots"
  expect refusal(both, [group, scored([2, 3], 1, 1)]) == "match 7 lists a robot twice"
  expect refusal(both, [group, Group { robots: [3] }])
    == "match 7 has a score for only some of its groups"
  expect refusal(["cargo", "park"], [group]) == "match 7 has a score that lacks a task"
  expect refusal(["cargo"], [group]) == "match 7 has points for a task that isn't listed"
}

test "a correction mends a faulty listing" {
  expect event_of([first_play(1, [scored([1, 1], 5, 0)]), listing(1, 1, 5)]).robots() == [1, 2]
}
