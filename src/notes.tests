import ./results { Group, Listing }
import ./samples { event_of, first_play, note, scored }

fn contest() -> Event {
  event_of([
    first_play(12, [scored([254, 118], 20, 5, penalty: 50), scored([971, 33], 8, 0)]),
    first_play(13, [scored([1678, 33], 30, 10)]),
    first_play(21, [scored([1678, 118], 6, 10)]),
    first_play(30, [scored([254, 971], 90, 90)]),
    Listing { number: 30, play: 2, groups: [scored([254, 971], 9, 9)] },
    first_play(40, [Group { robots: [254, 33] }]),
  ])
}

test "a note has to name a robot that played in a scored match" {
  expect find_flaw(contest(), note("Ana", 12, 254, 7)) is none
  expect find_flaw(contest(), note("Ana", 14, 254, 7)) == :no_such_match
  expect find_flaw(contest(), note("Ana", 13, 254, 7)) == :robot_absent
  expect find_flaw(contest(), note("Ana", 40, 254, 7)) == :not_scored
  expect find_flaw(contest(), note("Ana", 40, 118, 7)) == :robot_absent
}

test "a robot can't outscore its own group, whatever the penalties and the opponents add" {
  expect find_flaw(contest(), note("Ana", 12, 254, 20, 5)) is none
  expect find_flaw(contest(), note("Ana", 12, 254, 20, 6)) == :above_score("climb")
  expect find_flaw(contest(), note("Ana", 12, 971, 9)) == :above_score("cargo")
}

test "a note on a replayed match has to be about the replay" {
  seen = note("Ana", 30, 254, 7)
  expect find_flaw(contest(), seen) == :unclear_play
  expect find_flaw(contest(), Note { ..seen, play: 1 }) == :replaced
  expect find_flaw(contest(), Note { ..seen, play: 2 }) is none
  expect find_flaw(contest(), Note { ..seen, play: 3 }) == :no_such_play
}

test "a zero is an observation, and a blank isn't" {
  expect find_flaw(contest(), note("Ana", 12, 254, climb: 0)) is none
  expect find_flaw(contest(), note("Ana", 12, 254)) == :no_points
}

test "every note is used or set aside" {
  (good, bad) = (note("Ana", 12, 254, 7), note("Bo", 13, 254, 7))
  expect review(contest(), [bad, good])
    == Review { usable: [good], set_aside: [SetAside { note: bad, flaw: :robot_absent }] }
}

// Robot 971 gave its place to 33 for the replay.
fn replayed_contest() -> Event {
  event_of([
    first_play(30, [scored([254, 971], 90, 90)]),
    Listing { number: 30, play: 2, groups: [scored([254, 33], 9, 9)] },
    first_play(31, [scored([118, 1678], 20, 5)]),
  ])
}

test "a note that names the wrong match or robot isn't excused by a replay" {
  stray = Note { ..note("Ana", 30, each(118, 245), 7), play: 1 }
  expect find_flaw(replayed_contest(), stray) == :robot_absent
}

test "a scout who watched the original isn't told that its robot wasn't in the match" {
  seen = note("Ana", 30, 971, 7)
  expect find_flaw(replayed_contest(), seen) == :unclear_play
  expect find_flaw(replayed_contest(), Note { ..seen, play: 1 }) == :replaced
}

test "a note that names the wrong play for its robot has to be checked" {
  (robot, play) = each((33, 1), (971, 2))
  expect find_flaw(replayed_contest(), Note { ..note("Ana", 30, robot, 7), play }) == :wrong_play
}

test "a replaced play has the robots of its last correction, or the replay's if it isn't listed" {
  event = event_of([
    first_play(30, [scored([254, 917], 0, 0)]),
    Listing { number: 30, revision: 1, groups: [scored([254, 971], 0, 0)] },
    Listing { number: 30, play: 3, groups: [scored([254, 33], 9, 9)] },
  ])
  (robot, play, flaw) = each(
    (971, 1, Flaw.replaced),
    (917, 1, Flaw.robot_absent),
    (33, 2, Flaw.replaced),
    (971, 2, Flaw.wrong_play),
  )
  expect find_flaw(event, Note { ..note("Ana", 30, robot, 7), play }) == flaw
}
