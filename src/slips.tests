import ./samples { event_of, first_play, note, scored }

test "a slip is one digit changed, added or dropped, or two swapped" {
  expect is_one_slip(254, each(264, 245, 524, 25, 54, 2544, 1254))
  expect not is_one_slip(254, each(254, 452, 2, 365, 25400))
  expect is_one_slip(11, 1) and is_one_slip(1, 11) and not is_one_slip(1, 111)
}

fn guesses_for(seen: Note) -> List<Guess> {
  event = event_of([
    first_play(12, [scored([254, 118], 20, 5), scored([971, 33], 8, 0)]),
    first_play(13, [scored([1678, 33], 30, 10)]),
    first_play(18, [scored([1678, 971], 30, 10)]),
    first_play(21, [scored([1678, 118], 6, 10)]),
  ])
  guesses(event, notes.review(event, [seen]).set_aside[0])
}

test "a mistyped robot is matched with one that played" {
  expect guesses_for(note("Ana", 12, 245, 7)) == [:other_robot(254)]
}

test "a nearby match is suggested, and so is one whose digits were swapped" {
  expect guesses_for(note("Ana", 12, 1678, 5)) == [:other_match(13), :other_match(21)]
  expect guesses_for(note("Ana", 81, 971, 5)) == [:other_match(18)]
  expect guesses_for(note("Ana", 12, 33, 25)) == [:other_match(13)]
}

test "nothing is suggested that the scores rule out" {
  expect guesses_for(note("Ana", 12, 1678, 7)) == [:other_match(13)]
  expect guesses_for(note("Ana", 12, 245, 21)) == []
}

test "guesses come in order, however the server lists its matches and robots" {
  event = event_of([
    first_play(3, [scored([1], 9, 0)]),
    first_play(2, [scored([21, 11], 9, 0)]),
    first_play(1, [scored([1], 9, 0)]),
  ])
  expect guesses(event, notes.review(event, [note("Ana", 2, 1, 5)]).set_aside[0])
    == [:other_match(1), :other_match(3), :other_robot(11), :other_robot(21)]
}
