import ./samples { note }

fn moves_of(texts: Str) -> List<Move> {
  texts.words().map(text => Move.read(text) else panic("a test's moves are well formed"))
}

test "a move is read as four numbers" {
  expect Move.read(each("2:1687=3:1678", "02:+1687=+3:01678")) == Move {
    from: Performance { match_number: 2, robot: 1687 },
    to: Performance { match_number: 3, robot: 1678 },
  }
}

test "a move changes the match and robot of just the notes that name both" {
  (same_match, same_robot) = (note("Bo", 1, 2, 3), note("Cy", 2, 21, 5))
  scouted = [Note { ..note("Ana", 1, 21, 4), play: 2 }, same_match, same_robot, note("Di", 1, 21)]
  expect apply(moves_of("1:21=3:1"), scouted)
    == [Note { ..note("Ana", 3, 1, 4), play: 2 }, same_match, same_robot, note("Di", 3, 1)]
}

test "no note moves twice" {
  moves = moves_of(each("1:1=1:2 1:2=1:1", "1:2=1:1 1:1=1:2"))
  expect apply(moves, [note("Ana", 1, 1, 7), note("Bo", 1, 2, 3)])
    == [note("Ana", 1, 2, 7), note("Bo", 1, 1, 3)]
}

test "the lowest repeated FROM is found, and a TO may be repeated" {
  expect repeated(moves_of("1:2=1:1 2:1=1:1 1:1=1:2")) is none
  expect repeated(moves_of("2:1=1:1 1:30=1:1 1:4=1:1 2:1=1:2 1:30=1:1 1:4=1:2 1:3=1:1"))
    == Performance { match_number: 1, robot: 4 }
}
