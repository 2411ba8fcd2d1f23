import unicode
import ./samples { note }

fn cargo_seen(seen: [Note]) -> F64? { F64(try gather(seen)[0].half_points("cargo")) / 2.0 }

test "scouts of one performance make one appearance" {
  seen =
    gather([note("Ana", 1, 7, 4), note("Ana", 2, 7, 4), note("Bo", 1, 8, 4), note("Cy", 1, 7, 6)])
  expect seen.map(one => (one.performance.match_number, one.performance.robot, one.notes.size))
    == [(1, 7, 2), (2, 7, 1), (1, 8, 1)]
}

test "an appearance has the scouts' median" {
  expect cargo_seen([note("Ana", 1, 7, 4), note("Bo", 1, 7, 7)]) == 5.5
  expect cargo_seen([note("Ana", 1, 7, 4), note("Bo", 1, 7, 40), note("Cy", 1, 7, 5)]) == 5.0
}

test "a task that wasn't recorded isn't a zero" {
  expect cargo_seen([note("Ana", 1, 7, climb: 3)]) is none
  expect cargo_seen([note("Ana", 1, 7, climb: 3), note("Bo", 1, 7, 8)]) == 8.0
}

test "a scout who sends a note again has one vote, and a later blank doesn't erase it" {
  again = [note("Ana", 1, 7, 9), note("ana ", 1, 7, 2), note("Ana", 1, 7, climb: 1)]
  expect cargo_seen([note("Bo", 1, 7, 4)] + again) == 3.0
}

fn are_one_scout(first: Str, second: Str) -> Bool {
  cargo_seen([note(first, 1, 7, 9), note(second, 1, 7, 2)]) == 2.0
}

test "no letter's case gives a scout a second vote" {
  for code in u32(0)..0x2_0000 {
    letter = Char.of(code) else continue
    if not unicode.is_letter(letter) { continue }
    name = "a{letter}"
    for typed in [unicode.upper(name), unicode.lower(name), "a{unicode.title_char(letter)}"] {
      if typed != name { expect are_one_scout(name, typed) }
    }
  }
}

// Each row has the ways to type one letter. U+301 is an acute accent, U+307 a dot above and U+323 a
// dot below.
const spellings: List<List<Text>> = [
  ["i", "I", "İ", "ı", "I\u{307}", "i\u{307}", "ı\u{307}", "İ\u{307}"],
  ["í", "Í", "i\u{301}", "ı\u{301}", "İ\u{301}"],
  ["ị", "Ị", "ı\u{323}", "İ\u{323}", "I\u{323}\u{307}"],
  ["î", "Î"],
  ["z", "Z"],
  ["ż", "Ż", "z\u{307}"],
  ["s", "S"],
  ["ş", "Ş"],
]

test "two names are one scout's just when they have the same letters, however those are typed" {
  (letter, other_letter) = (each(spellings), each(spellings))
  (before, after) = each(("", ""), ("i", "z"), ("ż", "i"))
  for one in letter {
    for other in other_letter {
      expect are_one_scout("{before}{one}{after}", " {before}{other}{after} ")
        == (letter == other_letter)
    }
  }
}
