// Guesses at the match or robot that a scout meant. They're only shown, and never acted on.
import ./notes { Flaw, Note, SetAside }
import ./results { Event, MatchNumber, Robot }

pub type Guess = other_match(MatchNumber) | other_robot(Robot)

// Scouts lose track of the schedule by a match or two.
const nearby_matches = 2

// Whether one digit was changed, added or dropped, or two neighbors were swapped.
fn is_one_slip(a: Int, b: Int) -> Bool {
  (first, second) = ("{a}", "{b}")
  var left = first.bytes, right = second.bytes
  while left.size > 0 and left.first() == right.first() {
    left = left[1..]
    right = right[1..]
  }

  while left.size > 0 and left.last() == right.last() {
    left = left[..left.size - 1]
    right = right[..right.size - 1]
  }

  max(left.size, right.size) == 1 or (left.size == 2 and left.reversed() == right)
}

// Nearly every match number is one digit away from some other, so only a swap is worth a guess.
fn is_easily_confused(a: MatchNumber, b: MatchNumber) -> Bool {
  (a - b).abs() <= nearby_matches
    or (is_one_slip(a, b) and "{a}".bytes.sorted() == "{b}".bytes.sorted())
}

table may_be_misnamed(flaw: Flaw) -> Bool {
  :no_such_match or :no_such_play or :robot_absent or :wrong_play or :above_score(_) => true
  :replaced or :unclear_play or :not_scored or :no_points                            => false
}

// Returns each likely slip in one number, if mending it would make the note fit the results.
pub fn guesses(event: Event, set_aside: SetAside) -> List<Guess> {
  if not may_be_misnamed(set_aside.flaw) { return [] }
  note = set_aside.note
  var found = List<Guess>()
  alike = event.matches.keys()
    .filter(other => other != note.match_number and is_easily_confused(other, note.match_number))
  for number in alike.sorted() {
    play = note.play else event.matches[number].play
    mended = Note { ..copy note, match_number: number, play }
    if notes.find_flaw(event, mended) is none { found.push(:other_match(number)) }
  }

  named = event.matches.get(note.match_number) else return found
  for robot in named.robots().filter(other => is_one_slip(other, note.robot)).sorted() {
    mended = Note { ..copy note, robot, play: note.play else named.play }
    if notes.find_flaw(event, mended) is none { found.push(:other_robot(robot)) }
  }

  found
}
