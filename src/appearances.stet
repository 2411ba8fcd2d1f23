// An appearance is one robot's performance in one match, however many scouts watched it.
import unicode
import ./notes { Note }
import ./results { MatchNumber, Points, Robot }

pub data Appearance { match_number: MatchNumber, robot: Robot, notes: List<Note> }

pub fn gather(usable: [Note]) -> List<Appearance> {
  // No performance appears twice, and none that was watched is missing.
  claim every i in 0..result.size {
    every j in 0..i {
      result[i].match_number != result[j].match_number or result[i].robot != result[j].robot
    }
  }

  claim every note in usable {
    any seen in result {
      seen.match_number == note.match_number and seen.robot == note.robot
    }
  }

  usable
    .group_by(note => (note.match_number, note.robot))
    .map((key, same) => Appearance { match_number: key.0, robot: key.1, notes: same })
}

// Each scout has one vote, which is the last figure that they sent.
fn Appearance.votes(self, task: Str) -> List<Points> {
  var by_scout = Map<Text, Points>()
  for note in @notes {
    if note.points(task) is some(points) { by_scout[unicode.name_key(note.scout)] = points }
  }

  by_scout.values()
}

// Returns the scouts' median, which one wild figure can't drag far, or none if nobody recorded the
// task. It's in half points, so that it's whole.
pub fn Appearance.half_points(self, task: Str) -> Int? {
  votes = @votes(task).sorted()
  if votes.is_empty() { return none }
  Int(votes[(votes.size - 1) / 2]) + votes[votes.size / 2]
}
