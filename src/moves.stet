// Putting right the notes that name the wrong match or robot, as the user asks.
import ./notes { Note }
import ./results { MatchNumber, Robot }

// One robot in one match, written as MATCH:ROBOT.
pub data Performance { match_number: MatchNumber, robot: Robot }

pub Performance is Ordered

pub Performance is Shown, FromText {
  fn text(self) -> Text { "{@match_number}:{@robot}" }

  fn read(text: Str) -> Performance? {
    (match_number, some(robot)) = text.cut(':') else return none
    Performance {
      match_number: try MatchNumber.of(try match_number.to_int()),
      robot: try Robot.of(try robot.to_int()),
    }
  }
}

// The notes that name `from` are really about `to`.
pub data Move { from: Performance, to: Performance }

pub Move is Shown, FromText {
  misfit = "must be MATCH:ROBOT=MATCH:ROBOT"

  fn text(self) -> Text { "{@from}={@to}" }

  fn read(text: Str) -> Move? {
    (from, some(to)) = text.cut('=') else return none
    Move { from: try Performance.read(from), to: try Performance.read(to) }
  }
}

// Returns the lowest FROM that's given more than once.
pub fn repeated(moves: [Move]) -> Performance? {
  moves
    .group_by(move => move.from)
    .filter_map((from, same) => if same.size > 1 { from } else { none })
    .min()
}

// Each note is looked up once, by what its scout wrote, so none moves twice.
pub fn apply(moves: [Move], scouted: [Note]) -> List<Note> {
  destinations = Map.of(moves, move => (move.from, move.to))
  scouted.map(note => {
    written = Performance { match_number: note.match_number, robot: note.robot }
    to = destinations.get(written) else return note
    Note { ..note, match_number: to.match_number, robot: to.robot, is_moved: true }
  })
}
