// Putting right the notes that name the wrong match or robot, as the user asks.
import ./notes { Note }
import ./performance { Performance }
import ./repeats

// The notes that name `from` are really about `to`.
pub data Move { from: Performance, to: Performance }

pub Move is Shown, FromText {
  misfit = "must be MATCH:ROBOT=MATCH:ROBOT"

  fn text(self) -> Text { "{@from}={@to}" }

  fn read(text: Str) -> Move? {
    (from, some(to)) = text.cut('=') else return none
    Move { from: try Performance.read(from), to: try Performance.read(to) }
  }
}

// Returns the lowest FROM that's given more than once.
pub fn repeated(moves: [Move]) -> Performance? {
  claim (result is none) == moves.all_distinct(move => move.from)

  repeats.lowest(moves.map(move => move.from))
}

// Each note keeps its place. One that names a FROM gets that move's TO, and keeps all else, just
// as if it had been mended on the server. Any other is as it was.
pub spec fn are_applied(moves: [Move], scouted: [Note], mended: [Note]) -> Bool {
  mended.size == scouted.size and every at, note in scouted {
    (identical(mended[at], note) or any move in moves { note.is_about(move.from) })
      and every move in moves {
        if note.is_about(move.from) {
          identical(mended[at], Note {
            ..note,
            match_number: move.to.match_number,
            robot: move.to.robot,
          })
        }
      }
  }
}

// Returns how many notes `apply` moves.
pub fn count_moved(moves: [Move], scouted: [Note]) -> Int {
  claim result == scouted.count(note => any move in moves { note.is_about(move.from) })

  sources = Set.of(moves.map(move => move.from))
  scouted.count(note => sources.has(note.performance()))
}

// Each note is looked up once, by what its scout wrote, so none moves twice.
pub fn apply(moves: [Move], take scouted: List<Note>) -> List<Note> {
  proved require moves.all_distinct(move => move.from)
  claim are_applied(moves, old scouted, result)
  claim if moves.is_empty() { identical(result, old scouted) }

  destinations = Map.of(moves, move => (move.from, move.to))
  for edit note in scouted {
    to = destinations.get(note.performance()) else continue
    note.match_number = to.match_number
    note.robot = to.robot
  }

  scouted
}

pub proof fn order_changes_nothing(moves: [Move], reordered: [Move], scouted: List<Note>) {
  require moves.all_distinct(move => move.from), reordered.all_distinct(move => move.from)
  require is_permutation(moves, reordered)
  claim identical(apply(moves, scouted), apply(reordered, scouted))
}
