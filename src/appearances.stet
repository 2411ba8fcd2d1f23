// An appearance is a performance with the usable notes on it, however many scouts wrote them.
import unicode
import ./notes { Note }
import ./performance { Performance }
import ./results { Points }

pub data Appearance { performance: Performance, notes: List<Note> }

// No performance appears twice, none that was watched is missing, and each has just its own notes.
pub spec fn are_gathered(seen: [Appearance], usable: [Note]) -> Bool {
  seen.all_distinct(one => one.performance)
    and (every note in usable {
      any one in seen { note.is_about(one.performance) }
    })
    and every one in seen {
      one.notes.size > 0
        and identical(one.notes, usable.filter(note => note.is_about(one.performance)))
    }
}

pub fn gather(usable: [Note]) -> List<Appearance> {
  claim are_gathered(result, usable)

  usable
    .group_by(note => note.performance())
    .map((performance, same) => Appearance { performance, notes: same })
}

const dot_above = '\u{307}'

// Turkish pairs i with İ and ı with I, and name_key doesn't, so all four count as i here. name_key
// makes İ an i with a dot above, which may come after the letter's other accents.
fn voter(note: Note) -> Text {
  var key = "", is_on_an_i = false
  for char in unicode.nfd(unicode.name_key(note.scout)).chars {
    if unicode.category(char) is not :nonspacing_mark { is_on_an_i = char is 'i' | 'ı' }
    if char == dot_above and is_on_an_i { continue }
    key.push_char(if char == 'ı' { 'i' } else { char })
  }

  key
}

// Each scout has one vote, which is the last figure that they sent.
fn Appearance.votes(self, task: Str) -> Map<Text, Points> {
  claim every note in @notes {
    if note.figure(task) is not none { result.has(voter(note)) }
  }

  claim every scout, points in result {
    any at, note in @notes {
      voter(note) == scout and note.figure(task) == points and every later in at + 1..@notes.size {
        @notes[later].figure(task) is none or voter(@notes[later]) != scout
      }
    }
  }

  var by_scout = Map<Text, Points>()
  for note in @notes {
    if note.points(task) is some(points) { by_scout[voter(note)] = points }
  }

  by_scout
}

// With the votes in order, this one is at `place`, counting from 0.
spec fn is_at_place(points: Points, place: Int, votes: [Points]) -> Bool {
  votes.count(vote => vote < points) <= place < votes.size - votes.count(vote => vote > points)
}

// It's the middle vote, or midway between the middle two.
spec fn is_median(half_points: Int, votes: [Points]) -> Bool {
  any low: Points {
    is_at_place(low, (votes.size - 1) / 2, votes) and any high: Points {
      is_at_place(high, votes.size / 2, votes) and half_points == low + high
    }
  }
}

proof fn sorted_is_in_place(votes: [Points], sorted: [Points], place: Int) {
  require sorted.is_sorted(), is_permutation(sorted, votes), 0 <= place < sorted.size
  claim is_at_place(sorted[place], place, votes)

  prove sorted[place..].count(vote => vote < sorted[place]) == 0
  prove sorted[..place + 1].count(vote => vote > sorted[place]) == 0
}

fn doubled_median(votes: [Points]) -> Int? {
  claim (result is none) == votes.is_empty()
  claim if result is some(median) { is_median(median, votes) }

  if votes.is_empty() { return none }
  sorted = votes.sorted()
  (lower, upper) = ((votes.size - 1) / 2, votes.size / 2)
  proof sorted_is_in_place(votes, sorted, lower)
  proof sorted_is_in_place(votes, sorted, upper)
  Int(sorted[lower]) + sorted[upper]
}

// Returns the scouts' median, which one wild figure can't drag far, or none if nobody recorded the
// task. It's in half points, so that it's whole.
pub fn Appearance.half_points(self, task: Str) -> Int? {
  claim never panics
  claim terminates
  claim (result is none) == every note in @notes { note.figure(task) is none }
  claim if result is some(median) { is_median(median, @votes(task).values()) }

  // It's a figure that a scout recorded, or midway between two, so a blank is never a zero.
  claim if result is some(median) {
    any first in @notes {
      any second in @notes {
        first.figure(task) is some(low)
          and second.figure(task) is some(high)
          and median == low + high
      }
    }
  }

  doubled_median(@votes(task).values())
}
