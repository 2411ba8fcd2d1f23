// Notes that could each be true, but not together. That's what a note on the wrong teammate looks
// like. Nothing says which one is wrong, so they're all used, and reported.
import ./appearances { Appearance }
import ./notes { Note }
import ./results { Event, Group, MatchNumber, Points, Robot }

pub type Conflict =
  | notes_differ(low: Points, high: Points)
  | wrong_sum(noted_half_points: Int, scored: Points)

pub data Doubt { match_number: MatchNumber, robots: List<Robot>, task: Text, conflict: Conflict }

// Miscounts are normal, so a gap matters only if it's over 3 points and a third of the larger
// figure.
fn are_far_apart(half_points: Int, other_half_points: Int) -> Bool {
  gap = (half_points - other_half_points).abs()
  gap > 2 * 3 and 3 * gap > max(half_points, other_half_points)
}

// A scout's earlier note is compared too, since one of the two may belong to another match.
fn difference(seen: Appearance, task: Str) -> Doubt? {
  figures = seen.notes.filter_map(note => note.points(task))
  (low, high) = (try figures.min(), try figures.max())
  if not are_far_apart(2 * Int(low), 2 * Int(high)) { return none }
  Doubt {
    match_number: seen.performance.match_number,
    robots: [seen.performance.robot],
    task,
    conflict: :notes_differ(low, high),
  }
}

// `seen` has the appearances in this match.
fn wrong_sum(match_number: MatchNumber, group: Group, seen: [Appearance], task: Str) -> Doubt? {
  scored = (try group.score).tasks[task]
  var robots = List<Robot>(), noted = 0
  for one in seen {
    if group.robots.has(one.performance.robot) and one.half_points(task) is some(half_points) {
      robots.push(one.performance.robot)
      noted += half_points
    }
  }

  unwatched_may_explain = noted < 2 * Int(scored) and robots.size < group.robots.size
  if unwatched_may_explain or not are_far_apart(noted, 2 * Int(scored)) { return none }
  Doubt { match_number, robots: robots.sorted(), task, conflict: :wrong_sum(noted, scored) }
}

pub fn find(event: Event, seen: [Appearance]) -> List<Doubt> {
  var found = List<Doubt>()
  for number, in_match in seen.group_by(one => one.performance.match_number) {
    groups = event.matches[number].sorted_groups()
    for task in event.tasks {
      found.append(in_match.filter_map(one => difference(one, task)))
      found.append(groups.filter_map(group => wrong_sum(number, group, in_match, task)))
    }
  }

  found.sorted_by(doubt => doubt.match_number)
}

// Returns the names of tasks that scouts recorded but that aren't scored, which may be misspelled.
pub fn unofficial_tasks(event: Event, scouted: [Note]) -> List<Text> {
  claim every task: Text {
    result.has(task)
      == (not event.tasks.has(task) and any note in scouted { note.figure(task) is not none })
  }

  recorded =
    scouted.flat_map(note => note.tasks.keys().filter(task => note.points(task) is not none))
  Set.of(recorded).difference(Set.of(event.tasks)).keys().sorted()
}
