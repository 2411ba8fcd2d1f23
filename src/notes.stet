// The scouts' notes, and whether each one fits the official results.
import json { Json }
import ./performance { Performance }
import ./results { Event, Listing, MatchNumber, Play, Points, Robot, Score }

// What one scout saw one robot score in one match. A task that's missing or null wasn't recorded.
pub data Note {
  scout: Text,
  match_number: MatchNumber,
  play: Play? = none,
  robot: Robot,
  tasks: Map<Text, Points?>,
}

pub Note is Json { match_number as "match" }

pub fn Note.performance(self) -> Performance {
  Performance { match_number: @match_number, robot: @robot }
}

pub spec fn Note.is_about(self, named: Performance) -> Bool {
  @match_number == named.match_number and @robot == named.robot
}

pub spec fn Note.figure(self, task: Str) -> Points? {
  if @tasks.get(task) is some(some(points)) { points } else { none }
}

pub fn Note.points(self, task: Str) -> Points? {
  claim result == @figure(task)

  try @tasks.get(task)
}

// Why a note can't be used.
pub type Flaw =
  | no_such_match
  | no_such_play
  | replaced
  | robot_absent
  | unclear_play  // The match was replayed, and the note doesn't say which play it saw.
  | wrong_play    // The robot is in the match, but not in the play that the note names.
  | not_scored
  | above_score(task: Text)
  | no_points

// A note that's set aside through no fault of its scout's has nothing to check, and is only
// counted.
pub type Pile = to_check | on_replaced_play | awaiting_score

pub fn Flaw.pile(self) -> Pile {
  match self {
    :replaced => :on_replaced_play
    :not_scored => :awaiting_score
    else => :to_check
  }
}

pub data SetAside { note: Note, flaw: Flaw }

// Both lists keep the order that the notes came in.
pub data Review { usable: List<Note>, set_aside: List<SetAside> }

pub fn Review.count_in(self, pile: Pile) -> Int { @set_aside.count(one => one.flaw.pile() == pile) }

// The note is about the play that stands, and its robot's group scored at least what it says.
pub spec fn agrees_with_results(event: Event, note: Note) -> Bool {
  event.matches.get(note.match_number) is some(played)
    and (note.play else 1) == played.play
    and any group in played.groups {
      group.robots.has(note.robot) and group.score is some(score) and every task in event.tasks {
        if note.tasks.get(task) is some(some(points)) {
          score.tasks.get(task) is some(total) and points <= total
        }
      }
    }
}

pub spec fn is_usable(event: Event, note: Note) -> Bool {
  agrees_with_results(event, note) and any task in event.tasks { note.figure(task) is not none }
}

spec fn was_in_any_play(event: Event, played: Listing, robot: Robot) -> Bool {
  played.lists(robot)
    or any earlier in event.replaced { earlier.number == played.number and earlier.lists(robot) }
}

// A replaced play that the server doesn't list is taken to have had the same robots as the replay.
spec fn was_in_play(event: Event, played: Listing, play: Play, robot: Robot) -> Bool {
  named = event.replaced.filter(earlier => earlier.number == played.number and earlier.play == play)
  if play >= played.play or named.is_empty() { return played.lists(robot) }
  any earlier in named { earlier.lists(robot) }
}

// What each flaw says of a note. The report only counts the notes that are replaced or not scored,
// so those two have to name a robot that was there.
pub spec fn has_flaw(event: Event, note: Note, flaw: Flaw) -> Bool {
  played = event.matches.get(note.match_number) else return flaw is :no_such_match
  play = note.play else 1
  match flaw {
    :no_such_match => false
    :no_such_play => play > played.play
    :robot_absent => not was_in_any_play(event, played, note.robot)
    :unclear_play =>
      note.play is none and played.play > 1 and was_in_any_play(event, played, note.robot)
    :wrong_play => was_in_any_play(event, played, note.robot)
      and not was_in_play(event, played, play, note.robot)
    :replaced =>
      note.play is not none and play < played.play and was_in_play(event, played, play, note.robot)
    :not_scored => play == played.play
      and any group in played.groups { group.robots.has(note.robot) and group.score is none }
    :above_score(task) => play == played.play and any group in played.groups {
      group.robots.has(note.robot)
        and group.score is some(score)
        and score.tasks.get(task) is some(total)
        and note.figure(task) is some(points)
        and points > total
    }
    :no_points => every task in event.tasks { note.figure(task) is none }
  }
}

fn is_within(note: Note, score: Score, task: Str) -> Bool {
  points = note.points(task) else return true
  score.tasks.get(task) is some(total) and points <= total
}

pub fn find_flaw(event: Event, note: Note) -> Flaw? {
  claim (result is none) == is_usable(event, note)
  claim if result is some(flaw) { has_flaw(event, note, flaw) }

  played = event.matches.get(note.match_number) else return :no_such_match
  play = note.play else 1
  if play > played.play { return :no_such_play }

  is_in_standing_play = played.robots().has(note.robot)
  earlier = event.replaced.filter(listing => listing.number == played.number)
  if not is_in_standing_play and not earlier.any(listing => listing.robots().has(note.robot)) {
    return :robot_absent
  }

  if play < played.play {
    if note.play is none { return :unclear_play }
    named = earlier.filter(listing => listing.play == play)
    was_there = if named.is_empty() {
      is_in_standing_play
    } else {
      named.any(listing => listing.robots().has(note.robot))
    }

    return if was_there { :replaced } else { :wrong_play }
  }

  group = played.groups.first_where(each_group => each_group.robots.has(note.robot))
    else return :wrong_play
  score = group.score else return :not_scored
  if event.tasks.first_where(task => not is_within(note, score, task)) is some(task) {
    return :above_score(task)
  }

  if event.tasks.all(task => note.points(task) is none) { return :no_points }
  none
}

pub fn review(event: Event, notes: [Note]) -> Review {
  claim identical(result.usable, notes.filter(note => is_usable(event, note)))
  claim identical(
    result.set_aside.map(one => one.note),
    notes.filter(note => not is_usable(event, note)),
  )
  claim every one in result.set_aside { find_flaw(event, one.note) == one.flaw }
  claim every one in result.set_aside { has_flaw(event, one.note, one.flaw) }

  var usable = List<Note>(), set_aside = List<SetAside>()
  for note in notes {
    if find_flaw(event, note) is some(flaw) {
      set_aside.push(SetAside { note, flaw })
    } else {
      usable.push(note)
    }
  }

  Review { usable, set_aside }
}
