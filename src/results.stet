// The official results, and which of them stand after replays and corrections.
import json { Json }

pub type Robot = Int where it >= 1  // A robot goes by its team's number.
pub type MatchNumber = Int where it >= 1
pub type Play = Int where it >= 1  // The first replay is play 2.
pub type Points = u32

// `penalty_points` were awarded for the opponents' penalties, and aren't part of any task.
pub data Score is Json { tasks: Map<Text, Points>, penalty_points: Points = 0 }

// Robots that played on one side. While the match is only scheduled there's no score, and there may
// be no robots yet.
pub data Group is Json { robots: List<Robot>, score: Score? = none }

// One version of a match's result. A replay has a higher `play`, and a correction to a play has a
// higher `revision`. A first score needs neither, and its schedule may still be listed beside it.
pub data Match { number: MatchNumber, play: Play = 1, revision: u32 = 0, groups: List<Group> }

pub Match is Json { number as "match" }

// All that the results server has published, in any order.
pub data Published is Json { tasks: List<Text>, results: List<Match> }

// `matches` has the results that stand. `replaced` has the earlier plays, which only say who was
// there to be watched.
pub type Event {
  pub readonly tasks: List<Text>,
  pub readonly matches: Map<MatchNumber, Match>,
  pub readonly replaced: List<Match>,
}
  claim every _, played in @matches { is_sound(played, @tasks) }

// No robot is in two groups, all the groups are scored or none is, and each score has every task.
pub spec fn is_sound(played: Match, tasks: [Text]) -> Bool {
  has_separate_groups(played.groups)
    and (played.groups.all(group => group.score is none)
      or played.groups.all(group => group.score is not none))
    and every group in played.groups {
      if group.score is some(score) {
        every task in tasks { score.tasks.has(task) }
      }
    }
}

pub spec fn has_separate_groups(groups: [Group]) -> Bool {
  every j in 0..groups.size {
    every i in 0..j {
      every robot in groups[i].robots { not groups[j].robots.has(robot) }
    }
  }
}

pub spec fn Match.has_score(self) -> Bool {
  any group in @groups { group.score is not none }
}

pub spec fn Match.lists_a_robot_twice(self) -> Bool {
  not @groups.flat_map(group => group.robots).all_distinct(robot => robot)
}

// `later` is a correction to this play, or the score for which this was only the schedule.
pub spec fn Match.is_updated_by(self, later: Match) -> Bool {
  later.number == @number
    and later.play == @play
    and (later.revision > @revision
      or (later.revision == @revision and later.has_score() and not @has_score()))
}

pub spec fn Match.is_last_of_its_play(self, versions: [Match]) -> Bool {
  versions.has(self) and every other in versions { not @is_updated_by(other) }
}

pub spec fn Match.was_replayed(self, versions: [Match]) -> Bool {
  any other in versions { other.number == @number and other.play > @play }
}

pub spec fn Match.stands(self, versions: [Match]) -> Bool {
  @is_last_of_its_play(versions) and not @was_replayed(versions)
}

// Each match that was published is here once, as the latest correction of its latest play. That has
// a score if any listing of it does.
pub spec fn are_latest(matches: Map<MatchNumber, Match>, versions: [Match]) -> Bool {
  (every number, kept in matches { kept.number == number and kept.stands(versions) })
    and every version in versions { matches.has(version.number) }
}

// Just the plays that were replayed are here, each as it was last corrected or scored.
pub spec fn are_replaced(replaced: [Match], versions: [Match]) -> Bool {
  every version: Match {
    replaced.has(version)
      == (version.is_last_of_its_play(versions) and version.was_replayed(versions))
  }
}

// Once a listing has a score, it makes no difference which unscored ones are listed beside it.
pub proof fn schedule_changes_nothing(some_sent: [Match], more_sent: [Match], scored: Match) {
  require some_sent.has(scored) and scored.has_score()
  require every version in some_sent { more_sent.has(version) }
  require every added in more_sent {
    some_sent.has(added)
      or (not added.has_score()
        and (added.number, added.play, added.revision)
          == (scored.number, scored.play, scored.revision))
  }

  claim every version: Match { version.stands(some_sent) == version.stands(more_sent) }
  claim every matches: Map<MatchNumber, Match> {
    are_latest(matches, some_sent) == are_latest(matches, more_sent)
  }

  claim every replaced: List<Match> {
    are_replaced(replaced, some_sent) == are_replaced(replaced, more_sent)
  }

  prove every version: Match {
    version.is_last_of_its_play(some_sent) == version.is_last_of_its_play(more_sent)
      and version.was_replayed(some_sent) == version.was_replayed(more_sent)
  }
}

pub type Inconsistent { pub readonly message: Text }

// Keeps the latest correction of each match's latest play.
fn latest_versions(versions: [Match]) -> Map<MatchNumber, Match> {
  claim are_latest(result, versions)

  var latest = Map<MatchNumber, Match>()
  for version in versions {
    if latest.get(version.number) is some(kept) and not version.is_after(kept) { continue }
    latest[version.number] = version
  }

  latest
}

fn replaced_plays(versions: [Match], latest: Map<MatchNumber, Match>) -> List<Match> {
  proved require are_latest(latest, versions)
  claim are_replaced(result, versions)

  prove every version in versions {
    version.was_replayed(versions) == (version.play < latest[version.number].play)
  }

  earlier = versions.filter(version => version.play < latest[version.number].play)
  earlier.filter(version => not earlier.any(other => other.updates(version)))
}

fn Match.updates(self, other: Match) -> Bool {
  @number == other.number and @play == other.play and @is_after(other)
}

// Within one play and revision, the score comes after the schedule.
fn Match.is_after(self, other: Match) -> Bool {
  (@play, @revision, @is_scored()) > (other.play, other.revision, other.is_scored())
}

pub fn Match.robots(self) -> List<Robot> {
  claim every robot: Robot { result.has(robot) == @lists(robot) }

  @groups.flat_map(group => group.robots)
}

pub fn Match.is_scored(self) -> Bool { @groups.any(group => group.score is not none) }

proof fn distinct_robots_make_separate_groups(groups: [Group]) {
  require groups.flat_map(group => group.robots).all_distinct(robot => robot)
  claim has_separate_groups(groups)

  if groups.size > 0 {
    distinct_robots_make_separate_groups(groups[..groups.size - 1])
  }
}

// Says what makes this result unusable, if anything does.
fn Match.defect(self, tasks: [Text]) -> Str? {
  claim if result is none { is_sound(self, tasks) }
  claim if not @has_score() { (result is not none) == @lists_a_robot_twice() }

  if @is_scored() and @groups.any(group => group.robots.is_empty()) {
    return "has a group with no robots"
  }

  robots = @robots()
  if Set.of(robots).size < robots.size { return "lists a robot twice" }
  proof distinct_robots_make_separate_groups(@groups)
  if not @is_scored() { return none }
  for group in @groups {
    score = group.score else return "has a score for only some of its groups"
    if not tasks.all(task => score.tasks.has(task)) { return "has a score that lacks a task" }
    if score.tasks.size > tasks.size { return "has points for a task that isn't listed" }
  }

  none
}

// The order in which a server lists groups or robots means nothing.
pub fn Match.sorted_groups(self) -> List<Group> {
  @groups
    .map(group => Group { ..group, robots: group.robots.sorted() })
    .sorted_by(group => group.robots)
}

// Only the results that stand are checked, so that a correction can mend a faulty one.
pub fn Event.of(published: Published) -> Event fails Inconsistent {
  claim if succeeds {
    result.tasks == published.tasks
      and are_latest(result.matches, published.results)
      and are_replaced(result.replaced, published.results)
  }

  // A listing that doesn't stand never costs us the report. Nor does one with no score, however
  // little of it is filled in, unless it lists a robot twice or has a different twin.
  claim if fails {
    published.tasks.is_empty()
      or Set.of(published.tasks).size < published.tasks.size
      or any one: Match {
        one.stands(published.results)
          and ((one.has_score() and one.defect(published.tasks) is not none)
            or one.lists_a_robot_twice()
            or any twin in published.results {
              twin.number == one.number
                and twin.stands(published.results)
                and twin.sorted_groups() != one.sorted_groups()
            })
      }
  }

  tasks = published.tasks
  if tasks.is_empty() { fail Inconsistent { message: "no tasks are listed" } }
  if Set.of(tasks).size < tasks.size { fail Inconsistent { message: "a task is listed twice" } }

  matches = latest_versions(published.results)
  for version in published.results {
    kept = matches[version.number]
    if kept.is_after(version) { continue }
    if version.sorted_groups() != kept.sorted_groups() {
      fail Inconsistent {
        message: "match {kept.number} has two results with the same play and revision",
      }
    }

    if kept.defect(tasks) is some(defect) {
      fail Inconsistent { message: "match {kept.number} {defect}" }
    }
  }

  Event { tasks, replaced: replaced_plays(published.results, matches), matches }
}

pub spec fn Match.lists(self, robot: Robot) -> Bool {
  any group in @groups { group.robots.has(robot) }
}

pub spec fn Event.lists(self, robot: Robot) -> Bool {
  any _, listed in @matches { listed.lists(robot) }
}

pub spec fn Event.has_score_for(self, robot: Robot) -> Bool {
  any _, played in @matches {
    any group in played.groups { group.robots.has(robot) and group.score is not none }
  }
}

// Returns the robots that have played or are due to, in order.
pub fn Event.robots(self) -> List<Robot> {
  claim every robot: Robot { result.has(robot) == @lists(robot) }
  claim result.all_distinct(robot => robot)

  Set.of(@matches.values().flat_map(played => played.robots())).keys().sorted()
}

pub fn Event.times_played(self, robot: Robot) -> Int {
  claim (result > 0) == @has_score_for(robot)

  @matches.count((_, played) => played.is_scored() and played.robots().has(robot))
}

// These count just the matches that have a score.
pub data Tally { scored: Int, replayed: Int, corrected: Int, penalty_points: Int }

pub fn Event.tally(self) -> Tally {
  scored = @matches.values().filter(played => played.is_scored())
  Tally {
    scored: scored.size,
    replayed: scored.count(played => played.play > 1),
    corrected: scored.count(played => played.revision > 0),
    penalty_points: scored
      .flat_map(played => played.groups.filter_map(group => group.score))
      .sum(score => Int(score.penalty_points)),
  }
}

// The robot is in that match, which has no score.
pub spec fn Event.awaits_score(self, number: MatchNumber, robot: Robot) -> Bool {
  @matches.get(number) is some(due) and due.lists(robot) and not due.has_score()
}

pub spec fn Event.has_score_after(self, number: MatchNumber) -> Bool {
  any later, played in @matches { later > number and played.has_score() }
}

// Returns 0 if no match has a score.
fn Event.highest_scored(self) -> Int {
  @matches.filter_map((number, played) => if played.is_scored() { number } else { none }).max()
    else 0
}

fn Event.unscored_matches(self, robot: Robot) -> List<MatchNumber> {
  claim every number: MatchNumber { result.has(number) == @awaits_score(number, robot) }

  @matches.filter_map((number, due) => {
    if not due.is_scored() and due.robots().has(robot) { number } else { none }
  })
}

// A robot's matches with no score. Such a match is overdue once a higher one has a score. `overdue`
// is the lowest that is, and `next` is the lowest that isn't.
pub data Schedule { next: MatchNumber? = none, overdue: MatchNumber? = none }

pub fn Event.schedule(self, robot: Robot) -> Schedule {
  // Scouts are never sent to a match that the contest has gone past, or past one that's to come.
  claim if result.next is some(next) { @awaits_score(next, robot) and not @has_score_after(next) }
  claim if result.overdue is some(late) { @awaits_score(late, robot) and @has_score_after(late) }
  claim every number: MatchNumber {
    if @awaits_score(number, robot) {
      named = if @has_score_after(number) { result.overdue } else { result.next }
      named is some(lowest) and lowest <= number
    }
  }

  (reached, unscored) = (@highest_scored(), @unscored_matches(robot))
  Schedule {
    next: unscored.filter(number => number > reached).min(),
    overdue: unscored.filter(number => number < reached).min(),
  }
}
