// The official results, and which of their listings stand after replays and corrections.
import json { Json }

pub type Robot = Int where it >= 1  // A robot goes by its team's number.
pub type MatchNumber = Int where it >= 1
pub type Play = Int where it >= 1  // The first replay is play 2.
pub type Points = u32

// `penalty_points` were awarded for the opponents' penalties, and aren't part of any task.
pub data Score is Json { tasks: Map<Text, Points>, penalty_points: Points = 0 }

// Robots that played on one side. While the match is only scheduled there's no score, and there may
// be no robots yet.
pub data Group is Json { robots: List<Robot>, score: Score? = none }

// What the server says of one match, which it may list several times. A replay has a higher `play`,
// and a correction to a play has a higher `revision`. A listing with no score is a schedule. A
// first score needs no higher play or revision, and its schedule may still be listed beside it.
pub data Listing { number: MatchNumber, play: Play = 1, revision: u32 = 0, groups: List<Group> }

pub Listing is Json { number as "match" }

// All that the results server has published, in any order.
pub data Published { tasks: List<Text>, listings: List<Listing> }
pub Published is Json { listings as "results" }

// `matches` has the listings that stand. `replaced` has the earlier plays, which only say who was
// there to be watched.
pub type Event {
  pub readonly tasks: List<Text>,
  pub readonly matches: Map<MatchNumber, Listing>,
  pub readonly replaced: List<Listing>,
}
  claim every _, played in @matches { is_sound(played, @tasks) }

// No robot is in two groups, all the groups are scored or none is, and each score has every task.
pub spec fn is_sound(played: Listing, tasks: [Text]) -> Bool {
  has_separate_groups(played.groups)
    and (played.groups.all(group => group.score is none)
      or played.groups.all(group => group.score is not none))
    and every group in played.groups {
      if group.score is some(score) {
        every task in tasks { score.tasks.has(task) }
      }
    }
}

pub spec fn has_separate_groups(groups: [Group]) -> Bool {
  every j in 0..groups.size {
    every i in 0..j {
      every robot in groups[i].robots { not groups[j].robots.has(robot) }
    }
  }
}

pub spec fn Listing.has_score(self) -> Bool {
  any group in @groups { group.score is not none }
}

pub spec fn Listing.lists_a_robot_twice(self) -> Bool {
  not @groups.flat_map(group => group.robots).all_distinct(robot => robot)
}

// `later` is a correction to this play, or the score for which this was only the schedule.
pub spec fn Listing.is_updated_by(self, later: Listing) -> Bool {
  later.number == @number
    and later.play == @play
    and (later.revision > @revision
      or (later.revision == @revision and later.has_score() and not @has_score()))
}

pub spec fn Listing.is_last_of_its_play(self, listings: [Listing]) -> Bool {
  listings.has(self) and every other in listings { not @is_updated_by(other) }
}

pub spec fn Listing.was_replayed(self, listings: [Listing]) -> Bool {
  any other in listings { other.number == @number and other.play > @play }
}

pub spec fn Listing.stands(self, listings: [Listing]) -> Bool {
  @is_last_of_its_play(listings) and not @was_replayed(listings)
}

// Each match that was published is here once, as the latest correction of its latest play. That has
// a score if any listing of it does.
pub spec fn are_latest(matches: Map<MatchNumber, Listing>, listings: [Listing]) -> Bool {
  (every number, kept in matches { kept.number == number and kept.stands(listings) })
    and every listing in listings { matches.has(listing.number) }
}

// Just the plays that were replayed are here, each as it was last corrected or scored.
pub spec fn are_replaced(replaced: [Listing], listings: [Listing]) -> Bool {
  every listing: Listing {
    replaced.has(listing)
      == (listing.is_last_of_its_play(listings) and listing.was_replayed(listings))
  }
}

// Once a listing has a score, it makes no difference which unscored ones are listed beside it.
pub proof fn schedule_changes_nothing(some_sent: [Listing], more_sent: [Listing], scored: Listing) {
  require some_sent.has(scored) and scored.has_score()
  require every listing in some_sent { more_sent.has(listing) }
  require every added in more_sent {
    some_sent.has(added)
      or (not added.has_score()
        and (added.number, added.play, added.revision)
          == (scored.number, scored.play, scored.revision))
  }

  claim every listing: Listing { listing.stands(some_sent) == listing.stands(more_sent) }
  claim every matches: Map<MatchNumber, Listing> {
    are_latest(matches, some_sent) == are_latest(matches, more_sent)
  }

  claim every replaced: List<Listing> {
    are_replaced(replaced, some_sent) == are_replaced(replaced, more_sent)
  }

  prove every listing: Listing {
    listing.is_last_of_its_play(some_sent) == listing.is_last_of_its_play(more_sent)
      and listing.was_replayed(some_sent) == listing.was_replayed(more_sent)
  }
}

pub type Inconsistent { pub readonly message: Text }

// Keeps the latest correction of each match's latest play.
fn latest_listings(listings: [Listing]) -> Map<MatchNumber, Listing> {
  claim are_latest(result, listings)

  var latest = Map<MatchNumber, Listing>()
  for listing in listings {
    if latest.get(listing.number) is some(kept) and not listing.is_after(kept) { continue }
    latest[listing.number] = listing
  }

  latest
}

fn replaced_plays(listings: [Listing], latest: Map<MatchNumber, Listing>) -> List<Listing> {
  proved require are_latest(latest, listings)
  claim are_replaced(result, listings)

  prove every listing in listings {
    listing.was_replayed(listings) == (listing.play < latest[listing.number].play)
  }

  earlier = listings.filter(listing => listing.play < latest[listing.number].play)
  earlier.filter(listing => not earlier.any(other => other.updates(listing)))
}

fn Listing.updates(self, other: Listing) -> Bool {
  @number == other.number and @play == other.play and @is_after(other)
}

// Within one play and revision, the score comes after the schedule.
fn Listing.is_after(self, other: Listing) -> Bool {
  (@play, @revision, @is_scored()) > (other.play, other.revision, other.is_scored())
}

pub fn Listing.robots(self) -> List<Robot> {
  claim every robot: Robot { result.has(robot) == @lists(robot) }

  @groups.flat_map(group => group.robots)
}

pub fn Listing.is_scored(self) -> Bool { @groups.any(group => group.score is not none) }

proof fn distinct_robots_make_separate_groups(groups: [Group]) {
  require groups.flat_map(group => group.robots).all_distinct(robot => robot)
  claim has_separate_groups(groups)

  if groups.size > 0 {
    distinct_robots_make_separate_groups(groups[..groups.size - 1])
  }
}

// Says what makes this listing unusable, if anything does.
fn Listing.defect(self, tasks: [Text]) -> Str? {
  claim if result is none { is_sound(self, tasks) }
  claim if not @has_score() { (result is not none) == @lists_a_robot_twice() }

  if @is_scored() and @groups.any(group => group.robots.is_empty()) {
    return "has a group with no robots"
  }

  robots = @robots()
  if Set.of(robots).size < robots.size { return "lists a robot twice" }
  proof distinct_robots_make_separate_groups(@groups)
  if not @is_scored() { return none }
  for group in @groups {
    score = group.score else return "has a score for only some of its groups"
    if not tasks.all(task => score.tasks.has(task)) { return "has a score that lacks a task" }
    if score.tasks.size > tasks.size { return "has points for a task that isn't listed" }
  }

  none
}

// The order in which a server lists groups or robots means nothing.
pub fn Listing.sorted_groups(self) -> List<Group> {
  @groups
    .map(group => Group { ..group, robots: group.robots.sorted() })
    .sorted_by(group => group.robots)
}

// Only the listings that stand are checked, so that a correction can mend a faulty one.
pub fn Event.of(published: Published) -> Event fails Inconsistent {
  claim if succeeds {
    result.tasks == published.tasks
      and are_latest(result.matches, published.listings)
      and are_replaced(result.replaced, published.listings)
  }

  // A listing that doesn't stand never costs us the report. Nor does one with no score, however
  // little of it is filled in, unless it lists a robot twice or has a different twin.
  claim if fails {
    published.tasks.is_empty()
      or Set.of(published.tasks).size < published.tasks.size
      or any one: Listing {
        one.stands(published.listings)
          and ((one.has_score() and one.defect(published.tasks) is not none)
            or one.lists_a_robot_twice()
            or any twin in published.listings {
              twin.number == one.number
                and twin.stands(published.listings)
                and twin.sorted_groups() != one.sorted_groups()
            })
      }
  }

  tasks = published.tasks
  if tasks.is_empty() { fail Inconsistent { message: "no tasks are listed" } }
  if Set.of(tasks).size < tasks.size { fail Inconsistent { message: "a task is listed twice" } }

  matches = latest_listings(published.listings)
  for listing in published.listings {
    kept = matches[listing.number]
    if kept.is_after(listing) { continue }
    if listing.sorted_groups() != kept.sorted_groups() {
      fail Inconsistent {
        message: "match {kept.number} has two results with the same play and revision",
      }
    }

    if kept.defect(tasks) is some(defect) {
      fail Inconsistent { message: "match {kept.number} {defect}" }
    }
  }

  Event { tasks, replaced: replaced_plays(published.listings, matches), matches }
}

pub spec fn Listing.lists(self, robot: Robot) -> Bool {
  any group in @groups { group.robots.has(robot) }
}

pub spec fn Event.lists(self, robot: Robot) -> Bool {
  any _, listed in @matches { listed.lists(robot) }
}

pub spec fn Event.has_score_for(self, robot: Robot) -> Bool {
  any _, played in @matches {
    any group in played.groups { group.robots.has(robot) and group.score is not none }
  }
}

// Returns the robots that have played or are due to, in order.
pub fn Event.robots(self) -> List<Robot> {
  claim every robot: Robot { result.has(robot) == @lists(robot) }
  claim result.all_distinct(robot => robot)

  Set.of(@matches.values().flat_map(played => played.robots())).keys().sorted()
}

pub fn Event.times_played(self, robot: Robot) -> Int {
  claim (result > 0) == @has_score_for(robot)

  @matches.count((_, played) => played.is_scored() and played.robots().has(robot))
}

// These count just the matches that have a score.
pub data Tally { scored: Int, replayed: Int, corrected: Int, penalty_points: Int }

pub fn Event.tally(self) -> Tally {
  scored = @matches.values().filter(played => played.is_scored())
  Tally {
    scored: scored.size,
    replayed: scored.count(played => played.play > 1),
    corrected: scored.count(played => played.revision > 0),
    penalty_points: scored
      .flat_map(played => played.groups.filter_map(group => group.score))
      .sum(score => Int(score.penalty_points)),
  }
}

// The robot is in that match, which has no score.
pub spec fn Event.awaits_score(self, number: MatchNumber, robot: Robot) -> Bool {
  @matches.get(number) is some(due) and due.lists(robot) and not due.has_score()
}

pub spec fn Event.has_score_after(self, number: MatchNumber) -> Bool {
  any later, played in @matches { later > number and played.has_score() }
}

// Returns 0 if no match has a score.
fn Event.highest_scored(self) -> Int {
  @matches.filter_map((number, played) => if played.is_scored() { number } else { none }).max()
    else 0
}

fn Event.unscored_matches(self, robot: Robot) -> List<MatchNumber> {
  claim every number: MatchNumber { result.has(number) == @awaits_score(number, robot) }

  @matches.filter_map((number, due) => {
    if not due.is_scored() and due.robots().has(robot) { number } else { none }
  })
}

// A robot's matches with no score. Such a match is overdue once a higher one has a score. `overdue`
// is the lowest that is, and `next` is the lowest that isn't.
pub data MatchesDue { next: MatchNumber? = none, overdue: MatchNumber? = none }

pub fn Event.matches_due(self, robot: Robot) -> MatchesDue {
  // Scouts are never sent to a match that the contest has gone past, or past one that's to come.
  claim if result.next is some(next) { @awaits_score(next, robot) and not @has_score_after(next) }
  claim if result.overdue is some(late) { @awaits_score(late, robot) and @has_score_after(late) }
  claim every number: MatchNumber {
    if @awaits_score(number, robot) {
      named = if @has_score_after(number) { result.overdue } else { result.next }
      named is some(lowest) and lowest <= number
    }
  }

  (reached, unscored) = (@highest_scored(), @unscored_matches(robot))
  MatchesDue {
    next: unscored.filter(number => number > reached).min(),
    overdue: unscored.filter(number => number < reached).min(),
  }
}
