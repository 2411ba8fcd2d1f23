// Short ways to write a contest in a test. Its tasks are cargo and climb.
import ./fraction { Fraction }
import ./notes { Note }
import ./results { Event, Group, Listing, MatchNumber, Points, Published, Robot, Score }
import ./shares { Estimate, Share }

pub fn scored(
  take robots: List<Robot>,
  cargo: Points,
  climb: Points,
  penalty: Points = 0,
) -> Group {
  tasks = Map<Text, Points>.of_pairs([("cargo", cargo), ("climb", climb)])
  Group { robots, score: Score { tasks, penalty_points: penalty } }
}

pub fn first_play(number: MatchNumber, take groups: List<Group>) -> Listing {
  Listing { number, groups }
}

pub fn event_of(take listings: List<Listing>) -> Event {
  Event.of(Published { tasks: ["cargo", "climb"], listings })
}

pub fn note(
  scout: Str,
  match_number: MatchNumber,
  robot: Robot,
  cargo: Points? = none,
  climb: Points? = none,
) -> Note {
  tasks = Map<Text, Points?>.of_pairs([("cargo", cargo), ("climb", climb)])
  Note { scout, match_number, robot, tasks }
}

pub fn known(points: Int, margin: Int? = 0) -> Share {
  :known(Estimate { points: Fraction.of(points), variance: margin.map(it => Fraction.of(it * it)) })
}

pub fn margin(estimate: Estimate) -> F64? { (try estimate.variance).to_float().sqrt() }
