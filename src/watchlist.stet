// The robots that are worth watching again: those whose evidence is thin, where that could change
// our choice, and the close calls.
import ./analysis { Analysis }
import ./fraction { Fraction }
import ./results { MatchesDue, Robot }
import ./shares { Estimate }
import ./shortlist { Shortlist }
import ./totals

const enough_played = 3
const enough_watched = 2

pub type Reason =
  | not_played
  | inseparable(tasks: List<Text>)
  | few_matches(Int)
  | seldom_watched(Int)
  | never_recorded(tasks: List<Text>)
  | doubtful_notes
  | close_call

pub data Entry { robot: Robot, reasons: List<Reason>, due: MatchesDue }

pub type Evidence = fair | thin | close_call

// `evidence` covers the robots that could change our choice, which include the whole shortlist.
pub data Watchlist { entries: List<Entry>, evidence: Map<Robot, Evidence> }

table evidence_of(has_gaps: Bool, is_close_call: Bool) -> Evidence {
  true  | _     => :thin
  false | true  => :close_call
  false | false => :fair
}

fn gaps_in_evidence(findings: Analysis, robot: Robot) -> List<Reason> {
  played = findings.event.times_played(robot)
  if played == 0 { return [:not_played] }

  var reasons = List<Reason>(), inseparable = List<Text>()
  for task, share in findings.shares.by_robot[robot] {
    if share is :inseparable { inseparable.push(findings.event.tasks[task]) }
  }

  if not inseparable.is_empty() { reasons.push(:inseparable(inseparable)) }
  if played < enough_played { reasons.push(:few_matches(played)) }

  watched = findings.times_watched(robot)
  if watched < enough_watched { reasons.push(:seldom_watched(watched)) }
  unrecorded = findings.event.tasks.filter(task => {
    not findings.seen.any(
      one => one.performance.robot == robot and one.half_points(task) is not none
    )
  })

  if watched > 0 and not unrecorded.is_empty() { reasons.push(:never_recorded(unrecorded)) }
  if findings.doubts.any(doubt => doubt.robots.has(robot)) { reasons.push(:doubtful_notes) }
  reasons
}

// Whether two fits are within this many standard errors of each other, or may be for all we know.
fn are_within(errors: Int, a: Estimate, b: Estimate) -> Bool {
  (some(first), some(second)) = (a.variance, b.variance) else return true
  gap = a.points.sub(b.points)
  not Fraction.of(errors * errors).mul(first.add(second)).is_below(gap.squared())
}

// Compares a robot with the nearest one on the other side of the shortlist's cut.
fn is_near_cut(list: Shortlist, robot: Robot, errors: Int) -> Bool {
  last_in = list.chosen.last() else return false
  first_out = list.passed_over.first() else return false
  list.chosen.any(one => one.robot == robot and are_within(errors, one.fit.sum, first_out.fit.sum))
    or list.passed_over.any(
      one => one.robot == robot and are_within(errors, one.fit.sum, last_in.fit.sum)
    )
}

// Our group's shares matter because they set the weights. A free robot with an unknown share could
// be anywhere in the ranking.
fn could_change_choice(findings: Analysis, robot: Robot) -> Bool {
  if not findings.picks.is_free(robot) { return findings.picks.our_group.has(robot) }
  totals.is_partial(findings.shares.by_robot[robot])
    or findings.shortlist.chosen.any(one => one.robot == robot)
    or is_near_cut(findings.shortlist, robot, errors: 2)
}

// The ranked robots come first, best first, and then the others by number.
pub fn Watchlist.of(findings: Analysis) -> Watchlist {
  list = findings.shortlist
  var robots = Set.of((list.chosen + list.passed_over).map(one => one.robot))
  robots.extend(findings.event.robots())

  var entries = List<Entry>(), evidence = Map<Robot, Evidence>()
  for robot in robots {
    if not could_change_choice(findings, robot) { continue }
    var reasons = gaps_in_evidence(findings, robot)
    is_close_call = is_near_cut(list, robot, errors: 1)
    evidence[robot] = evidence_of(has_gaps: not reasons.is_empty(), is_close_call)
    if is_close_call { reasons.push(:close_call) }
    if reasons.is_empty() { continue }
    entries.push(Entry { robot, reasons, due: findings.event.matches_due(robot) })
  }

  Watchlist { entries, evidence }
}
