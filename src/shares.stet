// Each robot's share of each task: the points that it adds to its group in an average match.
import ./appearances { Appearance }
import ./best_fit { Equation, Trial, square }
import ./evidence { appearance_error, group_error, misfit }
import ./fraction { Fraction }
import ./least_squares { Solution }
import ./results { Event, Group, Match, Robot }

// `variance` is the square of the standard error, and is none if there's too little data to tell.
pub data Estimate { points: Fraction, variance: Fraction? }

pub type Share = known(Estimate) | inseparable | not_played

// Robots whose shares of a task can't be separated, though their total may be known.
pub data Tangle { task: Text, robots: List<Robot>, total: Fraction? }

// Each robot has a share for each of the event's tasks, in the same order.
pub data Shares { by_robot: Map<Robot, List<Share>>, tangles: List<Tangle> }

// Evidence that these robots scored this much between them, in one match. A group's score and a
// scouted appearance are one measurement each, and weigh the same.
data Measurement { robots: List<Robot>, half_points: Int }

spec fn error_in(measurements: [Measurement], trial: Trial) -> Int {
  measurements.sum(
    one => square(one.robots.sum(robot => trial.at(robot)) - trial.denominator * one.half_points)
  )
}

fn official_measurements(groups: [Group], task: Str) -> List<Measurement> {
  // There are as many as scores, and each is just the task's own points, so never a penalty's.
  claim result.size == groups.count(group => group.score is not none)
  claim every measurement in result {
    any group in groups {
      group.robots == measurement.robots
        and group.score is some(score)
        and score.tasks.get(task) is some(points)
        and measurement.half_points == 2 * points
    }
  }

  // Each score is measured exactly once.
  claim every trial: Trial {
    error_in(result, trial) == groups.sum(group => group_error(group, task, trial))
  }

  var measurements = List<Measurement>()
  for at, group in groups {
    invariant every trial: Trial {
      error_in(measurements, trial) == groups[..at].sum(group => group_error(group, task, trial))
    }

    score = group.score else continue
    measurements.push(Measurement { robots: group.robots, half_points: 2 * Int(score.tasks[task]) })
  }

  measurements
}

fn scouted_measurements(seen: [Appearance], task: Str) -> List<Measurement> {
  // An appearance is never measured more than once, however many notes it has.
  claim result.size <= seen.size

  // It's measured just if the task was recorded, and then by the scouts' median.
  claim every trial: Trial {
    error_in(result, trial) == seen.sum(one => appearance_error(one, task, trial))
  }

  var measurements = List<Measurement>()
  for at, one in seen {
    invariant measurements.size <= at
    invariant every trial: Trial {
      error_in(measurements, trial) == seen[..at].sum(done => appearance_error(done, task, trial))
    }

    half_points = one.half_points(task) else continue
    measurements.push(Measurement { robots: [one.robot], half_points })
  }

  measurements
}

proof fn sum_by_matches(matches: [Match], task: Str, trial: Trial) {
  claim matches.flat_map(played => played.groups).sum(group => group_error(group, task, trial))
    == matches.sum(played => played.groups.sum(group => group_error(group, task, trial)))

  if matches.size > 0 { sum_by_matches(matches[..matches.size - 1], task, trial) }
}

fn measurements_of(event: Event, seen: [Appearance], task: Str) -> List<Measurement> {
  claim every trial: Trial { error_in(result, trial) == misfit(event, seen, task, trial) }

  groups = event.matches.values().flat_map(played => played.groups)
  (official, scouted) = (official_measurements(groups, task), scouted_measurements(seen, task))
  prove every trial: Trial {
    error_in(official + scouted, trial) == misfit(event, seen, task, trial)
  } by {
    sum_by_matches(event.matches.values(), task, trial)
    prove error_in(official + scouted, trial)
      == error_in(official, trial) + error_in(scouted, trial)
    unfold misfit(event, seen, task, trial)
  }

  official + scouted
}

// The solution's unknowns are positions in `robots`, and its values are half points.
fn solve(robots: [Robot], measurements: [Measurement]) -> Solution {
  positions = Map.of_pairs(List.filled_by(robots.size, i => (robots[i], Size(i))))
  equations = measurements.map(measurement => Equation {
    unknowns: measurement.robots.map(robot => positions[robot]),
    total: measurement.half_points,
  })

  least_squares.solve(robots.size, equations)
}

fn halved(number: Fraction) -> Fraction { number.mul(Fraction.of(1, 2)) }

fn share_of(value: least_squares.Determined?) -> Share {
  determined = value else return :inseparable
  variance = determined.variance.map(of_half_points => halved(halved(of_half_points)))
  :known(Estimate { points: halved(determined.value), variance })
}

pub fn estimate(event: Event, seen: [Appearance]) -> Shares {
  players = event.robots().filter(robot => event.times_played(robot) > 0)
  var by_robot =
    Map.of(event.robots(), robot => (robot, List.filled(event.tasks.size, Share.not_played)))
  var tangles = List<Tangle>()
  for task_index, task in event.tasks {
    solution = solve(players, measurements_of(event, seen, task))
    for i, robot in players { by_robot[robot][task_index] = share_of(solution.values[i]) }
    for tangle in solution.tangles {
      robots = tangle.unknowns.map(i => players[i])
      tangles.push(Tangle { task, robots, total: tangle.total.map(total => halved(total)) })
    }
  }

  Shares { by_robot, tangles }
}

pub fn Share.points(self) -> Fraction? {
  if self is :known(known) { known.points } else { none }
}
