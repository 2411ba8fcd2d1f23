// Each robot's share of each task: the points that it adds to its group in an average match.
import ./appearances { Appearance }
import ./best_fit { Equation }
import ./fraction { Fraction }
import ./least_squares { Solution }
import ./results { Event, Group, Robot }

// `variance` is the square of the standard error, and is none if there's too little data to tell.
pub data Estimate { points: Fraction, variance: Fraction? }

pub type Share = known(Estimate) | inseparable | not_played

// Robots whose shares of a task can't be separated, though their total may be known.
pub data Tangle { task: Text, robots: List<Robot>, total: Fraction? }

// Each robot has a share for each of the event's tasks, in the same order.
pub data Shares { by_robot: Map<Robot, List<Share>>, tangles: List<Tangle> }

// Evidence that these robots scored this much between them, in one match. A group's score and a
// scouted appearance are one measurement each, and weigh the same.
data Measurement { robots: List<Robot>, half_points: Int }

fn official_measurements(groups: [Group], task: Str) -> List<Measurement> {
  // There are as many as scores, and each is just the task's own points, so never a penalty's.
  claim result.size == groups.count(group => group.score is not none)
  claim every measurement in result {
    any group in groups {
      group.robots == measurement.robots
        and group.score is some(score)
        and score.tasks.get(task) is some(points)
        and measurement.half_points == 2 * points
    }
  }

  var measurements = List<Measurement>()
  for group in groups {
    score = group.score else continue
    measurements.push(Measurement { robots: group.robots, half_points: 2 * Int(score.tasks[task]) })
  }

  measurements
}

fn scouted_measurements(seen: [Appearance], task: Str) -> List<Measurement> {
  // An appearance is never measured more than once, however many notes it has.
  claim result.size <= seen.size

  seen.filter_map(one => Measurement {
    robots: [one.robot],
    half_points: try one.half_points(task),
  })
}

// The solution's unknowns are positions in `robots`, and its values are half points.
fn solve(robots: [Robot], measurements: [Measurement]) -> Solution {
  positions = Map.of_pairs(List.filled_by(robots.size, i => (robots[i], Size(i))))
  equations = measurements.map(measurement => Equation {
    unknowns: measurement.robots.map(robot => positions[robot]),
    total: measurement.half_points,
  })

  least_squares.solve(robots.size, equations)
}

fn halved(number: Fraction) -> Fraction { number.mul(Fraction.of(1, 2)) }

fn share_of(value: least_squares.Determined?) -> Share {
  determined = value else return :inseparable
  variance = determined.variance.map(of_half_points => halved(halved(of_half_points)))
  :known(Estimate { points: halved(determined.value), variance })
}

pub fn estimate(event: Event, seen: [Appearance]) -> Shares {
  groups = event.matches.values().flat_map(played => played.groups)
  players = event.robots().filter(robot => event.times_played(robot) > 0)
  var by_robot =
    Map.of(event.robots(), robot => (robot, List.filled(event.tasks.size, Share.not_played)))
  var tangles = List<Tangle>()
  for task_index, task in event.tasks {
    measurements = official_measurements(groups, task) + scouted_measurements(seen, task)
    solution = solve(players, measurements)
    for i, robot in players { by_robot[robot][task_index] = share_of(solution.values[i]) }
    for tangle in solution.tangles {
      robots = tangle.unknowns.map(i => players[i])
      tangles.push(Tangle { task, robots, total: tangle.total.map(total => halved(total)) })
    }
  }

  Shares { by_robot, tangles }
}

pub fn Share.points(self) -> Fraction? {
  if self is :known(known) { known.points } else { none }
}
