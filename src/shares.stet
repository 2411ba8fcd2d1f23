// Each robot's share of each task: the points that it adds to its group in an average match.
part proofs/positions

import ./appearances { Appearance }
import ./best_fit { Equation, Trial, error, is_best, is_fixed_at, is_unfixed, miss, square }
import ./evidence { appearance_error, fits_best, group_error, is_inseparable, is_share, misfit }
import ./fraction { Fraction, is_less }
import ./least_squares
import ./results { Event, Group, Listing, Robot }

// `variance` is the square of the standard error, and is none if there's too little data to tell.
pub data Estimate { points: Fraction, variance: Fraction? }

pub type Share = known(Estimate) | inseparable | not_played

// Robots whose shares of a task can't be separated, though their total may be known.
pub data Tangle { task: Text, robots: List<Robot>, total: Fraction? }

// Each robot has a share for each of the event's tasks, in the same order. So does each group that
// was asked about: it's the total of its robots, which may be known though they're inseparable.
pub data Shares {
  by_robot: Map<Robot, List<Share>>,
  by_group: Map<List<Robot>, List<Share>>,
  tangles: List<Tangle>,
}

// Evidence that these robots scored this much between them, in one match. A group's score and a
// scouted appearance are one measurement each, and weigh the same.
data Measurement { robots: List<Robot>, half_points: Int }

spec fn error_in(measurements: [Measurement], trial: Trial) -> Int {
  measurements.sum(
    one => square(one.robots.sum(robot => trial.at(robot)) - trial.denominator * one.half_points)
  )
}

fn official_measurements(groups: [Group], task: Str) -> List<Measurement> {
  // There are as many as scores, and each is just the task's own points, so never a penalty's.
  claim result.size == groups.count(group => group.score is not none)
  claim every measurement in result {
    any group in groups {
      group.robots == measurement.robots
        and group.score is some(score)
        and score.tasks.get(task) is some(points)
        and measurement.half_points == 2 * points
    }
  }

  // Each score is measured exactly once.
  claim every trial: Trial {
    error_in(result, trial) == groups.sum(group => group_error(group, task, trial))
  }

  var measurements = List<Measurement>()
  for at, group in groups {
    invariant every trial: Trial {
      error_in(measurements, trial) == groups[..at].sum(group => group_error(group, task, trial))
    }

    score = group.score else continue
    measurements.push(Measurement { robots: group.robots, half_points: 2 * Int(score.tasks[task]) })
  }

  measurements
}

fn scouted_measurements(seen: [Appearance], task: Str) -> List<Measurement> {
  // An appearance is never measured more than once, however many notes it has.
  claim result.size <= seen.size

  // It's measured just if the task was recorded, and then by the scouts' median.
  claim every trial: Trial {
    error_in(result, trial) == seen.sum(one => appearance_error(one, task, trial))
  }

  var measurements = List<Measurement>()
  for at, one in seen {
    invariant every trial: Trial {
      error_in(measurements, trial) == seen[..at].sum(one => appearance_error(one, task, trial))
    }

    half_points = one.half_points(task) else continue
    measurements.push(Measurement { robots: [one.performance.robot], half_points })
  }

  measurements
}

proof fn sum_by_matches(matches: [Listing], task: Str, trial: Trial) {
  claim matches.flat_map(played => played.groups).sum(group => group_error(group, task, trial))
    == matches.sum(played => played.groups.sum(group => group_error(group, task, trial)))

  if matches.size > 0 { sum_by_matches(matches[..matches.size - 1], task, trial) }
}

fn measurements_of(event: Event, seen: [Appearance], task: Str) -> List<Measurement> {
  claim every trial: Trial { error_in(result, trial) == misfit(event, seen, task, trial) }

  groups = event.matches.values().flat_map(played => played.groups)
  (official, scouted) = (official_measurements(groups, task), scouted_measurements(seen, task))
  prove every trial: Trial {
    error_in(official + scouted, trial) == misfit(event, seen, task, trial)
  } by {
    sum_by_matches(event.matches.values(), task, trial)
  }

  official + scouted
}

// The equations' unknowns are positions in `players`, and their totals are half points.
fn equations_of(players: [Robot], measurements: [Measurement]) -> List<Equation> {
  claim are_by_position(result, players, measurements)

  positions = Map.of_pairs(List.filled_by(players.size, i => (players[i], Size(i))))
  measurements.map(measurement => Equation {
    unknowns: measurement.robots.map(robot => positions[robot]),
    total: measurement.half_points,
  })
}

fn positions_of(players: [Robot], robots: [Robot]) -> List<Size> {
  claim are_positions(result, players, robots)

  robots.map(robot => players.find(robot) else panic("only players have positions"))
}

fn halved(number: Fraction) -> Fraction {
  claim result.numerator.value() == number.numerator.value()
  claim result.denominator.value() == 2 * number.denominator.value()

  number.mul(Fraction.of(1, 2))
}

fn share_of(value: least_squares.Determined?) -> Share {
  claim is_in_points(result, value)

  determined = value else return :inseparable
  variance = determined.variance.map(of_half_points => halved(halved(of_half_points)))
  :known(Estimate { points: halved(determined.value), variance })
}

pub spec fn is_right(
  share: Share,
  event: Event,
  seen: [Appearance],
  task: Str,
  robots: [Robot],
) -> Bool {
  have_played = every robot in robots { event.has_score_for(robot) }
  match share {
    :known(known) => have_played and is_share(event, seen, task, robots, known.points)
    :inseparable => have_played and is_inseparable(event, seen, task, robots)
    :not_played => not have_played
  }
}

// Only one share is right, so nothing but the results and the appearances can change it.
pub proof fn only_one_is_right(
  a: Share,
  b: Share,
  event: Event,
  seen: [Appearance],
  task: Str,
  robots: [Robot],
) {
  require is_right(a, event, seen, task, robots), is_right(b, event, seen, task, robots)
  claim match (a, b) {
    (:known(first), :known(second)) =>
      not is_less(first.points, second.points) and not is_less(second.points, first.points)
    else => a == b
  }

  if a is :known(first) { unfold is_share(event, seen, task, robots, first.points) }
  if b is :known(second) { unfold is_share(event, seen, task, robots, second.points) }
  unfold is_inseparable(event, seen, task, robots)
}

// One task's shares: the players' in order, and then the groups'.
data TaskShares { shares: List<Share>, tangles: List<Tangle> }

spec fn are_right_for(
  shares: [Share],
  event: Event,
  seen: [Appearance],
  task: Str,
  players: [Robot],
  groups: [List<Robot>],
) -> Bool {
  shares.size == players.size + groups.size
    and (every i, robot in players { is_right(shares[i], event, seen, task, [robot]) })
    and every i, group in groups { is_right(shares[players.size + i], event, seen, task, group) }
}

fn estimate_task(
  event: Event,
  seen: [Appearance],
  task: Str,
  players: [Robot],
  groups: [List<Robot>],
) -> TaskShares {
  proved require players.all_distinct(robot => robot)
  proved require every robot in players { event.has_score_for(robot) }
  claim are_right_for(result.shares, event, seen, task, players, groups)

  measurements = measurements_of(event, seen, task)
  equations = equations_of(players, measurements)
  summed = groups.map(group => positions_of(players, group))
  solution = least_squares.solve(players.size, equations, summed)
  proof same_problem(event, seen, task, players, measurements, equations)

  shares = solution.values.map(value => share_of(value)) + solution.sums.map(sum => share_of(sum))
  prove every i, robot in players { is_right(shares[i], event, seen, task, [robot]) } by {
    answer_is_right(
      event,
      seen,
      task,
      players,
      equations,
      [i],
      [robot],
      solution.values[i],
      shares[i],
    )
  }

  prove every i, group in groups {
    is_right(shares[players.size + i], event, seen, task, group)
  } by {
    answer_is_right(
      event,
      seen,
      task,
      players,
      equations,
      summed[i],
      group,
      solution.sums[i],
      shares[players.size + i],
    )
  }

  tangles = solution.tangles.map(tangle => Tangle {
    task,
    robots: tangle.unknowns.map(i => players[i]),
    total: tangle.total.map(total => halved(total)),
  })

  TaskShares { shares, tangles }
}

pub spec fn is_right_row(own: [Share], event: Event, seen: [Appearance], robots: [Robot]) -> Bool {
  own.size == event.tasks.size
    and every i, task in event.tasks { is_right(own[i], event, seen, task, robots) }
}

// Just the event's robots and these groups have shares, and each has the right one for each task.
pub spec fn are_right(
  shares: Shares,
  event: Event,
  seen: [Appearance],
  groups: [List<Robot>],
) -> Bool {
  (every robot: Robot { shares.by_robot.has(robot) == event.lists(robot) })
    and (every robot, own in shares.by_robot { is_right_row(own, event, seen, [robot]) })
    and (every group: List<Robot> { shares.by_group.has(group) == groups.has(group) })
    and every group, own in shares.by_group { is_right_row(own, event, seen, group) }
}

fn shares_at(by_task: [TaskShares], position: Size?) -> List<Share> {
  i = position else return List.filled(by_task.size, Share.not_played)
  by_task.map(of_task => of_task.shares[i])
}

pub fn estimate(event: Event, seen: [Appearance], groups: [List<Robot>] = []) -> Shares {
  claim are_right(result, event, seen, groups)

  robots = event.robots()
  players = robots.filter(robot => event.times_played(robot) > 0)
  prove every robot: Robot { players.has(robot) == event.has_score_for(robot) }
  played_groups = groups.filter(group => group.all(robot => players.has(robot)))
  var by_task = List<TaskShares>()
  for at, task in event.tasks {
    invariant by_task.size == at
    invariant every t in 0..at {
      are_right_for(by_task[t].shares, event, seen, event.tasks[t], players, played_groups)
    }

    by_task.push(estimate_task(event, seen, task, players, played_groups))
  }

  var by_robot = Map<Robot, List<Share>>()
  for robot in robots {
    row = shares_at(by_task, players.find(robot))
    prove is_right_row(row, event, seen, [robot])
    by_robot[robot] = row
  }

  var by_group = Map<List<Robot>, List<Share>>()
  for group in groups {
    row = shares_at(by_task, played_groups.find(group).map(i => players.size + i))
    prove is_right_row(row, event, seen, group)
    by_group[group] = row
  }

  Shares { by_robot, by_group, tangles: by_task.flat_map(of_task => of_task.tangles) }
}

pub spec fn points_in(own: [Share], task: Int) -> Fraction? {
  if own.get(task) is some(:known(known)) { known.points } else { none }
}

pub fn Share.points(self) -> Fraction? {
  if self is :known(known) { known.points } else { none }
}
