// Ranks partners by how well they complement our own robot.
import ./results { Robot }
import ./shares { Estimate, Share, Shares }

// `fit` is the weighted sum of the robot's shares. It's partial if some are unknown, and so add
// nothing.
pub data Candidate { robot: Robot, fit: Estimate, is_partial: Bool }

// `chosen` and `passed_over` each have the best first. `weights` has one for each task.
pub data Shortlist { weights: List<F64>, chosen: List<Candidate>, passed_over: List<Candidate> }

// What a partner's point in a task is worth to us: all of it if we score nothing there, and down to
// half if we're the best. If our own share is unknown, it's midway.
fn weight(ours: F64?, best: F64) -> F64 {
  points = ours else return 0.75
  if points <= 0.0 { 1.0 } else { 1.0 - 0.5 * points / best }
}

fn task_weights(estimates: Shares, ours: Robot) -> List<F64> {
  own_shares = estimates.by_robot[ours]
  List.filled_by(own_shares.size, task => {
    known = estimates.by_robot.filter_map((_, robot_shares) => robot_shares[task].points())
    weight(own_shares[task].points(), known.max() else 0.0)
  })
}

// Returns none for a robot with no known share. The margin takes the tasks' errors as independent.
fn candidate(robot: Robot, robot_shares: [Share], weights: [F64]) -> Candidate? {
  var points = 0.0, variance: F64? = 0.0, known_tasks = 0
  for task, share in robot_shares {
    :known(estimate) = share else continue
    known_tasks += 1
    points += weights[task] * estimate.points
    variance = match (variance, estimate.margin) {
      (some(sum), some(margin)) => sum + (weights[task] * margin).powi(2)
      else => none
    }
  }

  if known_tasks == 0 { return none }
  fit = Estimate { points, margin: variance.map(sum => sum.sqrt()) }
  Candidate { robot, fit, is_partial: known_tasks < robot_shares.size }
}

// The sort is stable, so a tie goes to the one that came first.
fn choose(candidates: [Candidate], ours: Robot, size: Int) -> (List<Candidate>, List<Candidate>) {
  require size >= 0
  claim every chosen in result.0 { chosen.robot != ours }
  claim every chosen in result.0 {
    every other in result.1 { not (other.fit.points > chosen.fit.points) }
  }

  claim result.0.size == min(size, candidates.count(other => other.robot != ours))
  claim result.0.size + result.1.size == candidates.count(other => other.robot != ours)

  var ranked = candidates.filter(other => other.robot != ours).sorted_by(other => -other.fit.points)
  rest = ranked.split_off(min(size, ranked.size))
  (ranked, rest)
}

pub fn Shortlist.of(estimates: Shares, ours: Robot, size: Int) -> Shortlist {
  require estimates.by_robot.has(ours) and size >= 0
  claim every chosen in result.chosen { chosen.robot != ours }
  claim every chosen in result.chosen {
    every other in result.passed_over { not (other.fit.points > chosen.fit.points) }
  }

  claim result.chosen.size == size or (result.chosen.size < size and result.passed_over.is_empty())

  weights = task_weights(estimates, ours)
  candidates =
    estimates.by_robot.filter_map((robot, robot_shares) => candidate(robot, robot_shares, weights))
  (chosen, passed_over) = choose(candidates, ours, size)
  Shortlist { weights, chosen, passed_over }
}
