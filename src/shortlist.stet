// Ranks partners by how well they complement our group.
import ./fraction { Fraction, is_less }
import ./picks { Picks }
import ./ranking { Ranked, best_first, is_in_order }
import ./results { Robot }
import ./shares { Shares }
import ./totals { Total, has_known_share, is_total }
import ./weights { are_weights, task_weights }

// `fit` is the weighted total of the robot's shares.
pub data Candidate { robot: Robot, fit: Total }

// One ranks above another if it fits better, or just as well and has the lower number.
pub Candidate is Ranked {
  spec fn ranks_above(self, other: Candidate) -> Bool {
    is_less(other.fit.sum.points, @fit.sum.points)
      or (not is_less(@fit.sum.points, other.fit.sum.points) and @robot < other.robot)
  }

  fn beats(self, other: Candidate) -> Bool {
    if other.fit.sum.points.is_below(@fit.sum.points) { return true }
    @robot < other.robot and not @fit.sum.points.is_below(other.fit.sum.points)
  }
}

// `chosen` and `passed_over` each have the best first. `weights` has one for each task.
pub data Shortlist {
  weights: List<Fraction>,
  chosen: List<Candidate>,
  passed_over: List<Candidate>,
}

fn choose(candidates: [Candidate], picked: Picks, size: Int) -> (List<Candidate>, List<Candidate>) {
  require size >= 0
  claim is_in_order(result.0 + result.1)
  claim is_permutation(result.0 + result.1, candidates.filter(other => picked.is_free(other.robot)))
  claim result.0.size == min(size, candidates.count(other => picked.is_free(other.robot)))

  var ranked = best_first(candidates.filter(other => picked.is_free(other.robot)))
  rest = ranked.split_off(min(size, ranked.size))
  (ranked, rest)
}

pub spec fn can_be_ranked(estimates: Shares, robot: Robot) -> Bool {
  estimates.by_robot.get(robot) is some(own) and has_known_share(own)
}

pub spec fn have_right_fits(ranked: [Candidate], estimates: Shares, weights: [Fraction]) -> Bool {
  every one in ranked {
    estimates.by_robot.get(one.robot) is some(own) and is_total(one.fit, own, weights)
  }
}

fn candidates_of(estimates: Shares, weights: [Fraction]) -> List<Candidate> {
  claim have_right_fits(result, estimates, weights)
  claim every robot: Robot {
    result.count(one => one.robot == robot) == if can_be_ranked(estimates, robot) { 1 } else { 0 }
  }

  var candidates = List<Candidate>()
  for robot, robot_shares in estimates.by_robot {
    fit = totals.weighted(robot_shares, weights) else continue
    candidates.push(Candidate { robot, fit })
  }

  candidates
}

// Every free robot that has a known share is ranked exactly once, in order, and the shortlist
// takes as many from the top as it has room for.
pub spec fn is_ranking(list: Shortlist, estimates: Shares, picked: Picks, size: Int) -> Bool {
  ranked = list.chosen + list.passed_over
  is_in_order(ranked) and list.chosen.size == min(size, ranked.size) and every robot: Robot {
    ranked.count(one => one.robot == robot)
      == if picked.is_free(robot) and can_be_ranked(estimates, robot) { 1 } else { 0 }
  }
}

pub fn Shortlist.of(estimates: Shares, picked: Picks, size: Int) -> Shortlist {
  require estimates.by_group.has(picked.our_group) and size >= 0
  claim is_ranking(result, estimates, picked, size)
  claim are_weights(result.weights, estimates, picked.our_group)
  claim have_right_fits(result.chosen + result.passed_over, estimates, result.weights)

  weights = task_weights(estimates, picked.our_group)
  (chosen, passed_over) = choose(candidates_of(estimates, weights), picked, size)
  Shortlist { weights, chosen, passed_over }
}
