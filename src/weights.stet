// How much each task counts in a partner's fit. One that our group is already good at counts less.
import ./fraction { Fraction, Ratio, is_less }
import ./ranking { Ranked, best_first, is_in_order }
import ./results { Robot }
import ./shares { Shares, points_in }

pub spec fn is_from_half_to_one(counted: Fraction) -> Bool {
  Ratio { top, bottom } = counted.ratio()
  top <= bottom <= 2 * top
}

// A task's weight falls short of 1 by half of our share over the best one, but never by more than
// half.
pub spec fn follows_the_rule(counted: Fraction, ours: Fraction?, best: Fraction) -> Bool {
  Ratio { top, bottom } = counted.ratio()
  own = ours else return 4 * top == 3 * bottom
  if own.ratio().top <= 0 { return top == bottom }
  if not is_less(own, best) { return 2 * top == bottom }
  lost = Ratio { top: 2 * (bottom - top), bottom }.times(best.ratio())
  lost.top * own.ratio().bottom == own.ratio().top * lost.bottom
}

// What a partner's point in a task is worth to us: all of it if we score nothing there, and down to
// half if we're the best. If our group's share is unknown, it's midway.
fn weight(ours: Fraction?, best: Fraction) -> Fraction {
  claim follows_the_rule(result, ours, best)
  claim is_from_half_to_one(result)

  points = ours else return Fraction.of(3, 4)
  if not points.is_positive() { return Fraction.of(1) }
  if not points.is_below(best) { return Fraction.of(1, 2) }
  Fraction.of(1).sub(Fraction.of(1, 2).mul(points.div(best)))
}

// A robot's share of one task.
pub data Scorer { robot: Robot, share: Fraction }

pub Scorer is Ranked {
  spec fn ranks_above(self, other: Scorer) -> Bool { is_less(other.share, @share) }

  fn beats(self, other: Scorer) -> Bool { other.share.is_below(@share) }
}

pub spec fn scores_in(estimates: Shares, robot: Robot, task: Int) -> Bool {
  estimates.by_robot.get(robot) is some(own)
    and points_in(own, task) is some(points)
    and points.ratio().top > 0
}

// Each robot that's known to score in the task is here once, free or not, with that share.
pub spec fn are_scorers(scorers: [Scorer], estimates: Shares, task: Int) -> Bool {
  (every one in scorers {
    estimates.by_robot.get(one.robot) is some(own) and points_in(own, task) == one.share
  })
    and every robot: Robot {
      scorers.count(one => one.robot == robot)
        == if scores_in(estimates, robot, task) { 1 } else { 0 }
    }
}

fn scorers_in(estimates: Shares, task: Size) -> List<Scorer> {
  claim are_scorers(result, estimates, task)

  var scorers = List<Scorer>()
  for robot, robot_shares in estimates.by_robot {
    if robot_shares[task] is :known(share) and share.points.is_positive() {
      scorers.push(Scorer { robot, share: share.points })
    }
  }

  scorers
}

// Adds up the first `count` shares, or all of them if there are fewer.
pub spec fn sum_of_first(ranked: [Scorer], count: Int) -> Ratio {
  if count <= 0 { return Ratio { top: 0, bottom: 1 } }
  earlier = sum_of_first(ranked, count - 1)
  one = ranked.get(count - 1) else return earlier
  earlier.plus(one.share.ratio())
}

pub spec fn is_best_share(best: Fraction, estimates: Shares, task: Int, count: Int) -> Bool {
  any ranked: List<Scorer> {
    are_scorers(ranked, estimates, task)
      and is_in_order(ranked)
      and best.ratio() == sum_of_first(ranked, count)
  }
}

// Adds up the `count` largest known shares of a task. A negative or missing one counts as zero.
fn best_share(estimates: Shares, task: Size, count: Size) -> Fraction {
  claim is_best_share(result, estimates, task, count)

  ranked = best_first(scorers_in(estimates, task))
  var best = Fraction.of(0)
  for place in 0..count {
    invariant best.ratio() == sum_of_first(ranked, place)

    if ranked.get(place) is some(one) { best = best.add(one.share) }
  }

  best
}

pub spec fn are_weights(weights: [Fraction], estimates: Shares, our_group: List<Robot>) -> Bool {
  estimates.by_group.get(our_group) is some(own)
    and weights.size == own.size
    and every task, counted in weights {
      is_from_half_to_one(counted) and any best: Fraction {
        is_best_share(best, estimates, task, our_group.size)
          and follows_the_rule(counted, points_in(own, task), best)
      }
    }
}

pub fn task_weights(estimates: Shares, our_group: List<Robot>) -> List<Fraction> {
  claim are_weights(result, estimates, our_group)

  own_shares = estimates.by_group[our_group]
  List.filled_by(
    own_shares.size,
    task => weight(own_shares[task].points(), best_share(estimates, task, our_group.size)),
  )
}
