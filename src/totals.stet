// Adds up a robot's or a group's shares over the tasks.
import ./fraction { Fraction, Ratio }
import ./shares { Estimate, Share, points_in }

// It's partial if some of the shares are unknown, and so add nothing.
pub data Total { sum: Estimate, is_partial: Bool }

pub spec fn has_known_share(own: [Share]) -> Bool { own.any(share => share is :known(_)) }

// Adds up the known shares of the first `tasks` tasks, each times its weight.
pub spec fn weighted_sum(own: [Share], weights: [Fraction], tasks: Int) -> Ratio {
  if tasks <= 0 { return Ratio { top: 0, bottom: 1 } }
  earlier = weighted_sum(own, weights, tasks - 1)
  points = points_in(own, tasks - 1) else return earlier
  counted = weights.get(tasks - 1) else return earlier
  earlier.plus(counted.ratio().times(points.ratio()))
}

pub spec fn is_total(total: Total, own: [Share], weights: [Fraction]) -> Bool {
  total.sum.points.ratio() == weighted_sum(own, weights, own.size)
    and total.is_partial == own.any(share => share is not :known(_))
}

pub fn is_partial(own: [Share]) -> Bool { own.any(share => share is not :known(_)) }

// Adds up the known shares, each times its weight, or returns none if there are none. The variance
// takes the tasks' errors as independent.
pub fn weighted(own: [Share], weights: [Fraction]) -> Total? {
  claim if result is some(total) { is_total(total, own, weights) }
  claim (result is not none) == has_known_share(own)

  if not own.any(share => share is :known(_)) { return none }
  var points = Fraction.of(0), variance: Fraction? = Fraction.of(0)
  for task, share in own {
    invariant points.ratio() == weighted_sum(own, weights, task)

    :known(estimate) = share else continue
    points = points.add(weights[task].mul(estimate.points))
    variance = match (variance, estimate.variance) {
      (some(sum), some(added)) => sum.add(weights[task].squared().mul(added))
      else => none
    }
  }

  Total { sum: Estimate { points, variance }, is_partial: is_partial(own) }
}

pub fn unweighted(own: [Share]) -> Total? { weighted(own, List.filled(own.size, Fraction.of(1))) }
