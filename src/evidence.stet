// What a share has to be, for claims to use. It's said in terms of the standing listings and
// the appearances alone, so penalty points and the number of scouts have no way in.
//
// A trial here gives each robot a value, by its number and in half points.
import ./appearances { Appearance }
import ./best_fit { Trial, square }
import ./fraction { Fraction }
import ./results { Event, Group, Robot }

pub spec fn group_error(group: Group, task: Str, trial: Trial) -> Int {
  score = group.score else return 0
  points = score.tasks.get(task) else return 0
  square(group.robots.sum(robot => trial.at(robot)) - trial.denominator * 2 * points)
}

pub spec fn appearance_error(one: Appearance, task: Str, trial: Trial) -> Int {
  half_points = one.half_points(task) else return 0
  square(trial.at(one.performance.robot) - trial.denominator * half_points)
}

// The sum of the squared errors, times the square of the trial's denominator. Each group's score
// counts once, and so does each appearance in which the task was recorded.
pub spec fn misfit(event: Event, seen: [Appearance], task: Str, trial: Trial) -> Int {
  opaque
  event.matches.values().sum(played => played.groups.sum(group => group_error(group, task, trial)))
    + seen.sum(one => appearance_error(one, task, trial))
}

pub spec fn fits_best(event: Event, seen: [Appearance], task: Str, trial: Trial) -> Bool {
  trial.denominator > 0 and every other: Trial {
    if other.denominator > 0 {
      misfit(event, seen, task, trial) * square(other.denominator)
        <= misfit(event, seen, task, other) * square(trial.denominator)
    }
  }
}

// There's a best fit, and every best fit gives the robots these points between them.
pub spec fn is_share(
  event: Event,
  seen: [Appearance],
  task: Str,
  robots: [Robot],
  points: Fraction,
) -> Bool {
  opaque
  (any trial: Trial { fits_best(event, seen, task, trial) }) and every trial: Trial {
    if fits_best(event, seen, task, trial) {
      trial.total(robots) * points.denominator.value()
        == 2 * points.numerator.value() * trial.denominator
    }
  }
}

// Two best fits give the robots different totals.
pub spec fn is_inseparable(event: Event, seen: [Appearance], task: Str, robots: [Robot]) -> Bool {
  opaque
  any first: Trial {
    any second: Trial {
      fits_best(event, seen, task, first)
        and fits_best(event, seen, task, second)
        and first.differs(second, robots)
    }
  }
}
