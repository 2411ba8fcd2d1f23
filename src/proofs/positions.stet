// The solver knows robots by their positions among the players. This carries its answers over to
// their numbers.
part of shares

spec fn are_by_position(
  equations: [Equation],
  players: [Robot],
  measurements: [Measurement],
) -> Bool {
  equations.size == measurements.size and every i, equation in equations {
    equation.total == measurements[i].half_points
      and equation.unknowns.size == measurements[i].robots.size
      and every j, unknown in equation.unknowns {
        unknown < players.size and players[unknown] == measurements[i].robots[j]
      }
  }
}

spec fn agree(numbered: Trial, placed: Trial, players: [Robot]) -> Bool {
  numbered.denominator == placed.denominator
    and every i, robot in players { numbered.at(robot) == placed.at(i) }
}

spec fn by_position(numbered: Trial, players: [Robot]) -> Trial {
  opaque

  claim agree(numbered, result, players)

  Trial { numerators: players.map(robot => numbered.at(robot)), denominator: numbered.denominator }
}

spec fn above_all(players: [Robot]) -> Int {
  claim result >= 0 and every robot in players { robot < result }

  last = players.last() else return 0
  max(above_all(players[..players.size - 1]), last + 1)
}

spec fn by_number(placed: Trial, players: [Robot]) -> Trial {
  opaque

  claim if players.all_distinct(robot => robot) { agree(result, placed, players) }

  numerators = range_list(0, above_all(players))
    .map(number => if players.find_where(robot => robot == number) is some(i) {
      placed.at(i)
    } else {
      0
    })

  Trial { numerators, denominator: placed.denominator }
}

proof fn errors_agree(
  equations: [Equation],
  players: [Robot],
  measurements: [Measurement],
  numbered: Trial,
  placed: Trial,
) {
  require are_by_position(equations, players, measurements), agree(numbered, placed, players)
  claim error(equations, placed) == error_in(measurements, numbered)

  prove every i in 0..equations.size {
    equations[i].unknowns.sum(unknown => placed.at(unknown))
      == measurements[i].robots.sum(robot => numbered.at(robot))
  }
}

spec fn is_same_problem(
  event: Event,
  seen: [Appearance],
  task: Str,
  players: [Robot],
  equations: [Equation],
) -> Bool {
  players.all_distinct(robot => robot) and every numbered: Trial {
    every placed: Trial {
      if agree(numbered, placed, players) {
        misfit(event, seen, task, numbered) == error(equations, placed)
      }
    }
  }
}

proof fn same_problem(
  event: Event,
  seen: [Appearance],
  task: Str,
  players: [Robot],
  measurements: [Measurement],
  equations: [Equation],
) {
  require players.all_distinct(robot => robot), are_by_position(equations, players, measurements)
  require every trial: Trial {
    error_in(measurements, trial) == misfit(event, seen, task, trial)
  }

  claim is_same_problem(event, seen, task, players, equations)

  prove every numbered: Trial {
    every placed: Trial {
      if agree(numbered, placed, players) {
        misfit(event, seen, task, numbered) == error(equations, placed)
      }
    }
  } by {
    errors_agree(equations, players, measurements, numbered, placed)
  }
}

proof fn best_fits_agree(
  event: Event,
  seen: [Appearance],
  task: Str,
  players: [Robot],
  equations: [Equation],
  numbered: Trial,
  placed: Trial,
) {
  require is_same_problem(event, seen, task, players, equations), agree(numbered, placed, players)
  claim fits_best(event, seen, task, numbered) == is_best(equations, placed)

  prove every other: Trial {
    misfit(event, seen, task, other) == error(equations, by_position(other, players))
      and by_position(other, players).denominator == other.denominator
  }

  prove every other: Trial {
    error(equations, other) == misfit(event, seen, task, by_number(other, players))
      and by_number(other, players).denominator == other.denominator
  }
}

proof fn fixed_is_share(
  event: Event,
  seen: [Appearance],
  task: Str,
  players: [Robot],
  equations: [Equation],
  i: Int,
  half_points: Fraction,
  points: Fraction,
) {
  require is_same_problem(event, seen, task, players, equations), 0 <= i < players.size
  require is_fixed_at(equations, i, half_points)
  require points.numerator.value() == half_points.numerator.value()
  require points.denominator.value() == 2 * half_points.denominator.value()
  claim is_share(event, seen, task, players[i], points)

  unfold is_fixed_at(equations, i, half_points)
  prove every placed: Trial {
    if is_best(equations, placed) { fits_best(event, seen, task, by_number(placed, players)) }
  } by {
    best_fits_agree(event, seen, task, players, equations, by_number(placed, players), placed)
  }

  prove every trial: Trial {
    if fits_best(event, seen, task, trial) { trial.gives(players[i], half_points) }
  } by {
    best_fits_agree(event, seen, task, players, equations, trial, by_position(trial, players))
  }
}

proof fn unfixed_is_inseparable(
  event: Event,
  seen: [Appearance],
  task: Str,
  players: [Robot],
  equations: [Equation],
  i: Int,
) {
  require is_same_problem(event, seen, task, players, equations), 0 <= i < players.size
  require is_unfixed(equations, i)
  claim is_inseparable(event, seen, task, players[i])

  prove every first: Trial {
    every second: Trial {
      if is_best(equations, first) and is_best(equations, second) and first.differs(second, i) {
        is_inseparable(event, seen, task, players[i])
      }
    }
  } by {
    best_fits_agree(event, seen, task, players, equations, by_number(first, players), first)
    best_fits_agree(event, seen, task, players, equations, by_number(second, players), second)
    prove by_number(first, players).differs(by_number(second, players), players[i])
  }
}
