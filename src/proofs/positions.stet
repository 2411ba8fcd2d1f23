// The solver knows robots by their positions among the players. This carries its answers over to
// their numbers.
part of shares

spec fn are_by_position(
  equations: [Equation],
  players: [Robot],
  measurements: [Measurement],
) -> Bool {
  equations.size == measurements.size and every i, equation in equations {
    equation.total == measurements[i].half_points
      and are_positions(equation.unknowns, players, measurements[i].robots)
  }
}

spec fn are_positions(unknowns: [Size], players: [Robot], robots: [Robot]) -> Bool {
  unknowns.size == robots.size
    and every j, unknown in unknowns { unknown < players.size and players[unknown] == robots[j] }
}

spec fn agree(numbered: Trial, placed: Trial, players: [Robot]) -> Bool {
  numbered.denominator == placed.denominator
    and every i, robot in players { numbered.at(robot) == placed.at(i) }
}

spec fn by_position(numbered: Trial, players: [Robot]) -> Trial {
  opaque

  claim agree(numbered, result, players)

  Trial { numerators: players.map(robot => numbered.at(robot)), denominator: numbered.denominator }
}

spec fn above_all(players: [Robot]) -> Int {
  claim result >= 0 and every robot in players { robot < result }

  last = players.last() else return 0
  max(above_all(players[..players.size - 1]), last + 1)
}

spec fn by_number(placed: Trial, players: [Robot]) -> Trial {
  opaque

  claim if players.all_distinct(robot => robot) { agree(result, placed, players) }

  numerators = range_list(0, above_all(players))
    .map(number => if players.find_where(robot => robot == number) is some(i) {
      placed.at(i)
    } else {
      0
    })

  Trial { numerators, denominator: placed.denominator }
}

proof fn errors_agree(
  equations: [Equation],
  players: [Robot],
  measurements: [Measurement],
  numbered: Trial,
  placed: Trial,
) {
  require are_by_position(equations, players, measurements), agree(numbered, placed, players)
  claim error(equations, placed) == error_in(measurements, numbered)

  prove every i in 0..equations.size {
    equations[i].unknowns.sum(unknown => placed.at(unknown))
      == measurements[i].robots.sum(robot => numbered.at(robot))
  }
}

spec fn is_same_problem(
  event: Event,
  seen: [Appearance],
  task: Str,
  players: [Robot],
  equations: [Equation],
) -> Bool {
  players.all_distinct(robot => robot) and every numbered: Trial {
    every placed: Trial {
      if agree(numbered, placed, players) {
        misfit(event, seen, task, numbered) == error(equations, placed)
      }
    }
  }
}

proof fn same_problem(
  event: Event,
  seen: [Appearance],
  task: Str,
  players: [Robot],
  measurements: [Measurement],
  equations: [Equation],
) {
  require players.all_distinct(robot => robot), are_by_position(equations, players, measurements)
  require every trial: Trial {
    error_in(measurements, trial) == misfit(event, seen, task, trial)
  }

  claim is_same_problem(event, seen, task, players, equations)

  prove every numbered: Trial {
    every placed: Trial {
      if agree(numbered, placed, players) {
        misfit(event, seen, task, numbered) == error(equations, placed)
      }
    }
  } by {
    errors_agree(equations, players, measurements, numbered, placed)
  }
}

proof fn best_fits_agree(
  event: Event,
  seen: [Appearance],
  task: Str,
  players: [Robot],
  equations: [Equation],
  numbered: Trial,
  placed: Trial,
) {
  require is_same_problem(event, seen, task, players, equations), agree(numbered, placed, players)
  claim fits_best(event, seen, task, numbered) == is_best(equations, placed)

  prove every other: Trial {
    misfit(event, seen, task, other) == error(equations, by_position(other, players))
      and by_position(other, players).denominator == other.denominator
  }

  prove every other: Trial {
    error(equations, other) == misfit(event, seen, task, by_number(other, players))
      and by_number(other, players).denominator == other.denominator
  }
}

proof fn totals_agree(
  unknowns: [Size],
  players: [Robot],
  robots: [Robot],
  numbered: Trial,
  placed: Trial,
) {
  require are_positions(unknowns, players, robots), agree(numbered, placed, players)
  claim numbered.total(robots) == placed.total(unknowns)
}

proof fn fixed_is_share(
  event: Event,
  seen: [Appearance],
  task: Str,
  players: [Robot],
  equations: [Equation],
  unknowns: [Size],
  robots: [Robot],
  half_points: Fraction,
  points: Fraction,
) {
  require is_same_problem(event, seen, task, players, equations),
    are_positions(unknowns, players, robots)
  require is_fixed_at(equations, unknowns, half_points)
  require points.numerator.value() == half_points.numerator.value()
  require points.denominator.value() == 2 * half_points.denominator.value()
  claim is_share(event, seen, task, robots, points)

  unfold is_fixed_at(equations, unknowns, half_points)
  prove every placed: Trial {
    if is_best(equations, placed) { fits_best(event, seen, task, by_number(placed, players)) }
  } by {
    best_fits_agree(event, seen, task, players, equations, by_number(placed, players), placed)
  }

  prove every trial: Trial {
    if fits_best(event, seen, task, trial) { trial.gives(robots, half_points) }
  } by {
    best_fits_agree(event, seen, task, players, equations, trial, by_position(trial, players))
    totals_agree(unknowns, players, robots, trial, by_position(trial, players))
  }
}

proof fn unfixed_is_inseparable(
  event: Event,
  seen: [Appearance],
  task: Str,
  players: [Robot],
  equations: [Equation],
  unknowns: [Size],
  robots: [Robot],
) {
  require is_same_problem(event, seen, task, players, equations),
    are_positions(unknowns, players, robots)
  require is_unfixed(equations, unknowns)
  claim is_inseparable(event, seen, task, robots)

  prove every first: Trial {
    every second: Trial {
      if is_best(equations, first)
          and is_best(equations, second)
          and first.differs(second, unknowns) {
        is_inseparable(event, seen, task, robots)
      }
    }
  } by {
    best_fits_agree(event, seen, task, players, equations, by_number(first, players), first)
    best_fits_agree(event, seen, task, players, equations, by_number(second, players), second)

    // Renumbering keeps the first trial's total.
    totals_agree(unknowns, players, robots, by_number(first, players), first)

    // It keeps the second's too, so they still differ.
    totals_agree(unknowns, players, robots, by_number(second, players), second)
    prove by_number(first, players).differs(by_number(second, players), robots)
  }
}

// The share is the solver's value, which is in half points.
spec fn is_in_points(share: Share, value: least_squares.Determined?) -> Bool {
  half_points = value else return share is :inseparable
  share is :known(known)
    and known.points.numerator.value() == half_points.value.numerator.value()
    and known.points.denominator.value() == 2 * half_points.value.denominator.value()
}

proof fn answer_is_right(
  event: Event,
  seen: [Appearance],
  task: Str,
  players: [Robot],
  equations: [Equation],
  unknowns: [Size],
  robots: [Robot],
  value: least_squares.Determined?,
  share: Share,
) {
  require is_same_problem(event, seen, task, players, equations),
    are_positions(unknowns, players, robots)
  require every robot in players { event.has_score_for(robot) }
  require least_squares.is_answer(value, equations, unknowns), is_in_points(share, value)
  claim is_right(share, event, seen, task, robots)

  if value is some(half_points) and share is :known(known) {
    fixed_is_share(
      event, seen, task, players, equations, unknowns, robots, half_points.value, known.points,
    )
  } else {
    unfixed_is_inseparable(event, seen, task, players, equations, unknowns, robots)
  }
}
