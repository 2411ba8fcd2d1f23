// A proof that a trial is a best fit just when it solves the normal equations.
//
// The equations are taken as a matrix, with a column for each of the `count` unknowns, and a last
// one for the totals.
import ./best_fit { Equation, Trial, error, is_best, miss, square }

pub spec fn are_within(equations: [Equation], count: Int) -> Bool {
  count >= 0 and every equation in equations {
    every unknown in equation.unknowns { unknown < count }
  }
}

pub spec fn coefficient(equation: Equation, count: Int, column: Int) -> Int {
  if column == count {
    equation.total
  } else {
    equation.unknowns.count(unknown => unknown == column)
  }
}

// What the trial multiplies a column by.
pub spec fn factor(trial: Trial, count: Int, column: Int) -> Int {
  if column == count { -trial.denominator } else { trial.at(column) }
}

// Half the rate at which the error grows with a column's factor.
pub spec fn slope(equations: [Equation], count: Int, trial: Trial, column: Int) -> Int {
  opaque
  equations.sum(equation => coefficient(equation, count, column) * miss(equation, trial))
}

// The trial solves the normal equations.
pub spec fn is_level(equations: [Equation], count: Int, trial: Trial) -> Bool {
  every column in 0..count { slope(equations, count, trial, column) == 0 }
}

pub proof fn sum_of_one_term(size: Int, at: Int, term: fn(Int) -> Int) {
  require 0 <= at < size, every i in 0..size { i == at or term(i) == 0 }
  claim range_list(0, size).sum(term) == term(at)
}

pub proof fn sum_combined<T: Exact>(
  items: [T],
  a: Int,
  f: fn(T) -> Int,
  b: Int,
  g: fn(T) -> Int,
  whole: fn(T) -> Int,
) {
  require every item in items { whole(item) == a * f(item) + b * g(item) }
  claim items.sum(whole) == a * items.sum(f) + b * items.sum(g)

  if items.size > 0 { sum_combined(items[..items.size - 1], a, f, b, g, whole) }
}

pub proof fn sum_of_squares<T: Exact>(items: [T], root: fn(T) -> Int) {
  claim items.sum(item => square(root(item))) >= 0
  claim if items.sum(item => square(root(item))) == 0 {
    every item in items { root(item) == 0 }
  }

  if items.size > 0 { sum_of_squares(items[..items.size - 1], root) }
}

proof fn sum_by_counts(unknowns: [Size], count: Int, trial: Trial) {
  require count >= 0, every unknown in unknowns { unknown < count }
  claim unknowns.sum(unknown => trial.at(unknown)) == range_list(0, count)
    .sum(column => unknowns.count(unknown => unknown == column) * trial.at(column))

  if unknowns.last() is some(last) {
    earlier = unknowns[..unknowns.size - 1]
    sum_by_counts(earlier, count, trial)
    sum_differs_at(
      range_list(0, count),
      last,
      column => unknowns.count(unknown => unknown == column) * trial.at(column),
      column => earlier.count(unknown => unknown == column) * trial.at(column),
    )
  }
}

proof fn miss_by_columns(equation: Equation, count: Int, trial: Trial) {
  require count >= 0, every unknown in equation.unknowns { unknown < count }
  claim miss(equation, trial) == range_list(0, count + 1)
    .sum(column => coefficient(equation, count, column) * factor(trial, count, column))

  sum_by_counts(equation.unknowns, count, trial)
}

// A weighted sum of the misses can be added up by columns instead.
pub proof fn misses_by_columns(
  equations: [Equation],
  count: Int,
  trial: Trial,
  weight: fn(Equation) -> Int,
  column_sum: fn(Int) -> Int,
) {
  require are_within(equations, count)
  require every column in 0..count + 1 {
    column_sum(column)
      == equations.sum(equation => coefficient(equation, count, column) * weight(equation))
  }

  claim equations.sum(equation => weight(equation) * miss(equation, trial))
    == range_list(0, count + 1).sum(column => column_sum(column) * factor(trial, count, column))

  columns = range_list(0, count + 1)
  prove every equation in equations {
    weight(equation) * miss(equation, trial) == columns.sum(
      column => coefficient(equation, count, column) * weight(equation)
        * factor(trial, count, column)
    )
  } by {
    miss_by_columns(equation, count, trial)
    sum_scaled(
      columns,
      weight(equation),
      column => coefficient(equation, count, column) * factor(trial, count, column),
      column => coefficient(equation, count, column) * weight(equation)
        * factor(trial, count, column),
    )
  }

  prove every column in columns {
    column_sum(column) * factor(trial, count, column) == equations.sum(
      equation => coefficient(equation, count, column) * weight(equation)
        * factor(trial, count, column)
    )
  } by {
    sum_scaled(
      equations,
      factor(trial, count, column),
      equation => coefficient(equation, count, column) * weight(equation),
      equation => coefficient(equation, count, column) * weight(equation)
        * factor(trial, count, column),
    )
  }

  sum_by_rows_or_columns(
    equations,
    columns,
    (equation, column) => coefficient(equation, count, column) * weight(equation)
      * factor(trial, count, column),
    equation => weight(equation) * miss(equation, trial),
    column => column_sum(column) * factor(trial, count, column),
  )
}

// If every column but one has no slope in `trial` or no factor in `other`, that one decides the
// sum of the products of their misses.
pub proof fn one_column_decides(
  equations: [Equation],
  count: Int,
  trial: Trial,
  other: Trial,
  column: Int,
) {
  require are_within(equations, count), 0 <= column <= count
  require every i in 0..count + 1 {
    i == column or slope(equations, count, trial, i) == 0 or factor(other, count, i) == 0
  }

  claim equations.sum(equation => miss(equation, trial) * miss(equation, other))
    == slope(equations, count, trial, column) * factor(other, count, column)

  misses_by_columns(
    equations,
    count,
    other,
    equation => miss(equation, trial),
    i => slope(equations, count, trial, i),
  )
  sum_of_one_term(
    count + 1,
    column,
    i => slope(equations, count, trial, i) * factor(other, count, i),
  )
}

spec fn gap(equation: Equation, level: Trial, other: Trial) -> Int {
  level.denominator * miss(equation, other) - other.denominator * miss(equation, level)
}

proof fn square_of_difference<T: Exact>(
  items: [T],
  a: Int,
  f: fn(T) -> Int,
  b: Int,
  g: fn(T) -> Int,
) {
  claim items.sum(item => square(a * f(item) - b * g(item)))
    == square(a) * items.sum(item => square(f(item)))
      - 2 * a * b * items.sum(item => g(item) * f(item))
      + square(b) * items.sum(item => square(g(item)))

  if items.size > 0 { square_of_difference(items[..items.size - 1], a, f, b, g) }
}

// Pythagoras: another trial's error is a level one's, plus the squares of the gaps between them.
proof fn excess_error(equations: [Equation], count: Int, level: Trial, other: Trial) {
  require are_within(equations, count), is_level(equations, count, level)
  claim error(equations, other) * square(level.denominator)
      - error(equations, level) * square(other.denominator)
    == equations.sum(equation => square(gap(equation, level, other)))

  one_column_decides(equations, count, level, other, count)
  one_column_decides(equations, count, level, level, count)
  prove error(equations, level) == -level.denominator * slope(equations, count, level, count)
  square_of_difference(
    equations,
    level.denominator,
    equation => miss(equation, other),
    other.denominator,
    equation => miss(equation, level),
  )
}

pub proof fn level_is_best(equations: [Equation], count: Int, level: Trial) {
  require are_within(equations, count), is_level(equations, count, level), level.denominator > 0
  claim is_best(equations, level)

  prove every other: Trial {
    error(equations, level) * square(other.denominator)
      <= error(equations, other) * square(level.denominator)
  } by {
    excess_error(equations, count, level, other)
  }
}

pub proof fn best_is_level(equations: [Equation], count: Int, level: Trial, best: Trial) {
  require are_within(equations, count), is_level(equations, count, level), level.denominator > 0
  require is_best(equations, best)
  claim is_level(equations, count, best)

  excess_error(equations, count, level, best)
  sum_of_squares(equations, equation => gap(equation, level, best))
  prove every column in 0..count { slope(equations, count, best, column) == 0 } by {
    sum_combined(
      equations,
      level.denominator,
      equation => coefficient(equation, count, column) * miss(equation, best),
      -best.denominator,
      equation => coefficient(equation, count, column) * miss(equation, level),
      _ => 0,
    )
    prove level.denominator * slope(equations, count, best, column)
      == best.denominator * slope(equations, count, level, column)
  }
}
