// Why sweeping a tableau solves the normal equations.
part of least_squares

spec fn product_sum(equations: [Equation], count: Int, i: Int, j: Int) -> Int {
  equations.sum(equation => coefficient(equation, count, j) * coefficient(equation, count, i))
}

spec fn is_fresh(tableau: Tableau, count: Int, equations: [Equation]) -> Bool {
  tableau.rows.size == count + 1 and tableau.scale.value() == 1 and every i in 0..count + 1 {
    every j in 0..count + 1 { tableau.at(i, j) == product_sum(equations, count, i, j) }
  }
}

spec fn is_sweep(before: Tableau, after: Tableau, k: Int) -> Bool {
  after.rows.size == before.rows.size
    and after.scale.value() == before.at(k, k)
    and after.at(k, k) == -before.scale.value()
    and (every i in 0..before.rows.size { i == k or after.at(i, k) == before.at(i, k) })
    and every i in 0..before.rows.size {
      every j in 0..before.rows.size {
        i == k
          or j == k
          or after.at(i, j) * before.scale.value()
            == before.at(i, j) * before.at(k, k) - before.at(i, k) * before.at(j, k)
      }
    }
}

// ## The relation that a tableau stands for
//
// A fresh tableau takes a trial's factors to its slopes. Sweeping an unknown swaps its factor and
// its slope between the inputs and the outputs, and admits just the same pairs as before.

spec data Point { trial: Trial, slopes: List<Int> }

spec fn Point.slope(self, i: Int) -> Int { @slopes.get(i) else 0 }

spec fn is_among(unknowns: [Size], i: Int) -> Bool {
  any unknown in unknowns { unknown == i }
}

spec fn input(point: Point, swept: [Size], count: Int, j: Int) -> Int {
  if is_among(swept, j) { point.slope(j) } else { factor(point.trial, count, j) }
}

spec fn output(point: Point, swept: [Size], count: Int, i: Int) -> Int {
  if is_among(swept, i) { -factor(point.trial, count, i) } else { point.slope(i) }
}

spec fn row_sum(tableau: Tableau, swept: [Size], count: Int, point: Point, i: Int) -> Int {
  opaque
  range_list(0, count + 1).sum(j => tableau.at(i, j) * input(point, swept, count, j))
}

spec fn admits(tableau: Tableau, swept: [Size], count: Int, point: Point) -> Bool {
  every i in 0..count + 1 {
    row_sum(tableau, swept, count, point, i)
      == tableau.scale.value() * output(point, swept, count, i)
  }
}

spec fn has_true_slopes(point: Point, count: Int, equations: [Equation]) -> Bool {
  every i in 0..count + 1 { point.slope(i) == slope(equations, count, point.trial, i) }
}

spec fn is_faithful(tableau: Tableau, swept: [Size], count: Int, equations: [Equation]) -> Bool {
  opaque
  every point: Point {
    admits(tableau, swept, count, point) == has_true_slopes(point, count, equations)
  }
}

// The first `done` unknowns are each swept or free, and a free one has zeros in the unswept rows.
spec fn is_reduced(
  tableau: Tableau,
  swept: [Size],
  free: [Size],
  count: Int,
  equations: [Equation],
  done: Int,
) -> Bool {
  are_within(equations, count)
    and 0 <= done <= count
    and tableau.rows.size == count + 1
    and tableau.scale.value() > 0
    and is_faithful(tableau, swept, count, equations)
    and (every i in swept { i < done })
    and (every i in 0..done { is_among(swept, i) or is_among(free, i) })
    and every f in free {
      f < done
        and not is_among(swept, f)
        and every i in 0..count + 1 { is_among(swept, i) or tableau.at(i, f) == 0 }
    }
}

spec fn is_tangled(tableau: Tableau, swept: [Size], free: [Size], i: Int) -> Bool {
  any f in free { f == i or (is_among(swept, i) and tableau.at(i, f) != 0) }
}

proof fn fresh_is_faithful(tableau: Tableau, count: Int, equations: [Equation]) {
  require are_within(equations, count), is_fresh(tableau, count, equations)
  claim is_faithful(tableau, [], count, equations)

  prove every point: Point {
    every i in 0..count + 1 {
      row_sum(tableau, [], count, point, i) == slope(equations, count, point.trial, i)
    }
  } by {
    normal_equations.misses_by_columns(
      equations,
      count,
      point.trial,
      equation => coefficient(equation, count, i),
      j => tableau.at(i, j),
    )
    sum_same(
      range_list(0, count + 1),
      j => tableau.at(i, j) * input(point, [], count, j),
      j => tableau.at(i, j) * factor(point.trial, count, j),
    )
  }
}

// ## A sweep keeps the relation

spec fn other_terms(
  tableau: Tableau,
  swept: [Size],
  count: Int,
  point: Point,
  i: Int,
  k: Int,
) -> Int {
  range_list(0, count + 1)
    .sum(j => if j == k { 0 } else { tableau.at(i, j) * input(point, swept, count, j) })
}

proof fn split_row(tableau: Tableau, swept: [Size], count: Int, point: Point, i: Int, k: Int) {
  require 0 <= k <= count
  claim row_sum(tableau, swept, count, point, i)
    == other_terms(tableau, swept, count, point, i, k)
      + tableau.at(i, k) * input(point, swept, count, k)

  sum_differs_at(
    range_list(0, count + 1),
    k,
    j => tableau.at(i, j) * input(point, swept, count, j),
    j => if j == k { 0 } else { tableau.at(i, j) * input(point, swept, count, j) },
  )
}

// What's left over in a row, which is zero in every row if the tableau admits the point.
spec fn slack(tableau: Tableau, swept: [Size], count: Int, point: Point, i: Int) -> Int {
  row_sum(tableau, swept, count, point, i) - tableau.scale.value() * output(point, swept, count, i)
}

proof fn pivot_row_is_kept(
  before: Tableau,
  after: Tableau,
  swept: [Size],
  count: Int,
  k: Size,
  point: Point,
) {
  require k < count,
    before.rows.size == count + 1,
    not is_among(swept, k),
    is_sweep(before, after, k)
  claim slack(after, swept + [k], count, point, k) == slack(before, swept, count, point, k)

  split_row(before, swept, count, point, k, k)
  split_row(after, swept + [k], count, point, k, k)
  prove every j in 0..count + 1 { j == k or after.at(k, j) == before.at(k, j) } by {
    prove after.at(k, j) == after.at(j, k) and before.at(k, j) == before.at(j, k)
  }

  sum_same(
    range_list(0, count + 1),
    j => if j == k { 0 } else { after.at(k, j) * input(point, swept + [k], count, j) },
    j => if j == k { 0 } else { before.at(k, j) * input(point, swept, count, j) },
  )
}

proof fn other_rows_are_combined(
  before: Tableau,
  after: Tableau,
  swept: [Size],
  count: Int,
  k: Size,
  point: Point,
  i: Int,
) {
  require k < count,
    before.rows.size == count + 1,
    not is_among(swept, k),
    is_sweep(before, after, k)
  require 0 <= i <= count, i != k
  claim before.scale.value() * slack(after, swept + [k], count, point, i)
    == before.at(k, k) * slack(before, swept, count, point, i)
      - before.at(i, k) * slack(before, swept, count, point, k)

  scale = before.scale.value()
  split_row(before, swept, count, point, k, k)
  split_row(before, swept, count, point, i, k)
  split_row(after, swept + [k], count, point, i, k)
  prove every j in 0..count + 1 {
    j == k
      or scale * (after.at(i, j) * input(point, swept + [k], count, j))
        == before.at(k, k) * (before.at(i, j) * input(point, swept, count, j))
          - before.at(i, k) * (before.at(k, j) * input(point, swept, count, j))
  } by {
    prove before.at(k, j) == before.at(j, k)
    prove input(point, swept + [k], count, j) == input(point, swept, count, j)
    prove after.at(i, j) * scale
      == before.at(i, j) * before.at(k, k) - before.at(i, k) * before.at(k, j)
  }

  sum_scaled(
    range_list(0, count + 1),
    scale,
    j => if j == k { 0 } else { after.at(i, j) * input(point, swept + [k], count, j) },
    j => if j == k {
      0
    } else {
      scale * (after.at(i, j) * input(point, swept + [k], count, j))
    },
  )
  sum_combined(
    range_list(0, count + 1),
    before.at(k, k),
    j => if j == k { 0 } else { before.at(i, j) * input(point, swept, count, j) },
    -before.at(i, k),
    j => if j == k { 0 } else { before.at(k, j) * input(point, swept, count, j) },
    j => if j == k {
      0
    } else {
      scale * (after.at(i, j) * input(point, swept + [k], count, j))
    },
  )
  prove after.at(i, k) == before.at(i, k)
}

proof fn sweep_admits_the_same(
  before: Tableau,
  after: Tableau,
  swept: [Size],
  count: Int,
  k: Size,
  point: Point,
) {
  require k < count,
    before.rows.size == count + 1,
    not is_among(swept, k),
    is_sweep(before, after, k)
  require before.scale.value() != 0, before.at(k, k) != 0
  claim admits(after, swept + [k], count, point) == admits(before, swept, count, point)

  pivot_row_is_kept(before, after, swept, count, k, point)
  if slack(before, swept, count, point, k) == 0 {
    prove every i in 0..count + 1 {
      (slack(after, swept + [k], count, point, i) == 0)
        == (slack(before, swept, count, point, i) == 0)
    } by {
      if i != k {
        other_rows_are_combined(before, after, swept, count, k, point, i)
      }
    }
  }
}

// ## What an unswept column says

// The trial that raises no swept unknown's slope when the factor of column `j` is lowered.
spec fn column_trial(tableau: Tableau, swept: [Size], count: Int, j: Int) -> Trial {
  opaque

  claim result.denominator == if j == count { tableau.scale.value() } else { 0 }
  claim every i in 0..count {
    result.at(i)
      == if is_among(swept, i) {
        tableau.at(i, j)
      } else if i == j {
        -tableau.scale.value()
      } else {
        0
      }
  }

  Trial {
    numerators: range_list(0, count).map(i => if is_among(swept, i) {
      tableau.at(i, j)
    } else if i == j {
      -tableau.scale.value()
    } else {
      0
    }),
    denominator: if j == count { tableau.scale.value() } else { 0 },
  }
}

proof fn column_slopes(tableau: Tableau, swept: [Size], count: Int, equations: [Equation], j: Int) {
  require is_faithful(tableau, swept, count, equations), 0 <= j <= count
  require not is_among(swept, j), not is_among(swept, count)
  claim every i in 0..count + 1 {
    slope(equations, count, column_trial(tableau, swept, count, j), i)
      == if is_among(swept, i) { 0 } else { -tableau.at(i, j) }
  }

  point = Point {
    trial: column_trial(tableau, swept, count, j),
    slopes: range_list(0, count + 1)
      .map(i => if is_among(swept, i) { 0 } else { -tableau.at(i, j) }),
  }

  prove every i in 0..count + 1 { slack(tableau, swept, count, point, i) == 0 } by {
    sum_of_one_term(count + 1, j, c => tableau.at(i, c) * input(point, swept, count, c))
  }
}

// The cell on the diagonal is a sum of squares, so if it's zero, no equation notices that trial.
proof fn pivot_is_an_error(
  tableau: Tableau,
  swept: [Size],
  count: Int,
  equations: [Equation],
  j: Int,
) {
  require is_faithful(tableau, swept, count, equations),
    are_within(equations, count),
    0 <= j < count
  require not is_among(swept, j), not is_among(swept, count), tableau.scale.value() > 0
  claim tableau.at(j, j) >= 0
  claim if tableau.at(j, j) == 0 {
    every equation in equations { miss(equation, column_trial(tableau, swept, count, j)) == 0 }
  }

  trial = column_trial(tableau, swept, count, j)
  column_slopes(tableau, swept, count, equations, j)
  normal_equations.one_column_decides(equations, count, trial, trial, j)

  // So the cell is that trial's error, over the scale.
  prove error(equations, trial) == tableau.at(j, j) * tableau.scale.value()
  normal_equations.sum_of_squares(equations, equation => miss(equation, trial))
}

proof fn zero_pivot_is_free(
  tableau: Tableau,
  swept: [Size],
  free: [Size],
  count: Int,
  equations: [Equation],
  k: Size,
) {
  require is_reduced(tableau, swept, free, count, equations, k), k < count, tableau.at(k, k) == 0
  claim is_reduced(tableau, swept, free + [k], count, equations, k + 1)

  pivot_is_an_error(tableau, swept, count, equations, k)
  column_slopes(tableau, swept, count, equations, k)
}

proof fn sweep_makes_progress(
  before: Tableau,
  after: Tableau,
  swept: [Size],
  free: [Size],
  count: Int,
  equations: [Equation],
  k: Size,
) {
  require is_reduced(before, swept, free, count, equations, k), k < count, before.at(k, k) != 0
  require is_sweep(before, after, k)
  claim is_reduced(after, swept + [k], free, count, equations, k + 1)

  pivot_is_an_error(before, swept, count, equations, k)
  prove every point: Point {
    admits(after, swept + [k], count, point) == has_true_slopes(point, count, equations)
  } by {
    sweep_admits_the_same(before, after, swept, count, k, point)
  }

  prove every f in free {
    every i in 0..count + 1 { is_among(swept + [k], i) or after.at(i, f) == 0 }
  } by {
    prove before.at(f, k) == before.at(k, f)
    prove before.at(k, f) == 0 and before.at(i, f) == 0
    prove after.at(i, f) * before.scale.value() == 0
  }
}

// ## Reading off the answer

proof fn last_column_is_best(
  tableau: Tableau,
  swept: [Size],
  free: [Size],
  count: Int,
  equations: [Equation],
) {
  require is_reduced(tableau, swept, free, count, equations, count)
  claim is_level(equations, count, column_trial(tableau, swept, count, count))
  claim is_best(equations, column_trial(tableau, swept, count, count))

  column_slopes(tableau, swept, count, equations, count)

  normal_equations.level_is_best(equations, count, column_trial(tableau, swept, count, count))
}

spec fn swept_sum(tableau: Tableau, swept: [Size], unknowns: [Size], j: Int) -> Int {
  unknowns.filter(i => swept.has(i)).sum(i => tableau.at(i, j))
}

// Raising any free unknown takes as much from the swept ones among `unknowns` as it adds.
spec fn is_balanced(tableau: Tableau, swept: [Size], free: [Size], unknowns: [Size]) -> Bool {
  every f in free {
    swept_sum(tableau, swept, unknowns, f) == tableau.scale.value() * unknowns.count(i => i == f)
  }
}

spec fn is_read_off(total: Fraction, tableau: Tableau, swept: [Size], unknowns: [Size]) -> Bool {
  total.numerator.value() == swept_sum(tableau, swept, unknowns, tableau.rows.size - 1)
    and total.denominator.value() == tableau.scale.value()
}

proof fn column_total(tableau: Tableau, swept: [Size], count: Int, unknowns: [Size], j: Int) {
  require not is_among(swept, j), every i in unknowns { i < count }
  claim column_trial(tableau, swept, count, j).total(unknowns)
    == swept_sum(tableau, swept, unknowns, j) - tableau.scale.value() * unknowns.count(i => i == j)

  if unknowns.size > 0 {
    column_total(tableau, swept, count, unknowns[..unknowns.size - 1], j)
  }
}

// A best fit is a mix of the unswept columns' trials.
proof fn best_is_a_mix(
  tableau: Tableau,
  swept: [Size],
  free: [Size],
  count: Int,
  equations: [Equation],
  point: Point,
  i: Int,
) {
  require is_reduced(tableau, swept, free, count, equations, count), 0 <= i < count
  require has_true_slopes(point, count, equations), is_level(equations, count, point.trial)
  claim -tableau.scale.value() * point.trial.at(i) == range_list(0, count + 1)
    .sum(j => input(point, swept, count, j) * column_trial(tableau, swept, count, j).at(i))

  if is_among(swept, i) {
    prove admits(tableau, swept, count, point)
    prove row_sum(tableau, swept, count, point, i) == -tableau.scale.value() * point.trial.at(i)
  } else {
    sum_of_one_term(
      count + 1,
      i,
      j => input(point, swept, count, j) * column_trial(tableau, swept, count, j).at(i),
    )
  }
}

// So its total for some unknowns is the same mix of those trials' totals.
proof fn total_is_a_mix(
  tableau: Tableau,
  swept: [Size],
  free: [Size],
  count: Int,
  equations: [Equation],
  point: Point,
  unknowns: [Size],
) {
  require is_reduced(tableau, swept, free, count, equations, count),
    every i in unknowns { i < count }
  require has_true_slopes(point, count, equations), is_level(equations, count, point.trial)
  claim -tableau.scale.value() * point.trial.total(unknowns) == range_list(0, count + 1).sum(
    j => input(point, swept, count, j) * column_trial(tableau, swept, count, j).total(unknowns)
  )

  if unknowns.last() is some(last) {
    earlier = unknowns[..unknowns.size - 1]
    total_is_a_mix(tableau, swept, free, count, equations, point, earlier)
    best_is_a_mix(tableau, swept, free, count, equations, point, last)
    sum_combined(
      range_list(0, count + 1),
      1,
      j => input(point, swept, count, j) * column_trial(tableau, swept, count, j).total(earlier),
      1,
      j => input(point, swept, count, j) * column_trial(tableau, swept, count, j).at(last),
      j => input(point, swept, count, j) * column_trial(tableau, swept, count, j).total(unknowns),
    )
  }
}

proof fn balanced_is_fixed(
  tableau: Tableau,
  swept: [Size],
  free: [Size],
  count: Int,
  equations: [Equation],
  unknowns: [Size],
  total: Fraction,
) {
  require is_reduced(tableau, swept, free, count, equations, count),
    every i in unknowns { i < count }
  require is_balanced(tableau, swept, free, unknowns), is_read_off(total, tableau, swept, unknowns)
  claim is_fixed_at(equations, unknowns, total)

  last_column_is_best(tableau, swept, free, count, equations)
  column_total(tableau, swept, count, unknowns, count)
  prove every j in 0..count {
    if not is_among(swept, j) { column_trial(tableau, swept, count, j).total(unknowns) == 0 }
  } by {
    column_total(tableau, swept, count, unknowns, j)
  }

  prove every trial: Trial {
    if is_best(equations, trial) { trial.gives(unknowns, total) }
  } by {
    normal_equations.best_is_level(
      equations,
      count,
      column_trial(tableau, swept, count, count),
      trial,
    )
    point = Point {
      trial,
      slopes: range_list(0, count + 1).map(j => slope(equations, count, trial, j)),
    }

    total_is_a_mix(tableau, swept, free, count, equations, point, unknowns)
    sum_of_one_term(
      count + 1,
      count,
      j => input(point, swept, count, j) * column_trial(tableau, swept, count, j).total(unknowns),
    )
  }
}

// Adding a change that no equation notices to a best fit gives another.
proof fn unnoticed_change_is_unfixed(
  equations: [Equation],
  count: Int,
  best: Trial,
  change: Trial,
  unknowns: [Size],
) {
  require are_within(equations, count), is_best(equations, best), every i in unknowns { i < count }
  require change.denominator == 0,
    change.total(unknowns) != 0,
    every equation in equations { miss(equation, change) == 0 }
  claim is_unfixed(equations, unknowns)

  moved = Trial {
    numerators: range_list(0, count).map(j => best.at(j) + change.at(j)),
    denominator: best.denominator,
  }

  prove every equation in equations { miss(equation, moved) == miss(equation, best) } by {
    sum_combined(equation.unknowns, 1, j => best.at(j), 1, j => change.at(j), j => moved.at(j))
  }

  sum_combined(unknowns, 1, j => best.at(j), 1, j => change.at(j), j => moved.at(j))
  sum_same(
    equations,
    equation => square(miss(equation, moved)),
    equation => square(miss(equation, best)),
  )
}

proof fn unbalanced_is_unfixed(
  tableau: Tableau,
  swept: [Size],
  free: [Size],
  count: Int,
  equations: [Equation],
  unknowns: [Size],
) {
  require is_reduced(tableau, swept, free, count, equations, count),
    every i in unknowns { i < count }
  require not is_balanced(tableau, swept, free, unknowns)
  claim is_unfixed(equations, unknowns)

  last_column_is_best(tableau, swept, free, count, equations)
  if free.first_where(f => not is_balanced(tableau, swept, [f], unknowns)) is some(f) {
    pivot_is_an_error(tableau, swept, count, equations, f)
    column_total(tableau, swept, count, unknowns, f)
    unnoticed_change_is_unfixed(
      equations,
      count,
      column_trial(tableau, swept, count, count),
      column_trial(tableau, swept, count, f),
      unknowns,
    )
  }
}

proof fn totals_are_answers(
  tableau: Tableau,
  swept: [Size],
  free: [Size],
  count: Int,
  equations: [Equation],
) {
  require is_reduced(tableau, swept, free, count, equations, count)
  claim every unknowns: List<Size> {
    every total: Fraction {
      if (every i in unknowns { i < count })
          and is_balanced(tableau, swept, free, unknowns)
          and is_read_off(total, tableau, swept, unknowns) {
        is_fixed_at(equations, unknowns, total)
      }
    }
  } by {
    balanced_is_fixed(tableau, swept, free, count, equations, unknowns, total)
  }

  claim every unknowns: List<Size> {
    if (every i in unknowns { i < count }) and not is_balanced(tableau, swept, free, unknowns) {
      is_unfixed(equations, unknowns)
    }
  } by {
    unbalanced_is_unfixed(tableau, swept, free, count, equations, unknowns)
  }
}
