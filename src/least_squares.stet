// Least squares for equations of the form "these unknowns add up to this total".
//
// The arithmetic is exact. Whether the data separates two robots is a question of whether certain
// numbers are zero, and floats could only answer it with a tolerance.
part proofs/sweeps

import big { Integer }
import ./best_fit { Equation, Trial, error, is_best, is_fixed_at, is_unfixed, miss, square }
import ./fraction { Fraction }
import ./normal_equations {
  are_within, coefficient, factor, is_level, slope, sum_combined, sum_of_one_term,
}

// An unknown, or a sum of some, that has the same value in every best fit.
pub data Determined {
  value: Fraction,
  variance: Fraction?,  // none if there are no spare equations to measure the scatter by
}

// Unknowns that can be traded against each other without changing the fit. An unknown that's in no
// equation is a tangle by itself.
pub data Tangle {
  unknowns: List<Size>,
  total: Fraction?,  // none unless their sum is the same in every best fit
}

pub data Solution {
  values: List<Determined?>,  // none for an unknown that's in a tangle
  sums: List<Determined?>,    // none for a sum on which best fits differ
  tangles: List<Tangle>,
}

// The normal equations, as a symmetric matrix with a last row for the totals, which is solved in
// place by the sweep operator (Goodnight, 1979). Each cell holds its true value times `scale`,
// which keeps it whole, as in Bareiss's elimination. Only the lower triangle is stored.
type Tableau { rows: List<List<Integer>>, scale: Integer }
  claim is_triangle(@rows)

spec fn is_triangle(rows: [List<Integer>]) -> Bool {
  every i in 0..rows.size { rows[i].size == i + 1 }
}

spec fn value_at(rows: [List<Integer>], i: Int, j: Int) -> Int {
  if rows.get(max(i, j)) is some(row) and row.get(min(i, j)) is some(cell) {
    cell.value()
  } else {
    0
  }
}

spec fn Tableau.at(self, i: Int, j: Int) -> Int { value_at(@rows, i, j) }

fn add_equation(edit rows: List<List<Integer>>, count: Size, equation: Equation) {
  proved require rows.size == count + 1 and is_triangle(rows)
  proved require every unknown in equation.unknowns { unknown < count }
  claim rows.size == count + 1 and is_triangle(rows)
  claim every r in 0..count + 1 {
    every c in 0..r + 1 {
      rows[r][c].value()
        == (old rows)[r][c].value()
          + coefficient(equation, count, r) * coefficient(equation, count, c)
    }
  }

  total = Integer.from_int(equation.total)
  rows[count][count] = rows[count][count].add(total.mul(total))
  for at, i in equation.unknowns {
    invariant rows[count][count].value()
      == (old rows)[count][count].value() + equation.total * equation.total
    invariant every c in 0..count {
      rows[count][c].value()
        == (old rows)[count][c].value()
          + equation.total * equation.unknowns[..at].count(u => u == c)
    }

    invariant every r in 0..count {
      every c in 0..r + 1 {
        rows[r][c].value()
          == (old rows)[r][c].value()
            + equation.unknowns[..at].count(u => u == r) * equation.unknowns.count(u => u == c)
      }
    }

    rows[count][i] = rows[count][i].add(total)
    add_ones(edit rows[i], equation.unknowns)
  }
}

// A row stops at the diagonal, so it has no cell for a later column.
fn add_ones(edit row: List<Integer>, columns: [Size]) {
  claim row.size == old row.size
  claim every c in 0..row.size {
    row[c].value() == (old row)[c].value() + columns.count(u => u == c)
  }

  for j in columns {
    if j < row.size { row[j] = row[j].add_int(1) }
  }
}

fn Tableau.of(count: Size, equations: [Equation]) -> Tableau {
  proved require are_within(equations, count)
  claim is_fresh(result, count, equations)

  var rows = List.filled_by(count + 1, i => List.filled(i + 1, Integer.from_int(0)))
  for at, equation in equations {
    invariant every r in 0..count + 1 {
      every c in 0..r + 1 {
        rows[r][c].value() == product_sum(equations[..at], count, r, c)
      }
    }

    add_equation(edit rows, count, equation)
  }

  Tableau { rows, scale: Integer.from_int(1) }
}

fn Tableau.cell(self, i: Size, j: Size) -> read Integer {
  claim result.value() == @at(i, j)

  @rows[max(i, j)][min(i, j)]
}

// The sweep only divides by a scale that leaves no remainder. That isn't proved, so it's checked.
fn exact_quotient(dividend: Integer, scale: Integer) -> Integer {
  claim result.value() * scale.value() == dividend.value()

  division = dividend.div_rem_truncated(scale) else panic("the scale is never zero")
  if not division.remainder.is_zero() { panic("a sweep never leaves a remainder") }
  division.quotient
}

fn sweep_row(edit row: List<Integer>, column: [Integer], unknown: Size, scale: Integer) {
  proved require 0 < row.size <= column.size and unknown < column.size
  claim row.size == old row.size
  claim every j in 0..row.size {
    if j == unknown {
      row[j].value() == (old row)[j].value()
    } else {
      row[j].value() * scale.value()
        == (old row)[j].value() * column[unknown].value()
          - column[row.size - 1].value() * column[j].value()
    }
  }

  i = row.size - 1
  for j in 0..row.size {
    if j == unknown { continue }
    row[j] = exact_quotient(row[j].mul(column[unknown]).sub(column[i].mul(column[j])), scale)
  }
}

// Solves for one more unknown, whose cell on the diagonal mustn't be zero.
fn Tableau.sweep(edit self, unknown: Size) {
  proved require unknown < @rows.size
  claim is_sweep(old self, self, unknown)

  column = List.filled_by(@rows.size, i => copy @cell(i, unknown))
  for i in 0..@rows.size {
    invariant @rows.size == old @rows.size and is_triangle(@rows) and @scale == old @scale
    invariant every r in 0..@rows.size {
      every c in 0..r + 1 {
        if r >= i or r == unknown or c == unknown {
          @rows[r][c].value() == (old @rows)[r][c].value()
        } else {
          @rows[r][c].value() * @scale.value()
            == (old @rows)[r][c].value() * column[unknown].value()
              - column[r].value() * column[c].value()
        }
      }
    }

    if i != unknown { sweep_row(edit @rows[i], column, unknown, @scale) }
  }

  @rows[unknown][unknown] = @scale.neg()
  @scale = column[unknown]
}

fn Tableau.fraction(self, take numerator: Integer) -> Fraction { Fraction(numerator, @scale) }

// Adds a set, joined with those that it overlaps.
fn merge(edit sets: List<Set<Size>>, added: Set<Size>) {
  claim every i: Size {
    (any set in sets { set.has(i) }) == (added.has(i) or any set in old sets { set.has(i) })
  }

  var joined = copy added
  for at, set in sets {
    invariant every i: Size {
      joined.has(i)
        == (added.has(i) or any done in sets[..at] { done.has_any(added) and done.has(i) })
    }

    if set.has_any(added) { joined.add_all(set) }
  }

  sets.retain(set => not set.has_any(added))
  sets.push(joined)
}

// A free unknown is one that couldn't be swept. Raising it by 1, and lowering each swept unknown by
// their shared cell, fits just as well. So it's tangled with those whose cell isn't zero.
fn Tableau.tangles(self, swept: [Size], free: [Size]) -> List<Tangle> {
  claim every i: Size {
    (any tangle in result { tangle.unknowns.has(i) }) == is_tangled(self, swept, free, i)
  }

  var sets = List<Set<Size>>()
  for at, unknown in free {
    invariant every i: Size {
      (any set in sets { set.has(i) }) == is_tangled(self, swept, free[..at], i)
    }

    var traded = Set.of(swept.filter(other => not @cell(other, unknown).is_zero()))
    traded.add(unknown)
    prove every i: Size {
      traded.has(i) == (i == unknown or (is_among(swept, i) and @at(i, unknown) != 0))
    }

    merge(edit sets, traded)
  }

  sets.map(set => Tangle {
    unknowns: set.keys().sorted(),
    total: @total_of(swept, free, set.keys()),
  })
}

// The sum of some unknowns is determined if every such trade takes away just what it adds.
fn Tableau.total_of(self, swept: [Size], free: [Size], unknowns: [Size]) -> Fraction? {
  claim (result is not none) == is_balanced(self, swept, free, unknowns)
  claim if result is some(total) { is_read_off(total, self, swept, unknowns) }

  rows = unknowns.filter(i => swept.has(i))
  for raised in free {
    added = @scale.mul_int(unknowns.count(i => i == raised))
    if @column_sum(rows, raised).compare(added) != 0 { return none }
  }

  @fraction(@column_sum(rows, @rows.size - 1))
}

fn Tableau.column_sum(self, rows: [Size], column: Size) -> Integer {
  claim result.value() == rows.sum(row => @at(row, column))

  var sum = Integer.from_int(0)
  for row in rows { sum = sum.add(@cell(row, column)) }
  sum
}

// After the sweeps, the corner holds the sum of the squared residuals, and the swept unknowns'
// cells hold minus the inverse matrix. A sum's variance takes in the cell of every pair of its
// unknowns.
fn Tableau.determined(
  self,
  swept: [Size],
  free: [Size],
  unknowns: [Size],
  spare_equations: Size,
) -> Determined? {
  claim (result is not none) == is_balanced(self, swept, free, unknowns)
  claim if result is some(known) { is_read_off(known.value, self, swept, unknowns) }

  value = try @total_of(swept, free, unknowns)
  if spare_equations == 0 { return Determined { value, variance: none } }

  rows = unknowns.filter(i => swept.has(i))
  var inverse = Integer.from_int(0)
  for column in rows { inverse = inverse.sub(@column_sum(rows, column)) }
  last = @rows.size - 1
  scatter = @fraction(@cell(last, last)).div(Fraction.of(spare_equations))
  Determined { value, variance: scatter.mul(@fraction(inverse)) }
}

// Sweeps each unknown that can be, and returns those, and then the free ones.
fn Tableau.reduced(count: Size, equations: [Equation]) -> (Tableau, List<Size>, List<Size>) {
  proved require are_within(equations, count)
  claim is_reduced(result.0, result.1, result.2, count, equations, count)

  var tableau = Tableau.of(count, equations), swept = List<Size>(), free = List<Size>()
  proof fresh_is_faithful(tableau, count, equations)
  for unknown in 0..count {
    // The tableau still stands for the normal equations, now solved for the swept unknowns.
    invariant is_reduced(tableau, swept, free, count, equations, unknown)

    if tableau.cell(unknown, unknown).is_zero() {
      proof zero_pivot_is_free(tableau, swept, free, count, equations, unknown)
      free.push(unknown)
    } else {
      spec before = tableau
      tableau.sweep(unknown)
      proof sweep_makes_progress(before, tableau, swept, free, count, equations, unknown)
      swept.push(unknown)
    }
  }

  (tableau, swept, free)
}

// A value is given just when every best fit agrees on it.
pub spec fn is_answer(value: Determined?, equations: [Equation], unknowns: [Size]) -> Bool {
  if value is some(known) {
    is_fixed_at(equations, unknowns, known.value)
  } else {
    is_unfixed(equations, unknowns)
  }
}

// Finds the values of the unknowns 0..count that make the sum of the squared errors least, and the
// sum of each set of unknowns in `summed`.
pub fn solve(count: Size, equations: [Equation], summed: [List<Size>] = []) -> Solution {
  require equations.all(equation => equation.unknowns.all(unknown => unknown < count))
  require summed.all(unknowns => unknowns.all(unknown => unknown < count))
  claim result.values.size == count and result.sums.size == summed.size

  claim every unknown in 0..count { is_answer(result.values[unknown], equations, [unknown]) }
  claim every i, unknowns in summed { is_answer(result.sums[i], equations, unknowns) }
  claim every unknown, value in result.values {
    (value is none) == any tangle in result.tangles { tangle.unknowns.has(unknown) }
  }

  (tableau, swept, free) = Tableau.reduced(count, equations)
  spare = equations.size - swept.size
  proof totals_are_answers(tableau, swept, free, count, equations)
  prove every i in 0..count {
    is_tangled(tableau, swept, free, i) == not is_balanced(tableau, swept, free, [i])
  }

  Solution {
    values: List.filled_by(count, unknown => tableau.determined(swept, free, [unknown], spare)),
    sums: summed.map(unknowns => tableau.determined(swept, free, unknowns, spare)),
    tangles: tableau.tangles(swept, free),
  }
}
