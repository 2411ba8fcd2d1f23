// Least squares for equations of the form "these unknowns add up to this total".
//
// The arithmetic is exact. Whether the data separates two robots is a question of whether certain
// numbers are zero, and floats could only answer it with a tolerance.
import big { Integer }
import ./best_fit { Equation }
import ./fraction { Fraction }

// An unknown that has the same value in every best fit.
pub data Determined {
  value: Fraction,
  variance: Fraction?,  // none if there are no spare equations to measure the scatter by
}

// Unknowns that can be traded against each other without changing the fit. An unknown that's in no
// equation is a tangle by itself.
pub data Tangle {
  unknowns: List<Size>,
  total: Fraction?,  // none unless their sum is the same in every best fit
}

pub data Solution {
  values: List<Determined?>,  // none for an unknown that's in a tangle
  tangles: List<Tangle>,
}

// The normal equations, as a symmetric matrix with a last row for the totals, which is solved in
// place by the sweep operator (Goodnight, 1979). Each cell holds its true value times `scale`,
// which keeps it whole, as in Bareiss's elimination. Only the lower triangle is stored.
type Tableau { rows: List<List<Integer>>, scale: Integer }

fn Tableau.of(count: Size, equations: [Equation]) -> Tableau {
  var rows = List.filled_by(count + 1, i => List.filled(i + 1, Integer.from_int(0)))
  for equation in equations {
    total = Integer.from_int(equation.total)
    rows[count][count] = rows[count][count].add(total.mul(total))
    for i in equation.unknowns {
      rows[count][i] = rows[count][i].add(total)
      for j in equation.unknowns {
        if j <= i { rows[i][j] = rows[i][j].add_int(1) }
      }
    }
  }

  Tableau { rows, scale: Integer.from_int(1) }
}

fn Tableau.cell(self, i: Size, j: Size) -> read Integer { @rows[max(i, j)][min(i, j)] }

// Solves for one more unknown, whose cell on the diagonal mustn't be zero.
fn Tableau.sweep(edit self, unknown: Size) {
  column = List.filled_by(@rows.size, i => copy @cell(i, unknown))
  pivot = column[unknown]
  for i in 0..@rows.size {
    for j in 0..=i {
      if i == unknown or j == unknown { continue }
      product = @rows[i][j].mul(pivot).sub(column[i].mul(column[j]))
      division = product.div_rem_truncated(@scale) else panic("the scale is never zero")
      @rows[i][j] = division.quotient  // There's never a remainder.
    }
  }

  @rows[unknown][unknown] = @scale.neg()
  @scale = pivot
}

fn Tableau.fraction(self, take numerator: Integer) -> Fraction { Fraction(numerator, @scale) }

// A free unknown is one that couldn't be swept. Raising it by 1, and lowering each swept unknown by
// their shared cell, fits just as well. So it's tangled with those whose cell isn't zero.
fn Tableau.tangles(self, swept: [Size], free: [Size]) -> List<Tangle> {
  var sets = List<Set<Size>>()
  for unknown in free {
    var joined = Set.of(swept.filter(other => not @cell(other, unknown).is_zero()))
    joined.add(unknown)
    for set in sets {
      if set.has_any(joined) { joined.add_all(set) }
    }

    sets.retain(set => not set.has_any(joined))
    sets.push(joined)
  }

  sets.map(set => Tangle {
    unknowns: set.keys().sorted(),
    total: @total_of(swept.filter(i => set.has(i)), free.filter(i => set.has(i))),
  })
}

// The sum of some unknowns is determined if every such trade takes away just what it adds.
fn Tableau.total_of(self, swept: [Size], free: [Size]) -> Fraction? {
  if not free.all(unknown => @column_sum(swept, unknown) == @scale) { return none }
  @fraction(@column_sum(swept, @rows.size - 1))
}

fn Tableau.column_sum(self, rows: [Size], column: Size) -> Integer {
  var sum = Integer.from_int(0)
  for row in rows { sum = sum.add(@cell(row, column)) }
  sum
}

// After the sweeps, the corner holds the sum of the squared residuals, and the rest of the diagonal
// holds minus that of the inverse matrix.
fn Tableau.determined(self, unknown: Size, spare_equations: Size) -> Determined {
  last = @rows.size - 1
  value = @fraction(@cell(last, unknown))
  if spare_equations == 0 { return Determined { value, variance: none } }
  scatter = @fraction(@cell(last, last)).div(Fraction.of(spare_equations))
  Determined { value, variance: scatter.mul(@fraction(@cell(unknown, unknown).neg())) }
}

// Finds the values of the unknowns 0..count that make the sum of the squared errors least.
pub fn solve(count: Size, equations: [Equation]) -> Solution {
  require equations.all(equation => equation.unknowns.all(unknown => unknown < count))

  var tableau = Tableau.of(count, equations), swept = List<Size>(), free = List<Size>()
  for unknown in 0..count {
    if tableau.cell(unknown, unknown).is_zero() {
      free.push(unknown)
    } else {
      tableau.sweep(unknown)
      swept.push(unknown)
    }
  }

  tangles = tableau.tangles(swept, free)
  var values = List<Determined?>()
  for unknown in 0..count {
    is_tangled = tangles.any(tangle => tangle.unknowns.has(unknown))
    values.push(
      if is_tangled { none } else { tableau.determined(unknown, equations.size - swept.size) }
    )
  }

  Solution { values, tangles }
}
