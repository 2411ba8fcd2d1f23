fn sum_is(total: Int, take unknowns: List<Size>) -> Equation { Equation { unknowns, total } }

fn floats(solution: Solution) -> List<F64?> {
  solution.values.map(each_value => (try each_value).value.to_float())
}

test "three pairs determine three unknowns, with nothing to spare" {
  solution = solve(3, [sum_is(3, [0, 1]), sum_is(6, [1, 2]), sum_is(6, [0, 2])])
  expect floats(solution) == [1.5, 1.5, 4.5]
  expect solution.tangles.is_empty()
  expect solution.values.all(value => value?.variance is none)
}

test "repeated measurements give their mean, and its variance" {
  solution = solve(1, [sum_is(2, [0]), sum_is(4, [0]), sum_is(12, [0])])
  expect floats(solution) == [6.0]
  variance = solution.values[0]?.variance else panic("there are spare equations")
  expect variance.to_float() == 28.0 / 3.0
}

test "unknowns that are always together have only a total" {
  solution = solve(3, [sum_is(10, [0, 1]), sum_is(12, [0, 1]), sum_is(15, [0, 1, 2])])
  expect floats(solution) == [none, none, 4.0]
  expect solution.tangles.map(tangle => tangle.unknowns) == [[0, 1]]
  expect (solution.tangles[0].total else panic("they have a total")).to_float() == 11.0
}

test "a sum can be known though its parts aren't, and a note on one part leaves it as it was" {
  together: List<Equation> = [sum_is(10, [0, 1]), sum_is(14, [0, 1]), sum_is(3, [2, 3])]
  sums = solve(4, together + each([], [sum_is(4, [0])]), [[1, 0], [0, 1, 2]]).sums
  [some(pair), none] = sums else panic("only the pair's sum is settled")
  expect pair.value.to_float() == 12.0
  expect pair.variance.map(variance => variance.to_float()) == 4.0
}

test "a chain is tangled though its partners change, and an unused unknown is alone" {
  solution = solve(4, [sum_is(3, [0, 1]), sum_is(5, [1, 2])])
  expect solution.tangles.map(tangle => tangle.unknowns) == [[0, 1, 2], [3]]
  expect solution.tangles.all(tangle => tangle.total is none)
}

test "a long chain that would defeat a tolerance is solved exactly" {
  // Each unknown is minus the sum of two earlier ones, so an error grows exponentially.
  var equations: List<Equation> = [sum_is(7, [0]), sum_is(7, [1]), sum_is(7, [2])]
  for i in 3..70 { equations.push(sum_is(21, [i - 3, i - 1, i])) }
  expect floats(solve(70, equations)).all(value => value == 7.0)
}

// ## Against the definitions, on four unknowns

type Members = Int where 0 <= it < 16
type Drawn = List<(Members, u32)> where it.size <= 8

fn unknowns_in(members: Members) -> List<Size> {
  all: List<Size> = [0, 1, 2, 3]
  all.filter(i => ((members >> i) & 1) == 1)
}

fn equations_of(drawn: Drawn) -> List<Equation> {
  drawn.map(((members, total)) => sum_is(total, unknowns_in(members)))
}

// Returns changes to the unknowns that no equation would notice. With four unknowns, those from -2
// to 2 span all the rest, since that's the largest determinant of a 3 by 3 matrix of 0s and 1s.
fn unnoticed_changes(equations: [Equation]) -> List<List<Int>> {
  List
    .filled_by(625, n => List.filled_by(4, i => n / 5.pow(i) % 5 - 2))
    .filter(change => equations.all(equation => equation.unknowns.sum(i => change[i]) == 0))
}

test "a value or a total is given just when no other would fit as well" (drawn: Drawn) {
  equations = equations_of(drawn)
  solution = solve(4, equations)
  changes = unnoticed_changes(equations)
  for i in 0..4 {
    is_fixed = changes.all(change => change[i] == 0)
    expect (solution.values[i] is not none) == is_fixed
    expect solution.tangles.count(tangle => tangle.unknowns.has(i)) == if is_fixed { 0 } else { 1 }
  }

  for tangle in solution.tangles {
    expect (tangle.total is not none)
      == changes.all(change => tangle.unknowns.sum(i => change[i]) == 0)
  }
}

test "a sum is given just when no other would fit as well, and with no noise it's the true one" (
  drawn: Drawn,
  truth: [u16; 4],
) {
  equations = equations_of(drawn)
    .map(equation => sum_is(equation.unknowns.sum(i => Int(truth[i])), equation.unknowns))
  changes = unnoticed_changes(equations)
  summed = List.filled_by(16, members => unknowns_in(members))
  for at, sum in solve(4, equations, summed).sums {
    is_fixed = changes.all(change => summed[at].sum(i => change[i]) == 0)
    true_sum = F64(summed[at].sum(i => Int(truth[i])))
    expect sum.map(known => known.value.to_float()) == if is_fixed { true_sum } else { none }
  }
}

test "totals with no noise give back the true values" (drawn: Drawn, truth: [u16; 4]) {
  equations = equations_of(drawn)
    .map(equation => sum_is(equation.unknowns.sum(i => Int(truth[i])), equation.unknowns))
  solution = solve(4, equations)
  for i, value in floats(solution) { expect value is none or value == F64(truth[i]) }
  for tangle in solution.tangles {
    if tangle.total is some(total) {
      expect total.to_float() == F64(tangle.unknowns.sum(i => Int(truth[i])))
    }
  }
}

test "the errors of each unknown's equations cancel, as they do only at the best fit" (
  drawn: Drawn,
) {
  equations = equations_of(drawn) + List.filled_by(4, i => sum_is(i, [i]))
  fractions = solve(4, equations).values.map(value => value?.value else panic("it's measured"))
  scale = fractions[0].denominator
  expect fractions.all(fraction => fraction.denominator == scale)
  for unknown in 0..4 {
    var error = Integer.from_int(0)
    for equation in equations.filter(candidate => candidate.unknowns.has(unknown)) {
      error = error.add(scale.mul_int(equation.total))
      for i in equation.unknowns { error = error.sub(fractions[i].numerator) }
    }

    expect error.is_zero()
  }
}
