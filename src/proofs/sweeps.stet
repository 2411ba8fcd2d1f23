// Why sweeping a tableau solves the normal equations.
part of least_squares

spec fn product_sum(equations: [Equation], count: Int, i: Int, j: Int) -> Int {
  equations.sum(equation => coefficient(equation, count, j) * coefficient(equation, count, i))
}

spec fn is_fresh(tableau: Tableau, count: Int, equations: [Equation]) -> Bool {
  tableau.rows.size == count + 1 and tableau.scale.value() == 1 and every i in 0..count + 1 {
    every j in 0..count + 1 { tableau.at(i, j) == product_sum(equations, count, i, j) }
  }
}

spec fn is_sweep(before: Tableau, after: Tableau, k: Int) -> Bool {
  after.rows.size == before.rows.size
    and after.scale.value() == before.at(k, k)
    and after.at(k, k) == -before.scale.value()
    and (every i in 0..before.rows.size { i == k or after.at(i, k) == before.at(i, k) })
    and every i in 0..before.rows.size {
      every j in 0..before.rows.size {
        i == k
          or j == k
          or after.at(i, j) * before.scale.value()
            == before.at(i, j) * before.at(k, k) - before.at(i, k) * before.at(j, k)
      }
    }
}
