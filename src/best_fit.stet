// What a least-squares answer is, for claims to use. Nothing here knows how one is found.
import ./fraction { Fraction }

pub data Equation { unknowns: List<Size>, total: Int }

// A value for each unknown, as fractions over one denominator.
pub spec data Trial { numerators: List<Int>, denominator: Int }

pub spec fn Trial.at(self, unknown: Int) -> Int { @numerators.get(unknown) else 0 }

pub spec fn Trial.total(self, unknowns: [Int]) -> Int { unknowns.sum(unknown => @at(unknown)) }

pub spec fn Trial.gives(self, unknowns: [Int], value: Fraction) -> Bool {
  @total(unknowns) * value.denominator.value() == value.numerator.value() * @denominator
}

pub spec fn Trial.differs(self, other: Trial, unknowns: [Int]) -> Bool {
  @total(unknowns) * other.denominator != other.total(unknowns) * @denominator
}

pub spec fn square(n: Int) -> Int { n * n }

// How far the trial is from the equation's total, times its denominator.
pub spec fn miss(equation: Equation, trial: Trial) -> Int {
  equation.unknowns.sum(unknown => trial.at(unknown)) - trial.denominator * equation.total
}

// The sum of the squared errors, times the square of the denominator.
pub spec fn error(equations: [Equation], trial: Trial) -> Int {
  equations.sum(equation => square(miss(equation, trial)))
}

pub spec fn is_best(equations: [Equation], trial: Trial) -> Bool {
  trial.denominator > 0 and every other: Trial {
    if other.denominator > 0 {
      error(equations, trial) * square(other.denominator)
        <= error(equations, other) * square(trial.denominator)
    }
  }
}

// There's a best fit, and every best fit gives the unknowns this total.
pub spec fn is_fixed_at(equations: [Equation], unknowns: [Size], value: Fraction) -> Bool {
  opaque
  (any trial: Trial { is_best(equations, trial) }) and every trial: Trial {
    if is_best(equations, trial) { trial.gives(unknowns, value) }
  }
}

// Two best fits give the unknowns different totals.
pub spec fn is_unfixed(equations: [Equation], unknowns: [Size]) -> Bool {
  opaque
  any first: Trial {
    any second: Trial {
      is_best(equations, first) and is_best(equations, second) and first.differs(second, unknowns)
    }
  }
}
