// What a least-squares answer is, for claims to use. Nothing here knows how one is found.
import ./fraction { Fraction }

pub data Equation { unknowns: List<Size>, total: Int }

// A value for each unknown, as fractions over one denominator.
pub spec data Trial { numerators: List<Int>, denominator: Int }

pub spec fn Trial.at(self, unknown: Int) -> Int { @numerators.get(unknown) else 0 }

pub spec fn Trial.gives(self, unknown: Int, value: Fraction) -> Bool {
  @at(unknown) * value.denominator.value() == value.numerator.value() * @denominator
}

pub spec fn Trial.differs(self, other: Trial, unknown: Int) -> Bool {
  @at(unknown) * other.denominator != other.at(unknown) * @denominator
}

pub spec fn square(n: Int) -> Int { n * n }

// How far the trial is from the equation's total, times its denominator.
pub spec fn miss(equation: Equation, trial: Trial) -> Int {
  equation.unknowns.sum(unknown => trial.at(unknown)) - trial.denominator * equation.total
}

// The sum of the squared errors, times the square of the denominator.
pub spec fn error(equations: [Equation], trial: Trial) -> Int {
  equations.sum(equation => square(miss(equation, trial)))
}

pub spec fn is_best(equations: [Equation], trial: Trial) -> Bool {
  trial.denominator > 0 and every other: Trial {
    if other.denominator > 0 {
      error(equations, trial) * square(other.denominator)
        <= error(equations, other) * square(trial.denominator)
    }
  }
}

// There's a best fit, and every best fit gives the unknown this value.
pub spec fn is_fixed_at(equations: [Equation], unknown: Int, value: Fraction) -> Bool {
  opaque
  (any trial: Trial { is_best(equations, trial) }) and every trial: Trial {
    if is_best(equations, trial) { trial.gives(unknown, value) }
  }
}

// Two best fits give the unknown different values.
pub spec fn is_unfixed(equations: [Equation], unknown: Int) -> Bool {
  opaque
  any first: Trial {
    any second: Trial {
      is_best(equations, first) and is_best(equations, second) and first.differs(second, unknown)
    }
  }
}
