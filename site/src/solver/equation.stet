// One equation of the simplex tableau, in exact whole numbers.

// Each variable times its coefficient adds up to zero, and no coefficient is zero. The `subject` is
// worked out from the others, as `numerator / denominator`. The denominator is its coefficient.
pub type Equation {
  pub readonly subject: Size,
  pub readonly terms: Map<Size, Int>,
  pub readonly numerator: Int,
  pub readonly denominator: Int = 1,
}

// Says that `subject` is the sum of `parts`, which have these values.
pub fn Equation.sum(subject: Size, parts: [Size], values: [Int]) -> Equation {
  var terms = Map.of(parts, part => (part, -1))
  terms[subject] = 1
  Equation { subject, terms, numerator: parts.sum(part => values[part]) }
}

pub fn Equation.is_whole(self) -> Bool { @numerator % @denominator == 0 }

pub fn Equation.rounded_down(self) -> Int { @numerator.floor_div(@denominator) }

// Follows a change in another variable's value.
pub fn Equation.shift(edit self, variable: Size, change: Int) {
  if @terms.get(variable) is some(coefficient) { @numerator -= coefficient * change }
}

// Makes `variable` the subject. `values` has the value that it had, and the old subject's new one.
pub fn Equation.solve_for(edit self, variable: Size, values: [Int]) {
  coefficient = @terms.get(variable) else panic("the variable is in the equation")
  @numerator += coefficient * values[variable] - @denominator * values[@subject]
  (@subject, @denominator) = (variable, coefficient)
  if coefficient < 0 { @scale(-1) }
}

// Uses another equation to take its subject, which had this value until now, out of this one.
pub fn Equation.substitute(edit self, other: Equation, value: Int) {
  times = @terms.get(other.subject) else return
  @numerator += times * value
  if other.denominator != 1 { @scale(other.denominator) }
  @numerator -= times * other.numerator
  for variable, coefficient in other.terms {
    sum = (@terms.get(variable) else 0) - times * coefficient
    if sum == 0 { _ = @terms.swap_remove(variable) } else { @terms[variable] = sum }
  }

  if @denominator != 1 { @reduce() }
}

fn Equation.scale(edit self, factor: Int) {
  for _, edit coefficient in @terms { coefficient *= factor }
  @numerator *= factor
  @denominator *= factor
}

fn Equation.reduce(edit self) {
  var divisor = 0
  for _, coefficient in @terms {
    divisor = divisor.gcd(coefficient)
    if divisor == 1 { return }
  }

  for _, edit coefficient in @terms { coefficient /= divisor }
  @numerator /= divisor
  @denominator /= divisor
}
