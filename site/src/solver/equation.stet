// One equation of the simplex tableau, in exact whole numbers.
import ./terms { Term, Terms }

// Each variable times its coefficient adds up to zero, and no coefficient is zero. The `subject` is
// worked out from the others, as `numerator / denominator`. The denominator is its coefficient.
pub type Equation {
  pub readonly subject: Size,
  pub readonly terms: Terms,
  pub readonly numerator: Int,
  pub readonly denominator: Int = 1,
}

// Says that `subject` is the sum of `parts`, which have these values.
pub fn Equation.sum(subject: Size, parts: [Size], values: [Int]) -> Equation {
  var terms = Terms.of(parts.map(variable => Term { variable, coefficient: -1 }))
  terms.add([Term { variable: subject, coefficient: 1 }], 1)
  Equation { subject, terms, numerator: parts.sum(part => values[part]) }
}

pub fn Equation.is_whole(self) -> Bool { @numerator % @denominator == 0 }

pub fn Equation.rounded_down(self) -> Int { @numerator.floor_div(@denominator) }

// Follows a change in another variable's value.
pub fn Equation.shift(edit self, variable: Size, change: Int) {
  if @terms.get(variable) is some(coefficient) { @numerator -= coefficient * change }
}

// Makes `variable` the subject. `values` has the value that it had, and the old subject's new one.
pub fn Equation.solve_for(edit self, variable: Size, values: [Int]) {
  coefficient = @terms.get(variable) else panic("the variable is in the equation")
  @numerator += coefficient * values[variable] - @denominator * values[@subject]
  (@subject, @denominator) = (variable, coefficient)
  if coefficient < 0 { @scale(-1) }
}

// Takes this one's subject, which had this value until now, out of the other equations.
pub fn Equation.substitute_in(self, edit others: [Equation], value: Int) {
  terms = @terms.list()
  for edit other in others {
    times = other.terms.get(@subject) else continue
    other.numerator += times * value
    if @denominator != 1 { other.scale(@denominator) }
    other.numerator -= times * @numerator
    other.terms.add(terms, -times)
    if other.denominator != 1 { other.reduce() }
  }
}

fn Equation.scale(edit self, factor: Int) {
  @terms.change_each(coefficient => coefficient * factor)
  @numerator *= factor
  @denominator *= factor
}

fn Equation.reduce(edit self) {
  divisor = @terms.divisor()
  if divisor == 1 { return }
  @terms.change_each(coefficient => coefficient / divisor)
  @numerator /= divisor
  @denominator /= divisor
}
