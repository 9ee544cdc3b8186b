// One equation of the simplex tableau, in exact whole numbers.

// Each variable times its coefficient adds up to zero, and `subject` is the one that's worked out
// from the others. Its coefficient is positive, and no coefficient is zero.
pub type Equation {
  pub readonly subject: Size,
  pub readonly terms: Map<Size, Int>,
  // The subject's value is `numerator / denominator()`.
  pub readonly numerator: Int = 0,
}

// Says that `subject` is the sum of `parts`.
pub fn Equation.sum(subject: Size, parts: [Size]) -> Equation {
  var terms = Map.of(parts, part => (part, -1))
  terms[subject] = 1
  Equation { subject, terms }
}

pub fn Equation.denominator(self) -> Int {
  @terms.get(@subject) else panic("an equation has its subject")
}

pub fn Equation.is_whole(self) -> Bool { @numerator % @denominator() == 0 }

pub fn Equation.rounded_down(self) -> Int { @numerator.floor_div(@denominator()) }

// Works out the subject from the values of the other variables.
pub fn Equation.evaluate(edit self, values: [Int]) {
  @numerator = 0
  for variable, coefficient in @terms {
    if variable != @subject { @numerator -= coefficient * values[variable] }
  }
}

pub fn Equation.solve_for(edit self, variable: Size) {
  @subject = variable
  if @denominator() < 0 { @scale(-1) }
}

// Uses another equation to take its subject out of this one.
pub fn Equation.substitute(edit self, other: Equation) {
  times = @terms.get(other.subject) else return
  if other.denominator() != 1 { @scale(other.denominator()) }
  for variable, coefficient in other.terms {
    sum = (@terms.get(variable) else 0) - times * coefficient
    if sum == 0 { _ = @terms.swap_remove(variable) } else { @terms[variable] = sum }
  }

  if @denominator() != 1 { @reduce() }
}

fn Equation.scale(edit self, factor: Int) {
  for _, edit coefficient in @terms { coefficient *= factor }
}

fn Equation.reduce(edit self) {
  var divisor = 0
  for _, coefficient in @terms { divisor = divisor.gcd(coefficient) }
  for _, edit coefficient in @terms { coefficient /= divisor }
}
