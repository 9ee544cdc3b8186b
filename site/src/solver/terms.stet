// The coefficients of one equation's variables.

// Past this many terms, a list of every variable is quicker than a map.
const max_few = 200

pub data Term { variable: Size, coefficient: Int }

// A pool's equation has a dozen terms, and a large total's has thousands. `many` has a coefficient
// at each variable's position, which is zero for one that's left out.
pub type Terms = few(Map<Size, Int>) | many(List<Int>)

pub fn Terms.of(terms: [Term]) -> Terms {
  var all = Terms.few(Map())
  all.add(terms, 1)
  all
}

// It's none for a variable that's left out, and never zero.
pub fn Terms.get(self, variable: Size) -> Int? {
  match self {
    :few(map) => map.get(variable)
    :many(list) => if list.get(variable) is some(it) and it != 0 { it } else { none }
  }
}

// They come in no particular order.
pub fn Terms.list(self) -> List<Term> {
  match self {
    :few(map) => map.map((variable, coefficient) => Term { variable, coefficient })
    :many(list) => {
      var terms = List<Term>()
      for variable, coefficient in list {
        if coefficient != 0 { terms.push(Term { variable, coefficient }) }
      }

      terms
    }
  }
}

// Adds each of these terms, `times` over.
pub fn Terms.add(edit self, terms: [Term], times: Int) {
  if self is :few(map) and map.size + terms.size > max_few { @refill(:many([])) }
  @add_in_place(terms, times)

  // Only many terms can cancel many.
  if terms.size > max_few and self is :many(list) and list.count(it => it != 0) <= max_few {
    @refill(:few(Map()))
  }
}

fn Terms.refill(edit self, take empty: Terms) {
  empty.add_in_place(@list(), 1)
  self = empty
}

fn Terms.add_in_place(edit self, terms: [Term], times: Int) {
  match edit self {
    :few(map) => for Term { variable, coefficient } in terms {
      sum = (map.get(variable) else 0) + times * coefficient
      if sum == 0 { _ = map.swap_remove(variable) } else { map[variable] = sum }
    }
    :many(list) => for Term { variable, coefficient } in terms {
      if variable >= list.size { list.grow_to(variable + 1, 0) }
      list[variable] += times * coefficient
    }
  }
}

// `change` has to keep zero at zero, and take nothing else there.
pub fn Terms.change_each(edit self, change: fn(Int) -> Int) {
  match edit self {
    :few(map) => for _, edit coefficient in map { coefficient = change(coefficient) }
    :many(list) => for edit coefficient in list { coefficient = change(coefficient) }
  }
}

// The greatest number that divides every coefficient.
pub fn Terms.divisor(self) -> Int {
  match self {
    :few(map) => divisor_of(map.values())
    :many(list) => divisor_of(list)
  }
}

fn divisor_of(numbers: [Int]) -> Int {
  var divisor = 0
  for number in numbers {
    if number != 0 and number.abs() != divisor { divisor = divisor.gcd(number) }
    if divisor == 1 { break }
  }

  divisor
}
