const variables = 3 * max_few

// Gives each of a run of variables the same coefficient. Long runs often cancel each other.
table Run | from: Size | to: Size {
  one     | 7          | 8
  short   | 0          | 12
  full    | 0          | max_few
  long    | 0          | max_few + 1
  late    | 12         | variables
  all     | 0          | variables
}

type Times = Int where -2 <= it <= 2
type Step = add(Run, Times) | double

test "few or many, the terms agree with a plain list" (steps: [Step; 12]) {
  var terms = Terms.of([]), model = List.filled(variables, 0)
  for step in steps {
    match step {
      :add(run, times) => {
        terms.add(
          List.filled_by(run.to - run.from, at => Term { variable: run.from + at, coefficient: 3 }),
          times,
        )
        for at in run.from..run.to { model[at] += 3 * times }
      }
      :double => {
        terms.change_each(coefficient => coefficient * 2)
        for edit coefficient in model { coefficient *= 2 }
      }
    }

    all = List.filled_by(variables, at => Term { variable: at, coefficient: model[at] })
    expect terms.list().sorted_by(it => it.variable) == all.filter(it => it.coefficient != 0)
    expect all.all(
      it => terms.get(it.variable) == if it.coefficient == 0 { none } else { some(it.coefficient) }
    )

    var divisor = 0
    for coefficient in model { divisor = divisor.gcd(coefficient) }
    expect terms.divisor() == divisor
  }
}

test "terms go into a list when they get many, and back into a map when they cancel" {
  ones = List.filled_by(variables, at => Term { variable: at, coefficient: 1 })
  var terms = Terms.of(ones[..max_few])
  expect terms is :few(_)
  terms.add(ones[max_few..], 1)
  expect terms is :many(_)
  terms.add(ones[1..], -1)
  expect terms is :few(_) and terms.list() == ones[..1]
}
