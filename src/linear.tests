// Only three variables, so that terms often share one.
type Letter = i | j | k
type Summand = (Letter, i8)
type Stride = Int where 1 <= it <= 100

fn sum_of(summands: [Summand]) -> Linear {
  var sum = Linear {}
  for (letter, factor) in summands {
    var part = variable(Int(letter))
    part.multiply(factor)
    sum.add(part)
  }

  sum
}

fn evaluated(terms: [Term], values: [i8; 3]) -> Int {
  terms.sum(term => term.factor * values[term.variable])
}

test "a sum has the value of its parts" (summands: List<Summand>, values: [i8; 3]) {
  expected = summands.sum(((letter, factor)) => Int(factor) * values[Int(letter)])
  expect evaluated(sum_of(summands).terms, values) == expected
}

test "the order of the parts doesn't matter" (summands: List<Summand>) {
  expect sum_of(summands) == sum_of(summands.reversed())
}

test "terms that cancel are gone" {
  expect sum_of([(:i, 4), (:j, 0), (:i, -4)]).fixed() == 0
  expect sum_of([(:i, 4)]).fixed() is none
}

test "a product keeps its stride apart, if each side is just one term" {
  expect product(variable(0, 4), variable(1, -2)) == Product { left: 0, right: 1, factor: -8 }
  expect product(variable(0), Linear { ..variable(1), constant: 1 }) is none
  expect product(sum_of([(:i, 1), (:j, 1)]), variable(2)) is none
  expect product(variable(0, Int.max_value()), variable(1, 2)) is none
}

test "dividing loses nothing" (summands: List<Summand>, stride: Stride, values: [i8; 3]) {
  terms = sum_of(summands).terms
  parts = divide(terms, stride)
  expect stride * evaluated(parts.quotient, values) + evaluated(parts.remainder, values)
    == evaluated(terms, values)
  expect parts.remainder.all(term => 0 < term.factor.abs() < stride)
}

test "overflow is a failure" {
  var sum = Linear { constant: Int.max_value() }
  expect sum.add(Linear { constant: 1 }) fails Overflow {}
  expect sum.multiply(2) fails Overflow {}
}
