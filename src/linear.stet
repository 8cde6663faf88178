// Sums such as 40*i + 4*j + 12, which is the form of both an offset and an array's index.

// A variable is a position in a list of names.
pub data Term { variable: Size, factor: Int }

// The terms are in order of their variables, and no factor is 0, so equal sums compare as equal.
pub data Linear { constant: Int = 0, terms: List<Term> = [] }

// The total of some terms, given each variable's value. One that isn't listed is 0.
pub spec fn total(terms: [Term], values: [Int]) -> Int {
  terms.sum(term => term.factor * (values.get(term.variable) else 0))
}

pub spec fn Linear.value(self, values: [Int]) -> Int { @constant + total(@terms, values) }

pub data Overflow {}

pub fn variable(id: Size, factor: Int = 1) -> Linear {
  Linear { terms: [Term { variable: id, factor }] }
}

// Returns the sum's value, if it has no variables.
pub fn Linear.fixed(self) -> Int? {
  if @terms.is_empty() { @constant } else { none }
}

// A multiple of one variable times another.
pub data Product { left: Size, right: Size, factor: Int }

// Multiplies two sums that are one term each. In 4 * y * w, that keeps the stride apart from the
// index.
pub fn product(left: Linear, right: Linear) -> Product? {
  Linear { constant: 0, terms: [a] } = left else return none
  Linear { constant: 0, terms: [b] } = right else return none
  Product { left: a.variable, right: b.variable, factor: try a.factor.checked_mul(b.factor) }
}

pub fn Linear.add(edit self, other: Linear) {
  claim if succeeds {
    every values: [Int] {
      @value(values) == (old self).value(values) + other.value(values)
    }
  }

  @constant = @constant.checked_add(other.constant) else fail Overflow {}
  for done, term in other.terms {
    invariant every values: [Int] {
      total(@terms, values) == total(old @terms, values) + total(other.terms[..done], values)
    }

    at = @terms.partition_point(each => each.variable < term.variable)
    if at == @terms.size or @terms[at].variable != term.variable {
      @terms.insert(at, term)
      continue
    }

    factor = @terms[at].factor.checked_add(term.factor) else fail Overflow {}
    if factor == 0 { @terms.remove(at) } else { @terms[at].factor = factor }
  }
}

pub fn Linear.multiply(edit self, scale: Int) {
  claim if succeeds {
    every values: [Int] { @value(values) == scale * (old self).value(values) }
  }

  if scale == 0 { @terms.clear() }
  @constant = @constant.checked_mul(scale) else fail Overflow {}
  spec before = @terms
  for done, edit term in @terms {
    invariant @terms.size == before.size and @terms[done..] == before[done..]
    invariant every values: [Int] {
      total(@terms[..done], values) == scale * total(before[..done], values)
    }

    term.factor = term.factor.checked_mul(scale) else fail Overflow {}
  }
}

// The part of an offset's terms that indexes an array, and the part that's left for its elements.
pub data Division { quotient: List<Term>, remainder: List<Term> }

// Divides each factor by an array's stride. With a stride of 40, 44*i becomes i and 4*i.
pub fn divide(terms: [Term], stride: Int) -> Division {
  require stride > 0
  claim every values: [Int] {
    stride * total(result.quotient, values) + total(result.remainder, values)
      == total(terms, values)
  }

  claim result.quotient == quotient_of(terms, stride)
  claim result.remainder == remainder_of(terms, stride)

  var quotient = List<Term>(), remainder = List<Term>()
  for at, term in terms {
    invariant every values: [Int] {
      stride * total(quotient, values) + total(remainder, values) == total(terms[..at], values)
    }

    invariant quotient == quotient_of(terms[..at], stride)
    invariant remainder == remainder_of(terms[..at], stride)

    whole = term.factor / stride
    left = term.factor % stride
    if whole != 0 { quotient.push(Term { ..term, factor: whole }) }
    if left != 0 { remainder.push(Term { ..term, factor: left }) }
  }

  Division { quotient, remainder }
}

// The whole strides in each term, and what's left of each.
pub spec fn quotient_of(terms: [Term], stride: Int) -> [Term] {
  if stride <= 0 { return [] }
  terms.map(term => Term { ..term, factor: term.factor / stride }).filter(term => term.factor != 0)
}

pub spec fn remainder_of(terms: [Term], stride: Int) -> [Term] {
  if stride <= 0 { return terms }
  terms.map(term => Term { ..term, factor: term.factor % stride }).filter(term => term.factor != 0)
}
