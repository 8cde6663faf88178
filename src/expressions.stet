// Reads C's integer arithmetic, and reduces it to a linear sum.
import scan { Scanner }
import ./linear { Linear }
import ./scope { Scope }
import ./tokens

// Only an address may have variables.
pub type Context = constant | address

table Operator | symbol: Str | precedence: Int {
  bit_or       | "|"         | 1
  bit_xor      | "^"         | 2
  bit_and      | "&"         | 3
  shift_left   | "<<"        | 4
  shift_right  | ">>"        | 4
  plus         | "+"         | 5
  minus        | "-"         | 5
  times        | "*"         | 6
  divided_by   | "/"         | 6
  modulo       | "%"         | 6
}

pub fn read_constant(edit scope: Scope, edit input: Scanner) -> Int {
  read_sum(edit scope, edit input, :constant).constant
}

// Reads operands for as long as their operators bind at least as tightly as `precedence`.
pub fn read_sum(
  edit scope: Scope,
  edit input: Scanner,
  context: Context,
  precedence: Int = 1,
) -> Linear {
  start = tokens.next_offset(edit input)
  var left = read_operand(edit scope, edit input, context)
  while peek_operator(edit input) is some(operator) and operator.precedence >= precedence {
    input.expect_token(operator.symbol)
    if operator is :minus and input.peek_byte() == '-' { fail input.error("-- changes a variable") }
    right = read_sum(edit scope, edit input, context, operator.precedence + 1)
    is_linear = apply(edit left, operator, right) catch _ {
      fail input.error_at(start, "this overflows, or divides by zero")
    }

    if not is_linear {
      left = compound(edit scope, left, operator, right, input.text_since(start))
    }
  }

  left
}

fn peek_operator(edit input: Scanner) -> Operator? {
  first = try input.skip_to_token()
  for operator in Operator.all {
    if operator.symbol[0] == first and input.rest.starts_with(operator.symbol) { return operator }
  }

  none
}

// Applies an operator to `left`. Returns false and leaves it alone if the result isn't linear.
fn apply(edit left: Linear, operator: Operator, right: Linear) -> Bool {
  match (operator, left.fixed(), right.fixed()) {
    (:plus, _, _) => left.add(right)
    (:minus, _, _) => {
      var negated = right
      negated.multiply(-1)
      left.add(negated)
    }
    (:times, _, some(scale)) => left.multiply(scale)
    (:times, some(scale), none) => {
      left = right
      left.multiply(scale)
    }
    (:shift_left, _, some(bits)) => {
      if not 0 <= bits < 63 { fail linear.Overflow {} }
      left.multiply(1 << bits)
    }
    (_, some(a), some(b)) => left.constant = folded(a, operator, b) else fail linear.Overflow {}
    else => return false
  }

  true
}

// Works out the operators that are only linear on constants.
fn folded(a: Int, operator: Operator, b: Int) -> Int? {
  match operator {
    :bit_or => a | b
    :bit_xor => a ^ b
    :bit_and => a & b
    :shift_right => if 0 <= b < 64 { a >> b } else { none }
    :divided_by => a.checked_div(b)
    :modulo => a - (try a.checked_div(b)) * b
    :shift_left | :plus | :minus | :times => panic("apply does the linear operators")
  }
}

// Makes a variable for something that isn't linear, so that it can still be an index.
fn compound(
  edit scope: Scope,
  left: Linear,
  operator: Operator,
  right: Linear,
  text: Str,
) -> Linear {
  // In 4 * y * w, the stride has to be kept apart from the index.
  if operator is :times
      and left is Linear { constant: 0, terms: [a] }
      and right is Linear { constant: 0, terms: [b] }
      and a.factor.checked_mul(b.factor) is some(factor) {
    product = "{scope.variables[a.variable].operand()} * {scope.variables[b.variable].operand()}"
    return Linear { terms: [linear.Term { variable: scope.variable_id(product, true), factor }] }
  }

  linear.variable(scope.variable_id(text.trim(), is_compound: true))
}

pub fn read_operand(edit scope: Scope, edit input: Scanner, context: Context) -> Linear {
  max_depth tokens.max_nesting

  start = tokens.next_offset(edit input)
  if input.eat("--") { fail input.error_at(start, "-- changes a variable") }
  if input.eat("-") {
    var value = read_operand(edit scope, edit input, context)
    value.multiply(-1) catch _ { fail input.error_at(start, "this overflows") }
    return value
  }

  if input.eat("(") {
    value = read_sum(edit scope, edit input, context)
    input.expect_token(")")
    return value
  }

  if tokens.eat_name(edit input) is some(name) {
    if scope.constants.get(name) is some(constant) { return Linear { constant } }
    if context is :constant { fail input.error_at(start, "{name} isn't a known constant") }
    return linear.variable(scope.variable_id(name))
  }

  literal = input.eat_word(tokens.word_bytes)
  if literal.is_empty() { fail input.error("expected a number or a name") }
  number = tokens.number_value(literal) else fail input.error_at(start, "{literal} isn't a number")

  // Addresses wrap around, and decompilers print -16 as 0xfffffffffffffff0.
  if context is :address { return Linear { constant: Int.wrap(number) } }
  Linear { constant: Int.of(number) else fail input.error_at(start, "{literal} is too large") }
}
