// Reads C's integer arithmetic, and reduces it to a linear sum.
import scan { Scanner }
import ./c_words
import ./declarations
import ./declarators
import ./integers { Constant, Operator }
import ./layout { TypeId }
import ./linear { Linear }
import ./scope { Scope }
import ./tokens
import ./value_types { ValueType }
import ./variables { Variables }

// What's known while one expression is read. Only an address may have variables.
pub data Context {
  is_address: Bool,
  converted: Variables = Map(),  // Its variables that an index has to convert
  pointers: List<Size> = [],     // Its variables that are pointers
}

pub data Value {
  sum: Linear,
  type_of: ValueType,
  pointee: TypeId? = none,   // After a cast to a pointer, its size scales what's added.
  number: Constant? = none,  // Its value in C's types, if it's made of constants alone
}

fn value_of(scope: Scope, number: Constant) -> Value {
  sum = Linear { constant: number.as_offset(scope.layout.target) }
  Value { sum, type_of: :integer(number.type_of), number }
}

// Returns a sum of just this variable, and notes whether an index has to widen it.
fn variable_sum(scope: Scope, edit context: Context, id: Size, type_of: ValueType) -> Linear {
  if type_of.needs_widening(scope.layout.target) {
    context.converted[id] = scope.variables[id].converted(:widened)
  }

  if type_of is :pointer(_) { context.pointers.push_unique(id) }
  linear.variable(id)
}

pub fn read_number(edit scope: Scope, edit input: Scanner) -> Constant {
  at = tokens.next_offset(edit input)
  var context = Context { is_address: false }
  read_sum(edit scope, edit input, edit context).number
    else fail input.error_at(at, "expected an integer of at most 64 bits")
}

pub fn read_constant(edit scope: Scope, edit input: Scanner) -> Int {
  at = tokens.next_offset(edit input)
  value = read_number(edit scope, edit input).value
  Int.of(value) else fail input.error_at(at, "{value} is too large")
}

// Reads operands for as long as their operators bind at least as tightly as `precedence`.
pub fn read_sum(
  edit scope: Scope,
  edit input: Scanner,
  edit context: Context,
  precedence: Int = 1,
) -> Value {
  start = tokens.next_offset(edit input)
  var left = read_operand(edit scope, edit input, edit context)
  while peek_operator(input) is some(operator) and operator.precedence >= precedence {
    input.expect_token(operator.symbol)
    if operator is :minus and input.peek_byte() == '-' { fail input.error("-- changes a variable") }
    var right = read_sum(edit scope, edit input, edit context, operator.precedence + 1)
    if left.number is some(a) and right.number is some(b) {
      number = folded(context, a, operator, b)
        else fail input.error_at(start, "this overflows, or divides by zero")
      left = value_of(scope, number)
      continue
    }

    left.number = none
    left.type_of = value_types.of_result(left.type_of, operator, right.type_of)
    is_linear = {
      scale_for_pointer(scope, input, start, edit left, operator, edit right)
      apply(edit left.sum, operator, right.sum)
    } catch linear.Overflow(_) {
      fail input.error_at(start, "this overflows, or divides by zero")
    }

    if not is_linear {
      text = input.text_since(start)
      left.sum =
        compound(edit scope, edit context, left.sum, operator, right.sum, text, left.type_of)
    }
  }

  left
}

// Turns the number that's added to a pointer, or subtracted from one, into bytes.
fn scale_for_pointer(
  scope: Scope,
  input: Scanner,
  at: Size,
  edit left: Value,
  operator: Operator,
  edit right: Value,
) {
  match (left.pointee, operator, right.pointee) {
    (none, _, none) => {}
    (some(id), :plus | :minus, none) => right.sum.multiply(step_size(scope, input, id, at))
    (none, :plus, some(id)) => {
      left.sum.multiply(step_size(scope, input, id, at))
      left.pointee = id
    }
    else => fail input.error_at(at, "a pointer can only have a number added or subtracted")
  }
}

// A void pointer steps by one byte, as it does in GCC.
fn step_size(scope: Scope, input: Scanner, pointee: TypeId, at: Size) -> Int {
  if scope.layout.is_void(pointee) { return 1 }
  declarators.require_complete(scope, input, pointee, at)
  scope.layout.types[pointee].size
}

// This doesn't skip a comment, which would then be part of the text of a compound index.
fn peek_operator(input: Scanner) -> Operator? {
  var ahead = input
  first = try ahead.skip_to_token()
  for operator in Operator.all {
    if operator.symbol[0] == first and ahead.rest.starts_with(operator.symbol) { return operator }
  }

  none
}

// Applies an operator to `left`. Returns false and leaves it alone if the result isn't linear.
pub fn apply(edit left: Linear, operator: Operator, right: Linear) -> Bool {
  claim if succeeds and not result { left == old left }
  claim if succeeds
      and (operator is :plus | :minus
        or (operator is :times | :shift_left and right.terms.is_empty())) {
    result
  }

  // The sum has the right value, whatever its variables are. No other operator is linear.
  claim if succeeds and result {
    every values: [Int] {
      (a, b) = ((old left).value(values), right.value(values))
      match operator {
        :plus => left.value(values) == a + b
        :minus => left.value(values) == a - b
        :times => left.value(values) == a * b
        :shift_left => 0 <= b < 63 and left.value(values) == a * (1 << b)
        else => false
      }
    }
  }

  match (operator, left.fixed(), right.fixed()) {
    (:plus, _, _) => left.add(right)
    (:minus, _, _) => {
      var negated = right
      negated.multiply(-1)
      left.add(negated)
    }
    (:times, _, some(scale)) => left.multiply(scale)
    (:times, some(scale), none) => {
      left = right
      left.multiply(scale)
    }
    (:shift_left, _, some(bits)) => {
      if not 0 <= bits < 63 { fail linear.Overflow {} }
      left.multiply(1 << bits)
    }
    else => return false
  }

  true
}

// An access may leave out the L that C needs to reach far into a record, as in 40 * 100000000.
fn folded(context: Context, left: Constant, operator: Operator, right: Constant) -> Constant? {
  if integers.apply(left, operator, right) is some(number) { return number }
  if not context.is_address or left.type_of.bytes == 8 { return none }
  integers.apply(Constant { ..left, type_of: :int64 }, operator, right)
}

// Makes a variable for something that isn't linear, so that it can still be an index.
fn compound(
  edit scope: Scope,
  edit context: Context,
  left: Linear,
  operator: Operator,
  right: Linear,
  text: Str,
  type_of: ValueType,
) -> Linear {
  if operator is :times and linear.product(left, right) is some(product) {
    id = product_id(edit scope, edit context, product.left, product.right)
    return linear.variable(id, product.factor)
  }

  id = scope.variable_id(as_c(scope, text), is_compound: true)
  variable_sum(scope, edit context, id, type_of)
}

// A product is written without the casts that widened its factors, so it widens each one itself.
fn product_id(edit scope: Scope, edit context: Context, left: Size, right: Size) -> Size {
  plain = variables.product_text(scope.variables[left], scope.variables[right])
  id = scope.variable_id(plain, is_compound: true)
  if context.converted.has(left) or context.converted.has(right) {
    text = variables.product_text(
      scope.variable(left, context.converted),
      scope.variable(right, context.converted),
    )
    context.converted[id] = scope.variables[id].converted(:in_factors(text))
  }

  id
}

// An access adds bytes to a base, so an index's text needs (char *) for C to read it the same way.
// A name after a cast or a * isn't added to as it is, and one after a word is a tag.
fn as_c(scope: Scope, text: Str) -> Text {
  var input = tokens.scanner(text), written = "", done = 0, may_be_added = true
  while input.skip_to_token() is some(byte) {
    at = input.offset()
    word = input.eat_while(tokens.word_bytes)
    if may_be_added and scope.scaled_bases.has(word) {
      written.add("{text[done..at]}(char *)")
      done = at
    }

    if word.is_empty() { _ = input.next() }
    may_be_added = word.is_empty() and byte is not ')' | '*'
  }

  written + text[done..]
}

pub fn read_operand(edit scope: Scope, edit input: Scanner, edit context: Context) -> Value {
  max_depth tokens.max_nesting

  start = tokens.next_offset(edit input)
  if input.eat("--") { fail input.error_at(start, "-- changes a variable") }
  if input.eat("-") {
    var negated = read_operand(edit scope, edit input, edit context)
    if negated.number is some(number) {
      opposite = folded(context, Constant { ..number, value: 0 }, :minus, number)
        else fail input.error_at(start, "this overflows")
      return value_of(scope, opposite)
    }

    negated.sum.multiply(-1) catch _ { fail input.error_at(start, "this overflows") }
    return Value { sum: negated.sum, type_of: negated.type_of }
  }

  // What's loaded from memory can be an index, though only its type is known.
  if context.is_address and input.eat("*") {
    address = read_operand(edit scope, edit input, edit context)
    text = as_c(scope, input.text_since(start))
    if address.pointee is none and text != input.text_since(start) {
      fail input.error_at(start, "expected a cast, as in *(int *)(p + 4)")
    }

    type_of = address.type_of.loaded(scope)
    id = scope.variable_id(text, is_compound: true)
    pointee = if address.pointee is some(loaded) { scope.layout.pointee(loaded) } else { none }
    return Value { sum: variable_sum(scope, edit context, id, type_of), type_of, pointee }
  }

  if input.eat("(") {
    if declarations.starts_type(scope, input) {
      target = read_type_name(edit scope, edit input)
      written = input.text_since(start)
      operand = read_operand(edit scope, edit input, edit context)
      return cast(edit scope, edit context, input, start, written, target, operand)
    }

    value = read_sum(edit scope, edit input, edit context)
    input.expect_token(")")
    return value
  }

  read_word(edit scope, edit input, edit context)
}

// Reads the type after a sizeof or the like, which is at `start`.
fn read_measure(edit scope: Scope, edit input: Scanner, keyword: Str, start: Size) -> Value {
  input.expect_token("(")
  id = read_type_name(edit scope, edit input)
  declarators.require_complete(scope, input, id, start)
  bytes = measure(scope, keyword, id)
  value_of(scope, integers.cast(bytes, scope.layout.target.pointer_size, is_signed: false))
}

pub fn measure(scope: Scope, keyword: Str, measured: TypeId) -> Int {
  var id = measured
  if keyword == "sizeof" { return scope.layout.types[id].size }

  // On i386, __alignof__(double) is 8, though a member that's a double is only aligned to 4.
  while scope.layout.types[id].shape is :array(element, _) { id = element }
  inner = scope.layout.types[id]
  if keyword == "__alignof__" and inner.shape is :scalar(_) and inner.size == 8 {
    8
  } else {
    inner.alignment
  }
}

// Reads the type in a cast or a sizeof, and the parenthesis after it.
fn read_type_name(edit scope: Scope, edit input: Scanner) -> TypeId {
  base = declarations.read_type(edit scope, edit input)
  declarator = declarators.read(edit scope, edit input, base)
  if declarator.name is not none { fail input.error_at(declarator.at, "expected a type alone") }
  input.expect_token(")")
  declarator.type_id
}

fn cast(
  edit scope: Scope,
  edit context: Context,
  input: Scanner,
  start: Size,
  written: Str,
  target: TypeId,
  take operand: Value,
) -> Value {
  type_of = value_types.of(scope, target)
  if scope.layout.pointee(target) is some(pointee) {
    return Value { sum: operand.sum, type_of, pointee }
  }

  size = scope.layout.types[target].size
  if scope.layout.types[target].shape is not :scalar(:integer | :unknown) {
    fail input.error_at(start, "expected a cast to an integer or a pointer")
  }

  if operand.number is some(number) and size <= 8 {
    return value_of(scope, converted(scope, number, target))
  }

  if size >= scope.layout.target.pointer_size
      and passes_through(scope, edit context, written, operand) {
    return Value { sum: operand.sum, type_of }
  }

  // A cast that may drop bits isn't linear, and C needs the cast of a float or a pointer.
  id = scope.variable_id(as_c(scope, input.text_since(start)))
  Value { sum: variable_sum(scope, edit context, id, type_of), type_of }
}

// Casts a constant to an integer of at most 8 bytes.
pub fn converted(scope: Scope, number: Constant, target: TypeId) -> Constant {
  held = scope.layout.types[target]
  value: i128 = if held.name == "_Bool" { Int(number.value != 0) } else { number.value }
  integers.cast(value, held.size, not scope.unsigned_types.has(target))
}

// Whether a sum can stand for its own cast to a wide integer. A declared pointer in it may still
// turn out to be the base, so it stays a term, and is given the cast in case it's an index.
fn passes_through(scope: Scope, edit context: Context, written_cast: Str, operand: Value) -> Bool {
  if operand.type_of is :float { return false }
  if operand.type_of is not :pointer(_) { return true }
  var has_declared = false, has_other = false
  for term in operand.sum.terms {
    if not context.pointers.has(term.variable) { continue }
    has_declared = has_declared or scope.is_base(term.variable)
    has_other = has_other or not scope.is_base(term.variable)
  }

  if not has_declared { return not has_other }
  for term in operand.sum.terms {
    if context.pointers.has(term.variable) {
      context.converted[term.variable] =
        scope.variables[term.variable].converted(:to_integer(written_cast))
    }
  }

  true
}

// Reads a name, a number or a measure.
fn read_word(edit scope: Scope, edit input: Scanner, edit context: Context) -> Value {
  start = tokens.next_offset(edit input)
  if tokens.eat_name(edit input) is some(name) {
    if c_words.is_measure(name) { return read_measure(edit scope, edit input, name, start) }
    if scope.constants.get(name) is some(number) { return value_of(scope, number) }
    if not context.is_address { fail input.error_at(start, "{name} isn't a known constant") }
    id = scope.variable_id(name)
    type_of = value_types.of_variable(scope, id)
    return Value { sum: variable_sum(scope, edit context, id, type_of), type_of }
  }

  literal = input.eat_word(tokens.word_bytes)
  if literal.is_empty() { fail input.error("expected a number or a name") }
  number = integers.literal(literal, scope.layout.target)
    else fail input.error_at(start, "{literal} isn't a number")
  value_of(scope, number)
}
