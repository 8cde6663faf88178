// Works out what a source's arithmetic does to an address, by C's rules.
part of reader

fn Reader.arithmetic(
  edit self,
  span: Span,
  take first: Value,
  operator: Operator,
  take second: Value,
) -> Value {
  problem = first.problem else second.problem
  if first.number is some(a) and second.number is some(b) {
    number = integers.apply(a, operator, b) else return @unreadable(span.start)
    return Value { ..@constant(span, number), problem }
  }

  var value = Value {
    span,
    type_of: @result_type(first.type_of, operator, second.type_of),
    problem,
    given: stores.given_by_arithmetic(first.given, operator, second.given),
  }

  is_narrow = value.type_of is :integer(:uint32)
  var left = if is_narrow { first } else { @settled(first) }
  var right = if is_narrow { second } else { @settled(second) }
  if operator is :plus and leads_sum(right, left) { swap(edit left, edit right) }
  value.may_be_difference = value.type_of is :pointer(_) and @may_subtract(left, operator, right)
  if right.type_of is :pointer(_) { return @with_pointer(value, left, operator, right) }
  value.keep_address(edit left, operator, right)
  value.sum = @sum_of(value, left, operator, right) else return @opaque(value)
  value
}

// Whether one side of a + is the address, which goes on the left. A cast to a type that isn't known
// may be to a pointer.
fn leads_sum(side: Value, other: Value) -> Bool {
  side.type_of is :pointer(_)
    or (side.cast is not none and other.cast is none and other.type_of is not :pointer(_))
}

// Whether a pointer may have been subtracted, here or in either side.
fn Reader.may_subtract(self, left: Value, operator: Operator, right: Value) -> Bool {
  left.may_be_difference
    or right.may_be_difference
    or (operator is :minus and @may_be_pointer(right))
}

// Finishes an operation whose right side is a pointer, such as a difference. It's never split.
fn Reader.with_pointer(
  edit self,
  take value: Value,
  left: Value,
  operator: Operator,
  right: Value,
) -> Value {
  for site in [left.site, right.site].filter_map(each => each) {
    @body.sites[site].is_subtracted = true
  }

  // If one side is really a difference, this may be an address, whose access has to be reported.
  if operator is :plus or right.may_be_difference {
    (value.origins, value.cast) = (left.origins + right.origins, left.cast else right.cast)
    if operator is :plus { value.problem = value.problem else :unreadable }
  }

  @opaque(value)
}

// Gives an operation's value what its sides say about where it points. A mask keeps its bases, so
// that an access through it is reported.
fn Value.keep_address(edit self, edit left: Value, operator: Operator, right: Value) {
  if left.type_of is :pointer(_) { @site = left.site }
  if operator is :plus | :minus {
    (@pointed, @points_to_guess, @cast) = (left.pointed, left.points_to_guess, left.cast)
  }

  // These are moved and not copied, or else a long sum of loads would take quadratic time.
  if operator is :plus | :minus | :bit_and | :bit_or | :bit_xor {
    @origins = replace(edit left.origins, [])
    if operator is not :minus { @origins.extend(right.origins) }
  }
}

// Returns the sum that `value` comes to, or none if it has to be an operand of its own.
fn Reader.sum_of(
  edit self,
  value: Value,
  take left: Value,
  operator: Operator,
  take right: Value,
) -> Linear? {
  if @may_count_elements(left, operator, right) { return none }
  is_linear = {
    if left.type_of is :pointer(_) { right.sum.multiply(try @step_size(left)) }
    expressions.apply(edit left.sum, operator, right.sum)
  } catch linear.Overflow(_) {
    false
  }

  if is_linear { return take left.sum }
  if operator is not :times { return none }
  product = try linear.product(left.sum, right.sum)
  var sum = @operand(value.span, :product(product.left, product.right), value.type_of)
  sum.terms[0].factor = product.factor
  sum
}

// Arithmetic is taken not to wrap, but unsigned `-k` and `k + 0xffffffff` are meant to. So they're
// kept as they're written, once they become part of something wider.
fn Reader.settled(edit self, take value: Value) -> Value {
  terms = value.sum.terms
  if not value.type_of.needs_widening(@scope.layout.target) or terms.is_empty() { return value }
  is_negative = value.sum.constant <= 0 and terms.all(term => term.factor < 0)
  is_huge = i32.of(value.sum.constant) is none or terms.any(term => i32.of(term.factor) is none)
  if value.type_of is :integer(_) and (is_negative or is_huge) { @opaque(value) } else { value }
}

fn Reader.negated(edit self, span: Span, take operand: Value) -> Value {
  zero = @constant(span, Constant { value: 0, type_of: :int32 })
  @arithmetic(span, zero, :minus, operand)
}

// Whether an operation may be a difference of pointers, or may add one to a base. C counts that in
// elements, so it can't be split.
fn Reader.may_count_elements(self, left: Value, operator: Operator, right: Value) -> Bool {
  if left.may_be_difference { return not right.origins.is_empty() }
  operator is :minus
    and (left.type_of, right.type_of) is (:unknown, :unknown)
    and (@may_be_pointer(left) or @may_be_pointer(right))
}

// A multiple such as `4 * u` is a number, whatever u is.
fn Reader.may_be_pointer(self, value: Value) -> Bool {
  value.type_of is :pointer(_)
    or value.sum.terms.any(
      term => term.factor == 1 and @body.operands[term.variable].type_of is :unknown
    )
}

fn Reader.result_type(self, left: ValueType, operator: Operator, right: ValueType) -> ValueType {
  if left is :pointer(_) and right is :pointer(_) and @scope.layout.target is :i386 {
    return :integer(:int32)
  }

  value_types.of_result(left, operator, right)
}

// A void pointer steps by one byte, as it does in GCC.
fn Reader.step_size(self, pointer: Value) -> Int? {
  if pointer.type_of is :pointer(to) and @scope.layout.is_void(to) and not pointer.points_to_guess {
    return 1
  }

  @pointee_of(pointer).known_size(@scope.layout)
}
