// Reads a source's expressions, all of them, to find the accesses in them.
part of reader

// The operators that an address can have are those of a list, which bind more tightly than some of
// these and less than others.
table binding_of(symbol: Str) -> Int {
  "=" or "+=" or "-=" or "*=" or "/=" or "%=" or "&=" or "|=" or "^=" or "<<=" or ">>=" => 2
  ","                        => 1
  "?"                        => 3
  "||"                       => 4
  "&&"                       => 5
  "|"                        => 6
  "^"                        => 7
  "&"                        => 8
  "==" or "!="               => 9
  "<" or ">" or "<=" or ">=" => 10
  "<<" or ">>"               => 11
  "+" or "-"                 => 12
  "*" or "/" or "%"          => 13
  else                       => 0
}

const assignment = 2
const conditional = 3

// Reads an expression up to any comma, or else passes over a token.
fn Reader.read_some(edit self) -> Value {
  start = @at
  value = @read_expression(assignment)
  if @at == start { @at += 1 }
  value
}

fn Reader.read_constant(edit self) -> Constant? {
  value = @read_expression(conditional)
  if value.problem is none { value.number } else { none }
}

// Reads operands for as long as their operators bind at least this tightly.
fn Reader.read_expression(edit self, binding: Int = 1) -> Value {
  start = @at
  var left = @read_unary()
  while binding_of(@next()) >= binding { left = @read_operation(start, left) }
  left
}

fn Reader.read_operation(edit self, start: Size, take left: Value) -> Value {
  at = @at
  binding = binding_of(@next())
  @at += 1
  if binding == conditional {
    if @next() != ":" { @note_use(left, bytes: 0) }  // GCC's `a ?: b` can give a.
    return @read_choices(start)
  }

  right = @read_expression(if binding == assignment { binding } else { binding + 1 })
  span = @since(start)
  @note_operands(left, @source.at(at), right)
  if binding == assignment { return @changed(span, left, at, right) }
  if @source.at(at) == "," {
    return @opaque(Value { ..right, span, problem: :unreadable })
  }

  // A pointer can't be multiplied, so what came before was a macro, as in `each(x) *(int *)p = 0`.
  if @source.at(at) == "*"
      and right.type_of is :pointer(_)
      and not right.may_be_difference
      and (@source.at(at - 1) == ")" or @source.at(at + 1) is "(" | "*") {
    return Value { ..@dereference(@since(at), right), span, problem: :unreadable }
  }

  operator = Operator.all.first_where(each => each.symbol == @source.at(at))
    else return @some_integer(start, left.problem else right.problem)
  @arithmetic(span, left, operator, right)
}

// Reads what follows a ?.
fn Reader.read_choices(edit self, start: Size) -> Value {
  first = @read_expression()
  _ = @eat(":")
  second = @read_expression(conditional)
  either = if first.cast is none and second.type_of is :pointer(_) { second } else { first }
  origins = first.origins + second.origins
  given = stores.given_by_arithmetic(first.given, :plus, second.given)
  @opaque(Value {
    ..either,
    span: @since(start),
    origins,
    problem: :unreadable,
    given,
    written: first.written + second.written,
  })
}

fn Reader.read_unary(edit self) -> Value {
  start = @at
  if c_words.is_measure(@next()) { return @read_measure() }
  if @next() == "(" and @is_cast(start) { return @read_cast() }
  if @next() is not "*" | "&" | "-" | "+" | "~" | "!" | "++" | "--" | "__extension__" {
    return @read_postfixes(@read_primary())
  }

  @at += 1
  operand = @read_unary()
  span = @since(start)
  match @source.at(start) {
    "*" => @dereference(span, operand)
    "&" => @address_of(span, operand)
    "-" => @negated(span, operand)
    "+" => Value { ..operand, span, place: none }
    "__extension__" => Value { ..operand, span }
    "++" | "--" => @stepped(span, operand, start)
    else => {
      if @source.at(start) == "!" { @note_use(operand, bytes: 0) }
      @some_integer(start, operand.problem)
    }
  }
}

// Whether the parenthesis at `open` has a type in it.
fn Reader.is_cast(self, open: Size) -> Bool {
  word = @source.at(open + 1)
  if c_words.is_type_keyword(word) and word != "__extension__" { return true }
  if @source.at(@source.partner(open) - 1) == "*" { return true }
  meaning = @meaning(word)
  if not @is_name(open + 1) or meaning is some(:variable(_) | :constant(_)) { return false }
  var at = open + 2
  while @is_name(at) or @source.at(at) == "*" { at += 1 }

  // This is like `(T (*)[4])`, and not `(_Alignof(T *) - 1)`.
  if @source.at(at) == "(" {
    return @source.at(@source.partner(at) - 1) == "*"
      and (@source.at(at + 1) == "*" or @source.at(@source.after(at)) is "(" | "[")
  }

  if @source.at(at) != ")" { return false }
  if at > open + 2 {
    last = @source.at(at - 1)
    return last.starts_with("__")
      or c_words.is_type_keyword(last)
      or @is_type_name(last)
      or (meaning is not none and not @scope.spare_names.has(word))
      or @source.at(at + 1) == "("
      or @is_name(at + 1)
  }

  if meaning is not none and open > 0 and measures_type(@source.at(open - 1)) { return true }

  // A name that isn't known is taken for a type wherever it could be one.
  match @source.at(at + 1) {
    "(" | "\{" | "~" | "!" | "-" | "&" => true
    "*" => @source.kind(at + 2) is not :number
    "+" | "++" | "--" => meaning is not none
    else => @source.kind(at + 1) is :word | :number | :quoted
  }
}

fn measures_type(word: Str) -> Bool { c_words.is_measure(word) or c_words.is_typeof(word) }

// Reads a type and its parentheses.
fn Reader.read_type_name(edit self) -> SourceType {
  @at += 1
  specifiers = @read_specifiers()
  var declarator = Declarator {}
  @read_declarator(edit declarator)
  if declarator.name is some(at) { declarator.doubts.push(doubt_about(@source.at(at))) }
  is_understood = @is_at_end()
  @read_until("")
  @at += 1
  if is_understood { @type_of(specifiers, declarator) } else { @unknown }
}

fn Reader.read_cast(edit self) -> Value {
  (start, earlier_sites) = (@at, @body.sites.size)
  target = @unknown_if_guessed(@read_type_name())
  written = @since(start)
  if @next() == "\{" {
    return @read_postfixes(Value { ..@read_primary(), span: @since(start) })
  }

  // If f isn't known, `(f)(x)` may be a call, and `(f) - x` a difference.
  may_be_other = @at == start + 3
    and not @is_type_name(@source.at(start + 1))
    and not c_words.is_type_keyword(@source.at(start + 1))
    and @next() is "(" | "*" | "-" | "&"
  has_sites = @body.sites.size > earlier_sites
  operand = @read_unary()
  @note_converted(operand, target.id)
  var value = @cast(@since(start), written, target, operand)
  if may_be_other or has_sites { value.problem = value.problem else :unreadable }
  value
}

fn Reader.read_measure(edit self) -> Value {
  start = @at
  @at += 1
  is_type = @next() == "(" and @is_cast(@at)
  may_run_on = @may_have_operator(@next())
  measured = if is_type { @read_type_name() } else { @read_unary().place?.declared else @unknown }
  (span, bytes) = (@since(start), @scope.layout.target.pointer_size)
  keyword = @source.at(start)
  if measured.known_size(@scope.layout) is none or (not is_type and keyword != "sizeof") {
    size_type = integers.promoted(bytes, is_signed: false)
    problem: Problem? = if may_run_on { :preprocessor } else { none }
    return @opaque(Value {
      span,
      type_of: :integer(size_type),
      given: :integer(size_type),
      problem,
    })
  }

  count = expressions.measure(@scope, keyword, measured.id)
  @constant(span, integers.cast(count, bytes, is_signed: false))
}

// If no operand starts here, this reads nothing.
fn Reader.read_primary(edit self) -> Value {
  start = @at
  kind = @source.kind(start)
  if @next() == "(" and @source.at(start + 1) != "\{" {
    @at += 1
    var value = @read_expression()
    is_whole = @is_at_end()
    @read_until("")
    @at += 1
    if is_whole { return Value { ..value, span: @since(start) } }
    (value.given, value.written) = (:maybe_float, [])
    return @opaque(Value { ..value, span: @since(start), problem: :unreadable })
  }

  if @next() is "(" | "[" | "\{" {
    @read_brackets()
    return @unreadable(start)
  }

  if kind is :symbol | :end { return @unreadable(start) }
  @at += 1
  if kind is :word { return @read_name(start) }
  (span, text) = (@since(start), @source.at(start))
  if integers.literal(text, @scope.layout.target) is some(number) { return @constant(span, number) }
  if text.starts_with("'") {
    return @opaque(Value { span, type_of: :integer(:int32), given: :integer(:int32) }, :unary)
  }

  if kind is :number {
    @opaque(Value { span, type_of: :unknown }, :unary)
  } else {
    @some_integer(start, none)
  }
}

// As in a list, a variable that isn't declared is taken for a long. Its size isn't known, though.
fn Reader.read_name(edit self, at: Size) -> Value {
  span = @since(at)
  name = copy @source.at(at)
  meaning = @meaning(name)
  variable = match meaning {
    some(:constant(number)) => return @constant(span, number)
    some(:variable(found)) => found
    else => names.Variable {
      declared: source_types.of(@scope.named_type("long") else panic("it's built in")),
    }
  }

  var place = Place { declared: variable.declared, address: none, origins: [] }
  may_be_other = variable.depends_on_branch or @macros.plain(name, at) is not none
  if may_be_other or meaning is not some(:variable(_)) { place.declared.is_guess = true }
  problem: Problem? = if may_be_other { :preprocessor } else { none }
  var value = @load(span, :variable(variable.pointee), place, problem)

  // That guess at its type doesn't say what can overflow.
  if (meaning is none and not may_be_other) or @is_integer_macro(name, at) {
    value.given = :integer(none)
  }

  if variable.pointee is some(to) and to.is_marked and value.type_of is :pointer(_) {
    value.cast = @marked_cast(name, variable, to.declared_at)
  }

  value
}

fn Reader.read_postfixes(edit self, take primary: Value) -> Value {
  start = primary.span.start
  var value = primary
  while @at > start and @next() is "[" | "(" | "." | "->" | "++" | "--" {
    value = @read_postfix(start, value)
  }

  value
}

fn Reader.read_postfix(edit self, start: Size, take value: Value) -> Value {
  at = @at
  if @next() == "(" { return @read_call(start, value) }
  @at += 1
  match @source.at(at) {
    "[" => {
      var index = @read_expression()
      if not @is_at_end() { index.problem = :unreadable }
      @read_until("")
      @at += 1
      @dereference(@since(start), @arithmetic(@since(start), value, :plus, index))
    }
    "++" | "--" => @stepped(@since(start), value, at)
    else => {
      if @source.kind(@at) is not :word { return @unreadable(start) }
      @at += 1
      pointer = if @source.at(at) == "." { @address_of(value.span, value) } else { value }
      @member(@since(start), pointer, copy @source.at(at + 1))
    }
  }
}

fn Reader.read_call(edit self, start: Size, callee: Value) -> Value {
  if callee.site is some(site)
      and callee.type_of is :pointer(function)
      and @scope.bare_functions.has(function)
      and @source.at(@at + 1) != ")" {
    @body.sites[site].needs_cast = true
  }

  given = @given_by_call(callee)
  name = @source.at(start)
  if @at == start + 1 and (looks_like_macro(name) or @macros.by_name.has(name)) {
    @read_targets()
  } else {
    @read_brackets()
  }

  Value { ..@unreadable(start, :call), given }
}

// Reads the operands of a macro or an asm, which may assign to any of them.
fn Reader.read_targets(edit self) {
  first = @body.sites.size
  @read_brackets()
  for edit site in @body.sites[first..] { site.may_be_written = true }
}
