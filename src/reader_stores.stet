// Notes what writes to each access, and how much of that write's value is used.
part of reader

// Returns the value of an assignment, a ++ or a --, whose operator is at `at`.
fn Reader.changed(edit self, span: Span, take target: Value, at: Size, assigned: Value) -> Value {
  @note_written(target)
  var written = List<Size>()
  if target.site is some(site) and @source.unwrapped(target.span) == @body.sites[site].span {
    @body.sites[site].store = Store {
      operation: stores.operation_of(@source.at(at)) else panic("it's an operator that writes"),
      given: assigned.given,
      is_zero_or_one: assigned.number is some(number) and 0 <= number.value <= 1,
    }

    written.push(site)
  }

  origins = target.origins + assigned.origins
  @opaque(Value { ..target, span, origins, problem: :side_effect, written })
}

// Returns the value of a ++ or a --.
fn Reader.stepped(edit self, span: Span, take target: Value, at: Size) -> Value {
  @changed(span, target, at, @constant(span, Constant { value: 1, type_of: :int32 }))
}

// Notes that only this many low bytes of a value are used. A test for zero is the same for either
// sign, so it counts as using none.
fn Reader.note_use(edit self, value: Value, bytes: Size) {
  if value.written.is_empty() or @may_be_continued(value.span) { return }
  for site in value.written {
    if edit @body.sites[site].store is some(store) { store.used_bytes = bytes }
  }
}

// Whether a macro or a directive could make an expression part of a larger one.
fn Reader.may_be_continued(self, span: Span) -> Bool {
  var start = span.start
  if start > 0 and @source.at(start - 1) == ")" { start = @source.partner(start - 1) }
  (start > 0 and @is_name(start - 1))
    or @is_name(span.end)
    or @source.has_directive_in(Span { ..span, end: span.end + 1 })
}

fn Reader.note_converted(edit self, value: Value, to: TypeId) {
  if @scope.layout.is_void(to) { return @note_use(value, bytes: 0) }
  if @scope.layout.types[to].is_integer() and value.given is :integer(_) {
    @note_use(value, bytes: @scope.layout.types[to].size)
  }
}

fn Reader.note_operands(edit self, left: Value, symbol: Str, right: Value) {
  if left.written.is_empty() and right.written.is_empty() { return }
  match symbol {
    "," => @note_use(left, bytes: 0)
    "&&" | "||" => for side in [left, right] { @note_use(side, bytes: 0) }
    "=" if left.given is :integer(some(_)) and left.place is some(place) =>
      @note_converted(right, place.declared.id)
    "==" | "!=" => for (side, other) in [(left, right), (right, left)] {
      // These numbers have the same bits in every integer type.
      if other.number is some(number) and 0 <= number.value <= 127 {
        @note_use(side, bytes: 0)
      } else if (side.given, other.given) is (:integer(some(a)), :integer(some(b))) {
        @note_use(side, bytes: integers.common_type(a, b).bytes)
      }
    }
    else => {}
  }
}

// Whether a statement ends here, and doesn't give the value of a `({ … })`.
fn Reader.drops_value(self) -> Bool {
  var at = @at
  while @source.at(at) == ";" { at += 1 }
  at > @at and not (@source.at(at) == "}" and @source.at(at + 1) == ")")
}

// A macro can make a value into a float, whatever type it seems to have.
fn given_unless_macro(type_of: ValueType, problem: Problem?) -> Given {
  if problem is some(:preprocessor) { :maybe_float } else { stores.given_by_type(type_of) }
}

fn Reader.given_by_call(self, callee: Value) -> Given {
  name = @source.text_of(callee.span)
  if callee.span.end == callee.span.start + 1 {
    if @macros.by_name.has(name) { return :maybe_float }
    if @meaning(name) is none { return stores.given_by_undeclared(name) }
  }

  function = if callee.type_of is :pointer(id) {
    id
  } else {
    callee.place?.declared.id else @unknown.id
  }

  returned = @scope.results.get(function) else return :maybe_float
  given_unless_macro(@value_type(returned), callee.problem)
}

// Whether a name is a macro such as `-1` or `(1 << 3)`.
fn Reader.is_integer_macro(self, name: Str, at: Size) -> Bool {
  @macros.plain(name, at) is some(macro)
    and macro.body() is some(body)
    and body.all(
      word => word is "(" | ")" | "+" | "-" | "*" | "~" | "&" | "|" | "<" | ">"
        or integers.literal(word, @scope.layout.target) is not none
    )
}

// Like `unreadable`, for what can't be a float, such as a comparison.
fn Reader.some_integer(edit self, start: Size, problem: Problem?) -> Value {
  Value { ..@unreadable(start, problem else :unreadable), given: :integer(none) }
}
