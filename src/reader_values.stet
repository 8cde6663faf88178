// Works out what a source's loads, members and casts do to an address, by C's rules.
part of reader

data Value {
  span: Span,
  type_of: ValueType,
  sum: Linear = Linear {},  // Its variables are positions in Body.operands.
  number: Constant? = none,
  pointed: Qualifiers = qualifiers.plain(),  // Those of what it points to
  points_to_guess: Bool = false,
  cast: Text? = none,        // Its type, if that's from a pointer cast or a mark
  origins: List<Size> = [],  // The operands in it that may be bases
  problem: Problem? = none,
  place: Place? = none,             // Where it was loaded from
  site: Size? = none,               // The access that it's the value or the address of
  named: Named? = none,             // What it's the address of, if the source names that
  given: Given = :maybe_float,      // What it would give a write
  written: List<Size> = [],         // The accesses whose writes it's the value of
  may_be_difference: Bool = false,  // It's only a pointer if something of unknown type isn't one.
}

// An object. Its address only matters if it may be at a base. If an access reaches it, that's
// `site`.
data Place { declared: SourceType, address: Linear?, origins: List<Size>, site: Size? = none }

data Named { span: Span, declared: SourceType }

fn Reader.since(self, start: Size) -> Span { Span { start, end: max(@at, start + 1) } }

fn Reader.constant(self, span: Span, number: Constant) -> Value {
  sum = Linear { constant: number.as_offset(@scope.layout.target) }
  Value { span, type_of: :integer(number.type_of), sum, number, given: :integer(number.type_of) }
}

fn Reader.operand(edit self, span: Span, form: Form, type_of: ValueType) -> Linear {
  @body.operands.push(Operand { span, form, type_of })
  linear.variable(@body.operands.size - 1)
}

// Makes a value an operand of its own, which is kept as it's written.
fn Reader.opaque(edit self, take value: Value, form: Form = :compound) -> Value {
  sum = @operand(value.span, form, value.type_of)
  Value { ..value, sum, number: none, place: none, named: none }
}

fn Reader.unreadable(edit self, start: Size, problem: Problem = :unreadable) -> Value {
  @opaque(Value { span: @since(start), type_of: :unknown, problem })
}

fn Reader.value_type(self, id: TypeId) -> ValueType {
  if @scope.layout.is_complete(@scope.underlying_type(id)) {
    value_types.of(@scope, id)
  } else {
    :unknown
  }
}

// A type that's a guess is only of use if it's a pointer's, since that may lead to an access.
fn Reader.unknown_if_guessed(self, declared: SourceType) -> SourceType {
  if declared.is_guess and @value_type(declared.id) is not :pointer(_) {
    SourceType { ..declared, id: @unknown.id }
  } else {
    declared
  }
}

// Returns the value of an object. That of an array is its address.
fn Reader.load(edit self, span: Span, form: Form, take place: Place, problem: Problem?) -> Value {
  found = place.declared.qualifiers
  var value = Value { span, type_of: @value_type(place.declared.id), problem }
  value.points_to_guess = place.declared.is_guess
  value.given = given_unless_macro(value.type_of, problem)
  if @scope.layout.types[place.declared.id].shape is :array(_, _) {
    value.sum = @address_sum(span, place, value.type_of)
    (value.origins, value.pointed) = (place.origins, found)
  } else {
    value.sum = @operand(span, form, value.type_of)
    value.pointed = found.of_pointee()
    if found.own().is_volatile { value.problem = problem else :side_effect }
    is_wide = @scope.layout.types[place.declared.id].size == @scope.layout.target.pointer_size
    if form is :variable(some(_))
        or (form is :load(_) and is_wide and value.type_of is not :float) {
      value.origins = [@body.operands.size - 1]
    }
  }

  value.place = place
  value
}

fn Reader.address_sum(edit self, span: Span, place: Place, type_of: ValueType) -> Linear {
  if place.address is some(sum) and not place.origins.is_empty() { return sum }
  @operand(span, @form_of(span), type_of)
}

// As in a list, a * is put in parentheses beside an operator.
fn Reader.form_of(self, span: Span) -> Form {
  if @source.at(span.start) == "*" { :compound } else { :unary }
}

// Loads an object that isn't reached by an access. `named` is what the source calls it.
fn Reader.load_named(
  edit self,
  span: Span,
  named: Named,
  take place: Place,
  problem: Problem?,
) -> Value {
  if place.origins.is_empty() or @scope.layout.pointee(named.declared.id) is none {
    return @load(span, @form_of(span), place, problem)
  }

  address = place.address else return @load(span, @form_of(span), place, problem)
  @body.sites.push(Site {
    span,
    spelling: :named(named.span),
    accessed: named.declared,
    address,
    origins: place.origins,
    problem,
  })

  @load(span, :load(@body.sites.size - 1), place, problem)
}

fn Reader.pointee_of(self, pointer: Value) -> SourceType {
  id = if pointer.type_of is :pointer(to) { @scope.underlying_type(to) } else { @unknown.id }
  SourceType { id, qualifiers: pointer.pointed, is_guess: pointer.points_to_guess }
}

// Applies a *, or a subscript whose index has been added.
fn Reader.dereference(edit self, span: Span, take pointer: Value) -> Value {
  accessed = @pointee_of(pointer)
  id = accessed.id
  if @scope.bare_functions.has(id) { return Value { ..pointer, span, place: none } }
  var place = Place { declared: accessed, address: pointer.sum, origins: pointer.origins }
  if pointer.named is some(named) and @is_named_already(named, accessed) {
    var value = @load_named(span, named, place, pointer.problem)
    if value.type_of is :pointer(_) {
      value.cast = pointer.cast.map(cast => @loaded_cast(cast, id))
    }

    return value
  }

  if pointer.origins.is_empty() { return @load(span, @form_of(span), place, pointer.problem) }
  cast = pointer.cast
    else return @load_named(span, Named { span, declared: accessed }, place, pointer.problem)
  place.site = @body.sites.size
  @body.sites.push(Site {
    span,
    spelling: :access(cast),
    accessed,
    address: pointer.sum,
    origins: place.origins,
    problem: if @source.has_directive_in(span) { :directive } else { pointer.problem },
    hidden: @hidden_words(),
  })

  place.declared = @unknown_if_guessed(accessed)
  var value = @load(span, :load(@body.sites.size - 1), place, pointer.problem)
  if value.type_of is :pointer(_) { value.cast = @loaded_cast(cast, id) }
  value.site = @body.sites.size - 1
  if @scope.layout.types[id].shape is :array(_, _) { @note_written(value) }
  value
}

fn Reader.note_written(edit self, value: Value) {
  if value.site is some(site) { @body.sites[site].may_be_written = true }
}

// Whether an access is like `*(_DWORD *)&c->rate`, which is what it would be replaced by.
fn Reader.is_named_already(self, field: Named, accessed: SourceType) -> Bool {
  @scope.layout.types[field.declared.id].size == @scope.layout.types[accessed.id].size
    and not accessed.qualifiers.own().is_volatile
    and not accessed.is_guess
}

// Given a cast to a pointer to a pointer or an array, returns a cast to the value that's loaded.
fn Reader.loaded_cast(self, cast: Str, loaded: TypeId) -> Text {
  is_pointer = @scope.layout.pointee(loaded) is not none
  if is_pointer and not cast.contains("//") and cast.strip_suffix("*)") is some(rest) {
    return "{rest.trim_end()})"
  }

  "(__typeof__(&**{cast}0))"
}

// Applies a -> to a pointer, or a . to the address of a record.
fn Reader.member(edit self, span: Span, take pointer: Value, name: Str) -> Value {
  var place = Place { declared: @unknown, address: none, origins: pointer.origins }
  if pointer.type_of is :pointer(record) and @find_member(record, name) is some((offset, found)) {
    place.declared = SourceType {
      id: found.id,
      qualifiers: found.qualifiers.plus(pointer.pointed.own()),
    }

    if pointer.sum.constant.checked_add(offset) is some(constant) {
      place.address = Linear { ..pointer.sum, constant }
    }
  }

  if @macros.plain(name, @at) is not none { place.declared.is_guess = true }

  // A member that a known record doesn't seem to have is a bit-field.
  is_bit_field =
    place.declared.id == @unknown.id and pointer.type_of is :pointer(owner) and @is_record(owner)
  var value = @load_named(span, Named { span, declared: place.declared }, place, pointer.problem)
  if is_bit_field { value.given = given_unless_macro(:other, pointer.problem) }
  if @macros.by_name.has(name) { value.given = :maybe_float }
  value
}

// Returns a member's offset and its type. A bit-field has neither.
fn Reader.find_member(self, id: TypeId, name: Str) -> (Int, SourceType)? {
  :record(record) = @scope.layout.types[id].shape else return none
  for member_id in record.members {
    member = @scope.layout.members[member_id]
    if member.name == name {
      return (member.offset, SourceType { id: member.type_id, qualifiers: member.qualifiers })
    }

    if member.name is none and @find_member(member.type_id, name) is some((offset, inner)) {
      found = inner.qualifiers.plus(member.qualifiers.own())
      return (member.offset + offset, SourceType { id: inner.id, qualifiers: found })
    }
  }

  none
}

fn Reader.address_of(edit self, span: Span, take value: Value) -> Value {
  place = value.place else return @unreadable(span.start)
  @note_written(value)
  type_of: ValueType = :pointer(place.declared.id)
  Value {
    span,
    type_of,
    sum: @address_sum(span, place, type_of),
    pointed: place.declared.qualifiers,
    points_to_guess: place.declared.is_guess,
    cast: if place.site is some(site) and @body.sites[site].spelling is :access(cast) {
      cast
    } else {
      none
    },
    origins: place.origins,
    problem: value.problem,
    given: given_unless_macro(type_of, value.problem),
    site: value.site,
    named: if place.site is none {
      Named { span: value.span, declared: place.declared }
    } else {
      none
    },
  }
}

fn Reader.cast(
  edit self,
  span: Span,
  written: Span,
  target: SourceType,
  take original: Value,
) -> Value {
  operand = @settled(original)
  var value = Value {
    ..operand,
    span,
    type_of: @value_type(target.id),
    number: none,
    cast: none,
    place: none,
    written: [],
    may_be_difference: false,
  }

  value.given = given_unless_macro(value.type_of, value.problem)
  (value.pointed, value.points_to_guess) = (target.qualifiers.of_pointee(), target.is_guess)

  // A type that isn't known may be a pointer.
  if value.type_of is :pointer(_) | :unknown { value.cast = @source.text_of(written) }
  if value.type_of is :pointer(_) { return value }
  held = @scope.layout.types[target.id]
  if held.shape is not :scalar(:integer | :unknown) { return @opaque(value, :unary) }
  if operand.number is some(number) and held.size <= 8 {
    return Value {
      ..@constant(span, expressions.converted(@scope, number, target.id)),
      problem: operand.problem,
    }
  }

  // A cast that may drop bits isn't linear. A pointer has to stay in the sum if it may be the base.
  is_linear = match operand.type_of {
    :integer(_) | :other => true
    :pointer(_) => not operand.origins.is_empty() and not operand.may_be_difference
    :float | :unknown => false
  }

  if not is_linear or held.size < @scope.layout.target.pointer_size {
    return @opaque(value, :unary)
  }

  if operand.type_of is :pointer(_) {
    for term in value.sum.terms {
      edit each = @body.operands[term.variable]
      if each.type_of is :pointer(_) and each.cast is none { each.cast = written }
    }
  }

  value
}
