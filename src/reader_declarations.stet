// Reads a source's declarations. Unlike those of the records, they can have words that aren't
// known.
part of reader

type Derivation = pointer(Level) | array(count: Int?) | function(Parameters, List<Entry>)

// The derivations go from the name outward.
data Declarator {
  name: Size? = none,
  mark: Text? = none,
  derivations: List<Derivation> = [],
  doubts: List<Doubt> = [],
  is_repeatable: Bool = true,  // A cast can say the same with just its stars.
}

fn looks_like_macro(word: Str) -> Bool { word.starts_with("__") or word == word.upper_ascii() }

fn Reader.is_name(self, at: Size) -> Bool {
  @source.kind(at) is :word and not c_words.is_keyword(@source.at(at))
}

fn Reader.is_type_name(self, word: Str) -> Bool { @meaning(word) is some(:type_name(_)) }

fn Reader.starts_declaration(self) -> Bool {
  word = @next()
  if not @is_name(@at) { return false }
  if c_words.starts_declaration(word) { return true }
  if @meaning(word) is some(:variable(_) | :constant(_)) and not @starts_definition(@at + 1) {
    return false
  }

  // As a statement, `a * b` would do nothing.
  var at = @at + 1
  while @source.at(at) == "*" { at += 1 }
  if @is_name(at) { return true }
  if @source.at(at) != "(" { return false }
  @is_type_name(word) or @starts_definition(@at + 1) or @is_pointer_declarator(at)
}

// Whether a function that has no type is defined with the parameters that open here.
fn Reader.starts_definition(self, open: Size) -> Bool {
  not @names.is_in_block()
    and @source.at(open) == "("
    and (@source.at(@source.after(open)) == "\{" or @has_old_parameters(open))
}

// Whether these brackets are like those of `(*f)(int)` or `(__cdecl *rows)[4]`.
fn Reader.is_pointer_declarator(self, open: Size) -> Bool {
  var at = open + 1
  if @source.at(at).starts_with("__") and not @is_type_name(@source.at(at)) { at += 1 }
  if @source.at(at) != "*" { return false }
  while @source.at(at) == "*" { at += 1 }
  @source.at(at) != "(" and @source.at(@source.after(open)) is "(" | "["
}

// Whether these brackets are like those of `f(a, b) int a, b; {`.
fn Reader.has_old_parameters(self, open: Size) -> Bool {
  var at = open + 1, count = 0
  while @is_name(at) and @source.at(at + 1) is "," | ")" {
    (at, count) = (at + 2, count + 1)
    if @source.at(at - 1) == ")" { break }
  }

  if at != @source.after(open) or not @is_name(at) { return false }
  while count > 0 and @source.at(at) is not "" | "\{" | ")" | "]" | "}" {
    if @source.at(at) == ";" {
      if @source.at(at + 1) == "\{" { return true }
      count -= 1
    }

    at = @source.after(at)
  }

  false
}

// Returns true if it was a function with a body. Otherwise the semicolon is left.
fn Reader.read_declaration(edit self) -> Bool {
  follows_macro = @at > 0 and @source.at(@at - 1) == ")"
  var specifiers = @read_specifiers()
  if follows_macro { specifiers.doubts.push(:earlier_macro) }
  loop {
    var declarator = Declarator {}
    @read_declarator(edit declarator)
    is_old_style = @source.at(@at - 1) == ")" and @has_old_parameters(@source.partner(@at - 1))
    while not is_old_style and @is_name(@at) and looks_like_macro(@next()) {
      declarator.doubts.push(doubt_about(@next()))
      @at += 1
      if @next() == "(" { @at = @source.after(@at) }
    }

    declared = @type_of(specifiers, declarator)
    @declare(specifiers, declarator, declared)
    if declarator.derivations.first() is some(:function(_, parameters))
        and (is_old_style or @next() == "\{") {
      @read_function(parameters)
      return true
    }

    if @eat("=") and not @is_at_end() {
      value = @read_some()
      @note_converted(value, declared.id)
    }

    if not @eat(",") { return false }
  }
}

fn Reader.read_function(edit self, parameters: [Entry]) {
  if @depth == 0 { @end_body() }
  @depth += 1
  @names.enter()
  for entry in parameters { @names.declare(entry) }
  while @next() != "\{" and not @is_at_end() { @read_parameter_list() }

  if not @is_at_end() { @read_block() }
  _ = @names.leave()
  @depth -= 1
  if @depth == 0 { @end_body() }
}

// Reads an old-style declaration of parameters, such as `char *a, *b;`.
fn Reader.read_parameter_list(edit self) {
  specifiers = @read_specifiers()
  loop {
    _ = @read_parameter(specifiers)
    if not @eat(",") { break }
  }

  @read_until(";")
  _ = @eat(";")
}

fn Reader.read_declarator(edit self, edit found: Declarator) {
  // Whether it's in the first brackets of `(WINAPI *f)(int)`
  is_called = @at > 0 and @source.at(@at - 1) == "(" and @source.at(@source.after(@at - 1)) == "("
  var pointers = List<Level>()
  loop {
    if @eat("*") {
      pointers.push(Level {})
    } else if qualifiers.level_of(@next()) is some(level) {
      if pointers.pop() is some(last) { pointers.push(last.plus(level)) }
      @at += 1
    } else if c_words.is_attribute(@next()) {
      @read_attribute(edit found.doubts)
    } else if @is_name(@at)
        and (@is_extra_word(has_type: true) or @is_macro_call(is_first: false)) {
      found.is_repeatable = false
      is_before_star = is_called and pointers.is_empty()
      found.doubts.push(if is_before_star { :before_star } else { doubt_about(@next()) })
      @at += 1
      if @next() == "(" { @at = @source.after(@at) }
    } else {
      break
    }
  }

  if @is_name(@at) {
    (found.name, found.mark) = (@at, @source.mark(@at))
    @at += 1
  } else if @next() == "("
      and not c_words.is_type_keyword(@source.at(@at + 1))
      and @source.at(@at + 1) != ")" {
    @at += 1
    @read_declarator(edit found)
    @read_until("")
    @at += 1
  }

  @read_suffixes(edit found)
  for level in reverse pointers { found.derivations.push(:pointer(level)) }
}

fn Reader.read_suffixes(edit self, edit found: Declarator) {
  loop {
    if @eat("[") {
      count: Int? = if @read_constant() is some(number) and @is_at_end() and number.value > 0 {
        Int.of(number.value)
      } else {
        none
      }

      found.derivations.push(:array(count))
      @read_until("")
      @at += 1
    } else if @next() == "(" {
      @read_parameters(edit found)
    } else if @next() == "@" and @source.at(@at + 1) == "<" {
      // IDA gives a register, as in a1@<rdi>.
      while not @is_at_end() and not @eat(">") { @at = @source.after(@at) }
      found.mark = found.mark else @source.mark(@at - 1)
    } else if c_words.is_attribute(@next()) {
      @read_attribute(edit found.doubts)
    } else {
      return
    }
  }
}

fn Reader.read_parameters(edit self, edit function: Declarator) {
  var found = Parameters {}
  @at += 1
  @names.enter()
  while not @is_at_end() {
    if @eat("...") {
      found.is_variadic = true
    } else {
      declared = @read_parameter(@read_specifiers())
      if not @scope.layout.is_void(declared.id) { found.types.push(declared.id) }
      if declared.is_guess { function.doubts.push(:parameter) }
    }

    @read_until(",")
    _ = @eat(",")
  }

  @at += 1
  function.derivations.push(:function(found, @names.leave()))
}

fn Reader.read_parameter(edit self, specifiers: Specifiers) -> SourceType {
  var declarator = Declarator {}
  @read_declarator(edit declarator)
  if @is_name(@at) { declarator.doubts.push(doubt_about(@next())) }

  // A parameter needn't have a name, so this may be the end of its type.
  if declarator.name is some(at)
      and (@source.at(at) == "complex" or @macros.plain(@source.at(at), at) is not none) {
    declarator.doubts.push(doubt_about(@source.at(at)))
  }

  var declared = @type_of(specifiers, declarator)
  id = @scope.as_parameter(declared.id)
  if id != declared.id {
    declared = SourceType { ..declared, id, qualifiers: declared.qualifiers.of_pointer() }
  }

  @declare(specifiers, declarator, declared)
  declared
}

fn Reader.type_of(edit self, specifiers: Specifiers, declarator: Declarator) -> SourceType {
  var found = if declarator.doubts.has(:retyping) { @unknown } else { specifiers.named }
  found.id = @scope.underlying_type(found.id)
  doubts = specifiers.doubts + declarator.doubts
  has_function = declarator.derivations.any(derivation => derivation is :function(_, _))
  if source_types.make_guess(doubts, has_function) { found.is_guess = true }
  is_apart = doubts.any(doubt => doubt.sets_function_apart)
  for derivation in reverse declarator.derivations {
    found.id = match derivation {
      :pointer(level) => {
        found.qualifiers = found.qualifiers.of_pointer(level)
        @scope.layout.pointer_to(found.id)
      }
      :function(parameters, _) =>
        @scope.function_of(found.id, if is_apart { none } else { parameters })
      :array(count) if @scope.layout.is_complete(found.id) => @scope.layout.array_of(
        found.id, count,
      ) catch _ {
        @unknown.id
      }
      :array(_) => @unknown.id
    }
  }

  found
}

fn Reader.declare(edit self, specifiers: Specifiers, declarator: Declarator, declared: SourceType) {
  at = declarator.name else return
  name = copy @source.at(at)
  var variable = names.Variable { declared }
  if declarator.mark is some(record) {
    variable.pointee =
      @marked_pointee(at, record, if specifiers.is_typedef { @unknown } else { declared })
    variable.cast = cast_for(specifiers, declarator)
  } else if @scope.layout.pointee(declared.id) is some(record) and @is_record(record) {
    // Whatever words are beside it, as in `API struct conn *c`, it's taken to point to that record.
    variable.declared.is_guess = false
    qualifiers = variable.declared.qualifiers.of_pointee()
    variable.pointee = Pointee { record, qualifiers, is_marked: false, declared_at: at }
  }

  if @is_repeated(name, specifiers, variable) { return }

  // As in a list, an index has its variables in the order that they were declared.
  _ = @ids.of_text(name)
  meaning: names.Meaning = if specifiers.is_typedef {
    :type_name(declared)
  } else {
    :variable(variable)
  }

  @add_name(name, meaning, at)
}

// Whether a declaration outside any function only says less about a name than is known.
fn Reader.is_repeated(self, name: Str, specifiers: Specifiers, new: names.Variable) -> Bool {
  if @names.is_in_block() { return false }
  match @meaning(name) {
    some(:type_name(known)) => specifiers.is_typedef
      and not @scope.layout.types[known.id].is_bool()  // The source's own is likely to be an enum.
      and (@is_record(known.id) or not new.declared.is_guess)
      and not @scope.spare_names.has(name)
      and specifiers.named.id == @unknown.id
    some(:variable(known)) => known.declared.id == new.declared.id
      and known.pointee?.is_marked == true
      and new.pointee?.is_marked != true
    else => false
  }
}

fn Reader.is_record(self, id: TypeId) -> Bool { @scope.layout.types[id].shape is :record(_) }

fn Reader.marked_pointee(self, at: Size, record_name: Str, declared: SourceType) -> Pointee {
  some(:type_name(named)) =
    @meaning(record_name) else fail @source.error(at, "\"{record_name}\" isn't a known record")
  if not @is_record(named.id) or not @scope.layout.types[named.id].has_name {
    fail @source.error(at, "\"{record_name}\" isn't a known record")
  }

  held = @scope.layout.types[declared.id]
  if held.shape is not :scalar(:pointer | :integer | :unknown)
      or held.size != @scope.layout.target.pointer_size {
    fail @source.error(
      at,
      "{@source.at(at)} can't be a base, since it isn't a pointer or a pointer-wide integer",
    )
  }

  Pointee { record: named.id, qualifiers: qualifiers.plain(), is_marked: true, declared_at: at }
}

// Returns a cast to a variable's type, unless that would need more than its words and stars.
fn cast_for(specifiers: Specifiers, declarator: Declarator) -> Cast? {
  if not specifiers.is_repeatable or not declarator.is_repeatable { return none }
  var stars = ""
  for at, derivation in reverse declarator.derivations {
    :pointer(level) = derivation else return none
    if stars.is_empty() { stars.add(" ") }
    stars.add("*")
    if at > 0 and level.is_const { stars.add("const ") }
    if at > 0 and level.is_volatile { stars.add("volatile ") }
  }

  Cast { text: "({specifiers.words.join(" ")}{stars})", type_name: specifiers.type_name }
}
