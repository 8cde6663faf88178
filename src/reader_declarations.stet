// Reads a source's declarations. Unlike those of the records, they can have words that aren't
// known.
part of reader

// What comes before a declarator. `words` spell the type, without `static` and the like.
data Specifiers {
  named: SourceType? = none,
  type_name: Text? = none,  // The typedef or the tag, if there is one
  words: List<Text> = [],
  is_typedef: Bool = false,
  is_plain: Bool = true,         // It has no body, and no word that isn't understood.
  extra_words: List<Text> = [],  // Those beside the type that aren't understood
  follows_macro: Bool = false,
}

type Derivation = pointer(Level) | array(count: Int?) | function(Parameters, List<Entry>)

// The derivations go from the name outward.
data Declarator {
  name: Size? = none,
  mark: Text? = none,
  derivations: List<Derivation> = [],
  is_plain: Bool = true,
  is_changed: Bool = false,      // An attribute makes it some other type.
  extra_words: List<Text> = [],  // Those that aren't understood, and may be part of the type
}

fn is_storage(word: Str) -> Bool {
  word is "typedef" | "static" | "extern" | "register" | "auto" | "inline" | "__inline"
    | "__inline__" | "_Noreturn" | "_Thread_local" | "__thread"
}

fn is_attribute(word: Str) -> Bool {
  word is "__attribute__" | "__attribute" | "__declspec" | "_Alignas" | "asm" | "__asm" | "__asm__"
}

fn is_type_keyword(word: Str) -> Bool {
  word is "struct" | "union" | "enum" | "void" | "float" | "_Bool" | "typeof" | "__typeof"
      | "__typeof__" | "_Atomic" | "_Complex" | "__attribute__"
    or declarations.is_arithmetic_word(word)
    or qualifiers.level_of(word) is not none
}

fn is_convention(word: Str) -> Bool {
  word.trim_chars("_") is "cdecl" | "stdcall" | "fastcall" | "thiscall" | "vectorcall" | "pascal"
    | "usercall" | "userpurge" | "ms_abi" | "sysv_abi" | "regparm" | "sseregparm"
}

fn looks_like_macro(word: Str) -> Bool { word.starts_with("__") or word == word.upper_ascii() }

fn Reader.is_name(self, at: Size) -> Bool {
  @source.kind(at) is :word and not is_keyword(@source.at(at))
}

fn Reader.is_type_name(self, word: Str) -> Bool { @meaning(word) is some(:type_name(_)) }

fn Reader.starts_declaration(self) -> Bool {
  word = @next()
  if not @is_name(@at) { return false }
  if is_storage(word) or is_type_keyword(word) or word is "__declspec" | "_Alignas" { return true }
  if @meaning(word) is some(:variable(_) | :constant(_)) and not @starts_definition(@at + 1) {
    return false
  }

  // As a statement, `a * b` would do nothing.
  var at = @at + 1
  while @source.at(at) == "*" { at += 1 }
  if @is_name(at) { return true }
  if @source.at(at) != "(" { return false }
  @is_type_name(word) or @starts_definition(@at + 1) or @is_pointer_declarator(at)
}

// Whether a function that has no type is defined with the parameters that open here.
fn Reader.starts_definition(self, open: Size) -> Bool {
  not @names.is_in_block()
    and @source.at(open) == "("
    and (@source.at(@source.after(open)) == "\{" or @has_old_parameters(open))
}

// Whether these brackets are like those of `(*f)(int)` or `(__cdecl *rows)[4]`.
fn Reader.is_pointer_declarator(self, open: Size) -> Bool {
  var at = open + 1
  if @source.at(at).starts_with("__") and not @is_type_name(@source.at(at)) { at += 1 }
  if @source.at(at) != "*" { return false }
  while @source.at(at) == "*" { at += 1 }
  @source.at(at) != "(" and @source.at(@source.after(open)) is "(" | "["
}

// Whether these brackets are like those of `f(a, b) int a, b; {`.
fn Reader.has_old_parameters(self, open: Size) -> Bool {
  var at = open + 1, count = 0
  while @is_name(at) and @source.at(at + 1) is "," | ")" {
    (at, count) = (at + 2, count + 1)
    if @source.at(at - 1) == ")" { break }
  }

  if at != @source.after(open) or not @is_name(at) { return false }
  while count > 0 and @source.at(at) is not "" | "\{" | ")" | "]" | "}" {
    if @source.at(at) == ";" {
      if @source.at(at + 1) == "\{" { return true }
      count -= 1
    }

    at = @source.after(at)
  }

  false
}

// Returns true if it was a function with a body. Otherwise the semicolon is left.
fn Reader.read_declaration(edit self) -> Bool {
  // As in `ALIGNED(4) typedef int T;`, a macro may have been read as a statement of its own.
  follows_macro = @at > 0 and @source.at(@at - 1) == ")"
  specifiers = Specifiers { ..@read_specifiers(), follows_macro }
  loop {
    var declarator = Declarator {}
    @read_declarator(edit declarator)
    is_old_style = @source.at(@at - 1) == ")" and @has_old_parameters(@source.partner(@at - 1))
    while not is_old_style and @is_name(@at) and looks_like_macro(@next()) {
      declarator.extra_words.push(@next())
      @at += 1
      if @next() == "(" { @at = @source.after(@at) }
    }

    declared = @type_of(specifiers, declarator)
    @declare(specifiers, declarator, declared)
    if declarator.derivations.first() is some(:function(_, parameters))
        and (is_old_style or @next() == "\{") {
      @read_function(parameters)
      return true
    }

    if @eat("=") and not @is_at_end() {
      value = @read_some()
      @note_converted(value, declared.id)
    }

    if not @eat(",") { return false }
  }
}

fn Reader.read_function(edit self, parameters: [Entry]) {
  if @depth == 0 { @end_body() }
  @depth += 1
  @names.enter()
  for entry in parameters { @names.declare(entry) }
  while @next() != "\{" and not @is_at_end() { @read_parameter_list() }

  if not @is_at_end() { @read_block() }
  _ = @names.leave()
  @depth -= 1
  if @depth == 0 { @end_body() }
}

// Reads an old-style declaration of parameters, such as `char *a, *b;`.
fn Reader.read_parameter_list(edit self) {
  specifiers = @read_specifiers()
  loop {
    _ = @read_parameter(specifiers)
    if not @eat(",") { break }
  }

  @read_until(";")
  _ = @eat(";")
}

fn Reader.read_specifiers(edit self) -> Specifiers {
  var found = Specifiers {}, level = Level {}, arithmetic = List<Text>(), is_changed = false
  var may_change_width = false
  while @is_name(@at) {
    word = copy @next()
    has_type = found.named is not none or not arithmetic.is_empty()
    if is_storage(word) {
      found.is_typedef = found.is_typedef or word == "typedef"
      @at += 1
      continue
    }

    if is_attribute(word) or word is "_Atomic" | "_Complex" {
      is_changed = @read_attribute(edit found.extra_words) or is_changed
      found.is_plain = false
      continue
    }

    if word is "struct" | "union" | "enum" {
      @read_tagged(edit found)
      continue
    }

    if word is "typeof" | "__typeof" | "__typeof__" and @source.at(@at + 1) == "(" {
      @at += 1
      named = if @is_cast(@at) {
        @read_type_name()
      } else {
        @read_primary().place?.declared else @unknown
      }

      (found.named, found.is_plain) = (named, false)
      continue
    }

    if qualifiers.level_of(word) is some(added) {
      level = level.plus(added)
    } else if found.named is none and declarations.continues_type(arithmetic, word) {
      arithmetic.push(word)
    } else if not has_type
        and @meaning(word) is some(:type_name(named))
        and (found.is_plain
          or is_type_keyword(word)
          or @is_extra_word(has_type)
          or (@source.at(@at + 1) == "(" and @is_pointer_declarator(@at + 1))) {
      (found.named, found.type_name) = (named, word)
    } else if @is_macro_call(is_first: not has_type and found.is_plain) {
      (found.is_plain, may_change_width) = (false, true)
      found.extra_words.push(word)
      @at = @source.partner(@at + 1)
    } else if @is_extra_word(has_type) or (not has_type and found.is_plain and not @is_declared()) {
      found.is_plain = false
      found.extra_words.push(word)
      may_change_width = may_change_width or not word.starts_with("__") or word.starts_with("__int")
    } else {
      break
    }

    found.words.push(word)
    @at += 1
  }

  // In `unsigned INT64`, the word that isn't known is a macro.
  if not arithmetic.is_empty() and not may_change_width {
    found.named = @arithmetic_type(arithmetic)
  }

  // If no word is a type, one of those that aren't understood is.
  if found.named is none
      and arithmetic.is_empty()
      and found.extra_words.find_where(word => not is_convention(word)) is some(at) {
    _ = found.extra_words.remove(at)
  }

  named = if is_changed { @unknown } else { found.named else @unknown }
  if named.id != @unknown.id { found.extra_words.append(@unexpanded(found.words)) }
  found.named = SourceType { ..named, qualifiers: named.qualifiers.plus(level) }
  found
}

// Returns those of a type's words that were read as if they weren't macros, though that matters.
fn Reader.unexpanded(self, words: [Text]) -> List<Text> {
  is_alone = words.count(word => qualifiers.level_of(word) is none) == 1
  words.filter(
    word => @is_redefined(word)
      and not (is_alone and qualifiers.level_of(word) is none and @macro_meaning(word) is not none)
  )
}

// A source may define __int64 itself.
fn Reader.arithmetic_type(self, words: [Text]) -> SourceType? {
  name = declarations.arithmetic_name(words)
  if @meaning(name) is some(:type_name(named)) { named } else { none }
}

// Whether the next word is like __fastcall, and so comes before the declared name.
fn Reader.is_extra_word(self, has_type: Bool) -> Bool {
  following = @source.at(@at + 1)
  if following == "*" { return true }
  if not @is_name(@at + 1) or is_attribute(following) or @source.mark(@at) is not none {
    return false
  }

  is_before_macro = looks_like_macro(following) and @source.at(@at + 2) is ";" | "," | "=" | ")"
  not (has_type and is_before_macro and not looks_like_macro(@next()))
}

// Whether the next word is like the macro in `ALIGNED(4) int x` or `int ALIGNED(4) *p`. After a
// type, it could also be the function in `int f(void) NORETURN`.
fn Reader.is_macro_call(self, is_first: Bool) -> Bool {
  if @source.at(@at + 1) != "(" { return false }
  after = @source.after(@at + 1)
  if @source.at(after) == "*" { return true }
  (qualifiers.level_of(@source.at(after)) is not none or (is_first and @is_name(after)))
    and not @has_old_parameters(@at + 1)
}

// Whether the next word is a name that's declared with no type, as in `main() {`.
fn Reader.is_declared(self) -> Bool {
  following = @source.at(@at + 1)
  following is "=" | ";" or (following == "(" and not @is_pointer_declarator(@at + 1))
}

fn Reader.skip_attribute(edit self) {
  @at += 1
  if @next() == "(" { @at = @source.after(@at) }
}

// Returns whether it may make a type into another, and adds any calling convention to the words.
fn Reader.read_attribute(edit self, edit extra_words: List<Text>) -> Bool {
  start = @at
  @skip_attribute()
  for at in start..@at {
    if is_convention(@source.at(at)) { extra_words.push(@source.at(at)) }
    if @source.at(at).trim_chars("_") is "Atomic" | "Complex" | "mode" | "vector_size" {
      return true
    }
  }

  false
}

// Records only come from the first file, which the source may repeat outside its functions.
fn Reader.read_tagged(edit self, edit found: Specifiers) {
  keyword = copy @next()
  @at += 1
  while is_attribute(@next()) { @skip_attribute() }
  start = @at
  while @is_name(@at) and (@at == start or @source.at(@at + 1) == "\{") { @at += 1 }
  name = "{keyword} {@source.at(@at - 1)}"
  has_tag = @at > start
  if has_tag and @names.is_in_block() and @next() is "\{" | ";" {
    @add_name(name, :type_name(@unknown), start)
  }

  found.named = @unknown
  if has_tag and @meaning(name) is some(:type_name(named)) { found.named = named }
  found.type_name = name
  found.words.push(name)
  if @next() != "\{" { return }
  found.is_plain = false
  if keyword == "enum" { @read_enumerators() } else { @at = @source.after(@at) }
}

// One whose value isn't an int that can be worked out is taken for a variable.
fn Reader.read_enumerators(edit self) {
  @at += 1
  var next = integers.exactly(0, :int32)
  while not @is_at_end() {
    at = @at
    @at = @source.after(at)
    while is_attribute(@next()) { @skip_attribute() }
    if @eat("=") {
      next = if @read_constant() is some(given) {
        integers.exactly(given.value, :int32)
      } else {
        none
      }
    }

    meaning: names.Meaning = if next is some(number) {
      :constant(number)
    } else {
      :variable(names.Variable { declared: @unknown })
    }

    @add_name(copy @source.at(at), meaning, at)
    next = if next is some(number) { integers.exactly(number.value + 1, :int32) } else { none }
    @read_until(",")
    _ = @eat(",")
  }

  @at += 1
}

fn Reader.read_declarator(edit self, edit found: Declarator) {
  // In `(WINAPI *f)(int)`, only a calling convention can come before the star.
  is_called = @at > 0 and @source.at(@at - 1) == "(" and @source.at(@source.after(@at - 1)) == "("
  var pointers = List<Level>()
  loop {
    if @eat("*") {
      pointers.push(Level {})
    } else if qualifiers.level_of(@next()) is some(level) {
      if pointers.pop() is some(last) { pointers.push(last.plus(level)) }
      @at += 1
    } else if is_attribute(@next()) {
      found.is_changed = @read_attribute(edit found.extra_words) or found.is_changed
    } else if @is_name(@at)
        and (@is_extra_word(has_type: true) or @is_macro_call(is_first: false)) {
      found.is_plain = false
      if not (is_called and pointers.is_empty()) { found.extra_words.push(@next()) }
      @at += 1
      if @next() == "(" { @at = @source.after(@at) }
    } else {
      break
    }
  }

  if @is_name(@at) {
    (found.name, found.mark) = (@at, @source.mark(@at))
    @at += 1
  } else if @next() == "("
      and not is_type_keyword(@source.at(@at + 1))
      and @source.at(@at + 1) != ")" {
    @at += 1
    @read_declarator(edit found)
    @read_until("")
    @at += 1
  }

  @read_suffixes(edit found)
  for level in reverse pointers { found.derivations.push(:pointer(level)) }
}

fn Reader.read_suffixes(edit self, edit found: Declarator) {
  loop {
    if @eat("[") {
      count: Int? = if @read_constant() is some(number) and @is_at_end() and number.value > 0 {
        Int.of(number.value)
      } else {
        none
      }

      found.derivations.push(:array(count))
      @read_until("")
      @at += 1
    } else if @next() == "(" {
      @read_parameters(edit found)
    } else if @next() == "@" and @source.at(@at + 1) == "<" {
      // IDA gives a register, as in a1@<rdi>.
      while not @is_at_end() and not @eat(">") { @at = @source.after(@at) }
      found.mark = found.mark else @source.mark(@at - 1)
    } else if is_attribute(@next()) {
      found.is_changed = @read_attribute(edit found.extra_words) or found.is_changed
    } else {
      return
    }
  }
}

fn Reader.read_parameters(edit self, edit function: Declarator) {
  var found = Parameters {}
  @at += 1
  @names.enter()
  while not @is_at_end() {
    if @eat("...") {
      found.is_variadic = true
    } else {
      declared = @read_parameter(@read_specifiers())
      if not @scope.layout.is_void(declared.id) { found.types.push(declared.id) }
      if declared.is_guess { function.is_plain = false }
    }

    @read_until(",")
    _ = @eat(",")
  }

  @at += 1
  function.derivations.push(:function(found, @names.leave()))
}

fn Reader.read_parameter(edit self, specifiers: Specifiers) -> SourceType {
  var declarator = Declarator {}
  @read_declarator(edit declarator)
  if @is_name(@at) { declarator.extra_words.push(@next()) }

  // A parameter needn't have a name, so this may be the end of its type.
  if declarator.name is some(at)
      and (@source.at(at) == "complex" or @macros.plain(@source.at(at), at) is not none) {
    declarator.extra_words.push(@source.at(at))
  }

  var declared = @type_of(specifiers, declarator)
  id = @scope.as_parameter(declared.id)
  if id != declared.id {
    declared = SourceType { ..declared, id, qualifiers: declared.qualifiers.of_pointer() }
  }

  @declare(specifiers, declarator, declared)
  declared
}

fn Reader.type_of(edit self, specifiers: Specifiers, declarator: Declarator) -> SourceType {
  var found = if declarator.is_changed { @unknown } else { specifiers.named else @unknown }
  found.id = @scope.underlying_type(found.id)
  if specifiers.follows_macro { found.is_guess = true }
  has_function = declarator.derivations.any(derivation => derivation is :function(_, _))
  extra_words = specifiers.extra_words + declarator.extra_words
  for word in extra_words {
    is_harmless = word == "__restrict__" or (has_function and is_convention(word))
    if not is_harmless { found.is_guess = true }
  }

  is_plain = declarator.is_plain and extra_words.is_empty()
  for derivation in reverse declarator.derivations {
    found.id = match derivation {
      :pointer(level) => {
        found.qualifiers = found.qualifiers.of_pointer(level)
        @scope.layout.pointer_to(found.id)
      }
      // A word such as __fastcall makes it another type.
      :function(parameters, _) =>
        @scope.function_of(found.id, if is_plain { parameters } else { none })
      :array(count) if @scope.layout.is_complete(found.id) => @scope.layout.array_of(
        found.id, count,
      ) catch _ {
        @unknown.id
      }
      :array(_) => @unknown.id
    }
  }

  found
}

fn Reader.declare(edit self, specifiers: Specifiers, declarator: Declarator, declared: SourceType) {
  at = declarator.name else return
  name = copy @source.at(at)
  var variable = names.Variable { declared }
  if declarator.mark is some(record) {
    variable.pointee =
      @marked_pointee(at, record, if specifiers.is_typedef { @unknown } else { declared })
    variable.cast = cast_for(specifiers, declarator)
  } else if @scope.layout.pointee(declared.id) is some(record) and @is_record(record) {
    // Whatever words are beside it, as in `API struct conn *c`, it's taken to point to that record.
    variable.declared.is_guess = false
    qualifiers = variable.declared.qualifiers.of_pointee()
    variable.pointee = Pointee { record, qualifiers, is_marked: false, declared_at: at }
  }

  if @is_repeated(name, specifiers, variable) { return }

  // As in a list, an index has its variables in the order that they were declared.
  _ = @scope.variable_id(name)
  meaning: names.Meaning = if specifiers.is_typedef {
    :type_name(declared)
  } else {
    :variable(variable)
  }

  @add_name(name, meaning, at)
}

// Whether a declaration outside any function only says less about a name than is known.
fn Reader.is_repeated(self, name: Str, specifiers: Specifiers, new: names.Variable) -> Bool {
  if @names.is_in_block() { return false }
  match @meaning(name) {
    some(:type_name(known)) => specifiers.is_typedef
      and not @scope.layout.types[known.id].is_bool()  // The source's own is likely to be an enum.
      and (@is_record(known.id) or not new.declared.is_guess)
      and not @scope.spare_names.has(name)
      and specifiers.named?.id == @unknown.id
    some(:variable(known)) => known.declared.id == new.declared.id
      and known.pointee?.is_marked == true
      and new.pointee?.is_marked != true
    else => false
  }
}

fn Reader.is_record(self, id: TypeId) -> Bool { @scope.layout.types[id].shape is :record(_) }

fn Reader.marked_pointee(self, at: Size, record_name: Str, declared: SourceType) -> Pointee {
  some(:type_name(named)) =
    @meaning(record_name) else fail @source.error(at, "\"{record_name}\" isn't a known record")
  if not @is_record(named.id) or not @scope.layout.types[named.id].has_name {
    fail @source.error(at, "\"{record_name}\" isn't a known record")
  }

  held = @scope.layout.types[declared.id]
  if held.shape is not :scalar(:pointer | :integer | :unknown)
      or held.size != @scope.layout.target.pointer_size {
    fail @source.error(
      at,
      "{@source.at(at)} can't be a base, since it isn't a pointer or a pointer-wide integer",
    )
  }

  Pointee { record: named.id, qualifiers: qualifiers.plain(), is_marked: true, declared_at: at }
}

// Returns a cast to a variable's type, unless that would need more than its words and stars.
fn cast_for(specifiers: Specifiers, declarator: Declarator) -> Cast? {
  if not specifiers.is_plain or not declarator.is_plain { return none }
  var stars = ""
  for at, derivation in reverse declarator.derivations {
    :pointer(level) = derivation else return none
    if stars.is_empty() { stars.add(" ") }
    stars.add("*")
    if at > 0 and level.is_const { stars.add("const ") }
    if at > 0 and level.is_volatile { stars.add("volatile ") }
  }

  Cast { text: "({specifiers.words.join(" ")}{stars})", type_name: specifiers.type_name }
}
