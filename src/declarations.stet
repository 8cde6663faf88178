// Reads C's declarations of structs, unions, enums and typedefs.
import scan { Scanner }
import ./attributes { Attributes }
import ./c_words
import ./declarators { Declarator }
import ./directives
import ./expressions
import ./integers { Constant }
import ./layout { Definition, Field, TypeId }
import ./qualifiers { Level }
import ./scope { Qualified, Scope }
import ./tokens

pub fn parse(text: Str, target: layout.Target = :x86_64) -> Scope fails scan.ParseError {
  joined = directives.join_lines(text)
  var scope = Scope.new(target), input = tokens.scanner(joined)
  while input.skip_to_token() is not none {
    read_declaration(edit scope, edit input) catch TooDeep(_) {
      fail input.error("this is nested too deeply")
    }
  }

  scope
}

fn read_declaration(edit scope: Scope, edit input: Scanner) {
  if input.eat_token(";") { return }
  if input.eat_token("#") { return directives.read(edit scope, edit input) }
  var leading = Attributes {}
  attributes.read(edit scope, edit input, edit leading)
  level = declarators.read_qualifiers(edit input)
  if tokens.eat_keyword(edit input, "typedef") {
    return read_typedef(edit scope, edit input, leading, level)
  }

  if c_words.starts_variable_or_function(tokens.peek_name(input)) {
    return skip_declaration(edit scope, edit input)
  }

  is_definition = starts_definition(input)
  if is_definition and leading != Attributes {} {
    fail input.error("put the attribute after the record's braces")
  }

  _ = read_type(edit scope, edit input)

  // A name after a record's braces may be a macro such as PACKED, so it isn't safe to skip.
  if is_definition { return input.expect_token(";") }
  skip_declaration(edit scope, edit input)
}

// Whether a struct, a union or an enum with braces comes next.
pub fn starts_definition(input: Scanner) -> Bool {
  var ahead = input
  if not c_words.is_tag_keyword(ahead.eat_word(tokens.word_bytes)) { return false }
  while tokens.eat_keyword(edit ahead, "__attribute__") {
    ahead.expect_token("(")
    _ = tokens.skip_past(edit ahead, '(', ')')
  }

  _ = tokens.eat_name(edit ahead)
  ahead.skip_to_token() == '{'
}

// Reads a record or an enum that's defined as a variable's type, and that variable's name.
fn read_variable_type(edit scope: Scope, edit input: Scanner) {
  _ = read_type(edit scope, edit input)
  at = tokens.next_offset(edit input)
  while input.eat_token("*") { declarators.skip_qualifiers(edit input) }

  // If two names follow, the first may be a macro such as PACKED.
  _ = tokens.eat_name(edit input)
  if input.skip_to_token() is not some(';' | ',' | '=' | '[')
      and tokens.peek_name(input) != "__attribute__" {
    fail input.error_at(at, "expected a variable's name")
  }
}

// Skips a variable or a function. A directive in one, or a record that's its type, still counts.
fn skip_declaration(edit scope: Scope, edit input: Scanner) {
  var depth = 0, previous = Char(' '), is_body = false, has_value = false
  while depth > 0 or not input.eat_token(";") {
    if depth == 0 and starts_definition(input) {
      read_variable_type(edit scope, edit input)
      continue
    }

    at = tokens.next_offset(edit input)
    char = input.next() else fail input.error("expected ;")
    match char {
      '#' => {
        directives.read(edit scope, edit input)
        continue
      }
      '"' | '\'' => tokens.skip_quoted(edit input, char)
      '=' => has_value = true
      '{' if depth == 0 and not has_value => {
        // Other braces may hold a record, as in `struct PACKED s {` or `extern "C" {`.
        if previous is not ')' | ']' { fail input.error_at(at, "expected ;") }
        is_body = true
        depth = 1
      }
      '(' | '{' => depth += 1
      ')' | '}' => {
        depth -= 1
        if depth == 0 and is_body { return }
      }
      else => if char is 'a'..='z' | 'A'..='Z' | '_' { input.skip_while(tokens.word_bytes) }
    }

    previous = char
  }
}

fn read_typedef(edit scope: Scope, edit input: Scanner, leading: Attributes, level: Level) {
  first_skipped = scope.skipped.size
  var shared_attributes = copy leading
  attributes.read(edit scope, edit input, edit shared_attributes)
  base = read_type(edit scope, edit input, level)
  attributes.read(edit scope, edit input, edit shared_attributes)
  loop {
    declarator = declarators.read(edit scope, edit input, base)
    name = declarator.name else fail input.error("expected a name")
    scope.take_name(name)
    scope.typedef_qualifiers[name] = declarator.qualifiers
    var found = copy shared_attributes
    attributes.read(edit scope, edit input, edit found)
    if found == Attributes {} {
      scope.layout.name_if_unnamed(declarator.type_id, name)
      scope.type_names[name] = declarator.type_id
    } else {
      id = scope.add_unsupported(name, "its attributes aren't supported")
      scope.type_names[name] = id
      if found.unsupported is none {
        scope.underlying_types[id] = scope.underlying_type(declarator.type_id)
      }
    }

    if not input.eat_token(",") { break }
  }

  directives.follow_skipped(edit scope, input, first_skipped)
  input.expect_token(";")
}

pub fn starts_type(scope: Scope, input: Scanner) -> Bool {
  var ahead = input
  declarators.skip_qualifiers(edit ahead)
  word = tokens.peek_name(ahead)
  c_words.is_tag_keyword(word) or c_words.is_arithmetic_word(word) or scope.type_names.has(word)
}

// Reads a type up to its declarator, such as `const unsigned long` or `struct item { … }`.
// `earlier` has any of its qualifiers that have already been read.
pub fn read_type(edit scope: Scope, edit input: Scanner, earlier: Level = Level {}) -> Qualified {
  max_depth tokens.max_nesting

  var level = earlier.plus(declarators.read_qualifiers(edit input))
  at = tokens.next_offset(edit input)
  word = tokens.eat_name(edit input) else fail input.error("expected a type")
  named = match word {
    "struct" | "union" => Qualified { id: read_record(edit scope, edit input, word) }
    "enum" => Qualified { id: read_enum(edit scope, edit input) }
    else => {
      name = read_arithmetic(edit input, word, edit level)
      scope.named_type(name) else fail input.error_at(at, "{name} isn't a known type")
    }
  }

  level = level.plus(declarators.read_qualifiers(edit input))
  Qualified { id: named.id, qualifiers: named.qualifiers.plus(level) }
}

// Reads the rest of a type's name, if it can have several words.
fn read_arithmetic(edit input: Scanner, first: Str, edit level: Level) -> Text {
  if not c_words.continues_type([], first) { return first }
  var words: List<Text> = [first]
  loop {
    level = level.plus(declarators.read_qualifiers(edit input))
    if not c_words.continues_type(words, tokens.peek_name(input)) { break }
    words.push(input.eat_word(tokens.word_bytes))
  }

  c_words.arithmetic_name(words)
}

fn read_record(edit scope: Scope, edit input: Scanner, keyword: Str) -> TypeId {
  var found = Attributes {}
  attributes.read(edit scope, edit input, edit found)
  at = tokens.next_offset(edit input)
  tag = tokens.eat_name(edit input)
  id = if tag is some(name) {
    scope.tagged("{keyword} {name}")
  } else {
    scope.layout.add_incomplete("unnamed {keyword}", has_name: false)
  }

  if not input.eat_token("\{") {
    return if tag is none { fail input.error("expected a name or \{") } else { id }
  }

  first_skipped = scope.skipped.size
  fields = read_fields(edit scope, edit input)
  directives.refuse_skipped(scope, input, first_skipped)
  attributes.read(edit scope, edit input, edit found)
  placement = found.for_record(input)
  definition = Definition { is_union: keyword == "union", fields, placement, pack: scope.pack }
  name = scope.layout.types[id].name
  if scope.layout.is_complete(id) { fail input.error_at(at, "{name} is defined twice") }
  scope.layout.define_record(id, definition) catch _ {
    fail input.error_at(at, "{name} is too large")
  }

  // A path through a name that's used twice could mean either member.
  var seen = Set<Text>()
  if repeated_member(scope.layout, id, edit seen) is some(member) {
    fail input.error_at(at, "{name} has two members named {member}")
  }

  id
}

fn read_fields(edit scope: Scope, edit input: Scanner) -> List<Field> {
  var fields = List<Field>()
  while not input.eat_token("}") {
    if input.eat_token(";") { continue }
    var shared_attributes = Attributes {}
    var level = declarators.read_qualifiers(edit input)
    attributes.read(edit scope, edit input, edit shared_attributes)
    level = level.plus(declarators.read_qualifiers(edit input))
    is_record = tokens.peek_name(input) is "struct" | "union"
    base = read_type(edit scope, edit input, level)

    // GCC ignores the attributes before an anonymous member.
    if is_record and not scope.layout.types[base.id].has_name and input.eat_token(";") {
      fields.push(Field { name: none, type_id: base.id, qualifiers: base.qualifiers })
      continue
    }

    attributes.read(edit scope, edit input, edit shared_attributes)
    loop {
      fields.push(read_field(edit scope, edit input, base, shared_attributes))
      if not input.eat_token(",") { break }
    }

    input.expect_token(";")
  }

  fields
}

fn read_field(
  edit scope: Scope,
  edit input: Scanner,
  base: Qualified,
  shared_attributes: Attributes,
) -> Field {
  declarator = declarators.read(edit scope, edit input, base)
  var bits: Size? = none
  if input.eat_token(":") { bits = read_bit_count(edit scope, edit input, declarator) }
  if declarator.name is none and bits is none { fail input.error("expected a member's name") }
  declarators.require_complete(scope, input, declarator.type_id, declarator.at)
  var found = copy shared_attributes
  attributes.read(edit scope, edit input, edit found)
  if bits is not none and found.last_alignment is not none { found.unsupported = "aligned" }
  Field {
    name: declarator.name,
    type_id: declarator.type_id,
    placement: found.for_member(input),
    bits,
    qualifiers: declarator.qualifiers,
  }
}

fn read_bit_count(edit scope: Scope, edit input: Scanner, declarator: Declarator) -> Size {
  bits = expressions.read_constant(edit scope, edit input)
  declarators.require_complete(scope, input, declarator.type_id, declarator.at)
  unit = scope.layout.types[declarator.type_id]
  fewest = Int(declarator.name is not none)
  if unit.shape is not :scalar(:integer | :unknown) or not fewest <= bits <= 8 * unit.size {
    fail input.error_at(declarator.at, "{unit.name} can't be a field of {bits} bits")
  }

  bits
}

// An anonymous member's own members count as its owner's.
fn repeated_member(table: layout.Layout, id: TypeId, edit seen: Set<Text>) -> Text? {
  :record(record) = table.types[id].shape else return none
  for member_id in record.members {
    member = table.members[member_id]
    if member.name is some(name) {
      if seen.has(name) { return name }
      seen.add(name)
    } else if repeated_member(table, member.type_id, edit seen) is some(name) {
      return name
    }
  }

  none
}

fn read_enum(edit scope: Scope, edit input: Scanner) -> TypeId {
  var found = Attributes {}
  attributes.read(edit scope, edit input, edit found)
  at = tokens.next_offset(edit input)
  name: Text = if tokens.eat_name(edit input) is some(tag) { "enum {tag}" } else { "enum" }
  if not input.eat_token("\{") {
    return scope.tags.get(name) else fail input.error_at(at, "{name} isn't a known type")
  }

  // Headers have many enums that no record uses, so a hard one is only refused where it's used.
  body = input
  var problem: Text? = none, values = Map<Text, i128>()
  read_enumerators(edit scope, edit input, edit values) catch scan.ParseError(e) {
    problem = "on line {e.line}, {e.message}"
    input = body
    directives.skip_past(edit scope, edit input, '{', '}')
  }

  attributes.read(edit scope, edit input, edit found)
  if found != Attributes {} { problem = "its attributes aren't supported" }
  id = if problem is some(reason) {
    scope.add_unsupported(name, reason)
  } else {
    scope.layout.add_scalar(name, :integer, 4)
  }

  if values.all((_, value) => value >= 0) { scope.unsigned_types.add(id) }

  // After the braces, a constant that's too large for an int has the enum's own type.
  for constant, value in values {
    if i32.of(value) is not none { continue }
    if problem is none {
      scope.constants[constant] = Constant { value, type_of: :uint32 }
    } else {
      _ = scope.constants.swap_remove(constant)
    }
  }

  scope.tags[name] = id
  id
}

fn read_enumerators(edit scope: Scope, edit input: Scanner, edit values: Map<Text, i128>) {
  var next = integers.exactly(0, :int32), needs_signed = false, needs_unsigned = false
  while not input.eat_token("}") {
    constant = tokens.eat_name(edit input) else fail input.error("expected a name")
    scope.take_name(constant)
    given = if input.eat_token("=") {
      expressions.read_number(edit scope, edit input)
    } else {
      next else fail input.error("its values overflow")
    }

    if input.skip_to_token() != '}' { input.expect_token(",") }
    needs_signed = needs_signed or u32.of(given.value) is none
    needs_unsigned = needs_unsigned or i32.of(given.value) is none
    if needs_signed and needs_unsigned { fail input.error("its values don't fit in 32 bits") }
    number = integers.exactly(given.value, :int32) else given
    scope.constants[constant] = number
    values[constant] = number.value
    next = integers.exactly(number.value + 1, number.type_of)
  }
}
