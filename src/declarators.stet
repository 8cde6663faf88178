// Reads the part of a C declaration that follows its type, such as `*rows[4]`.
import scan { Scanner }
import ./declarations
import ./directives
import ./expressions
import ./layout { TypeId }
import ./qualifiers { Level, Qualifiers }
import ./scope { Parameters, Qualified, Scope }
import ./tokens

// A cast's declarator has no name. `at` is where it starts in the input.
pub data Declarator { name: Text?, type_id: TypeId, qualifiers: Qualifiers, at: Size }

type Derivation = pointer(Level) | array(count: Int?) | function(Parameters?)

pub fn read(edit scope: Scope, edit input: Scanner, base: Qualified) -> Declarator {
  at = tokens.next_offset(edit input)
  var derivations = List<Derivation>(), type_id = base.id, found = copy base.qualifiers
  name = read_derivations(edit scope, edit input, edit derivations)
  if derivations.size > tokens.max_nesting { fail input.error_at(at, "this is nested too deeply") }
  for derivation in reverse derivations {
    type_id = match derivation {
      :pointer(level) => {
        found = found.of_pointer(level)
        scope.layout.pointer_to(type_id)
      }
      :function(parameters) => scope.function_of(type_id, parameters)
      :array(count) => {
        require_complete(scope, input, type_id, at)
        scope.layout.array_of(type_id, count) catch _ {
          fail input.error_at(at, "this array is too large")
        }
      }
    }
  }

  Declarator { name, type_id, qualifiers: found, at }
}

pub fn require_complete(scope: Scope, input: Scanner, id: TypeId, at: Size) {
  if scope.layout.is_complete(id) { return }
  reason: Text = if scope.unsupported.get(id) is some(text) { ": {text}" } else { "" }
  fail input.error_at(at, "the layout of {scope.layout.types[id].name} isn't known{reason}")
}

// Lists what the name is, from the name outward. `*rows[4]` is an array of pointers.
fn read_derivations(edit scope: Scope, edit input: Scanner, edit found: List<Derivation>) -> Text? {
  max_depth tokens.max_nesting

  var pointers = List<Derivation>()
  while input.eat_token("*") { pointers.push(:pointer(read_qualifiers(edit input))) }
  pointers.reverse()

  var name: Text? = none
  if input.eat_token("(") {
    name = read_derivations(edit scope, edit input, edit found)
    input.expect_token(")")
  } else {
    name = tokens.eat_name(edit input)
  }

  loop {
    if input.eat_token("[") {
      found.push(:array(read_count(edit scope, edit input)))
    } else if input.eat_token("(") {
      // Parameters don't change a layout, so those that can't be read are only skipped.
      var inside = copy input
      directives.skip_past(edit scope, edit input, '(', ')')
      found.push(:function(read_parameters(edit scope, edit inside) catch scan.ParseError(_) {
        none
      }))
    } else {
      break
    }
  }

  found.append(pointers)
  name
}

// Reads a function's parameters, after the opening parenthesis. () is taken for (void).
fn read_parameters(edit scope: Scope, edit input: Scanner) -> Parameters? {
  var found = Parameters {}
  while not input.eat_token(")") {
    if input.eat_token("...") {
      found.is_variadic = true
      continue
    }

    skip_qualifiers(edit input)
    if not declarations.starts_type(scope, input) or declarations.starts_definition(input) {
      return none
    }

    base = declarations.read_type(edit scope, edit input)
    id = read(edit scope, edit input, base).type_id
    if not scope.layout.is_void(id) { found.types.push(scope.as_parameter(id)) }
    if input.skip_to_token() != ')' and not input.eat_token(",") { return none }
  }

  found
}

// Both [] and the older [0] are flexible arrays, which have no count.
fn read_count(edit scope: Scope, edit input: Scanner) -> Int? {
  if input.eat_token("]") { return none }
  at = tokens.next_offset(edit input)
  count = expressions.read_constant(edit scope, edit input)
  if count < 0 {
    fail input.error_at(at, "an array can't have {count} elements")
  }

  input.expect_token("]")
  if count == 0 { none } else { count }
}

// Reads the words that don't change a layout.
pub fn read_qualifiers(edit input: Scanner) -> Level {
  var found = Level {}
  while qualifiers.level_of(tokens.peek_name(input)) is some(level) {
    found = found.plus(level)
    _ = tokens.eat_name(edit input)
  }

  found
}

pub fn skip_qualifiers(edit input: Scanner) { _ = read_qualifiers(edit input) }
