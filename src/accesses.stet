// Reads a list of accesses, which has one on each line:
//
//   struct scene *s;             declares a base, and what it points to
//   *(int *)(s + 40*i + 12)      an access with a type
//   s + 40*i + 12 : 4            an access with a width in bytes
//   s + 40*i + 12                an address alone
import scan { Scanner }
import ./declarations
import ./declarators
import ./expressions
import ./layout { TypeId }
import ./linear { Linear }
import ./scope { Scope }
import ./spare_names
import ./tokens
import ./variables { Variables }

pub type Width = Int where 1 <= it <= layout.max_size

// A base that's declared again is a different base.
pub data Base { variable: Size, pointee: TypeId, introduced: Introduction }

// A base is declared on a line of a list or at a token of a source, or else it's loaded.
pub type Introduction = on_line(Int) | at_token(Size) | by_load

pub data Access {
  line: Int,
  text: Str,
  base: Base,
  offset: Linear,  // In bytes from the base
  width: Width? = none,
  cast: TypeId? = none,  // The type that's loaded or stored, if the access gives one

  // In a list, these are the ones that an index converts, since a variable keeps its id when it's
  // given another type. In a source they're all of them, with their own accesses replaced.
  variables: Variables = Map(),
}

pub fn Access.base_text(self, scope: Scope) -> Str {
  scope.variable(@base.variable, @variables).text
}

pub fn Access.index_text(self, scope: Scope, index: Linear) -> Text {
  scope.sum_text(index, @variables)
}

pub fn Access.strides_text(self, scope: Scope) -> Text {
  scope.sum_text(Linear { terms: @offset.terms }, @variables, is_index: false)
}

pub fn parse(edit scope: Scope, text: Str) -> List<Access> fails scan.ParseError {
  from text

  spare_names.give_up_indexes(edit scope, text)
  var found = List<Access>(), bases = Map<Size, Base>()
  for index, line_text in text.lines() {
    line = index + 1
    var input = tokens.scanner(line_text)
    {
      while declarations.starts_type(scope, input) {
        read_declaration(edit scope, edit input, line, edit bases)
      }

      if input.skip_to_token() is not none {
        found.push(read_access(edit scope, edit input, line, bases))
      }
    } catch e {
      error = match e {
        scan.ParseError(inner) => inner
        TooDeep(_) => input.error("this is nested too deeply")
      }

      fail scan.ParseError { ..error, line }
    }
  }

  found
}

// A pointer becomes a base. Other variables can be declared too, but needn't be.
fn read_declaration(
  edit scope: Scope,
  edit input: Scanner,
  line: Int,
  edit bases: Map<Size, Base>,
) {
  base_type = declarations.read_type(edit scope, edit input)
  loop {
    declarator = declarators.read(edit scope, edit input, base_type)
    name = declarator.name else fail input.error("expected a name")
    variable = scope.variable_id(name)
    scope.variable_types[variable] = declarator.type_id
    scope.take_name(name)
    _ = scope.constants.swap_remove(name)
    _ = scope.scaled_bases.swap_remove(name)
    if scope.layout.pointee(declarator.type_id) is some(pointee) {
      if not scope.layout.is_void(pointee) {
        declarators.require_complete(scope, input, pointee, declarator.at)
        if scope.layout.types[pointee].size != 1 { scope.scaled_bases.add(name) }
      }

      bases[variable] = Base { variable, pointee, introduced: :on_line(line) }
    } else {
      _ = bases.swap_remove(variable)
    }

    if not input.eat_token(",") { break }
  }

  input.expect_token(";")
}

fn read_access(
  edit scope: Scope,
  edit input: Scanner,
  line: Int,
  bases: Map<Size, Base>,
) -> Access {
  from input

  start = input.offset()
  var offset = Linear {}, width: Width? = none, cast: TypeId? = none
  var context = expressions.Context { is_address: true }
  if input.eat("*") {
    address = expressions.read_operand(edit scope, edit input, edit context)
    id = address.pointee else fail input.error_at(start, "expected a cast, as in *(int *)(p + 4)")
    declarators.require_complete(scope, input, id, start)
    offset = address.sum
    width = checked_width(input, start, scope.layout.types[id].size)
    cast = id
  } else {
    offset = expressions.read_sum(edit scope, edit input, edit context).sum
    if input.eat_token(":") {
      at = tokens.next_offset(edit input)
      bytes = expressions.read_constant(edit scope, edit input)
      width = checked_width(input, at, bytes)
    }
  }

  input.expect_end()
  base = take_base(edit offset, bases, context.converted)
    else fail input.error_at(start, "expected one declared pointer, plus or minus an offset")

  if not is_in_range(offset) {
    fail input.error_at(start, "this offset is larger than any record")
  }

  _ = context.converted.swap_remove(base.variable)
  variables = take context.converted
  Access { line, text: input.text.trim(), base, offset, width, cast, variables }
}

fn checked_width(input: Scanner, at: Size, bytes: Int) -> Width {
  Width.of(bytes) else fail input.error_at(at, "an access can't be {bytes} bytes wide")
}

// This keeps the search's arithmetic far from overflow.
pub fn is_in_range(offset: Linear) -> Bool {
  var total = i128(offset.constant).abs()
  for term in offset.terms { total += i128(term.factor).abs() }
  total <= layout.max_size
}

// Removes the base from an address, if the address has just one, and adds it just once. Any other
// pointer has to have a cast to an integer, which makes it an index.
fn take_base(edit address: Linear, bases: Map<Size, Base>, casts: Variables) -> Base? {
  claim if result is some(base) {
    any variable, each in bases {
      each == base and every values: [Int] {
        (old address).value(values) == address.value(values) + (values.get(variable) else 0)
      }
    }
  }

  at = try (only_term(address, term => bases.has(term.variable) and not casts.has(term.variable))
    else only_term(address, term => bases.has(term.variable) and term.factor == 1))
  term = address.terms.remove(at)
  if term.factor != 1
      or address.terms.any(other => bases.has(other.variable) and not casts.has(other.variable)) {
    return none
  }

  bases.get(term.variable)
}

fn only_term(sum: Linear, is_wanted: fn(linear.Term) -> Bool) -> Size? {
  if sum.terms.count(is_wanted) == 1 { sum.terms.find_where(is_wanted) } else { none }
}
