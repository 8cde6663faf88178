// Reads a source's statements. What it doesn't understand is passed over, a token at a time.
part reader_arithmetic, reader_declarations, reader_expressions, reader_names
part reader_specifiers, reader_stores, reader_values

import scan
import ./c_words
import ./expressions
import ./integers { Constant, Operator }
import ./layout { TypeId }
import ./linear { Linear }
import ./macros { Macros }
import ./names { Cast, Entry, Names, Pointee }
import ./qualifiers { Level, Qualifiers }
import ./scope { Parameters, Scope }
import ./sites { Body, Form, Operand, Problem, Site }
import ./source { Source, Span }
import ./source_types { Doubt, SourceType, doubt_about }
import ./stores { Given, Store }
import ./value_types { ValueType }
import ./variable_ids { VariableIds }

type Reader {
  scope: Scope,
  source: read Source,
  unknown: SourceType,  // Stands for any type that isn't understood
  macros: Macros,
  ids: VariableIds,
  member_macros: List<Text>,      // The macros that have a member's or a record's name
  record_names: List<Text> = [],  // The records' names that the source has declared again
  names: Names = Names.new(),
  at: Size = 0,  // The position of the next token
  bodies: List<Body> = [],
  body: Body = Body {},
  depth: Int = 0,  // How many functions are open, and blocks in expressions
}

// Returns the scope too, since the source adds types to it.
pub fn read(take scope: Scope, source: Source) -> (Scope, VariableIds, List<Body>)
    fails scan.ParseError {
  var reader = Reader.new(scope, source)
  reader.read_statements()
  reader.end_body()
  (take reader.scope, take reader.ids, take reader.bodies)
}

fn Reader.new(take scope: Scope, source: Source) -> Reader {
  unknown = SourceType { id: scope.layout.add_incomplete("an unknown type") }
  found = macros.read(source)
  member_macros = path_words(scope.layout).filter(word => found.by_name.has(word)).keys()
  ids = VariableIds.new(scope)
  Reader { scope, source, unknown, macros: found, ids, member_macros }
}

fn Reader.end_body(edit self) {
  ended = replace(edit @body, Body {})
  if not ended.sites.is_empty() { @bodies.push(ended) }
}

fn Reader.next(self) -> Str { @source.at(@at) }

fn Reader.eat(edit self, token: Str) -> Bool {
  is_next = @next() == token
  if is_next { @at += 1 }
  is_next
}

// Whether the brackets that the reader is in, or else the source, end here.
fn Reader.is_at_end(self) -> Bool { @next() is "" | ")" | "]" | "}" }

fn Reader.read_statements(edit self) {
  while not @is_at_end() { @read_statement() }
}

fn Reader.read_block(edit self) {
  @at += 1
  @names.enter()
  @read_statements()
  _ = @names.leave()
  @at += 1
}

// A statement that ends with another is read by going around again, so `else if` doesn't nest.
fn Reader.read_statement(edit self) {
  var may_be_used = false  // Its value may be, by a return or by a macro that comes before it.
  while not @is_at_end() {
    match @next() {
      "\{" => return @read_block()
      "for" => return @read_for()
      "if" => {
        @read_condition()
        @read_statement()
        if not @eat("else") { return }
      }
      "while" | "switch" => @read_condition()
      "do" => {
        @at += 1
        @read_statement()
      }
      "else" | "__extension__" => @at += 1
      "return" => {
        @at += 1
        may_be_used = true
      }
      _ if c_words.is_asm(@next()) => {
        while @source.kind(@at) is :word { @at += 1 }
        if @next() == "(" { @read_targets() }
      }
      "case" => {
        @at += 1
        @read_until(":")
        _ = @eat(":")
      }
      _ if @source.kind(@at) is :word and @source.at(@at + 1) == ":" => @at += 2
      else => {
        if @read_simple_statement(may_be_used) { return }
        may_be_used = true
      }
    }
  }
}

// Returns false if it has no semicolon, as where a macro starts a loop.
fn Reader.read_simple_statement(edit self, may_be_used: Bool = false) -> Bool {
  if @eat(";") { return true }
  start = @at
  if @starts_declaration() and @read_declaration() { return true }
  if @at == start {
    first = @body.sites.size
    value = @read_expression()
    if not may_be_used and @drops_value() { @note_use(value, bytes: 0) }

    // With no semicolon it may be something else, such as the items of `(uint[]){ a++, b }`.
    if @next() != ";" {
      for edit site in @body.sites[first..] { site.store = none }
    }
  }

  if @at == start { @at += 1 }
  @eat(";")
}

fn Reader.read_condition(edit self) {
  is_test = @next() != "switch"
  @at += 1
  if @next() != "(" { return }
  if @source.at(@at + 1) == "\{" { return @read_brackets() }
  @at += 1
  @read_clauses(is_last_used: not is_test)
}

fn Reader.read_for(edit self) {
  @at += 1
  @names.enter()
  if @eat("(") {
    if not @is_at_end() { _ = @read_simple_statement() }
    @read_clauses(is_last_used: false)
  }

  @read_statement()
  _ = @names.leave()
}

// Reads the rest of the parentheses after a keyword. Each value there is dropped or tested for
// zero, except for a switch's last.
fn Reader.read_clauses(edit self, is_last_used: Bool) {
  while not @is_at_end() {
    value = @read_some()
    if @next() is "," | ";" or (@is_at_end() and not is_last_used) { @note_use(value, bytes: 0) }
  }

  @at += 1
}

// Reads as far as this token, or else the end of the brackets.
fn Reader.read_until(edit self, stop: Str) {
  while not @is_at_end() and @next() != stop { _ = @read_some() }
}

// Braces right inside parentheses hold statements.
fn Reader.read_brackets(edit self) {
  @at += 1
  if @source.at(@at - 1) == "(" and @next() == "\{" {
    @depth += 1
    @read_block()
    @depth -= 1
  }

  @read_until("")
  @at += 1
}
