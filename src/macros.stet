// What a source's directives could do to the meaning of its names. They aren't carried out.
import scan { Scanner }
import ./branches { Branches }
import ./source { Source }
import ./tokens

pub data Macro {
  at: Size,  // The position of the token after its first definition
  has_parameters: Bool,
  is_fixed: Bool,  // It has no parameters, is defined once outside any #if, and isn't undefined.
  bodies: List<List<Text>> = [],  // The words and symbols of each definition
}

// Returns what it surely stands for.
pub fn Macro.body(self) -> read List<Text>? {
  if @is_fixed { @bodies.first() } else { none }
}

pub type Macros {
  pub readonly by_name: Map<Text, Macro> = Map(),
  pub readonly branches: Branches = Branches.new(),
  has_includes: Bool = false,
}

pub fn read(source: Source) -> Macros {
  var found = Macros {}, tested: Text? = none  // The name in an #ifndef that came just before
  for directive in source.directives {
    var line = tokens.scanner(source.text[directive.start + 1..directive.end])
    keyword = line.eat_word(tokens.word_bytes)
    found.branches.follow(keyword, directive.at)
    if keyword == "define" and tested == tokens.peek_name(line) { found.branches.note_guard() }
    tested = if keyword == "ifndef" { tokens.peek_name(line) } else { none }
    if keyword is "define" | "undef" { found.read_definition(keyword, edit line, directive.at) }
    if keyword.starts_with("include") { found.has_includes = true }
  }

  found
}

// Reads the rest of a #define or an #undef.
fn Macros.read_definition(edit self, keyword: Str, edit line: Scanner, at: Size) {
  name = line.eat_word(tokens.word_bytes)
  has_parameters = line.peek_byte() == '('
  if edit @by_name.get(name) is some(earlier) {
    earlier.is_fixed = false
    earlier.has_parameters = earlier.has_parameters and has_parameters
  }

  if keyword == "undef" { return }
  var body = List<Text>()
  while line.skip_to_token() is not none { body.push(tokens.next_token(edit line)) }
  first = Macro { at, has_parameters, is_fixed: not @branches.is_open() and not has_parameters }
  @by_name.get_or_insert(name, first).bodies.push(body)
}

// Whether an included file may have something else in place of a token's branch.
pub fn Macros.may_be_included(self, position: Size) -> Bool {
  @has_includes and @branches.may_leave_out(position)
}

// Returns the macro that a name may stand for, if no parenthesis follows it.
pub fn Macros.plain(self, name: Str, position: Size) -> read Macro? {
  found = try @by_name.get(name)
  if found.at <= position and not found.has_parameters { found } else { none }
}
