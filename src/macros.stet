// What a source's directives could do to the meaning of its names. They aren't carried out.
import ./source { Source }
import ./tokens

pub data Macro {
  at: Size,  // The position of the token after its first definition
  has_parameters: Bool,
  is_fixed: Bool,  // It has no parameters, is defined once outside any #if, and isn't undefined.
  bodies: List<List<Text>> = [],  // The words and symbols of each definition
}

// Returns what it surely stands for.
pub fn Macro.body(self) -> read List<Text>? {
  if @is_fixed { @bodies.first() } else { none }
}

// From the token at `start`, the source is in this branch of an #if, or in none.
data Stretch { start: Size, branch: Size? }

pub type Macros {
  pub readonly by_name: Map<Text, Macro> = Map(),
  stretches: List<Stretch> = [Stretch { start: 0, branch: none }],
  branch_ends: List<Size?> = [],
  guards: Set<Size> = Set(),  // The branches that start like `#ifndef A_H` and `#define A_H`
  has_includes: Bool = false,
}

pub fn read(source: Source) -> Macros {
  var found = Macros {}, open = List<Size>(), tested: Text? = none
  for directive in source.directives {
    var line = tokens.scanner(source.text[directive.start + 1..directive.end])
    keyword = line.eat_word(tokens.word_bytes)
    if keyword.starts_with("include") { found.has_includes = true }
    if keyword == "define"
        and tested == tokens.peek_name(line)
        and (open.size == 1 or found.guards.has(open[open.size - 2])) {
      found.guards.add(open[open.size - 1])
    }

    tested = if keyword == "ifndef" { tokens.peek_name(line) } else { none }
    if keyword is "define" | "undef" {
      name = line.eat_word(tokens.word_bytes)
      has_parameters = line.peek_byte() == '('
      if edit found.by_name.get(name) is some(earlier) {
        earlier.is_fixed = false
        earlier.has_parameters = earlier.has_parameters and has_parameters
      }

      if keyword == "define" {
        var body = List<Text>()
        while line.skip_to_token() is not none { body.push(tokens.next_token(edit line)) }
        is_fixed = open.is_empty() and not has_parameters
        first = Macro { at: directive.at, has_parameters, is_fixed }
        found.by_name.get_or_insert(name, first).bodies.push(body)
      }
    }

    if (keyword.starts_with("el") or keyword == "endif") and open.pop() is some(ended) {
      found.branch_ends[ended] = directive.at
    }

    if keyword.starts_with("el") or keyword.starts_with("if") {
      open.push(found.branch_ends.size)
      found.branch_ends.push(none)
    }

    found.stretches.push(Stretch { start: directive.at, branch: open.last() })
  }

  found
}

// Returns where the branch of an #if ends, if a token is in one.
pub fn Macros.branch_end(self, position: Size) -> Size? { @branch_ends[try @branch(position)] }

// Whether an included file may have something else in place of a token's branch. What a guard
// leaves out has been compiled already.
pub fn Macros.may_be_included(self, position: Size) -> Bool {
  @has_includes and @branch(position) is some(branch) and not @guards.has(branch)
}

fn Macros.branch(self, position: Size) -> Size? {
  @stretches[@stretches.partition_point(each => each.start <= position) - 1].branch
}

// Returns the macro that a name may stand for, if no parenthesis follows it.
pub fn Macros.plain(self, name: Str, position: Size) -> read Macro? {
  found = try @by_name.get(name)
  if found.at <= position and not found.has_parameters { found } else { none }
}
