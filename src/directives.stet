// Reads the few preprocessor lines that a file of records is likely to have.
import scan { Scanner }
import ./expressions
import ./layout
import ./scope { Scope }
import ./tokens

const line_ends = ascii_set("\r\n")
const folder_separators = ascii_set("/\\")
const needs_preprocessor = "this needs the preprocessor, as in cc -E -P"

data NothingPushed {}

// Joins each line that ends in a backslash to the next, as C does before it looks for comments.
// Empty lines follow a joined one, so that the later lines keep their numbers.
pub fn join_lines(text: Str) -> Text {
  var joined = "", breaks = 0, is_continued = false
  for line in text.replace("\r\n", "\n").split_in(line_ends) {
    if not is_continued { joined.add("\n".repeat(replace(edit breaks, 0))) }
    start = line.trim_end().strip_suffix("\\")
    joined.add(start else line)
    is_continued = start is not none
    breaks += 1
  }

  joined
}

// Reads the rest of a line that starts with #.
pub fn read(edit scope: Scope, edit input: Scanner) {
  start = input.offset()
  var line = tokens.scanner(tokens.eat_directive(edit input))
  is_known = read_line(edit scope, edit line) catch e {
    if e is NothingPushed(_) { fail input.error_at(start, "nothing was pushed") }
    false
  }

  // Skipping an #if or a macro could give a wrong layout without anyone noticing.
  if not is_known { fail input.error_at(start, needs_preprocessor) }
}

// Follows the packing directives that were passed over with a function's parameters. `skipped` is
// where the input was before those, and `end` is where it is now.
pub fn read_skipped(edit scope: Scope, skipped: Scanner, end: Size) {
  for found in skipped_packing(skipped, end) {
    if found.is_conditional { fail found.input.error(needs_preprocessor) }
    var input = copy found.input
    read(edit scope, edit input)
  }
}

// Refuses them, where they're inside a record.
pub fn refuse_skipped(skipped: Scanner, end: Size) {
  if skipped_packing(skipped, end).first() is some(found) {
    fail found.input.error("the packing can't change among a record's members")
  }
}

// `input` is right after its #.
data Packing { input: Scanner, is_conditional: Bool }

fn skipped_packing(skipped: Scanner, end: Size) -> List<Packing> {
  from skipped

  var input = skipped, found = List<Packing>(), open_ifs = 0
  if not input.text[input.offset()..end].has('#') { return found }
  while tokens.next_offset(edit input) < end and input.next() is some(char) {
    if char is '"' | '\'' { tokens.skip_quoted(edit input, char) }
    if char != '#' { continue }
    start = input
    var line = tokens.scanner(tokens.eat_directive(edit input))
    keyword = line.eat_word(tokens.word_bytes)
    open_ifs += Int(keyword.starts_with("if")) - Int(keyword == "endif")
    if (keyword == "pragma" and tokens.peek_name(line) == "pack")
        or (keyword == "include" and included_packing(edit line) is not none) {
      found.push(Packing { input: start, is_conditional: open_ifs != 0 })
    }
  }

  found
}

fn read_line(edit scope: Scope, edit line: Scanner) -> Bool {
  match line.eat_word(tokens.word_bytes) {
    "include" => {
      if included_packing(edit line) is some(arguments) {
        var pragma = tokens.scanner(arguments)
        read_pack(edit scope, edit pragma)
      }

      return true
    }
    "pragma" => match line.eat_word(tokens.word_bytes) {
      "pack" => read_pack(edit scope, edit line)
      "ms_struct" => return false
      else => return true
    }
    "define" => {
      name = tokens.eat_name(edit line) else return false
      if line.peek_byte() == '(' { return false }
      scope.take_name(name)

      // Only a single operand means the same wherever it's pasted in.
      var context = expressions.Context { is_address: false }
      value = expressions.read_operand(edit scope, edit line, edit context)
      if value.number is some(number) {
        scope.constants[name] = number
      } else {
        _ = scope.constants.swap_remove(name)
      }
    }
    else => return false
  }

  line.skip_to_token() is none
}

// Reads <path> or "path", and returns the arguments of any #pragma pack that it stands for.
fn included_packing(edit line: Scanner) -> Text? {
  path = if line.eat_token("<") {
    line.eat_until('>')
  } else if line.eat_token("\"") {
    line.eat_until('"')
  } else {
    return none
  }

  pack_arguments((try path.split_in(folder_separators).last()).lower_ascii())
}

// Each of these Windows headers stands for one #pragma pack.
table pack_arguments(header: Str) -> Str? {
  "pshpack1.h" => "(push, 1)"
  "pshpack2.h" => "(push, 2)"
  "pshpack4.h" => "(push, 4)"
  "pshpack8.h" => "(push, 8)"
  "poppack.h"  => "(pop)"
  else         => none
}

// Reads (), (N), (push), (push, N) or (pop).
fn read_pack(edit scope: Scope, edit line: Scanner) {
  line.expect_token("(")
  if tokens.eat_keyword(edit line, "pop") {
    scope.pack = scope.saved_packs.pop() else fail NothingPushed {}
  } else if tokens.eat_keyword(edit line, "push") {
    scope.saved_packs.push(scope.pack)
    if line.eat_token(",") { scope.pack = read_pack_size(edit line) }
  } else {
    scope.pack = if line.skip_to_token() == ')' { none } else { read_pack_size(edit line) }
  }

  line.expect_token(")")
}

// GCC ignores anything else here, even a macro or a sum.
fn read_pack_size(edit line: Scanner) -> layout.Alignment {
  some(size) =
    tokens.number_value(line.eat_word(tokens.word_bytes)) else fail line.error("expected a number")
  if size is not 1 | 2 | 4 | 8 | 16 { fail line.error("expected 1, 2, 4, 8 or 16") }
  Int(size)
}
