// Reads the few preprocessor lines that a file of records is likely to have.
import scan { Scanner }
import ./attributes
import ./expressions
import ./layout
import ./scope { Scope }
import ./tokens

// Reads the rest of a line that starts with #.
pub fn read(edit scope: Scope, edit input: Scanner) {
  start = input.offset()
  var line = tokens.scanner(input.eat_until('\n'))
  is_known = read_line(edit scope, edit line) catch _ { false }

  // Skipping an #if or a macro could give a wrong layout without anyone noticing.
  if not is_known {
    fail input.error_at(start, "this needs the preprocessor, as in cc -E -P")
  }
}

fn read_line(edit scope: Scope, edit line: Scanner) -> Bool {
  match line.eat_word(tokens.word_bytes) {
    "include" => return true
    "pragma" => match line.eat_word(tokens.word_bytes) {
      "pack" => read_pack(edit scope, edit line)
      "ms_struct" => return false
      else => return true
    }
    "define" => {
      name = tokens.eat_name(edit line) else return false
      if line.peek_byte() == '(' { return false }

      // Only a single operand means the same wherever it's pasted in.
      value = expressions.read_operand(edit scope, edit line, :constant)
      if value.number is some(number) {
        scope.constants[name] = number
      } else {
        _ = scope.constants.swap_remove(name)
      }
    }
    else => return false
  }

  line.skip_to_token() is none
}

// Reads (), (N), (push), (push, N) or (pop).
fn read_pack(edit scope: Scope, edit line: Scanner) {
  line.expect_token("(")
  if tokens.eat_keyword(edit line, "pop") {
    scope.pack = scope.saved_packs.pop() else fail line.error("nothing was pushed")
  } else if tokens.eat_keyword(edit line, "push") {
    scope.saved_packs.push(scope.pack)
    if line.eat_token(",") { scope.pack = read_pack_size(edit scope, edit line) }
  } else {
    scope.pack = if line.skip_to_token() == ')' {
      none
    } else {
      read_pack_size(edit scope, edit line)
    }
  }

  line.expect_token(")")
}

// GCC ignores a macro here, and a size above 16.
fn read_pack_size(edit scope: Scope, edit line: Scanner) -> layout.Alignment {
  if not tokens.peek_name(line).is_empty() { fail line.error("expected a number") }
  size = attributes.read_power_of_two(edit scope, edit line)
  if size > 16 { fail line.error("expected at most 16") }
  size
}
