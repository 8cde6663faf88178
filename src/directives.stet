// Reads the few preprocessor lines that a file of records is likely to have.
import scan { Scanner }
import ./expressions
import ./layout { Alignment }
import ./scope { Scope }
import ./tokens

const line_ends = ascii_set("\r\n")
const folder_separators = ascii_set("/\\")
const needs_preprocessor = "this needs the preprocessor, as in cc -E -P"

type Directive = packing(Packing) | define | start_if | end_if | harmless | unsupported

// A #pragma pack. A push that has no size keeps the one that's set.
type Packing = set(Alignment?) | push(Alignment?) | pop | unreadable_pop | unreadable

// A directive that was passed over, among a function's parameters or in other brackets.
pub type Skipped { at: Size, directive: Directive }

// Joins each line that ends in a backslash to the next, as C does before it looks for comments.
// Empty lines follow a joined one, so that the later lines keep their numbers.
pub fn join_lines(text: Str) -> Text {
  var joined = "", breaks = 0, is_continued = false
  for line in text.replace("\r\n", "\n").split_in(line_ends) {
    if not is_continued { joined.add("\n".repeat(replace(edit breaks, 0))) }
    start = line.trim_end().strip_suffix("\\")
    joined.add(start else line)
    is_continued = start is not none
    breaks += 1
  }

  joined
}

// Reads the rest of a line that starts with #, and does what it says.
pub fn read(edit scope: Scope, edit input: Scanner) {
  at = input.offset()
  var line = tokens.scanner(tokens.eat_directive(edit input))
  is_known = match recognize(edit line) {
    :packing(packing) => return follow(edit scope, input, at, packing)
    :define => read_define(edit scope, edit line) catch _ { false }
    :harmless => true
    :start_if | :end_if | :unsupported => false
  }

  // Skipping an #if or a macro could give a wrong layout without anyone noticing.
  if not is_known { fail input.error_at(at, needs_preprocessor) }
}

// Skips to the end of a pair of brackets, and adds the directives among them to Scope.skipped.
pub fn skip_past(edit scope: Scope, edit input: Scanner, open: u8, close: u8) {
  for found in tokens.skip_past(edit input, open, close) {
    var line = tokens.scanner(found.text)
    scope.skipped.push(Skipped { at: found.at, directive: recognize(edit line) })
  }
}

// Follows the packing directives in Scope.skipped from `first` on, which a typedef has passed over.
pub fn follow_skipped(edit scope: Scope, input: Scanner, first: Size) {
  var open_ifs = 0, done = 0
  for position in first..scope.skipped.size {
    Skipped { at, directive } = scope.skipped[position]

    // Parameters are skipped and then read, so what's in their own brackets is skipped again.
    if at <= done { continue }
    done = at
    open_ifs += Int(directive is :start_if) - Int(directive is :end_if)
    :packing(packing) = directive else continue
    if open_ifs != 0 { fail input.error_at(at, needs_preprocessor) }
    follow(edit scope, input, at, packing)
  }
}

// Refuses them, where it's a record's members that have passed over them.
pub fn refuse_skipped(scope: Scope, input: Scanner, first: Size) {
  if scope.skipped[first..].first_where(each => each.directive is :packing(_)) is some(found) {
    fail input.error_at(found.at, "the packing can't change among a record's members")
  }
}

fn follow(edit scope: Scope, input: Scanner, at: Size, packing: Packing) {
  match packing {
    :set(size) => scope.pack = size
    :push(size) => {
      scope.saved_packs.push(scope.pack)
      scope.pack = size else scope.pack
    }
    :pop | :unreadable_pop => {
      scope.pack = scope.saved_packs.pop() else fail input.error_at(at, "nothing was pushed")
      if packing is :unreadable_pop { fail input.error_at(at, needs_preprocessor) }
    }
    :unreadable => fail input.error_at(at, needs_preprocessor)
  }
}

// Reads as much of a line as it takes to tell what it is. A #define's name comes next.
fn recognize(edit line: Scanner) -> Directive {
  match line.eat_word(tokens.word_bytes) {
    "include" => if included_packing(edit line) is some(packing) {
      :packing(packing)
    } else {
      :harmless
    }
    "pragma" => match line.eat_word(tokens.word_bytes) {
      "pack" => :packing(read_pack(edit line) else :unreadable)
      "ms_struct" => :unsupported
      else => :harmless
    }
    "define" => :define
    "endif" => :end_if
    keyword => if keyword.starts_with("if") { :start_if } else { :unsupported }
  }
}

// Returns whether it's a macro that can be followed.
fn read_define(edit scope: Scope, edit line: Scanner) -> Bool {
  name = tokens.eat_name(edit line) else return false
  if line.peek_byte() == '(' { return false }
  scope.take_name(name)

  // Only a single operand means the same wherever it's pasted in.
  var context = expressions.Context { is_address: false }
  value = expressions.read_operand(edit scope, edit line, edit context)
  if value.number is some(number) {
    scope.constants[name] = number
  } else {
    _ = scope.constants.swap_remove(name)
  }

  line.skip_to_token() is none
}

// Reads <path> or "path", and returns any #pragma pack that it stands for.
fn included_packing(edit line: Scanner) -> Packing? {
  path = if line.eat_token("<") {
    line.eat_until('>')
  } else if line.eat_token("\"") {
    line.eat_until('"')
  } else {
    return none
  }

  packing_of((try path.split_in(folder_separators).last()).lower_ascii())
}

// Each of these Windows headers stands for one #pragma pack.
table packing_of(header: Str) -> Packing? {
  "pshpack1.h" => :push(1)
  "pshpack2.h" => :push(2)
  "pshpack4.h" => :push(4)
  "pshpack8.h" => :push(8)
  "poppack.h"  => :pop
  else         => none
}

// Reads (), (N), (push), (push, N) or (pop).
fn read_pack(edit line: Scanner) -> Packing? {
  if not line.eat_token("(") { return none }
  if tokens.eat_keyword(edit line, "pop") {
    return if eat_end(edit line) { :pop } else { :unreadable_pop }
  }

  packing: Packing = if tokens.eat_keyword(edit line, "push") {
    :push(if line.eat_token(",") { try read_pack_size(edit line) } else { none })
  } else {
    :set(if line.skip_to_token() == ')' { none } else { try read_pack_size(edit line) })
  }

  if eat_end(edit line) { packing } else { none }
}

fn eat_end(edit line: Scanner) -> Bool { line.eat_token(")") and line.skip_to_token() is none }

// GCC ignores anything else here, even a macro or a sum.
fn read_pack_size(edit line: Scanner) -> Alignment? {
  size = try tokens.number_value(line.eat_word(tokens.word_bytes))
  if size is 1 | 2 | 4 | 8 | 16 { Int(size) } else { none }
}
