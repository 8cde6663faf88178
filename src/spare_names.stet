// Tells whether a list has a name such as `byte` as an index, which it needn't declare.
import scan { Scanner }
import ./c_words
import ./scope { Scope }
import ./tokens

// Such a name is a type nowhere in the list, since `(byte)-1` could be read either way.
pub fn give_up_indexes(edit scope: Scope, list: Str) {
  var undecided = scope.spare_names.filter(name => list.contains(name)), pointers = Set<Text>()
  if undecided.is_empty() { return }
  for line in list.lines() {
    var input = tokens.scanner(line), before = ("", "")
    declarations_end = last_semicolon(input)
    while input.skip_to_token() is not none {
      token = tokens.next_token(edit input)
      is_spare = undecided.has(token) and not c_words.is_tag_keyword(before.1)
      if input.offset() <= declarations_end {
        if before.1 == "*" or peek(input) == "[" { pointers.add(token) }

        // A declaration only takes the name from here on.
        if is_spare and peek(input) is ";" | "," | "[" { _ = undecided.swap_remove(token) }
      } else if is_spare and is_operand(before.0, before.1, input, pointers) {
        scope.take_name(token)
      }

      before = (before.1, token)
    }
  }
}

// Whether a name can't be a type, given the two tokens before it and the input after it. Only
// C's own qualifiers count, and `restrict` only after a star, which is the one place it can be.
fn is_operand(second_last: Str, last: Str, after: Scanner, pointers: Set<Text>) -> Bool {
  if last is "," | "const" | "volatile" { return false }
  if last != "(" { return true }
  if c_words.is_measure(second_last) { return false }

  var ahead = after
  match tokens.next_token(edit ahead) {
    ")" => match tokens.next_token(edit ahead) {
      "*" => peek(ahead) is not "(" | "*" and not pointers.has(peek(ahead))
      "-" => ahead.peek_byte() == ' '  // A sign has no space after it.
      "" | ")" | "+" | "/" | "%" | "&" | "|" | "^" | "<" | ">" | ":" => true
      else => false
    }
    "*" => {
      while ahead.eat_token("*") {}
      next = tokens.next_token(edit ahead)
      if next == "(" { return peek(ahead) != "*" }
      next is not ")" | "," | "[" | "const" | "volatile" | "restrict"
    }
    "+" | "-" | "/" | "%" | "&" | "|" | "^" | "<" | ">" => true
    else => false
  }
}

fn last_semicolon(line: Scanner) -> Size {
  if not line.text.has(';') { return 0 }
  var input = line, end = 0
  while input.skip_to_token() is not none {
    if tokens.next_token(edit input) == ";" { end = input.offset() }
  }

  end
}

fn peek(input: Scanner) -> Str {
  var ahead = input
  tokens.next_token(edit ahead)
}
