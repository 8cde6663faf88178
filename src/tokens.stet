// C's names and numbers, on top of a Scanner.
import scan { Scanner }

pub const word_bytes = ascii_set_where(c => c.is_letter() or c.is_digit() or c == '_')

// C asks a compiler for 63 levels of nesting. Deeper input than this is refused.
pub const max_nesting = 256

pub fn scanner(text: Str) -> Scanner {
  scan.new(text, scan.Comments { line: "//", open: "/*", close: "*/" })
}

// Returns the offset of the next token.
pub fn next_offset(edit input: Scanner) -> Size {
  _ = input.skip_to_token()
  input.offset()
}

// Returns the name or keyword that comes next, or "" if there's none.
pub fn peek_name(input: Scanner) -> Str {
  var ahead = input
  word = ahead.eat_word(word_bytes)
  if word.get(0) is some(first) and first.is_digit() { "" } else { word }
}

pub fn eat_name(edit input: Scanner) -> Str? {
  if peek_name(input).is_empty() { none } else { input.eat_word(word_bytes) }
}

// Returns a word, one other character, or "" at the end.
pub fn next_token(edit input: Scanner) -> Str {
  from input

  start = next_offset(edit input)
  if input.eat_while(word_bytes).is_empty() { _ = input.next() }
  input.text_since(start)
}

pub fn eat_keyword(edit input: Scanner, keyword: Str) -> Bool {
  input.eat_keyword(keyword, word_bytes)
}

// The rest of a line that starts with #, and where that starts.
pub data DirectiveLine { at: Size, text: Str }

// Skips to the end of a pair of brackets, whose opening one has just been read. Returns the
// directives that were among them.
pub fn skip_past(edit input: Scanner, open: u8, close: u8) -> List<DirectiveLine> {
  from input

  start = input.offset()
  var depth = 1, skipped = List<DirectiveLine>()
  while depth > 0 {
    byte = input.skip_to_token() else fail input.error_at(start, "{Char(open)} is never closed")
    _ = input.next()
    depth += Int(byte == open) - Int(byte == close)
    if byte is '"' | '\'' { skip_quoted(edit input, Char(byte)) }
    if byte == '#' {
      skipped.push(DirectiveLine { at: input.offset(), text: eat_directive(edit input) })
    }
  }

  skipped
}

pub fn skip_quoted(edit input: Scanner, quote: Char) {
  while input.next() is some(char) and char != quote {
    if char == '\\' { _ = input.next() }
  }
}

// Returns the rest of a line that starts with #. A comment is one space, so the line goes on to the
// end of any that starts in it. A quote that isn't closed ends with the line, as it does in GCC.
pub fn eat_directive(edit input: Scanner) -> Str {
  from input

  start = input.offset()
  var count = 0, is_include = false
  while input.peek_byte() is some(byte) and byte != '\n' {
    if input.eat("//") {
      _ = input.eat_until('\n')
    } else if input.rest.strip_prefix("/*") is some(rest) and rest.contains("*/") {
      _ = input.eat("/*")
      _ = input.eat_until_text("*/")
      _ = input.eat("*/")
    } else if byte.is_space() {
      _ = input.next()
    } else {
      is_header = is_include and count == 1
      token = eat_directive_token(edit input, is_header)
      if count == 0 { is_include = token == "include" }
      count += 1
    }
  }

  input.text_since(start)
}

// A header's name has no escapes, and may be in angle brackets.
fn eat_directive_token(edit input: Scanner, is_header: Bool) -> Str {
  from input

  start = input.offset()
  if not input.eat_while(word_bytes).is_empty() { return input.text_since(start) }
  first = input.next()
  if first is some('"' | '\'') or (first == '<' and is_header) {
    last: Char? = if first == '<' { '>' } else { first }
    while input.peek_byte() != '\n' and input.next() is some(char) and char != last {
      if char == '\\' and not is_header and input.peek_byte() != '\n' { _ = input.next() }
    }
  }

  input.text_since(start)
}

// Returns the value of a decimal, hexadecimal or octal literal, such as 40, 0x28UL or 050.
pub fn number_value(literal: Str) -> u64? {
  var digits = literal.strip_suffix("i64") else literal, radix = 10
  while digits.get(digits.size - 1) is some('u' | 'U' | 'l' | 'L') {
    digits = digits[..digits.size - 1]
  }

  if (digits.strip_prefix("0x") else digits.strip_prefix("0X")) is some(rest) {
    digits = rest
    radix = 16
  } else if digits.starts_with("0") {
    radix = 8
  }

  if digits.is_empty() { return none }
  var value = u64(0)
  for digit in digits.bytes {
    value = try (try value.checked_mul(u64(radix))).checked_add(u64(try digit.to_digit(radix)))
  }

  value
}

test number_value {
  "40"                  => 40
  "0"                   => 0
  "0x28UL"              => 40
  "050"                 => 40
  "40i64"               => 40
  "0xffffffffffffffff"  => 0xffffffffffffffff
  "0x10000000000000000" => none
  "0x"                  => none
  "09"                  => none
  "4x"                  => none
}
