// Splits a C source into tokens, and pairs its brackets.
import scan { ParseError }

pub type Kind = word | number | quoted | symbol | end

// `start` and `end` are offsets in Source.text. A token that isn't a bracket is its own partner.
data Token { kind: Kind, start: Size, end: Size, partner: Size }

// Some tokens in a row, by their positions.
pub data Span { start: Size, end: Size }

pub fn Span.holds(self, inner: Span) -> Bool { @start <= inner.start and inner.end <= @end }

// `at` is the position of the next token, and the offsets are in Source.text.
pub data Directive { at: Size, start: Size, end: Size }

// From the offset `at` of Source.text, the file's own offsets count up from `original`.
data Shift { at: Size, original: Size }

pub type Source {
  // The file after a backslash has joined lines. It has a character for each byte, as in Latin-1,
  // so that the file can be in any encoding.
  pub readonly text: Text = "",
  pub readonly directives: List<Directive> = [],
  shifts: List<Shift> = [],
  line_starts: List<Size> = [0],   // In the file
  tokens: List<Token> = [],        // The last one is the end.
  marks: Map<Size, Text> = Map(),  // What follows "points to", by the token before the comment
}

const blanks = ascii_set(" \t\u{b}\u{c}")
const line_ends = ascii_set("\r\n")

const long_symbols: List<Text> = [
  "<<=", ">>=", "...", "->", "++", "--", "<<", ">>", "<=", ">=", "==", "!=", "&&", "||",
  "+=", "-=", "*=", "/=", "%=", "&=", "|=", "^=",
]

pub fn read(file: [u8]) -> Source fails ParseError {
  var source = Source {}
  source.join_lines(file)
  source.split()
  source.pair_brackets()
  source
}

// Turns a piece of Source.text back into the file's bytes.
pub fn bytes_of(text: Str) -> List<u8> {
  var bytes = List<u8>()
  for char in text.chars { bytes.push(u8(Int(char))) }
  bytes
}

// Makes text that has pieces of Source.text fit to show.
pub fn readable(text: Str) -> Text { bytes_of(text).utf8_lossy() }

fn Source.join_lines(edit self, file: [u8]) {
  for at, byte in file {
    if byte == '\n' or (byte == '\r' and file.get(at + 1) != '\n') { @line_starts.push(at + 1) }
  }

  var at = if file.starts_with("\u{feff}") { 3 } else { 0 }
  @shifts.push(Shift { at: 0, original: at })
  while file.get(at) is some(byte) {
    at += 1
    if byte == '\\' and after_line_end(file, file.skip(at, blanks)) is some(next) {
      at = next
      @shifts.push(Shift { at: @text.size, original: at })
      continue
    }

    @text.push_char(Char(byte))
    if byte >= 0x80 { @shifts.push(Shift { at: @text.size - 1, original: at - 1 }) }
  }
}

fn after_line_end(file: [u8], at: Size) -> Size? {
  if file[at..].starts_with("\r\n") { return at + 2 }
  if file.get(at) is some('\r' | '\n') { at + 1 } else { none }
}

fn Source.split(edit self) {
  var at = 0, is_line_start = true
  while @text.get(at) is some(byte) {
    if blanks.has(byte) or line_ends.has(byte) {
      is_line_start = is_line_start or line_ends.has(byte)
      at += 1
    } else if @comment_end(at) is some(end) {
      @note_mark(at, end)
      at = end
    } else if byte == '#' and is_line_start {
      end = @directive_end(at)
      @directives.push(Directive { at: @tokens.size, start: at, end })
      at = end
    } else {
      (kind, end) = token_at(@text.bytes, at) else fail @error_at(at, "this quote is never closed")
      @tokens.push(Token { kind, start: at, end, partner: @tokens.size })
      (at, is_line_start) = (end, false)
    }
  }

  @tokens.push(Token { kind: :end, start: at, end: at, partner: @tokens.size })
}

// Returns none if no comment starts here.
fn Source.comment_end(self, at: Size) -> Size? {
  rest = @text.bytes[at..]
  if rest.starts_with("//") { return at + (rest.find_in(line_ends) else rest.size) }
  if not rest.starts_with("/*") { return none }
  at + 4 + (rest[2..].find_bytes("*/") else fail @error_at(at, "this comment is never closed"))
}

fn Source.note_mark(edit self, start: Size, end: Size) {
  before = @tokens.last() else return
  inside = @text[start..end].strip_prefix("/*") else return
  words = inside[..inside.size - 2].words().list()
  if words is ["points", "to", ..] and @text[before.end..start].is_blank() {
    @marks[@tokens.size - 1] = words[2..].join(" ")
  }
}

// A quote in a directive needn't be closed, as in `#error don't`.
fn Source.directive_end(self, start: Size) -> Size {
  var at = start
  while @text.get(at) is some(byte) and not line_ends.has(byte) {
    at = @comment_end(at) else token_at(@text.bytes, at)?.1 else (at + 1)
  }

  at
}

pub fn is_word_byte(byte: u8) -> Bool {
  byte.is_letter() or byte.is_digit() or byte is '_' | '$' or byte >= 0x80
}

// Returns a token's kind and its end, or none for a quote that isn't closed on its line.
fn token_at(text: [u8], start: Size) -> (Kind, Size)? {
  first = text[start]
  if first is '"' | '\'' { return (:quoted, try quoted_end(text, start)) }
  if first.is_digit() or (first == '.' and text.get(start + 1) is some('0'..='9')) {
    return (:number, number_end(text, start))
  }

  if not is_word_byte(first) {
    is_long = text.get(start + 1) is some(second)
      and second is '<' | '>' | '=' | '+' | '-' | '&' | '|' | '.'
    long = if is_long {
      long_symbols.first_where(each => text[start..].starts_with(each))
    } else {
      none
    }

    return (:symbol, start + (long?.size else 1))
  }

  // A decompiler's names can have :: in them.
  var at = start
  while text.get(at) is some(byte) {
    if text[at..].starts_with("::") and text.get(at + 2) is some(next) and is_word_byte(next) {
      at += 2
    } else if not is_word_byte(byte) {
      break
    }

    at += 1
  }

  if text.get(at) is some('"' | '\'') and text[start..at].utf8() is some("L" | "u" | "U" | "u8") {
    return (:quoted, try quoted_end(text, at))
  }

  (:word, at)
}

fn quoted_end(text: [u8], start: Size) -> Size? {
  var at = start + 1
  while text.get(at) is some(byte) and not line_ends.has(byte) {
    if byte == text[start] { return at + 1 }
    at += if byte == '\\' { 2 } else { 1 }
  }

  none
}

// A number runs on through an exponent's sign, and a quote between digits.
fn number_end(text: [u8], start: Size) -> Size {
  var at = start + 1
  while text.get(at) is some(byte) {
    is_part = match byte {
      '+' | '-' => text[at - 1] is 'e' | 'E' | 'p' | 'P'
      '\'' => text.get(at + 1) is some(next) and next.to_digit(16) is not none
      else => byte == '.' or is_word_byte(byte)
    }

    if not is_part { break }
    at += 1
  }

  at
}

table closer_of(opener: Str) -> Str? {
  "("  => ")"
  "["  => "]"
  "\{" => "}"
  else => none
}

fn Source.pair_brackets(edit self) {
  var open = List<Size>()
  for at in 0..@tokens.size {
    if closer_of(@at(at)) is not none { open.push(at) }
    if @at(at) is not ")" | "]" | "}" { continue }
    if open.last() is some(opener) and closer_of(@at(opener)) == @at(at) {
      @tokens[opener].partner = at
      @tokens[at].partner = opener
      _ = open.pop()
    } else if open.any(outer => closer_of(@at(outer)) == @at(at)) {
      inner = open[open.size - 1]
      fail @error(inner, "this {@at(inner)} isn't closed before the {@at(at)} on line {@line(at)}")
    } else {
      fail @error(at, "this {@at(at)} closes nothing")
    }
  }

  if open.last() is some(opener) { fail @error(opener, "this {@at(opener)} is never closed") }
}

// Returns a token's text, which is empty for the end and beyond.
pub fn Source.at(self, position: Size) -> Str {
  if @tokens.get(position) is some(token) { @text[token.start..token.end] } else { "" }
}

pub fn Source.kind(self, position: Size) -> Kind { @tokens.get(position)?.kind else :end }

pub fn Source.partner(self, position: Size) -> Size { @tokens[position].partner }

// Returns the position after a token, or after the brackets that it opens.
pub fn Source.after(self, position: Size) -> Size { max(@tokens[position].partner, position) + 1 }

// Leaves out any parentheses around a span.
pub fn Source.unwrapped(self, span: Span) -> Span {
  var inner = span
  while @at(inner.start) == "(" and @after(inner.start) == inner.end {
    inner = Span { start: inner.start + 1, end: inner.end - 1 }
  }

  inner
}

pub fn Source.has_directive_in(self, span: Span) -> Bool {
  @directives.get(@directives.partition_point(each => each.at <= span.start)) is some(next)
    and next.at < span.end
}

pub fn Source.mark(self, name: Size) -> Text? { @marks.get(name) }

// Returns where some tokens start and end in `text`.
pub fn Source.offsets(self, span: Span) -> (Size, Size) {
  (@tokens[span.start].start, @tokens[span.end - 1].end)
}

pub fn Source.text_of(self, span: Span) -> Str {
  (start, end) = @offsets(span)
  @text[start..end]
}

// Returns where the byte at an offset of `text` is in the file.
pub fn Source.file_offset(self, at: Size) -> Size {
  shift = @shifts[@shifts.partition_point(each => each.at <= at) - 1]
  shift.original + at - shift.at
}

pub fn Source.line(self, position: Size) -> Int { @line_at(@tokens[position].start) }

fn Source.line_at(self, at: Size) -> Int {
  offset = @file_offset(at)
  @line_starts.partition_point(start => start <= offset)
}

pub fn Source.error(self, position: Size, message: Str) -> ParseError {
  @error_at(@tokens[position].start, message)
}

fn Source.error_at(self, at: Size, message: Str) -> ParseError {
  (offset, line) = (@file_offset(at), @line_at(at))
  ParseError {
    message: readable(message),
    offset,
    line,
    column: offset - @line_starts[line - 1] + 1,
  }
}
