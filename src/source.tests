// Returns the tokens with spaces between them and their marks in <>, or else the error.
fn split(file: Str) -> Text {
  source = read(file) catch e { return "{e.line}:{e.column}: {e.message}" }
  var pieces = List<Text>()
  for at in 0..source.tokens.size - 1 {
    pieces.push(readable(source.at(at)))
    if source.mark(at) is some(record) { pieces.push("<{record}>") }
  }

  pieces.join(" ")
}

test split {
  "a+++b->c<<=.5e-3f,...,0x1p+2"                     => "a ++ + b -> c <<= .5e-3f , ... , 0x1p+2"
  "1'000 A::b é$ x?y:z"                              => "1'000 A::b é$ x ? y : z"
  `"(\"/*" L'\'' x"y"`                               => `"(\"/*" L'\'' x "y"`
  "a /*/ ( */ b // ) \\\n ( \rc"                     => "a b c"
  "\u{feff}#error don't (\nin\\ \r\nt"               => "int"
  "/* */ # define x \"/*\" \\\n ( /* \n */ )\na # b" => "a # b"
  "a/*points  to\nstruct s*/ b /* it points to c */" => "a <struct s> b"
  "a /**/ /* points to s */ b // points to s"        => "a b"
}

test split {
  "f() \{\n  g(1;\n}"      => "2:4: this ( isn't closed before the } on line 3"
  "f() \{\r\n  g 1);\r\n}" => "2:6: this ) closes nothing"
  "\\\n\{ [] "             => "2:1: this \{ is never closed"
  "é\n \"a\nb\""           => "2:2: this quote is never closed"
  "\n'\\'"                 => "2:1: this quote is never closed"
  "a\r#if /*/"             => "2:5: this comment is never closed"
}

test "a token is where the file has it" (picks: List<u8>) {
  pieces = ["a", "é", " ", "\n", "\\\n", "\\\r\n", "+", "/*é*/", "1"]
  file = concat(picks.map(pick => pieces[Int(pick) % pieces.size]))
  source = read(file)
  for at in 0..source.tokens.size - 1 {
    (start, end) = source.offsets(Span { start: at, end: at + 1 })
    written = file[source.file_offset(start)..source.file_offset(end - 1) + 1]
    expect written.replace("\\\n", "").replace("\\\r\n", "") == bytes_of(source.at(at))
  }
}
