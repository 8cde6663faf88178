// Describes the last access of a list, or else the error.
fn described(text: Str) -> Text {
  var names = declarations.parse(`struct s { int x; }; enum { n = 3 };`) catch _ { panic("valid") }
  found = parse(edit names, "struct s *p; long *q, i;\n{text}") catch e {
    return "{e.line}:{e.column}: {e.message}"
  }

  access = found.last() else return "nothing"
  base =
    "{names.variables[access.base.variable].text}: {names.layout.types[access.base.pointee].name}"
  width: Text = if access.width is some(bytes) { ", {bytes} wide" } else { "" }
  cast: Text = if access.cast is some(id) { ", as {names.layout.types[id].name}" } else { "" }
  "{base}, {names.sum_text(access.offset)}{width}{cast}"
}

test described {
  "p + 40*i + 12 : 4"                         => "p: struct s, 40*i + 12, 4 wide"
  "12 + q - n // a comment"                   => "q: long, 9"
  "*(float *)((long)p + (long)i * 0x28 + -4)" => "p: struct s, 40*i - 4, 4 wide, as float"
  "*((_WORD *)p + 3)"                         => "p: struct s, 6, 2 wide, as _WORD"
  "*(struct s **)p"                           => "p: struct s, 0, 8 wide, as struct s *"
  "char *p;\n\np + 1"                         => "p: char, 1"
  "int n, q;\np + n + q"                      => "p: struct s, q + n"
  "  // only a comment"                       => "nothing"
}

test "a constant is worked out in C's types" {
  expect described("p + (0xfffffffffffffff0 >> 60)") == "p: struct s, 15"
  expect described("p + (0xffffffff + 5)") == "p: struct s, 4"
  expect described("p + (int)-4") == "p: struct s, -4"
}

test "a base inside an index is written so that C adds bytes to it" {
  expect described("p + 4 * *(int *)(p + 4)") == "p: struct s, 4*(*(int *)((char *)p + 4))"
  expect described("p + (q - p) / 4") == "p: struct s, ((char *)q - (char *)p) / 4"
  expect described("p + (int)(long)(8 + q)") == "p: struct s, (int)(long)(8 + (char *)q)"
}

test "an index that C would read the same way is left as it's written" {
  index = each(
    "*q",
    "*(int *)q",
    "*(int *)((long)q + 4)",
    "*(int *)(struct p *)i",
    "*(c + 1)",
    "*(int *)(r + 1)",
  )
  expect described("char *c; int *r; long r;\np + {index}") == "p: struct s, {index}"
}

test "an address needs just one base" {
  expect described(each("i + 4", "p + q", "2 * p", "4 - p", "p & 7"))
    == "2:1: expected one declared pointer, plus or minus an offset"
}

test described {
  "*(p + 4)"           => "2:1: expected a cast, as in *(int *)(p + 4)"
  "p + *(q + 8)"       => "2:5: expected a cast, as in *(int *)(p + 4)"
  "*(void *)p"         => "2:1: the layout of void isn't known"
  "\n\np : 0"          => "4:5: an access can't be 0 bytes wide"
  "p + (1L << 60) * i" => "2:1: this offset is larger than any record"
  "struct t *r;"       => "2:10: the layout of struct t isn't known"
}

test "nothing may follow an access" {
  expect described(each("*(int *)p + 4", "*(int *)p : 4", "p : 4 4")).starts_with("2:")
}
