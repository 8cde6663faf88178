// Describes the last access of a list, or else the error.
fn described(text: Str) -> Text {
  var names = declarations.parse(`struct s { int x; }; enum { n = 3 };`) catch _ { panic("valid") }
  found = parse(edit names, "struct s *p; long *q, i;\n{text}") catch e {
    return "{e.line}:{e.column}: {e.message}"
  }

  access = found.last() else return "nothing"
  base =
    "{names.variables[access.base.variable].text}: {names.layout.types[access.base.pointee].name}"
  width: Text = if access.width is some(bytes) { ", {bytes} wide" } else { "" }
  cast: Text = if access.cast is some(id) { ", as {names.layout.types[id].name}" } else { "" }
  "{base}, {names.sum_text(access.offset)}{width}{cast}"
}

test described {
  "p + 40*i + 12 : 4"                         => "p: struct s, 40*i + 12, 4 wide"
  "12 + q - n // a comment"                   => "q: long, 9"
  "*(float *)((long)p + (long)i * 0x28 + -4)" => "p: struct s, 40*i - 4, 4 wide, as float"
  "*((_WORD *)p + 3)"                         => "p: struct s, 6, 2 wide, as _WORD"
  "*(struct s **)p"                           => "p: struct s, 0, 8 wide, as struct s *"
  "char *p;\n\np + 1"                         => "p: char, 1"
  "int n, q;\np + n + q"                      => "p: struct s, q + n"
  "  // only a comment"                       => "nothing"
}

test "a constant is worked out in C's types" {
  expect described("p + (0xfffffffffffffff0 >> 60)") == "p: struct s, 15"
  expect described("p + (0xffffffff + 5)") == "p: struct s, 4"
  expect described("p + (int)-4") == "p: struct s, -4"
}

test "a base inside an index is written so that C adds bytes to it" {
  expect described("p + 4 * *(int *)(p + 4)") == "p: struct s, 4*(*(int *)((char *)p + 4))"
  expect described("p + (q - p) / 4") == "p: struct s, ((char *)q - (char *)p) / 4"
  expect described("p + (int)(long)(8 + q)") == "p: struct s, (int)(long)(8 + (char *)q)"
}

test "an index that C would read the same way is left as it's written" {
  index = each(
    "*q",
    "*(int *)q",
    "*(int *)((long)q + 4)",
    "*(int *)(struct p *)i",
    "*(c + 1)",
    "*(int *)(r + 1)",
  )
  expect described("char *c; int *r; long r;\np + {index}") == "p: struct s, {index}"
}

test "an address needs just one base" {
  expect described(
    each("i + 4", "p + q", "2 * p", "4 - p", "p & 7", "(long)p + (long)q", "p + 4*q")
  ) == "2:1: expected one declared pointer, plus or minus an offset"
}

test described {
  "*(p + 4)"           => "2:1: expected a cast, as in *(int *)(p + 4)"
  "p + *(q + 8)"       => "2:5: expected a cast, as in *(int *)(p + 4)"
  "*(void *)p"         => "2:1: the layout of void isn't known"
  "\n\np : 0"          => "4:5: an access can't be 0 bytes wide"
  "p + (1L << 60) * i" => "2:1: this offset is larger than any record"
  "struct t *r;"       => "2:10: the layout of struct t isn't known"
}

test "nothing may follow an access" {
  expect described(each("*(int *)p + 4", "*(int *)p : 4", "p : 4 4")).starts_with("2:")
}

test "a decompiler's integers are built in" {
  for (spelled, meant) in [
    ("__int8", "1 wide, as char"),
    ("signed __int8", "1 wide, as signed char"),
    ("unsigned __int16", "2 wide, as unsigned short"),
    ("__int32 const unsigned", "4 wide, as unsigned int"),
    ("__int64", "8 wide, as long long"),
    ("signed __int64", "8 wide, as long long"),
    ("unsigned __int64", "8 wide, as unsigned long long"),
    ("byte", "1 wide, as unsigned char"),
    ("uchar const", "1 wide, as unsigned char"),
    ("const ushort", "2 wide, as unsigned short"),
    ("uint", "4 wide, as unsigned int"),
    ("ulong *", "8 wide, as unsigned long *"),
    ("longlong", "8 wide, as long long"),
    ("ulonglong", "8 wide, as unsigned long long"),
  ] {
    expect described("*({spelled} *)p") == "p: struct s, 0, {meant}"
  }
}

test described {
  "p + (byte)-1 + sizeof(byte)"       => "p: struct s, 256"
  "p + (byte)*q"                      => "p: struct s, (byte)*q"
  "uint k; p + (ulong)k - 1"          => "p: struct s, k - 1"
  "p + (uint)*(byte *)p"              => "p: struct s, (uint)*(byte *)p"
  "*(byte (*)[3])p // byte"           => "p: struct s, 0, 3 wide, as unsigned char[3]"
  "*(byte *)p\nint byte;\np + (byte)" => "p: struct s, byte"
  "p + byte\np + (byte)-1"            => "p: struct s, byte - 1"
  "int *uint;\nuint + 4"              => "uint: int, 4"
}

test "an undeclared index may have the name of a built-in integer" {
  line = each(
    "p + 4*@",
    "@ * 4 + p",
    "p + (@)",
    "p + (@) * 4",
    "p + (@) + 4",
    "p + (@) * k",
    "p + (@ + 1) * 4",
    "p + (@ * i)",
    "p + (@ * (i + 1))",
    "p + (long)(@) - 1",
    "p + (@ * *q)",
  )
  expect described(line.replace("@", "byte"))
    == described(line.replace("@", "n0")).replace("n0", "byte")
}

test "the records may use a built-in integer's name for something else" {
  (header, line, offset) = each(
    ("typedef short byte;", "p + sizeof(byte)", 2),
    ("typedef long long __int64; typedef int __int8;", "p + sizeof(__int8)", 4),
    ("enum \{ byte = 7 };", "p + (byte) - 1", 6),
    ("#define uint 3", "p + (uint) - 1", 2),
    ("struct byte \{ unsigned byte; };", "p + sizeof(struct byte) + sizeof(byte)", 5),
  )
  var names = declarations.parse(header)
  expect parse(edit names, "char *p;\n{line}")[0].offset == Linear { constant: offset }
}
