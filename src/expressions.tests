// Returns the sum that an expression reduces to, or else the error's message.
fn reduced(text: Str, is_address: Bool = true) -> Text {
  var names = Scope.new(), input = tokens.scanner(text), context = Context { is_address }
  names.constants["TEN"] = Constant { value: 10, type_of: :int32 }
  value = read_sum(edit names, edit input, edit context) catch e {
    return match e {
      scan.ParseError(error) => error.message
      TooDeep(_) => "too deep"
    }
  }

  input.expect_end()
  names.sum_text(value.sum)
}

test "constants follow C's precedence" {
  expect reduced("2 + 3 * 4 - TEN") == "4"
  expect reduced("10 - 3 - 2") == "5"
  expect reduced("1 << 2 + 1 | 1") == "9"
  expect reduced("(0x70 >> 4) & 6 ^ 1") == "7"
  expect reduced("4 ^ 6 & 3") == "6"
    and reduced("1 | 2 ^ 3") == "1"
    and reduced("6 & 1 << 2") == "4"
  expect reduced("32 >> 1 + 1") == "8"
    and reduced("1 + 7 % 4") == "4"
    and reduced("1 + 6 / 2") == "4"
  expect reduced("__alignof__(short[3]) + _Alignof(__signed__ long)") == "10"
  expect reduced("-7 / 2") == "-3" and reduced("-7 % 2") == "-1"
}

test "multiples of variables are collected" {
  expect reduced("i * 0x28 + 0xc") == "40*i + 12"
  expect reduced("(i * 5 + j - 1) << 3") == "40*i + 8*j - 8"
  expect reduced("i - (j - i) /* twice */ + -4") == "2*i - j - 4"
  expect reduced("i - i") == "0"
  expect reduced("i + 0xfffffffffffffff0") == "i - 16"
}

test "what isn't linear becomes an index of its own" {
  expect reduced("(i & 7) * 4 + 1") == "4*(i & 7) + 1"
  expect reduced("4 * y * w + 4 * x") == "4*(y * w) + 4*x"
  expect reduced("(y + 1) * w * 4") == "4*((y + 1) * w)"
  expect reduced("i / 2") == "i / 2"
}

test "a comment after an index isn't part of it" {
  expect reduced("i / 2 // half") == "i / 2"
  expect reduced("(i & 7 /* low */) + (i & 7)") == "2*(i & 7)"
}

test "a cast to a pointer scales what's added to it" {
  expect reduced("(int *)p + i + 3") == "p + 4*i + 12"
  expect reduced("(char *)((short *)p - 1) + sizeof(long[2])") == "p + 14"
  expect reduced("2 + (void **)p") == "p + 16"
  expect reduced("(long)(int *)p + (unsigned long)i * 4") == "p + 4*i"
}

test "a narrowing cast or a load is an index of its own" {
  expect reduced("(long)(int)(i + 1) * 4 + (char)2") == "4*(int)(i + 1) + 2"
  expect reduced("8 * *(int *)(p + 4)") == "8*(*(int *)(p + 4))"
}

test "a cast of a constant has C's value" {
  expect reduced("(_Bool)1 + (bool)0 + (char)127") == "128"
  expect reduced("(_Bool)2 + (char)128") == "-127"
  expect reduced("(bool)2", is_address: false) == "1"
  expect reduced("(char)300 + (_BYTE)-1", is_address: false) == "299"
}

test "unsigned constants wrap, and signed ones don't" {
  expect reduced("-1UL >> 60", is_address: false) == "15"
    and reduced("-1u >> 28", is_address: false) == "15"
  expect reduced("0xffffffffffffffff * 0xffffffffffffffff", is_address: false) == "1"
  expect reduced(each("40 * 100000000", "1 << 32", "3 << 31"), is_address: false)
    == "this overflows, or divides by zero"
  expect reduced("40 * 100000000 + (1 << 32)") == "8294967296"
}

test "bad casts are refused" {
  expect reduced("(int *)p * 2") == "a pointer can only have a number added or subtracted"
  expect reduced("(struct s *)p + 1") == "the layout of struct s isn't known"
  expect reduced("(float)i") == "expected a cast to an integer or a pointer"
}

test "bad arithmetic is refused" {
  expect reduced(each("1 / 0", "1 % 0", "2 << 63", "1 >> 64", "i * 0x4000000000000000 * 2"))
    == "this overflows, or divides by zero"
  expect reduced("i * 0x4000000000000000 + i * 0x4000000000000000")
    == "this overflows, or divides by zero"
  expect reduced(each("-(1L << 63)", "-(i * 0x8000000000000000)")) == "this overflows"
  expect reduced(each("--i", "j--i")) == "-- changes a variable"
  expect reduced("4 +") == "expected a number or a name"
  expect reduced("4x") == "4x isn't a number"
  expect reduced("n + 1", is_address: false) == "n isn't a known constant"
  expect reduced("(".repeat(1000)) == "too deep"
}
