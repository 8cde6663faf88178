import sim

// Lists the members of `struct s` with their types and offsets, and then its size.
fn described(text: Str) -> Text {
  names = parse(text) catch e { return "{e.line}:{e.column}: {e.message}" }
  whole = names.layout.types[names.tags.get("struct s") else panic("the test defines it")]
  :record(record) = whole.shape else panic("the test defines it")
  var parts = List<Text>()
  for id in record.members {
    member = names.layout.members[id]
    parts.push("{names.layout.types[member.type_id].name} {member.name else "_"}@{member.offset}")
  }

  "{parts.join(", ")} = {whole.size}"
}

test "arithmetic types, in any of their spellings" {
  expect described(`struct s { char a; long const unsigned int b; signed c, d; uint16_t e; };`)
    == "char a@0, unsigned long b@8, int c@16, int d@20, unsigned short e@24 = 32"
  expect described(`struct s { char signed a; double long b; };`)
    == "signed char a@0, long double b@16 = 32"
}

test "declarators nest as in C" {
  expect described(`struct s { int *a[2], (*b)[2], c[2][3]; void (*f[2])(int (*)(char)); };`)
    == "int *[2] a@0, int[2] * b@16, int[2][3] c@24, function *[2] f@48 = 64"
}

test "a function's parameters don't have to be understood" {
  parameters =
    each("FILE *f", "int n, int a[n]", "struct s \{ char c; } a", "int a __attribute__((unused))")
  expect described("typedef int (*F)({parameters}); struct s \{ F f; };") == "function * f@0 = 8"
}

test "typedefs, enums, comments and forward references" {
  text = """
    enum color \{ RED, GREEN = 3, COUNT, };  // COUNT is 4
    typedef struct s S, *Link;
    typedef struct \{ short x, y; } Point;
    struct s \{ Link next; /* one each */ Point at[COUNT]; enum color c; char tail[]; };
    """
  expect described(text) == "struct s * next@0, Point[4] at@8, enum color c@24, char[] tail@28 = 32"
}

test "an anonymous union is a member with no name" {
  expect described(`struct s { char tag; union { int i; double d; }; };`)
    == "char tag@0, unnamed union _@8 = 16"
}

test described {
  `struct s { foo x; };`                   => "1:12: foo isn't a known type"
  `struct s { short long x; };`            => "1:12: long short isn't a known type"
  `struct s { struct s x; };`              => "1:21: the layout of struct s isn't known"
  `struct s { void x[2]; };`               => "1:17: the layout of void isn't known"
  `struct s { int x[-1]; };`               => "1:18: an array can't have -1 elements"
  `struct s { int x[1L << 60]; };`         => "1:16: this array is too large"
  `struct s { int x[-1UL]; };`             => "1:18: 18446744073709551615 is too large"
  `struct s { int x[(long)(int *)4]; };`   => "1:18: expected an integer of at most 64 bits"
  `struct s { char x[1L << 48], y; };`     => "1:8: struct s is too large"
  `struct s { int x; union { int x; }; };` => "1:8: struct s has two members named x"
  `struct s { struct s { int x; } y; };`   => "1:8: struct s is defined twice"
  `struct s { struct t { int x; }; };`     => "1:31: expected a member's name"
  `struct s { void (*f)(int; };`           => "1:22: ( is never closed"
}

test "a count is worked out in C's types" {
  expect described(`struct s { char pad[8 + -sizeof(int) % 8]; int x; };`)
    == "char[12] pad@0, int x@12 = 16"
  expect described(`enum { TOP = 1 << 31 }; struct s { char a[9 + (TOP >> 28)]; };`)
    == "char[1] a@0 = 1"
  expect described(`enum e { BACK = -sizeof(int) }; struct s { enum e a; };`)
    .ends_with("its values don't fit in 32 bits")
}

test "attributes pack and align" {
  expect described(`struct __attribute__((packed)) s { char a; int b; };`)
    == "char a@0, int b@1 = 5"
  expect described(`struct s { char a; int b; } __attribute__((__packed__, aligned(4), unused));`)
    == "char a@0, int b@1 = 8"
  expect described(
    `struct s { char a, b __attribute__((aligned(8))); int c __attribute__((packed)); };`
  ) == "char a@0, char b@8, int c@9 = 16"
  expect described(`struct s { __volatile__ char __attribute__((aligned(4))) a, b; };`)
    == "char a@0, char b@4 = 8"
  expect described(`struct s { int a __attribute__((vector_size(16))); };`)
    == "1:50: the attribute vector_size isn't supported"
  expect described(`struct s { int a; } __attribute__((aligned(3)));`)
    == "1:44: 3 isn't a power of two"
}

test "a record has its last alignment, and a member its largest" {
  expect described(`struct __attribute__((aligned(16))) s { char a; } __attribute__((aligned(4)));`)
    == "char a@0 = 4"
  expect described(`struct s { char a, b __attribute__((aligned(16), aligned(4))); };`)
    == "char a@0, char b@16 = 32"
}

test "a layout that would be a guess is refused" {
  expect described(`struct s { int a:3 __attribute__((aligned(8))); };`)
    .ends_with("the attribute aligned isn't supported")
  expect described(`__attribute__((packed)) struct s { char a; int b; };`)
    .ends_with("put the attribute after the record's braces")
  expect described(
    "struct s \{ int a; } __attribute__(({each("ms_struct", "copy(x)", "mode(DI)")}));"
  ).ends_with(" isn't supported")
  expect described(`struct s { int a; } __attribute__((aligned(0)));`)
    .ends_with("0 can't be an alignment")
  expect described(`struct s { enum later a; };`).ends_with("enum later isn't a known type")
  expect described(each("#pragma ms_struct on", "#pragma pack(32)", "#pragma pack(push, N)"))
    == "1:2: this needs the preprocessor, as in cc -E -P"
  expect described("#define N 2\n#pragma pack(N)")
    == "2:2: this needs the preprocessor, as in cc -E -P"
}

test "#pragma pack lasts until it's undone" {
  record = `struct s { char a; long b; };`
  expect described("#pragma pack(push, 2)\n{record}\n#pragma pack(pop)")
    == "char a@0, long b@2 = 10"
  expect described("#pragma pack(4)\n#pragma pack(push, 1)\n#pragma pack(pop)\n{record}")
    == "char a@0, long b@4 = 12"
  expect described("#pragma pack(1)\n#pragma pack()\n{record}") == "char a@0, long b@8 = 16"
}

test "a Windows packing header pushes or pops" {
  record = `struct s { char a; __int128 b; };`
  size = each(1, 2, 4, 8)
  push = "#include <pshpack{size}.h>"
  pop = each("#include <poppack.h>", "#pragma pack(pop)")
  expect described("{push}\n{record}\n{pop}") == "char a@0, __int128 b@{size} = {size + 16}"
  expect described("{push}\n{pop}\n{record}") == "char a@0, __int128 b@16 = 32"
  expect described("#pragma pack(2)\n{push}\n{pop}\n{record}") == "char a@0, __int128 b@2 = 18"
}

test "a packing header's name has any case, and may be in any folder" {
  line = each(
    `#include "pshpack1.h"`,
    `#include<PSHPACK1.H>// packed`,
    `# include /* packed */ <sdk//um/PshPack1.h>`,
    `#include "C:\Program Files\sdk\pshpack1.h"`,
  )
  expect described("{line}\nstruct s \{ char a; int b; };") == "char a@0, int b@1 = 5"
}

test "any other header is skipped" {
  name = each(
    `<mypshpack1.h>`,
    `<pshpack1.hpp>`,
    `<pshpack16.h>`,
    `<pshpack1>`,
    `"pshpack1.h/other.h"`,
    `"my poppack.h"`,
    `<other.h> // <sdk/pshpack1.h>`,
    `HEADER`,
  )
  expect described("#include {name}\nstruct s \{ char a; int b; };") == "char a@0, int b@4 = 8"
}

test "poppack.h is refused if nothing was pushed" {
  expect described("#pragma pack(1)\n#include <poppack.h>") == "2:2: nothing was pushed"
}

test "a pop that can't be read is refused, first of all if nothing was pushed" {
  pop = each("#pragma pack(pop, 1)", "#pragma pack(pop) x")
  expect described(pop) == "1:2: nothing was pushed"
  expect described("#pragma pack(push)\n{pop}")
    == "2:2: this needs the preprocessor, as in cc -E -P"
}

test "a backslash joins two lines, even in a comment" {
  expect described("struct s \{ int a; // C:\\dir\\\n int b;\n int c; };") == "int a@0, int c@4 = 8"
  expect described("#define N \\\r\n 3\nstruct s \{ char a[N]; };") == "char[3] a@0 = 3"
  expect described("// a\\\nb\rstruct s \{ foo x; };") == "3:12: foo isn't a known type"
}

test "a directive counts inside a function too" {
  expect described("void f(void) \{\n#pragma pack(1)\n}\nstruct s \{ char a; int b; };")
    == "char a@0, int b@1 = 5"
  expect described("void f(void) \{\n#if 0\n#pragma pack(1)\n#endif\n}")
    == "2:2: this needs the preprocessor, as in cc -E -P"
}

test "arithmetic in #pragma pack is refused, since GCC ignores the line" {
  expect described(each("#pragma pack(1 + 1)", "#pragma pack(push, (2))"))
    == "1:2: this needs the preprocessor, as in cc -E -P"
}

test "a number can be defined, but other macros are refused" {
  expect described(
    "#include <stdint.h>\n#pragma once\n#define N (2 + 1) // rows\nstruct s \{ char a[N * 2]; };"
  ) == "char[6] a@0 = 6"
  expect described(each("#define N 2 + 1", "#define F(x) 1", "#define int long", "#if 0"))
    == "1:2: this needs the preprocessor, as in cc -E -P"
  expect described("#pragma pack(pop)") == "1:2: nothing was pushed"
}

test "bit-fields that share bytes are one member" {
  expect described(`struct s { unsigned a:3, b:6, :7, c:8; char d; };`)
    == "bit-fields a/b _@0, bit-field c _@2, char d@3 = 4"
  expect described(`struct s { int a:3, b:31, :0; char c:1; long :3; };`)
    == "bit-field a _@0, bit-field b _@4, bit-field c _@8 = 12"
  expect described(`struct s { int a:3, b:31; } __attribute__((packed));`)
    == "bit-fields a/b _@0 = 5"
  expect described(`struct s { char a:9; };`) == "1:17: char can't be a field of 9 bits"
  expect described(`struct s { float a:1; };`) == "1:18: float can't be a field of 1 bits"
}

test "functions and variables are skipped" {
  text = `
    extern int f(const char *s, ...) __asm__("" "f;") __attribute__((nonnull(1)));
    static inline int g(void) { if (1) { return '}'; } }
    struct t *h(void);
    __attribute__((weak)) void w(void);
    static const struct { int x; } list[] = { { 1 } };
    int table[] = { 1, 2 }, count;
    const char *trap = "\"; struct s { char b; };";;
    __extension__ typedef long long wide;
    struct s { wide a; };
    `
  expect described(text) == "long long a@0 = 8"
  expect described(`struct s { int a; } PACKED;`).starts_with("1:21: expected")
}

test "a declaration that no record uses doesn't stop the run" {
  unused = each(
    `_Noreturn void die(const char *why);`,
    `__inline__ int one(void) { return 1; }`,
    `__thread int last;`,
    `__attribute__((aligned(16))) char buffer[64];`,
    `typedef enum __attribute__((packed)) { A } tiny;`,
    `typedef __attribute__((aligned(16))) int wide;`,
  )
  expect described("{unused} struct s \{ int a; };") == "int a@0 = 4"
}

test "an attribute may come before a member's type" {
  expect described(`struct s { char a; __attribute__((deprecated, aligned(4))) char b, c; };`)
    == "char a@0, char b@4, char c@8 = 12"
}

test "a record isn't skipped along with a variable or a function" {
  text = each(
    `static struct s { int a; } one;`,
    `extern const struct s { int a; } *all[], other;`,
    `static struct { struct s { int a; } in; } one = { { 1 } };`,
    `int (*rows(void))[3] { return 0; } struct s { int a; };`,
  )
  expect described(text) == "int a@0 = 4"
  expect described(`static struct s { int a; } PACKED one;`) == "1:28: expected a variable's name"
  expect described(`extern "C" { struct s { int a; }; }`) == "1:12: expected ;"
  expect described(`struct PACKED s { int a; };`) == "1:17: expected ;"
}

test "a type that can't be worked out is only refused where it's used" {
  text = `
    enum wide { A = -1, B = 0x80000000 };
    enum hard { C = 1 ? 2 : 3 };
    enum tiny { D } __attribute__((packed));
    enum __attribute__((packed)) small { E };
    typedef __attribute__((aligned(8))) int after;
    __attribute__((aligned(8))) typedef int before;
    typedef int word __attribute__((mode(DI)));
    `
  expect described("{text} struct s \{ word *a; };") == "word * a@0 = 8"
  expect described("{text} struct s \{ enum wide a; };")
    .ends_with("enum wide isn't known: on line 1, its values don't fit in 32 bits")
  expect described(
    "{text} struct s \{ {each("enum hard", "enum tiny", "enum small", "word", "after", "before")} a; };"
  ).contains(" isn't known: ")
  expect described("{text} struct s \{ int a[C]; };").ends_with("C isn't a known constant")
}

test "deep nesting is refused" {
  expect described(`struct { `.repeat(1000)).ends_with("this is nested too deeply")
  expect described("typedef int a{"(int b".repeat(1000)}{")".repeat(1000)};")
    .ends_with("this is nested too deeply")
  expect described("typedef char a{"[1]".repeat(1000)};").ends_with("this is nested too deeply")
}

// Describes the qualifiers of a record's only member, from the member to the last thing it points
// to.
fn qualifiers_of(member: Str) -> Text {
  typedefs = "typedef const char *name; const typedef int fixed; typedef volatile int row[2];"
  names = parse("{typedefs} struct s \{ {member} };") catch e { panic("{e}") }
  var left = copy (names.layout.members.last() else panic("it has one")).qualifiers, text = ""
  while left != qualifiers.plain() {
    own = left.own()
    text.add("({if own.is_const { "c" } else { "" }}{if own.is_volatile { "v" } else { "" }})")
    left = left.of_pointee()
  }

  text
}

test qualifiers_of {
  "int *restrict *x;"                    => ""
  "const int x[2];"                      => "(c)"
  "unsigned volatile long const x;"      => "(cv)"
  "const __attribute__((packed)) int x;" => "(c)"
  "int *const *x;"                       => "()(c)"
  "const int (*volatile x[2])[3];"       => "(v)(c)"
  "volatile name x;"                     => "(v)(c)"
  "fixed *x;"                            => "()(c)"
  "const row x;"                         => "(cv)"
  "const struct \{ int y; };"            => "(c)"
}

// A ~ is a place between two tokens.
const spaced_records = `
  ~#~include~<stdint.h>~
  ~#~include~<sdk//um/*/other.h>~
  ~#~include~"a/*b.h"~
  ~#~pragma~message~(~"/* \" //"~'"'~)~
  ~#~define~N~(~2~+~1~)~
  ~#~define~M~-~-~2~
  ~#~pragma~pack~(~push~,~2~)~
  ~#~include~<pshpack1.h>~
  ~void~f~(~void~)~{~
  ~#~include~"poppack.h"~
  ~}~typedef~int~(~*~F~)~(~int~a~,~
  ~#~include~<a//b.h>~
  ~int~b~)~;~enum~{~A~=~N~<<~1~}~;~
  ~struct~s~{~char~a~[~N~]~;~long~b~[~M~]~;~F~f~;~int~c~:~A~;~}~__attribute__~(~(~unused~)~)~;~
  ~#~pragma~pack~(~pop~)~
  `

const comments: List<Text> = [
  "/**/",
  "/*\n*/",
  "/*/ a\r\n b **/",
  "/* don't\n\" ) } ; */",
  "/* //\n#include <pshpack1.h>\n#pragma pack(pop)\n#if 0 */",
  "/* a \\\n b \n /* c *\\\n/",
]

const spaced_layout = "char[3] a@0, long[2] b@4, function * f@20, bit-field c _@28 = 30"

test "a comment is a space, wherever it is" {
  (pieces, comment) = (spaced_records.split('~').list(), each(comments))
  expect described(pieces.join(" ")) == spaced_layout
  expect described(pieces.join(comment)) == spaced_layout
  for at in 1..pieces.size {
    expect described("{pieces[..at].join(" ")}{comment}{pieces[at..].join(" ")}") == spaced_layout
  }
}

test "a directive ends with its line, unless a comment is open there" {
  line = each(
    "#define N 4 // a /* b",
    "#include <a.h> // a /* b",
    "#pragma mark don't /* a",
    "#pragma once /* a\n */ // b",
  )
  expect described("{line}\nstruct s \{ int a; }; /* c */") == "int a@0 = 4"
  expect described("#define N /* a\n b */ 4 /*\n*/\nfoo x;") == "4:1: foo isn't a known type"
}

// An @ is a line among some parameters.
const among_parameters: List<Text> = [
  "typedef void (*F)(int a,@int b);",
  "typedef void F(@FILE *f, int a[n]);",
  "typedef void (*F)(int (*inner)(int a,@int b), int c);",
  "typedef int (*(*F)(void))(int a,@int b), G(int);",
  "typedef char F[sizeof(void (*)(int a,@int b))];",
  "void f(int a,@int b);",
]

const packing_lines: List<Text> = [
  "#pragma pack(1)",
  "#pragma pack()",
  "#pragma pack(push, 1)",
  "#pragma pack(pop)",
  "#pragma pack(pop)\n#pragma pack(pop)",
  "#pragma pack(3)",
  "#include <pshpack1.h>",
  "# include /* a\n b */ <sdk//poppack.h>",
]

test "a packing directive among parameters does what it does after them" {
  (declaration, line) = (each(among_parameters), each(packing_lines))
  record = `struct s { char a; long b; };`
  start = "#pragma pack(4)\n#pragma pack(push, 2)\n"
  end = each(record, "\n#pragma pack(pop)\n{record}")
  expect described("{start}{declaration.replace("@", "\n{line}\n")}{end}")
    == described("{start}{declaration.replace("@", " ")}\n{line}\n{end}")
}

test "a packing directive among a member's parameters is refused" {
  record = each(
    "struct s \{ char c; void (*f)(int a,@int b); int x; };",
    "typedef struct s \{ struct \{ void (*f)(void (*)(int a,@int b)); } in; } S;",
    "static struct s \{ char c[sizeof(void (*)(int a,@int b))]; } one;",
  )
  refusal = described("#pragma pack(push, 2)\n{record.replace("@", "\n{each(packing_lines)}\n")}")
  expect refusal.starts_with("3:2: ")
}

test "any other directive among parameters is skipped, unless it chooses the packing" {
  (start, end) = each(
    ("typedef void (*F)(int a,", "); struct s \{ char c; F f; };"),
    ("struct s \{ char c; void (*f)(int a,", "); };"),
  )
  line =
    each("#ifdef A\nint x,\n#endif", "#include <a.h>", "#pragma mark :)", "/*\n#pragma pack(1)\n*/")
  expect described("{start}\n{line}\nint b{end}") == "char c@0, function * f@8 = 16"
  expect described("{start}\n#if 0\n#pragma pack(1)\n#endif\nint b{end}").starts_with("3:2: ")
}

test "a pop is refused just where nothing is pushed, and says so" (are_pushes: List<Bool>) {
  var text = "", depth = 0, wanted = "char a@0 = 1"
  for at, is_push in are_pushes {
    lines = if is_push {
      ["#pragma pack(push)", "#include <pshpack2.h>"]
    } else {
      ["#pragma pack(pop)", "#include <poppack.h>"]
    }

    text.add("{lines[Sim.below(2)]}\n")
    depth += if is_push { 1 } else { -1 }
    if depth < 0 {
      wanted = "{at + 2}:2: nothing was pushed"
      break
    }
  }

  (start, end) = [("", ""), ("void f(void) \{", "}"), ("typedef void F(", ");")][Sim.below(3)]
  expect described("{start}\n{text}{end}struct s \{ char a; };") == wanted
}
