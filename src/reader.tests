const records = `
  struct conn { int fd; struct conn *next; char name[8]; };
  typedef struct conn conn_t;
  typedef struct { int x; } point;
  struct opaque;
  enum { N = 3 };
  `

// Says what `c` is at the end of a source's last unclosed block, or else gives the error.
fn meaning_of_c(text: Str) -> Text {
  source = source.read(text) catch e { panic("{e}") }
  var reader = Reader.new(declarations.parse(records) catch e { panic("{e}") }, source)
  reader.read_statements() catch e { return "{e.line}: {e.message}" }
  match reader.names.meaning(reader.scope, "c") {
    none => "nothing"
    some(:constant(number)) => "{number.value}"
    some(:type_name(named)) => "type {reader.scope.layout.types[named.id].name}"
    some(:variable(variable)) => {
      base: Text = if variable.pointee is some(to) {
        " to {reader.scope.layout.types[to.record].name}"
      } else {
        ""
      }

      cast: Text = if variable.cast is some(spelled) { " as {spelled.text}" } else { "" }
      "{reader.scope.layout.types[variable.declared.id].name}{base}{cast}"
    }
  }
}

test meaning_of_c {
  "static const struct conn *a = f(1, 2), *const c = 0;" => "struct conn * to struct conn"
  "conn_t __far *c UNUSED;"                         => "struct conn * to struct conn"
  "typedef conn_t *P; P c;"                         => "struct conn * to struct conn"
  "typedef struct \{ int x; } point; point *c;"     => "point * to point"
  "struct conn \{ int other; }; struct conn *c;"    => "struct conn * to struct conn"
  "struct mine \{ struct conn *c; } *c;"            => "an unknown type *"
  "struct opaque *c;"                               => "struct opaque *"
  "struct conn **c, d;"                             => "struct conn **"
  "unsigned __int64 static c[2][3];"                => "unsigned long long[2][3]"
  "HANDLE c;"                                       => "an unknown type"
  "FOO byte, (__cdecl *c)(int);"                    => "function *"
  "FOO (*c)(int);"                                  => "function *"
  "typedef long __int64; __int64 c;"                => "long"
  "typedef FOO byte; byte c;"                       => "an unknown type"
  "typedef int c __attribute__((vector_size(16)));" => "type an unknown type"
  "enum e \{ a = 4, b, c };"                        => "6"
  "enum \{ a = f(1), c };"                          => "an unknown type"
  "a: if (x) y = 1; else \{ } short c;"             => "short"
}

test "a name ends with its block" {
  expect meaning_of_c(
    each(
      "void f(int c);",
      "int __usercall f@<eax>(int c@<ebx>) \{ long c; }",
      "f(a, c) char *a; int c; \{ }",
      "for (int c = 0;;) if (c) do c--; while (c); else \{ }",
      "g(c); a = b * c;",
    )
  ) == "nothing"
}

test meaning_of_c {
  "__int64 c /* points to struct conn */ = 0;"      => "long long to struct conn as (__int64)"
  "static uint a, *const c /* points to conn_t */;" => "unsigned int * to struct conn as (uint *)"
  "char *const *c /* points to point */;"           => "char ** to point as (char *const *)"
  "int (*c /* points to point */)[2];"              => "int[2] * to point"
  "extern long c /* points to point */; long c;"    => "long to point as (long)"
  "long c; /* points to nothing */"                 => "long"
  "\nlong c /* points to struct con */;"            => "2: \"struct con\" isn't a known record"
  "f(long c /* points to struct opaque */) \{}"     => "1: \"struct opaque\" isn't a known record"
  "long c /* points to int */;"                     => "1: \"int\" isn't a known record"
}

test "only a pointer or a pointer-wide integer can have a mark" {
  declaration =
    each("int c @", "double c @", "HANDLE c @", "long c @[1]", "long c @()", "typedef long c @")
  expect meaning_of_c("{declaration.replace("@", "/* points to point */")};")
    == "1: c can't be a base, since it isn't a pointer or a pointer-wide integer"
}
