import ./declarations

const records = `
  struct conn { int fd; struct conn *next; char name[8]; };
  typedef struct conn conn_t;
  typedef struct { int x; } point;
  struct opaque;
  enum { N = 3 };
  `

// Says what `c` is at the end of a source, or else gives the error.
fn meaning_of_c(text: Str) -> Text {
  source = source.read(text) catch e { panic("{e}") }
  var reader = Reader.new(declarations.parse(records) catch e { panic("{e}") }, source)
  reader.read_statements() catch e { return "{e.line}: {e.message}" }
  match reader.meaning("c") {
    none => "nothing"
    some(:constant(number)) => "{number.value}"
    some(:type_name(named)) => "type {reader.scope.layout.types[named.id].name}"
    some(:variable(variable)) => {
      base: Text = if variable.pointee is some(to) {
        " to {reader.scope.layout.types[to.record].name}"
      } else {
        ""
      }

      cast: Text = if variable.cast is some(spelled) { " as {spelled.text}" } else { "" }
      "{reader.scope.layout.types[variable.declared.id].name}{base}{cast}"
    }
  }
}

test meaning_of_c {
  "static const struct conn *a = f(1, 2), *const c = 0;" => "struct conn * to struct conn"
  "conn_t __far *c UNUSED;"                         => "struct conn * to struct conn"
  "typedef conn_t *P; P c;"                         => "struct conn * to struct conn"
  "typedef struct \{ int x; } point; point *c;"     => "point * to point"
  "struct conn \{ int other; }; struct conn *c;"    => "struct conn * to struct conn"
  "struct mine \{ struct conn *c; } *c;"            => "an unknown type *"
  "struct opaque *c;"                               => "struct opaque *"
  "struct conn **c, d;"                             => "struct conn **"
  "unsigned __int64 static c[2][3];"                => "unsigned long long[2][3]"
  "HANDLE c;"                                       => "an unknown type"
  "FOO byte, (__cdecl *c)(int);"                    => "function *"
  "FOO (*c)(int);"                                  => "function *"
  "typedef long __int64; __int64 c;"                => "long"
  "typedef FOO byte; byte c;"                       => "an unknown type"
  "typedef int c __attribute__((vector_size(16)));" => "type an unknown type"
  "enum e \{ a = 4, b, c };"                        => "6"
  "enum \{ a = f(1), c };"                          => "an unknown type"
  "a: if (x) y = 1; else \{ } MACRO(x) short c;"    => "short"
}

test "a name ends with its block" {
  expect meaning_of_c(
    each(
      "void f(int c);",
      "int __usercall f@<eax>(int c@<ebx>) \{ long c; }",
      "f(a, c) char *a; int c; \{ }",
      "for (int c = 0;;) if (c) do c--; while (c); else \{ }",
      "g(c); a = b * c;",
    )
  ) == "nothing"
}

test meaning_of_c {
  "__int64 c /* points to struct conn */ = 0;"      => "long long to struct conn as (__int64)"
  "static uint a, *const c /* points to conn_t */;" => "unsigned int * to struct conn as (uint *)"
  "char *const *c /* points to point */;"           => "char ** to point as (char *const *)"
  "int (*c /* points to point */)[2];"              => "int[2] * to point"
  "extern long c /* points to point */; long c;"    => "long to point as (long)"
  "long c@<rdi> /* points to point */;"             => "long to point as (long)"
  "long c; /* points to nothing */"                 => "long"
  "\nlong c /* points to struct con */;"            => "2: \"struct con\" isn't a known record"
  "f(long c /* points to struct opaque */) \{}"     => "1: \"struct opaque\" isn't a known record"
  "long c /* points to int */;"                     => "1: \"int\" isn't a known record"
}

test "only a pointer or a pointer-wide integer can have a mark" {
  declaration =
    each("int c @", "double c @", "HANDLE c @", "long c @[1]", "long c @()", "typedef long c @")
  expect meaning_of_c("{declaration.replace("@", "/* points to point */")};")
    == "1: c can't be a base, since it isn't a pointer or a pointer-wide integer"
}

// Describes each access in a function's body by its cast and its address, or else its problem.
fn accesses_in(statements: Str) -> Text {
  parameters =
    "conn_t *c, uint *p /* points to point */, long i, unsigned k, DWORD u, volatile int v"
  source = source.read("void f({parameters}) \{ {statements}; }") catch e { panic("{e}") }
  (_, _, bodies) = read(declarations.parse(records) catch e { panic("{e}") }, source) catch e {
    panic("{e}")
  }

  body = bodies.first() else return "none"
  var found = List<Text>()
  for site in body.sites {
    :access(cast) = site.spelling else continue
    terms = site.address.terms.map(
      term => "{term.factor}[{source.text_of(body.operands[term.variable].span)}]"
    )
    found.push(
      if site.problem is some(problem) {
        problem.name
      } else {
        "{cast} {terms.join(" ")} {site.address.constant}"
      }
    )
  }

  found.join("; ")
}

test accesses_in {
  "v = *(int *)(c + 1)"                                => "(int *) 1[c] 24"
  "((short*)c)[i - N] = 2[p]"                          => "(short*) 1[c] 2[i] -6; (uint *) 1[p] 8"
  "*(int *)((long)c + (i << 2) + sizeof *c + sizeof(uint))" => "(int *) 1[c] 4[i] 28"
  "*(int *)(c->name + 4 * (i & 7))"                    => "(int *) 1[c] 4[i & 7] 16"
  "*((char *)&c->next + 4L * (k - 1))"                 => "(char *) 1[c] 4[k] 4"
  "*((char *)c + 4L * (k + 0xffffffff) + -k)"          => "(char *) 1[c] 4[(k + 0xffffffff)] 1[-k] 0"
  "*((char *)c + 4 * (long)(u + 1) + (long)(i * 0.5))" => "(char *) 1[c] 4[(long)(u + 1)] 1[(long)(i * 0.5)] 0"
  "**(long **)p"                                       => "(long **) 1[p] 0; (long *) 1[*(long **)p] 0"
  "*(int *)&p[1]"                                      => "(uint *) 1[p] 4; (int *) 1[p] 4"
  "each(x) *(int *)c = 0"                              => "(int *) 1[c] 0"
  "int a[] = \{ [1] = (\{ int c; *p; }), .x = (point)\{ *p } }" => "(uint *) 1[p] 0; (uint *) 1[p] 0"
  "*(int *)(c + g(i))"                                 => "call"
  "*p++; *(int *)(c + (i = 1)); p[v]"                  => "side_effect; side_effect; side_effect"
  "p[i ? 1 : 2]; p[~i]; p[i < 2]; p[(g)(i)]"           => "unreadable; unreadable; unreadable; unreadable"
}

test "only a cast or a mark makes an access" {
  expect accesses_in(
    each(
      "c[1].fd + (*c).fd + c->name[i] + ((point *)c)->x",
      "*(int *)g(c) + *(int *)(i + 4)",
      "*(float *)&c->fd",
      "\{ char *c; *(int *)c; }",
      "for (char *p = 0;;) if (i) p[1]; else each(x) \{ *p; }",
    )
  ) == "none"
}
