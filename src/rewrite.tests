import sim
import ./declarations
import ./layout
import ./lists
import ./plans { Plans }
import ./questions

const records = `
  struct buf { char *data; int len, cap; };
  struct peer { int id; short port; struct buf *out; };
  struct conn {
    int fd;
    unsigned flags;
    struct peer *peer;
    int n;
    int ready[8];
    float rate;
    union { struct { int code; short why; } err; struct { int got, want; } io; } u;
  };
  struct mixed { _Bool on; char tag; short bits: 9; long count; struct { int x, y; } at; int m[4][4]; };
  struct node { struct node *kids[2]; void *any; struct hidden *other; char **rows; long size; struct conn *conn; };
  struct fixed { const int id; volatile int state; const char *name; void (*run)(void); };
  typedef struct { int x, y; } point;
  struct link { struct link *next; };
  struct task { long id; struct link link; };
  `

fn rewritten(file: [u8], near: Size = 8, target: layout.Target = :x86_64) -> Rewritten {
  names = declarations.parse(records, target) catch e { panic("{e}") }
  rewrite(names, file, report.Options { show_all: false, near }) catch e { panic("{e}") }
}

// Rewrites a function's body. The last line of each entry follows it.
fn in_function(body: Str) -> Text {
  start = """
    void f(struct conn *c, struct mixed *m, struct link *l, struct node *n,
      const struct conn *r, struct fixed *q, long a /* points to struct conn */,
      uint *p /* points to struct conn */, int i, unsigned k, float x, char *s, DWORD u) \{
    """
  done = rewritten("{start}{body};}")
  output = done.output.utf8_lossy()
  expect output.starts_with(start) and output.ends_with(";}")
  reasons = done.left.map(entry => " | {(entry.lines().last() else panic("it has two")).trim()}")
  output[start.size..output.size - 2] + reasons.join("")
}

test "a path stands alone just if the field has the access's type" {
  for (body, wanted) in [
    ("*(_DWORD *)(a + 4)", "((struct conn *)a)->flags"),
    ("*((int*)c + 1)", "*(int*)&c->flags"),
    ("((const int *)c)[5 + i]", "c->ready[i]"),
    ("p[13]", "*(uint *)&((struct conn *)p)->rate"),
    ("*(__int64 *)((char *)m + 8)", "m->count"),
    ("*(char *)m + *(_Bool *)m", "*(char *)&m->on + m->on"),
    ("((_Bool *)m)[1] + ((__int8 *)m)[1]", "*(_Bool *)&m->tag + m->tag"),
    ("((long *)m)[2]", "*(long *)&m->at"),
    ("((struct peer **)c)[1], ((void **)c)[1]", "c->peer, *(void **)&c->peer"),
    ("(*(void (__fastcall **)(FOO))((long)c + 8))(1)", "(*(void (__fastcall **)(FOO))&c->peer)(1)"),
    ("((long *)l)[-1]", "container_of(l, struct task, link)->id"),
    ("(*(int (*)[8])((char *)c + 20))[i]", "c->ready[i]"),
  ] {
    expect in_function(body) == wanted
  }
}

test "an index is written as C has to have it" {
  for (index, wanted) in [
    ("k", "k"),
    ("(long)k - 1", "(long)k - 1"),
    ("u - 1", "(long)u - 1"),
    ("undeclared - 1", "undeclared - 1"),
    ("(long)x + 1", "(long)x + 1"),
    ("(long)s", "(long)s"),
    ("(long)l - (long)(s + 1)", "(long)l - (long)(s + 1)"),
    ("(long)k * i", "(long)k * i"),
    ("2 * (k & 3)", "2*(long)(k & 3)"),
    ("s[i] - 'a' + c->n", "s[i] - 'a' + c->n"),
    ("(long)(k + 0xffffffff) - 1", "(long)(k + 0xffffffff) - 1"),
    ("*(uint *)((char *)c + 4) - 1L", "(long)c->flags - 1"),
    ("-*(int *)((char *)c + 4)", "-(*(int *)&c->flags)"),
    ("7&*(int *)c", "7&c->fd"),
  ] {
    expect in_function("*(int *)((char *)c + 20 + 4L * ({index}))") == "c->ready[{wanted}]"
  }
}

test in_function {
  "return*(int *)c"               => "return c->fd"
  "i/p[0] + p[0]++ + p[1]++"      => "i/ *(uint *)&((struct conn *)p)->fd + (*(uint *)&((struct conn *)p)->fd)++ + ((struct conn *)p)->flags++"
  "*(int *)(c)OR 1"               => "c->fd OR 1"
  "*(int *)&((char *)c)[16]"      => "c->n"
  "((int *)m)[6 + 5 * *(int *)c]" => "m->m[c->fd][c->fd]"
}

test "an access that's left is reported, and those inside it are replaced" {
  for (body, reason) in [
    ("*(short *)c", "part of int, 2 of its 4 bytes"),
    ("((long *)c)[2]", "starts in int and runs 4 bytes past it, into ready"),
    ("((short *)m)[1]", "bit-field bits, the right width"),
    (
      "*(int *)(a + 3 * i)",
      "no reading: no array at this offset from struct conn can be indexed by 3*i",
    ),
    ("*(volatile int *)c", "left as it is: it's volatile"),
    ("*(FOO *)c", "left as it is: the width of its type isn't known"),
    ("*(unsigned INT64 *)c", "left as it is: the width of its type isn't known"),
    ("*(PINT)(a + 4)", "left as it is: its address can't be read as one base plus an offset"),
    ("*(int *)((int)c + 4)", "left as it is: its address can't be read as one base plus an offset"),
    (
      "*(int *)(a + (long)c)",
      "left as it is: its address can't be read as one base plus an offset",
    ),
    ("*(int *)(a + (1L << 60))", "left as it is: its offset is larger than any record"),
    ("p[i++]", "left as it is: its address has a side effect"),
  ] {
    expect in_function(body) == "{body} | {reason}"
  }

  expect in_function("p[g(*(int *)c)]") == "p[g(c->fd)] | left as it is: its address has a call"
  expect in_function("((int *)c)[5 + *(short *)c]")
    == "c->ready[*(short *)c] | part of int, 2 of its 4 bytes"
}

test "neighbors go by source order, within one function" {
  (code, why) = ("*(int *)(g + 56);", "*(short *)(g + 60);")
  left_in = "long g /* points to struct conn */; struct buf *b; void f() \{"
  expect rewritten("{left_in} {code} {why} }", near: 1).left.is_empty()
  expect rewritten("{left_in} {code} *(long *)b; {why} }", near: 1).left.size == 1
  through_len = "*(int *)*(long *)((char *)b + 8);"
  expect rewritten("{left_in} {code} {through_len} {why} }", near: 2).left.size == 1
  expect rewritten("{left_in} {code} {through_len} {why} }", near: 1).left.size == 2
  expect rewritten("{left_in} {code} } void h() \{ {why} }").left.size == 1
  expect rewritten("{left_in} {code} long g /* points to struct conn */; {why} }").left.size == 1
}

test "every byte outside an access is kept" {
  start = concat(["\u{feff}struct conn *c;\r\n/* ", [0xff, 0xc3], " é */ \\\r\n"])
  end = concat(["\\\n;\r#define N *(int *)c\n", [0], "\"*(int *)c", [0xe9], "\""])
  done = rewritten(concat([start, "((in\\\nt *) /* gone */\nc)[é + 5]", end]))
  expect done.output == concat([start, "c->ready[é]", end])
}

test "a comment inside an access goes with it, unless it's in a piece that's kept" {
  expect in_function("*(int * /* a */)(/* b */ c) /* c */") == "c->fd /* c */"
  expect in_function("((uint * /* a */)c)[5 /* b */ + (i /* c */ & 3)]")
    == "*(uint * /* a */)&c->ready[i /* c */ & 3]"
}

test "a 32-bit target has 32-bit bases" {
  start = "f(int a /* points to struct conn */, uint k) \{"
  expect rewritten("{start} *(int *)(a + 4*k + 12); }", target: :i386).output.utf8_lossy()
    == "{start} ((struct conn *)a)->ready[k - 1]; }"
}

test "a load is a base just if it's a pointer to something that has a layout" {
  for (body, wanted) in [
    ("*(int *)*(_QWORD *)(a + 8)", "((struct conn *)a)->peer->id"),
    ("(*(int **)((char *)c + 8))[0]", "c->peer->id"),
    (
      "(*(short **)((char *)c + 8))[i * 8]",
      "(*(short **)&c->peer)[i * 8] | part of int, 2 of its 4 bytes; i counts struct peer (16 bytes)",
    ),
    ("**(uint **)((char *)c + 8)", "*(uint *)&c->peer->id"),
    ("*(char *)(*(long *)(((long *)n)[4]) + i)", "(*n->rows)[i]"),
    ("((char ***)n)[4][k][0]", "*n->rows[k]"),
    ("*(char *)(((long *)n)[5] + **(long **)((long)n + 32))", "(*n->rows)[n->size]"),
    ("*(int *)(((long *)n)[2] + 4)", "*(int *)(*(long *)&n->any + 4)"),
    ("*(int *)(((long *)n)[3] + 4)", "*(int *)(*(long *)&n->other + 4)"),
    ("*(int *)(((long *)n)[5] + 4)", "*(int *)(n->size + 4)"),
    ("*(short *)((char *)c->peer + 4)", "c->peer->port"),
    ("*(short *)(*(long *)&c->peer + 4)", "c->peer->port"),
    (
      "((long *)((long *)n)[*(char *)c])[5]",
      "n->kids[*(char *)c]->size | part of int, 1 of its 4 bytes",
    ),
    (
      "*(int *)(*(volatile long *)((long)c + 8))",
      "*(int *)(*(volatile long *)((long)c + 8)) | left as it is: its address has a side effect | left as it is: it's volatile",
    ),
  ] {
    expect in_function(body) == wanted
  }
}

test "loads of one path are one base" {
  code = "*(int *)(((long *)((long *)n)[i])[6] + 56)"
  why = each(
    "*(short *)(*(char **)(*(long *)(8*i + (long)n) + 48) + 60)",
    "((short *)n->kids[i]->conn)[30]",
  )
  expect in_function("{code}, {why}") == "n->kids[i]->conn->u.err.code, n->kids[i]->conn->u.err.why"
  expect in_function("{code}, {why.replace("i]", "k]").replace("*i", "*k")}").contains(" | ")
}

test "a chain of pointers can be longer than a list could nest" {
  chain = "*(long *)(".repeat(400) + "(long)n" + " + 8)".repeat(400)
  expect in_function(chain) == "*(long *)&n" + "->kids[1]".repeat(400)
}

test in_function {
  "*(uint *)&((int *)c)[5 + *(int *)c]"             => "*(uint *)&c->ready[c->fd]"
  "*(short *)&((int **)c)[1][1]"                    => "c->peer->port"
  "*(int *)(&((char *)c)[20 + 4 * *(char *)c] + 4)" => "c->ready[(*(char *)c) + 1] | part of int, 1 of its 4 bytes"
}

test "an access keeps its cast where the field alone wouldn't do the same" {
  for (body, wanted) in [
    ("i = *(int *)r + *(int *)q + g(*(int *)q)", "i = r->fd + q->id + g(q->id)"),
    ("*(int *)r = 1, ++(*(int *)q)", "*(int *)&r->fd = 1, ++(*(int *)&q->id)"),
    ("g(&*(int *)r), LOWORD(*(int *)r) = 1", "g(&*(int *)&r->fd), LOWORD(*(int *)&r->fd) = 1"),
    (`asm volatile ("" : "=m" (*(int *)r))`, `asm volatile ("" : "=m" (*(int *)&r->fd))`),
    ("*(int *)((long *)r)[1] = 1", "r->peer->id = 1"),
    ("((int *)q)[1]", "*(int *)&q->state"),
    ("((char **)q)[1], ((const char **)q)[1]", "*(char **)&q->name, q->name"),
    ("((char **)q)[1][1] = ((char **)q)[1][2]", "*(char *)&q->name[1] = q->name[2]"),
    ("((void (**)())q)[2](), (*((void (**)())q)[2])(1)", "q->run(), (**(void (**)())&q->run)(1)"),
    ("((void (__fastcall **)(void))q)[2]()", "(*(void (__fastcall **)(void))&q->run)()"),
    ("&((long long *)m)[1] - (long long *)s", "&*(long long *)&m->count - (long long *)s"),
  ] {
    expect in_function(body) == wanted
  }
}

test "a macro of the source is only read if it's surely a number or an integer type" {
  unsure = " | left as it is: its address has a name whose meaning depends on the preprocessor"
  for (lines, access, wanted) in [
    ("#define N (0x10) // n", "*(int *)((long)c + N)", "c->n"),
    ("#define DW unsigned int", "((DW *)c)[1]", "c->flags"),
    ("#define API", "API uint j; ((int *)c)[j + 4L]", "API uint j; c->ready[(long)j - 1]"),
    ("#define byte int", "*(byte *)c", "c->fd"),
    (
      "#define byte BIG",
      "*(byte *)m",
      "*(byte *)m | left as it is: the width of its type isn't known",
    ),
    ("#define set(x) x = 1", "set(*(int *)r)", "set(*(int *)&r->fd)"),
    ("#define N i + 1", "p[5 + N]", "p[5 + N]{unsure}"),
    ("#ifndef N\n#define N 1\n#endif", "p[N]", "p[N]{unsure}"),
    ("#define N 1\n#undef N", "p[N]", "p[N]{unsure}"),
    ("#define c m", "*(int *)c", "*(int *)c{unsure}"),
    ("#if A\nchar *c;\n#endif", "*(int *)c", "*(int *)c{unsure}"),
    ("#if A\nchar *c;\n#else", "*(int *)c", "*(int *)c{unsure}"),
    ("#if A\nstruct buf *b;\n#else\nstruct buf *b;\n#endif", "((int *)b)[2]", "b->len"),
    ("#if A\nuint j;\n#else\nint j;\n#endif", "((int *)c)[j + 4]", "c->ready[(long)j - 1]"),
    (
      "",
      "p[1\n#if A\n+ 3\n#endif\n]",
      "p[1\n#if A\n+ 3\n#endif\n] | left as it is: it has a directive in it",
    ),
  ] {
    expect in_function("\n{lines}\n{access}") == "\n{lines}\n{wanted}"
  }
}

test "a path doesn't use a name that's hidden" {
  hidden = " | left as it is: its path needs a name that the source uses for something else"
  for (before, access, wanted) in [
    ("\n#define fd 3\n", "*(int *)c, p[1]", "*(int *)c, ((struct conn *)p)->flags{hidden}"),
    ("\n#define peer 3\n", "*((int **)c)[1]", "*((int **)c)[1]{hidden}{hidden}"),
    ("struct conn \{ char z; };", "p[1], *(int *)c", "p[1], c->fd{hidden}"),
    ("struct conn \{ char z; } *z;", "*(int *)z", "*(int *)z"),
    ("long t /* points to point */; int point;", "*(int *)t", "*(int *)t{hidden}"),
    ("long t /* points to point */; \{ int point; }", "*(int *)t", "((point *)t)->x"),
    ("int uint;", "*p", "*(__typeof__(p))&((struct conn *)p)->fd"),
  ] {
    expect in_function("{before}{access}") == "{before}{wanted}"
  }
}

// Returns accesses through two bases, one on each line, which a list and a source read alike.
fn typed_accesses(models: [plans.Model]) -> List<Text> {
  var pool = questions.in_places(models) + questions.in_elements(models[0], 8), lines = List<Text>()
  while lines.size < 16 and not pool.is_empty() {
    question = pool.swap_remove(Sim.below(pool.size))
    cast: Text = question.cast else "char[{question.width else 1}]"
    pointer = if cast.has('[') { cast.replace("[", " (*)[") } else { "{cast} *" }
    base = if Sim.below(4) == 0 { "q" } else { "p" }
    lines.push("*({pointer})((char *){base} + {question.offset.text()})")
  }

  lines
}

type Near = Int where 0 <= it <= 9

test "an access is replaced by a list's one best field, or else has its entry" (
  shapes: Plans,
  near: Near,
) {
  made = plans.build(shapes)
  models = made.models[Sim.below(shapes.size)..]
  (start, lines) = ("{models[0].name} *p, *q; {questions.variables}\n", typed_accesses(models))
  options = report.Options { show_all: false, near }
  done = rewrite(declarations.parse(made.source), "{start}{lines.join("\n;")}", options)
  output = done.output.utf8_lossy()
  list_text = "{start}{lines.join("\n")}"
  (names, list) = lists.parse(made.source, list_text)
  var left = List<Text>(), at = 0
  _ = report.write_all(names, list, options, bytes => {
    entry = bytes.utf8_lossy()
    (best, reason) = (entry.lines()[1], entry.lines().get(2) else "")
    line = output.lines()[at + 1].trim_prefix(";")
    if best.strip_prefix("  1. ") is some(path) and not path.starts_with("(char *)") {
      expect reason.contains("the right width")
      expect line == path or line == "{lines[at].cut_text("((char").0}&{path}"
    } else {
      expect line == lines[at]
      left.push(entry)
    }

    at += 1
  })

  expect done.left == left
}

const pieces: List<Text> = [
  "*(int *)",
  "*(long *)",
  "(char **)",
  "(long)",
  "(FOO)",
  "(int (*)[2])",
  "c",
  "p",
  "a",
  "i",
  "4",
  "8",
  "0",
  "+",
  "-",
  "*",
  "&",
  "=",
  "++",
  "?",
  ":",
  ",",
  ";",
  "->peer",
  ".fd",
  "sizeof",
  "typeof",
  "@",
  "<",
  "'x'",
  "int",
  "FOO",
  "struct",
  "conn",
  "enum",
  "const",
  "typedef",
  "__attribute__",
  "asm",
  "for",
  "if",
  "else",
  "do",
  "case",
  "\n#if A\n",
  "\n#else\n",
  "\n#define a 1\n",
  "x /* points to struct conn */",
  "(",
  "(",
  "(",
  "[",
  "\{",
  ")",
  ")",
  ")",
  ")",
  ")",
]

// Any closing bracket stands for the one that's due.
fn jumble(picks: [u8]) -> Text {
  var text = "", due = List<Text>()
  for pick in picks {
    piece = pieces[Int(pick) % pieces.size]
    if piece == ")" {
      text.add(due.pop() else "")
      continue
    }

    text.add("{piece} ")
    if piece is "(" | "[" | "\{" {
      due.push(if piece == "(" { ")" } else if piece == "[" { "]" } else { "}" })
    }
  }

  text + due.reversed().join("")
}

test "any tokens with balanced brackets pass through, unless a mark is wrong" (picks: List<u8>) {
  start = "struct conn *c; int *p /* points to struct conn */; long a /* points to struct conn */;"
  file = "{start} {jumble(picks)}"
  done = rewrite(declarations.parse(records), file, report.Options {
    show_all: true,
    near: 8,
  }) catch e {
    expect e.message.contains("can't be a base") or e.message.contains("isn't a known record")
    return
  }

  expect done.output.starts_with(start)
  _ = sources.read(done.output)
}

test in_function {
  "/**/*(uint *)c"                => "/**/*(uint *)&c->fd"
  "typedef uint *P; *((P *)c)[1]" => "typedef uint *P; *(P)&c->peer->id"
  "(*(uint (*)[2])c)[0]"          => "*(__typeof__(&**(uint (*)[2])0))&c->fd"
}

// Tries each of these with an access in place of its @, which has to come out as `wanted`.
fn expect_each(bodies: [Text], access: Str, wanted: Str) {
  for body in bodies {
    expect in_function(body.replace("@", access)) == body.replace("@", wanted)
  }
}

fn expect_cast_goes(bodies: [Text]) {
  expect_each(bodies, "((_WORD *)c->peer)[2]", "c->peer->port")
}

fn expect_cast_stays(bodies: [Text]) {
  expect_each(bodies, "(((_WORD *)c->peer)[2])", "(*(_WORD *)&c->peer->port)")
}

test "a write loses its cast, wherever its statement is" {
  expect_cast_goes([
    "@ = 1; @ += i; @ -= k; @ *= 3; @ &= u; @ |= 1; @ ^= 1; @ <<= 2",
    "++@; --@; @++; @--; ((@))++; --(@); ( @ ) = 1; (@ = 1)",
    "if (i) @ = 1; else @ = 2; do @++; while (i); while (i) @--",
    "switch (i) \{ case 1: @ = 1; break; default: @ = 2; } goto end; end: @ = 3",
    "for (@ = 0;;) @++; return; @ = 0; (\{ @ = 1; 2; })",
  ])
}

test "a write loses its cast if its value is dropped, or is used the same with either sign" {
  expect_cast_goes([
    "@ = 1, @++, i = 2; (void)--@; i ? @++ : @--; return @ = 1, 2",
    "for (@ = 0, @++; @--; @++, ++@) ; while (@ = 1, i < 2) ; switch (@++, i) \{}",
    "if (--@) i = !@--; while (@++ && (@ = 1, --@)) i = @++ ? 1 : 2; do ; while (i || --@)",
    "i = @-- == 1; i = 0 != (@ &= 3); g((char)++@, (short)@++)",
    "@ = @ = 0; *s = @++; short j = @++, h = (@ = i); j = i ? @++ : 0",
  ])
  expect_cast_stays([
    "i = (@++ == -1) + (@++ == 128) + (@++ == i) + (@++ > 0); g((int)@++, (float)@++); i = ~@++",
    "i = (0, @++); i = i ? @++ : 0; *s = i ? @++ : x; *s = (float)@++; *s /= @++",
    "undeclared = @++; u = @++; switch (i, @++) \{} short j[] = \{ s[@++] }",
    "i = @++ ?: 1; z = (uint[2])\{ @++, 1 }",
    "\n#define LESS <\nif (0 LESS ++@ && i) ; if (i && @++ LESS 0) ; short j = @++ LESS 0",
    "\n#define GET(v) v =\nGET(i) ++@, 0",
    "if (@++\n#if A\n&& i\n#else\n< 0\n#endif\n)",
  ])
  expect_each(["i = --@ == -1; i = k != @++"], "((int *)c)[1]", "c->flags")
  expect_each(
    ["i = --(@) == -1L; i = (i ? ++@ : a) == -1"],
    "*(int *)(a + 4)",
    "*(int *)&((struct conn *)a)->flags",
  )
}

test "a write keeps its cast if its value is used" {
  expect_cast_stays([
    "return @ = i",
    "return __extension__ @++",
    "i = @ = -1; a = ++@; x = @--; i += @++; int j = @++",
    "if (--@ < 0) g(@++, s[@++]); switch (@++) \{}",
    "i = (\{ @ = -1; }) + (\{ end: @++;; })",
    "\n#define GET(v) v =\nGET(i) i = @++; GET(i) k, @++",
  ])
}

test "a write keeps its cast if it may be given a float" {
  expect_cast_stays([
    "@ = x; @ += 0.5; @ *= 1e3; @ = -x * 2; @ = (double)i; @ = c->rate; @ = (i, x)",
    "@ = i ? 1 : x; @ = i ? x : 1; @ = x = 1; @ = u; @ = (FOO)i; @ = z->y; @ = 1 PLUS_HALF",
    "\n#define HALF 0.5\n@ = HALF; @ = 2 * HALF",
    "@ =\n#if A\n1;\n#else\n0.5;\n#endif\n",
  ])
  expect_cast_goes([
    "@ = (int)x; @ = c->n + 2 * s[i]; @ = i ? 1 : k; @ = (x, i); @ = i++; @ = undeclared",
    "@ = u & 1; @ = u >> 1; @ = u % 2; @ = (long)&c->n; @ = s - s",
  ])
}

test "a write loses its cast for a comparison, a character, a bit-field or a macro of integers" {
  expect_cast_goes([
    "@ = x < 1; @ = !x; @ = ~u; @ = x && u; @ = 'a'; @ = L'a'; @ = sizeof(FOO); @ = 0i64",
    "@ = m->bits; @ += (*m).bits + 1",
    "\n#define NONE -1\n#define READY (1 << 3)\n@ = NONE; @ = READY + 1",
  ])
  expect_cast_stays([
    "\n#define TINY 1e-3\n#define on rate\n#define N x\n@ = TINY; @ = c->on; @ = N",
  ])
}

test "a call gives what its function is declared to return, or else an integer" {
  expect_cast_goes([
    "@ = g(x); @ = LOWORD(u); @ = lround(x); @ = (int)floor(x)",
    "int floor(int); char *__fastcall h(); uint (*j)(int); @ = floor(1); @ = h() - s; @ = (*j)(1)",
  ])
  expect_cast_stays([
    "double __fastcall g(int); DWORD h(); @ = g(1); @ = (g)(1); @ = h()",
    "float (*j)(void), (*t[2])(int); @ = j(); @ = (*j)(); @ = (*t[i])(1); @ = ((float (*)())s)()",
    "@ = floor(x); @ = powf(2, i); @ = __builtin_fabsl(x); @ = atof(s); @ = *g(); @ = g()()",
    "\n#define half(v) v / 2.0\n@ = half(i)",
  ])
}

test "a write keeps its cast if it divides or shifts by its sign, or its field could overflow" {
  expect_cast_stays(["@ /= 3; @ %= 3; @ >>= 1; @ /= 3u"])
  expect_each(
    ["++@; --@; @ += 1; @ -= i; @ *= 31; @ += undeclared; @ /= 3; @ %= 3ul; @ >>= 1u"],
    "*(_DWORD *)c",
    "*(_DWORD *)&c->fd",
  )
  expect_each(["@ += 4u; @ *= k; @ -= a; @ /= 3u; @ %= k; @ <<= 1"], "*(_DWORD *)c", "c->fd")
  expect_each(["++@; @ += i; @ *= 31"], "((int *)c)[1]", "c->flags")
}

test in_function {
  "*(_BYTE *)m = 1; *(char *)m = 0"         => "m->on = 1; m->on = 0"
  "*(_BYTE *)m = 2; *(char *)m |= 1"        => "*(_BYTE *)&m->on = 2; *(char *)&m->on |= 1"
  "((_Bool *)m)[1] = i"                     => "*(_Bool *)&m->tag = i"
  "*(uint *)r = 0; ((uint *)q)[1] = 0"      => "*(uint *)&r->fd = 0; *(uint *)&q->state = 0"
  "*(float *)c = 0; ((_QWORD *)m)[2] = 0"   => "*(float *)&c->fd = 0; *(_QWORD *)&m->at = 0"
  "LOWORD(*(uint *)c) = 0; g(&*(uint *)c)"  => "LOWORD(*(uint *)&c->fd) = 0; g(&*(uint *)&c->fd)"
  "s[*(uint *)c] = 0; (char)*(uint *)c = 0" => "s[*(uint *)&c->fd] = 0; (char)*(uint *)&c->fd = 0"
  "if (i) ; else*(uint *)&p[4] = 0"         => "if (i) ; else((struct conn *)p)->n = 0"
}

// Each of these gives an access a type, whose place is marked by @. Its address is that of `$`.
const typed_routes: List<Text> = [
  "*(@ *)((char *)c + $)",
  "((@ *)((char *)c + $))[0] = 0",
  "typedef @ T; *(T *)((char *)c + $)",
  "typedef @ T; typedef const T *P; *(P)((char *)c + $)",
  "typedef @ T[1]; **(T *)((char *)c + $)",
  "@ *v; *(typeof(v))((char *)c + $)",
  "@ *v /* points to struct conn */; v[$ / 4]",
  "typedef @ *P; P v /* points to struct conn */; *v",
  "void g(@ *v /* points to struct conn */) \{ *v; }",
]

// Nothing in a function's body may be replaced, and something has to be reported.
fn expect_left(body: Str) {
  expect in_function(body).first_bytes(body.size + 3) == "{body} | "
}

test "a type that's known is replaced, however an access comes by it" {
  name = each("int", "const int32_t", "float")
  for route in typed_routes {
    body = route.replace("@", name).replace("$", "16")
    expect in_function(body).contains("->") and not in_function(body).contains(" | ")
  }
}

test "no word that isn't understood is dropped from an access's type" {
  (definition, word) = each(
    ("\n#define W volatile\n", "W"),
    ("\n#define W unsigned\n", "W"),
    ("\n#if A\n#define __w\n#endif\n", "__w"),
    ("", "__IO"),
    ("", "complex"),
    ("", "ALIGNED(4)"),
  )
  for name in ["int", "int32_t", "float", "unsigned short", "struct peer", "point", "char *"] {
    for spelled in [
      "{word} {name}",
      "{name} {word}",
      "const {word} {name}",
      "{name} {word} const",
    ] {
      for route in typed_routes {
        body = definition + route.replace("@", spelled).replace("$", "16")
        expect_left(body)
      }
    }
  }
}

test "nor is one that's anywhere else in its declaration" {
  for body in [
    "*(int32_t *W)(a + 16)",
    "*(int *W *)(a + 8)",
    "*(W FOO **)(a + 8)",
    "*(W int32_t (*)[8])(a + 20)",
    "*(int (W *)[8])(a + 20)",
    "*(VOLATILE(int) *)(a + 16)",
    "*(W int *)&c->n",
    "(*(void (*W *)(void))((long)q + 16))()",
    "(*(W void (**)(void))((long)q + 16))()",
    "typedef int T W; *(T *)c",
    "W typedef int T; *(T *)c",
    "ALIGNED(4) typedef int T; *(T *)c",
    "int *W v /* points to struct conn */; *v",
    "W int32_t (*v /* points to struct conn */)[8]; *v",
    "void g(int *v /* points to struct conn */ W) \{ *v; }",
    "void g(W int32_t v /* points to struct conn */[]) \{ *v; }",
    "\n#define int32_t volatile int\n*(int32_t *)c",
    "\n#define const volatile\n*(const int *)c",
    "\n#define float double\n*(float *)c",
    "\n#define int long\n*(unsigned int *)c",
  ] {
    expect_left(body)
  }
}

test "a calling convention keeps its cast, and a word elsewhere doesn't hold up an access" {
  for (before, access, wanted) in [
    ("", "((void (WINAPI **)(void))q)[2]()", "(*(void (WINAPI **)(void))&q->run)()"),
    ("", "((void (*__cdecl *)(void))q)[2]()", "(*(void (*__cdecl *)(void))&q->run)()"),
    ("typedef void (WINAPI *F)(void);", "((F *)q)[2]()", "(*(F *)&q->run)()"),
    ("typedef void __stdcall F(void);", "((F **)q)[2]()", "(*(F **)&q->run)()"),
    ("typedef DWORD __cdecl F(void);", "((F **)q)[2]()", "(*(F **)&q->run)()"),
    ("", "((void (**)(W int *))q)[2](0)", "(*(void (**)(W int *))&q->run)(0)"),
    ("", "*(FOO **)((char *)c + 8)", "*(FOO **)&c->peer"),
    ("", "*(int *__restrict__)c", "c->fd"),
    ("API struct conn *v;", "*(int *)(v + 1)", "v[1].fd"),
    ("API int64_t v /* points to point */;", "*(int *)(v + 4)", "((point *)v)->y"),
    ("W int *v /* points to point */;", "*(int *)((char *)v + 4)", "((point *)v)->y"),
    ("W int32_t j;", "((int *)c)[j + 4]", "c->ready[j - 1]"),
    ("\n#if A\n#define __int64 long long\n#endif\n", "((__int64 *)m)[1]", "m->count"),
    ("\n#define _DWORD uint32_t\n", "((_DWORD *)c)[1]", "c->flags"),
  ] {
    expect in_function("{before}{access}") == "{before}{wanted}"
  }
}

test "a load whose type has an unknown word is kept in an index, as often as it's written" {
  load = "*(__IO int *)c"
  left = " | left as it is: its type has a word or a macro that isn't understood"
  expect in_function("((int *)c)[5 + {load}]") == "c->ready[{load}]{left}"
  expect in_function("((int *)c)[5L + {load} + {load}]")
    == "c->ready[(long)({load}) + (long)({load})]{left}{left}"
}

test "an unknown size is copied into an index, where the path doesn't depend on it" {
  index = each("i / sizeof(FOO)", "sizeof table", "sizeof table / sizeof *table", "i % sizeof TEXT")
  start = "\n#define TEXT \"ELF\"\n"
  expect in_function("{start}*(int *)((char *)c + 20 + 4 * ({index}))")
    == "{start}c->ready[{index}]"
}

test "a built-in type's size isn't believed where the source may give it another" {
  expect_left("\n#ifdef _WIN32\ntypedef int ssize_t;\n#endif\n*(ssize_t *)c")
  expect rewritten("typedef W int _DWORD; struct conn *c; *(_DWORD *)c;").left.size == 1
  file =
    "typedef enum \{ false, true } bool; int f(struct conn *c) \{ return *(int *)((bool *)c + 4); }"
  expect rewritten(file).output == file.bytes and rewritten(file).left.size == 1
}

test "a difference of unknown types is widened whole, unless its sides have strides" {
  for (offset, index) in [
    ("4 * (u - v) + 4", "(long)(u - v) + 1"),
    ("4 * u - 4 * v", "(long)u - (long)v"),
    ("4 * (u - i)", "-i + (long)u"),
    ("4 * (first - second) + 4", "first - second + 1"),
  ] {
    expect in_function("DWORD v; *(int *)(a + 20 + {offset})")
      == "DWORD v; ((struct conn *)a)->ready[{index}]"
  }
}

test "a call keeps its cast if an attribute gives its calling convention" {
  start = "typedef void (*F)(void) __attribute__((ms_abi));"
  expect in_function("{start}((F *)q)[2]()") == "{start}(*(F *)&q->run)()"
}

test "no calling convention is dropped, wherever its declaration has it" {
  convention =
    each("__stdcall", "__attribute__((ms_abi))", "__attribute__((unused, __regparm__(3)))")
  for declaration in [
    "@ typedef void (*F)(void);",
    "typedef @ void (*F)(void);",
    "typedef void (*@ F)(void);",
    "typedef void (*F)(void) @;",
    "typedef void @ G(void); typedef G *F;",
  ] {
    start = declaration.replace("@", convention)
    expect in_function("{start}((F *)q)[2]()") == "{start}(*(F *)&q->run)()"
    plain = declaration.replace("@", "__attribute__((unused))")
    expect in_function("{plain}((F *)q)[2]()") == "{plain}q->run()"
  }
}

test "a typedef in a header's guard is believed, unless that's in another #if" {
  guarded = "#ifndef A_H\n#define A_H\n#include <a.h>\ntypedef uint U;\n#define _DWORD U\n#endif\n"
  expect in_function("\n{guarded}((_DWORD *)c)[1]") == "\n{guarded}c->flags"
  expect_left("\n#ifdef _WIN32\n{guarded}#endif\n((U *)c)[1]")
}
