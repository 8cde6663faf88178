// A source's indexes, and the sizes and the differences in them.
import server/scenarios { run_command }
import ./main { with_records }
import ./rewrite { expect_left, in_function, rewritten }

test "an index is written as C has to have it" {
  for (index, wanted) in [
    ("k", "k"),
    ("(long)k - 1", "(long)k - 1"),
    ("u - 1", "(long)u - 1"),
    ("undeclared - 1", "undeclared - 1"),
    ("(long)x + 1", "(long)x + 1"),
    ("(long)s", "(long)s"),
    ("(long)l - (long)(s + 1)", "(long)l - (long)(s + 1)"),
    ("(long)k * i", "(long)k * i"),
    ("2 * (k & 3)", "2*(long)(k & 3)"),
    ("s[i] - 'a' + c->n", "s[i] - 'a' + c->n"),
    ("(long)(k + 0xffffffff) - 1", "(long)(k + 0xffffffff) - 1"),
    ("*(uint *)((char *)c + 4) - 1L", "(long)c->flags - 1"),
    ("-*(int *)((char *)c + 4)", "-(*(int *)&c->flags)"),
    ("7&*(int *)c", "7&c->fd"),
  ] {
    expect in_function("*(int *)((char *)c + 20 + 4L * ({index}))") == "c->ready[{wanted}]"
  }
}

test "an index keeps an unknown size, and widens just what's unsigned" with scenarios {
  header = `struct conn { int n, m; char *buf; int v[32]; };`
  input = """
    #include <stddef.h>
    int f(struct conn *c) \{ return *(int *)((char *)c + 16 + 4 * sizeof(wchar_t)); }
    int g(struct conn *c, unsigned y, int w) \{ return *(int *)((char *)c + 20 + 4L * y * w); }
    int h(struct conn *c, unsigned y) \{ return *(int *)((char *)c + 12 + 4L * y); }
    int k(struct conn *c, int y) \{ return *(int *)((char *)c + 12 + 4L * y); }
    """
  with_records(header, () => {
    outcome = run_command("--rewrite r.h", input: "{input}\n")
    expect outcome.exit_code == 0
    expect outcome.stderr == ""
    expect outcome.stdout.strip_suffix("\n") == """
      #include <stddef.h>
      int f(struct conn *c) \{ return c->v[sizeof(wchar_t)]; }
      int g(struct conn *c, unsigned y, int w) \{ return c->v[((long)y * w) + 1]; }
      int h(struct conn *c, unsigned y) \{ return c->v[(long)y - 1]; }
      int k(struct conn *c, int y) \{ return c->v[y - 1]; }
      """
  })
}

test "a known type has its size, whatever follows the sizeof" with scenarios {
  header = """
    struct conn \{ int n, m; char *buf; int v[32]; };
    typedef struct \{ int a, b, c; } triple;
    """
  input = """
    #include <stdint.h>
    int f(struct conn *c) \{ return *(int *)((char *)c + 16 + sizeof(uint32_t) * 3); }
    int g(struct conn *c) \{ return *(int *)((char *)c + 16 + sizeof(_WORD) * 4 + 4); }
    int h(struct conn *c) \{ return *(int *)((char *)c + 16 + sizeof(triple) * 2); }
    int k(struct conn *c) \{ char t[sizeof(_DWORD) * 3]; return *(int *)((char *)c + 16 + sizeof t); }
    """
  with_records(header, () => {
    outcome = run_command("--rewrite r.h", input: "{input}\n")
    expect outcome.exit_code == 0 and outcome.stderr == ""
    expect outcome.stdout.strip_suffix("\n") == """
      #include <stdint.h>
      int f(struct conn *c) \{ return c->v[3]; }
      int g(struct conn *c) \{ return c->v[3]; }
      int h(struct conn *c) \{ return c->v[6]; }
      int k(struct conn *c) \{ char t[sizeof(_DWORD) * 3]; return c->v[3]; }
      """
  })
}

test "an access that needs an unknown size is left" with scenarios {
  header = """
    struct conn \{ int n, m; char *buf; int v[32]; };
    """
  input = """
    #include <stddef.h>
    #define MAGIC "ELF"
    #define REAL float
    int f(struct conn *c, int i) \{ return *(int *)((char *)c + 16 + i * sizeof(wchar_t)); }
    int g(struct conn *c) \{ return *(int *)((char *)c + 16 + sizeof(MAGIC)); }
    int h(struct conn *c, int i) \{ return *(int *)((char *)c + 16 + i * sizeof(REAL)); }
    int k(struct conn *c) \{ return *(int *)((char *)c + 16 + sizeof table); }
    int copied(struct conn *c, int n) \{ return *(int *)((char *)c + 16 + 4 * (n / sizeof(wchar_t))); }
    """
  with_records(header, () => {
    outcome = run_command("--rewrite r.h", input: "{input}\n")
    expect outcome.exit_code == 1 and outcome.stderr.contains("MAGIC")
    expect outcome.stderr.ends_with("left 4 accesses\n")
    expect outcome.stdout.strip_suffix("\n") == """
      #include <stddef.h>
      #define MAGIC "ELF"
      #define REAL float
      int f(struct conn *c, int i) \{ return *(int *)((char *)c + 16 + i * sizeof(wchar_t)); }
      int g(struct conn *c) \{ return *(int *)((char *)c + 16 + sizeof(MAGIC)); }
      int h(struct conn *c, int i) \{ return *(int *)((char *)c + 16 + i * sizeof(REAL)); }
      int k(struct conn *c) \{ return *(int *)((char *)c + 16 + sizeof table); }
      int copied(struct conn *c, int n) \{ return c->v[n / sizeof(wchar_t)]; }
      """
  })
}

test "an unknown size is copied into an index, where the path doesn't depend on it" {
  index = each("i / sizeof(FOO)", "sizeof table", "sizeof table / sizeof *table", "i % sizeof TEXT")
  start = "\n#define TEXT \"ELF\"\n"
  expect in_function("{start}*(int *)((char *)c + 20 + 4 * ({index}))")
    == "{start}c->ready[{index}]"
}

test "a built-in type's size isn't believed where the source may give it another" {
  expect_left("\n#ifdef _WIN32\ntypedef int ssize_t;\n#endif\n*(ssize_t *)c")
  expect rewritten("typedef W int _DWORD; struct conn *c; *(_DWORD *)c;").left.size == 1
  file =
    "typedef enum \{ false, true } bool; int f(struct conn *c) \{ return *(int *)((bool *)c + 4); }"
  expect rewritten(file).output == file.bytes and rewritten(file).left.size == 1
}

test "a difference of pointers of unknown types is one operand" with scenarios {
  header = """
    struct conn \{ int n, m; char *buf; int v[32]; };
    """
  input = """
    #include "cursor.h"
    struct span \{ int *start, *end; };
    int f(struct conn *c, struct span *s) \{ return *(int *)((char *)c + 16 + 4 * (s->end - s->start)); }
    int g(struct conn *c, cursor p, cursor q) \{ return *(int *)((char *)c + 16 + 4 * (q - p)); }
    int h(struct conn *c, int *p, int *q) \{ return *(int *)((char *)c + 16 + 4 * (q - p)); }
    """
  with_records(header, () => {
    outcome = run_command("--rewrite r.h", input: "{input}\n")
    expect outcome.exit_code == 0 and outcome.stderr == ""
    expect outcome.stdout.strip_suffix("\n") == """
      #include "cursor.h"
      struct span \{ int *start, *end; };
      int f(struct conn *c, struct span *s) \{ return c->v[s->end - s->start]; }
      int g(struct conn *c, cursor p, cursor q) \{ return c->v[q - p]; }
      int h(struct conn *c, int *p, int *q) \{ return c->v[q - p]; }
      """
  })
}

test "a difference of unknown types is widened whole, unless its sides have strides" {
  for (offset, index) in [
    ("4 * (u - v) + 4", "(long)(u - v) + 1"),
    ("4 * u - 4 * v", "(long)u - (long)v"),
    ("4 * (u - i)", "-i + (long)u"),
    ("4 * (first - second) + 4", "first - second + 1"),
  ] {
    expect in_function("DWORD v; *(int *)(a + 20 + {offset})")
      == "DWORD v; ((struct conn *)a)->ready[{index}]"
  }
}
