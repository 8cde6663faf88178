// What a source's macros, #ifs and declarations do to the names in an access or a path.
import server/scenarios { run_command }
import ./main { with_records }
import ./rewrite { expect_left, in_function }

test "a macro of the source is only read if it's surely a number or an integer type" {
  unsure = " | left as it is: its address has a name whose meaning depends on the preprocessor"
  for (lines, access, wanted) in [
    ("#define N (0x10) // n", "*(int *)((long)c + N)", "c->n"),
    ("#define DW unsigned int", "((DW *)c)[1]", "c->flags"),
    ("#define API", "API uint j; ((int *)c)[j + 4L]", "API uint j; c->ready[(long)j - 1]"),
    ("#define byte int", "*(byte *)c", "c->fd"),
    (
      "#define byte BIG",
      "*(byte *)m",
      "*(byte *)m | left as it is: the width of its type isn't known",
    ),
    ("#define set(x) x = 1", "set(*(int *)r)", "set(*(int *)&r->fd)"),
    ("#define N i + 1", "p[5 + N]", "p[5 + N]{unsure}"),
    ("#ifndef N\n#define N 1\n#endif", "p[N]", "p[N]{unsure}"),
    ("#define N 1\n#undef N", "p[N]", "p[N]{unsure}"),
    ("#define c m", "*(int *)c", "*(int *)c{unsure}"),
    ("#if A\nchar *c;\n#endif", "*(int *)c", "*(int *)c{unsure}"),
    ("#if A\nchar *c;\n#else", "*(int *)c", "*(int *)c{unsure}"),
    ("#if A\nstruct buf *b;\n#else\nstruct buf *b;\n#endif", "((int *)b)[2]", "b->len"),
    ("#if A\nuint j;\n#else\nint j;\n#endif", "((int *)c)[j + 4]", "c->ready[(long)j - 1]"),
    (
      "",
      "p[1\n#if A\n+ 3\n#endif\n]",
      "p[1\n#if A\n+ 3\n#endif\n] | left as it is: it has a directive in it",
    ),
  ] {
    expect in_function("\n{lines}\n{access}") == "\n{lines}\n{wanted}"
  }
}

test "a path doesn't use a name that's hidden" {
  hidden = " | left as it is: its path needs a name that the source uses for something else"
  for (before, access, wanted) in [
    ("\n#define fd 3\n", "*(int *)c, p[1]", "*(int *)c, ((struct conn *)p)->flags{hidden}"),
    ("\n#define peer 3\n", "*((int **)c)[1]", "*((int **)c)[1]{hidden}{hidden}"),
    ("struct conn \{ char z; };", "p[1], *(int *)c", "p[1], c->fd{hidden}"),
    ("struct conn \{ char z; } *z;", "*(int *)z", "*(int *)z"),
    ("long t /* points to point */; int point;", "*(int *)t", "*(int *)t{hidden}"),
    ("long t /* points to point */; \{ int point; }", "*(int *)t", "((point *)t)->x"),
    ("int uint;", "*p", "*(__typeof__(p))&((struct conn *)p)->fd"),
  ] {
    expect in_function("{before}{access}") == "{before}{wanted}"
  }
}

test "a typedef in a header's guard is believed, unless that's in another #if" {
  guarded = "#ifndef A_H\n#define A_H\n#include <a.h>\ntypedef uint U;\n#define _DWORD U\n#endif\n"
  expect in_function("\n{guarded}((_DWORD *)c)[1]") == "\n{guarded}c->flags"
  expect_left("\n#ifdef _WIN32\n{guarded}#endif\n((U *)c)[1]")
}

test "a guard's typedef is believed, but not another branch's, nor a member's name that's a macro"
    with scenarios {
  header = `struct conn { int n, m; char *buf; int v[32]; };`
  input = """
    #include <stdio.h>
    #ifndef DEFS_H
    #define DEFS_H
    typedef int word;
    #endif
    #ifdef _WIN32
    typedef int handle;
    #endif
    int f(struct conn *c) \{ return *(word *)((char *)c + 4); }
    int g(struct conn *c) \{ return *(handle *)((char *)c + 4); }
    #define n count
    int h(struct conn *c) \{ return *(int *)c; }
    """
  with_records(header, () => {
    outcome = run_command("--rewrite r.h", input: "{input}\n")
    expect outcome.exit_code == 1
    expect outcome.stderr.trim_end() == """
      10: *(handle *)((char *)c + 4)
        left as it is: its type has a word or a macro that isn't understood
      12: *(int *)c
        left as it is: its path needs a name that the source uses for something else
      fieldpath: left 2 accesses
      """
    expect outcome.stdout.strip_suffix("\n") == """
      #include <stdio.h>
      #ifndef DEFS_H
      #define DEFS_H
      typedef int word;
      #endif
      #ifdef _WIN32
      typedef int handle;
      #endif
      int f(struct conn *c) \{ return c->m; }
      int g(struct conn *c) \{ return *(handle *)((char *)c + 4); }
      #define n count
      int h(struct conn *c) \{ return *(int *)c; }
      """
  })
}
