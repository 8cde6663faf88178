// When a path keeps its cast, apart from what a write does to an integer.
import server/scenarios { run_command }
import ./main { with_records }
import ./rewrite { in_function }

test "a path stands alone just if the field has the access's type" {
  for (body, wanted) in [
    ("*(_DWORD *)(a + 4)", "((struct conn *)a)->flags"),
    ("*((int*)c + 1)", "*(int*)&c->flags"),
    ("((const int *)c)[5 + i]", "c->ready[i]"),
    ("p[13]", "*(uint *)&((struct conn *)p)->rate"),
    ("*(__int64 *)((char *)m + 8)", "m->count"),
    ("*(char *)m + *(_Bool *)m", "*(char *)&m->on + m->on"),
    ("((_Bool *)m)[1] + ((__int8 *)m)[1]", "*(_Bool *)&m->tag + m->tag"),
    ("((long *)m)[2]", "*(long *)&m->at"),
    ("((struct peer **)c)[1], ((void **)c)[1]", "c->peer, *(void **)&c->peer"),
    ("(*(void (__fastcall **)(FOO))((long)c + 8))(1)", "(*(void (__fastcall **)(FOO))&c->peer)(1)"),
    ("((long *)l)[-1]", "container_of(l, struct task, link)->id"),
    ("(*(int (*)[8])((char *)c + 20))[i]", "c->ready[i]"),
  ] {
    expect in_function(body) == wanted
  }
}

test "an access keeps its cast where the field alone wouldn't do the same" {
  for (body, wanted) in [
    ("i = *(int *)r + *(int *)q + g(*(int *)q)", "i = r->fd + q->id + g(q->id)"),
    ("*(int *)r = 1, ++(*(int *)q)", "*(int *)&r->fd = 1, ++(*(int *)&q->id)"),
    ("g(&*(int *)r), LOWORD(*(int *)r) = 1", "g(&*(int *)&r->fd), LOWORD(*(int *)&r->fd) = 1"),
    (`asm volatile ("" : "=m" (*(int *)r))`, `asm volatile ("" : "=m" (*(int *)&r->fd))`),
    ("*(int *)((long *)r)[1] = 1", "r->peer->id = 1"),
    ("((int *)q)[1]", "*(int *)&q->state"),
    ("((char **)q)[1], ((const char **)q)[1]", "*(char **)&q->name, q->name"),
    ("((char **)q)[1][1] = ((char **)q)[1][2]", "*(char *)&q->name[1] = q->name[2]"),
    ("((void (**)())q)[2](), (*((void (**)())q)[2])(1)", "q->run(), (**(void (**)())&q->run)(1)"),
    ("((void (__fastcall **)(void))q)[2]()", "(*(void (__fastcall **)(void))&q->run)()"),
    ("&((long long *)m)[1] - (long long *)s", "&*(long long *)&m->count - (long long *)s"),
  ] {
    expect in_function(body) == wanted
  }
}

test "a cast that stays is spelled as the source has it, or else by __typeof__" {
  for (body, wanted) in [
    ("/**/*(uint *)c", "/**/*(uint *)&c->fd"),
    ("typedef uint *P; *((P *)c)[1]", "typedef uint *P; *(P)&c->peer->id"),
    ("(*(uint (*)[2])c)[0]", "*(__typeof__(&**(uint (*)[2])0))&c->fd"),
  ] {
    expect in_function(body) == wanted
  }
}

test "a calling convention keeps its cast, and a word elsewhere doesn't hold up an access" {
  for (before, access, wanted) in [
    ("", "((void (WINAPI **)(void))q)[2]()", "(*(void (WINAPI **)(void))&q->run)()"),
    ("", "((void (*__cdecl *)(void))q)[2]()", "(*(void (*__cdecl *)(void))&q->run)()"),
    ("typedef void (WINAPI *F)(void);", "((F *)q)[2]()", "(*(F *)&q->run)()"),
    ("typedef void __stdcall F(void);", "((F **)q)[2]()", "(*(F **)&q->run)()"),
    ("typedef DWORD __cdecl F(void);", "((F **)q)[2]()", "(*(F **)&q->run)()"),
    ("", "((void (**)(W int *))q)[2](0)", "(*(void (**)(W int *))&q->run)(0)"),
    ("", "*(FOO **)((char *)c + 8)", "*(FOO **)&c->peer"),
    ("", "*(int *__restrict__)c", "c->fd"),
    ("API struct conn *v;", "*(int *)(v + 1)", "v[1].fd"),
    ("API int64_t v /* points to point */;", "*(int *)(v + 4)", "((point *)v)->y"),
    ("W int *v /* points to point */;", "*(int *)((char *)v + 4)", "((point *)v)->y"),
    ("W int32_t j;", "((int *)c)[j + 4]", "c->ready[j - 1]"),
    ("\n#if A\n#define __int64 long long\n#endif\n", "((__int64 *)m)[1]", "m->count"),
    ("\n#define _DWORD uint32_t\n", "((_DWORD *)c)[1]", "c->flags"),
  ] {
    expect in_function("{before}{access}") == "{before}{wanted}"
  }
}

test "a call keeps its cast if an attribute gives its calling convention" {
  start = "typedef void (*F)(void) __attribute__((ms_abi));"
  expect in_function("{start}((F *)q)[2]()") == "{start}(*(F *)&q->run)()"
}

test "no calling convention is dropped, wherever its declaration has it" {
  convention =
    each("__stdcall", "__attribute__((ms_abi))", "__attribute__((unused, __regparm__(3)))")
  for declaration in [
    "@ typedef void (*F)(void);",
    "typedef @ void (*F)(void);",
    "typedef void (*@ F)(void);",
    "typedef void (*F)(void) @;",
    "typedef void @ G(void); typedef G *F;",
  ] {
    start = declaration.replace("@", convention)
    expect in_function("{start}((F *)q)[2]()") == "{start}(*(F *)&q->run)()"
    plain = declaration.replace("@", "__attribute__((unused))")
    expect in_function("{plain}((F *)q)[2]()") == "{plain}q->run()"
  }
}

test "an attribute only keeps a call's cast if it's a calling convention" with scenarios {
  header = `struct ops { long id; int (*run)(int, int); };`
  input = """
    typedef int (*win_fn)(int, int) __attribute__((ms_abi));
    typedef int (*own_fn)(int, int) __attribute__((unused));
    int f(struct ops *o) \{ return (*(win_fn *)((char *)o + 8))(50, 8); }
    int g(struct ops *o) \{ return (*(own_fn *)((char *)o + 8))(50, 8); }
    long h(struct ops *o) \{ return *(volatile long *)o; }
    """
  with_records(header, () => {
    outcome = run_command("--rewrite r.h", input: "{input}\n")
    expect outcome.exit_code == 1
    expect outcome.stderr.trim_end() == """
      5: *(volatile long *)o
        left as it is: it's volatile
      fieldpath: left 1 access
      """
    expect outcome.stdout.strip_suffix("\n") == """
      typedef int (*win_fn)(int, int) __attribute__((ms_abi));
      typedef int (*own_fn)(int, int) __attribute__((unused));
      int f(struct ops *o) \{ return (*(win_fn *)&o->run)(50, 8); }
      int g(struct ops *o) \{ return (o->run)(50, 8); }
      long h(struct ops *o) \{ return *(volatile long *)o; }
      """
  })
}
