// Types that have a word or a macro that isn't understood.
import server/scenarios { run_command }
import ./main { with_records }
import ./rewrite { expect_left, in_function }

test "an access whose type has an unknown word is left" with scenarios {
  header = """
    struct conn \{ int n, m; char *buf; int v[32]; };
    struct dev \{ long id; int (*run)(int); float re, im; };
    """
  input = """
    #include <stdint.h>
    #include <complex.h>
    #define __IO volatile
    typedef __IO int32_t reg32;
    void poll(struct conn *c) \{ while (*(__IO int32_t *)((char *)c + 4)); }
    int by_typedef(struct conn *c) \{ return *(reg32 *)((char *)c + 4); }
    int by_mark(__IO int32_t *r /* points to struct conn */) \{ return r[1]; }
    float complex both(struct dev *d) \{ return *(float complex *)((char *)d + 16); }
    int plain(struct conn *c) \{ return *(int32_t *)((char *)c + 4); }
    int call(struct dev *d) \{ return (*(int (__fastcall **)(int))((char *)d + 8))(3); }
    """
  with_records(header, () => {
    outcome = run_command("--rewrite r.h", input: "{input}\n")
    expect outcome.exit_code == 1 and outcome.stderr.contains("__IO")
    expect outcome.stderr.ends_with("left 4 accesses\n")
    expect outcome.stdout.strip_suffix("\n") == """
      #include <stdint.h>
      #include <complex.h>
      #define __IO volatile
      typedef __IO int32_t reg32;
      void poll(struct conn *c) \{ while (*(__IO int32_t *)((char *)c + 4)); }
      int by_typedef(struct conn *c) \{ return *(reg32 *)((char *)c + 4); }
      int by_mark(__IO int32_t *r /* points to struct conn */) \{ return r[1]; }
      float complex both(struct dev *d) \{ return *(float complex *)((char *)d + 16); }
      int plain(struct conn *c) \{ return c->m; }
      int call(struct dev *d) \{ return (*(int (__fastcall **)(int))&d->run)(3); }
      """
  })
}

// Each of these gives an access a type, whose place is marked by @. Its address is that of `$`.
const typed_routes: List<Text> = [
  "*(@ *)((char *)c + $)",
  "((@ *)((char *)c + $))[0] = 0",
  "typedef @ T; *(T *)((char *)c + $)",
  "typedef @ T; typedef const T *P; *(P)((char *)c + $)",
  "typedef @ T[1]; **(T *)((char *)c + $)",
  "@ *v; *(typeof(v))((char *)c + $)",
  "@ *v /* points to struct conn */; v[$ / 4]",
  "typedef @ *P; P v /* points to struct conn */; *v",
  "void g(@ *v /* points to struct conn */) \{ *v; }",
]

test "a type that's known is replaced, however an access comes by it" {
  name = each("int", "const int32_t", "float")
  for route in typed_routes {
    body = route.replace("@", name).replace("$", "16")
    expect in_function(body).contains("->") and not in_function(body).contains(" | ")
  }
}

test "no word that isn't understood is dropped from an access's type" {
  (definition, word) = each(
    ("\n#define W volatile\n", "W"),
    ("\n#define W unsigned\n", "W"),
    ("\n#if A\n#define __w\n#endif\n", "__w"),
    ("", "__IO"),
    ("", "complex"),
    ("", "ALIGNED(4)"),
  )
  for name in ["int", "int32_t", "float", "unsigned short", "struct peer", "point", "char *"] {
    for spelled in [
      "{word} {name}",
      "{name} {word}",
      "const {word} {name}",
      "{name} {word} const",
    ] {
      for route in typed_routes {
        body = definition + route.replace("@", spelled).replace("$", "16")
        expect_left(body)
      }
    }
  }
}

test "nor is one that's anywhere else in its declaration" {
  for body in [
    "*(int32_t *W)(a + 16)",
    "*(int *W *)(a + 8)",
    "*(W FOO **)(a + 8)",
    "*(W int32_t (*)[8])(a + 20)",
    "*(int (W *)[8])(a + 20)",
    "*(VOLATILE(int) *)(a + 16)",
    "*(W int *)&c->n",
    "(*(void (*W *)(void))((long)q + 16))()",
    "(*(W void (**)(void))((long)q + 16))()",
    "typedef int T W; *(T *)c",
    "W typedef int T; *(T *)c",
    "ALIGNED(4) typedef int T; *(T *)c",
    "int *W v /* points to struct conn */; *v",
    "W int32_t (*v /* points to struct conn */)[8]; *v",
    "void g(int *v /* points to struct conn */ W) \{ *v; }",
    "void g(W int32_t v /* points to struct conn */[]) \{ *v; }",
    "\n#define int32_t volatile int\n*(int32_t *)c",
    "\n#define const volatile\n*(const int *)c",
    "\n#define float double\n*(float *)c",
    "\n#define int long\n*(unsigned int *)c",
  ] {
    expect_left(body)
  }
}

test "a load whose type has an unknown word is kept in an index, as often as it's written" {
  load = "*(__IO int *)c"
  left = " | left as it is: its type has a word or a macro that isn't understood"
  expect in_function("((int *)c)[5 + {load}]") == "c->ready[{load}]{left}"
  expect in_function("((int *)c)[5L + {load} + {load}]")
    == "c->ready[(long)({load}) + (long)({load})]{left}{left}"
}
