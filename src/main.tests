// These tests run the real main on a simulated machine.
import server/scenarios { CommandResult, run_command, start_command }

const records = `
  struct vec { float x, y; };
  struct item { char tag; int id; long key; struct vec at[3]; };
  struct scene { int count; struct item items[8]; };
  union word { long whole; struct vec halves; double real; };
  `

fn with_tool(scene: fn()) { with_records(records, scene) }

fn with_records(header: Str, scene: fn()) {
  files = [("r.h", header), ("bad.h", "struct s \{\n  foo x;\n};"), ("list", "int *p;\np : 4\n")]
  scenarios.run(main, autostart: false, files: files.map(x => (x.0, x.1.bytes)), scene)
}

fn printed(input: Str, options: Str = "") -> Text {
  outcome = run_command("r.h {options}", input: input)
  expect outcome.exit_code == 0 and outcome.stderr == ""
  outcome.stdout.trim_end()
}

test "a base plus forty times an index plus twelve" with scenarios {
  with_tool(() => {
    expect printed("struct scene *s;\n*(int *)(s + 40*i + 12)\n") == """
      2: *(int *)(s + 40*i + 12)
        1. s->items[i].id
           int, the right width; i counts struct item (40 bytes)
      """
  })
}

test "ties are shown together, and lower ranks on request" with scenarios {
  with_tool(() => {
    expect printed("union word *w;\nw : 8") == """
      2: w : 8
        2 readings are equally good
        1. w->whole
           long, the right width
        1. w->real
           double, the right width
        (1 more, ranked lower by type)
      """
    expect printed("union word *w;\nw + 4 : 4", "--all") == """
      2: w + 4 : 4
        1. w->halves.y
           float, the right width
        2. (char *)&w->whole + 4
           part of long, 4 of its 8 bytes; ranked lower by width
        2. (char *)&w->real + 4
           part of double, 4 of its 8 bytes; ranked lower by width
      """
  })
}

test "nearby lines are given as reasons" with scenarios {
  with_tool(() => {
    input = "union word *w;\n*(double *)w\nw : 8"
    expect printed(input, "--all").ends_with("""
      3: w : 8
        1. w->real
           double, the right width; fits with line 2
        2. w->whole
           long, the right width; conflicts with line 2; ranked lower by nearby accesses
        3. w->halves
           struct vec, the right width; conflicts with line 2; ranked lower by type
      """)
    expect printed(input, "--near 0").contains("2 readings are equally good")
  })
}

test "padding, overruns and bare addresses say what they are" with scenarios {
  with_tool(() => {
    expect printed("struct item *p;\np + 2 : 2\np + 2 : 4\np : 16\np + 48\np + 9") == """
      2: p + 2 : 2
        1. (char *)p + 2
           padding in struct item, a hole of 3 bytes after tag
      3: p + 2 : 4
        1. (char *)p + 2
           padding in struct item, a hole of 3 bytes after tag, and runs 2 bytes past it
      4: p : 16
        1. (char *)&p->tag
           starts in char and runs 15 bytes past it, into id, key
      5: p + 48
        1. p[1].key
           long starts here; if p points into an array
      6: p + 9
        1. (char *)&p->key + 1
           inside long
      """
  })
}

test "an array in the enclosing record ranks above part of the base" with scenarios {
  header = `
    struct slot { int key, val; };
    struct stats { long sum[4]; };
    struct table { struct slot slots[2]; struct stats stats; };
    `
  with_records(header, () => {
    expect printed("struct stats *s;\n*(int *)(s + 8*i - 12)") == """
      2: *(int *)(s + 8*i - 12)
        1. container_of(s, struct table, stats)->slots[i].val
           int, the right width; if s is 16 bytes into struct table; i counts struct slot (8 bytes)
        (2 more, ranked lower by width)
      """
    expect printed("struct stats *s;\n*(int *)(s + 8*i - 12)\n*(int *)(s - 12)") == """
      2: *(int *)(s + 8*i - 12)
        1. container_of(s, struct table, stats)->slots[i].val
           int, the right width; if s is 16 bytes into struct table; i counts struct slot (8 bytes); fits with line 3
        (2 more, ranked lower by width)
      3: *(int *)(s - 12)
        1. container_of(s, struct table, stats)->slots[0].val
           int, the right width; if s is 16 bytes into struct table; fits with line 2
        (1 more, ranked lower by width)
      """
  })
}

test "a field of the base isn't listed again by way of the enclosing record" with scenarios {
  header = `
    struct mat { float v[16]; };
    struct body { float pos[3]; struct mat m; };
    `
  with_records(header, () => {
    expect printed("struct mat *m;\n*(float *)(m + 4*i - 12)", "--all") == """
      2: *(float *)(m + 4*i - 12)
        1. m->v[i - 3]
           float, the right width; i - 3 counts float (4 bytes)
        2. container_of(m, struct body, m)->pos[i]
           float, the right width; if m is 12 bytes into struct body; i counts float (4 bytes); ranked lower by distance from the base
        3. m[-1].v[i + 13]
           float, the right width; if m points into an array; i + 13 counts float (4 bytes); ranked lower by distance from the base
      """
  })
}

test "an array of bases in an unnamed record isn't a second reading" with scenarios {
  header = `
    struct pt { int x, y; };
    struct path { int n; struct { struct pt a[3]; } seg; };
    `
  with_records(header, () => {
    expect printed("struct pt *p;\n*(int *)(p + 12)\n*(int *)(p - 4)", "--near 0") == """
      2: *(int *)(p + 12)
        1. p[1].y
           int, the right width; if p points into an array
      3: *(int *)(p - 4)
        1. container_of(p, struct path, seg.a[0])->n
           int, the right width; if p is 4 bytes into struct path
        (1 more, ranked lower by distance from the base)
      """
  })
}

test "an array two records out is found, past a record that has a reading" with scenarios {
  header = `
    struct slot { int key, val; };
    struct link { struct link *next; };
    struct stats { long sum[4]; struct link l; };
    struct table { struct slot slots[2]; struct stats stats; };
    `
  with_records(header, () => {
    expect printed("struct link *p;\n*(int *)(p + 8*i - 44)", "--all") == """
      2: *(int *)(p + 8*i - 44)
        1. container_of(p, struct table, stats.l)->slots[i].val
           int, the right width; if p is 48 bytes into struct table; i counts struct slot (8 bytes)
        2. (char *)&container_of(p, struct stats, l)->sum[i - 2] + 4
           part of long, 4 of its 8 bytes; if p is 32 bytes into struct stats; i - 2 counts long (8 bytes); ranked lower by width
        3. (char *)&p[i - 6].next + 4
           part of struct link *, 4 of its 8 bytes; i - 6 counts struct link (8 bytes); ranked lower by width
      """
  })
}

test "an array two records out is found, past a wrapper" with scenarios {
  header = `
    struct mat { float v[16]; };
    struct wrap { struct mat m; };
    struct body { int ids[3]; struct wrap w; };
    `
  with_records(header, () => {
    expect printed("struct mat *m;\n*(int *)(m + 4*i - 12)") == """
      2: *(int *)(m + 4*i - 12)
        1. container_of(m, struct body, w.m)->ids[i]
           int, the right width; if m is 12 bytes into struct body; i counts int (4 bytes)
        (2 more, ranked lower by type)
      """
  })
}

test "an access that starts past the base's end goes outward, and one inside it doesn't"
    with scenarios {
  header = `
    struct slot { int key, val; };
    struct stats { long sum[4]; };
    struct log { struct stats stats; struct slot slots[3]; };
    `
  with_records(header, () => {
    expect printed("struct stats *s;\n*(int *)(s + 48 - 8*i)") == """
      2: *(int *)(s + 48 - 8*i)
        1. container_of(s, struct log, stats)->slots[-i + 2].key
           int, the right width; if s is 0 bytes into struct log; -i + 2 counts struct slot (8 bytes)
        (2 more, ranked lower by width)
      """
    expect printed("struct stats *s;\n*(int *)(s + 8*i + 28)", "--all") == """
      2: *(int *)(s + 8*i + 28)
        1. (char *)&s->sum[i + 3] + 4
           part of long, 4 of its 8 bytes; i + 3 counts long (8 bytes)
        2. (char *)&s[1].sum[i - 1] + 4
           part of long, 4 of its 8 bytes; if s points into an array; i - 1 counts long (8 bytes); ranked lower by distance from the base
      """
  })
}

test "a 32-bit target has its own sizes, and wraps at 32 bits" with scenarios {
  with_tool(() => {
    output = printed("struct item *p;\n*(int *)((int)p + i * 0x24 + 0xffffffe4)", "--target i386")
    expect output.contains("1. p[i - 1].key\n")
  })
}

const indexed_records = `
  struct rec { int id; int v[9]; };
  struct buf { int n; int a[100]; };
  `

test "an unsigned operand of an index is widened, unless it's the whole index" with scenarios {
  input = """
    struct rec *p;
    *(int *)(p - 40*(long)(unsigned)i)
    *(int *)(p + 40LL*(unsigned int)i - 40)
    *(int *)(p + 40LL*(unsigned int)i)
    *(int *)(p + 40LL*(unsigned char)i - 40)
    *(int *)(p + 80LL*(uint32_t)i + 40LL*(int32_t)j)
    """
  with_records(indexed_records, () => {
    expect printed(input) == """
      2: *(int *)(p - 40*(long)(unsigned)i)
        1. p[-(long)(unsigned)i].id
           int, the right width; -(long)(unsigned)i counts struct rec (40 bytes)
      3: *(int *)(p + 40LL*(unsigned int)i - 40)
        1. p[(long)(unsigned int)i - 1].id
           int, the right width; (long)(unsigned int)i - 1 counts struct rec (40 bytes)
      4: *(int *)(p + 40LL*(unsigned int)i)
        1. p[(unsigned int)i].id
           int, the right width; (unsigned int)i counts struct rec (40 bytes)
      5: *(int *)(p + 40LL*(unsigned char)i - 40)
        1. p[(unsigned char)i - 1].id
           int, the right width; (unsigned char)i - 1 counts struct rec (40 bytes)
      6: *(int *)(p + 80LL*(uint32_t)i + 40LL*(int32_t)j)
        1. p[2*(long)(uint32_t)i + (int32_t)j].id
           int, the right width; 2*(long)(uint32_t)i + (int32_t)j counts struct rec (40 bytes)
      """
  })
}

test "a variable has the type of its latest declaration" with scenarios {
  input = """
    struct rec *p;
    *(int *)(p + 40*(long)i - 40)
    unsigned i;
    *(int *)(p + 40*(long)i - 40)
    *(int *)(p + 40*(long)i)
    *(int *)(p + 40*(long)(i & 7) - 40)
    size_t i;
    *(int *)(p + 40*i - 40)
    int i;
    *(int *)(p + 40*(long)i - 40)
    """
  with_records(indexed_records, () => {
    expect printed(input) == """
      2: *(int *)(p + 40*(long)i - 40)
        1. p[i - 1].id
           int, the right width; i - 1 counts struct rec (40 bytes)
      4: *(int *)(p + 40*(long)i - 40)
        1. p[(long)i - 1].id
           int, the right width; (long)i - 1 counts struct rec (40 bytes)
      5: *(int *)(p + 40*(long)i)
        1. p[i].id
           int, the right width; i counts struct rec (40 bytes)
      6: *(int *)(p + 40*(long)(i & 7) - 40)
        1. p[(long)(i & 7) - 1].id
           int, the right width; (long)(i & 7) - 1 counts struct rec (40 bytes)
      8: *(int *)(p + 40*i - 40)
        1. p[i - 1].id
           int, the right width; i - 1 counts struct rec (40 bytes)
      10: *(int *)(p + 40*(long)i - 40)
        1. p[i - 1].id
           int, the right width; i - 1 counts struct rec (40 bytes)
      """
  })
}

test "an unsigned load is widened, and so is each unsigned factor of a product" with scenarios {
  input = """
    struct buf *b;
    *(int *)(b + 400 - 4LL * *(_DWORD *)b)
    *(int *)(b + 400 - 4LL * *(int *)b)
    *(int *)(b + 4 + 4*(long)(unsigned)i*(long)(unsigned)j)
    """
  with_records(indexed_records, () => {
    expect printed(input) == """
      2: *(int *)(b + 400 - 4LL * *(_DWORD *)b)
        1. b->a[-(long)(*(_DWORD *)b) + 99]
           int, the right width; -(long)(*(_DWORD *)b) + 99 counts int (4 bytes)
      3: *(int *)(b + 400 - 4LL * *(int *)b)
        1. b->a[-(*(int *)b) + 99]
           int, the right width; -(*(int *)b) + 99 counts int (4 bytes)
      4: *(int *)(b + 4 + 4*(long)(unsigned)i*(long)(unsigned)j)
        1. b->a[(long)(unsigned)i * (long)(unsigned)j]
           int, the right width; (long)(unsigned)i * (long)(unsigned)j counts int (4 bytes)
      """
  })
}

test "nothing is widened on a 32-bit target" with scenarios {
  input = "struct rec *p;\nunsigned k;\n*(int *)(p - 40*(unsigned)i)\n*(int *)(p + 40*k - 40)"
  with_records(indexed_records, () => {
    expect printed(input, "--target i386") == """
      3: *(int *)(p - 40*(unsigned)i)
        1. p[-i].id
           int, the right width; -i counts struct rec (40 bytes)
      4: *(int *)(p + 40*k - 40)
        1. p[k - 1].id
           int, the right width; k - 1 counts struct rec (40 bytes)
      """
  })
}

test "declaring an index again doesn't cut it off from nearby accesses" with scenarios {
  input = "union word *w;\n*(double *)(w + 8*i - 8)\nunsigned i;\nw + 8L*i - 8 : 8"
  with_tool(() => {
    expect printed(input).ends_with("""
      4: w + 8L*i - 8 : 8
        1. w[(long)i - 1].real
           double, the right width; (long)i - 1 counts union word (8 bytes); fits with line 2
        (2 more, ranked lower by nearby accesses)
      """)
  })
}

test "a Windows header packs the records up to poppack.h" with scenarios {
  header = `
    #include <stdint.h>
    #include <pshpack1.h>
    struct h { char k; int n; };
    #include <poppack.h>
    struct g { char k; int n; };
    `
  with_records(header, () => {
    expect printed("struct h *p;\n*(int *)(p + 1)\nstruct g *q;\n*(int *)(q + 4)") == """
      2: *(int *)(p + 1)
        1. p->n
           int, the right width
      4: *(int *)(q + 4)
        1. q->n
           int, the right width
      """
  })
}

test "packing headers and pragmas share one stack" with scenarios {
  header = `
    #pragma pack(1)
    #include "sdk/PshPack2.h"
    struct h { char k; int n; };
    #pragma pack(pop)
    struct g { char k; int n; };
    `
  with_records(header, () => {
    expect printed("struct h *p;\n*(int *)(p + 2)\nstruct g *q;\n*(int *)(q + 1)") == """
      2: *(int *)(p + 2)
        1. p->n
           int, the right width
      4: *(int *)(q + 1)
        1. q->n
           int, the right width
      """
  })
}

test "a pop with nothing pushed stops the run" with scenarios {
  with_records("#include <poppack.h>\nstruct g \{ char k; int n; };\n", () => {
    outcome = run_command("r.h", input: "struct g *q;\n*(int *)(q + 4)")
    expect outcome.exit_code == 2 and outcome.stdout == ""
  })
}

test "each exit code" with scenarios {
  with_tool(() => {
    expect run_command("r.h list").exit_code == 0
    expect run_command("r.h -", input: "") == CommandResult {}
    expect run_command("r.h", input: "long *p;\np + 3*i") == CommandResult {
      exit_code: 1,
      stdout: "2: p + 3*i\n  no reading: no array at this offset from long can be indexed by 3*i\n",
      stderr: "fieldpath: no reading for 1 access\n",
    }

    expect run_command("bad.h list")
      == CommandResult { exit_code: 2, stderr: "fieldpath: bad.h:2:3: foo isn't a known type\n" }
    expect run_command("r.h", input: "int *p;\np\np +")
      == CommandResult { exit_code: 2, stderr: "fieldpath: -:3:4: expected a number or a name\n" }
    expect run_command("x")
      == CommandResult { exit_code: 2, stderr: "fieldpath: \"x\": no such file or folder\n" }
    expect run_command("--help").stdout.contains("usage")
  })
}

test "a reader that goes away ends the tool with 141" with scenarios {
  with_tool(() => {
    process = start_command("r.h list")
    process.close_output()
    expect process.wait_for_exit(1m) == 141
  })
}

test "a float or a pointer keeps its cast in an index" with scenarios {
  options = each("", "--target i386")
  with_records(indexed_records, () => {
    for (address, path) in [
      ("p + 40*(long)f", "p[(long)f].id"),
      ("p + 40*(long)f - 40", "p[(long)f - 1].id"),
      ("p + 40*(size_t)(f * 2 + 1)", "p[(size_t)(f * 2 + 1)].id"),
      ("p + 40*(long)-f * i", "p[(long)-f * i].id"),
      ("p + 40*(long)*(double *)(p + 8)", "p[(long)*(double *)((char *)p + 8)].id"),
      ("p + 40*(long)q", "p[(long)q].id"),
      ("p + 40*(long)q * i", "p[(long)q * i].id"),
      ("(long)p + 40*(uintptr_t)q - 40", "p[(uintptr_t)q - 1].id"),
      ("p + 40*((long)q - (long)r)", "p[(long)q - (long)r].id"),
      ("p + 40*(long)((int *)q + 1)", "p[(long)q + 4].id"),
      ("p + 40*(long)(a + 1)", "p[(long)(a + 1)].id"),
      ("p + 40*(long)*(char **)p", "p[(long)*(char **)p].id"),
      ("(long)p + 40*(long)(char *)i", "p[i].id"),
    ] {
      input = "struct rec *p; float f; char *q, *r; int a[2];\n*(int *)({address})"
      expect printed(input, options).contains("  1. {path}\n")
    }
  })
}

const connection = `
  struct buf { char *data; int len, cap; };
  struct peer { int id; short port; struct buf *out; };
  struct conn {
    int fd;
    unsigned flags;
    struct peer *peer;
    int n;
    int ready[8];
    float rate;
    union { struct { int code; short why; } err; struct { int got, want; } io; } u;
  };
  `

test "a list has a decompiler's types, and a float for an index" with scenarios {
  input = "struct conn *c;\nfloat f;\n*(uint *)(c + 20 + 4*(long)f)\n*(unsigned __int64 *)(c + 8)"
  with_records(connection, () => {
    expect printed(input) == """
      3: *(uint *)(c + 20 + 4*(long)f)
        1. c->ready[(long)f]
           int, the right width; (long)f counts int (4 bytes)
      4: *(unsigned __int64 *)(c + 8)
        1. c->peer
           struct peer *, the right width
      """
  })
}

test "a source's accesses are replaced, and its comments and strings aren't" with scenarios {
  input = """
    // *(int *)((char *)c + 16) is the count
    int count(struct conn *c) \{
      *(unsigned int *)((char *)c + 4) |= 1u;
      puts("*(int *)((char *)c + 16)");
      if ( *(int *)c < 0 )\treturn *(int *)((long)c + 0x10);
      return *(int *)(c + 1) + c->n;
    }
    """
  with_records(connection, () => {
    outcome = run_command("--rewrite r.h", input: "{input}\n")
    expect outcome.exit_code == 0 and outcome.stderr == ""
    expect outcome.stdout.strip_suffix("\n") == """
      // *(int *)((char *)c + 16) is the count
      int count(struct conn *c) \{
        c->flags |= 1u;
        puts("*(int *)((char *)c + 16)");
        if ( c->fd < 0 )\treturn c->n;
        return c[1].fd + c->n;
      }
      """
  })
}

test "a marked integer is a base" with scenarios {
  input = """
    __int64 __fastcall sub_401000(__int64 a1 /* points to struct conn */, int a2)
    \{
      *(_DWORD *)(a1 + 4) = 0;
      *(_DWORD *)(a1 + 52) = 1065353216;
      sub_402000(a1 + 20);
      return *(_DWORD *)(a1 + 4LL * a2 + 20) >> 1;
    }
    """
  with_records(connection, () => {
    outcome = run_command("--rewrite r.h", input: "{input}\n")
    expect outcome.exit_code == 0 and outcome.stderr == ""
    expect outcome.stdout.strip_suffix("\n") == """
      __int64 __fastcall sub_401000(__int64 a1 /* points to struct conn */, int a2)
      \{
        ((struct conn *)a1)->flags = 0;
        *(_DWORD *)&((struct conn *)a1)->rate = 1065353216;
        sub_402000(a1 + 20);
        return *(_DWORD *)&((struct conn *)a1)->ready[a2] >> 1;
      }
      """
  })
}

test "a tie is left, and reported as in a list" with scenarios {
  input = """
    int state(struct conn *c) \{ return *(int *)((char *)c + 56); }
    int why(struct conn *c) \{ return *(short *)((char *)c + 60) + *(int *)((char *)c + 56); }
    """
  with_records(connection, () => {
    outcome = run_command("--rewrite r.h", input: "{input}\n")
    expect outcome.exit_code == 1
    expect outcome.stdout.strip_suffix("\n") == """
      int state(struct conn *c) \{ return *(int *)((char *)c + 56); }
      int why(struct conn *c) \{ return c->u.err.why + c->u.err.code; }
      """
    expect outcome.stderr.trim_end() == """
      1: *(int *)((char *)c + 56)
        2 readings are equally good
        1. c->u.err.code
           int, the right width
        1. c->u.io.got
           int, the right width
      fieldpath: left 1 access
      """
  })
}

test "a marked pointer is a base, except where it's hidden" with scenarios {
  input = """
    uint FUN_00101139(uint *param_1 /* points to struct conn */, uint k)
    \{
      param_1[1] = 0;
      \{
        char *param_1 = name();
        *(uint *)(param_1 + 4) = 0;
      }
      return param_1[(long)k + 4];
    }
    """
  with_records(connection, () => {
    outcome = run_command("--rewrite r.h", input: "{input}\n")
    expect outcome.exit_code == 0 and outcome.stderr == ""
    expect outcome.stdout.strip_suffix("\n") == """
      uint FUN_00101139(uint *param_1 /* points to struct conn */, uint k)
      \{
        ((struct conn *)param_1)->flags = 0;
        \{
          char *param_1 = name();
          *(uint *)(param_1 + 4) = 0;
        }
        return *(uint *)&((struct conn *)param_1)->ready[(long)k - 1];
      }
      """
  })
}

test "a mark that names no record stops the run" with scenarios {
  input = """
    int first(struct conn *c) \{ return *(int *)c; }
    int second(long a1 /* points to struct con */) \{ return *(int *)(a1 + 16); }
    """
  with_records(connection, () => {
    outcome = run_command("--rewrite r.h", input: "{input}\n")
    expect outcome.exit_code == 2
    expect outcome.stdout == ""
    expect outcome.stderr == "fieldpath: -:2:17: \"struct con\" isn't a known record\n"
  })
}

test "a loaded pointer is a base, to any depth" with scenarios {
  input = """
    int peek(struct conn *c, long i) \{
      *(int *)((long)c + 4L * *(int *)((long)c + 16) + 16) = *(short *)(*(long *)((long)c + 8) + 4);
      return *(char *)(**(long **)(*(long *)((long)c + 8) + 8) + i);
    }
    """
  with_records(connection, () => {
    outcome = run_command("--rewrite r.h", input: "{input}\n")
    expect outcome.exit_code == 0 and outcome.stderr == ""
    expect outcome.stdout.strip_suffix("\n") == """
      int peek(struct conn *c, long i) \{
        c->ready[c->n - 1] = c->peer->port;
        return c->peer->out->data[i];
      }
      """
  })
}

test "the accesses inside one that's left are replaced" with scenarios {
  input = """
    void clear(struct conn *c) \{
      *(short *)(*(long *)((char *)c + 8) + 6) = 0;
      *(int *)((char *)c + 20 + 4L * next(*(int *)c)) = 0;
    }
    """
  with_records(connection, () => {
    outcome = run_command("--rewrite r.h", input: "{input}\n")
    expect outcome.exit_code == 1
    expect outcome.stdout.strip_suffix("\n") == """
      void clear(struct conn *c) \{
        *(short *)(*(long *)&c->peer + 6) = 0;
        *(int *)((char *)c + 20 + 4L * next(c->fd)) = 0;
      }
      """
    expect outcome.stderr.trim_end() == """
      2: *(short *)(*(long *)((char *)c + 8) + 6)
        1. (char *)c->peer + 6
           padding in struct peer, a hole of 2 bytes after port
      3: *(int *)((char *)c + 20 + 4L * next(*(int *)c))
        left as it is: its address has a call
      fieldpath: left 2 accesses
      """
  })
}

const counters = `
  struct peer { int id; short port; };
  struct conn {
    int fd;
    unsigned flags;
    struct peer *peer;
    int n;
    int ready[8];
    float rate;
    union { int code; int got; } u;
    short seq;
    char state;
    long bytes;
    char tag[4];
  };
  `

test "IDA's stores to integer fields lose their casts" with scenarios {
  input = """
    void __fastcall sub_401000(__int64 a1 /* points to struct conn */, int a2)
    \{
      *(_DWORD *)(a1 + 16) = 0;
      *(_BYTE *)(a1 + 62) = 3;
      *(_QWORD *)(a1 + 64) = 0LL;
      *(_DWORD *)(a1 + 4LL * a2 + 20) = a2;
    }
    """
  with_records(counters, () => {
    outcome = run_command("--rewrite r.h", input: "{input}\n")
    expect outcome.exit_code == 0 and outcome.stderr == ""
    expect outcome.stdout.strip_suffix("\n") == """
      void __fastcall sub_401000(__int64 a1 /* points to struct conn */, int a2)
      \{
        ((struct conn *)a1)->n = 0;
        ((struct conn *)a1)->state = 3;
        ((struct conn *)a1)->bytes = 0LL;
        ((struct conn *)a1)->ready[a2] = a2;
      }
      """
  })
}

test "Ghidra's stores lose their casts, and so does a signed one" with scenarios {
  input = """
    void FUN_00101139(long param_1 /* points to struct conn */,int param_2)
    \{
      *(undefined4 *)(param_1 + 0x10) = 1;
      *(int *)(param_1 + 4) = param_2;
      *(undefined2 *)(*(long *)(param_1 + 8) + 4) = 0x50;
    }
    """
  with_records(counters, () => {
    outcome = run_command("--rewrite r.h", input: "{input}\n")
    expect outcome.exit_code == 0 and outcome.stderr == ""
    expect outcome.stdout.strip_suffix("\n") == """
      void FUN_00101139(long param_1 /* points to struct conn */,int param_2)
      \{
        ((struct conn *)param_1)->n = 1;
        ((struct conn *)param_1)->flags = param_2;
        ((struct conn *)param_1)->peer->port = 0x50;
      }
      """
  })
}

test "a compound assignment, a ++ and a -- lose their casts" with scenarios {
  input = """
    void step(struct conn *c)
    \{
      *(_DWORD *)((char *)c + 16) |= 4u;
      *(uint *)c &= 0xff;
      *(_WORD *)((char *)c + 60) += 2;
      ++*(_WORD *)((char *)c + 60);
      (*(_BYTE *)((char *)c + 62))--;
    }
    """
  with_records(counters, () => {
    outcome = run_command("--rewrite r.h", input: "{input}\n")
    expect outcome.exit_code == 0 and outcome.stderr == ""
    expect outcome.stdout.strip_suffix("\n") == """
      void step(struct conn *c)
      \{
        c->n |= 4u;
        c->fd &= 0xff;
        c->seq += 2;
        ++c->seq;
        (c->state)--;
      }
      """
  })
}

test "a read keeps its cast, and so does a write to a field that's no integer" with scenarios {
  input = """
    void reset(struct conn *c)
    \{
      *(_DWORD *)((char *)c + 52) = 1065353216;
      *(_QWORD *)((char *)c + 8) = 0;
      *(_DWORD *)((char *)c + 72) = 0;
      *(_DWORD *)&c->n = 0;
      *(_DWORD *)((char *)c + 16) = *(_DWORD *)c;
    }
    """
  with_records(counters, () => {
    outcome = run_command("--rewrite r.h", input: "{input}\n")
    expect outcome.exit_code == 0 and outcome.stderr == ""
    expect outcome.stdout.strip_suffix("\n") == """
      void reset(struct conn *c)
      \{
        *(_DWORD *)&c->rate = 1065353216;
        *(_QWORD *)&c->peer = 0;
        *(_DWORD *)&c->tag = 0;
        *(_DWORD *)&c->n = 0;
        c->n = *(_DWORD *)&c->fd;
      }
      """
  })
}

test "a store through a marked pointer loses its cast" with scenarios {
  input = """
    void start(_DWORD *a1 /* points to struct conn */, int a2)
    \{
      if ( a1[4] == 8 )
        a1[4] = 0;
      else
        *a1 = a2;
      a1[14] = 0;
    }
    """
  with_records(counters, () => {
    outcome = run_command("--rewrite r.h", input: "{input}\n")
    expect outcome.exit_code == 1 and outcome.stderr.contains("equally")
    expect outcome.stdout.strip_suffix("\n") == """
      void start(_DWORD *a1 /* points to struct conn */, int a2)
      \{
        if ( *(_DWORD *)&((struct conn *)a1)->n == 8 )
          ((struct conn *)a1)->n = 0;
        else
          ((struct conn *)a1)->fd = a2;
        a1[14] = 0;
      }
      """
  })
}

test "an access whose type has an unknown word is left" with scenarios {
  header = """
    struct conn \{ int n, m; char *buf; int v[32]; };
    struct dev \{ long id; int (*run)(int); float re, im; };
    """
  input = """
    #include <stdint.h>
    #include <complex.h>
    #define __IO volatile
    typedef __IO int32_t reg32;
    void poll(struct conn *c) \{ while (*(__IO int32_t *)((char *)c + 4)); }
    int by_typedef(struct conn *c) \{ return *(reg32 *)((char *)c + 4); }
    int by_mark(__IO int32_t *r /* points to struct conn */) \{ return r[1]; }
    float complex both(struct dev *d) \{ return *(float complex *)((char *)d + 16); }
    int plain(struct conn *c) \{ return *(int32_t *)((char *)c + 4); }
    int call(struct dev *d) \{ return (*(int (__fastcall **)(int))((char *)d + 8))(3); }
    """
  with_records(header, () => {
    outcome = run_command("--rewrite r.h", input: "{input}\n")
    expect outcome.exit_code == 1 and outcome.stderr.contains("__IO")
    expect outcome.stderr.ends_with("left 4 accesses\n")
    expect outcome.stdout.strip_suffix("\n") == """
      #include <stdint.h>
      #include <complex.h>
      #define __IO volatile
      typedef __IO int32_t reg32;
      void poll(struct conn *c) \{ while (*(__IO int32_t *)((char *)c + 4)); }
      int by_typedef(struct conn *c) \{ return *(reg32 *)((char *)c + 4); }
      int by_mark(__IO int32_t *r /* points to struct conn */) \{ return r[1]; }
      float complex both(struct dev *d) \{ return *(float complex *)((char *)d + 16); }
      int plain(struct conn *c) \{ return c->m; }
      int call(struct dev *d) \{ return (*(int (__fastcall **)(int))&d->run)(3); }
      """
  })
}

test "a known type has its size, whatever follows the sizeof" with scenarios {
  header = """
    struct conn \{ int n, m; char *buf; int v[32]; };
    typedef struct \{ int a, b, c; } triple;
    """
  input = """
    #include <stdint.h>
    int f(struct conn *c) \{ return *(int *)((char *)c + 16 + sizeof(uint32_t) * 3); }
    int g(struct conn *c) \{ return *(int *)((char *)c + 16 + sizeof(_WORD) * 4 + 4); }
    int h(struct conn *c) \{ return *(int *)((char *)c + 16 + sizeof(triple) * 2); }
    int k(struct conn *c) \{ char t[sizeof(_DWORD) * 3]; return *(int *)((char *)c + 16 + sizeof t); }
    """
  with_records(header, () => {
    outcome = run_command("--rewrite r.h", input: "{input}\n")
    expect outcome.exit_code == 0 and outcome.stderr == ""
    expect outcome.stdout.strip_suffix("\n") == """
      #include <stdint.h>
      int f(struct conn *c) \{ return c->v[3]; }
      int g(struct conn *c) \{ return c->v[3]; }
      int h(struct conn *c) \{ return c->v[6]; }
      int k(struct conn *c) \{ char t[sizeof(_DWORD) * 3]; return c->v[3]; }
      """
  })
}

test "an access that needs an unknown size is left" with scenarios {
  header = """
    struct conn \{ int n, m; char *buf; int v[32]; };
    """
  input = """
    #include <stddef.h>
    #define MAGIC "ELF"
    #define REAL float
    int f(struct conn *c, int i) \{ return *(int *)((char *)c + 16 + i * sizeof(wchar_t)); }
    int g(struct conn *c) \{ return *(int *)((char *)c + 16 + sizeof(MAGIC)); }
    int h(struct conn *c, int i) \{ return *(int *)((char *)c + 16 + i * sizeof(REAL)); }
    int k(struct conn *c) \{ return *(int *)((char *)c + 16 + sizeof table); }
    int copied(struct conn *c, int n) \{ return *(int *)((char *)c + 16 + 4 * (n / sizeof(wchar_t))); }
    """
  with_records(header, () => {
    outcome = run_command("--rewrite r.h", input: "{input}\n")
    expect outcome.exit_code == 1 and outcome.stderr.contains("MAGIC")
    expect outcome.stderr.ends_with("left 4 accesses\n")
    expect outcome.stdout.strip_suffix("\n") == """
      #include <stddef.h>
      #define MAGIC "ELF"
      #define REAL float
      int f(struct conn *c, int i) \{ return *(int *)((char *)c + 16 + i * sizeof(wchar_t)); }
      int g(struct conn *c) \{ return *(int *)((char *)c + 16 + sizeof(MAGIC)); }
      int h(struct conn *c, int i) \{ return *(int *)((char *)c + 16 + i * sizeof(REAL)); }
      int k(struct conn *c) \{ return *(int *)((char *)c + 16 + sizeof table); }
      int copied(struct conn *c, int n) \{ return c->v[n / sizeof(wchar_t)]; }
      """
  })
}

test "a difference of pointers of unknown types is one operand" with scenarios {
  header = """
    struct conn \{ int n, m; char *buf; int v[32]; };
    """
  input = """
    #include "cursor.h"
    struct span \{ int *start, *end; };
    int f(struct conn *c, struct span *s) \{ return *(int *)((char *)c + 16 + 4 * (s->end - s->start)); }
    int g(struct conn *c, cursor p, cursor q) \{ return *(int *)((char *)c + 16 + 4 * (q - p)); }
    int h(struct conn *c, int *p, int *q) \{ return *(int *)((char *)c + 16 + 4 * (q - p)); }
    """
  with_records(header, () => {
    outcome = run_command("--rewrite r.h", input: "{input}\n")
    expect outcome.exit_code == 0 and outcome.stderr == ""
    expect outcome.stdout.strip_suffix("\n") == """
      #include "cursor.h"
      struct span \{ int *start, *end; };
      int f(struct conn *c, struct span *s) \{ return c->v[s->end - s->start]; }
      int g(struct conn *c, cursor p, cursor q) \{ return c->v[q - p]; }
      int h(struct conn *c, int *p, int *q) \{ return c->v[q - p]; }
      """
  })
}

test "a comment on a #define's line may go on to the next" with scenarios {
  header = """
    #define N 4 /* the count,
       at most */
    #define M /* of the
       rows */ 2
    struct s \{ short a[M]; int b[N]; int z; };
    """
  with_records(header, () => {
    expect printed("struct s *p;\np + 8 : 4\np + 20 : 4\n") == """
      2: p + 8 : 4
        1. p->b[1]
           int, the right width
      3: p + 20 : 4
        1. p->z
           int, the right width
      """
  })
}

test "a directive in the rest of a comment isn't followed" with scenarios {
  header = """
    #include <stdint.h> /* this used to have
    #include <pshpack1.h> */
    struct s \{ char a; int b; };
    """
  with_records(header, () => {
    expect printed("struct s *p;\np + 4 : 4\n") == """
      2: p + 4 : 4
        1. p->b
           int, the right width
      """
  })
}

test "a packing directive among a typedef's parameters is followed" with scenarios {
  header = """
    typedef void (*cb)(int a,
    #pragma pack(1)
      int b);
    struct s \{ char c; int x; };
    """
  with_records(header, () => {
    expect printed("struct s *p;\np + 1 : 4\n") == """
      2: p + 1 : 4
        1. p->x
           int, the right width
      """
  })
}

test "a pop with nothing pushed is refused as that" with scenarios {
  with_records("#include <poppack.h>\nstruct s \{ char c; int x; };\n", () => {
    expect run_command("r.h", input: "struct s *p;\np + 4 : 4\n")
      == CommandResult { exit_code: 2, stderr: "fieldpath: r.h:1:2: nothing was pushed\n" }
  })
}

test "a hole, bit-fields, an overrun and a stride that fits nothing each have their reason"
    with scenarios {
  header = `struct s { char tag; int id; unsigned lo:3, hi:5; short a, b; };`
  input = """
    struct s *p;
    p + 2 : 1
    p + 8 : 1
    p + 10 : 4
    p + 4
    p + 3*i : 4
    """
  with_records(header, () => {
    outcome = run_command("r.h", input: "{input}\n")
    expect outcome.exit_code == 1
    expect outcome.stderr == "fieldpath: no reading for 1 access\n"
    expect outcome.stdout.strip_suffix("\n") == """
      2: p + 2 : 1
        1. (char *)p + 2
           padding in struct s, a hole of 3 bytes after tag
      3: p + 8 : 1
        1. (char *)p + 8
           bit-fields lo/hi, the right width
      4: p + 10 : 4
        1. (char *)&p->a
           starts in short and runs 2 bytes past it, into b
      5: p + 4
        1. p->id
           int starts here
      6: p + 3*i : 4
        no reading: no array at this offset from struct s can be indexed by 3*i
      """
  })
}

test "a void pointer's records can tie" with scenarios {
  header = `
    struct a { int x, y; };
    struct b { float u; int w; };
    struct c { long z; };
    `
  input = """
    void *p;
    *(int *)(p + 4)
    """
  with_records(header, () => {
    outcome = run_command("r.h", input: "{input}\n")
    expect outcome.exit_code == 0
    expect outcome.stderr == ""
    expect outcome.stdout.strip_suffix("\n") == """
      2: *(int *)(p + 4)
        2 readings are equally good
        1. ((struct a *)p)->y
           int, the right width
        1. ((struct b *)p)->w
           int, the right width
        (1 more, ranked lower by width)
      """
  })
}

test "declaring a base again cuts it off from the accesses before" with scenarios {
  header = `struct ev { int kind; union { struct { int code; short mods; } key; struct { int x, y; } at; } u; };`
  input = """
    struct ev *e;
    *(short *)(e + 8)
    *(int *)(e + 4)
    struct ev *e;
    *(int *)(e + 4)
    """
  with_records(header, () => {
    outcome = run_command("r.h", input: "{input}\n")
    expect outcome.exit_code == 0
    expect outcome.stderr == ""
    expect outcome.stdout.strip_suffix("\n") == """
      2: *(short *)(e + 8)
        1. e->u.key.mods
           short, the right width
        (1 more, ranked lower by width)
      3: *(int *)(e + 4)
        1. e->u.key.code
           int, the right width; fits with line 2
        (1 more, ranked lower by nearby accesses)
      5: *(int *)(e + 4)
        2 readings are equally good
        1. e->u.key.code
           int, the right width
        1. e->u.at.x
           int, the right width
      """
  })
}

test "a packing directive among a member's parameters stops the run" with scenarios {
  header = `
    struct s { char c; void (*run)(int a,
    #pragma pack(1)
      int b); int x; };
    `
  input = """
    struct s *p;
    p + 8 : 8
    """
  with_records(header, () => {
    outcome = run_command("r.h", input: "{input}\n")
    expect outcome.exit_code == 2
    expect outcome.stderr
      == "fieldpath: r.h:2:2: the packing can't change among a record's members\n"
    expect outcome.stdout == ""
  })
}

test "a 32-bit source keeps its line ends, and its paths reach enclosing records" with scenarios {
  header = `
    struct link { struct link *next; };
    struct task { long id; short state; struct link link; };
    `
  input = """
    int f(int a1 /* points to struct link */)
    \{
      *(_WORD *)(a1 - 4) = 2;
      return *(int *)(*(_DWORD *)a1 - 8);
    }
    """
  with_records(header, () => {
    outcome = run_command("--rewrite --target i386 r.h", input: "{input}\n".replace("\n", "\r\n"))
    expect outcome.exit_code == 0
    expect outcome.stderr == ""
    wanted = """
      int f(int a1 /* points to struct link */)
      \{
        container_of(((struct link *)a1), struct task, link)->state = 2;
        return container_of(((struct link *)a1)->next, struct task, link)->id;
      }
      """
    expect outcome.stdout == "{wanted}\n".replace("\n", "\r\n")
  })
}

test "a guard's typedef is believed, but not another branch's, nor a member's name that's a macro"
    with scenarios {
  header = `struct conn { int n, m; char *buf; int v[32]; };`
  input = """
    #include <stdio.h>
    #ifndef DEFS_H
    #define DEFS_H
    typedef int word;
    #endif
    #ifdef _WIN32
    typedef int handle;
    #endif
    int f(struct conn *c) \{ return *(word *)((char *)c + 4); }
    int g(struct conn *c) \{ return *(handle *)((char *)c + 4); }
    #define n count
    int h(struct conn *c) \{ return *(int *)c; }
    """
  with_records(header, () => {
    outcome = run_command("--rewrite r.h", input: "{input}\n")
    expect outcome.exit_code == 1
    expect outcome.stderr.trim_end() == """
      10: *(handle *)((char *)c + 4)
        left as it is: its type has a word or a macro that isn't understood
      12: *(int *)c
        left as it is: its path needs a name that the source uses for something else
      fieldpath: left 2 accesses
      """
    expect outcome.stdout.strip_suffix("\n") == """
      #include <stdio.h>
      #ifndef DEFS_H
      #define DEFS_H
      typedef int word;
      #endif
      #ifdef _WIN32
      typedef int handle;
      #endif
      int f(struct conn *c) \{ return c->m; }
      int g(struct conn *c) \{ return *(handle *)((char *)c + 4); }
      #define n count
      int h(struct conn *c) \{ return *(int *)c; }
      """
  })
}

test "an index keeps an unknown size, and widens just what's unsigned" with scenarios {
  header = `struct conn { int n, m; char *buf; int v[32]; };`
  input = """
    #include <stddef.h>
    int f(struct conn *c) \{ return *(int *)((char *)c + 16 + 4 * sizeof(wchar_t)); }
    int g(struct conn *c, unsigned y, int w) \{ return *(int *)((char *)c + 20 + 4L * y * w); }
    int h(struct conn *c, unsigned y) \{ return *(int *)((char *)c + 12 + 4L * y); }
    int k(struct conn *c, int y) \{ return *(int *)((char *)c + 12 + 4L * y); }
    """
  with_records(header, () => {
    outcome = run_command("--rewrite r.h", input: "{input}\n")
    expect outcome.exit_code == 0
    expect outcome.stderr == ""
    expect outcome.stdout.strip_suffix("\n") == """
      #include <stddef.h>
      int f(struct conn *c) \{ return c->v[sizeof(wchar_t)]; }
      int g(struct conn *c, unsigned y, int w) \{ return c->v[((long)y * w) + 1]; }
      int h(struct conn *c, unsigned y) \{ return c->v[(long)y - 1]; }
      int k(struct conn *c, int y) \{ return c->v[y - 1]; }
      """
  })
}

test "an attribute only keeps a call's cast if it's a calling convention" with scenarios {
  header = `struct ops { long id; int (*run)(int, int); };`
  input = """
    typedef int (*win_fn)(int, int) __attribute__((ms_abi));
    typedef int (*own_fn)(int, int) __attribute__((unused));
    int f(struct ops *o) \{ return (*(win_fn *)((char *)o + 8))(50, 8); }
    int g(struct ops *o) \{ return (*(own_fn *)((char *)o + 8))(50, 8); }
    long h(struct ops *o) \{ return *(volatile long *)o; }
    """
  with_records(header, () => {
    outcome = run_command("--rewrite r.h", input: "{input}\n")
    expect outcome.exit_code == 1
    expect outcome.stderr.trim_end() == """
      5: *(volatile long *)o
        left as it is: it's volatile
      fieldpath: left 1 access
      """
    expect outcome.stdout.strip_suffix("\n") == """
      typedef int (*win_fn)(int, int) __attribute__((ms_abi));
      typedef int (*own_fn)(int, int) __attribute__((unused));
      int f(struct ops *o) \{ return (*(win_fn *)&o->run)(50, 8); }
      int g(struct ops *o) \{ return (o->run)(50, 8); }
      long h(struct ops *o) \{ return *(volatile long *)o; }
      """
  })
}
