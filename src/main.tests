// These tests run the real main on a simulated machine. The helpers are shared with the files that
// do so for one subject, whose names start with list_ or rewrite_.
import server/scenarios { CommandResult, run_command, start_command }
import ./samples { connection }

const records = `
  struct vec { float x, y; };
  struct item { char tag; int id; long key; struct vec at[3]; };
  struct scene { int count; struct item items[8]; };
  union word { long whole; struct vec halves; double real; };
  `

pub fn with_tool(scene: fn()) { with_records(records, scene) }

pub fn with_records(header: Str, scene: fn()) {
  files = [("r.h", header), ("bad.h", "struct s \{\n  foo x;\n};"), ("list", "int *p;\np : 4\n")]
  scenarios.run(main, autostart: false, files: files.map(x => (x.0, x.1.bytes)), scene)
}

pub fn printed(input: Str, options: Str = "") -> Text {
  outcome = run_command("r.h {options}", input: input)
  expect outcome.exit_code == 0 and outcome.stderr == ""
  outcome.stdout.trim_end()
}

test "each exit code" with scenarios {
  with_tool(() => {
    expect run_command("r.h list").exit_code == 0
    expect run_command("r.h -", input: "") == CommandResult {}
    expect run_command("r.h", input: "long *p;\np + 3*i") == CommandResult {
      exit_code: 1,
      stdout: "2: p + 3*i\n  no reading: no array at this offset from long can be indexed by 3*i\n",
      stderr: "fieldpath: no reading for 1 access\n",
    }

    expect run_command("bad.h list")
      == CommandResult { exit_code: 2, stderr: "fieldpath: bad.h:2:3: foo isn't a known type\n" }
    expect run_command("r.h", input: "int *p;\np\np +")
      == CommandResult { exit_code: 2, stderr: "fieldpath: -:3:4: expected a number or a name\n" }
    expect run_command("x")
      == CommandResult { exit_code: 2, stderr: "fieldpath: \"x\": no such file or folder\n" }
    expect run_command("--help").stdout.contains("usage")
  })
}

test "a reader that goes away ends the tool with 141" with scenarios {
  with_tool(() => {
    process = start_command("r.h list")
    process.close_output()
    expect process.wait_for_exit(1m) == 141
  })
}

test "a 32-bit target has its own sizes, and wraps at 32 bits" with scenarios {
  with_tool(() => {
    output = printed("struct item *p;\n*(int *)((int)p + i * 0x24 + 0xffffffe4)", "--target i386")
    expect output.contains("1. p[i - 1].key\n")
  })
}

test "a source's accesses are replaced, and its comments and strings aren't" with scenarios {
  input = """
    // *(int *)((char *)c + 16) is the count
    int count(struct conn *c) \{
      *(unsigned int *)((char *)c + 4) |= 1u;
      puts("*(int *)((char *)c + 16)");
      if ( *(int *)c < 0 )\treturn *(int *)((long)c + 0x10);
      return *(int *)(c + 1) + c->n;
    }
    """
  with_records(connection, () => {
    outcome = run_command("--rewrite r.h", input: "{input}\n")
    expect outcome.exit_code == 0 and outcome.stderr == ""
    expect outcome.stdout.strip_suffix("\n") == """
      // *(int *)((char *)c + 16) is the count
      int count(struct conn *c) \{
        c->flags |= 1u;
        puts("*(int *)((char *)c + 16)");
        if ( c->fd < 0 )\treturn c->n;
        return c[1].fd + c->n;
      }
      """
  })
}

test "a marked integer is a base" with scenarios {
  input = """
    __int64 __fastcall sub_401000(__int64 a1 /* points to struct conn */, int a2)
    \{
      *(_DWORD *)(a1 + 4) = 0;
      *(_DWORD *)(a1 + 52) = 1065353216;
      sub_402000(a1 + 20);
      return *(_DWORD *)(a1 + 4LL * a2 + 20) >> 1;
    }
    """
  with_records(connection, () => {
    outcome = run_command("--rewrite r.h", input: "{input}\n")
    expect outcome.exit_code == 0 and outcome.stderr == ""
    expect outcome.stdout.strip_suffix("\n") == """
      __int64 __fastcall sub_401000(__int64 a1 /* points to struct conn */, int a2)
      \{
        ((struct conn *)a1)->flags = 0;
        *(_DWORD *)&((struct conn *)a1)->rate = 1065353216;
        sub_402000(a1 + 20);
        return *(_DWORD *)&((struct conn *)a1)->ready[a2] >> 1;
      }
      """
  })
}

test "a tie is left, and reported as in a list" with scenarios {
  input = """
    int state(struct conn *c) \{ return *(int *)((char *)c + 56); }
    int why(struct conn *c) \{ return *(short *)((char *)c + 60) + *(int *)((char *)c + 56); }
    """
  with_records(connection, () => {
    outcome = run_command("--rewrite r.h", input: "{input}\n")
    expect outcome.exit_code == 1
    expect outcome.stdout.strip_suffix("\n") == """
      int state(struct conn *c) \{ return *(int *)((char *)c + 56); }
      int why(struct conn *c) \{ return c->u.err.why + c->u.err.code; }
      """
    expect outcome.stderr.trim_end() == """
      1: *(int *)((char *)c + 56)
        2 readings are equally good
        1. c->u.err.code
           int, the right width
        1. c->u.io.got
           int, the right width
      fieldpath: left 1 access
      """
  })
}

test "a marked pointer is a base, except where it's hidden" with scenarios {
  input = """
    uint FUN_00101139(uint *param_1 /* points to struct conn */, uint k)
    \{
      param_1[1] = 0;
      \{
        char *param_1 = name();
        *(uint *)(param_1 + 4) = 0;
      }
      return param_1[(long)k + 4];
    }
    """
  with_records(connection, () => {
    outcome = run_command("--rewrite r.h", input: "{input}\n")
    expect outcome.exit_code == 0 and outcome.stderr == ""
    expect outcome.stdout.strip_suffix("\n") == """
      uint FUN_00101139(uint *param_1 /* points to struct conn */, uint k)
      \{
        ((struct conn *)param_1)->flags = 0;
        \{
          char *param_1 = name();
          *(uint *)(param_1 + 4) = 0;
        }
        return *(uint *)&((struct conn *)param_1)->ready[(long)k - 1];
      }
      """
  })
}

test "a mark that names no record stops the run" with scenarios {
  input = """
    int first(struct conn *c) \{ return *(int *)c; }
    int second(long a1 /* points to struct con */) \{ return *(int *)(a1 + 16); }
    """
  with_records(connection, () => {
    outcome = run_command("--rewrite r.h", input: "{input}\n")
    expect outcome.exit_code == 2
    expect outcome.stdout == ""
    expect outcome.stderr == "fieldpath: -:2:17: \"struct con\" isn't a known record\n"
  })
}

test "a loaded pointer is a base, to any depth" with scenarios {
  input = """
    int peek(struct conn *c, long i) \{
      *(int *)((long)c + 4L * *(int *)((long)c + 16) + 16) = *(short *)(*(long *)((long)c + 8) + 4);
      return *(char *)(**(long **)(*(long *)((long)c + 8) + 8) + i);
    }
    """
  with_records(connection, () => {
    outcome = run_command("--rewrite r.h", input: "{input}\n")
    expect outcome.exit_code == 0 and outcome.stderr == ""
    expect outcome.stdout.strip_suffix("\n") == """
      int peek(struct conn *c, long i) \{
        c->ready[c->n - 1] = c->peer->port;
        return c->peer->out->data[i];
      }
      """
  })
}

test "the accesses inside one that's left are replaced" with scenarios {
  input = """
    void clear(struct conn *c) \{
      *(short *)(*(long *)((char *)c + 8) + 6) = 0;
      *(int *)((char *)c + 20 + 4L * next(*(int *)c)) = 0;
    }
    """
  with_records(connection, () => {
    outcome = run_command("--rewrite r.h", input: "{input}\n")
    expect outcome.exit_code == 1
    expect outcome.stdout.strip_suffix("\n") == """
      void clear(struct conn *c) \{
        *(short *)(*(long *)&c->peer + 6) = 0;
        *(int *)((char *)c + 20 + 4L * next(c->fd)) = 0;
      }
      """
    expect outcome.stderr.trim_end() == """
      2: *(short *)(*(long *)((char *)c + 8) + 6)
        1. (char *)c->peer + 6
           padding in struct peer, a hole of 2 bytes after port
      3: *(int *)((char *)c + 20 + 4L * next(*(int *)c))
        left as it is: its address has a call
      fieldpath: left 2 accesses
      """
  })
}

const counters = `
  struct peer { int id; short port; };
  struct conn {
    int fd;
    unsigned flags;
    struct peer *peer;
    int n;
    int ready[8];
    float rate;
    union { int code; int got; } u;
    short seq;
    char state;
    long bytes;
    char tag[4];
  };
  `

test "IDA's stores to integer fields lose their casts" with scenarios {
  input = """
    void __fastcall sub_401000(__int64 a1 /* points to struct conn */, int a2)
    \{
      *(_DWORD *)(a1 + 16) = 0;
      *(_BYTE *)(a1 + 62) = 3;
      *(_QWORD *)(a1 + 64) = 0LL;
      *(_DWORD *)(a1 + 4LL * a2 + 20) = a2;
    }
    """
  with_records(counters, () => {
    outcome = run_command("--rewrite r.h", input: "{input}\n")
    expect outcome.exit_code == 0 and outcome.stderr == ""
    expect outcome.stdout.strip_suffix("\n") == """
      void __fastcall sub_401000(__int64 a1 /* points to struct conn */, int a2)
      \{
        ((struct conn *)a1)->n = 0;
        ((struct conn *)a1)->state = 3;
        ((struct conn *)a1)->bytes = 0LL;
        ((struct conn *)a1)->ready[a2] = a2;
      }
      """
  })
}

test "Ghidra's stores lose their casts, and so does a signed one" with scenarios {
  input = """
    void FUN_00101139(long param_1 /* points to struct conn */,int param_2)
    \{
      *(undefined4 *)(param_1 + 0x10) = 1;
      *(int *)(param_1 + 4) = param_2;
      *(undefined2 *)(*(long *)(param_1 + 8) + 4) = 0x50;
    }
    """
  with_records(counters, () => {
    outcome = run_command("--rewrite r.h", input: "{input}\n")
    expect outcome.exit_code == 0 and outcome.stderr == ""
    expect outcome.stdout.strip_suffix("\n") == """
      void FUN_00101139(long param_1 /* points to struct conn */,int param_2)
      \{
        ((struct conn *)param_1)->n = 1;
        ((struct conn *)param_1)->flags = param_2;
        ((struct conn *)param_1)->peer->port = 0x50;
      }
      """
  })
}

test "a compound assignment, a ++ and a -- lose their casts" with scenarios {
  input = """
    void step(struct conn *c)
    \{
      *(_DWORD *)((char *)c + 16) |= 4u;
      *(uint *)c &= 0xff;
      *(_WORD *)((char *)c + 60) += 2;
      ++*(_WORD *)((char *)c + 60);
      (*(_BYTE *)((char *)c + 62))--;
    }
    """
  with_records(counters, () => {
    outcome = run_command("--rewrite r.h", input: "{input}\n")
    expect outcome.exit_code == 0 and outcome.stderr == ""
    expect outcome.stdout.strip_suffix("\n") == """
      void step(struct conn *c)
      \{
        c->n |= 4u;
        c->fd &= 0xff;
        c->seq += 2;
        ++c->seq;
        (c->state)--;
      }
      """
  })
}

test "a read keeps its cast, and so does a write to a field that's no integer" with scenarios {
  input = """
    void reset(struct conn *c)
    \{
      *(_DWORD *)((char *)c + 52) = 1065353216;
      *(_QWORD *)((char *)c + 8) = 0;
      *(_DWORD *)((char *)c + 72) = 0;
      *(_DWORD *)&c->n = 0;
      *(_DWORD *)((char *)c + 16) = *(_DWORD *)c;
    }
    """
  with_records(counters, () => {
    outcome = run_command("--rewrite r.h", input: "{input}\n")
    expect outcome.exit_code == 0 and outcome.stderr == ""
    expect outcome.stdout.strip_suffix("\n") == """
      void reset(struct conn *c)
      \{
        *(_DWORD *)&c->rate = 1065353216;
        *(_QWORD *)&c->peer = 0;
        *(_DWORD *)&c->tag = 0;
        *(_DWORD *)&c->n = 0;
        c->n = *(_DWORD *)&c->fd;
      }
      """
  })
}

test "a store through a marked pointer loses its cast" with scenarios {
  input = """
    void start(_DWORD *a1 /* points to struct conn */, int a2)
    \{
      if ( a1[4] == 8 )
        a1[4] = 0;
      else
        *a1 = a2;
      a1[14] = 0;
    }
    """
  with_records(counters, () => {
    outcome = run_command("--rewrite r.h", input: "{input}\n")
    expect outcome.exit_code == 1 and outcome.stderr.contains("equally")
    expect outcome.stdout.strip_suffix("\n") == """
      void start(_DWORD *a1 /* points to struct conn */, int a2)
      \{
        if ( *(_DWORD *)&((struct conn *)a1)->n == 8 )
          ((struct conn *)a1)->n = 0;
        else
          ((struct conn *)a1)->fd = a2;
        a1[14] = 0;
      }
      """
  })
}

test "an access whose type has an unknown word is left" with scenarios {
  header = """
    struct conn \{ int n, m; char *buf; int v[32]; };
    struct dev \{ long id; int (*run)(int); float re, im; };
    """
  input = """
    #include <stdint.h>
    #include <complex.h>
    #define __IO volatile
    typedef __IO int32_t reg32;
    void poll(struct conn *c) \{ while (*(__IO int32_t *)((char *)c + 4)); }
    int by_typedef(struct conn *c) \{ return *(reg32 *)((char *)c + 4); }
    int by_mark(__IO int32_t *r /* points to struct conn */) \{ return r[1]; }
    float complex both(struct dev *d) \{ return *(float complex *)((char *)d + 16); }
    int plain(struct conn *c) \{ return *(int32_t *)((char *)c + 4); }
    int call(struct dev *d) \{ return (*(int (__fastcall **)(int))((char *)d + 8))(3); }
    """
  with_records(header, () => {
    outcome = run_command("--rewrite r.h", input: "{input}\n")
    expect outcome.exit_code == 1 and outcome.stderr.contains("__IO")
    expect outcome.stderr.ends_with("left 4 accesses\n")
    expect outcome.stdout.strip_suffix("\n") == """
      #include <stdint.h>
      #include <complex.h>
      #define __IO volatile
      typedef __IO int32_t reg32;
      void poll(struct conn *c) \{ while (*(__IO int32_t *)((char *)c + 4)); }
      int by_typedef(struct conn *c) \{ return *(reg32 *)((char *)c + 4); }
      int by_mark(__IO int32_t *r /* points to struct conn */) \{ return r[1]; }
      float complex both(struct dev *d) \{ return *(float complex *)((char *)d + 16); }
      int plain(struct conn *c) \{ return c->m; }
      int call(struct dev *d) \{ return (*(int (__fastcall **)(int))&d->run)(3); }
      """
  })
}

test "a known type has its size, whatever follows the sizeof" with scenarios {
  header = """
    struct conn \{ int n, m; char *buf; int v[32]; };
    typedef struct \{ int a, b, c; } triple;
    """
  input = """
    #include <stdint.h>
    int f(struct conn *c) \{ return *(int *)((char *)c + 16 + sizeof(uint32_t) * 3); }
    int g(struct conn *c) \{ return *(int *)((char *)c + 16 + sizeof(_WORD) * 4 + 4); }
    int h(struct conn *c) \{ return *(int *)((char *)c + 16 + sizeof(triple) * 2); }
    int k(struct conn *c) \{ char t[sizeof(_DWORD) * 3]; return *(int *)((char *)c + 16 + sizeof t); }
    """
  with_records(header, () => {
    outcome = run_command("--rewrite r.h", input: "{input}\n")
    expect outcome.exit_code == 0 and outcome.stderr == ""
    expect outcome.stdout.strip_suffix("\n") == """
      #include <stdint.h>
      int f(struct conn *c) \{ return c->v[3]; }
      int g(struct conn *c) \{ return c->v[3]; }
      int h(struct conn *c) \{ return c->v[6]; }
      int k(struct conn *c) \{ char t[sizeof(_DWORD) * 3]; return c->v[3]; }
      """
  })
}

test "an access that needs an unknown size is left" with scenarios {
  header = """
    struct conn \{ int n, m; char *buf; int v[32]; };
    """
  input = """
    #include <stddef.h>
    #define MAGIC "ELF"
    #define REAL float
    int f(struct conn *c, int i) \{ return *(int *)((char *)c + 16 + i * sizeof(wchar_t)); }
    int g(struct conn *c) \{ return *(int *)((char *)c + 16 + sizeof(MAGIC)); }
    int h(struct conn *c, int i) \{ return *(int *)((char *)c + 16 + i * sizeof(REAL)); }
    int k(struct conn *c) \{ return *(int *)((char *)c + 16 + sizeof table); }
    int copied(struct conn *c, int n) \{ return *(int *)((char *)c + 16 + 4 * (n / sizeof(wchar_t))); }
    """
  with_records(header, () => {
    outcome = run_command("--rewrite r.h", input: "{input}\n")
    expect outcome.exit_code == 1 and outcome.stderr.contains("MAGIC")
    expect outcome.stderr.ends_with("left 4 accesses\n")
    expect outcome.stdout.strip_suffix("\n") == """
      #include <stddef.h>
      #define MAGIC "ELF"
      #define REAL float
      int f(struct conn *c, int i) \{ return *(int *)((char *)c + 16 + i * sizeof(wchar_t)); }
      int g(struct conn *c) \{ return *(int *)((char *)c + 16 + sizeof(MAGIC)); }
      int h(struct conn *c, int i) \{ return *(int *)((char *)c + 16 + i * sizeof(REAL)); }
      int k(struct conn *c) \{ return *(int *)((char *)c + 16 + sizeof table); }
      int copied(struct conn *c, int n) \{ return c->v[n / sizeof(wchar_t)]; }
      """
  })
}

test "a difference of pointers of unknown types is one operand" with scenarios {
  header = """
    struct conn \{ int n, m; char *buf; int v[32]; };
    """
  input = """
    #include "cursor.h"
    struct span \{ int *start, *end; };
    int f(struct conn *c, struct span *s) \{ return *(int *)((char *)c + 16 + 4 * (s->end - s->start)); }
    int g(struct conn *c, cursor p, cursor q) \{ return *(int *)((char *)c + 16 + 4 * (q - p)); }
    int h(struct conn *c, int *p, int *q) \{ return *(int *)((char *)c + 16 + 4 * (q - p)); }
    """
  with_records(header, () => {
    outcome = run_command("--rewrite r.h", input: "{input}\n")
    expect outcome.exit_code == 0 and outcome.stderr == ""
    expect outcome.stdout.strip_suffix("\n") == """
      #include "cursor.h"
      struct span \{ int *start, *end; };
      int f(struct conn *c, struct span *s) \{ return c->v[s->end - s->start]; }
      int g(struct conn *c, cursor p, cursor q) \{ return c->v[q - p]; }
      int h(struct conn *c, int *p, int *q) \{ return c->v[q - p]; }
      """
  })
}

test "a 32-bit source keeps its line ends, and its paths reach enclosing records" with scenarios {
  header = `
    struct link { struct link *next; };
    struct task { long id; short state; struct link link; };
    `
  input = """
    int f(int a1 /* points to struct link */)
    \{
      *(_WORD *)(a1 - 4) = 2;
      return *(int *)(*(_DWORD *)a1 - 8);
    }
    """
  with_records(header, () => {
    outcome = run_command("--rewrite --target i386 r.h", input: "{input}\n".replace("\n", "\r\n"))
    expect outcome.exit_code == 0
    expect outcome.stderr == ""
    wanted = """
      int f(int a1 /* points to struct link */)
      \{
        container_of(((struct link *)a1), struct task, link)->state = 2;
        return container_of(((struct link *)a1)->next, struct task, link)->id;
      }
      """
    expect outcome.stdout == "{wanted}\n".replace("\n", "\r\n")
  })
}

test "a guard's typedef is believed, but not another branch's, nor a member's name that's a macro"
    with scenarios {
  header = `struct conn { int n, m; char *buf; int v[32]; };`
  input = """
    #include <stdio.h>
    #ifndef DEFS_H
    #define DEFS_H
    typedef int word;
    #endif
    #ifdef _WIN32
    typedef int handle;
    #endif
    int f(struct conn *c) \{ return *(word *)((char *)c + 4); }
    int g(struct conn *c) \{ return *(handle *)((char *)c + 4); }
    #define n count
    int h(struct conn *c) \{ return *(int *)c; }
    """
  with_records(header, () => {
    outcome = run_command("--rewrite r.h", input: "{input}\n")
    expect outcome.exit_code == 1
    expect outcome.stderr.trim_end() == """
      10: *(handle *)((char *)c + 4)
        left as it is: its type has a word or a macro that isn't understood
      12: *(int *)c
        left as it is: its path needs a name that the source uses for something else
      fieldpath: left 2 accesses
      """
    expect outcome.stdout.strip_suffix("\n") == """
      #include <stdio.h>
      #ifndef DEFS_H
      #define DEFS_H
      typedef int word;
      #endif
      #ifdef _WIN32
      typedef int handle;
      #endif
      int f(struct conn *c) \{ return c->m; }
      int g(struct conn *c) \{ return *(handle *)((char *)c + 4); }
      #define n count
      int h(struct conn *c) \{ return *(int *)c; }
      """
  })
}

test "an index keeps an unknown size, and widens just what's unsigned" with scenarios {
  header = `struct conn { int n, m; char *buf; int v[32]; };`
  input = """
    #include <stddef.h>
    int f(struct conn *c) \{ return *(int *)((char *)c + 16 + 4 * sizeof(wchar_t)); }
    int g(struct conn *c, unsigned y, int w) \{ return *(int *)((char *)c + 20 + 4L * y * w); }
    int h(struct conn *c, unsigned y) \{ return *(int *)((char *)c + 12 + 4L * y); }
    int k(struct conn *c, int y) \{ return *(int *)((char *)c + 12 + 4L * y); }
    """
  with_records(header, () => {
    outcome = run_command("--rewrite r.h", input: "{input}\n")
    expect outcome.exit_code == 0
    expect outcome.stderr == ""
    expect outcome.stdout.strip_suffix("\n") == """
      #include <stddef.h>
      int f(struct conn *c) \{ return c->v[sizeof(wchar_t)]; }
      int g(struct conn *c, unsigned y, int w) \{ return c->v[((long)y * w) + 1]; }
      int h(struct conn *c, unsigned y) \{ return c->v[(long)y - 1]; }
      int k(struct conn *c, int y) \{ return c->v[y - 1]; }
      """
  })
}

test "an attribute only keeps a call's cast if it's a calling convention" with scenarios {
  header = `struct ops { long id; int (*run)(int, int); };`
  input = """
    typedef int (*win_fn)(int, int) __attribute__((ms_abi));
    typedef int (*own_fn)(int, int) __attribute__((unused));
    int f(struct ops *o) \{ return (*(win_fn *)((char *)o + 8))(50, 8); }
    int g(struct ops *o) \{ return (*(own_fn *)((char *)o + 8))(50, 8); }
    long h(struct ops *o) \{ return *(volatile long *)o; }
    """
  with_records(header, () => {
    outcome = run_command("--rewrite r.h", input: "{input}\n")
    expect outcome.exit_code == 1
    expect outcome.stderr.trim_end() == """
      5: *(volatile long *)o
        left as it is: it's volatile
      fieldpath: left 1 access
      """
    expect outcome.stdout.strip_suffix("\n") == """
      typedef int (*win_fn)(int, int) __attribute__((ms_abi));
      typedef int (*own_fn)(int, int) __attribute__((unused));
      int f(struct ops *o) \{ return (*(win_fn *)&o->run)(50, 8); }
      int g(struct ops *o) \{ return (o->run)(50, 8); }
      long h(struct ops *o) \{ return *(volatile long *)o; }
      """
  })
}
