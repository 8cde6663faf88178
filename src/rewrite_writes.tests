// When a write to an integer field loses its cast.
import server/scenarios { run_command }
import ./main { with_records }
import ./rewrite { in_function }

// Tries each of these with an access in place of its @, which has to come out as `wanted`.
fn expect_each(bodies: [Text], access: Str, wanted: Str) {
  for body in bodies {
    expect in_function(body.replace("@", access)) == body.replace("@", wanted)
  }
}

fn expect_cast_goes(bodies: [Text]) {
  expect_each(bodies, "((_WORD *)c->peer)[2]", "c->peer->port")
}

fn expect_cast_stays(bodies: [Text]) {
  expect_each(bodies, "(((_WORD *)c->peer)[2])", "(*(_WORD *)&c->peer->port)")
}

test "a write loses its cast, wherever its statement is" {
  expect_cast_goes([
    "@ = 1; @ += i; @ -= k; @ *= 3; @ &= u; @ |= 1; @ ^= 1; @ <<= 2",
    "++@; --@; @++; @--; ((@))++; --(@); ( @ ) = 1; (@ = 1)",
    "if (i) @ = 1; else @ = 2; do @++; while (i); while (i) @--",
    "switch (i) \{ case 1: @ = 1; break; default: @ = 2; } goto end; end: @ = 3",
    "for (@ = 0;;) @++; return; @ = 0; (\{ @ = 1; 2; })",
  ])
}

test "a write loses its cast if its value is dropped, or is used the same with either sign" {
  expect_cast_goes([
    "@ = 1, @++, i = 2; (void)--@; i ? @++ : @--; return @ = 1, 2",
    "for (@ = 0, @++; @--; @++, ++@) ; while (@ = 1, i < 2) ; switch (@++, i) \{}",
    "if (--@) i = !@--; while (@++ && (@ = 1, --@)) i = @++ ? 1 : 2; do ; while (i || --@)",
    "i = @-- == 1; i = 0 != (@ &= 3); g((char)++@, (short)@++)",
    "@ = @ = 0; *s = @++; short j = @++, h = (@ = i); j = i ? @++ : 0",
  ])
  expect_cast_stays([
    "i = (@++ == -1) + (@++ == 128) + (@++ == i) + (@++ > 0); g((int)@++, (float)@++); i = ~@++",
    "i = (0, @++); i = i ? @++ : 0; *s = i ? @++ : x; *s = (float)@++; *s /= @++",
    "undeclared = @++; u = @++; switch (i, @++) \{} short j[] = \{ s[@++] }",
    "i = @++ ?: 1; z = (uint[2])\{ @++, 1 }",
    "\n#define LESS <\nif (0 LESS ++@ && i) ; if (i && @++ LESS 0) ; short j = @++ LESS 0",
    "\n#define GET(v) v =\nGET(i) ++@, 0",
    "if (@++\n#if A\n&& i\n#else\n< 0\n#endif\n)",
  ])
  expect_each(["i = --@ == -1; i = k != @++"], "((int *)c)[1]", "c->flags")
  expect_each(
    ["i = --(@) == -1L; i = (i ? ++@ : a) == -1"],
    "*(int *)(a + 4)",
    "*(int *)&((struct conn *)a)->flags",
  )
}

test "a write keeps its cast if its value is used" {
  expect_cast_stays([
    "return @ = i",
    "return __extension__ @++",
    "i = @ = -1; a = ++@; x = @--; i += @++; int j = @++",
    "if (--@ < 0) g(@++, s[@++]); switch (@++) \{}",
    "i = (\{ @ = -1; }) + (\{ end: @++;; })",
    "\n#define GET(v) v =\nGET(i) i = @++; GET(i) k, @++",
  ])
}

test "a write keeps its cast if it may be given a float" {
  expect_cast_stays([
    "@ = x; @ += 0.5; @ *= 1e3; @ = -x * 2; @ = (double)i; @ = c->rate; @ = (i, x)",
    "@ = i ? 1 : x; @ = i ? x : 1; @ = x = 1; @ = u; @ = (FOO)i; @ = z->y; @ = 1 PLUS_HALF",
    "\n#define HALF 0.5\n@ = HALF; @ = 2 * HALF",
    "@ =\n#if A\n1;\n#else\n0.5;\n#endif\n",
  ])
  expect_cast_goes([
    "@ = (int)x; @ = c->n + 2 * s[i]; @ = i ? 1 : k; @ = (x, i); @ = i++; @ = undeclared",
    "@ = u & 1; @ = u >> 1; @ = u % 2; @ = (long)&c->n; @ = s - s",
  ])
}

test "a write loses its cast for a comparison, a character, a bit-field or a macro of integers" {
  expect_cast_goes([
    "@ = x < 1; @ = !x; @ = ~u; @ = x && u; @ = 'a'; @ = L'a'; @ = sizeof(FOO); @ = 0i64",
    "@ = m->bits; @ += (*m).bits + 1",
    "\n#define NONE -1\n#define READY (1 << 3)\n@ = NONE; @ = READY + 1",
  ])
  expect_cast_stays([
    "\n#define TINY 1e-3\n#define on rate\n#define N x\n@ = TINY; @ = c->on; @ = N",
  ])
}

test "a call gives what its function is declared to return, or else an integer" {
  expect_cast_goes([
    "@ = g(x); @ = LOWORD(u); @ = lround(x); @ = (int)floor(x)",
    "int floor(int); char *__fastcall h(); uint (*j)(int); @ = floor(1); @ = h() - s; @ = (*j)(1)",
  ])
  expect_cast_stays([
    "double __fastcall g(int); DWORD h(); @ = g(1); @ = (g)(1); @ = h()",
    "float (*j)(void), (*t[2])(int); @ = j(); @ = (*j)(); @ = (*t[i])(1); @ = ((float (*)())s)()",
    "@ = floor(x); @ = powf(2, i); @ = __builtin_fabsl(x); @ = atof(s); @ = *g(); @ = g()()",
    "\n#define half(v) v / 2.0\n@ = half(i)",
  ])
}

test "a write keeps its cast if it divides or shifts by its sign, or its field could overflow" {
  expect_cast_stays(["@ /= 3; @ %= 3; @ >>= 1; @ /= 3u"])
  expect_each(
    ["++@; --@; @ += 1; @ -= i; @ *= 31; @ += undeclared; @ /= 3; @ %= 3ul; @ >>= 1u"],
    "*(_DWORD *)c",
    "*(_DWORD *)&c->fd",
  )
  expect_each(["@ += 4u; @ *= k; @ -= a; @ /= 3u; @ %= k; @ <<= 1"], "*(_DWORD *)c", "c->fd")
  expect_each(["++@; @ += i; @ *= 31"], "((int *)c)[1]", "c->flags")
}

test "a write keeps its cast for a _Bool, a qualifier or another kind of field, or if it's unclear" {
  for (body, wanted) in [
    ("*(_BYTE *)m = 1; *(char *)m = 0", "m->on = 1; m->on = 0"),
    ("*(_BYTE *)m = 2; *(char *)m |= 1", "*(_BYTE *)&m->on = 2; *(char *)&m->on |= 1"),
    ("((_Bool *)m)[1] = i", "*(_Bool *)&m->tag = i"),
    ("*(uint *)r = 0; ((uint *)q)[1] = 0", "*(uint *)&r->fd = 0; *(uint *)&q->state = 0"),
    ("*(float *)c = 0; ((_QWORD *)m)[2] = 0", "*(float *)&c->fd = 0; *(_QWORD *)&m->at = 0"),
    ("LOWORD(*(uint *)c) = 0; g(&*(uint *)c)", "LOWORD(*(uint *)&c->fd) = 0; g(&*(uint *)&c->fd)"),
    (
      "s[*(uint *)c] = 0; (char)*(uint *)c = 0",
      "s[*(uint *)&c->fd] = 0; (char)*(uint *)&c->fd = 0",
    ),
    ("if (i) ; else*(uint *)&p[4] = 0", "if (i) ; else((struct conn *)p)->n = 0"),
  ] {
    expect in_function(body) == wanted
  }
}

const counters = `
  struct peer { int id; short port; };
  struct conn {
    int fd;
    unsigned flags;
    struct peer *peer;
    int n;
    int ready[8];
    float rate;
    union { int code; int got; } u;
    short seq;
    char state;
    long bytes;
    char tag[4];
  };
  `

test "IDA's stores to integer fields lose their casts" with scenarios {
  input = """
    void __fastcall sub_401000(__int64 a1 /* points to struct conn */, int a2)
    \{
      *(_DWORD *)(a1 + 16) = 0;
      *(_BYTE *)(a1 + 62) = 3;
      *(_QWORD *)(a1 + 64) = 0LL;
      *(_DWORD *)(a1 + 4LL * a2 + 20) = a2;
    }
    """
  with_records(counters, () => {
    outcome = run_command("--rewrite r.h", input: "{input}\n")
    expect outcome.exit_code == 0 and outcome.stderr == ""
    expect outcome.stdout.strip_suffix("\n") == """
      void __fastcall sub_401000(__int64 a1 /* points to struct conn */, int a2)
      \{
        ((struct conn *)a1)->n = 0;
        ((struct conn *)a1)->state = 3;
        ((struct conn *)a1)->bytes = 0LL;
        ((struct conn *)a1)->ready[a2] = a2;
      }
      """
  })
}

test "Ghidra's stores lose their casts, and so does a signed one" with scenarios {
  input = """
    void FUN_00101139(long param_1 /* points to struct conn */,int param_2)
    \{
      *(undefined4 *)(param_1 + 0x10) = 1;
      *(int *)(param_1 + 4) = param_2;
      *(undefined2 *)(*(long *)(param_1 + 8) + 4) = 0x50;
    }
    """
  with_records(counters, () => {
    outcome = run_command("--rewrite r.h", input: "{input}\n")
    expect outcome.exit_code == 0 and outcome.stderr == ""
    expect outcome.stdout.strip_suffix("\n") == """
      void FUN_00101139(long param_1 /* points to struct conn */,int param_2)
      \{
        ((struct conn *)param_1)->n = 1;
        ((struct conn *)param_1)->flags = param_2;
        ((struct conn *)param_1)->peer->port = 0x50;
      }
      """
  })
}

test "a compound assignment, a ++ and a -- lose their casts" with scenarios {
  input = """
    void step(struct conn *c)
    \{
      *(_DWORD *)((char *)c + 16) |= 4u;
      *(uint *)c &= 0xff;
      *(_WORD *)((char *)c + 60) += 2;
      ++*(_WORD *)((char *)c + 60);
      (*(_BYTE *)((char *)c + 62))--;
    }
    """
  with_records(counters, () => {
    outcome = run_command("--rewrite r.h", input: "{input}\n")
    expect outcome.exit_code == 0 and outcome.stderr == ""
    expect outcome.stdout.strip_suffix("\n") == """
      void step(struct conn *c)
      \{
        c->n |= 4u;
        c->fd &= 0xff;
        c->seq += 2;
        ++c->seq;
        (c->state)--;
      }
      """
  })
}

test "a read keeps its cast, and so does a write to a field that's no integer" with scenarios {
  input = """
    void reset(struct conn *c)
    \{
      *(_DWORD *)((char *)c + 52) = 1065353216;
      *(_QWORD *)((char *)c + 8) = 0;
      *(_DWORD *)((char *)c + 72) = 0;
      *(_DWORD *)&c->n = 0;
      *(_DWORD *)((char *)c + 16) = *(_DWORD *)c;
    }
    """
  with_records(counters, () => {
    outcome = run_command("--rewrite r.h", input: "{input}\n")
    expect outcome.exit_code == 0 and outcome.stderr == ""
    expect outcome.stdout.strip_suffix("\n") == """
      void reset(struct conn *c)
      \{
        *(_DWORD *)&c->rate = 1065353216;
        *(_QWORD *)&c->peer = 0;
        *(_DWORD *)&c->tag = 0;
        *(_DWORD *)&c->n = 0;
        c->n = *(_DWORD *)&c->fd;
      }
      """
  })
}

test "a store through a marked pointer loses its cast" with scenarios {
  input = """
    void start(_DWORD *a1 /* points to struct conn */, int a2)
    \{
      if ( a1[4] == 8 )
        a1[4] = 0;
      else
        *a1 = a2;
      a1[14] = 0;
    }
    """
  with_records(counters, () => {
    outcome = run_command("--rewrite r.h", input: "{input}\n")
    expect outcome.exit_code == 1 and outcome.stderr.contains("equally")
    expect outcome.stdout.strip_suffix("\n") == """
      void start(_DWORD *a1 /* points to struct conn */, int a2)
      \{
        if ( *(_DWORD *)&((struct conn *)a1)->n == 8 )
          ((struct conn *)a1)->n = 0;
        else
          ((struct conn *)a1)->fd = a2;
        a1[14] = 0;
      }
      """
  })
}
