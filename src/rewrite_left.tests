// Which accesses are left, how they're reported, and how neighbors settle a tie.
import server/scenarios { run_command }
import ./main { with_records }
import ./rewrite { in_function, rewritten }
import ./samples { connection }

test "an access that's left is reported, and those inside it are replaced" {
  for (body, reason) in [
    ("*(short *)c", "part of int, 2 of its 4 bytes"),
    ("((long *)c)[2]", "starts in int and runs 4 bytes past it, into ready"),
    ("((short *)m)[1]", "bit-field bits, the right width"),
    (
      "*(int *)(a + 3 * i)",
      "no reading: no array at this offset from struct conn can be indexed by 3*i",
    ),
    ("*(volatile int *)c", "left as it is: it's volatile"),
    ("*(FOO *)c", "left as it is: the width of its type isn't known"),
    ("*(unsigned INT64 *)c", "left as it is: the width of its type isn't known"),
    ("*(PINT)(a + 4)", "left as it is: its address can't be read as one base plus an offset"),
    ("*(int *)((int)c + 4)", "left as it is: its address can't be read as one base plus an offset"),
    (
      "*(int *)(a + (long)c)",
      "left as it is: its address can't be read as one base plus an offset",
    ),
    ("*(int *)(a + (1L << 60))", "left as it is: its offset is larger than any record"),
    ("p[i++]", "left as it is: its address has a side effect"),
  ] {
    expect in_function(body) == "{body} | {reason}"
  }

  expect in_function("p[g(*(int *)c)]") == "p[g(c->fd)] | left as it is: its address has a call"
  expect in_function("((int *)c)[5 + *(short *)c]")
    == "c->ready[*(short *)c] | part of int, 2 of its 4 bytes"
}

test "the accesses inside one that's left are replaced" with scenarios {
  input = """
    void clear(struct conn *c) \{
      *(short *)(*(long *)((char *)c + 8) + 6) = 0;
      *(int *)((char *)c + 20 + 4L * next(*(int *)c)) = 0;
    }
    """
  with_records(connection, () => {
    outcome = run_command("--rewrite r.h", input: "{input}\n")
    expect outcome.exit_code == 1
    expect outcome.stdout.strip_suffix("\n") == """
      void clear(struct conn *c) \{
        *(short *)(*(long *)&c->peer + 6) = 0;
        *(int *)((char *)c + 20 + 4L * next(c->fd)) = 0;
      }
      """
    expect outcome.stderr.trim_end() == """
      2: *(short *)(*(long *)((char *)c + 8) + 6)
        1. (char *)c->peer + 6
           padding in struct peer, a hole of 2 bytes after port
      3: *(int *)((char *)c + 20 + 4L * next(*(int *)c))
        left as it is: its address has a call
      fieldpath: left 2 accesses
      """
  })
}

test "a tie is left, and reported as in a list" with scenarios {
  input = """
    int state(struct conn *c) \{ return *(int *)((char *)c + 56); }
    int why(struct conn *c) \{ return *(short *)((char *)c + 60) + *(int *)((char *)c + 56); }
    """
  with_records(connection, () => {
    outcome = run_command("--rewrite r.h", input: "{input}\n")
    expect outcome.exit_code == 1
    expect outcome.stdout.strip_suffix("\n") == """
      int state(struct conn *c) \{ return *(int *)((char *)c + 56); }
      int why(struct conn *c) \{ return c->u.err.why + c->u.err.code; }
      """
    expect outcome.stderr.trim_end() == """
      1: *(int *)((char *)c + 56)
        2 readings are equally good
        1. c->u.err.code
           int, the right width
        1. c->u.io.got
           int, the right width
      fieldpath: left 1 access
      """
  })
}

test "neighbors go by source order, within one function" {
  (code, why) = ("*(int *)(g + 56);", "*(short *)(g + 60);")
  left_in = "long g /* points to struct conn */; struct buf *b; void f() \{"
  expect rewritten("{left_in} {code} {why} }", near: 1).left.is_empty()
  expect rewritten("{left_in} {code} *(long *)b; {why} }", near: 1).left.size == 1
  through_len = "*(int *)*(long *)((char *)b + 8);"
  expect rewritten("{left_in} {code} {through_len} {why} }", near: 2).left.size == 1
  expect rewritten("{left_in} {code} {through_len} {why} }", near: 1).left.size == 2
  expect rewritten("{left_in} {code} } void h() \{ {why} }").left.size == 1
  expect rewritten("{left_in} {code} long g /* points to struct conn */; {why} }").left.size == 1
}
