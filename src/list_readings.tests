// What the command prints for a list: readings, reasons, ties and neighbors.
import server/scenarios { run_command }
import ./main { printed, with_records, with_tool }

test "a base plus forty times an index plus twelve" with scenarios {
  with_tool(() => {
    expect printed("struct scene *s;\n*(int *)(s + 40*i + 12)\n") == """
      2: *(int *)(s + 40*i + 12)
        1. s->items[i].id
           int, the right width; i counts struct item (40 bytes)
      """
  })
}

test "padding, overruns and bare addresses say what they are" with scenarios {
  with_tool(() => {
    expect printed("struct item *p;\np + 2 : 2\np + 2 : 4\np : 16\np + 48\np + 9") == """
      2: p + 2 : 2
        1. (char *)p + 2
           padding in struct item, a hole of 3 bytes after tag
      3: p + 2 : 4
        1. (char *)p + 2
           padding in struct item, a hole of 3 bytes after tag, and runs 2 bytes past it
      4: p : 16
        1. (char *)&p->tag
           starts in char and runs 15 bytes past it, into id, key
      5: p + 48
        1. p[1].key
           long starts here; if p points into an array
      6: p + 9
        1. (char *)&p->key + 1
           inside long
      """
  })
}

test "a hole, bit-fields, an overrun and a stride that fits nothing each have their reason"
    with scenarios {
  header = `struct s { char tag; int id; unsigned lo:3, hi:5; short a, b; };`
  input = """
    struct s *p;
    p + 2 : 1
    p + 8 : 1
    p + 10 : 4
    p + 4
    p + 3*i : 4
    """
  with_records(header, () => {
    outcome = run_command("r.h", input: "{input}\n")
    expect outcome.exit_code == 1
    expect outcome.stderr == "fieldpath: no reading for 1 access\n"
    expect outcome.stdout.strip_suffix("\n") == """
      2: p + 2 : 1
        1. (char *)p + 2
           padding in struct s, a hole of 3 bytes after tag
      3: p + 8 : 1
        1. (char *)p + 8
           bit-fields lo/hi, the right width
      4: p + 10 : 4
        1. (char *)&p->a
           starts in short and runs 2 bytes past it, into b
      5: p + 4
        1. p->id
           int starts here
      6: p + 3*i : 4
        no reading: no array at this offset from struct s can be indexed by 3*i
      """
  })
}

test "ties are shown together, and lower ranks on request" with scenarios {
  with_tool(() => {
    expect printed("union word *w;\nw : 8") == """
      2: w : 8
        2 readings are equally good
        1. w->whole
           long, the right width
        1. w->real
           double, the right width
        (1 more, ranked lower by type)
      """
    expect printed("union word *w;\nw + 4 : 4", "--all") == """
      2: w + 4 : 4
        1. w->halves.y
           float, the right width
        2. (char *)&w->whole + 4
           part of long, 4 of its 8 bytes; ranked lower by width
        2. (char *)&w->real + 4
           part of double, 4 of its 8 bytes; ranked lower by width
      """
  })
}

test "a void pointer's records can tie" with scenarios {
  header = `
    struct a { int x, y; };
    struct b { float u; int w; };
    struct c { long z; };
    `
  input = """
    void *p;
    *(int *)(p + 4)
    """
  with_records(header, () => {
    outcome = run_command("r.h", input: "{input}\n")
    expect outcome.exit_code == 0
    expect outcome.stderr == ""
    expect outcome.stdout.strip_suffix("\n") == """
      2: *(int *)(p + 4)
        2 readings are equally good
        1. ((struct a *)p)->y
           int, the right width
        1. ((struct b *)p)->w
           int, the right width
        (1 more, ranked lower by width)
      """
  })
}

test "nearby lines are given as reasons" with scenarios {
  with_tool(() => {
    input = "union word *w;\n*(double *)w\nw : 8"
    expect printed(input, "--all").ends_with("""
      3: w : 8
        1. w->real
           double, the right width; fits with line 2
        2. w->whole
           long, the right width; conflicts with line 2; ranked lower by nearby accesses
        3. w->halves
           struct vec, the right width; conflicts with line 2; ranked lower by type
      """)
    expect printed(input, "--near 0").contains("2 readings are equally good")
  })
}

test "declaring a base again cuts it off from the accesses before" with scenarios {
  header = `struct ev { int kind; union { struct { int code; short mods; } key; struct { int x, y; } at; } u; };`
  input = """
    struct ev *e;
    *(short *)(e + 8)
    *(int *)(e + 4)
    struct ev *e;
    *(int *)(e + 4)
    """
  with_records(header, () => {
    outcome = run_command("r.h", input: "{input}\n")
    expect outcome.exit_code == 0
    expect outcome.stderr == ""
    expect outcome.stdout.strip_suffix("\n") == """
      2: *(short *)(e + 8)
        1. e->u.key.mods
           short, the right width
        (1 more, ranked lower by width)
      3: *(int *)(e + 4)
        1. e->u.key.code
           int, the right width; fits with line 2
        (1 more, ranked lower by nearby accesses)
      5: *(int *)(e + 4)
        2 readings are equally good
        1. e->u.key.code
           int, the right width
        1. e->u.at.x
           int, the right width
      """
  })
}

test "declaring an index again doesn't cut it off from nearby accesses" with scenarios {
  input = "union word *w;\n*(double *)(w + 8*i - 8)\nunsigned i;\nw + 8L*i - 8 : 8"
  with_tool(() => {
    expect printed(input).ends_with("""
      4: w + 8L*i - 8 : 8
        1. w[(long)i - 1].real
           double, the right width; (long)i - 1 counts union word (8 bytes); fits with line 2
        (2 more, ranked lower by nearby accesses)
      """)
  })
}
