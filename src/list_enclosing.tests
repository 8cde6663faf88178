// Readings in the records that enclose a list's base.
import server/scenarios
import ./main { printed, with_records }

test "an array in the enclosing record ranks above part of the base" with scenarios {
  header = `
    struct slot { int key, val; };
    struct stats { long sum[4]; };
    struct table { struct slot slots[2]; struct stats stats; };
    `
  with_records(header, () => {
    expect printed("struct stats *s;\n*(int *)(s + 8*i - 12)") == """
      2: *(int *)(s + 8*i - 12)
        1. container_of(s, struct table, stats)->slots[i].val
           int, the right width; if s is 16 bytes into struct table; i counts struct slot (8 bytes)
        (2 more, ranked lower by width)
      """
    expect printed("struct stats *s;\n*(int *)(s + 8*i - 12)\n*(int *)(s - 12)") == """
      2: *(int *)(s + 8*i - 12)
        1. container_of(s, struct table, stats)->slots[i].val
           int, the right width; if s is 16 bytes into struct table; i counts struct slot (8 bytes); fits with line 3
        (2 more, ranked lower by width)
      3: *(int *)(s - 12)
        1. container_of(s, struct table, stats)->slots[0].val
           int, the right width; if s is 16 bytes into struct table; fits with line 2
        (1 more, ranked lower by width)
      """
  })
}

test "a field of the base isn't listed again by way of the enclosing record" with scenarios {
  header = `
    struct mat { float v[16]; };
    struct body { float pos[3]; struct mat m; };
    `
  with_records(header, () => {
    expect printed("struct mat *m;\n*(float *)(m + 4*i - 12)", "--all") == """
      2: *(float *)(m + 4*i - 12)
        1. m->v[i - 3]
           float, the right width; i - 3 counts float (4 bytes)
        2. container_of(m, struct body, m)->pos[i]
           float, the right width; if m is 12 bytes into struct body; i counts float (4 bytes); ranked lower by distance from the base
        3. m[-1].v[i + 13]
           float, the right width; if m points into an array; i + 13 counts float (4 bytes); ranked lower by distance from the base
      """
  })
}

test "an array of bases in an unnamed record isn't a second reading" with scenarios {
  header = `
    struct pt { int x, y; };
    struct path { int n; struct { struct pt a[3]; } seg; };
    `
  with_records(header, () => {
    expect printed("struct pt *p;\n*(int *)(p + 12)\n*(int *)(p - 4)", "--near 0") == """
      2: *(int *)(p + 12)
        1. p[1].y
           int, the right width; if p points into an array
      3: *(int *)(p - 4)
        1. container_of(p, struct path, seg.a[0])->n
           int, the right width; if p is 4 bytes into struct path
        (1 more, ranked lower by distance from the base)
      """
  })
}

test "an array two records out is found, past a record that has a reading" with scenarios {
  header = `
    struct slot { int key, val; };
    struct link { struct link *next; };
    struct stats { long sum[4]; struct link l; };
    struct table { struct slot slots[2]; struct stats stats; };
    `
  with_records(header, () => {
    expect printed("struct link *p;\n*(int *)(p + 8*i - 44)", "--all") == """
      2: *(int *)(p + 8*i - 44)
        1. container_of(p, struct table, stats.l)->slots[i].val
           int, the right width; if p is 48 bytes into struct table; i counts struct slot (8 bytes)
        2. (char *)&container_of(p, struct stats, l)->sum[i - 2] + 4
           part of long, 4 of its 8 bytes; if p is 32 bytes into struct stats; i - 2 counts long (8 bytes); ranked lower by width
        3. (char *)&p[i - 6].next + 4
           part of struct link *, 4 of its 8 bytes; i - 6 counts struct link (8 bytes); ranked lower by width
      """
  })
}

test "an array two records out is found, past a wrapper" with scenarios {
  header = `
    struct mat { float v[16]; };
    struct wrap { struct mat m; };
    struct body { int ids[3]; struct wrap w; };
    `
  with_records(header, () => {
    expect printed("struct mat *m;\n*(int *)(m + 4*i - 12)") == """
      2: *(int *)(m + 4*i - 12)
        1. container_of(m, struct body, w.m)->ids[i]
           int, the right width; if m is 12 bytes into struct body; i counts int (4 bytes)
        (2 more, ranked lower by type)
      """
  })
}

test "an access that starts past the base's end goes outward, and one inside it doesn't"
    with scenarios {
  header = `
    struct slot { int key, val; };
    struct stats { long sum[4]; };
    struct log { struct stats stats; struct slot slots[3]; };
    `
  with_records(header, () => {
    expect printed("struct stats *s;\n*(int *)(s + 48 - 8*i)") == """
      2: *(int *)(s + 48 - 8*i)
        1. container_of(s, struct log, stats)->slots[-i + 2].key
           int, the right width; if s is 0 bytes into struct log; -i + 2 counts struct slot (8 bytes)
        (2 more, ranked lower by width)
      """
    expect printed("struct stats *s;\n*(int *)(s + 8*i + 28)", "--all") == """
      2: *(int *)(s + 8*i + 28)
        1. (char *)&s->sum[i + 3] + 4
           part of long, 4 of its 8 bytes; i + 3 counts long (8 bytes)
        2. (char *)&s[1].sum[i - 1] + 4
           part of long, 4 of its 8 bytes; if s points into an array; i - 1 counts long (8 bytes); ranked lower by distance from the base
      """
  })
}
