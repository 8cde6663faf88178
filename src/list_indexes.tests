// How a list's indexes are widened and cast.
import server/scenarios
import ./main { printed, with_records }
import ./samples { connection }

const indexed_records = `
  struct rec { int id; int v[9]; };
  struct buf { int n; int a[100]; };
  `

test "an unsigned operand of an index is widened, unless it's the whole index" with scenarios {
  input = """
    struct rec *p;
    *(int *)(p - 40*(long)(unsigned)i)
    *(int *)(p + 40LL*(unsigned int)i - 40)
    *(int *)(p + 40LL*(unsigned int)i)
    *(int *)(p + 40LL*(unsigned char)i - 40)
    *(int *)(p + 80LL*(uint32_t)i + 40LL*(int32_t)j)
    """
  with_records(indexed_records, () => {
    expect printed(input) == """
      2: *(int *)(p - 40*(long)(unsigned)i)
        1. p[-(long)(unsigned)i].id
           int, the right width; -(long)(unsigned)i counts struct rec (40 bytes)
      3: *(int *)(p + 40LL*(unsigned int)i - 40)
        1. p[(long)(unsigned int)i - 1].id
           int, the right width; (long)(unsigned int)i - 1 counts struct rec (40 bytes)
      4: *(int *)(p + 40LL*(unsigned int)i)
        1. p[(unsigned int)i].id
           int, the right width; (unsigned int)i counts struct rec (40 bytes)
      5: *(int *)(p + 40LL*(unsigned char)i - 40)
        1. p[(unsigned char)i - 1].id
           int, the right width; (unsigned char)i - 1 counts struct rec (40 bytes)
      6: *(int *)(p + 80LL*(uint32_t)i + 40LL*(int32_t)j)
        1. p[2*(long)(uint32_t)i + (int32_t)j].id
           int, the right width; 2*(long)(uint32_t)i + (int32_t)j counts struct rec (40 bytes)
      """
  })
}

test "a variable has the type of its latest declaration" with scenarios {
  input = """
    struct rec *p;
    *(int *)(p + 40*(long)i - 40)
    unsigned i;
    *(int *)(p + 40*(long)i - 40)
    *(int *)(p + 40*(long)i)
    *(int *)(p + 40*(long)(i & 7) - 40)
    size_t i;
    *(int *)(p + 40*i - 40)
    int i;
    *(int *)(p + 40*(long)i - 40)
    """
  with_records(indexed_records, () => {
    expect printed(input) == """
      2: *(int *)(p + 40*(long)i - 40)
        1. p[i - 1].id
           int, the right width; i - 1 counts struct rec (40 bytes)
      4: *(int *)(p + 40*(long)i - 40)
        1. p[(long)i - 1].id
           int, the right width; (long)i - 1 counts struct rec (40 bytes)
      5: *(int *)(p + 40*(long)i)
        1. p[i].id
           int, the right width; i counts struct rec (40 bytes)
      6: *(int *)(p + 40*(long)(i & 7) - 40)
        1. p[(long)(i & 7) - 1].id
           int, the right width; (long)(i & 7) - 1 counts struct rec (40 bytes)
      8: *(int *)(p + 40*i - 40)
        1. p[i - 1].id
           int, the right width; i - 1 counts struct rec (40 bytes)
      10: *(int *)(p + 40*(long)i - 40)
        1. p[i - 1].id
           int, the right width; i - 1 counts struct rec (40 bytes)
      """
  })
}

test "an unsigned load is widened, and so is each unsigned factor of a product" with scenarios {
  input = """
    struct buf *b;
    *(int *)(b + 400 - 4LL * *(_DWORD *)b)
    *(int *)(b + 400 - 4LL * *(int *)b)
    *(int *)(b + 4 + 4*(long)(unsigned)i*(long)(unsigned)j)
    """
  with_records(indexed_records, () => {
    expect printed(input) == """
      2: *(int *)(b + 400 - 4LL * *(_DWORD *)b)
        1. b->a[-(long)(*(_DWORD *)b) + 99]
           int, the right width; -(long)(*(_DWORD *)b) + 99 counts int (4 bytes)
      3: *(int *)(b + 400 - 4LL * *(int *)b)
        1. b->a[-(*(int *)b) + 99]
           int, the right width; -(*(int *)b) + 99 counts int (4 bytes)
      4: *(int *)(b + 4 + 4*(long)(unsigned)i*(long)(unsigned)j)
        1. b->a[(long)(unsigned)i * (long)(unsigned)j]
           int, the right width; (long)(unsigned)i * (long)(unsigned)j counts int (4 bytes)
      """
  })
}

test "nothing is widened on a 32-bit target" with scenarios {
  input = "struct rec *p;\nunsigned k;\n*(int *)(p - 40*(unsigned)i)\n*(int *)(p + 40*k - 40)"
  with_records(indexed_records, () => {
    expect printed(input, "--target i386") == """
      3: *(int *)(p - 40*(unsigned)i)
        1. p[-i].id
           int, the right width; -i counts struct rec (40 bytes)
      4: *(int *)(p + 40*k - 40)
        1. p[k - 1].id
           int, the right width; k - 1 counts struct rec (40 bytes)
      """
  })
}

test "a float or a pointer keeps its cast in an index" with scenarios {
  options = each("", "--target i386")
  with_records(indexed_records, () => {
    for (address, path) in [
      ("p + 40*(long)f", "p[(long)f].id"),
      ("p + 40*(long)f - 40", "p[(long)f - 1].id"),
      ("p + 40*(size_t)(f * 2 + 1)", "p[(size_t)(f * 2 + 1)].id"),
      ("p + 40*(long)-f * i", "p[(long)-f * i].id"),
      ("p + 40*(long)*(double *)(p + 8)", "p[(long)*(double *)((char *)p + 8)].id"),
      ("p + 40*(long)q", "p[(long)q].id"),
      ("p + 40*(long)q * i", "p[(long)q * i].id"),
      ("(long)p + 40*(uintptr_t)q - 40", "p[(uintptr_t)q - 1].id"),
      ("p + 40*((long)q - (long)r)", "p[(long)q - (long)r].id"),
      ("p + 40*(long)((int *)q + 1)", "p[(long)q + 4].id"),
      ("p + 40*(long)(a + 1)", "p[(long)(a + 1)].id"),
      ("p + 40*(long)*(char **)p", "p[(long)*(char **)p].id"),
      ("(long)p + 40*(long)(char *)i", "p[i].id"),
    ] {
      input = "struct rec *p; float f; char *q, *r; int a[2];\n*(int *)({address})"
      expect printed(input, options).contains("  1. {path}\n")
    }
  })
}

test "a list has a decompiler's types, and a float for an index" with scenarios {
  input = "struct conn *c;\nfloat f;\n*(uint *)(c + 20 + 4*(long)f)\n*(unsigned __int64 *)(c + 8)"
  with_records(connection, () => {
    expect printed(input) == """
      3: *(uint *)(c + 20 + 4*(long)f)
        1. c->ready[(long)f]
           int, the right width; (long)f counts int (4 bytes)
      4: *(unsigned __int64 *)(c + 8)
        1. c->peer
           struct peer *, the right width
      """
  })
}
