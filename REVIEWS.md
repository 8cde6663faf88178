# Reviews

## 2027-01-09, of commit 5329f14
Six bugs, all in `--rewrite`. Each breaks "if your source compiles, the rewritten one compiles and does the
same", and each run exits with 0 and reports nothing. None was found in reading a list or in the layouts.

**Tried:**
- The C library's and Linux's headers, through `cc -E -P`, with 58 offsets into each tagged record. Most
  runs were for x86-64, since only 170 headers could be preprocessed for i386. In 965 runs, GCC confirmed
  the address of every best reading. Nine more were refused with a message, and five couldn't be judged,
  since the checking script confused a member `p` with its base.
- 12,000 generated sources, a third of them jumbled, with chains of loads, marks, `volatile` and unknown
  types. None crashed it.
- Functions with 50,000 accesses in a sum, a comma list, an `else if` chain or a `switch`, and a record of
  20,000 members. Each took under 2 seconds.
- An empty source, the example's output piped back in, a source that has the system's headers pasted in,
  and hand-written sources that GCC ran before and after.

### Bugs, worst first
Each uses these records, with `v[i] == i`, and the command `fieldpath --rewrite conn.h source.c`:

    struct conn { int n, m; char *buf; int v[32]; };

The right answer to each is a path that does the same, or else the access left and reported.

**1. `sizeof` of a type from another header, or of a macro, is taken to be 8.**

    #include <stddef.h>
    int f(struct conn *c, int i) { return *(int *)((char *)c + 16 + i * sizeof(wchar_t)); }

`wchar_t` has 4 bytes, so this is `c->v[i]`, and gives 3 for `i` = 3. It became `c->v[2*i]`, which gives 6.
README.md takes an undeclared variable for a `long`, but this is a type. A list refuses it as unknown.

    #define MAGIC "ELF"
    int f(struct conn *c) { return *(int *)((char *)c + 16 + sizeof(MAGIC)); }

This is `c->v[1]`, and became `c->v[2]`. README.md says that an access that depends on such a macro is left.
With `#define REAL float`, `i * sizeof(REAL)` goes wrong in the same way.

**2. A difference of two pointers is counted in bytes, where their type isn't known.**

    struct span { int *start, *end; };
    int f(struct conn *c, struct span *s) { return *(int *)((char *)c + 16 + 4 * (s->end - s->start)); }

`struct span` is only in the source. This is `c->v[s->end - s->start]`, and gives 3 for a span of three ints.
It became `c->v[(long)s->end - (long)s->start]`, which gives 12. The same happens to `q - p` for parameters
whose type is a pointer typedef from an included file.

**3. A source's own `bool` is taken to have one byte.**

    typedef enum { false, true } bool;
    int f(struct conn *c) { return *(int *)((bool *)c + 20); }

This `bool` has 4 bytes, and the first file doesn't define or use the name. So the access is at byte 80,
which is `c->v[16]`. It became `c->v[1]`.

**4. A subscript in a macro's argument becomes a `*` that the macro binds differently.**

    #define AT(p, i) p[i]
    int f(unsigned char **a1 /* points to struct conn */) { return AT(a1[1], 0); }

With `buf` as "abcdefghijk", this gives 97. It became `AT(*(unsigned char **)&((struct conn *)a1)->buf, 0)`,
which gives 1684234849. With `#define BUMP(x) x++` and a marked `_DWORD *a1`, `BUMP(a1[1])` no longer
compiles. These aren't among the kinds of macro that README.md's limits name.

**5. A name that's declared after two adjacent strings isn't seen.**

    int f(struct conn *c) { { const char *s = "abcd" "efgh", *c = s; return *(int *)(c + 4); } }

The inner `c` is a `const char *`, so there's no access. It became `c[4].n`, which doesn't compile. A base
that's declared in that place is missed too, and its accesses are neither replaced nor reported.

**6. A macro that the source defines again keeps the first file's value.** With `#define N 4` in conn.h:

    #undef N
    #define N (2 * 4)
    int f(struct conn *c) { return *(int *)((char *)c + 16 + N); }

This is `c->v[2]`, and README.md says that it's left, since `N` isn't a plain number. It became `c->v[1]`.

### For the owner to decide
These look deliberate, or are rare, but each was seen and could hurt. The first seven give no warning.
- **The first file's variables and functions aren't known in the source.** With `float scale;` there, an
  index `(long)scale` becomes `c->v[scale]`, which doesn't compile. With `int table[4];`, `sizeof(table)` is
  taken for 8. With `double big(void)` that returns 3e9, `*(_DWORD *)c = big()` loses its cast and stores
  another number. Should these be read, or such an access be left?
- **A loop that runs from one array into the next.** For `struct t { int a[4]; int b[4]; }`, a sum of
  `*(int *)((char *)p + 4 * i)` over eight ones becomes one of `p->a[i]`. Under `gcc -O2` it gave 4, not 8.
  README.md warns of this, but names no flag that prevents it.
- **Index arithmetic changes its width.** For unsigned `u` = 5 and `k` = -2, `4L * (u + k)` is element 3, and
  became `v[(long)u + (long)k]`. For ints `y` and `w`, `(long)y * w` became `y * w`, which overflows at
  65,536 each. Both crashed. Should such an index stay as it's written?
- **A negative offset from a `char *` is put in an unrelated record.** With `struct other { int count; char
  tag; };` among the records, a `_DWORD` at 4 bytes before the loaded `c->buf` becomes
  `*(_DWORD *)&container_of(c->buf, struct other, tag)->count`. The address is right, but the name misleads.
  With 5,000 records that each hold chars, 2,000 accesses like `c->buf[-1]` took 33 s and reported 1.7 GB.
- **A last member `data[1]` isn't flexible,** though older and Windows headers mean it to be. For
  `struct pkt { int len; int data[1]; }`, `p + 8` is read as `p[1].len`, and `p + 4*i + 4` has no reading.
- **`scalar_storage_order("big-endian")` is ignored,** so a raw load becomes a field that swaps its bytes.
- **A mark's record that's `typedef const struct { … } rom_t;`** makes a store `((rom_t *)a1)->b = 1`, which
  doesn't compile.
- **An ordinary comment can stop the run,** as `char *p /* points to the next free byte */;` does, with exit 2.
