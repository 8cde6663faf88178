# Reviews

## 2027-01-09, of commit 5329f14
Six bugs, all in `--rewrite`. Each breaks "if your source compiles, the rewritten one compiles and does the
same", and each run exits with 0 and reports nothing. None was found in reading a list or in the layouts.

**Tried:**
- The C library's and Linux's headers, through `cc -E -P`, with 58 offsets into each tagged record. Most
  runs were for x86-64, since only 170 headers could be preprocessed for i386. In 965 runs, GCC confirmed
  the address of every best reading. Nine more were refused with a message, and five couldn't be judged,
  since the checking script confused a member `p` with its base.
- 12,000 generated sources, a third of them jumbled, with chains of loads, marks, `volatile` and unknown
  types. None crashed it.
- Functions with 50,000 accesses in a sum, a comma list, an `else if` chain or a `switch`, and a record of
  20,000 members. Each took under 2 seconds.
- An empty source, the example's output piped back in, a source that has the system's headers pasted in,
  and hand-written sources that GCC ran before and after.

### Bugs, worst first
Each uses these records, with `v[i] == i`, and the command `fieldpath --rewrite conn.h source.c`:

    struct conn { int n, m; char *buf; int v[32]; };

The right answer to each is a path that does the same, or else the access left and reported.

**1. `sizeof` of a type from another header, or of a macro, is taken to be 8.**

    #include <stddef.h>
    int f(struct conn *c, int i) { return *(int *)((char *)c + 16 + i * sizeof(wchar_t)); }

`wchar_t` has 4 bytes, so this is `c->v[i]`, and gives 3 for `i` = 3. It became `c->v[2*i]`, which gives 6.
README.md takes an undeclared variable for a `long`, but this is a type. A list refuses it as unknown.

    #define MAGIC "ELF"
    int f(struct conn *c) { return *(int *)((char *)c + 16 + sizeof(MAGIC)); }

This is `c->v[1]`, and became `c->v[2]`. README.md says that an access that depends on such a macro is left.
With `#define REAL float`, `i * sizeof(REAL)` goes wrong in the same way.

**2. A difference of two pointers is counted in bytes, where their type isn't known.**

    struct span { int *start, *end; };
    int f(struct conn *c, struct span *s) { return *(int *)((char *)c + 16 + 4 * (s->end - s->start)); }

`struct span` is only in the source. This is `c->v[s->end - s->start]`, and gives 3 for a span of three ints.
It became `c->v[(long)s->end - (long)s->start]`, which gives 12. The same happens to `q - p` for parameters
whose type is a pointer typedef from an included file.

**3. A source's own `bool` is taken to have one byte.**

    typedef enum { false, true } bool;
    int f(struct conn *c) { return *(int *)((bool *)c + 20); }

This `bool` has 4 bytes, and the first file doesn't define or use the name. So the access is at byte 80,
which is `c->v[16]`. It became `c->v[1]`.

**4. A subscript in a macro's argument becomes a `*` that the macro binds differently.**

    #define AT(p, i) p[i]
    int f(unsigned char **a1 /* points to struct conn */) { return AT(a1[1], 0); }

With `buf` as "abcdefghijk", this gives 97. It became `AT(*(unsigned char **)&((struct conn *)a1)->buf, 0)`,
which gives 1684234849. With `#define BUMP(x) x++` and a marked `_DWORD *a1`, `BUMP(a1[1])` no longer
compiles. These aren't among the kinds of macro that README.md's limits name.

**5. A name that's declared after two adjacent strings isn't seen.**

    int f(struct conn *c) { { const char *s = "abcd" "efgh", *c = s; return *(int *)(c + 4); } }

The inner `c` is a `const char *`, so there's no access. It became `c[4].n`, which doesn't compile. A base
that's declared in that place is missed too, and its accesses are neither replaced nor reported.

**6. A macro that the source defines again keeps the first file's value.** With `#define N 4` in conn.h:

    #undef N
    #define N (2 * 4)
    int f(struct conn *c) { return *(int *)((char *)c + 16 + N); }

This is `c->v[2]`, and README.md says that it's left, since `N` isn't a plain number. It became `c->v[1]`.

### For the owner to decide
These look deliberate, or are rare, but each was seen and could hurt. The first seven give no warning.
- **The first file's variables and functions aren't known in the source.** With `float scale;` there, an
  index `(long)scale` becomes `c->v[scale]`, which doesn't compile. With `int table[4];`, `sizeof(table)` is
  taken for 8. With `double big(void)` that returns 3e9, `*(_DWORD *)c = big()` loses its cast and stores
  another number. Should these be read, or such an access be left?
- **A loop that runs from one array into the next.** For `struct t { int a[4]; int b[4]; }`, a sum of
  `*(int *)((char *)p + 4 * i)` over eight ones becomes one of `p->a[i]`. Under `gcc -O2` it gave 4, not 8.
  README.md warns of this, but names no flag that prevents it.
- **Index arithmetic changes its width.** For unsigned `u` = 5 and `k` = -2, `4L * (u + k)` is element 3, and
  became `v[(long)u + (long)k]`. For ints `y` and `w`, `(long)y * w` became `y * w`, which overflows at
  65,536 each. Both crashed. Should such an index stay as it's written?
- **A negative offset from a `char *` is put in an unrelated record.** With `struct other { int count; char
  tag; };` among the records, a `_DWORD` at 4 bytes before the loaded `c->buf` becomes
  `*(_DWORD *)&container_of(c->buf, struct other, tag)->count`. The address is right, but the name misleads.
  With 5,000 records that each hold chars, 2,000 accesses like `c->buf[-1]` took 33 s and reported 1.7 GB.
- **A last member `data[1]` isn't flexible,** though older and Windows headers mean it to be. For
  `struct pkt { int len; int data[1]; }`, `p + 8` is read as `p[1].len`, and `p + 4*i + 4` has no reading.
- **`scalar_storage_order("big-endian")` is ignored,** so a raw load becomes a field that swaps its bytes.
- **A mark's record that's `typedef const struct { … } rom_t;`** makes a store `((rom_t *)a1)->b = 1`, which
  doesn't compile.
- **An ordinary comment can stop the run,** as `char *p /* points to the next free byte */;` does, with exit 2.

## 2027-01-09, a second review, of commit 5ba9a57
The code is the same as above, so those six bugs are still there. These ten are new. The first is the one
that a user is likeliest to meet. All but the third are in `--rewrite`, and each of those exits with 0 and
reports nothing.

**Tried:**
- 77,907 rewritten addresses, run before and after on x86-64 and on i386. They mix `sizeof`, `_Alignof`,
  casts, typedefs, constants and loads. Eight differed, all by bug 6. Bug 1's form was left out of them.
- The size and alignment of 18,000 generated records, on both targets, with bit-fields of `_Bool`, enums,
  `long long` and `__int128`, empty records, and packing on anonymous members. GCC agreed with all.
- About 40 hand-written sources, with GCC running each before and after: portability `#if`s, `extern "C"`,
  initializers, calling conventions, the source's own macros, and names in UTF-8.
- Comments and line ends in the records and in lists, wrong options, a folder as input, and a full disk.
- 19 large inputs. Most took about a second or less, and none took minutes. The slow ones are at the end.

### Bugs, worst first
These use conn.h as above, with `v[i] == i`. Unless it says otherwise, the right answer is a path that does
the same, or else the access left and reported.

**1. `sizeof(T) * 3` takes a known typedef for 8 bytes.**

    #include <stdint.h>
    int f(struct conn *c) { return *(int *)((char *)c + 16 + sizeof(uint32_t) * 3); }

This is `c->v[3]`, and became `c->v[6]`. Written as `3 * sizeof(uint32_t)`, it's right. It also goes wrong for
`_DWORD`, for a record's typedef from the first file, and through `char t[sizeof(_DWORD) * 3]` and `sizeof t`.
Unlike the first review's bug 1, these types are all known.

**2. A declaration in a branch of an `#if` is believed, though that branch isn't compiled.**

    #include <sys/types.h>
    #ifdef _WIN32
    typedef int ssize_t;
    #endif
    long f(struct conn *c) { return *(ssize_t *)((char *)c + 24); }

This loads 8 bytes, and gives 12884901890. It became `c->v[2]`, which gives 2. README.md says that an access
is left if it depends on which branch declares a name. With `typedef int bool;` under `#ifdef _MSC_VER` and
`<stdbool.h>` under `#else`, `*(int *)((bool *)c + 20)` is `c->v[1]`, and became `c->v[16]`.

**3. In the records, a comment that starts on a directive's line ends with that line.** The rest of it is read
as C. This is with a list, `struct s *p;` and `p + 4 : 4`:

    #include <stdint.h> /* this used to have
    #include <pshpack1.h> */
    struct s { char a; int b; };

GCC puts `b` at 4, so the answer is `p->b`. The program packs the record, prints `(char *)&p->b + 3` and exits
with 0. If the comment's second line is `uint32_t */`, a `typedef int bool;` after it is lost, and the layout
is wrong again. More often, a valid header is refused with exit 2, as this one is:

    #define N 4 /* the count,
       at most */

**4. What's declared inside a header's usual `extern "C"` guard is forgotten after it.**

    #ifdef __cplusplus
    extern "C" {
    #endif
    extern struct conn *cur;
    extern int table[4];
    #ifdef __cplusplus
    }
    #endif
    int f(struct conn *c) { return *(int *)((char *)c + 16 + sizeof table); }

This is `c->v[4]`, and became `c->v[2]`. And `*(int *)((char *)cur + 4)` is neither replaced nor reported.

**5. A call loses its calling convention.** With `struct ops { long id; int (*run)(int, int); };`:

    typedef int (*win_fn)(int, int) __attribute__((ms_abi));
    int f(struct ops *o) { return (*(win_fn *)((char *)o + 8))(50, 8); }

The field isn't of the access's type, so the cast has to stay. It became `(o->run)(50, 8)`. Where `run` holds
an `ms_abi` function that subtracts, that gave -35, not 42.

**6. After `(_Alignof(T *) …)`, the next term of a sum is scaled too.**

    int f(struct conn *c) { return *(int *)((char *)c + 16 + 4 * (_Alignof(void *) - 1) + 8); }

This is `c->v[9]`. It became `c->v[(_Alignof(void *) - 1) + 8]`, which gives 15. `__alignof__` does the same.

**7. After a macro that has no semicolon, a base's accesses are passed over in silence.**

    #define TRACE
    int f(struct conn *c) {
      TRACE
      c->n = 5;
      return *(int *)((char *)c + 4);
    }

This is `c->m`. It's neither replaced nor reported, against rule 10 of NOTES.md. The macro is the source's own,
and declares nothing.

**8. A member that has a marked pointer's name is taken for that pointer.**

    struct msg { int data[4]; };
    int f(int *data /* points to struct conn */) { struct msg m = { .data[1] = 7 }; return m.data[1]; }

There's no access here. It became `{ .((struct conn *)data)->m = 7 }`, which doesn't compile. The same happens
in `offsetof(struct msg, data[1])`, and in the `__builtin_offsetof` that `cc -E` makes of it.

**9. A marked parameter whose type is an array's typedef gets a cast to that array.**

    typedef unsigned block[4];
    long f(block b /* points to struct conn */) { return b[1]; }

It became `*(block)&((struct conn *)b)->m`, which doesn't compile.

**10. A path runs into the source's macro that has parameters.** With `typedef int (*fn)(int);` and
`struct ops { fn open, close; };`:

    #define close(fd) sys_close(fd)
    int f(fn *vt /* points to struct ops */) { return vt[1](3); }

It became `((struct ops *)vt)->close(3)`, which doesn't compile. NOTES.md says that an access is left if its
path needs a name that a macro hides.

### Rare slips, each also seen
- After `#define double float`, `*(int *)((double *)c + 6)` is `c->v[2]`, and became `c->v[8]`.
  `#define size_t uint32_t` does the same. README.md says that such an access is left.
- `*(_DWORD *)c = cabs(x)` loses its cast, though `cabs` is one of C's own, and then stores another number for
  3e9. So does `__builtin_va_arg(ap, double)`.
- `sizeof(+k)` for a `char k` is taken for 1, not 4. `_Alignof` of an `int` typedef that's `aligned(16)` is
  taken for 4.
- These don't hide an outer name: an enumerator that's declared inside a local struct, and an old-style
  parameter that has no declaration. The first gave a wrong element, and the second didn't compile.

### For the owner to decide
README.md or NOTES.md allows for these, or doesn't rule them out. Each was seen, gives no warning, and could hurt.
- **A macro beside a typedef or `float` is ignored.** After `#define __IO volatile`, as firmware has it,
  `while (*(__IO int32_t *)((char *)c + 4));` became `while (c->m);`, which never ended under `gcc -O2`.
  `*(float complex *)` became one `float` field, and lost its imaginary part. Should an access whose cast has
  an unknown word be left, whatever the type beside it?
- **A macro after an anonymous member is taken for its name.** If `__packed` comes from an included file,
  `struct s { char t; struct { char a; int b; } __packed; int z; }` is laid out unpacked, so `p + 2 : 4` is
  called padding, and `p + 8 : 4` is `p->__packed.b`. Outside a record, such a name is refused.
- **Only the last of two `[0]` arrays is flexible.** For `struct s { int n; int w[0]; char b[0]; }`,
  `*(int *)(p + 4*i + 4)` is shown only as running past `b[4*i]`, and `w[i]` is missed.
- **In a list, an index's own load may mean another address once it's pasted.** After `int t[4];`, the index
  `*(int *)(t + 4)` is printed as it is, so C steps by 16 bytes, though a list's offsets are in bytes.
- **Other encodings and line ends can give an empty result, with exit 0.** A source in UTF-16 has nothing
  replaced. A list whose lines end in a carriage return alone loses everything after its first `//`.
- **Three large sources are slow.** 50,000 accesses took 25 s after 5,000 records inside an `extern "C"` guard,
  and 15 s after 3,000 macros that have members' names. A base that's declared under 20,000 `#ifdef`s took 14 s.
