# fieldpath

Decompiled and generated C is full of raw address arithmetic, such as `*(int *)(s + 40*i + 12)`. Given your
record declarations, fieldpath works out the field that such an access means, such as `s->shapes[i].id`. It
handles nested arrays, unions, padding, and negative offsets back to an enclosing record.

You can use it in two ways. Give it a **list** of accesses, and it prints the best readings of each one, with
reasons. A reading is one path that the access could mean. Or give it C source to **rewrite**, and it replaces
each access that has one clear meaning, and reports the rest.

Build it from the project's top folder, where the examples below are run too:

    stet build -o tmp/fieldpath

## Explaining a list
The first file has the records. This is example/scene.h:

    struct link { struct link *next, *prev; };

    struct shape {
      char kind;
      int id;
      union {
        struct { float radius; short slices; } ball;
        struct { float width, height; } box;
      };
      float corners[3][2];
    };

    struct scene {
      long frame;
      struct shape shapes[64];
      struct link queue;
    };

The second file declares pointers, which are called bases, and has one access through a base on each line.
Offsets are in bytes, and `: 1` gives an access's width. This is example/accesses.txt:

    struct scene *s;
    *(int *)(s + 40*i + 12)
    *(float *)(s + 40*i + 8*j + 28)
    *(float *)(s + 40*i + 16)
    *(short *)(s + 40*i + 20)
    *(float *)(s + 40*k + 16)
    s + 40*i + 9 : 1

    struct link *q;
    q - 2568 : 8

Run this command:

    tmp/fieldpath example/scene.h example/accesses.txt

It prints an entry for each access, under its line number:

    2: *(int *)(s + 40*i + 12)
      1. s->shapes[i].id
         int, the right width; i counts struct shape (40 bytes)
    3: *(float *)(s + 40*i + 8*j + 28)
      1. s->shapes[i].corners[j][1]
         float, the right width; i counts struct shape (40 bytes); j counts float[2] (8 bytes)
    4: *(float *)(s + 40*i + 16)
      1. s->shapes[i].ball.radius
         float, the right width; i counts struct shape (40 bytes); fits with line 5
      (1 more, ranked lower by nearby accesses)
    5: *(short *)(s + 40*i + 20)
      1. s->shapes[i].ball.slices
         short, the right width; i counts struct shape (40 bytes)
      (1 more, ranked lower by width)
    6: *(float *)(s + 40*k + 16)
      2 readings are equally good
      1. s->shapes[k].ball.radius
         float, the right width; k counts struct shape (40 bytes)
      1. s->shapes[k].box.width
         float, the right width; k counts struct shape (40 bytes)
    7: s + 40*i + 9 : 1
      1. (char *)&s->shapes[i] + 1
         padding in struct shape, a hole of 3 bytes after kind; i counts struct shape (40 bytes)
    10: q - 2568 : 8
      1. container_of(q, struct scene, queue)->frame
         long, the right width; if q is 2,568 bytes into struct scene
      (1 more, ranked lower by distance from the base)

## Rewriting a source
A rewrite takes the same records, and C source in place of the list. Where a decompiler has lost a pointer's type,
you mark it with a `/* points to … */` comment after its name. This is example/decompiled.c:

    int __fastcall sub_401000(__int64 a1 /* points to struct scene */, int a2)
    {
      *(_DWORD *)(a1 + 40LL * a2 + 16) = 1065353216;
      *(_WORD *)(a1 + 40LL * a2 + 20) = 12;
      return *(int *)(a1 + 40LL * *(long *)a1 - 28);
    }

Run this command:

    tmp/fieldpath --rewrite example/scene.h example/decompiled.c

It prints the source with its accesses replaced, and changes no file:

    int __fastcall sub_401000(__int64 a1 /* points to struct scene */, int a2)
    {
      *(_DWORD *)&((struct scene *)a1)->shapes[a2].ball.radius = 1065353216;
      ((struct scene *)a1)->shapes[a2].ball.slices = 12;
      return ((struct scene *)a1)->shapes[((struct scene *)a1)->frame - 1].id;
    }

Every other byte is kept. An access that can't be replaced is left as it is, and reported on standard error.
The aim is that if your source compiles, the rewritten one compiles and does the same. Read the
[limits](#limits) before you rely on that, since some faults give no report.

## Options and exit codes
If you leave out the second file, the list or the source comes from standard input.

| Option | What it does |
|-|-|
| `--rewrite` | It takes C source in place of a list, and prints it with its accesses replaced. |
| `-a`, `--all` | It shows the lower ranks too. |
| `--near N` | It weighs N accesses on each side of one. N is 8 by default, and 0 turns that off. |
| `--target i386` | It lays records out for 32-bit x86, in place of x86-64. |

The program exits with 1 if an access has no reading or isn't replaced, with 2 if the input can't be read, and
with 3 if the output can't be written.

## What's proved, and what's only tested
The proofs cover the search and the ranking. They start from the table of laid-out records, and from an
access that's been reduced to a constant plus multiples of variables. They end at a ranked list of paths,
whose indexes are exact integers, and they hold for every run that doesn't crash. Reading C and writing
paths as C are almost all only tested, so **it isn't proved that a rewritten source does the same.**

`stet prove` checks these:
- **The table.** A record's members lie inside it, a struct's don't overlap, and an array is as large
  as its elements.
- **The address.** Each path adds up to exactly the access's offset, for all values of its indexes.
- **The path.** It starts from what the base points to, from a record that holds that, or for `void *`
  from a named record. Each step is a member or an element of the one before, and an array's index
  that has no variables is in bounds.
- **The fit.** A reading of the right width starts at its field and has its size. A part starts and ends
  inside a scalar, and an overrun starts in one and ends past it. What's called padding starts inside its
  record, and in none of that record's members.
- **Nothing is missed** where the access starts. Each scalar or padding that it starts in, when its
  variables are 0, is a reading. An overrun may be left out if something else fits. With variables, the
  arrays on the way have to take up their strides, outermost first, and each stride has to be shorter than
  the array or the member that it's in. This is proved for:
  - `*p`, `p[n]` and `p[i]`, and for `void *`, each named record's `*p` and `p[i]`.
  - The other members of each named enclosing record, however far out, if the access starts outside
    the base and the named records in between. A base in an array is taken to be in its first element.
    For a pointer to a scalar, the access has to start before it.
- **The ranks.** The right width ranks above every other reading, and padding below, whatever the nearby
  accesses are. Two readings share a rank exactly when they have the same score. The scores and the order
  by type, nearby accesses, distance and indexes are only tested.
- **The ties.** What's printed for an access has only its own readings. It has all of those that tie for
  first place, and the others only with `--all`. That goes for an access that a rewrite can't choose for, too.
- **A rewrite's choice.** A reading is chosen exactly when it ranks first, ties with no other, and is a named
  field or element of the right width. Whether the access is then replaced, whether its cast goes, and that
  one that's left is reported, are only tested.
- **A rewrite's other bytes.** Given the ranges to replace, the output is the file with just those
  replaced. Finding the ranges is only tested.
- **Collecting an address's terms.** Adding, subtracting, and multiplying or shifting left by a constant
  keep its value, in exact integers. A signed sum, difference or product of two constants is exact or is
  refused. What C means by a cast, a `sizeof` or arithmetic on pointers is only tested.

The rest is only tested, by `stet test --scripts`. The tests that use GCC are skipped where there's no GCC for x86.
- **Layouts and lists are checked against GCC,** on random records and accesses for both targets. That covers
  where members are, the rest of reading an access, and writing a path as C. GCC confirms the address of every
  printed path for five sets of values, the size of every field of the right width, and which bytes are
  bit-fields or padding. The records come among functions, variables, comments, attributes, and pragmas
  and headers that set the packing. The accesses have casts, scaled pointers, shifts, negative hex,
  loads and compound indexes. GCC also says what constants of every integer type come to, and which
  pointers are of a cast's type. On x86-64, paths whose operands are signed and unsigned, of each width,
  are run beside their accesses, and GCC says which operands need `(long)`.
- **Rewritten functions are run by GCC** on x86-64. Random ones do the same before and after, the rest of each
  line is kept, and an access that's left is reported. They have marks, chains of pointers, unions, `const`,
  `volatile`, inner scopes, and indexes that are unsigned, floats, pointers, loads or of unknown types.
- **Sizes and differences in an offset are checked against GCC** on x86-64. Each `sizeof`, `_Alignof`, pointer's
  step and difference is tried in each place in an address, with types that are known or aren't. The address
  stays the same, or the access is left and reported.
- **Writes that lose their casts are checked against GCC** on x86-64. Each operator is tried with several kinds of
  right side and uses of its value, on fields of 1 to 8 bytes that are at their limits. Each does the same under
  `-O2` and where overflow is trapped. Except for `_Bool`, one only keeps its cast if the field alone does
  something else.
- **A rewrite is compared with a list** of the same accesses, on generated records. It chooses the same field,
  or gives the same entry.
- **The search is compared with a model** that tries every field of generated records, up to three out from the
  base. There are no other readings and no repeats, and whole records, whole arrays and indexes that
  start out of bounds, such as `b[i - 1]` and `counts[c - 97]`, are found. The model also gives each reading's
  rank by type, distance and indexes, and what's printed for a tie. Its records have bit-fields,
  packing, anonymous members, unnamed records and flexible arrays, and its bases may be scalars or
  `void`.
- **The scores for nearby accesses are compared with a second model,** which takes readings in pairs.
- **Examples check everything else.** They cover which input is refused, the wording of the reasons, that a comment
  between any two tokens of the records is a space, that an unknown word anywhere in a type leaves its access, the
  rest of reading a source, rewriting for i386, and that odd input doesn't crash it. Overflow and lookups by id
  are checked as it runs, so a slip there stops it.

## The fine print
NOTES.md has the smaller rules that aren't given here.

### Records
The records can have structs, unions, enums, typedefs, arrays, flexible arrays, anonymous members,
bit-fields, the attributes `packed` and `aligned`, `#pragma pack` and `#define NAME NUMBER`. They're
laid out as GCC does on Linux. A comment counts as one space however many lines it has, on a directive's
line too. Functions and variables are skipped. `uint32_t`, `_DWORD`,
`undefined4`, `unsigned __int64` and the like are built in. So are `byte`, `uchar`, `ushort`, `uint`,
`ulong`, `longlong` and `ulonglong`, unless your input uses the name for something else.

Including `pshpack1.h`, `pshpack2.h`, `pshpack4.h` or `pshpack8.h` means `#pragma pack(push, N)`, and
including `poppack.h` means `#pragma pack(pop)`, in any letter case and from any folder. They share one
stack with the pragmas, and a pop with nothing pushed is refused.

### Lists
| Line | Meaning |
|-|-|
| `struct scene *s;` | `s` is a base. For `void *s;`, every record is tried. |
| `unsigned i;` | `i` has this type until it's declared again. One that's undeclared is taken for a `long`. |
| `s + 40*i + 12 : 4` | This access is 4 bytes wide. Any other name, such as `i`, is an index. |
| `*(float *)(s + i * 0x28 + 0xc)` | This access has a type, which also chooses among a union's members. |
| `*((_DWORD *)s + 3)` | So does this one. **Offsets are in bytes,** unless they're added to a cast like this. |
| `s + 12` | An address alone fits any field that starts there. |

**A path can be pasted into C.** On x86-64, an operand that's unsigned and 32 bits wide gets `(long)`,
as in `p[(long)i - 1]`, unless it's the whole index. That goes for a variable, a cast, a load, each
factor of a product of variables, and other arithmetic such as `i & 7`, whose inside stays as you wrote
it. A float or a pointer that's cast to an integer for an index keeps its cast, as in `p[(long)f]`.

A path through an enclosing record needs this macro, whether it comes from a list or a rewrite:

    #include <stddef.h>
    #define container_of(ptr, type, member) ((type *)((char *)(ptr) - offsetof(type, member)))

### How it chooses
An array is ruled out if a variable's stride doesn't fit it, or the offset is too far outside it.

The records that could enclose the base are tried too, from the inside out. A record keeps those around
it from being tried only if it has a reading, and the access starts inside it when every variable is 0.
That goes for what the base points to, where `s[i]` counts as a reading, and for each enclosing record
in turn. A field isn't listed again by way of a record further out, and an element of an array of bases
is only shown as `s[1]`, whether or not its record has a name.

The readings are ranked by these, where each only breaks a tie in the one before.
1. **Width** comes first. A field of the right width ranks above part of a larger one, then an access that runs
   past its field, and then padding.
2. **Type** favors an integer, float or pointer that matches the cast, and a scalar before a whole record.
3. **Nearby accesses** through the same base can point to a union's member or an enclosing record.
   Closer ones count for more.
4. **Distance from the base** favors `s->x` or `s[i].x`, then an enclosing record or `s[1].x`, then `s[-1].x`.
5. **Simpler indexes** come first, so `a[i]` is before `a[2*i]`, and `b[i - 1]` is before `a[i + 9]`.

### Rewrites
Comments, strings and directives are never rewritten. A comment inside a replaced access goes with it, unless
it's in an operand of an index or in a cast that stays.

The source means what C says, so `c + 1` steps by a whole record, and declarations follow C's scopes.
**A base** is one of these:
- A variable or a parameter that points to a record of the first file.
- A pointer or a pointer-wide integer with a mark right after its declared name, as `a1` has above.
- A load whose one best reading is a pointer field, if what that points to has a layout. So
  `*(short *)(*(long *)((char *)c + 8) + 4)` can become `c->peer->port`. A pointer field that the
  source already names, as in `*(short *)((char *)c->peer + 4)`, is a base too.

**An access** is a `*` or a subscript at a base plus an offset, through a pointer cast or a marked
pointer. It's replaced if it has one best reading, and that's a named field or element of the right
width. Readings rank as in a list, and neighbors go by source order, within one function.

**The cast goes** if the field has the access's type. Integers of one width and sign are one type, except
`_Bool`. Where an access is written to, by `=`, a compound assignment, `++` or `--`, it also goes if both
are integers of one width, whatever their signs. So you get `c->n = 0;`, `c->n |= 4u;` and `++c->seq;`.
But it stays where the field alone could do something else:

| A write that keeps its cast | Why |
|-|-|
| `*(_DWORD *)&c->n >>= 1`, or `/=` or `%=` | The result depends on the sign. `/= 3u` on an `int` doesn't, so that loses it. |
| `++*(_DWORD *)&c->n`, or `--`, `+=`, `-=` or `*=` | A signed `int` or `long` could overflow, which is undefined. It can't with `+= 4u` on an `int`, or in a narrower or unsigned field. |
| `if (--*(_WORD *)&c->seq < 0)` | Its value is used, and has the cast's sign. A test for zero doesn't count. |
| `*(_DWORD *)&c->n = f` | `f` is a float, or of an unknown type, and may fit just one sign. |
| `*(_BYTE *)&c->on = 2` | A `_Bool` would make it 1. Assigning 0 or 1 loses the cast. |

**Any other access is left,** and so is one that's `volatile`, or whose address has a call, a side effect
or something else that can't be read. Each is reported on standard error, by its line, and the accesses
inside it are still replaced. Other C that isn't understood passes through. Unbalanced brackets, an
unclosed comment or quote, or a wrong mark stop the run before anything is printed.

**A type isn't guessed at.** An access is also left and reported if:
- Its type has an unknown word or an unexpanded macro beside it, as in `*(__IO int32_t *)` or
  `*(float complex *)`, whether that's in a cast, a typedef or a marked pointer's declaration. A calling
  convention in a function pointer's type only keeps the cast.
- Choosing its path needs a size that isn't known, for a `sizeof` or a pointer's step. That goes for an
  undeclared name, a macro, a type from an included file and a type with an unknown word. A `sizeof` that's
  only copied into an index stays, as in `c->v[n / sizeof(wchar_t)]`.

A difference of two unknown types may be one of pointers, so it's kept whole, as in `c->v[s->end - s->start]`.

## Limits
### What the search leaves out
- An access that starts inside `*s`, and has a reading there, isn't read as `after[i - 1]` in an
  enclosing record.
- On the way out through an array, only its first element is tried, so a base is found at `links[0]`
  and not at `links[1]`.
- For a pointer to a scalar, enclosing records are only tried if the offset is negative when every
  variable is 0.

### What it takes for granted
- An access's own arithmetic is taken not to wrap, and a signed index is taken not to overflow.
- The records' `#include` lines are skipped, except for the packing headers. If a header has macros that
  aren't numbers, or takes its packing from some other file, pass it through `cc -E -P` first.
- In a list, an unsigned variable has to be declared among the accesses, and so does a pointer to one that's
  loaded without a cast.
- A source has to be compiled with the first file's records and typedefs, for the same target, and with
  `container_of` if a path uses it. If it defines one of them outside a function, that's taken to be the same.
  So is a built-in name such as `uint32_t`, except `bool`, if the source defines it as an unknown type.
- A variable that the source doesn't declare is taken for a `long`, except by `sizeof`, and is no base.
  A function that it doesn't declare is taken to return an integer, unless it's one of C's own, such as `floor`.
- A source's macros aren't expanded, and its included files aren't read. An access is left if it depends on one of
  the source's own macros that isn't a plain number or an integer type, or on which branch of an `#if`
  declares a name. But nothing is known of a macro that declares a variable, quotes its
  argument, is inside an attribute or adds to the type of an index or an unmarked base. Apart from an unknown word
  or size, nothing is known of a macro from another file, or of an `#if` that splits a declaration, and trigraphs
  and digraphs aren't read. For those, pass the source through `cc -E -P -C` first.
- An access that's on several lines becomes one, so `__LINE__` changes after it. `_Generic` can tell apart
  two integers of one width and sign, and so can a pointer that's given a field's address.
- Like the decompiler's own code, a rewritten source needs `-fno-strict-aliasing`. An index may also go past its
  array where the address did, so don't let the optimizer assume that it doesn't. For `struct t { int a[4], b[4]; }`,
  a loop over all eight ints becomes one over `p->a[i]`, which `gcc -O2` may cut short.

### Known faults
These are still open, and give no report unless it says so. Most of the examples use this record, where `c` is a
`struct conn *`:

    struct conn { int n, m; char *buf; int v[32]; };

**A rewritten source may do something else.**
- The first file's variables and functions aren't known in the source, so a float can lose a cast. With
  `double big(void);` there, `*(_DWORD *)c = big()` becomes `c->n = big()`. With `float scale;` there, the index
  `(long)scale` becomes `c->v[scale]`, which doesn't compile.
- A write also loses its cast if its float is from `cabs` or `__builtin_va_arg`, so `*(_DWORD *)c = cabs(x)`
  becomes `c->n = cabs(x)`.
- For ints `y` and `w`, the index `(long)y * w` loses its cast. It becomes `c->v[y * w]`, which can overflow.
- A sum that's meant to wrap no longer does. For an unsigned `u` and a negative int `k`, the offset
  `16 + 4L * (u + k)` becomes `c->v[(long)u + k]`.
- A stride that overflows 64 bits can turn into a product, so `16 + (1L << 62) * (4 * i)` becomes `c->v[4*(i * i)]`.
- `scalar_storage_order` is ignored. In a record that has `__attribute__((scalar_storage_order("big-endian")))`,
  a raw load becomes a field such as `p->b`, which swaps its bytes.
- A number of the first file keeps its value if the source redefines it as anything but a plain number. After
  `#define N 4` there and `#define N (2 * 4)` in the source, the offset `16 + N` becomes `c->v[1]`.
- `_Alignof` ignores a typedef's `aligned`. After `typedef int wide __attribute__((aligned(16)));`, the offset
  `16 + _Alignof(wide)` becomes `c->v[1]`, and not `c->v[4]`.
- A subscript in a macro's argument can become a `*` that the macro binds differently. With `#define AT(p, i) p[i]`
  and a marked `unsigned char **a1`, `AT(a1[1], 0)` becomes `AT(*(unsigned char **)&((struct conn *)a1)->buf, 0)`.
- An enumerator inside a local record, as in `struct { enum { K = 8 } e; } s;`, doesn't hide an outer `K`.

**A rewritten source may not compile.**
- A store through a mark that names a `const` typedef doesn't compile. After
  `typedef const struct { int a, b; } rom_t;`, a store through `a1 /* points to rom_t */` becomes `((rom_t *)a1)->b = 1`.
- A name isn't seen if it's declared after two adjacent strings, as in `const char *s = "ab" "cd", *c = s;`, or
  only as an old-style parameter, as in `int f(c) { … }`. It's taken for an outer `c`, so `*(int *)(c + 4)` becomes
  `c[4].n`.
- A member that has a marked pointer's name is taken for that pointer in a designator or an `offsetof`. If `data`
  is marked, `{ .data[1] = 7 }` becomes `{ .((struct conn *)data)->m = 7 }`.
- A marked parameter whose type is an array's typedef gets a cast to that array. After `typedef unsigned block[4];`,
  `b[1]` for a marked `block b` becomes `*(block)&((struct conn *)b)->m`.
- A path can run into a macro that has parameters. After `#define close(fd) sys_close(fd)`, the call `vt[1](3)`
  can become `((struct ops *)vt)->close(3)`.

**An access may be passed over.**
- What's declared inside an `extern "C" { … }` guard is forgotten after it. If `struct conn *cur;` is there,
  `*(int *)((char *)cur + 4)` is neither replaced nor reported.
- A base can be lost after a macro that has no semicolon. After `TRACE c->n = 5;`, the function's later accesses
  through `c` are neither replaced nor reported.
- A source in UTF-16 has nothing replaced, not even `*(int *)c`.
- A list whose lines end in a carriage return alone is lost after its first `//`. If its first line is
  `struct conn *c; // the base`, nothing is printed.

**A reading may be wrong or missing.**
- A `__packed` macro after an anonymous member is taken for its name. So
  `struct s { char t; struct { char a; int b; } __packed; }` is laid out unpacked, and `p + 8 : 4` is read as
  `p->__packed.b`.
- A last member `data[1]` isn't flexible, though older headers mean it to be. For
  `struct pkt { int len; int data[1]; }`, `p + 8 : 4` is read as `p[1].len`.
- Only the last of two `[0]` arrays is flexible. For `struct s { int n; int w[0]; char b[0]; }`,
  `*(int *)(p + 4*i + 4)` isn't read as `p->w[i]`.
- A negative offset from a `char *` can be put in an unrelated record. With `struct other { int count; char tag; };`
  among the records, the int before `c->buf` is read as `container_of(c->buf, struct other, tag)->count`. The
  address is right, but the name misleads.
- In a list, an index's own load from an array means another address once it's pasted. After `int t[4];`, the index
  `*(int *)(t + 4)` is printed as it is, so C steps by 16 bytes and not by 4.

**Valid input may be refused.**
- An ordinary comment that starts with `points to`, after a declared name, is taken for a mark. So
  `char *p /* points to the next free byte */;` stops the run, with a message and exit code 2.

### Size and speed
- A list of a million simple accesses takes about 3 seconds. An access that 2,000 records could explain takes about
  5 ms. Every reading is worked out, so n levels of two-way unions can cost 2^n.
- Rewriting 200,000 accesses takes about 2 seconds, and a million take 7 seconds and 2.5 GB.
- A rewrite of 50,000 accesses takes 15 to 35 seconds after 5,000 records inside an `extern "C"` guard, after 3,000
  macros that have members' names, or through a base that's declared under 20,000 `#ifdef`s. With 5,000 records that
  hold chars, 2,000 accesses just before a `char *` can take over 30 seconds, and report more than a gigabyte.
- A chain of 10,000 pointers works, and so does a chain of 100,000 records that each hold the one before. A chain
  of 30,000 pointers or a million records is too deep, and the program exits with 101.
