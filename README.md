# fieldpath

Rewrites raw address arithmetic as named field and array accesses. Give it your C records and a list
of accesses, and it prints the best readings of each one, with reasons. Or give it decompiled C, and
it [rewrites the accesses in place](#rewriting-a-source).

    stet build -o tmp/fieldpath
    tmp/fieldpath example/scene.h example/accesses.txt

prints

    2: *(int *)(s + 40*i + 12)
      1. s->shapes[i].id
         int, the right width; i counts struct shape (40 bytes)
    3: *(float *)(s + 40*i + 8*j + 28)
      1. s->shapes[i].corners[j][1]
         float, the right width; i counts struct shape (40 bytes); j counts float[2] (8 bytes)
    4: *(float *)(s + 40*i + 16)
      1. s->shapes[i].ball.radius
         float, the right width; i counts struct shape (40 bytes); fits with line 5
      (1 more, ranked lower by nearby accesses)
    5: *(short *)(s + 40*i + 20)
      1. s->shapes[i].ball.slices
         short, the right width; i counts struct shape (40 bytes)
      (1 more, ranked lower by width)
    6: *(float *)(s + 40*k + 16)
      2 readings are equally good
      1. s->shapes[k].ball.radius
         float, the right width; k counts struct shape (40 bytes)
      1. s->shapes[k].box.width
         float, the right width; k counts struct shape (40 bytes)
    7: s + 40*i + 9 : 1
      1. (char *)&s->shapes[i] + 1
         padding in struct shape, a hole of 3 bytes after kind; i counts struct shape (40 bytes)
    10: q - 2568 : 8
      1. container_of(q, struct scene, queue)->frame
         long, the right width; if q is 2,568 bytes into struct scene
      (1 more, ranked lower by distance from the base)

| Option | What it does |
|-|-|
| `--rewrite` | Takes C source in place of a list, and prints it with its accesses replaced |
| `-a`, `--all` | Shows the lower ranks too |
| `--near N` | Weighs N accesses on each side of one. It's 8 by default, and 0 turns that off |
| `--target i386` | Lays records out for 32-bit x86, in place of x86-64 |

It exits with 1 if an access has no reading or isn't replaced, and with 2 if the input can't be read.

## What it reads
**The records** are C: structs, unions, enums, typedefs, arrays, flexible arrays, anonymous members,
bit-fields, the attributes `packed` and `aligned`, `#pragma pack` and `#define NAME NUMBER`. They're
laid out as GCC does on Linux. A comment counts as one space however many lines it has, on a directive's
line too. Functions and variables are skipped. `uint32_t`, `_DWORD`,
`undefined4`, `unsigned __int64` and the like are built in. So are `byte`, `uchar`, `ushort`, `uint`,
`ulong`, `longlong` and `ulonglong`, unless your input uses the name for something else.

Including `pshpack1.h`, `pshpack2.h`, `pshpack4.h` or `pshpack8.h` means `#pragma pack(push, N)`, and
including `poppack.h` means `#pragma pack(pop)`, in any letter case and from any folder. They share one
stack with the pragmas, and a pop with nothing pushed is refused. Every other `#include` is skipped, so
pass a header that has other macros, or that takes its packing from some other file, through
`cc -E -P` first.

**The accesses** come from the second file or standard input, one on each line.

| Line | Meaning |
|-|-|
| `struct scene *s;` | `s` is a base. For `void *s;`, every record is tried |
| `unsigned i;` | `i` has this type until it's declared again. One that's undeclared is taken for a `long` |
| `s + 40*i + 12 : 4` | An access that's 4 bytes wide. Any other name, such as `i`, is an index |
| `*(float *)(s + i * 0x28 + 0xc)` | An access with a type, which also chooses among a union's members |
| `*((_DWORD *)s + 3)` | The same. **Offsets are in bytes,** unless they're added to a cast like this one |
| `s + 12` | An address alone, which fits any field that starts there |

**A path can be pasted into C.** On x86-64, an operand that's unsigned and 32 bits wide gets `(long)`,
as in `p[(long)i - 1]`, unless it's the whole index. That goes for a variable, a cast, a load, each
factor of a product of variables, and other arithmetic such as `i & 7`, whose inside stays as you wrote
it. There are three limits:
- An unsigned variable has to be declared among the accesses, and so does a pointer to one that's
  loaded without a cast.
- The access's own arithmetic is taken not to wrap.
- A signed index is taken not to overflow.

A float or a pointer that's cast to an integer for an index keeps its cast, as in `p[(long)f]`.

## Rewriting a source
    tmp/fieldpath --rewrite example/scene.h example/decompiled.c

turns

    int __fastcall sub_401000(__int64 a1 /* points to struct scene */, int a2)
    {
      *(_DWORD *)(a1 + 40LL * a2 + 16) = 1065353216;
      *(_WORD *)(a1 + 40LL * a2 + 20) = 12;
      return *(int *)(a1 + 40LL * *(long *)a1 - 28);
    }

into

    int __fastcall sub_401000(__int64 a1 /* points to struct scene */, int a2)
    {
      *(_DWORD *)&((struct scene *)a1)->shapes[a2].ball.radius = 1065353216;
      ((struct scene *)a1)->shapes[a2].ball.slices = 12;
      return ((struct scene *)a1)->shapes[((struct scene *)a1)->frame - 1].id;
    }

Every other byte is kept, and comments, strings and directives are never rewritten. A comment inside a
replaced access goes with it, unless it's in an operand of an index or in a cast that stays. A path through
an enclosing record needs this macro:

    #include <stddef.h>
    #define container_of(ptr, type, member) ((type *)((char *)(ptr) - offsetof(type, member)))

The source means what C says, so `c + 1` steps by a whole record, and declarations follow C's scopes.
**A base** is one of these:
- A variable or a parameter that points to a record of the first file.
- A pointer or a pointer-wide integer with a mark right after its declared name, as `a1` has above.
- A load whose one best reading is a pointer field, if what that points to has a layout. So
  `*(short *)(*(long *)((char *)c + 8) + 4)` can become `c->peer->port`. A pointer field that the
  source already names, as in `*(short *)((char *)c->peer + 4)`, is a base too.

**An access** is a `*` or a subscript at a base plus an offset, through a pointer cast or a marked
pointer. It's replaced if it has one best reading, and that's a named field or element of the right
width. Readings rank as in a list, and neighbors go by source order, within one function.

**The cast goes** if the field has the access's type. Integers of one width and sign are one type, except
`_Bool`. Where an access is written to, by `=`, a compound assignment, `++` or `--`, it also goes if both
are integers of one width, whatever their signs. So you get `c->n = 0;`, `c->n |= 4u;` and `++c->seq;`.
But it stays where the field alone could do something else:

| A write that keeps its cast | Why |
|-|-|
| `*(_DWORD *)&c->n >>= 1`, or `/=` or `%=` | The result depends on the sign. `/= 3u` on an `int` doesn't, so that loses it |
| `++*(_DWORD *)&c->n`, or `--`, `+=`, `-=` or `*=` | A signed `int` or `long` could overflow, which is undefined. It can't with `+= 4u` on an `int`, or in a narrower or unsigned field |
| `if (--*(_WORD *)&c->seq < 0)` | Its value is used, and has the cast's sign. A test for zero doesn't count |
| `*(_DWORD *)&c->n = f` | `f` is a float, or of an unknown type, and may fit just one sign |
| `*(_BYTE *)&c->on = 2` | A `_Bool` would make it 1. Assigning 0 or 1 loses the cast |

**Any other access is left,** and so is one that's `volatile`, or whose address has a call, a side effect
or something else that can't be read. Each is reported on standard error, by its line, and the accesses
inside it are still replaced. Other C that isn't understood passes through. Unbalanced brackets, an
unclosed comment or quote, or a wrong mark stop the run before anything is printed.

**A type isn't guessed at.** An access is also left and reported if:
- Its type has an unknown word or an unexpanded macro beside it, as in `*(__IO int32_t *)` or
  `*(float complex *)`, whether that's in a cast, a typedef or a marked pointer's declaration. A calling
  convention in a function pointer's type only keeps the cast.
- Choosing its path needs a size that isn't known, for a `sizeof` or a pointer's step. That goes for an
  undeclared name, a macro, a type from an included file and a type with an unknown word. A `sizeof` that's
  only copied into an index stays, as in `c->v[n / sizeof(wchar_t)]`.

A difference of two unknown types may be one of pointers, so it's kept whole, as in `c->v[s->end - s->start]`.

**If your source compiles, the rewritten one compiles and does the same,** within these limits:
- The source has to be compiled with the first file's records and typedefs, for the same target, and with
  `container_of` if a path uses it. If it defines one of them outside a function, that's taken to be the same.
  So is a built-in name such as `uint32_t`, except `bool`, if the source defines it as an unknown type.
- An access's own arithmetic is taken not to wrap, and a signed index not to overflow.
- A variable that the source doesn't declare is taken for a `long`, except by `sizeof`, and is no base.
  A function that it doesn't declare is taken to return an integer, unless it's one of C's own, such as `floor`.
- Macros aren't expanded, and included files aren't read. An access is left if it depends on one of the
  source's own macros that isn't a plain number or an integer type, or on which branch of an `#if`
  declares a name. It's also left if its type has an unknown word beside it, or its path needs an unknown
  size, wherever those are defined. But nothing is known of a macro that declares a variable, quotes its
  argument, is inside an attribute or adds to the type of an index or an unmarked base. Nor is anything else
  known of a macro from another file, or of an `#if` that splits a declaration, and trigraphs and digraphs
  aren't read. For those, pass the source through `cc -E -P -C` first.
- These faults are still open, and give no report. REVIEWS.md has an example of each.
  - The path may be wrong if the source redefines a number of the first file, takes the `_Alignof` of an
    `aligned` typedef, or has a subscript in a macro's argument that the macro binds differently.
  - A name isn't seen if it's declared after two adjacent strings, inside an `extern "C"` guard or a local
    record, or only as an old-style parameter. A base may be lost after a macro that has no semicolon.
  - The result may not compile if a designator or an `offsetof` has a marked pointer's name, a marked parameter
    is of an array's typedef, or a member has the name of a macro that has parameters.
  - A write may lose its cast though it's given a float, by `cabs` or `__builtin_va_arg`.
- An access that's on several lines becomes one, so `__LINE__` changes after it. `_Generic` can tell apart
  two integers of one width and sign, and so can a pointer that's given a field's address.
- Like the decompiler's own code, it needs `-fno-strict-aliasing`. An index may also go past its array
  where the address did, so don't let the optimizer assume that it doesn't.

200,000 accesses take about 2 seconds, and a million take 7 seconds and 2.5 GB. A chain of 10,000 pointers
works, but one of 30,000 is too deep, and exits with 101.

## How it chooses
An array is ruled out if a variable's stride doesn't fit it, or the offset is too far outside it.

The records that could enclose the base are tried too, from the inside out. A record keeps those around
it from being tried only if it has a reading, and the access starts inside it when every variable is 0.
That goes for what the base points to, where `s[i]` counts as a reading, and for each enclosing record
in turn. A field isn't listed again by way of a record further out, and an element of an array of bases
is only shown as `s[1]`, whether or not its record has a name. There are three limits:
- An access that starts inside `*s`, and has a reading there, isn't read as `after[i - 1]` in an
  enclosing record.
- On the way out through an array, only its first element is tried, so a base is found at `links[0]`
  and not at `links[1]`.
- For a pointer to a scalar, enclosing records are only tried if the offset is negative when every
  variable is 0.

The readings are ranked by these, where each only breaks a tie in the one before.
1. **Width:** a field of the right width, part of a larger one, an access that runs past its field,
   and then padding.
2. **Type:** an integer, float or pointer that matches the cast, and a scalar before a whole record.
3. **Nearby accesses** through the same base, which point to a union's member or an enclosing record.
   Closer ones count for more.
4. **Distance from the base:** `s->x` or `s[i].x`, then an enclosing record or `s[1].x`, then `s[-1].x`.
5. **Indexes:** `a[i]` before `a[2*i]`, and `b[i - 1]` before `a[i + 9]`.

A million simple accesses take about 3 seconds. An access that 2,000 records could explain takes about
5 ms. Every reading is worked out, so n levels of two-way unions can cost 2^n. A chain of 100,000
records that each hold the one before works, but one of a million is too deep, and exits with 101.

## What's proved, and what's tested
The proofs cover the search and the ranking. They start from the table of laid-out records, and from an
access that's been reduced to a constant plus multiples of variables. They end at a ranked list of paths,
whose indexes are exact integers, and they hold for every run that doesn't crash. Reading C and writing
paths as C are almost all only tested, so **it isn't proved that a rewritten source does the same.**

Proved:
- **The table.** A record's members lie inside it, a struct's don't overlap, and an array is as large
  as its elements.
- **The address.** Each path adds up to exactly the access's offset, for all values of its indexes.
- **The path.** It starts from what the base points to, from a record that holds that, or for `void *`
  from a named record. Each step is a member or an element of the one before, and an array's index
  that has no variables is in bounds.
- **The fit.** A reading of the right width starts at its field and has its size. A part starts and ends
  inside a scalar, and an overrun starts in one and ends past it. What's called padding starts inside its
  record, and in none of that record's members.
- **Nothing is missed** where the access starts. Each scalar or padding that it starts in, when its
  variables are 0, is a reading. An overrun may be left out if something else fits. With variables, the
  arrays on the way have to take up their strides, outermost first, and each stride has to be shorter than
  the array or the member that it's in. This is proved for:
  - `*p`, `p[n]` and `p[i]`, and for `void *`, each named record's `*p` and `p[i]`.
  - The other members of each named enclosing record, however far out, if the access starts outside
    the base and the named records in between. A base in an array is taken to be in its first element.
    For a pointer to a scalar, the access has to start before it.
- **The ranks.** The right width ranks above every other reading, and padding below, whatever the nearby
  accesses are. Two readings share a rank exactly when they have the same score. The scores and the order
  by type, nearby accesses, distance and indexes are only tested.
- **The ties.** What's printed for an access has only its own readings. It has all of those that tie for
  first place, and the others only with `--all`. That goes for an access that a rewrite can't choose for, too.
- **A rewrite's choice.** A reading is chosen exactly when it ranks first, ties with no other, and is a named
  field or element of the right width. Whether the access is then replaced, whether its cast goes, and that
  one that's left is reported, are only tested.
- **A rewrite's other bytes.** Given the ranges to replace, the output is the file with just those
  replaced. Finding the ranges is only tested.
- **Collecting an address's terms.** Adding, subtracting, and multiplying or shifting left by a constant
  keep its value, in exact integers. A signed sum, difference or product of two constants is exact or is
  refused. What C means by a cast, a `sizeof` or arithmetic on pointers is only tested.

Only tested:
- **Against GCC,** on random records and accesses for both targets: that members are where it puts
  them, the rest of reading an access, and writing a path as C. It confirms the address of every
  printed path for five sets of values, the size of every field of the right width, and which bytes are
  bit-fields or padding. The records come among functions, variables, comments, attributes, and pragmas
  and headers that set the packing. The accesses have casts, scaled pointers, shifts, negative hex,
  loads and compound indexes. GCC also says what constants of every integer type come to, and which
  pointers are of a cast's type. On x86-64, paths whose operands are signed and unsigned, of each width,
  are run beside their accesses, and GCC says which operands need `(long)`. This test is skipped where
  there's no GCC for x86.
- **Rewriting, against GCC** on x86-64: random functions do the same before and after, the rest of each
  line is kept, and an access that's left is reported. They have marks, chains of pointers, unions, `const`,
  `volatile`, inner scopes, and indexes that are unsigned, floats, pointers, loads or of unknown types.
- **Sizes and differences in an offset,** against GCC on x86-64: each `sizeof`, `_Alignof`, pointer's step and
  difference, of types that are known or aren't, in each place in an address. The address stays the same, or the
  access is left and reported.
- **Which writes lose their casts,** against GCC on x86-64: each operator, with several kinds of right side
  and uses of its value, on fields of 1 to 8 bytes that are at their limits. Each does the same under `-O2`
  and where overflow is trapped. Except for `_Bool`, one only keeps its cast if the field alone does
  something else.
- **Rewriting, against a list** of the same accesses, on generated records: that the same field is chosen,
  or the same entry is given.
- **Against a model** that tries every field of generated records, up to three out from the base: that
  there are no other readings and no repeats, and that whole records, whole arrays and indexes that
  start out of bounds, such as `b[i - 1]` and `counts[c - 97]`, are found. It also gives each reading's
  rank by type, distance and indexes, and what's printed for a tie. Its records have bit-fields,
  packing, anonymous members, unnamed records and flexible arrays, and its bases may be scalars or
  `void`.
- **Against a second model,** which compares readings in pairs: the scores for nearby accesses.
- **By examples:** which input is refused, the wording of the reasons, that a comment between any two tokens
  of the records is a space, that an unknown word anywhere in a type leaves its access, the rest of reading a
  source, rewriting for i386, and that odd input doesn't crash it. Overflow and lookups by id are checked as
  it runs, so a slip there stops it.
