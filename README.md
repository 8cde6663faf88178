# fieldpath

Rewrites raw address arithmetic as named field and array accesses. Give it your C records and a list
of accesses, and it prints the best readings of each one, with reasons.

    stet build -o tmp/fieldpath
    tmp/fieldpath example/scene.h example/accesses.txt

prints

    2: *(int *)(s + 40*i + 12)
      1. s->shapes[i].id
         int, the right width; i counts struct shape (40 bytes)
    3: *(float *)(s + 40*i + 8*j + 28)
      1. s->shapes[i].corners[j][1]
         float, the right width; i counts struct shape (40 bytes); j counts float[2] (8 bytes)
    4: *(float *)(s + 40*i + 16)
      1. s->shapes[i].ball.radius
         float, the right width; i counts struct shape (40 bytes); fits with line 5
      (1 more, ranked lower by nearby accesses)
    5: *(short *)(s + 40*i + 20)
      1. s->shapes[i].ball.slices
         short, the right width; i counts struct shape (40 bytes)
      (1 more, ranked lower by width)
    6: *(float *)(s + 40*k + 16)
      2 readings are equally good
      1. s->shapes[k].ball.radius
         float, the right width; k counts struct shape (40 bytes)
      1. s->shapes[k].box.width
         float, the right width; k counts struct shape (40 bytes)
    7: s + 40*i + 9 : 1
      1. (char *)&s->shapes[i] + 1
         padding in struct shape, a hole of 3 bytes after kind; i counts struct shape (40 bytes)
    10: q - 2568 : 8
      1. container_of(q, struct scene, queue)->frame
         long, the right width; if q is 2,568 bytes into struct scene
      (1 more, ranked lower by distance from the base)

| Option | What it does |
|-|-|
| `-a`, `--all` | Shows the lower ranks too |
| `--near N` | Weighs N accesses on each side of one. It's 8 by default, and 0 turns that off |
| `--target i386` | Lays records out for 32-bit x86, in place of x86-64 |

It exits with 1 if an access has no reading, and with 2 if the input can't be read.

## What it reads
**The records** are C: structs, unions, enums, typedefs, arrays, flexible arrays, anonymous members,
bit-fields, the attributes `packed` and `aligned`, `#pragma pack` and `#define NAME NUMBER`. They're
laid out as GCC does on Linux. Functions and variables are skipped. `uint32_t`, `_DWORD`,
`undefined4` and the like are built in. Pass a header that has other macros through `cc -E -P` first.

**The accesses** come from the second file or standard input, one on each line.

| Line | Meaning |
|-|-|
| `struct scene *s;` | `s` is a base. For `void *s;`, every record is tried |
| `s + 40*i + 12 : 4` | An access that's 4 bytes wide. Any other name, such as `i`, is an index |
| `*(float *)(s + i * 0x28 + 0xc)` | An access with a type, which also chooses among a union's members |
| `*((_DWORD *)s + 3)` | The same. **Offsets are in bytes,** unless they're added to a cast like this one |
| `s + 12` | An address alone, which fits any field that starts there |

## How it chooses
An array is ruled out if a variable's stride doesn't fit it, or the offset is too far outside it.

The records that could enclose the base are tried too, from the inside out. A record keeps those around
it from being tried only if it has a reading, and the access starts inside it when every variable is 0.
That goes for what the base points to, where `s[i]` counts as a reading, and for each enclosing record
in turn. A field isn't listed again by way of a record further out, though an array of bases in an
unnamed record can be shown both as `s[1]` and by its name. There are three limits:
- An access that starts inside `*s`, and has a reading there, isn't read as `after[i - 1]` in an
  enclosing record.
- On the way out through an array, only its first element is tried, so a base is found at `links[0]`
  and not at `links[1]`.
- For a pointer to a scalar, enclosing records are only tried if the offset is negative when every
  variable is 0.

The readings are ranked by these, where each only breaks a tie in the one before.
1. **Width:** a field of the right width, part of a larger one, an access that runs past its field,
   and then padding.
2. **Type:** an integer, float or pointer that matches the cast, and a scalar before a whole record.
3. **Nearby accesses** through the same base, which point to a union's member or an enclosing record.
   Closer ones count for more.
4. **Distance from the base:** `s->x` or `s[i].x`, then an enclosing record or `s[1].x`, then `s[-1].x`.
5. **Indexes:** `a[i]` before `a[2*i]`, and `b[i - 1]` before `a[i + 9]`.

A million simple accesses take about 3 seconds. An access that 2,000 records could explain takes about
5 ms. Every reading is worked out, so n levels of two-way unions can cost 2^n.

## What's proved, and what's tested
Proved, for every table of records and every access:
- Each path that the search finds adds up to exactly the access's offset, for all values of its indexes.
- A reading that's marked as the right width starts at its field and has its size, and one that's
  marked as a part doesn't.
- Ranking puts the right width above every other reading, loses none, and gives two readings the same
  rank just if they score the same.

Only tested:
- Reading the input, laying records out, and writing a path as C. GCC confirms the address of every
  printed path, and the size of every field of the right width, on random records for both targets.
- That no reading is missed, and that padding is called padding. These are compared with a model that
  lists every field of a generated record.
- Which enclosing records are tried, and that they don't repeat a field. Generated records go up to
  three out from the base, with and without indexes.
- The scores for type, nearby accesses, distance and indexes, and the wording of the reasons.
- That no input crashes it.
