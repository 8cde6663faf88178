# Notes

## Rules that must always hold
1. Every path that I'm shown is at exactly the address that I wrote, whatever its indexes are. Within
   README.md's limits, that holds when I paste it into C, whatever the types and values of its variables.
2. A field of the right width always ranks above part of a larger one, whatever else favors the part,
   and whichever record each is in.
3. If two readings are equally good, I see both, with the same rank, and a rewrite never picks between them.
4. An access that starts in padding is called padding, and one that starts in a field never is.
5. The field that I meant isn't missed, in a nested array, a union or an enclosing record. Within
   README.md's limits, that holds with or without indexes, however many records out it is. No reading is
   shown twice, and dropping a repeat never hides a field.
6. Fields are where my compiler puts them, whether a pragma or a Windows packing header sets the packing.
   A declaration that can't be laid out is refused, not guessed at. A closed comment never changes a layout
   or gets my records refused.
7. Within README.md's limits, if my source compiles, the rewritten source compiles and does exactly the same.
   A rewrite never guesses at a size, or at an unknown word in an access's type, and it never leaves an access
   without telling me.
8. Nothing outside a replaced access changes, by a single byte.

## Other rules

### Records
- `[]` and `[0]` are flexible arrays. An array of empty records has no bytes, so it's never flexible.
- A record counts even as the type of a `static` or `extern` variable. `struct s { … } x;` is refused, since
  `x` could be a macro such as `PACKED`.
- A directive applies even inside a function. One among a record's members is refused. Among a typedef's
  parameters, one that sets the packing is followed, unless it's in an `#if`. Then it's refused, as it is among
  a member's. Other directives among either are skipped.
- A backslash joins two lines. In an `#include`, both `/` and `\` end a folder's name.
- An enum that needs more than 32 bits or can't be worked out, and a typedef or an enum whose attributes
  change its layout, are refused only where their layout is needed. Other C that can't be read, such as
  `~` or `?:` in a count, or an attribute inside a declarator, stops the run even if nothing uses it.

### Addresses and indexes
- A mistake anywhere in the records or a list stops the run before anything is printed. So does a type, an
  offset or a width above 2^48 bytes, and syntax there that nests over 256 deep.
- Arithmetic on constants alone follows C's types, so unsigned ones wrap. Signed overflow is refused,
  except that `1 << 31` is negative, as in GCC, and that in an access an int that overflows becomes 64 bits.
- Arithmetic on variables is on exact integers. A constant there is signed and as wide as a pointer,
  so `0xfffffffffffffff0` is -16.
- Each of these is an index of its own: a load, a variable's narrowing cast, a float's cast to an integer, and
  arithmetic that isn't linear, such as `i & 7`. In a source, so are a `sizeof` whose size isn't known, and
  unsigned `-k` and `k + 0xffffffff`, which are meant to wrap.
- Of several pointers in an address, the base is the one that's added just once, or else the one of those that
  isn't cast to an integer.
- An index is printed as it was written, but with `(char *)` before a base that C would scale, as in
  `a[*(int *)((char *)p + 4)]`. A load from such a sum needs a cast.
- `_DWORD`, `undefined4` and an enum with no negative value are unsigned. A typedef's `packed` or `aligned`
  doesn't hide its type. An operand whose type isn't known, such as an enum that has `?:`, gets `(long)` as an
  unsigned one does. In a source, it keeps any cast to an integer instead.
- A reason spells an index as its path does. The strides that no reading fits aren't an index, so they
  get no `(long)`.
- If a list has `byte`, `uint` or the like as an undeclared index, it's a type nowhere in that list. Otherwise
  `(byte)-1` and `(byte)*q`, for a declared pointer `q`, are casts, and `(byte) - 1` has an index.

### Readings and ranks
- A variable has to index an array. It can't step through the bytes of a scalar, or across members. Its stride
  goes to the outermost array that it's large enough for, and the remainder goes inward. In `int m[10][10]`,
  `44*i` is `m[i][i]`, but `36*i + 36` is `m[0][9*i + 9]` and not `m[i][9 - i]`.
- An index has to be able to reach its array while its variables are from 0 to 3. One that can't, such
  as `counts[c - 97]`, is only offered if nothing in `*p` or `p[i]` fits, the width is right, and each
  variable steps by one element. The innermost index that has a variable takes all of the excess.
- A flexible array is inside its record, however far it goes, so a pointer to that record isn't indexed.
- For keeping outer records from being tried, any reading counts, even a part, padding or one that a
  record further in has listed.
- An array of bases is shown by its name where no `p[n]` says the same: for a whole row of a 2-D one, and
  for the later elements if the base ends in a flexible array.
- An access that runs past its field is only shown if no reading is of the right width, or a part.
- Padding belongs to one record. If a union's other member has a field there, both are readings.
- Bit-fields have no address. Those that share bytes are named together, beside those bytes' address.
- A record that only wraps a field of the right width isn't another reading, unless the cast names it.
- In ranking by type, a cast's sign is ignored, and `_DWORD`, `undefined4` and the like match any scalar of their
  width. Two pointers match if they're of one type, or either is `void *`. `()` is taken for `(void)`, and a
  function whose parameters can't be read only matches by its typedef.
- A neighbor only counts if it has a reading of the right width. Declaring a base again cuts it off
  from the accesses before. Control flow isn't known, so an index's name means one value across them,
  even if it's declared again. In a source, statements that are between two functions are each other's neighbors.

### Reading a source
- A mark is a `/* */` comment that starts with `points to`, right after a declared name or IDA's `@<rdi>`.
  Anywhere else it's only a comment. One on a typedef, a function or a variable of unknown type is refused.
  A path names the record as a list would, even if the mark gives a typedef of it.
- A record that's defined in a block hides the one of that name.
- An address can have a list's operators, members, subscripts, `&` and characters. One with `?:`, `~`, a
  comparison or a comma can't be read, and nor can `(f)(x)` or `(f)*x` if `f` isn't declared. Reading a
  `volatile` variable is a side effect.
- A difference of unknown types is only split if neither side could be a pointer, as in `4*u - 4*v`. A
  difference of a known pointer and an unknown type is only an index if it's cast to an integer.
- `*(_DWORD *)&c->rate`, whose field is named and of the right width, isn't an access.
- In `*(int *)&p[1]`, the inner access says nothing to its neighbors, and isn't reported if the outer one
  is replaced.
- An access through a cast to an unknown type is left and reported, unless it loads a pointer. So is one that
  has a directive in it, or whose path needs a name that a macro or a declaration hides.
- An unknown word in a type counts even behind a pointer or after the name. So does a macro with arguments, and
  one that redefines a type's word, unless each of its definitions is that same type. `__restrict__` doesn't count.
- Only a type's or an object's size is known, and not that of an expression such as `k + 1`. A `sizeof` of
  unknown size may be a whole index, so `4 * sizeof(wchar_t)` gives `v[sizeof(wchar_t)]`.
- After the one branch of an `#if` that declares a name, its size isn't known if it's another type in the first
  file or built in. Nor is it if the source has an `#include`, unless the `#if` is a header's guard. One that
  two branches declare alike is known.

### Casts in a rewrite
- An access to a `const` field, or through a pointer to `const`, keeps its cast where it could be written
  to. One to a `volatile` field always does. Pointers to differently qualified types are different types.
- The cast also stays where C would refuse the field alone: for a `long long *` that's subtracted and a
  field that's a `long`, or a function that has `()` and is given arguments.
- A calling convention is any word before the star of `(WINAPI *)(int)`, or `__fastcall`, `__cdecl` or the like
  anywhere in a function pointer's type, even in an attribute. An unknown word in a parameter keeps the cast, as a
  convention does.
- The sign of a write's value doesn't matter if it's dropped, tested for zero, or cast or assigned to an
  integer that's no wider. Nor does it for `==` and `!=`, in the field's own width or with a constant from
  0 to 127. Any other use keeps the cast, even a `return` or an argument. So does a write that's right beside
  a macro, or has a directive in it, since that could be a use.
- What's written may be a float if it's from a macro of the source that isn't made of integers alone.
- A source isn't taken to be built with `-fwrapv`. But `<<=` on a signed field, and arithmetic that's done in a
  type wider than the field, are taken not to overflow, since GCC only works out their low bits.
- Parentheses around an access that's written to make no difference, and they're kept. A replacement gets a space
  or parentheses where it would otherwise join what's beside it.
- A type that has no short spelling, such as that of a marked pointer to an array, is kept by `__typeof__`.
