# Notes

## Open questions
The spec is a brief, so these were decided here.
- It doesn't say how records and accesses are written. Both are C, as a decompiler prints it, and
  records are laid out as GCC does on x86. Microsoft's layout isn't offered.
- It doesn't say what makes an access "nearby". Here it's one of the 8 on each side that uses the same
  base. Control flow isn't known, so an index's name is taken to mean one value across them.
- It doesn't say which element of an array a base may point to. On the way back to an enclosing record,
  only the first is tried, so `links[0]` is found and `links[1]` isn't. Trying each would multiply the
  ties. Should a base's declaration be able to name its place?

## Rules that must always hold
1. Every path that I'm shown is at exactly the address that I wrote, whatever its indexes are.
2. A field of the right width always ranks above part of a larger one, whatever else favors the part.
3. If two readings are equally good, I see both, with the same rank.
4. An access that starts in padding is called padding, and one that starts in a field never is.
5. The field that I meant isn't missed, in a nested array, a union or an enclosing record.
6. Fields are where my compiler puts them. A declaration that can't be laid out is refused, not guessed at.

## Other rules
- A stride goes to the outermost array that it's large enough for, and its remainder goes inward. In
  `int m[10][10]`, `44*i` is `m[i][i]`, but `36*i + 36` is `m[0][9*i + 9]` and not `m[i][9 - i]`.
- A variable has to index an array. It can't step through the bytes of a scalar, or across members.
- An index has to be able to reach its array while its variables are from 0 to 3. One that can't, such
  as `counts[c - 97]`, is only offered if nothing in `*p` or `p[i]` fits, the width is right, and each
  variable steps by one element.
- `[]` and `[0]` are flexible arrays, and `[1]` isn't. A pointer to a record that ends in one isn't indexed.
- Only the innermost enclosing record that has a reading is shown. For a pointer to a scalar, enclosing
  records are only tried at a negative offset.
- An access that runs past its field is only shown if no reading is of the right width, or a part.
- A record that only wraps a field of the right width isn't another reading, unless the cast names it.
- A cast's sign is ignored, and `_DWORD`, `undefined4` and the like match any scalar of their width.
- A neighbor only counts if it has a reading of the right width. Declaring a base again cuts it off
  from the accesses before.
- Bit-fields have no address. Those that share bytes are named together, beside those bytes' address.
- Arithmetic that isn't linear, a narrowing cast or a load, such as `i & 7`, is an index of its own.
- Arithmetic is on exact integers, except that a literal such as `0xfffffffffffffff0` in an access is
  negative, at the target's pointer width.
- An enum that needs more than 32 bits or can't be worked out, and a typedef or an enum whose attributes
  change its layout, are refused only where their layout is needed.
- A type, an offset or a width above 2^48 bytes is refused, and so is syntax that nests over 256 deep.
- A mistake anywhere in the input stops the run before anything is printed.
