# Notes

## Open questions
The spec is a brief, so these were decided here.
- It doesn't say how records and accesses are written. Both are C, as a decompiler prints it, and
  records are laid out as GCC does on x86-64.
- It doesn't say what makes an access "nearby". Here it's a close line that uses the same base.

## Rules that must always hold
1. Every path that I'm shown is at exactly the address that I wrote, whatever its indexes are.
2. A field of the right width always ranks above part of a larger one, whatever else favors the part.
3. If two readings are equally good, I see both, with the same rank.
4. An access that starts in padding is called padding, and one that starts in a field never is.
5. The field that I meant isn't missed, in a nested array, a union or an enclosing record.
6. Fields are where my compiler puts them. A declaration that can't be laid out is refused, not guessed at.
