// The types in a source, and how far each one can be believed.
import ./layout { Layout, TypeId }
import ./qualifiers { Qualifiers }
import ./scope { Qualified }

// A guess was read without all that says what it is, such as a macro beside it. So at any level, it
// may have another size or be volatile.
pub data SourceType {
  id: TypeId,
  qualifiers: Qualifiers = qualifiers.plain(),
  is_guess: Bool = false,
}

// A type of the first file is never a guess.
pub fn of(known: Qualified) -> SourceType {
  SourceType { id: known.id, qualifiers: known.qualifiers }
}

pub fn SourceType.known_size(self, layout: Layout) -> Int? {
  size = layout.types[@id].size
  if size == 0 or @is_guess { none } else { size }
}
