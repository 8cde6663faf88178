// The types in a source, and how far each one can be believed. A type is one of these:
// - Known, so that an access can be replaced.
// - A guess. It still leads to an access, but that's left, and its size isn't used.
// - Unknown, which is Reader.unknown. It has no width, so an access of that type is left too.
//
// A declaration falls short by its Doubts. A name does if it isn't declared or is a macro
// (Reader.read_name and Reader.member), or if it's declared in an #if (Names.meaning).
import ./c_words
import ./layout { Layout, TypeId }
import ./qualifiers { Qualifiers }
import ./scope { Qualified }

// A guess was read without all that says what it is, such as a macro beside it. So at any level, it
// may have another size or be volatile.
pub data SourceType {
  id: TypeId,
  qualifiers: Qualifiers = qualifiers.plain(),
  is_guess: Bool = false,
}

// A type of the first file is never a guess.
pub fn of(known: Qualified) -> SourceType {
  SourceType { id: known.id, qualifiers: known.qualifiers }
}

pub fn SourceType.known_size(self, layout: Layout) -> Int? {
  size = layout.types[@id].size
  if size == 0 or @is_guess { none } else { size }
}

// Something in a declaration that isn't understood. A function's type that's set apart is the same
// as no other, so a call keeps its cast.
pub table Doubt | makes_guess: Bool | sets_function_apart: Bool {
  // A word or a macro beside the type, such as __IO, complex or ALIGNED(4)
  word          | true              | true

  // A word such as __fastcall. It only makes a guess where there's no function for it to be about.
  convention    | true              | true

  // Any word where `(WINAPI *f)(int)` has one, since only a calling convention can come there
  before_star   | false             | true

  // __restrict__, which changes no size
  restrict      | false             | true

  // As in `ALIGNED(4) typedef int T;`, a macro may have been read as a statement of its own.
  earlier_macro | true              | false

  // A function's parameter whose own type is a guess
  parameter     | false             | true

  // A word that may be part of an arithmetic type, as in `unsigned INT64`. That type is unknown.
  width         | false             | false

  // An attribute such as vector_size, or _Atomic or _Complex. Whatever the type was, it's unknown.
  retyping      | false             | false
}

pub fn doubt_about(word: Str) -> Doubt {
  if c_words.is_convention(word) {
    :convention
  } else if word == "__restrict__" {
    :restrict
  } else {
    :word
  }
}

// A word that starts with __ is taken for a compiler's own, which only does if it's like __int64.
pub fn may_change_width(word: Str) -> Bool {
  not word.starts_with("__") or word.starts_with("__int")
}

pub fn make_guess(doubts: [Doubt], has_function: Bool) -> Bool {
  doubts.any(doubt => doubt.makes_guess and not (has_function and doubt is :convention))
}
