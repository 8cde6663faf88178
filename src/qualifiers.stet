// const and volatile. They change no layout and no rank, so they're kept beside a type's id.

pub data Level { is_const: Bool = false, is_volatile: Bool = false }

pub table level_of(word: Str) -> Level? {
  "const"                      => Level { is_const: true }
  "volatile" or "__volatile__" => Level { is_volatile: true }
  "restrict" or "__restrict" or "__extension__" => Level {}
  else                         => none
}

pub fn Level.plus(self, other: Level) -> Level {
  Level { is_const: @is_const or other.is_const, is_volatile: @is_volatile or other.is_volatile }
}

// The levels are those of an object, of what it points to, and so on. An array's are its elements',
// and a function's are its result's. The last level is never plain, so equal types compare as
// equal.
pub type Qualifiers { levels: List<Level> = [] }

pub fn plain() -> Qualifiers { Qualifiers {} }

pub fn Qualifiers.own(self) -> Level { @levels.first() else Level {} }

pub fn Qualifiers.plus(self, level: Level) -> Qualifiers {
  @of_pointee().of_pointer(@own().plus(level))
}

pub fn Qualifiers.of_pointee(self) -> Qualifiers {
  Qualifiers { levels: @levels[min(1, @levels.size)..] }
}

// Returns those of a pointer to such an object.
pub fn Qualifiers.of_pointer(self, own: Level = Level {}) -> Qualifiers {
  if @levels.is_empty() and own == Level {} { return self }
  Qualifiers { levels: [own] + copy @levels }
}
