// The places in a source where memory is reached by way of something that may be a base.
import ./linear { Linear }
import ./names { Pointee }
import ./source { Span }
import ./source_types { SourceType }
import ./stores { Store }
import ./value_types { ValueType }

// How an operand is written. A `unary` one, such as `a[i]` or `(int)x`, needs no parentheses.
pub type Form =
  | variable(Pointee?)
  | load(site: Size)
  | unary
  | compound
  | product(left: Size, right: Size)

// A piece of an address that isn't a linear sum. Each one that's written is another Operand.
pub data Operand {
  span: Span,
  form: Form,
  type_of: ValueType,
  cast: Span? = none,  // What turns it into an integer, if it's a pointer
}

// Why an access is left, whatever its readings are. The only other reason is that ranking.choice
// finds no one best field for it.
pub table Problem | text: Str {
  // The reader finds these in its address.
  call            | "its address has a call"
  side_effect     | "its address has a side effect"
  directive       | "it has a directive in it"
  preprocessor    | "its address has a name whose meaning depends on the preprocessor"

  // Its type is unknown, or is a guess. source_types.stet says what makes it so.
  no_width        | "the width of its type isn't known"
  unknown_word    | "its type has a word or a macro that isn't understood"

  // bases.stet finds these as it splits the address, though the reader can find the first too.
  unreadable      | "its address can't be read as one base plus an offset"
  too_far         | "its offset is larger than any record"

  // rewrite.stet finds these once a field has been chosen.
  volatile        | "it's volatile"
  hidden          | "its path needs a name that the source uses for something else"
}

// An access has a cast, such as "(int *)". A pointer that the source names, such as `c->peer`,
// isn't an access, but it can be a base.
pub type Spelling = access(cast: Text) | named(path: Span)

pub data Site {
  span: Span,
  spelling: Spelling,
  accessed: SourceType,
  address: Linear,      // Its variables are positions in Body.operands.
  origins: List<Size>,  // The operands that may be its base
  problem: Problem?,
  hidden: List<Text> = [],  // Words that a path can't use here
  may_be_written: Bool = false,
  store: Store? = none,         // What surely writes to it
  is_subtracted: Bool = false,  // C only subtracts pointers of the very same type.
  needs_cast: Bool = false,     // Its type has (), which isn't (void) where there are arguments.
}

// A function, or what's between two. A site comes after those that are inside it.
pub data Body { operands: List<Operand> = [], sites: List<Site> = [] }

// Says of each site whether its address is a part of a later one's, as in `*(int *)&p[1]`.
pub fn Body.parts_of_addresses(self) -> List<Bool> {
  var is_part = List.filled(@sites.size, false), latest = Map<Size, Size>()
  for at, site in @sites {
    for origin in site.origins {
      if latest.get(origin) is some(earlier) { is_part[earlier] = true }
      latest[origin] = at
    }
  }

  is_part
}
