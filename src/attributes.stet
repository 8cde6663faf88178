// Reads GCC's attributes, for the ones that change a layout.
import scan { Scanner }
import ./directives
import ./expressions
import ./layout { Alignment, Placement }
import ./scope { Scope }
import ./tokens

// `unsupported` names an attribute that changes a layout in a way that isn't worked out here.
pub data Attributes {
  placement: Placement = Placement {},
  last_alignment: Alignment? = none,
  unsupported: Text? = none,
}

// Adds any attributes that come next to those in `found`.
pub fn read(edit scope: Scope, edit input: Scanner, edit found: Attributes) {
  while tokens.eat_keyword(edit input, "__attribute__") {
    input.expect_token("(")
    input.expect_token("(")
    while tokens.eat_name(edit input) is some(word) {
      match word.trim_chars("_") {
        "packed" => found.placement.is_packed = true
        "aligned" => {
          alignment = read_alignment(edit scope, edit input)
          found.placement.alignment = max(found.placement.alignment, alignment)
          found.last_alignment = alignment
        }
        else => {
          if word.trim_chars("_") is "mode" | "vector_size" | "ms_struct" | "copy" {
            found.unsupported = word
          }

          if input.eat_token("(") { directives.skip_past(edit scope, edit input, '(', ')') }
        }
      }

      if not input.eat_token(",") { break }
    }

    input.expect_token(")")
    input.expect_token(")")
  }
}

pub fn Attributes.for_member(self, input: Scanner) -> Placement {
  if @unsupported is some(name) { fail input.error("the attribute {name} isn't supported") }
  @placement
}

// GCC gives a member the largest alignment that it asks for, but a record the last.
pub fn Attributes.for_record(self, input: Scanner) -> Placement {
  Placement { ..@for_member(input), alignment: @last_alignment else 1 }
}

// With no number, `aligned` means the largest alignment that any scalar has.
fn read_alignment(edit scope: Scope, edit input: Scanner) -> Alignment {
  if not input.eat_token("(") { return 16 }
  at = tokens.next_offset(edit input)
  number = expressions.read_constant(edit scope, edit input)
  alignment = Alignment.of(number) else fail input.error_at(at, "{number} can't be an alignment")
  if not number.is_power_of_two() { fail input.error_at(at, "{number} isn't a power of two") }
  input.expect_token(")")
  alignment
}
