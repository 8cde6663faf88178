// How a variable of an access is written as C.

// A compound one is an expression that isn't linear, such as `i & 7`.
pub data Variable { text: Text, is_compound: Bool = false, conversion: Conversion? = none }

// What an index has to add to a variable, for C to give it the value that it had in the access.
pub type Conversion =
  | widened                 // (long), unless it's the whole index
  | to_integer(cast: Text)  // The cast that the access gave a pointer
  | in_factors(text: Text)  // A product's text, with each factor converted

// The variables that one access writes in its own way, by their ids.
pub type Variables = Map<Size, Variable>

pub fn Variable.converted(self, take conversion: Conversion?) -> Variable {
  Variable { text: @text, is_compound: @is_compound, conversion }
}

// The variable as a whole index.
pub fn Variable.alone(self) -> Text {
  match @conversion {
    none | some(:widened) => @text
    some(:to_integer(cast)) => @after(cast)
    some(:in_factors(text)) => text
  }
}

// The variable as it has to be written beside an operator.
pub fn Variable.operand(self) -> Text {
  match @conversion {
    none => @after("")
    some(:widened) => @after("(long)")
    some(:to_integer(cast)) => @after(cast)
    some(:in_factors(text)) => "({text})"
  }
}

pub fn Variable.after(self, cast: Str) -> Text {
  if @is_compound { "{cast}({@text})" } else { "{cast}{@text}" }
}

pub fn product_text(left: Variable, right: Variable) -> Text {
  "{left.operand()} * {right.operand()}"
}
