// Numbers a source's variables, so that the same value has the same id wherever it's written. An
// index has its variables in the order of their ids.
import ./accesses { Introduction }
import ./layout { TypeId }
import ./linear { Linear }
import ./scope { Scope }
import ./source { Span }

// A variable that isn't told apart by its text. A path is a loaded pointer that's used as a base.
// A lone load or path is the same as no other, so it goes by its place in the source.
pub type Derived =
  | product(left_id: Size, right_id: Size)
  | load(of: TypeId, address: Linear)
  | lone_load(Span)
  | path(base_id: Size, introduced: Introduction, offset: Linear)
  | lone_path(position: Size)

pub type VariableIds { by_text: Map<Text, Size> = Map(), derived: Map<Derived, Size> = Map() }

// Any that the first file has written come first, as they do in a list.
pub fn VariableIds.new(scope: Scope) -> VariableIds { VariableIds { by_text: scope.variable_ids } }

pub fn VariableIds.of_text(edit self, text: Str) -> Size {
  next = @count()
  @by_text.get_or_insert(text, next)
}

pub fn VariableIds.of_derived(edit self, take key: Derived) -> Size {
  next = @count()
  @derived.get_or_insert(key, next)
}

fn VariableIds.count(self) -> Size { @by_text.size + @derived.size }
