// A reading is one thing that an access could mean: a path to a field, and how the access fits it.
import ./accesses { Access }
import ./layout { Layout, MemberId, TypeId }
import ./linear { Linear }
import ./meaning
import ./scope { Scope }

pub type Step = member(MemberId) | element(of: TypeId, index: Linear)

// From best to worst. An overrun starts in a field and ends beyond it.
pub table Fit {
  exact
  part
  overrun
  padding
}

// Bytes of a record that no member covers, and the member that they follow.
pub data Hole { start: Int, end: Int, after: MemberId? }

pub data Reading {
  // The members that lead from what the base points to out to an enclosing record, innermost first.
  // If there are any, the steps start from a pointer to that record.
  way_out: List<MemberId> = [],
  steps: List<Step> = [],  // The first one indexes the pointer, so p->x is p[0].x.
  target: TypeId,          // The type that the steps lead to
  rest: Int = 0,           // How many bytes into the target the access starts
  fit: Fit,
  hole: Hole? = none,    // For padding, the hole in the target that it starts in
  is_far: Bool = false,  // An index is only inside its array if its variables are far from 0.
}

// Counts the variables that step by something other than one element.
pub fn Reading.odd_steps(self) -> Int {
  @steps.sum(step => match step {
    :element(_, index) => index.terms.count(term => term.factor.abs() != 1)
    :member(_) => 0
  })
}

// Returns the type that the steps start in.
pub fn Reading.root(self) -> TypeId {
  [:element(id, _), ..] = @steps else panic("a reading starts by indexing the pointer")
  id
}

pub fn Reading.pointer_index(self) -> read Linear {
  [:element(_, index), ..] = @steps else panic("a reading starts by indexing the pointer")
  index
}

// Returns the pointer that the steps start from.
fn Reading.pointer_text(self, scope: Scope, access: Access) -> Text {
  base = access.base_text(scope)
  if scope.layout.is_void(access.base.pointee) {
    return "(({scope.layout.types[@root()].name} *){base})"
  }

  if @way_out.is_empty() { return base }
  var designator = "", inner = access.base.pointee
  for id in @way_out {
    member = scope.layout.members[id]
    var piece: Text = if member.name is some(name) { ".{name}" } else { "" }, held = member.type_id
    while held != inner and scope.layout.types[held].shape is :array(element, _) {
      piece.add("[0]")
      held = element
    }

    designator.insert(0, piece)
    inner = member.owner
  }

  "container_of({base}, {scope.layout.types[inner].name}, {designator.trim_prefix(".")})"
}

// Whether it's a named field or an element, of the right width.
pub fn Reading.is_field(self, layout: Layout) -> Bool {
  claim result == (@fit is :exact and meaning.ends_in_name(layout, @steps))

  @fit is :exact
    and not (@steps.last() is some(:member(last)) and layout.members[last].name is none)
}

// Writes a reading as C: the field itself if it fits exactly and has a name, or else an address.
pub fn Reading.text(self, scope: Scope, access: Access) -> Text {
  pointer = @pointer_text(scope, access)
  first = @pointer_index()

  // An anonymous member has no name to write. If nothing in it is named, its offset is added.
  var tail = "", rest = @rest, unnamed_offset = 0
  for step in @steps[1..] {
    match step {
      :element(_, index) => tail.add("[{access.index_text(scope, index)}]")
      :member(id) => if scope.layout.members[id].name is some(name) {
        tail.add(".{name}")
        unnamed_offset = 0
      } else {
        unnamed_offset += scope.layout.members[id].offset
      }
    }
  }

  rest += unnamed_offset
  field = if first.fixed() != 0 {
    "{pointer}[{access.index_text(scope, first)}]{tail}"
  } else if tail.strip_prefix(".") is some(members) {
    "{pointer}->{members}"
  } else if tail.is_empty() {
    "*{pointer}"
  } else {
    "(*{pointer}){tail}"
  }

  if @is_field(scope.layout) { return field }
  start: Text = if field.strip_prefix("*") is some(plain) { plain } else { "&{field}" }
  if rest == 0 { "(char *){start}" } else { "(char *){start} + {rest}" }
}
