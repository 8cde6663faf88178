// The table of C types, with their sizes and the offsets of their members.

// No type is larger than the address space of x86-64, so sums of sizes can't overflow.
pub const max_size = 1 << 48

pub type Bytes = Int where 0 <= it <= max_size
pub type Alignment = Int where 1 <= it <= max_size
pub type TypeId = index of Layout.types
pub type MemberId = index of Layout.members

// What a scalar holds. A decompiler's placeholder, such as _DWORD, is `unknown`.
pub type Kind = integer | float | pointer | unknown

pub type Shape =
  | incomplete
  | scalar(Kind)
  | array(element: TypeId, count: Int?)  // A flexible array has no count.
  | record(Record)

// A struct's members are in order of their offsets.
pub data Record { is_union: Bool, members: List<MemberId> }

pub data Type {
  name: Text,
  shape: Shape,
  size: Bytes = 0,
  alignment: Alignment = 1,
  is_open: Bool = false,         // It ends in a flexible array, so it may be longer than its size.
  has_name: Bool = true,         // If not, `name` only describes it, and can't be used in C.
  held_in: List<MemberId> = [],  // The members that are of this type, or are arrays of it
}

// An anonymous struct or union has no name.
pub data Member { name: Text?, owner: TypeId, type_id: TypeId, offset: Bytes }

// A member as it's declared, before it has an offset.
pub data Field { name: Text?, type_id: TypeId, placement: Placement = Placement {} }

// What the attributes of a record or a field ask for.
pub data Placement { is_packed: Bool = false, alignment: Alignment = 1 }

pub data Definition {
  is_union: Bool,
  fields: List<Field>,
  placement: Placement = Placement {},
  pack: Alignment? = none,  // From #pragma pack
}

pub data TooLarge {}

pub type Layout {
  pub readonly types: List<Type> = [],
  pub readonly members: List<Member> = [],
  void: TypeId? = none,
  pointers: Map<TypeId, TypeId> = Map(),
  pointees: Map<TypeId, TypeId> = Map(),
  arrays: Map<(TypeId, Int?), TypeId> = Map(),
}

pub fn Layout.new() -> Layout { Layout {} }

fn Layout.add(edit self, take new: Type) -> TypeId {
  @types.push(new)
  TypeId.at(@types, @types.size - 1)
}

pub fn Layout.add_scalar(edit self, name: Str, kind: Kind, size: Alignment) -> TypeId {
  @add(Type { name, shape: :scalar(kind), size, alignment: size })
}

// Adds a type that has no layout yet, such as a struct that's only been mentioned.
pub fn Layout.add_incomplete(edit self, name: Str, has_name: Bool = true) -> TypeId {
  @add(Type { name, shape: :incomplete, has_name })
}

pub fn Layout.add_void(edit self) -> TypeId {
  id = @add_incomplete("void")
  @void = id
  id
}

pub fn Layout.is_void(self, id: TypeId) -> Bool { @void == id }

pub fn Layout.is_void_pointer(self, id: TypeId) -> Bool {
  @pointee(id) is some(pointee) and @is_void(pointee)
}

// A record that has no tag goes by the name of its first typedef.
pub fn Layout.name_if_unnamed(edit self, id: TypeId, name: Str) {
  if @types[id].has_name { return }
  @types[id].name = name
  @types[id].has_name = true
}

pub fn Layout.is_complete(self, id: TypeId) -> Bool { @types[id].shape is not :incomplete }

// Asking twice gives the same id, so that types can be compared by their ids.
pub fn Layout.pointer_to(edit self, pointee: TypeId) -> TypeId {
  if @pointers.get(pointee) is some(known) { return known }
  name = @types[pointee].name
  id = @add_scalar(if name.ends_with("*") { "{name}*" } else { "{name} *" }, :pointer, 8)
  @pointers[pointee] = id
  @pointees[id] = pointee
  id
}

// Returns what a type points to, or none if it isn't a pointer.
pub fn Layout.pointee(self, id: TypeId) -> TypeId? { @pointees.get(id) }

// Asking twice gives the same id here too.
pub fn Layout.array_of(edit self, element: TypeId, count: Int?) -> TypeId {
  require @is_complete(element), (count else 1) > 0

  if @arrays.get((element, count)) is some(known) { return known }
  inner = @types[element]
  size = checked_size(inner.size.checked_mul(count else 0) else fail TooLarge {})
  bound = if count is some(n) { "[{n}]" } else { "[]" }
  dimensions_at = inner.name.find_or_end('[')
  id = @add(Type {
    name: "{inner.name[..dimensions_at]}{bound}{inner.name[dimensions_at..]}",
    shape: :array(element, count),
    size,
    alignment: inner.alignment,
    is_open: count is none,
  })

  @arrays[(element, count)] = id
  id
}

// Completes a struct or a union, by giving each field the first offset that's aligned for it.
pub fn Layout.define_record(edit self, id: TypeId, definition: Definition) {
  is_union = definition.is_union
  var members = List<MemberId>(), end = 0, is_open = false
  var alignment = definition.placement.alignment
  for field in definition.fields {
    inner = @types[field.type_id]
    field_alignment = definition.alignment_of(field, inner.alignment)
    offset = if is_union { 0 } else { checked_size(end.round_up(field_alignment)) }
    end = max(end, offset + inner.size)
    alignment = max(alignment, field_alignment)
    is_open = inner.is_open or (is_union and is_open)
    @members.push(Member { name: field.name, owner: id, type_id: field.type_id, offset })
    member_id = MemberId.at(@members, @members.size - 1)
    members.push(member_id)
    @note_holder(field.type_id, member_id)
  }

  edit record = @types[id]
  record.size = checked_size(end.round_up(alignment))
  record.shape = :record(Record { is_union, members })
  record.alignment = alignment
  record.is_open = is_open
}

// `packed` overrides a type's alignment, `aligned` overrides that, and #pragma pack limits both.
fn Definition.alignment_of(self, field: Field, natural: Alignment) -> Alignment {
  is_packed = @placement.is_packed or field.placement.is_packed
  wanted = max(if is_packed { 1 } else { natural }, field.placement.alignment)
  min(wanted, @pack else wanted)
}

fn Layout.note_holder(edit self, held: TypeId, member_id: MemberId) {
  var id = held
  loop {
    @types[id].held_in.push(member_id)
    :array(element, _) = @types[id].shape else return
    id = element
  }
}

fn checked_size(size: Int) -> Bytes { Bytes.of(size) else fail TooLarge {} }
