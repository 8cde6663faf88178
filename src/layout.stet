// The table of C types, with their sizes and the offsets of their members.

// No type is larger than the address space of x86-64, so sums of sizes can't overflow.
pub const max_size = 1 << 48

pub type Bytes = Int where 0 <= it <= max_size
pub type Alignment = Int where 1 <= it <= max_size
pub type TypeId = index of Layout.types
pub type MemberId = index of Layout.members

pub table Target | pointer_size: Alignment | max_alignment: Alignment {
  x86_64         | 8                       | 16
  i386           | 4                       | 4
}

// What a scalar holds. A decompiler's placeholder, such as _DWORD, is `unknown`.
pub type Kind = integer | float | pointer | unknown

pub type Shape =
  | incomplete
  | scalar(Kind)
  | array(element: TypeId, count: Int?)  // A flexible array has no count.
  | record(Record)

// A struct's members are in order of their offsets.
pub data Record { is_union: Bool, members: List<MemberId> }

pub data Type {
  name: Text,
  shape: Shape,
  size: Bytes = 0,
  alignment: Alignment = 1,
  is_open: Bool = false,         // It ends in a flexible array, so it may be longer than its size.
  has_name: Bool = true,         // If not, `name` only describes it, and can't be used in C.
  held_in: List<MemberId> = [],  // The members that are of this type, or are arrays of it
}

// An anonymous struct or union has no name, and nor does a run of bit-fields.
pub data Member { name: Text?, owner: TypeId, type_id: TypeId, offset: Bytes }

// A member as it's declared, before it has an offset.
pub data Field {
  name: Text?,
  type_id: TypeId,
  placement: Placement = Placement {},
  bits: Size? = none,
}

// What the attributes of a record or a field ask for.
pub data Placement { is_packed: Bool = false, alignment: Alignment = 1 }

pub data Definition {
  is_union: Bool,
  fields: List<Field>,
  placement: Placement = Placement {},
  pack: Alignment? = none,  // From #pragma pack
}

// Bit-fields that share bytes, and the bytes that they're in.
data BitRun { start: Int, end: Int = 0, names: List<Text> = [] }

pub data TooLarge {}

pub type Layout {
  pub readonly target: Target = :x86_64,
  pub readonly types: List<Type> = [],
  pub readonly members: List<Member> = [],
  void: TypeId? = none,
  pointers: Map<TypeId, TypeId> = Map(),
  pointees: Map<TypeId, TypeId> = Map(),
  arrays: Map<(TypeId, Int?), TypeId> = Map(),
}

pub fn Layout.new(target: Target) -> Layout { Layout { target } }

fn Layout.add(edit self, take new: Type) -> TypeId {
  @types.push(new)
  TypeId.at(@types, @types.size - 1)
}

pub fn Layout.add_scalar(edit self, name: Str, kind: Kind, size: Alignment) -> TypeId {
  @add(Type { name, shape: :scalar(kind), size, alignment: min(size, @target.max_alignment) })
}

// Adds a type that has no layout yet, such as a struct that's only been mentioned.
pub fn Layout.add_incomplete(edit self, name: Str, has_name: Bool = true) -> TypeId {
  @add(Type { name, shape: :incomplete, has_name })
}

pub fn Layout.add_void(edit self) -> TypeId {
  id = @add_incomplete("void")
  @void = id
  id
}

pub fn Layout.is_void(self, id: TypeId) -> Bool { @void == id }

pub fn Layout.is_void_pointer(self, id: TypeId) -> Bool {
  @pointee(id) is some(pointee) and @is_void(pointee)
}

// A record that has no tag goes by the name of its first typedef.
pub fn Layout.name_if_unnamed(edit self, id: TypeId, name: Str) {
  if @types[id].has_name { return }
  @types[id].name = name
  @types[id].has_name = true
}

pub fn Layout.is_complete(self, id: TypeId) -> Bool { @types[id].shape is not :incomplete }

// Asking twice gives the same id, so that types can be compared by their ids.
pub fn Layout.pointer_to(edit self, pointee: TypeId) -> TypeId {
  if @pointers.get(pointee) is some(known) { return known }
  name = @types[pointee].name
  id = @add_scalar(
    if name.ends_with("*") { "{name}*" } else { "{name} *" },
    :pointer,
    @target.pointer_size,
  )
  @pointers[pointee] = id
  @pointees[id] = pointee
  id
}

// Returns what a type points to, or none if it isn't a pointer.
pub fn Layout.pointee(self, id: TypeId) -> TypeId? { @pointees.get(id) }

// Asking twice gives the same id here too.
pub fn Layout.array_of(edit self, element: TypeId, count: Int?) -> TypeId {
  require @is_complete(element), (count else 1) > 0

  if @arrays.get((element, count)) is some(known) { return known }
  inner = @types[element]
  size = checked_size(inner.size.checked_mul(count else 0) else fail TooLarge {})
  bound = if count is some(n) { "[{n}]" } else { "[]" }
  dimensions_at = inner.name.find_or_end('[')
  id = @add(Type {
    name: "{inner.name[..dimensions_at]}{bound}{inner.name[dimensions_at..]}",
    shape: :array(element, count),
    size,
    alignment: inner.alignment,
    is_open: count is none and inner.size > 0,
  })

  @arrays[(element, count)] = id
  id
}

// Completes a struct or a union, by giving each field the first place that suits it.
pub fn Layout.define_record(edit self, id: TypeId, definition: Definition) {
  var members = List<MemberId>(), end_bit = 0, is_open = false
  var alignment = definition.placement.alignment, run: BitRun? = none
  for field in definition.fields {
    size = @types[field.type_id].size
    natural = @types[field.type_id].alignment
    free_bit = if definition.is_union { 0 } else { end_bit }
    start_bit = definition.start_bit(field, size, natural, free_bit)
    end_bit = max(end_bit, start_bit + (field.bits else (8 * size)))
    _ = checked_size(end_bit.ceil_div(8))

    // A bit-field with no name is only padding.
    if field.bits is not none and field.name is none { continue }
    alignment = max(alignment, definition.alignment_of(field, natural))
    is_open = @types[field.type_id].is_open or (definition.is_union and is_open)
    if run is some(ended) and (definition.is_union or start_bit / 8 >= ended.end) {
      members.push(@add_bit_run(id, ended))
      run = none
    }

    if field.bits is some(bits) and field.name is some(name) {
      var longer = run.take() else BitRun { start: start_bit / 8 }
      longer.names.push(name)
      longer.end = (start_bit + bits).ceil_div(8)
      run = longer
    } else {
      offset = start_bit / 8
      members.push(@add_member(Member {
        name: field.name,
        owner: id,
        type_id: field.type_id,
        offset,
      }))
    }
  }

  if run is some(ended) { members.push(@add_bit_run(id, ended)) }
  edit record = @types[id]
  record.size = checked_size(end_bit.ceil_div(8).round_up(alignment))
  record.shape = :record(Record { is_union: definition.is_union, members })
  record.alignment = alignment
  record.is_open = is_open
}

// Returns where a field goes, if its type has this size and alignment.
fn Definition.start_bit(self, field: Field, size: Bytes, natural: Alignment, free_bit: Int) -> Int {
  bits = field.bits else return free_bit.round_up(8 * @alignment_of(field, natural))
  unit = 8 * natural
  is_tight = @placement.is_packed or field.placement.is_packed or @pack is not none
  straddles = free_bit % unit + bits > 8 * size
  if bits == 0 or (straddles and not is_tight) { free_bit.round_up(unit) } else { free_bit }
}

// `packed` overrides a type's alignment, `aligned` overrides that, and #pragma pack limits both.
fn Definition.alignment_of(self, field: Field, natural: Alignment) -> Alignment {
  if field.bits is not none and @pack is some(limit) { return min(natural, limit) }
  is_packed = @placement.is_packed or field.placement.is_packed
  wanted = max(if is_packed { 1 } else { natural }, field.placement.alignment)
  min(wanted, @pack else wanted)
}

// Bit-fields have no addresses, so those that share bytes become one member with no name.
fn Layout.add_bit_run(edit self, owner: TypeId, run: BitRun) -> MemberId {
  noun = if run.names.size == 1 { "bit-field" } else { "bit-fields" }
  type_id = @add_scalar("{noun} {run.names.join("/")}", :integer, run.end - run.start)
  @add_member(Member { name: none, owner, type_id, offset: run.start })
}

fn Layout.add_member(edit self, take member: Member) -> MemberId {
  var held = member.type_id
  @members.push(member)
  member_id = MemberId.at(@members, @members.size - 1)
  loop {
    @types[held].held_in.push(member_id)
    :array(element, _) = @types[held].shape else return member_id
    held = element
  }
}

fn checked_size(size: Int) -> Bytes { Bytes.of(size) else fail TooLarge {} }
