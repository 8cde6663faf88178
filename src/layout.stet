// The table of C types, with their sizes and the offsets of their members.
part layout_rules

import ./qualifiers { Qualifiers }

// No type is larger than the address space of x86-64, so sums of sizes can't overflow.
pub const max_size = 1 << 48

pub type Bytes = Int where 0 <= it <= max_size
pub type Alignment = Int where 1 <= it <= max_size
pub type TypeId = index of Layout.types
pub type MemberId = index of Layout.members

pub table Target | pointer_size: Alignment | max_alignment: Alignment {
  x86_64         | 8                       | 16
  i386           | 4                       | 4
}

// What a scalar holds. A decompiler's placeholder, such as _DWORD, is `unknown`.
pub type Kind = integer | float | pointer | unknown

pub type Shape =
  | incomplete
  | scalar(Kind)
  | array(element: TypeId, count: Int?)  // A flexible array has no count.
  | record(Record)

// A struct's members are in order of their offsets.
pub data Record { is_union: Bool, members: List<MemberId> }

pub data Type {
  name: Text,
  shape: Shape,
  size: Bytes = 0,
  alignment: Alignment = 1,
  is_open: Bool = false,         // It ends in a flexible array, so it may be longer than its size.
  has_name: Bool = true,         // If not, `name` only describes it, and can't be used in C.
  held_in: List<MemberId> = [],  // The members that are of this type, or are arrays of it
}

// An enum is an integer, and so are _Bool and a decompiler's placeholders.
pub fn Type.is_integer(self) -> Bool { @shape is :scalar(:integer | :unknown) }

pub fn Type.is_bool(self) -> Bool { @name == "_Bool" }

// An anonymous struct or union has no name, and nor does a run of bit-fields.
pub data Member {
  name: Text?,
  owner: TypeId,
  type_id: TypeId,
  offset: Bytes,
  qualifiers: Qualifiers = qualifiers.plain(),
}

// A member as it's declared, before it has an offset.
pub data Field {
  name: Text?,
  type_id: TypeId,
  placement: Placement = Placement {},
  bits: Size? = none,
  qualifiers: Qualifiers = qualifiers.plain(),
}

// What the attributes of a record or a field ask for.
pub data Placement { is_packed: Bool = false, alignment: Alignment = 1 }

pub data Definition {
  is_union: Bool,
  fields: List<Field>,
  placement: Placement = Placement {},
  pack: Alignment? = none,  // From #pragma pack
}

// Bit-fields that share bytes, and the bytes that they're in.
data BitRun { start: Int, end: Int = 0, names: List<Text> = [] }

// A record's members, before they're added to the table.
data Placed { members: List<Member>, size: Bytes, alignment: Alignment, is_open: Bool }

pub data TooLarge {}

pub type Layout {
  pub readonly target: Target = :x86_64,
  pub readonly types: List<Type> = [],
  pub readonly members: List<Member> = [],
  void: TypeId? = none,
  pointers: Map<TypeId, TypeId> = Map(),
  pointees: Map<TypeId, TypeId> = Map(),
  arrays: Map<(TypeId, Int?), TypeId> = Map(),
}
  // An array is as large as its elements. A record's members are inside it, and a struct's don't
  // overlap.
  claim every t in 0..@types.size { is_laid_out(@types, @members, t) }

  // Each member has a layout, and is one of its owner's.
  claim every m, member in @members {
    is_defined(@types, member.type_id) and is_listed_by(@types, member.owner, m)
  }

  // Each type lists just the members that hold it.
  claim lists_holders(@types, @members, @members.size)

pub fn Layout.new(target: Target) -> Layout { Layout { target } }

fn Layout.add(edit self, take new: Type) -> TypeId {
  proved require is_laid_out(@types + [new], @members, @types.size) and new.held_in.is_empty()

  @types.push(new)
  TypeId.at(@types, @types.size - 1)
}

pub fn Layout.add_scalar(edit self, name: Str, kind: Kind, size: Alignment) -> TypeId {
  @add(Type { name, shape: :scalar(kind), size, alignment: min(size, @target.max_alignment) })
}

// Adds a type that has no layout yet, such as a struct that's only been mentioned.
pub fn Layout.add_incomplete(edit self, name: Str, has_name: Bool = true) -> TypeId {
  @add(Type { name, shape: :incomplete, has_name })
}

pub fn Layout.add_void(edit self) -> TypeId {
  id = @add_incomplete("void")
  @void = id
  id
}

pub fn Layout.is_void(self, id: TypeId) -> Bool { @void == id }

pub fn Layout.is_void_pointer(self, id: TypeId) -> Bool {
  @pointee(id) is some(pointee) and @is_void(pointee)
}

// A record that has no tag goes by the name of its first typedef.
pub fn Layout.name_if_unnamed(edit self, id: TypeId, name: Str) {
  if @types[id].has_name { return }
  @types[id].name = name
  @types[id].has_name = true
}

pub fn Layout.is_complete(self, id: TypeId) -> Bool { @types[id].shape is not :incomplete }

// Asking twice gives the same id, so that types can be compared by their ids.
pub fn Layout.pointer_to(edit self, pointee: TypeId) -> TypeId {
  if @pointers.get(pointee) is some(known) { return known }
  name = @types[pointee].name
  id = @add_scalar(
    if name.ends_with("*") { "{name}*" } else { "{name} *" },
    :pointer,
    @target.pointer_size,
  )
  @pointers[pointee] = id
  @pointees[id] = pointee
  id
}

// Returns what a type points to, or none if it isn't a pointer.
pub fn Layout.pointee(self, id: TypeId) -> TypeId? { @pointees.get(id) }

// Asking twice gives the same id here too.
pub fn Layout.array_of(edit self, element: TypeId, count: Int?) -> TypeId {
  require @is_complete(element), (count else 1) > 0

  if @arrays.get((element, count)) is some(known) { return known }
  inner = @types[element]
  size = checked_size(inner.size.checked_mul(count else 0) else fail TooLarge {})
  bound = if count is some(n) { "[{n}]" } else { "[]" }
  dimensions_at = inner.name.find_or_end('[')
  id = @add(Type {
    name: "{inner.name[..dimensions_at]}{bound}{inner.name[dimensions_at..]}",
    shape: :array(element, count),
    size,
    alignment: inner.alignment,
    is_open: count is none and inner.size > 0,
  })

  @arrays[(element, count)] = id
  id
}

// Completes a struct or a union.
pub fn Layout.define_record(edit self, id: TypeId, definition: Definition) {
  require not @is_complete(id)
  require every field in definition.fields {
    @types.get(Int(field.type_id)) is some(known) and known.shape is not :incomplete
  }

  placed = @place(id, definition)
  first = @members.size
  @members.extend(placed.members)
  members = List.filled_by(placed.members.size, at => MemberId.at(@members, first + at))
  edit record = @types[id]
  record.shape = :record(Record { is_union: definition.is_union, members })
  record.size = placed.size
  record.alignment = placed.alignment
  record.is_open = placed.is_open
  spec before = @types
  for at, member_id in members {
    invariant same_but_holders(before, @types) and lists_holders(@types, @members, first + at)

    add_holder(edit @types, @members, member_id)
  }
}

// Gives each field the first place that suits it.
fn Layout.place(edit self, id: TypeId, definition: Definition) -> Placed {
  proved require every field in definition.fields { is_defined(@types, field.type_id) }
  claim (old @types).is_prefix_of(@types) and @members == old @members
  claim if succeeds {
    fit_before(@types, result.members, id, definition.is_union, result.size)
      and result.is_open == ends_open(@types, result.members, definition.is_union)
  }

  is_union = definition.is_union
  var members = List<Member>(), end_bit = 0, is_open = false
  var alignment = definition.placement.alignment, run: BitRun? = none
  for field in definition.fields {
    invariant (old @types).is_prefix_of(@types) and @members == old @members and end_bit >= 0

    // In a struct, the members so far end before the bit-fields that are waiting, if there are any.
    invariant fit_before(
      @types,
      members,
      id,
      is_union,
      if is_union { end_bit.ceil_div(8) } else { run?.start else (end_bit / 8) },
    )
    invariant if run is some(waiting) {
      0 <= waiting.start <= waiting.end <= end_bit.ceil_div(8)
        and (not is_union or waiting.start == 0)
    }

    invariant is_open == (ends_open(@types, members, is_union) and (is_union or run is none))

    size = @types[field.type_id].size
    natural = @types[field.type_id].alignment
    free_bit = if is_union { 0 } else { end_bit }
    start_bit = definition.start_bit(field, size, natural, free_bit)
    end_bit = max(end_bit, start_bit + (field.bits else (8 * size)))
    _ = checked_size(end_bit.ceil_div(8))

    // A bit-field with no name is only padding.
    if field.bits is not none and field.name is none { continue }
    alignment = max(alignment, definition.alignment_of(field, natural))
    is_open = (field.bits is none and @types[field.type_id].is_open) or (is_union and is_open)
    if run is some(ended) and (is_union or start_bit / 8 >= ended.end) {
      members.push(@add_bit_run(id, ended))
      run = none
    }

    if field.bits is some(bits) and field.name is some(name) {
      var longer = run.take() else BitRun { start: start_bit / 8 }
      longer.names.push(name)
      longer.end = (start_bit + bits).ceil_div(8)
      run = longer
    } else {
      members.push(Member {
        name: field.name,
        owner: id,
        type_id: field.type_id,
        offset: start_bit / 8,
        qualifiers: field.qualifiers,
      })
    }
  }

  if run is some(ended) { members.push(@add_bit_run(id, ended)) }
  Placed {
    members,
    size: checked_size(end_bit.ceil_div(8).round_up(alignment)),
    alignment,
    is_open,
  }
}

// Returns where a field goes, if its type has this size and alignment.
fn Definition.start_bit(self, field: Field, size: Bytes, natural: Alignment, free_bit: Int) -> Int {
  claim result >= free_bit and (free_bit != 0 or result == 0)
  claim if field.bits is none { result % 8 == 0 }

  bits = field.bits else return free_bit.round_up(8 * @alignment_of(field, natural))
  unit = 8 * natural
  is_tight = @placement.is_packed or field.placement.is_packed or @pack is not none
  straddles = free_bit % unit + bits > 8 * size
  if bits == 0 or (straddles and not is_tight) { free_bit.round_up(unit) } else { free_bit }
}

// `packed` overrides a type's alignment, `aligned` overrides that, and #pragma pack limits both.
fn Definition.alignment_of(self, field: Field, natural: Alignment) -> Alignment {
  if field.bits is not none and @pack is some(limit) { return min(natural, limit) }
  is_packed = @placement.is_packed or field.placement.is_packed
  wanted = max(if is_packed { 1 } else { natural }, field.placement.alignment)
  min(wanted, @pack else wanted)
}

// Bit-fields have no addresses, so those that share bytes become one member with no name.
fn Layout.add_bit_run(edit self, owner: TypeId, run: BitRun) -> Member {
  noun = if run.names.size == 1 { "bit-field" } else { "bit-fields" }
  type_id = @add_scalar("{noun} {run.names.join("/")}", :integer, run.end - run.start)
  Member { name: none, owner, type_id, offset: run.start }
}

// Lists a member in the `held_in` of its type, and of each level of an array's elements.
fn add_holder(edit types: [Type], members: [Member], id: MemberId) {
  proved require arrays_follow_elements(types) and lists_holders(types, members, Int(id))
  claim same_but_holders(old types, types) and lists_holders(types, members, Int(id) + 1)

  outer = members[Int(id)].type_id
  var held = outer
  loop {
    invariant same_but_holders(old types, types) and holds(old types, Int(outer), Int(held))
    invariant every t in 0..types.size {
      types[t].held_in
        == if t > Int(held) and holds(old types, Int(outer), t) {
          (old types)[t].held_in + [id]
        } else {
          (old types)[t].held_in
        }
    }

    invariant every t in 0..=Int(held) {
      holds(old types, Int(outer), t) == holds(old types, Int(held), t)
    }

    types[Int(held)].held_in.push(id)
    :array(element, _) = types[Int(held)].shape else return
    held = element
  }
}

fn checked_size(size: Int) -> Bytes { Bytes.of(size) else fail TooLarge {} }
