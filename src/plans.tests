// Generates records, and lays them out without the program's help, as a flat list of fields.
import sim

pub type Kind = integer | float | pointer | any_kind

pub table Scalar | text: Str | size: Int | kind: Kind {
  char           | "char"    | 1         | :integer
  short          | "short"   | 2         | :integer
  int            | "int"     | 4         | :integer
  float          | "float"   | 4         | :float
  dword          | "_DWORD"  | 4         | :any_kind
  double         | "double"  | 8         | :float
  to_char        | "char *"  | 8         | :pointer
  to_int         | "int *"   | 8         | :pointer
  to_void        | "void *"  | 8         | :pointer
}

pub type Count = Int where 2 <= it <= 3
pub type Counts = List<Count> where it.size <= 2

pub type Bits = Int where 1 <= it <= 12

// `nested` is the record before this one. A spacer is a bit-field with no name.
pub type Form = scalar | nested | bits(Bits) | spacer(Bits)

// Members in a row that have the same wrapper share one anonymous struct or union, or one unnamed
// struct, which is a member that has a name.
pub type Wrapper = plain | in_struct | in_union | in_unnamed

// A member has up to two levels of array, unless it's a bit-field.
pub data MemberPlan { scalar: Scalar, form: Form, counts: Counts, wrapper: Wrapper }
pub type MemberPlans = List<MemberPlan> where 1 <= it.size <= 4

// `limit` is the most that a member is aligned to.
pub table Packing | limit: Int | pragma: Str | attribute: Str {
  natural         | 8          | ""          | ""
  pragma_2        | 2          | "2"         | ""
  packed          | 1          | ""          | "__attribute__((packed))"
}

// If `is_flexible`, the last member's first count is left out.
pub data RecordPlan { is_union: Bool, packing: Packing, is_flexible: Bool, members: MemberPlans }
pub type Plans = List<RecordPlan> where 1 <= it.size <= 3

// A wrapper is a record that has a field of its own size in it.
pub type Content = scalar | bit_fields | record(is_wrapper: Bool) | array | padding

// Every `start` is from the start of the outermost record, when each index is 0.
pub data Array { start: Int, stride: Int, count: Int? }

pub data Field {
  path: Text = "",           // Such as .m0[#].m1, with a # for each index
  arrays: List<Array> = [],  // Outermost first
  start: Int = 0,
  size: Int,
  content: Content,
  type_name: Text = "",  // An array has none here
  skip: Int = 0,         // How far it is past what `path` names, if it has no name itself
}

// A member that's a `holds`, or an array of them. `way_in` is its name, with a [0] for each level.
pub data Slot { holds: Text, name: Text, way_in: Text, start: Int }

pub data Model {
  name: Text,
  size: Int = 0,
  alignment: Int = 1,
  is_open: Bool = false,  // It ends in a flexible array.
  fields: List<Field> = [],
  slots: List<Slot> = [],
}

// Records that each may hold the one before, and the C that declares them.
pub data Records { models: List<Model>, source: Text }

pub fn scalar_model(scalar: Scalar) -> Model {
  field = Field { size: scalar.size, content: :scalar, type_name: scalar.text }
  Model { name: scalar.text, size: scalar.size, alignment: scalar.size, fields: [field] }
}

fn moved(field: Field, prefix: Str, by: Int) -> Field {
  Field {
    ..field,
    path: "{prefix}{field.path}",
    arrays: field.arrays.map(array => Array { ..array, start: array.start + by }),
    start: field.start + by,
  }
}

fn array_model(element: Model, count: Int?) -> Model {
  size = element.size * (count else 0)
  var fields: List<Field> = [Field { size, content: :array }]
  for inner in element.fields {
    var field = moved(inner, "[#]", 0)
    field.arrays.insert(0, Array { start: 0, stride: element.size, count })
    fields.push(field)
  }

  Model { ..element, size, fields, is_open: count is none }
}

// A member as it's declared. One that's anonymous, or a spacer, has no name.
data Item { source: Text, name: Text = "", model: Model, levels: Int = 0, bits: Int? = none }

fn item_of(plan: MemberPlan, name: Str, previous: Model, is_last: Bool, is_flexible: Bool) -> Item {
  if plan.form is :bits(wanted) | :spacer(wanted) {
    unit = scalar_model(if plan.scalar is :char | :short { plan.scalar } else { :int })
    bits = min(wanted, 8 * unit.size)
    shown = if plan.form is :bits(_) { name } else { "" }
    return Item { source: "{unit.name} {shown}:{bits};", name: shown, model: unit, bits }
  }

  // Nothing may follow a record that ends in a flexible array, even another element.
  is_nested = plan.form is :nested and (is_last or not previous.is_open)
  var model = if is_nested { previous } else { scalar_model(plan.scalar) }, bounds = ""
  counts = plan.counts.first_items(if model.is_open { 0 } else { 2 })
  for level, count in reverse counts {
    has_count = not (is_last and is_flexible and level == 0)
    model = array_model(model, if has_count { count } else { none })
    bounds.insert(0, if has_count { "[{count}]" } else { "[]" })
  }

  Item { source: "{model.name} {name}{bounds};", name, model, levels: counts.size }
}

// Puts an item's fields and slots in a record, at the byte `start`.
fn Model.add(edit self, item: Item, start: Int) {
  if item.name.is_empty() {
    @fields.append(item.model.fields.map(field => {
      Field {
        ..moved(field, "", start),
        skip: field.skip + if field.path.is_empty() { start } else { 0 },
      }
    }))
  } else {
    @fields.append(item.model.fields.map(field => moved(field, ".{item.name}", start)))
    way_in = "{item.name}{"[0]".repeat(item.levels)}"
    @slots.push(Slot { holds: item.model.name, name: item.name, way_in, start })
  }

  // A record that has no name can't be container_of's, so its slots are its owner's.
  if not item.model.name.is_empty() { return }
  prefix: Text = if item.name.is_empty() { "" } else { "{item.name}." }
  @slots.append(item.model.slots.map(slot => Slot {
    ..slot,
    name: "{prefix}{slot.name}",
    way_in: "{prefix}{slot.way_in}",
    start: slot.start + start,
  }))
}

// Puts a bit-field's bytes in a record. In a struct, bit-fields that share a byte are one field.
fn Model.add_bits(edit self, start: Int, end: Int, is_union: Bool) {
  if not is_union
      and edit @fields.last() is some(run)
      and run.content is :bit_fields
      and start < run.start + run.size {
    run.size = end - run.start
  } else {
    @fields.push(Field { start, size: end - start, content: :bit_fields, skip: start })
  }
}

// Lays out a record, a bit at a time. It has no name yet, and isn't a field as a whole.
fn record_of(items: [Item], is_union: Bool, packing: Packing) -> Model {
  var record = Model { name: "" }, end_bit = 0, covered = Set<Int>(), open_from: Int? = none
  for item in items {
    alignment = min(item.model.alignment, packing.limit)
    unit = 8 * item.model.size
    bits = item.bits else unit
    var bit = if is_union { 0 } else { end_bit }
    if item.bits is none {
      while bit % (8 * alignment) != 0 { bit += 1 }
    } else if packing is :natural {
      while bit / unit != (bit + bits - 1) / unit { bit += 1 }
    }

    end_bit = max(end_bit, bit + bits)
    if item.bits is not none and item.name.is_empty() { continue }
    (start, end) = (bit / 8, (bit + bits).ceil_div(8))
    if item.bits is none { record.add(item, start) } else { record.add_bits(start, end, is_union) }
    for byte in start..end { covered.add(byte) }
    if item.model.is_open { open_from = start }
    record.alignment = max(record.alignment, alignment)
  }

  while 8 * record.size < end_bit { record.size += record.alignment }
  record.is_open = open_from is not none
  for byte in 0..min(record.size, open_from else record.size) {
    if not covered.has(byte) {
      record.fields.push(Field { start: byte, size: 1, content: :padding, skip: byte })
    }
  }

  record
}

// Makes a record one of its own fields.
fn Model.add_whole(edit self) {
  is_wrapper =
    @fields.any(field => field.start == 0 and field.size == @size and field.content != :padding)
  @fields.push(Field { size: @size, content: :record(is_wrapper), type_name: @name })
}

fn keyword(is_union: Bool) -> Str {
  if is_union { "union" } else { "struct" }
}

fn body(items: [Item]) -> Text { "\{ {items.map(item => item.source).join(" ")} }" }

fn items_of(plan: RecordPlan, previous: Model) -> List<Item> {
  var items = List<Item>(), group = List<Item>()
  for position, member in plan.members {
    is_last = position == plan.members.size - 1
    group.push(item_of(member, "m{position}", previous, is_last, plan.is_flexible))
    if member.wrapper is :plain {
      items.append(replace(edit group, []))
    } else if is_last or plan.members[position + 1].wrapper != member.wrapper {
      // The pragma reaches inside an anonymous member, but the attribute doesn't.
      is_union = member.wrapper is :in_union
      var model =
        record_of(group, is_union, if plan.packing is :packed { :natural } else { plan.packing })
      name: Text = if member.wrapper is :in_unnamed { "w{position}" } else { "" }
      if not name.is_empty() { model.add_whole() }
      items.push(Item { source: "{keyword(is_union)} {body(group)} {name};", name, model })
      group.clear()
    }
  }

  items
}

pub fn build(plans: [RecordPlan]) -> Records {
  var models = List<Model>(), source = "", previous = scalar_model(:char)
  for depth, plan in plans {
    // Each record tries to hold the one before, or else few would be deep.
    var holder = copy plan
    if depth > 0 and not plan.members.any(member => member.form is :nested) {
      position = Sim.below(plan.members.size)
      holder.members[position].form = :nested
    }

    items = items_of(holder, previous)
    var record = record_of(items, plan.is_union, plan.packing)
    record.name = "{keyword(plan.is_union)} r{depth}"
    record.add_whole()
    source.add(
      "#pragma pack({plan.packing.pragma})\n{record.name} {body(items)}{plan.packing.attribute};\n"
    )
    models.push(record)
    previous = record
  }

  Records { models, source }
}
