// Generates records, and lays them out without the program's help, as a flat list of fields.

pub table Scalar | text: Str | size: Int {
  char           | "char"    | 1
  short          | "short"   | 2
  int            | "int"     | 4
  double         | "double"  | 8
}

pub type Count = Int where 2 <= it <= 3
pub type Counts = List<Count> where it.size <= 2

// A member is a scalar, or else the record before this one, in up to two levels of array.
// It may be wrapped in an anonymous struct, which changes neither its path nor its offset.
pub data MemberPlan { scalar: Scalar, is_nested: Bool, counts: Counts, is_wrapped: Bool }
pub type MemberPlans = List<MemberPlan> where 1 <= it.size <= 3
pub data RecordPlan { is_union: Bool, members: MemberPlans }
pub type Plans = List<RecordPlan> where 1 <= it.size <= 3

// A wrapper is a record that has a field of its own size in it.
pub type Content = scalar | record(is_wrapper: Bool) | array | padding

// Every `start` is from the start of the outermost record, when each index is 0.
pub data Array { start: Int, stride: Int, count: Int? }

pub data Field {
  path: Text = "",           // Such as .m0[#].m1, with a # for each index
  arrays: List<Array> = [],  // Outermost first
  start: Int = 0,
  size: Int,
  content: Content,
  type_name: Text = "",  // An array has none here
  skip: Int = 0,         // How far it is past what `path` names, if it has no name itself
}

// A member that's a `holds`, or an array of them. `way_in` is its name, with a [0] for each level.
pub data Slot { holds: Text, name: Text, way_in: Text, start: Int, is_wrapped: Bool }

pub data Model {
  name: Text,
  size: Int = 0,
  alignment: Int = 1,
  fields: List<Field> = [],
  slots: List<Slot> = [],
}

// Records that each may hold the one before, and the C that declares them.
pub data Records { models: List<Model>, source: Text }

pub fn scalar_model(scalar: Scalar) -> Model {
  field = Field { size: scalar.size, content: :scalar, type_name: scalar.text }
  Model { name: scalar.text, size: scalar.size, alignment: scalar.size, fields: [field] }
}

fn moved(field: Field, prefix: Str, by: Int) -> Field {
  Field {
    ..field,
    path: "{prefix}{field.path}",
    arrays: field.arrays.map(array => Array { ..array, start: array.start + by }),
    start: field.start + by,
  }
}

fn array_model(element: Model, count: Int) -> Model {
  size = element.size * count
  var fields: List<Field> = [Field { size, content: :array }]
  for inner in element.fields {
    var field = moved(inner, "[#]", 0)
    field.arrays.insert(0, Array { start: 0, stride: element.size, count })
    fields.push(field)
  }

  Model { ..element, size, fields }
}

pub fn build(plans: [RecordPlan]) -> Records {
  var models = List<Model>(), source = "", previous = scalar_model(:char)
  for depth, plan in plans {
    var record = Model { name: "{if plan.is_union { "union" } else { "struct" }} r{depth}" }
    var covered = Set<Int>()
    source.add("{record.name} \{")
    for position, member in plan.members {
      var inner = if member.is_nested { previous } else { scalar_model(member.scalar) }
      name = "m{position}"
      declared = "{inner.name} {name}{member.counts.map(n => "[{n}]").join("")};"
      source.add(if member.is_wrapped { "struct \{{declared}};" } else { declared })
      for count in reverse member.counts { inner = array_model(inner, count) }

      var start = if plan.is_union { 0 } else { record.size }
      while start % inner.alignment != 0 { start += 1 }
      for byte in start..start + inner.size { covered.add(byte) }
      record.size = max(record.size, start + inner.size)
      record.alignment = max(record.alignment, inner.alignment)
      record.fields.append(inner.fields.map(field => moved(field, ".{name}", start)))
      way_in = "{name}{"[0]".repeat(member.counts.size)}"
      record.slots.push(Slot {
        holds: inner.name,
        name,
        way_in,
        start,
        is_wrapped: member.is_wrapped,
      })
    }

    source.add("};\n")
    while record.size % record.alignment != 0 { record.size += 1 }
    is_wrapper = record.fields.any(
      field => field.start == 0 and field.size == record.size and field.content != :padding
    )
    record.fields.push(Field {
      size: record.size,
      content: :record(is_wrapper),
      type_name: record.name,
    })

    for byte in 0..record.size {
      if covered.has(byte) { continue }
      record.fields.push(Field { start: byte, size: 1, content: :padding, skip: byte })
    }

    models.push(record)
    previous = record
  }

  Records { models, source }
}
