// Lays out a record of scalars with these sizes, and returns its members' offsets and its size.
fn placed(is_union: Bool, sizes: [Alignment]) -> (List<Int>, Int) {
  var layout = Layout {}, fields = List<Field>()
  for size in sizes {
    fields.push(Field { name: "x", type_id: layout.add_scalar("scalar", :integer, size) })
  }

  id = layout.add_incomplete("record")
  layout.define_record(id, Definition { is_union, fields })
  (layout.members.map(member => Int(member.offset)), layout.types[id].size)
}

test "a struct is padded before each member and at its end" {
  expect placed(false, [1, 4, 2]) == ([0, 4, 8], 12)
  expect placed(false, [8, 1, 1, 2]) == ([0, 8, 9, 10], 16)
  expect placed(false, []) == ([], 0)
}

test "a union's members share their bytes" { expect placed(true, [1, 8, 2]) == ([0, 0, 0], 8) }

test "arrays and pointers are made once, and named as in C" {
  var layout = Layout {}
  int = layout.add_scalar("int", :integer, 4)
  row = layout.array_of(int, 5)
  grid = layout.array_of(row, 3)
  expect layout.types[grid].name == "int[3][5]" and layout.types[grid].size == 60
  expect layout.array_of(int, 5) == row

  pointer = layout.pointer_to(int)
  twice = layout.pointer_to(pointer)
  expect layout.types[twice].name == "int **" and layout.pointee(twice) == pointer
  expect layout.pointer_to(int) == pointer
}

test "a flexible array takes no room, and leaves its struct open" {
  var layout = Layout {}
  int = layout.add_scalar("int", :integer, 4)
  tail = layout.array_of(int, none)
  id = layout.add_incomplete("struct packet")
  fields: List<Field> = [Field { name: "n", type_id: int }, Field { name: "data", type_id: tail }]
  layout.define_record(id, Definition { is_union: false, fields })
  expect layout.types[id].size == 4 and layout.types[id].is_open
}

test "a type that couldn't fit in memory is refused" {
  var layout = Layout {}
  int = layout.add_scalar("int", :integer, 4)
  expect layout.array_of(int, each(max_size, Int.max_value())) fails TooLarge {}
  expect placed(false, [max_size, 1]) fails TooLarge {}
}
