import ./lists

const records = `
  struct vec { float x, y; };
  struct item { char tag; int id; long key; struct vec at[3]; };
  struct scene { int count; struct item items[8]; short grid[4][5]; };
  struct twins { int a[10], b[10]; };
  struct value { char tag; union { long n; struct vec v; struct { char low; short high; }; }; };
  struct packet { short size; char mark[0]; short kind; struct vec points[]; };
  struct hollow { long n; char c; struct {} rest[]; };
  union odd { char text[5]; int n; };
  typedef int Row[4];
  struct flags { char kind; unsigned char on:1, level:3; };
  struct tally { long total; int counts[2][26]; char name[8]; };
  struct link { struct link *next; };
  struct task { int pid, ticks[4]; struct { struct link run; }; long start; };
  struct cpu { long id; struct { long load; struct task idle; } cores[2]; };
  struct text { unsigned size; unsigned char bytes[]; };
  struct note { short tags[4]; struct text text; };
  struct words { char used; uint64_t all[]; };
  struct quad { short n[4]; };
  struct mesh { int ids[2]; struct { struct quad quads[2]; }; };
  struct cell { short a[4]; };
  struct line { struct cell cell; };
  struct page { struct line lines[2]; };
  `

// Lists the readings of an access through p, in the order that they're found.
fn found(pointee: Str, address: Str, header: Str = records) -> Text {
  list = "{pointee} *p;\n{address}"
  (names, parsed) = lists.parse(header, list)
  readings_of(names.layout, parsed[0])
    .map(reading => "{reading.fit} {reading.text(names, parsed[0])}")
    .join("; ")
}

test "a fixed offset leads through members and arrays" {
  expect found("struct scene", "p : 4") == "exact p->count"
  expect found("struct scene", "p + 116 : 4") == "exact p->items[2].at[1].y"
  expect found("struct scene", "p + 366 : 2") == "exact p->grid[3][4]"
  expect found("Row", "p + 8 : 4") == "exact (*p)[2]"
}

test "a pointer can be indexed" {
  expect found("struct item", "p + 40*i + 4 : 4") == "exact p[i].id"
  expect found("struct item", "p + 80*i - 36 : 4") == "exact p[2*i - 1].id"
  expect found("int", "p + 12 : 4") == "exact p[3]"
}

test "each stride finds its own array" {
  expect found("struct scene", "p + 40*i + 12 : 4") == "exact p->items[i].id"
  expect found("struct scene", "p + 40*i + 8*j + 28 : 4") == "exact p->items[i].at[j].y"
  expect found("struct scene", "p + 12*i + 328 : 2") == "exact p->grid[i][i]"
  expect found("struct scene", "p + 288 - 40*i : 1") == "exact p->items[-i + 7].tag"
  expect found("struct scene", "p + 3*i : 1") == ""
}

test "an index can start a little outside its array" {
  expect found("struct twins", "p + 4*i + 36 : 4") == "exact p->a[i + 9]; exact p->b[i - 1]"
  expect found("struct twins", "p + 4*i + 40 : 4") == "exact p->b[i]"
  expect found("struct scene", "p + 10*i + 2*j + 326 : 2").contains("exact p->grid[i][j - 1]")
}

test "an index can be far outside its array, if nothing nearer fits" {
  expect found("struct tally", "p + 4*c - 380 : 4").ends_with("exact p->counts[0][c - 97]")
  expect found("struct tally", "p + 104*i + 4*c - 380 : 4").ends_with("exact p->counts[i][c - 97]")
  expect found("struct packet", "p + 8*i - 796 : 4") == "exact p->points[i - 100].x"
  expect found("struct packet", each("p + 8*i - 796 : 2", "p + 16*i - 796 : 4")) == ""
  expect found("struct twins", "p + 4*i : 4") == "exact p->a[i]"
}

test "the width decides what's meant" {
  expect found("struct item", "p + 12 : 2") == "part (char *)&p->key + 4"
  expect found("struct item", "p + 16 : 8") == "exact p->at[0]"
  expect found("struct item", "p + 16 : 24") == "exact p->at"
  expect found("struct item", "p : 40") == "exact *p"
  expect found("struct item", "p + 20 : 8") == "overrun (char *)&p->at[0].y"
  expect found("struct item", "p + 16") == "exact p->at[0]; exact p->at[0].x"
}

test "a union has a reading for each member that's there" {
  expect found("struct value", "p + 8 : 8") == "exact p->n; exact p->v"
  expect found("struct value", "p + 10 : 2")
    == "part (char *)&p->n + 2; part (char *)&p->v.x + 2; exact p->high"
}

test "bit-fields have no address, so their bytes are given" {
  expect found("struct flags", "p + 1 : 1") == "exact (char *)p + 1"
}

test "padding is found in structs, in unions and in anonymous members" {
  expect found("struct item", "p + 2 : 1") == "padding (char *)p + 2"
  expect found("struct scene", "p + 40*i + 9 : 1") == "padding (char *)&p->items[i] + 1"
  expect found("union odd", "p + 5 : 1") == "padding (char *)p + 5"
  expect found("struct value", "p + 9 : 1").ends_with("padding (char *)p + 9")
}

test "a flexible array of empty records doesn't hide the padding after it" {
  expect found("struct hollow", "p + 9 : 1") == "padding (char *)p + 9"
}

test "a negative offset goes back to an enclosing record" {
  expect found("struct link", "p - 24 : 4")
    == "part (char *)&p[-3].next; exact container_of(p, struct task, run)->pid"
  expect found("struct link", "p - 24").contains("exact *container_of(p, struct task, run);")
  expect found("struct link", "p + 4*i - 20 : 4")
    == "exact container_of(p, struct task, run)->ticks[i]"
  expect found("struct link", "p - 4 : 4")
    .ends_with("(char *)container_of(p, struct task, run) + 20")
}

test "so does an offset past the end" {
  expect found("struct link", "p + 8 : 8")
    == "exact p[1].next; exact container_of(p, struct task, run)->start"
  expect found("struct link", "p : 8") == "exact p->next"
}

test "the way out can cross several records, and the start of an array" {
  expect found("struct link", "p - 40 : 8")
    == "exact p[-5].next; exact container_of(p, struct cpu, cores[0].idle.run)->id"
  expect found("unsigned char", "p - 4 : 4") == "exact container_of(p, struct text, bytes[0])->size"
  expect found("struct item", "p + 44 : 4") == "exact p[1].id"
}

test "a base is found in a record that spells its type another way" {
  expect found("unsigned long", "p - 8 : 1")
    .ends_with("exact container_of(p, struct words, all[0])->used")
}

test "an overrun in the base gives way to a field of the enclosing record" {
  expect found("struct quad", "p + 4*i - 8 : 4")
    == "exact container_of(p, struct mesh, quads[0])->ids[i]"
}

test "an access starts inside a record that ends in a flexible array, unless it starts before it" {
  expect found("struct text", "p + 2*i - 2 : 2")
    == "exact container_of(p, struct note, text)->tags[i + 3]"
  expect found("struct text", "p + 4 - 2*i : 2") == "overrun (char *)&p->bytes[-2*i]"
}

test "going back into the base isn't another reading, but going into a later element is" {
  expect found("struct quad", "p + 8*i + 2*j - 2 : 2")
    == "exact p[i - 1].n[j + 3]; exact p[i].n[j - 1]"
  expect found("struct cell", "p + 8 - 2*i : 2")
    == "exact p->a[-i + 4]; exact p[1].a[-i]; exact container_of(p, struct page, lines[0].cell)->lines[1].cell.a[-i]"
}

// Puts some members in `struct outer`, by way of a record that's named, unnamed or anonymous.
fn wrapped(members: Str, tag: Str, name: Str) -> Text {
  """
    struct pt \{ int x, y; };
    struct open \{ int n; struct pt rest[]; };
    struct outer \{ int first; struct {tag} \{ {members} } {name}; };
    """
}

test "an array of bases is only read as p[n], whether or not its record has a name" {
  (tag, name) = each(("inner", "seg"), ("", "seg"), ("", ""))
  header = wrapped(each("struct pt a[4];", "struct pt a[2][2];"), tag, name)
  expect found("struct pt", "p + 12 : 4", header) == "exact p[1].y"
  expect found("struct pt", "p + 8 : 8", header) == "exact p[1]"
  expect found("struct pt", "p + 8*i + 12 : 4", header) == "exact p[i + 1].y"
}

test "what p[n] can't name is still found in an array of bases" {
  (tag, name, start) = each(
    ("inner", "seg", "container_of(p, struct inner, "),
    ("", "seg", "container_of(p, struct outer, seg."),
    ("", "", "container_of(p, struct outer, "),
  )
  arrow = if tag.is_empty() and not name.is_empty() { "->seg." } else { "->" }
  expect found("struct pt", "p + 16 : 16", wrapped("struct pt a[2][2];", tag, name))
    == "exact {start}a[0][0]){arrow}a[1]"

  // A pointer to a record that ends in a flexible array isn't indexed.
  expect found("struct open", "p + 4*i : 4", wrapped("struct open a[3];", tag, name))
    == "exact {start}a[0]){arrow}a[i].n"
}

test "a field beside or over an array of bases is still found" {
  header = wrapped("union \{ struct pt a[2]; int raw[4]; }; int last;", "", "seg")
  expect found("struct pt", "p + 12 : 4", header)
    == "exact p[1].y; exact container_of(p, struct outer, seg.a[0])->seg.raw[3]"
  expect found("struct pt", "p + 16 : 4", header)
    == "exact p[2].x; exact container_of(p, struct outer, seg.a[0])->seg.last"
}

test "a far index isn't tried just because the enclosing records are" {
  expect found("struct twins", "p + 4*i - 4 : 4") == "exact p[-1].b[i + 9]; exact p->a[i - 1]"
}

test "a void pointer is tried as each record" {
  expect found("void", "p + 366 : 2").starts_with("exact ((struct scene *)p)->grid[3][4]; part")
  expect found("void", "p + 40*i + 16 : 24") == "exact ((struct item *)p)[i].at"
  expect found("void", "p - 4 : 4") == ""
}

test "only the last member goes on past the end" {
  expect found("struct packet", "p + 2 : 1") == "part (char *)&p->kind"
  expect found("struct packet", "p + 8*i + 8 : 4") == "exact p->points[i].y"
  expect found("struct packet", "p + 804 : 4") == "exact p->points[100].x"
  expect found("struct packet", "p - 4 : 4") == ""
}
