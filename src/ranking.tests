import ./lists
import ./search

const records = `
  struct a; struct b;
  struct pair { int x, y; };
  union word { long whole; struct pair halves; double real; };
  union mixed { int n; unsigned u; float f; };
  union link { struct a *a; struct b *b; void *any; };
  union hook { void (*on_signal)(int number); int (*compare)(void *, void *); void *data; };
  union sized { int64_t *count; char *text; };
  union views { int flat[8]; struct pair pairs[4]; };
  struct twins { int a[10], b[10]; };
  struct link { struct link *next; };
  struct task { long pid, times[2]; struct link run; };
  `

fn ranked(pointee: Str, address: Str) -> Text {
  list = "{pointee} *p;\n{address}"
  (names, parsed) = lists.parse(records, list)
  var found = candidates(names.layout, parsed[0], search.readings_of(names.layout, parsed[0]))
  rank(edit found)
  found.map(each => "{each.rank} {each.reading.text(names, parsed[0])}").join("; ")
}

test "the right width ranks above a part, even of the right type" {
  expect ranked("union word", "*(float *)(p + 4)")
    == "1 p->halves.y; 2 (char *)&p->whole + 4; 2 (char *)&p->real + 4"
}

test "a cast chooses among fields of one width" {
  expect ranked("union mixed", "*(float *)p") == "1 p->f; 2 p->n; 2 p->u"
  expect ranked("union mixed", "*(int *)p") == "1 p->n; 1 p->u; 2 p->f"
  expect ranked("union mixed", each("*(_DWORD *)p", "p : 4")) == "1 p->n; 1 p->u; 1 p->f"
  expect ranked("union link", "*(struct b **)p") == "1 p->b; 1 p->any; 2 p->a"
}

test "a cast matches a field of its type, however each is spelled" {
  expect ranked("union hook", "*(void (**)(int))p") == "1 p->on_signal; 1 p->data; 2 p->compare"
  expect ranked("union sized", "*(long **)p") == "1 p->count; 2 p->text"
}

test "a scalar ranks above a record, unless the cast names the record" {
  expect ranked("union word", "p : 8") == "1 p->whole; 1 p->real; 2 p->halves"
  expect ranked("union word", "*(struct pair *)p") == "1 p->halves; 2 p->whole; 2 p->real"
}

test "an enclosing record ranks above a negative index" {
  expect ranked("struct link", "p - 24 : 8")
    == "1 container_of(p, struct task, run)->pid; 2 p[-3].next"
  expect ranked("struct link", "p + 8*i - 16 : 8")
    == "1 container_of(p, struct task, run)->times[i]; 2 p[i - 2].next"
}

test "simple indexes rank first" {
  expect ranked("union views", "p + 8*i + 4 : 4").starts_with("1 p->pairs[i].y; 2 p->flat[2*i + 1]")
  expect ranked("struct twins", "p + 4*i + 36 : 4") == "1 p->b[i - 1]; 2 p->a[i + 9]"
  expect ranked("struct twins", "p + 4*i + 76 : 4") == "1 p->b[i + 9]; 2 p[1].a[i - 1]"
}
