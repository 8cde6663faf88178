import ./accesses
import ./declarations
import ./ranking
import ./report

const records = `
  struct key { int code; short mods; };
  struct mouse { int x, y; };
  struct event { long time; union { struct key key; struct mouse mouse; }; };
  union word { long whole; struct mouse halves; };
  struct link { struct link *next; };
  struct task { int pid, uid; long start; struct link run; long end; };
  struct file { long inode, size; struct link open; long position; };
  struct text { int size; char flags; char bytes[]; };
  `

// Lists the best readings of each access. Lines are separated by commas.
fn best(lines: Str, near: Size = 8) -> List<Text> {
  var names = declarations.parse(records) catch e { panic("{e}") }
  source = lines.replace(",", "\n")
  list = accesses.parse(edit names, source) catch e { panic("{e}") }
  var found = List<Text>()
  report.each_ranked(names.layout, list, near, (access, ranked) => {
    tied = ranked[..ranking.best_count(ranked)]
    found.push(tied.map(each => each.reading.text(names, access)).join(" or "))
  })

  found
}

const tie = "e->key.code or e->mouse.x"

test "a neighbor on either side chooses a union's member" {
  expect best("struct event *e;, e + 8 : 4, e : 8") == [tie, "e->time"]
  expect best("struct event *e;, e + 8 : 4, e + 12 : 2") == ["e->key.code", "e->key.mods"]
  expect best("struct event *e;, e + 12 : 4, e + 8 : 4") == ["e->mouse.y", "e->mouse.x"]
}

test "the closer neighbor wins, and two at one distance leave a tie" {
  expect best("struct event *e;, e + 12 : 2, e : 8, e + 8 : 4, e + 12 : 4")[2] == "e->mouse.x"
  expect best("struct event *e;, e + 12 : 2, e + 8 : 4, e + 12 : 4")[1] == tie
}

test "only a close access to the same object counts" {
  expect best("struct event *e;, e + 12 : 2, e : 8, e + 8 : 4", near: 1)[2] == tie
  expect best("struct event *e;, e + 12 : 2, e : 8, e + 8 : 4", near: 2)[2] == "e->key.code"
  expect best("struct event *e; struct event *f;, f + 12 : 2, e + 8 : 4")[1] == tie
  expect best("struct event *e;, e + 12 : 2, struct event *e;, e + 8 : 4")[1] == tie
  expect best("struct event *e;, e + 16*i + 12 : 2, e + 16*i + 8 : 4, e + 16*j + 8 : 4")[1..]
    == ["e[i].key.code", "e[j].key.code or e[j].mouse.x"]
}

test "thousands of ties are weighed quickly" {
  var source = `union u0 { int x; };`
  for i in 1..=12 { source.add("union u{i} \{ union u{i - 1} a, b; };") }
  var names = declarations.parse(source) catch e { panic("{e}") }
  list = accesses.parse(edit names, "union u12 *p;\np : 4\np : 4") catch e { panic("{e}") }
  var ties = List<Int>()
  report.each_ranked(names.layout, list, 8, (_, ranked) => ties.push(ranking.best_count(ranked)))
  expect ties == [4096, 4096]
}

test "no number of neighbors lifts a part above the right width" {
  expect best("union word *w;, w : 8, w : 8, w : 8, w + 4 : 4, w : 8")[3] == "w->halves.y"
}

test "a neighbor chooses the enclosing record" {
  expect best("struct link *p;, p + 8 : 8")[0]
    == "p[1].next or container_of(p, struct task, run)->end or container_of(p, struct file, open)->position"
  expect best("struct link *p;, p + 8 : 8, p : 8, p - 12 : 4")[0]
    == "container_of(p, struct task, run)->end"
}

test "neighbors choose what a void pointer points to" {
  expect best("void *p;, p : 4, p + 4 : 4, p + 24 : 8, p + 4 : 4")[0] == "((struct task *)p)->pid"
}

test "indexing a pointer doesn't rule out a header before its array" {
  expect best("char *s;, s + i : 1, s - 1 : 1, s + 3 : 1")
    == ["s[i]", "container_of(s, struct text, bytes[0])->flags", "s[3]"]
}
