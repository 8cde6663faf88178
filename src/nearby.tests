import sim
import ./lists
import ./plans { Plans }
import ./questions
import ./ranking
import ./report

const records = `
  struct key { int code; short mods; };
  struct mouse { int x, y; };
  struct event { long time; union { struct key key; struct mouse mouse; }; };
  union word { long whole; struct mouse halves; };
  struct link { struct link *next; };
  struct task { int pid, uid; long start; struct link run; long end; };
  struct file { long inode, size; struct link open; long position; };
  struct text { int size; char flags; char bytes[]; };
  `

// Lists the best readings of each access. Lines are separated by commas.
fn best(lines: Str, near: Size = 8) -> List<Text> {
  source = lines.replace(",", "\n")
  (names, list) = lists.parse(records, source)
  var found = List<Text>()
  report.each_ranked(names.layout, list, near, (access, ranked) => {
    tied = ranked[..ranking.best_count(ranked)]
    found.push(tied.map(each => each.reading.text(names, access)).join(" or "))
  })

  found
}

const tie = "e->key.code or e->mouse.x"

test "a neighbor on either side chooses a union's member" {
  expect best("struct event *e;, e + 8 : 4, e : 8") == [tie, "e->time"]
  expect best("struct event *e;, e + 8 : 4, e + 12 : 2") == ["e->key.code", "e->key.mods"]
  expect best("struct event *e;, e + 12 : 4, e + 8 : 4") == ["e->mouse.y", "e->mouse.x"]
}

test "the closer neighbor wins, and two at one distance leave a tie" {
  expect best("struct event *e;, e + 12 : 2, e : 8, e + 8 : 4, e + 12 : 4")[2] == "e->mouse.x"
  expect best("struct event *e;, e + 12 : 2, e + 8 : 4, e + 12 : 4")[1] == tie
}

test "only a close access to the same object counts" {
  expect best("struct event *e;, e + 12 : 2, e : 8, e + 8 : 4", near: 1)[2] == tie
  expect best("struct event *e;, e + 12 : 2, e : 8, e + 8 : 4", near: 2)[2] == "e->key.code"
  expect best("struct event *e; struct event *f;, f + 12 : 2, e + 8 : 4")[1] == tie
  expect best("struct event *e;, e + 12 : 2, struct event *e;, e + 8 : 4")[1] == tie
  expect best("struct event *e;, e + 16*i + 12 : 2, e + 16*i + 8 : 4, e + 16*j + 8 : 4")[1..]
    == ["e[i].key.code", "e[j].key.code or e[j].mouse.x"]
}

test "thousands of ties are weighed quickly" {
  var source = `union u0 { int x; };`
  for i in 1..=12 { source.add("union u{i} \{ union u{i - 1} a, b; };") }
  (names, list) = lists.parse(source, "union u12 *p;\np : 4\np : 4")
  var ties = List<Int>()
  report.each_ranked(names.layout, list, 8, (_, ranked) => ties.push(ranking.best_count(ranked)))
  expect ties == [4096, 4096]
}

test "no number of neighbors lifts a part above the right width" {
  expect best("union word *w;, w : 8, w : 8, w : 8, w + 4 : 4, w : 8")[3] == "w->halves.y"
}

test "a neighbor chooses the enclosing record" {
  expect best("struct link *p;, p + 8 : 8")[0]
    == "p[1].next or container_of(p, struct task, run)->end or container_of(p, struct file, open)->position"
  expect best("struct link *p;, p + 8 : 8, p : 8, p - 12 : 4")[0]
    == "container_of(p, struct task, run)->end"
}

test "neighbors choose what a void pointer points to" {
  expect best("void *p;, p : 4, p + 4 : 4, p + 24 : 8, p + 4 : 4")[0] == "((struct task *)p)->pid"
}

test "indexing a pointer doesn't rule out a header before its array" {
  expect best("char *s;, s + i : 1, s - 1 : 1, s + 3 : 1")
    == ["s[i]", "container_of(s, struct text, bytes[0])->flags", "s[3]"]
}

// The rest is a slow model, which compares readings a pair at a time.

// Names what a reading takes to be around the base, from the inside out.
fn surroundings(layout: Layout, base: Base, reading: Reading) -> Text {
  [:element(root, index), ..] = reading.steps else panic("a reading starts at the pointer")
  if layout.is_void(base.pointee) { return "{layout.types[root].name};" }
  members = reading.way_out.map(id => layout.members[id])
  if members.first() is some(holder) {
    is_array = layout.types[holder.type_id].shape is :array(_, _)
    names = reading.way_out.map(id => "member {Int(id)};").join("")
    return if is_array { "array;{names}" } else { names }
  }

  if not index.terms.is_empty() or index.constant > 0 { return "array;" }
  if index.constant < 0 { "array;not the first element;" } else { "" }
}

fn conflict(layout: Layout, base: Base, a: Reading, b: Reading) -> Bool {
  (around_a, around_b) = (surroundings(layout, base, a), surroundings(layout, base, b))
  if around_a != around_b {
    return not (around_a.starts_with(around_b) or around_b.starts_with(around_a))
  }

  for at in 0..min(a.steps.size, b.steps.size) {
    if a.steps[at] == b.steps[at] { continue }
    :member(id) = a.steps[at] else return false
    return layout.types[layout.members[id].owner].shape is :record(owner) and owner.is_union
  }

  false
}

// An access as the program ranked it.
data Ranked { line: Int, base: Base, candidates: List<Candidate> }

// Whether a neighbor has likely readings, and all of them conflict with this one.
fn counts_against(layout: Layout, neighbor: Ranked, reading: Reading) -> Bool {
  var likely = neighbor.candidates.filter(each => each.reading.fit is :exact)
  if likely.any(each => not each.score.is_other_kind) {
    likely.retain(each => not each.score.is_other_kind)
  }

  not likely.is_empty()
    and likely.all(each => conflict(layout, neighbor.base, each.reading, reading))
}

fn expect_weighed(layout: Layout, all: [Ranked], at: Int, near: Int) {
  own = all[at].candidates
  var wanted = own.map(each => Candidate {
    ..each,
    score: ranking.Score { ..each.score, conflict: 0 },
    fitting_lines: [],
    conflicting_lines: [],
  })

  for position, neighbor in all {
    distance = (position - at).abs()
    if not 1 <= distance <= near or neighbor.base != all[at].base { continue }
    is_against = own.map(each => counts_against(layout, neighbor, each.reading))
    if not (is_against.has(true) and is_against.has(false)) { continue }
    for i, edit each in wanted {
      if is_against[i] {
        each.score.conflict += near + 1 - distance
        each.conflicting_lines.push(neighbor.line)
      } else {
        each.fitting_lines.push(neighbor.line)
      }
    }
  }

  expect own == wanted

  // Neighbors decide after width and type, and before the rest.
  expect own
    .map(each => (Int(each.score.fit), each.score.is_other_kind, each.score.conflict))
    .is_sorted()
}

// Writes accesses through two bases, which are sometimes declared again.
fn mixed_accesses(models: [plans.Model], is_void: Bool) -> Text {
  pointee = if is_void { "void" } else { models[0].name }
  var pool = questions.in_places(models) + questions.in_elements(models[0], 8)
  var text = "{pointee} *p, *q; {questions.variables}\n"
  for _ in 0..min(pool.size, 16) {
    line = pool.swap_remove(Sim.below(pool.size)).text()
    text.add(match Sim.below(12) {
      0 => "{pointee} *p;\n{line}\n"
      1 | 2 => "{line.replace("p + ", "q + ")}\n"
      else => "{line}\n"
    })
  }

  text
}

type Near = Int where 0 <= it <= 9

test "neighbors count as the model says" (shapes: Plans, near: Near) {
  made = plans.build(shapes)
  source = mixed_accesses(made.models[Sim.below(shapes.size)..], is_void: Sim.below(5) == 4)
  (names, list) = lists.parse(made.source, source)
  var all = List<Ranked>()
  report.each_ranked(names.layout, list, near, (access, candidates) => {
    all.push(Ranked { line: access.line, base: access.base, candidates })
  })

  expect all.map(each => each.line) == list.map(each => each.line)
  for at in 0..all.size { expect_weighed(names.layout, all, at, near) }
}
