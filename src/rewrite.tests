// The tests of a rewrite as a whole, and the helpers for those of one subject, in rewrite_*.tests.
import sim
import ./declarations
import ./layout
import ./lists
import ./plans { Plans }
import ./questions
import ./samples

const more_records = `
  struct mixed { _Bool on; char tag; short bits: 9; long count; struct { int x, y; } at; int m[4][4]; };
  struct node { struct node *kids[2]; void *any; struct hidden *other; char **rows; long size; struct conn *conn; };
  struct fixed { const int id; volatile int state; const char *name; void (*run)(void); };
  typedef struct { int x, y; } point;
  struct link { struct link *next; };
  struct task { long id; struct link link; };
  `

const records = "{samples.connection}\n{more_records}"

pub fn rewritten(file: [u8], near: Size = 8, target: layout.Target = :x86_64) -> Rewritten {
  names = declarations.parse(records, target) catch e { panic("{e}") }
  rewrite(names, file, report.Options { show_all: false, near }) catch e { panic("{e}") }
}

// Rewrites a function's body. The last line of each entry follows it.
pub fn in_function(body: Str) -> Text {
  start = """
    void f(struct conn *c, struct mixed *m, struct link *l, struct node *n,
      const struct conn *r, struct fixed *q, long a /* points to struct conn */,
      uint *p /* points to struct conn */, int i, unsigned k, float x, char *s, DWORD u) \{
    """
  done = rewritten("{start}{body};}")
  output = done.output.utf8_lossy()
  expect output.starts_with(start) and output.ends_with(";}")
  reasons = done.left.map(entry => " | {(entry.lines().last() else panic("it has two")).trim()}")
  output[start.size..output.size - 2] + reasons.join("")
}

// Nothing in a function's body may be replaced, and something has to be reported.
pub fn expect_left(body: Str) {
  expect in_function(body).first_bytes(body.size + 3) == "{body} | "
}

// Returns accesses through two bases, one on each line, which a list and a source read alike.
fn typed_accesses(models: [plans.Model]) -> List<Text> {
  var pool = questions.in_places(models) + questions.in_elements(models[0], 8), lines = List<Text>()
  while lines.size < 16 and not pool.is_empty() {
    question = pool.swap_remove(Sim.below(pool.size))
    cast: Text = question.cast else "char[{question.width else 1}]"
    pointer = if cast.has('[') { cast.replace("[", " (*)[") } else { "{cast} *" }
    base = if Sim.below(4) == 0 { "q" } else { "p" }
    lines.push("*({pointer})((char *){base} + {question.offset.text()})")
  }

  lines
}

type Near = Int where 0 <= it <= 9

test "an access is replaced by a list's one best field, or else has its entry" (
  shapes: Plans,
  near: Near,
) {
  made = plans.build(shapes)
  models = made.models[Sim.below(shapes.size)..]
  (start, lines) = ("{models[0].name} *p, *q; {questions.variables}\n", typed_accesses(models))
  options = report.Options { show_all: false, near }
  done = rewrite(declarations.parse(made.source), "{start}{lines.join("\n;")}", options)
  output = done.output.utf8_lossy()
  list_text = "{start}{lines.join("\n")}"
  (names, list) = lists.parse(made.source, list_text)
  var left = List<Text>(), at = 0
  _ = report.write_all(names, list, options, bytes => {
    entry = bytes.utf8_lossy()
    (best, reason) = (entry.lines()[1], entry.lines().get(2) else "")
    line = output.lines()[at + 1].trim_prefix(";")
    if best.strip_prefix("  1. ") is some(path) and not path.starts_with("(char *)") {
      expect reason.contains("the right width")
      expect line == path or line == "{lines[at].cut_text("((char").0}&{path}"
    } else {
      expect line == lines[at]
      left.push(entry)
    }

    at += 1
  })

  expect done.left == left
}

const pieces: List<Text> = [
  "*(int *)",
  "*(long *)",
  "(char **)",
  "(long)",
  "(FOO)",
  "(int (*)[2])",
  "c",
  "p",
  "a",
  "i",
  "4",
  "8",
  "0",
  "+",
  "-",
  "*",
  "&",
  "=",
  "++",
  "?",
  ":",
  ",",
  ";",
  "->peer",
  ".fd",
  "sizeof",
  "typeof",
  "@",
  "<",
  "'x'",
  "int",
  "FOO",
  "struct",
  "conn",
  "enum",
  "const",
  "typedef",
  "__attribute__",
  "asm",
  "for",
  "if",
  "else",
  "do",
  "case",
  "\n#if A\n",
  "\n#else\n",
  "\n#define a 1\n",
  "x /* points to struct conn */",
  "(",
  "(",
  "(",
  "[",
  "\{",
  ")",
  ")",
  ")",
  ")",
  ")",
]

// Any closing bracket stands for the one that's due.
fn jumble(picks: [u8]) -> Text {
  var text = "", due = List<Text>()
  for pick in picks {
    piece = pieces[Int(pick) % pieces.size]
    if piece == ")" {
      text.add(due.pop() else "")
      continue
    }

    text.add("{piece} ")
    if piece is "(" | "[" | "\{" {
      due.push(if piece == "(" { ")" } else if piece == "[" { "]" } else { "}" })
    }
  }

  text + due.reversed().join("")
}

test "any tokens with balanced brackets pass through, unless a mark is wrong" (picks: List<u8>) {
  start = "struct conn *c; int *p /* points to struct conn */; long a /* points to struct conn */;"
  file = "{start} {jumble(picks)}"
  done = rewrite(declarations.parse(records), file, report.Options {
    show_all: true,
    near: 8,
  }) catch e {
    expect e.message.contains("can't be a base") or e.message.contains("isn't a known record")
    return
  }

  expect done.output.starts_with(start)
  _ = sources.read(done.output)
}
