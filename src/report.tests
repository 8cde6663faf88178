// Compares what's printed with the model's readings.
import sim
import ./expected { Question }
import ./lists
import ./plans { Model, Plans, Records }
import ./questions

// Returns the lines that are printed for one access, after its heading.
fn printed(records: Records, base: Model, question: Question, show_all: Bool) -> List<Text> {
  source = "{base.name} *p; {questions.variables}\n{question.text()}"
  (names, list) = lists.parse(records.source, source)
  var output = List<u8>()
  unread = write_all(names, list, Options { show_all, near: 8 }, bytes => output.extend(bytes))
  lines = output.utf8_lossy().lines().map(line => "{line}")
  expect lines[0] == "2: {question.text()}"
  expect unread == Int(lines[1].starts_with("  no reading: "))
  lines[1..]
}

// Tells a reading's fit from the words of its reason.
fn fit_in(reason: Str) -> Str {
  if reason.starts_with("padding in ") { return "padding" }
  if reason.starts_with("part of ") or reason.starts_with("inside ") { return "part" }
  if reason.starts_with("starts in ") { return "overrun" }
  if reason.contains(", the right width") or reason.contains(" starts here") {
    "exact"
  } else {
    reason
  }
}

// Describes each printed reading as the model does.
fn readings_in(lines: [Text]) -> List<Text> {
  var found = List<Text>()
  for at, line in lines {
    if not line.starts_with("     ") { continue }
    (rank, some(path)) = lines[at - 1].trim().cut(' ') else panic("a reason follows its path")
    found.push("{rank} {fit_in(line.trim())} {path}")
  }

  found.sorted()
}

fn expect_printed(records: Records, base: Model, question: Question) {
  wanted = expected.ranked(records, base, question).sorted()
  best = wanted.filter(each => each.starts_with("1. "))
  for show_all in [false, true] {
    lines = printed(records, base, question, show_all)
    shown = if show_all { wanted } else { best }
    expect readings_in(lines) == shown
    expect lines[0].starts_with("  no reading: ") == wanted.is_empty()
    expect (lines[0] == "  {best.size} readings are equally good") == (best.size > 1)
    hidden = wanted.size - shown.size
    expect lines[lines.size - 1].starts_with("  ({hidden} more, ranked lower by ") == (hidden > 0)
    expect lines.size == 2 * shown.size + Int(best.size != 1) + Int(hidden > 0)
  }
}

test "every tie is printed, and each reason gives its reading's fit" (shapes: Plans) {
  records = plans.build(shapes)
  models = records.models[Sim.below(shapes.size)..]
  base = if Sim.below(5) == 4 { expected.void } else { models[0] }
  for question in questions.in_elements(models[0], 3) + questions.in_places(models).last_items(3) {
    expect_printed(records, base, question)
  }
}
