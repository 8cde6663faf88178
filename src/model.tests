// Compares the program with a slow model, which lists every field of a generated record.
import ./accesses
import ./declarations
import ./report

table Scalar | text: Str | size: Int {
  char       | "char"    | 1
  short      | "short"   | 2
  int        | "int"     | 4
  double     | "double"  | 8
}

type Count = Int where 2 <= it <= 3
type Counts = List<Count> where it.size <= 2

// A member is a scalar, or else the record before this one, in up to two levels of array.
data MemberPlan { scalar: Scalar, is_nested: Bool, counts: Counts }
type MemberPlans = List<MemberPlan> where 1 <= it.size <= 3
data RecordPlan { is_union: Bool, members: MemberPlans }
type Plans = List<RecordPlan> where 1 <= it.size <= 3

type Content = scalar | whole | padding
data Piece { path: Text, start: Int, size: Int, content: Content }

// A scalar with a variable for each index, and the offset that a compiler would make of that.
data Pattern { path: Text, offset: Text }

data Model { name: Text, size: Int, alignment: Int, pieces: List<Piece>, patterns: List<Pattern> }

fn scalar_model(scalar: Scalar) -> Model {
  Model {
    name: scalar.text,
    size: scalar.size,
    alignment: scalar.size,
    pieces: [Piece { path: "", start: 0, size: scalar.size, content: :scalar }],
    patterns: [Pattern { path: "", offset: "0" }],
  }
}

fn moved(pieces: [Piece], prefix: Str, by: Int) -> List<Piece> {
  pieces.map(piece => Piece { ..piece, path: "{prefix}{piece.path}", start: piece.start + by })
}

fn array_model(element: Model, count: Int, variable: Str) -> Model {
  size = element.size * count
  var pieces: List<Piece> = [Piece { path: "", start: 0, size, content: :whole }]
  for i in 0..count {
    pieces.append(moved(element.pieces, "[{i}]", i * element.size))
  }

  var patterns = List<Pattern>()
  for index in ["1", variable, "{variable} - 2", "-{variable} + 1"] {
    patterns.append(element.patterns.map(inner => Pattern {
      path: "[{index}]{inner.path}",
      offset: "{element.size} * ({index}) + {inner.offset}",
    }))
  }

  Model { ..element, size, pieces, patterns: thinned(patterns) }
}

// Keeps a spread of about 40, so that the test stays quick.
fn thinned(patterns: [Pattern]) -> List<Pattern> {
  step = patterns.size / 40 * 2 + 1
  List.filled_by(patterns.size.ceil_div(step), i => patterns[i * step])
}

// Returns the model of the last record, and the C that declares them all.
fn build(plans: [RecordPlan]) -> (Model, Text) {
  var model = scalar_model(:char), source = ""
  for depth, plan in plans {
    name = "{if plan.is_union { "union" } else { "struct" }} r{depth}"
    var record = Model { name, size: 0, alignment: 1, pieces: [], patterns: [] }
    var covered = Set<Int>()
    source.add("{name} \{")
    for position, member in plan.members {
      var inner = if member.is_nested { model } else { scalar_model(member.scalar) }
      source.add("{inner.name} m{position}{member.counts.map(n => "[{n}]").join("")};")
      for level, count in reverse member.counts {
        inner = array_model(inner, count, "i{depth}{level}")
      }

      var start = if plan.is_union { 0 } else { record.size }
      while start % inner.alignment != 0 { start += 1 }
      for byte in start..start + inner.size { covered.add(byte) }
      record.size = max(record.size, start + inner.size)
      record.alignment = max(record.alignment, inner.alignment)
      record.pieces.append(moved(inner.pieces, ".m{position}", start))
      record.patterns.append(inner.patterns.map(each => Pattern {
        path: ".m{position}{each.path}",
        offset: "{start} + {each.offset}",
      }))
    }

    source.add("};\n")
    while record.size % record.alignment != 0 { record.size += 1 }
    record.pieces.push(Piece { path: "", start: 0, size: record.size, content: :whole })
    for byte in 0..record.size {
      if covered.has(byte) { continue }
      record.pieces.push(Piece { path: " + {byte}", start: byte, size: 1, content: :padding })
    }

    model = record
  }

  (model, source)
}

fn field_text(path: Str) -> Text {
  if path.strip_prefix(".") is some(members) { "p->{members}" } else { "*p" }
}

fn expected_readings(model: Model, at: Int, width: Int) -> List<Text> {
  here = model.pieces.filter(piece => piece.start <= at < piece.start + piece.size)
  same_size =
    here.filter(piece => piece.start == at and piece.size == width and piece.content != :padding)
  var found = List<Text>(), overruns = List<Text>()
  for piece in same_size {
    is_wrapper = same_size.any(other => other != piece and other.path.starts_with(piece.path))
    if not is_wrapper { found.push("exact {field_text(piece.path)}") }
  }

  for piece in here {
    if piece.content != :scalar or same_size.has(piece) { continue }
    rest: Text = if at > piece.start { " + {at - piece.start}" } else { "" }
    address = "(char *)&{field_text(piece.path)}{rest}"
    if at + width <= piece.start + piece.size {
      found.push("part {address}")
    } else {
      overruns.push("overrun {address}")
    }
  }

  if found.is_empty() { found = overruns }
  for piece in here.filter(each => each.content == :padding) {
    pointer: Text = if piece.path.starts_with(".") {
      "&{field_text(piece.path)}"
    } else {
      "p{piece.path}"
    }

    found.push("padding (char *){pointer}")
  }

  found.sorted()
}

// Returns all the readings of each line, from the best to the worst.
fn actual_readings(model: Model, source: Str, lines: [Text]) -> List<List<Text>> {
  var names = declarations.parse(source) catch e { panic("{e}") }
  text = "{model.name} *p;\n{lines.join("\n")}"
  list = accesses.parse(edit names, text) catch e { panic("{e}") }
  var found = List<List<Text>>()
  report.each_ranked(names.layout, list, 8, (access, ranked) => {
    found.push(ranked.map(each => "{each.reading.fit} {each.reading.text(names, access)}"))
  })

  found
}

type Width = Int where 1 <= it <= 8

test "a fixed offset has just the model's readings" (plans: Plans, first: u16, width: Width) {
  (model, source) = build(plans)
  var probes = List<(Int, Int)>()
  for i in 0..min(model.size, 16) {
    for bytes in [1, 2, 4, 8, width, 3 * width] {
      probes.push(((Int(first) + i) % model.size, bytes))
    }
  }

  found = actual_readings(model, source, probes.map(((at, bytes)) => "p + {at} : {bytes}"))
  for i, (at, bytes) in probes {
    expect found[i].sorted() == expected_readings(model, at, bytes)

    // The neighbors here pull every way, but none may put a worse fit first.
    expect found[i].map(text => not text.starts_with("exact")).is_sorted()
  }
}

test "the field that a compiler started from is among the readings" (plans: Plans) {
  (model, source) = build(plans)
  patterns = thinned(model.patterns)
  found = actual_readings(model, source, patterns.map(each => "p + {each.offset}"))
  for i, pattern in patterns { expect found[i].has("exact {field_text(pattern.path)}") }
}

test "an enclosing record's other fields are found from inside it" (
  inner_plans: Plans,
  outer: RecordPlan,
) {
  (inner, _) = build(inner_plans)
  (model, source) = build(inner_plans + [outer])
  for position, member in outer.members {
    if not member.is_nested { continue }
    start =
      model.pieces.first_where(piece => piece.path == ".m{position}")?.start else panic("listed")
    others = model.pieces
      .filter(piece => piece.content == :scalar and not piece.path.starts_with(".m{position}"))
      .filter(piece => not start <= piece.start < start + inner.size)
    probes = others.first_items(10) + others.last_items(10)
    found =
      actual_readings(inner, source, probes.map(each => "p + {each.start - start} : {each.size}"))
    pointer = "container_of(p, {model.name}, m{position}{"[0]".repeat(member.counts.size)})"
    for i, piece in probes { expect found[i].has("exact {pointer}->{piece.path[1..]}") }
  }
}
