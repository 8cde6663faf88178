// Compares the program with a slow model, which lists every field of a generated record.
import sim
import ./accesses
import ./declarations
import ./readings { Reading }
import ./report
import ./scope { Scope }
import ./search

table Scalar | text: Str | size: Int {
  char       | "char"    | 1
  short      | "short"   | 2
  int        | "int"     | 4
  double     | "double"  | 8
}

type Count = Int where 2 <= it <= 3
type Counts = List<Count> where it.size <= 2

// A member is a scalar, or else the record before this one, in up to two levels of array.
// It may be wrapped in an anonymous struct, which changes neither its path nor its offset.
data MemberPlan { scalar: Scalar, is_nested: Bool, counts: Counts, is_wrapped: Bool }
type MemberPlans = List<MemberPlan> where 1 <= it.size <= 3
data RecordPlan { is_union: Bool, members: MemberPlans }
type Plans = List<RecordPlan> where 1 <= it.size <= 3

type Content = scalar | whole | padding
data Piece { path: Text, start: Int, size: Int, content: Content }

// A scalar with a variable for each index, and the offset that a compiler would make of that.
// `start` is the offset when every variable is 0.
data Pattern { path: Text, offset: Text, start: Int }

data Model { name: Text, size: Int, alignment: Int, pieces: List<Piece>, patterns: List<Pattern> }

fn scalar_model(scalar: Scalar) -> Model {
  Model {
    name: scalar.text,
    size: scalar.size,
    alignment: scalar.size,
    pieces: [Piece { path: "", start: 0, size: scalar.size, content: :scalar }],
    patterns: [Pattern { path: "", offset: "0", start: 0 }],
  }
}

fn moved(pieces: [Piece], prefix: Str, by: Int) -> List<Piece> {
  pieces.map(piece => Piece { ..piece, path: "{prefix}{piece.path}", start: piece.start + by })
}

fn array_model(element: Model, count: Int, variable: Str) -> Model {
  size = element.size * count
  var pieces: List<Piece> = [Piece { path: "", start: 0, size, content: :whole }]
  for i in 0..count {
    pieces.append(moved(element.pieces, "[{i}]", i * element.size))
  }

  var patterns = List<Pattern>()
  indexes: List<(Text, Int)> = [
    ("1", 1),
    (variable, 0),
    ("{variable} - 2", -2),
    ("-{variable} + 1", 1),
  ]
  for (index, first) in indexes {
    patterns.append(element.patterns.map(inner => Pattern {
      path: "[{index}]{inner.path}",
      offset: "{element.size} * ({index}) + {inner.offset}",
      start: element.size * first + inner.start,
    }))
  }

  Model { ..element, size, pieces, patterns: thinned(patterns) }
}

// Keeps a spread of about 40, so that the test stays quick.
fn thinned(patterns: [Pattern]) -> List<Pattern> {
  step = patterns.size / 40 * 2 + 1
  List.filled_by(patterns.size.ceil_div(step), i => patterns[i * step])
}

// Returns the model of the last record, and the C that declares them all.
fn build(plans: [RecordPlan]) -> (Model, Text) {
  var model = scalar_model(:char), source = ""
  for depth, plan in plans {
    name = "{if plan.is_union { "union" } else { "struct" }} r{depth}"
    var record = Model { name, size: 0, alignment: 1, pieces: [], patterns: [] }
    var covered = Set<Int>()
    source.add("{name} \{")
    for position, member in plan.members {
      var inner = if member.is_nested { model } else { scalar_model(member.scalar) }
      declared = "{inner.name} m{position}{member.counts.map(n => "[{n}]").join("")};"
      source.add(if member.is_wrapped { "struct \{{declared}};" } else { declared })
      for level, count in reverse member.counts {
        inner = array_model(inner, count, "i{depth}{level}")
      }

      var start = if plan.is_union { 0 } else { record.size }
      while start % inner.alignment != 0 { start += 1 }
      for byte in start..start + inner.size { covered.add(byte) }
      record.size = max(record.size, start + inner.size)
      record.alignment = max(record.alignment, inner.alignment)
      record.pieces.append(moved(inner.pieces, ".m{position}", start))
      record.patterns.append(inner.patterns.map(each => Pattern {
        path: ".m{position}{each.path}",
        offset: "{start} + {each.offset}",
        start: start + each.start,
      }))
    }

    source.add("};\n")
    while record.size % record.alignment != 0 { record.size += 1 }
    record.pieces.push(Piece { path: "", start: 0, size: record.size, content: :whole })
    for byte in 0..record.size {
      if covered.has(byte) { continue }
      record.pieces.push(Piece { path: " + {byte}", start: byte, size: 1, content: :padding })
    }

    model = record
  }

  (model, source)
}

fn field_text(path: Str) -> Text {
  if path.strip_prefix(".") is some(members) { "p->{members}" } else { "*p" }
}

fn expected_readings(model: Model, at: Int, width: Int) -> List<Text> {
  here = model.pieces.filter(piece => piece.start <= at < piece.start + piece.size)
  same_size =
    here.filter(piece => piece.start == at and piece.size == width and piece.content != :padding)
  var found = List<Text>(), overruns = List<Text>()
  for piece in same_size {
    is_wrapper = same_size.any(other => other != piece and other.path.starts_with(piece.path))
    if not is_wrapper { found.push("exact {field_text(piece.path)}") }
  }

  for piece in here {
    if piece.content != :scalar or same_size.has(piece) { continue }
    rest: Text = if at > piece.start { " + {at - piece.start}" } else { "" }
    address = "(char *)&{field_text(piece.path)}{rest}"
    if at + width <= piece.start + piece.size {
      found.push("part {address}")
    } else {
      overruns.push("overrun {address}")
    }
  }

  if found.is_empty() { found = overruns }
  for piece in here.filter(each => each.content == :padding) {
    pointer: Text = if piece.path.starts_with(".") {
      "&{field_text(piece.path)}"
    } else {
      "p{piece.path}"
    }

    found.push("padding (char *){pointer}")
  }

  found.sorted()
}

// Returns all the readings of each line, from the best to the worst.
fn actual_readings(model: Model, source: Str, lines: [Text]) -> List<List<Text>> {
  var names = declarations.parse(source) catch e { panic("{e}") }
  text = "{model.name} *p;\n{lines.join("\n")}"
  list = accesses.parse(edit names, text) catch e { panic("{e}") }
  var found = List<List<Text>>()
  report.each_ranked(names.layout, list, 8, (access, ranked) => {
    found.push(ranked.map(each => "{each.reading.fit} {each.reading.text(names, access)}"))
  })

  found
}

type Width = Int where 1 <= it <= 8

test "a fixed offset has just the model's readings" (plans: Plans, first: u16, width: Width) {
  (model, source) = build(plans)
  var probes = List<(Int, Int)>()
  for i in 0..min(model.size, 16) {
    for bytes in [1, 2, 4, 8, width, 3 * width] {
      probes.push(((Int(first) + i) % model.size, bytes))
    }
  }

  found = actual_readings(model, source, probes.map(((at, bytes)) => "p + {at} : {bytes}"))
  for i, (at, bytes) in probes {
    expect found[i].sorted() == expected_readings(model, at, bytes)

    // The neighbors here pull every way, but none may put a worse fit first.
    expect found[i].map(text => not text.starts_with("exact")).is_sorted()
  }
}

test "the field that a compiler started from is among the readings" (plans: Plans) {
  (model, source) = build(plans)
  patterns = thinned(model.patterns)
  found = actual_readings(model, source, patterns.map(each => "p + {each.offset}"))
  for i, pattern in patterns { expect found[i].has("exact {field_text(pattern.path)}") }
}

test "an enclosing record's other fields are found from inside it" (
  inner_plans: Plans,
  outer: RecordPlan,
) {
  (inner, _) = build(inner_plans)
  (model, source) = build(inner_plans + [outer])
  for position, member in outer.members {
    if not member.is_nested { continue }
    start =
      model.pieces.first_where(piece => piece.path == ".m{position}")?.start else panic("listed")
    others = model.pieces
      .filter(piece => piece.content == :scalar and not piece.path.starts_with(".m{position}"))
      .filter(piece => not start <= piece.start < start + inner.size)
    probes = others.first_items(10) + others.last_items(10)
    found =
      actual_readings(inner, source, probes.map(each => "p + {each.start - start} : {each.size}"))
    pointer = "container_of(p, {model.name}, m{position}{"[0]".repeat(member.counts.size)})"
    for i, piece in probes { expect found[i].has("exact {pointer}->{piece.path[1..]}") }
  }
}

// A record that a base is in, or is. Each way out from the base makes a place of its own.
data Place {
  depth: Size,            // How many records out it is
  designator: Text = "",  // The path from the record to the base
  start: Int = 0,         // How far into the record the base is
  inner: Size? = none,    // The place that's one record further in
  member: Text = "",      // The member that holds that one
  way_in: Text = "",      // The same, with an index of 0 for each array
  is_wrapped: Bool = false,
}

// Records that each may hold the one before. The base points to the first.
data Nest { source: Text, models: List<Model>, places: List<Place> }

fn nest_of(plans: [RecordPlan]) -> Nest {
  built = List.filled_by(plans.size, depth => build(plans[..depth + 1]))
  var places: List<Place> = [Place { depth: 0 }]
  for depth in 1..plans.size {
    for at, inner in copy places {
      for position, plan in plans[depth].members {
        if inner.depth != depth - 1 or not plan.is_nested { continue }
        member = "m{position}"
        way_in = "{member}{"[0]".repeat(plan.counts.size)}"
        piece =
          built[depth].0.pieces.first_where(each => each.path == ".{member}") else panic("listed")
        places.push(Place {
          depth,
          designator: if depth == 1 { way_in } else { "{way_in}.{inner.designator}" },
          start: piece.start + inner.start,
          inner: at,
          member,
          way_in,
          is_wrapped: plan.is_wrapped,
        })
      }
    }
  }

  Nest { source: built[plans.size - 1].1, models: built.map(each => each.0), places }
}

fn Nest.pointer(self, place: Place) -> Text {
  "container_of(p, {@models[place.depth].name}, {place.designator})"
}

// Whether an access that starts this far from the base starts inside a place's record.
fn Nest.starts_inside(self, place: Place, start: Int) -> Bool {
  0 <= place.start + start < @models[place.depth].size
}

// Returns some of a place's fields, with their offsets from the base.
fn Nest.fields(self, place: Place, count: Int) -> List<Pattern> {
  all = @models[place.depth].patterns
  List.filled_by(min(count, all.size), _ => {
    field = all[Sim.below(all.size)]
    Pattern { ..field, offset: "{field.offset} - {place.start}", start: field.start - place.start }
  })
}

// Returns the readings of an address that pass `keep`.
fn search_for(
  edit names: Scope,
  model: Model,
  offset: Str,
  keep: fn(Reading) -> Bool,
) -> List<Text> {
  list = accesses.parse(edit names, "{model.name} *p;\np + {offset}") catch e { panic("{e}") }
  search.readings_of(names.layout, list[0]).filter(keep).map(each => each.text(names, list[0]))
}

test "an indexed field is found however many records out it is" (base: RecordPlan, outer: Plans) {
  nest = nest_of([base] + outer)
  var names = declarations.parse(nest.source) catch e { panic("{e}") }
  for place in nest.places {
    inner = place.inner else continue
    for field in nest.fields(place, 8) {
      if field.path.starts_with(".{place.member}") { continue }
      if nest.starts_inside(nest.places[inner], field.start) { continue }
      found = search_for(edit names, nest.models[0], field.offset, _ => true)
      expect found.has("{nest.pointer(place)}->{field.path[1..]}")
    }
  }
}

// Works out the readings in enclosing records by asking about a pointer to each record itself.
fn expected_around(edit names: Scope, nest: Nest, access: Pattern) -> List<Text> {
  var found = List<Text>(), lets_through = List<Bool>(), base_has_reading = false
  for place in nest.places {
    if place.inner is some(inner) and not lets_through[inner] {
      lets_through.push(false)
      continue
    }

    // What the base points to is *p or p[i], and an enclosing record is just one.
    offset = "{access.offset} + {place.start}"
    own = search_for(edit names, nest.models[place.depth], offset, reading => {
      index = reading.pointer_index()
      reading.way_out.is_empty()
        and not reading.is_far
        and index.constant == 0
        and (place.depth == 0 or index.terms.is_empty())
    })

    lets_through.push(own.is_empty() or not nest.starts_inside(place, access.start))
    if place.depth == 0 {
      base_has_reading = not own.is_empty()
      continue
    }

    // A record further in has listed its own fields, and p[1] covers an array of bases. Only such
    // an array in an anonymous member is listed both ways, if *p and p[i] have no reading.
    covers_array = place.depth == 1 and (base_has_reading or not place.is_wrapped)
    listed = "p->{if covers_array { place.member } else { place.way_in }}"
    fresh = own.filter(text => not text.contains(listed))
    found.append(fresh.map(text => text.replace("p", nest.pointer(place))))
  }

  found.sorted()
}

test "each enclosing record gives its own fields once, out to one that explains the access" (
  base: RecordPlan,
  outer: Plans,
) {
  nest = nest_of([base] + outer)
  var names = declarations.parse(nest.source) catch e { panic("{e}") }
  for place in nest.places {
    for access in nest.fields(place, 4) {
      found =
        search_for(edit names, nest.models[0], access.offset, each => not each.way_out.is_empty())
      expect found.sorted() == expected_around(edit names, nest, access)
    }
  }
}
