// Compares the program with a slow model, on generated records and accesses.
import sim
import ./accesses
import ./declarations
import ./expected { Answer, Question, Sum }
import ./plans { Field, Model, Plans, RecordPlan, Records, Scalar }
import ./report

// Returns all the readings of each access, from the best to the worst, as "1. exact p->m0".
fn actual_readings(
  records: Records,
  base: Model,
  questions: [Question],
  near: Size = 8,
) -> List<List<Text>> {
  var names = declarations.parse(records.source) catch e { panic("{e}") }
  variables = List.filled_by(10, at => "v{at}").join(", ")
  text = "{base.name} *p; int {variables};\n{questions.map(each => each.text()).join("\n")}"
  list = accesses.parse(edit names, text) catch e { panic("{e}") }
  var found = List<List<Text>>()
  report.each_ranked(names.layout, list, near, (access, ranked) => {
    found.push(
      ranked.map(each => "{each.rank}. {each.reading.fit} {each.reading.text(names, access)}")
    )
  })

  found
}

fn has_exact(found: [Text], answer: Answer) -> Bool {
  wanted = ". exact {answer.text()}"
  found.any(text => text.ends_with(wanted))
}

fn expect_model(records: Records, base: Model, questions: [Question]) {
  for at, found in actual_readings(records, base, questions, near: 0) {
    asked = "{records.source}{base.name} *p; {questions[at].text()}"
    expect (asked, found.sorted())
      == (asked, expected.ranked(records, base, questions[at]).sorted())
  }

  // The neighbors here pull every way, but none may put a worse fit first.
  for found in actual_readings(records, base, questions) {
    expect found.map(text => not text.contains(". exact ")).is_sorted()
  }
}

// An access that a compiler would make for a field, and the reading that it started from.
data Planted { question: Question, answer: Answer }

// Each array has its own variable, in one of a few forms. The access has the field's type or its
// width, or neither.
fn planted(field: Field, is_indexed: Bool = true) -> Planted {
  var offset = Sum { constant: field.start }, indexes: List<Sum> = [Sum {}]
  for variable, array in field.arrays {
    forms = [(0, 0), (0, (array.count else 9) - 1), (0, 1), (1, 0), (1, 0), (1, -2), (-1, 1)]
    (factor, constant) = forms[Sim.below(if is_indexed { forms.size } else { 3 })]
    indexes.push(Sum { constant, factors: List.filled(variable, 0) + [factor] })
    offset.constant += constant * array.stride
    offset.factors.push(factor * array.stride)
  }

  question = match Sim.below(3) {
    0 if field.content is :scalar => Question { offset }
    1 if not field.type_name.is_empty() => Question {
      offset,
      width: field.size,
      cast: field.type_name,
    }
    else => Question { offset, width: field.size }
  }

  Planted { question, answer: Answer { field, indexes } }
}

// Returns the same access, or one that's a little off, or has another width, type or stride.
fn varied(take question: Question) -> Question {
  if Sim.below(3) == 0 {
    question.offset.constant += sim.one_of([-8, -4, -2, -1, 1, 2, 4, 8])
  }

  if Sim.below(8) == 0 {
    question.offset.factors.push(sim.one_of([-8, -4, 1, 2, 4, 8, 12, 16]))
  }

  if Sim.below(8) == 0 {
    question.offset.constant -= 97 * question.offset.factors.sum()
  }

  scalar = sim.one_of(Scalar.all)
  match Sim.below(6) {
    0 => Question { offset: question.offset }
    1 => Question { offset: question.offset, width: 1 + Sim.below(24) }
    2 => Question { offset: question.offset, width: scalar.size, cast: scalar.text }
    3 => Question { offset: question.offset, width: question.width }
    else => question
  }
}

fn some_of(fields: [Field], count: Int) -> List<Field> {
  sized = fields.filter(field => field.size > 0)
  List.filled_by(min(count, 2 * sized.size), _ => sim.one_of(sized))
}

fn scalars(model: Model) -> List<Field> { model.fields.filter(field => field.content is :scalar) }

// A record that a base is in, or is. Each way out from the base makes a place of its own.
data Place {
  depth: Size,            // How many records out it is
  designator: Text = "",  // The path from the record to the base
  start: Int = 0,         // How far into the record the base is
  inner: Size? = none,    // The place that's one record further in
  member: Text = "",      // The member that holds that one
}

// The base points to the first of the models.
fn places_in(models: [Model]) -> List<Place> {
  var places: List<Place> = [Place { depth: 0 }]
  for depth in 1..models.size {
    for at, inner in copy places {
      for slot in models[depth].slots {
        if slot.holds != models[inner.depth].name { continue }
        places.push(Place {
          depth,
          designator: if inner.depth == 0 {
            slot.way_in
          } else {
            "{slot.way_in}.{inner.designator}"
          },
          start: slot.start + inner.start,
          inner: at,
          member: slot.name,
        })
      }
    }
  }

  places
}

// The work grows with both the places and the fields, so only some of the largest nests' places
// are asked about.
fn some_places(places: [Place], models: [Model]) -> List<Place> {
  var kept = copy places
  most = 1 + 5_000 / (places.size * models.sum(model => model.fields.size))
  while kept.size > most { _ = kept.swap_remove(Sim.below(kept.size)) }
  kept
}

// Makes accesses near the fields of *p, p[1], p[i] and the like.
fn in_elements(base: Model, count: Int) -> List<Question> {
  some_of(base.fields, count).map(field => {
    var question = varied(planted(field).question).moved(base.size * sim.one_of([0, 0, 0, 1, -1]))
    question.offset.factors.push(base.size * sim.one_of([0, 0, 0, 1, -1, 2]))
    question
  })
}

// Makes accesses near the fields of the first model, and of each record around it.
fn in_places(models: [Model]) -> List<Question> {
  some_places(places_in(models), models).flat_map(place => {
    some_of(models[place.depth].fields, 4)
      .map(field => varied(planted(field).question).moved(-place.start))
  })
}

// Expects to find each enclosing record's fields, unless they start inside the record further in.
fn expect_found_around(records: Records, models: [Model], count: Int, is_indexed: Bool) {
  places = places_in(models)
  var questions = List<Question>(), wanted = List<Answer>()
  for place in some_places(places, models) {
    inner = places[place.inner else continue]
    others =
      scalars(models[place.depth]).filter(field => not field.path.starts_with(".{place.member}"))
    for field in some_of(others, count) {
      made = planted(field, is_indexed)
      question = made.question.moved(-place.start)
      if expected.starts_inside(models[inner.depth], question.moved(inner.start)) { continue }
      pointer = "container_of(p, {models[place.depth].name}, {place.designator})"
      questions.push(question)
      wanted.push(Answer { ..made.answer, pointer })
    }
  }

  for at, found in actual_readings(records, models[0], questions) {
    expect has_exact(found, wanted[at])
  }
}

type Width = Int where 1 <= it <= 8

test "a fixed offset has just the model's readings" (shapes: Plans, first: u16, width: Width) {
  records = plans.build(shapes)
  base = records.models[shapes.size - 1]
  var questions = List<Question>()
  for i in 0..min(base.size, 16) {
    for bytes in [1, 2, 4, 8, width, 3 * width] {
      questions.push(Question {
        offset: Sum { constant: (Int(first) + i) % base.size },
        width: bytes,
      })
    }
  }

  expect_model(records, base, questions)
}

test "the field that a compiler started from is among the readings" (shapes: Plans) {
  records = plans.build(shapes)
  base = records.models[shapes.size - 1]
  made = some_of(scalars(base), 40).map(field => planted(field))
  found = actual_readings(records, base, made.map(each => each.question))
  for at, each in made { expect has_exact(found[at], each.answer) }
}

test "an enclosing record's other fields are found from inside it" (
  inner: Plans,
  outer: RecordPlan,
) {
  records = plans.build(inner + [outer])
  expect_found_around(records, records.models[inner.size - 1..], 20, is_indexed: false)
}

test "an indexed field is found however many records out it is" (base: RecordPlan, outer: Plans) {
  records = plans.build([base] + outer)
  expect_found_around(records, records.models, 8, is_indexed: true)
}

test "an indexed access has just the model's readings, in or around the base" (shapes: Plans) {
  records = plans.build(shapes)
  base = sim.one_of(records.models)
  expect_model(records, base, in_elements(base, 20))
}

test "each enclosing record gives its own fields once, out to one that explains the access" (
  base: RecordPlan,
  outer: Plans,
) {
  records = plans.build([base] + outer)
  expect_model(records, records.models[0], in_places(records.models))
}

test "a void pointer has just the model's readings" (shapes: Plans) {
  records = plans.build(shapes)
  questions = records.models.flat_map(model => in_elements(model, 6))
  expect_model(records, expected.void, questions)
}

test "a pointer to a scalar has just the model's readings" (shapes: Plans, scalar: Scalar) {
  records = plans.build(shapes)
  base = plans.scalar_model(scalar)
  expect_model(records, base, in_elements(base, 2) + in_places([base] + records.models))
}
