// Compares the program with a slow model, on generated records and accesses.
import sim
import ./expected { Answer, Question, Sum }
import ./lists
import ./plans { Model, Plans, RecordPlan, Records, Scalar }
import ./questions {
  in_elements, in_places, places_in, planted, scalars, some_of, some_places, variables,
}
import ./report

// Returns all the readings of each access, from the best to the worst, as "1. exact p->m0".
fn actual_readings(
  records: Records,
  base: Model,
  questions: [Question],
  near: Size = 8,
) -> List<List<Text>> {
  text = "{base.name} *p; {variables}\n{questions.map(each => each.text()).join("\n")}"
  (names, list) = lists.parse(records.source, text)
  var found = List<List<Text>>()
  report.each_ranked(names.layout, list, near, (access, ranked) => {
    found.push(
      ranked.map(each => "{each.rank}. {each.reading.fit} {each.reading.text(names, access)}")
    )
  })

  found
}

fn has_exact(found: [Text], answer: Answer) -> Bool {
  wanted = ". exact {answer.text()}"
  found.any(text => text.ends_with(wanted))
}

fn expect_model(records: Records, base: Model, questions: [Question]) {
  for at, found in actual_readings(records, base, questions, near: 0) {
    asked = "{records.source}{base.name} *p; {questions[at].text()}"
    expect (asked, found.sorted())
      == (asked, expected.ranked(records, base, questions[at]).sorted())
  }

  // The neighbors here pull every way, but none may put a worse fit first.
  for found in actual_readings(records, base, questions) {
    expect found.map(text => not text.contains(". exact ")).is_sorted()
  }
}

// Expects to find each enclosing record's fields, unless they start inside the record further in.
fn expect_found_around(records: Records, models: [Model], count: Int, is_indexed: Bool) {
  places = places_in(models)
  var questions = List<Question>(), wanted = List<Answer>()
  for place in some_places(places, models) {
    inner = places[place.inner else continue]
    others =
      scalars(models[place.depth]).filter(field => not field.path.starts_with(".{place.member}"))
    for field in some_of(others, count) {
      made = planted(field, is_indexed)
      question = made.question.moved(-place.start)
      if expected.starts_inside(models[inner.depth], question.moved(inner.start)) { continue }
      pointer = "container_of(p, {models[place.depth].name}, {place.designator})"
      questions.push(question)
      wanted.push(Answer { ..made.answer, pointer })
    }
  }

  for at, found in actual_readings(records, models[0], questions) {
    expect has_exact(found, wanted[at])
  }
}

type Width = Int where 1 <= it <= 8

test "a fixed offset has just the model's readings" (shapes: Plans, first: u16, width: Width) {
  records = plans.build(shapes)
  base = records.models[shapes.size - 1]
  var questions = List<Question>()
  for i in 0..min(base.size, 16) {
    for bytes in [1, 2, 4, 8, width, 3 * width] {
      questions.push(Question {
        offset: Sum { constant: (Int(first) + i) % base.size },
        width: bytes,
      })
    }
  }

  expect_model(records, base, questions)
}

test "the field that a compiler started from is among the readings" (shapes: Plans) {
  records = plans.build(shapes)
  base = records.models[shapes.size - 1]
  made = some_of(scalars(base), 40).map(field => planted(field))
  found = actual_readings(records, base, made.map(each => each.question))
  for at, each in made { expect has_exact(found[at], each.answer) }
}

test "an enclosing record's other fields are found from inside it" (
  inner: Plans,
  outer: RecordPlan,
) {
  records = plans.build(inner + [outer])
  expect_found_around(records, records.models[inner.size - 1..], 20, is_indexed: false)
}

test "an indexed field is found however many records out it is" (base: RecordPlan, outer: Plans) {
  records = plans.build([base] + outer)
  expect_found_around(records, records.models, 8, is_indexed: true)
}

test "an indexed access has just the model's readings, in or around the base" (shapes: Plans) {
  records = plans.build(shapes)
  base = sim.one_of(records.models)
  expect_model(records, base, in_elements(base, 20))
}

test "each enclosing record gives its own fields once, out to one that explains the access" (
  base: RecordPlan,
  outer: Plans,
) {
  records = plans.build([base] + outer)
  expect_model(records, records.models[0], in_places(records.models))
}

test "a void pointer has just the model's readings" (shapes: Plans) {
  records = plans.build(shapes)
  questions = records.models.flat_map(model => in_elements(model, 6))
  expect_model(records, expected.void, questions)
}

test "a pointer to a scalar has just the model's readings" (shapes: Plans, scalar: Scalar) {
  records = plans.build(shapes)
  base = plans.scalar_model(scalar)
  expect_model(records, base, in_elements(base, 2) + in_places([base] + records.models))
}
