// Generates accesses that are at or near the fields of generated records.
import sim
import ./expected { Answer, Question, Sum }
import ./plans { Field, Model, Scalar }

// Declares the variables in order, so that an index lists them as the model does.
pub const variables = "int v0, v1, v2, v3, v4, v5, v6, v7, v8, v9;"

// An access that a compiler would make for a field, and the reading that it started from.
pub data Planted { question: Question, answer: Answer }

// Each array has its own variable, in one of a few forms. The access has the field's type or its
// width, or neither.
pub fn planted(field: Field, is_indexed: Bool = true) -> Planted {
  var offset = Sum { constant: field.start }, indexes: List<Sum> = [Sum {}]
  for variable, array in field.arrays {
    forms = [(0, 0), (0, (array.count else 9) - 1), (0, 1), (1, 0), (1, 0), (1, -2), (-1, 1)]
    (factor, constant) = forms[Sim.below(if is_indexed { forms.size } else { 3 })]
    indexes.push(Sum { constant, factors: List.filled(variable, 0) + [factor] })
    offset.constant += constant * array.stride
    offset.factors.push(factor * array.stride)
  }

  question = match Sim.below(3) {
    0 if field.content is :scalar => Question { offset }
    1 if not field.type_name.is_empty() => Question {
      offset,
      width: field.size,
      cast: field.type_name,
    }
    else => Question { offset, width: field.size }
  }

  Planted { question, answer: Answer { field, indexes } }
}

// Returns the same access, or one that's a little off, or has another width, type or stride.
fn varied(take question: Question) -> Question {
  if Sim.below(3) == 0 {
    question.offset.constant += sim.one_of([-8, -4, -2, -1, 1, 2, 4, 8])
  }

  if Sim.below(8) == 0 {
    question.offset.factors.push(sim.one_of([-8, -4, 1, 2, 4, 8, 12, 16]))
  }

  if Sim.below(8) == 0 {
    question.offset.constant -= 97 * question.offset.factors.sum()
  }

  scalar = sim.one_of(Scalar.all)
  match Sim.below(6) {
    0 => Question { offset: question.offset }
    1 => Question { offset: question.offset, width: 1 + Sim.below(24) }
    2 => Question { offset: question.offset, width: scalar.size, cast: scalar.text }
    3 => Question { offset: question.offset, width: question.width }
    else => question
  }
}

pub fn some_of(fields: [Field], count: Int) -> List<Field> {
  sized = fields.filter(field => field.size > 0)
  List.filled_by(min(count, 2 * sized.size), _ => sim.one_of(sized))
}

pub fn scalars(model: Model) -> List<Field> {
  model.fields.filter(field => field.content is :scalar)
}

// A record that a base is in, or is. Each way out from the base makes a place of its own.
pub data Place {
  depth: Size,            // How many records out it is
  designator: Text = "",  // The path from the record to the base
  start: Int = 0,         // How far into the record the base is
  inner: Size? = none,    // The place that's one record further in
  member: Text = "",      // The member that holds that one
}

// The base points to the first of the models.
pub fn places_in(models: [Model]) -> List<Place> {
  var places: List<Place> = [Place { depth: 0 }]
  for depth in 1..models.size {
    for at, inner in copy places {
      for slot in models[depth].slots {
        if slot.holds != models[inner.depth].name { continue }
        places.push(Place {
          depth,
          designator: if inner.depth == 0 {
            slot.way_in
          } else {
            "{slot.way_in}.{inner.designator}"
          },
          start: slot.start + inner.start,
          inner: at,
          member: slot.name,
        })
      }
    }
  }

  places
}

// The work grows with both the places and the fields, so only some of the largest nests' places
// are asked about.
pub fn some_places(places: [Place], models: [Model]) -> List<Place> {
  var kept = copy places
  most = 1 + 5_000 / (places.size * models.sum(model => model.fields.size))
  while kept.size > most { _ = kept.swap_remove(Sim.below(kept.size)) }
  kept
}

// Makes accesses near the fields of *p, p[1], p[i] and the like.
pub fn in_elements(base: Model, count: Int) -> List<Question> {
  some_of(base.fields, count).map(field => {
    var question = varied(planted(field).question).moved(base.size * sim.one_of([0, 0, 0, 1, -1]))
    question.offset.factors.push(base.size * sim.one_of([0, 0, 0, 1, -1, 2]))
    question
  })
}

// Makes accesses near the fields of the first model, and of each record around it.
pub fn in_places(models: [Model]) -> List<Question> {
  some_places(places_in(models), models).flat_map(place => {
    some_of(models[place.depth].fields, 4)
      .map(field => varied(planted(field).question).moved(-place.start))
  })
}
