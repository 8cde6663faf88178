// A slow model of the search and the ranks, from README.md and NOTES.md. It tries each field of a
// record in turn.
import ./plans { Array, Field, Model, Records, Scalar, Slot }
import ./readings { Fit }

// `constant` plus a multiple of each of the variables v0, v1 and so on.
pub data Sum { constant: Int = 0, factors: List<Int> = [] }

pub data Question { offset: Sum, width: Int? = none, cast: Text? = none }

// `indexes` has the pointer's index, and then one for each array of the field.
pub data Answer {
  pointer: Text = "p",
  field: Field,
  indexes: List<Sum>,
  rest: Int = 0,
  fit: Fit = :exact,
  is_far: Bool = false,
}

pub fn Sum.is_fixed(self) -> Bool { @factors.all(factor => factor == 0) }

pub fn Sum.text(self) -> Text {
  var parts = List<Text>()
  for variable, factor in @factors {
    if factor != 0 { parts.push("{factor}*v{variable}") }
  }

  if @constant != 0 or parts.is_empty() { parts.push("{@constant}") }
  " {parts.join(" + ")}".replace("+ -", "- ").replace(" 1*", " ").replace("-1*", "-").trim()
}

pub fn Question.text(self) -> Text {
  address = "p + {@offset.text()}"
  if @cast is some(name) { return "*({name} *)({address})" }
  if @width is some(width) { "{address} : {width}" } else { address }
}

pub fn Question.moved(self, by: Int) -> Question {
  Question { ..self, offset: Sum { ..@offset, constant: @offset.constant + by } }
}

fn Answer.path(self) -> Text {
  var path = ""
  for at, piece in @field.path.split('#').list() {
    path.add(if at == 0 { piece } else { "{@indexes[at].text()}{piece}" })
  }

  path
}

pub fn Answer.text(self) -> Text {
  (index, path) = (@indexes[0].text(), @path())
  var text = if index != "0" {
    "&{@pointer}[{index}]{path}"
  } else if path.is_empty() {
    @pointer
  } else {
    "&{@pointer}->{path[1..]}"
  }

  if @fit is :exact and @field.content is not :bit_fields {
    return if text.starts_with("&") { text[1..] } else { "*{text}" }
  }

  if @field.skip + @rest > 0 { text.add(" + {@field.skip + @rest}") }
  "(char *){text}"
}

// Whether an index can be inside its array while its variables are from 0 to `most`.
fn can_reach(index: Sum, count: Int?, most: Int) -> Bool {
  lowest = index.constant + most * index.factors.sum(factor => min(factor, 0))
  highest = index.constant + most * index.factors.sum(factor => max(factor, 0))
  end = count else return highest >= 0
  highest >= 0 and lowest < end and index.factors.all(factor => factor.abs() < end)
}

fn fit_of(field: Field, rest: Int, question: Question) -> Fit? {
  is_whole = rest == 0 and (question.width else field.size) == field.size
  match field.content {
    :padding => :padding
    :scalar | :bit_fields if is_whole => :exact
    :scalar | :bit_fields => if rest + (question.width else 1) <= field.size {
      :part
    } else {
      :overrun
    }
    :array if is_whole and question.width is not none => :exact
    :record(is_wrapper)
      if is_whole
        and (not is_wrapper or question.width is none or question.cast == field.type_name) => :exact
    else => none
  }
}

// Lists each way to choose the rest of a field's indexes, so that they use up the offset `left`.
// The first level is the pointer, which has no bounds.
fn answers_in(
  field: Field,
  levels: [Array],
  question: Question,
  left: Sum,
  chosen: [Sum],
  is_far: Bool,
) -> List<Answer> {
  var found = List<Answer>()
  level = levels.get(chosen.size) else {
    rest = left.constant - field.start
    if left.is_fixed()
        and 0 <= rest < max(field.size, 1)
        and fit_of(field, rest, question) is some(fit) {
      found.push(Answer { field, indexes: chosen, rest, fit, is_far })
    }

    return found
  }

  // A pointer to a record that ends in a flexible array isn't indexed.
  if level.stride == 0 {
    return answers_in(field, levels, question, left, chosen + [Sum {}], is_far)
  }

  factors = left.factors.map(factor => factor / level.stride)
  inner = Sum { factors: left.factors.map(factor => factor % level.stride) }
  nearest = (left.constant - level.start).floor_div(level.stride)
  slack = 1 + 3 * inner.factors.sum(factor => factor.abs()) / level.stride
  for near in nearest - slack..=nearest + slack {
    var index = Sum { constant: near, factors }

    // Only the innermost index that has a variable may be far from its array.
    if is_far and not inner.is_fixed() {
      if near != nearest { continue }
      index.constant = if index.is_fixed() and chosen.size > 0 {
        max(min(near, (level.count else (near + 1)) - 1), 0)
      } else {
        0
      }
    }

    if chosen.size > 0 and not can_reach(index, level.count, if is_far { 1 << 32 } else { 3 }) {
      continue
    }

    next = Sum { ..inner, constant: left.constant - index.constant * level.stride }
    found.append(answers_in(field, levels, question, next, chosen + [index], is_far))
  }

  found
}

fn from_pointer(model: Model, question: Question, is_far: Bool = false) -> List<Answer> {
  pointer: List<Array> = [
    Array { start: 0, stride: if model.is_open { 0 } else { model.size }, count: none },
  ]
  model.fields.flat_map(
    field => answers_in(field, pointer + field.arrays, question, question.offset, [], is_far)
  )
}

fn Answer.odd_steps(self) -> Int {
  @indexes.sum(index => index.factors.count(factor => factor.abs() > 1))
}

pub fn starts_inside(model: Model, question: Question) -> Bool {
  0 <= question.offset.constant and (model.is_open or question.offset.constant < model.size)
}

// Whether this is the field that `other` names, in an element of a slot. Both are at one address.
fn Answer.is_same_as(self, other: Answer, slot: Slot) -> Bool {
  inner_indexes = other.indexes[1..]
  @field.path == ".{slot.way_in.replace("[0]", "[#]")}{other.field.path}"
    and @field.content == other.field.content
    and @field.skip + @rest == other.field.skip + other.rest
    and @indexes.last_items(inner_indexes.size) == inner_indexes
}

// Goes out from `inner`, which the base is in, at the path `designator`. If that's empty, it's the
// base. `from_p` has the readings that start at *p or p[n].
fn around(
  records: Records,
  inner: Model,
  question: Question,
  designator: Str,
  from_p: [Answer],
) -> List<Answer> {
  var found = List<Answer>()
  for outer in records.models {
    for slot in outer.slots {
      if slot.holds != inner.name { continue }
      moved = question.moved(slot.start)
      way_in: Text = if designator.is_empty() { slot.way_in } else { "{slot.way_in}.{designator}" }
      own = from_pointer(outer, moved).filter(each => each.indexes[0].text() == "0")

      for each in own {
        // A reading is left out just if p[n] gives it too, or a record further in has listed it.
        is_repeat = if designator.is_empty() {
          from_p.any(other => each.is_same_as(other, slot))
        } else {
          each.path().starts_with(".{slot.way_in}")
        }

        if is_repeat { continue }
        found.push(Answer { ..each, pointer: "container_of(p, {outer.name}, {way_in})" })
      }

      if own.is_empty() or not starts_inside(outer, moved) {
        found.append(around(records, outer, moved, way_in, from_p))
      }
    }
  }

  found
}

fn Answer.is_direct(self) -> Bool { @indexes[0].constant == 0 }

fn from_base(records: Records, base: Model, question: Question) -> List<Answer> {
  var found = from_pointer(base, question)
  has_direct = found.any(each => each.is_direct())
  is_scalar = base.fields.all(field => field.content is :scalar)
  is_settled = has_direct and starts_inside(base, question)
  if not is_settled and not (is_scalar and question.offset.constant >= 0) {
    found.append(around(records, base, question, "", found))
  }

  if not has_direct and not question.offset.is_fixed() {
    far = from_pointer(base, question, is_far: true)
    found.append(
      far.filter(each => each.fit is :exact and each.is_direct() and each.odd_steps() == 0)
    )
  }

  found
}

fn from_void(records: Records, question: Question) -> List<Answer> {
  records.models.flat_map(model => {
    from_pointer(model, question)
      .filter(each => each.is_direct())
      .map(each => Answer { ..each, pointer: "(({model.name} *)p)" })
  })
}

// A void pointer's base is this.
pub const void = Model { name: "void" }

fn answers(records: Records, base: Model, question: Question) -> List<Answer> {
  var found = if base == void {
    from_void(records, question)
  } else {
    from_base(records, base, question)
  }

  if found.any(each => each.fit is :exact | :part) {
    found.retain(each => each.fit is not :overrun)
  }

  found
}

fn scalar_named(name: Str) -> Scalar? { Scalar.all.first_where(each => each.text == name) }

// Whether a field of the right width is of the type that the access asks for.
fn has_right_type(field: Field, question: Question) -> Bool {
  if question.width is none or question.cast == field.type_name { return true }
  held = (if field.content is :bit_fields { Scalar.int } else { scalar_named(field.type_name) })
    else return false
  wanted = scalar_named(question.cast else return true) else return false
  match (held.kind, wanted.kind) {
    (:any_kind, _) | (_, :any_kind) | (:integer, :integer) | (:float, :float) => true
    (:pointer, :pointer) => held is :to_void or wanted is :to_void
    else => false
  }
}

// README.md's criteria in order, apart from nearby accesses. Lower is better.
fn Answer.demerits(self, question: Question) -> List<Int> {
  first = @indexes[0]
  distance = if first.is_fixed() and first.constant < 0 {
    2
  } else if @is_direct() and not @pointer.starts_with("container_of") and not @is_far {
    0
  } else {
    1
  }

  is_other_type = @fit is :exact and not has_right_type(@field, question)
  shift = @indexes.sum(index => if index.is_fixed() { 0 } else { index.constant.abs() })
  [
    [Fit.exact, :part, :overrun, :padding].find(@fit) else panic("listed"),
    Int(is_other_type),
    distance,
    @odd_steps(),
    shift,
  ]
}

// Describes each reading by its rank, its fit and its path, if the access has no neighbors.
pub fn ranked(records: Records, base: Model, question: Question) -> List<Text> {
  found = answers(records, base, question)
  levels = Set.of(found.map(each => each.demerits(question))).keys()
  found.map(each => {
    own = each.demerits(question)
    "{1 + levels.count(level => level < own)}. {each.fit} {each.text()}"
  })
}
