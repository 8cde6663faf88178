// What a true reading is, by C's rules. The search's claims are in these terms.
import ./layout { Layout, MemberId, Record, TypeId, end_of, holds, is_open, shape_of, size_of }
import ./linear { Linear, Term }
import ./readings { Fit, Hole, Reading, Step }

// How many bytes a step moves on, by C's rules, given each variable's value.
spec fn distance(layout: Layout, step: Step, values: [Int]) -> Int {
  match step {
    :member(id) => offset_of(layout, id)
    :element(id, index) =>
      size_of(layout.types, id) * (index.constant + linear.total(index.terms, values))
  }
}

pub spec fn offset_of(layout: Layout, id: MemberId) -> Int {
  if layout.members.get(Int(id)) is some(member) { member.offset } else { 0 }
}

// How many bytes from the base a reading is, given each variable's value.
spec fn address(layout: Layout, reading: Reading, values: [Int]) -> Int {
  back = reading.way_out.sum(id => offset_of(layout, id))
  reading.steps.sum(step => distance(layout, step, values)) + reading.rest - back
}

// Whether each reading is at the offset `at` plus `terms`, for all values of the variables.
pub spec fn all_at(layout: Layout, found: [Reading], at: Int, terms: [Term]) -> Bool {
  every reading in found {
    every values: [Int] {
      address(layout, reading, values) == at + linear.total(terms, values)
    }
  }
}

// Whether each reading's fit is the truth about an access of this width.
pub spec fn all_fit(layout: Layout, found: [Reading], width: Int?) -> Bool {
  every reading in found {
    size = size_of(layout.types, reading.target)
    is_scalar = shape_of(layout.types, reading.target) is :scalar(_)
    (reading.hole is not none) == (reading.fit is :padding) and match reading.fit {
      :exact => reading.rest == 0 and (width else size) == size
      :part | :overrun =>
        is_scalar and 0 <= reading.rest < size and reading.fit == fit_in(size, reading.rest, width)
      :padding => reading.hole is some(hole)
        and hole.start <= reading.rest < hole.end
        and is_hole(layout, reading.target, hole)
    }
  }
}

// How an access fits a scalar of this size, if it starts at the scalar's byte `at`.
pub spec fn fit_in(size: Int, at: Int, width: Int?) -> Fit {
  if at == 0 and (width else size) == size { return :exact }
  if at + (width else 1) <= size { :part } else { :overrun }
}

// Whether these bytes are in a record, and no member of it has any of them.
pub spec fn is_hole(layout: Layout, id: TypeId, hole: Hole) -> Bool {
  :record(record) = shape_of(layout.types, id) else return false
  0 <= hole.start
    and hole.end <= size_of(layout.types, id)
    and every position in 0..record.members.size {
      every at in hole.start..hole.end { not covers(layout, record, position, at) }
    }
}

// Whether the member at this position in a record has the record's byte `at`.
pub spec fn covers(layout: Layout, record: Record, position: Int, at: Int) -> Bool {
  id = record.members.get(position) else return false
  member = layout.members.get(Int(id)) else return false
  member.offset <= at and (at < end_of(layout.types, member) or runs_on(layout, record, position))
}

// Whether a member ends in a flexible array, and no later member of a struct is in its way.
pub spec fn runs_on(layout: Layout, record: Record, position: Int) -> Bool {
  id = record.members.get(position) else return false
  member = layout.members.get(Int(id)) else return false
  is_open(layout.types, member.type_id) and (record.is_union or position == record.members.size - 1)
}

// Whether none of a record's first `count` members has the byte `at`.
pub spec fn none_cover(layout: Layout, record: Record, count: Int, at: Int) -> Bool {
  every position in 0..count { not covers(layout, record, position, at) }
}

// Whether an object of this type has a byte `at`.
pub spec fn has_byte(layout: Layout, id: TypeId, at: Int) -> Bool {
  0 <= at and (at < size_of(layout.types, id) or is_open(layout.types, id))
}

// Whether each step is a member or an element of the type before it, going from `start` to `end`.
// An index that has no variables is inside its array.
pub spec fn leads(layout: Layout, start: TypeId, steps: [Step], end: TypeId) -> Bool {
  step = steps.first() else return start == end
  match step {
    :member(id) => layout.members.get(Int(id)) is some(member)
      and member.owner == start
      and leads(layout, member.type_id, steps[1..], end)
    :element(of, index) => shape_of(layout.types, start) is :array(element, count)
      and element == of
      and is_in_bounds(index, count)
      and leads(layout, of, steps[1..], end)
  }
}

spec fn is_in_bounds(index: Linear, count: Int?) -> Bool {
  not index.terms.is_empty()
    or (index.constant >= 0 and (count is not some(n) or index.constant < n))
}

// Whether each member holds the record before it, going out from `inner` to `outer`.
pub spec fn leads_out(layout: Layout, inner: TypeId, way_out: [MemberId], outer: TypeId) -> Bool {
  id = way_out.first() else return inner == outer
  layout.members.get(Int(id)) is some(member)
    and holds(layout.types, Int(member.type_id), Int(inner))
    and leads_out(layout, member.owner, way_out[1..], outer)
}

// Whether each reading is a path inside an object of this type.
pub spec fn all_inside(layout: Layout, found: [Reading], id: TypeId) -> Bool {
  every reading in found {
    reading.way_out.is_empty() and leads(layout, id, reading.steps, reading.target)
  }
}

// Whether each reading is a path inside one of the elements, of which there may be a count.
pub spec fn all_in_elements(layout: Layout, found: [Reading], element: TypeId) -> Bool {
  every reading in found {
    reading.way_out.is_empty() and is_path_from(layout, reading, element)
  }
}

pub spec fn all_in_bounds(found: [Reading], count: Int?) -> Bool {
  every reading in found {
    reading.steps.first() is some(:element(_, index)) and is_in_bounds(index, count)
  }
}

// Whether a reading starts from a pointer to this type, and its way out and its steps all join up.
pub spec fn is_path_from(layout: Layout, reading: Reading, pointee: TypeId) -> Bool {
  reading.steps.first() is some(:element(root, _))
    and leads_out(layout, pointee, reading.way_out, root)
    and leads(layout, root, reading.steps[1..], reading.target)
}

pub spec fn all_from(layout: Layout, found: [Reading], pointee: TypeId) -> Bool {
  every reading in found { is_path_from(layout, reading, pointee) }
}

// Whether each reading is a path inside a record that has a name, as a void pointer's are.
pub spec fn all_from_records(layout: Layout, found: [Reading]) -> Bool {
  every reading in found {
    reading.steps.first() is some(:element(root, _))
      and is_named_record(layout, root)
      and reading.way_out.is_empty()
      and is_path_from(layout, reading, root)
  }
}

spec fn is_named_record(layout: Layout, id: TypeId) -> Bool {
  layout.types.get(Int(id)) is some(whole) and whole.shape is :record(_) and whole.has_name
}

// An access, as seen from the start of some object: at the offset `at` plus `terms`.
pub spec data Probe { at: Int, terms: [Term], width: Int? }

// Returns how an access fits what the steps lead to, if that's a scalar or a hole which the access
// starts in when its variables are 0, and the arrays on the way take up all of its strides.
pub spec fn fit_along(layout: Layout, id: TypeId, probe: Probe, steps: [Step]) -> Fit? {
  decreases (steps.size, 1)

  match (shape_of(layout.types, id), steps.first()) {
    (:scalar(_), none) if probe.terms.is_empty() =>
      fit_in(size_of(layout.types, id), probe.at, probe.width)
    (:record(record), none)
      if probe.terms.is_empty() and none_cover(layout, record, record.members.size, probe.at) =>
        :padding
    (:record(record), some(:member(member_id))) => {
      member = try layout.members.get(Int(member_id))
      position = try record.members.find(member_id)
      if not covers(layout, record, position, probe.at) { return none }
      if not (runs_on(layout, record, position)
          or steps_within(probe.terms, size_of(layout.types, member.type_id))) {
        return none
      }

      fit_along(layout, member.type_id, Probe { ..probe, at: probe.at - member.offset }, steps[1..])
    }
    (:array(element, count), some(:element(_, index))) if starts_in_bounds(index, count) =>
      fit_in_element(layout, element, probe, steps)
    else => none
  }
}

// Whether each variable steps by less than this.
pub spec fn steps_within(terms: [Term], size: Int) -> Bool {
  every term in terms { -size < term.factor < size }
}

// Whether an index is inside its array when its variables are 0, and no step of one is too long.
pub spec fn starts_in_bounds(index: Linear, count: Int?) -> Bool {
  index.constant >= 0
    and (count is not some(n) or (index.constant < n and steps_within(index.terms, n)))
}

// The same as fit_along, for steps that start by choosing one of a row of elements.
pub spec fn fit_in_element(layout: Layout, element: TypeId, probe: Probe, steps: [Step]) -> Fit? {
  decreases (steps.size, 0)

  some(:element(of, index)) = steps.first() else return none
  size = size_of(layout.types, element)
  at = probe.at - index.constant * size
  if of != element or not 0 <= at < size or index.terms != linear.quotient_of(probe.terms, size) {
    return none
  }

  fit_along(
    layout,
    element,
    Probe { ..probe, at, terms: linear.remainder_of(probe.terms, size) },
    steps[1..],
  )
}

// The same, for steps that start at *p.
pub spec fn fit_in_one(layout: Layout, id: TypeId, probe: Probe, steps: [Step]) -> Fit? {
  some(:element(of, index)) = steps.first() else return none
  if of != id or index.constant != 0 or not index.terms.is_empty() { return none }
  if not has_byte(layout, id, probe.at) { return none }
  if not (is_open(layout.types, id) or steps_within(probe.terms, size_of(layout.types, id))) {
    return none
  }

  fit_along(layout, id, probe, steps[1..])
}

// The same, for steps that start at any p[n]. A record that ends in a flexible array is alone.
pub spec fn fit_from(layout: Layout, pointee: TypeId, probe: Probe, steps: [Step]) -> Fit? {
  if is_open(layout.types, pointee) { return fit_in_one(layout, pointee, probe, steps) }
  fit_in_element(layout, pointee, probe, steps)
}

// The same, for steps that start at *p or p[i] in any record that has a name.
pub spec fn fit_from_void(layout: Layout, probe: Probe, steps: [Step]) -> Fit? {
  some(:element(root, index)) = steps.first() else return none
  if not is_named_record(layout, root) or index.constant != 0 { return none }
  fit_from(layout, root, probe, steps)
}

// The same, for steps that start at the named record that `way_out` leads to from `inner`, if the
// access doesn't start inside a named record on the way.
pub spec fn fit_outward(
  layout: Layout,
  inner: TypeId,
  probe: Probe,
  way_out: [MemberId],
  steps: [Step],
) -> Fit? {
  claim result is none or starts_at_member(steps)

  member = try layout.members.get(Int(try way_out.first()))
  if not holds(layout.types, Int(member.type_id), Int(inner)) { return none }
  moved = Probe { ..probe, at: probe.at + member.offset }
  is_named = is_named_record(layout, member.owner)
  if way_out.size == 1 {
    return if is_named { fit_in_one(layout, member.owner, moved, steps) } else { none }
  }

  if is_named and has_byte(layout, member.owner, moved.at) { return none }
  fit_outward(layout, member.owner, moved, way_out[1..], steps)
}

// The same, if the access starts outside what the base points to, or before it if that's a scalar,
// and the steps don't go back into the member that the way out came from.
pub spec fn fit_around(
  layout: Layout,
  pointee: TypeId,
  probe: Probe,
  way_out: [MemberId],
  steps: [Step],
) -> Fit? {
  if has_byte(layout, pointee, probe.at) or goes_back(way_out, steps) { return none }
  if probe.at >= 0 and shape_of(layout.types, pointee) is :scalar(_) { return none }
  fit_outward(layout, pointee, probe, way_out, steps)
}

// Whether a path starts at a record, and so has a member for its second step, if it has one.
pub spec fn starts_at_member(steps: [Step]) -> Bool {
  steps.first() is some(:element(_, _)) and steps.get(1) is not some(:element(_, _))
}

pub spec fn goes_back(way_out: [MemberId], steps: [Step]) -> Bool {
  steps.get(1) is some(:member(id)) and way_out.last() == id
}

// Whether this path is among the readings, with this fit. If there's no fit, it needn't be.
pub spec fn lists(found: [Reading], way_out: [MemberId], steps: [Step], fit: Fit?) -> Bool {
  fit is none or any reading in found {
    reading.way_out == way_out and reading.steps == steps and reading.fit == fit
  }
}

// The same, except that an overrun may be left out for a reading that fits.
pub spec fn offers(found: [Reading], way_out: [MemberId], steps: [Step], fit: Fit?) -> Bool {
  lists(found, way_out, steps, fit)
    or (fit is some(:overrun) and any other in found { other.fit is :exact | :part })
}

// Whether a path ends at something that C can name: an element, or a member that has a name.
pub spec fn ends_in_name(layout: Layout, steps: [Step]) -> Bool {
  some(:member(id)) = steps.last() else return true
  layout.members.get(Int(id)) is some(member) and member.name is not none
}
