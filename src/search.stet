// Finds the readings of an access.
//
// The search goes down through the types with an offset such as 40*i + 12. A member takes its own
// offset from it, and an array takes the multiples of its stride as an index. What's left at the
// end has no variables, and is a position in a scalar or in padding.
part search_rules

import ./accesses { Access }
import ./layout { Layout, Member, MemberId, Record, TypeId, size_of }
import ./linear { Division, Linear, Term }
import ./meaning { Probe, all_at, all_fit, lists, none_cover, offers }
import ./readings { Fit, Hole, Reading, Step }

// An index has to be able to reach its array while its variables are from 0 to this, so that
// a[i - 1] is a reading, but not every a[i - 500] that has the right stride.
const max_start = 3

// Further than any offset can be from any array.
const unlimited = 4 * layout.max_size

// A far search has no max_start.
type Search { layout: read Layout, width: Int?, cast: TypeId?, is_far: Bool = false }

// How far below and above its constant a sum can be, while its variables are from 0 to max_start.
data Reach { below: Int, above: Int }

// Which indexes something has. A pointer may point into the middle of an array.
type Bounds = pointer | array(count: Int?)

pub fn readings_of(layout: Layout, access: Access) -> List<Reading> {
  // Every path gives exactly the original address, for all values of its indexes.
  claim all_at(layout, result, access.offset.constant, access.offset.terms)

  // What's called the right width is the right width, what's called a part is a part, and what's
  // called padding is in no member of its record.
  claim all_fit(layout, result, access.width)

  // Every path starts from what the base points to, and each step is a part of the one before.
  claim if layout.is_void(access.base.pointee) {
    meaning.all_from_records(layout, result)
  } else {
    meaning.all_from(layout, result, access.base.pointee)
  }

  // No scalar or hole that the access starts in is missed, in what the base points to or in a
  // record around it. meaning.stet says which paths that covers.
  spec pointee = access.base.pointee
  spec probe = Probe { at: access.offset.constant, terms: access.offset.terms, width: access.width }
  claim every steps: [Step] {
    if layout.is_void(pointee) {
      offers(result, [], steps, meaning.fit_from_void(layout, probe, steps))
    } else {
      offers(result, [], steps, meaning.fit_from(layout, pointee, probe, steps))
        and every way_out: [MemberId] {
          offers(result, way_out, steps, meaning.fit_around(layout, pointee, probe, way_out, steps))
        }
    }
  }

  // Every byte of what the base points to has a reading.
  claim if probe.terms.is_empty()
      and not layout.is_void(pointee)
      and meaning.has_byte(layout, pointee, probe.at) {
    not result.is_empty()
  }

  search = Search { layout, width: access.width, cast: access.cast }
  var found = if layout.is_void(access.base.pointee) {
    search.from_any_record(access.offset)
  } else {
    search.from_base(access.base.pointee, access.offset)
  }

  if found.any(reading => reading.fit is :exact | :part) {
    found.retain(reading => reading.fit is not :overrun)
  }

  found
}

// Searches *p and p[i], and then further afield if they don't settle it.
fn Search.from_base(self, pointee: TypeId, offset: Linear) -> List<Reading> {
  claim all_at(@layout, result, offset.constant, offset.terms)
  claim all_fit(@layout, result, @width)
  claim meaning.all_from(@layout, result, pointee)
  claim @misses_none_from(result, pointee, offset)
  claim if offset.terms.is_empty() and meaning.has_byte(@layout, pointee, offset.constant) {
    not result.is_empty()
  }

  claim @misses_none_around(result, pointee, offset)

  var found = @from_pointer(pointee, offset)
  has_direct = found.any(is_direct)
  if @is_settled(pointee, offset.constant, has_direct) { return found }
  found.append(@around(pointee, offset))
  if not has_direct and not offset.terms.is_empty() { found.append(@far_indexes(pointee, offset)) }
  found
}

// Whether an object keeps the records around it from being tried. A reading isn't enough, since
// a[i - 2] is one even where the access starts in an array that comes before the object.
fn Search.is_settled(self, id: TypeId, at: Int, has_reading: Bool) -> Bool {
  has_reading and @may_be_inside(@extent(id), at, [])
}

// Finds readings such as counts[c - 97], whose constant is far outside the array. Any array would
// do for those, so the width has to be right, and each variable has to step by one element.
fn Search.far_indexes(self, pointee: TypeId, offset: Linear) -> List<Reading> {
  claim all_at(@layout, result, offset.constant, offset.terms)
  claim all_fit(@layout, result, @width)
  claim meaning.all_from(@layout, result, pointee)

  var found = Search { ..self, is_far: true }.from_pointer(pointee, offset)
  found.retain(reading => reading.fit is :exact and is_direct(reading) and reading.odd_steps() == 0)
  for edit reading in found { reading.is_far = true }
  found
}

// A void pointer could point to any record that has a name.
fn Search.from_any_record(self, offset: Linear) -> List<Reading> {
  claim all_at(@layout, result, offset.constant, offset.terms)
  claim all_fit(@layout, result, @width)
  claim meaning.all_from_records(@layout, result)
  claim @misses_none_in_records(result, @layout.types.size, offset)

  var found = List<Reading>()
  for id: TypeId, each in @layout.types {
    invariant meaning.all_from_records(@layout, found)
    invariant @misses_none_in_records(found, id, offset)

    if each.shape is not :record(_) or not each.has_name { continue }
    if offset.fixed() is some(at) and not @may_be_inside(@extent(id), at, []) { continue }
    var here = @from_pointer(id, offset)
    here.retain(is_direct)
    found.append(here)
  }

  found
}

fn is_direct(reading: Reading) -> Bool { reading.pointer_index().constant == 0 }

fn Search.from_pointer(self, pointee: TypeId, offset: Linear) -> List<Reading> {
  claim all_at(@layout, result, offset.constant, offset.terms)
  claim all_fit(@layout, result, @width)
  claim meaning.all_in_elements(@layout, result, pointee)
  claim @misses_none_from(result, pointee, offset)
  claim if offset.terms.is_empty() and meaning.has_byte(@layout, pointee, offset.constant) {
    not result.is_empty()
  }

  // There can't be an array of records that each end in a flexible array.
  if @layout.types[pointee].is_open { return @in_one(pointee, offset.constant, offset.terms) }
  @in_array(pointee, :pointer, offset.constant, offset.terms)
}

// Searches the records that could enclose what a pointer points to.
fn Search.around(self, pointee: TypeId, offset: Linear) -> List<Reading> {
  claim all_at(@layout, result, offset.constant, offset.terms)
  claim all_fit(@layout, result, @width)
  claim meaning.all_from(@layout, result, pointee)
  claim @misses_none_around(result, pointee, offset)

  // Nearly every record has an int in it, and what follows an int * is far likelier another int.
  if offset.constant >= 0 and @layout.types[pointee].shape is :scalar(_) { return [] }
  var found = @in_holders(pointee, offset.constant, offset.terms)
  found.retain(reading => not @is_repeat(reading, pointee))
  found
}

// Whether a reading goes back along its way out, into something that's been searched by itself.
fn Search.is_repeat(self, reading: Reading, pointee: TypeId) -> Bool {
  claim if result and meaning.starts_at_member(reading.steps) {
    meaning.goes_back(reading.way_out, reading.steps)
  }

  var retraced = 0
  for step in reading.steps {
    reached = match step {
      :element(id, index) => {
        // In an array of bases, a[n] is only a long way to write p[n], if p can be indexed.
        is_like_pointer = retraced == reading.way_out.size and not @layout.types[pointee].is_open
        if index.fixed() != 0 and not is_like_pointer { return false }
        id
      }
      :member(id) => {
        if retraced > 0 and @layout.types[@layout.members[id].owner].has_name { return true }
        retraced += 1
        if id != reading.way_out[reading.way_out.size - retraced] { return false }
        @layout.members[id].type_id
      }
    }

    // A path that stops short of a base, as at a whole row of them, has no other spelling.
    if retraced > 0 and reached == pointee { return true }
  }

  false
}

// Goes out through each member that holds `inner`, as far as the first record that settles it.
fn Search.in_holders(self, inner: TypeId, at: Int, terms: [Term]) -> List<Reading> {
  claim all_at(@layout, result, at, terms)
  claim all_fit(@layout, result, @width)
  claim meaning.all_from(@layout, result, inner)
  claim @misses_none_outward(result, inner, @layout.types[inner].held_in, at, terms)

  var found = List<Reading>()
  for done, member_id in @layout.types[inner].held_in {
    invariant all_at(@layout, found, at, terms) and all_fit(@layout, found, @width)
    invariant meaning.all_from(@layout, found, inner)
    invariant @misses_none_outward(found, inner, @layout.types[inner].held_in[..done], at, terms)

    member = @layout.members[member_id]
    var here = List<Reading>()
    if @layout.types[member.owner].has_name {
      here = @in_one(member.owner, at + member.offset, terms)
    }

    if not @is_settled(member.owner, at + member.offset, not here.is_empty()) {
      here.append(@in_holders(member.owner, at + member.offset, terms))
    }

    for edit reading in here { reading.way_out.insert(0, member_id) }
    found.append(here)
  }

  found
}

// Searches just the one object that a pointer points to.
fn Search.in_one(self, id: TypeId, at: Int, terms: [Term]) -> List<Reading> {
  claim all_at(@layout, result, at, terms)
  claim all_fit(@layout, result, @width)
  claim meaning.all_in_elements(@layout, result, id)
  claim @misses_none_in_one(result, id, at, terms)

  if not @may_be_inside(@extent(id), at, terms) { return [] }
  behind(:element(id, Linear {}), @in_named(id, at, terms))
}

// Searches an object that has a name, and so can be a reading as a whole.
fn Search.in_named(self, id: TypeId, at: Int, terms: [Term]) -> List<Reading> {
  proved require not terms.is_empty() or meaning.has_byte(@layout, id, at)
  claim all_at(@layout, result, at, terms)
  claim all_fit(@layout, result, @width)
  claim meaning.all_inside(@layout, result, id)
  claim @misses_none_inside(result, id, at, terms)
  claim not terms.is_empty() or not result.is_empty()

  var found = @in_parts(id, at, terms)
  if at == 0 and terms.is_empty() and @is_meant_whole(id, found) {
    found.insert(0, Reading { target: id, fit: :exact })
  }

  found
}

// A wrapper around a field of the same width isn't another reading, unless the access names it.
fn Search.is_meant_whole(self, id: TypeId, parts: [Reading]) -> Bool {
  whole = @layout.types[id]
  if whole.shape is :scalar(_) { return false }
  width = @width else return whole.shape is :record(_)
  width == whole.size and (@cast == id or not parts.any(part => part.fit is :exact))
}

fn Search.in_parts(self, id: TypeId, at: Int, terms: [Term]) -> List<Reading> {
  proved require not terms.is_empty() or meaning.has_byte(@layout, id, at)
  claim all_at(@layout, result, at, terms)
  claim all_fit(@layout, result, @width)
  claim meaning.all_inside(@layout, result, id)
  claim @misses_none_inside(result, id, at, terms)
  claim not terms.is_empty() or not result.is_empty()

  whole = @layout.types[id]
  match whole.shape {
    :incomplete => panic("members, elements and bases have complete types")
    :array(element, count) => @in_array(element, :array(count), at, terms)
    :record(record) => @in_record(id, record, at, terms)
    :scalar(_) if terms.is_empty() => {
      [Reading { target: id, rest: at, fit: scalar_fit(whole.size, at, @width) }]
    }
    :scalar(_) => []
  }
}

// An address with no width fits whatever starts there.
fn scalar_fit(size: Int, at: Int, width: Int?) -> Fit {
  bytes = width else return if at == 0 { :exact } else { :part }
  if at + bytes > size { :overrun } else if at == 0 and bytes == size { :exact } else { :part }
}

fn Search.in_array(self, element: TypeId, bounds: Bounds, at: Int, terms: [Term]) -> List<Reading> {
  claim all_at(@layout, result, at, terms)
  claim all_fit(@layout, result, @width)
  claim meaning.all_in_elements(@layout, result, element)
  claim if bounds is :array(count) { meaning.all_in_bounds(result, count) }
  claim @misses_none_in_elements(result, element, bounds, none, at, terms)
  claim if terms.is_empty() and is_in_row(@layout, element, bounds, at) { not result.is_empty() }

  var found = List<Reading>()
  stride = @layout.types[element].size
  if stride == 0 { return found }
  parts = linear.divide(terms, stride)

  (first, last) = @index_constants(bounds, at, stride, parts)
  for constant in first..last + 1 {
    invariant all_at(@layout, found, at, terms) and all_fit(@layout, found, @width)
    invariant meaning.all_in_elements(@layout, found, element)
    invariant if bounds is :array(count) { meaning.all_in_bounds(found, count) }
    invariant @misses_none_in_elements(found, element, bounds, constant, at, terms)
    invariant if terms.is_empty() and is_in_row(@layout, element, bounds, at) and constant > first {
      not found.is_empty()
    }

    if bounds is :array(count) and not @may_be_inside(count, constant, parts.quotient) { continue }
    inside = @in_named(element, at - constant * stride, parts.remainder)
    here = behind(:element(element, Linear { constant, terms: copy parts.quotient }), inside)

    // The proof is much quicker with this step.
    prove @is_far or every steps: [Step] {
      if steps.first() is some(:element(_, index)) and index.constant == constant {
        lists(here, [], steps, meaning.fit_in_element(@layout, element, @probe(at, terms), steps))
      }
    }

    found.append(here)
  }

  found
}

// Returns the first and last constants to try in an array's index.
fn Search.index_constants(
  self,
  bounds: Bounds,
  at: Int,
  stride: Int,
  parts: Division,
) -> (Int, Int) {
  proved require stride > 0
  claim if not @is_far {
    every constant: Int {
      if 0 <= at - constant * stride < stride { result.0 <= constant <= result.1 }
    }
  }

  claim if parts.remainder.is_empty() {
    every constant in result.0..=result.1 { 0 <= at - constant * stride < stride }
  }

  // A far search leaves the excess to the innermost index that has a variable.
  if @is_far and not parts.remainder.is_empty() {
    if bounds is :array(count) and parts.quotient.is_empty() {
      nearest = at.floor_div(stride).clamp(0, (count else unlimited) - 1)
      return (nearest, nearest)
    }

    return (0, 0)
  }

  // Variables that are left for an inner array can carry the access into a neighboring element:
  // 40*i + 4*j - 4 is both m[i - 1][j + 9] and m[i][j - 1].
  inner = @reach(parts.remainder)
  ((at - inner.below).floor_div(stride), (at + inner.above).floor_div(stride))
}

fn Search.in_record(self, id: TypeId, record: Record, at: Int, terms: [Term]) -> List<Reading> {
  proved require not terms.is_empty() or meaning.has_byte(@layout, id, at)
  proved require layout.shape_of(@layout.types, id) == :record(record)
  claim all_at(@layout, result, at, terms)
  claim all_fit(@layout, result, @width)
  claim meaning.all_inside(@layout, result, id)
  claim @misses_none_inside(result, id, at, terms)
  claim not terms.is_empty() or not result.is_empty()

  var found = List<Reading>(), is_covered = false
  (first, end) = @members_in_reach(record, at, terms)
  for position in first..end {
    invariant all_at(@layout, found, at, terms) and all_fit(@layout, found, @width)
    invariant meaning.all_inside(@layout, found, id)
    invariant is_covered or not terms.is_empty() or none_cover(@layout, record, position, at)
    invariant if terms.is_empty() and is_covered {
      not none_cover(@layout, record, record.members.size, at)
    }

    invariant @misses_none_in_members(found, id, record, position, at, terms)
    invariant if terms.is_empty() and is_covered { not found.is_empty() }

    member_id = record.members[position]
    member = @layout.members[member_id]

    // A flexible array only goes on past the end of a struct if no member follows it.
    is_last = record.is_union or position == record.members.size - 1
    extent: Int? = if is_last { @extent(member.type_id) } else { @size_of(member) }
    if not @may_be_inside(extent, at - member.offset, terms) { continue }
    is_covered = true
    inside = if member.name is none {
      @in_parts(member.type_id, at - member.offset, terms)
    } else {
      @in_named(member.type_id, at - member.offset, terms)
    }

    found.append(behind(:member(member_id), inside))
  }

  if terms.is_empty() and not is_covered {
    found.push(Reading { target: id, rest: at, fit: :padding, hole: @hole(id, record, end) })
  }

  found
}

// Returns the range of positions in a record's members that an offset might be in.
fn Search.members_in_reach(self, record: Record, at: Int, terms: [Term]) -> (Size, Size) {
  proved require any whole in @layout.types { whole.shape == :record(record) }
  claim every position in 0..record.members.size {
    if meaning.covers(@layout, record, position, at) { result.0 <= position < result.1 }
  }

  claim if terms.is_empty() and at >= 0 {
    result.0 <= result.1
      and none_cover(@layout, record, result.0, at)
      and is_first_after(@layout, record, result.1, at)
  }

  if record.is_union { return (0, record.members.size) }
  prove every j in 0..record.members.size {
    every i in 0..j {
      layout.end_of(@layout.types, @layout.members[record.members[i]])
        <= @layout.members[record.members[j]].offset
    }
  }

  span = @reach(terms)
  first = record.members.partition_point(each => @layout.members[each].offset <= at - span.below)
  end = record.members.partition_point(each => @layout.members[each].offset <= at + span.above)
  prove every position in 0..first { meaning.offset_of(@layout, record.members[position]) <= at }
  prove if end < record.members.size { meaning.offset_of(@layout, record.members[end]) > at }
  (max(first - 1, 0), end)
}

// Returns the hole between the members before `next` and the rest of the record.
fn Search.hole(self, id: TypeId, record: Record, next: Size) -> Hole {
  proved require layout.shape_of(@layout.types, id) == :record(record)
  claim every at: Int {
    if meaning.has_byte(@layout, id, at)
        and none_cover(@layout, record, next, at)
        and is_first_after(@layout, record, next, at) {
      result.start <= at < result.end and meaning.is_hole(@layout, id, result)
    }
  }

  end = if record.members.get(next) is some(member_id) {
    @layout.members[member_id].offset
  } else {
    @layout.types[id].size
  }

  before = record.members[if record.is_union { 0 } else { max(next - 1, 0) }..next]
  after = before.max_by(each => @size_of(@layout.members[each]))
    else return Hole { start: 0, end, after: none }

  Hole { start: @layout.members[after].offset + @size_of(@layout.members[after]), end, after }
}

fn Search.size_of(self, member: Member) -> Int { @layout.types[member.type_id].size }

// Returns how many bytes a type covers, or none if it has no end.
fn Search.extent(self, id: TypeId) -> Int? {
  if @layout.types[id].is_open { none } else { @layout.types[id].size }
}

// Prunes by size and by stride. A variable whose every step leaves the range can't be its index.
fn Search.may_be_inside(self, extent: Int?, at: Int, terms: [Term]) -> Bool {
  span = @reach(terms)
  if at + span.above < 0 { return false }
  end = extent else return true
  at - span.below < end and terms.all(term => term.factor.abs() < end)
}

fn Search.reach(self, terms: [Term]) -> Reach {
  claim result.below >= 0 and result.above >= 0
  claim if terms.is_empty() { result.below == 0 and result.above == 0 }

  below = max_start * terms.sum(term => max(-term.factor, 0))
  above = max_start * terms.sum(term => max(term.factor, 0))
  if not @is_far { return Reach { below, above } }
  Reach { below: below.sign() * unlimited, above: above.sign() * unlimited }
}

// Puts a step in front of each reading.
fn behind(step: Step, take found: List<Reading>) -> List<Reading> {
  for edit reading in found { reading.steps.insert(0, step) }
  found
}
