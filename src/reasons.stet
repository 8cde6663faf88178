// Says in words why a reading fits its access.
import ./accesses { Access }
import ./layout { Layout, MemberId }
import ./ranking { Candidate }
import ./readings { Hole, Reading }
import ./scope { Scope }

pub fn explain(scope: Scope, access: Access, candidate: Candidate) -> Text {
  reading = candidate.reading
  var text = explain_fit(scope.layout, access, reading)
  if reading.way_out.last() is some(outermost) {
    record = scope.layout.types[scope.layout.members[outermost].owner].name
    depth = reading.way_out.sum(id => scope.layout.members[id].offset)
    text.add("; if {access.base_text(scope)} is {bytes(depth)} into {record}")
  } else if reading.pointer_index().fixed() is some(index) and index != 0 {
    text.add("; if {access.base_text(scope)} points into an array")
  }

  for step in reading.steps {
    if step is :element(id, index) and not index.terms.is_empty() {
      element = scope.layout.types[id]
      written = access.index_text(scope, index)
      text.add("; {written} counts {element.name} ({bytes(element.size)})")
    }
  }

  add_lines(edit text, "fits with", candidate.fitting_lines)
  add_lines(edit text, "conflicts with", candidate.conflicting_lines)
  text
}

fn add_lines(edit text: Text, relation: Str, lines: [Int]) {
  if lines.is_empty() { return }
  noun = if lines.size == 1 { "line" } else { "lines" }
  text.add("; {relation} {noun} {lines.map(line => "{line}").join(", ")}")
}

pub fn explain_no_reading(scope: Scope, access: Access) -> Text {
  if scope.layout.is_void(access.base.pointee) { return "no record has this offset" }
  name = scope.layout.types[access.base.pointee].name
  if access.offset.terms.is_empty() {
    return "this is outside {name}, and any record that holds one"
  }

  "no array at this offset from {name} can be indexed by {access.strides_text(scope)}"
}

fn explain_fit(layout: Layout, access: Access, reading: Reading) -> Text {
  target = layout.types[reading.target]
  if reading.hole is some(hole) { return explain_hole(layout, access, reading, hole) }
  width = access.width else {
    return if reading.fit is :exact { "{target.name} starts here" } else { "inside {target.name}" }
  }

  match reading.fit {
    :exact => "{target.name}, the right width"
    :part => "part of {target.name}, {width} of its {bytes(target.size)}"
    :overrun => {
      excess = bytes(reading.rest + width - target.size)
      "starts in {target.name} and runs {excess} past it{overrun_members(layout, reading, width)}"
    }
    :padding => panic("padding has a hole")
  }
}

fn explain_hole(layout: Layout, access: Access, reading: Reading, hole: Hole) -> Text {
  var text =
    "padding in {layout.types[reading.target].name}, a hole of {bytes(hole.end - hole.start)}"
  if hole.after is some(id) { text.add(" after {member_name(layout, id)}") }
  if access.width is some(width) and reading.rest + width > hole.end {
    text.add(", and runs {bytes(reading.rest + width - hole.end)} past it")
  }

  text
}

// Names the later members that a wide access covers, as when one store clears two fields.
fn overrun_members(layout: Layout, reading: Reading, width: Int) -> Text {
  var end = reading.rest + width, names = List<Text>()
  for step in reverse reading.steps {
    :member(id) = step else break
    member = layout.members[id]
    end += member.offset
    :record(owner) = layout.types[member.owner].shape else panic("a member is in a record")
    if owner.is_union { continue }
    for later in owner.members[owner.members.partition_point(each => each <= id)..] {
      if layout.members[later].offset >= end { break }
      names.push(member_name(layout, later))
    }
  }

  if names.is_empty() { "" } else { ", into {names.join(", ")}" }
}

fn member_name(layout: Layout, id: MemberId) -> Text {
  member = layout.members[id]
  member.name else layout.types[member.type_id].name
}

fn bytes(count: Int) -> Text { count.with_noun("byte") }
