// What's true of every table of types, in the terms that claims use.
part of layout

pub spec fn shape_of(types: [Type], id: TypeId) -> Shape {
  if types.get(Int(id)) is some(found) { found.shape } else { :incomplete }
}

pub spec fn size_of(types: [Type], id: TypeId) -> Int {
  if types.get(Int(id)) is some(found) { found.size } else { 0 }
}

pub spec fn is_open(types: [Type], id: TypeId) -> Bool {
  types.get(Int(id)) is some(found) and found.is_open
}

pub spec fn is_defined(types: [Type], id: TypeId) -> Bool { shape_of(types, id) is not :incomplete }

pub spec fn end_of(types: [Type], member: Member) -> Int {
  member.offset + size_of(types, member.type_id)
}

// Whether a type's size agrees with what's in it.
spec fn is_laid_out(types: [Type], members: [Member], t: Int) -> Bool {
  whole = types.get(t) else return false
  match whole.shape {
    :incomplete => true
    :scalar(_) => not whole.is_open
    :array(element, count) => is_defined(types, element)
      and Int(element) < t
      and whole.size == (count else 0) * size_of(types, element)
      and whole.is_open == (count is none and size_of(types, element) > 0)
    :record(record) => {
      ids = record.members
      (every id in ids {
        Int(id) < members.size
          and Int(members[Int(id)].owner) == t
          and end_of(types, members[Int(id)]) <= whole.size
          and (not record.is_union or members[Int(id)].offset == 0)
      })
        and (record.is_union or every j in 0..ids.size {
          every i in 0..j {
            end_of(types, members[Int(ids[i])]) <= members[Int(ids[j])].offset
          }
        })
        and whole.is_open == any i in 0..ids.size {
          (record.is_union or i == ids.size - 1) and is_open(types, members[Int(ids[i])].type_id)
        }
    }
  }
}

// Whether a record has the member at position `m` of the table. Its members' ids are consecutive.
spec fn is_listed_by(types: [Type], owner: TypeId, m: Int) -> Bool {
  shape_of(types, owner) is :record(record)
    and record.members.first() is some(first)
    and record.members.get(m - Int(first)) is some(id)
    and Int(id) == m
}

// Whether a type is `inner`, or an array of it with any number of levels.
pub spec fn holds(types: [Type], outer: Int, inner: Int) -> Bool {
  decreases outer
  claim not result or inner <= outer

  if outer == inner { return true }
  whole = types.get(outer) else return false
  whole.shape is :array(element, _) and Int(element) < outer and holds(types, Int(element), inner)
}

// Whether each type's `held_in` has just those of the first `count` members that hold it.
spec fn lists_holders(types: [Type], members: [Member], count: Int) -> Bool {
  count <= members.size and every t, held in types {
    (every id in held.held_in {
      Int(id) < count and holds(types, Int(members[Int(id)].type_id), t)
    })
      and every id: MemberId {
        if Int(id) < count and holds(types, Int(members[Int(id)].type_id), t) {
          held.held_in.has(id)
        }
      }
  }
}

// Adding types, or completing a record, doesn't change what an older type holds.
proof fn still_holds(before: [Type], after: [Type], outer: Int, inner: Int) {
  about holds(before, outer, inner), holds(after, outer, inner)
  claim if keeps_arrays(before, after) and outer < before.size {
    holds(before, outer, inner) == holds(after, outer, inner)
  }
}

spec fn keeps_arrays(before: [Type], after: [Type]) -> Bool {
  before.size <= after.size and every t in 0..before.size {
    if before[t].shape is :array(_, _) or after[t].shape is :array(_, _) {
      after[t].shape == before[t].shape
    }
  }
}

spec fn same_but_holders(before: [Type], after: [Type]) -> Bool {
  before.size == after.size and every t in 0..before.size {
    after[t].shape == before[t].shape
      and after[t].size == before[t].size
      and after[t].is_open == before[t].is_open
  }
}

spec fn arrays_follow_elements(types: [Type]) -> Bool {
  every t, whole in types {
    if whole.shape is :array(element, _) { Int(element) < t }
  }
}

// Whether the members that have been placed in a record are apart, and stop by the byte `end`.
spec fn fit_before(
  types: [Type],
  members: [Member],
  owner: TypeId,
  is_union: Bool,
  end: Int,
) -> Bool {
  (every member in members {
    member.owner == owner
      and is_defined(types, member.type_id)
      and end_of(types, member) <= end
      and (not is_union or member.offset == 0)
  })
    and (is_union or every j in 0..members.size {
      every i in 0..j { end_of(types, members[i]) <= members[j].offset }
    })
}

// Whether a record with these members ends in a flexible array.
spec fn ends_open(types: [Type], members: [Member], is_union: Bool) -> Bool {
  any i in 0..members.size {
    (is_union or i == members.size - 1) and is_open(types, members[i].type_id)
  }
}
