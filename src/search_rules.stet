// What each part of the search may not miss. A far search only adds to another, so it may miss any.
part of search

spec fn Search.misses_none_from(self, found: [Reading], pointee: TypeId, offset: Linear) -> Bool {
  @is_far or every steps: [Step] {
    lists(
      found,
      [],
      steps,
      meaning.fit_from(@layout, pointee, @probe(offset.constant, offset.terms), steps),
    )
  }
}

spec fn Search.misses_none_around(self, found: [Reading], pointee: TypeId, offset: Linear) -> Bool {
  @is_far or every way_out: [MemberId] {
    every steps: [Step] {
      lists(
        found,
        way_out,
        steps,
        meaning.fit_around(@layout, pointee, @probe(offset.constant, offset.terms), way_out, steps),
      )
    }
  }
}

// This covers the ways out that start with one of `holders`.
spec fn Search.misses_none_outward(
  self,
  found: [Reading],
  inner: TypeId,
  holders: [MemberId],
  at: Int,
  terms: [Term],
) -> Bool {
  @is_far or every way_out: [MemberId] {
    every steps: [Step] {
      if way_out.first() is some(first) and holders.has(first) {
        lists(
          found,
          way_out,
          steps,
          meaning.fit_outward(@layout, inner, @probe(at, terms), way_out, steps),
        )
      }
    }
  }
}

// This covers the first `count` types.
spec fn Search.misses_none_in_records(self, found: [Reading], count: Int, offset: Linear) -> Bool {
  @is_far or every steps: [Step] {
    if steps.first() is some(:element(root, _)) and Int(root) < count {
      lists(
        found,
        [],
        steps,
        meaning.fit_from_void(@layout, @probe(offset.constant, offset.terms), steps),
      )
    }
  }
}

spec fn Search.misses_none_in_one(
  self,
  found: [Reading],
  id: TypeId,
  at: Int,
  terms: [Term],
) -> Bool {
  @is_far or every steps: [Step] {
    lists(found, [], steps, meaning.fit_in_one(@layout, id, @probe(at, terms), steps))
  }
}

spec fn Search.misses_none_inside(
  self,
  found: [Reading],
  id: TypeId,
  at: Int,
  terms: [Term],
) -> Bool {
  @is_far or every steps: [Step] {
    lists(found, [], steps, meaning.fit_along(@layout, id, @probe(at, terms), steps))
  }
}

// This covers the first `count` members.
spec fn Search.misses_none_in_members(
  self,
  found: [Reading],
  id: TypeId,
  record: Record,
  count: Int,
  at: Int,
  terms: [Term],
) -> Bool {
  @is_far or every steps: [Step] {
    if steps.first() is some(:member(member_id))
        and record.members.find(member_id) is some(position)
        and position < count {
      lists(found, [], steps, meaning.fit_along(@layout, id, @probe(at, terms), steps))
    }
  }
}

// If there's an `end`, this only covers the indexes whose constants are below it.
spec fn Search.misses_none_in_elements(
  self,
  found: [Reading],
  element: TypeId,
  bounds: Bounds,
  end: Int?,
  at: Int,
  terms: [Term],
) -> Bool {
  @is_far or every steps: [Step] {
    if steps.first() is some(:element(_, index))
        and (end is not some(limit) or index.constant < limit)
        and (bounds is not :array(count) or meaning.starts_in_bounds(index, count)) {
      lists(found, [], steps, meaning.fit_in_element(@layout, element, @probe(at, terms), steps))
    }
  }
}

// Whether one of a row of elements has the byte `at`.
spec fn is_in_row(layout: Layout, element: TypeId, bounds: Bounds, at: Int) -> Bool {
  size = size_of(layout.types, element)
  size > 0 and at >= 0 and (bounds is not :array(some(count)) or at < count * size)
}

spec fn Search.probe(self, at: Int, terms: [Term]) -> Probe { Probe { at, terms, width: @width } }

// Whether the members from `next` on are just those that start after the byte `at`.
spec fn is_first_after(layout: Layout, record: Record, next: Int, at: Int) -> Bool {
  next <= record.members.size and every position, id in record.members {
    (position >= next) == (meaning.offset_of(layout, id) > at)
  }
}
