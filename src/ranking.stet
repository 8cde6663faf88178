// Puts the readings of an access in order.
import ./accesses { Access }
import ./layout { Layout, TypeId }
import ./meaning
import ./readings { Fit, Reading }

// Lower is better. Each field only breaks a tie in those above it.
pub data Score {
  fit: Fit,
  is_other_kind: Bool,  // Such as an int that's read as a float
  conflict: Int = 0,    // How much nearby accesses count against it
  detour: Int,          // How far the path strays from what the base points to
  odd_steps: Int,       // How many variables step by something other than one element
  shift: Int,           // How much is added to variables, or subtracted from them
}

pub table Criterion | text: Str {
  fit               | "width"
  kind              | "type"
  nearby            | "nearby accesses"
  detour            | "distance from the base"
  indexes           | "its indexes"
}

// Equally good readings have the same rank, and the best have rank 1.
pub data Candidate {
  reading: Reading,
  score: Score,
  rank: Int = 1,
  fitting_lines: List<Int> = [],  // Nearby accesses that favor it over another reading
  conflicting_lines: List<Int> = [],
} where score.fit == reading.fit

pub fn candidates(layout: Layout, access: Access, take found: List<Reading>) -> List<Candidate> {
  claim readings_in(result) == old found

  var scored = List<Candidate>()
  for reading in take found { scored.push(candidate(layout, access, reading)) }
  scored
}

pub spec fn readings_in(list: [Candidate]) -> [Reading] { list.map(each => each.reading) }

fn candidate(layout: Layout, access: Access, take reading: Reading) -> Candidate {
  var shift = 0
  for step in reading.steps {
    if step is :element(_, index) and not index.terms.is_empty() { shift += index.constant.abs() }
  }

  odd_steps = reading.odd_steps()
  is_other_kind = reading.fit is :exact and not suits(layout, access, reading.target)
  score = Score { fit: reading.fit, is_other_kind, detour: detour(reading), odd_steps, shift }
  Candidate { reading, score }
}

// Whether a field of the right width holds the kind of value that the access loads or stores.
// Decompilers often guess signs wrongly, so those are ignored.
fn suits(layout: Layout, access: Access, field: TypeId) -> Bool {
  if access.width is none or access.cast == field { return true }
  :scalar(held) = layout.types[field].shape else return false
  cast = access.cast else return true
  :scalar(wanted) = layout.types[cast].shape else return false
  if held is :pointer and wanted is :pointer {
    return layout.is_void_pointer(field) or layout.is_void_pointer(cast)
  }

  held == wanted or held is :unknown or wanted is :unknown
}

// p->x and p[i].x are what a pointer is for. An enclosing record, p[1].x, p[i - 1].x and a far
// index are less likely, and p[-1].x is less likely still.
fn detour(reading: Reading) -> Int {
  index = reading.pointer_index()
  if index.terms.is_empty() and index.constant < 0 { return 2 }
  Int(index.constant != 0 or not reading.way_out.is_empty() or reading.is_far)
}

fn Score.key(self) -> (Int, Bool, Int, Int, Int, Int) {
  (Int(@fit), @is_other_kind, @conflict, @detour, @odd_steps, @shift)
}

// Returns what decides between two scores, or none if they're equally good.
pub fn deciding_criterion(a: Score, b: Score) -> Criterion? {
  if a.fit != b.fit { return :fit }
  if a.is_other_kind != b.is_other_kind { return :kind }
  if a.conflict != b.conflict { return :nearby }
  if a.detour != b.detour { return :detour }
  if a != b { :indexes } else { none }
}

// Sorts the best first, and numbers them. Those that tie stay in the order they were declared.
pub fn rank(edit list: [Candidate]) {
  // A field of the right width ranks above any other reading, whatever else favors that one.
  claim every a in list {
    every b in list {
      if a.reading.fit is :exact and b.reading.fit is not :exact { a.rank < b.rank }
    }
  }

  // Nothing puts padding above a field that the access starts in.
  claim every a in list {
    every b in list {
      if a.reading.fit is not :padding and b.reading.fit is :padding { a.rank < b.rank }
    }
  }

  // Two readings have the same rank just if they're equally good.
  claim every a in list {
    every b in list { (a.rank == b.rank) == (a.score == b.score) }
  }

  // The ranks start at 1 and never fall.
  claim if list.first() is some(best) { best.rank == 1 }
  claim is_in_order(list)

  // No reading is lost, added or changed.
  claim is_permutation(readings_in(list), readings_in(old list))

  list.sort_by(each => each.score.key())
  number(edit list)
}

fn number(edit list: [Candidate]) {
  proved require every j in 0..list.size {
    every i in 0..j { list[i].score.key() <= list[j].score.key() }
  }

  claim every i in 0..list.size {
    identical(list[i], Candidate { ..(old list)[i], rank: list[i].rank })
  }

  claim ranks_follow_scores(list, list.size)

  for at in 0..list.size {
    // Only the ranks change.
    invariant every i in 0..list.size {
      identical(list[i], Candidate { ..(old list)[i], rank: list[i].rank })
    }

    // The scores are sorted, so equal ones are side by side, and one comparison is enough.
    invariant ranks_follow_scores(list, at)

    list[at].rank = if at == 0 {
      1
    } else {
      list[at - 1].rank + Int(list[at].score != list[at - 1].score)
    }
  }
}

// Whether the first `count` ranks start at 1, and rise just where the score changes.
spec fn ranks_follow_scores(list: [Candidate], count: Int) -> Bool {
  (count == 0 or list[0].rank == 1) and every j in 0..count {
    every i in 0..=j {
      1 <= list[i].rank <= list[j].rank
        and (list[i].rank == list[j].rank) == (list[i].score == list[j].score)
    }
  }
}

spec fn is_in_order(list: [Candidate]) -> Bool {
  every j in 0..list.size {
    every i in 0..=j { 1 <= list[i].rank <= list[j].rank }
  }
}

// Whether the list is in the order that `rank` leaves it in.
pub spec fn is_ranked(list: [Candidate]) -> Bool {
  is_in_order(list) and (list.is_empty() or list[0].rank == 1) and every a in list {
    every b in list {
      (a.rank == b.rank) == (a.score == b.score)
        and (a.reading.fit is not :exact or b.reading.fit is :exact or a.rank < b.rank)
    }
  }
}

// Returns how many of the ranked candidates share first place.
pub fn best_count(ranked: [Candidate]) -> Size {
  claim if is_in_order(ranked) {
    every at, each in ranked { (at < result) == (each.rank == 1) }
  }

  ranked.find_where(each => each.rank > 1) else ranked.size
}

// Returns the reading that may replace an access.
pub fn choice(layout: Layout, ranked: [Candidate]) -> read Reading? {
  proved require is_ranked(ranked)

  // It's the best, it's a named field of the right width, and no other is as good.
  claim if result is some(reading) {
    reading == ranked[0].reading
      and reading.fit is :exact
      and meaning.ends_in_name(layout, reading.steps)
      and every at in 1..ranked.size { ranked[at].score != ranked[0].score }
  }

  // A field that's better than every other reading is chosen.
  claim if ranked.first() is some(best)
      and best.reading.fit is :exact
      and meaning.ends_in_name(layout, best.reading.steps) {
    result is not none or any at in 1..ranked.size { ranked[at].score == best.score }
  }

  if best_count(ranked) == 1 and ranked[0].reading.is_field(layout) {
    ranked[0].reading
  } else {
    none
  }
}
