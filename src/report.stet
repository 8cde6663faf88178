// Works out each access in turn, and writes its best readings.
import ./accesses { Access }
import ./layout { Layout }
import ./nearby
import ./ranking { Candidate }
import ./reasons
import ./scope { Scope }
import ./search

pub data Options {
  show_all: Bool,
  near: Size,  // How many accesses on each side are nearby
}

// Passes the report to `write` a piece at a time. Returns how many accesses have no reading.
pub fn write_all<E>(
  scope: Scope,
  list: [Access],
  options: Options,
  write: fn([u8]) fails E,
) -> Int {
  var unread = 0, text = ""
  each_ranked(scope.layout, list, options.near, (access, ranked) => {
    unread += Int(ranked.is_empty())
    text.clear()
    add_entry(edit text, scope, access, ranked, options.show_all)
    write(text)
  })

  unread
}

// The search runs `near` accesses ahead, and only that many lists of readings are kept at once.
pub fn each_ranked<E>(
  layout: Layout,
  list: [Access],
  near: Size,
  visit: fn(Access, [Candidate]) fails E,
) {
  var waiting = Deque<List<Candidate>>(), witnesses = List<nearby.Witness?>()
  for at, access in list {
    invariant witnesses.size == at + waiting.size and witnesses.size <= list.size
    invariant every i, found in waiting.items() { are_readings_of(layout, list[at + i], found) }

    for next in witnesses.size..min(at + near + 1, list.size) {
      invariant witnesses.size == next and witnesses.size == at + waiting.size
      invariant every i, found in waiting.items() { are_readings_of(layout, list[at + i], found) }

      ahead = list[next]
      found = ranking.candidates(layout, ahead, search.readings_of(layout, ahead))
      witnesses.push(nearby.witness(layout, ahead, found))
      waiting.push_back(found)
    }

    candidates = waiting.pop_front() else panic("the search is never behind")
    visit(access, weighed(layout, access, candidates, witnesses, at, near))
    if at >= near { witnesses[at - near] = none }
  }
}

// Returns an access's readings, ranked with the help of the witnesses around its place `at`.
pub fn ranked_among(
  layout: Layout,
  access: Access,
  witnesses: [nearby.Witness?],
  at: Size,
  near: Size,
) -> List<Candidate> {
  claim ranking.is_ranked(result) and are_readings_of(layout, access, result)

  found = ranking.candidates(layout, access, search.readings_of(layout, access))
  weighed(layout, access, found, witnesses, at, near)
}

fn weighed(
  layout: Layout,
  access: Access,
  take found: List<Candidate>,
  witnesses: [nearby.Witness?],
  at: Size,
  near: Size,
) -> List<Candidate> {
  proved require are_readings_of(layout, access, found)
  claim ranking.is_ranked(result) and are_readings_of(layout, access, result)

  // This step shows that they are still the access's own readings, as add_entry requires.
  var candidates = found
  spec unranked = ranking.readings_in(candidates)
  nearby.weigh(layout, access.base, edit candidates, witnesses, at, near)
  prove ranking.readings_in(candidates) == unranked
  ranking.rank(edit candidates)
  candidates
}

pub fn add_entry(
  edit text: Text,
  scope: Scope,
  access: Access,
  ranked: [Candidate],
  show_all: Bool,
) {
  // An access is shown with its own readings, and they're ranked.
  proved require ranking.is_ranked(ranked) and are_readings_of(scope.layout, access, ranked)

  // Every reading that's as good as the best is written, and the others just if they're asked for.
  claim every each in ranked {
    if show_all or each.score == ranked[0].score { add_reading(candidate: each) called }
  }

  claim before add_reading(_, _, _, each, _) {
    ranked.has(each) and (show_all or each.score == ranked[0].score)
  }

  text.add("{access.line}: {access.text}\n")
  best = ranked.first() else {
    text.add("  no reading: {reasons.explain_no_reading(scope, access)}\n")
    return
  }

  tied = ranking.best_count(ranked)
  if tied > 1 { text.add("  {tied} readings are equally good\n") }
  for each in ranked[..if show_all { ranked.size } else { tied }] {
    add_reading(edit text, scope, access, each, best.score)
  }

  if not show_all
      and ranked.get(tied) is some(next)
      and ranking.deciding_criterion(best.score, next.score) is some(criterion) {
    text.add("  ({ranked.size - tied} more, ranked lower by {criterion.text})\n")
  }
}

fn add_reading(
  edit text: Text,
  scope: Scope,
  access: Access,
  candidate: Candidate,
  best: ranking.Score,
) {
  text.add("  {candidate.rank}. {candidate.reading.text(scope, access)}\n")
  text.add("     {reasons.explain(scope, access, candidate)}")
  if ranking.deciding_criterion(best, candidate.score) is some(criterion) {
    text.add("; ranked lower by {criterion.text}")
  }

  text.add("\n")
}

// Whether the candidates are what the search finds for an access, in any order.
pub spec fn are_readings_of(layout: Layout, access: Access, list: [Candidate]) -> Bool {
  if search.readings_of(layout, access) returns found {
    is_permutation(ranking.readings_in(list), found)
  }
}
