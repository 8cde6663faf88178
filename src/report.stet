// Works out each access in turn, and writes its best readings.
import ./accesses { Access }
import ./ranking { Candidate }
import ./reasons
import ./scope { Scope }
import ./search

// Passes the report to `write` a piece at a time. Returns how many accesses have no reading.
pub fn write_all<E>(scope: Scope, list: [Access], show_all: Bool, write: fn([u8]) fails E) -> Int {
  var unread = 0, text = ""
  for access in list {
    var candidates = search.readings_of(scope.layout, access)
      .map(reading => ranking.candidate(scope.layout, access, reading))
    ranking.rank(edit candidates)
    unread += Int(candidates.is_empty())
    text.clear()
    add_entry(edit text, scope, access, candidates, show_all)
    write(text)
  }

  unread
}

fn add_entry(edit text: Text, scope: Scope, access: Access, ranked: [Candidate], show_all: Bool) {
  text.add("{access.line}: {access.text}\n")
  best = ranked.first() else {
    text.add("  no reading: {reasons.explain_no_reading(scope, access)}\n")
    return
  }

  tied = ranking.best_count(ranked)
  if tied > 1 { text.add("  {tied} readings are equally good\n") }
  for each in ranked[..if show_all { ranked.size } else { tied }] {
    text.add("  {each.rank}. {each.reading.text(scope, access)}\n")
    text.add("     {reasons.explain(scope, access, each.reading)}")
    if ranking.deciding_criterion(best.score, each.score) is some(criterion) {
      text.add("; ranked lower by {criterion.text}")
    }

    text.add("\n")
  }

  if not show_all
      and ranked.get(tied) is some(next)
      and ranking.deciding_criterion(best.score, next.score) is some(criterion) {
    text.add("  ({ranked.size - tied} more, ranked lower by {criterion.text})\n")
  }
}
