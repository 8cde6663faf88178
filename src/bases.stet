// Finds the base of each of a function's sites, and so makes it an access like those of a list.
import ./accesses { Access, Base, Width }
import ./layout { Layout }
import ./linear { Linear }
import ./nearby { Witness }
import ./ranking { Candidate }
import ./readings { Reading }
import ./report
import ./search
import ./sites { Body, Problem, Site }
import ./source { Source }
import ./source_types { SourceType }
import ./variable_ids { Derived, VariableIds }

// `base` and `indexes` are the operands that stand for the access's base and its offset's terms.
pub data Found { access: Access, base: Size, indexes: List<Size>, pointee: SourceType }

pub type Outcome = no_access | refused(Problem) | found(Found)

// What an operand points to.
data Pointer { base: Base, pointee: SourceType }

pub type Accesses {
  layout: read Layout,
  source: read Source,
  body: read Body,
  near: Size,
  pub readonly outcomes: List<Outcome>,  // For each site
  pub readonly is_address_part: List<Bool>,  // For each site
  places: List<Size>,  // Each access's place in source order
  witnesses: List<Witness?>,  // By those places
  load_variables: List<Size> = [],  // For each site, the variable for what it loads
  pointers: List<Pointer?>,  // For each site, what its load points to, if that's a base
}

pub fn resolve(
  layout: Layout,
  edit ids: VariableIds,
  source: Source,
  body: Body,
  near: Size,
) -> Accesses {
  from layout, source, body

  // Whether a * through a load is an access depends on that load's neighbors. So each is counted as
  // one at first. If some aren't, they're left out, unless that would change which ones are.
  assumed = body.sites.map(site => site.spelling is :access(_))
  first = resolve_among(layout, edit ids, source, body, near, assumed)
  found = first.outcomes.map(outcome => outcome is not :no_access)
  if found == assumed { return first }
  second = resolve_among(layout, edit ids, source, body, near, found)
  if second.outcomes.map(outcome => outcome is not :no_access) == found { second } else { first }
}

// `is_counted` says which sites have a place among the neighbors.
fn resolve_among(
  layout: Layout,
  edit ids: VariableIds,
  source: Source,
  body: Body,
  near: Size,
  is_counted: [Bool],
) -> Accesses {
  from layout, source, body

  var all = Accesses {
    layout,
    source,
    body,
    near,
    outcomes: List.filled(body.sites.size, Outcome.no_access),
    is_address_part: body.parts_of_addresses(),
    places: places_of(body.sites, is_counted),
    witnesses: List.filled(body.sites.size, none),
    pointers: List.filled(body.sites.size, none),
  }

  for site in body.sites {
    variable = all.load_variable(edit ids, site)
    all.load_variables.push(variable)
  }

  // The accesses through one base are found in one round, and then those through what they load.
  users = users_of(body)
  var round = List.filled_by(body.sites.size, at => Size(at))
  while not round.is_empty() {
    for at in round { all.settle(edit ids, at) }
    var loaded = List<(Size, Pointer)>()
    for at in round {
      if not users[at].is_empty() and all.loaded_pointer(edit ids, at) is some(pointer) {
        loaded.push((at, pointer))
      }
    }

    for (at, pointer) in loaded { all.pointers[at] = pointer }
    round = loaded.flat_map(((at, _)) => copy users[at]).sorted()
    round.dedup()
    round.retain(at => all.outcomes[at] is not :found(_) and all.pointers[at] is none)
  }

  all
}

// For each site, lists those whose base it may be.
fn users_of(body: Body) -> List<List<Size>> {
  var users = List.filled(body.sites.size, List<Size>())
  for at, site in body.sites {
    for origin in site.origins {
      if body.operands[origin].form is :load(load) { users[load].push(at) }
    }
  }

  users
}

fn places_of(list: [Site], is_counted: [Bool]) -> List<Size> {
  var places = List.filled(list.size, Size(0))
  var in_order = List.filled_by(list.size, at => at).filter(at => is_counted[at])
  in_order.sort_by(at => list[at].span.start)
  for place, at in in_order { places[at] = place }
  places
}

// Returns a site's readings, weighed by its neighbors. It takes the layout so that the claim is
// about the one that the caller prints them with.
pub fn Accesses.ranked(self, layout: Layout, at: Size, access: Access) -> List<Candidate> {
  claim ranking.is_ranked(result) and report.are_readings_of(layout, access, result)

  report.ranked_among(layout, access, @witnesses, @places[at], @near)
}

// Returns the one variable that stands for an operand, wherever it's written.
fn Accesses.variable(self, edit ids: VariableIds, operand: Size) -> Size {
  written = @body.operands[operand]
  match written.form {
    :load(site) => @load_variables[site]
    :product(left, right) => {
      product: Derived = :product(@variable(edit ids, left), @variable(edit ids, right))
      ids.of_derived(product)
    }
    :variable(_) | :unary | :compound => ids.of_text(@source.text_of(written.span))
  }
}

// Returns a site's address in those variables, or none if a factor overflows.
fn Accesses.collected(self, edit ids: VariableIds, site: Site) -> Linear? {
  var sum = Linear { constant: site.address.constant }
  for term in site.address.terms {
    variable = @variable(edit ids, term.variable)
    sum.add(Linear { terms: [linear.Term { ..term, variable }] }) catch _ { return none }
  }

  sum
}

// Loads of one type from one address are one variable, however they're written, unless that type
// may be volatile.
fn Accesses.load_variable(self, edit ids: VariableIds, site: Site) -> Size {
  if site.accessed.is_guess { return ids.of_derived(:lone_load(site.span)) }
  if @layout.is_complete(site.accessed.id) and @collected(edit ids, site) is some(address) {
    return ids.of_derived(:load(site.accessed.id, address))
  }

  ids.of_text(@source.text_of(site.span))
}

fn Accesses.pointer(self, edit ids: VariableIds, operand: Size) -> Pointer? {
  if @body.operands[operand].form is :load(site) { return @pointers[site] }
  :variable(some(to)) = @body.operands[operand].form else return none
  variable = @variable(edit ids, operand)
  base = Base { variable, pointee: to.record, introduced: :at_token(to.declared_at) }
  Pointer { base, pointee: SourceType { id: to.record, qualifiers: to.qualifiers } }
}

// Returns the operands of a site that are known to be bases.
fn Accesses.bases_in(self, edit ids: VariableIds, site: Site) -> List<Size> {
  var known = List<Size>()
  for origin in site.origins {
    if @pointer(edit ids, origin) is not none { known.push(origin) }
  }

  known
}

// Returns what a site's load points to, if that makes it a base.
fn Accesses.loaded_pointer(self, edit ids: VariableIds, at: Size) -> Pointer? {
  site = @body.sites[at]
  if site.spelling is :named(_) {
    known = @bases_in(edit ids, site)
    if known.is_empty() { return none }
    found = @access_at(edit ids, site, known) catch _ {
      return @pointer_in(edit ids, :lone_path(site.span.start), site.accessed)
    }

    return @pointer_in(edit ids, path_key(found.access), site.accessed)
  }

  :found(found) = @outcomes[at] else return none
  ranked = @ranked(@layout, at, found.access)
  reading = try ranking.choice(@layout, ranked)
  @pointer_in(edit ids, path_key(found.access), found.field(@layout, reading))
}

// Loads of one path are one base.
fn path_key(load: Access) -> Derived {
  :path(load.base.variable, load.base.introduced, load.offset)
}

fn Accesses.pointer_in(
  self,
  edit ids: VariableIds,
  take key: Derived,
  field: SourceType,
) -> Pointer? {
  pointee = try @layout.pointee(field.id)
  if not @layout.is_complete(pointee) { return none }
  base = Base { variable: ids.of_derived(key), pointee, introduced: :by_load }
  Pointer {
    base,
    pointee: SourceType { ..field, id: pointee, qualifiers: field.qualifiers.of_pointee() },
  }
}

// Returns the type that a reading's path has in C.
pub fn Found.field(self, layout: Layout, reading: Reading) -> SourceType {
  var found = SourceType { id: reading.target }
  if reading.way_out.is_empty() { found = SourceType { ..@pointee, id: reading.target } }
  for step in reading.steps {
    :member(id) = step else continue
    found.qualifiers = layout.members[id].qualifiers.plus(found.qualifiers.own())
    found.is_guess = false
  }

  found
}

fn Accesses.settle(edit self, edit ids: VariableIds, at: Size) {
  site = @body.sites[at]
  known = @bases_in(edit ids, site)
  if known.is_empty() or site.spelling is :named(_) { return }
  found = @access_at(edit ids, site, known) catch problem {
    @outcomes[at] = :refused(problem)
    return
  }

  // In `*(int *)&p[1]`, nothing is loaded from p[1], so its width is no evidence.
  if not @is_address_part[at] {
    readings = search.readings_of(@layout, found.access)
    candidates = ranking.candidates(@layout, found.access, readings)
    @witnesses[@places[at]] = nearby.witness(@layout, found.access, candidates)
  }

  @outcomes[at] = :found(found)
}

// `known` has the operands in the site that are bases.
fn Accesses.access_at(self, edit ids: VariableIds, site: Site, known: [Size]) -> Found
    fails Problem {
  from constants

  if site.problem is some(problem) { fail problem }
  width = Width.of(@layout.types[site.accessed.id].size) else fail Problem.no_width
  if site.accessed.is_guess { fail Problem.unknown_word }
  var offset = @collected(edit ids, site) else fail Problem.unreadable
  var operands = Map<Size, Size>()
  for term in site.address.terms {
    _ = operands.get_or_insert(@variable(edit ids, term.variable), term.variable)
  }

  // A pointer that isn't cast to an integer can only be the base.
  var added = offset.terms.filter(term => @is_bare_pointer(operands[term.variable]))
  if added.is_empty() {
    added = offset.terms.filter(term => term.factor == 1 and known.has(operands[term.variable]))
  }

  [term] = added else fail Problem.unreadable
  base = operands[term.variable]
  pointer = @pointer(edit ids, base) else fail Problem.unreadable
  if term.factor != 1 { fail Problem.unreadable }
  offset.terms.retain(each => each != term)
  if not accesses.is_in_range(offset) { fail Problem.too_far }
  indexes = offset.terms.map(each => operands[each.variable])
  access = Access {
    line: @source.line(site.span.start),
    text: "",  // Only one that's left needs it.
    base: pointer.base,
    offset,
    width,
    cast: site.accessed.id,
  }

  Found { access, base, indexes, pointee: pointer.pointee }
}

fn Accesses.is_bare_pointer(self, operand: Size) -> Bool {
  @body.operands[operand].type_of is :pointer(_) and @body.operands[operand].cast is none
}
