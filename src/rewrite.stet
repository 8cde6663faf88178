// Replaces the accesses in a source with their paths, and reports those that are left.
import scan
import ./accesses { Access }
import ./bases { Accesses, Found }
import ./edits { Edit }
import ./ranking
import ./reader
import ./report
import ./scope { Scope }
import ./sites { Body, Problem, Site }
import ./source as sources { Source, Span }
import ./source_types { SourceType }
import ./variables { Variable }

const between_words = ascii_set_where(byte => not sources.is_word_byte(byte))

// There's an entry in `left` for each access that's left, in source order.
pub data Rewritten { output: List<u8>, left: List<Text> }

// `inner` has those that it took the place of, if an outer site shares its operands.
data Replacement { span: Span, text: Text, inner: List<Replacement> = [] }

data Entry { span: Span, text: Text }

// Sites are written from the inside out. One that's replaced takes the place of those inside it.
type Writer {
  source: read Source,
  body: read Body,
  show_all: Bool,
  replacements: List<Replacement> = [],  // In order, with none inside another
  left: List<Entry> = [],
  paths: Map<Size, Text> = Map(),  // Of the sites that load pointers, until they're used as bases
}

pub fn rewrite(take records: Scope, file: [u8], options: report.Options) -> Rewritten
    fails scan.ParseError {
  source = sources.read(file)
  var (scope, ids, bodies) = reader.read(records, source)
  var list = List<Edit>(), left = List<Text>()
  for body in bodies {
    accesses = bases.resolve(scope.layout, edit ids, source, body, options.near)
    var writer = Writer { source, body, show_all: options.show_all }
    for at in 0..body.sites.size { writer.write(scope, accesses, at) }
    for each in writer.replacements { list.push(edit_of(source, each)) }
    writer.left.sort_by(entry => entry.span.start)
    for entry in writer.left { left.push(sources.readable(entry.text)) }
  }

  Rewritten { output: edits.apply(file, list), left }
}

fn edit_of(source: Source, replacement: Replacement) -> Edit {
  (start, end) = source.offsets(replacement.span)
  Edit {
    start: source.file_offset(start),
    end: source.file_offset(end - 1) + 1,
    bytes: sources.bytes_of(replacement.text),
  }
}

fn Writer.write(edit self, scope: Scope, accesses: Accesses, at: Size) {
  site = @body.sites[at]
  found = match accesses.outcomes[at] {
    :no_access => return
    :refused(problem) => return @leave(site, problem)
    :found(found) => found
  }

  access = @spelled(scope, found)
  @write_found(scope, accesses, at, found, access)

  // Or else a chain of pointers would keep the text of each of its paths.
  if @body.operands[found.base].form is :load(load) and not accesses.is_address_part[at] {
    _ = @paths.swap_remove(load)
  }
}

fn Writer.write_found(
  edit self,
  scope: Scope,
  accesses: Accesses,
  at: Size,
  found: Found,
  access: Access,
) {
  site = @body.sites[at]
  ranked = accesses.ranked(scope.layout, at, access)
  reading = ranking.choice(scope.layout, ranked) else return @explain(scope, accesses, at, access)
  if site.accessed.qualifiers.own().is_volatile { return @leave(site, :volatile) }
  path = reading.text(scope, access)
  if scope.layout.pointee(reading.target) is not none { @paths[at] = path }
  if site.hidden.any(word => path.split_in(between_words).has(word)) {
    return @leave(site, :hidden)
  }

  :access(cast) = site.spelling else panic("only an access has readings")
  text = if stands_alone(scope, site, found.field(scope.layout, reading)) {
    copy path
  } else {
    "*{cast}&{path}"
  }

  @replace(site, found, text, accesses.is_address_part[at])
}

// Reports an access with the entry that a list would give.
fn Writer.explain(edit self, scope: Scope, accesses: Accesses, at: Size, access: Access) {
  span = @body.sites[at].span
  heading = @on_one_line(span)
  shown = Access { ..access, text: heading }
  var text = ""
  report.add_entry(edit text, scope, shown, accesses.ranked(scope.layout, at, shown), @show_all)
  @left.push(Entry { span, text })
}

fn Writer.leave(edit self, site: Site, problem: Problem) {
  heading = "{@source.line(site.span.start)}: {@on_one_line(site.span)}"
  @left.push(Entry { span: site.span, text: "{heading}\n  left as it is: {problem.text}\n" })
}

fn Writer.on_one_line(self, span: Span) -> Text {
  @source.text_of(span).lines().map(line => line.trim()).join(" ")
}

// Gives an access's variables the text that they have there, with their own accesses replaced.
fn Writer.spelled(self, scope: Scope, found: Found) -> Access {
  from found

  var access = copy found.access
  access.variables[access.base.variable] = Variable { text: @base_text(scope, found) }
  for at, operand in found.indexes {
    access.variables[found.access.offset.terms[at].variable] = @variable(scope, operand)
  }

  access
}

fn Writer.base_text(self, scope: Scope, found: Found) -> Text {
  base = @body.operands[found.base]
  if base.form is :load(load) {
    path = match @body.sites[load].spelling {
      :named(span) => @text_of(span)
      :access(_) => @paths.get(load) else panic("a load that's a base has a path")
    }

    return if path.starts_with("*") { "({path})" } else { path }
  }

  name = @source.text_of(base.span)
  if base.form is :variable(some(to)) and to.is_marked {
    return "(({scope.layout.types[to.record].name} *){name})"
  }

  name
}

fn Writer.variable(self, scope: Scope, operand: Size) -> Variable {
  written = @body.operands[operand]
  if written.form is :product(left, right) {
    text = variables.product_text(@variable(scope, left), @variable(scope, right))
    return Variable { text, is_compound: true }
  }

  text =
    @text_of(if written.form is :compound { @source.unwrapped(written.span) } else { written.span })
  if written.cast is some(cast) {
    pointer = Variable { text, is_compound: written.form is :compound }
    return Variable { text: pointer.after(@source.text_of(cast)) }
  }

  Variable {
    text,
    is_compound: written.form is :compound or text.starts_with("*"),
    conversion: if written.type_of.needs_widening(scope.layout.target) { :widened } else { none },
  }
}

// Returns a piece of the source, with the replacements that have been made in it.
fn Writer.text_of(self, span: Span) -> Text {
  var (done, end) = @source.offsets(span)
  var text = ""
  for each in replacements_in(@replacements, span) {
    (start, after) = @source.offsets(each.span)
    text.add("{@source.text[done..start]}{each.text}")
    done = after
  }

  (text + @source.text[done..end]).trim()
}

fn replacements_in(list: [Replacement], span: Span) -> [Replacement] {
  first = list.partition_point(each => each.span.end <= span.start)
  if list.get(first) is some(outer) and outer.span.holds(span) and outer.span != span {
    return replacements_in(outer.inner, span)
  }

  list[first..list.partition_point(each => each.span.start < span.end)]
}

// Whether a field does all that the access does, without its cast.
fn stands_alone(scope: Scope, site: Site, field: SourceType) -> Bool {
  (own, wanted) = (field.qualifiers.own(), site.accessed.qualifiers)
  if site.needs_cast or own.is_volatile { return false }
  if site.may_be_written and own.is_const and not wanted.own().is_const { return false }
  if site.is_subtracted and field.id != site.accessed.id { return false }
  if site.store is some(store) and store.is_same(scope, field.id, site.accessed.id) { return true }
  not field.is_guess
    and field.qualifiers.of_pointee() == wanted.of_pointee()
    and scope.is_same_type(field.id, site.accessed.id)
}

fn Writer.replace(edit self, site: Site, found: Found, text: Str, is_address_part: Bool) {
  first = @replacements.partition_point(each => each.span.start < site.span.start)
  var inner = @replacements.split_off(first)
  if not is_address_part { inner.clear() }
  @replacements.push(Replacement { span: site.span, text: @set_apart(site.span, text), inner })

  // An access that was left is now gone, unless it's in an operand that's still needed.
  needed = if is_address_part {
    site.address.terms.map(term => term.variable)
  } else {
    found.indexes + [found.base]
  }

  first_entry = (@left.find_last_where(entry => entry.span.start < site.span.start) else -1) + 1
  for entry in take @left.split_off(first_entry) {
    if needed.any(operand => @body.operands[operand].span.holds(entry.span)) { @left.push(entry) }
  }
}

// Keeps a replacement from joining its neighbors, as in `return*(int *)c`, `n/p[1]` and `p[1]++`.
fn Writer.set_apart(self, span: Span, text: Str) -> Text {
  if text.starts_with("*") and @source.at(span.end) is "[" | "(" | "." | "->" | "++" | "--" {
    return "({text})"
  }

  (start, end) = @source.offsets(span)
  follows_token = span.start > 0 and @source.offsets(Span { start: 0, end: span.start }).1 == start
  before = if follows_token and joins(@source.text[start - 1], text[0]) { " " } else { "" }
  after = if @source.text.get(end) is some(next) and joins(text[text.size - 1], next) {
    " "
  } else {
    ""
  }

  "{before}{text}{after}"
}

fn joins(a: u8, b: u8) -> Bool {
  (sources.is_word_byte(a) and sources.is_word_byte(b)) or (a == '/' and b == '*')
}
