// What a source's names mean, as far as its macros let that be known.
part of reader

fn Reader.meaning(self, name: Str) -> names.Meaning? {
  if @macros.plain(name, @at) is not none {
    if @macro_meaning(name) is some(found) { return found }
    if @scope.spare_names.has(name) { return :type_name(@unknown) }
  }

  @names.meaning(@scope, name, @at, @unknown)
}

fn Reader.macro_meaning(self, name: Str) -> names.Meaning? {
  @body_meaning(try (try @macros.plain(name, @at)).body())
}

// A macro is only understood if it's a number, or a type such as `unsigned int`.
fn Reader.body_meaning(self, body: [Text]) -> names.Meaning? {
  if body is [digits] | ["(", digits, ")"]
      and integers.literal(digits, @scope.layout.target) is some(number) {
    return :constant(number)
  }

  if body.is_empty() { return none }
  for at, word in body {
    if not c_words.continues_type(body[..at], word) { return none }
  }

  :type_name(source_types.of(try @scope.named_type(c_words.arithmetic_name(body))))
}

// Whether a name is a macro that may be more than one operand, as `n + 1` is.
fn Reader.may_have_operator(self, name: Str) -> Bool {
  @macros.plain(name, @at) is some(macro)
    and macro.bodies.any(
      body => body.any(word => binding_of(word) > 0 or @macros.by_name.has(word))
    )
}

// Whether a macro may make one of a type's words mean something else.
fn Reader.is_redefined(self, word: Str) -> Bool {
  macro = @macros.plain(last_word(word), @at) else return false
  own = @spelled_by([word]) else return true
  not macro.bodies.all(
    body => @spelled_by(body) is some(other) and names.is_same_meaning(@scope, own, other)
  )
}

// Returns what some words would mean if there were no macros.
fn Reader.spelled_by(self, words: [Text]) -> names.Meaning? {
  if words is [name] and @names.meaning(@scope, name, @at, @unknown) is some(found) { return found }
  @body_meaning(words)
}

fn Reader.add_name(edit self, name: Str, take meaning: names.Meaning, at: Size) {
  if names.first_file_meaning(@scope, name) is some(:type_name(named))
      and @is_record(named.id)
      and @scope.layout.types[named.id].name == name {
    @record_names.push_unique(name)
  }

  @names.declare(Entry {
    name,
    meaning,
    at,
    branch_end: @macros.branches.end(at),
    may_be_included: @macros.may_be_included(at),
  })
}

// Returns the words that a path could have.
fn path_words(table: layout.Layout) -> Set<Text> {
  var words = Set.of(table.members.filter_map(member => member.name))
  for each in table.types {
    if each.shape is :record(_) { words.add(last_word(each.name)) }
  }

  words
}

// Returns those that would mean something else here.
fn Reader.hidden_words(self) -> List<Text> {
  var words = @member_macros.filter(word => @macros.plain(word, @at) is not none)
  for name in @record_names {
    if @meaning(name) != names.first_file_meaning(@scope, name) { words.push(last_word(name)) }
  }

  words
}

fn last_word(name: Str) -> Str { name.cut_last(' ').1 else name }

// Returns a cast to a marked pointer's type, which holds even if that type's name is now hidden.
fn Reader.marked_cast(self, name: Str, variable: names.Variable, declared_at: Size) -> Text {
  if variable.cast is some(cast)
      and not (cast.type_name is some(used)
        and @names.entry(used) is some(entry)
        and entry.at >= declared_at) {
    return cast.text
  }

  "(__typeof__({name}))"
}
