// What each name in a source means, by C's scopes.
import ./integers { Constant }
import ./layout { TypeId }
import ./qualifiers { Qualifiers }
import ./scope { Scope }
import ./source_types { SourceType }

// A record that a variable points to. `declared_at` is the position of the variable's name.
pub data Pointee { record: TypeId, qualifiers: Qualifiers, is_marked: Bool, declared_at: Size }

// `cast` spells a marked pointer's own type, if it can be spelled in a few words.
pub data Variable {
  declared: SourceType,
  pointee: Pointee? = none,
  cast: Cast? = none,
  depends_on_branch: Bool = false,  // Another branch of an #if declares it as something else.
}

// A cast such as "(uint *)", and the typedef or the tag that it uses.
pub data Cast { text: Text, type_name: Text? = none }

pub type Meaning = variable(Variable) | constant(Constant) | type_name(SourceType)

// A tag's name has its keyword, as in "struct item". If it's declared in a branch of an #if, that
// ends at `branch_end`, and an included file may declare it instead.
pub data Entry { name: Text, meaning: Meaning, at: Size, branch_end: Size?, may_be_included: Bool }

pub type Names {
  meanings: Map<Text, List<Entry>> = Map(),  // The innermost is last.
  declared: List<Text> = [],
  blocks: List<Size> = [],  // How many names had been declared when each open block began
}

pub fn Names.new() -> Names { Names {} }

pub fn Names.is_in_block(self) -> Bool { not @blocks.is_empty() }

pub fn Names.enter(edit self) { @blocks.push(@declared.size) }

// Ends a block, and returns what was declared in it.
pub fn Names.leave(edit self) -> List<Entry> {
  first = @blocks.pop() else panic("a block was entered")
  var ended = List<Entry>()
  for name in reverse @declared.split_off(first) {
    edit entries = @meanings.get(name) else panic("it was declared")
    ended.push(entries.pop() else panic("it was declared"))
  }

  ended.reverse()
  ended
}

pub fn Names.declare(edit self, take entry: Entry) {
  @declared.push(entry.name)
  @meanings.get_or_insert(copy entry.name, []).push(entry)
}

// Returns the source's own declaration of a name.
pub fn Names.entry(self, name: Str) -> read Entry? { (try @meanings.get(name)).last() }

// Returns what a name means at a position. Where that depends on an #if, its type is `unknown`.
pub fn Names.meaning(self, scope: Scope, name: Str, at: Size, unknown: SourceType) -> Meaning? {
  last = @entry(name) else return first_file_meaning(scope, name)
  if last.is_compiled_with(at) { return last.meaning }
  entries = @meanings[name]
  compiled = entries.find_last_where(entry => entry.is_compiled_with(at))
  var possible = entries[(compiled else 0)..].map(entry => entry.meaning)
  if compiled is none and scope.constants.get(name) is some(number) {
    possible.push(:constant(number))
  }

  if possible.all(each => are_alike(each, last.meaning)) {
    // If the one branch that declares it isn't compiled, it may come from somewhere else.
    is_guess = entries.size == 1 and match first_file_meaning(scope, name) {
      some(other) => not is_same_meaning(scope, other, last.meaning)
      none => last.may_be_included
    }

    return if is_guess { guessed(last.meaning) } else { last.meaning }
  }

  // An access through what may be a base has to be reported.
  for each in possible {
    if each is :variable(base) and base.pointee is not none {
      return :variable(Variable { ..base, depends_on_branch: true })
    }
  }

  if last.meaning is :type_name(_) {
    :type_name(unknown)
  } else {
    :variable(Variable { declared: unknown })
  }
}

// Integers of one width and sign mean the same.
pub fn is_same_meaning(scope: Scope, a: Meaning, b: Meaning) -> Bool {
  (:type_name(x), :type_name(y)) = (a, b) else return a == b
  x.qualifiers == y.qualifiers and x.is_guess == y.is_guess and scope.is_same_type(x.id, y.id)
}

// A base is still taken to point to its record.
fn guessed(take meaning: Meaning) -> Meaning {
  var found = meaning
  if edit found is :type_name(named) { named.is_guess = true }
  if edit found is :variable(variable) and variable.pointee is none {
    variable.declared.is_guess = true
  }

  found
}

// Whether it has to have been compiled, if the token at `at` is.
fn Entry.is_compiled_with(self, at: Size) -> Bool { @branch_end is not some(end) or at < end }

fn are_alike(a: Meaning, b: Meaning) -> Bool {
  (:variable(x), :variable(y)) = (a, b) else return a == b
  x.declared == y.declared and x.pointee?.record == y.pointee?.record
}

// The first file's names are in a scope around the source's.
pub fn first_file_meaning(scope: Scope, name: Str) -> Meaning? {
  if scope.constants.get(name) is some(number) { return :constant(number) }
  if name.has(' ') and scope.tags.get(name) is some(id) { return :type_name(SourceType { id }) }
  :type_name(source_types.of(try scope.named_type(name)))
}
