// Reads the words that come before a source's declarator, and works out the type that they name.
part of reader

// `words` spell the type, without `static` and the like.
data Specifiers {
  named: SourceType,
  type_name: Text? = none,  // The typedef or the tag, if there is one
  words: List<Text> = [],
  is_typedef: Bool = false,
  doubts: List<Doubt> = [],
  is_repeatable: Bool = true,  // A cast can say the same with just its words.
}

// What the words so far say about the type. They can come in any order.
data TypePieces { named: SourceType? = none, arithmetic: List<Text> = [], level: Level = Level {} }

fn Reader.read_specifiers(edit self) -> Specifiers {
  var found = Specifiers { named: @unknown }, pieces = TypePieces {}
  while @is_name(@at) {
    word = @next()
    if c_words.is_storage(word) {
      found.is_typedef = found.is_typedef or word == "typedef"
      @at += 1
    } else if c_words.is_attribute(word) or c_words.is_type_modifier(word) {
      @read_attribute(edit found.doubts)
      found.is_repeatable = false
    } else if c_words.is_tag_keyword(word) {
      pieces.named = @read_tagged(edit found)
    } else if c_words.is_typeof(word) and @source.at(@at + 1) == "(" {
      pieces.named = @read_typeof()
      found.is_repeatable = false
    } else if not @read_type_word(edit found, edit pieces) {
      break
    }
  }

  @settle_type(edit found, pieces)
  found
}

fn Reader.read_typeof(edit self) -> SourceType {
  @at += 1
  if @is_cast(@at) { @read_type_name() } else { @read_primary().place?.declared else @unknown }
}

// Returns false and reads nothing if the next word is the declarator's.
fn Reader.read_type_word(edit self, edit found: Specifiers, edit pieces: TypePieces) -> Bool {
  word = copy @next()
  has_type = pieces.named is not none or not pieces.arithmetic.is_empty()

  // At most `static const` or the like came before.
  is_first = not has_type and found.is_repeatable
  if qualifiers.level_of(word) is some(added) {
    pieces.level = pieces.level.plus(added)
  } else if pieces.named is none and c_words.continues_type(pieces.arithmetic, word) {
    pieces.arithmetic.push(word)
  } else if not has_type
      and @meaning(word) is some(:type_name(named))
      and (is_first or not @may_be_declared_again()) {
    (pieces.named, found.type_name) = (named, word)
  } else if @is_macro_call(is_first) {
    found.pass_over(word, may_change_width: true)
    @at = @source.partner(@at + 1)
  } else if @is_extra_word(has_type) or (is_first and not @is_declared()) {
    found.pass_over(word, source_types.may_change_width(word))
  } else {
    return false
  }

  found.words.push(word)
  @at += 1
  true
}

fn Specifiers.pass_over(edit self, word: Str, may_change_width: Bool) {
  @is_repeatable = false
  @doubts.push(doubt_about(word))
  if may_change_width { @doubts.push(:width) }
}

// Works out the type, once all of its words have been read.
fn Reader.settle_type(self, edit found: Specifiers, pieces: TypePieces) {
  var named = pieces.named else @unknown
  if not pieces.arithmetic.is_empty() {
    if not found.doubts.has(:width) { named = @arithmetic_type(pieces.arithmetic) }
  } else if pieces.named is none
      and found.doubts.find_where(doubt => doubt is :word | :restrict) is some(at) {
    // If no word is a type, one of those that aren't understood is.
    _ = found.doubts.remove(at)
  }

  if found.doubts.has(:retyping) { named = @unknown }
  if named.id != @unknown.id {
    found.doubts.append(@unexpanded(found.words).map(word => doubt_about(word)))
  }

  found.named = SourceType { ..named, qualifiers: named.qualifiers.plus(pieces.level) }
}

// Returns those of a type's words that were read as if they weren't macros, though that matters.
fn Reader.unexpanded(self, words: [Text]) -> List<Text> {
  is_alone = words.count(word => qualifiers.level_of(word) is none) == 1
  words.filter(
    word => @is_redefined(word)
      and not (is_alone and qualifiers.level_of(word) is none and @macro_meaning(word) is not none)
  )
}

// A source may define __int64 itself.
fn Reader.arithmetic_type(self, words: [Text]) -> SourceType {
  name = c_words.arithmetic_name(words)
  if @meaning(name) is some(:type_name(named)) { named } else { @unknown }
}

// Whether a type's name that comes next may be what's declared, as `byte` is in `FOO byte;`.
fn Reader.may_be_declared_again(self) -> Bool {
  not (c_words.is_type_keyword(@next())
    or @is_extra_word(has_type: false)
    or (@source.at(@at + 1) == "(" and @is_pointer_declarator(@at + 1)))
}

// Whether the next word is like __fastcall, and so comes before the declared name.
fn Reader.is_extra_word(self, has_type: Bool) -> Bool {
  following = @source.at(@at + 1)
  if following == "*" { return true }
  if not @is_name(@at + 1) or c_words.is_attribute(following) or @source.mark(@at) is not none {
    return false
  }

  is_before_macro = looks_like_macro(following) and @source.at(@at + 2) is ";" | "," | "=" | ")"
  not (has_type and is_before_macro and not looks_like_macro(@next()))
}

// Whether the next word is like the macro in `ALIGNED(4) int x` or `int ALIGNED(4) *p`. After a
// type, it could also be the function in `int f(void) NORETURN`.
fn Reader.is_macro_call(self, is_first: Bool) -> Bool {
  if @source.at(@at + 1) != "(" { return false }
  after = @source.after(@at + 1)
  if @source.at(after) == "*" { return true }
  (qualifiers.level_of(@source.at(after)) is not none or (is_first and @is_name(after)))
    and not @has_old_parameters(@at + 1)
}

// Whether the next word is a name that's declared with no type, as in `main() {`.
fn Reader.is_declared(self) -> Bool {
  following = @source.at(@at + 1)
  following is "=" | ";" or (following == "(" and not @is_pointer_declarator(@at + 1))
}

fn Reader.skip_attribute(edit self) {
  @at += 1
  if @next() == "(" { @at = @source.after(@at) }
}

fn Reader.read_attribute(edit self, edit doubts: List<Doubt>) {
  start = @at
  @skip_attribute()
  for at in start..@at {
    if c_words.is_convention(@source.at(at)) { doubts.push(:convention) }
    if c_words.is_retyping(@source.at(at)) { return doubts.push(:retyping) }
  }
}

// Records only come from the first file, which the source may repeat outside its functions.
fn Reader.read_tagged(edit self, edit found: Specifiers) -> SourceType {
  keyword = copy @next()
  @at += 1
  while c_words.is_attribute(@next()) { @skip_attribute() }
  start = @at
  while @is_name(@at) and (@at == start or @source.at(@at + 1) == "\{") { @at += 1 }
  name = "{keyword} {@source.at(@at - 1)}"
  has_tag = @at > start
  if has_tag and @names.is_in_block() and @next() is "\{" | ";" {
    @add_name(name, :type_name(@unknown), start)
  }

  named = if has_tag and @meaning(name) is some(:type_name(known)) { known } else { @unknown }
  found.type_name = name
  found.words.push(name)
  if @next() == "\{" {
    found.is_repeatable = false
    if keyword == "enum" { @read_enumerators() } else { @at = @source.after(@at) }
  }

  named
}

// One whose value isn't an int that can be worked out is taken for a variable.
fn Reader.read_enumerators(edit self) {
  @at += 1
  var next = integers.exactly(0, :int32)
  while not @is_at_end() {
    at = @at
    @at = @source.after(at)
    while c_words.is_attribute(@next()) { @skip_attribute() }
    if @eat("=") {
      next = if @read_constant() is some(number) {
        integers.exactly(number.value, :int32)
      } else {
        none
      }
    }

    meaning: names.Meaning = if next is some(number) {
      :constant(number)
    } else {
      :variable(names.Variable { declared: @unknown })
    }

    @add_name(copy @source.at(at), meaning, at)
    next = if next is some(number) { integers.exactly(number.value + 1, :int32) } else { none }
    @read_until(",")
    _ = @eat(",")
  }

  @at += 1
}
