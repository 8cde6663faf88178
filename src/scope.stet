// The names that the declarations and the accesses have introduced.
import ./directives { Skipped }
import ./integers { Constant }
import ./layout { Alignment, Kind, Layout, Target, TypeId }
import ./linear { Linear }
import ./qualifiers { Qualifiers }
import ./variables { Variable, Variables }

pub data Qualified { id: TypeId, qualifiers: Qualifiers = qualifiers.plain() }

pub data Parameters { types: List<TypeId> = [], is_variadic: Bool = false }

const function_name = "function"

pub data Scope {
  layout: Layout,
  type_names: Map<Text, TypeId> = Map(),  // Built-in types and typedefs
  spare_names: Set<Text> = Set(),  // Built-in types that give way to any other use of their names
  typedef_qualifiers: Map<Text, Qualifiers> = Map(),
  tags: Map<Text, TypeId> = Map(),                       // Keys such as "struct item"
  functions: Map<(TypeId, Parameters), TypeId> = Map(),  // By their results and parameters
  results: Map<TypeId, TypeId> = Map(),                  // What each function returns
  bare_functions: Set<TypeId> = Set(),                   // Those that have () or (void)
  unsigned_types: Set<TypeId> = Set(),
  constants: Map<Text, Constant> = Map(),
  pack: Alignment? = none,  // From #pragma pack
  saved_packs: List<Alignment?> = [],
  skipped: List<Skipped> = [],  // Each directive that has been passed over in brackets
  unsupported: Map<TypeId, Text> = Map(),  // Why a type has no layout, though it was defined
  underlying_types: Map<TypeId, TypeId> = Map(),  // Of typedefs that only pack or align a type
  variables: List<Variable> = [],  // A list's. A source's have VariableIds.
  variable_ids: Map<Text, Size> = Map(),
  variable_types: Map<Size, TypeId> = Map(),  // From each one's latest declaration
  scaled_bases: Set<Text> = Set(),            // The bases that C would step by more than a byte
}

// The names after the first are typedefs, so that nobody has to include a header for them.
const built_in_types: List<(Text, Kind, Alignment)> = [
  ("_Bool,bool", :integer, 1),
  ("char,__int8", :integer, 1),
  ("signed char,int8_t", :integer, 1),
  ("unsigned char,uint8_t", :integer, 1),
  ("short,int16_t,__int16", :integer, 2),
  ("unsigned short,uint16_t", :integer, 2),
  ("int,int32_t,__int32", :integer, 4),
  ("unsigned int,uint32_t", :integer, 4),
  ("long long,__int64", :integer, 8),
  ("unsigned long long", :integer, 8),
  ("float", :float, 4),
  ("double", :float, 8),
  ("_BYTE,undefined,undefined1", :unknown, 1),
  ("_WORD,undefined2", :unknown, 2),
  ("_DWORD,undefined4", :unknown, 4),
  ("_QWORD,undefined8", :unknown, 8),
  ("_OWORD", :unknown, 16),
]

fn target_types(target: Target) -> List<(Text, Kind, Alignment)> {
  longs: List<(Text, Kind, Alignment)> = [
    ("long", :integer, target.pointer_size),
    ("unsigned long", :integer, target.pointer_size),
  ]
  match target {
    :i386 => longs + [("long double", :float, 12)]
    :x86_64 => longs + [
      ("long double", :float, 16),
      ("__int128", :integer, 16),
      ("unsigned __int128", :integer, 16),
    ]
  }
}

// The typedefs that stand for another type on each target, as they do in GCC.
fn target_typedefs(target: Target) -> List<(Text, Text)> {
  (wide, word) = match target {
    :x86_64 => ("long", "long")
    :i386 => ("long long", "int")
  }

  [
    ("int64_t", wide),
    ("uint64_t", "unsigned {wide}"),
    ("intptr_t,ptrdiff_t,ssize_t", word),
    ("uintptr_t,size_t", "unsigned {word}"),
  ]
}

// Ghidra's names for integers. They aren't reserved, so the input may use them for something else.
const short_type_names: List<(Text, Text)> = [
  ("byte", "unsigned char"),
  ("uchar", "unsigned char"),
  ("ushort", "unsigned short"),
  ("uint", "unsigned int"),
  ("ulong", "unsigned long"),
  ("longlong", "long long"),
  ("ulonglong", "unsigned long long"),
]

pub fn Scope.new(target: Target = :x86_64) -> Scope {
  var scope = Scope { layout: Layout.new(target) }
  scope.type_names["void"] = scope.layout.add_void()
  scope.type_names["__builtin_va_list"] = scope.layout.add_incomplete("va_list")
  for (names, kind, size) in built_in_types + target_types(target) {
    id = scope.layout.add_scalar(names.cut(',').0, kind, size)
    if names.starts_with("unsigned") or kind is :unknown { scope.unsigned_types.add(id) }
    for name in names.split(',') { scope.type_names[name] = id }
  }

  for (names, meaning) in target_typedefs(target) + short_type_names {
    id = scope.type_names.get(meaning) else panic("it's built in")
    for name in names.split(',') { scope.type_names[name] = id }
  }

  scope.spare_names = Set.of(short_type_names.map(each => each.0))
  scope
}

// Returns a built-in type or a typedef.
pub fn Scope.named_type(self, name: Str) -> Qualified? {
  id = try @type_names.get(name)
  Qualified { id, qualifiers: @typedef_qualifiers.get(name) else qualifiers.plain() }
}

// Notes that the input has its own use for a name.
pub fn Scope.take_name(edit self, name: Str) {
  if not @spare_names.has(name) { return }
  _ = @spare_names.swap_remove(name)
  _ = @type_names.swap_remove(name)
}

// Asking twice gives the same id, unless the parameters aren't known.
pub fn Scope.function_of(edit self, returned: TypeId, parameters: Parameters?) -> TypeId {
  if parameters is some(given) and @functions.get((returned, given)) is some(id) { return id }
  id = @layout.add_incomplete(function_name)
  @results[id] = returned
  known = parameters else return id
  @functions[(returned, known)] = id
  if known == Parameters {} { @bare_functions.add(id) }
  id
}

// A parameter that's declared as an array or a function is a pointer.
pub fn Scope.as_parameter(edit self, id: TypeId) -> TypeId {
  if @layout.types[id].shape is :array(element, _) { return @layout.pointer_to(element) }
  if @layout.types[id].name == function_name { @layout.pointer_to(id) } else { id }
}

pub fn Scope.add_unsupported(edit self, name: Str, reason: Str) -> TypeId {
  id = @layout.add_incomplete(name)
  @unsupported[id] = reason
  id
}

pub fn Scope.underlying_type(self, id: TypeId) -> TypeId { @underlying_types.get(id) else id }

// Integers of one width and sign count as one type, except _Bool.
pub fn Scope.is_same_type(self, a: TypeId, b: TypeId) -> Bool {
  a == b
    or ([a, b].all(id => @layout.types[id].is_integer() and not @layout.types[id].is_bool())
      and @layout.types[a].size == @layout.types[b].size
      and @unsigned_types.has(a) == @unsigned_types.has(b))
}

// Returns the type with a name such as "struct item", which is incomplete until it's defined.
pub fn Scope.tagged(edit self, name: Str) -> TypeId {
  if @tags.get(name) is some(known) { return known }
  id = @layout.add_incomplete(name)
  @tags[name] = id
  id
}

// Returns a variable's position in `variables`, adding it if it's new.
pub fn Scope.variable_id(edit self, text: Str, is_compound: Bool = false) -> Size {
  if @variable_ids.get(text) is some(known) { return known }
  id = @variables.size
  @variables.push(Variable { text, is_compound })
  @variable_ids[text] = id
  id
}

// Whether a variable's latest declaration in a list is as a pointer.
pub fn Scope.is_base(self, variable: Size) -> Bool {
  @variable_types.get(variable) is some(id) and @layout.pointee(id) is not none
}

// `own` has those that an access writes in its own way.
pub fn Scope.variable(self, id: Size, own: Variables) -> read Variable {
  if own.is_empty() { return @variables[id] }  // That's usual, and saves hashing the id.
  own.get(id) else @variables[id]
}

// Writes a sum as C, such as "2*i - j + 1". Its variables are only converted if it's an index.
pub fn Scope.sum_text(self, sum: Linear, own: Variables = Map(), is_index: Bool = true) -> Text {
  if sum is Linear { constant: 0, terms: [only] } and only.factor == 1 {
    variable = @variable(only.variable, own)
    return if is_index { variable.alone() } else { variable.text }
  }

  var text = ""
  for term in sum.terms {
    add_sign(edit text, term.factor)
    if term.factor.abs() != 1 { text.add("{term.factor.abs()}*") }
    variable = @variable(term.variable, own)
    text.add(if is_index { variable.operand() } else { variable.after("") })
  }

  if sum.constant != 0 or text.is_empty() {
    add_sign(edit text, sum.constant)
    text.add_int(sum.constant.abs())
  }

  text
}

fn add_sign(edit text: Text, number: Int) {
  if number < 0 {
    text.add(if text.is_empty() { "-" } else { " - " })
  } else if not text.is_empty() {
    text.add(" + ")
  }
}
