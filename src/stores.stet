// Decides whether a write does the same to an integer field as it did through its cast.
import ./integers { IntegerType, Operator }
import ./layout { TypeId }
import ./scope { Scope }
import ./value_types { ValueType }

// What's sure about a value that may be written. A pointer counts as an integer of no known type.
pub type Given = integer(IntegerType?) | maybe_float

pub fn given_by_type(type_of: ValueType) -> Given {
  match type_of {
    :integer(known) => :integer(known)
    :pointer(_) | :other => :integer(none)
    :float | :unknown => :maybe_float
  }
}

pub fn given_by_arithmetic(left: Given, operator: Operator, right: Given) -> Given {
  match (left, right) {
    (:integer(known), _) if operator is :shift_left | :shift_right => :integer(known)
    (:integer(some(a)), :integer(some(b))) => :integer(integers.common_type(a, b))
    (:integer(_), :integer(_)) => :integer(none)
    _ if operator is :plus | :minus | :times | :divided_by => :maybe_float
    else => :integer(none)
  }
}

const float_functions = `
  acos acosh asin asinh atan atan2 atanh atof cbrt ceil copysign cos cosh difftime drand48 erf erfc
  exp exp10 exp2 expm1 fabs fdim floor fma fmax fmin fmod frexp hypot ldexp lgamma log log10 log1p
  log2 logb modf nan nearbyint nextafter nexttoward pow remainder remquo rint round scalbln scalbn
  sin sinh sqrt strtod strtof strtold tan tanh tgamma trunc wcstod wcstof wcstold
  `

const float_names =
  Set.of(float_functions.words().list().flat_map(name => ["{name}", "{name}f", "{name}l"]))

// A function that isn't declared returns an int, as in C, unless it's one of C's own.
pub fn given_by_undeclared(function: Str) -> Given {
  if float_names.has(function.trim_prefix("__builtin_")) { :maybe_float } else { :integer(none) }
}

pub type Operation = assign | bitwise | may_overflow | divide | shift_right

pub table operation_of(symbol: Str) -> Operation? {
  "="                                  => :assign
  "&=" or "|=" or "^=" or "<<="        => :bitwise
  "+=" or "-=" or "*=" or "++" or "--" => :may_overflow
  "/=" or "%="                         => :divide
  ">>="                                => :shift_right
  else                                 => none
}

// An assignment, a ++ or a --.
pub data Store {
  operation: Operation,
  given: Given,
  is_zero_or_one: Bool,      // What it's given is one of those constants.
  used_bytes: Size? = none,  // How many low bytes of its value are used, if those are all that is
}

// Whether it does the same to a field as to an access of another type.
pub fn Store.is_same(self, scope: Scope, field: TypeId, accessed: TypeId) -> Bool {
  (own, other) = (scope.layout.types[field], scope.layout.types[accessed])
  if not own.is_integer() or not other.is_integer() or own.size != other.size { return false }
  if @used_bytes is not some(used) or used > own.size { return false }
  if own.is_bool() or other.is_bool() { return @operation is :assign and @is_zero_or_one }
  @is_same_with_other_sign(own.size, is_signed: not scope.unsigned_types.has(field))
}

// Whether it leaves the same bits in a field like this as in one of the other sign.
fn Store.is_same_with_other_sign(self, width: Size, is_signed: Bool) -> Bool {
  if @operation is :bitwise { return true }

  // A float that fits one sign may not fit the other.
  :integer(given) = @given else return false

  // Then C converts the field to unsigned first, whichever it is.
  is_done_unsigned = given is some(known) and known.bytes == width and not known.is_signed()

  // Then GCC only works out the low bits, so nothing overflows.
  is_done_wider = width < (given?.bytes else 4)
  match @operation {
    :assign | :bitwise => true
    :may_overflow => not is_signed or is_done_unsigned or is_done_wider
    :divide => is_done_unsigned
    :shift_right => false
  }
}
