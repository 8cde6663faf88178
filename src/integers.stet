// C's integer constants, whose types decide where their arithmetic wraps.
import ./layout { Target }
import ./tokens

pub table Operator | symbol: Str | precedence: Int {
  bit_or           | "|"         | 1
  bit_xor          | "^"         | 2
  bit_and          | "&"         | 3
  shift_left       | "<<"        | 4
  shift_right      | ">>"        | 4
  plus             | "+"         | 5
  minus            | "-"         | 5
  times            | "*"         | 6
  divided_by       | "/"         | 6
  modulo           | "%"         | 6
}

// Anything narrower than an int becomes one. An operator on two of these gives the later one.
pub table IntegerType | bytes: Int | lowest: i128           | highest: i128 {
  int32               | 4          | -0x8000_0000           | 0x7fff_ffff
  uint32              | 4          | 0                      | 0xffff_ffff
  int64               | 8          | -0x8000_0000_0000_0000 | 0x7fff_ffff_ffff_ffff
  uint64              | 8          | 0                      | 0xffff_ffff_ffff_ffff
}

pub data Constant { value: i128, type_of: IntegerType } where type_of.holds(value)

fn IntegerType.holds(self, value: i128) -> Bool { @lowest <= value <= @highest }

pub fn IntegerType.is_signed(self) -> Bool { @lowest < 0 }

// Returns the number that an integer of this size has, when it's given `value`.
fn wrapped(value: i128, bytes: Int, is_signed: Bool) -> i128 {
  count: i128 = match bytes {
    1 => 1 << 8
    2 => 1 << 16
    4 => 1 << 32
    8 => 1 << 64
    else => panic("an integer has 1, 2, 4 or 8 bytes")
  }

  low = value.floor_mod(count)
  if is_signed and low >= count / 2 { low - count } else { low }
}

// Returns none if the type can't hold the value.
pub fn exactly(value: i128, type_of: IntegerType) -> Constant? {
  if type_of.holds(value) { Constant { value, type_of } } else { none }
}

// Returns the type that an integer of at most 8 bytes has in arithmetic.
pub fn promoted(bytes: Int, is_signed: Bool) -> IntegerType {
  IntegerType.all.first_where(each => each.bytes == bytes and each.is_signed() == is_signed)
    else :int32
}

// Returns the type that both sides of an operator are converted to, unless it's a shift.
pub fn common_type(left: IntegerType, right: IntegerType) -> IntegerType {
  if Int(left) < Int(right) { right } else { left }
}

// Casts a number to an integer of at most 8 bytes.
pub fn cast(value: i128, bytes: Int, is_signed: Bool) -> Constant {
  Constant { value: wrapped(value, bytes, is_signed), type_of: promoted(bytes, is_signed) }
}

// Addresses wrap around, so 0xfffffffffffffff0 takes one back by 16 bytes.
pub fn Constant.as_offset(self, target: Target) -> Int {
  match target {
    :x86_64 => Int.wrap(@value)
    :i386 => i32.wrap(@value)
  }
}

// A literal has the first type that holds it, of those that its radix and its suffix allow.
pub fn literal(text: Str, target: Target) -> Constant? {
  value = try tokens.number_value(text)
  longs = text.bytes.count(byte => byte is 'l' | 'L')
  fewest_bytes = if longs > 1 or text.ends_with("i64") {
    8
  } else if longs == 1 {
    target.pointer_size
  } else {
    4
  }

  has_u = text.has('u') or text.has('U')
  for type_of in IntegerType.all {
    is_allowed = if type_of.is_signed() { not has_u } else { has_u or text.starts_with("0") }
    if is_allowed and type_of.bytes >= fewest_bytes and exactly(value, type_of) is some(found) {
      return found
    }
  }

  Constant { value, type_of: :uint64 }
}

// Returns none where C has no answer: for signed overflow, division by 0 or too long a shift.
pub fn apply(left: Constant, operator: Operator, right: Constant) -> Constant? {
  // A signed sum, difference or product never wraps.
  claim if result is some(number) and number.type_of.is_signed() {
    match operator {
      :plus => number.value == left.value + right.value
      :minus => number.value == left.value - right.value
      :times => number.value == left.value * right.value
      else => true
    }
  }

  if operator is :shift_left | :shift_right { return shifted(left, operator, right.value) }
  type_of = common_type(left.type_of, right.type_of)
  a = wrapped(left.value, type_of.bytes, type_of.is_signed())
  b = wrapped(right.value, type_of.bytes, type_of.is_signed())
  if operator is :divided_by | :modulo and b == 0 { return none }
  value = match operator {
    :bit_or => a | b
    :bit_xor => a ^ b
    :bit_and => a & b
    :plus => a + b
    :minus => a - b
    :times => if type_of.is_signed() { a * b } else { a *% b }
    :divided_by => a / b
    :modulo => a % b
    :shift_left | :shift_right => panic("shifts were done above")
  }

  if type_of.is_signed() { exactly(value, type_of) } else { cast(value, type_of.bytes, false) }
}

// GCC lets a signed number be shifted into its sign bit, as in 1 << 31, but no further.
fn shifted(left: Constant, operator: Operator, count: i128) -> Constant? {
  type_of = left.type_of
  if not 0 <= count < 8 * type_of.bytes { return none }
  value = if operator is :shift_left { left.value << Int(count) } else { left.value >> Int(count) }
  if type_of.is_signed()
      and not type_of.holds(value)
      and wrapped(value, type_of.bytes, false) != value {
    return none
  }

  cast(value, type_of.bytes, type_of.is_signed())
}
