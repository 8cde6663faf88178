// The C types of the values in an access, in enough detail to tell which are unsigned and 32 bits.
import ./integers { IntegerType, Operator }
import ./layout { TypeId }
import ./scope { Scope }

// An integer is promoted, and an array is a pointer. `other` is an __int128, say.
// Only a source has values whose types are `unknown`.
pub type ValueType = integer(IntegerType) | pointer(to: TypeId) | float | other | unknown

// A variable that isn't declared is taken for a long.
const undeclared: ValueType = :integer(:int64)

pub fn of(scope: Scope, declared: TypeId) -> ValueType {
  id = scope.underlying_type(declared)
  if scope.layout.pointee(id) is some(pointee) { return :pointer(pointee) }
  size = scope.layout.types[id].size
  match scope.layout.types[id].shape {
    :array(element, _) => :pointer(element)
    :scalar(:float) => :float
    :scalar(:integer | :unknown) if size <= 8 =>
      :integer(integers.promoted(size, is_signed: not scope.unsigned_types.has(id)))

    // An enum that can't be worked out may be unsigned, and widening it does no harm if it isn't.
    :incomplete => :integer(:uint32)
    else => :other
  }
}

pub fn of_variable(scope: Scope, variable: Size) -> ValueType {
  if scope.variable_types.get(variable) is some(id) { of(scope, id) } else { undeclared }
}

pub fn ValueType.loaded(self, scope: Scope) -> ValueType {
  if self is :pointer(id) { of(scope, id) } else { undeclared }
}

pub fn of_result(left: ValueType, operator: Operator, right: ValueType) -> ValueType {
  match (left, right) {
    _ if operator is :shift_left | :shift_right => left
    (:integer(a), :integer(b)) => :integer(integers.common_type(a, b))
    (:pointer(_), :pointer(_)) => :integer(:int64)
    (:pointer(id), _) | (_, :pointer(id)) => :pointer(id)
    (:unknown, _) | (_, :unknown) => :unknown
    (:float, _) | (_, :float) => :float
    else => :other
  }
}

// Whether arithmetic on this type may wrap before an address would.
pub fn ValueType.needs_widening(self, target: layout.Target) -> Bool {
  self is :integer(:uint32) | :unknown and target is :x86_64
}
