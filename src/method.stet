// Decides what kind of method a helper is and what it's called through, or why it can't be one.
import ./python { Function, Method }
import ./refusal { Refusal }

pub table Kind  | decorator: Str? {
  ordinary      | none
  class_method  | "classmethod"
  static_method | "staticmethod"
}

// The call is `receiver.helper(...)`. A static helper's receiver is the class's name, and any
// other's is the method's first parameter.
pub data Binding { kind: Kind, receiver: Text }

pub table Objection  | reason: Str {
  not_a_method       | "its function isn't a method"
  no_first_parameter | "the method has no named first parameter to call the helper through"
}

pub fn bind(function: Function) -> Binding {
  method = function.method else fail Refusal.method(:not_a_method)
  kind = kind_of(method)
  if kind == :static_method { return Binding { kind, receiver: method.owner.name } }

  if not method.has_positional_parameter { fail Refusal.method(:no_first_parameter) }
  Binding { kind, receiver: function.variables[0] }
}

// `__new__` is always given its class. The other two aren't if they're marked as static.
fn kind_of(method: Method) -> Kind {
  if method.decorators.has("staticmethod") and method.name != "__new__" { return :static_method }

  gets_class = method.name is "__new__" | "__init_subclass__" | "__class_getitem__"
  if gets_class or method.decorators.has("classmethod") { :class_method } else { :ordinary }
}
