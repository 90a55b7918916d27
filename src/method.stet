// Decides what kind of method a helper is and what it's called through, or why it can't be one.
import ./facts { changes }
import ./graph { Graph }
import ./naming { is_private }
import ./passage { Passage }
import ./python { Function, Method, Variable }
import ./refusal { Refusal }

const first_parameter: Variable = 0

pub table Kind  | decorator: Str? {
  ordinary      | none
  class_method  | "classmethod"
  static_method | "staticmethod"
}

// The call is `receiver.helper(...)`. A static helper's receiver is the class's name, and any
// other's is the method's first parameter.
pub data Binding { kind: Kind, receiver: Text }

pub table Objection  | reason: Str {
  not_a_method       | "its function isn't a method"
  no_first_parameter | "the method has no named first parameter to call the helper through"
  first_is_changed   | "the method assigns or deletes its first parameter"
  may_get_class      | "the method is decorated, and its first parameter isn't `self`, so it may be a class"
  called_by_class    | "the class's body calls the method, before the helper could be reached"
  kind_is_changed    | "the class's body makes the method a static or class method after defining it"
  would_be_listed    | "the class's body lists its own names, which would include the helper"
  hidden_decorator   | "the file gives the helper's decorator another meaning"
  intercepted        | "a `__getattribute__` might keep the call from reaching the helper"
  decorated_class    | "the helper would be called by the class's name, but the class is decorated"
  inner_class        | "the helper would be called by the class's name, but the class is inside another class"
  name_is_rebound    | "the helper would be called by the class's name, which the file also binds in another way"
  private_class      | "the helper would be called by the class's name, which Python would mangle"
  runs_too_early     | "the helper would be called by the class's name, but the method may run before that's bound"
}

// **What the call goes through still means the object or the class that has the helper.**
pub spec fn reaches_helper(function: Function, graph: Graph, binding: Binding) -> Bool {
  method = function.method else return false
  owner = method.owner
  if method.is_called_by_class { return false }
  if binding.kind == :static_method {
    return binding.receiver == owner.name
      and not (owner.is_decorated or owner.is_in_class or owner.is_name_rebound)
      and not (owner.intercepts_class or method.is_used_in_creation)
  }

  method.has_positional_parameter
    and function.variables.first() == binding.receiver
    and every node in graph.nodes {
      node.line == 0 or not (changes(node, 0) or node.action == :access(:capture_to_change, 0))
    }
    and if binding.kind == :ordinary {
      not owner.intercepts_objects and (method.decorators.size == 0 or binding.receiver == "self")
    } else {
      not owner.intercepts_class
    }
}

pub spec fn is_kind_of(method: Method, kind: Kind) -> Bool {
  if method.name == "__new__" { return kind == :class_method }
  if method.decorators.has("staticmethod") { return kind == :static_method }
  if method.decorators.has("classmethod") { return kind == :class_method }
  if method.name == "__init_subclass__" or method.name == "__class_getitem__" {
    return kind == :class_method
  }

  kind == :ordinary
}

pub fn bind(function: Function, graph: Graph) -> Binding {
  claim if succeeds { reaches_helper(function, graph, result) }
  claim if succeeds {
    function.method is some(method) and is_kind_of(method, result.kind)
  }

  method = function.method else fail Refusal.method(:not_a_method)
  if method.is_called_by_class { fail Refusal.method(:called_by_class) }
  owner = method.owner
  if owner.lists_its_names { fail Refusal.method(:would_be_listed) }

  kind = kind_of(method)
  if kind.decorator is some(word) and owner.hidden_decorators.has(word) {
    fail Refusal.method(:hidden_decorator)
  }

  is_intercepted = if kind == :ordinary { owner.intercepts_objects } else { owner.intercepts_class }
  if is_intercepted { fail Refusal.method(:intercepted) }

  if kind == :static_method {
    check_class_name(method)
    return Binding { kind, receiver: owner.name }
  }

  if not method.has_positional_parameter { fail Refusal.method(:no_first_parameter) }
  if is_reassigned(graph, first_parameter) { fail Refusal.method(:first_is_changed) }

  receiver = function.variables[first_parameter]
  if kind == :ordinary { check_gets_object(method, receiver) }
  Binding { kind, receiver }
}

// `m = wrap(m)` in the class's body does what a decorator would.
fn check_gets_object(method: Method, receiver: Str) {
  if method.wrappers.any(each => each is "staticmethod" | "classmethod") {
    fail Refusal.method(:kind_is_changed)
  }

  is_wrapped = not method.decorators.is_empty() or method.wrappers.any(each => each != "property")
  if is_wrapped and receiver != "self" { fail Refusal.method(:may_get_class) }
}

// Inside the method, the name has to mean the class that has the helper.
fn check_class_name(method: Method) {
  owner = method.owner
  if owner.is_decorated { fail Refusal.method(:decorated_class) }
  if owner.is_in_class { fail Refusal.method(:inner_class) }
  if is_private(owner.name) { fail Refusal.method(:private_class) }
  if method.is_used_in_creation { fail Refusal.method(:runs_too_early) }

  // A later copy of the class has the same helper, apart from its `__class__`.
  if owner.is_name_rebound or (owner.is_in_loop and method.uses_class) {
    fail Refusal.method(:name_is_rebound)
  }
}

// `super()` reads the first parameter of the function that it's in. A static helper only has the
// same one as its method if that's passed to it.
pub fn keeps_super(function: Function, binding: Binding, passages: [Passage]) -> Bool {
  binding.kind != :static_method
    or (function.method is some(method)
      and method.has_positional_parameter
      and passages[first_parameter].is_parameter)
}

// The nodes that give the parameters their arguments are on no line.
fn is_reassigned(graph: Graph, parameter: Variable) -> Bool {
  graph.nodes.any(node => {
    node.line > 0 and node.access_to(parameter) is some(:write | :unset | :capture_to_change)
  })
}

// `__new__` is always given its class. The other two aren't if they're marked as static.
fn kind_of(method: Method) -> Kind {
  if method.decorators.has("staticmethod") and method.name != "__new__" { return :static_method }

  gets_class = method.name is "__new__" | "__init_subclass__" | "__class_getitem__"
  if gets_class or method.decorators.has("classmethod") { :class_method } else { :ordinary }
}
