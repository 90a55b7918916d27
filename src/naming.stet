// Decides which names a helper may have. In the order that they're checked, a name has to be:
//
// 1. one that Python takes as it's typed, which is known before the file is read
// 2. not one that enums reserve, if it's a method's
// 3. not in use, as a variable or as an attribute
import ./failure { Failure }
import ./python { Form, Function, Python, Span }
import ./source { Source }
import ./submodule

// Python treats a name that starts with two underscores specially. In a class, it may be private.
pub fn check_spelling(name: Str, form: Form) {
  is_special = name.starts_with("__") and not (form == :method and is_private(name))
  if not Python.is_identifier(name) or is_special { fail Failure.invalid_name(name) }
}

// The range needn't be one that can be extracted. The name has to be free for every function that
// has a statement in it, even in part.
pub fn check_for_range(source: Source, range: Span, name: Str) {
  // This doesn't depend on the file. It's checked here so that a bad file or line is reported
  // first, and so that a refusal doesn't suggest --method for such a name.
  if source.form == :method and is_reserved_by_enums(name) { fail Failure.reserved_name(name) }

  // These hold even if the range is in no function.
  if is_global(source, name) or is_attribute(source, name) { fail Failure.name_in_use(name) }

  for function in source.outline.functions {
    if function.blocks.any(block => block.any(statement => statement.overlaps(range)))
        and clashes_as_helper(source, function, name) {
      fail Failure.name_in_use(name)
    }
  }
}

// A helper is a variable of the scope that it's in, and an attribute of its class or its package.
pub fn clashes_as_helper(source: Source, function: Function, name: Str) -> Bool {
  // A helper that's given a free name doesn't become an attribute that the file uses.
  claim result
    or not (clashes_as_variable(source, function, name) or source.outline.member_names.has(name))
  claim if function.method is some(method)
      and source.outline.member_names.has(mangle(method.owner.name, name)) {
    result
  }

  // Nor does it replace a submodule, or get replaced by one.
  claim if source.form == :function
      and submodule.may_have_name(source.outline.imports, source.packages, name) {
    result
  }

  if clashes_as_variable(source, function, name) or is_attribute(source, name) { return true }

  method = function.method else return false
  mangled = mangle(method.owner.name, name)
  clashes_as_variable(source, function, mangled) or is_attribute(source, mangled)
}

// True if a new variable in or beside this function could hide another, or be hidden by it. That's
// all that matters for the call's own variables, such as `outcome`.
pub fn clashes_as_variable(source: Source, function: Function, name: Str) -> Bool {
  is_global(source, name) or function.nearby_names.has(name)
}

fn is_global(source: Source, name: Str) -> Bool { source.outline.global_names.has(name) }

// True if what the helper would belong to may already have this attribute.
fn is_attribute(source: Source, name: Str) -> Bool {
  source.outline.member_names.has(name)
    or (source.form == :function
      and submodule.may_have_name(source.outline.imports, source.packages, name))
}

// An enum can't have a method such as `_label_`, and any class might be one through its bases.
fn is_reserved_by_enums(name: Str) -> Bool {
  name.bytes is ['_', second, ..]
    and second != '_'
    and name.ends_with("_")
    and not name.ends_with("__")
}

pub fn is_private(name: Str) -> Bool { name.starts_with("__") and not name.ends_with("__") }

// Inside class C, Python reads __x as _C__x.
fn mangle(class_name: Str, name: Str) -> Text {
  prefix = class_name[class_name.skip(0, "_")..]
  if is_private(name) and not prefix.is_empty() { "_{prefix}{name}" } else { name }
}
