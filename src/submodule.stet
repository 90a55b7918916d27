// Importing a submodule sets its name in the package's `__init__.py`, where a helper would be too.
import ./python { Import }

// If the path is that of an `__init__.py`, gives the name of its folder, or "" if it doesn't say.
pub fn package_of(path: Str) -> Text? {
  names = path.split('/').filter(each => each != "" and each != ".")
  match names {
    [.., folder, "__init__.py"] => folder
    ["__init__.py"] => ""
    else => none
  }
}

// True if a file's imports may give this name to a module. `packages` are those that it's the
// `__init__.py` of, so in any other file they can't.
pub fn may_have_name(imports: [Import], packages: [Text], name: Str) -> Bool {
  claim if packages.size == 0 { not result }
  claim if packages.size > 0 and any each in imports { each.parts.has(name) } { result }

  not packages.is_empty() and imports.any(each => {
    each.parts.has(name) or (each.members.has(name) and may_take_submodules(each, packages))
  })
}

// True for `from . import a` and for `from pkg import a` in pkg, but not for `from .pkg import a`.
fn may_take_submodules(statement: Import, packages: [Text]) -> Bool {
  module = statement.parts.last() else return true
  statement.dots != 1 and packages.has(module)
}
