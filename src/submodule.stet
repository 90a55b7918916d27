// Importing a submodule sets its name in the package's `__init__.py`, where a helper would be too.
import ./python { Import }

// If the path is that of an `__init__.py`, gives the name of its folder, or "" if it doesn't say.
pub fn package_of(path: Str) -> Text? {
  names = path.split('/').filter(each => each != "" and each != ".")
  match names {
    [.., folder, "__init__.py"] => folder
    ["__init__.py"] => ""
    else => none
  }
}

// Lists the names that a file's imports may give to modules. `packages` are those that it's the
// `__init__.py` of, so any other file has none.
pub fn names(imports: [Import], packages: [Text]) -> List<Text> {
  claim if packages.size == 0 { result.size == 0 }
  claim if packages.size > 0 {
    every each in imports {
      every part in each.parts { result.has(part) }
    }
  }

  var found = List<Text>()
  if packages.is_empty() { return found }

  for each in imports {
    found.extend(each.parts)
    if may_take_submodules(each, packages) { found.extend(each.members) }
  }

  found
}

// True for `from . import a` and for `from pkg import a` in pkg, but not for `from .pkg import a`.
fn may_take_submodules(statement: Import, packages: [Text]) -> Bool {
  module = statement.parts.last() else return true
  statement.dots != 1 and packages.has(module)
}
