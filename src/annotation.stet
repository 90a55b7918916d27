// Decides which type each of a helper's parameters gets.
import ./python { Annotation, Function }

// The variable's first annotation is at this index.
spec fn is_first(annotations: [Annotation], name: Str, at: Size) -> Bool {
  at < annotations.size
    and annotations[at].variable == name
    and every earlier in 0..at { annotations[earlier].variable != name }
}

// `written` is a type that the function gives this variable, and it can't break the program.
spec fn is_own_type(function: Function, name: Str, written: Str) -> Bool {
  any given in function.annotations {
    given.variable == name
      and given.keeps_meaning
      and given.text is some(text)
      and ((written == text and given.is_harmless) or written == quoted(text))
  }
}

// Writes each of these variables as a parameter, with its type if it has one.
pub fn declare(function: Function, names: [Text]) -> List<Text> {
  claim result.size == names.size and every at, name in names {
    result[at]
      == if type_of(function, name) is some(written) { name + ": " + written } else { name }
  }

  names.map(name => if type_of(function, name) is some(text) { "{name}: {text}" } else { name })
}

fn type_of(function: Function, name: Str) -> Text? {
  // **A parameter never gets a type that its variable wasn't given,** or that of its items.
  claim if result is some(written) {
    is_own_type(function, name, written) and not function.starred_parameters.has(name)
  }

  // Any other variable's first annotation decides, and is only quoted if it has to be.
  claim every at: Size {
    if is_first(function.annotations, name, at) and not function.starred_parameters.has(name) {
      given = function.annotations[at]
      if given.text is some(text) and given.keeps_meaning {
        result == some(if given.is_harmless { text } else { quoted(text) })
      } else {
        result is none
      }
    }
  }

  if function.starred_parameters.has(name) { return none }

  first = try function.annotations.first_where(each => each.variable == name)
  text = try first.text
  if not first.keeps_meaning { return none }

  // Python runs a header's annotations. A string does nothing, and a type checker reads it the
  // same.
  if first.is_harmless { text } else { quoted(text) }
}

// Writes a Python string whose value is this line of text.
fn quoted(text: Str) -> Text {
  escaped = text.replace("\\", "\\\\")
  if text.has('"') { "'{escaped.replace("'", "\\'")}'" } else { "\"{escaped}\"" }
}
