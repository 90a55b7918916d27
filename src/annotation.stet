// Decides which type each of a helper's parameters gets.
import ./python { Function }

// Writes each of these variables as a parameter, with its type if it has one.
pub fn declare(function: Function, names: [Text]) -> List<Text> {
  names.map(name => if type_of(function, name) is some(text) { "{name}: {text}" } else { name })
}

fn type_of(function: Function, name: Str) -> Text? {
  if function.starred_parameters.has(name) { return none }

  first = try function.annotations.first_where(each => each.variable == name)
  text = try first.text
  if not first.keeps_meaning { return none }

  // Python runs a header's annotations. A string does nothing, and a type checker reads it the
  // same.
  if first.is_harmless { text } else { quoted(text) }
}

// Writes a Python string whose value is this line of text.
fn quoted(text: Str) -> Text {
  escaped = text.replace("\\", "\\\\")
  if text.has('"') { "'{escaped.replace("'", "\\'")}'" } else { "\"{escaped}\"" }
}
