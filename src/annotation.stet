// Decides which type each of a helper's parameters gets.
import ./python { Function }

// Writes each of these variables as a parameter, with its type if it has one.
pub fn declare(function: Function, names: [Text]) -> List<Text> {
  names.map(name => if type_of(function, name) is some(text) { "{name}: {text}" } else { name })
}

fn type_of(function: Function, name: Str) -> Text? {
  if function.starred_parameters.has(name) { return none }

  first = try function.annotations.first_where(each => each.variable == name)
  if first.keeps_meaning { first.text } else { none }
}
