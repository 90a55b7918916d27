// What a helper returns, and what its caller does with that.
//
// It returns up to three things, in this order: an outcome, if it has several exits; the value of a
// `return`, if any has one; and the variables that are handed back. Where one of those isn't needed
// on some exit, None stands in for it.
import ./plan { Plan }
import ./python { Exit, ReturnValue }

data HandedBack { name: Text, exits: List<Exit> }

pub type Protocol {
  exits: List<Exit>,
  outcome_name: Text?,
  value_name: Text?,
  results: List<HandedBack>,
}

// `is_tail` says that nothing follows the range in its function. `is_taken` tests a name.
pub fn Protocol.new(
  plan: Plan,
  variables: [Text],
  is_tail: Bool,
  is_taken: fn(Str) -> Bool,
) -> Protocol {
  has_value = plan.jumps.any(jump => jump.value != :absent)

  // There, running off the end is the same as returning None.
  var exits = plan.exits
  if is_tail {
    exits = if has_value { [Exit.returns] } else { [] }
  }

  var results = List<HandedBack>()
  for variable, passage in plan.passages {
    if not passage.handed_back_on.is_empty() {
      results.push(HandedBack { name: variables[variable], exits: passage.handed_back_on })
    }
  }

  Protocol {
    outcome_name: if exits.size > 1 { fresh_name("outcome", is_taken) } else { none },
    value_name: if has_value { fresh_name("value", is_taken) } else { none },
    exits,
    results,
  }
}

fn fresh_name(stem: Str, is_taken: fn(Str) -> Bool) -> Text {
  var name = copy stem, number = 1
  while is_taken(name) {
    number += 1
    name = "{stem}_{number}"
  }

  name
}

table keyword(exit: Exit) -> Str? {
  :returns         => "return"
  :breaks          => "break"
  :continues       => "continue"
  :next or :raises => none
}

// What the helper returns on this exit. `value` is the expression of the user's `return`.
fn Protocol.returned(self, exit: Exit, value: Str) -> List<Text> {
  var items = List<Text>()
  if @outcome_name is not none {
    items.push(if keyword(exit) is some(word) { "\"{word}\"" } else { "None" })
  }

  if @value_name is not none { items.push(value) }
  for result in @results {
    items.push(if result.exits.has(exit) { result.name } else { "None" })
  }

  items
}

// Turns the text of a statement that jumps out of the range into a `return` of the helper's. It has
// as many lines as it had.
pub fn Protocol.rewrite_jump(self, exit: Exit, value: ReturnValue, statement: Str) -> Text {
  if @outcome_name is none and @results.is_empty() {
    return if exit == :returns { statement } else { "return" }
  }

  expression = statement.trim_prefix("return").trim_start()
  item: Text = match value {
    :absent => "None"
    :single => expression
    :bare_tuple => "({expression})"
  }

  "return {@returned(exit, item).join(", ")}"
}

// The statement that ends the helper, if it needs one.
pub fn Protocol.last_statement(self) -> Text? {
  items = @returned(:next, "None")
  if @exits.has(:next) and not items.is_empty() { "return {items.join(", ")}" } else { none }
}

// The value of a lone `return` needs no variable.
fn Protocol.returns_directly(self) -> Bool {
  @exits == [Exit.returns] and @value_name is not none and @results.is_empty()
}

// What stands before the call, such as `a, b = `.
pub fn Protocol.call_prefix(self) -> Text {
  if @returns_directly() { return "return " }

  var names = List<Text>()
  if @outcome_name is some(name) { names.push(name) }
  if @value_name is some(name) { names.push(name) }
  for result in @results { names.push(result.name) }
  if names.is_empty() { "" } else { "{names.join(", ")} = " }
}

// The lines after the call, which repeat the jump that the helper stopped at.
pub fn Protocol.after_call(self, indent_step: Str) -> List<Text> {
  var lines = List<Text>()
  if @returns_directly() { return lines }

  for exit in @exits {
    word = keyword(exit) else continue
    jump: Text = if exit == :returns and @value_name is some(name) { "return {name}" } else { word }
    is_last_choice = not @exits.has(:next) and @exits.last() == exit
    if not is_last_choice and @outcome_name is some(name) {
      lines.push("if {name} == \"{word}\":")
      lines.push("{indent_step}{jump}")
    } else {
      lines.push(jump)
    }
  }

  lines
}
