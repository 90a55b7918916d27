// What a helper returns, and what its caller does with that.
//
// It returns up to three things, in this order: an outcome, if it has several exits; the value of a
// `return`, if any has one; and the variables that are handed back. Where one of those isn't needed
// on some exit, None stands in for it.
import ./plan { Plan }
import ./python { DistinctNames, Exit, ReturnValue }

data HandedBack { name: Text, exits: List<Exit> }

pub type Protocol {
  exits: List<Exit>,
  outcome_name: Text?,
  value_name: Text?,
  results: List<HandedBack>,
}
  // No name is assigned twice.
  claim are_distinct(@results)
  claim every result in @results { @outcome_name != result.name and @value_name != result.name }
  claim @outcome_name is none or @outcome_name != @value_name

  // Only several exits need an outcome to tell them apart.
  claim (@outcome_name is not none) == (@exits.size > 1)

spec fn are_distinct(results: [HandedBack]) -> Bool {
  every i, one in results {
    every j, other in results { i == j or one.name != other.name }
  }
}

// Python's `targets = items` leaves this item in this name.
spec fn assigns(targets: [Text], items: [Text], name: [u8], item: [u8]) -> Bool {
  targets.size == items.size
    and any target in targets { target == name }
    and every at, target in targets {
      if target == name { items[at] == item }
    }
}

// `is_tail` says that nothing follows the range in its function. `is_taken` tests a name.
pub fn Protocol.new(
  plan: Plan,
  variables: DistinctNames,
  is_tail: Bool,
  is_taken: fn(Str) -> Bool,
) -> Protocol {
  require plan.passages.size == variables.size

  // **Each result is returned in the place where the call unpacks it,** on each exit that needs it.
  claim every exit: Exit {
    every value: Text {
      every variable, name in variables {
        if plan.passages[variable].handed_back_on.has(exit) {
          assigns(result.targets(), result.returned(exit, value), name, name)
        }
      }
    }
  }

  // The call overwrites no other variable.
  claim every variable, name in variables {
    if result.targets().has(name) { plan.passages[variable].handed_back_on.size > 0 }
  }

  has_value = plan.jumps.any(jump => jump.value != :absent)

  // There, running off the end is the same as returning None.
  var exits = plan.exits
  if is_tail {
    exits = if has_value { [Exit.returns] } else { [] }
  }

  results = results_of(plan, variables)
  Protocol {
    outcome_name: if exits.size > 1 { fresh_name("outcome", variables, is_taken) } else { none },
    value_name: if has_value { fresh_name("value", variables, is_taken) } else { none },
    exits,
    results,
  }
}

fn results_of(plan: Plan, variables: DistinctNames) -> List<HandedBack> {
  require plan.passages.size == variables.size
  claim are_distinct(result) and lists_results(result, plan, variables, variables.size)

  var results = List<HandedBack>()
  for variable, passage in plan.passages {
    invariant are_distinct(results) and lists_results(results, plan, variables, variable)

    if not passage.handed_back_on.is_empty() {
      results.push(HandedBack { name: variables[variable], exits: passage.handed_back_on })
    }
  }

  results
}

// They're just those of the first `count` variables that are handed back.
spec fn lists_results(results: [HandedBack], plan: Plan, variables: [Text], count: Int) -> Bool {
  count <= variables.size == plan.passages.size
    and every variable in 0..count {
      exits = plan.passages[variable].handed_back_on
      exits.size == 0
        or any each in results { each.name == variables[variable] and each.exits == exits }
    }
    and every each in results {
      any variable in 0..count {
        each.name == variables[variable] and plan.passages[variable].handed_back_on.size > 0
      }
    }
}

fn fresh_name(stem: Str, variables: [Text], is_taken: fn(Str) -> Bool) -> Text {
  claim result.starts_with(stem) and not variables.has(result)

  var name = copy stem, number = 1
  while variables.has(name) or is_taken(name) {
    number += 1
    name = "{stem}_{number}"
  }

  name
}

table keyword(exit: Exit) -> Str? {
  :returns         => "return"
  :breaks          => "break"
  :continues       => "continue"
  :next or :raises => none
}

// The names that the call assigns.
fn Protocol.targets(self) -> List<Text> {
  var names = List<Text>()
  if @outcome_name is some(name) { names.push(name) }
  if @value_name is some(name) { names.push(name) }
  names + @results.map(result => result.name)
}

// What the helper returns on this exit. `value` is the expression of the user's `return`.
fn Protocol.returned(self, exit: Exit, value: Str) -> List<Text> {
  claim every each in @results {
    if each.exits.has(exit) { assigns(@targets(), result, each.name, each.name) }
  }

  var items = List<Text>()
  if @outcome_name is not none {
    items.push(if keyword(exit) is some(word) { "\"{word}\"" } else { "None" })
  }

  if @value_name is not none { items.push(value) }
  items + @results.map(each => if each.exits.has(exit) { each.name } else { "None" })
}

// Turns the text of a statement that jumps out of the range into a `return` of the helper's. It has
// as many lines as it had.
pub fn Protocol.rewrite_jump(self, exit: Exit, value: ReturnValue, statement: Str) -> Text {
  // A `return` may stay as it is, if the call takes nothing but its value.
  claim is_return_of(result, @returned(exit, value_item(value, statement)))
    or (exit == :returns and result == statement and @targets().all(name => @value_name == name))

  if exit == :returns and @outcome_name is none and @results.is_empty() { return statement }

  items = @returned(exit, value_item(value, statement))
  if items.is_empty() { "return" } else { "return {items.join(", ")}" }
}

spec fn is_return_of(statement: [u8], items: [Text]) -> Bool {
  statement == if items.size == 0 { "return".bytes } else { "return " + items.join(", ") }
}

// The value that a jump returns, written so that it can be one item of a tuple.
fn value_item(value: ReturnValue, statement: Str) -> Text {
  expression = statement.trim_prefix("return").trim_start()
  match value {
    :absent => "None"
    :single => expression
    :bare_tuple => "({expression})"
  }
}

// The statement that ends the helper, if it needs one.
pub fn Protocol.last_statement(self) -> Text? {
  claim if result is some(statement) {
    is_return_of(statement, @returned(:next, "None"))
  } else {
    not @exits.has(:next) or @targets().size == 0
  }

  items = @returned(:next, "None")
  if @exits.has(:next) and not items.is_empty() { "return {items.join(", ")}" } else { none }
}

// The value of a lone `return` needs no variable.
fn Protocol.returns_directly(self) -> Bool {
  @exits == [Exit.returns] and @value_name is not none and @results.is_empty()
}

// What stands before the call, such as `a, b = `.
pub fn Protocol.call_prefix(self) -> Text {
  claim if @returns_directly() {
    result == "return " and @targets().all(name => @value_name == name)
  } else if @targets().size == 0 {
    result == ""
  } else {
    result == @targets().join(", ") + " = "
  }

  if @returns_directly() { return "return " }

  names = @targets()
  if names.is_empty() { "" } else { "{names.join(", ")} = " }
}

// The lines after the call, which repeat the jump that the helper stopped at.
pub fn Protocol.after_call(self, indent_step: Str) -> List<Text> {
  var lines = List<Text>()
  if @returns_directly() { return lines }

  for exit in @exits {
    word = keyword(exit) else continue
    jump: Text = if exit == :returns and @value_name is some(name) { "return {name}" } else { word }
    is_last_choice = not @exits.has(:next) and @exits.last() == exit
    if not is_last_choice and @outcome_name is some(name) {
      lines.push("if {name} == \"{word}\":")
      lines.push("{indent_step}{jump}")
    } else {
      lines.push(jump)
    }
  }

  lines
}
