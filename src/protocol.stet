// What a helper returns, and what its caller does with that.
//
// It returns up to three things, in this order: an outcome, if it has several exits; the value of a
// `return`, if any has one; and the variables that are handed back. Where one of those isn't needed
// on some exit, None stands in for it.
import ./plan { Plan }
import ./python { DistinctNames, Exit, ReturnValue }

data HandedBack { name: Text, exits: List<Exit> }

pub type Protocol {
  exits: List<Exit>,
  outcome_name: Text?,
  value_name: Text?,
  results: List<HandedBack>,
}
  // No name is assigned twice.
  claim are_distinct(@results)
  claim every result in @results { @outcome_name != result.name and @value_name != result.name }
  claim @outcome_name is none or @outcome_name != @value_name

  // Only several exits need an outcome to tell them apart.
  claim (@outcome_name is not none) == (@exits.size > 1)

spec fn are_distinct(results: [HandedBack]) -> Bool {
  every i, one in results {
    every j, other in results { i == j or one.name != other.name }
  }
}

// Python's `targets = items` leaves this item in this name.
spec fn assigns(targets: [Text], items: [Text], name: [u8], item: [u8]) -> Bool {
  targets.size == items.size
    and any target in targets { target == name }
    and every at, target in targets {
      if target == name { items[at] == item }
    }
}

// The outcome and the value that the caller goes by are the ones that the helper returned.
spec fn carries_jump(
  protocol: Protocol,
  targets: [Text],
  items: [Text],
  exit: Exit,
  value: [u8],
) -> Bool {
  if protocol.outcome_name is some(name) and not assigns(targets, items, name, outcome_of(exit)) {
    return false
  }

  if protocol.value_name is some(name) { assigns(targets, items, name, value) } else { true }
}

// The outcome that stands for an exit, as Python text.
spec fn outcome_of(exit: Exit) -> [u8] {
  match exit {
    :returns => `"return"`
    :breaks => `"break"`
    :continues => `"continue"`
    :next | :raises => "None"
  }
}

// The statement that leaves the caller by this exit.
spec fn jump_for(exit: Exit, value_name: Text?) -> [u8]? {
  match exit {
    :returns => if value_name is some(name) { "return " + name } else { "return".bytes }
    :breaks => "break".bytes
    :continues => "continue".bytes
    :next | :raises => none
  }
}

// The first statement that Python would run in these lines, when the helper has taken this exit.
spec fn first_to_run(lines: [Text], step: [u8], outcome_name: Text?, exit: Exit) -> [u8]? {
  if lines.size == 0 { return none }
  if lines.size == 1 or not lines[0].starts_with("if ") { return lines[0].bytes }
  if outcome_name is some(name) and lines[0] == "if " + name + " == " + outcome_of(exit) + ":" {
    return lines[1].bytes.strip_prefix(step)
  }

  first_to_run(lines[2..], step, outcome_name, exit)
}

// After this exit, these lines make the same jump, or none if the range just ended.
spec fn repeats(protocol: Protocol, lines: [Text], step: [u8], exit: Exit) -> Bool {
  exit == :raises
    or first_to_run(lines, step, protocol.outcome_name, exit) == jump_for(exit, protocol.value_name)
}

// The call is `return helper()` if there's a value, or else just `helper()`.
spec fn only_passes_value_on(protocol: Protocol) -> Bool {
  protocol.results.size == 0
    and protocol.exits == if protocol.value_name is none { [] } else { [Exit.returns] }
}

// `is_tail` says that nothing follows the range in its function. `is_taken` tests a name.
pub fn Protocol.new(
  plan: Plan,
  variables: DistinctNames,
  is_tail: Bool,
  is_taken: fn(Str) -> Bool,
) -> Protocol {
  require plan.passages.size == variables.size

  // **Each result is returned in the place where the call unpacks it,** on each exit that needs it.
  claim every exit: Exit {
    every value: Text {
      every variable, name in variables {
        if plan.passages[variable].handed_back_on.has(exit) {
          assigns(result.targets(), result.returned(exit, value), name, name)
        }
      }
    }
  }

  // The helper only runs off its end if the call unpacks nothing.
  claim if plan.exits.has(:next) and result.last_statement() is none {
    result.targets().size == 0 or (is_tail and result.returns_directly())
  }

  // The call overwrites no other variable.
  claim every variable, name in variables {
    if result.targets().has(name) { plan.passages[variable].handed_back_on.size > 0 }
  }

  // **The call repeats each exit.** At the end of a function, it only has to pass the value on.
  claim every exit in plan.exits {
    every step: Text {
      (is_tail and exit is :next | :returns and only_passes_value_on(result))
        or if result.returns_directly() {
          exit == :returns
        } else {
          repeats(result, result.after_call(step), step, exit)
        }
    }
  }

  // A value that's returned has a place of its own.
  claim (result.value_name is not none) == plan.jumps.any(jump => jump.value != :absent)

  has_value = plan.jumps.any(jump => jump.value != :absent)

  results = results_of(plan, variables)

  // There, running off the end is the same as returning None.
  var exits = plan.exits
  if is_tail and results.is_empty() and exits.all(exit => exit is :next | :returns) {
    exits = if has_value { [Exit.returns] } else { [] }
  }

  Protocol {
    outcome_name: if exits.size > 1 { fresh_name("outcome", variables, is_taken) } else { none },
    value_name: if has_value { fresh_name("value", variables, is_taken) } else { none },
    exits,
    results,
  }
}

fn results_of(plan: Plan, variables: DistinctNames) -> List<HandedBack> {
  require plan.passages.size == variables.size
  claim are_distinct(result) and lists_results(result, plan, variables, variables.size)

  var results = List<HandedBack>()
  for variable, passage in plan.passages {
    invariant are_distinct(results) and lists_results(results, plan, variables, variable)

    if not passage.handed_back_on.is_empty() {
      results.push(HandedBack { name: variables[variable], exits: passage.handed_back_on })
    }
  }

  results
}

// They're just those of the first `count` variables that are handed back.
spec fn lists_results(results: [HandedBack], plan: Plan, variables: [Text], count: Int) -> Bool {
  count <= variables.size == plan.passages.size
    and every variable in 0..count {
      exits = plan.passages[variable].handed_back_on
      exits.size == 0
        or any each in results { each.name == variables[variable] and each.exits == exits }
    }
    and every each in results {
      any variable in 0..count {
        each.name == variables[variable] and plan.passages[variable].handed_back_on.size > 0
      }
    }
}

fn fresh_name(stem: Str, variables: [Text], is_taken: fn(Str) -> Bool) -> Text {
  claim result.starts_with(stem) and not variables.has(result)

  var name = copy stem, number = 1
  while variables.has(name) or is_taken(name) {
    number += 1
    name = "{stem}_{number}"
  }

  name
}

table keyword(exit: Exit) -> Str? {
  :returns         => "return"
  :breaks          => "break"
  :continues       => "continue"
  :next or :raises => none
}

// The names that the call assigns.
fn Protocol.targets(self) -> List<Text> {
  var names = List<Text>()
  if @outcome_name is some(name) { names.push(name) }
  if @value_name is some(name) { names.push(name) }
  names + @results.map(result => result.name)
}

// What the helper returns on this exit. `value` is the expression of the user's `return`.
fn Protocol.returned(self, exit: Exit, value: Str) -> List<Text> {
  claim every each in @results {
    if each.exits.has(exit) { assigns(@targets(), result, each.name, each.name) }
  }

  claim carries_jump(self, @targets(), result, exit, value)

  var items = List<Text>()
  if @outcome_name is not none {
    items.push(if keyword(exit) is some(word) { "\"{word}\"" } else { "None" })
  }

  if @value_name is not none { items.push(value) }
  items + @results.map(each => if each.exits.has(exit) { each.name } else { "None" })
}

// Turns the text of a statement that jumps out of the range into a `return` of the helper's. It has
// as many lines as it had.
pub fn Protocol.rewrite_jump(self, exit: Exit, value: ReturnValue, statement: Str) -> Text {
  // A `return` may stay as it is, if the call takes nothing but its value.
  claim is_return_of(result, @returned(exit, value_item(value, statement)))
    or (exit == :returns and result == statement and @targets().all(name => @value_name == name))

  if exit == :returns and @outcome_name is none and @results.is_empty() { return statement }

  items = @returned(exit, value_item(value, statement))
  if items.is_empty() { "return" } else { "return {items.join(", ")}" }
}

spec fn is_return_of(statement: [u8], items: [Text]) -> Bool {
  statement == if items.size == 0 { "return".bytes } else { "return " + items.join(", ") }
}

// The value that a jump returns, written so that it can be one item of a tuple.
fn value_item(value: ReturnValue, statement: Str) -> Text {
  expression = statement.trim_prefix("return").trim_start()
  match value {
    :absent => "None"
    :single => expression
    :bare_tuple => "({expression})"
  }
}

// The statement that ends the helper, if it needs one.
pub fn Protocol.last_statement(self) -> Text? {
  claim if result is some(statement) {
    is_return_of(statement, @returned(:next, "None"))
  } else {
    not @exits.has(:next) or @targets().size == 0
  }

  items = @returned(:next, "None")
  if @exits.has(:next) and not items.is_empty() { "return {items.join(", ")}" } else { none }
}

// The value of a lone `return` needs no variable.
fn Protocol.returns_directly(self) -> Bool {
  @exits == [Exit.returns] and @value_name is not none and @results.is_empty()
}

// What stands before the call, such as `a, b = `.
pub fn Protocol.call_prefix(self) -> Text {
  claim if @returns_directly() {
    result == "return " and @targets().all(name => @value_name == name)
  } else if @targets().size == 0 {
    result == ""
  } else {
    result == @targets().join(", ") + " = "
  }

  if @returns_directly() { return "return " }

  names = @targets()
  if names.is_empty() { "" } else { "{names.join(", ")} = " }
}

// The lines after the call, which repeat the jump that the helper stopped at.
pub fn Protocol.after_call(self, indent_step: Str) -> List<Text> {
  claim if @returns_directly() or @exits.size == 0 {
    result.size == 0
  } else {
    every exit in @exits { repeats(self, result, indent_step, exit) }
  }

  var lines = List<Text>()
  if @returns_directly() { return lines }

  for at, exit in reverse @exits {
    invariant every done in @exits[at..] { repeats(self, lines, indent_step, done) }
    invariant if @exits.has(:next) { repeats(self, lines, indent_step, :next) }

    word = keyword(exit) else continue
    jump: Text = if exit == :returns and @value_name is some(name) { "return {name}" } else { word }
    is_last_choice = lines.is_empty() and not @exits.has(:next)
    if not is_last_choice and @outcome_name is some(name) {
      lines = ["if {name} == \"{word}\":", "{indent_step}{jump}"] + lines
    } else {
      lines = [jump]
    }
  }

  lines
}
