// Works out a helper's parameters, results and exits, or why the range can't have one.
import ./method { Binding }
import ./passage { Passage }
import ./python { Exit, Form, Function, Jump, Span, is_within }
import ./refusal { Refusal }
import ./region { Region, departure, jump_out }

pub data Plan {
  passages: List<Passage>,  // one for each of the function's variables
  exits: List<Exit>,        // the ways that the helper may return
  jumps: List<Jump>,        // the statements that become its `return` statements
  is_async: Bool,
  binding: Binding? = none,  // if it's a method
}

pub fn plan(function: Function, region: Region, form: Form = :function) -> Plan {
  claim if function.obstacles.any(obstacle => region.span.has(obstacle.line)) { fails }
  claim if is_plainly_refused(function, region.span) { fails }
  claim if succeeds { result.passages.size == function.variables.size }
  claim if succeeds {
    every variable in 0..result.passages.size {
      passage.is_safe(region, variable, result.passages[variable])
    }
  }

  // The helper is a method just if that was asked for.
  claim if succeeds {
    if result.binding is some(binding) {
      form == :method
        and method.reaches_helper(function, region.graph, binding)
        and function.method is some(own)
        and method.is_kind_of(own, binding.kind)
    } else {
      form == :function
    }
  }

  // An async helper is never called while its function is handling an exception.
  claim if succeeds and result.is_async {
    every block in function.handling_blocks { not is_within(region.span, block) }
  }

  // No way out of the range is overlooked.
  claim if succeeds {
    every node in 0..region.graph.nodes.size {
      if departure(region.graph, region.span, node) is some(exit) { result.exits.has(exit) }
    }
  }

  claim if succeeds {
    every node in 0..region.graph.nodes.size {
      if jump_out(region.graph, region.span, node) is some(jump) { result.jumps.has(jump) }
    }
  }

  // The first check that fails gives the reason that the user sees, so their order is part of the
  // command's behavior. That's why the two on awaits are apart: a range that awaits in a handler is
  // only refused for that if nothing else is wrong with it.
  span = region.span
  binding: Binding? = if form == :method { method.bind(function, region.graph) } else { none }
  check_obstacles(function, span)
  check_can_run(region)
  check_keeps_stop_iteration(function, span)
  check_group_reraises(function, span)
  passages = check_variables(function, region)
  check_super(function, span, binding, passages)
  check_keeps_exception(function, span)

  Plan {
    passages,
    exits: Exit.all.filter(exit => region.departures.has(exit)),
    jumps: region.jumps(),
    is_async: awaits(function, span),
    binding,
  }
}

// A quick way to rule a range out, without the cost of making its Region. These two checks need
// only its lines, and each can refuse nearly all the ranges of a long function.
pub fn is_plainly_refused(function: Function, span: Span) -> Bool {
  check_obstacles(function, span) catch _ { return true }
  check_keeps_exception(function, span) catch _ { return true }
  false
}

fn check_obstacles(function: Function, span: Span) {
  // **Yields are refused,** like all else that would mean something different in another function.
  claim if function.obstacles.any(obstacle => span.first <= obstacle.line <= span.last) { fails }

  for obstacle in function.obstacles {
    if obstacle.kind.extent == :all_lines or span.has(obstacle.line) {
      fail Refusal.obstacle(obstacle)
    }
  }
}

fn check_can_run(region: Region) {
  if region.entries.is_empty() { fail Refusal.never_runs }
}

// From another frame, a bare `raise` would count as a new exception, and be wrapped in a new group.
fn check_group_reraises(function: Function, span: Span) {
  for reraise in function.group_reraises {
    if span.has(reraise.line) and not span.has(reraise.clause_line) {
      fail Refusal.regroups_exception(reraise.line)
    }
  }
}

// Works out how each variable crosses the range's edges, and refuses the first that can't.
fn check_variables(function: Function, region: Region) -> List<Passage> {
  var passages = List<Passage>()
  for variable, name in function.variables {
    found = passage.passage(region, variable) catch hazard { fail Refusal.variable(name, hazard) }
    passages.push(found)
  }

  passages
}

fn check_super(function: Function, span: Span, binding: Binding?, passages: [Passage]) {
  if binding is some(bound) and not method.keeps_super(function, bound, passages) {
    for line in function.super_lines {
      if span.has(line) { fail Refusal.changes_super(line) }
    }
  }
}

// Python turns a StopIteration that leaves a coroutine into a RuntimeError.
fn check_keeps_stop_iteration(function: Function, span: Span) {
  if awaits(function, span) and expects_stop_iteration(function, span) {
    fail Refusal.hides_stop_iteration
  }
}

// When a failure resumes an async helper, Python doesn't show it what its caller is handling.
fn check_keeps_exception(function: Function, span: Span) {
  if awaits(function, span) and function.handling_blocks.any(block => block.has(span.first)) {
    fail Refusal.loses_exception
  }
}

fn awaits(function: Function, span: Span) -> Bool {
  function.await_lines.any(line => span.has(line))
}

// True if there's a sign that a StopIteration may leave the range, and be seen by the function.
fn expects_stop_iteration(function: Function, span: Span) -> Bool {
  may_stop = function.stop_lines.any(line => span.has(line))
  function.catchers.any(
    each => each.body.has(span.first) and (may_stop or each.names_stop_iteration)
  )
}
