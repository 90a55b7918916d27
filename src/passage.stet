// Decides how one variable crosses the edges of a range: whether the helper takes it, and on which
// of its exits it hands it back.
import ./facts { changes, leads_to_code, leads_to_read, leaves_set, leaves_unset, reads }
import ./python { Access, Exit, Variable }
import ./reach { Edge, Role, is_path }
import ./region { Region, covers, departure, enters, leaves }

pub data Passage { is_parameter: Bool, handed_back_on: List<Exit> }

// Why a variable can't cross.
pub table Hazard      | reason: Str {
  unset_on_entry      | "might be unset when the helper is called"
  unset_on_exit       | "is needed afterward, but might be unset when the helper returns"
  lost_in_exception   | "might change before an exception, and be needed after it's caught or swallowed"
  changed_in_finally  | "is changed by a `finally` after the helper would have handed it back"
  shared_with_closure | "is shared with a closure, which would see a different copy of it"
  outlives_del        | "would be deleted only in the helper, so its value would stay alive"
  no_longer_local     | "is used outside the range, where it would no longer be a local variable"
}

pub spec fn is_safe(region: Region, variable: Variable, chosen: Passage) -> Bool {
  hands_back_all_needed(region, variable, chosen.handed_back_on)
    and loses_nothing_in_exceptions(region, variable)
    and not (chosen.is_parameter and may_enter_unset(region, variable))
    and gets_value_it_reads(region, variable, chosen)
    and results_are_set(region, variable, chosen.handed_back_on)
    // The call overwrites a result on every exit, so one that's left alone mustn't be among them.
    and (chosen.handed_back_on.size == 0 or range_changes(region, variable))
}

// If the helper may use the value that the variable had on entry, it's a parameter. The exception
// is a variable that can't have a value yet, and that's local to the helper too.
pub spec fn gets_value_it_reads(region: Region, variable: Variable, chosen: Passage) -> Bool {
  if uses_entry_value(region, variable, chosen.handed_back_on) {
    chosen.is_parameter or (range_changes(region, variable) and not may_enter_set(region, variable))
  } else {
    true
  }
}

// The variable has a value wherever the helper hands it back.
pub spec fn results_are_set(region: Region, variable: Variable, handed_back_on: [Exit]) -> Bool {
  every path: [Size] {
    if leaves_unset(region.graph, variable, path) {
      not hands_back_at(region, handed_back_on, path[path.size - 1])
    }
  }
}

// If the range changes the variable, and it's needed after some exit, it's handed back there.
pub spec fn hands_back_all_needed(
  region: Region,
  variable: Variable,
  handed_back_on: [Exit],
) -> Bool {
  every exit in region.graph.edges {
    if exit.exit != :raises
        and range_changes(region, variable)
        and is_needed_after(region, variable, exit) {
      handed_back_on.has(exit.exit)
    }
  }
}

// An exception hands nothing back, so no change before one may be needed after it.
pub spec fn loses_nothing_in_exceptions(region: Region, variable: Variable) -> Bool {
  every exit in region.graph.edges {
    if exit.exit == :raises and is_needed_after(region, variable, exit) {
      not is_changed_before(region, variable, exit.from)
    }
  }
}

pub fn passage(region: Region, variable: Variable) -> Passage {
  claim if succeeds { is_safe(region, variable, result) }

  if not region.mentioned.has(variable) {
    return Passage { is_parameter: false, handed_back_on: [] }
  }

  if splits_closure(region, variable) { fail Hazard.shared_with_closure }

  is_changed = region.graph.nodes.any(node => {
    region.span.has(node.line) and is_change(node.access_to(variable))
  })

  unset = facts.maybe_unset(region.graph, variable)
  handed_back_on = if is_changed { exits_that_need(region, variable) } else { [] }
  var is_parameter = is_wanted(region, variable, handed_back_on)
  if is_parameter and region.entries.any(edge => unset[edge.from]) {
    // If nothing can have set it yet, the helper's own variable starts out just as unset.
    if not is_changed or is_set_on_some_entry(region, variable) { fail Hazard.unset_on_entry }
    is_parameter = false
  }

  check_results(region, variable, handed_back_on, unset)
  if is_parameter and is_unset_in_range(region, variable) { fail Hazard.outlives_del }
  if handed_back_on.is_empty() and stops_being_local(region, variable) {
    fail Hazard.no_longer_local
  }

  Passage { is_parameter, handed_back_on }
}

pub spec fn range_changes(region: Region, variable: Variable) -> Bool {
  any node in region.graph.nodes {
    region.span.first <= node.line <= region.span.last and changes(node, variable)
  }
}

// A value is needed by code that reads it. A temporary file or folder is needed by any code at all.
pub spec fn is_needed_after(region: Region, variable: Variable, exit: Edge) -> Bool {
  leaves(region.graph, region.span, exit) and any path: [Size] {
    (leads_to_read(region.graph, variable, path)
        or (gets_temporary(region, variable) and leads_to_code(region.graph, path)))
      and path[0] == exit.to
  }
}

spec fn gets_temporary(region: Region, variable: Variable) -> Bool {
  any node in region.graph.nodes {
    region.span.first <= node.line <= region.span.last
      and node.action == :access(:hold_temporary, variable)
  }
}

// Some path within the range goes from a change of the variable to this node.
spec fn is_changed_before(region: Region, variable: Variable, node: Size) -> Bool {
  any path: [Size] {
    follows_change(region, variable, path) and path[path.size - 1] == node
  }
}

spec fn follows_change(region: Region, variable: Variable, path: [Size]) -> Bool {
  is_path(region.graph.edges, region.graph.nodes.size, path)
    and changes(region.graph.nodes[path[0]], variable)
    and every node in path { covers(region.graph, region.span, node) }
}

pub spec fn may_enter_unset(region: Region, variable: Variable) -> Bool {
  any entry in region.graph.edges {
    enters(region.graph, region.span, entry) and any path: [Size] {
      leaves_unset(region.graph, variable, path) and path[path.size - 1] == entry.from
    }
  }
}

pub spec fn may_enter_set(region: Region, variable: Variable) -> Bool {
  any entry in region.graph.edges {
    enters(region.graph, region.span, entry) and any path: [Size] {
      leaves_set(region.graph, variable, path) and path[path.size - 1] == entry.from
    }
  }
}

pub spec fn uses_entry_value(region: Region, variable: Variable, handed_back_on: [Exit]) -> Bool {
  any entry in region.graph.edges {
    enters(region.graph, region.span, entry) and any path: [Size] {
      leads_to_use(region, variable, handed_back_on, path) and path[0] == entry.to
    }
  }
}

// The path stays in the range, and ends by reading or handing back the value that it began with.
spec fn leads_to_use(
  region: Region,
  variable: Variable,
  handed_back_on: [Exit],
  path: [Size],
) -> Bool {
  is_path(region.graph.edges, region.graph.nodes.size, path)
    and every node in path { covers(region.graph, region.span, node) }
    and every i in 0..path.size - 1 { not changes(region.graph.nodes[path[i]], variable) }
    and (reads(region.graph.nodes[path[path.size - 1]], variable)
      or hands_back_at(region, handed_back_on, path[path.size - 1]))
}

spec fn hands_back_at(region: Region, handed_back_on: [Exit], node: Size) -> Bool {
  departure(region.graph, region.span, node) is some(exit) and handed_back_on.has(exit)
}

fn is_change(access: Access?) -> Bool { access == :write or access == :unset }

fn exits_that_need(region: Region, variable: Variable) -> List<Exit> {
  needed = facts.needed(region.graph, variable)
  changed = changed_in_range(region, variable)
  needy_exits =
    region.exits.filter(edge => needed[edge.to]) + exits_that_keep_alive(region, variable)
  if needy_exits.any(edge => edge.exit == :raises and changed[edge.from]) {
    fail Hazard.lost_in_exception
  }

  Exit.all.filter(exit => exit != :raises and needy_exits.any(edge => edge.exit == exit))
}

// The exits after which the function goes on, if the range gives the variable a temporary.
fn exits_that_keep_alive(region: Region, variable: Variable) -> List<Edge> {
  if not region.temporaries.has(variable) { return [] }

  goes_on = facts.goes_on(region.graph)
  region.exits.filter(edge => goes_on[edge.to])
}

// Marks the nodes by which this run of the range may have changed the variable.
fn changed_in_range(region: Region, variable: Variable) -> List<Bool> {
  claim result.size == region.graph.nodes.size
  claim every path: [Size] {
    if follows_change(region, variable, path) { result[path[path.size - 1]] }
  }

  roles = region.graph.nodes.map(node => {
    if not region.span.has(node.line) { return Role.barrier }
    if is_change(node.access_to(variable)) { Role.source } else { Role.open }
  })

  marks = reach.spread(region.graph.edges, :forward, roles)

  // The mark passes from node to node along any such path.
  prove every path: [Size] {
    if follows_change(region, variable, path) { marks[path[path.size - 1]] }
  } by {
    reach.reaches_end(region.graph.edges, roles, marks, path)
  }

  marks
}

// True if the helper may read the value that the variable has on entry, if only to hand it back.
fn is_wanted(region: Region, variable: Variable, handed_back_on: [Exit]) -> Bool {
  claim if uses_entry_value(region, variable, handed_back_on) { result }

  roles = List.filled_by(region.graph.nodes.size, at => {
    if not region.has(at) { return Role.barrier }
    if region.departures[at] is some(exit) and handed_back_on.has(exit) { return Role.source }
    facts.liveness_role(region.graph.nodes[at].access_to(variable))
  })

  wanted = reach.spread(region.graph.edges, :backward, roles)

  // The mark passes from node to node along any such path.
  prove every path: [Size] {
    if leads_to_use(region, variable, handed_back_on, path) { wanted[path[0]] }
  } by {
    reach.reaches_start(region.graph.edges, roles, wanted, path)
  }

  region.entries.any(edge => wanted[edge.to])
}

fn is_set_on_some_entry(region: Region, variable: Variable) -> Bool {
  set = facts.maybe_set(region.graph, variable)
  region.entries.any(edge => set[edge.from])
}

// The helper reads its results at its `return` statements, so they have to be final by then.
fn check_results(region: Region, variable: Variable, handed_back_on: [Exit], unset: [Bool]) {
  claim if succeeds {
    every node in 0..region.graph.nodes.size {
      if hands_back_at(region, handed_back_on, node) { unset.get(node) == false }
    }
  }

  for at, way_out in region.departures {
    if way_out is some(exit) and handed_back_on.has(exit) and unset[at] {
      fail Hazard.unset_on_exit
    }
  }

  if handed_back_on.all(exit => exit == :next) { return }
  for at, is_unwinding in region.unwinding() {
    if is_unwinding and is_change(region.graph.nodes[at].access_to(variable)) {
      fail Hazard.changed_in_finally
    }
  }
}

fn is_unset_in_range(region: Region, variable: Variable) -> Bool {
  region.graph.nodes.any(node => region.span.has(node.line) and node.access_to(variable) == :unset)
}

// With no binding left in the function, Python would look for the name outside it.
fn stops_being_local(region: Region, variable: Variable) -> Bool {
  outside = region.graph.nodes.filter_map(node => {
    if region.span.has(node.line) { none } else { node.access_to(variable) }
  })

  not outside.is_empty() and not outside.any(access => access is :write | :unset | :declare)
}

// The helper has its own copy of the variable. A closure keeps to the copy that it was made with,
// so neither the closure nor the code on the other side may change it while the other can look.
fn splits_closure(region: Region, variable: Variable) -> Bool {
  var before = List<Access>(), inside = List<Access>(), after = List<Access>()
  for at, node in region.graph.nodes {
    access = node.access_to(variable) else continue
    if region.has(at) { inside.push(access) } else if region.precedes[at] { before.push(access) }
    if region.follows[at] { after.push(access) }
  }

  // Any code that follows counts as reading a temporary.
  if not exits_that_keep_alive(region, variable).is_empty() { after.push(:read) }

  outlives_copy(before, inside) or outlives_copy(inside, after)
}

fn outlives_copy(earlier: [Access], later: [Access]) -> Bool {
  if earlier.has(:capture_to_change) { return not later.is_empty() }
  earlier.has(:capture) and later.any(access => access is :write | :unset | :capture_to_change)
}
