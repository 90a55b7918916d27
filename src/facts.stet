// What's known of one variable at each node of a function, whichever range is extracted.
import ./graph { Graph, Node }
import ./python { Access, Variable }
import ./reach { Role, is_path }

pub spec fn reads(node: Node, variable: Variable) -> Bool {
  node.action is :access(access, accessed)
    and accessed == variable
    and access is :read | :capture | :capture_to_change
}

pub spec fn sets(node: Node, variable: Variable) -> Bool {
  node.action == :access(:write, variable)
}

pub spec fn unsets(node: Node, variable: Variable) -> Bool {
  node.action == :access(:unset, variable)
}

pub spec fn changes(node: Node, variable: Variable) -> Bool {
  sets(node, variable) or unsets(node, variable)
}

// The path ends by reading the value that the variable had when it began.
pub spec fn leads_to_read(graph: Graph, variable: Variable, path: [Size]) -> Bool {
  is_path(graph.edges, graph.nodes.size, path)
    and reads(graph.nodes[path[path.size - 1]], variable)
    and every i in 0..path.size - 1 { not changes(graph.nodes[path[i]], variable) }
}

// The path begins where the function does, or where the variable is unset, and never sets it.
pub spec fn leaves_unset(graph: Graph, variable: Variable, path: [Size]) -> Bool {
  is_path(graph.edges, graph.nodes.size, path)
    and (path[0] == graph.start or unsets(graph.nodes[path[0]], variable))
    and every i in 1..path.size { not sets(graph.nodes[path[i]], variable) }
}

// The path begins by setting the variable, and never unsets it.
pub spec fn leaves_set(graph: Graph, variable: Variable, path: [Size]) -> Bool {
  is_path(graph.edges, graph.nodes.size, path)
    and sets(graph.nodes[path[0]], variable)
    and every i in 1..path.size { not unsets(graph.nodes[path[i]], variable) }
}

// The path ends where the function runs more of its code.
pub spec fn leads_to_code(graph: Graph, path: [Size]) -> Bool {
  is_path(graph.edges, graph.nodes.size, path)
    and graph.nodes[path[path.size - 1]].action == :proceed
}

pub table liveness_role(access: Access?) -> Role {
  some(:read) or some(:capture) or some(:capture_to_change) => :source
  some(:write) or some(:unset)                              => :barrier
  some(:declare) or some(:hold_temporary) or none           => :open
}

// Marks the nodes from which the variable's present value may be read.
pub fn needed(graph: Graph, variable: Variable) -> List<Bool> {
  claim result.size == graph.nodes.size
  claim every path: [Size] {
    if leads_to_read(graph, variable, path) { result[path[0]] }
  }

  roles = graph.nodes.map(node => liveness_role(node.access_to(variable)))
  marks = reach.spread(graph.edges, :backward, roles)

  // The mark passes from node to node along any such path.
  prove every path: [Size] {
    if leads_to_read(graph, variable, path) { marks[path[0]] }
  } by {
    reach.reaches_start(graph.edges, roles, marks, path)
  }

  marks
}

// Marks the nodes from which the function may run more of its code.
pub fn goes_on(graph: Graph) -> List<Bool> {
  claim result.size == graph.nodes.size
  claim every path: [Size] {
    if leads_to_code(graph, path) { result[path[0]] }
  }

  roles = graph.nodes.map(node => if node.action == :proceed { Role.source } else { Role.open })
  marks = reach.spread(graph.edges, :backward, roles)

  // The mark passes from node to node along any such path.
  prove every path: [Size] {
    if leads_to_code(graph, path) { marks[path[0]] }
  } by {
    reach.reaches_start(graph.edges, roles, marks, path)
  }

  marks
}

// Marks the nodes after which the variable may have no value.
pub fn maybe_unset(graph: Graph, variable: Variable) -> List<Bool> {
  claim result.size == graph.nodes.size
  claim every path: [Size] {
    if leaves_unset(graph, variable, path) { result[path[path.size - 1]] }
  }

  roles = List.filled_by(graph.nodes.size, at => {
    access = graph.nodes[at].access_to(variable)
    if at == graph.start or access == :unset { return Role.source }
    if access == :write { Role.barrier } else { Role.open }
  })

  marks = reach.spread(graph.edges, :forward, roles)

  // The mark passes from node to node along any such path.
  prove every path: [Size] {
    if leaves_unset(graph, variable, path) { marks[path[path.size - 1]] }
  } by {
    reach.reaches_end(graph.edges, roles, marks, path)
  }

  marks
}

// Marks the nodes after which the variable may have a value.
pub fn maybe_set(graph: Graph, variable: Variable) -> List<Bool> {
  claim result.size == graph.nodes.size
  claim every path: [Size] {
    if leaves_set(graph, variable, path) { result[path[path.size - 1]] }
  }

  roles = graph.nodes.map(node => {
    access = node.access_to(variable)
    if access == :write { Role.source } else if access == :unset { Role.barrier } else { Role.open }
  })

  marks = reach.spread(graph.edges, :forward, roles)

  // The mark passes from node to node along any such path.
  prove every path: [Size] {
    if leaves_set(graph, variable, path) { marks[path[path.size - 1]] }
  } by {
    reach.reaches_end(graph.edges, roles, marks, path)
  }

  marks
}
