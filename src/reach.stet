// Finds the nodes of a graph that a fact can reach. Every question about a variable comes to this.
import ./python { Exit }

pub data Edge { from: Size, to: Size, exit: Exit = :next }

pub type Direction = forward | backward

// A fact starts at each source, and spreads to the next node unless that's a barrier.
pub type Role = source | barrier | open

pub spec fn has_edge(edges: [Edge], from: Int, to: Int) -> Bool {
  any edge in edges { edge.from == from and edge.to == to }
}

// A path is a list of nodes that can run one after another.
pub spec fn is_path(edges: [Edge], node_count: Int, path: [Size]) -> Bool {
  path.size > 0
    and every node in path { node < node_count }
    and every i in 1..path.size { has_edge(edges, path[i - 1], path[i]) }
}

// The fact holds at every source, and can't spread any further.
pub spec fn is_settled(edges: [Edge], direction: Direction, roles: [Role], marks: [Bool]) -> Bool {
  marks.size == roles.size
    and every node in 0..roles.size {
      if roles[node] == :source { marks[node] }
    }
    and every edge in edges { not can_spread(edge, direction, roles, marks) }
}

spec fn can_spread(edge: Edge, direction: Direction, roles: [Role], marks: [Bool]) -> Bool {
  (near, far) = if direction == :forward { (edge.from, edge.to) } else { (edge.to, edge.from) }
  near < marks.size
    and far < marks.size
    and far < roles.size
    and marks[near]
    and not marks[far]
    and roles[far] != :barrier
}

// Marks each node that the fact reaches. It takes only a few sweeps if the edges that run last are
// listed first.
pub fn spread(edges: [Edge], direction: Direction, roles: [Role]) -> List<Bool> {
  claim is_settled(edges, direction, roles, result)

  var marks = roles.map(role => role == :source)
  loop {
    if not sweep(edges, direction, roles, edit marks) { return marks }
  }
}

// Returns true if it marked anything.
fn sweep(edges: [Edge], direction: Direction, roles: [Role], edit marks: [Bool]) -> Bool {
  require marks.size == roles.size
  claim every node in 0..marks.size {
    if (old marks)[node] { marks[node] }
  }

  claim result or every edge in edges { not can_spread(edge, direction, roles, marks) }

  var has_spread = false
  if direction == :forward {
    for edge in reverse edges {
      if marks[edge.from] and not marks[edge.to] and roles[edge.to] != :barrier {
        marks[edge.to] = true
        has_spread = true
      }
    }
  } else {
    for edge in edges {
      if marks[edge.to] and not marks[edge.from] and roles[edge.from] != :barrier {
        marks[edge.from] = true
        has_spread = true
      }
    }
  }

  has_spread
}

pub proof fn reaches_end(edges: [Edge], roles: [Role], marks: [Bool], path: [Size]) {
  require is_settled(edges, :forward, roles, marks), is_path(edges, roles.size, path)
  require roles[path[0]] == :source, every i in 1..path.size { roles[path[i]] != :barrier }
  claim marks[path[path.size - 1]]

  if path.size > 1 { reaches_end(edges, roles, marks, path[..path.size - 1]) }
}

pub proof fn reaches_start(edges: [Edge], roles: [Role], marks: [Bool], path: [Size]) {
  require is_settled(edges, :backward, roles, marks), is_path(edges, roles.size, path)
  require roles[path[path.size - 1]] == :source
  require every i in 0..path.size - 1 { roles[path[i]] != :barrier }
  claim marks[path[0]]

  if path.size > 1 { reaches_start(edges, roles, marks, path[1..]) }
}
