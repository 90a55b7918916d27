// The part of a flow graph that a range of lines covers, and the ways into it and out of it.
import ./graph { Graph, Node }
import ./python { Exit, Jump, Span, Variable }
import ./reach { Direction, Edge, Role }

pub type Region {
  pub readonly graph: read Graph,
  pub readonly span: Span,
  pub readonly mentioned: Set<Variable>,
  pub readonly temporaries: Set<Variable>,  // those that it gives a temporary file or folder

  // There may be several of each, since a `finally` has several copies.
  pub readonly entries: List<Edge>,
  pub readonly exits: List<Edge>,

  // For each node, the way that the helper would return there. It does so where the range has a
  // jump that leaves it, and at its end.
  pub readonly departures: List<Exit?>,

  // For each node, whether it can run before the range, and after it. In a loop, both may be true.
  pub readonly precedes: List<Bool>,
  pub readonly follows: List<Bool>,
}
  claim every node in @graph.nodes {
    if @span.has(node.line) and node.action is :access(_, variable) { @mentioned.has(variable) }
  }
  claim every node in @graph.nodes {
    if @span.has(node.line) and node.action is :access(:hold_temporary, variable) {
      @temporaries.has(variable)
    }
  }
  claim every edge in @graph.edges {
    if enters(@graph, @span, edge) { @entries.has(edge) }
  }
  claim every edge in @graph.edges {
    if leaves(@graph, @span, edge) { @exits.has(edge) }
  }
  claim @departures.size == @graph.nodes.size
  claim every node in 0..@graph.nodes.size { @departures[node] == departure(@graph, @span, node) }

pub spec fn covers(graph: Graph, span: Span, node: Int) -> Bool {
  0 <= node < graph.nodes.size and span.first <= graph.nodes[node].line <= span.last
}

pub spec fn enters(graph: Graph, span: Span, edge: Edge) -> Bool {
  edge.from < graph.nodes.size
    and not covers(graph, span, edge.from)
    and covers(graph, span, edge.to)
}

pub spec fn leaves(graph: Graph, span: Span, edge: Edge) -> Bool {
  edge.to < graph.nodes.size and covers(graph, span, edge.from) and not covers(graph, span, edge.to)
}

// The helper returns where the range ends, and where it has a jump whose target is outside it.
pub spec fn departure(graph: Graph, span: Span, node: Int) -> Exit? {
  if any edge in graph.edges {
    leaves(graph, span, edge) and edge.from == node and edge.exit == :next
  } {
    return Exit.next
  }

  jump_out(graph, span, node)?.exit
}

pub spec fn jump_out(graph: Graph, span: Span, node: Int) -> Jump? {
  if not covers(graph, span, node) { return none }
  :jump(jump, target_line) = graph.nodes[node].action else return none
  if span.first <= target_line <= span.last { none } else { jump }
}

pub fn Region.new(graph: Graph, span: Span) -> Region {
  claim result.graph == graph and result.span == span

  var mentioned = Set<Variable>(), temporaries = Set<Variable>()
  for node in graph.nodes {
    if span.has(node.line) and node.action is :access(access, variable) {
      mentioned.add(variable)
      if access == :hold_temporary { temporaries.add(variable) }
    }
  }

  is_inside = graph.nodes.map(node => span.has(node.line))
  entries = graph.edges.filter(edge => not is_inside[edge.from] and is_inside[edge.to])
  exits = graph.edges.filter(edge => is_inside[edge.from] and not is_inside[edge.to])
  var departures = graph.nodes.map(node => escaping_jump(node, span)?.exit)
  for at, edge in exits {
    invariant every node in 0..graph.nodes.size {
      is_end = any done in exits[..at] { done.from == node and done.exit == :next }
      departures[node] == if is_end { some(Exit.next) } else { jump_out(graph, span, node)?.exit }
    }

    if edge.exit == :next { departures[edge.from] = Exit.next }
  }

  precedes = connected(graph, entries.map(edge => edge.from), :backward)
  follows = connected(graph, exits.map(edge => edge.to), :forward)
  Region { graph, span, mentioned, temporaries, entries, exits, departures, precedes, follows }
}

fn connected(graph: Graph, sources: [Size], direction: Direction) -> List<Bool> {
  var roles = List.filled(graph.nodes.size, Role.open)
  for node in sources { roles[node] = :source }
  reach.spread(graph.edges, direction, roles)
}

fn escaping_jump(node: Node, span: Span) -> Jump? {
  :jump(jump, target_line) = node.action else return none
  if span.has(node.line) and not span.has(target_line) { jump } else { none }
}

pub fn Region.has(self, node: Size) -> Bool { @span.has(@graph.nodes[node].line) }

// The statements that jump out of the range, in the order of the text.
pub fn Region.jumps(self) -> List<Jump> {
  claim every node in 0..@graph.nodes.size {
    if jump_out(@graph, @span, node) is some(jump) { result.has(jump) }
  }

  var jumps = @graph.nodes.filter_map(node => escaping_jump(node, @span))
  jumps.sort_by(jump => (jump.start.line, jump.start.column))
  jumps.dedup()
  jumps
}

// Marks the nodes in the range that may run between a jump and the range's end, in a `finally`.
pub fn Region.unwinding(self) -> List<Bool> {
  var roles = List.filled(@graph.nodes.size, Role.barrier)
  detours =
    @graph.detours.filter(each => @span.has(each.try_line) and not @span.has(each.target_line))
  for detour in detours {
    for node in detour.resume..detour.end { roles[node] = :open }
  }

  for detour in detours { roles[detour.resume] = :source }
  reach.spread(@graph.edges, :backward, roles)
}
