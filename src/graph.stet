// A function's control-flow graph.
import ./python { Access, Exit, Function, Jump, Step, StepId, Variable }
import ./reach { Edge }

pub type Action =
  | nothing
  | proceed  // The function goes on to more of its code: it begins a statement, or closes a `with`.
  | access(Access, Variable)
  | jump(Jump, target_line: Size)  // the line of the loop that it acts on, or 0 for a return

// `line` is where the innermost statement that the node is part of begins, or 0 if there's none.
// A statement is entered at one node, and ends normally at another. Neither has an access or a
// jump.
pub data Node { action: Action, line: Size }

pub fn Node.access_to(self, variable: Variable) -> Access? {
  if @action is :access(access, accessed) and accessed == variable { access } else { none }
}

// The copy of a `finally` that runs on the way to a jump's target. Its nodes are `resume..end`, and
// the jump carries on from `resume`.
pub data Detour { try_line: Size, target_line: Size, resume: Size, end: Size }

// Code that can never run has nodes but no edges.
pub data Graph { nodes: List<Node>, edges: List<Edge>, start: Size, detours: List<Detour> = [] }

pub fn Graph.of(function: Function) -> Graph {
  var graph = Graph { nodes: [], edges: [], start: 0 }
  end = graph.add_node(:nothing, 0)
  context = Context { on_return: end, on_raise: end }
  first = graph.add(function.steps, function.root, end, context)
  graph.start = graph.add_before(first, :nothing, 0)

  roles = List.filled_by(graph.nodes.size, node => {
    if node == graph.start { reach.Role.source } else { reach.Role.open }
  })

  can_run = reach.spread(graph.edges, :forward, roles)
  graph.edges.retain(edge => can_run[edge.from])
  graph
}

data Loop { line: Size, on_break: Size, on_continue: Size }

// Where control goes from a step, apart from on to the next one.
data Context {
  line: Size = 0,
  on_false: Size? = none,
  on_return: Size,
  on_raise: Size,
  innermost_loop: Loop? = none,
}

fn Context.false_target(self) -> Size { @on_false else panic("only a test can be false") }

// Returns the node that a jump goes to, and its target line.
fn Context.jump_target(self, exit: Exit) -> (Size, Size) {
  if exit == :returns { return (@on_return, 0) }

  target = @innermost_loop else panic("Python rejects `break` and `continue` outside a loop")
  (if exit == :breaks { target.on_break } else { target.on_continue }, target.line)
}

fn Graph.add_node(edit self, action: Action, line: Size) -> Size {
  @nodes.push(Node { action, line })
  @nodes.size - 1
}

fn Graph.add_before(edit self, to: Size, action: Action, line: Size, exit: Exit = :next) -> Size {
  from = @add_node(action, line)
  @edges.push(Edge { from, to, exit })
  from
}

fn Graph.add_raising(edit self, next: Size, action: Action, context: Context) -> Size {
  from = @add_before(next, action, context.line)
  @edges.push(Edge { from, to: context.on_raise, exit: :raises })
  from
}

// Adds a step that goes on to `next`, and returns its first node. The graph is built from the end,
// which is also the order of edges that `reach.spread` is quickest with.
fn Graph.add(edit self, steps: [Step], step: StepId, next: Size, context: Context) -> Size {
  line = context.line
  match steps[step] {
    :access(access, variable) => @add_before(next, :access(access, variable), line)
    :may_raise => @add_raising(next, :nothing, context)
    :close => @add_raising(next, :proceed, context)
    :always_raises => @add_before(context.on_raise, :nothing, line, :raises)
    :may_be_false => {
      from = @add_before(next, :nothing, line)
      @edges.push(Edge { from, to: context.false_target() })
      from
    }
    :is_false => context.false_target()
    :jump(jump) => {
      (target, target_line) = context.jump_target(jump.exit)
      @add_before(target, :jump(jump, target_line), line, jump.exit)
    }
    :sequence(parts) => {
      var first = next
      for part in reverse parts { first = @add(steps, part, first, context) }
      first
    }
    :statement(own_line, body) => {
      end = @add_before(next, :nothing, own_line)
      first = @add(steps, body, end, Context { ..context, line: own_line })
      @add_before(first, :proceed, own_line)
    }
    :branch(condition, then, otherwise) => {
      on_false = @add(steps, otherwise, next, context)
      on_true = @add(steps, then, next, context)
      @add(steps, condition, on_true, Context { ..context, on_false })
    }
    :repeat(condition, body, otherwise) => {
      head = @add_node(:nothing, line)
      on_false = @add(steps, otherwise, next, context)

      // Ctrl-C may raise each time that a loop goes round, even if nothing in it can.
      again = @add_raising(head, :nothing, context)
      innermost_loop = Loop { line, on_break: next, on_continue: again }
      on_true = @add(steps, body, again, Context { ..context, innermost_loop })
      first = @add(steps, condition, on_true, Context { ..context, on_false })
      @edges.push(Edge { from: head, to: first })
      head
    }
    :attempt(body, handler, otherwise) => {
      on_success = @add(steps, otherwise, next, context)
      on_raise = @add(steps, handler, next, context)
      @add(steps, body, on_success, Context { ..context, on_raise })
    }
    :protect(body, cleanup) => @add_protected(steps, body, cleanup, next, context)
  }
}

// Each way out of a `try` gets its own copy of the `finally`. With one copy, a path could enter by
// an exception and leave normally, and all that the `try` sets would seem to be maybe unset.
fn Graph.add_protected(
  edit self,
  steps: [Step],
  body: StepId,
  cleanup: StepId,
  next: Size,
  context: Context,
) -> Size {
  var inner = context

  // An exception that only passes through a `with` doesn't let the function go on. And until it's
  // caught, its traceback keeps a helper's variables alive.
  if steps[cleanup] is not :close {
    inner.on_raise = @add_cleanup(steps, cleanup, :raises, context.on_raise, context)
  }

  inner.on_return = @add_node(:nothing, context.line)
  if edit inner.innermost_loop is some(target) {
    target.on_break = @add_node(:nothing, context.line)
    target.on_continue = @add_node(:nothing, context.line)
  }

  on_success = @add_cleanup(steps, cleanup, :next, next, context)
  body_edges = @edges.size
  first = @add(steps, body, on_success, inner)

  // Copies multiply when one `finally` is inside another, so a jump gets one only if it's used.
  for exit in [Exit.returns, Exit.breaks, Exit.continues] {
    if exit != :returns and context.innermost_loop is none { continue }
    from = inner.jump_target(exit).0
    if @edges[body_edges..].any(edge => edge.to == from) {
      (target, target_line) = context.jump_target(exit)
      resume = @nodes.size
      to = @add_cleanup(steps, cleanup, exit, target, context)
      @edges.push(Edge { from, to })
      @detours.push(Detour { try_line: context.line, target_line, resume, end: @nodes.size })
    }
  }

  first
}

// The first node that it adds is the one where control resumes.
fn Graph.add_cleanup(
  edit self,
  steps: [Step],
  cleanup: StepId,
  exit: Exit,
  target: Size,
  context: Context,
) -> Size {
  resume = @add_before(target, :nothing, context.line, exit)
  @add(steps, cleanup, resume, context)
}
