// Takes a range from its lines to a patch.
import ./graph { Graph }
import ./helper
import ./naming
import ./patch { Patch, Rewrite, after, before, rewritten }
import ./plan
import ./python { Function, Python, Span }
import ./refusal { Refusal }
import ./region { Region }
import ./selection { Selection }
import ./source { Source }

// The new lines are the file's own, apart from a helper above the function and a call for `range`.
pub spec fn changes_only(
  source: Source,
  function: Function,
  range: Span,
  new_lines: [Text],
) -> Bool {
  range.last <= source.lines.size and any rewrite: Rewrite {
    rewrite.range == range
      and helper.is_placed(source, function.home, rewrite.helper_line)
      and new_lines == rewritten(source.lines, rewrite)
  }
}

pub spec fn has_obstacle(function: Function, code: Span) -> Bool {
  any obstacle in function.obstacles { code.first <= obstacle.line <= code.last }
}

// `graph` is that of the selection's function.
pub fn extract(source: Source, graph: Graph, selection: Selection, name: Str) -> Patch {
  proved require not naming.clashes_as_helper(
    source,
    source.outline.functions[selection.function],
    name,
  )

  claim if succeeds {
    before(result) == source.lines and patch.keeps_first_line(result)
  }

  claim if succeeds {
    function = source.outline.functions[selection.function]
    changes_only(source, function, selection.moved, after(result))
      and not has_obstacle(function, selection.code)
  }

  // What's written is the plan for this code, so the claims about both apply to the patch.
  claim if succeeds {
    planned = plan.plan(
      source.outline.functions[selection.function],
      Region.new(graph, selection.code),
      source.form,
    )
    after(result) == rewritten(source.lines, helper.write(source, selection, planned, name))
  }

  function = source.outline.functions[selection.function]
  planned = plan.plan(function, Region.new(graph, selection.code), source.form)
  changes = Patch.new(source.lines, helper.write(source, selection, planned, name))

  // This catches the rare limits, such as a file whose declared encoding can't hold the name.
  Python.check_syntax(changes.patched_text()) catch e { fail Refusal.would_not_compile(e.message) }
  changes
}
