// Takes a range from its lines to a patch.
import ./graph { Graph }
import ./helper
import ./naming
import ./patch { Patch, Rewrite, after, before, rewritten }
import ./plan
import ./python { Function, Python, Span }
import ./refusal { Refusal }
import ./region { Region }
import ./selection { Selection }
import ./source { Source }

// The new lines are the file's own, apart from a helper above the function and a call for `range`.
spec fn changes_only(source: Source, function: Function, range: Span, new_lines: [Text]) -> Bool {
  range.last <= source.lines.size and any rewrite: Rewrite {
    rewrite.range == range
      and helper.is_placed(source, function.home, rewrite.helper_line)
      and new_lines == rewritten(source.lines, rewrite)
  }
}

spec fn has_obstacle(function: Function, code: Span) -> Bool {
  any obstacle in function.obstacles { code.first <= obstacle.line <= code.last }
}

// The range is whole statements of a function, with no yield, and the text around it is kept.
pub spec fn is_extraction(source: Source, range: Span, new_lines: [Text]) -> Bool {
  any chosen: Selection {
    source.outline.functions.get(chosen.function) is some(function)
      and selection.is_trimmed(source, range, [:blank], chosen.moved)
      and selection.is_trimmed(source, range, [:blank, :comment], chosen.code)
      and selection.is_whole(function, chosen.code)
      and not has_obstacle(function, chosen.code)
      and changes_only(source, function, chosen.moved, new_lines)
  }
}

pub fn patch_for(source: Source, range: Span, name: Str) -> Patch {
  claim if succeeds {
    before(result) == source.lines and patch.keeps_first_line(result)
  }

  claim if succeeds { is_extraction(source, range, after(result)) }

  // The claims about a plan hold for any graph, so it has to be that of the range's own function.
  claim if succeeds {
    chosen = selection.select(source, range)
    function = source.outline.functions[chosen.function]
    planned = plan.plan(function, Region.new(Graph.of(function), chosen.code), source.form)
    after(result) == rewritten(source.lines, helper.write(source, chosen, planned, name))
  }

  // This comes first, or a bad range would get a suggestion that steers clear of its function.
  naming.check_for_range(source, range, name)

  chosen = selection.select(source, range)
  function = source.outline.functions[chosen.function]
  extract(source, Graph.of(function), chosen, name)
}

// `graph` is that of the selection's function.
pub fn extract(source: Source, graph: Graph, selection: Selection, name: Str) -> Patch {
  proved require not naming.clashes_as_helper(
    source,
    source.outline.functions[selection.function],
    name,
  )

  claim if succeeds {
    before(result) == source.lines and patch.keeps_first_line(result)
  }

  claim if succeeds {
    function = source.outline.functions[selection.function]
    changes_only(source, function, selection.moved, after(result))
      and not has_obstacle(function, selection.code)
  }

  // What's written is the plan for this code, so the claims about both apply to the patch.
  claim if succeeds {
    planned = plan.plan(
      source.outline.functions[selection.function],
      Region.new(graph, selection.code),
      source.form,
    )
    after(result) == rewritten(source.lines, helper.write(source, selection, planned, name))
  }

  function = source.outline.functions[selection.function]
  planned = plan.plan(function, Region.new(graph, selection.code), source.form)
  changes = Patch.new(source.lines, helper.write(source, selection, planned, name))

  // This catches the rare limits, such as a file whose declared encoding can't hold the name.
  Python.check_syntax(changes.patched_text()) catch e { fail Refusal.would_not_compile(e.message) }
  changes
}
