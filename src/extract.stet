// Takes a range from its lines to a patch.
import ./graph { Graph }
import ./helper
import ./patch { Patch }
import ./plan
import ./python { Python }
import ./refusal { Refusal }
import ./region { Region }
import ./selection { Selection }
import ./source { Source }

// `graph` is that of the selection's function.
pub fn extract(source: Source, graph: Graph, selection: Selection, name: Str) -> Patch {
  claim if succeeds { patch.keeps_first_line(result) }

  function = source.outline.functions[selection.function]
  planned = plan.plan(function, Region.new(graph, selection.code))
  changes = Patch.new(source.lines, helper.write(source, selection, planned, name))

  // This catches the rare limits, such as a file whose declared encoding can't hold the name.
  Python.check_syntax(changes.patched_text()) catch e { fail Refusal.would_not_compile(e.message) }
  changes
}
