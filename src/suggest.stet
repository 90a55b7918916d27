// Finds what to try after a refusal: the nearest range that can be extracted, or --method.
import ./extract
import ./graph { Graph }
import ./naming
import ./passage
import ./plan
import ./python { LineNumber, Span, Variable }
import ./refusal { Refusal }
import ./region { Region }
import ./selection { Selection }
import ./source { Source }

pub data Advice { nearest: Span?, fits_as_method: Bool }

pub fn advise(source: Source, range: Span, name: Str, refusal: Refusal) -> Advice {
  // Asking about --method takes a second outline of the file, so it's only done if it might help.
  might_fit = source.form == :function and refusal.depends_on_place()
  Advice {
    nearest: nearest(source, range, name),
    fits_as_method: might_fit and fits_as_method(source, range, name),
  }
}

fn fits_as_method(source: Source, range: Span, name: Str) -> Bool {
  claim if result {
    any extract.patch_for(tried, tried_range, tried_name) returned _ {
      tried.form == :method and tried_range == range and tried_name == name
    }
  }

  for_methods = Source.parse(source.lines.join(""), :method) catch _ { return false }
  _ = extract.patch_for(for_methods, range, name) catch _ { return false }
  true
}

// The distance between two ranges is how far the first line moves, plus how far the last does. Of
// two that are as near, the longer wins, and then the earlier.
pub fn nearest(source: Source, range: Span, name: Str) -> Span? {
  // **A range that's suggested can be extracted,** with this name.
  claim if result is some(span) {
    any extract.extract(tried_source, _, tried, tried_name) returned _ {
      tried_source == source and tried.code == span and tried_name == name
    }
  }

  var search = Search.new(source, range)
  for distance in 0..2 * source.lines.size {
    for candidate in search.candidates(range, distance) {
      if search.can_extract(source, candidate, name) { return candidate.code }
    }
  }

  none
}

data BlockId { function: Size, index: Size }
data Start { line: LineNumber, block: BlockId }

type Search {
  starts: List<Start>,            // of every statement, nearest to the range's first line first
  ends: Map<Int, List<BlockId>>,  // the blocks that have a statement that ends on each line
  graphs: Map<Size, Graph> = Map(),

  // For each function, the variable that caused the last refusal. It usually causes the next too,
  // so trying it first saves looking at all the others.
  suspects: Map<Size, Variable> = Map(),

  // The functions that use the name, or whose helper can't be a method, whatever the range.
  ruled_out: Set<Size> = Set(),
}

fn Search.new(source: Source, range: Span) -> Search {
  var starts = List<Start>(), ends = Map<Int, List<BlockId>>()
  for function, each in source.outline.functions {
    for index, statements in each.blocks {
      block = BlockId { function, index }
      for statement in statements {
        starts.push(Start { line: statement.first, block })
        ends.get_or_insert(statement.last, []).push(block)
      }
    }
  }

  starts.sort_by(start => (start.line - range.first).abs())
  Search { starts, ends }
}

// The runs of statements at exactly this distance, best first.
fn Search.candidates(self, range: Span, distance: Int) -> List<Selection> {
  var found = List<Selection>()
  for start in @starts {
    left = distance - (start.line - range.first).abs()
    if left < 0 { break }
    for last in [range.last - left, range.last + left] {
      if last >= start.line and @ends.get(last) is some(blocks) and blocks.has(start.block) {
        code = Span { first: start.line, last }
        found.push(Selection { function: start.block.function, code, moved: code })
      }
    }
  }

  found.sort_by(each => (each.code.first - each.code.last, each.code.first))
  found.dedup()
  found
}

// `extract` decides. Apart from the name, what's checked before it only saves time, as there may be
// millions of candidates.
fn Search.can_extract(edit self, source: Source, candidate: Selection, name: Str) -> Bool {
  if @ruled_out.has(candidate.function) { return false }

  function = source.outline.functions[candidate.function]
  if plan.is_plainly_refused(function, candidate.code) { return false }
  if naming.clashes_as_helper(source, function, name) {
    @ruled_out.add(candidate.function)
    return false
  }

  graph = @graphs.get_or_insert_by(candidate.function, () => Graph.of(function))
  if @suspects.get(candidate.function) is some(suspect) {
    _ = passage.passage(Region.new(graph, candidate.code), suspect) catch _ { return false }
  }

  _ = extract.extract(source, graph, candidate, name) catch Refusal(refusal) {
    if refusal is :method(_) { @ruled_out.add(candidate.function) }
    if refusal is :variable(culprit, _) and function.variables.find(culprit) is some(variable) {
      @suspects[candidate.function] = variable
    }

    return false
  }

  true
}
