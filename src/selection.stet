// Matches a range of lines to a run of whole statements in one block.
import ./python { LineKind, Span }
import ./refusal { Refusal }
import ./source { Source }

pub data Selection {
  function: Size,  // an index into the outline's functions
  code: Span,      // from the first statement to the last
  moved: Span,     // the same, with the range's comments above and below
}

pub fn select(source: Source, range: Span) -> Selection {
  require range.last <= source.lines.size

  moved = trim(source, range, [:blank]) else fail Refusal.no_statements
  code = trim(source, moved, [:blank, :comment]) else fail Refusal.no_statements
  functions = source.outline.functions
  if functions.find_where(each => each.blocks.any(block => is_run(block, code))) is some(function) {
    return Selection { function, code, moved }
  }

  if functions.any(each => each.body.has(code.first) and each.body.has(code.last)) {
    fail Refusal.splits_statement
  }

  fail Refusal.outside_function
}

fn is_run(block: [Span], code: Span) -> Bool {
  block.any(statement => statement.first == code.first)
    and block.any(statement => statement.last == code.last)
}

// Drops lines of these kinds from both ends, and returns none if no others are left.
fn trim(source: Source, span: Span, kinds: [LineKind]) -> Span? {
  var first = span.first, last = span.last
  while first <= last and kinds.has(source.kind(first)) { first += 1 }
  if first > last { return none }
  while kinds.has(source.kind(last)) { last -= 1 }
  Span { first, last }
}
