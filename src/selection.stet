// Matches a range of lines to a run of whole statements in one block.
import ./python { Function, LineKind, Outline, Span, are_apart, is_in_body, is_tree, is_within }
import ./refusal { Refusal }
import ./source { Source }

pub data Selection {
  function: Size,  // an index into the outline's functions
  code: Span,      // from the first statement to the last
  moved: Span,     // the same, with the range's comments above and below
}

// `inner` is what's left of `outer` without the lines of these kinds at its ends.
pub spec fn is_trimmed(source: Source, outer: Span, kinds: [LineKind], inner: Span) -> Bool {
  outer.first <= inner.first
    and inner.last <= outer.last
    and not is_among(source, inner.first, kinds)
    and not is_among(source, inner.last, kinds)
    and every line in outer.first..inner.first { is_among(source, line, kinds) }
    and every line in inner.last + 1..outer.last + 1 { is_among(source, line, kinds) }
}

spec fn is_among(source: Source, line: Int, kinds: [LineKind]) -> Bool {
  source.outline.line_kinds.get(line - 1) is some(kind) and kinds.has(kind)
}

// The code begins where a statement does, and ends where one in the same block does.
pub spec fn is_whole(function: Function, code: Span) -> Bool {
  any block in function.blocks {
    any first in block { first.first == code.first }
      and any last in block { last.last == code.last }
  }
}

// Each statement in the file is wholly in the code, is wholly out of it, or has it in its body.
pub spec fn splits_nothing(outline: Outline, code: Span) -> Bool {
  every function in outline.functions {
    every block in function.blocks {
      every statement in block {
        is_within(statement, code) or are_apart(statement, code) or is_in_body(code, statement)
      }
    }
  }
}

pub fn select(source: Source, range: Span) -> Selection {
  require range.last <= source.lines.size

  claim if succeeds {
    is_trimmed(source, range, [:blank], result.moved)
      and is_trimmed(source, range, [:blank, :comment], result.code)
      and result.function < source.outline.functions.size
      and is_whole(source.outline.functions[result.function], result.code)
  }

  // **A range that splits a statement is refused,** and one of whole statements isn't.
  claim every code: Span {
    if is_trimmed(source, range, [:blank, :comment], code) {
      succeeds == any function in source.outline.functions { is_whole(function, code) }
    }
  }

  claim if succeeds and is_tree(source.outline) { splits_nothing(source.outline, result.code) }

  moved = trim(source, range, [:blank]) else fail Refusal.no_statements
  code = trim(source, moved, [:blank, :comment]) else fail Refusal.no_statements
  functions = source.outline.functions
  if functions.find_where(each => each.blocks.any(block => is_run(block, code))) is some(function) {
    proof whole_splits_nothing(source.outline, function, code)
    return Selection { function, code, moved }
  }

  if functions.any(each => each.body.has(code.first) and each.body.has(code.last)) {
    fail Refusal.splits_statement
  }

  fail Refusal.outside_function
}

fn is_run(block: [Span], code: Span) -> Bool {
  block.any(statement => statement.first == code.first)
    and block.any(statement => statement.last == code.last)
}

// Drops lines of these kinds from both ends, and returns none if no others are left.
fn trim(source: Source, span: Span, kinds: [LineKind]) -> Span? {
  claim if result is some(inner) {
    is_trimmed(source, span, kinds, inner)
  } else {
    every line in span.first..span.last + 1 { is_among(source, line, kinds) }
  }

  var first = span.first, last = span.last
  while first <= last and kinds.has(source.kind(first)) { first += 1 }
  if first > last { return none }
  while kinds.has(source.kind(last)) { last -= 1 }
  Span { first, last }
}

proof fn whole_splits_nothing(outline: Outline, function: Size, code: Span) {
  require function < outline.functions.size, is_whole(outline.functions[function], code)
  claim if is_tree(outline) { splits_nothing(outline, code) }
}
