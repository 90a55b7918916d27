// What Python's own parser says about a source file. python.py answers the port, and only
// describes the code. Every decision is made in Stet.

pub type LineNumber = Size where it >= 1

// A run of whole lines, including both ends.
pub data Span { first: LineNumber, last: LineNumber } where first <= last

pub fn Span.has(self, line: Int) -> Bool { @first <= line <= @last }

// What a line starts with.
pub type LineKind =
  | blank
  | comment
  | statement     // a statement, or a clause such as `else:`
  | continuation  // more of the statement on the line above
  | string        // more of a string, so its leading spaces are data

// The ways that control can leave a statement.
pub type Exit = next | returns | breaks | continues | raises

pub data Function {
  body: Span,

  // Each indented block of the function's own, with the body first. A block lists the lines of its
  // statements, and statements that share a line count as one.
  blocks: List<List<Span>>,
}

pub data Outline { line_kinds: List<LineKind>, functions: List<Function> }

pub data InvalidSource { line: Int?, message: Text }

pub port Python {
  outline(source: Str) readonly -> Outline fails InvalidSource
}
