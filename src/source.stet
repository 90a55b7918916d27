// A Python file, with its lines and its outline.
import ./python { Function, InvalidSource, LineKind, LineNumber, Outline, Position, Python }

pub type Source {
  pub readonly lines: List<Text>,  // Each has its line ending, which only the last may lack.
  pub readonly outline: Outline,
}

pub fn Source.parse(text: Str) -> Source {
  // Python ends a line there and `patch` doesn't, so they'd disagree about line numbers.
  if text.count("\r") != text.count("\r\n") {
    fail InvalidSource { line: none, message: "a carriage return isn't followed by a line feed" }
  }

  Source { lines: text.split_inclusive('\n').map(line => copy line), outline: Python.outline(text) }
}

pub fn Source.line(self, number: LineNumber) -> Str { @lines[number - 1] }

pub fn Source.kind(self, number: LineNumber) -> LineKind { @outline.line_kinds[number - 1] }

pub fn Source.between(self, start: Position, end: Position) -> Text {
  text = @lines[start.line - 1..end.line].join("")
  text[start.column..text.size - @line(end.line).size + end.column]
}

// True if a new name in or beside this function could hide another, or be hidden by it.
pub fn Source.is_taken(self, function: Function, name: Str) -> Bool {
  @outline.global_names.has(name) or function.nearby_names.has(name)
}
