// A Python file, with its lines and its outline.
import ./python { Form, InvalidSource, LineKind, LineNumber, Outline, Position, Python }

pub type Source {
  pub readonly lines: List<Text>,
  pub readonly form: Form,  // of the helpers that it's outlined for
  pub readonly outline: Outline,
  pub readonly packages: List<Text>,  // those that it's the `__init__.py` of
}
  claim are_lines(@lines)

// Each has its line ending, which only the last may lack.
pub spec fn are_lines(lines: [Text]) -> Bool {
  every line in lines { is_line(line) }
    and every at in 0..lines.size - 1 { lines[at].ends_with("\n") }
}

pub spec fn is_line(text: [u8]) -> Bool { text.size > 0 and not text[..text.size - 1].has('\n') }

pub spec fn text_of(lines: [Text]) -> [u8] { lines.flat_map(line => line.bytes) }

pub fn Source.parse(text: Str, form: Form = :function, packages: [Text] = []) -> Source {
  claim if succeeds { text_of(result.lines) == text and result.form == form }

  // Python ends a line there and `patch` doesn't, so they'd disagree about line numbers.
  if text.count("\r") != text.count("\r\n") {
    fail InvalidSource { line: none, message: "a carriage return isn't followed by a line feed" }
  }

  outline = Python.outline(text, form)
  Source { lines: split_lines(text), form, outline, packages }
}

// std doesn't claim that the parts from `split_inclusive` add up to the text.
fn split_lines(text: Str) -> List<Text> {
  claim are_lines(result) and text_of(result) == text

  var lines = List<Text>(), rest = text
  while rest.find('\n') is some(end) {
    // No text is lost.
    invariant text_of(lines) + rest == text
    invariant every line in lines { is_line(line) and line.ends_with("\n") }

    lines.push(rest[..end + 1])
    rest = rest[end + 1..]
  }

  if not rest.is_empty() { lines.push(rest) }
  lines
}

pub fn Source.line(self, number: LineNumber) -> Str { @lines[number - 1] }

pub fn Source.kind(self, number: LineNumber) -> LineKind { @outline.line_kinds[number - 1] }

pub fn Source.between(self, start: Position, end: Position) -> Text {
  text = @lines[start.line - 1..end.line].join("")
  text[start.column..text.size - @line(end.line).size + end.column]
}
