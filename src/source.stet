// A Python file, with its lines and its outline.
import ./python {
  Form, Function, InvalidSource, LineKind, LineNumber, Outline, Position, Python, Span,
}
import ./submodule

pub type Source {
  pub readonly lines: List<Text>,
  pub readonly form: Form,  // of the helpers that it's outlined for
  pub readonly outline: Outline,
  pub readonly module_names: List<Text>,  // those that an import may set beside a helper
}
  claim are_lines(@lines)

// Each has its line ending, which only the last may lack.
pub spec fn are_lines(lines: [Text]) -> Bool {
  every line in lines { is_line(line) }
    and every at in 0..lines.size - 1 { lines[at].ends_with("\n") }
}

pub spec fn is_line(text: [u8]) -> Bool { text.size > 0 and not text[..text.size - 1].has('\n') }

pub spec fn text_of(lines: [Text]) -> [u8] { lines.flat_map(line => line.bytes) }

// `packages` are those that the file is the `__init__.py` of.
pub fn Source.parse(text: Str, form: Form = :function, packages: [Text] = []) -> Source {
  claim if succeeds { text_of(result.lines) == text and result.form == form }

  // Python ends a line there and `patch` doesn't, so they'd disagree about line numbers.
  if text.count("\r") != text.count("\r\n") {
    fail InvalidSource { line: none, message: "a carriage return isn't followed by a line feed" }
  }

  outline = Python.outline(text, form)
  module_names: List<Text> = if form == :function {
    submodule.names(outline.imports, packages)
  } else {
    []
  }

  Source { lines: split_lines(text), form, outline, module_names }
}

// std doesn't claim that the parts from `split_inclusive` add up to the text.
fn split_lines(text: Str) -> List<Text> {
  claim are_lines(result) and text_of(result) == text

  var lines = List<Text>(), rest = text
  while rest.find('\n') is some(end) {
    // No text is lost.
    invariant text_of(lines) + rest == text
    invariant every line in lines { is_line(line) and line.ends_with("\n") }

    lines.push(rest[..end + 1])
    rest = rest[end + 1..]
  }

  if not rest.is_empty() { lines.push(rest) }
  lines
}

pub fn Source.line(self, number: LineNumber) -> Str { @lines[number - 1] }

pub fn Source.kind(self, number: LineNumber) -> LineKind { @outline.line_kinds[number - 1] }

pub fn Source.between(self, start: Position, end: Position) -> Text {
  text = @lines[start.line - 1..end.line].join("")
  text[start.column..text.size - @line(end.line).size + end.column]
}

// True if a new name in or beside this function could hide another, or be hidden by it.
pub fn Source.is_taken(self, function: Function, name: Str) -> Bool {
  @outline.global_names.has(name) or function.nearby_names.has(name)
}

// The same for a helper's name. A method's could clash with an attribute too, and is mangled.
pub fn Source.is_in_use(self, function: Function, name: Str) -> Bool {
  // A helper that's given a free name doesn't become an attribute that the file uses.
  claim result or not (@is_taken(function, name) or @outline.member_names.has(name))
  claim if function.method is some(method)
      and @outline.member_names.has(mangle(method.owner.name, name)) {
    result
  }

  // Nor does it replace a submodule, or get replaced by one.
  claim if @module_names.has(name) { result }

  if @is_taken(function, name) or @is_in_use_everywhere(name) { return true }

  method = function.method else return false
  mangled = mangle(method.owner.name, name)
  @is_taken(function, mangled) or @outline.member_names.has(mangled)
}

// The same for every function that has a statement in the range, even in part.
pub fn Source.is_in_use_around(self, range: Span, name: Str) -> Bool {
  if @is_in_use_everywhere(name) { return true }

  @outline.functions.any(function => {
    function.blocks.any(block => block.any(statement => statement.overlaps(range)))
      and @is_in_use(function, name)
  })
}

fn Source.is_in_use_everywhere(self, name: Str) -> Bool {
  @outline.global_names.has(name) or @outline.member_names.has(name) or @module_names.has(name)
}

pub fn is_private(name: Str) -> Bool { name.starts_with("__") and not name.ends_with("__") }

// Inside class C, Python reads __x as _C__x.
fn mangle(class_name: Str, name: Str) -> Text {
  prefix = class_name[class_name.skip(0, "_")..]
  if is_private(name) and not prefix.is_empty() { "_{prefix}{name}" } else { name }
}
