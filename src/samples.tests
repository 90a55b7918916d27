// Short Python samples for tests. A sample's range is its lines that begin with `>`.
import ./python { Form, Function, Span }
import ./selection
import ./source { Source }

// The first column of each line is a margin, which isn't part of the file.
pub fn parse(sample: Str, form: Form = :function) -> (Source, Span) {
  lines = sample.split_inclusive('\n')
  first = lines.find_where(line => line.starts_with(">")) else panic("the sample has no range")
  last = lines.find_last_where(line => line.starts_with(">")) else first
  text = lines.map(line => if line == "\n" { line } else { line[1..] }).join("")
  (Source.parse(text, form), Span { first: first + 1, last: last + 1 })
}

// Gives the function that has the sample's range, and that range.
pub fn select(sample: Str, form: Form = :function) -> (Function, Span) {
  (source, span) = parse(sample, form)
  (source.outline.functions[selection.select(source, span).function], span)
}

// Makes a sample from a file whose lines are separated by `|`, apart from Python's own, which has a
// space on each side.
pub fn file(text: Str) -> Text {
  lines = text.replace("|", "\n").replace(" \n ", " | ")
  lines.lines().map(line => if line.starts_with(">") { "{line}\n" } else { " {line}\n" }).join("")
}

// Makes a sample from the body of `def f(p)`, whose lines are separated by `|`.
pub fn function(body: Str) -> Text {
  lines = body.split('|').map(line => {
    if line.strip_prefix(">") is some(rest) { ">    {rest}\n" } else { "     {line}\n" }
  })

  " def f(p):\n" + lines.join("")
}
