import ./samples
import ./selection

fn suggestion(sample: Str) -> Text {
  (source, range) = samples.parse(sample)
  nearest(source, range, "part")?.words() else "none"
}

test "a range that splits a statement grows or shrinks, whichever is nearer" {
  expect suggestion(samples.function(">if p:|> a()| b()")) == "lines 2-4"
  expect suggestion(samples.function(">a()|>if p:| b()| c()")) == "line 2"
}

test "a range is cut short of a yield, or grown to take in what sets its variable" {
  expect suggestion(samples.function(">a()|>yield|>b()|>c()")) == "lines 4-5"
  expect suggestion(samples.function("if p: x = 1|>if p:|> print(x)|> g()")) == "lines 2-5"
}

test "the nearest range may be in another function, or there may be none" {
  expect suggestion(">import os\n def f():\n  yield\n def g():\n  pass\n") == "line 5"
  expect suggestion(">import os\n def f():\n  yield\n") == "none"
}

test "the nearest range isn't in a function that uses the helper's name" {
  expect suggestion(" def f():\n> yield\n def g(part):\n  pass\n def h():\n  pass\n") == "line 6"
}

table Piece | text: Str {
  set       | "x = g()"
  use       | "g(x, y)"
  maybe_set | "if p:| y = 1"
  yielding  | "yield"
  comment   | "# note"
  two_lines | "g(1,|2)"
  looping   | "for y in p:| if x: break| g(y)"
  trying    | "try:| x = 1| g()|except E:| return x"
  nested    | "def h():| g(x)| yield"
}

// Tries every range of lines, as a user would.
fn nearest_by_trial(source: Source, range: Span) -> Span? {
  var accepted = List<Span>()
  for first in 1..=source.lines.size {
    for last in first..=source.lines.size {
      span = Span { first, last }
      chosen = selection.select(source, span) catch _ { continue }
      graph = Graph.of(source.outline.functions[chosen.function])
      _ = extract.extract(source, graph, chosen, "part") catch _ { continue }
      if chosen.code == span { accepted.push(span) }
    }
  }

  accepted.min_by(span => {
    distance = (span.first - range.first).abs() + (span.last - range.last).abs()
    (distance, span.first - span.last, span.first)
  })
}

test "no range that can be extracted is nearer than the suggestion" (
  pieces: [Piece; 4],
  a: u8,
  b: u8,
) {
  set_time_limit(120s)
  (source, _) =
    samples.parse(samples.function(pieces.map(piece => piece.text).join("|") + "|>yield"))
  check_nearest(source, a, b)
}

test "no range that can be extracted as a method is nearer than the suggestion" (
  pieces: [Piece; 3],
  a: u8,
  b: u8,
) {
  set_time_limit(120s)
  headers = ["def m(self):|  super().m()", "def n(x):|  pass", "def o(self):|  pass"]
  var body = "class C:"
  for at, piece in pieces {
    body.add("| {headers[at]}|  {piece.text.replace("|", "|  ")}")
  }

  (source, _) = samples.parse(samples.function(body + "|>g()"), :method)
  check_nearest(source, a, b)
}

fn check_nearest(source: Source, a: u8, b: u8) {
  (one, other) = (Int(a) % source.lines.size + 1, Int(b) % source.lines.size + 1)
  range = Span { first: min(one, other), last: max(one, other) }
  expect nearest(source, range, "part") == nearest_by_trial(source, range)
}
