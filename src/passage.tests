import ./graph { Graph }
import ./samples

// Describes how the variable x crosses the range.
fn x_in(body: Str) -> Text {
  (source, span) = samples.parse(samples.function(body))
  function = source.outline.functions[0]
  graph = Graph.of(function)
  found = passage(Region.new(graph, span), function.variables.find("x") else panic("no x"))
  words = found.handed_back_on.map(exit => exit.name).join(" ")
  if found.is_parameter { "in {words}".trim() } else { words }
}

test "a value flows in if the range may read it first" {
  expect x_in("x = 1|>print(x)|print(x)") == "in"
  expect x_in("x = 1|>x = 2|>print(x)") == ""
  expect x_in("x = 1|>if p: x = 2|>print(x)") == "in"
}

test "a changed value is handed back if it's needed" {
  expect x_in(">x = 1|print(x)") == "next"
  expect x_in(">x = 1|x = 2|print(x)") == ""
  expect x_in("x = 0|for i in p:|> x += i") == "in next"
}

test "a value that may go unchanged has to flow in to be handed back" {
  expect x_in("x = 1|>if p: x = 2|print(x)") == "in next"
}

test "each exit has its own needs" {
  expect x_in("while True:|> if p:|>  x = 1|>  break|print(x)") == "breaks"
  expect x_in("x = 0|try:|> x = 1|> if not 0: return|finally: print(x)") == "returns"
  expect x_in(">while True:|> x = 1|> break|print(x)") == "next"
}

test "a variable that might be unset isn't passed" {
  expect x_in("if p: x = 1|>if p: print(x)") fails :unset_on_entry
  expect x_in(">print(x)|x = 1") fails :unset_on_entry
  expect x_in("for i in p:|> if i: print(x)|> x = i") fails :unset_on_entry
  expect x_in(">for x in p: pass|>print(x)") == ""
}

test "a variable that might be unset isn't handed back" {
  expect x_in(">if p: x = 1|if p: print(x)") fails :unset_on_exit
  expect x_in("x = 1|>del x|print(x)") fails :unset_on_exit
}

test "a change can't be handed back through an exception" {
  expect x_in("x = 0|try:|> x = 1|> g()|except E: print(x)") fails :lost_in_exception
  expect x_in("x = 0|with p:|> x = 1|> g()|print(x)") fails :lost_in_exception
  expect x_in("x = 0|try:|> g()|> x = g()|except E: pass|print(x)") == "next"
}

test "a `finally` can't change what a jump has handed back" {
  expect x_in("x = 0|while p:|> try: break|> finally: x = 1|print(x)") fails :changed_in_finally
  expect x_in(">try:|> if p: return|>finally: x = 1|print(x)") == "next"
}

test "a name can't turn into a global" { expect x_in("print(x)|>x = 1") fails :no_longer_local }
