import ./graph { Graph }
import ./plan
import ./region { Region }
import ./samples
import ./selection

// Gives the helper's kind and receiver, or the objection. The lines are separated by `|`.
fn verdict(file: Str) -> Text {
  lines = file.split('|').map(line => if line.starts_with(">") { "{line}\n" } else { " {line}\n" })
  (source, span) = samples.parse(lines.join(""), :method)
  function = source.outline.functions[selection.select(source, span).function]
  graph = Graph.of(function)
  planned = plan.plan(function, Region.new(graph, span), :method) catch Refusal(refusal) {
    return if refusal is :method(objection) { objection.name } else { refusal.reason() }
  }

  binding = planned.binding else panic("the helper isn't a method")
  "{binding.kind.name} {binding.receiver}"
}

// The same for a method of C with this header.
fn with_header(header: Str) -> Text { verdict("class C:| {header}:|>  pass") }

test "the helper's kind follows the method's" {
  expect with_header(each("def m(self)", "@property| def m(self)", "def __call__(self, /)"))
    == "ordinary self"

  for_class = each(
    "@classmethod| def m(c)",
    "@cache| @builtins.classmethod| @g(1)| def m(c)",
    "def __new__(c)",
    "@staticmethod| def __new__(c)",
    "def __init_subclass__(c)",
    "def __class_getitem__(c, item)",
  )
  expect with_header(for_class) == "class_method c"
  expect with_header(each("@staticmethod| def m()", "@staticmethod| @cache| def m(self)"))
    == "static_method C"
}

test "a special method that's marked as static isn't given its class" {
  header = each("def __class_getitem__(item)", "def __init_subclass__()", "@classmethod| def m(a)")
  expect with_header("@staticmethod| {header}") == "static_method C"
}

test "only a function that a class's own body defines is a method" {
  expect verdict("def f(self):|> pass") == "not_a_method"
  expect verdict("class C:| def m(self):|  def f(self):|>   pass") == "not_a_method"
  expect verdict("class C:| global m| def m(self):|>  pass") == "not_a_method"
  expect verdict("class C:| try:|  def __m(self):|>   pass| finally: pass") == "ordinary self"
  expect verdict("def f():| class C:|  def m(self):|>   pass") == "ordinary self"
}

test "the first parameter has to be named and positional" {
  header = each("def m()", "def m(*self)", "def m(*, self)", "def m(**self)", "def __new__(*a)")
  expect with_header(header) == "no_first_parameter"
}
