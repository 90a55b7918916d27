import ./python { Form }
import ./samples

fn patched(sample: Str, form: Form = :function) -> Text {
  (source, range) = samples.parse(sample, form)
  patch_for(source, range, "part").patched_text()
}

// Gives the patched text, or the reason why there's none.
fn answer(text: Str, range: Span) -> Text {
  patch_for(Source.parse(text), range, "part").patched_text() catch Refusal(refusal) {
    refusal.reason()
  }
}

test "the helper goes above the function, its decorators and its comment" {
  sample = """
     #!/usr/bin/env python3
     # Adds them up.
     @cached
     def total(items, rate):
       sum = 0
       for item in items:
    >    # Tax is extra.
    >    price = item.price * rate

    >    sum += price  # so far
       return sum
    """

  expect patched(sample) == """
    #!/usr/bin/env python3
    def part(rate, sum, item):
      # Tax is extra.
      price = item.price * rate

      sum += price  # so far
      return sum


    # Adds them up.
    @cached
    def total(items, rate):
      sum = 0
      for item in items:
        sum = part(rate, sum, item)
      return sum
    """
}

test "a coding line stays at the top, but a comment that only has the word stays with its function" {
  (function, helper) = (" def f(a):\n> a()\n", "def part(a):\n a()\n\n\n")
  expect patched(" # A title.\n # coding=utf-8\n{function}")
    == "# A title.\n# coding=utf-8\n{helper}def f(a):\n part(a)\n"
  expect patched(" # Does the decoding.\n{function}")
    == "{helper}# Does the decoding.\ndef f(a):\n part(a)\n"
}

// The `continue` can never run, so it hands nothing back.
test "jumps become returns, and strings keep their spaces" {
  sample = """
     class C:
         async def m(self, n):
             while n:
    >            n = await self.get('''
    >            é''', "é"); print(n)
    >            if n == "é": break; continue
    >            if n: return n, \\
    >                1  # both
             return n
    """

  expect patched(sample) == """
    async def part(self):
        n = await self.get('''
                é''', "é"); print(n)
        if n == "é": return "break", None, n; return "continue", None, None
        if n: return "return", (n, \\
            1), None  # both
        return None, None, n


    class C:
        async def m(self, n):
            while n:
                outcome, value, n = await part(self)
                if outcome == "return":
                    return value
                if outcome == "break":
                    break
                if outcome == "continue":
                    continue
            return n
    """
}

test "a nested function's helper is its neighbor, and both sides keep their declarations" {
  sample = """
     def outer(a, b):
         def inner():
             nonlocal a
    >        global g
    >        a = g = b
             g += 1
    """

  expect patched(sample) == """
    def outer(a, b):
        def part():
            nonlocal a
            global g
            a = g = b

        def inner():
            nonlocal a
            global g
            part()
            g += 1
    """
}

test "tabs and CR LF are kept, and the last line needn't have an ending" {
  expect patched(" def f(a):\r\n \tif a:\r\n>\t\tprint(a)")
    == "def part(a):\r\n\tprint(a)\r\n\r\n\r\ndef f(a):\r\n\tif a:\r\n\t\tpart(a)\r\n"
}

test "a form feed isn't part of the indentation" {
  expect patched(" \x0cdef f(a):\n>\x0c  a()\n")
    == "def part(a):\n  a()\n\n\n\x0cdef f(a):\n  part(a)\n"
}

test "the end of a loop isn't the end of the function, even on its last line" {
  expect patched(" def f(p):\n  for i in p:\n>  if i: return i\n")
    .ends_with("  outcome, value = part(i)\n  if outcome == \"return\":\n   return value\n")
  expect patched(" def f(p):\n> for i in p:\n>  if i: return i\n").ends_with(" return part(p)\n")
}

test "a long list of parameters is wrapped" {
  (a, b) = ("a".repeat(40), "b".repeat(40))
  expect patched(" def f({a}, {b}):\n>  {a}[{b}]\n")
    == "def part(\n  {a},\n  {b},\n):\n  {a}[{b}]\n\n\n"
      + "def f({a}, {b}):\n  part(\n    {a},\n    {b},\n  )\n"
}

test "`outcome` and `value` don't hide the user's names" {
  expect patched(" def f(value):\n> if value: return outcome\n  g()\n")
    .contains("outcome_2, value_2 = ")
}

test "indentation that can't be moved is refused" {
  expect patched(" def f(a):\n>        \t\tif a:\n>\t\t         pass\n") fails :mixed_indentation(3)
}

test "a temporary folder is handed back, though only its path is read" {
  sample = """
     def report(rows):
    >    folder = tempfile.TemporaryDirectory()
    >    path = os.path.join(folder.name, "out.txt")
         with open(path, "w") as f:
             f.write(rows)
    """

  expect patched(sample).contains("    return folder, path\n")
  expect patched(sample).contains("    folder, path = part()\n")
}

test "a method stays in its branch, and takes the first parameter even if it doesn't use it" {
  sample = """
     class C:
       if fast:
         # Runs it.
         def run(this, /, a):
    >      print(a)
    """

  expect patched(sample, :method) == """
    class C:
      if fast:
        def part(this, a):
          print(a)

        # Runs it.
        def run(this, /, a):
          this.part(a)

    """
}

test "a method may use its class, and private names keep their spelling" {
  sample = """
     class C(B):
       def run(__me, __a):
         global __g
    >    __b = __g = super().run(__a, __class__, __me.__c)
         return __b
    """

  expect patched(sample, :method) == """
    class C(B):
      def part(__me, __a):
        global __g
        __b = __g = super().run(__a, __class__, __me.__c)
        return __b

      def run(__me, __a):
        global __g
        __b = __me.part(__a)
        return __b
    """
}

test "a method's long lists are wrapped, and only its header has the first parameter" {
  (a, b) = ("a".repeat(40), "b".repeat(40))
  expect patched(" class C:\n  def f(self, {a}, {b}):\n>  self[{a}, {b}]\n", :method)
    == "class C:\n def part(\n  self,\n  {a},\n  {b},\n ):\n  self[{a}, {b}]\n\n"
      + " def f(self, {a}, {b}):\n  self.part(\n   {a},\n   {b},\n  )\n"
}

test "a method that's in a function isn't among that function's `locals()`" {
  sample = samples.function("class C:| def m(self):|>  print(p)|return locals()")
  expect patched(sample) fails :obstacle(_)
  expect patched(sample, :method).contains("self.part()")
}

test "a method that passes `super` on is refused, even if its helper is to be a method" {
  expect patched(" class C:\n  def m(self):\n   s = super\n>  s()\n", :method) fails :obstacle(_)
}

test "an attribute doesn't take the name of `outcome` or `value`" {
  sample = " class C:\n  def m(self):\n>  if self.outcome: return self.value\n   g()\n"
  expect patched(sample, :method).contains("outcome, value = self.part()")
}

test "every range gets the same answer whether a loop is idle or sleeps" {
  turn = each("WAIT", "x = 2|WAIT", "WAIT|continue", "try: y = 1|except: pass|WAIT")
  ending = each("except KeyboardInterrupt:", "except* KeyboardInterrupt:", "finally:")
  body = "x = 0|if p: x = 1|try:| while True:|  {turn.replace("|", "|  ")}|{ending}| g(x)|g(x)"
  text = "def f(p):\n {body.replace("|", "\n ")}\n"
  (idle, asleep) = (text.replace("WAIT", "pass  # idle"), text.replace("WAIT", "time.sleep(1)"))
  for first in 2..=text.count("\n") {
    for last in first..=text.count("\n") {
      range = Span { first, last }
      found = answer(idle, range)
      if turn == "x = 2|WAIT" and (first, last) == (6, 7) {
        // Only a sleep can raise between the change and the end of this range.
        expect found.contains("   x = part()\n")
      } else {
        expect found == answer(asleep, range).replace("time.sleep(1)", "pass  # idle")
      }
    }
  }
}

// Each is the last statement of a file, without its line ending.
const last_statements: List<Text> = [
  "a",
  "a # note",
  "a\n # note",
  "a;",
  "a \\\n # note",
  "(a\n # note\n)",
  "'''\n#'''",
  "f'''\{a}\n  # '''  # note",
  "'\\\n#'",
  "a\n\x0c",
]

test "a final newline changes nothing but the end of the file" {
  header = each("def g(a):\n ", "class C:\n def m(a):\n  ", "def g(a): ", "")
  (statement, ending) = (last_statements[each(0..last_statements.size)], each("\n", "\r\n"))
  text = "def f(a):\n a()\n{header}{statement}".replace("\n", ending)
  lines = text.lines().size
  for first in 2..=lines {
    range = Span { first, last: if first == 2 { 2 } else { lines } }
    expect answer(text, range).trim_end() == answer(text + ending, range).trim_end()
  }
}
