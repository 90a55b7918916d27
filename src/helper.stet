// Writes the text of a helper and of its call, in the file's own indentation and line endings.
import ./annotation
import ./method { Binding }
import ./naming
import ./patch { Rewrite }
import ./plan { Plan }
import ./protocol { Protocol }
import ./python { DistinctNames, Function, Jump, LineNumber, Position, Span }
import ./refusal { Refusal }
import ./selection { Selection }
import ./source { Source }

const line_width = 88
const white_space = ascii_set(" \t\x0c")

// Only comments come between the helper and the definition that it stands beside, and a `#!` line
// stays first.
pub spec fn is_placed(source: Source, home: LineNumber, helper_line: LineNumber) -> Bool {
  helper_line <= home and every line in helper_line..home {
    source.outline.line_kinds.get(line - 1) == :comment
      and source.lines.get(line - 1) is some(text)
      and not (line == 1 and text.starts_with("#!"))
  }
}

pub fn write(source: Source, selection: Selection, plan: Plan, name: Str) -> Rewrite {
  claim if succeeds { result.range == selection.moved }
  claim if succeeds {
    is_placed(source, source.outline.functions[selection.function].home, result.helper_line)
  }

  // The helper takes the parameters, and the call passes the same ones in the same order. It
  // unpacks what the helper returns, and goes straight on to the lines that repeat a jump.
  claim if succeeds {
    function = source.outline.functions[selection.function]
    style = Style.of(source, function)
    protocol = protocol_for(source, selection, plan, name)
    parameters = parameter_names(plan, function.variables)
    def_indent = indentation(source.line(function.home))
    call_indent = indentation(source.line(selection.code.first))
    (async_word, await_word) = if plan.is_async { ("async ", "await ") } else { ("", "") }
    signature = Signature.new(plan.binding, name, parameters)
    declared = annotation.declare(function, signature.parameters)
    header = style.lines(def_indent, signature.decorators)
      + style.bracketed(def_indent, "{async_word}def {name}", declared, ":")
    head = "{protocol.call_prefix()}{await_word}{signature.callee}"
    call = style.bracketed(call_indent, head, signature.arguments, "")
    header.is_prefix_of(result.helper)
      and ends_with_lines(
        result.call,
        call + style.lines(call_indent, protocol.after_call(style.step)),
      )
  }

  // The helper has the range's lines with their jumps rewritten, and the statement that ends it.
  claim if succeeds {
    protocol = protocol_for(source, selection, plan, name)
    body = rewritten_range(source, selection.moved, plan.jumps, protocol).join("")
    every line in body.split_inclusive('\n') {
      any moved in result.helper { has_code_of(moved, line) }
    }
  }

  claim if succeeds and protocol_for(source, selection, plan, name).last_statement() is some(last) {
    style = Style.of(source, source.outline.functions[selection.function])
    any line in result.helper { line.ends_with(last + style.newline) }
  }

  function = source.outline.functions[selection.function]
  protocol = protocol_for(source, selection, plan, name)
  signature = Signature.new(plan.binding, name, parameter_names(plan, function.variables))
  style = Style.of(source, function)
  call_indent = indentation(source.line(selection.code.first))
  def_indent = indentation(source.line(function.home))
  body_indent = def_indent + style.step
  (for_helper, for_caller) = declarations(function, selection.code)
  (async_word, await_word) = if plan.is_async { ("async ", "await ") } else { ("", "") }

  var helper = style.lines(def_indent, signature.decorators)
  declared = annotation.declare(function, signature.parameters)
  helper.append(style.bracketed(def_indent, "{async_word}def {name}", declared, ":"))
  helper.append(style.lines(body_indent, for_helper))
  body = rewritten_range(source, selection.moved, plan.jumps, protocol).join("")
  helper.append(
    moved_lines(
      source,
      selection.moved.first,
      body.split_inclusive('\n'),
      call_indent,
      body_indent,
      style,
    )
  )
  if protocol.last_statement() is some(last) { helper.append(style.lines(body_indent, [last])) }
  helper.grow_by(if def_indent.is_empty() { 2 } else { 1 }, style.newline)

  var call = style.lines(call_indent, for_caller)
  head = "{protocol.call_prefix()}{await_word}{signature.callee}"
  call.append(style.bracketed(call_indent, head, signature.arguments, ""))
  call.append(style.lines(call_indent, protocol.after_call(style.step)))
  Rewrite {
    helper_line: above_comments(source, function.home),
    helper,
    range: selection.moved,
    call,
  }
}

spec fn ends_with_lines(lines: [Text], last: [Text]) -> Bool {
  last.size <= lines.size and lines[lines.size - last.size..] == last
}

// `moved` ends as `line` does after its indentation, apart from a line ending that was missing.
spec fn has_code_of(moved: [u8], line: Str) -> Bool {
  code = line.bytes[line.skip(0, white_space)..]
  moved.ends_with(code) or moved.ends_with(code + "\n") or moved.ends_with(code + "\r\n")
}

fn protocol_for(source: Source, selection: Selection, plan: Plan, name: Str) -> Protocol {
  function = source.outline.functions[selection.function]
  is_tail = selection.code.last == function.body.last
    and function.blocks[0].any(statement => statement.first == selection.code.first)
  Protocol.new(
    plan,
    function.variables,
    is_tail,
    each => each == name or naming.clashes_as_variable(source, function, each),
  )
}

fn parameter_names(plan: Plan, variables: DistinctNames) -> List<Text> {
  require plan.passages.size == variables.size
  claim every variable, name in variables {
    result.has(name) == plan.passages[variable].is_parameter
  }

  var names = List<Text>()
  for variable, passage in plan.passages {
    if passage.is_parameter { names.push(variables[variable]) }
  }

  names
}

// How a helper is declared and called.
data Signature {
  decorators: List<Text>,
  parameters: List<Text>,
  callee: Text,
  arguments: List<Text>,
}

// `inputs` are the variables that the helper needs.
fn Signature.new(binding: Binding?, name: Str, inputs: [Text]) -> Signature {
  claim result.callee == if binding is some(bound) { bound.receiver + "." + name } else { name }
  claim match binding?.kind {
    none | some(:ordinary) => result.decorators.size == 0
    some(:class_method) => result.decorators == ["@classmethod"]
    some(:static_method) => result.decorators == ["@staticmethod"]
  }

  // **Each parameter gets the variable of the same name,** counting the one that Python passes.
  claim if binding is some(bound) and bound.kind != :static_method {
    result.parameters == [bound.receiver] + result.arguments
      and not result.arguments.has(bound.receiver)
      and every input in inputs { result.parameters.has(input) }
      and every argument in result.arguments { inputs.has(argument) }
  } else {
    result.parameters == inputs and result.arguments == inputs
  }

  some(Binding { kind, receiver }) = binding
    else return Signature { decorators: [], parameters: inputs, callee: name, arguments: inputs }

  decorators: List<Text> = if kind.decorator is some(word) { ["@{word}"] } else { [] }
  callee = "{receiver}.{name}"
  if kind == :static_method {
    return Signature { decorators, parameters: inputs, callee, arguments: inputs }
  }

  // Python passes the receiver itself.
  arguments = inputs.filter(each => each != receiver)
  Signature { decorators, parameters: [receiver] + arguments, callee, arguments }
}

data Style { step: Text, newline: Text } where newline == "\n" or newline == "\r\n"

fn Style.of(source: Source, function: Function) -> Style {
  header = source.line(function.first_line)
  step = indentation(source.line(function.body.first)).trim_prefix(indentation(header))
  Style { step, newline: if header.ends_with("\r\n") { "\r\n" } else { "\n" } }
}

fn Style.lines(self, indent: Str, texts: [Text]) -> List<Text> {
  claim result.size == texts.size
    and every at, text in texts { result[at] == indent + text + @newline }

  texts.map(text => "{indent}{text}{@newline}")
}

// Writes `head(a, b)tail`, on several lines if it's too long for one.
fn Style.bracketed(self, indent: Str, head: Str, names: [Text], tail: Str) -> List<Text> {
  claim result == @lines(indent, ["{head}({names.join(", ")}){tail}"])
    or (result.size == names.size + 2
      and result[0] == indent + head + "(" + @newline
      and result[names.size + 1] == indent + ")" + tail + @newline
      and every at, name in names { result[at + 1] == indent + @step + name + "," + @newline })

  whole = "{head}({names.join(", ")}){tail}"
  if names.is_empty() or indent.size + whole.size <= line_width { return @lines(indent, [whole]) }

  @lines(indent, ["{head}("] + names.map(name => "{@step}{name},") + ["){tail}"])
}

// Python starts counting a line's indentation again after a form feed.
fn indentation(line: Str) -> Str {
  leading = line[..line.skip(0, white_space)]
  leading.cut_last('\x0c').1 else leading
}

fn moved_lines(
  source: Source,
  first: LineNumber,
  lines: [Str],
  from: Str,
  to: Str,
  style: Style,
) -> List<Text> {
  claim if succeeds {
    result.size == lines.size and every at, line in lines { has_code_of(result[at], line) }
  }

  var moved = List<Text>()
  for at, line in lines {
    invariant moved.size == at and every done in 0..at { has_code_of(moved[done], lines[done]) }

    text = reindent(source, first + at, line, from, to)
    moved.push(if text.ends_with("\n") { text } else { text + style.newline })
  }

  moved
}

fn reindent(source: Source, number: LineNumber, line: Str, from: Str, to: Str) -> Text {
  kind = source.kind(number)
  if kind is :string | :blank { return line }
  if indentation(line).strip_prefix(from) is some(deeper) {
    return "{to}{deeper}{line[line.skip(0, white_space)..]}"
  }

  // The indentation of a comment or a continuation line means nothing, so it can stay as it is.
  if kind == :statement { fail Refusal.mixed_indentation(number) }
  line
}

// The range's text in pieces, with each jump out of it turned into a `return` of as many lines.
fn rewritten_range(source: Source, range: Span, jumps: [Jump], protocol: Protocol) -> List<Text> {
  claim result.size == 2 * jumps.size + 1
  claim every at, jump in jumps {
    statement = source.between(jump.start, jump.end)
    result[2 * at + 1] == protocol.rewrite_jump(jump.exit, jump.value, statement)
  }

  returns = jumps.map(
    jump => protocol.rewrite_jump(jump.exit, jump.value, source.between(jump.start, jump.end))
  )
  var pieces = List<Text>(), done = Position { line: range.first, column: 0 }
  for at, jump in jumps {
    invariant pieces.size == 2 * at and every i in 0..at { pieces[2 * i + 1] == returns[i] }

    pieces.push(source.between(done, jump.start))
    pieces.push(returns[at])
    done = jump.end
  }

  end = Position { line: range.last, column: source.line(range.last).size }
  pieces + [source.between(done, end)]
}

// A `global` or `nonlocal` statement covers a whole function. So each side needs a copy of those
// that end up on the other side, if it uses the name. Returns the helper's, and then the caller's.
fn declarations(function: Function, range: Span) -> (List<Text>, List<Text>) {
  var for_helper = List<Text>(), for_caller = List<Text>()
  for each in function.declarations {
    statement = "{each.keyword} {each.name}"
    if each.uses.any(line => range.has(line)) and not each.lines.any(line => range.has(line)) {
      for_helper.push(statement)
    }

    if each.uses.any(line => not range.has(line)) and each.lines.all(line => range.has(line)) {
      for_caller.push(statement)
    }
  }

  (for_helper, for_caller)
}

// A definition keeps the comment above it.
fn above_comments(source: Source, definition: LineNumber) -> LineNumber {
  claim is_placed(source, definition, result)

  var top = definition
  while top > 1 and source.kind(top - 1) == :comment {
    comment = source.line(top - 1)
    if is_for_file(top - 1, comment)
        or indentation(comment) != indentation(source.line(definition)) {
      break
    }

    top -= 1
  }

  top
}

// A `#!` or coding line has to stay at the top of the file.
fn is_for_file(number: LineNumber, comment: Str) -> Bool {
  is_coding = comment.contains("coding:") or comment.contains("coding=")
  (number == 1 and comment.starts_with("#!")) or (number <= 2 and is_coding)
}
