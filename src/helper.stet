// Writes the text of a helper and of its call, in the file's own indentation and line endings.
import ./patch { Rewrite }
import ./plan { Plan }
import ./protocol { Protocol }
import ./python { Function, Jump, LineNumber, Span }
import ./refusal { Refusal }
import ./selection { Selection }
import ./source { Source }

const line_width = 88
const white_space = ascii_set(" \t\x0c")

pub fn write(source: Source, selection: Selection, plan: Plan, name: Str) -> Rewrite {
  claim if succeeds { result.range == selection.moved }

  function = source.outline.functions[selection.function]
  is_tail = selection.code.last == function.body.last
    and function.blocks[0].any(statement => statement.first == selection.code.first)
  protocol = Protocol.new(plan, function.variables, is_tail, each => {
    each == name or source.is_taken(function, each)
  })

  var parameters = List<Text>()
  for variable, passage in plan.passages {
    if passage.is_parameter { parameters.push(function.variables[variable]) }
  }

  style = Style.of(source, function)
  call_indent = indentation(source.line(selection.code.first))
  def_indent = indentation(source.line(function.home))
  body_indent = def_indent + style.step
  (for_helper, for_caller) = declarations(function, selection.code)
  (async_word, await_word) = if plan.is_async { ("async ", "await ") } else { ("", "") }

  var helper = style.bracketed(def_indent, "{async_word}def {name}", parameters, ":")
  helper.append(style.lines(body_indent, for_helper))
  for at, line in rewritten_range(source, selection.moved, plan.jumps, protocol) {
    moved = reindent(source, selection.moved.first + at, line, call_indent, body_indent)
    helper.push(if moved.ends_with("\n") { moved } else { moved + style.newline })
  }

  if protocol.last_statement() is some(last) { helper.append(style.lines(body_indent, [last])) }
  helper.grow_by(if def_indent.is_empty() { 2 } else { 1 }, style.newline)

  var call = style.lines(call_indent, for_caller)
  head = "{protocol.call_prefix()}{await_word}{name}"
  call.append(style.bracketed(call_indent, head, parameters, ""))
  call.append(style.lines(call_indent, protocol.after_call(style.step)))
  Rewrite {
    helper_line: above_comments(source, function.home),
    helper,
    range: selection.moved,
    call,
  }
}

data Style { step: Text, newline: Text }

fn Style.of(source: Source, function: Function) -> Style {
  header = source.line(function.first_line)
  step = indentation(source.line(function.body.first)).trim_prefix(indentation(header))
  Style { step, newline: if header.ends_with("\r\n") { "\r\n" } else { "\n" } }
}

fn Style.lines(self, indent: Str, texts: [Text]) -> List<Text> {
  texts.map(text => "{indent}{text}{@newline}")
}

// Writes `head(a, b)tail`, on several lines if it's too long for one.
fn Style.bracketed(self, indent: Str, head: Str, names: [Text], tail: Str) -> List<Text> {
  whole = "{head}({names.join(", ")}){tail}"
  if names.is_empty() or indent.size + whole.size <= line_width { return @lines(indent, [whole]) }

  @lines(indent, ["{head}("] + names.map(name => "{@step}{name},") + ["){tail}"])
}

// Python starts counting a line's indentation again after a form feed.
fn indentation(line: Str) -> Str {
  leading = line[..line.skip(0, white_space)]
  leading.cut_last('\x0c').1 else leading
}

fn reindent(source: Source, number: LineNumber, line: Str, from: Str, to: Str) -> Text {
  kind = source.kind(number)
  if kind is :string | :blank { return line }
  if indentation(line).strip_prefix(from) is some(deeper) {
    return "{to}{deeper}{line[line.skip(0, white_space)..]}"
  }

  // The indentation of a comment or a continuation line means nothing, so it can stay as it is.
  if kind == :statement { fail Refusal.mixed_indentation(number) }
  line
}

// The range's lines, with each jump out of it turned into a `return`.
fn rewritten_range(source: Source, range: Span, jumps: [Jump], protocol: Protocol) -> List<Text> {
  var lines = copy source.lines[range.first - 1..range.last]

  // Going backward keeps the columns of the earlier jumps on a line right.
  for jump in reverse jumps {
    (first, last) = (jump.start.line - range.first, jump.end.line - range.first)
    text = lines[first..last + 1].join("")
    end = text.size - lines[last].size + jump.end.column
    statement = protocol.rewrite_jump(jump.exit, jump.value, text[jump.start.column..end])
    rewritten = "{text[..jump.start.column]}{statement}{text[end..]}"
    for at, line in rewritten.split_inclusive('\n') { lines[first + at] = line }
  }

  lines
}

// A `global` or `nonlocal` statement covers a whole function. So each side needs a copy of those
// that end up on the other side, if it uses the name. Returns the helper's, and then the caller's.
fn declarations(function: Function, range: Span) -> (List<Text>, List<Text>) {
  var for_helper = List<Text>(), for_caller = List<Text>()
  for each in function.declarations {
    statement = "{each.keyword} {each.name}"
    if each.uses.any(line => range.has(line)) and not each.lines.any(line => range.has(line)) {
      for_helper.push(statement)
    }

    if each.uses.any(line => not range.has(line)) and each.lines.all(line => range.has(line)) {
      for_caller.push(statement)
    }
  }

  (for_helper, for_caller)
}

// A definition keeps the comment above it.
fn above_comments(source: Source, definition: LineNumber) -> LineNumber {
  var top = definition
  while top > 1 and source.kind(top - 1) == :comment {
    comment = source.line(top - 1)
    if is_for_file(top - 1, comment)
        or indentation(comment) != indentation(source.line(definition)) {
      break
    }

    top -= 1
  }

  top
}

// A `#!` or coding line has to stay at the top of the file.
fn is_for_file(number: LineNumber, comment: Str) -> Bool {
  is_coding = comment.contains("coding:") or comment.contains("coding=")
  (number == 1 and comment.starts_with("#!")) or (number <= 2 and is_coding)
}
