// extract-function FILE FIRST-LAST NAME
//
// Prints a patch that moves those lines of a Python function into a helper. It never writes a file.
import cli
import io
import system
import ./extract
import ./graph { Graph }
import ./patch { Patch }
import ./python { InvalidSource, LineNumber, Python, Span }
import ./refusal { Refusal }
import ./selection
import ./source { Source }
import ./suggest

// Prints a patch that turns some lines of a Python function into a helper function.
data Options {
  file: cli.File,
  range: Text,  // the lines to extract, such as 120-134, or a single line
  name: Text,   // the helper's name
}

Options is cli.Cli { file as "FILE", range as "FIRST-LAST", name as "NAME" }

type Failure = refused(reason: Text, advice: Text) | bad_input(Text) | lost_output(Text)

fn parse_range(text: Str) -> Span? {
  (first_text, last_text) = text.cut('-')
  first = try LineNumber.of(try first_text.parse_digits(10))
  last = try LineNumber.of(try (last_text else first_text).parse_digits(10))
  if first <= last { Span { first, last } } else { none }
}

fn patch_for(source: Source, range: Span, name: Str) -> Patch {
  chosen = selection.select(source, range)
  function = source.outline.functions[chosen.function]
  if source.is_taken(function, name) {
    fail Failure.bad_input("the name `{name}` is already in use")
  }

  extract.extract(source, Graph.of(function), chosen, name)
}

fn run(options: Options) {
  range = parse_range(options.range)
    else fail Failure.bad_input("`{options.range}` isn't a range of lines, such as 120-134")

  // Python treats a name that starts with two underscores specially, in a class and in a module.
  if not Python.is_identifier(options.name) or options.name.starts_with("__") {
    fail Failure.bad_input("`{options.name}` can't be a helper's name")
  }

  text = io.read_text(options.file.path()) catch e { fail Failure.bad_input("{e}") }
  source = Source.parse(text.trim_prefix(patch.byte_order_mark)) catch InvalidSource(e) {
    place = if e.line is some(line) { ":{line}" } else { "" }
    fail Failure.bad_input("{options.file.text()}{place}: {e.message}")
  }

  if range.last > source.lines.size {
    fail Failure.bad_input(
      "{options.file.text()} has only {source.lines.size.with_noun("line", "lines")}"
    )
  }

  var changes = patch_for(source, range, options.name) catch Refusal(refusal) {
    advice: Text = match suggest.nearest(source, range, options.name) {
      some(nearest) => "the nearest range that can be extracted is {nearest.first}-{nearest.last}"
      none => "no range in this file can be extracted"
    }

    fail Failure.refused("can't extract {range.words()}: {refusal.reason()}", advice)
  }

  if text.starts_with(patch.byte_order_mark) { changes.keep_byte_order_mark() }
  io.write_stdout(patch.header(options.file.text()) + changes.hunks()) catch e {
    fail Failure.lost_output("the patch is incomplete: {e}")
  }
}

fn report(exit_code: u8, message: Str) -> u8 {
  io.report(exit_code, "extract-function: {system.unquoted_line(message)}")
}

fn main() -> u8 {
  options = cli.read<Options>("extract-function") catch e { return cli.report(e) }
  run(options) catch failure {
    return match failure {
      :refused(reason, advice) => {
        _ = report(1, reason)
        report(1, advice)
      }
      :bad_input(message) => report(2, message)
      :lost_output(message) => report(3, message)
    }
  }

  0
}
