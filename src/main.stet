// extract-function [--method] FILE FIRST-LAST NAME
//
// Prints a patch that moves those lines of a Python function into a helper. It never writes a file.
import cli
import diff
import io
import system
import ./extract { is_extraction, patch_for }
import ./failure { Failure }
import ./input { Input }
import ./naming
import ./patch
import ./python { Form, LineNumber, Span }
import ./refusal { Refusal }
import ./source { text_of }
import ./suggest

// Prints a patch that turns some lines of a Python function into a helper function.
data Options {
  method: Bool,  // make the helper a method of the same class
  file: cli.File,
  range: Text,  // the lines to extract, such as 120-134, or a single line
  name: Text,   // the helper's name
}

Options is cli.Cli { file as "FILE", range as "FIRST-LAST", name as "NAME" }

fn main() -> u8 {
  options = cli.read<Options>("extract-function") catch e { return cli.report(e) }
  run(options) catch failure {
    for message in failure.messages() { tell(message) }
    return failure.exit_code()
  }

  0
}

fn run(options: Options) {
  // **What's printed fits the file that was read, and changes only the range that was asked for.**
  claim before io.write_stdout(output) {
    any io.read_text(_, _) returned text {
      any patch_for(source, range, name) returned changes {
        mark = if text.starts_with(patch.byte_order_mark) { patch.byte_order_mark } else { "" }
        parse_range(options.range) == range
          and name == options.name
          and (source.form == :method) == options.method
          and text == mark + text_of(source.lines)
          and is_extraction(source, range, patch.after(changes))
          and any input.find_location(_, _) returned found {
            output.strip_prefix(patch.header(found.name)) is some(hunks)
              and diff.apply_exactly(text, hunks) == some(mark + text_of(patch.after(changes)))
          }
      }
    }
  }

  claim io.write_stdout.calls.size <= 1
  claim succeeds == io.write_stdout returned _

  (range, form) = check_arguments(options)
  file = Input.read(options.file, form)
  file.check_has_lines(range)
  changes = patch_for(file.source, range, options.name) catch Refusal(refusal) {
    advice = suggest.advise(file.source, range, options.name, refusal)
    fail Failure.refused(range, options.name, refusal, advice)
  }

  io.write_stdout(file.patch_text(changes)) catch e { fail Failure.lost_output(e) }
  tell_if_outside(file)
}

// These are checked before the file is read, so their errors come before any of its own.
fn check_arguments(options: Options) -> (Span, Form) {
  claim if succeeds {
    parse_range(options.range) == result.0 and (result.1 == :method) == options.method
  }

  range = parse_range(options.range) else fail Failure.bad_range(options.range)
  form: Form = if options.method { :method } else { :function }
  naming.check_spelling(options.name, form)
  (range, form)
}

fn parse_range(text: Str) -> Span? {
  (first_text, last_text) = text.cut('-')
  first = try LineNumber.of(try first_text.parse_digits(10))
  last = try LineNumber.of(try (last_text else first_text).parse_digits(10))
  if first <= last { Span { first, last } } else { none }
}

fn tell_if_outside(file: Input) {
  if file.location.is_outside {
    tell("{file.typed_path} is outside the working folder, so the patch applies in /")
  }
}

fn tell(message: Str) {
  Log.line("extract-function: {system.unquoted_line(message)}")
}
