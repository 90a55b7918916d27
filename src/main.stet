// extract-function [--method] FILE FIRST-LAST NAME
//
// Prints a patch that moves those lines of a Python function into a helper. It never writes a file.
import cli
import diff
import io
import system
import ./extract
import ./failure { Failure }
import ./graph { Graph }
import ./helper
import ./input { Input }
import ./naming
import ./patch { Patch }
import ./plan
import ./python { Form, LineNumber, Span }
import ./refusal { Refusal }
import ./region { Region }
import ./selection { Selection }
import ./source { Source, text_of }
import ./suggest { Advice }

// Prints a patch that turns some lines of a Python function into a helper function.
data Options {
  method: Bool,  // make the helper a method of the same class
  file: cli.File,
  range: Text,  // the lines to extract, such as 120-134, or a single line
  name: Text,   // the helper's name
}

Options is cli.Cli { file as "FILE", range as "FIRST-LAST", name as "NAME" }

fn parse_range(text: Str) -> Span? {
  (first_text, last_text) = text.cut('-')
  first = try LineNumber.of(try first_text.parse_digits(10))
  last = try LineNumber.of(try (last_text else first_text).parse_digits(10))
  if first <= last { Span { first, last } } else { none }
}

// The range is whole statements of a function, with no yield, and the text around it is kept.
spec fn is_extraction(source: Source, range: Span, new_lines: [Text]) -> Bool {
  any chosen: Selection {
    source.outline.functions.get(chosen.function) is some(function)
      and selection.is_trimmed(source, range, [:blank], chosen.moved)
      and selection.is_trimmed(source, range, [:blank, :comment], chosen.code)
      and selection.is_whole(function, chosen.code)
      and not extract.has_obstacle(function, chosen.code)
      and extract.changes_only(source, function, chosen.moved, new_lines)
  }
}

fn patch_for(source: Source, range: Span, name: Str) -> Patch {
  claim if succeeds {
    patch.before(result) == source.lines and patch.keeps_first_line(result)
  }

  claim if succeeds { is_extraction(source, range, patch.after(result)) }

  // The claims about a plan hold for any graph, so it has to be that of the range's own function.
  claim if succeeds {
    chosen = selection.select(source, range)
    function = source.outline.functions[chosen.function]
    planned = plan.plan(function, Region.new(Graph.of(function), chosen.code), source.form)
    patch.after(result)
      == patch.rewritten(source.lines, helper.write(source, chosen, planned, name))
  }

  // This comes first, or a bad range would get a suggestion that steers clear of its function.
  naming.check_for_range(source, range, name)

  chosen = selection.select(source, range)
  function = source.outline.functions[chosen.function]
  extract.extract(source, Graph.of(function), chosen, name)
}

fn advise(source: Source, range: Span, name: Str, refusal: Refusal) -> Advice {
  // Asking about --method takes a second outline of the file, so it's only done if it might help.
  might_fit = source.form == :function and refusal.depends_on_place()
  Advice {
    nearest: suggest.nearest(source, range, name),
    fits_as_method: might_fit and fits_as_method(source, range, name),
  }
}

fn fits_as_method(source: Source, range: Span, name: Str) -> Bool {
  claim if result {
    any patch_for(tried, tried_range, tried_name) returned _ {
      tried.form == :method and tried_range == range and tried_name == name
    }
  }

  for_methods = Source.parse(source.lines.join(""), :method) catch _ { return false }
  _ = patch_for(for_methods, range, name) catch _ { return false }
  true
}

fn run(options: Options) {
  // **What's printed fits the file that was read, and changes only the range that was asked for.**
  claim before io.write_stdout(output) {
    any io.read_text(_, _) returned text {
      any patch_for(source, range, name) returned changes {
        mark = if text.starts_with(patch.byte_order_mark) { patch.byte_order_mark } else { "" }
        parse_range(options.range) == range
          and name == options.name
          and (source.form == :method) == options.method
          and text == mark + text_of(source.lines)
          and is_extraction(source, range, patch.after(changes))
          and any input.find_location(_, _) returned found {
            output.strip_prefix(patch.header(found.name)) is some(hunks)
              and diff.apply_exactly(text, hunks) == some(mark + text_of(patch.after(changes)))
          }
      }
    }
  }

  claim io.write_stdout.calls.size <= 1
  claim succeeds == io.write_stdout returned _

  range = parse_range(options.range) else fail Failure.bad_range(options.range)

  form: Form = if options.method { :method } else { :function }
  naming.check_spelling(options.name, form)

  file = Input.read(options.file, form)
  file.check_has_lines(range)

  changes = patch_for(file.source, range, options.name) catch Refusal(refusal) {
    advice = advise(file.source, range, options.name, refusal)
    fail Failure.refused(range, options.name, refusal, advice)
  }

  io.write_stdout(file.patch_text(changes)) catch e { fail Failure.lost_output(e) }
  if file.location.is_outside {
    tell("{file.typed_path} is outside the working folder, so the patch applies in /")
  }
}

fn tell(message: Str) {
  Log.line("extract-function: {system.unquoted_line(message)}")
}

fn main() -> u8 {
  options = cli.read<Options>("extract-function") catch e { return cli.report(e) }
  run(options) catch failure {
    for message in failure.messages() { tell(message) }
    return failure.exit_code()
  }

  0
}
