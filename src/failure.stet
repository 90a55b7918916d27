// Each way that the command can fail, with its exit code and its messages.
import io
import ./python { InvalidSource, Span }
import ./refusal { Refusal }
import ./suggest { Advice }

// A `file` is a path as it was typed.
pub type Failure =
  | refused(range: Span, name: Text, Refusal, Advice)
  | bad_range(Text)
  | invalid_name(Text)
  | reserved_name(Text)
  | name_in_use(Text)
  | unreadable(io.Error)
  | invalid_source(file: Text, InvalidSource)
  | too_short(file: Text, lines: Size)
  | lost_output(io.Error)

pub fn Failure.exit_code(self) -> u8 {
  match self {
    :refused(_, _, _, _) => 1
    :bad_range(_) | :invalid_name(_) | :reserved_name(_) | :name_in_use(_) => 2
    :unreadable(_) | :invalid_source(_, _) | :too_short(_, _) => 2
    :lost_output(_) => 3
  }
}

// Each goes on a line of its own.
pub fn Failure.messages(self) -> List<Text> {
  match self {
    :refused(range, name, refusal, advice) =>
      ["can't extract {range.words()}: {refusal.reason()}"] + advice_messages(advice, name)
    :bad_range(text) => ["`{text}` isn't a range of lines, such as 120-134"]
    :invalid_name(name) => ["`{name}` can't be a helper's name"]
    :reserved_name(name) => [
      "`{name}` can't be a method's name: enums reserve names with one underscore at each end",
    ]
    :name_in_use(name) => ["the name `{name}` is already in use"]
    :unreadable(error) => ["{error}"]
    :invalid_source(file, invalid) => {
      place = if invalid.line is some(line) { ":{line}" } else { "" }
      ["{file}{place}: {invalid.message}"]
    }
    :too_short(file, lines) => ["{file} has only {lines.with_noun("line", "lines")}"]
    :lost_output(error) => ["the patch is incomplete: {error}"]
  }
}

fn advice_messages(advice: Advice, name: Str) -> List<Text> {
  suggestion: Text = match advice.nearest {
    some(nearest) => "the nearest range that can be extracted is {nearest.first}-{nearest.last}"
    none => "no range in this file can be extracted as `{name}`"
  }

  if advice.fits_as_method {
    [suggestion, "it can be extracted with --method"]
  } else {
    [suggestion]
  }
}
