// The reasons why a range can't be extracted.
import ./method { Objection }
import ./passage { Hazard }
import ./python { Obstacle }

pub type Refusal =
  | no_statements
  | outside_function
  | splits_statement
  | never_runs
  | hides_stop_iteration
  | loses_exception
  | regroups_exception(line: Size)
  | obstacle(Obstacle)
  | method(Objection)
  | changes_super(line: Size)
  | variable(name: Text, Hazard)
  | mixed_indentation(line: Size)
  | would_not_compile(message: Text)

// Completes the sentence "The range can't be extracted: ...".
pub fn Refusal.reason(self) -> Text {
  match self {
    :no_statements => "it has no statements"
    :outside_function => "it isn't inside the body of one function"
    :splits_statement => "it splits a statement"
    :never_runs => "it can never run"
    :hides_stop_iteration =>
      "an async helper couldn't pass StopIteration to the code that catches it"
    :loses_exception =>
      "it awaits in an `except` or `finally` block, which might lose the exception"
    :regroups_exception(line) => "the `raise` on line {line} has to stay with its `except*`"
    :obstacle(obstacle) => "line {obstacle.line} {obstacle.kind.reason}"
    :method(objection) => objection.reason
    :changes_super(line) =>
      "`super()` on line {line} would find another first parameter in the helper"
    :variable(name, hazard) => "`{name}` {hazard.reason}"
    :mixed_indentation(line) => "line {line} mixes tabs and spaces differently from the first"
    :would_not_compile(message) => "the result wouldn't compile: {message}"
  }
}

// True if the range might be accepted with its helper somewhere else.
pub fn Refusal.depends_on_place(self) -> Bool {
  match self {
    :obstacle(obstacle) => obstacle.kind.depends_on_place
    :method(_) | :changes_super(_) | :would_not_compile(_) => true
    :no_statements | :outside_function | :splits_statement | :never_runs => false
    :hides_stop_iteration | :loses_exception | :regroups_exception(_) => false
    :variable(_, _) | :mixed_indentation(_) => false
  }
}
