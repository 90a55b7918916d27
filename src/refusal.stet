// The reasons why a range can't be extracted.

pub type Refusal = no_statements | outside_function | splits_statement

// Completes the sentence "The range can't be extracted: ...".
pub fn Refusal.reason(self) -> Text {
  match self {
    :no_statements => "it has no statements"
    :outside_function => "it isn't inside the body of one function"
    :splits_statement => "it splits a statement"
  }
}
