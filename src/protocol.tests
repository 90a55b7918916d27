import ./passage { Passage }
import ./python { Jump, Position }

// The helper has these exits, and hands back x on `needs`.
fn protocol(exits: [Exit], value: ReturnValue, needs: [Exit], is_tail: Bool = false) -> Protocol {
  at = Position { line: 1, column: 0 }
  plan = Plan {
    passages: [Passage { is_parameter: false, handed_back_on: needs }],
    exits,
    jumps: [Jump { exit: :returns, start: at, end: at, value }],
    is_async: false,
  }

  Protocol.new(plan, ["x"], is_tail, name => name == "value")
}

fn Protocol.caller(self) -> Text { (["{@call_prefix()}g()"] + @after_call(" ")).join("|") }

test "a helper with one exit returns only its results" {
  plain = protocol([:next], :absent, [:next])
  expect plain.caller() == "x = g()" and plain.last_statement() == "return x"
  expect protocol([:next], :absent, []).last_statement() is none

  breaking = protocol([:breaks], :absent, [:breaks])
  expect breaking.caller() == "x = g()|break" and breaking.last_statement() is none
  expect breaking.rewrite_jump(:breaks, :absent, "break") == "return x"
}

test "a range that always returns, or ends its function, keeps its `return` statements" {
  for direct in [
    protocol([:returns], :single, []),
    protocol([:next, :returns], :single, [], true),
  ] {
    expect direct.caller() == "return g()" and direct.last_statement() is none
    expect direct.rewrite_jump(:returns, :bare_tuple, "return 1, 2") == "return 1, 2"
  }

  expect protocol([:next, :returns], :absent, [], true).caller() == "g()"
}

test "several exits are told apart by an outcome" {
  several = protocol([:next, :returns, :breaks], :single, [:breaks])
  expect several.caller()
    == `outcome, value_2, x = g()|if outcome == "return":| return value_2|if outcome == "break":| break`
  expect several.rewrite_jump(:returns, :bare_tuple, "return 1, 2")
    == `return "return", (1, 2), None`
  expect several.rewrite_jump(:returns, :single, "return(1)") == `return "return", (1), None`
  expect several.rewrite_jump(:breaks, :absent, "break") == `return "break", None, x`
  expect several.last_statement() == "return None, None, None"
}

test "if the range always jumps, so does the caller" {
  expect protocol([:returns, :continues], :absent, []).caller()
    == `outcome = g()|if outcome == "return":| return|continue`
}
