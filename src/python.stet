// What Python's own parser says about a source file. python.py answers the port. It describes the
// code, and Stet decides about the range, the name and the variables.
//
// Types are the exception, since judging one takes Python itself. python/annotations.py decides
// what's left once `Final` is off, whether that keeps its meaning, and whether it's harmless. From
// those answers, annotation.stet only chooses to copy it, quote it or leave it out.

pub type LineNumber = Size where it >= 1

// A run of whole lines, including both ends.
pub data Span { first: LineNumber, last: LineNumber } where first <= last

pub fn Span.has(self, line: Int) -> Bool { @first <= line <= @last }

pub fn Span.overlaps(self, other: Span) -> Bool { @first <= other.last and other.first <= @last }

pub fn Span.words(self) -> Text {
  if @first == @last { "line {@first}" } else { "lines {@first}-{@last}" }
}

pub spec fn is_within(inner: Span, outer: Span) -> Bool {
  outer.first <= inner.first and inner.last <= outer.last
}

pub spec fn is_in_body(inner: Span, statement: Span) -> Bool {
  statement.first < inner.first and inner.last <= statement.last
}

pub spec fn are_apart(one: Span, other: Span) -> Bool {
  one.last < other.first or other.last < one.first
}

// What a line starts with.
pub type LineKind =
  | blank
  | comment
  | statement     // a statement, or a clause such as `else:`
  | continuation  // more of the statement on the line above
  | string        // more of a string, so its leading spaces are data

// The ways that control can leave a statement.
pub type Exit = next | returns | breaks | continues | raises

pub data Position { line: LineNumber, column: Size }  // The column counts bytes.

pub type ReturnValue = absent | single | bare_tuple

// A `return`, `break` or `continue` statement.
pub data Jump { exit: Exit, start: Position, end: Position, value: ReturnValue }

// What code does to one of the function's local variables.
pub type Access =
  | read
  | write
  | unset
  | declare            // `x: int` makes x local, and leaves its value alone.
  | capture            // A closure is made, which may read it at any later time.
  | capture_to_change  // The same, but the closure may also set or unset it.
  | hold_temporary     // This statement may give it a temporary file or folder.

pub type Variable = Size  // an index into the function's variables

// An index into the function's steps. A tree that's as deep as real code couldn't cross the port.
pub type StepId = Size

// Python's statements and expressions, reduced to what matters for the flow of values. A test is a
// step too. It's true if it runs to its end.
pub type Step =
  | access(Access, Variable)
  | may_raise
  | always_raises
  | may_be_false
  | is_false
  | close  // A `with` closes its manager, which may raise.
  | jump(Jump)
  | sequence(List<StepId>)
  | statement(line: LineNumber, body: StepId)
  | branch(condition: StepId, then: StepId, otherwise: StepId)
  | repeat(condition: StepId, body: StepId, otherwise: StepId)
  | attempt(body: StepId, handler: StepId, otherwise: StepId)  // try, except and else
  | protect(body: StepId, cleanup: StepId)                     // try and finally

// Which of its function's ranges an obstacle rules out.
pub type Extent = own_line | all_lines

// Code that would mean something else in another function. If it depends on the helper's place, it
// may be no obstacle with --method.
pub table ObstacleKind | extent: Extent | depends_on_place: Bool | reason: Str {
  yields               | :own_line      | false                  | "yields"
  docstring            | :own_line      | false                  | "is the function's docstring"
  uses_super           | :own_line      | true                   | "uses `super()` or `__class__`"
  passes_super_on      | :all_lines     | false                  | "passes `super` on, so any line might call it"
  private_name         | :own_line      | true                   | "has a private name, which only its class can use"
  inspects_frame       | :all_lines     | false                  | "looks up the function's variables by name, so none of them can move"
  would_see_helper     | :all_lines     | true                   | "looks up the enclosing function's variables, which would include the helper"
}

pub data Obstacle { line: LineNumber, kind: ObstacleKind }

// The block of a `with`, or of a `try` that has handlers.
pub data Catcher { body: Span, names_stop_iteration: Bool }

// A bare `raise` in an `except*` clause.
pub data GroupReraise { line: LineNumber, clause_line: LineNumber }

// A name that a function declares `global` or `nonlocal`, on `lines`.
pub data Declaration { keyword: Text, name: Text, lines: List<LineNumber>, uses: List<LineNumber> }

pub type DistinctNames = List<Text> where every at, name in it { not it[..at].has(name) }

// A type that a function gives one of its variables, as a parameter or in a statement. `Final`
// isn't part of it, since a parameter can't have that.
pub data Annotation {
  variable: Text,
  text: Text?,          // if there is one, and it's all on one line
  keeps_meaning: Bool,  // Its names mean the same in a helper's header.
  is_harmless: Bool,    // There it's sure to raise nothing and change nothing.
}

// What a helper is to be.
pub type Form = function | method

pub data Class {
  name: Text,
  is_decorated: Bool,
  is_in_class: Bool,              // directly, with no function between them
  is_name_rebound: Bool,          // by anything else in the file, in any scope
  is_in_loop: Bool,               // so its name may be given to a later copy of it
  hidden_decorators: List<Text>,  // `classmethod` and `staticmethod`, if the file hides them there
  lists_its_names: Bool,          // in its body, as by `locals()`

  // A `__getattribute__` in the file may answer for its objects, or for the class itself. That goes
  // for its subclasses too.
  intercepts_objects: Bool,
  intercepts_class: Bool,
}

pub data Method {
  name: Text,
  decorators: List<Text>,  // the name of each, or "" for any other expression
  has_positional_parameter: Bool,  // If so, the first one is the first of the function's variables.
  uses_class: Bool,  // by `super()` or `__class__`
  is_called_by_class: Bool,  // by its body, or as a decorator there
  is_used_in_creation: Bool,  // by a hook, such as a base's `__init_subclass__`
  wrappers: List<Text>,  // the functions that the class's body hands it to, named as decorators are
  owner: Class,
}

pub data Function {
  first_line: LineNumber,  // of its decorators, if it has any
  home: LineNumber,        // the first line of the definition that its helpers stand beside
  body: Span,

  // Each indented block of the function's own, with the body first. A block lists the lines of its
  // statements, and statements that share a line count as one.
  blocks: List<List<Span>>,

  variables: DistinctNames,        // the local ones, in order of first use
  annotations: List<Annotation>,   // in the order of the text
  starred_parameters: List<Text>,  // `*args` and `**kwargs`

  steps: List<Step>,
  root: StepId,

  obstacles: List<Obstacle>,
  await_lines: List<LineNumber>,
  stop_lines: List<LineNumber>,   // where it plainly may raise StopIteration, as `next(items)` does
  super_lines: List<LineNumber>,  // where `super()` would read its first parameter
  catchers: List<Catcher>,
  handling_blocks: List<Span>,  // its own `except`, `except*` and `finally` blocks
  group_reraises: List<GroupReraise>,
  declarations: List<Declaration>,

  // Every name in it, in the functions around it, and in the functions inside those.
  nearby_names: List<Text>,

  method: Method?,  // if it's a method, and its helpers are to be methods too
}

// `from ..a.b import c` has two dots, the parts a and b, and the member c. `import a, b` is two.
pub data Import { dots: Size, parts: List<Text>, members: List<Text> }

pub data Outline {
  line_kinds: List<LineKind>,
  functions: List<Function>,
  global_names: List<Text>,  // the built-ins, and those that the file defines or uses

  // If helpers are to be methods, the names that the file may use for an attribute of any object.
  member_names: List<Text>,

  imports: List<Import>,  // anywhere in the file
}

// Statements nest as a tree does. Those of one block don't overlap, and any other statement is
// inside one of them, around them all, above them all or below them all.
pub spec fn is_tree(outline: Outline) -> Bool {
  every function in outline.functions {
    every block in function.blocks { is_branch(outline, block) }
  }
}

spec fn is_branch(outline: Outline, block: [Span]) -> Bool {
  every one in block {
    every other in block { one == other or are_apart(one, other) }
  }
    and every function in outline.functions {
      every other_block in function.blocks {
        every statement in other_block { nests_with(statement, block) }
      }
    }
}

spec fn nests_with(statement: Span, block: [Span]) -> Bool {
  any member in block { is_within(statement, member) }
    or every member in block { is_in_body(member, statement) }
    or every member in block { statement.last < member.first }
    or every member in block { member.last < statement.first }
}

pub data InvalidSource { line: Int?, message: Text }

pub port Python {
  // The form decides where a helper stands, and so what ties a range to its place.
  outline(source: Str, form: Form) readonly -> Outline fails InvalidSource
  check_syntax(source: Str) readonly fails InvalidSource
  is_identifier(name: Str) readonly -> Bool
}
