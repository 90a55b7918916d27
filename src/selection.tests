const sample = """
  import os
  def f(a):

      # why
      b = 1; c = (2,
          3); d = 4
      if a: e = 5
      elif b:
          pass
      else:
          @decorate
          def g():
              return '''
  # text
  '''
      return a
  """

fn select_lines(first: Int, last: Int) -> Selection {
  select(Source.parse(sample), Span { first, last })
}

test "comments at the ends of a range move with it, and blank lines don't" {
  expect select_lines(3, 6) == Selection {
    function: 0,
    code: Span { first: 5, last: 6 },
    moved: Span { first: 4, last: 6 },
  }

  expect select_lines(3, 4) fails :no_statements
}

test "only runs of whole statements are selected" {
  runs = [(5, 6), (5, 15), (5, 16), (7, 15), (7, 16), (9, 9), (11, 15), (13, 15), (16, 16)]
  for first in 5..=16 {
    for last in first..=16 {
      if runs.has((first, last)) {
        expect select_lines(first, last).code == Span { first, last }
      } else {
        expect select_lines(first, last) fails :splits_statement
      }
    }
  }
}

test "a statement belongs to the innermost function" {
  expect select_lines(11, 15).function == 0 and select_lines(13, 15).function == 1
}

test "code outside a function's body is refused" {
  expect select_lines(1, each(1, 6)) fails :outside_function
  expect select_lines(2, 16) fails :outside_function
}

test "statements nest as the proof assumes" {
  clauses =
    "def f(p):\n try: a\n except E:\n  b; c(\n  ); d\n finally:\n  match p:\n   case 1:\n    e\n"
  inner = " class C:\n  def m(self):\n   while p: pass\n   else:\n    g\ndef h(): pass\n"
  outline = Source.parse(each(sample, clauses + inner)).outline
  claim is_tree(outline)
}
