// Lemmas about the text that a patch's rows stand for.
part of patch

// The text of the rows, apart from those of one kind.
spec fn side(rows: [Row], left_out: ChangeKind) -> [u8] {
  rows.flat_map(row => if row.kind == left_out { "".bytes } else { row.text.bytes })
}

proof fn sides_are_texts(patch: Patch) {
  claim text_of(before(patch)) == side(patch.rows, :added)
  claim text_of(after(patch)) == side(patch.rows, :removed)

  // The same induction serves for each side.
  side_is_text(patch.rows, :added)
  side_is_text(patch.rows, :removed)
}

proof fn side_is_text(rows: [Row], left_out: ChangeKind) {
  claim text_of(without(rows, left_out)) == side(rows, left_out)

  if rows.size > 0 { side_is_text(rows[..rows.size - 1], left_out) }
}

proof fn side_splits(rows: [Row], at: Int, left_out: ChangeKind) {
  require 0 <= at < rows.size
  claim side(rows, left_out)
    == side(rows[..at], left_out) + side([rows[at]], left_out) + side(rows[at + 1..], left_out)
}

// The mark goes at the start of the first row's text, on each side that has that row.
proof fn first_row_marked(rows: [Row], marked: [Row], left_out: ChangeKind) {
  require rows.size == marked.size > 0, rows[0].kind == marked[0].kind, rows[1..] == marked[1..]
  require marked[0].text == byte_order_mark + rows[0].text
  claim side(marked, left_out)
    == if rows[0].kind == left_out {
      side(rows, left_out)
    } else {
      byte_order_mark + side(rows, left_out)
    }

  side_splits(rows, 0, left_out)
  side_splits(marked, 0, left_out)
}

// The first kept row becomes an added one, the top row gets the mark, and `removed` goes above it.
proof fn mark_moves_up(rows: [Row], top: Int, unmarked: [Row], removed: Row, marked: [Row]) {
  require 0 < top < rows.size, rows.size == unmarked.size == marked.size
  require rows[top].kind == :same, every row in rows[..top] { row.kind == :added }
  require unmarked[..top] == rows[..top], unmarked[top + 1..] == rows[top + 1..]
  require unmarked[top].kind == :added, unmarked[top].text == rows[top].text
  require marked[0].kind == :added, marked[0].text == byte_order_mark + unmarked[0].text
  require marked[1..] == unmarked[1..]
  require removed.kind == :removed, removed.text == byte_order_mark + rows[top].text
  claim side([removed] + marked, :added) == byte_order_mark + side(rows, :added)
  claim side([removed] + marked, :removed) == byte_order_mark + side(rows, :removed)

  side_splits(rows, top, :added)
  side_splits(unmarked, top, :added)
  first_row_marked(unmarked, marked, :added)
  first_row_marked(unmarked, marked, :removed)
}

// The rest of this file shows that `diff.apply_exactly` turns one side of the rows into the other.

spec fn line_count(rows: [Row], left_out: ChangeKind) -> Int {
  rows.count(row => row.kind != left_out)
}

// Where a row starts in the old text.
spec fn offset(rows: [Row], at: Int) -> Int {
  require 0 <= at <= rows.size
  claim 0 <= result <= side(rows, :added).size by { prove rows == rows[..at] + rows[at..] }

  side(rows[..at], :added).size
}

spec fn gain(rows: [Row]) -> Int { line_count(rows, :removed) - line_count(rows, :added) }

spec fn sign(kind: ChangeKind) -> u8 {
  if kind == :added { '+' } else if kind == :removed { '-' } else { ' ' }
}

spec fn written_row(row: Row) -> [u8] {
  [sign(row.kind)]
    + row.text
    + if row.text.ends_with("\n") { "".bytes } else { "\n" + diff.no_newline() }
}

spec fn written(rows: [Row]) -> [u8] { rows.flat_map(row => written_row(row)) }

// This text can't be taken for the marker of a missing line ending.
spec fn is_unmarked(text: [u8]) -> Bool { text.size == 0 or text[0] != '\\' }

spec fn is_heading(heading: [u8], above: [Row], shown: [Row]) -> Bool {
  heading.size > 0
    and heading[0] == '@'
    and not heading.has('\n')
    and diff.strict_header(heading) == some(
      (
        line_count(above, :added),
        line_count(shown, :added),
        line_count(above, :removed),
        line_count(shown, :removed),
      )
    )
}

// Once the first `done` rows have been applied, these hunks give the rest of the new text.
spec fn finishes(rows: [Row], done: Int, hunks: [u8]) -> Bool {
  0 <= done <= rows.size
    and is_unmarked(hunks)
    and diff.hunks_applied(side(rows, :added), offset(rows, done), hunks, gain(rows[..done]))
      == some(side(rows[done..], :removed))
}

proof fn heading_words(old_range: [u8], new_range: [u8]) {
  require not old_range.has(' '), not new_range.has(' ')
  claim ("@@ " + old_range + " " + new_range + " @@").parts(' ')
    == ["@@".bytes, old_range, new_range, "@@".bytes]

  // The words are split off one at a time, from the last.
  parts_join(new_range, ' ', "@@")
}

proof fn kept_rows_agree(rows: [Row]) {
  require every row in rows { row.kind == :same }
  claim side(rows, :added) == side(rows, :removed) and gain(rows) == 0
}

proof fn old_text_between(rows: [Row], from: Int, to: Int) {
  require 0 <= from <= to <= rows.size
  claim offset(rows, to) == offset(rows, from) + side(rows[from..to], :added).size
  claim side(rows, :added)[offset(rows, from)..offset(rows, to)] == side(rows[from..to], :added)
}

proof fn nothing_is_left(rows: [Row], done: Int) {
  require 0 <= done <= rows.size, every row in rows[done..] { row.kind == :same }
  claim finishes(rows, done, "")

  kept_rows_agree(rows[done..])
}

// A row of the old side is just one line of the old text.
proof fn row_is_line(rows: [Row], at: Int) {
  require are_rows(rows), 0 <= at < rows.size
  claim if rows[at].kind == :added {
    offset(rows, at + 1) == offset(rows, at)
  } else {
    offset(rows, at) < offset(rows, at + 1)
      and diff.line_end(side(rows, :added), offset(rows, at)) == offset(rows, at + 1)
      and side(rows, :added)[offset(rows, at)..offset(rows, at + 1)] == rows[at].text
  }
}

// Counting the old text's lines leads to where the row starts.
proof fn row_is_found(rows: [Row], at: Int) {
  require are_rows(rows), 0 <= at <= rows.size
  claim diff.end_of_lines(side(rows, :added), line_count(rows[..at], :added))
    == some(offset(rows, at))

  if at > 0 { row_is_found(rows, at - 1) }
}

proof fn row_reads_back(row: Row, rest: [u8]) {
  require is_line(row.text), is_unmarked(rest)
  claim diff.strict_row(written_row(row) + rest) is some((mark, line, more))
    and mark == sign(row.kind)
    and line == row.text
    and more == rest
}

// A hunk's rows are read back one by one, and leave the later hunks to finish.
proof fn rows_apply(rows: [Row], from: Int, to: Int, rest: [u8]) {
  require are_rows(rows), 0 <= from <= to <= rows.size, finishes(rows, to, rest)
  decreases to - from
  claim is_unmarked(written(rows[from..to]) + rest)
  claim diff.rows_applied(
    side(rows, :added),
    offset(rows, from),
    written(rows[from..to]) + rest,
    line_count(rows[from..to], :added),
    line_count(rows[from..to], :removed),
    gain(rows[..to]),
  ) == some(side(rows[from..], :removed))

  if from < to {
    rows_apply(rows, from + 1, to, rest)
    row_is_line(rows, from)
    more = written(rows[from + 1..to]) + rest
    row_reads_back(rows[from], more)
    prove rows[from..to] == [rows[from]] + rows[from + 1..to]
    prove rows[from..] == [rows[from]] + rows[from + 1..]
    prove written(rows[from..to]) + rest == written_row(rows[from]) + more
  } else {
    prove written(rows[from..to]) + rest == rest
  }
}

// The rows that a hunk skips are the same on both sides, so they can be copied from the old text.
proof fn hunk_applies(rows: [Row], done: Int, from: Int, to: Int, heading: [u8], rest: [u8]) {
  require are_rows(rows), 0 <= done <= from <= to <= rows.size
  require every row in rows[done..from] { row.kind == :same }
  require is_heading(heading, rows[..from], rows[from..to]), finishes(rows, to, rest)
  claim finishes(rows, done, heading + "\n" + written(rows[from..to]) + rest)

  hunks = heading + "\n" + written(rows[from..to]) + rest
  prove hunks.find('\n') == some(heading.size)
  row_is_found(rows, from)
  rows_apply(rows, from, to, rest)
  old_text_between(rows, done, from)
  kept_rows_agree(rows[done..from])
  prove rows[..to] == rows[..from] + rows[from..to]
  prove rows[done..] == rows[done..from] + rows[from..]
}
