// Lemmas about the text that a patch's rows stand for.
part of patch

// The text of the rows, apart from those of one kind.
spec fn side(rows: [Row], left_out: ChangeKind) -> [u8] {
  rows.flat_map(row => if row.kind == left_out { "".bytes } else { row.text.bytes })
}

proof fn sides_are_texts(patch: Patch) {
  claim text_of(before(patch)) == side(patch.rows, :added)
  claim text_of(after(patch)) == side(patch.rows, :removed)

  side_is_text(patch.rows, :added)
  side_is_text(patch.rows, :removed)
}

proof fn side_is_text(rows: [Row], left_out: ChangeKind) {
  claim text_of(without(rows, left_out)) == side(rows, left_out)

  if rows.size > 0 {
    side_is_text(rows[..rows.size - 1], left_out)
    prove rows == rows[..rows.size - 1] + [rows[rows.size - 1]]
  }
}

proof fn side_splits(rows: [Row], at: Int, left_out: ChangeKind) {
  require 0 <= at < rows.size
  claim side(rows, left_out)
    == side(rows[..at], left_out) + side([rows[at]], left_out) + side(rows[at + 1..], left_out)

  prove rows == rows[..at] + [rows[at]] + rows[at + 1..]
}

proof fn side_is_empty(rows: [Row], left_out: ChangeKind) {
  require every row in rows { row.kind == left_out }
  claim side(rows, left_out).size == 0
}

// The mark goes at the start of the first row's text, on each side that has that row.
proof fn first_row_marked(rows: [Row], marked: [Row], left_out: ChangeKind) {
  require rows.size == marked.size > 0, rows[0].kind == marked[0].kind, rows[1..] == marked[1..]
  require marked[0].text == byte_order_mark + rows[0].text
  claim side(marked, left_out)
    == if rows[0].kind == left_out {
      side(rows, left_out)
    } else {
      byte_order_mark + side(rows, left_out)
    }

  side_splits(rows, 0, left_out)
  side_splits(marked, 0, left_out)
}

// The first kept row becomes an added one, the top row gets the mark, and `removed` goes above it.
proof fn mark_moves_up(rows: [Row], top: Int, unmarked: [Row], removed: Row, marked: [Row]) {
  require 0 < top < rows.size, rows.size == unmarked.size == marked.size
  require rows[top].kind == :same, every row in rows[..top] { row.kind == :added }
  require unmarked[..top] == rows[..top], unmarked[top + 1..] == rows[top + 1..]
  require unmarked[top].kind == :added, unmarked[top].text == rows[top].text
  require marked[0].kind == :added, marked[0].text == byte_order_mark + unmarked[0].text
  require marked[1..] == unmarked[1..]
  require removed.kind == :removed, removed.text == byte_order_mark + rows[top].text
  claim side([removed] + marked, :added) == byte_order_mark + side(rows, :added)
  claim side([removed] + marked, :removed) == byte_order_mark + side(rows, :removed)

  side_splits(rows, top, :added)
  side_splits(rows, top, :removed)
  side_splits(unmarked, top, :added)
  side_splits(unmarked, top, :removed)
  side_is_empty(rows[..top], :added)
  prove rows[top].text + side(unmarked, :added) == side(rows, :added)
  prove side(unmarked, :removed) == side(rows, :removed)
  first_row_marked(unmarked, marked, :added)
  first_row_marked(unmarked, marked, :removed)
}
