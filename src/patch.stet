// Writes an extraction as a unified diff. A general diff would often show the range as staying put
// and the rest of the function as moving, so the rows are laid out here instead.
part proofs/patch

import diff { ChangeKind }
import system
import ./python { LineNumber, Span }
import ./source { are_lines, is_line, text_of }

pub const byte_order_mark = "\u{feff}"
const context_lines = 3

// `helper` goes in above `helper_line`, and `call` takes the place of `range`.
pub data Rewrite { helper_line: LineNumber, helper: List<Text>, range: Span, call: List<Text> }
  where helper_line < range.first and helper.all(is_whole_line) and call.all(is_whole_line)

fn is_whole_line(text: Text) -> Bool { text.find('\n') == text.size - 1 }

data Row { kind: ChangeKind, text: Text }

pub type Patch { rows: List<Row> }
  claim are_rows(@rows)

// Each row is one line. Only the old file's last line may lack its ending.
spec fn are_rows(rows: [Row]) -> Bool {
  every row in rows { row.kind != :collapsed and is_line(row.text) } and every i, row in rows {
    row.text.ends_with("\n")
      or (row.kind != :added and every j in i + 1..rows.size { rows[j].kind == :added })
  }
}

pub spec fn before(patch: Patch) -> [Text] { without(patch.rows, :added) }
pub spec fn after(patch: Patch) -> [Text] { without(patch.rows, :removed) }

spec fn without(rows: [Row], kind: ChangeKind) -> [Text] {
  rows.filter(row => row.kind != kind).map(row => row.text)
}

pub spec fn rewritten(lines: [Text], rewrite: Rewrite) -> [Text] {
  require rewrite.range.last <= lines.size

  lines[..rewrite.helper_line - 1]
    + rewrite.helper
    + lines[rewrite.helper_line - 1..rewrite.range.first - 1]
    + rewrite.call
    + lines[rewrite.range.last..]
}

// The file's first line is whole and is kept, with nothing but added lines above it.
pub spec fn keeps_first_line(patch: Patch) -> Bool {
  any top, row in patch.rows {
    row.kind == :same
      and row.text.ends_with("\n")
      and every above in patch.rows[..top] { above.kind == :added }
  }
}

pub fn Patch.new(lines: [Text], rewrite: Rewrite) -> Patch {
  require rewrite.range.last <= lines.size
  proved require are_lines(lines)

  // **Nothing else changes.** The patch fits the file, and keeps every line outside the range.
  claim before(result) == lines
  claim after(result) == rewritten(lines, rewrite)
  claim keeps_first_line(result)

  helper_at = rewrite.helper_line - 1
  start = rewrite.range.first - 1
  end = rewrite.range.last
  var rows = List<Row>()
  add(edit rows, :same, lines[..helper_at])
  add(edit rows, :added, rewrite.helper)
  add(edit rows, :same, lines[helper_at..start])
  add(edit rows, :removed, lines[start..end])
  add(edit rows, :added, rewrite.call)
  add(edit rows, :same, lines[end..])
  Patch { rows }
}

fn add(edit rows: List<Row>, kind: ChangeKind, lines: [Text]) {
  claim rows == (old rows) + lines.map(text => Row { kind, text })
  claim without(rows, :added) == without(old rows, :added) + if kind == :added { [] } else { lines }
  claim without(rows, :removed)
    == without(old rows, :removed) + if kind == :removed { [] } else { lines }

  for at, text in lines {
    // The old side has gained the lines so far, unless they're added ones.
    invariant without(rows, :added)
      == without(old rows, :added) + if kind == :added { [] } else { lines[..at] }

    // The same holds for the new side.
    invariant without(rows, :removed)
      == without(old rows, :removed) + if kind == :removed { [] } else { lines[..at] }

    rows.push(Row { kind, text })
  }
}

pub fn Patch.patched_text(self) -> Text {
  @rows.filter(row => row.kind != :removed).map(row => row.text).join("")
}

// Makes the patch fit a file that begins with a byte-order mark, which has to stay at the start.
pub fn Patch.keep_byte_order_mark(edit self) {
  proved require keeps_first_line(self)
  claim text_of(before(self)) == byte_order_mark + text_of(before(old self))
  claim text_of(after(self)) == byte_order_mark + text_of(after(old self))

  spec rows = @rows
  if @rows[0].kind == :added {
    // The old file's first line loses the mark to the helper, so it's removed and added again.
    top = @rows.find_where(row => row.kind == :same) else panic("a function's header is kept")
    removed = Row { kind: :removed, text: byte_order_mark + @rows[top].text }
    @rows[top].kind = :added
    spec unmarked = @rows
    @rows[0].text = byte_order_mark + @rows[0].text
    proof mark_moves_up(rows, top, unmarked, removed, @rows)
    @rows = [removed] + @rows
  } else {
    @rows[0].text = byte_order_mark + @rows[0].text
    proof first_row_marked(rows, @rows, :added)
    proof first_row_marked(rows, @rows, :removed)
  }

  // The lemmas above are about rows, and the claims are about lines.
  proof sides_are_texts(old self)
  proof sides_are_texts(self)
}

// The two lines that name the file, above the hunks.
pub fn header(path: Str) -> Text {
  "--- {header_name("a", path)}\n+++ {header_name("b", path)}\n"
}

pub fn Patch.hunks(self) -> Text {
  // Applying them strictly to the old text gives the new one.
  claim diff.apply_exactly(text_of(before(self)), result) == some(text_of(after(self)))

  proof sides_are_texts(self)
  hunks_after(@rows, 0)
}

// Writes the hunks for the changes that are left. An extraction has at most two.
fn hunks_after(rows: [Row], done: Size) -> Text {
  require done <= rows.size
  proved require are_rows(rows)
  claim finishes(rows, done, result)

  unchanged = rows[done..].find_where(row => row.kind != :same) else {
    proof nothing_is_left(rows, done)
    return ""
  }

  from = done + max(unchanged - context_lines, 0)
  to = hunk_end(rows, done + unchanged)
  (above, shown) = (rows[..from], rows[from..to])
  heading = hunk_heading(above, shown)
  rest = hunks_after(rows, to)
  proof hunk_applies(rows, done, from, to, heading, rest)
  "{heading}\n{rows_text(shown)}{rest}"
}

// A hunk runs on for as long as the contexts of its changes touch.
fn hunk_end(rows: [Row], first_change: Size) -> Size {
  require first_change < rows.size
  claim first_change < result <= rows.size

  var last_change = first_change
  for at in first_change..rows.size {
    if at > last_change + 2 * context_lines + 1 { break }
    if rows[at].kind != :same { last_change = at }
  }

  min(last_change + context_lines + 1, rows.size)
}

fn hunk_heading(above: [Row], shown: [Row]) -> Text {
  claim is_heading(result, above, shown)

  old_range =
    line_range(above.count(row => row.kind != :added), shown.count(row => row.kind != :added))
  new_range =
    line_range(above.count(row => row.kind != :removed), shown.count(row => row.kind != :removed))
  proof heading_words("-" + old_range, "+" + new_range)
  "@@ -{old_range} +{new_range} @@"
}

// A count of 1 is left out, and an empty range has the number of the line above it.
fn line_range(above: Size, count: Size) -> Text {
  claim diff.strict_range("-" + result, '-') == some((above, count))
  claim diff.strict_range("+" + result, '+') == some((above, count))
  claim not result.has(' ') and not result.has('\n')

  first = if count == 0 { above } else { above + 1 }
  if count == 1 { "{first}" } else { "{first},{count}" }
}

fn rows_text(rows: [Row]) -> Text {
  claim result == written(rows)

  var text = ""
  for row in rows {
    text.add(row.kind.mark())
    text.add(row.text)
    if not row.text.ends_with("\n") { text.add("\n\\ No newline at end of file\n") }
  }

  text
}

// Writes a file's name as git does, so that both `git apply` and `patch -p1` can read it.
fn header_name(side: Str, path: Str) -> Text {
  folders_and_file = path.split('/').filter(each => each != "" and each != ".")
  name = "{side}/{folders_and_file.join("/")}"
  var escaped = ""
  for char in name.chars {
    match system.raw_name_bytes("{char}") {
      ['"' | '\\'] => escaped.add("\\{char}")
      // A lone byte above ASCII isn't UTF-8.
      [byte] if byte < 0x20 or byte >= 0x80 => escaped.add("\\{Int(byte).to_radix(8, 3)}")
      else => escaped.push_char(char)
    }
  }

  // Outside quotes, `patch` drops the spaces at the end of a name.
  if escaped != name or name.ends_with(" ") { return "\"{escaped}\"" }
  if name.has(' ') { "{name}\t" } else { name }
}
