// Writes an extraction as a unified diff. A general diff would often show the range as staying put
// and the rest of the function as moving, so the rows are laid out here instead.
import diff { ChangeKind }
import ./python { LineNumber, Span }

pub const byte_order_mark = "\u{feff}"
const context_lines = 3

// `helper` goes in above `helper_line`, and `call` takes the place of `range`.
pub data Rewrite { helper_line: LineNumber, helper: List<Text>, range: Span, call: List<Text> }
  where helper_line <= range.first

data Row { kind: ChangeKind, text: Text }

pub type Patch { rows: List<Row> }

pub spec fn before(patch: Patch) -> [Text] {
  patch.rows.filter(row => row.kind != :added).map(row => row.text)
}

pub spec fn after(patch: Patch) -> [Text] {
  patch.rows.filter(row => row.kind != :removed).map(row => row.text)
}

pub fn Patch.new(lines: [Text], rewrite: Rewrite) -> Patch {
  require rewrite.range.last <= lines.size

  // **Nothing else changes.** The patch fits the file, and keeps every line outside the range.
  claim before(result) == lines
  claim after(result)
    == lines[..rewrite.helper_line - 1]
      + rewrite.helper
      + lines[rewrite.helper_line - 1..rewrite.range.first - 1]
      + rewrite.call
      + lines[rewrite.range.last..]

  helper_at = rewrite.helper_line - 1
  start = rewrite.range.first - 1
  end = rewrite.range.last
  var patch = Patch { rows: [] }
  patch.add(:same, lines[..helper_at])
  patch.add(:added, rewrite.helper)
  patch.add(:same, lines[helper_at..start])
  patch.add(:removed, lines[start..end])
  patch.add(:added, rewrite.call)
  patch.add(:same, lines[end..])
  patch
}

fn Patch.add(edit self, kind: ChangeKind, lines: [Text]) {
  claim before(self) == if kind == :added { before(old self) } else { before(old self) + lines }
  claim after(self) == if kind == :removed { after(old self) } else { after(old self) + lines }

  for at, text in lines {
    invariant before(self)
      == if kind == :added { before(old self) } else { before(old self) + lines[..at] }

    // The same holds for the new side.
    invariant after(self)
      == if kind == :removed { after(old self) } else { after(old self) + lines[..at] }

    @rows.push(Row { kind, text })
  }
}

pub fn Patch.patched_text(self) -> Text {
  @rows.filter(row => row.kind != :removed).map(row => row.text).join("")
}

// Makes the patch fit a file that begins with a byte-order mark, which has to stay at the start.
pub fn Patch.keep_byte_order_mark(edit self) {
  if @rows[0].kind == :added {
    top = @rows.find_where(row => row.kind == :same) else panic("a function's header is kept")
    @rows[top].kind = :added
    @rows.insert(0, Row { kind: :removed, text: @rows[top].text })
    @rows[1].text.insert(0, byte_order_mark)
  }

  @rows[0].text.insert(0, byte_order_mark)
}

pub fn Patch.unified(self, path: Str) -> List<u8> {
  var is_shown = List.filled(@rows.size, false)
  for at, row in @rows {
    if row.kind == :same { continue }
    for near in max(at - context_lines, 0)..min(at + context_lines + 1, @rows.size) {
      is_shown[near] = true
    }
  }

  var output = concat(["--- {header_name("a", path)}\n+++ {header_name("b", path)}\n"])
  var hunk = List<diff.Row>(), old_line = 1, new_line = 1
  for at, row in @rows {
    if is_shown[at] {
      hunk.push(diff.Row { kind: row.kind, text: row.text.bytes, old_line, new_line })
      if is_shown.get(at + 1) != true {
        diff.write_hunk_with_heading(edit output, hunk, "")
        hunk.clear()
      }
    }

    if row.kind != :added { old_line += 1 }
    if row.kind != :removed { new_line += 1 }
  }

  output
}

// Writes a file's name as git does, so that both `git apply` and `patch -p1` can read it.
fn header_name(side: Str, path: Str) -> Text {
  name = "{side}/{path.trim_prefix("./").trim_prefix("/")}"
  var escaped = ""
  for char in name.chars {
    match char {
      '"' | '\\' => escaped.add("\\{char}")
      '\0'..='\x1f' => escaped.add("\\{Int(char).to_radix(8, 3)}")
      else => escaped.push_char(char)
    }
  }

  if escaped != name { "\"{escaped}\"" } else if name.has(' ') { "{name}\t" } else { name }
}
