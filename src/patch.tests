fn numbered(count: Int) -> List<Text> { List.filled_by(count, at => "{at + 1}\n") }

fn replace_line(lines: [Text], helper_line: Int, line: Int) -> Patch {
  range = Span { first: line, last: line }
  Patch.new(lines, Rewrite { helper_line, helper: ["helper\n"], range, call: ["call\n"] })
}

test "changes that are far apart get a hunk each" {
  expect replace_line(numbered(14), 2, 10).hunks()
    == "@@ -1,4 +1,5 @@\n 1\n+helper\n 2\n 3\n 4\n"
      + "@@ -7,7 +8,7 @@\n 7\n 8\n 9\n-10\n+call\n 11\n 12\n 13\n"
}

test "changes that are close share a hunk, and the last line may lack its ending" {
  expect replace_line(["1\n", "2"], 1, 2).hunks()
    == "@@ -1,2 +1,3 @@\n+helper\n 1\n-2\n\\ No newline at end of file\n+call\n"
}

// The proof leaves open how much context a hunk has.
test "hunks are laid out as a general diff would have them" {
  (lines, helper_line) = (numbered(16), each(1..=5))
  patch = replace_line(lines, helper_line, each(6..=16))
  expect patch.hunks().bytes == diff.unified(lines.join(""), patch.patched_text(), 3)
}

test "a byte-order mark stays at the start of the file" {
  var above = replace_line(numbered(3), 1, 3), below = replace_line(numbered(3), 2, 3)
  above.keep_byte_order_mark()
  below.keep_byte_order_mark()
  expect above.hunks() == "@@ -1,3 +1,4 @@\n-\u{feff}1\n+\u{feff}helper\n+1\n 2\n-3\n+call\n"
  expect below.hunks() == "@@ -1,3 +1,4 @@\n \u{feff}1\n+helper\n 2\n-3\n+call\n"
}

expect header_name("a", "./src/x.py") == "a/src/x.py"
expect header_name("a", "my file.py") == "a/my file.py\t"
expect header_name("a", "x\n\".py") == `"a/x\012\".py"`
expect header_name("a", "././src/.//x.py") == "a/src/x.py"
expect header_name("a", system.decode_file_name(concat(["caf", [0xe9]]))) == `"a/caf\351"`
expect header("x.py") == "--- a/x.py\n+++ b/x.py\n"
expect header_name("a", "x.py ") == `"a/x.py "`
