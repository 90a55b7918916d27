// Reads the file that the command was given, and writes a patch that fits it as it's stored.
import cli
import diff
import io
import ./failure { Failure }
import ./location { Location }
import ./patch { Patch, after, before, byte_order_mark }
import ./python { Form, InvalidSource, Python, Span }
import ./source { Source, text_of }
import ./submodule

pub data Input {
  typed_path: Text,
  location: Location,
  has_mark: Bool,  // A byte-order mark isn't part of the source.
  source: Source,
}

// The text of a file that has these lines, and the input's byte-order mark.
pub spec fn stored_text(input: Input, lines: [Text]) -> [u8] {
  if input.has_mark { byte_order_mark + text_of(lines) } else { text_of(lines) }
}

pub fn Input.read(file: cli.File, form: Form) -> Input {
  claim if succeeds { result.source.form == form }
  claim if succeeds {
    any io.read_text(_, _) returned text {
      result.has_mark == text.starts_with(byte_order_mark)
        and text == stored_text(result, result.source.lines)
    }
  }

  claim if succeeds {
    any find_location(_, _) returned found { result.location == found }
  }

  text = io.read_text(file.path()) catch e { fail Failure.unreadable(e) }
  real = real_paths(file)
  typed_path = file.text()
  has_mark = text.starts_with(byte_order_mark)
  source = {
    // The mark may clash with a coding line.
    if has_mark { Python.check_syntax(text) }
    Source.parse(text.trim_prefix(byte_order_mark), form, find_packages(typed_path, real))
  } catch InvalidSource(e) {
    fail Failure.invalid_source(typed_path, e)
  }

  Input { typed_path, location: find_location(typed_path, real), has_mark, source }
}

pub fn Input.check_has_lines(self, range: Span) {
  size = @source.lines.size
  if range.last > size { fail Failure.too_short(@typed_path, size) }
}

// `changes` are to the source, and the result is for the file, with its name and its mark.
pub fn Input.patch_text(self, take changes: Patch) -> Text {
  proved require patch.keeps_first_line(changes)
  claim result.strip_prefix(patch.header(@location.name)) is some(hunks)
    and diff.apply_exactly(stored_text(self, before(old changes)), hunks)
      == some(stored_text(self, after(old changes)))

  if @has_mark { changes.keep_byte_order_mark() }
  patch.header(@location.name) + changes.hunks()
}

// The working folder may have no path, as when it's been removed. Then the file isn't in it.
data RealPaths { file: Text, working_folder: Text? }

// Returns none for a pipe, such as /dev/stdin, which can be read but isn't in any folder.
fn real_paths(file: cli.File) -> RealPaths? {
  real_file = io.real_path(file.path()) catch e {
    if e.reason is :missing { return none }
    fail Failure.unreadable(e)
  }

  working_folder: Text? = io.real_path(".") catch _ { none }
  RealPaths { file: real_file, working_folder }
}

// A pipe keeps the name that it was given.
pub fn find_location(typed_path: Str, real: RealPaths?) -> Location {
  paths = real else return Location { name: typed_path, is_outside: false }
  location.locate(paths.file, paths.working_folder)
}

// A link may lead to an `__init__.py`, or be one. Only the end of each path matters here.
fn find_packages(typed_path: Str, real: RealPaths?) -> List<Text> {
  spellings: List<Text> = match real {
    some(paths) => [paths.file, "{paths.working_folder else ""}/{typed_path}"]
    none => [typed_path]
  }

  spellings.filter_map(path => submodule.package_of(path))
}
