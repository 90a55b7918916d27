// Decides which folder a patch is for, and what the file is called from there.

// `name` leads to the file from the working folder, or from the root if the file is outside that.
pub data Location { name: Text, is_outside: Bool }

// Both paths are real: they're absolute, with no link, `.` or `..`. Only the root ends in a slash.
pub fn locate(file: Str, working_folder: Str?) -> Location {
  claim result.is_outside == not (working_folder is some(folder) and is_inside(file, folder))
  claim if result.is_outside {
    result.name == file
  } else {
    working_folder is some(folder) and file.bytes == with_slash(folder) + result.name
  }

  if working_folder is some(folder)
      and file.strip_prefix(if folder == "/" { "/" } else { "{folder}/" }) is some(name) {
    return Location { name, is_outside: false }
  }

  Location { name: file, is_outside: true }
}

spec fn is_inside(file: [u8], folder: [u8]) -> Bool { file.starts_with(with_slash(folder)) }

spec fn with_slash(folder: [u8]) -> [u8] {
  if folder == "/" { folder } else { folder + "/" }
}
