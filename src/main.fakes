// Runs the whole command on a fake disk, for main.tests and the tests in command/.
import system { FakeDisk, FakeEnv, FakeLog, FakeStdout }

pub const sample = "def f(a):\n    b = a + 1\n    yield b\n    if a:\n        c = b\n    print(c)\n"

pub const account_py = """
  class Base:
      def describe(self):
          return "account"


  class Account(Base):
      __limit = 100

      def describe(self):
          text = super().describe()
          text += f" up to \{self.__limit}"
          return text.title()

  """

fn files() -> FakeDisk {
  var disk = FakeDisk.new()
  disk.files["f.py"] = copy sample.bytes
  disk.files["marked.py"] = concat([patch.byte_order_mark, sample])
  disk.files["flat.py"] = copy "x = 1\n".bytes
  disk.files["broken.py"] = copy "x = 1\ndef f(:\n".bytes
  disk.files["latin.py"] = concat(["# ", [0xe9], "\n"])
  disk.files["both.py"] = concat([patch.byte_order_mark, "# coding: latin-1\n", sample])
  disk
}

with Env = FakeEnv.new(),
  Fs, Disk, FileInfo, FileControl = files(),
  Log = FakeLog.new(),
  Stdout, Console = FakeStdout.new()

// Returns the exit code and the messages.
pub fn command(arguments: Str) -> Text {
  Env.arguments = arguments.words().map(word => copy word)
  code = main()
  "{code} {Log.lines.join("|").replace("extract-function: ", "")}".trim()
}
