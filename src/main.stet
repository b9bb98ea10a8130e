// intake INBOX CATALOG --helper PROGRAM [options]
//
// Reads the command line, and turns the run's result into output and an exit code.
import cli
import error
import io
import settings
import sockets
import system
import ./catalog { Summary }
import ./helpers { Helpers }
import ./inbox { Inbox }
import ./passwords { Passwords }
import ./runner
import ./schedule { Limit }
import ./tree { Budget }

// Opens every file in INBOX, and every file inside those, and catalogs them in the folder CATALOG.
data Options {
  inbox: cli.File,
  catalog: cli.File,
  helpers: Programs,  // a program that opens files. Repeat it to try several in turn
  passwords: cli.File?,  // a file with a password on each line, which may grow during the run
  max_depth: Size = 10,  // how many levels to open below each original
  max_size: ByteCount = ByteCount { bytes: 1 << 30 },  // how much may come out of each original
  jobs: Jobs = 4,  // how many files to work on at once
  queue: Limit = 64,  // take in no new original while this many files are waiting
  timeout: Timeout = 5m,  // how long a helper may take over one file
  retry_failed: Bool,  // give the files that failed in earlier runs another try
  watch: Bool,  // keep running, and take in originals as they arrive
}

Options is cli.Cli {
  inbox as "INBOX"
  catalog as "CATALOG"
  helpers as "--helper PROGRAM"
  passwords as "--passwords FILE"
  max_size as "--max-size SIZE"
  timeout as "--timeout DURATION"
}

type Programs = List<cli.Setting> where not it.is_empty(), "give at least one"
type Jobs = Int where 1 <= it <= 1024  // Each is a process, with several open files.
type Timeout = Duration where it > 0s

data ByteCount { bytes: Size }

ByteCount is Shown {
  fn text(self) -> Text { "{@bytes}" }
}

ByteCount is FromText {
  misfit = "must be a size, such as 500M or 2G"

  fn read(text: Str) -> ByteCount? {
    ByteCount { bytes: try Size.of(try settings.SizeBase.binary.parse_size(text)) }
  }
}

fn run(options: Options) -> Summary {
  (top, folder) = (options.inbox.path(), options.catalog.path())
  if io.is_within(folder, top) or io.is_within(top, folder) {
    fail error.other("the inbox and the catalog can't be inside each other")
  }

  password_file = options.passwords?.path()
  if password_file is some(file) and io.stat(file)?.kind == :file and io.is_within(file, top) {
    fail error.other("the passwords can't be in the inbox, or they'd end up in the catalog")
  }

  passwords = Passwords.load(password_file)
  setup = runner.Setup {
    inbox: Inbox.open(top),
    folder,
    helpers: Helpers {
      programs: options.helpers.map(helper => helper.setting()),
      timeout: options.timeout,
      size_limit: options.max_size.bytes,
    },
    budget: Budget { depth: options.max_depth, size: options.max_size.bytes },
    workers: options.jobs,
    queue_limit: options.queue,
    retries_failures: options.retry_failed,
    watches: options.watch,
  }

  setup.helpers.check_exist()
  io.make_folders(folder)
  _lock = io.lock("{folder}/", 0s) catch io.Error { reason: :busy, .. } {
    fail error.other("another intake is using this catalog")
  }

  runner.run(setup, passwords)
}

fn run_and_report(options: Options) -> u8 {
  summary = run(options) catch e { return io.report(2, "intake: {e}") }
  for line in summary.lines { Console.print(line) }
  if summary.is_complete { 0 } else { 1 }
}

// How long there is after a signal to stop the helpers and write the catalog.
const grace = 1m

fn main() -> u8 {
  // The catalog holds what was in locked files.
  system.private_file_modes()
  options = cli.read<Options>("intake") catch e { return cli.report(e) }
  (exit_code, received) =
    sockets.until_signal([:int, :term, :hup], grace, () => run_and_report(options))
  if received is some(signal) { Signals.exit_with_signal(signal) }
  exit_code
}
