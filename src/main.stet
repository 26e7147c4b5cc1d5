// fieldfetch: recovers a field logger's data files through its text console.
import cli
import exec
import io
import settings
import sockets
import system
import ./archive { Archive }
import ./bookmark { Bookmark }
import ./calls { CallCount, Plan }
import ./choice { Choice, Pattern }
import ./delivery
import ./fetcher { Fetcher }
import ./gap_map
import ./journal { Journal }
import ./line { CannotDial }
import ./output
import ./reuse { Reuse }
import ./session { Login }
import ./spool
import ./stretches

const exit_unfinished: u8 = 1
const exit_cannot_start: u8 = 2
const exit_disk_failed: u8 = 3

const signal_grace = 30s  // to hang up and write the map

type Timeout = Duration where it > 0s, "has to be more than 0s"

// Nothing else changes the output folder, apart from what the dialing program may do.
claim never uses files except [
  files.read,
  exec.start,
  Journal.open,
  Journal.record,
  Bookmark.save,
  delivery.deliver,
  delivery.sync_earlier_renames,
  stretches.write,
  output.write_map,
]

// Only `output.finish` can have a file's pieces forgotten.
claim before Journal.record(_, events) {
  every event in events {
    if event is :failed_check(name) {
      any delivery.deliver(_, _, checked) returned :failed_check { checked == name }
    }
  }
}

claim never uses Journal.note_failed_check except [output.finish]

// Bytes are reused only where their claims say on what evidence.
claim never uses Journal.keep_reused except [Reuse.fill]
claim never uses Reuse.fill except [Reuse.take_copy, Reuse.take_saved]
claim never uses Reuse.take_copy except [Reuse.take_whole, Reuse.take_answer]
claim never uses Reuse.take_saved except [Reuse.take_from_map, Reuse.take_answer]

// Recovers a field logger's data files through its text console.
type Action =
  // call the station by running PROGRAM, and fetch its files into FOLDER
  | fetch(folder: cli.File, program: cli.Setting, arguments: List<Text>, FetchOptions)
  // print the map of the gaps in FOLDER
  | map(folder: cli.File)

data FetchOptions {
  have: cli.File?,                 // a folder of copies. What they have right isn't fetched
  only: List<Pattern>,             // fetch just the files that match. * is any run of characters
  user: Text = "field",            // the name to log in with. Its password is in STATION_PASSWORD
  timeout: Timeout = 5s,           // how long the line may be quiet before a reply counts as lost
  max_idle_time: Timeout = 10m,    // hang up once this long has passed with no good reply
  max_calls: CallCount?,           // stop after this many calls
  max_idle_calls: CallCount = 10,  // give up after this many calls in a row that get no answer
  redial_wait: Duration = 10s,     // the pause between calls
  verbose: Bool,                   // print each command, and what came of it
}

Action is cli.Cli

FetchOptions is cli.Cli {
  have as "--have ARCHIVE", only as "--only PATTERN", verbose as "-v --verbose"
}

// The archive and the output folder are the same, or one is inside the other.
type Nested {}

fn open_archive(have: cli.File?, folder: Path) -> Archive {
  path = have?.path() else return Archive.empty()
  if io.is_within(path, folder) or io.is_within(folder, path) { fail Nested {} }
  Archive.open(path)
}

fn report_ending(work: Fetcher) {
  if work.has_given_up_listing() {
    Log.line("fieldfetch: files keep going or being replaced, so some may not have been listed")
  }

  if work.reuse.bytes_filled > 0 {
    Log.line("fieldfetch: reused {work.reuse.bytes_filled} bytes")
  }

  for pattern in work.unmatched.in_whole {
    Log.line("fieldfetch: no file matches {system.unquoted_line(pattern)}")
  }
}

fn run_spooled(edit work: Fetcher, command: Command, plan: Plan) {
  with spool.Backlog = spool.new_backlog() {
    spool.print_during(() => {
      with Console = spool.Output {}, Log, Stderr = spool.Errors {} {
        calls.run(edit work, command, plan)
      }
    })
  }
}

fn fetch(folder: Path, command: Command, options: FetchOptions) -> u8 {
  claim if succeeds and result == 0 { last Fetcher.has_everything returned true }

  login = Login { user: options.user, password: settings.secret("STATION_PASSWORD") }
  plan = Plan {
    login,
    timeout: options.timeout,
    max_idle_time: options.max_idle_time,
    max_calls: options.max_calls,
    max_idle_calls: options.max_idle_calls,
    redial_wait: options.redial_wait,
    is_verbose: options.verbose,
  }

  copies = open_archive(options.have, folder) catch e {
    return match e {
      Nested {} =>
        io.report(exit_cannot_start, "fieldfetch: the archive overlaps the output folder")
      io.Error(failure) => io.report(exit_cannot_start, "fieldfetch: {failure}")
    }
  }

  chosen = Choice { patterns: options.only }
  var work = Fetcher.open(folder, copies, chosen) catch io.Error { reason: :busy, .. } {
    return io.report(exit_cannot_start, "fieldfetch: another fetch is using that folder")
  }

  (_, signal) = sockets.until_signal(
    [:int, :term, :hup],
    signal_grace,
    () => run_spooled(edit work, command, plan),
  ) catch e {
    code = match e {
      CannotDial { reason } =>
        io.report(exit_cannot_start, "fieldfetch: the dialing program can't be run: {reason}")
      io.Error(failure) => io.report(exit_disk_failed, "fieldfetch: {failure}")
    }

    report_ending(work)
    return code
  }

  report_ending(work)
  if signal is some(received) { Signals.exit_with_signal(received) }
  if work.has_everything() { 0 } else { exit_unfinished }
}

fn print_map(folder: Path) -> u8 {
  io.write_stdout(gap_map.text(journal.read_catalog(folder)))
  0
}

fn main() -> u8 {
  action = cli.read<Action>("fieldfetch") catch e { return cli.report(e) }
  match action {
    :fetch(folder, program, arguments, options) =>
      fetch(folder.path(), exec.any_program(program.setting(), arguments), options)
    :map(folder) => print_map(folder.path())
  } catch e {
    io.report(exit_disk_failed, "fieldfetch: {e}")
  }
}
