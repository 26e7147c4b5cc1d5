// An ordinary print stops the whole program while nobody reads it, and that would keep a call up.
// So lines wait here, in order, for a task of their own to print them.
import exec
import io
import net
import queue { Queue }
import system
import tasks

type Printed = output(List<u8>) | error(List<u8>)

pub shared port Backlog = Queue<Printed> { handle }

pub fn new_backlog() -> Queue<Printed> { Queue.new(Size.max_items()) }

fn backlog(take request: queue.Request<Printed>) -> queue.Response<Printed> {
  Backlog.handle(request)
}

fn add(take line: Printed) {
  if not queue.try_put(backlog, line) { panic("the backlog is open, and has no limit") }
}

// These add to the backlog whatever is printed to each stream.
pub data Output {}
pub data Errors {}

pub Output is Console {
  fn print(self, text: Str) { add(:output("{text}\n".into_bytes())) }
  fn line(self, line: LogLine) { @print(line) }
}

pub Errors is Log {
  forward is_enabled
  fn line(self, line: LogLine) { add(:error("{line}\n".into_bytes())) }
  fn record(self, record: system.LogRecord) { @line(record.text()) }
}

pub Errors is Stderr {
  fn write(self, bytes: [u8]) -> Stderr.write {
    add(:error(bytes))
    :done
  }
}

fn write_output(bytes: [u8]) {
  io.write_stdout(bytes) catch _ {
    // An ordinary print fails at once too, and ends the run as usual: with 101 for lost output, or
    // as if by a signal if the reader has gone. A flush here would take that signal away.
    Stdout.write(bytes)
  }
}

fn print_backlog() {
  errors = Exec.standard_stream(:error)
  while queue.pop(backlog) is :ok(line) {
    match line {
      :output(bytes) => write_output(bytes)
      :error(bytes) => if errors is :ok(stream) {
        _ = Net.write(stream, bytes)
      } else {
        _ = Stderr.write(bytes)
      }
    }
  }
}

// Prints the backlog as `work` adds to it. Even if that fails or is canceled, all of it is printed.
pub fn print_during<E>(work: fn() fails E) {
  _ = tasks.all(
    () => {
      work() catch e {
        queue.close(backlog)
        fail e
      }

      queue.close(backlog)
    },
    () => tasks.uncanceled(forever, print_backlog),
  )
}
