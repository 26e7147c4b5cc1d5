// One call to the station: a program of the user's, such as cu, at the other end of a
// pseudo-terminal. The call lasts as long as the program does.
import exec
import net
import system
import tasks

const read_bytes = 4096
const hang_up_grace = 2s

pub table CallEnd | reason: LogLine {
  hung_up         | "the line hung up"
  no_answer       | "the station doesn't answer"
  login_refused   | "the login was refused"
  logged_out      | "the station logged us out"
  too_many_errors | "too many replies in a row were damaged or wrong"
  idle            | "no good reply came within --max-idle-time"
  interrupted     | "the run was interrupted"
}

pub data CannotDial { reason: system.FsError }

// Dropping a line would kill its program at once, so every call has to end in `hang_up`.
// No wait goes on past `max_idle_time` after `idle_since`, which is the dial or the last good
// reply.
pub unique type Line {
  child: exec.Child,
  terminal: net.ConnId,
  max_idle_time: Duration,
  idle_since: MonotonicTime,
} must finish

// As on a serial line, the terminal neither echoes nor translates, and no byte is a signal.
fn raw_modes() -> exec.TerminalModes {
  var modes = exec.TerminalModes {}
  modes.set([:icanon, :echo, :isig, :iexten, :icrnl, :ixon, :opost], false)
  modes
}

pub fn Line.dial(command: Command, max_idle_time: Duration) -> Line {
  options = exec.Start {
    input: :terminal,
    output: :terminal,
    error: :inherit,
    terminal_modes: raw_modes(),
    group: :tree(hang_up_grace),  // A script exits at once, before the program that it ran.
  }

  idle_since = Clock.monotonic()
  child = match exec.start(command, options) {
    :started(started) => started
    :not_runnable => fail CannotDial { reason: :invalid }
    :failed(reason) => fail CannotDial { reason }
  }

  terminal = Exec.stream(child, :input) else panic("the child's input is a terminal")
  Line { child, terminal, max_idle_time, idle_since }
}

pub fn Line.note_good_reply(edit self, heard_at: MonotonicTime) { @idle_since = heard_at }

fn Line.time_left(self) -> Duration { max(@max_idle_time - (Clock.monotonic() - @idle_since), 0s) }

// Fails if the call has to end.
pub fn Line.check_time(self) {
  if tasks.is_canceled() { fail CallEnd.interrupted }
  if @time_left() == 0s { fail CallEnd.idle }
}

// Every wait on the line goes through here.
fn Line.limit_wait<R>(self, timeout: Duration, wait: fn() -> R) -> R {
  outcome = tasks.limit_waits(min(timeout, @time_left()), wait)
  @check_time()
  outcome
}

pub fn Line.send(self, keys: [u8], timeout: Duration) {
  match @limit_wait(timeout, () => Net.write(@terminal, keys)) {
    :sent => {}
    :timed_out | :canceled => fail CallEnd.no_answer
    :closed | :malformed => fail CallEnd.hung_up
  }
}

// Adds the next bytes to `input`. Returns false if the line stays quiet for the whole timeout.
pub fn Line.receive(self, edit input: List<u8>, timeout: Duration) -> Bool {
  match @limit_wait(timeout, () => Net.read(@terminal, edit input, read_bytes)) {
    :ok(_) => true
    :timed_out | :canceled => false
    :closed | :malformed => fail CallEnd.hung_up
  }
}

// Gives the program time to release its modem before it's killed.
pub fn Line.hang_up(take self) {
  Line { child, terminal, .. } = take self
  Net.close(terminal)
  _ = exec.stop(child, :hup, hang_up_grace)
}
