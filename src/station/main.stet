// A simulated field logger. One run is one call to its console, on standard input and output.
import cli
import io
import random
import tasks
import ./noise { Noise }
import ./shell { Account, Shell }

const ctrl_c: u8 = 0x03
const bits_per_byte = 10  // with a start bit and a stop bit
const writes_per_second = 50

type Baud = Int where it >= 1

// Plays a field logger's console, with the files in FOLDER as its data. Ctrl-C hangs up.
data Options {
  folder: cli.File,
  user: Text = "field",     // the name to log in with
  password: Text = "",      // its password
  noise: noise.Rate = 0.0,  // the chance that a byte is damaged, in either direction
  seed: Int?,               // makes the noise the same in each run
  hang_up_after: Size?,     // drop the call after sending this many bytes
  baud: Baud?,              // send no faster than this
}

Options is cli.Cli { folder as "FOLDER" }

// The line from the station to its caller. `bytes_left` is how much it carries before it drops.
type Downlink { noise: Noise, baud: Baud?, bytes_left: Size? }

fn Downlink.is_up(self) -> Bool { @bytes_left != 0 }

fn Downlink.send(edit self, text: Str) {
  var bytes = @noise.garble(text)
  if @bytes_left is some(left) {
    bytes.truncate(left)
    @bytes_left = left - bytes.size
  }

  baud = @baud else return io.write_stdout(bytes)
  for burst in bytes.chunks(max(baud / bits_per_byte / writes_per_second, 1)) {
    _ = tasks.sleep(1s * (burst.size * bits_per_byte) / baud)
    io.write_stdout(burst)
  }
}

fn take_call(options: Options) {
  _ = io.list_names(options.folder.path())  // A mistyped folder is reported before the login.

  seed = options.seed else Random.below(1 << 62)
  var uplink = Noise.new(options.noise, random.stream(seed, 0))
  var downlink = Downlink {
    noise: Noise.new(options.noise, random.stream(seed, 1)),
    baud: options.baud,
    bytes_left: options.hang_up_after,
  }

  account = Account { user: options.user, password: options.password }
  var console = Shell.new(account, options.folder.path())
  downlink.send(console.greeting())

  while downlink.is_up() and not console.has_ended() {
    keys = io.read_stdin_chunk() else return
    if keys.has(ctrl_c) { return }
    var output = ""
    for key in uplink.garble(keys) { output.add(console.press(key)) }
    downlink.send(output)
  }
}

fn main() -> u8 {
  options = cli.read<Options>("station") catch e { return cli.report(e) }

  // The console echoes and edits lines by itself, as one at the end of a serial line would.
  if Terminal.is_terminal(:input) and Terminal.set_input_mode(:raw) is :failed(reason) {
    return io.report(1, "station: the terminal can't be set up: {reason}")
  }

  take_call(options) catch e {
    return if e.reason is :closed { 0 } else { io.report(1, "station: {e}") }
  }

  0
}
