// A simulated field logger. One run is one call to its console, on standard input and output.
import cli
import io
import ./shell { Account, Shell }

const ctrl_c: u8 = 0x03

// Plays a field logger's console, with the files in FOLDER as its data. Ctrl-C hangs up.
data Options {
  folder: cli.File,
  user: Text = "field",  // the name to log in with
  password: Text = "",   // its password
}

Options is cli.Cli { folder as "FOLDER" }

fn take_call(options: Options) {
  account = Account { user: options.user, password: options.password }
  var console = Shell.new(account, options.folder.path())
  io.write_stdout(console.greeting())

  while not console.has_ended() {
    keys = io.read_stdin_chunk() else return
    var output = ""
    for key in keys {
      if key == ctrl_c { return }
      output.add(console.press(key))
    }

    io.write_stdout(output)
  }
}

fn main() -> u8 {
  options = cli.read<Options>("station") catch e { return cli.report(e) }

  // The console echoes and edits lines by itself, as one at the end of a serial line would.
  if Terminal.is_terminal(:input) and Terminal.set_input_mode(:raw) is :failed(reason) {
    return io.report(1, "station: the terminal can't be set up: {reason}")
  }

  take_call(options) catch e {
    return if e.reason is :closed { 0 } else { io.report(1, "station: {e}") }
  }

  0
}
