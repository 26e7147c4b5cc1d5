// Calls the station, and runs the fetcher's steps over the line.
import io
import /share/protocol
import ./fetcher { Fetcher }
import ./line { CallEnd }
import ./session { Login, Session }

// After this many, a new call is likelier to help than another try.
const max_errors_in_a_row = 30

pub data Plan { login: Login, timeout: Duration, is_verbose: Bool }

fn converse(edit work: Fetcher, edit console: Session, plan: Plan) {
  console.log_in(plan.login)
  var errors = 0
  while work.next_step() is some(step) {
    heard_before = console.bytes_heard
    reply = console.exchange(step.request())
    is_answer = work.take_reply(step, reply, console.bytes_heard - heard_before)
    if plan.is_verbose { log_exchange(step.request(), reply, is_answer) }
    errors = if is_answer { 0 } else { errors + 1 }
    if errors == max_errors_in_a_row { fail CallEnd.too_many_errors }
  }
}

fn log_exchange(request: protocol.Request, reply: protocol.Reply?, is_answer: Bool) {
  outcome: Text = match reply {
    none => "damaged or lost"
    some(:error(message)) => "refused: {message}"
    some(_) => if is_answer { "ok" } else { "not what was asked for" }
  }

  io.print_error("{request.text()}: {outcome}")
}

pub fn make_call(edit work: Fetcher, command: Command, plan: Plan) {
  saved_before = work.bytes_saved
  var console = Session.dial(command, plan.timeout), ending: LogLine = "nothing is left to ask for"
  converse(edit work, edit console, plan) catch CallEnd(end) { ending = end.reason }
  console.hang_up()
  work.update_output()
  Log.line("fieldfetch: saved {work.bytes_saved - saved_before} bytes, and then {ending}")
}
