// Calls the station, as often as it takes, and runs the fetcher's steps over the line.
import io
import tasks
import /share/protocol { Name }
import ./fetcher { Fetcher }
import ./line { CallEnd }
import ./session { Login, Session }

// After this many, a new call is likelier to help than another try.
const max_errors_in_a_row = 30

pub type CallCount = Int where it >= 1

// An idle call is one in which no command got a good reply.
pub data Plan {
  login: Login,
  timeout: Duration,
  max_idle_time: Duration,
  max_calls: CallCount?,
  max_idle_calls: CallCount,
  redial_wait: Duration,
  is_verbose: Bool,
}

// Repeats `part` until it returns false. A cancel stops the work between two parts.
fn work_in_parts<E>(part: fn() -> Bool fails E) {
  while tasks.yield_now() and tasks.uncanceled(forever, part) {}
}

// A large archive takes long to hash, and that mustn't keep the call up.
fn reuse_in_call(edit work: Fetcher, console: Session, name: Name) {
  work_in_parts(() => {
    console.check_time()
    work.reuse_some(name)
  })

  console.check_time()
}

fn converse(edit work: Fetcher, edit console: Session, plan: Plan) {
  // What's sent is the step that the fetcher has just chosen.
  claim before Session.exchange(_, request) {
    last Fetcher.next_step returned some(step) and request == step.request()
  }

  // Only a chosen file is read, or gets a stat that isn't to look into a change.
  claim before Session.exchange(_, request) {
    if request is :stat(file, _) | :read(file, _, _, _) {
      (old work).chosen.has(file) or last Fetcher.next_step returned some(:stat(_, _))
    }
  }

  // Nothing is read of a file while it may yet get bytes that we already have.
  claim before Session.exchange(_, request) {
    if request is :read(file, _, _, _) {
      last Fetcher.may_reuse(_, checked) returned false and checked == file
    }
  }

  // Only a good reply keeps the call up.
  claim before Session.note_good_reply(_, _) { last Fetcher.take_reply returned true }

  console.log_in(plan.login)
  var errors = 0, bytes_answered: Size = 0
  while work.next_step() is some(step) {
    invariant work.chosen == (old work).chosen

    if step.turn() is some(name) and work.may_reuse(name) {
      reuse_in_call(edit work, console, name)
      continue
    }

    heard_before = console.bytes_heard
    reply = console.exchange(step.request()) catch end {
      work.note_cut(bytes_answered)
      fail end
    }

    (heard, heard_at) = (console.bytes_heard - heard_before, Clock.monotonic())
    is_good = tasks.uncanceled(forever, () => work.take_reply(step, reply, heard))
    if is_good {
      console.note_good_reply(heard_at)
      bytes_answered += heard
    }

    if plan.is_verbose { log_exchange(step.request(), reply, is_good) }
    errors = if is_good { 0 } else { errors + 1 }
    if errors == max_errors_in_a_row { fail CallEnd.too_many_errors }
  }
}

fn log_exchange(request: protocol.Request, reply: protocol.Reply?, is_good: Bool) {
  outcome: Text = match reply {
    none => "damaged or lost"
    some(:error(message)) => "refused: {message}"
    some(_) => if is_good { "ok" } else { "not what was asked for" }
  }

  io.print_error("{request.text()}: {outcome}")
}

// Returns why the call ended.
fn make_call(edit work: Fetcher, command: Command, plan: Plan) -> LogLine {
  work.begin_call()
  session.with_call(
    command,
    plan.timeout,
    plan.max_idle_time,
    (edit console) => converse(edit work, edit console, plan),
  ) catch CallEnd(end) {
    return end.reason
  }

  "nothing was left to ask for"
}

// What's hashed before the dial costs no time on the line. Nothing is taken yet, since the call may
// show that a file has been replaced or has gone.
fn hash_copies(edit work: Fetcher) {
  for name in work.unfinished() {
    tasks.uncanceled(forever, () => work.look_again(name))
    work_in_parts(() => work.hash_next(name))
  }
}

// The files whose turn hasn't come needn't wait for another call.
fn reuse_the_rest(edit work: Fetcher) {
  for name in work.unfinished() { work_in_parts(() => work.reuse_some(name)) }
}

// Calls until there's nothing left to ask for, or the plan says to stop. A cancel ends the waits on
// the line, but not the work on the disk.
pub fn run(edit work: Fetcher, command: Command, plan: Plan) {
  var calls = 0, idle_calls = 0
  loop {
    hash_copies(edit work)
    if tasks.is_canceled() { return }
    (saved_before, replies_before) = (work.bytes_saved, work.good_replies)
    ending = make_call(edit work, command, plan)
    reuse_the_rest(edit work)
    tasks.uncanceled(forever, () => work.end_call())
    calls += 1
    idle_calls = if work.good_replies == replies_before { idle_calls + 1 } else { 0 }
    Log.line("fieldfetch: call {calls} saved {work.bytes_saved - saved_before} bytes, and {ending}")

    if work.next_step() is none or calls == plan.max_calls or tasks.is_canceled() { return }
    if idle_calls == plan.max_idle_calls {
      Log.line("fieldfetch: giving up, since the calls are getting nowhere")
      return
    }

    if tasks.sleep(plan.redial_wait) is not :woke { return }
  }
}
