// Logs in at the station's console, and runs one command at a time.
import settings
import /share/frame
import /share/protocol { Reply, Request }
import ./line { CallEnd, Line }

// Noise can spoil a right password, so one refusal doesn't end a call.
const max_refusals = 3
const max_login_turns = 30
const max_unanswered = 3

// A prompt counts only once nothing follows it, so that a late one doesn't get the password.
const prompt_settle_time = 100ms

// Room for a banner, or for the echoes and console messages around a reply.
const chatter_bytes = 8192
const max_listed_bytes = 900  // one file's line in a page, with the longest name

pub data Login { user: Text, password: settings.Secret? }

// `timeout` is how long the line may be quiet before a reply is taken to be lost.
pub type Session {
  line: Line,
  timeout: Duration,
  tag: Size = 0,
  unanswered: Size = 0,
  pub readonly bytes_heard: Size = 0,
}

type Prompt = login | password | shell

// Dials, and hangs up once `talk` has returned or failed.
pub fn with_call<E>(
  command: Command,
  timeout: Duration,
  max_idle_time: Duration,
  talk: fn(edit Session) fails E,
) {
  var console = Session { line: Line.dial(command, max_idle_time), timeout }
  talk(edit console) catch e {
    console.hang_up()
    fail e
  }

  console.hang_up()
}

fn Session.hang_up(take self) { @line.hang_up() }

// Only the caller can tell whether a reply passes its checks, and so keeps the call up.
pub fn Session.note_good_reply(edit self, heard_at: MonotonicTime) {
  @line.note_good_reply(heard_at)
}

// For long work between two commands, which mustn't keep the call up either.
pub fn Session.check_time(self) { @line.check_time() }

fn prompt_at_end(input: [u8]) -> Prompt? {
  if input.ends_with(frame.login_prompt) { return :login }
  if input.ends_with(frame.password_prompt) { return :password }
  if input.ends_with(frame.shell_prompt) { :shell } else { none }
}

// A prompt that's out of turn may answer an earlier Enter, with the real one still on its way.
table is_in_turn(prompt: Prompt, is_name_pending: Bool) -> Bool {
  :login    | true  => false
  :password | false => false
  _         | _     => true
}

fn Session.read_to_prompt(self, has_just_typed_name: Bool) -> List<u8> {
  var input = List<u8>()
  while input.size < chatter_bytes {
    is_name_pending = has_just_typed_name and not input.contains(frame.login_refusal)
    is_due = prompt_at_end(input) is some(prompt) and is_in_turn(prompt, is_name_pending)
    wait = if is_due { min(@timeout, prompt_settle_time) } else { @timeout }
    if not @line.receive(edit input, wait) { break }
  }

  input
}

fn Session.type_line(self, text: Str) { @line.send("{text}\r", @timeout) }

pub fn Session.log_in(self, login: Login) {
  var refusals = 0, prompt: Prompt? = none
  for _ in 0..max_login_turns {
    input = @read_to_prompt(has_just_typed_name: prompt == :login)
    if input.contains(frame.login_refusal) { refusals += 1 }
    if refusals == max_refusals { fail CallEnd.login_refused }

    prompt = prompt_at_end(input)
    match prompt {
      some(:shell) => return
      some(:login) => @type_line(login.user)
      some(:password) => @type_line(login.password?.expose() else "")
      none => @type_line("")  // The prompt was lost or garbled, so this asks for another.
    }
  }

  fail CallEnd.no_answer
}

// More than a reply to this request can take, so that a line that babbles isn't heard forever.
fn input_limit(request: Request) -> Int {
  chatter_bytes + match request {
    :list(count, _) => count * max_listed_bytes
    :stat(_, _) => max_listed_bytes
    :read(_, _, length, _) => 2 * length
  }
}

// Returns none if the reply was damaged or lost. Noise may have changed the request on its way, so
// a reply can be intact and still answer some other question.
pub fn Session.exchange(edit self, request: Request) -> Reply? {
  @tag += 1
  @line.send(frame.command_keys(request.text(), @tag), @timeout)

  var input = List<u8>(), received: frame.Received = :incomplete
  while received is :incomplete and input.size < input_limit(request) {
    if not @line.receive(edit input, @timeout) { break }
    received = frame.decode(@tag, input)
  }

  @bytes_heard += input.size
  if received is :incomplete and prompt_at_end(input) is some(:login | :password) {
    fail CallEnd.logged_out
  }

  is_unanswered = received is :incomplete and not 0 < input.size < input_limit(request)
  @unanswered = if is_unanswered { @unanswered + 1 } else { 0 }
  if @unanswered == max_unanswered { fail CallEnd.no_answer }
  if received is :intact(lines) { Reply.parse(lines) } else { none }
}
