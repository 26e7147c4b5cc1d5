import exec { FakeExec, FakeStreams, Script, ScriptStep, Scripts }

with Exec, Scripts = FakeExec.new(), Net = FakeStreams.new()

const about_a: Request = :stat("a", none)

// Calls a station that plays these steps, and then stays silent.
fn call(steps: List<ScriptStep>, talk: fn(edit Session) fails CallEnd) {
  Exec.register("dial", Script { steps: steps + [:read_to_end] })
  with_call(exec.any_program("dial"), 5s, 10m, talk)
}

fn log_in_to(steps: List<ScriptStep>) {
  call(steps, (edit console) => console.log_in(Login { user: "field", password: none }))
}

test "a garbled prompt is asked for again" {
  log_in_to([
    :stdout("lo#in: "),
    :sleep(6s),
    :stdout("\r\nlogin: "),
    :sleep(1s),
    :stdout("field\r\nPassword: "),
    :sleep(1s),
    :stdout("\r\nstation> "),
  ])

  expect Exec.stdin_of(0) == "\rfield\r\r"
}

test "a login ends when it's refused three times, or never answered" {
  refusal: List<ScriptStep> = [:stdout("Login incorrect\r\nlogin: "), :sleep(1s)]
  expect log_in_to(refusal + refusal + refusal) fails CallEnd.login_refused
  expect log_in_to([]) fails CallEnd.no_answer
}

test "a late reply isn't taken for the next one" {
  late = frame.encode(1, ["missing a"])
  next = frame.encode(2, ["missing b"])
  call([:sleep(6s), :stdout(late), :sleep(1s), :stdout(next)], (edit console) => {
    expect console.exchange(about_a) is none
    expect console.exchange(:stat("b", none)) == :missing("b")
  })
}

test "a line that's silent, or that only babbles, ends the call" {
  babble: List<ScriptStep> = [:stdout("~".repeat(60_000))]
  call(if each(true, false) { babble } else { [] }, (edit console) => {
    for _ in 0..2 { expect console.exchange(about_a) is none }
    expect console.exchange(about_a) fails CallEnd.no_answer
  })
}

test "a station that has restarted ends the call" {
  call([:stdout("Field logger console\r\nlogin: ")], (edit console) => {
    expect console.exchange(about_a) fails CallEnd.logged_out
  })
}

test "a hang-up in the middle of a reply ends the call" {
  Exec.register("dial", Script { steps: [:stdout("begin #1\r\nmiss"), :sleep(1s)] })
  with_call(exec.any_program("dial"), 5s, 10m, (edit console) => {
    expect console.exchange(about_a) fails CallEnd.hung_up
  })
}

// The first Enter, typed while the modem was dialing, is answered a round trip after the greeting.
test "a prompt that an early Enter has repeated isn't answered twice" {
  log_in_to([
    :sleep(7s),
    :stdout("login: "),
    :sleep(300ms),
    :stdout("\r\nlogin: "),
    :sleep(300ms),
    :stdout("field\r\nPassword: "),
    :sleep(600ms),
    :stdout("\r\nstation> "),
  ])

  expect Exec.stdin_of(0) == "\rfield\r\r"
}
