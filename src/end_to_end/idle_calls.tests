// Calls that get no good reply: --max-idle-time and --max-idle-calls.
import io
import tasks
import server/scenarios { CommandResult, run_command, start_command, wait, write_file }
import /share/frame
import ../main as fieldfetch
import ../station/folder { Folder }
import ./harness { fetch_with, is_delivered, samples, with_station }
import ./stations { scripted_station }

with scenarios

test "it gives up on a line that gets nowhere" {
  with_station(() => {
    write_file("logs/a", samples(1, 5000))
    run = fetch_with("--max-idle-calls 2", each("--hang-up-after 0", "--noise 0.5"))
    expect run.exit_code == 1 and run.stderr.count(" saved 0 bytes") == 2
    expect run.stderr.ends_with("giving up, since the calls are getting nowhere\n")
  })
}

// Prints the text again and again for a day, or until the caller hangs up.
fn babble(text: Str, interval: Duration) -> u8 {
  start = Clock.monotonic()
  while Clock.monotonic() - start < 24h {
    io.write_stdout(text) catch _ { break }
    if tasks.sleep(interval) is not :woke { break }
  }

  0
}

test "a dead line that gives stray bytes is hung up on after ten minutes" {
  scenarios.run(fieldfetch.main, autostart: false, other_programs: _ => babble("~", 1s), () => {
    process = start_command("fetch out --max-calls 1 -- station")
    wait(599s)
    expect process.exit_code() is none
    wait(4s)
    expect process.exit_code() == 1
  })
}

type Junk = silence | stray_bytes | login_prompts | refusals
type GoodReplies = Int where 0 <= it <= 4
type Seconds = Int where 1 <= it < 599  // within the default --max-idle-time

// A station that takes `reply_seconds` over each good reply, and then gives junk at an interval.
data Death {
  has_prompt: Bool,
  good_replies: GoodReplies,
  reply_seconds: Seconds,
  junk: Junk,
  junk_seconds: Seconds,
}

fn dying_station(death: Death) -> u8 {
  interval = Duration.from_seconds(death.junk_seconds)
  if death.has_prompt {
    var logs = Folder.new("logs"), replies = 0
    max_replies: Int? = if death.junk is :refusals { none } else { death.good_replies }
    _ = scripted_station(max_replies: max_replies, request => {
      replies += 1
      is_good = replies <= death.good_replies
      _ = tasks.sleep(if is_good { Duration.from_seconds(death.reply_seconds) } else { interval })
      if is_good { logs.answer(request) } else { :error("busy") }
    })
  }

  match death.junk {
    :silence | :refusals => babble("", interval)
    :stray_bytes => babble("~", interval)
    :login_prompts => babble(frame.login_prompt, interval)
  }
}

test "a call lasts while good replies come, and at most ten minutes more, whatever else does" (
  death: Death,
) {
  scenarios.run(
    fieldfetch.main,
    autostart: false,
    other_programs: _ => dying_station(death),
    () => {
      write_file("logs/a", samples(1, 5000))
      good_replies = if death.has_prompt { death.good_replies } else { 0 }
      process = start_command("fetch out -v --max-calls 1 --timeout 1h -- station")
      wait(Duration.from_seconds(good_replies * death.reply_seconds) + 10m + 3s)
      expect process.exit_code() == 1 and process.stderr().count(": ok\n") == good_replies
    },
  )
}

const impatient: Str = "--max-calls 1 --timeout 200ms --max-idle-time 2s"

test "--max-idle-time counts from the dial, and the usual rules then decide on redialing" {
  scenarios.run(fieldfetch.main, autostart: false, other_programs: _ => babble("~", 100ms), () => {
    start = Clock.monotonic()
    ending = "saved 0 bytes, and no good reply came within --max-idle-time\n"
    expect fetch_with(impatient)
      == CommandResult { exit_code: 1, stderr: "fieldfetch: call 1 {ending}" }
    expect 2s <= Clock.monotonic() - start <= 6s

    run = fetch_with("--max-idle-time 2s --max-idle-calls 3")
    expect run.exit_code == 1 and run.stderr.count(ending) == 3
  })
}

test "a --max-idle-time of zero is refused before the dial" {
  scenarios.run(fieldfetch.main, autostart: false, other_programs: _ => panic("it dialed"), () => {
    run = fetch_with("--max-idle-time 0s")
    expect run.exit_code == 2 and run.stderr.contains("has to be more than 0s")
  })
}

test "a slow call may outlast --max-idle-time, but a single reply may not" {
  with_station(() => {
    write_file("logs/a", samples(1, 3000))
    cut = run_command("fetch other --max-calls 1 --max-idle-time 3s -- station logs --baud 2400")
    expect cut.exit_code == 1 and cut.stderr.ends_with("within --max-idle-time\n")

    start = Clock.monotonic()
    expect fetch_with("--max-calls 1 --max-idle-time 3s", "--baud 9600").exit_code == 0
    expect is_delivered("a") and Clock.monotonic() - start > 5s
  })
}
