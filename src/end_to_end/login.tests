// Logging in at the console.
import io
import tasks
import server/scenarios { CommandResult, read_file, run_command, write_file }
import /share/frame
import ../main as fieldfetch
import ../station/shell { Account, Shell }
import ./harness { fetch_with, map_header, with_station }
import ./run_log { totals }

with scenarios

test "the password comes from the environment, and is never printed" {
  with_station(() => {
    write_file("logs/a", "tremor")
    refused = run_command("STATION_PASSWORD=ash fetch out -v -- station logs --password lava")
    expect refused.exit_code == 1 and refused.stderr.contains("the login was refused")

    accepted = run_command("STATION_PASSWORD=lava fetch out -v -- station logs --password lava")
    expect accepted.exit_code == 0 and not accepted.stderr.contains("lava")
  })
}

test "a wrong user is refused until the run gives up, and --user gives the right one" {
  with_station(() => {
    write_file("logs/a", "tremor")
    expect fetch_with("--max-idle-calls 2", "--user ops") == CommandResult {
      exit_code: 1,
      stderr: "fieldfetch: call 1 saved 0 bytes, and the login was refused\n"
        + "fieldfetch: call 2 saved 0 bytes, and the login was refused\n"
        + "fieldfetch: giving up, since the calls are getting nowhere\n",
    }

    expect read_file("out/gaps.txt") == map_header
    expect totals(fetch_with("--user ops", "--user ops")) == (0, 6, 0)
  })
}

type DialMs = Int where 0 <= it <= 60_000
type RoundTripMs = Int where 0 <= it <= 4500  // within the default timeout

// A console that doesn't greet its caller prints nothing until Enter is pressed.
data Link { dial_ms: DialMs, round_trip_ms: RoundTripMs, has_greeting: Bool }

// A station at the far end of a link. Keys that are typed during the dialing wait for it to end.
fn distant_station(link: Link) -> u8 {
  var console = Shell.new(Account { user: "field", password: "lava" }, "logs")
  var on_the_way = Deque<(MonotonicTime, Text)>()
  _ = tasks.sleep(Duration.from_ms(link.dial_ms))
  if link.has_greeting {
    on_the_way.push_back((Clock.monotonic(), console.greeting()))
  }

  loop {
    wait_time = if on_the_way.first() is some((due, _)) { due - Clock.monotonic() } else { 1h }
    match tasks.limit_waits(max(wait_time, 0s), () => Stdin.read(1024)) {
      :ok(keys) => {
        due = Clock.monotonic() + Duration.from_ms(link.round_trip_ms)
        on_the_way.push_back((due, keys.map(key => console.press(key)).join("")))
      }
      :timed_out | :canceled => {
        (_, text) = on_the_way.pop_front() else return 0
        {
          io.write_stdout(text)
          io.open_to_write("screen").add(text)
        } catch _ {
          return 0
        }
      }
      else => return 0
    }
  }
}

test "one call logs in and never shows the password, however slow the dial and the line" (
  link: Link,
) {
  scenarios.run(
    fieldfetch.main,
    autostart: false,
    other_programs: _ => distant_station(link),
    () => {
      write_file("logs/a", "tremor")
      write_file("screen", "")
      expect run_command("STATION_PASSWORD=lava fetch out --max-calls 1 -- station").exit_code == 0
      screen = read_file("screen") else panic("the station keeps what it printed")
      expect screen.contains(frame.shell_prompt)
      expect not screen.contains("lava") and not screen.contains(frame.login_refusal)
    },
  )
}
