// These tests run the real fetcher against the real station, on a simulated machine.
import random
import server/scenarios { CommandResult, read_file, read_file_bytes, run_command, wait, write_file }
import ./station/main as station

with scenarios

const map_header: Str = "# name generation state saved/size gaps\n"

fn with_station(scene: fn()) {
  scenarios.run(main, autostart: false, other_programs: _ => station.main(), scene)
}

fn samples(seed: Int, size: Size) -> List<u8> {
  var rng = random.new(seed)
  rng.bytes(size)
}

fn fetch_with(options: Str = "", line: Str = "") -> CommandResult {
  run_command("fetch out {options} -- station logs {line}")
}

// The offset and the length of each read in a verbose run.
fn reads(run: CommandResult) -> List<(Text, Int, Int)> {
  run.stderr.lines().filter_map(text => {
    ["read", name, offset, length, ..] = text.words().list() else return none
    (copy name, try offset.to_int(), try length.to_int())
  })
}

test "every file is delivered, the newest first and from its end" {
  with_station(() => {
    write_file("logs/old", samples(1, 700))
    wait(1m)
    write_file("logs/new é #1", samples(2, 3000))
    write_file("logs/empty", "")

    run = fetch_with("-v")
    expect run.exit_code == 0
    expect run.stdout
      == "delivered empty (0 bytes)\ndelivered new%20%C3%A9%20%231 (3,000 bytes)\ndelivered old (700 bytes)\n"
    expect reads(run)[0] is (_, offset, length) and offset > 0 and offset + length == 3000
    expect read_file_bytes("out/files/old") == samples(1, 700)
    expect read_file_bytes("out/files/new é #1") == samples(2, 3000)
    expect read_file("out/gaps.txt") == run_command("map out").stdout

    again = fetch_with("-v")
    expect again.exit_code == 0 and again.stdout == "" and reads(again).is_empty()
  })
}

test "pieces grow on a clean line, and shrink on a noisy one" {
  with_station(() => {
    write_file("logs/a", samples(1, 20_000))
    expect reads(fetch_with("-v")).any(((_, _, length)) => length > 1000)

    write_file("logs/b", samples(2, 5000))
    noisy = fetch_with("-v", "--noise 0.003 --seed 1")
    expect noisy.exit_code == 0 and read_file_bytes("out/files/b") == samples(2, 5000)
    expect reads(noisy).last_items(20).all(((_, _, length)) => length < 300)
  })
}

test "the password comes from the environment, and is never printed" {
  with_station(() => {
    write_file("logs/a", "tremor")
    refused = run_command("STATION_PASSWORD=ash fetch out -v -- station logs --password lava")
    expect refused.exit_code == 1 and refused.stderr.contains("the login was refused")

    accepted = run_command("STATION_PASSWORD=lava fetch out -v -- station logs --password lava")
    expect accepted.exit_code == 0 and not accepted.stderr.contains("lava")
  })
}

test "mistakes have their own exit codes" {
  with_station(() => {
    expect run_command("fetch out").exit_code == 2
    expect fetch_with("--timeout 0s").exit_code == 2
    expect run_command("map nowhere").exit_code == 3
    Exec.only_scripts = true
    expect fetch_with() == CommandResult {
      exit_code: 2,
      stderr: "fieldfetch: the dialing program can't be run: no such file or folder\n",
    }
  })
}
