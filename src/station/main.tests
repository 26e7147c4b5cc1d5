import server/scenarios { CommandResult, run_command, start_command }

with scenarios

fn with_station(scene: fn()) {
  scenarios.run(main, autostart: false, files: [("logs/a", "tremor")], scene)
}

test "a caller logs in, reads a range and leaves" {
  with_station(() => {
    digest = "863f81743c31cd191b0772f9539e2e771ede0b601558b88bd78bf4c0262d6998"
    screen = """

      Field logger console
      login: field
      Password:\x20
      station> read a 1 3
      begin #0
      piece a 6 {digest} 1 3 83bde72b
      cmVt
      end #0 f723f5d7
      station> exit

      """
    expect run_command("logs --password lava", input: "field\rlava\rread a 1 3\rexit\rls\r")
      == CommandResult { stdout: screen.replace("\n", "\r\n") }
  })
}

test "the call drops after the given number of bytes" {
  with_station(() => {
    process = start_command("logs --hang-up-after 33")
    process.type_text("field\r")
    expect process.wait_for_exit(1s) == 0
    expect process.stdout() == "\r\nField logger console\r\nlogin: fi"
  })
}

test "a slow line takes its time" {
  with_station(() => {
    started = Clock.monotonic()
    expect run_command("logs --baud 100").stdout.size == 31
    expect 3.1s <= Clock.monotonic() - started < 3.2s
  })
}

test "a seed repeats the noise" {
  with_station(() => {
    noisy = run_command("logs --noise 0.3 --seed 5")
    expect noisy == run_command("logs --noise 0.3 --seed 5") and noisy != run_command("logs")
    expect run_command("logs --noise 2").exit_code == 2
  })
}

test "a folder that isn't there is reported at once" {
  with_station(() => {
    expect run_command("log")
      == CommandResult { exit_code: 1, stderr: "station: \"log\": no such file or folder\n" }
  })
}
