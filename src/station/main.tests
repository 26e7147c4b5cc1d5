import server/scenarios { CommandResult, run_command }

with scenarios

fn with_station(scene: fn()) {
  scenarios.run(main, autostart: false, files: [("logs/a", "tremor")], scene)
}

test "a caller logs in, reads a range and leaves" {
  with_station(() => {
    digest = "863f81743c31cd191b0772f9539e2e771ede0b601558b88bd78bf4c0262d6998"
    screen = """

      Field logger console
      login: field
      Password:\x20
      station> read a 1 3
      begin #0
      piece a 6 {digest} 1 3 83bde72b
      cmVt
      end #0 f723f5d7
      station> exit

      """
    expect run_command("logs --password lava", input: "field\rlava\rread a 1 3\rexit\rls\r")
      == CommandResult { stdout: screen.replace("\n", "\r\n") }
  })
}
