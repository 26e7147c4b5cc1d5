// The program as a whole. The tests of each subject are in a file of their own, in end_to_end/.
import file_details
import tasks
import unix
import server/scenarios {
  CommandResult, main_host, read_file, read_file_bytes, run_command, start_command, wait,
  write_file,
}
import ./end_to_end/harness { fetch_with, map_header, samples, with_station }
import ./end_to_end/run_log { reads, totals }

with scenarios

test "every file is delivered, the newest first and from its end" {
  with_station(() => {
    write_file("logs/old", samples(1, 700))
    wait(1m)
    write_file("logs/new é #1", samples(2, 3000))
    write_file("logs/empty", "")

    run = fetch_with("-v")
    expect run.exit_code == 0
    expect run.stdout
      == "delivered empty (0 bytes)\ndelivered new%20%C3%A9%20%231 (3,000 bytes)\ndelivered old (700 bytes)\n"
    expect reads(run).first() is some(first)
      and first.offset > 0
      and first.offset + first.length == 3000
    expect read_file_bytes("out/files/old") == samples(1, 700)
    expect read_file_bytes("out/files/new é #1") == samples(2, 3000)
    expect read_file("out/gaps.txt") == run_command("map out").stdout

    again = fetch_with("-v")
    expect again.exit_code == 0 and again.stdout == "" and reads(again).is_empty()
  })
}

test "the station's links and subfolders aren't seen" {
  with_station(() => {
    write_file("logs/a", "tremor")
    write_file("logs/folder/b", "tilt")
    main_host().run_function(() => file_details.make_symlink("a", "logs/link") catch _ {
      panic("the disk has links")
    })

    expect totals(fetch_with()) == (0, 6, 0)
    expect read_file("out/gaps.txt") == map_header + "a 1 complete 6/6\n"
  })
}

test "mistakes have their own exit codes" {
  with_station(() => {
    expect run_command("fetch out").exit_code == 2
    expect fetch_with("--timeout 0s").exit_code == 2
    expect run_command("map nowhere").exit_code == 3
    Exec.only_scripts = true
    expect fetch_with() == CommandResult {
      exit_code: 2,
      stderr: "fieldfetch: the dialing program can't be run: no such file or folder\n",
    }
  })
}

test "a signal ends the run with an up-to-date map" {
  with_station(() => {
    write_file("logs/a", samples(1, 5000))
    process = start_command("fetch out -- station logs --baud 9600")
    wait(3s)
    signal = each(unix.SignalKind.int, :term, :hup)
    process.signal(signal)
    expect process.wait_for_exit(3s) == Int(signal.exit_code())
    expect process.stderr().ends_with("the run was interrupted\n")
    expect read_file("out/gaps.txt") is some(map) and map.contains("a 1 partial")
    expect read_file("out/gaps.txt") == run_command("map out").stdout
  })
}

test "of two fetches into one folder, one does the work" {
  with_station(() => {
    write_file("logs/a", samples(1, 1500))
    runs = simulate(only: [], () => tasks.map_index(2, _ => fetch_with("-v")))
    expect runs.all(run => {
      run.exit_code == 0 or run.stderr == "fieldfetch: another fetch is using that folder\n"
    })

    // A simulation can hold the station up past the timeout, and then a read has to be repeated.
    expect runs.flat_map(reads).filter(it => it.is_answered).sum(it => it.length) == 1500
    expect read_file_bytes("out/files/a") == samples(1, 1500)
  })
}
