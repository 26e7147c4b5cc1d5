// Files that wait or are left for the next run: those that keep being replaced, can't be read or
// fail their final check.
import server/scenarios {
  main_host, read_file, read_file_bytes, remove_file, run_command, start_command, wait, write_file,
}
import ../main as fieldfetch
import ./harness {
  delivered_names, fetch_with, have, is_delivered, map_header, one_call, samples, with_station,
}
import ./run_log { reads, totals }
import ./stations { Fault, fail_the_check, faulty_station, with_sometimes_faulty_station }

with scenarios

test "a file that keeps being replaced doesn't hold up the others" {
  with_station(() => {
    write_file("logs/a", samples(1, 500))
    write_file("logs/status", samples(2, 5000))
    process = start_command("fetch out -- station logs --baud 9600")
    for round in 3..13 {
      wait(2s)
      write_file("logs/status", samples(round, 5000))
    }

    expect process.exit_code() == 1 and read_file_bytes("out/files/a") == samples(1, 500)
    expect process.stderr().contains("status is left for the next run: it keeps being replaced")
  })
}

test "a file that's replaced before every run doesn't hold up the others" {
  with_station(() => {
    write_file("logs/a", samples(1, 3000))
    wait(1m)
    for round in 2..12 {
      write_file("logs/status", samples(round, 5000))
      expect one_call(2500).exit_code == 1
    }

    expect is_delivered("a")

    // It's still fetched by a run that has time for it.
    write_file("logs/status", samples(12, 5000))
    expect fetch_with().exit_code == 0 and is_delivered("status")
  })
}

test "a run that passes over a busy file doesn't let it hold up the others again" {
  with_station(() => {
    write_file("logs/a", samples(1, 3000))
    wait(1m)
    for round in 2..12 {
      write_file("logs/status", samples(round, 5000))
      expect one_call(2500).exit_code == 1 and fetch_with("--only other").exit_code == 0
    }

    expect is_delivered("a")
  })
}

test "a file that the station can't read is reported, and the others are fetched" {
  with_station(() => {
    write_file("logs/a", "tremor")
    write_file("logs/b", "tilt")
    main_host().edit_disk(disk => disk.denied = ["logs/b"])
    run = fetch_with()
    expect run.exit_code == 1 and run.stdout == "delivered a (6 bytes)\n"
    expect run.stderr.contains("b is left for the next run: the station can't read it")
  })
}

test "a file that the station has never read is on the map, until it's read or has gone" {
  with_station(() => {
    write_file("logs/a", "tremor")
    write_file("logs/b", "tilt")
    main_host().edit_disk(disk => disk.denied = ["logs/b"])
    map = map_header + "a 1 complete 6/6\n"
    expect fetch_with().exit_code == 1
    expect read_file("out/gaps.txt") == map + "b 0 unreadable 0/?\n"
    expect read_file("out/gaps.txt") == run_command("map out").stdout

    main_host().edit_disk(disk => disk.denied = [])
    is_removed = each(false, true)
    if is_removed { remove_file("logs/b") }
    expect fetch_with().exit_code == 0
    expect read_file("out/gaps.txt") == map + if is_removed { "" } else { "b 1 complete 4/4\n" }
    expect read_file("out/gaps.txt") == run_command("map out").stdout
  })
}

test "an unreadable file counts only if it's chosen" {
  with_station(() => {
    write_file("logs/a", "tremor")
    write_file("logs/b", "tilt")
    main_host().edit_disk(disk => disk.denied = ["logs/b"])
    other = fetch_with("--only a")
    expect other.exit_code == 0 and not other.stderr.contains("left for the next run")
    expect read_file("out/gaps.txt") == map_header + "a 1 complete 6/6\nb 0 unreadable 0/?\n"

    chosen = fetch_with("--only b")
    expect chosen.exit_code == 1 and not chosen.stderr.contains("no file matches")
  })
}

test "a chosen file that was passed over as longer isn't taken for delivered while it's unreadable" {
  with_station(() => {
    write_file("logs/a", "tremor")
    expect fetch_with().exit_code == 0
    write_file("logs/a", "tremors")
    expect fetch_with("--only b").exit_code == 0
    main_host().edit_disk(disk => disk.denied = ["logs/a"])
    expect fetch_with("--only b").exit_code == 0 and fetch_with("--only a").exit_code == 1
  })
}

test "nothing is kept from a station whose pieces are wrong" {
  fault = each(Fault.all)
  scenarios.run(
    fieldfetch.main,
    autostart: false,
    other_programs: _ => faulty_station(fault),
    () => {
      write_file("logs/a", samples(1, 1000))
      run = fetch_with("--max-idle-calls 1")
      expect run.exit_code == 1 and run.stdout == "" and read_file("out/files/a") is none
      expect read_file("out/gaps.txt") == map_header + "a 1 partial 0/1000 0-1000\n"
      expect run.stderr.contains("doesn't match its digest") == (fault is :wrong_bytes)
    },
  )
}

test "a file that has failed its check waits for the others, until it's delivered or replaced" {
  with_sometimes_faulty_station(() => {
    write_file("logs/new", samples(1, 500))
    fail_the_check()
    write_file("logs/old", samples(2, 500))
    since = each("nothing", "a short run", "delivered", "replaced")
    if since == "a short run" { expect one_call(600).exit_code == 1 }
    if since == "delivered" {
      expect fetch_with().exit_code == 0
      write_file("logs/old", samples(5, 500))
    }

    wait(1m)
    write_file("logs/new", samples(if since == "replaced" { 3 } else { 1 }, 500) + samples(4, 100))
    run = fetch_with("-v")
    expect run.exit_code == 0 and is_delivered("old") and is_delivered("new")
    order = reads(run).map(it => it.name)
    expect (order[0] == "new") == (since is "delivered" | "replaced")
  })
}

test "a chosen file that has failed its check doesn't wait for those that aren't chosen" {
  with_sometimes_faulty_station(() => {
    write_file("logs/a", samples(1, 500))
    fail_the_check()
    write_file("logs/b", samples(2, 500))
    expect totals(fetch_with("--only a")) == (0, 500, 0) and delivered_names() == ["a"]
  })
}

test "a file that has failed its check takes nothing from another with the same contents" {
  with_sometimes_faulty_station(() => {
    write_file("logs/a", samples(1, 1000))
    fail_the_check()
    write_file("logs/b", samples(1, 1000))
    remove_file("out/fieldfetch.bookmark")  // so that b is listed before a is read
    expect totals(fetch_with()) == (0, 2000, 0)
  })
}

test "a file that has failed its check takes nothing from the archive" {
  with_sometimes_faulty_station(() => {
    write_file("logs/a", samples(1, 1000))
    fail_the_check()
    write_file("archive/a", samples(1, 1000)[..each(500, 1000)])
    expect totals(fetch_with(have)) == (0, 1000, 0)
  })
}
