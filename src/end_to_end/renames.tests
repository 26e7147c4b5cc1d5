// Reusing the bytes that were saved under another name.
import server/scenarios { CommandResult, read_file, read_file_bytes, remove_file, write_file }
import ./harness {
  CallBytes, FileSize, fetch_and_rotate, fetch_end_of_cur, fetch_with, file_names, is_delivered,
  map_header, map_of, one_call, samples, with_station,
}
import ./run_log { answered, asks_about, reads, reused, saves, totals }

with scenarios

test "a renamed file takes what was saved under its old name" {
  with_station(() => {
    saved = fetch_end_of_cur()
    remove_file("logs/cur")
    write_file("logs/day1", samples(1, 50_000))

    rest = 50_000 - saved
    expect totals(fetch_with()) == (0, rest, saved) and is_delivered("day1")
    expect read_file("out/gaps.txt")
      == map_header + "cur 1 gone {saved}/50000 0-{rest}\nday1 1 complete 50000/50000\n"
    expect read_file_bytes("out/partial/cur/gen1.{rest}-50000") == samples(1, 50_000)[rest..]
  })
}

test "files with the same contents cross the line once" {
  with_station(() => {
    for name in file_names { write_file("logs/{name}", samples(1, 3000)) }
    expect totals(fetch_with("", each("", "--hang-up-after 2000"))) == (0, 3000, 6000)
    expect file_names.all(name => is_delivered(name))
  })
}

test "a file that grew before it was renamed takes what was saved under its old name" {
  with_station(() => {
    name = each("archived", "day1")
    fetch_and_rotate(name)
    expect totals(fetch_with()) == (0, 3500, 50_000) and is_delivered(name) and is_delivered("cur")
    rows: List<Text> = [
      "{name} 1 complete 53000/53000\n",
      "cur 1 replaced 50000/50000\ncur 2 complete 500/500\n",
    ]
    expect read_file("out/gaps.txt") == map_header + rows.sorted().join("")
  })
}

test "runs of one short call take as much of a rotated file as one long call does" {
  set_time_limit(120s)
  with_station(() => {
    (name, call_bytes) = (each("archived", "day1"), each(500, 3000))
    fetch_and_rotate(name)
    var runs = List<CommandResult>()
    while not (is_delivered(name) and is_delivered("cur")) { runs.push(one_call(call_bytes)) }
    expect runs.sum(saves) == 3500 and runs.sum(reused) == 50_000
  })
}

test "where several files of one size rotate, each new one gets one guess" {
  with_station(() => {
    for at, name in file_names { write_file("logs/{name}", samples(at, 1000)) }
    expect fetch_with().exit_code == 0
    write_file("logs/a", samples(3, 10))
    write_file("logs/b", samples(0, 1000) + samples(4, 100))
    write_file("logs/c", samples(1, 1000) + samples(5, 100))

    // The tie goes to the later name, which is right for c and wrong for b.
    expect totals(fetch_with()) == (0, 10 + 1100 + 100, 1000)
  })
}

test "a chosen file takes what was saved under an old name that isn't chosen" {
  with_station(() => {
    name = each("archived", "day1")
    fetch_and_rotate(name)
    run = fetch_with("-v --only {name}")
    expect totals(run) == (0, 3000, 50_000) and is_delivered(name) and not asks_about(run, "cur")
  })
}

test "a renamed file isn't read again when a longer one that isn't chosen has taken its name" {
  with_station(() => {
    fetch_and_rotate("day1.dat")
    write_file("logs/cur", samples(3, 50_001))
    run = fetch_with("-v --only '*.dat'")
    expect totals(run) == (0, 3000, 50_000)
    expect answered(run, "stat cur") == ["stat cur 50000"] and not run.stderr.contains("read cur")
    expect map_of("cur") == ["cur 1 replaced 50000/50000", "cur 2 partial 0/50001 0-50001"]
    expect map_of("day1.dat") == ["day1.dat 1 complete 53000/53000"]
  })
}

test "a rotation that was half passed over still gives its guess to the run that chooses the rest" {
  with_station(() => {
    write_file("logs/log", samples(1, 3000))
    write_file("logs/log.1", samples(2, 1000))
    expect fetch_with().exit_code == 0
    write_file("logs/log.1", samples(1, 3000) + samples(3, 100))
    write_file("logs/log", samples(4, each(500, 4000)))

    var runs = List<CommandResult>()
    for options in [each("--only log", "--only none"), "--only none", ""] {
      runs.push(fetch_with(options))
    }

    expect is_delivered("log") and is_delivered("log.1") and runs.sum(reused) == 3000
  })
}

test "a change that a cut call left to look into isn't lost on a run that passes it over" {
  with_station(() => {
    fetch_and_rotate("day1")
    cut = fetch_with("-v --max-calls 1", "--hang-up-after 450")
    expect answered(cut, "ls").size == 1 and answered(cut, "").size == 1

    run = fetch_with("-v --only day1")
    expect totals(run) == (0, 3000, 50_000) and not asks_about(run, "cur")
  })
}

test "the guess for a file that isn't chosen waits for the run that chooses it" {
  with_station(() => {
    for at, name in ["a", "b"] { write_file("logs/{name}", samples(at, 1000)) }
    expect fetch_with().exit_code == 0
    write_file("logs/b", samples(0, 1000) + samples(2, 100))
    write_file("logs/a", "")
    expect fetch_with("--only a").exit_code == 0

    run = fetch_with("-v")
    expect totals(run) == (0, 100, 1000) and answered(run, "stat") == ["stat b 1000"]
  })
}

test "a longer file that isn't chosen is looked into before a worse guess is tried" {
  with_station(() => {
    write_file("logs/cur", samples(1, 3000))
    write_file("logs/status", samples(2, 100))
    expect fetch_with().exit_code == 0
    write_file("logs/day1", samples(1, 3000) + samples(3, 20_000))
    write_file("logs/cur", samples(4, 4000))
    write_file("logs/status", "")
    run = fetch_with("-v --only day1")
    expect answered(run, "stat") == ["stat cur 3000", "stat day1 3000"]
    expect totals(run) == (0, 20_000, 3000) and is_delivered("day1")
  })
}

test "however a file is rotated, the line carries only what's new of it, whichever names are chosen" (
  successor_size: FileSize,
  is_old_name_chosen: Bool,
  is_new_name_first: Bool,
  call_bytes: CallBytes,
) {
  with_station(() => {
    write_file("logs/cur", samples(1, 700))
    expect fetch_with().exit_code == 0
    name = if is_new_name_first { "archived" } else { "day1" }
    write_file("logs/{name}", samples(1, 700) + samples(2, 100))
    write_file("logs/cur", samples(3, successor_size))

    options = "-v --max-calls 1 --only {name} {if is_old_name_chosen { "--only cur" } else { "" }}"
    var read_bytes = Map<Text, Int>()
    while not is_delivered(name) {
      for asked in reads(fetch_with(options, "--hang-up-after {call_bytes}")) {
        read_bytes.get_or_insert(asked.name, 0) += asked.length
      }
    }

    expect read_bytes[name] == 100 and (is_old_name_chosen or not read_bytes.has("cur"))
  })
}
