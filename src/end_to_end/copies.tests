// Reusing the copies in an archive, with --have.
import server/scenarios {
  CommandResult, main_host, power_loss, read_file, read_file_bytes, remove_file, run_command,
  start_command, wait, write_file,
}
import ../main as fieldfetch
import ./harness {
  CallBytes, ErrorsIn10000, FileNumber, FileSize, fetch_end_of_cur, fetch_part_of_a, fetch_with,
  file_names, have, is_delivered, map_header, numbered_name, one_call, output_folder, samples,
  with_station, write_numbered_files,
}
import ./run_log { answered, reads, reused, saves, totals }

with scenarios

test "a true copy completes a file under any name, with no command but the listing" {
  with_station(() => {
    write_file("logs/a", samples(1, 3000))
    write_file("archive/2026/12/{each("a", "x")}", samples(1, 3000))
    write_file("archive/a", samples(2, 3000))
    expect fetch_with(have) == CommandResult {
      stdout: "delivered a (3,000 bytes)\n",
      stderr: "ls 6: ok\nfieldfetch: call 1 saved 0 bytes, and nothing was left to ask for\n"
        + "fieldfetch: reused 3000 bytes\n",
    }

    expect is_delivered("a")
  })
}

test "a short call delivers the files that have copies, though their turn hasn't come" {
  with_station(() => {
    write_numbered_files(2, 5000)
    write_file("archive/x", samples(0, 5000))
    if each(false, true) { _ = one_call(2000) }
    run = fetch_with("{have} --max-calls 1", "--hang-up-after 2000")
    expect run.exit_code == 1 and reused(run) == 5000 and is_delivered(numbered_name(0))
  })
}

test "a copy of what a file used to be gives nothing" {
  with_station(() => {
    write_file("logs/a", samples(1, 5000))
    _ = fetch_part_of_a()
    write_file("archive/a", samples(1, 5000))
    write_file("logs/a", samples(2, 5000))

    // This call is cut between the listing and the stat.
    if each(false, true) {
      cut = fetch_with("{have} --max-calls 1", "--hang-up-after 400")
      expect answered(cut, "").size == 1 and reused(cut) == 0
    }

    expect totals(fetch_with(have)) == (0, 5000, 0) and is_delivered("a")
  })
}

test "what can't be read in the archive gets a warning, and is passed over" {
  with_station(() => {
    write_file("logs/a", samples(1, 3000))
    for path in ["a", "closed/a", "open/a"] { write_file("archive/{path}", samples(1, 3000)) }
    denied = "archive/{each("a", "closed")}"
    main_host().edit_disk(disk => disk.denied = [denied])

    run = fetch_with(have)
    warning = "fieldfetch: passed over in the archive: \"{denied}\": access is denied\n"
    expect totals(run) == (0, 0, 3000) and run.stderr.starts_with(warning)
  })
}

test "an archive that's no readable folder, or overlaps the output folder, is refused" {
  scenarios.run(fieldfetch.main, autostart: false, other_programs: _ => panic("it dialed"), () => {
    for path in ["file", "closed/a", "top/out/files/a"] { write_file(path, "tremor") }
    main_host().edit_disk(disk => disk.denied = ["closed"])
    path = each("nowhere", "file", "closed", "top", "top/out", "top/out/files", "top/out/../out")
    expect run_command("fetch top/out --have {path} -- station").exit_code == 2
    expect read_file("top/out/fieldfetch.journal") is none
  })
}

test "a shorter copy gives a file's start if the station confirms it, and the longest goes first" {
  with_station(() => {
    for at, name in ["a", "b", "c", "d"] { write_file("logs/{name}", samples(at, 3000)) }
    var a = samples(0, 3000), b = samples(1, 3000)
    a[2999] ^= 1
    b[500] ^= 1
    write_file("archive/a", a)
    write_file("archive/b", b[..1000])
    write_file("archive/x", samples(2, 3000))
    write_file("archive/1/d", samples(3, 3000)[..1000])
    write_file("archive/2/d", samples(3, 3000)[..2000])
    write_file("archive/3/d", samples(4, 2500))
    if each(false, true) { write_file("archive/not-b", samples(1, 3000)[..1000]) }

    run = fetch_with(have)
    expect totals(run) == (0, 7000, 5000)
    expect answered(run, "stat") == ["stat d 2500", "stat d 2000", "stat b 1000"]
    expect ["a", "b", "c", "d"].all(name => is_delivered(name))
    expect output_folder().count((path, _) => path.starts_with("files/")) == 4
  })
}

test "reused bytes are saved progress, which outlasts the archive" {
  with_station(() => {
    start = copy samples(1, 50_000)[..20_000]
    write_file("logs/a", samples(1, 50_000))
    write_file("archive/a", start)
    first = fetch_with("{have} --max-calls 1", "--hang-up-after 10000")
    saved = saves(first)
    expect first.exit_code == 1 and read_file_bytes("out/partial/a/gen1.0-20000") == start
    expect read_file("out/gaps.txt")
      == map_header + "a 1 partial {20_000 + saved}/50000 20000-{50_000 - saved}\n"

    remove_file("archive/a")
    expect totals(fetch_with()) == (0, 30_000 - saved, 0) and is_delivered("a")
  })
}

test "a copy fills only the gaps that an earlier run left" {
  with_station(() => {
    saved = fetch_end_of_cur()
    write_file("archive/cur", samples(1, 50_000)[..40_000])
    expect totals(fetch_with(have)) == (0, 0, 50_000 - saved) and is_delivered("cur")
  })
}

test "a question that has been answered isn't asked again in a later run" {
  set_time_limit(120s)
  with_station(() => {
    write_numbered_files(40, 2000)
    names = List.filled_by(40, number => numbered_name(number))
    for at, name in names { write_file("archive/{name}", samples(100 + at, 1000)) }
    var questions = List<Text>()
    while not names.all(name => is_delivered(name)) {
      run = fetch_with("{have} --max-calls 1", "--hang-up-after 6000")
      expect reused(run) == 0
      questions.append(answered(run, "stat"))
    }

    expect questions == names.reversed().map(name => "stat {name} 1000")
  })
}

test "a no holds as the file grows, but not once the copy changes or the file is replaced" {
  with_station(() => {
    write_file("logs/a", samples(1, 5000))
    write_file("archive/a", samples(2, 5000)[..1000])
    first = fetch_with("{have} --max-calls 1", "--hang-up-after 2000")
    expect answered(first, "stat") == ["stat a 1000"]

    change = each("grown", "mended", "replaced")
    match change {
      "grown" => write_file("logs/a", samples(1, 5000) + samples(3, 10))
      "mended" => write_file("archive/a", samples(1, 5000)[..1000])
      else => write_file("logs/a", samples(2, 5000))
    }

    remove_file("out/fieldfetch.bookmark")
    run = fetch_with(have)
    expect run.exit_code == 0 and is_delivered("a")
    expect (answered(run, "stat a 1000").size, reused(run))
      == if change == "grown" { (0, 0) } else { (1, 1000) }
  })
}

test "the stat that shows that a file has grown also settles a copy of its old size" {
  with_station(() => {
    write_file("logs/a", samples(1, 5000))
    offset = fetch_part_of_a()
    write_file("logs/a", samples(1, 5000) + samples(2, 100))
    is_true = each(true, false)
    write_file("archive/a", samples(if is_true { 1 } else { 3 }, 5000))

    run = fetch_with(have)
    expect totals(run) == if is_true { (0, 100, offset) } else { (0, offset + 100, 0) }
    expect answered(run, "stat") == ["stat a 5000"]
    expect run.stdout.contains("delivered a (5,000 bytes)") == is_true
  })
}

test "nothing is asked about a copy that would fill no gap" {
  with_station(() => {
    write_file("logs/a", samples(1, 5000)[..3000])
    expect fetch_with().exit_code == 0
    write_file("logs/a", samples(1, 5000))
    write_file("archive/a", samples(1, 5000)[..each(0, 2000)])
    run = fetch_with(have)
    expect totals(run) == (0, 2000, 0) and answered(run, "stat") == ["stat a 3000"]
  })
}

test "a copy that changes between two calls counts as it is when it's used" {
  with_station(() => {
    write_numbered_files(2, 3000)
    (right, wrong) = (copy samples(0, 3000)[..1000], samples(9, 1000))
    is_mended = each(true, false)
    write_file("archive/f000.dat", if is_mended { wrong } else { right })
    process = start_command("fetch out {have} -- station logs --hang-up-after 2000")
    wait(15s)
    write_file("archive/f000.dat", if is_mended { right } else { wrong })

    exit_code = process.wait_for_exit(5m) else panic("the run ends")
    expect totals(CommandResult { exit_code, stderr: process.stderr() })
      == if is_mended { (0, 5000, 1000) } else { (0, 6000, 0) }
    expect is_delivered("f000.dat")
  })
}

// A copy of one of the station's files, which may be cut short, damaged or under another name.
data ArchivedCopy { file: FileNumber, cut_to: FileSize?, is_damaged: Bool, has_its_name: Bool }

test "however the work is split, the line carries just the bytes that no copy can give" (
  copies: [ArchivedCopy; 6],
  call_bytes: CallBytes,
  errors: ErrorsIn10000,
  has_second_call: Bool,
) {
  set_time_limit(120s)
  with_station(() => {
    size = 1600
    for at, name in file_names { write_file("logs/{name}", samples(at, size)) }
    var given = [0, 0, 0]
    for at, held in copies {
      var bytes = copy samples(held.file, size)[..held.cut_to else size]
      if held.is_damaged and not bytes.is_empty() { bytes[0] ^= 1 }
      write_file(
        "archive/{at}/{if held.has_its_name { file_names[held.file] } else { "x" }}",
        bytes,
      )
      if not held.is_damaged and (held.has_its_name or bytes.size == size) {
        given[held.file] = max(given[held.file], bytes.size)
      }
    }

    options = "{have} --max-calls {if has_second_call { 2 } else { 1 }}"
    line = "--noise {F64(errors) / 10_000.0} --hang-up-after {call_bytes}"
    var runs = List<CommandResult>()
    while not file_names.all(name => is_delivered(name)) { runs.push(fetch_with(options, line)) }
    expect runs.sum(reused) == given.sum() and runs.sum(saves) == 3 * size - given.sum()
    questions = runs.flat_map(run => answered(run, "stat"))
    expect Set.of(questions).size == questions.size
  })
}

test "whatever fails while bytes are reused, the archive is untouched and the line is spared" {
  set_time_limit(120s)
  with_station(() => {
    write_file("logs/cur", samples(1, 300))
    expect fetch_with().exit_code == 0
    write_file("logs/a", samples(1, 300) + samples(2, 10))
    write_file("logs/b", samples(3, 310))
    write_file("logs/cur", samples(4, 100))
    write_file("archive/b", samples(3, 310)[..300])
    write_file("archive/x", samples(4, 100))

    first = simulate(() => fetch_with("{have} --max-calls 2"))
    run = fetch_with(have)
    expect run.exit_code == 0

    // There's no guess if the station couldn't read both names for the same listing.
    has_guess =
      not ["a", "cur"].any(name => first.stderr.contains(": {name} is left for the next run"))
    expect reads(run).all(it => it.offset == 300 or (it.name == "a" and not has_guess))

    power_loss()
    expect ["a", "b", "cur"].all(name => is_delivered(name))
    expect read_file_bytes("archive/b") == samples(3, 310)[..300]
    expect read_file_bytes("archive/x") == samples(4, 100)
  })
}
