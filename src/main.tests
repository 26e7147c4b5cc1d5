// The program as a whole. The tests of each subject are in a file of their own, in end_to_end/.
import tasks
import unix
import server/scenarios {
  CommandResult, main_host, power_loss, read_file, read_file_bytes, remove_file, run_command,
  start_command, wait, write_file,
}
import ./end_to_end/harness {
  CallBytes, ErrorsIn10000, FileNumber, FileSize, delivered_names, fetch_and_rotate,
  fetch_end_of_cur, fetch_part_of_a, fetch_with, file_names, have, is_delivered, map_header, map_of,
  numbered_name, one_call, output_folder, samples, with_station, write_numbered_files,
}
import ./end_to_end/run_log { answered, asks_about, reads, reused, saves, totals }

with scenarios

test "every file is delivered, the newest first and from its end" {
  with_station(() => {
    write_file("logs/old", samples(1, 700))
    wait(1m)
    write_file("logs/new é #1", samples(2, 3000))
    write_file("logs/empty", "")

    run = fetch_with("-v")
    expect run.exit_code == 0
    expect run.stdout
      == "delivered empty (0 bytes)\ndelivered new%20%C3%A9%20%231 (3,000 bytes)\ndelivered old (700 bytes)\n"
    expect reads(run).first() is some(first)
      and first.offset > 0
      and first.offset + first.length == 3000
    expect read_file_bytes("out/files/old") == samples(1, 700)
    expect read_file_bytes("out/files/new é #1") == samples(2, 3000)
    expect read_file("out/gaps.txt") == run_command("map out").stdout

    again = fetch_with("-v")
    expect again.exit_code == 0 and again.stdout == "" and reads(again).is_empty()
  })
}

test "mistakes have their own exit codes" {
  with_station(() => {
    expect run_command("fetch out").exit_code == 2
    expect fetch_with("--timeout 0s").exit_code == 2
    expect run_command("map nowhere").exit_code == 3
    Exec.only_scripts = true
    expect fetch_with() == CommandResult {
      exit_code: 2,
      stderr: "fieldfetch: the dialing program can't be run: no such file or folder\n",
    }
  })
}

test "a signal ends the run with an up-to-date map" {
  with_station(() => {
    write_file("logs/a", samples(1, 5000))
    process = start_command("fetch out -- station logs --baud 9600")
    wait(3s)
    signal = each(unix.SignalKind.int, :term, :hup)
    process.signal(signal)
    expect process.wait_for_exit(3s) == Int(signal.exit_code())
    expect process.stderr().ends_with("the run was interrupted\n")
    expect read_file("out/gaps.txt") is some(map) and map.contains("a 1 partial")
    expect read_file("out/gaps.txt") == run_command("map out").stdout
  })
}

test "of two fetches into one folder, one does the work" {
  with_station(() => {
    write_file("logs/a", samples(1, 1500))
    runs = simulate(only: [], () => tasks.map_index(2, _ => fetch_with("-v")))
    expect runs.all(run => {
      run.exit_code == 0 or run.stderr == "fieldfetch: another fetch is using that folder\n"
    })

    // A simulation can hold the station up past the timeout, and then a read has to be repeated.
    expect runs.flat_map(reads).filter(it => it.is_answered).sum(it => it.length) == 1500
    expect read_file_bytes("out/files/a") == samples(1, 1500)
  })
}

test "a renamed file takes what was saved under its old name" {
  with_station(() => {
    saved = fetch_end_of_cur()
    remove_file("logs/cur")
    write_file("logs/day1", samples(1, 50_000))

    rest = 50_000 - saved
    expect totals(fetch_with()) == (0, rest, saved) and is_delivered("day1")
    expect read_file("out/gaps.txt")
      == map_header + "cur 1 gone {saved}/50000 0-{rest}\nday1 1 complete 50000/50000\n"
    expect read_file_bytes("out/partial/cur/gen1.{rest}-50000") == samples(1, 50_000)[rest..]
  })
}

test "files with the same contents cross the line once" {
  with_station(() => {
    for name in file_names { write_file("logs/{name}", samples(1, 3000)) }
    expect totals(fetch_with("", each("", "--hang-up-after 2000"))) == (0, 3000, 6000)
    expect file_names.all(name => is_delivered(name))
  })
}

test "a true copy completes a file under any name, with no command but the listing" {
  with_station(() => {
    write_file("logs/a", samples(1, 3000))
    write_file("archive/2026/12/{each("a", "x")}", samples(1, 3000))
    write_file("archive/a", samples(2, 3000))
    expect fetch_with(have) == CommandResult {
      stdout: "delivered a (3,000 bytes)\n",
      stderr: "ls 6: ok\nfieldfetch: call 1 saved 0 bytes, and nothing was left to ask for\n"
        + "fieldfetch: reused 3000 bytes\n",
    }

    expect is_delivered("a")
  })
}

test "a short call delivers the files that have copies, though their turn hasn't come" {
  with_station(() => {
    write_numbered_files(2, 5000)
    write_file("archive/x", samples(0, 5000))
    if each(false, true) { _ = one_call(2000) }
    run = fetch_with("{have} --max-calls 1", "--hang-up-after 2000")
    expect run.exit_code == 1 and reused(run) == 5000 and is_delivered(numbered_name(0))
  })
}

test "a copy of what a file used to be gives nothing" {
  with_station(() => {
    write_file("logs/a", samples(1, 5000))
    _ = fetch_part_of_a()
    write_file("archive/a", samples(1, 5000))
    write_file("logs/a", samples(2, 5000))

    // This call is cut between the listing and the stat.
    if each(false, true) {
      cut = fetch_with("{have} --max-calls 1", "--hang-up-after 400")
      expect answered(cut, "").size == 1 and reused(cut) == 0
    }

    expect totals(fetch_with(have)) == (0, 5000, 0) and is_delivered("a")
  })
}

test "what can't be read in the archive gets a warning, and is passed over" {
  with_station(() => {
    write_file("logs/a", samples(1, 3000))
    for path in ["a", "closed/a", "open/a"] { write_file("archive/{path}", samples(1, 3000)) }
    denied = "archive/{each("a", "closed")}"
    main_host().edit_disk(disk => disk.denied = [denied])

    run = fetch_with(have)
    warning = "fieldfetch: passed over in the archive: \"{denied}\": access is denied\n"
    expect totals(run) == (0, 0, 3000) and run.stderr.starts_with(warning)
  })
}

test "an archive that's no readable folder, or overlaps the output folder, is refused" {
  scenarios.run(main, autostart: false, other_programs: _ => panic("it dialed"), () => {
    for path in ["file", "closed/a", "top/out/files/a"] { write_file(path, "tremor") }
    main_host().edit_disk(disk => disk.denied = ["closed"])
    path = each("nowhere", "file", "closed", "top", "top/out", "top/out/files", "top/out/../out")
    expect run_command("fetch top/out --have {path} -- station").exit_code == 2
    expect read_file("top/out/fieldfetch.journal") is none
  })
}

test "a shorter copy gives a file's start if the station confirms it, and the longest goes first" {
  with_station(() => {
    for at, name in ["a", "b", "c", "d"] { write_file("logs/{name}", samples(at, 3000)) }
    var a = samples(0, 3000), b = samples(1, 3000)
    a[2999] ^= 1
    b[500] ^= 1
    write_file("archive/a", a)
    write_file("archive/b", b[..1000])
    write_file("archive/x", samples(2, 3000))
    write_file("archive/1/d", samples(3, 3000)[..1000])
    write_file("archive/2/d", samples(3, 3000)[..2000])
    write_file("archive/3/d", samples(4, 2500))
    if each(false, true) { write_file("archive/not-b", samples(1, 3000)[..1000]) }

    run = fetch_with(have)
    expect totals(run) == (0, 7000, 5000)
    expect answered(run, "stat") == ["stat d 2500", "stat d 2000", "stat b 1000"]
    expect ["a", "b", "c", "d"].all(name => is_delivered(name))
    expect output_folder().count((path, _) => path.starts_with("files/")) == 4
  })
}

test "reused bytes are saved progress, which outlasts the archive" {
  with_station(() => {
    start = copy samples(1, 50_000)[..20_000]
    write_file("logs/a", samples(1, 50_000))
    write_file("archive/a", start)
    first = fetch_with("{have} --max-calls 1", "--hang-up-after 10000")
    saved = saves(first)
    expect first.exit_code == 1 and read_file_bytes("out/partial/a/gen1.0-20000") == start
    expect read_file("out/gaps.txt")
      == map_header + "a 1 partial {20_000 + saved}/50000 20000-{50_000 - saved}\n"

    remove_file("archive/a")
    expect totals(fetch_with()) == (0, 30_000 - saved, 0) and is_delivered("a")
  })
}

test "a copy fills only the gaps that an earlier run left" {
  with_station(() => {
    saved = fetch_end_of_cur()
    write_file("archive/cur", samples(1, 50_000)[..40_000])
    expect totals(fetch_with(have)) == (0, 0, 50_000 - saved) and is_delivered("cur")
  })
}

test "a question that has been answered isn't asked again in a later run" {
  set_time_limit(120s)
  with_station(() => {
    write_numbered_files(40, 2000)
    names = List.filled_by(40, number => numbered_name(number))
    for at, name in names { write_file("archive/{name}", samples(100 + at, 1000)) }
    var questions = List<Text>()
    while not names.all(name => is_delivered(name)) {
      run = fetch_with("{have} --max-calls 1", "--hang-up-after 6000")
      expect reused(run) == 0
      questions.append(answered(run, "stat"))
    }

    expect questions == names.reversed().map(name => "stat {name} 1000")
  })
}

test "a no holds as the file grows, but not once the copy changes or the file is replaced" {
  with_station(() => {
    write_file("logs/a", samples(1, 5000))
    write_file("archive/a", samples(2, 5000)[..1000])
    first = fetch_with("{have} --max-calls 1", "--hang-up-after 2000")
    expect answered(first, "stat") == ["stat a 1000"]

    change = each("grown", "mended", "replaced")
    match change {
      "grown" => write_file("logs/a", samples(1, 5000) + samples(3, 10))
      "mended" => write_file("archive/a", samples(1, 5000)[..1000])
      else => write_file("logs/a", samples(2, 5000))
    }

    remove_file("out/fieldfetch.bookmark")
    run = fetch_with(have)
    expect run.exit_code == 0 and is_delivered("a")
    expect (answered(run, "stat a 1000").size, reused(run))
      == if change == "grown" { (0, 0) } else { (1, 1000) }
  })
}

test "the stat that shows that a file has grown also settles a copy of its old size" {
  with_station(() => {
    write_file("logs/a", samples(1, 5000))
    offset = fetch_part_of_a()
    write_file("logs/a", samples(1, 5000) + samples(2, 100))
    is_true = each(true, false)
    write_file("archive/a", samples(if is_true { 1 } else { 3 }, 5000))

    run = fetch_with(have)
    expect totals(run) == if is_true { (0, 100, offset) } else { (0, offset + 100, 0) }
    expect answered(run, "stat") == ["stat a 5000"]
    expect run.stdout.contains("delivered a (5,000 bytes)") == is_true
  })
}

test "nothing is asked about a copy that would fill no gap" {
  with_station(() => {
    write_file("logs/a", samples(1, 5000)[..3000])
    expect fetch_with().exit_code == 0
    write_file("logs/a", samples(1, 5000))
    write_file("archive/a", samples(1, 5000)[..each(0, 2000)])
    run = fetch_with(have)
    expect totals(run) == (0, 2000, 0) and answered(run, "stat") == ["stat a 3000"]
  })
}

test "a file that grew before it was renamed takes what was saved under its old name" {
  with_station(() => {
    name = each("archived", "day1")
    fetch_and_rotate(name)
    expect totals(fetch_with()) == (0, 3500, 50_000) and is_delivered(name) and is_delivered("cur")
    rows: List<Text> = [
      "{name} 1 complete 53000/53000\n",
      "cur 1 replaced 50000/50000\ncur 2 complete 500/500\n",
    ]
    expect read_file("out/gaps.txt") == map_header + rows.sorted().join("")
  })
}

test "runs of one short call take as much of a rotated file as one long call does" {
  set_time_limit(120s)
  with_station(() => {
    (name, call_bytes) = (each("archived", "day1"), each(500, 3000))
    fetch_and_rotate(name)
    var runs = List<CommandResult>()
    while not (is_delivered(name) and is_delivered("cur")) { runs.push(one_call(call_bytes)) }
    expect runs.sum(saves) == 3500 and runs.sum(reused) == 50_000
  })
}

test "a copy that changes between two calls counts as it is when it's used" {
  with_station(() => {
    write_numbered_files(2, 3000)
    (right, wrong) = (copy samples(0, 3000)[..1000], samples(9, 1000))
    is_mended = each(true, false)
    write_file("archive/f000.dat", if is_mended { wrong } else { right })
    process = start_command("fetch out {have} -- station logs --hang-up-after 2000")
    wait(15s)
    write_file("archive/f000.dat", if is_mended { right } else { wrong })

    exit_code = process.wait_for_exit(5m) else panic("the run ends")
    expect totals(CommandResult { exit_code, stderr: process.stderr() })
      == if is_mended { (0, 5000, 1000) } else { (0, 6000, 0) }
    expect is_delivered("f000.dat")
  })
}

// A copy of one of the station's files, which may be cut short, damaged or under another name.
data ArchivedCopy { file: FileNumber, cut_to: FileSize?, is_damaged: Bool, has_its_name: Bool }

test "however the work is split, the line carries just the bytes that no copy can give" (
  copies: [ArchivedCopy; 6],
  call_bytes: CallBytes,
  errors: ErrorsIn10000,
  has_second_call: Bool,
) {
  set_time_limit(120s)
  with_station(() => {
    size = 1600
    for at, name in file_names { write_file("logs/{name}", samples(at, size)) }
    var given = [0, 0, 0]
    for at, held in copies {
      var bytes = copy samples(held.file, size)[..held.cut_to else size]
      if held.is_damaged and not bytes.is_empty() { bytes[0] ^= 1 }
      write_file(
        "archive/{at}/{if held.has_its_name { file_names[held.file] } else { "x" }}",
        bytes,
      )
      if not held.is_damaged and (held.has_its_name or bytes.size == size) {
        given[held.file] = max(given[held.file], bytes.size)
      }
    }

    options = "{have} --max-calls {if has_second_call { 2 } else { 1 }}"
    line = "--noise {F64(errors) / 10_000.0} --hang-up-after {call_bytes}"
    var runs = List<CommandResult>()
    while not file_names.all(name => is_delivered(name)) { runs.push(fetch_with(options, line)) }
    expect runs.sum(reused) == given.sum() and runs.sum(saves) == 3 * size - given.sum()
    questions = runs.flat_map(run => answered(run, "stat"))
    expect Set.of(questions).size == questions.size
  })
}

test "whatever fails while bytes are reused, the archive is untouched and the line is spared" {
  set_time_limit(120s)
  with_station(() => {
    write_file("logs/cur", samples(1, 300))
    expect fetch_with().exit_code == 0
    write_file("logs/a", samples(1, 300) + samples(2, 10))
    write_file("logs/b", samples(3, 310))
    write_file("logs/cur", samples(4, 100))
    write_file("archive/b", samples(3, 310)[..300])
    write_file("archive/x", samples(4, 100))

    first = simulate(() => fetch_with("{have} --max-calls 2"))
    run = fetch_with(have)
    expect run.exit_code == 0

    // There's no guess if the station couldn't read both names for the same listing.
    has_guess =
      not ["a", "cur"].any(name => first.stderr.contains(": {name} is left for the next run"))
    expect reads(run).all(it => it.offset == 300 or (it.name == "a" and not has_guess))

    power_loss()
    expect ["a", "b", "cur"].all(name => is_delivered(name))
    expect read_file_bytes("archive/b") == samples(3, 310)[..300]
    expect read_file_bytes("archive/x") == samples(4, 100)
  })
}

test "where several files of one size rotate, each new one gets one guess" {
  with_station(() => {
    for at, name in file_names { write_file("logs/{name}", samples(at, 1000)) }
    expect fetch_with().exit_code == 0
    write_file("logs/a", samples(3, 10))
    write_file("logs/b", samples(0, 1000) + samples(4, 100))
    write_file("logs/c", samples(1, 1000) + samples(5, 100))

    // The tie goes to the later name, which is right for c and wrong for b.
    expect totals(fetch_with()) == (0, 10 + 1100 + 100, 1000)
  })
}

test "--only fetches the chosen files, newest first, and isn't remembered" {
  set_time_limit(120s)
  with_station(() => {
    names = List.filled_by(24, hour => "h{hour.zero_pad(2)}.dat")
    for hour, name in names {
      write_file("logs/{name}", samples(hour, 20_000))
      wait(1h)
    }

    write_file("logs/cam.jpg", samples(99, 2_000_000))
    run = fetch_with("-v --only '*.dat'")
    expect totals(run) == (0, 480_000, 0) and not asks_about(run, "cam.jpg")
    expect run.stdout == names.reversed().map(name => "delivered {name} (20,000 bytes)\n").join("")
    expect names.all(name => is_delivered(name))
    expect map_of("cam.jpg") == ["cam.jpg 1 partial 0/2000000 0-2000000"]
    expect totals(fetch_with()) == (0, 2_000_000, 0)
  })
}

test "a file is chosen if any pattern matches its whole name, as the station has it" {
  with_station(() => {
    for at, name in [
      "a.dat", "a.b.dat", "A.dat", "a.dat.bak", "axdat", "tilt log", "w?nd", "wind",
    ] {
      write_file("logs/{name}", samples(at, 100))
    }

    expect totals(fetch_with("--only 'a*.dat' --only 'tilt log' --only 'w?nd'")) == (0, 400, 0)
    expect delivered_names() == ["a.b.dat", "a.dat", "tilt log", "w?nd"]
  })
}

test "a file that's passed over keeps what was saved of it" {
  with_station(() => {
    write_file("logs/b", samples(2, 3000))
    wait(1m)
    write_file("logs/a", samples(1, 50_000))
    saved = saves(one_call(10_000))
    rest = 50_000 - saved

    expect totals(fetch_with("--only b")) == (0, 3000, 0)
    expect map_of("a") == ["a 1 partial {saved}/50000 0-{rest}"]
    expect read_file_bytes("out/partial/a/gen1.{rest}-50000") == samples(1, 50_000)[rest..]
    expect totals(fetch_with("--only a")) == (0, rest, 0) and is_delivered("a")
  })
}

test "an empty pattern is refused before the dial" {
  scenarios.run(main, autostart: false, other_programs: _ => panic("it dialed"), () => {
    run = fetch_with(each("--only ''", "--only a --only="))
    expect run.exit_code == 2 and run.stderr.contains("can't be empty")
  })
}

test "a file that isn't chosen is delivered if that takes nothing from the line" {
  with_station(() => {
    for at, name in file_names { write_file("logs/{name}", samples(at, 3000)) }
    write_file("archive/b", samples(1, 3000))
    write_file("archive/c", samples(2, 3000)[..1000])
    run = fetch_with("{have} --only a")
    expect totals(run) == (0, 3000, 3000) and not run.stderr.contains("stat ")
    expect delivered_names() == ["a", "b"] and map_of("c") == ["c 1 partial 0/3000 0-3000"]

    write_file("logs/empty", "")
    write_file("logs/twin", samples(0, 3000))
    expect totals(fetch_with("--only a")) == (0, 0, 3000)
    expect delivered_names() == ["a", "b", "empty", "twin"]
  })
}

test "runs of one short call get the chosen files, and nothing of a newer one" {
  with_station(() => {
    names = List.filled_by(20, number => "f{number.zero_pad(2)}.dat")
    for at, name in names { write_file("logs/{name}", samples(at, 2000)) }
    wait(1m)
    write_file("logs/cam.jpg", samples(99, 200_000))
    var runs = List<CommandResult>()
    while not names.all(name => is_delivered(name)) {
      expect runs.size < 40
      runs.push(fetch_with("--only '*.dat' --max-calls 1", "--hang-up-after 6000"))
    }

    expect runs.sum(saves) == 40_000
  })
}

test "a run ends by naming each pattern that matched nothing, and still exits with 0" {
  with_station(() => {
    write_file("logs/a", samples(1, 3000))
    ending = "bytes, and nothing was left to ask for\nfieldfetch: no file matches x*\n"
    expect fetch_with("--only 'x*'")
      == CommandResult { stderr: "fieldfetch: call 1 saved 0 {ending}" }
    expect fetch_with("--only a --only 'x*'") == CommandResult {
      stdout: "delivered a (3,000 bytes)\n",
      stderr: "fieldfetch: call 1 saved 3000 {ending}",
    }

    // The map has a, but the station no longer does.
    remove_file("logs/a")
    write_file("logs/b", samples(1, 3000))
    expect fetch_with("--only a --only 'x y'").stderr.ends_with(
      "reused 3000 bytes\nfieldfetch: no file matches a\nfieldfetch: no file matches x y\n"
    )
  })
}

test "only a whole listing of the run's own shows that a pattern matches nothing" {
  with_station(() => {
    write_numbered_files(12, 100)
    for _ in 0..6 {
      run = fetch_with("--only x --max-calls 1", "--hang-up-after 1000")
      expect run.exit_code == 1 and not run.stderr.contains("no file matches")
    }

    // The chosen files needn't have arrived.
    write_file("logs/a", samples(1, 50_000))
    cut = fetch_with("--only x --only a --max-calls 1", "--hang-up-after 10000")
    expect cut.exit_code == 1 and cut.stderr.ends_with("fieldfetch: no file matches x\n")
  })
}

test "a longer file that isn't chosen gets one stat, and keeps its bytes if it has grown" {
  with_station(() => {
    write_file("logs/a", samples(1, 5000))
    offset = fetch_part_of_a()
    has_grown = each(true, false)
    for size in [5500, 6000] {
      write_file(
        "logs/a",
        samples(if has_grown { 1 } else { 2 }, 5000) + samples(3, 1000)[..size - 5000],
      )
      run = fetch_with("-v --only b")
      expect totals(run) == (0, 0, 0) and answered(run, "stat") == ["stat a {size - 500}"]
      expect map_of("a")
        == if has_grown {
          ["a 1 partial {5000 - offset}/{size} 0-{offset} 5000-{size}"]
        } else {
          ["a 1 replaced {5000 - offset}/5000 0-{offset}", "a 2 partial 0/{size} 0-{size}"]
        }
    }

    expect totals(fetch_with(each("", "--only a")))
      == (0, if has_grown { offset + 1000 } else { 6000 }, 0)
    expect is_delivered("a")
      and map_of("a").last() == "a {if has_grown { 1 } else { 2 }} complete 6000/6000"
  })
}

test "a longer file that isn't chosen keeps its gap on the map if it goes, or changes back" {
  with_station(() => {
    write_file("logs/cam", samples(1, 1000))
    write_file("logs/a.dat", samples(2, 10))
    expect fetch_with().exit_code == 0
    write_file("logs/cam", samples(1, 1000) + samples(3, 4000))
    expect totals(fetch_with("--only '*.dat'")) == (0, 0, 0)
    expect map_of("cam") == ["cam 1 partial 1000/5000 1000-5000"]

    is_removed = each(true, false)
    if is_removed { remove_file("logs/cam") } else { write_file("logs/cam", samples(1, 1000)) }
    expect totals(fetch_with(if is_removed { each("", "--only a.dat") } else { "--only a.dat" }))
      == (0, 0, 0)
    expect map_of("cam")
      == if is_removed {
        ["cam 1 gone 1000/5000 1000-5000"]
      } else {
        ["cam 1 replaced 1000/5000 1000-5000", "cam 2 partial 0/1000 0-1000"]
      }
  })
}

test "a file that isn't chosen gets no stat unless it's longer" {
  with_station(() => {
    write_file("logs/a", "tremor")
    expect fetch_with().exit_code == 0
    for contents in ["tilted", "", "ash"] {
      write_file("logs/a", contents)
      run = fetch_with("-v --only b")
      expect totals(run) == (0, 0, 0) and asks_about(run, "a") == (contents == "ash")
      expect is_delivered("a") == contents.is_empty()
    }

    expect map_of("a") == ["a 1 replaced 6/6", "a 2 replaced 0/6 0-6", "a 3 partial 0/3 0-3"]
    expect read_file("out/earlier/a/1") == "tremor"
  })
}

test "a chosen file takes what was saved under an old name that isn't chosen" {
  with_station(() => {
    name = each("archived", "day1")
    fetch_and_rotate(name)
    run = fetch_with("-v --only {name}")
    expect totals(run) == (0, 3000, 50_000) and is_delivered(name) and not asks_about(run, "cur")
  })
}

test "a longer file that isn't chosen is delivered if we have all of it, whatever became of it" {
  with_station(() => {
    write_file("logs/a", samples(1, 5000))
    is_whole = each(true, false)
    saved = if is_whole { saves(fetch_with()) } else { 5000 - fetch_part_of_a() }
    has_grown = each(true, false)
    now = samples(if has_grown { 1 } else { 2 }, 5000) + samples(3, 1000)
    write_file("logs/a", now)
    if each(true, false) { expect fetch_with("--only b").exit_code == 0 }

    source = each("archive/x", "logs/b")
    write_file("logs/b", "")
    write_file("archive/other", samples(4, 6000))
    write_file(source, now)
    run = fetch_with("{have} --only b")
    lacking = if has_grown { 6000 - saved } else { 6000 }
    expect totals(run) == if source == "logs/b" { (0, lacking, 6000) } else { (0, 0, lacking) }
    expect is_delivered("a") and not run.stderr.contains("read a ")
    expect map_of("a")[if has_grown { 0 } else { 1 }..]
      == ["a {if has_grown { 1 } else { 2 }} complete 6000/6000"]
  })
}

test "a copy of what a longer file used to be gives nothing, though the file isn't chosen" {
  with_station(() => {
    write_file("logs/a", samples(1, 5000))
    _ = fetch_part_of_a()
    write_file("archive/a", samples(1, 5000))
    write_file("logs/a", samples(2, 6000))
    expect totals(fetch_with("{have} --only b")) == (0, 0, 0) and delivered_names().is_empty()
  })
}

test "a rotation that was half passed over still gives its guess to the run that chooses the rest" {
  with_station(() => {
    write_file("logs/log", samples(1, 3000))
    write_file("logs/log.1", samples(2, 1000))
    expect fetch_with().exit_code == 0
    write_file("logs/log.1", samples(1, 3000) + samples(3, 100))
    write_file("logs/log", samples(4, each(500, 4000)))

    var runs = List<CommandResult>()
    for options in [each("--only log", "--only none"), "--only none", ""] {
      runs.push(fetch_with(options))
    }

    expect is_delivered("log") and is_delivered("log.1") and runs.sum(reused) == 3000
  })
}

test "a change that a cut call left to look into isn't lost on a run that passes it over" {
  with_station(() => {
    fetch_and_rotate("day1")
    cut = fetch_with("-v --max-calls 1", "--hang-up-after 450")
    expect answered(cut, "ls").size == 1 and answered(cut, "").size == 1

    run = fetch_with("-v --only day1")
    expect totals(run) == (0, 3000, 50_000) and not asks_about(run, "cur")
  })
}

test "the guess for a file that isn't chosen waits for the run that chooses it" {
  with_station(() => {
    for at, name in ["a", "b"] { write_file("logs/{name}", samples(at, 1000)) }
    expect fetch_with().exit_code == 0
    write_file("logs/b", samples(0, 1000) + samples(2, 100))
    write_file("logs/a", "")
    expect fetch_with("--only a").exit_code == 0

    run = fetch_with("-v")
    expect totals(run) == (0, 100, 1000) and answered(run, "stat") == ["stat b 1000"]
  })
}

test "a longer file that isn't chosen is looked into before a worse guess is tried" {
  with_station(() => {
    write_file("logs/cur", samples(1, 3000))
    write_file("logs/status", samples(2, 100))
    expect fetch_with().exit_code == 0
    write_file("logs/day1", samples(1, 3000) + samples(3, 20_000))
    write_file("logs/cur", samples(4, 4000))
    write_file("logs/status", "")
    run = fetch_with("-v --only day1")
    expect answered(run, "stat") == ["stat cur 3000", "stat day1 3000"]
    expect totals(run) == (0, 20_000, 3000) and is_delivered("day1")
  })
}

test "whatever fails, files that aren't chosen stay off the line and lose nothing" {
  set_time_limit(120s)
  with_station(() => {
    for at, name in file_names { write_file("logs/{name}", samples(at, 300)) }
    expect fetch_with().exit_code == 0
    for at, name in file_names { write_file("logs/{name}", samples(at, 300) + samples(9, 10)) }
    write_file("archive/x", samples(2, 300) + samples(9, 10))

    first = simulate(() => fetch_with("{have} --only a --max-calls 2"))
    if first.exit_code == 0 { expect is_delivered("a") }
    again = fetch_with("{have} --only a")
    expect again.exit_code == 0 and is_delivered("a") and is_delivered("c")
    expect not [first, again].any(run => reads(run).any(it => it.name != "a"))
    expect map_of("b") == ["b 1 partial 300/310 300-310"]

    power_loss()
    expect totals(fetch_with()) == (0, 10, 0) and is_delivered("b")
  })
}

test "a renamed file isn't read again when a longer one that isn't chosen has taken its name" {
  with_station(() => {
    fetch_and_rotate("day1.dat")
    write_file("logs/cur", samples(3, 50_001))
    run = fetch_with("-v --only '*.dat'")
    expect totals(run) == (0, 3000, 50_000)
    expect answered(run, "stat cur") == ["stat cur 50000"] and not run.stderr.contains("read cur")
    expect map_of("cur") == ["cur 1 replaced 50000/50000", "cur 2 partial 0/50001 0-50001"]
    expect map_of("day1.dat") == ["day1.dat 1 complete 53000/53000"]
  })
}

test "however a file is rotated, the line carries only what's new of it, whichever names are chosen" (
  successor_size: FileSize,
  is_old_name_chosen: Bool,
  is_new_name_first: Bool,
  call_bytes: CallBytes,
) {
  with_station(() => {
    write_file("logs/cur", samples(1, 700))
    expect fetch_with().exit_code == 0
    name = if is_new_name_first { "archived" } else { "day1" }
    write_file("logs/{name}", samples(1, 700) + samples(2, 100))
    write_file("logs/cur", samples(3, successor_size))

    options = "-v --max-calls 1 --only {name} {if is_old_name_chosen { "--only cur" } else { "" }}"
    var read_bytes = Map<Text, Int>()
    while not is_delivered(name) {
      for asked in reads(fetch_with(options, "--hang-up-after {call_bytes}")) {
        read_bytes.get_or_insert(asked.name, 0) += asked.length
      }
    }

    expect read_bytes[name] == 100 and (is_old_name_chosen or not read_bytes.has("cur"))
  })
}
