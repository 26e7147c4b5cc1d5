// Choosing files with --only, and what becomes of the others.
import server/scenarios {
  CommandResult, power_loss, read_file, read_file_bytes, remove_file, wait, write_file,
}
import ../main as fieldfetch
import ./harness {
  delivered_names, fetch_part_of_a, fetch_with, file_names, have, is_delivered, map_header, map_of,
  one_call, samples, with_station, write_numbered_files,
}
import ./run_log { answered, asks_about, reads, saves, totals }

with scenarios

test "--only fetches the chosen files, newest first, and isn't remembered" {
  set_time_limit(120s)
  with_station(() => {
    names = List.filled_by(24, hour => "h{hour.zero_pad(2)}.dat")
    for hour, name in names {
      write_file("logs/{name}", samples(hour, 20_000))
      wait(1h)
    }

    write_file("logs/cam.jpg", samples(99, 2_000_000))
    run = fetch_with("-v --only '*.dat'")
    expect totals(run) == (0, 480_000, 0) and not asks_about(run, "cam.jpg")
    expect run.stdout == names.reversed().map(name => "delivered {name} (20,000 bytes)\n").join("")
    expect names.all(name => is_delivered(name))
    expect map_of("cam.jpg") == ["cam.jpg 1 partial 0/2000000 0-2000000"]
    expect totals(fetch_with()) == (0, 2_000_000, 0)
  })
}

test "a file is chosen if any pattern matches its whole name, as the station has it" {
  with_station(() => {
    for at, name in [
      "a.dat", "a.b.dat", "A.dat", "a.dat.bak", "axdat", "tilt log", "w?nd", "wind",
    ] {
      write_file("logs/{name}", samples(at, 100))
    }

    expect totals(fetch_with("--only 'a*.dat' --only 'tilt log' --only 'w?nd'")) == (0, 400, 0)
    expect delivered_names() == ["a.b.dat", "a.dat", "tilt log", "w?nd"]
  })
}

test "a pattern that starts with a dash can follow an equals sign" {
  with_station(() => {
    for at, name in ["-x1", "x1"] { write_file("logs/{name}", samples(at, 100)) }
    expect totals(fetch_with("--only=-x*")) == (0, 100, 0)
    expect read_file("out/gaps.txt")
      == map_header + "-x1 1 complete 100/100\nx1 1 partial 0/100 0-100\n"
  })
}

test "an empty pattern is refused before the dial" {
  scenarios.run(fieldfetch.main, autostart: false, other_programs: _ => panic("it dialed"), () => {
    run = fetch_with(each("--only ''", "--only a --only="))
    expect run.exit_code == 2 and run.stderr.contains("can't be empty")
  })
}

test "a run ends by naming each pattern that matched nothing, and still exits with 0" {
  with_station(() => {
    write_file("logs/a", samples(1, 3000))
    ending = "bytes, and nothing was left to ask for\nfieldfetch: no file matches x*\n"
    expect fetch_with("--only 'x*'")
      == CommandResult { stderr: "fieldfetch: call 1 saved 0 {ending}" }
    expect fetch_with("--only a --only 'x*'") == CommandResult {
      stdout: "delivered a (3,000 bytes)\n",
      stderr: "fieldfetch: call 1 saved 3000 {ending}",
    }

    // The map has a, but the station no longer does.
    remove_file("logs/a")
    write_file("logs/b", samples(1, 3000))
    expect fetch_with("--only a --only 'x y'").stderr.ends_with(
      "reused 3000 bytes\nfieldfetch: no file matches a\nfieldfetch: no file matches x y\n"
    )
  })
}

test "only a whole listing of the run's own shows that a pattern matches nothing" {
  with_station(() => {
    write_numbered_files(12, 100)
    for _ in 0..6 {
      run = fetch_with("--only x --max-calls 1", "--hang-up-after 1000")
      expect run.exit_code == 1 and not run.stderr.contains("no file matches")
    }

    // The chosen files needn't have arrived.
    write_file("logs/a", samples(1, 50_000))
    cut = fetch_with("--only x --only a --max-calls 1", "--hang-up-after 10000")
    expect cut.exit_code == 1 and cut.stderr.ends_with("fieldfetch: no file matches x\n")
  })
}

test "a file that's passed over keeps what was saved of it" {
  with_station(() => {
    write_file("logs/b", samples(2, 3000))
    wait(1m)
    write_file("logs/a", samples(1, 50_000))
    saved = saves(one_call(10_000))
    rest = 50_000 - saved

    expect totals(fetch_with("--only b")) == (0, 3000, 0)
    expect map_of("a") == ["a 1 partial {saved}/50000 0-{rest}"]
    expect read_file_bytes("out/partial/a/gen1.{rest}-50000") == samples(1, 50_000)[rest..]
    expect totals(fetch_with("--only a")) == (0, rest, 0) and is_delivered("a")
  })
}

test "a file that isn't chosen is delivered if that takes nothing from the line" {
  with_station(() => {
    for at, name in file_names { write_file("logs/{name}", samples(at, 3000)) }
    write_file("archive/b", samples(1, 3000))
    write_file("archive/c", samples(2, 3000)[..1000])
    run = fetch_with("{have} --only a")
    expect totals(run) == (0, 3000, 3000) and not run.stderr.contains("stat ")
    expect delivered_names() == ["a", "b"] and map_of("c") == ["c 1 partial 0/3000 0-3000"]

    write_file("logs/empty", "")
    write_file("logs/twin", samples(0, 3000))
    expect totals(fetch_with("--only a")) == (0, 0, 3000)
    expect delivered_names() == ["a", "b", "empty", "twin"]
  })
}

test "runs of one short call get the chosen files, and nothing of a newer one" {
  with_station(() => {
    names = List.filled_by(20, number => "f{number.zero_pad(2)}.dat")
    for at, name in names { write_file("logs/{name}", samples(at, 2000)) }
    wait(1m)
    write_file("logs/cam.jpg", samples(99, 200_000))
    var runs = List<CommandResult>()
    while not names.all(name => is_delivered(name)) {
      expect runs.size < 40
      runs.push(fetch_with("--only '*.dat' --max-calls 1", "--hang-up-after 6000"))
    }

    expect runs.sum(saves) == 40_000
  })
}

test "a longer file that isn't chosen gets one stat, and keeps its bytes if it has grown" {
  with_station(() => {
    write_file("logs/a", samples(1, 5000))
    offset = fetch_part_of_a()
    has_grown = each(true, false)
    for size in [5500, 6000] {
      write_file(
        "logs/a",
        samples(if has_grown { 1 } else { 2 }, 5000) + samples(3, 1000)[..size - 5000],
      )
      run = fetch_with("-v --only b")
      expect totals(run) == (0, 0, 0) and answered(run, "stat") == ["stat a {size - 500}"]
      expect map_of("a")
        == if has_grown {
          ["a 1 partial {5000 - offset}/{size} 0-{offset} 5000-{size}"]
        } else {
          ["a 1 replaced {5000 - offset}/5000 0-{offset}", "a 2 partial 0/{size} 0-{size}"]
        }
    }

    expect totals(fetch_with(each("", "--only a")))
      == (0, if has_grown { offset + 1000 } else { 6000 }, 0)
    expect is_delivered("a")
      and map_of("a").last() == "a {if has_grown { 1 } else { 2 }} complete 6000/6000"
  })
}

test "a longer file that isn't chosen keeps its gap on the map if it goes, or changes back" {
  with_station(() => {
    write_file("logs/cam", samples(1, 1000))
    write_file("logs/a.dat", samples(2, 10))
    expect fetch_with().exit_code == 0
    write_file("logs/cam", samples(1, 1000) + samples(3, 4000))
    expect totals(fetch_with("--only '*.dat'")) == (0, 0, 0)
    expect map_of("cam") == ["cam 1 partial 1000/5000 1000-5000"]

    is_removed = each(true, false)
    if is_removed { remove_file("logs/cam") } else { write_file("logs/cam", samples(1, 1000)) }
    expect totals(fetch_with(if is_removed { each("", "--only a.dat") } else { "--only a.dat" }))
      == (0, 0, 0)
    expect map_of("cam")
      == if is_removed {
        ["cam 1 gone 1000/5000 1000-5000"]
      } else {
        ["cam 1 replaced 1000/5000 1000-5000", "cam 2 partial 0/1000 0-1000"]
      }
  })
}

test "a file that isn't chosen gets no stat unless it's longer" {
  with_station(() => {
    write_file("logs/a", "tremor")
    expect fetch_with().exit_code == 0
    for contents in ["tilted", "", "ash"] {
      write_file("logs/a", contents)
      run = fetch_with("-v --only b")
      expect totals(run) == (0, 0, 0) and asks_about(run, "a") == (contents == "ash")
      expect is_delivered("a") == contents.is_empty()
    }

    expect map_of("a") == ["a 1 replaced 6/6", "a 2 replaced 0/6 0-6", "a 3 partial 0/3 0-3"]
    expect read_file("out/earlier/a/1") == "tremor"
  })
}

test "a longer file that isn't chosen is delivered if we have all of it, whatever became of it" {
  with_station(() => {
    write_file("logs/a", samples(1, 5000))
    is_whole = each(true, false)
    saved = if is_whole { saves(fetch_with()) } else { 5000 - fetch_part_of_a() }
    has_grown = each(true, false)
    now = samples(if has_grown { 1 } else { 2 }, 5000) + samples(3, 1000)
    write_file("logs/a", now)
    if each(true, false) { expect fetch_with("--only b").exit_code == 0 }

    source = each("archive/x", "logs/b")
    write_file("logs/b", "")
    write_file("archive/other", samples(4, 6000))
    write_file(source, now)
    run = fetch_with("{have} --only b")
    lacking = if has_grown { 6000 - saved } else { 6000 }
    expect totals(run) == if source == "logs/b" { (0, lacking, 6000) } else { (0, 0, lacking) }
    expect is_delivered("a") and not run.stderr.contains("read a ")
    expect map_of("a")[if has_grown { 0 } else { 1 }..]
      == ["a {if has_grown { 1 } else { 2 }} complete 6000/6000"]
  })
}

test "a copy of what a longer file used to be gives nothing, though the file isn't chosen" {
  with_station(() => {
    write_file("logs/a", samples(1, 5000))
    _ = fetch_part_of_a()
    write_file("archive/a", samples(1, 5000))
    write_file("logs/a", samples(2, 6000))
    expect totals(fetch_with("{have} --only b")) == (0, 0, 0) and delivered_names().is_empty()
  })
}

test "whatever fails, files that aren't chosen stay off the line and lose nothing" {
  set_time_limit(120s)
  with_station(() => {
    for at, name in file_names { write_file("logs/{name}", samples(at, 300)) }
    expect fetch_with().exit_code == 0
    for at, name in file_names { write_file("logs/{name}", samples(at, 300) + samples(9, 10)) }
    write_file("archive/x", samples(2, 300) + samples(9, 10))

    first = simulate(() => fetch_with("{have} --only a --max-calls 2"))
    if first.exit_code == 0 { expect is_delivered("a") }
    again = fetch_with("{have} --only a")
    expect again.exit_code == 0 and is_delivered("a") and is_delivered("c")
    expect not [first, again].any(run => reads(run).any(it => it.name != "a"))
    expect map_of("b") == ["b 1 partial 300/310 300-310"]

    power_loss()
    expect totals(fetch_with()) == (0, 10, 0) and is_delivered("b")
  })
}
