// A damaged journal, bookmark or delivered file, kills, power cuts and a failing disk.
import server/scenarios {
  power_loss, read_file, read_file_bytes, remove_file, run_command, wait, write_file,
}
import ./harness {
  fetch_part_of_a, fetch_with, file_names, is_delivered, output_folder, samples, with_station,
}
import ./run_log { bytes_asked, totals }

with scenarios

// Changes one byte of the journal's first record that has `text` in it.
fn damage_record(text: Str) {
  var records = read_file_bytes("out/fieldfetch.journal") else panic("there's a journal")
  records[records.find_bytes(text) else panic("there's such a record")] ^= 1
  write_file("out/fieldfetch.journal", records)
}

test "a file's pieces outlast its damaged first record, though the station no longer has it" {
  with_station(() => {
    write_file("logs/a", samples(1, 5000))
    offset = fetch_part_of_a()
    map = run_command("map out").stdout
    damage_record("seen")
    expect run_command("map out").stdout == map

    remove_file("logs/a")
    expect fetch_with().exit_code == 0
    expect read_file_bytes("out/partial/a/gen1.{offset}-5000") == samples(1, 5000)[offset..]
    expect read_file("out/gaps.txt") == map.replace("partial", "gone")
  })
}

test "both commands warn of a damaged record, even if it's the last" {
  with_station(() => {
    write_file("logs/a", samples(1, 5000))
    offset = fetch_part_of_a()
    expect run_command("map out").stderr == ""

    damage_record(each("seen", `"offset":` + "{offset}"))
    warning = "fieldfetch: damaged records in the journal were skipped: 1\n"
    expect run_command("map out").stderr == warning
    run = fetch_with()
    expect run.exit_code == 0 and run.stderr.starts_with(warning)
    expect read_file_bytes("out/files/a") == samples(1, 5000)
  })
}

test "a file whose first record is damaged is resumed, in its turn" {
  with_station(() => {
    write_file("logs/b", samples(2, 100))
    wait(1m)
    write_file("logs/a", samples(1, 5000))
    offset = fetch_part_of_a()
    wait(1m)
    write_file("logs/c", samples(3, 100))
    damage_record(`"name":"a"`)

    run = fetch_with("-v")
    expect run.stdout
      == "delivered c (100 bytes)\ndelivered a (5,000 bytes)\ndelivered b (100 bytes)\n"
    expect bytes_asked(run) == offset + 200
    expect read_file_bytes("out/files/a") == samples(1, 5000)
  })
}

test "whichever record is damaged, a replaced file's stretches stay and the new one is delivered" {
  with_station(() => {
    (first, second) = (samples(1, 6000), samples(2, 3000))
    for contents in [first[..3000], first, second] {
      write_file("logs/a", contents)
      _ = fetch_part_of_a()
    }

    stretches = output_folder().filter((path, _) => path.starts_with("partial/a/gen1"))
    records = (read_file("out/fieldfetch.journal") else "").lines().map(line => copy line)
    expect stretches.size == 2
    damage_record(records[each(0..records.size)])

    expect fetch_with().exit_code == 0 and read_file_bytes("out/files/a") == second
    expect stretches.all((_, bytes) => output_folder().values().has(bytes))
  })
}

test "a journal from a newer version is refused before the dial, and is left as it is" {
  with_station(() => {
    write_file("logs/a", "tremor")
    expect fetch_with().exit_code == 0
    records = (read_file("out/fieldfetch.journal") else panic("there's a journal"))
      + `1279b16f {"moved":"a"}`
      + "\n"
    write_file("out/fieldfetch.journal", records)

    expect run_command("map out").exit_code == 3 and fetch_with().exit_code == 3
    expect Exec.calls.size == 1  // the first run's
    expect read_file("out/fieldfetch.journal") == records
  })
}

test "a folder whose bookmark is missing or damaged still resumes" {
  with_station(() => {
    write_file("logs/a", samples(1, 5000))
    offset = fetch_part_of_a()
    is_damaged = each(true, false)
    remove_file("out/fieldfetch.bookmark")
    if is_damaged { write_file("out/fieldfetch.bookmark", `{"sizer":`) }

    run = fetch_with("-v")
    expect run.exit_code == 0 and is_delivered("a")
    expect bytes_asked(run) == offset
    expect run.stderr.contains("the bookmark is damaged") == is_damaged
  })
}

test "delivered files that are removed, cut or edited come back, and only the edited one is kept" {
  with_station(() => {
    for at, name in file_names { write_file("logs/{name}", samples(at, 100)) }
    expect fetch_with().exit_code == 0
    var edited = samples(2, 100)
    edited[0] ^= 1
    remove_file("out/files/a")
    write_file("out/files/b", samples(1, 100)[..40])
    write_file("out/files/c", edited)

    run = fetch_with()
    expect totals(run) == (0, 0, 0) and file_names.all(name => is_delivered(name))
    expect run.stdout == file_names.map(name => "delivered {name} (100 bytes)\n").join("")
    expect output_folder().keys().filter(path => path.starts_with("earlier/")) == ["earlier/c/1"]
    expect read_file_bytes("out/earlier/c/1") == edited
  })
}

// The bytes of logs/a that the map says are saved.
fn saved_bytes() -> Int {
  for row in run_command("map out").stdout.lines() {
    if row.words().list() is ["a", "1", _, progress, ..] {
      return progress.cut('/').0.to_int() else panic("the map has a count")
    }
  }

  0
}

test "whatever fails, saved progress stays and no wrong file is delivered" {
  set_time_limit(120s)
  with_station(() => {
    (a, first_b, second_b) = (samples(1, 1500), samples(2, 50), samples(3, 60))
    write_file("logs/a", a)
    write_file("logs/b", first_b)
    expect fetch_with("--max-calls 1", "--hang-up-after 2000").exit_code == 1
    before = saved_bytes()
    expect before > 0 and read_file_bytes("out/files/b") == first_b

    write_file("logs/b", second_b)
    run = simulate(() => fetch_with("--max-calls 2"))
    expect saved_bytes() >= before
    if read_file_bytes("out/files/a") is some(found) { expect found == a }
    if read_file_bytes("out/files/b") is some(found) {
      expect found == first_b or found == second_b
    }

    if run.exit_code != 0 { expect fetch_with().exit_code == 0 }

    power_loss()
    expect read_file_bytes("out/files/a") == a and read_file_bytes("out/files/b") == second_b
    expect read_file_bytes("out/earlier/b/1") == first_b and saved_bytes() == 1500
    expect not output_folder().any((path, _) => path.starts_with("partial/"))
  })
}
