// Listings that are cut off, and runs that carry on from one another.
import server/scenarios { read_file, read_file_bytes, remove_file, start_command, wait, write_file }
import ./harness {
  FileCount, FileSize, ShortCallBytes, fetch_with, is_delivered, numbered_name, one_call,
  output_folder, samples, with_station, write_numbered_files,
}

with scenarios

test "a listing that's longer than a call is resumed, and doesn't crowd out the data" {
  with_station(() => {
    for number in 0..30 { write_file("logs/{number}", samples(number, 200)) }
    expect fetch_with("--max-calls 20", "--hang-up-after 2000").exit_code == 0
    for number in 0..30 {
      expect read_file_bytes("out/files/{number}") == samples(number, 200)
    }
  })
}

test "data that appears between calls goes ahead of the older gaps" {
  with_station(() => {
    write_file("logs/old", samples(1, 5000))
    process = start_command("fetch out --redial-wait 10s -- station logs --hang-up-after 2000")
    wait(5s)
    write_file("logs/new", samples(2, 2000))
    expect process.wait_for_exit(5m) == 0
    expect process.stdout() == "delivered new (2,000 bytes)\ndelivered old (5,000 bytes)\n"
  })
}

test "a listing that was put off is still made before the run ends" {
  with_station(() => {
    for number in 0..8 { write_file("logs/{number}", "") }
    write_file("logs/a", samples(1, 800))

    // The first call saves less data than its listing took, and so does the second.
    process = start_command("fetch out --redial-wait 10s -- station logs --hang-up-after 2000")
    wait(5s)
    write_file("logs/0", "grown")
    expect process.wait_for_exit(5m) == 0 and read_file("out/files/0") == "grown"
  })
}

test "a file that changes between the two halves of a listing is noticed" {
  with_station(() => {
    for number in 0..10 { write_file("logs/{number}", "") }
    process = start_command("fetch out --redial-wait 10s -- station logs --hang-up-after 1000")
    wait(5s)
    write_file("logs/0", "grown")
    for number in 6..10 { remove_file("logs/{number}") }  // The second call then has time to spare.
    expect process.wait_for_exit(5m) == 0 and read_file("out/files/0") == "grown"
  })
}

test "runs of one call that's shorter than the listing get every file, the newest first" {
  set_time_limit(120s)
  with_station(() => {
    write_numbered_files(300, 2000)
    for _ in 0..20 { expect one_call(20_000).exit_code == 1 }
    delivered = output_folder().count((path, _) => path.starts_with("files/"))
    expect delivered >= 60
    for number in 300 - delivered..300 { expect is_delivered(numbered_name(number)) }

    for _ in 20..100 { expect one_call(20_000).exit_code == 1 }
    for number in 0..300 { expect is_delivered(numbered_name(number)) }

    run = fetch_with()
    expect run.exit_code == 0
    expect run.stderr == "fieldfetch: call 1 saved 0 bytes, and nothing was left to ask for\n"
  })
}

test "a run that finishes the last one's listing still sees what has changed before that" {
  set_time_limit(120s)
  with_station(() => {
    write_numbered_files(300, 2000)
    expect one_call(20_000).exit_code == 1
    write_file("logs/a.dat", "new")
    write_file("logs/f000.dat", samples(0, 2000) + samples(1, 10))

    expect fetch_with().exit_code == 0 and is_delivered("a.dat")
    for number in 0..300 { expect is_delivered(numbered_name(number)) }
  })
}

test "a run with calls to spare lists every file itself, however the last one ended" {
  with_station(() => {
    write_numbered_files(12, 100)
    for _ in 0..each(1..12) { _ = one_call(1000) }
    write_file("logs/a", "new")
    expect fetch_with("", each("", "--hang-up-after 1000")).exit_code == 0 and is_delivered("a")
  })
}

// `has_grown` says that an earlier run fetched every file, and that each has grown since.
// `has_busy_file` adds one that's too long for a call, and that's replaced before each.
data Backlog {
  files: FileCount,
  size: FileSize,
  call_bytes: ShortCallBytes,
  has_grown: Bool,
  has_busy_file: Bool,
}

// Counts the files that are up to date after some runs, each of which may make `calls_each` calls.
fn delivered_by(backlog: Backlog, runs: Int, calls_each: Int) -> Int {
  var delivered = 0
  with_station(() => {
    line = "--hang-up-after {backlog.call_bytes}"
    if backlog.has_grown {
      write_numbered_files(backlog.files, 0)
      expect fetch_with("", line).exit_code == 0
    }

    write_numbered_files(backlog.files, backlog.size)
    for run in 0..runs {
      if backlog.has_busy_file { write_file("logs/busy", samples(run, 5000)) }
      process =
        start_command("fetch out --max-calls {calls_each} --redial-wait 1h -- station logs {line}")
      wait(30m)
      for call in 1..calls_each {
        if backlog.has_busy_file { write_file("logs/busy", samples(call, 5000)) }
        wait(1h)
      }

      expect process.exit_code() is some(0 | 1)
    }

    for number in 0..backlog.files {
      if is_delivered(numbered_name(number)) { delivered += 1 }
    }
  })

  delivered
}

// Each run needs a listing of its own, so separate runs may list a little more often.
test "runs of one call get about as much as one run of as many calls" (backlog: Backlog) {
  set_time_limit(120s)
  expect delivered_by(backlog, runs: 25, calls_each: 1)
    >= delivered_by(backlog, runs: 1, calls_each: 20)
}
