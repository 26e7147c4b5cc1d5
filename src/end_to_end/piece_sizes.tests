// Noise and hang-ups, and how the size of a piece follows them.
import json
import server/scenarios { read_file_bytes, run_command, write_file }
import ../bookmark { Bookmark }
import ../listing { Place }
import ../sizer { Sizer }
import ./harness {
  CallBytes, ErrorsIn10000, FileCount, FileSize, ShortCallBytes, fetch_with, is_delivered, one_call,
  samples, with_station, write_numbered_files,
}
import ./run_log { bytes_asked, reads, saves, totals }

with scenarios

test "pieces grow on a clean line, and shrink on a noisy one" {
  with_station(() => {
    write_file("logs/a", samples(1, 20_000))
    expect reads(fetch_with("-v")).any(it => it.length > 1000)

    write_file("logs/b", samples(2, 5000))
    noisy = fetch_with("-v", "--noise 0.003 --seed 1")
    expect noisy.exit_code == 0 and read_file_bytes("out/files/b") == samples(2, 5000)
    expect reads(noisy).last_items(20).all(it => it.length < 300)
  })
}

test "hang-ups never make it ask again for a saved byte" {
  with_station(() => {
    write_file("logs/a", samples(1, 3000))

    // The shortest of these calls has no room for a piece of the first size.
    run = fetch_with("-v", "--hang-up-after {each(500, 1100, 2500)}")
    expect run.exit_code == 0 and read_file_bytes("out/files/a") == samples(1, 3000)
    expect run.stderr.contains("call 2 saved")
    expect bytes_asked(run) == 3000
  })
}

test "any files get through a line that's noisy and keeps hanging up" (
  sizes: [FileSize; 3],
  call_bytes: CallBytes,
  errors: ErrorsIn10000,
  seed: u16,
) {
  with_station(() => {
    for at, size in sizes { write_file("logs/{at}", samples(seed + at, size)) }
    line = "--noise {F64(errors) / 10_000.0} --hang-up-after {call_bytes}"
    expect fetch_with("--max-idle-calls 30", line).exit_code == 0
    for at, size in sizes {
      expect read_file_bytes("out/files/{at}") == samples(seed + at, size)
    }
  })
}

test "runs of one call that has no room for a piece of the first size get the file" {
  with_station(() => {
    write_file("logs/a", samples(1, 3000))
    for _ in 0..15 { _ = one_call(1000) }
    expect is_delivered("a")
  })
}

test "a run starts with the piece size that the last one ended with" {
  with_station(() => {
    write_file("logs/a", samples(1, 50_000))
    line = "--hang-up-after {each(1500, 15_000)}"
    one_run = reads(run_command("fetch other -v --max-calls 2 -- station logs {line}"))
    two_runs =
      reads(fetch_with("-v --max-calls 1", line)) + reads(fetch_with("-v --max-calls 1", line))
    expect two_runs == one_run
  })
}

test "after a good spell, short calls get data by the third" {
  set_time_limit(120s)
  with_station(() => {
    write_file("logs/big", samples(1, 2_000_000))
    expect fetch_with().exit_code == 0
    write_file("logs/new.dat", samples(2, 20_000))
    if each(true, false) {
      run = fetch_with("", "--hang-up-after 2000")
      expect totals(run) == (0, 20_000, 0) and not run.stderr.contains("call 3 saved 0 ")
    } else {
      expect List.filled_by(3, _ => saves(one_call(2000))).sum() > 0
    }
  })
}

type Doublings = Int where 0 <= it <= 15
type CallScale = Int where 1 <= it <= 5

// A short call that's scaled up may have room for a listing, and still not for a large piece.
data ShortCalls { files: FileCount, call_bytes: ShortCallBytes, scale: CallScale, is_one_run: Bool }

// Counts the calls before the first that saves data, on a line that has carried `clean_bytes`.
fn calls_before_data(calls: ShortCalls, clean_bytes: Size) -> Int {
  var count = 0
  with_station(() => {
    var sizer = Sizer.new()
    sizer.note_success(clean_bytes)
    write_file("out/fieldfetch.bookmark", json.encode(Bookmark { sizer, listing: Place {} }))
    write_numbered_files(calls.files, 1)
    write_file("logs/new", samples(99, 20_000))

    line = "--hang-up-after {calls.call_bytes * calls.scale}"
    loop {
      run = fetch_with("--max-calls {if calls.is_one_run { 8 } else { 1 }}", line)
      for text in run.stderr.lines().filter(text => text.starts_with("fieldfetch: call ")) {
        if not text.contains(" saved 0 ") { return }
        count += 1
      }
    }
  })

  count
}

test "however long a good spell was, it wastes two calls at most, in reads or in listings" (
  calls: ShortCalls,
  doublings: Doublings,
) {
  set_time_limit(120s)
  expect calls_before_data(calls, 1000 << doublings) <= calls_before_data(calls, 0) + 2
}

test "after two wasted calls, pages are no smaller than a new folder's" {
  calls = ShortCalls { files: 13, call_bytes: 1294, scale: 1, is_one_run: false }
  expect calls_before_data(calls, 64_000) == calls_before_data(calls, 0) + 2
}
