// Listing again after a file has gone or been replaced, and files that are rewritten in place.
import io
import server/scenarios { remove_file, write_file }
import /share/protocol { Request }
import ../main as fieldfetch
import ../station/folder { Folder }
import ../station/main as station
import ./harness {
  fetch_with, is_delivered, map_of, numbered_name, samples, with_station, write_numbered_files,
}
import ./run_log { answered, listings, reads, totals }
import ./stations { scripted_station, watched_station }

with scenarios

// Renames cur.dat to day1.dat after two reads, and may start a new one.
fn rotating_station(has_successor: Bool) -> u8 {
  var pieces = 0
  watched_station(piece => {
    pieces += 1
    if pieces == 2 {
      io.rename("logs/cur.dat", "logs/day1.dat")
      if has_successor { io.save("logs/cur.dat", samples(2, 500)) }
    }

    piece
  })
}

test "a file that's renamed in mid-call is fetched under its new name by that call" {
  has_successor = each(false, true)
  scenarios.run(
    fieldfetch.main,
    autostart: false,
    other_programs: _ => rotating_station(has_successor),
    () => {
      write_file("logs/cur.dat", samples(1, 20_000))
      run = fetch_with("-v --max-calls 1")
      saved = reads(run)[..2].sum(it => it.length)
      expect totals(run) == (0, if has_successor { 20_500 } else { 20_000 }, saved)
      expect is_delivered("day1.dat") and is_delivered("cur.dat")
      expect map_of("day1.dat") == ["day1.dat 1 complete 20000/20000"]
      state = if has_successor { "replaced" } else { "gone" }
      expect map_of("cur.dat")[0] == "cur.dat 1 {state} {saved}/20000 0-{20_000 - saved}"
    },
  )
}

test "a change between runs costs a second listing only if it may have hidden a file from the first" {
  with_station(() => {
    write_numbered_files(30, 10)
    expect fetch_with().exit_code == 0
    (number, change) = (each(0, 29), each("grown", "shorter", "longer", "removed"))
    path = "logs/{numbered_name(number)}"
    match change {
      "grown" => write_file(path, samples(number, 10) + samples(99, 5))
      "shorter" => write_file(path, samples(99, 5))
      "longer" => write_file(path, samples(99, 15))
      else => remove_file(path)
    }

    run = fetch_with("-v")
    expect run.exit_code == 0
    expect listings(run) == if number == 0 or change == "grown" { 1 } else { 2 }
  })
}

// Gives a file a new name after each read.
fn renaming_station() -> u8 {
  watched_station(piece => {
    io.rename("logs/{piece.name}", "logs/{piece.name}x")
    piece
  })
}

test "a run whose listings keep being outdated says so, and exits with 1" {
  scenarios.run(fieldfetch.main, autostart: false, other_programs: _ => renaming_station(), () => {
    write_file("logs/a", samples(1, 20_000))
    run = fetch_with("-v")
    expect run.exit_code == 1 and listings(run) == 5
    expect run.stderr.contains("so some may not have been listed\n")
  })
}

// A command that's about to be answered, and those that came before it in the call.
data Cue { request: Request, earlier: List<Request> }

fn Cue.is_listing(self) -> Bool { @request is :list(_, _) }

// The number of the listing whose first page is about to be sent, if one is.
fn Cue.before_first_page(self) -> Int? {
  if @request is not :list(_, none) { return none }
  @earlier.count(request => request is :list(_, none)) + 1
}

// The number of the listing whose first page has just been sent, if one has.
fn Cue.after_first_page(self) -> Int? {
  if @earlier.last() is not some(:list(_, none)) { return none }
  @earlier.count(request => request is :list(_, none))
}

// While there's a file named `busy`, the station calls `change` before each command. That file may
// hold a limit on a call's bytes.
fn with_busy_station(change: fn(Cue) fails io.Error, scene: fn()) {
  scenarios.run(
    fieldfetch.main,
    autostart: false,
    other_programs: _ => {
      limit = io.read_text("busy") catch _ { return station.main() }
      var earlier = List<Request>()
      scripted_station(max_bytes: limit.to_int(), request => {
        change(Cue { request, earlier })
        earlier.push(request)
        var logs = Folder.new("logs")
        logs.answer(request)
      })
    },
    scene,
  )
}

// Fetches these files and 300 hourly ones, and then makes the station busy.
fn fetch_before_changes(files: [(Text, Size)]) {
  for number in 1..=300 {
    write_file("logs/h{number.zero_pad(3)}.dat", samples(number, 10))
  }

  for at, (name, size) in files { write_file("logs/{name}", samples(1000 + at, size)) }
  expect fetch_with().exit_code == 0
  write_file("busy", "")
}

fn rewrite(name: Str, size: Size = 50) { io.save("logs/{name}", Random.bytes(size)) }

fn rewrite_status_before_pages(cue: Cue) {
  if cue.is_listing() { rewrite("status.txt") }
}

test "a status file that isn't chosen costs one more listing, and the run exits with 0" {
  with_busy_station(rewrite_status_before_pages, () => {
    fetch_before_changes([("status.txt", 50)])
    run = fetch_with("-v --only '*.dat'")
    expect totals(run) == (0, 0, 0) and listings(run) == 2
    expect run.stderr.lines().filter(text => not text.ends_with(": ok"))
      == ["fieldfetch: call 1 saved 0 bytes, and nothing was left to ask for"]
    expect map_of("status.txt") == [
      "status.txt 1 replaced 50/50",
      "status.txt 2 replaced 0/50 0-50",
      "status.txt 3 partial 0/50 0-50",
    ]

    write_file("busy", "20000")
    cut = fetch_with("--only '*.dat'")
    expect cut.exit_code == 0 and cut.stderr.contains("call 2 ")
  })
}

test "a status file that's chosen is delivered, and the run exits with 0" {
  with_busy_station(rewrite_status_before_pages, () => {
    fetch_before_changes([("status.txt", 50)])
    run = fetch_with("-v")
    expect totals(run) == (0, 100, 0) and listings(run) == 2 and is_delivered("status.txt")
  })
}

fn lengthen_before_pages(cue: Cue) {
  if not cue.is_listing() { return }
  for name in ["status.txt", "temp.txt"] { rewrite(name, io.read("logs/{name}").size + 1) }
}

test "status files that keep getting longer get one stat a listing, and the run exits with 0" {
  with_busy_station(lengthen_before_pages, () => {
    fetch_before_changes([("status.txt", 50), ("temp.txt", 50)])
    run = fetch_with("-v --only '*.dat'")
    expect run.exit_code == 0 and listings(run) == 2 and reads(run).is_empty()
    expect answered(run, "stat status.txt").size == 2 and answered(run, "stat temp.txt").size == 2
  })
}

test "a chosen status file that can't be delivered gives exit 1 after two listings" {
  with_busy_station(
    _ => rewrite("status.txt"),
    () => {
      fetch_before_changes([("status.txt", 50)])
      run = fetch_with("-v")
      expect run.exit_code == 1 and listings(run) == 2
      expect run.stderr.contains("status.txt is left for the next run")
    },
  )
}

fn rotate_beside_status(cue: Cue) {
  rewrite_status_before_pages(cue)
  if cue.earlier.count(request => request is :read(_, _, _, _)) == 2 {
    io.rename("logs/cur.dat", "logs/day1.dat")
    rewrite("cur.dat", 500)
  }
}

test "a status file doesn't hide another file's rotation" {
  with_busy_station(rotate_beside_status, () => {
    fetch_before_changes([("status.txt", 50)])
    write_file("logs/cur.dat", samples(0, 20_000))
    run = fetch_with("-v --only '*.dat'")
    saved = reads(run)[..2].sum(it => it.length)
    expect totals(run) == (0, 20_500, saved) and listings(run) == 3
    expect is_delivered("day1.dat") and is_delivered("cur.dat")
  })
}

fn rotate_in_two_listings(cue: Cue) {
  if cue.after_first_page() is some(number) and number <= 2 {
    io.rename("logs/z.dat", "logs/a{number}.dat")
    rewrite("z.dat", 1000)
  }
}

test "a file that's rotated in two listings in a row isn't taken for a status file" {
  with_busy_station(rotate_in_two_listings, () => {
    fetch_before_changes([("z.dat", 1000)])
    run = fetch_with("-v")
    expect totals(run) == (0, 2000, 2000) and listings(run) == 3
    expect ["a1.dat", "a2.dat", "z.dat"].all(name => is_delivered(name))
  })
}

fn rename_status_in_second_listing(cue: Cue) {
  if cue.after_first_page() == 2 { io.rename("logs/status.txt", "logs/a.dat") }
  if io.exists("logs/status.txt") { rewrite_status_before_pages(cue) }
}

test "a status file that goes calls for another listing" {
  with_busy_station(rename_status_in_second_listing, () => {
    fetch_before_changes([("status.txt", 50)])
    run = fetch_with("-v --only '*.dat'")
    expect totals(run) == (0, 50, 0) and listings(run) == 3 and is_delivered("a.dat")
  })
}

fn add_file_beside_status(cue: Cue) {
  if cue.before_first_page() is some(number) {
    rewrite("status.txt")
    rewrite("n{number}.dat", 10)
  }
}

test "a status file gives exit 1 if every listing also shows a new name" {
  with_busy_station(add_file_beside_status, () => {
    fetch_before_changes([("status.txt", 50)])
    run = fetch_with("-v --only '*.dat'")
    expect totals(run) == (1, 50, 0) and listings(run) == 5
    expect run.stderr.lines().last()
      == "fieldfetch: files keep going or being replaced, so some may not have been listed"
  })
}

fn rewrite_two_in_turn(cue: Cue) {
  if cue.before_first_page() is some(number) { rewrite("status{number % 2}.txt") }
}

test "two status files that take turns give exit 1, though neither is chosen" {
  with_busy_station(rewrite_two_in_turn, () => {
    fetch_before_changes([("status0.txt", 50), ("status1.txt", 50)])
    run = fetch_with("-v --only '*.dat'")
    expect totals(run) == (1, 0, 0) and listings(run) == 5
  })
}
