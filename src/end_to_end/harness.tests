// What the tests in this folder share. They run the real fetcher against the real station, on a
// simulated machine. The station's files are in logs/, and the output folder is out/.
import random
import server/scenarios {
  CommandResult, main_host, read_file, read_file_bytes, run_command, wait, write_file,
}
import ../main as fieldfetch
import ../station/main as station
import ./run_log { reads, saves }

pub const map_header: Str = "# name generation state saved/size gaps\n"

pub const have: Str = "-v --have archive"

pub const file_names: List<Text> = ["a", "b", "c"]

pub type FileNumber = Int where 0 <= it < 3

pub type FileSize = Int where 0 <= it <= 1500
pub type CallBytes = Int where 1000 <= it <= 5000
pub type ErrorsIn10000 = Int where 0 <= it <= 30

pub type FileCount = Int where 1 <= it <= 30
pub type ShortCallBytes = Int where 600 <= it <= 4000

pub fn with_station(scene: fn()) {
  scenarios.run(fieldfetch.main, autostart: false, other_programs: _ => station.main(), scene)
}

pub fn fetch_with(options: Str = "", line: Str = "") -> CommandResult {
  run_command("fetch out {options} -- station logs {line}")
}

pub fn one_call(call_bytes: Int) -> CommandResult {
  fetch_with("--max-calls 1", "--hang-up-after {call_bytes}")
}

pub fn samples(seed: Int, size: Size) -> List<u8> {
  var rng = random.new(seed)
  rng.bytes(size)
}

pub fn numbered_name(number: Int) -> Text { "f{number.zero_pad(3)}.dat" }

// The higher a file's number, the newer it is.
pub fn write_numbered_files(count: Int, size: Size) {
  for number in 0..count {
    write_file("logs/{numbered_name(number)}", samples(number, size))
    wait(1h)
  }
}

// Every file in the output folder but the journal and the bookmark, by its path there.
pub fn output_folder() -> Map<Text, List<u8>> {
  var found = Map<Text, List<u8>>()
  main_host().edit_disk(
    disk => for path, contents in disk.files {
      if path.strip_prefix("out/") is some(below)
          and below is not "fieldfetch.journal" | "fieldfetch.bookmark" {
        found[below] = contents
      }
    }
  )

  found
}

pub fn is_delivered(name: Str) -> Bool {
  read_file_bytes("out/files/{name}") == read_file_bytes("logs/{name}")
}

// The names in out/files, in order.
pub fn delivered_names() -> List<Text> {
  output_folder().keys().filter_map(path => copy try path.strip_prefix("files/")).sorted()
}

// The map's lines for one file.
pub fn map_of(name: Str) -> List<Text> {
  run_command("map out").stdout
    .lines()
    .filter(row => row.starts_with("{name} "))
    .map(row => copy row)
}

// Leaves the end of logs/a fetched, and returns the offset at which that starts.
pub fn fetch_part_of_a() -> Int {
  run = fetch_with("-v --max-calls 1", "--hang-up-after 2000")
  expect run.exit_code == 1 and read_file("out/files/a") is none
  reads(run).last()?.offset else panic("a piece was read")
}

// Returns how many of the last bytes of logs/cur are saved.
pub fn fetch_end_of_cur() -> Int {
  write_file("logs/cur", samples(1, 50_000))
  saved = saves(one_call(50_000))
  expect 25_000 < saved < 40_000
  saved
}

// Fetches logs/cur, which then grows, is renamed, and has a new file take its name.
pub fn fetch_and_rotate(new_name: Str) {
  write_file("logs/cur", samples(1, 50_000))
  for _ in 0..each(1, 2) { expect fetch_with().exit_code == 0 }
  write_file("logs/{new_name}", samples(1, 50_000) + samples(2, 3000))
  write_file("logs/cur", samples(3, 500))
}
