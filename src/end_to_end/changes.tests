// Files that grow, are replaced or go, and what the map then shows.
import server/scenarios {
  read_file, read_file_bytes, remove_file, run_command, start_command, wait, write_file,
}
import ./harness {
  fetch_part_of_a, fetch_with, map_header, map_of, one_call, samples, with_station,
}
import ./run_log { bytes_asked, totals }

with scenarios

test "a file that grows between calls keeps its pieces" {
  with_station(() => {
    write_file("logs/a", samples(1, 5000))
    offset = fetch_part_of_a()
    grown = samples(1, 5000) + samples(2, 1000)
    write_file("logs/a", grown)

    run = fetch_with("-v")
    expect run.exit_code == 0 and read_file_bytes("out/files/a") == grown
    expect bytes_asked(run) == offset + 1000
  })
}

test "a file that's replaced between calls starts over, and its old pieces are kept apart" {
  with_station(() => {
    first = samples(1, 5000)
    write_file("logs/a", first)
    offset = fetch_part_of_a()

    // Only the first byte tells each of these from the old file, or from more of it.
    second = [first[0] ^ 1] + (first + samples(2, 500))[1..each(4000, 5000, 5500)]
    write_file("logs/a", second)
    expect fetch_with().exit_code == 0 and read_file_bytes("out/files/a") == second
    expect read_file_bytes("out/partial/a/gen1.{offset}-5000") == first[offset..]
    expect read_file("out/gaps.txt")
      == map_header
        + "a 1 replaced {5000 - offset}/5000 0-{offset}\na 2 complete {second.size}/{second.size}\n"
  })
}

test "a file that has gone stays on the map, and is resumed if it comes back" {
  with_station(() => {
    write_file("logs/a", samples(1, 5000))
    offset = fetch_part_of_a()
    remove_file("logs/a")
    expect fetch_with().exit_code == 0
    expect read_file("out/gaps.txt") == map_header + "a 1 gone {5000 - offset}/5000 0-{offset}\n"

    write_file("logs/a", samples(1, 5000))
    expect bytes_asked(fetch_with("-v")) == offset
    expect read_file_bytes("out/files/a") == samples(1, 5000)
  })
}

test "a change in the middle of a call is noticed" {
  with_station(() => {
    write_file("logs/a", samples(1, 5000))
    process = start_command("fetch out -- station logs --baud 9600")
    wait(3s)
    change = each("same size", "shorter", "removed")
    now = samples(2, if change == "shorter" { 100 } else { 5000 })
    if change == "removed" { remove_file("logs/a") } else { write_file("logs/a", now) }

    expect process.wait_for_exit(1m) == 0
    expect read_file_bytes("out/files/a") == read_file_bytes("logs/a")
  })
}

fn grown_a() -> List<u8> { samples(1, 1000) + samples(2, 4000) }

// Delivers a.dat at 1,000 bytes, and then has it listed at 5,000 by a call that's cut.
fn list_a_as_longer() {
  write_file("logs/a.dat", samples(1, 1000))
  for number in 1..=100 {
    write_file("logs/h{number.zero_pad(3)}.dat", samples(number, 10))
  }

  expect fetch_with().exit_code == 0
  write_file("logs/a.dat", grown_a())
  expect one_call(6000).exit_code == 1
  expect map_of("a.dat") == ["a.dat 1 complete 1000/1000", "a.dat 0 changed ?/5000"]
  expect read_file("out/gaps.txt") == run_command("map out").stdout
}

test "contents that were listed and then went are on the map as missed, until they come back" {
  with_station(() => {
    list_a_as_longer()
    remove_file("logs/a.dat")
    options = each("", "--only 'h*'")
    for _ in 0..2 {
      expect fetch_with(options).exit_code == 0
      expect map_of("a.dat") == ["a.dat 1 complete 1000/1000", "a.dat 0 missed ?/5000"]
    }

    write_file("logs/a.dat", grown_a())
    expect totals(fetch_with()) == (0, 4000, 0)
    expect map_of("a.dat") == ["a.dat 1 complete 5000/5000"]
  })
}

test "listed contents are missed if the file is next seen shorter" {
  with_station(() => {
    list_a_as_longer()
    write_file("logs/a.dat", samples(300, 10))
    expect fetch_with().exit_code == 0
    expect map_of("a.dat")
      == ["a.dat 1 replaced 1000/1000", "a.dat 2 complete 10/10", "a.dat 0 missed ?/5000"]
  })
}

test "listed contents stay missed if they only turn up under another name" {
  with_station(() => {
    list_a_as_longer()
    remove_file("logs/a.dat")
    write_file("logs/b.dat", grown_a())
    expect totals(fetch_with()) == (0, 5000, 0)
    expect run_command("map out").stdout.lines()[1..4]
      == ["a.dat 1 complete 1000/1000", "a.dat 0 missed ?/5000", "b.dat 1 complete 5000/5000"]
  })
}

test "listed contents leave no line of their own if the file is next seen longer" {
  with_station(() => {
    list_a_as_longer()
    write_file("logs/a.dat", grown_a() + samples(3, 1000))
    expect totals(fetch_with()) == (0, 5000, 0)
    expect map_of("a.dat") == ["a.dat 1 complete 6000/6000"]
  })
}
