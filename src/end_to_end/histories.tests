// Drawn histories of the station's files, compared with the plain model in recovery_model.tests.
import json
import random
import server/scenarios { read_file, read_file_bytes, remove_file, run_command, wait, write_file }
import ../bookmark { Bookmark }
import ../recovery_model { Recovery, StationFile }
import ./harness {
  CallBytes, ErrorsIn10000, FileNumber, FileSize, fetch_with, file_names, is_delivered,
  output_folder, with_station,
}
import ./run_log { Exchange, exchanges, number_in, reads, reused }

with scenarios

// `put_back` gives a file what it had before its last change, so one that has gone comes back.
// `copy_of` gives it what another had as the round began, and perhaps more. That's a rename, if the
// other is removed or replaced.
type Change =
  | leave
  | grow(FileSize)
  | replace(FileSize)
  | shrink
  | alter_start
  | remove
  | put_back
  | copy_of(file: FileNumber, has_grown: Bool)

// What happens to each file, and then to the calls of one run. Files that are changed with no
// `pause` between them have the same time.
data Round {
  changes: [Change; 3],
  pause: Bool,
  errors: ErrorsIn10000,
  call_bytes: CallBytes,
  second_call: Bool,
}

// `before` has what each file held before its last change.
type Logger {
  files: Map<Text, StationFile> = Map(),
  before: Map<Text, List<u8>> = Map(),
  at_round_start: Map<Text, StationFile> = Map(),
  minutes: Int = 0,
  rng: random.Rng,
}

fn Logger.pause(edit self) {
  wait(1m)
  @minutes += 1
}

fn Logger.change(edit self, name: Str, change: Change) {
  had: List<u8> = @files.get(name)?.contents else []
  contents: List<u8>? = match change {
    :leave => return
    :grow(size) => had + @rng.bytes(size)
    :replace(size) => @rng.bytes(size)
    :shrink => had[..had.size / 2]
    :alter_start => if had.is_empty() { return } else { [had[0] ^ 1] + had[1..] }
    :remove => none
    :put_back => @before.get(name) else return
    :copy_of(number, has_grown) => {
      other = @at_round_start.get(file_names[number]) else return
      other.contents + @rng.bytes(if has_grown { 100 } else { 0 })
    }
  }

  if @files.has(name) { @before[name] = had }
  if contents is some(bytes) {
    write_file("logs/{name}", bytes)
    @files[name] = StationFile { contents: bytes, time: @minutes }
  } else if @files.swap_remove(name) is not none {
    remove_file("logs/{name}")
  }
}

const longest_listing = 700  // the bytes of three pages, each with one file
const longest_stat = 250

// Noise can change a command's count, and the station then sends a true page of another length.
// Where it ended shows in what the fetcher asked next, or else in its bookmark.
fn noisy_page_size(names: [Text], after: Str, later: [Exchange]) -> Int {
  last: Text? = match later.first() {
    some(next) => if next.command.words().list() is ["ls", _, name] { name } else { none }
    none => {
      saved = read_file("out/fieldfetch.bookmark") else panic("each call saves a bookmark")
      (json.try_decode<Bookmark>(saved) else panic("the bookmark is intact")).listing.after
    }
  }

  end = last else return names.size
  names.count(name => after < name <= end)
}

// Takes the model through the commands that a run had answered.
fn fetch_and_compare(
  edit model: Recovery,
  logger: Logger,
  calls: Int,
  errors: ErrorsIn10000,
  line: Str,
  not_chosen: [Text] = [],
) {
  // The pattern `none` lets a run choose no file at all.
  chosen = file_names.filter(name => not not_chosen.has(name))
  only: Text = if not_chosen.is_empty() {
    ""
  } else {
    "--only none" + chosen.map(name => " --only {name}").join("")
  }

  run = fetch_with("-v --max-calls {calls} {only}", "--noise {F64(errors) / 10_000.0} {line}")
  expect not reads(run).any(it => not_chosen.has(it.name))
  model.begin_run(not_chosen)
  var has_begun_listing = false
  commands = exchanges(run)
  for at, sent in commands {
    if not sent.is_answered { continue }
    match sent.command.words().list() {
      ["ls", count, ..] => {
        after = sent.command.words().get(2) else ""
        size = if errors == 0 {
          number_in(count)
        } else {
          noisy_page_size(logger.files.keys(), after, commands[at + 1..])
        }

        model.list(logger.files, size, after)
        if after == "" { has_begun_listing = true }
      }
      ["stat", name, base] => expect model.stat(logger.files, name, number_in(base))
      ["read", name, offset_word, length_word, _] => {
        // An earlier run's listing serves only for the data that's due before the next one.
        expect has_begun_listing
          or model.saved_since_listing < longest_listing + model.stats_not_chosen * longest_stat
        (offset, length) = (number_in(offset_word), number_in(length_word))
        expect model.has_looked() and model.newest_missing() == (name, offset + length - 1)
        expect model.question(name) is none
        expect model.read(logger.files, name, offset, length)
      }
      else => panic("there's no other command")
    }

    model.settle()
  }

  expect reused(run) == model.reused
  expect run_command("map out").stdout == model.map()
  expect output_folder() == model.output()

  // A run that has every byte still exits with 1 if it's cut off while it lists the files again.
  is_finished = run.stderr.contains("nothing was left to ask for\n")
  expect run.exit_code == if is_finished { 0 } else { 1 }
  if is_finished or calls == 1 {
    expect is_finished
      == (has_begun_listing
        and not model.is_outdated
        and model.has_looked()
        and model.newest_missing() is none)
  }

  if is_finished {
    expect logger.files.all((name, _) => not_chosen.has(name) or is_delivered(name))
    model.finish()
  }
}

// `not_chosen` has the files that each round's run passes over, if any does.
fn check_history(rounds: [Round], not_chosen: [List<Text>] = []) {
  with_station(() => {
    var logger = Logger { rng: random.new(1) }, model = Recovery.new()
    for name in file_names { logger.change(name, :replace(1200)) }
    for number, round in rounds {
      logger.at_round_start = logger.files
      for at, change in round.changes {
        logger.change(file_names[at], change)
        if round.pause { logger.pause() }
      }

      line = "--hang-up-after {round.call_bytes}"
      fetch_and_compare(
        edit model,
        logger,
        if round.second_call { 2 } else { 1 },
        round.errors,
        line,
        not_chosen.get(number) else [],
      )
      logger.pause()
    }

    fetch_and_compare(edit model, logger, 1, 0, "")
    for name, file in logger.files { expect read_file_bytes("out/files/{name}") == file.contents }
  })
}

test "through any history of the station's files, the output is what a plain model says" (
  rounds: [Round; 5],
) {
  set_time_limit(120s)
  check_history(rounds)
}

// Drawn histories seldom replace one file this often.
test "a file that's replaced in every round waits for the others, as the model says" {
  round = Round {
    changes: [:leave, :leave, :replace(1500)],
    pause: true,
    errors: 0,
    call_bytes: each(1500, 2000, 2500),
    second_call: false,
  }

  check_history(List.filled(each(4..9), round))
}

fn rotating(round: Round) -> Round {
  Round { ..round, changes: [:replace(700), :copy_of(0, true), :copy_of(1, true)] }
}

// Drawn histories seldom line up a rename with a new file under the old name.
test "files that grow and rotate between runs are recovered as the model says" (
  rounds: [Round; 4],
  rotates: [Bool; 4],
) {
  set_time_limit(120s)
  check_history(List.filled_by(4, at => if rotates[at] {
    rotating(rounds[at])
  } else {
    rounds[at]
  }))
}

test "whichever files each run chooses, the output is what the model says" (
  rounds: [Round; 5],
  rotates: [Bool; 5],
  not_chosen: [Set<FileNumber>; 5],
) {
  set_time_limit(120s)
  check_history(
    List.filled_by(5, at => if rotates[at] { rotating(rounds[at]) } else { rounds[at] }),
    not_chosen.map(numbers => numbers.map(number => file_names[number])),
  )
}
