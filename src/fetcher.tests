import io
import random
import system { FakeDisk }
import /share/protocol { Page }
import ./gap_map
import ./relisting_model { Files, Relisting }
import ./samples { piece_of, status_of }
import ./station/folder { Folder }

with Fs, Disk, FileInfo, FileControl = FakeDisk.new()

data Exchange { step: Step, reply: Reply }

fn change_nothing(_number: Int, _step: Step) {}

// Takes the fetcher's steps to the station's folder as `calls.converse` does, but with no line
// between them. `change` gets the number of each command and its step, just before it's sent.
fn Fetcher.converse(
  edit self,
  max_replies: Int,
  change: fn(Int, Step) fails io.Error = change_nothing,
) -> List<Exchange> {
  var exchanges = List<Exchange>()
  while exchanges.size < max_replies and @next_step() is some(step) {
    if step.turn() is some(name) and @reuse_some(name) { continue }
    change(exchanges.size, step)

    // No time passes here, so a station that remembered a file could miss a change to it.
    var station = Folder.new("logs")
    reply = station.answer(step.request())
    expect @take_reply(step, reply, size_of(reply))
    exchanges.push(Exchange { step, reply })
  }

  exchanges
}

// A reply's size decides how fast pieces grow, and how much data is due before the next listing.
// This is its size on the line, apart from its frame and the command's echo.
fn size_of(reply: Reply) -> Size { reply.lines().sum(line => line.size) }

// Makes a call that's cut after `max_replies`.
fn Fetcher.call_station(
  edit self,
  max_replies: Int,
  change: fn(Int, Step) fails io.Error = change_nothing,
) -> List<Exchange> {
  @begin_call()
  @converse(max_replies, change)
}

// Makes a call in which logs/a is given its contents before each command. Returns the commands.
fn Fetcher.call_changing_station(
  edit self,
  max_replies: Int,
  contents: fn(Int) -> Text,
) -> List<Text> {
  exchanges = @call_station(max_replies, (number, _) => Fs.write_file("logs/a", contents(number)))
  exchanges.map(sent => sent.step.request().text())
}

// Makes calls until the run ends. `change` gets the numbers of the call and of the command within
// the run, and its step.
fn Fetcher.run_to_end(edit self, replies: Int, change: fn(Int, Int, Step) fails io.Error) {
  var calls = 0, commands = 0
  while calls == 0 or @next_step() is not none {
    exchanges = @call_station(replies, (number, step) => change(calls, commands + number, step))
    commands += exchanges.size
    expect commands < 1000
    calls += 1
  }
}

// Makes calls until the run ends, and counts its listings. `change` gets the number of the one
// that's under way, and each step just before it's sent.
fn Fetcher.count_listings(edit self, replies: Int, change: fn(Int, Step) fails io.Error) -> Int {
  var listings = 0
  @run_to_end(replies, (_, _, step) => {
    if step is :list(:list(_, none)) { listings += 1 }
    change(listings, step)
  })

  listings
}

fn Fetcher.answer(edit self, reply: Reply) -> Bool {
  @take_reply(@next_step() else panic("there's something to ask"), reply, size_of(reply))
}

fn page_with(contents: Str) -> Reply {
  :page(Page { after: none, files: [:file(status_of("a", contents).entry)], has_more: false })
}

// Noise can turn a command into another, whose answer then comes in an intact frame.
test "a status for another file or another prefix isn't taken for a change" {
  var work = Fetcher.open("out")
  expect work.answer(page_with("abcd")) and work.answer(:piece(piece_of("a", "abcd", 0, 4)))
  work.begin_call()
  expect work.answer(page_with("abcdef")) and work.next_step() == :stat("a", 4)

  stray = each(
    Reply.status(status_of("q", "abcdef", 4)),
    :status(status_of("a", "abcdef", 5)),
    :missing("q"),
    :unreadable("q"),
  )
  expect not work.answer(stray) and work.log.catalog.files.keys() == ["a"]

  expect work.answer(:status(status_of("a", "abcdef", 4)))
  expect work.next_step() is some(step) and step.request() == :read("a", 4, 2, 6)
}

const file_count = 14  // more than two pages

type FileNumber = Int where 0 <= it < file_count
type ReplyCount = Int where 0 <= it <= 6
type Change = grow | replace | remove | deny

// A call that's cut off after some replies, and what then happens to one file.
data CutCall { replies: ReplyCount, file: FileNumber, change: Change }

// Whether the call that has just had these exchanges began a listing that it didn't finish. The
// stats of files that won't be read are part of one.
fn Fetcher.has_cut_a_listing(self, exchanges: [Exchange]) -> Bool {
  var has_begun = false, has_more = false
  for sent in exchanges {
    if sent.reply is :page(page) {
      (has_begun, has_more) = (has_begun or page.after is none, page.has_more)
    }
  }

  has_begun
    and (has_more or @stats_due.any(name => @setbacks.set_aside.has(name) or not @chosen.has(name)))
}

fn check_cut_calls(calls: [CutCall]) {
  for number in 0..file_count { Fs.write_file("logs/{number}", "") }
  var work = Fetcher.open("out"), cut_listings = 0
  for round, call in calls {
    exchanges = work.call_station(call.replies)
    if work.has_cut_a_listing(exchanges) { cut_listings += 1 }
    path = "logs/{call.file}"
    Fs.denied = []
    match call.change {
      :grow => Fs.write_file(path, concat([Fs.files.get(path) else [], "more"]))
      :replace => Fs.write_file(path, "round {round}")
      :remove => io.remove("logs/{call.file}")
      :deny => if Fs.files.has(path) { Fs.denied = [path] }  // for one call
    }
  }

  _ = work.call_station(100)
  if cut_listings > 1 { _ = work.call_station(100) }  // The second in a row isn't made again.
  left = io.list_names("logs")
    .filter(name => Fs.files.get("out/files/{name}") != Fs.files.get("logs/{name}"))
  expect left.all(name => calls.any(call => call.change is :deny and "{call.file}" == name))
  expect work.has_everything() == (left.is_empty() and Fs.denied.is_empty())
}

test "a call that lasts leaves every file up to date, wherever the earlier ones were cut" (
  calls: [CutCall; 4],
) {
  check_cut_calls(calls)
}

test "a listing counts as cut if the stat of a file that's left for the next run is still due" {
  check_cut_calls([
    CutCall { replies: 3, file: 0, change: :deny },
    CutCall { replies: 2, file: 0, change: :deny },
    CutCall { replies: 1, file: 0, change: :replace },
    CutCall { replies: 2, file: 1, change: :replace },
  ])
}

test "a run ends though no call has room for a listing, and a file keeps growing" {
  for number in 0..100 { Fs.write_file("logs/{number}", "") }
  var work = Fetcher.open("out"), calls = 0
  while not work.has_everything() {
    calls += 1
    expect calls <= 10
    Fs.write_file("logs/0", "x".repeat(calls))
    _ = work.call_station(5)
  }
}

test "a file that couldn't be read no longer counts once it has gone" {
  Fs.write_file("logs/a", "tremor")
  Fs.denied = ["logs/a"]
  var work = Fetcher.open("out")
  _ = work.call_station(100)
  expect not work.has_everything()

  Fs.denied = []
  io.remove("logs/a")
  _ = work.call_station(100)
  expect work.has_everything()
}

test "a bookmark may name a changed file that the journal has lost" {
  Fs.write_file("logs/a", "tremor")
  var work = Fetcher.open("out")
  _ = work.call_station(100)
  Fs.write_file("logs/a", "tilt")
  _ = work.call_station(1)
  expect work.next_step() == :stat("a", 6)
  work.end_call()
  _ = take work

  io.remove("out/fieldfetch.journal")
  var next = Fetcher.open("out")
  _ = next.call_station(100)
  expect next.has_everything() and io.read_text("out/files/a") == "tilt"
}

type Presence = absent | readable | denied

// Each call finds the files in one of these states, and is cut off after some replies.
data Visit { files: [Presence; 8], replies: ReplyCount, is_new_run: Bool }

test "the map has every file that's been listed, whether or not the station could read it" (
  visits: [Visit; 4],
) {
  io.make_folders("logs")
  var work = Fetcher.open("out")
  var has_been_read = Set<Text>(), never_read = Set<Text>()
  for visit in visits {
    Fs.denied = []
    for number, presence in visit.files {
      if presence is :absent {
        io.remove("logs/{number}")
      } else {
        Fs.write_file("logs/{number}", "tilt")
      }

      if presence is :denied { Fs.denied.push("logs/{number}") }
    }

    for sent in work.call_station(visit.replies) {
      :page(page) = sent.reply else continue
      for number, presence in visit.files {
        name = "{number}"
        if name <= (page.after else "")
            or (page.has_more and page.files.all(file => file.name() < name)) {
          continue
        }

        if presence is :readable { has_been_read.add(name) }
        never_read.swap_remove(name)
        if presence is :denied and not has_been_read.has(name) { never_read.add(name) }
      }
    }

    work.end_call()
    rows = io.read_text("out/gaps.txt").lines()[1..].map(row => copy row)
    expect rows.map(row => copy row.cut(' ').0) == has_been_read.union(never_read).keys().sorted()
    expect rows.filter(row => row.contains("unreadable"))
      == never_read.keys().sorted().map(name => "{name} 0 unreadable 0/?")
    if visit.is_new_run {
      _ = take work
      work = Fetcher.open("out")
    }
  }
}

fn open_with_copy(contents: Str) -> Fetcher {
  Fs.write_file("archive/a", contents)
  Fetcher.open("out", Archive.open("archive"))
}

test "an answer that shows a change counts for the file as it now is, and isn't asked for twice" {
  var work = open_with_copy("tre")
  (listed, now) = each(("tremor", "tremors"), ("tilted", "tremor"), ("tremor", "tilted"))
  commands = work.call_changing_station(100, number => if number == 0 { listed } else { now })
  expect commands.filter(command => command.starts_with("stat")) == ["stat a 3", "stat a 6"]
  expect io.read_text("out/files/a") == now
  expect work.reuse.bytes_filled == if now == "tilted" { 0 } else { 3 }
  expect work.log.catalog.files["a"].earlier.all(replaced => replaced.pieces.is_empty())
}

test "a new file that grows before every command still takes its start" {
  Fs.write_file("archive/wrong/a", "tilt")
  var work = open_with_copy("tre")
  commands = work.call_changing_station(100, number => "tremor" + "s".repeat(number))
  expect commands[1..5] == ["stat a 4", "stat a 6", "stat a 3", "stat a 7"]
  expect work.reuse.bytes_filled == 3
  expect work.has_everything() and io.read_text("out/files/a") == "tremorsss"
}

test "a file with pieces that outgrows every answer is read in the end, even by short runs" {
  long = "tremor".repeat(200)
  var work = Fetcher.open("out")
  _ = work.call_changing_station(2, _ => long)
  replies = each(4, 5, 100)  // Three go on the listing, the change and the newest bytes.
  for run in 0..12 {
    work.end_call()
    _ = take work
    work = open_with_copy("tre")
    _ = work.call_changing_station(replies, number => long + "s".repeat(20 * run + number))
  }

  expect io.read_text("out/files/a").starts_with(long)
}

table Shape  | contents: Str {
  short      | "tremor"
  grown      | "tremors"
  other      | "tilted"
  other_long | "tilted!!"
  tiny       | "tr"
}

test "however the file changes between commands, each generation has only its own bytes" (
  shapes: [Shape; 10],
) {
  scale = 200  // so that a file takes several pieces
  stretched =
    Shape.all.map(shape => shape.contents.char_list().map(char => "{char}".repeat(scale)).join(""))
  Fs.write_file("archive/other/a", stretched[Int(Shape.other)].first_bytes(2 * scale))
  var work = open_with_copy(stretched[Int(Shape.short)].first_bytes(3 * scale))
  _ = work.call_changing_station(shapes.size, number => stretched[Int(shapes[number])])

  history = work.log.catalog.files["a"]
  expect not work.log.catalog.ever_failed.has("a")
  for saved in history.earlier + [history.current] {
    contents = stretched.first_where(text => protocol.Version.of(text) == saved.version)
      else panic("the station has had each version")
    for span in saved.gaps.present() {
      expect work.log.read(saved, span) == contents.bytes[span.start..span.end]
    }
  }
}

test "a kill between a rotated file's two names doesn't lose the guess" {
  Fs.write_file("logs/cur", "tremor")
  var work = Fetcher.open("out")
  _ = work.call_station(100)
  work.end_call()
  Fs.write_file("logs/archived", "tremors")
  Fs.write_file("logs/cur", "")
  _ = work.call_station(1)
  _ = take work

  var next = Fetcher.open("out")
  _ = next.call_station(100)
  expect next.has_everything() and next.bytes_saved == 1
}

test "a confirmed guess isn't asked about again when the old contents come back" {
  long = "tremor".repeat(200)
  Fs.write_file("logs/z", long)
  var work = Fetcher.open("out")
  _ = work.call_station(2)
  Fs.write_file("logs/z", "")
  expect work.call_changing_station(3, _ => long + "s")[2] == "stat a 1200"

  Fs.write_file("logs/z", long)
  expect not work.call_changing_station(100, _ => long + "s").has("stat a 1200")
  expect work.has_everything()
}

test "a change that a killed run has looked into stays settled, if its file isn't chosen next" {
  Fs.write_file("logs/a", "tre")
  var work = Fetcher.open("out")
  _ = work.call_station(100)
  Fs.write_file("logs/a", "tremor")
  _ = work.call_station(1)
  work.end_call()
  Fs.write_file("logs/a", "tremors")
  _ = work.call_station(100)
  _ = take work

  next = Fetcher.open("out", chosen: Choice { patterns: ["b"] })
  expect next.log.catalog.is_complete("a") and next.log.catalog.generation_count() == 1
}

test "files that aren't chosen and keep growing neither crowd out the data nor keep a run going" {
  for number in 0..20 { Fs.write_file("logs/{number}", "x") }
  var work = Fetcher.open("out", chosen: Choice { patterns: ["a"] }), calls = 0
  _ = work.call_station(100)
  Fs.write_file("logs/a", "tremor".repeat(5000))
  while calls == 0 or not work.has_everything() {
    calls += 1
    expect calls <= 20
    for number in 0..20 { Fs.write_file("logs/{number}", "x".repeat(1 + calls)) }
    _ = work.call_station(10)
  }
}

type Break = no_break | new_call | new_run | kill

// What logs/a holds at one command, and what comes before it. A new run may not choose that file.
data Turn { shape: Shape?, before: Break, is_chosen: Bool }

test "whatever becomes of a file or a run, the map shows as much of it as was ever listed" (
  turns: [Turn; 12],
) {
  io.make_folders("logs")
  var work = Fetcher.open("out"), most_listed = 0
  for turn in turns {
    io.remove("logs/a")
    if turn.shape is some(shape) { Fs.write_file("logs/a", shape.contents) }
    if turn.before is :new_call | :new_run { work.end_call() }
    if turn.before is :new_run | :kill {
      _ = take work
      work =
        Fetcher.open("out", chosen: Choice { patterns: [if turn.is_chosen { "a" } else { "b" }] })
    }

    if turn.before is not :no_break { work.begin_call() }
    [sent] = work.converse(1) else continue

    sizes = gap_map.text(journal.read_catalog("out"))
      .words()
      .filter_map(word => word.cut('/').1?.to_int())
    if sent.step is :list(_) and turn.shape is some(shape) {
      expect sizes.has(shape.contents.size)
      most_listed = max(most_listed, shape.contents.size)
    }

    expect (sizes.max() else 0) >= most_listed
  }
}

test "a change that an older version kept in its bookmark goes on the map, unless it's out of date" {
  Fs.write_file("logs/a", "tre")
  var work = Fetcher.open("out")
  _ = work.call_station(100)
  _ = take work
  known = each("tre", "t")
  legacy_changes = [(protocol.Version.of(known), status_of("a", "tremor").entry)]
  Bookmark { sizer: Sizer.new(), listing: Place {}, legacy_changes }.save("out")

  _ = Fetcher.open("out")
  expect io.read_text("out/gaps.txt").contains("a 0 changed ?/6\n") == (known == "tre")
}

type CallReplies = Int where 1 <= it <= 12

// A name's first letter decides which page of a listing it's on.
table Initial | letter: Str {
  first_page  | "a"
  middle_page | "m"
  last_page   | "z"
}

fn write_empty_files() {
  for number in 0..file_count {
    Fs.write_file("logs/{if number < 7 { "b" } else { "n" }}{number}", "")
  }
}

type Past = unlisted | delivered | grown
type CommandNumber = Int where 0 <= it <= 5
type ByteCount = Int where 0 <= it <= 2000

// A file is renamed just before a command, and another may take its name.
data Rotation {
  from: Initial,
  to: Initial,
  past: Past,
  command: CommandNumber,
  successor_size: ByteCount?,
  is_old_name_chosen: Bool,
}

test "a run that finds a file gone or replaced has what it was renamed to, whenever that was" (
  rotation: Rotation,
  replies: CallReplies,
) {
  write_empty_files()
  (from, to) = ("{rotation.from.letter}-cur", "{rotation.to.letter}-day1")
  if rotation.past is not :unlisted {
    Fs.write_file("logs/{from}", "x".repeat(if rotation.past is :grown { 100 } else { 1000 }))
    var earlier = Fetcher.open("out")
    _ = earlier.call_station(100)
    earlier.end_call()
  }

  Fs.write_file("logs/{from}", "x".repeat(1000))
  chosen = Choice { patterns: if rotation.is_old_name_chosen { [] } else { [to] } }
  var work = Fetcher.open("out", chosen: chosen)
  work.run_to_end(replies, (_, command, _) => if command == rotation.command {
    io.rename("logs/{from}", "logs/{to}")
    if rotation.successor_size is some(size) { Fs.write_file("logs/{from}", "y".repeat(size)) }
  })

  expect work.has_everything()
  if work.log.catalog.files.get(from) is some(found) and (found.is_gone or found.earlier.size > 0) {
    expect Fs.files.get("out/files/{to}") == "x".repeat(1000).bytes
  }
}

// A file that's `short_lived` gives way to one of a few bytes, with another name.
type Upheaval = replaced(ByteCount) | renamed(ByteCount) | short_lived

// What happens to a file every few commands, or else before each call.
data Churn { initial: Initial, upheaval: Upheaval, period: CallReplies?, is_chosen: Bool }

fn run_with_churn(churn: Churn, has_several_pages: Bool, replies: CallReplies?) {
  if has_several_pages { write_empty_files() }
  var work =
    Fetcher.open("out", chosen: Choice { patterns: [if churn.is_chosen { "*" } else { "b*" }] })
  var name = "{churn.initial.letter}"
  work.run_to_end(replies else 1000, (call, command, _) => {
    round = if churn.period is some(period) { command / period } else { call }
    io.remove("logs/{name}")
    if churn.upheaval is not :replaced(_) { name = "{churn.initial.letter}{round}" }
    contents = match churn.upheaval {
      :replaced(size) => "{round}" + "x".repeat(size + round)
      :renamed(size) => "x".repeat(size)
      :short_lived => "{round}"
    }

    Fs.write_file("logs/{name}", contents)
  })
}

test "a run ends however often a file is replaced or renamed, and however short its calls" (
  churn: Churn,
  has_several_pages: Bool,
  replies: CallReplies?,
) {
  run_with_churn(churn, has_several_pages, replies)
}

// Drawn cases seldom have the file change just as often as it's delivered.
test "a run ends though each listing's first page has a new file for it to deliver" {
  upheaval = each(Upheaval.short_lived, :replaced(0), :replaced(1000))
  churn = Churn { initial: :first_page, upheaval, period: each(2, 3, 4, 5), is_chosen: true }
  run_with_churn(churn, has_several_pages: false, replies: 1)
}

type StatusSize = Int where 1 <= it <= 3  // Whatever follows an empty file counts as growth.
type GrowingCalls = Int where 0 <= it <= 60

// A file that's rewritten before each page, or else before every command, with each size in turn.
data StatusFile { initial: Initial, sizes: [StatusSize; 5], is_at_every_command: Bool }

// While a chosen file grows before each call, short calls keep bringing listings of their own.
test "files that aren't chosen, and are only rewritten, never keep a run from having everything" (
  files: [StatusFile; 2],
  replies: CallReplies,
  earlier_replies: ReplyCount,
  growing_calls: GrowingCalls,
) {
  write_empty_files()
  Fs.write_file("logs/b", "")
  for file in files { Fs.write_file("logs/{file.initial.letter}", "at rest") }
  var earlier = Fetcher.open("out")
  _ = earlier.call_station(earlier_replies)
  earlier.end_call()
  _ = take earlier

  var work = Fetcher.open("out", chosen: Choice { patterns: ["b*"] }), rng = random.new(1)
  work.run_to_end(replies, (call, command, step) => {
    if call < growing_calls { Fs.write_file("logs/b", "x".repeat(call)) }
    for file in files {
      if file.is_at_every_command or step is :list(_) {
        Fs.write_file("logs/{file.initial.letter}", rng.bytes(10 * file.sizes[command % 5]))
      }
    }
  })

  expect work.has_everything() and not work.has_given_up_listing()
}

type Resize = Int where -1 <= it <= 1
type Edit = leave | grow | rewrite(Resize) | rotate(Initial) | remove

// A file that has gone comes back with the next edit that writes it.
fn Edit.apply(self, edit station: Files, name: Str, edit rng: random.Rng) {
  had: List<u8> = station.get(name) else rng.bytes(100)
  match self {
    :leave => {}
    :grow => station[name] = had + rng.bytes(5)
    :rewrite(resize) => station[name] = rng.bytes(had.size + resize)
    :rotate(initial) => {
      station["{initial.letter}-{rng.below(1_000_000)}"] = had + rng.bytes(5)
      station[name] = rng.bytes(100)
    }
    :remove => _ = station.swap_remove(name)
  }
}

fn write_station(station: Files) {
  for name in io.list_names("logs") {
    if not station.has(name) { io.remove("logs/{name}") }
  }

  for name, contents in station { Fs.write_file("logs/{name}", contents) }
}

type ListingNumber = Int where 0 <= it <= 2
type CommandInListing = Int where 0 <= it <= 5

// Before one command, a file gets this edit in place of any that it usually gets then.
data Surprise { listing: ListingNumber, command: CommandInListing, file: Initial, change: Edit }

// A file that has a `resize` is usually rewritten as each listing starts.
data BusyFile { resize: Resize?, is_chosen: Bool }

fn check_relisting(files: [BusyFile; 3], surprises: [Surprise]) {
  write_empty_files()
  var rng = random.new(1), station: Files = Map()
  for name in io.list_names("logs") { station[name] = [] }
  for initial in Initial.all { station[initial.letter] = rng.bytes(100) }
  write_station(station)
  var earlier = Fetcher.open("out")
  _ = earlier.call_station(100)
  _ = take earlier

  not_chosen: List<Text> =
    Initial.all.filter(at => not files[Int(at)].is_chosen).map(at => copy at.letter)
  var chosen = Choice { patterns: ["*-*"] }
  for initial in Initial.all {
    if files[Int(initial)].is_chosen { chosen.patterns.push(initial.letter) }
  }

  var work = Fetcher.open("out", chosen: chosen), model = Relisting.new(station)
  var listings = 0, command = 0
  work.run_to_end(1000, (_, _, step) => {
    if step is :list(:list(_, none)) {
      expect listings == 0 or model.needs_another()
      (listings, command) = (listings + 1, 0)
    }

    for initial in Initial.all {
      surprise = surprises.first_where(
        it => (it.listing, it.command, it.file) == (listings - 1, command, initial)
      )
      if surprise is some(found) {
        found.change.apply(edit station, initial.letter, edit rng)
      } else if command == 0 and files[Int(initial)].resize is some(resize) {
        Edit.rewrite(resize).apply(edit station, initial.letter, edit rng)
      }
    }

    write_station(station)
    command += 1
    match step {
      :list(:list(count, after)) => model.list(station, count, after else "", not_chosen)
      :list(_) => panic("a listing's command is ls")
      :stat(name, _) => model.stat(station, name)
      :question(name, _) => model.question(station, name)
      :read(asked) => model.read(station, asked.name)
    }
  })

  expect work.has_given_up_listing() == model.needs_another()
  if model.needs_another() { expect listings == 5 and not work.has_everything() }
}

test "a run lists the files again just when a plain model says" (
  files: [BusyFile; 3],
  surprises: [Surprise; 4],
) {
  check_relisting(files, surprises)
}

// Drawn cases seldom line up two edits of one file.
test "a status file may turn out to be a log, at any command, as the model says" {
  file = BusyFile { resize: each(0, 1), is_chosen: each(true, false) }
  quiet = BusyFile { resize: none, is_chosen: true }
  check_relisting(
    [quiet, quiet, file],
    [
      Surprise {
        listing: 1,
        command: 0,
        file: :last_page,
        change: each(Edit.leave, :grow, :rewrite(0), :rewrite(1)),
      },
      Surprise {
        listing: 1,
        command: each(1..=4),
        file: :last_page,
        change: each(Edit.rotate(:first_page), :rotate(:last_page), :remove),
      },
    ],
  )
}

// Delivers some pages of files, of which logs/z is the last.
fn fetch_with_status_file() {
  write_empty_files()
  Fs.write_file("logs/z", "round -")
  var work = Fetcher.open("out")
  _ = work.call_station(100)
}

test "the rest of an earlier run's listing doesn't make a file count as rewritten in place" {
  fetch_with_status_file()

  // This place is before every name, so the run's own listing shows no new one.
  Bookmark { sizer: Sizer.new(), listing: Place { after: "a" } }.save("out")
  var work = Fetcher.open("out")
  listings = work.count_listings(1000, (number, _) => Fs.write_file("logs/z", "round {number}"))
  expect listings == 2 and work.has_everything()
}

test "a new name on any page counts against a status file, even if it's unreadable or not chosen" {
  fetch_with_status_file()
  var work = Fetcher.open("out", chosen: Choice { patterns: ["b*"] })
  path = "logs/{each("a", "y")}"
  if each(false, true) { Fs.denied = [path] }
  listings = work.count_listings(1000, (number, _) => {
    if number == 1 { Fs.write_file("logs/z", "round 1") }  // This calls for the second listing.
    Fs.write_file("logs/m", "round {number}")
    if number == 3 { Fs.write_file(path, "round 2") }
  })

  expect listings == 4 and work.has_everything()
}

test "a new name doesn't make a file that has only grown call for another listing" {
  Fs.write_file("logs/m", "at rest")
  fetch_with_status_file()
  var work = Fetcher.open("out")
  listings = work.count_listings(1000, (number, _) => {
    Fs.write_file("logs/m", "x".repeat(number))
    if number == 2 { Fs.write_file("logs/y", "") }
  })

  expect listings == 2 and work.has_everything()
}

test "a change that has waited since the previous listing isn't new contents in this one" {
  fetch_with_status_file()
  var work = Fetcher.open("out")
  listings = work.count_listings(1000, (number, step) => {
    is_stat = step is :stat(_, _)
    Fs.denied = []
    if number == 1 or is_stat { Fs.write_file("logs/z", "round {number}") }
    if number == 1 and is_stat { Fs.denied = ["logs/z"] }
  })

  expect listings == 3
}

test "a question's answer may show that a status file has been rewritten again" {
  var work = open_with_copy("tre")
  changes = [1, 4, 6]  // at each question, and at the second listing
  commands = work.call_changing_station(100, number => "tilt {changes.count(at => at <= number)}")
  expect commands[1] == "stat a 3" and commands[6] == "stat a 3"
  expect commands.count(command => command.starts_with("ls")) == 2
  expect work.has_everything() and io.read_text("out/files/a") == "tilt 3"
}

test "a run ends unfinished if every call is cut between a listing and a chosen status file" {
  var work = Fetcher.open("out")
  listings = work.count_listings(1, (number, _) => Fs.write_file("logs/z", "round {number}"))

  // The first listing finds nothing replaced, so the second isn't one of the four.
  expect listings == 6 and work.has_given_up_listing() and not work.has_everything()
}
