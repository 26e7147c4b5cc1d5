import io
import system { FakeDisk }
import /share/protocol { Page }
import ./samples { piece_of, status_of }
import ./station/folder { Folder }

with Fs, Disk, FileInfo, FileControl = FakeDisk.new()

fn Fetcher.answer(edit self, reply: Reply) -> Bool {
  @take_reply(@next_step() else panic("there's something to ask"), reply, 0)
}

fn page_with(contents: Str) -> Reply {
  :page(Page { after: none, files: [:file(status_of("a", contents).entry)], has_more: false })
}

// Noise can turn a command into another, whose answer then comes in an intact frame.
test "a status for another file or another prefix isn't taken for a change" {
  var work = Fetcher.open("out")
  expect work.answer(page_with("abcd")) and work.answer(:piece(piece_of("a", "abcd", 0, 4)))
  work.begin_call()
  expect work.answer(page_with("abcdef")) and work.next_step() == :stat("a", 4)

  stray = each(
    Reply.status(status_of("q", "abcdef", 4)),
    :status(status_of("a", "abcdef", 5)),
    :missing("q"),
    :unreadable("q"),
  )
  expect not work.answer(stray) and work.log.catalog.files.keys() == ["a"]

  expect work.answer(:status(status_of("a", "abcdef", 4)))
  expect work.next_step() is some(step) and step.request() == :read("a", 4, 2, 6)
}

const file_count = 14  // more than two pages

type FileNumber = Int where 0 <= it < file_count
type ReplyCount = Int where 0 <= it <= 6
type Change = grow | replace | remove | deny

// A call that's cut off after some replies, and what then happens to one file.
data CutCall { replies: ReplyCount, file: FileNumber, change: Change }

// Returns whether the call began a listing that it didn't finish.
fn Fetcher.call_station(edit self, max_replies: Int) -> Bool {
  var station = Folder.new("logs"), is_listing = false
  @begin_call()
  for _ in 0..max_replies {
    step = @next_step() else break
    reply = station.answer(step.request())
    if reply is :page(page) {
      is_listing = page.has_more and (is_listing or page.after is none)
    }

    expect @take_reply(step, reply, reply.lines().sum(line => line.size))
  }

  is_listing
}

test "a call that lasts leaves every file up to date, wherever the earlier ones were cut" (
  calls: [CutCall; 4],
) {
  for number in 0..file_count { Fs.write_file("logs/{number}", "") }
  var work = Fetcher.open("out"), cut_listings = 0
  for round, call in calls {
    if work.call_station(call.replies) { cut_listings += 1 }
    path = "logs/{call.file}"
    Fs.denied = []
    match call.change {
      :grow => Fs.write_file(path, concat([Fs.files.get(path) else [], "more"]))
      :replace => Fs.write_file(path, "round {round}")
      :remove => io.remove("logs/{call.file}")
      :deny => if Fs.files.has(path) { Fs.denied = [path] }  // for one call
    }
  }

  _ = work.call_station(100)
  if cut_listings > 1 { _ = work.call_station(100) }  // The second in a row isn't made again.
  left = io.list_names("logs")
    .filter(name => Fs.files.get("out/files/{name}") != Fs.files.get("logs/{name}"))
  expect left.all(name => calls.any(call => call.change is :deny and "{call.file}" == name))
  expect work.has_everything() == (left.is_empty() and Fs.denied.is_empty())
}

test "a run ends though no call has room for a listing, and a file keeps growing" {
  for number in 0..100 { Fs.write_file("logs/{number}", "") }
  var work = Fetcher.open("out"), calls = 0
  while not work.has_everything() {
    calls += 1
    expect calls <= 10
    Fs.write_file("logs/0", "x".repeat(calls))
    _ = work.call_station(5)
  }
}

test "a file that couldn't be read no longer counts once it has gone" {
  Fs.write_file("logs/a", "tremor")
  Fs.denied = ["logs/a"]
  var work = Fetcher.open("out")
  _ = work.call_station(100)
  expect not work.has_everything()

  Fs.denied = []
  io.remove("logs/a")
  _ = work.call_station(100)
  expect work.has_everything()
}

test "a bookmark may name a changed file that the journal has lost" {
  Fs.write_file("logs/a", "tremor")
  var work = Fetcher.open("out")
  _ = work.call_station(100)
  Fs.write_file("logs/a", "tilt")
  _ = work.call_station(1)
  expect work.next_step() == :stat("a", 6)
  work.end_call()
  _ = take work

  io.remove("out/fieldfetch.journal")
  var next = Fetcher.open("out")
  _ = next.call_station(100)
  expect next.has_everything() and io.read_text("out/files/a") == "tilt"
}

type Presence = absent | readable | denied

// Each call finds the files in one of these states, and is cut off after some replies.
data Visit { files: [Presence; 8], replies: ReplyCount, is_new_run: Bool }

test "the map has every file that's been listed, whether or not the station could read it" (
  visits: [Visit; 4],
) {
  io.make_folders("logs")
  var work = Fetcher.open("out"), station = Folder.new("logs")
  var has_been_read = Set<Text>(), never_read = Set<Text>()
  for visit in visits {
    Fs.denied = []
    for number, presence in visit.files {
      if presence is :absent {
        io.remove("logs/{number}")
      } else {
        Fs.write_file("logs/{number}", "tilt")
      }

      if presence is :denied { Fs.denied.push("logs/{number}") }
    }

    work.begin_call()
    for _ in 0..visit.replies {
      step = work.next_step() else break
      reply = station.answer(step.request())
      expect work.take_reply(step, reply, 100)
      :page(page) = reply else continue
      for number, presence in visit.files {
        name = "{number}"
        if name <= (page.after else "")
            or (page.has_more and page.files.all(file => file.name() < name)) {
          continue
        }

        if presence is :readable { has_been_read.add(name) }
        never_read.swap_remove(name)
        if presence is :denied and not has_been_read.has(name) { never_read.add(name) }
      }
    }

    work.end_call()
    rows = io.read_text("out/gaps.txt").lines()[1..].map(row => copy row)
    expect rows.map(row => copy row.cut(' ').0) == has_been_read.union(never_read).keys().sorted()
    expect rows.filter(row => row.contains("unreadable"))
      == never_read.keys().sorted().map(name => "{name} 0 unreadable 0/?")
    if visit.is_new_run {
      _ = take work
      work = Fetcher.open("out")
    }
  }
}
