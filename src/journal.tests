import system { FakeDisk }
import ./samples { save_piece, status_of }

with Fs, Disk, FileInfo, FileControl = FakeDisk.new()

const path: Str = "out/fieldfetch.journal"

fn save_two_pieces() {
  var log = Journal.open("out")
  log.note_seen([status_of("a", "abcdef")])
  save_piece(edit log, "a", "abcdef", 4, 6)
  save_piece(edit log, "a", "abcdef", 2, 4)
}

fn missing_spans() -> List<Span> {
  Journal.open("out").catalog.files["a"].current.gaps.missing()
}

test "saved pieces outlast a power cut, and read back in order" {
  save_two_pieces()
  Disk.restart(each(0..10))
  log = Journal.open("out")
  expect log.read(log.catalog.files["a"].current, Span { start: 2, end: 6 }) == "cdef".bytes
}

test "a torn record is cut off, and later ones are kept" {
  save_two_pieces()
  whole = io.read("out/fieldfetch.journal")
  Fs.write_file(path, whole[..whole.size - each(1, 2, 50)])
  expect missing_spans() == [Span { start: 0, end: 4 }]

  var log = Journal.open("out")
  save_piece(edit log, "a", "abcdef", 1, 4)
  _ = take log
  expect missing_spans() == [Span { start: 0, end: 1 }]
}

test "a damaged record costs only its own piece" {
  save_two_pieces()
  Fs.write_file(path, io.read_text("out/fieldfetch.journal").replace(`"offset":4`, `"offset":0`))
  expect missing_spans() == [Span { start: 0, end: 2 }, Span { start: 4, end: 6 }]
}

// Has each kind of record, and each way for a generation to begin. Returns the bytes that are
// saved.
fn save_a_long_history() -> List<Text> {
  var log = Journal.open("out")
  log.note_seen([status_of("a", "abcd"), status_of("b", "wxyz")])
  save_piece(edit log, "a", "abcd", 2, 4)
  log.note_seen([status_of("a", "abcdef", 4)])
  save_piece(edit log, "a", "abcdef", 4, 6)
  save_piece(edit log, "a", "abcdef", 1, 2)
  log.note_gone(["a"])
  log.note_seen([status_of("a", "1234", 6)])
  save_piece(edit log, "a", "1234", 3, 4)

  // It's replaced twice with no piece in between, and then has the same contents as before.
  log.note_seen([status_of("a", "5678", 4), status_of("a", "1234", 4)])
  save_piece(edit log, "a", "1234", 1, 4)
  save_piece(edit log, "b", "wxyz", 0, 4)
  log.note_failed_check("b")
  save_piece(edit log, "b", "wxyz", 1, 4)
  ["a 2 cd", "a 4 ef", "a 1 b", "a 3 4", "a 1 234", "b 1 xyz"]
}

// Each piece's name, position and bytes, and where its record is.
fn saved_pieces() -> Map<Text, Span> {
  log = Journal.open("out")
  var pieces = Map<Text, Span>()
  for name, history in log.catalog.files {
    for saved in history.earlier + [history.current] {
      for kept in saved.pieces {
        pieces["{name} {kept.span.start} {log.read(saved, kept.span).utf8_lossy()}"] = kept.record
      }
    }
  }

  pieces
}

test "whichever record is damaged, the pieces in the others are kept" {
  labels = save_a_long_history()
  (before, whole) = (saved_pieces(), io.read("out/fieldfetch.journal"))
  expect Set.of(before.keys()) == Set.of(labels)

  for at in 0..whole.size {
    if at % 7 != 0 and whole[at] != '\n' { continue }
    var damaged = copy whole
    damaged[at] = if at % 2 == 0 and whole[at] != '\n' { '\n' } else { whole[at] ^ 1 }
    Fs.write_file(path, damaged)
    after = saved_pieces()
    for label, record in before {
      expect after.has(label) == not (record.start <= at <= record.end)
    }
  }
}

test "a failed check doesn't fall on the generation before one whose records are lost" {
  save_two_pieces()
  Fs.write_file(
    path,
    io.read_text("out/fieldfetch.journal") + "lost\n{encode(:failed_check("a"))}\n",
  )
  expect missing_spans() == [Span { start: 0, end: 2 }]
}

test "a name that looks like a record's start doesn't hide the real one" {
  var log = Journal.open("out")
  log.note_seen([status_of("a", "abcd"), status_of("12345678 \{", "abcd")])
  _ = take log
  Fs.write_file(path, io.read_text("out/fieldfetch.journal").lines().join("?") + "\n")
  expect read_catalog("out").files.keys() == ["12345678 \{"]
}

test "a record that changes while the journal is open isn't read as its piece" {
  save_two_pieces()
  log = Journal.open("out")
  [seen, first, second] = io.read_text("out/fieldfetch.journal").lines().map(line => copy line)
    else panic("there are three records")
  changed = each([seen, second, first], [seen, first.replace("a", "b"), second], [seen, "", first])
  io.open_to_write("out/fieldfetch.journal").write_at(0, changed.join("\n"))
  expect log.read(log.catalog.files["a"].current, Span { start: 2, end: 6 }) fails io.Error {
    reason: :changed,
    ..,
  }
}

const first_version: [u8] = embed "golden/first_version.journal"

// If the form of a line changed, every saved record would look damaged.
test "a journal that the first version wrote is still read" {
  Fs.write_file(path, first_version)
  log = Journal.open("out")
  history = log.catalog.files["a"]
  expect history.is_gone and history.current.modified == 1_700_000_000
  expect log.read(history.current, Span { start: 0, end: 6 }) == "tremor".bytes
}

test "any event reads back from a line of its own" (event: Event) {
  Fs.write_file(path, "")
  line = encode(event)
  expect not line.has('\n') and decode(io.open("out/fieldfetch.journal"), line) == event
}

test "a journal from a newer version is left alone" {
  record = `{"moved":"a"}`
  Fs.write_file(path, "{checksum_word(record)} {record}\n")
  expect Journal.open("out") fails io.Error { reason: :unsupported, .. }
  expect io.read_text("out/fieldfetch.journal").contains(record)
}

test "a piece that the disk has no room for isn't counted" {
  save_two_pieces()
  var log = Journal.open("out")
  Fs.free_bytes = 0
  expect save_piece(edit log, "a", "abcdef", 0, 2) fails io.Error { reason: :full, .. }
  expect log.catalog.files["a"].current.gaps.missing_bytes() == 2
}

test "one fetch has the journal at a time, though anyone may read it" {
  save_two_pieces()
  _first = Journal.open("out")
  expect Journal.open("out") fails io.Error { reason: :busy, .. }
  expect read_catalog("out").files.has("a")
}

test "an unreadable file is recorded once, and a piece of it outlasts a lost first record" {
  var log = Journal.open("out")
  for _ in 0..2 { log.note_unreadable(["a"]) }
  expect io.read_text("out/fieldfetch.journal").lines().size == 1
  log.note_seen([status_of("a", "abcd")])
  save_piece(edit log, "a", "abcd", 2, 4)
  _ = take log

  Fs.write_file(path, io.read_text("out/fieldfetch.journal").replace("seen", "?"))
  expect missing_spans() == [Span { start: 0, end: 2 }]
    and read_catalog("out").unreadable.is_empty()
}

test "a longer file that an older version passed over, and then saw go, counts as missed" {
  save_two_pieces()
  entry = status_of("a", "abcdefgh").entry
  record = `{"longer":` + json.encode(entry) + "}"
  io.append_lines(
    "out/fieldfetch.journal",
    "{checksum_word(record)} {record}\n{encode(:gone("a"))}\n",
  )
  expect read_catalog("out").files["a"].missed == [entry.version]
}
