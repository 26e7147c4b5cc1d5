// Saved progress. The journal has a line for each event: a CRC-32, a space and the event as JSON.
// Lines are only ever added, and each is on the disk before the catalog learns of it.
import crc
import io
import json
import system
import /share/protocol { Entry, Name, Piece, Status, Version }
import ./ask { Checked }
import ./catalog { Catalog, Event, Start }
import ./gaps { Span }
import ./generation { Generation, Kept }

const checksum_digits = 8

// Holds the journal's lock, so only one fetch can use a folder at a time. `touched` has the names
// whose files in the output folder may be out of date.
pub unique type Journal { log: io.Appender, pub readonly catalog: Catalog, touched: Set<Name> }

// `end` is where the last whole line ends, and `damaged` counts those that aren't an intact record.
type Replay { catalog: Catalog, end: Size = 0, damaged: Size = 0 }

fn journal_path(folder: Path) -> Path { "{folder}/fieldfetch.journal" }

fn checksum_word(text: [u8]) -> Text { crc.crc32(0, text).hex(checksum_digits) }

fn encode(event: Event) -> Text {
  text = json.encode(event)
  "{checksum_word(text)} {text}"
}

fn is_intact(record: [u8]) -> Bool {
  record.cut(' ') is (checksum, some(text)) and checksum == checksum_word(text).bytes
}

// Returns none for a damaged record. An intact one that can't be read is from a newer version of
// this program, and going on without it could lose data.
fn decode(file: io.File, line: [u8]) -> Event? {
  if not is_intact(line) { return none }
  json.decode_saved<Event>(line[checksum_digits + 1..]) catch _ { fail file.error(:unsupported) }
}

// Returns where the line's intact record starts. That's at 0, unless the newline before it has been
// damaged, which joins it to the record before.
fn record_start(line: [u8]) -> Size? {
  for at in 0..line.size - checksum_digits {
    if line[at + checksum_digits..].starts_with(` {"`) and is_intact(line[at..]) { return at }
  }

  none
}

// Every record ends in a newline, so no whole one comes after such a position.
spec fn is_past_last_newline(contents: [u8], position: Int) -> Bool {
  every at in position..contents.size { contents[at] != '\n' }
}

// Buffers the next line, and returns its size without the newline. Returns none if there's no
// newline left.
fn buffer_line(edit input: io.Reader) -> Size? {
  claim input.name == old input.name and input.end == old input.end
  claim input.position() == (old input).position()
  claim if succeeds and result is some(size) { size < input.buffered().size }
  claim every contents: List<u8> {
    if succeeds and io.holds(input.name, contents) and input.end == system.no_limit {
      if result is some(size) {
        input.position() + size < contents.size
      } else {
        is_past_last_newline(contents, input.position())
      }
    }
  }

  var searched: Size = 0
  while input.fill(searched + 1) > searched {
    invariant searched <= input.buffered().size and not input.buffered()[..searched].has('\n')

    if input.buffered()[searched..].find('\n') is some(at) { return searched + at }
    searched = input.buffered().size
  }

  none
}

fn Replay.take_line(edit self, file: io.File, line: [u8]) {
  if decode(file, line) is some(event) {
    return @catalog.restore(event, Span { start: @end, end: @end + line.size })
  }

  @damaged += 1
  if record_start(line) is some(at) and decode(file, line[at..]) is some(event) {
    @catalog.restore(event, Span { start: @end + at, end: @end + line.size })
  }
}

fn replay(file: io.File) -> Replay {
  claim never uses files except [files.read]
  claim every contents: List<u8> {
    if succeeds and io.holds(file.name, contents) { is_past_last_newline(contents, result.end) }
  }

  var found = Replay { catalog: Catalog.new() }, input = file.reader()
  while buffer_line(edit input) is some(size) {
    invariant input.name == file.name
      and input.end == system.no_limit
      and found.end == input.position()

    found.take_line(file, input.buffered()[..size])
    input.skip(size + 1)
    found.end = input.position()
  }

  if found.damaged > 0 {
    Log.line("fieldfetch: damaged records in the journal were skipped: {found.damaged}")
  }

  found
}

// Reads what's been saved so far, even while a fetch is adding to it.
pub fn read_catalog(folder: Path) -> Catalog { replay(io.open(journal_path(folder))).catalog }

// Fails with `busy` if another fetch has the journal open.
pub fn Journal.open(folder: Path) -> Journal {
  // All that's cut off is what follows the last newline. The journal is read once, before the cut.
  claim before io.Appender.cut_to(cut, end) {
    every contents: List<u8> {
      if io.holds(cut.file.name, contents) { is_past_last_newline(contents, end) }
    }
  }

  claim replay.calls.size <= 1
  claim never uses files except [
    io.make_folders,
    io.open_appender,
    replay,
    io.Appender.cut_to,
    io.Appender.sync,
  ]
  claim before replay(_) { io.Appender.cut_to never called }

  io.make_folders(folder)
  var log = io.open_appender(journal_path(folder), wait: 0s)
  Replay { catalog, end, .. } = replay(log.file)

  // A crash may have left part of a record, or a whole one that the disk doesn't have yet.
  log.cut_to(end)
  log.sync()
  touched = Set.of(catalog.files.keys())
  Journal { log, catalog, touched }
}

fn Journal.record(edit self, events: [Event]) {
  // Nothing counts as saved until the disk has it.
  claim before Catalog.apply(_, _, _) { io.Appender.sync returned _ }
  claim before Catalog.apply(_, event, _) {
    any io.Appender.add(_, line) returned _ { line == encode(event).bytes + "\n".bytes }
  }

  claim before io.Appender.add(_, _) { io.Appender.sync never called }
  claim io.Appender.cut_to never called

  if events.is_empty() { return }
  var records = List<Span>()
  for at, event in events {
    invariant every done in events[..at] {
      any io.Appender.add(_, line) returned _ { line == encode(done).bytes + "\n".bytes }
    }

    (start, line) = (@log.size, encode(event))
    @log.add("{line}\n")
    records.push(Span { start, end: start + line.size })
  }

  @log.sync()
  for at, event in events {
    @catalog.apply(event, records[at])
    if event.name() is some(name) and @catalog.files.has(name) { @touched.add(name) }
  }
}

pub fn Journal.note_seen(edit self, files: [Status]) {
  @record(files.map(file => Event.seen(file)))
}

pub fn Journal.note_gone(edit self, names: [Name]) { @record(names.map(name => Event.gone(name))) }

pub fn Journal.note_changed(edit self, changes: [Entry]) {
  news = changes.filter(entry => @catalog.changed_to(entry.name)?.version != entry.version)
  @record(news.map(entry => Event.changed(entry)))
}

// Only a file that the catalog has never heard of needs a record.
pub fn Journal.note_unreadable(edit self, names: [Name]) {
  unknown = names.filter(name => not @catalog.files.has(name) and not @catalog.unreadable.has(name))
  @record(unknown.map(name => Event.unreadable(name)))
}

pub fn Journal.note_failed_check(edit self, name: Name) { @record([:failed_check(name)]) }

pub fn Journal.note_ruled_out(edit self, name: Name, versions: [Version]) {
  @record(versions.map(version => Event.ruled_out(Start { name, version })))
}

// Only a listing in which a generation began, or may have, needs a record.
pub fn Journal.end_listing(edit self) {
  if @catalog.rotations.has_news { @record([:next_listing(@catalog.rotations.listing + 1)]) }
}

// `Catalog.restore` relies on there having been room for each piece.
pub fn Journal.keep(edit self, checked: Checked) {
  proved require @catalog.has_room_for(checked.piece)
  claim if succeeds and catalog.is_sound(checked.piece) {
    any record: Span { @catalog.has_just_saved(checked.piece, record) }
  }

  @record([:piece(checked.piece)])
}

// Saves a piece that didn't come over the line.
pub fn Journal.keep_reused(edit self, take piece: Piece) {
  proved require @catalog.has_room_for(piece)

  @record([:piece(piece)])
}

// Returns the names that have been touched since this was last called, or at first all of them.
pub fn Journal.take_touched(edit self) -> List<Name> { replace(edit @touched, Set()).keys() }

// Fails with `changed` unless the record is intact, and has the piece that the catalog says it has.
fn Journal.read_piece(self, kept: Kept) -> Piece {
  claim if succeeds {
    result.offset == kept.span.start
      and result.bytes.size == kept.span.size()
      and any io.File.read_exact(_, at, size) returned some(record) {
        at == kept.record.start and size == kept.record.size() and is_intact(record)
      }
  }

  line =
    @log.file.read_exact(kept.record.start, kept.record.size()) else fail @log.file.error(:changed)
  some(:piece(piece)) = decode(@log.file, line) else fail @log.file.error(:changed)
  if piece.offset != kept.span.start or piece.bytes.size != kept.span.size() {
    fail @log.file.error(:changed)
  }

  piece
}

// Whether a piece that's been read back for this generation has this byte at this position.
spec fn has_read(saved: Generation, position: Int, byte: u8) -> Bool {
  any Journal.read_piece(_, kept) returned piece {
    saved.pieces.has(kept)
      and kept.span.has(position)
      and piece.bytes.get(position - piece.offset) == byte
  }
}

// Joins the generation's pieces that make up a span.
pub fn Journal.read(self, saved: Generation, span: Span) -> List<u8> {
  // No digest covers a stretch, so this is all that keeps its bytes in their places.
  claim if succeeds {
    result.size == span.size()
      and every at, byte in result { has_read(saved, span.start + at, byte) }
  }

  var contents = List<u8>()
  within = saved.pieces.filter(kept => span.covers(kept.span))
  for kept in within.sorted_by(kept => kept.span.start) {
    if kept.span.start != span.start + contents.size { panic("the pieces follow one another") }
    contents.extend(@read_piece(kept).bytes)
  }

  if contents.size != span.size() { panic("the pieces fill the span") }
  contents
}
