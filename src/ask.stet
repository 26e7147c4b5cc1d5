// Which piece to ask for next, and whether a reply is that piece.
import crc
import /share/protocol { Name, Piece, Reply, Request, Version }
import ./catalog { Catalog, History }
import ./choice { Choice }
import ./gaps { Gap, Span }

pub data Ask { name: Name, version: Version, span: Span }

// A piece that's exactly what was asked for. Only `Ask.check` makes one.
pub check Checked { pub piece: read Piece }

// Whether nothing is missing from the station's chosen files, apart from those to be skipped.
pub spec fn is_nothing_left(catalog: Catalog, chosen: Choice, skipped: Set<Name>) -> Bool {
  every name, history in catalog.files {
    history.is_gone
      or not chosen.has(name)
      or skipped.has(name)
      or history.current.gaps.list.is_empty()
  }
}

// Gaps go by their time, then by their file's name, and then by their place in the file.
spec fn is_no_newer(name: Name, gap: Gap, than_name: Name, than: Gap) -> Bool {
  if gap.modified != than.modified { return gap.modified < than.modified }
  if name != than_name { name < than_name } else { gap.span.end <= than.span.end }
}

// Whether this is the end of a gap that can be fetched, and no other such gap is newer.
pub spec fn Ask.is_newest(self, catalog: Catalog, chosen: Choice, skipped: Set<Name>) -> Bool {
  catalog.files.get(@name) is some(history)
    and not history.is_gone
    and chosen.has(@name)
    and not skipped.has(@name)
    and @version == history.current.version
    and any gap in history.current.gaps.list {
      gap.span.start <= @span.start
        and gap.span.end == @span.end
        and every name, file in catalog.files {
          file.is_gone
            or not chosen.has(name)
            or skipped.has(name)
            or every other in file.current.gaps.list { is_no_newer(name, other, @name, gap) }
        }
    }
}

// Returns a chosen file's newest gap, unless the station no longer has it or it's to be skipped.
fn wanted_gap(name: Name, history: History, chosen: Choice, skipped: Set<Name>) -> Gap? {
  claim (result is none)
    == (history.is_gone
      or not chosen.has(name)
      or skipped.has(name)
      or history.current.gaps.is_empty())
  claim if result is some(gap) {
    history.current.gaps.list.has(gap) and every other in history.current.gaps.list {
      other.modified <= gap.modified and other.span.end <= gap.span.end
    }
  }

  gap = try history.current.gaps.list.last()
  if history.is_gone or skipped.has(name) or not chosen.has(name) { none } else { gap }
}

fn newest_gap(catalog: Catalog, chosen: Choice, skipped: Set<Name>) -> (Name, Gap)? {
  claim if result is some((name, gap)) {
    catalog.files.get(name) is some(history) and wanted_gap(name, history, chosen, skipped) == gap
  }

  claim every name, history in catalog.files {
    if wanted_gap(name, history, chosen, skipped) is some(other) {
      result is some((best_name, gap)) and is_no_newer(name, other, best_name, gap)
    }
  }

  var best: (Name, Gap)? = none
  for name, history in catalog.files {
    gap = wanted_gap(name, history, chosen, skipped) else continue

    // Loggers number their files or name them by date, so a tie goes to the later name.
    if best is some((best_name, best_gap)) {
      if gap.modified < best_gap.modified { continue }
      if gap.modified == best_gap.modified and name < best_name { continue }
    }

    best = (name, gap)
  }

  best
}

// Asks for the end of the newest gap. Returns none if there's nothing left to ask for.
pub fn newest(catalog: Catalog, chosen: Choice, skipped: Set<Name>, max_bytes: Size) -> Ask? {
  require max_bytes >= 1
  claim if result is some(ask) {
    ask.is_newest(catalog, chosen, skipped)
  } else {
    is_nothing_left(catalog, chosen, skipped)
  }

  claim (result is none) == (newest_gap(catalog, chosen, skipped) is none)
  claim if result is some(ask) and newest_gap(catalog, chosen, skipped) is some((name, gap)) {
    ask.name == name
      and ask.version == catalog.files[name].current.version
      and ask.span.end == gap.span.end
      and ask.span.size() == min(max_bytes, gap.span.size())
  }

  (name, gap) = try newest_gap(catalog, chosen, skipped)
  span = Span { start: max(gap.span.start, gap.span.end - max_bytes), end: gap.span.end }
  Ask { name, version: catalog.files[name].current.version, span }
}

pub fn Ask.request(self) -> Request {
  claim result is :read(name, offset, length, base)
    and name == @name
    and offset == @span.start
    and offset + length == @span.end
    and base == @version.size

  :read(@name, @span.start, @span.size(), @version.size)
}

pub fn Ask.check(self, piece: Piece) -> Checked? {
  claim (result is not none)
    == (piece.name == @name
      and piece.version == @version
      and piece.offset == @span.start
      and piece.offset + piece.bytes.size == @span.end
      and piece.checksum == crc.crc32(0, piece.bytes))
  claim if result is some(checked) { checked.piece == piece }

  if piece.name != @name or piece.version != @version { return none }
  if piece.offset != @span.start or piece.bytes.size != @span.size() { return none }
  if piece.checksum != protocol.checksum(piece.bytes) { return none }
  Checked { piece }
}

// Whether the reply says that the file no longer has the contents that were asked for. A reply to
// a request that noise has changed never does.
pub fn Ask.is_outdated_by(self, reply: Reply) -> Bool {
  match reply {
    :piece(piece) =>
      piece.name == @name and piece.version.size == @version.size and piece.version != @version
    :status(status) => status.entry.name == @name and status.entry.version.size < @version.size
    :missing(name) => name == @name
    :page(_) | :unreadable(_) | :error(_) => false
  }
}
