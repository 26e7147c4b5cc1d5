// One generation of a station's file: contents that may grow, but that never change.
import crc
import /share/protocol { Entry, Piece, Status, Version }
import ./gaps { Gaps, Span }

// A piece that's been saved: its place in the file, and its record's place in the journal.
pub data Kept { span: Span, record: Span }

pub type Change = same | grown | replaced

pub type Generation {
  pub readonly version: Version,
  pub readonly modified: Int,
  pub readonly gaps: Gaps,
  pub readonly pieces: List<Kept> = [],
}
  claim @gaps.size == @version.size
  claim every kept in @pieces { kept.span.end <= @version.size }

  // A byte is in a gap exactly if no saved piece has it.
  claim every position in 0..@version.size {
    @gaps.is_missing(position) != (any kept in @pieces { kept.span.has(position) })
  }

pub spec fn Generation.has(self, position: Int) -> Bool {
  any kept in @pieces { kept.span.has(position) }
}

// Whether the piece is the latest one that was saved here, and `record` is where.
pub spec fn Generation.ends_with(self, piece: Piece, record: Span) -> Bool {
  @version == piece.version
    and @pieces.last() is some(kept)
    and kept.record == record
    and kept.span.start == piece.offset
    and kept.span.end == piece.offset + piece.bytes.size
}

pub fn Generation.new(version: Version, modified: Int) -> Generation {
  claim result.version == version and result.pieces.is_empty()

  Generation { version, modified, gaps: Gaps.new(version.size, modified) }
}

pub fn Generation.is_complete(self) -> Bool {
  claim result == every position in 0..@version.size { @has(position) }

  prove if @gaps.list.first() is some(gap) {
    @gaps.is_missing(gap.span.start) and not @has(gap.span.start)
  }

  @gaps.is_empty()
}

// Whether any of the bytes before `end` is missing.
pub fn Generation.has_gap_before(self, end: Size) -> Bool {
  @gaps.list.first() is some(gap) and gap.span.start < end
}

pub fn Generation.compare(self, status: Status) -> Change {
  now = status.entry.version
  if now == @version { return :same }
  if status.prefix == @version and now.size > @version.size { :grown } else { :replaced }
}

// Follows the file if it has only grown, and says what has happened to it.
pub fn Generation.follow(edit self, status: Status) -> Change {
  claim @pieces == old @pieces
  claim (result is :same) == (status.entry.version == old @version)
  claim (result is :grown)
    == (status.prefix == old @version and status.entry.version.size > old @version.size)
  claim @version == if result is :replaced { old @version } else { status.entry.version }

  change = @compare(status)
  if change is :grown {
    @gaps.grow(status.entry.version.size, status.entry.modified)
    (@version, @modified) = (status.entry.version, status.entry.modified)
  }

  change
}

pub fn Generation.set_modified(edit self, modified: Int) {
  claim @pieces == old @pieces and @version == old @version

  @gaps.set_modified(modified)
  @modified = modified
}

// Whether the piece belongs here, and lies within one gap.
pub fn Generation.has_room_for(self, piece: Piece) -> Bool {
  piece.version == @version
    and 0 < piece.bytes.size <= @version.size - piece.offset
    and @gaps.has_room_for(Span { start: piece.offset, end: piece.offset + piece.bytes.size })
}

// Adds a piece that belongs here and fills part of a gap. Returns false for any other.
pub fn Generation.keep(edit self, piece: Piece, record: Span) -> Bool {
  claim @version == old @version
  claim result
    == (piece.version == @version
      and piece.checksum == crc.crc32(0, piece.bytes)
      and not piece.bytes.is_empty()
      and any gap in old @gaps.list {
        gap.span.start <= piece.offset and piece.offset + piece.bytes.size <= gap.span.end
      })

  claim if result {
    @pieces.size == old @pieces.size + 1
      and @pieces.starts_with(old @pieces)
      and @ends_with(piece, record)
  } else {
    @pieces == old @pieces
  }

  if piece.version != @version or piece.checksum != protocol.checksum(piece.bytes) { return false }
  if piece.bytes.is_empty() or piece.bytes.size > @version.size - piece.offset { return false }
  span = Span { start: piece.offset, end: piece.offset + piece.bytes.size }
  if not @gaps.fill(span) { return false }
  @pieces.push(Kept { span, record })
  true
}
