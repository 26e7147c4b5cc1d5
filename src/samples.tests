// What an honest station says about a file with the given contents.
import /share/protocol { Entry, Name, Page, Piece, Status, Version }
import ./ask { Ask }
import ./gaps { Span }
import ./journal { Journal }

// `base` is the size that the caller knows the file by.
pub fn status_of(name: Name, contents: Str, base: Size = 0, modified: Int = 0) -> Status {
  entry = Entry { name, version: Version.of(contents), modified }
  Status { entry, prefix: Version.of(contents.first_bytes(base)) }
}

// A page of files that the station can't read, so that it has just their names.
pub fn page_of(after: Name?, names: [Name], has_more: Bool) -> Page {
  Page { after, files: names.map(name => protocol.Listed.unreadable(name)), has_more }
}

pub fn piece_of(name: Name, contents: Str, start: Size, end: Size) -> Piece {
  bytes = contents.bytes[start..end]
  checksum = protocol.checksum(bytes)
  Piece { name, version: Version.of(contents), offset: start, bytes, checksum }
}

// Saves a piece as a fetch would, if it had asked for just that one.
fn save(edit log: Journal, piece: Piece) {
  span = Span { start: piece.offset, end: piece.offset + piece.bytes.size }
  asked = Ask { name: piece.name, version: piece.version, span }
  log.keep(asked.check(piece) else panic("the piece is the one that was asked for"))
}

pub fn save_piece(edit log: Journal, name: Name, contents: Str, start: Size, end: Size) {
  save(edit log, piece_of(name, contents, start, end))
}

// Saves wrong bytes under a right checksum, so that only the file's digest can catch them.
pub fn save_forged_piece(edit log: Journal, name: Name, forged: Str, start: Size, end: Size) {
  version = log.catalog.files[name].current.version
  save(edit log, Piece { ..piece_of(name, forged, start, end), version })
}
