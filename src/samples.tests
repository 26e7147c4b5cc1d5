// What an honest station says about a file with the given contents.
import /share/protocol { Entry, Name, Piece, Status, Version }
import ./ask { Ask }
import ./gaps { Span }
import ./journal { Journal }

// `base` is the size that the caller knows the file by.
pub fn status_of(name: Name, contents: Str, base: Size = 0, modified: Int = 0) -> Status {
  entry = Entry { name, version: Version.of(contents), modified }
  Status { entry, prefix: Version.of(contents.first_bytes(base)) }
}

pub fn piece_of(name: Name, contents: Str, start: Size, end: Size) -> Piece {
  bytes = contents.bytes[start..end]
  checksum = protocol.checksum(bytes)
  Piece { name, version: Version.of(contents), offset: start, bytes, checksum }
}

// Saves a range of a file, as a fetch would.
pub fn save_piece(edit log: Journal, name: Name, contents: Str, start: Size, end: Size) {
  asked = Ask { name, version: Version.of(contents), span: Span { start, end } }
  piece = piece_of(name, contents, start, end)
  log.keep(asked.check(piece) else panic("the piece is the one that was asked for"))
}
