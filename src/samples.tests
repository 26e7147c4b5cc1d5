// What an honest station says about a file with the given contents.
import /share/protocol { Entry, Name, Piece, Status, Version }

// `base` is the size that the caller knows the file by.
pub fn status_of(name: Name, contents: Str, base: Size = 0, modified: Int = 0) -> Status {
  entry = Entry { name, version: Version.of(contents), modified }
  Status { entry, prefix: Version.of(contents.first_bytes(base)) }
}

pub fn piece_of(name: Name, contents: Str, start: Size, end: Size) -> Piece {
  bytes = contents.bytes[start..end]
  checksum = protocol.checksum(bytes)
  Piece { name, version: Version.of(contents), offset: start, bytes, checksum }
}
