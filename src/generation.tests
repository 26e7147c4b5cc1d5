const record = Span { start: 0, end: 1 }

fn piece_of(contents: Str, start: Size, end: Size) -> Piece {
  bytes = contents.bytes[start..end]
  checksum = protocol.checksum(bytes)
  Piece { name: "a", version: Version.of(contents), offset: start, bytes, checksum }
}

// What the station says of a file that the caller knows by its first four bytes.
fn status_of(contents: Str) -> Status {
  entry = Entry { name: "a", version: Version.of(contents), modified: 0 }
  Status { entry, prefix: Version.of(contents.first_bytes(4)) }
}

fn abcd() -> Generation { Generation.new(Version.of("abcd"), 0) }

test "pieces fill a file in any order" {
  var generation = abcd()
  expect generation.keep(piece_of("abcd", 2, 4), record) and not generation.is_complete()
  expect generation.keep(piece_of("abcd", 0, 2), record) and generation.is_complete()
}

test "a piece is refused if it's damaged, empty, misplaced or of another generation" {
  var generation = abcd()
  good = piece_of("abcd", 2, 4)
  bad = each(
    Piece { ..good, bytes: "cx".bytes },
    piece_of("abcd", 2, 2),
    Piece { ..good, offset: 3 },
    Piece { ..good, offset: 1 << 56 },
    piece_of("xbcd", 2, 4),
  )

  expect not generation.keep(bad, record) and generation.gaps.missing_bytes() == 4
}

test "a file that grows keeps its pieces, and gains a gap" {
  var generation = abcd()
  expect generation.keep(piece_of("abcd", 0, 4), record)
  expect generation.follow(status_of("abcd")) is :same and generation.is_complete()
  expect generation.follow(status_of("abcdef")) is :grown
  expect generation.gaps.missing() == [Span { start: 4, end: 6 }]
}

test "any other change is a replacement, whatever the size" {
  var generation = abcd()
  expect generation.follow(status_of(each("", "abc", "abcx", "xbcdef"))) is :replaced
  expect generation.version == Version.of("abcd")
}
