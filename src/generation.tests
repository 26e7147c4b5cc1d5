import ./samples { piece_of, status_of }

const record = Span { start: 0, end: 1 }

fn abcd() -> Generation { Generation.new(Version.of("abcd"), 0) }

test "pieces fill a file in any order" {
  var generation = abcd()
  expect generation.keep(piece_of("a", "abcd", 2, 4), record) and not generation.is_complete()
  expect generation.keep(piece_of("a", "abcd", 0, 2), record) and generation.is_complete()
}

test "a piece is refused if it's damaged, empty, misplaced or of another generation" {
  var generation = abcd()
  good = piece_of("a", "abcd", 2, 4)
  bad = each(
    Piece { ..good, bytes: "cx".bytes },
    piece_of("a", "abcd", 2, 2),
    Piece { ..good, offset: 3 },
    Piece { ..good, offset: 1 << 56 },
    piece_of("a", "xbcd", 2, 4),
  )

  expect not generation.keep(bad, record) and generation.gaps.missing_bytes() == 4
}

test "a file that grows keeps its pieces, and gains a gap" {
  var generation = abcd()
  expect generation.keep(piece_of("a", "abcd", 0, 4), record)
  expect generation.follow(status_of("a", "abcd", 4)) is :same and generation.is_complete()
  expect generation.follow(status_of("a", "abcdef", 4)) is :grown
  expect generation.gaps.missing() == [Span { start: 4, end: 6 }]
}

test "any other change is a replacement, whatever the size" {
  var generation = abcd()
  expect generation.follow(status_of("a", each("", "abc", "abcx", "xbcdef"), 4)) is :replaced
  expect generation.version == Version.of("abcd")
}
