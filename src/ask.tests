import ./catalog { Event }
import ./samples { piece_of, status_of }

const record = Span { start: 0, end: 1 }

// Takes pieces of up to 3 bytes until none is left, and lists them.
fn order_of(events: [Event], files: [(Name, Text)], skipped: [Name] = []) -> Text {
  var known = Catalog.new(), order = List<Text>()
  for event in events { known.apply(event, record) }
  contents = Map.of_pairs(files)
  while newest(known, Choice {}, Set.of(skipped), 3) is some(next) {
    order.push("{next.name} {next.span.start}..{next.span.end}")
    piece = piece_of(next.name, contents[next.name], next.span.start, next.span.end)
    known.apply(:piece(piece), record)
  }

  order.join(", ")
}

test "the newest file comes first, from its end" {
  events: List<Event> = [
    :seen(status_of("a", "1234", modified: 9)),
    :seen(status_of("c", "12", modified: -5)),
    :seen(status_of("b", "1", modified: 9)),
  ]

  files: List<(Name, Text)> = [("a", "1234"), ("b", "1"), ("c", "12")]
  expect order_of(events, files) == "b 0..1, a 1..4, a 0..1, c 0..2"
  expect order_of(events + [:gone("b")], files, skipped: ["a"]) == "c 0..2"
}

test "when a file grows, its older gaps keep their place" {
  events: List<Event> = [
    :seen(status_of("a", "12", modified: 1)),
    :seen(status_of("b", "12", modified: 2)),
    :seen(status_of("a", "1234", 2, modified: 3)),
  ]

  expect order_of(events, [("a", "1234"), ("b", "12")]) == "a 2..4, b 0..2, a 0..2"
}

test "a piece has to be the one that was asked for" {
  asked = Ask { name: "a", version: Version.of("abcd"), span: Span { start: 1, end: 3 } }
  expect asked.request().text() == "read a 1 2 4"
  good = piece_of("a", "abcd", 1, 3)
  expect asked.check(good) is not none

  bad = each(
    piece_of("b", "abcd", 1, 3),
    piece_of("a", "abcx", 1, 3),
    piece_of("a", "abcd", 0, 2),
    piece_of("a", "abcd", 1, 2),
    piece_of("a", "abcd", 1, 4),
    Piece { ..good, checksum: good.checksum ^ 1 },
  )

  expect asked.check(bad) is none
}

test "a changed file is told from a garbled request" {
  asked = Ask { name: "a", version: Version.of("abcd"), span: Span { start: 1, end: 3 } }
  expect asked.is_outdated_by(:piece(piece_of("a", "abcx", 1, 3)))
  expect asked.is_outdated_by(:status(status_of("a", "abc", 4)))
  expect asked.is_outdated_by(:missing("a"))

  expect not asked.is_outdated_by(:piece(piece_of("a", "abc", 1, 3)))
  expect not asked.is_outdated_by(:status(status_of("a", "abcd", 6)))
  expect not asked.is_outdated_by(:missing("q"))
}
