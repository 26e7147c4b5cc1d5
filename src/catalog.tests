import ./samples { piece_of, status_of }

fn catalog_of(events: [Event]) -> Catalog {
  var catalog = Catalog.new()
  for at, event in events { catalog.apply(event, Span { start: at, end: at + 1 }) }
  catalog
}

fn half_fetched() -> List<Event> {
  [:seen(status_of("a", "abcd")), :piece(piece_of("a", "abcd", 2, 4))]
}

test "a replaced file starts afresh, and its old pieces are kept apart" {
  catalog = catalog_of(
    half_fetched() + [
      :seen(status_of("a", "wxyz", 4)),
      :piece(piece_of("a", "abcd", 0, 2)),  // a late one from the old file
    ]
  )

  history = catalog.files["a"]
  expect history.current.gaps.missing_bytes() == 4
  expect history.earlier is [first] and first.gaps.missing() == [Span { start: 0, end: 2 }]
}

test "a file that goes away and comes back keeps its pieces" {
  expect catalog_of(half_fetched() + [:gone("a")]).files["a"].is_gone

  history = catalog_of(half_fetched() + [:gone("a"), :seen(status_of("a", "abcd", 4))]).files["a"]
  expect not history.is_gone and history.current.gaps.missing_bytes() == 2
}

test "a file that fails its check has to be fetched again" {
  history = catalog_of(half_fetched() + [:failed_check("a")]).files["a"]
  expect history.current.gaps.missing_bytes() == 4
}

test "a replacement that's looked into late is a guess for the listing that showed it" {
  catalog = catalog_of(
    half_fetched() + [
      :next_listing(1),
      :seen(status_of("b", "abcde")),
      :changed(status_of("a", "uvwxyz").entry),
      :next_listing(2),
      :seen(status_of("a", "uvwxyz", 4)),
    ]
  )

  expect catalog.rotations.guess("b")?.version == Version.of("abcd")
}

table Contents | text: Str {
  short        | "ab"
  long         | "abcd"
  other        | "axcd"
}

type Step = seen(now: Contents, known: Contents) | piece(from: Contents, at: u8)

test "whatever the order of events, a generation has only its own bytes" (steps: List<Step>) {
  events: List<Event> = steps.map(step => match step {
    :seen(now, known) => Event.seen(status_of("a", now.text, known.text.size))
    :piece(from, at) => {
      start = Int(at) % from.text.size
      Event.piece(piece_of("a", from.text, start, start + 1))
    }
  })

  catalog = catalog_of(events)
  history = catalog.files.get("a") else return
  for each_generation in history.earlier + [history.current] {
    contents = Contents.all.first_where(c => protocol.Version.of(c.text) == each_generation.version)
      else panic("a generation has a version that the station never had")
    for kept in each_generation.pieces {
      expect events[kept.record.start] is :piece(piece)
        and piece.bytes == contents.text.bytes[kept.span.start..kept.span.end]
    }
  }
}
