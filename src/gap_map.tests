import ./catalog { Event }
import ./gaps { Span }
import ./samples { piece_of, status_of }

test "each generation has a line with its state and its gaps" {
  events: List<Event> = [
    :seen(status_of("whole file", "ab")),
    :piece(piece_of("whole file", "ab", 0, 2)),
    :gone("whole file"),
    :seen(status_of("grown", "abcd")),
    :piece(piece_of("grown", "abcd", 1, 3)),
    :seen(status_of("grown", "abcdef", 4)),
    :seen(status_of("rotated", "abcd")),
    :piece(piece_of("rotated", "abcd", 3, 4)),
    :seen(status_of("rotated", "xy", 4)),
    :gone("rotated"),
    :unreadable("rotated"),
    :unreadable("locked file"),
  ]

  var known = Catalog.new()
  for event in events { known.apply(event, Span { start: 0, end: 1 }) }
  expect text(known) == """
    # name generation state saved/size gaps
    grown 1 partial 2/6 0-1 3-6
    locked%20file 0 unreadable 0/?
    rotated 1 replaced 1/4 0-3
    rotated 2 gone 0/2 0-2
    whole%20file 1 complete 2/2

    """
}

test "missed contents follow a file's other lines, oldest first, until those very ones come back" {
  var known = Catalog.new()
  events: List<Event> = [
    :seen(status_of("a", "")),
    :changed(status_of("a", "tremors").entry),
    :changed(status_of("a", "tremor").entry),
    :gone("a"),
    :changed(status_of("a", "ash").entry),
    :changed(status_of("a", "eruption").entry),
    :seen(status_of("a", "tilted!")),
    :changed(status_of("a", "tremor").entry),
  ]

  for event in events { known.apply(event, Span { start: 0, end: 1 }) }
  expect text(known) == """
    # name generation state saved/size gaps
    a 1 partial 0/7 0-7
    a 0 missed ?/7
    a 0 missed ?/8
    a 0 changed ?/6

    """
}
