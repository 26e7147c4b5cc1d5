import ./gaps { Span }
import ./samples { page_of, status_of }

test "a page says nothing about the names before or after it" {
  var known = Catalog.new()
  names: List<Name> = ["a", "b", "c", "d", "e"]
  for name in names {
    known.apply(:seen(status_of(name, "")), Span { start: 0, end: 1 })
  }

  expect vanished(page_of("a", ["d"], true), known) == ["b", "c"]
  expect vanished(page_of("a", ["d"], false), known) == ["b", "c", "e"]
  expect vanished(page_of(none, [], false), known) == names
}
