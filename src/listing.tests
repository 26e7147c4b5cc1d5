import ./gaps { Span }
import ./samples { status_of }

fn page_of(after: Name?, names: [Name], has_more: Bool) -> Page {
  Page { after, files: names.map(name => protocol.Listed.unreadable(name)), has_more }
}

test "each page starts after the last name of the one before" {
  var listing = Listing {}
  expect listing.advance(page_of(none, ["a", "b"], true)) and not listing.place.is_finished
  expect listing.request(5).text() == "ls 5 b"
  expect listing.advance(page_of("b", [], false)) and listing.place.is_finished
}

test "a page that skips, repeats or stalls is refused" {
  var listing = Listing {}
  expect listing.advance(page_of(none, ["b"], true))
  page = each(
    page_of("c", ["d"], false),
    page_of(none, ["d"], false),
    page_of("b", ["b"], false),
    page_of("b", ["d", "c"], false),
    page_of("b", [], true),
  )

  expect not listing.advance(page) and listing.request(5).text() == "ls 5 b"
}

test "a page says nothing about the names before or after it" {
  var known = Catalog.new()
  names: List<Name> = ["a", "b", "c", "d", "e"]
  for name in names {
    known.apply(:seen(status_of(name, "")), Span { start: 0, end: 1 })
  }

  expect vanished(page_of("a", ["d"], true), known) == ["b", "c"]
  expect vanished(page_of("a", ["d"], false), known) == ["b", "c", "e"]
  expect vanished(page_of(none, [], false), known) == names
}
