import ./samples { page_of }

test "each page starts after the last name of the one before" {
  var listing = Listing {}
  expect listing.advance(page_of(none, ["a", "b"], true)) and not listing.place.is_finished
  expect listing.request(5).text() == "ls 5 b"
  expect listing.advance(page_of("b", [], false)) and listing.place.is_finished
}

test "a page that skips, repeats or stalls is refused" {
  var listing = Listing {}
  expect listing.advance(page_of(none, ["b"], true))
  page = each(
    page_of("c", ["d"], false),
    page_of(none, ["d"], false),
    page_of("b", ["b"], false),
    page_of("b", ["d", "c"], false),
    page_of("b", [], true),
  )

  expect not listing.advance(page) and listing.request(5).text() == "ls 5 b"
}
