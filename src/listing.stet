// A pass through the station's list of files, a page at a time. It goes by name, so files that come
// and go meanwhile can't make it skip another.
import json { Json }
import /share/protocol { Name, Page, Request }

// How far a listing has got. `after` is the last name so far.
pub data Place is Json { after: Name? = none, is_finished: Bool = false }

// `is_inherited` says that an earlier run got some of its pages, which may be days old.
// `first_page` is the place where that page ended.
pub type Listing {
  pub readonly place: Place = Place {},
  pub readonly is_inherited: Bool = false,
  first_page: Place = Place {},
}

pub fn Listing.new() -> Listing { Listing {} }

pub fn Listing.resume(place: Place) -> Listing {
  Listing { place, is_inherited: place != Place {} }
}

// Whether this run has had every page, from the first to the last.
pub fn Listing.is_own_and_whole(self) -> Bool { @place.is_finished and not @is_inherited }

// Whether this run got the first page, and that would have had the name.
pub fn Listing.is_on_first_page(self, name: Name) -> Bool {
  @first_page.is_finished or (@first_page.after is some(last) and name <= last)
}

pub fn Listing.request(self, count: Size) -> Request { :list(count, @place.after) }

// Moves past the page. Returns false, and stays where it is, unless the page is the next one.
pub fn Listing.advance(edit self, page: Page) -> Bool {
  if page.after != @place.after or (page.has_more and page.files.is_empty()) { return false }
  var last = copy @place.after
  for file in page.files {
    if last is some(previous) and file.name() <= previous { return false }
    last = file.name()
  }

  @place = Place { after: last, is_finished: not page.has_more }
  if page.after is none { @first_page = @place }
  true
}
