// A pass through the station's list of files, a page at a time. It goes by name, so files that come
// and go meanwhile can't make it skip another.
import json { Json }
import /share/protocol { Name, Page, Request }
import ./catalog { Catalog }

// How far a listing has got. `after` is the last name so far.
pub data Place is Json { after: Name? = none, is_finished: Bool = false }

// `was_cut` says that a call ended partway through, and `follows_cut` the same of the one before.
// `is_inherited` says that an earlier run got some of its pages, which may be days old.
pub type Listing {
  pub readonly place: Place = Place {},
  pub readonly is_inherited: Bool = false,
  was_cut: Bool = false,
  follows_cut: Bool = false,
}

pub fn Listing.resume(place: Place) -> Listing {
  Listing { place, is_inherited: place != Place {} }
}

// Whether this run has had every page, from the first to the last.
pub fn Listing.is_own_and_whole(self) -> Bool { @place.is_finished and not @is_inherited }

pub fn Listing.next(self) -> Listing { Listing { follows_cut: @was_cut } }

// Returns whether another listing should follow, as what earlier calls listed may have changed.
// After two in a row are cut off it shouldn't, or a run of short calls would never end.
// `has_stats_left` says that the last call was cut among stats that count as part of this listing.
pub fn Listing.begin_call(edit self, has_stats_left: Bool) -> Bool {
  if (@place.is_finished and not has_stats_left) or @is_inherited { return true }
  @was_cut = @place.after is not none
  @was_cut and not @follows_cut
}

pub fn Listing.request(self, count: Size) -> Request { :list(count, @place.after) }

// Moves past the page. Returns false, and stays where it is, unless the page is the next one.
pub fn Listing.advance(edit self, page: Page) -> Bool {
  if page.after != @place.after or (page.has_more and page.files.is_empty()) { return false }
  var last = copy @place.after
  for file in page.files {
    if last is some(previous) and file.name() <= previous { return false }
    last = file.name()
  }

  @place = Place { after: last, is_finished: not page.has_more }
  true
}

// Whether the page would have the name, if the station had such a file.
fn covers(page: Page, name: Name) -> Bool {
  if page.after is some(after) and name <= after { return false }
  not page.has_more or (page.files.last() is some(last) and name <= last.name())
}

// Returns the files that the page shows to have gone since they were last seen.
pub fn vanished(page: Page, known: Catalog) -> List<Name> {
  listed = Set.of(page.files.map(file => file.name()))
  present: List<Name> =
    known.files.filter_map((name, history) => if history.is_gone { none } else { name })
  (present + known.unreadable.keys()).filter(name => covers(page, name) and not listed.has(name))
}
