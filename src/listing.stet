// A pass through the station's list of files, a page at a time. It goes by name, so files that come
// and go meanwhile can't make it skip another.
import json { Json }
import /share/protocol { Name, Page, Request }
import ./catalog { Catalog }
import ./rewrites { Rewrites }

// Files that keep going or being replaced mustn't have a run list them forever.
const max_extra_listings = 4

// How far a listing has got. `after` is the last name so far.
pub data Place is Json { after: Name? = none, is_finished: Bool = false }

// Whether a change is known to have come before the file's page was listed.
pub type Timing = before_page | any_time

// `was_cut` says that a call ended partway through, and `follows_cut` the same of the one before.
// `is_inherited` says that an earlier run got some of its pages, which may be days old.
// `is_outdated` says that a file has gone or been replaced, perhaps since the first page. It may
// then have a new name that no page has shown. `first_page` is the place where that page ended.
// `extras` counts the times that the run has had nothing left but to list again, after finding a
// file gone or replaced. `has_loss` says that it has found one since the last of those.
pub type Listing {
  pub readonly place: Place = Place {},
  pub readonly is_inherited: Bool = false,
  pub readonly is_outdated: Bool = false,
  first_page: Place = Place {},
  was_cut: Bool = false,
  follows_cut: Bool = false,
  extras: Int = 0,
  has_loss: Bool = false,
  rewrites: Rewrites = Rewrites.new(),
}

pub fn Listing.resume(place: Place) -> Listing {
  Listing { place, is_inherited: place != Place {} }
}

// Whether this run has had every page, from the first to the last.
pub fn Listing.is_own_and_whole(self) -> Bool { @place.is_finished and not @is_inherited }

pub fn Listing.next(self) -> Listing {
  rewrites = if @is_inherited { Rewrites.new() } else { @rewrites.next() }
  Listing { follows_cut: @was_cut, extras: @extras, has_loss: @has_loss, rewrites }
}

pub fn Listing.outdate(edit self) { (@is_outdated, @has_loss) = (true, true) }

// A page has shown that the file went or was replaced, at some time before that page.
pub fn Listing.note_listed_loss(edit self, name: Name) {
  is_on_first_page = @first_page.is_finished or (@first_page.after is some(last) and name <= last)
  if is_on_first_page { @has_loss = true } else { @outdate() }
}

// A page has shown new contents for the file.
pub fn Listing.note_new_contents(edit self, name: Name) { @rewrites.note_new_contents(name) }

pub fn Listing.note_grown(edit self, name: Name) { @rewrites.note_grown(name) }

// A file that's rewritten in place has no new name to look for. A chosen one still counts toward
// the limit, since short calls could take turns at listing it and fetching it forever.
pub fn Listing.note_replaced(edit self, name: Name, timing: Timing, is_chosen: Bool) {
  @rewrites.note_replaced(name)
  if @rewrites.has(name) {
    if is_chosen { @has_loss = true }
    return
  }

  match timing {
    :before_page => @note_listed_loss(name)
    :any_time => @outdate()
  }
}

pub fn Listing.has_given_up(self) -> Bool { @extras > max_extra_listings }

// All that's left is to list again. Returns false if the run has to end unfinished instead.
pub fn Listing.allow_another(edit self) -> Bool {
  if @is_inherited { return true }
  if replace(edit @has_loss, false) { @extras += 1 }
  if @has_given_up() { @is_outdated = true }
  not @has_given_up()
}

// Returns whether another listing should follow, as what earlier calls listed may have changed.
// After two in a row are cut off it shouldn't, or a run of short calls would never end.
// `has_stats_left` says that the last call was cut among stats that count as part of this listing.
pub fn Listing.begin_call(edit self, has_stats_left: Bool) -> Bool {
  if (@place.is_finished and not has_stats_left) or @is_inherited { return true }
  @was_cut = @place.after is not none
  @was_cut and not @follows_cut
}

pub fn Listing.request(self, count: Size) -> Request { :list(count, @place.after) }

// Moves past the page. Returns false, and stays where it is, unless the page is the next one.
pub fn Listing.advance(edit self, page: Page) -> Bool {
  if page.after != @place.after or (page.has_more and page.files.is_empty()) { return false }
  var last = copy @place.after
  for file in page.files {
    if last is some(previous) and file.name() <= previous { return false }
    last = file.name()
  }

  @place = Place { after: last, is_finished: not page.has_more }
  if page.after is none { @first_page = @place }
  for file in page.files {
    for name in @rewrites.note_name(file.name()) { @note_listed_loss(name) }
  }

  true
}

// Whether the page would have the name, if the station had such a file.
fn covers(page: Page, name: Name) -> Bool {
  if page.after is some(after) and name <= after { return false }
  not page.has_more or (page.files.last() is some(last) and name <= last.name())
}

// Returns the files that the page shows to have gone since they were last seen.
pub fn vanished(page: Page, known: Catalog) -> List<Name> {
  listed = Set.of(page.files.map(file => file.name()))
  present: List<Name> =
    known.files.filter_map((name, history) => if history.is_gone { none } else { name })
  (present + known.unreadable.keys()).filter(name => covers(page, name) and not listed.has(name))
}
