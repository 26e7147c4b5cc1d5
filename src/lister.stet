// Decides when the station's files are listed again. There are two reasons to: a new call has
// begun, or a file has gone or been replaced, and may have a new name that no page has shown.
import /share/protocol { Name, Page }
import ./catalog { History }
import ./listing { Listing, Place }
import ./rewrites { Rewrites }
import ./sighting { Sighting, Timing }

// Files that keep going or being replaced mustn't have a run list them forever.
const max_extra_listings = 4

// `count` is the times that the run has had nothing left but to list again, after finding a file
// gone or replaced. `has_loss` says that it has found one since the last of those.
type Extras { count: Int = 0, has_loss: Bool = false }

pub type Lister {
  // These are about the latest listing, and start over with the next.
  pub readonly listing: Listing,
  pub readonly is_due: Bool = false,       // A new call has asked for another.
  pub readonly is_outdated: Bool = false,  // A file may have been renamed since its first page.
  pub readonly is_open: Bool = false,      // It has had a page, and its end isn't recorded yet.
  pub readonly debt: Size = 0,             // No saved data has made up for these of its bytes yet.
  was_cut: Bool = false,                   // A call ended partway through it.
  follows_cut: Bool = false,               // So did one in the listing before.

  // These last for the whole run.
  rewrites: Rewrites = Rewrites.new(),
  extras: Extras = Extras {},
}

// Whether no reason to list again has been forgotten since `before`.
pub spec fn Lister.keeps_reasons_of(self, before: Lister) -> Bool {
  @listing.is_inherited == before.listing.is_inherited
    and @is_due == before.is_due
    and (@is_outdated or not before.is_outdated)
}

pub fn Lister.resume(place: Place, debt: Size, is_open: Bool) -> Lister {
  Lister { listing: Listing.resume(place), debt, is_open }
}

// Files may have changed since the last call, so another listing is due once this one is finished.
// After two in a row are cut off it isn't, or a run of short calls would never end.
// `has_stats_left` says that the last call was cut among stats that count as part of this listing.
pub fn Lister.begin_call(edit self, has_stats_left: Bool) {
  if (@listing.place.is_finished and not has_stats_left) or @listing.is_inherited {
    @is_due = true
  } else {
    @was_cut = @listing.place.after is not none
    @is_due = @was_cut and not @follows_cut
  }
}

// Whether this listing is finished, and there's a reason for another.
pub fn Lister.wants_another(self) -> Bool {
  @listing.place.is_finished and (@is_due or @is_outdated)
}

// A listing can take most of a call, and short calls would then never get to the data. So one
// that's due waits until as much data has been saved as the last one took, or nothing else is left.
// An outdated listing is made again even if no new call has begun, but only at the end.
fn Lister.may_begin_another(self, is_nothing_left: Bool) -> Bool {
  if not is_nothing_left { return @is_due and @debt == 0 }
  @listing.is_inherited or not @has_given_up()
}

// Begins the listing that's wanted. Returns false if it has to wait, or the run has given up.
pub fn Lister.begin_another(edit self, is_nothing_left: Bool) -> Bool {
  require @wants_another()

  if is_nothing_left { @count_extra() }
  if not @may_begin_another(is_nothing_left) { return false }

  // Only the run's own listings can show that a file is rewritten in place.
  rewrites = if @listing.is_inherited { Rewrites.new() } else { @rewrites.next() }
  self = Lister { listing: Listing.new(), follows_cut: @was_cut, rewrites, extras: @extras }
  true
}

// The run's first listing of its own is never an extra one.
fn Lister.count_extra(edit self) {
  if @extras.has_loss and not @listing.is_inherited {
    @extras = Extras { count: @extras.count + 1, has_loss: false }
  }
}

pub fn Lister.has_given_up(self) -> Bool { @extras.count > max_extra_listings }

// Whether the run may end on this listing, and take it to have shown every file.
pub fn Lister.has_listed_everything(self) -> Bool {
  @listing.is_own_and_whole() and not @is_outdated and not @has_given_up()
}

// Returns false, and changes nothing, unless the page is the next one.
pub fn Lister.take_page(edit self, page: Page) -> Bool {
  if not @listing.advance(page) { return false }
  @is_open = true
  for file in page.files {
    for name in @rewrites.note_name(file.name()) { @note_loss(name, :before_page) }
  }

  true
}

pub fn Lister.close(edit self) { @is_open = false }

pub fn Lister.note_cost(edit self, bytes: Size) { @debt += bytes }

pub fn Lister.note_saved(edit self, bytes: Size) { @debt = max(@debt - bytes, 0) }

// The file has gone or been replaced. If the first page showed that, any new name is in this
// listing already.
pub fn Lister.note_loss(edit self, name: Name, timing: Timing) {
  @extras.has_loss = true
  if timing is :any_time or not @listing.is_on_first_page(name) { @is_outdated = true }
}

// `known` is what was on record before the reply.
pub fn Lister.note_sighting(
  edit self,
  name: Name,
  known: History,
  seen: Sighting,
  is_chosen: Bool,
) {
  if seen is :page(now) and now != known.last_shown() { @rewrites.note_new_contents(name) }
  if seen.replacement(known) is some(timing) {
    @note_replaced(name, timing, is_chosen)
  } else if seen is :stat(_) {
    @rewrites.note_grown(name)
  }
}

// A file that's rewritten in place has no new name to look for. A chosen one still counts toward
// the limit, since short calls could take turns at listing it and fetching it forever.
fn Lister.note_replaced(edit self, name: Name, timing: Timing, is_chosen: Bool) {
  @rewrites.note_replaced(name)
  if not @rewrites.has(name) {
    @note_loss(name, timing)
  } else if is_chosen {
    @extras.has_loss = true
  }
}
