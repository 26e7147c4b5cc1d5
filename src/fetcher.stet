// A run's state, and what to ask the station next.
part replies

import /share/protocol { Entry, Name, Page, Reply, Request, Status }
import ./archive { Archive }
import ./ask { Ask }
import ./bookmark { Bookmark }
import ./choice { Choice, Unmatched }
import ./delivery
import ./held_answers { HeldAnswers }
import ./journal { Journal }
import ./lister { Lister }
import ./listing { Place }
import ./output
import ./page_news { PageNews }
import ./resume
import ./reuse { Reuse }
import ./setbacks { Setbacks }
import ./sighting { Sighting }
import ./sizer { Sizer }

// `stat` asks what has become of a file that was last seen with `base` bytes. `question`
// asks for the digest of a file's first `size` bytes, which we may have already.
pub type Step =
  | list(Request)
  | stat(name: Name, base: Size)
  | question(name: Name, size: Size)
  | read(Ask)

pub fn Step.request(self) -> Request {
  claim if self is :read(asked) { result == asked.request() }

  match self {
    :list(request) => request
    :stat(name, base) | :question(name, base) => :stat(name, base)
    :read(asked) => asked.request()
  }
}

// The file whose turn has come to have its gaps filled.
pub fn Step.turn(self) -> Name? {
  match self {
    :list(_) | :stat(_, _) => none
    :question(name, _) => name
    :read(asked) => asked.name
  }
}

pub unique type Fetcher {
  folder: Path,
  log: Journal,
  sizer: Sizer,
  lister: Lister,
  setbacks: Setbacks,
  held_answers: HeldAnswers,
  stats_due: Set<Name>,          // These files have a change that a stat has to look into.
  has_unreadable: Bool = false,  // The station has failed to read a chosen file in this listing.
  pub readonly chosen: Choice,
  pub readonly unmatched: Unmatched,
  pub readonly reuse: Reuse,
  pub readonly bytes_saved: Size = 0,
  pub readonly good_replies: Size = 0,
}

// Carries on where the last run's last call left off.
pub fn Fetcher.open(
  folder: Path,
  take copies: Archive = Archive.empty(),
  take chosen: Choice = Choice {},
) -> Fetcher {
  // No page that an earlier run had counts as this one's.
  claim if succeeds {
    result.lister.listing.is_inherited or result.lister.listing.place == Place {}
  }

  var log = Journal.open(folder)
  last = resume.starting_point(folder, edit log)
  var fetcher = Fetcher {
    folder,
    log,
    sizer: last.sizer,
    lister: Lister.resume(last.listing, last.listing_debt, last.is_listing_open),
    setbacks: Setbacks.resume(last.restarts),
    held_answers: HeldAnswers.resume(last.outgrown),
    stats_due: Set.of(last.stats_due.filter(name => chosen.has(name))),
    chosen,
    unmatched: Unmatched.new(),
    reuse: Reuse.new(copies),
  }

  fetcher.finish_earlier_work()
  fetcher
}

// The last run may have ended before it could update the output folder, or look into the changes
// that it had listed. Which of those need a stat depends on what this run has chosen.
fn Fetcher.finish_earlier_work(edit self) {
  delivery.sync_earlier_renames(@folder)
  output.update(@folder, edit @log)
  for name in @log.catalog.files.keys().sorted() {
    if copy @log.catalog.changed_to(name) is some(entry) { @follow_listed(entry) }
  }

  @end_listing_if_settled()
}

// Whether the run can't end on an earlier run's listing.
spec fn Fetcher.is_sure_to_list(self) -> Bool {
  has_step = not @lister.listing.place.is_finished
    or not @stats_due.is_empty()
    or not ask.is_nothing_left(@log.catalog, @chosen, @setbacks.set_aside)
  not @lister.listing.is_inherited or (@lister.is_due and has_step)
}

// Once there's nothing left to ask, no chosen file can hold up another, so their counts start
// again.
fn Fetcher.to_carry_over(self, counts: Map<Name, Int>) -> List<(Name, Int)> {
  is_done = @next_step() is none
  counts
    .map((name, count) => (name, count))
    .filter(((name, _)) => not (is_done and @chosen.has(name)))
}

pub fn Fetcher.end_call(edit self) {
  output.update(@folder, edit @log)
  Bookmark {
    sizer: @sizer,
    listing: @lister.listing.place,
    listing_debt: @lister.debt,
    stats_due: @stats_due.keys(),
    restarts: @to_carry_over(@setbacks.restarts),
    outgrown: @to_carry_over(@held_answers.outgrown),
    is_listing_open: @lister.is_open,
    generations: @log.catalog.generation_count(),
  }.save(@folder)
}

// The stat of a file that won't be read leads to no data, and a busy file needs one after every
// listing. So it counts as part of the listing.
fn Fetcher.is_only_listed(self, name: Name) -> Bool {
  not @chosen.has(name) or @setbacks.set_aside.has(name)
}

pub fn Fetcher.begin_call(edit self) {
  claim @is_sure_to_list()
  claim if old @lister.listing.is_inherited and not @lister.listing.is_inherited {
    @lister.listing.place == Place {}
  }

  @lister.begin_call(@stats_due.any(name => @is_only_listed(name)))
  @list_again_if_due()
}

fn Fetcher.list_again_if_due(edit self) {
  claim if old @lister.is_due or not old @lister.listing.is_inherited { @is_sure_to_list() }
  claim if old @lister.listing.is_inherited and not @lister.listing.is_inherited {
    @lister.listing.place == Place {}
  }

  claim if old @lister.is_outdated and not @lister.is_outdated { @lister.listing.place == Place {} }

  // Finding the next step searches every file, so the cheap test comes first.
  if not @lister.wants_another() { return }
  if @lister.begin_another(is_nothing_left: @next_step() is none) { @has_unreadable = false }
}

// A listing ends once it has had every page, and its changes have been looked into.
fn Fetcher.end_listing_if_settled(edit self) {
  claim @lister.keeps_reasons_of(old @lister)

  if @lister.is_open and @lister.listing.place.is_finished and @stats_due.is_empty() {
    @log.end_listing()
    @lister.close()
  }
}

pub fn Fetcher.has_given_up_listing(self) -> Bool { @lister.has_given_up() }

// The files whose gaps may be filled with bytes that we already have.
pub fn Fetcher.unfinished(self) -> List<Name> {
  @log.catalog.files.keys().filter(name => @log.catalog.can_reuse(name))
}

// A run can last for days, and a copy may be mended meanwhile.
pub fn Fetcher.look_again(edit self, name: Name) { @reuse.look_again(name) }

// Hashes one more of the copies that fit the file. Returns false if none is left.
pub fn Fetcher.hash_next(edit self, name: Name) -> Bool { @reuse.hash_next(@log.catalog, name) }

// A copy of a file that has changed may be a stale one, so the change is looked into first.
pub fn Fetcher.may_reuse(self, name: Name) -> Bool {
  not @stats_due.has(name)
    and @log.catalog.changed_to(name) is none
    and @reuse.has_work_for(@log.catalog, name)
}

// Does the next part of what can be done for a file without the station. Returns false if there was
// nothing to do.
pub fn Fetcher.reuse_some(edit self, name: Name) -> Bool {
  claim if succeeds and (old self).is_sure_to_list() { @is_sure_to_list() }
  claim if old @lister.listing.is_inherited and not @lister.listing.is_inherited {
    @lister.listing.place == Place {}
  }

  if not @may_reuse(name) { return false }
  if @hash_next(name) { return true }
  @fill_from(:archive_and_map, name)
  @list_again_if_due()
  true
}

type Source = map | archive_and_map

// Fills the file's gaps from whatever has its size and digest, and delivers it if that's enough.
fn Fetcher.fill_from(edit self, source: Source, name: Name) {
  before = @reuse.bytes_filled
  match source {
    :map => @reuse.take_from_map(edit @log, name)
    :archive_and_map => @reuse.take_whole(edit @log, name)
  }

  if @reuse.bytes_filled > before { @finish(name) }
}

// Whether this run has listed every file since it last found one gone, or replaced and not just
// rewritten in place, and the chosen ones among them have been delivered.
pub fn Fetcher.has_everything(self) -> Bool {
  claim if result { not @lister.is_outdated and not @lister.has_given_up() }
  claim if result {
    @lister.listing.is_own_and_whole()
      and every name in @log.catalog.unreadable { not @chosen.has(name) }
  }

  claim if result {
    every name, history in @log.catalog.files {
      not @chosen.has(name)
        or history.is_gone
        or (history.current.is_complete() and history.changed_to is none)
    }
  }

  @lister.has_listed_everything()
    and @next_step() is none
    and not @has_unreadable
    and not @log.catalog.unreadable.any(name => @chosen.has(name))
    and @log.catalog.files.all(
      (name, history) => not @chosen.has(name)
        or history.is_gone
        or (history.current.is_complete() and history.changed_to is none)
    )
}

fn Fetcher.skipped(self) -> Set<Name> { @setbacks.skipped(@log.catalog, @chosen) }

fn Fetcher.question(self, name: Name) -> Size? {
  if @held_answers.has_given_up_on(name) { return none }
  @reuse.question(@log.catalog, name)
}

// Returns none when there's nothing left to ask.
pub fn Fetcher.next_step(self) -> Step? {
  // Nothing is read until the files have been listed, and each change has been looked into.
  claim (result is some(:list(_) | :stat(_, _)))
    == (not @lister.listing.place.is_finished or not @stats_due.is_empty())
  claim if result is some(step) and step.request() is :read(_, _, _, _) {
    step is :read(asked) and asked.is_newest(@log.catalog, @chosen, @skipped())
  }

  // A file that isn't chosen is never read, or asked about its start.
  claim if result is some(step) and step.request() is :stat(file, _) | :read(file, _, _, _) {
    @chosen.has(file) or step is :stat(_, _)
  }

  // A question comes before any more of its file is read, and never holds up newer data.
  claim if result is some(:read(next)) { @question(next.name) is none }
  claim if result is some(:question(file, _)) {
    ask.newest(@log.catalog, @chosen, @skipped(), @sizer.piece_bytes()) is some(next)
      and next.name == file
  }

  claim if result is none {
    ask.is_nothing_left(@log.catalog, @chosen, @setbacks.set_aside)
  }

  claim if result is some(:question(_, _) | :read(_)) {
    not ask.is_nothing_left(@log.catalog, @chosen, @setbacks.set_aside)
  }

  if not @lister.listing.place.is_finished {
    return :list(@lister.listing.request(@sizer.page_files()))
  }

  for name in @stats_due {
    return :stat(name, @log.catalog.files[name].current.version.size)
  }

  asked = try ask.newest(@log.catalog, @chosen, @skipped(), @sizer.piece_bytes())
  if @question(asked.name) is some(size) { return :question(asked.name, size) }
  :read(asked)
}

// Delivers the file, if it has no gaps left.
fn Fetcher.finish(edit self, name: Name) {
  @setbacks.note_delivery(name, output.finish(@folder, edit @log, name))
}
