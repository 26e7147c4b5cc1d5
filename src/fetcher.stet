// Decides what to ask the station next, and saves what it answers.
import /share/protocol { Entry, Name, Page, Reply, Request, Status, Version }
import ./archive { Archive }
import ./ask { Ask }
import ./bookmark { Bookmark }
import ./choice { Choice, Unmatched }
import ./delivery
import ./held_answers { HeldAnswers }
import ./journal { Journal }
import ./lister { Lister }
import ./listing { Place }
import ./output
import ./page_news { PageNews }
import ./resume
import ./reuse { Reuse }
import ./setbacks { Setbacks }
import ./sighting { Sighting }
import ./sizer { Sizer }

// `stat` asks what has become of a file that was last seen with `base` bytes. `question`
// asks for the digest of a file's first `size` bytes, which we may have already.
pub type Step =
  | list(Request)
  | stat(name: Name, base: Size)
  | question(name: Name, size: Size)
  | read(Ask)

// `stats_due` has the files whose change waits for a stat.
// `has_unreadable` says that the station has failed to read a chosen file in this listing.
pub unique type Fetcher {
  folder: Path,
  log: Journal,
  sizer: Sizer,
  lister: Lister,
  pub readonly chosen: Choice,
  pub readonly unmatched: Unmatched,
  pub readonly reuse: Reuse,
  has_unreadable: Bool = false,
  stats_due: Set<Name> = Set(),
  setbacks: Setbacks,
  held_answers: HeldAnswers,
  pub readonly bytes_saved: Size = 0,
  pub readonly good_replies: Size = 0,
}

// Carries on where the last run's last call left off.
pub fn Fetcher.open(
  folder: Path,
  take copies: Archive = Archive.empty(),
  take chosen: Choice = Choice {},
) -> Fetcher {
  // No page that an earlier run had counts as this one's.
  claim if succeeds {
    result.lister.listing.is_inherited or result.lister.listing.place == Place {}
  }

  var log = Journal.open(folder)
  last = resume.starting_point(folder, edit log)
  stats_due = Set.of(last.stats_due.filter(name => chosen.has(name)))
  var fetcher = Fetcher {
    folder,
    log,
    sizer: last.sizer,
    lister: Lister.resume(last.listing, last.listing_debt, last.is_listing_open),
    chosen,
    unmatched: Unmatched.new(),
    reuse: Reuse.new(copies),
    stats_due,
    setbacks: Setbacks.resume(last.restarts),
    held_answers: HeldAnswers.resume(last.outgrown),
  }

  fetcher.finish_earlier_work()
  fetcher
}

// The last run may have ended before it could update the output folder, or look into the changes
// that it had listed. Which of those need a stat depends on what this run has chosen.
fn Fetcher.finish_earlier_work(edit self) {
  delivery.sync_earlier_renames(@folder)
  output.update(@folder, edit @log)
  for name in @log.catalog.files.keys().sorted() {
    if copy @log.catalog.changed_to(name) is some(entry) { @follow_listed(entry) }
  }

  @end_listing_if_settled()
}

// Whether the run can't end on an earlier run's listing.
spec fn Fetcher.is_sure_to_list(self) -> Bool {
  has_step = not @lister.listing.place.is_finished
    or not @stats_due.is_empty()
    or not ask.is_nothing_left(@log.catalog, @chosen, @setbacks.set_aside)
  not @lister.listing.is_inherited or (@lister.is_due and has_step)
}

// Once there's nothing left to ask, no chosen file can hold up another, so their counts start
// again.
fn Fetcher.to_carry_over(self, counts: Map<Name, Int>) -> List<(Name, Int)> {
  is_done = @next_step() is none
  counts
    .map((name, count) => (name, count))
    .filter(((name, _)) => not (is_done and @chosen.has(name)))
}

pub fn Fetcher.end_call(edit self) {
  output.update(@folder, edit @log)
  Bookmark {
    sizer: @sizer,
    listing: @lister.listing.place,
    listing_debt: @lister.debt,
    stats_due: @stats_due.keys(),
    restarts: @to_carry_over(@setbacks.restarts),
    outgrown: @to_carry_over(@held_answers.outgrown),
    is_listing_open: @lister.is_open,
    generations: @log.catalog.generation_count(),
  }.save(@folder)
}

// The stat of a file that won't be read leads to no data, and a busy file needs one after every
// listing. So it counts as part of the listing.
fn Fetcher.is_only_listed(self, name: Name) -> Bool {
  not @chosen.has(name) or @setbacks.set_aside.has(name)
}

pub fn Fetcher.begin_call(edit self) {
  claim @is_sure_to_list()
  claim if old @lister.listing.is_inherited and not @lister.listing.is_inherited {
    @lister.listing.place == Place {}
  }

  @lister.begin_call(@stats_due.any(name => @is_only_listed(name)))
  @list_again_if_due()
}

fn Fetcher.list_again_if_due(edit self) {
  claim if old @lister.is_due { @is_sure_to_list() }
  claim if old @lister.is_outdated and not @lister.is_outdated { @lister.listing.place == Place {} }

  // Finding the next step searches every file, so the cheap test comes first.
  if not @lister.wants_another() { return }
  if @lister.begin_another(is_nothing_left: @next_step() is none) { @has_unreadable = false }
}

pub fn Fetcher.has_given_up_listing(self) -> Bool { @lister.has_given_up() }

// The files whose gaps may be filled with bytes that we already have.
pub fn Fetcher.unfinished(self) -> List<Name> {
  @log.catalog.files.keys().filter(name => @log.catalog.can_reuse(name))
}

// A run can last for days, and a copy may be mended meanwhile.
pub fn Fetcher.look_again(edit self, name: Name) { @reuse.look_again(name) }

// Hashes one more of the copies that fit the file. Returns false if none is left.
pub fn Fetcher.hash_next(edit self, name: Name) -> Bool { @reuse.hash_next(@log.catalog, name) }

// A copy of a file that has changed may be a stale one, so the change is looked into first.
pub fn Fetcher.may_reuse(self, name: Name) -> Bool {
  not @stats_due.has(name)
    and @log.catalog.changed_to(name) is none
    and @reuse.has_work_for(@log.catalog, name)
}

// Does the next part of what can be done for a file without the station. Returns false if there was
// nothing to do.
pub fn Fetcher.reuse_some(edit self, name: Name) -> Bool {
  claim if succeeds and (old self).is_sure_to_list() { @is_sure_to_list() }
  claim if old @lister.listing.is_inherited and not @lister.listing.is_inherited {
    @lister.listing.place == Place {}
  }

  if not @may_reuse(name) { return false }
  if @hash_next(name) { return true }
  @fill_from(:archive_and_map, name)
  @list_again_if_due()
  true
}

type Source = map | archive_and_map

// Fills the file's gaps from whatever has its size and digest, and delivers it if that's enough.
fn Fetcher.fill_from(edit self, source: Source, name: Name) {
  before = @reuse.bytes_filled
  match source {
    :map => @reuse.take_from_map(edit @log, name)
    :archive_and_map => @reuse.take_whole(edit @log, name)
  }

  if @reuse.bytes_filled > before { @finish(name) }
}

// Whether this run has listed every file since it last found one gone, or replaced and not just
// rewritten in place, and the chosen ones among them have been delivered.
pub fn Fetcher.has_everything(self) -> Bool {
  claim if result { not @lister.is_outdated and not @lister.has_given_up() }
  claim if result {
    @lister.listing.is_own_and_whole()
      and every name in @log.catalog.unreadable { not @chosen.has(name) }
  }

  claim if result {
    every name, history in @log.catalog.files {
      not @chosen.has(name)
        or history.is_gone
        or (history.current.is_complete() and history.changed_to is none)
    }
  }

  @lister.has_listed_everything()
    and @next_step() is none
    and not @has_unreadable
    and not @log.catalog.unreadable.any(name => @chosen.has(name))
    and @log.catalog.files.all(
      (name, history) => not @chosen.has(name)
        or history.is_gone
        or (history.current.is_complete() and history.changed_to is none)
    )
}

pub fn Step.request(self) -> Request {
  claim if self is :read(asked) { result == asked.request() }

  match self {
    :list(request) => request
    :stat(name, base) | :question(name, base) => :stat(name, base)
    :read(asked) => asked.request()
  }
}

// The file whose turn has come to have its gaps filled.
pub fn Step.turn(self) -> Name? {
  match self {
    :list(_) | :stat(_, _) => none
    :question(name, _) => name
    :read(asked) => asked.name
  }
}

fn Fetcher.skipped(self) -> Set<Name> { @setbacks.skipped(@log.catalog, @chosen) }

fn Fetcher.question(self, name: Name) -> Size? {
  if @held_answers.has_given_up_on(name) { return none }
  @reuse.question(@log.catalog, name)
}

// Returns none when there's nothing left to ask.
pub fn Fetcher.next_step(self) -> Step? {
  // Nothing is read until the files have been listed, and each change has been looked into.
  claim (result is some(:list(_) | :stat(_, _)))
    == (not @lister.listing.place.is_finished or not @stats_due.is_empty())
  claim if result is some(step) and step.request() is :read(_, _, _, _) {
    step is :read(asked) and asked.is_newest(@log.catalog, @chosen, @skipped())
  }

  // A file that isn't chosen is never read, or asked about its start.
  claim if result is some(step) and step.request() is :stat(file, _) | :read(file, _, _, _) {
    @chosen.has(file) or step is :stat(_, _)
  }

  // A question comes before any more of its file is read, and never holds up newer data.
  claim if result is some(:read(next)) { @question(next.name) is none }
  claim if result is some(:question(file, _)) {
    ask.newest(@log.catalog, @chosen, @skipped(), @sizer.piece_bytes()) is some(next)
      and next.name == file
  }

  claim if result is none {
    ask.is_nothing_left(@log.catalog, @chosen, @setbacks.set_aside)
  }

  if not @lister.listing.place.is_finished {
    return :list(@lister.listing.request(@sizer.page_files()))
  }

  for name in @stats_due {
    return :stat(name, @log.catalog.files[name].current.version.size)
  }

  asked = try ask.newest(@log.catalog, @chosen, @skipped(), @sizer.piece_bytes())
  if @question(asked.name) is some(size) { return :question(asked.name, size) }
  :read(asked)
}

// Returns whether the reply answered the step. One that didn't counts as an error on the line.
pub fn Fetcher.take_reply(edit self, step: Step, reply: Reply?, bytes_heard: Size) -> Bool {
  proved require @next_step() == step

  // What's kept is the station's answer to this very step, and a right answer is always kept.
  claim before Journal.keep(_, checked) {
    step is :read(asked)
      and reply == :piece(checked.piece)
      and asked.check(checked.piece) is not none
  }

  claim if succeeds
      and step is :read(asked)
      and reply is some(:piece(piece))
      and asked.check(piece) is not none {
    Journal.keep returned _
  }

  // An answer never makes pieces smaller, and a lost or wrong reply never makes them larger.
  claim if succeeds and result { @sizer.piece_bytes() >= (old @sizer).piece_bytes() }
  claim if succeeds and not result { @sizer.piece_bytes() <= (old @sizer).piece_bytes() }
  claim if succeeds and reply is none { not result }

  // An earlier run's listing gives way only to one from the start, and the run doesn't end before.
  claim if old @lister.listing.is_inherited and not @lister.listing.is_inherited {
    @lister.listing.place == Place {}
  }

  claim if succeeds and (old self).is_sure_to_list() { @is_sure_to_list() }

  // An outdated listing, too, gives way only to one from the start.
  claim if old @lister.is_outdated and not @lister.is_outdated { @lister.listing.place == Place {} }

  is_good = reply is some(intact) and match step {
    :list(_) => @take_page(intact)
    :stat(name, base) => @take_status(name, base, intact)
    :question(name, size) => @take_answer(name, size, intact)
    :read(asked) => @take_piece(asked, intact)
  }

  if not is_good {
    @sizer.note_failure()
    return false
  }

  @sizer.note_success(bytes_heard)
  @good_replies += 1
  if step is :list(_) or (step is :stat(name, _) and @is_only_listed(name)) {
    @lister.note_cost(bytes_heard)
  }

  @end_listing_if_settled()
  @list_again_if_due()
  true
}

// The call has ended before a reply, and the answers that it did get took this many bytes.
pub fn Fetcher.note_cut(edit self, bytes_answered: Size) { @sizer.note_cut(bytes_answered) }

fn Fetcher.end_listing_if_settled(edit self) {
  if @lister.is_open and @lister.listing.place.is_finished and @stats_due.is_empty() {
    @log.end_listing()
    @lister.close()
  }
}

fn Fetcher.take_page(edit self, reply: Reply) -> Bool {
  claim if succeeds and not result { identical(self, old self) }
  claim if old @lister.is_outdated { @lister.is_outdated }

  :page(page) = reply else return false
  if not @lister.take_page(page) { return false }
  @held_answers.discard()  // One may be older than this page, whose contents the run has to fetch.
  @unmatched.take_page(@chosen, page)

  // The page is compared with the catalog, so it has to be recorded last.
  news = PageNews.of(page, @log.catalog)
  @note_losses(page, news.gone)
  for name in news.unreadable { @note_unreadable(name) }
  for name in news.unchanged { @held_answers.reset_count(name) }
  @record_page(page, news)
  true
}

// Tells the lister which files the page shows to have gone or been replaced.
fn Fetcher.note_losses(edit self, page: Page, gone: [Name]) {
  claim if old @lister.is_outdated { @lister.is_outdated }

  for file in page.files {
    if file is :file(entry) { @note_sighting(entry.name, :page(entry.version)) }
  }

  for name in gone { @lister.note_loss(name, :before_page) }
}

fn Fetcher.record_page(edit self, page: Page, news: PageNews) {
  // Once a file is recorded as gone or changed, its old contents take no more bytes. So it first
  // gets what was due to it, whether or not its turn had come.
  for name in news.gone + news.changed.map(entry => entry.name) { @fill_from(:map, name) }

  @log.note_gone(news.gone)
  @log.note_changed(news.changed)
  @log.note_unreadable(news.unreadable)
  @log.note_seen(news.seen)

  // A new file has to be on record before it can be delivered, or take what another name has saved.
  for status in news.seen { @finish(status.entry.name) }  // An empty file is complete already.
  for file in page.files {
    if @log.catalog.changed_to(file.name()) is none { @fill_from(:map, file.name()) }
  }

  // This may settle a change at once, and a record of it that came later would open it again.
  for entry in news.changed { @follow_listed(entry) }
}

// A file that's no longer than it was has been replaced, so one that isn't chosen needs no stat.
fn Fetcher.follow_listed(edit self, entry: Entry) {
  known = @log.catalog.files[entry.name].current.version
  if @chosen.has(entry.name) or entry.version.size > known.size {
    @stats_due.add(entry.name)
  } else {
    @follow_change(Status { entry, prefix: entry.version })
    @stats_due.swap_remove(entry.name)
  }
}

// The digest of some other prefix would make a file that has grown look replaced, or a true copy
// look wrong.
fn is_about(status: Status, name: Name, base: Size) -> Bool {
  status.entry.name == name and status.prefix.size == min(base, status.entry.version.size)
}

fn Fetcher.take_status(edit self, name: Name, base: Size, reply: Reply) -> Bool {
  claim if succeeds and not result { identical(self, old self) }
  claim if old @lister.is_outdated { @lister.is_outdated }

  match reply {
    :status(status) => {
      if not is_about(status, name, base) { return false }
      @note_sighting(name, :stat(status))
      @follow_change(status)
    }
    :missing(missing) if missing == name => {
      if not @log.catalog.files[name].is_gone { @lister.note_loss(name, :any_time) }
      @log.note_gone([name])
    }
    :unreadable(unreadable) if unreadable == name => @note_unreadable(name)
    else => return false
  }

  @stats_due.swap_remove(name)
  true
}

// Has to come before the journal records what the reply showed.
fn Fetcher.note_sighting(edit self, name: Name, seen: Sighting) {
  known = @log.catalog.files.get(name) else return
  @lister.note_sighting(name, known, seen, @chosen.has(name))
}

// A read or a question has found the file gone. That's recorded once a stat agrees.
fn Fetcher.note_missing(edit self, name: Name) {
  @lister.note_loss(name, :any_time)
  @stats_due.add(name)
}

fn Fetcher.follow_change(edit self, status: Status) {
  name = status.entry.name
  if @log.catalog.files[name].current.compare(status) is :grown {
    @fill_from(:archive_and_map, name)  // Its old digest is about to leave the map.
  } else {
    if @chosen.has(name) { @setbacks.note_restart(name) }
    @held_answers.reset_count(name)
  }

  if @held_answers.record_change(edit @log, status) is some(answer) {
    @reuse.take_answer(edit @log, answer)
  }

  @reuse.take_from_map(edit @log, name)
  @reuse.take_answer(edit @log, status)  // A copy of the old size needs no question of its own.
  @finish(name)
}

fn Fetcher.take_answer(edit self, name: Name, size: Size, reply: Reply) -> Bool {
  claim if succeeds and not result { identical(self, old self) }
  claim if old @lister.is_outdated { @lister.is_outdated }

  match reply {
    :status(answer) if not is_about(answer, name, size) => return false
    :status(answer) if answer.entry.version == @log.catalog.files[name].current.version => {
      @reuse.take_answer(edit @log, answer)
      @held_answers.reset_count(name)
      @finish(name)
    }
    :status(answer) => {
      @note_sighting(name, :answer(answer.entry.version))
      @stats_due.add(name)
      @held_answers.hold(answer)
    }
    :missing(missing) if missing == name => @note_missing(name)
    :unreadable(unreadable) if unreadable == name => @note_unreadable(name)
    else => return false
  }

  true
}

fn Fetcher.take_piece(edit self, asked: Ask, reply: Reply) -> Bool {
  proved require asked.is_newest(@log.catalog, @chosen, @skipped())
  claim if old @lister.is_outdated { @lister.is_outdated }
  claim if succeeds and reply is :piece(piece) and asked.check(piece) is not none {
    Journal.keep returned _
  }

  match reply {
    :missing(name) if name == asked.name => @note_missing(name)
    _ if asked.is_outdated_by(reply) => {
      @note_sighting(asked.name, :outdated_read)
      @stats_due.add(asked.name)
    }
    :piece(piece) => {
      @log.keep(asked.check(piece) else return false)
      @bytes_saved += piece.bytes.size
      @lister.note_saved(piece.bytes.size)
      @finish(asked.name)
    }
    :unreadable(name) if name == asked.name => @note_unreadable(name)
    else => return false
  }

  true
}

// Delivers the file, if it has no gaps left.
fn Fetcher.finish(edit self, name: Name) {
  @setbacks.note_delivery(name, output.finish(@folder, edit @log, name))
}

fn Fetcher.note_unreadable(edit self, name: Name) {
  if not @chosen.has(name) { return }
  @has_unreadable = true
  @setbacks.note_unreadable(name)
}
