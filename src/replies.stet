// Checks each of the station's replies against the step that was sent, and saves what it shows.
part of fetcher

// Returns whether it's a good reply to the step. Any other counts as an error on the line.
pub fn Fetcher.take_reply(edit self, step: Step, reply: Reply?, bytes_heard: Size) -> Bool {
  proved require @next_step() == step

  // What's kept is the station's answer to this very step, and a right answer is always kept.
  claim before Journal.keep(_, checked) {
    step is :read(asked)
      and reply == :piece(checked.piece)
      and asked.check(checked.piece) is not none
  }

  claim if succeeds
      and step is :read(asked)
      and reply is some(:piece(piece))
      and asked.check(piece) is not none {
    Journal.keep returned _
  }

  // A good reply never makes pieces smaller, and a lost or wrong one never makes them larger.
  claim if succeeds and result { @sizer.piece_bytes() >= (old @sizer).piece_bytes() }
  claim if succeeds and not result { @sizer.piece_bytes() <= (old @sizer).piece_bytes() }
  claim if succeeds and reply is none { not result }

  // An earlier run's listing gives way only to one from the start, and the run doesn't end before.
  claim if old @lister.listing.is_inherited and not @lister.listing.is_inherited {
    @lister.listing.place == Place {}
  }

  claim if succeeds and (old self).is_sure_to_list() { @is_sure_to_list() }

  // An outdated listing, too, gives way only to one from the start.
  claim if old @lister.is_outdated and not @lister.is_outdated { @lister.listing.place == Place {} }

  is_good = reply is some(intact) and match step {
    :list(_) => @take_page(intact)
    :stat(name, base) => @take_status(name, base, intact)
    :question(name, size) => @take_answer(name, size, intact)
    :read(asked) => @take_piece(asked, intact)
  }

  if not is_good {
    @sizer.note_failure()
    return false
  }

  @sizer.note_success(bytes_heard)
  @good_replies += 1
  if step is :list(_) or (step is :stat(name, _) and @is_only_listed(name)) {
    @lister.note_cost(bytes_heard)
  }

  @end_listing_if_settled()
  @list_again_if_due()
  true
}

fn Fetcher.take_page(edit self, reply: Reply) -> Bool {
  claim if succeeds and not result { identical(self, old self) }
  claim @lister.keeps_reasons_of(old @lister)

  :page(page) = reply else return false
  if not @lister.take_page(page) { return false }
  @held_answers.discard()  // One may be older than this page, whose contents the run has to fetch.
  @unmatched.take_page(@chosen, page)

  // The page is compared with the catalog, so it has to be recorded last.
  news = PageNews.of(page, @log.catalog)
  @note_losses(page, news.gone)
  for name in news.unreadable { @note_unreadable(name) }
  for name in news.unchanged { @held_answers.reset_count(name) }
  @record_page(page, news)
  true
}

// Tells the lister which files the page shows to have gone or been replaced.
fn Fetcher.note_losses(edit self, page: Page, gone: [Name]) {
  claim @lister.keeps_reasons_of(old @lister)

  for file in page.files {
    if file is :file(entry) { @note_sighting(entry.name, :page(entry.version)) }
  }

  for name in gone { @lister.note_loss(name, :before_page) }
}

fn Fetcher.record_page(edit self, page: Page, news: PageNews) {
  // Once a file is recorded as gone or changed, its old contents take no more bytes. So it first
  // gets what was due to it, whether or not its turn had come.
  for name in news.gone + news.changed.map(entry => entry.name) { @fill_from(:map, name) }

  @log.note_gone(news.gone)
  @log.note_changed(news.changed)
  @log.note_unreadable(news.unreadable)
  @log.note_seen(news.seen)

  // A new file has to be on record before it can be delivered, or take what another name has saved.
  for status in news.seen { @finish(status.entry.name) }  // An empty file is complete already.
  for file in page.files {
    if @log.catalog.changed_to(file.name()) is none { @fill_from(:map, file.name()) }
  }

  // This may settle a change at once, and a record of it that came later would open it again.
  for entry in news.changed { @follow_listed(entry) }
}

// A file that's no longer than it was has been replaced, so one that isn't chosen needs no stat.
fn Fetcher.follow_listed(edit self, entry: Entry) {
  known = @log.catalog.files[entry.name].current.version
  if @chosen.has(entry.name) or entry.version.size > known.size {
    @stats_due.add(entry.name)
  } else {
    @follow_change(Status { entry, prefix: entry.version })
    @stats_due.swap_remove(entry.name)
  }
}

// The digest of some other prefix would make a file that has grown look replaced, or a true copy
// look wrong.
fn is_about(status: Status, name: Name, base: Size) -> Bool {
  status.entry.name == name and status.prefix.size == min(base, status.entry.version.size)
}

fn Fetcher.take_status(edit self, name: Name, base: Size, reply: Reply) -> Bool {
  claim if succeeds and not result { identical(self, old self) }
  claim @lister.keeps_reasons_of(old @lister)

  match reply {
    :status(status) => {
      if not is_about(status, name, base) { return false }
      @note_sighting(name, :stat(status))
      @follow_change(status)
    }
    :missing(missing) if missing == name => {
      if not @log.catalog.files[name].is_gone { @lister.note_loss(name, :any_time) }
      @log.note_gone([name])
    }
    :unreadable(unreadable) if unreadable == name => @note_unreadable(name)
    else => return false
  }

  @stats_due.swap_remove(name)
  true
}

fn Fetcher.follow_change(edit self, status: Status) {
  name = status.entry.name
  if @log.catalog.files[name].current.compare(status) is :grown {
    @fill_from(:archive_and_map, name)  // Its old digest is about to leave the map.
  } else {
    if @chosen.has(name) { @setbacks.note_restart(name) }
    @held_answers.reset_count(name)
  }

  if @held_answers.record_change(edit @log, status) is some(answer) {
    @reuse.take_answer(edit @log, answer)
  }

  @reuse.take_from_map(edit @log, name)
  @reuse.take_answer(edit @log, status)  // A copy of the old size needs no question of its own.
  @finish(name)
}

fn Fetcher.take_answer(edit self, name: Name, size: Size, reply: Reply) -> Bool {
  claim if succeeds and not result { identical(self, old self) }
  claim @lister.keeps_reasons_of(old @lister)

  match reply {
    :status(answer) if not is_about(answer, name, size) => return false
    :status(answer) if answer.entry.version == @log.catalog.files[name].current.version => {
      @reuse.take_answer(edit @log, answer)
      @held_answers.reset_count(name)
      @finish(name)
    }
    :status(answer) => {
      @note_sighting(name, :answer(answer.entry.version))
      @stats_due.add(name)
      @held_answers.hold(answer)
    }
    :missing(missing) if missing == name => @note_missing(name)
    :unreadable(unreadable) if unreadable == name => @note_unreadable(name)
    else => return false
  }

  true
}

fn Fetcher.take_piece(edit self, asked: Ask, reply: Reply) -> Bool {
  proved require asked.is_newest(@log.catalog, @chosen, @skipped())
  claim if succeeds and not result { identical(self, old self) }
  claim @lister.keeps_reasons_of(old @lister)
  claim if succeeds and reply is :piece(piece) and asked.check(piece) is not none {
    Journal.keep returned _
  }

  match reply {
    :missing(name) if name == asked.name => @note_missing(name)
    _ if asked.is_outdated_by(reply) => {
      @note_sighting(asked.name, :outdated_read)
      @stats_due.add(asked.name)
    }
    :piece(piece) => {
      @log.keep(asked.check(piece) else return false)
      @bytes_saved += piece.bytes.size
      @lister.note_saved(piece.bytes.size)
      @finish(asked.name)
    }
    :unreadable(name) if name == asked.name => @note_unreadable(name)
    else => return false
  }

  true
}

// Has to come before the journal records what the reply showed.
fn Fetcher.note_sighting(edit self, name: Name, seen: Sighting) {
  known = @log.catalog.files.get(name) else return
  @lister.note_sighting(name, known, seen, @chosen.has(name))
}

// A read or a question has found the file gone. That's recorded once a stat agrees.
fn Fetcher.note_missing(edit self, name: Name) {
  @lister.note_loss(name, :any_time)
  @stats_due.add(name)
}

fn Fetcher.note_unreadable(edit self, name: Name) {
  if not @chosen.has(name) { return }
  @has_unreadable = true
  @setbacks.note_unreadable(name)
}

// The call has ended before a reply, and the good ones that it did get took this many bytes.
pub fn Fetcher.note_cut(edit self, bytes_answered: Size) { @sizer.note_cut(bytes_answered) }
